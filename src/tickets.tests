import tasks
import test_tabs { css }
import server/scenarios { wait }
import ./account { joined, signed_in }
import ./evenings
import ./helpers { entry_for, planned, refusal, spring_mixer }
import ./main { play }
import ./planning
import ./rows { Details }

with scenarios

test "five people race for three places, and exactly three get one" {
  play(() => {
    party = planned(Details { ..spring_mixer(), places: 3 })
    people = ["ann", "bo", "cy", "di", "ed"].map(name => joined(name))
    signing_up = Server.tickets.sign_up(party.id, entry_for("sam"))
    simulate(only: [], () => {
      replies = tasks.map_index(people.size, i => people[i].post_call(signing_up))
      expect replies.count(reply => reply.status() == 200) == 3
      expect replies.count(reply => reply.contains("This evening is full.")) == 2
    })
  })
}

test "nobody signs up twice, as the host, for a canceled evening or after the date" {
  play(() => {
    party = planned()
    (ann, bo) = (party.signed_up("ann"), joined("bo"))
    signing_up = Server.tickets.sign_up(party.id, entry_for("sam"))
    expect refusal(ann, signing_up) == "You've already signed up."
    expect refusal(party.host, signing_up) == "You're the host, so you can't be a guest too."
    expect refusal(bo, Server.tickets.sign_up("made-up", entry_for("bo")))
      == "There's no such evening."

    wait(27h)
    expect refusal(bo, signing_up) == "This evening's date has passed."
    party.host.send(Server.planning.cancel(party.id))
    expect refusal(bo, signing_up) == "This evening was canceled."

    // Those who had signed up can still see what became of it.
    expect ann.send(Server.evenings.list()).map(it => it.stage) == [:canceled]
  })
}

test "an admin can't sign up, since they could look up whoever refused them" {
  play(() => {
    expect refusal(signed_in("admin"), Server.tickets.sign_up(planned().id, entry_for("al")))
      == "An admin can look up accounts, so can't be a guest."
  })
}

test "a place that's given up is free again, and the host can't take away one that's held" {
  play(() => {
    party = planned()
    (ann, _, _) = (party.signed_up("ann"), party.signed_up("bo"), party.signed_up("cy"))
    shrinking = Server.planning.change(party.id, Edit.of(spring_mixer(), Details {
      ..spring_mixer(),
      places: 2,
    }))

    expect refusal(party.host, shrinking) == "3 guests have already signed up."

    ann.send(Server.tickets.give_up(party.id))
    expect ann.send(Server.tickets.mine(party.id)) is none
    expect ann.send(Server.evenings.one(party.id)).places_left == 22
    expect refusal(party.host, shrinking) is none
    expect refusal(ann, Server.tickets.change_contact(party.id, Edit.of(Contact {}, Contact {})))
      == "You aren't on this evening's guest list."
  })
}

test "a guest signs up, changes their details, and gives up their place" with test_tabs {
  play(() => {
    party = planned(Details { ..spring_mixer(), places: 2 })
    (_, tab) = (party.signed_up("bo"), joined("ann").open_tab("/"))
    expect tab.is_visible("1 place left")
    tab.click("Spring Mixer")
    expect tab.value("Email to share") == ""
    tab.type("First name or nickname", "Annie")
    tab.type("Phone to share", "555 0100")
    tab.click("Sign up")
    expect tab.texts(css("aside li")) == ["555 0100"]

    latecomer = joined("cy").open_tab("/")
    expect latecomer.is_visible("Full")
    latecomer.click("Spring Mixer")
    expect latecomer.is_visible("This evening is full.")

    tab.click("Change name tag")
    tab.type("A line about you", "Keeps bees")
    tab.click("Save")
    expect tab.is_visible("Annie") and tab.is_visible("Keeps bees")
    tab.click("Change contact details")
    tab.type("Phone to share", "")
    tab.click("Save")
    expect tab.is_visible("You're sharing nothing, so a match won't be able to reach you.")

    tab.click("Give up my place")
    tab.click("Give it up")
    wait(3s)
    expect tab.is_visible("Sign up") and latecomer.is_visible("Sign up")
  })
}
