import tasks
import test_tabs { css }
import server/scenarios { wait }
import ./account { joined, signed_in }
import ./door
import ./evenings
import ./helpers {
  by_preference, entry_as, entry_for, planned, refusal, spring_mixer, wishes_for, with_limits,
}
import ./main { play }
import ./planning
import ./rows { Details, Limits }

with scenarios

test "five people race for three places, and exactly three get one" {
  play(() => {
    party = planned(Details { ..spring_mixer(), places: 3 })
    people = ["ann", "bo", "cy", "di", "ed"].map(name => joined(name))
    signing_up = Server.tickets.sign_up(party.id, entry_for("sam"))
    simulate(only: [], () => {
      replies = tasks.map_index(people.size, i => people[i].post_call(signing_up))
      expect replies.count(reply => reply.status() == 200) == 3
      expect replies.count(reply => reply.contains("This evening is full.")) == 2
    })
  })
}

test "nobody signs up twice, as the host, for a canceled evening or after the date" {
  play(() => {
    party = planned()
    (ann, bo) = (party.signed_up("ann"), joined("bo"))
    signing_up = Server.tickets.sign_up(party.id, entry_for("sam"))
    expect refusal(ann, signing_up) == "You've already signed up."
    expect refusal(party.host, signing_up) == "You're the host, so you can't be a guest too."
    expect refusal(bo, Server.tickets.sign_up("made-up", entry_for("bo")))
      == "There's no such evening."

    wait(27h)
    expect refusal(bo, signing_up) == "This evening's date has passed."
    party.host.send(Server.planning.cancel(party.id))
    expect refusal(bo, signing_up) == "This evening was canceled."

    // Those who had signed up can still see what became of it.
    expect ann.send(Server.evenings.list()).map(it => it.stage) == [:canceled]
  })
}

test "an admin can't sign up, since they could look up whoever refused them" {
  play(() => {
    expect refusal(signed_in("admin"), Server.tickets.sign_up(planned().id, entry_for("al")))
      == "An admin can look up accounts, so can't be a guest."
  })
}

test "a place that's given up is free again, and the host can't take away one that's held" {
  play(() => {
    party = planned()
    (ann, _, _) = (party.signed_up("ann"), party.signed_up("bo"), party.signed_up("cy"))
    shrinking = Server.planning.change(party.id, Edit.of(spring_mixer(), Details {
      ..spring_mixer(),
      places: 2,
    }))

    expect refusal(party.host, shrinking) == "3 guests have already signed up."

    ann.send(Server.tickets.give_up(party.id))
    expect ann.send(Server.tickets.mine(party.id)) is none
    expect ann.send(Server.evenings.one(party.id)).places_left == 22
    expect refusal(party.host, shrinking) is none
    expect refusal(ann, Server.tickets.change_contact(party.id, Edit.of(Contact {}, Contact {})))
      == "You aren't on this evening's guest list."
  })
}

test "a guest signs up, changes their details, and gives up their place" with test_tabs {
  play(() => {
    party = planned(Details { ..spring_mixer(), places: 2 })
    (_, tab) = (party.signed_up("bo"), joined("ann").open_tab("/"))
    expect tab.is_visible("1 place left")
    tab.click("Spring Mixer")
    expect tab.value("Email to share") == ""
    tab.type("First name or nickname", "Annie")
    tab.type("Phone to share", "555 0100")
    tab.click("Sign up")
    expect tab.texts(css("aside li")) == ["555 0100"]

    latecomer = joined("cy").open_tab("/")
    expect latecomer.is_visible("Full")
    latecomer.click("Spring Mixer")
    expect latecomer.is_visible("This evening is full.")

    tab.click("Change name tag")
    tab.type("A line about you", "Keeps bees")
    tab.click("Save")
    expect tab.is_visible("Annie") and tab.is_visible("Keeps bees")
    tab.click("Change contact details")
    tab.type("Phone to share", "")
    tab.click("Save")
    expect tab.is_visible("You're sharing nothing, so a match won't be able to reach you.")

    tab.click("Give up my place")
    tab.click("Give it up")
    wait(3s)
    expect tab.is_visible("Sign up") and latecomer.is_visible("Sign up")
  })
}

test "a guest is warned what goes with their place, and can keep it" with test_tabs {
  (details, deleted) = each(
    (spring_mixer(), "name tag and contact details"),
    (by_preference(), "name tag, gender, wishes and contact details"),
  )
  play(() => {
    party = planned(details)
    ann = party.signed_up_as("ann", :woman)
    phone = party.open_phone(ann)
    phone.click("Give up my place")
    expect phone.is_visible("Your {deleted} for this evening will be deleted.")
    phone.click("Keep it")
    wait(3s)
    expect phone.is_visible("You're on the list")
    expect ann.send(Server.tickets.mine(party.id))?.presence == :expected
  })
}

// ## By preference

test "a sign-up by preference needs a gender and at least one wish" {
  play(() => {
    (party, ann, entry) = (planned(by_preference()), joined("ann"), entry_as("ann", :woman))
    expect refusal(ann, Server.tickets.sign_up(party.id, SignUp { ..entry, gender: none }))
      == "Choose your gender."
    expect refusal(ann, Server.tickets.sign_up(party.id, SignUp { ..entry, wishes: none }))
      == "Choose who you'd like to meet."
    nobody = `{"tag":{"name":"ann"},"contact":{},"gender":"woman","wishes":{"men":false}}`
    reply = ann.post("/_calls/tickets/sign_up", "\{\"id\":\"{party.id}\",\"entry\":{nobody}}")
    expect reply.contains("Choose who you'd like to meet.")
    expect ann.send(Server.tickets.mine(party.id)) is none

    ann.send(Server.tickets.sign_up(party.id, entry))
    ticket = ann.send(Server.tickets.mine(party.id))
    expect ticket?.gender == :woman and ticket?.wishes == wishes_for([:man])
  })
}

test "a gender can change until check-in, and wishes until the evening is over" {
  play(() => {
    party = planned(by_preference())
    (ann, _) = (party.signed_up_as("ann", :non_binary), party.arrived_as("bo", :man))
    expect ann.send(party.change_gender(:non_binary, :woman)) == :woman
    party.check_in("ann")
    expect refusal(ann, party.change_gender(:woman, :man))
      == "Your gender can't change once you've been checked in."

    _ = party.next_round()
    _ = ann.send(party.change_wishes([:man], [:man, :woman]))
    party.end()
    expect refusal(ann, party.change_wishes([:man, :woman], [:man])) == "This evening has ended."
    ticket = ann.send(Server.tickets.mine(party.id))
    expect ticket?.gender == :woman and ticket?.wishes == wishes_for([:man, :woman])
    expect refusal(party.host, party.change_wishes([:man], [:woman]))
      == "You aren't on this evening's guest list."
  })
}

test "answers are deleted with a place, and the kind of evening is fixed until the last one goes" {
  play(() => {
    party = planned(by_preference())
    (ann, _) = (party.signed_up_as("ann", :woman), party.signed_up_as("bo", :man))
    ann.send(Server.tickets.give_up(party.id))
    fixed = "This can't change while anyone is signed up."
    expect refusal(party.host, party.change_plan(spring_mixer())) == fixed
    party.host.send(Server.door.remove(party.id, party.id_of("bo")))
    _ = party.host.send(party.change_plan(spring_mixer()))

    // Ann's form still had the questions.
    ann.send(Server.tickets.sign_up(party.id, entry_as("ann", :woman)))
    expect scenarios.stored_rows("genders").is_empty()
      and scenarios.stored_rows("wishes").is_empty()
    expect refusal(ann, party.change_gender(:woman, :man)) == not_asked
    expect refusal(ann, party.change_wishes([:man], [:woman])) == not_asked
    expect refusal(party.host, party.change_plan(by_preference())) == fixed
  })
}

// ## Limits

test "two men fill a limit of two, until one gives up his place" {
  play(() => {
    party = planned(with_limits(Limits { men: 2 }))
    (bo, ed) = (party.signed_up_as("bo", :man), joined("ed"))
    expect ed.send(Server.evenings.one(party.id)).full_genders.is_empty()
    cy = party.signed_up_as("cy", :man)
    listing = ed.send(Server.evenings.one(party.id))
    expect listing.full_genders == [:man] and listing.details.limits == Limits {}

    signing_up = Server.tickets.sign_up(party.id, entry_as("ed", :man))
    expect refusal(ed, signing_up) == "The places for men are full."
    ann = party.signed_up_as("ann", :woman)
    expect refusal(ann, party.change_gender(:woman, :man)) == "The places for men are full."
    expect refusal(bo, party.change_gender(:man, :man)) is none
    expect refusal(party.host, party.change_plan(with_limits(Limits { men: 1 })))
      == "That's fewer than the 2 who have signed up."
    expect refusal(party.host, party.change_plan(spring_mixer()))
      == "This can't change while anyone is signed up."

    cy.send(Server.tickets.give_up(party.id))
    expect refusal(ed, signing_up) is none
  })
}

test "each limit is for its own gender, can be 0, and adds no places" {
  (gender, limits) = each(
    (Gender.woman, Limits { women: 0, men: 200 }),
    (Gender.man, Limits { men: 0, non_binary: 200 }),
    (Gender.non_binary, Limits { non_binary: 0, women: 200 }),
  )
  play(() => {
    (party, ann) = (planned(Details { ..with_limits(limits), places: 2 }), joined("ann"))
    expect ann.send(Server.evenings.one(party.id)).full_genders == [gender]
    expect refusal(ann, Server.tickets.sign_up(party.id, entry_as("ann", gender)))
      == "The places for {gender.plural} are full."
    for other in Gender.all.filter(it => it != gender) { _ = party.signed_up_as(other.name, other) }

    for any_gender in Gender.all {
      expect refusal(ann, Server.tickets.sign_up(party.id, entry_as("ann", any_gender)))
        == "This evening is full."
    }

    // Limits mean nothing at an evening for everyone.
    open = party.sequel(Details { ..spring_mixer(), limits })
    expect ann.send(Server.evenings.one(open.id)).full_genders.is_empty()
    ann.send(Server.tickets.sign_up(open.id, entry_as("ann", gender)))
  })
}

test "two sign-ups and a change of gender race for the last man's place, and one gets it" {
  play(() => {
    party = planned(with_limits(Limits { men: 1 }))
    (ann, others) = (party.signed_up_as("ann", :woman), [joined("bo"), joined("cy")])
    signing_up = Server.tickets.sign_up(party.id, entry_as("sam", :man))
    simulate(only: [], () => {
      replies = tasks.map_index(3, i => if i < 2 {
        others[i].post_call(signing_up)
      } else {
        ann.post_call(party.change_gender(:woman, :man))
      })

      expect replies.count(reply => reply.status() == 200) == 1
      expect replies.count(reply => reply.contains("The places for men are full.")) == 2
    })
  })
}

// ## The questions, through the page

test "an evening for everyone says so, and asks nothing more" with test_tabs {
  play(() => {
    party = planned()
    tab = party.open_phone(joined("ann"))
    expect tab.is_visible("Who meets whom: Everyone") and tab.count(css("fieldset")) == 0
    expect not party.open_phone(party.signed_up("bo")).screen().contains("gender")
  })
}

test "a guest has to answer both questions, and is told who sees each and what's full"
    with test_tabs {
  play(() => {
    party = planned(with_limits(Limits { men: 1 }))
    (_, ann) = (party.signed_up_as("bo", :man), joined("ann"))
    tab = ann.open_tab("/")
    expect tab.texts(css(".badge")) == ["23 places left", "Full for men"]
    tab.click("Spring Mixer")
    expect tab.is_visible("Who meets whom: By preference")
    expect tab.texts(css(".alert")) == ["The places for men are full."]
    expect tab.has_text(css("[name=gender]"), "The host and the admins see this.")
    expect tab.has_text(css("[name=wishes]"), "may work some of it out from the seating")
    choices = ["Woman", "Man", "Non-binary", "Women", "Men", "Non-binary guests"]
    expect choices.all(choice => not tab.is_checked(choice))

    errors = css(".field-error, .form-error")
    tab.type("First name or nickname", "Ann")
    tab.click("Sign up")
    expect tab.texts(errors) == ["Choose your gender."]
    tab.click("Man")
    tab.click("Sign up")
    expect tab.texts(errors) == ["Choose who you'd like to meet."]
    for choice in ["Women", "Women", "Sign up"] { tab.click(choice) }
    expect tab.texts(errors) == ["Choose who you'd like to meet."]
    for choice in ["Men", "Sign up"] { tab.click(choice) }
    expect tab.texts(errors) == ["The places for men are full."]
    for choice in ["Woman", "Sign up"] { tab.click(choice) }
    ticket = ann.send(Server.tickets.mine(party.id))
    expect ticket?.gender == :woman and ticket?.wishes == wishes_for([:man])
  })
}

test "a guest changes their answers, which are folded away from whoever is across the table"
    with test_tabs {
  play(() => {
    party = planned(with_limits(Limits { men: 1 }))
    _ = party.arrived_as("bo", :man, [:non_binary])
    (tab, answers) = (party.open_phone(party.signed_up_as("ann", :woman)), css("details p"))
    expect not tab.is_visible("Gender: Woman")
    for target in ["Your gender and wishes", "Change gender", "Man", "Save"] { tab.click(target) }
    expect tab.texts(css(".form-error")) == ["The places for men are full."]
    for target in ["Non-binary", "Save", "Change wishes", "Men", "Save"] { tab.click(target) }
    expect tab.is_visible("Choose who you'd like to meet.")
    for target in ["Women", "Men", "Non-binary guests", "Save"] { tab.click(target) }
    expect tab.texts(answers)
      == ["Gender: Non-binary", "You'd like to meet women, men, and non-binary guests."]

    party.check_in("ann")
    _ = party.next_round()
    wait(3s)
    expect not tab.is_visible("Gender: Non-binary")
    tab.click("Your gender and wishes")
    expect tab.is_visible("Change wishes") and not tab.is_visible("Change gender")
    party.end()
    wait(3s)
    expect tab.is_visible("Gender: Non-binary") and not tab.is_visible("Change wishes")
  })
}
