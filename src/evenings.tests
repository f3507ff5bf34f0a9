import test_tabs { css, open_tab }
import server/scenarios { anonymous, wait }
import ./account { join_by_form, joined, signed_in }
import ./helpers { ann_with_bo, day, planned, spring_mixer }
import ./main { play }
import ./planning

test "a visitor has to join before they see the evenings" with scenarios, test_tabs {
  play(() => {
    expect anonymous().send(Server.evenings.list()) fails e and e.kind is :signed_out
    tab = open_tab("/")
    join_by_form(tab, "ann")
    expect tab.is_visible("No evenings are planned yet.")
  })
}

test "the soonest evening comes first, and a host also sees their past ones"
    with scenarios, test_tabs {
  play(() => {
    party = planned(Details { ..spring_mixer(), title: "May Ball", date: day("2027-05-01") })
    _ = party.host.send(Server.planning.plan(spring_mixer()))
    picnic = party.host.send(Server.planning.plan(Details { ..spring_mixer(), title: "Picnic" }))
    party.host.send(Server.planning.cancel(picnic))

    (host, guest) = (party.host.open_tab("/"), joined("ann").open_tab("/"))
    expect guest.texts(css("h3")) == ["Spring Mixer", "May Ball"]
    expect not guest.is_visible("Plan an evening")
    expect host.texts(css("#past h3")) == ["Picnic"] and host.is_visible("Canceled")
  })
}

test "the first admin can host under their own name" with scenarios, test_tabs {
  play(() => {
    admin = signed_in("admin")
    (id, tab) = (admin.send(Server.planning.plan(spring_mixer())), admin.open_tab("/account"))
    tab.type("Your name", "Rosa")
    tab.click("Change name")
    expect joined("ann")
      .open_tab("/evenings/{id}")
      .is_visible("Your host, Rosa, checks you in at the door.")
  })
}

test "a guest's evening stays at the top until it ends, however late that is"
    with scenarios, test_tabs {
  play(() => {
    (party, ann, _) = ann_with_bo()
    wait(48h)
    tab = ann.open_tab("/")
    expect tab.texts(css("#coming .badge")) == ["Under way", "You're going"]
    party.end()
    wait(3s)
    expect tab.texts(css("#past .badge")) == ["Ended"] and tab.count(css("#coming")) == 0
  })
}

test "a guest is told why they can't open the desk, the display, a made-up evening or a plan"
    with scenarios, test_tabs {
  play(() => {
    party = planned()
    tab = party.signed_up("ann").open_tab("/")
    refused: List<(Text, Text)> = [
      ("/evenings/{party.id}/desk", "That's only for this evening's host."),
      ("/evenings/{party.id}/display", "That's only for this evening's host."),
      ("/evenings/made-up", "There's no such evening."),
    ]
    for (address, reason) in refused {
      tab.visit(address)
      expect tab.texts(css("h1")) == [reason]
      tab.click("Back to the evenings")
      expect tab.address() == "/" and tab.is_visible("Spring Mixer")
    }

    tab.visit("/plan")
    expect tab.is_visible("Only a host can plan an evening. An admin can make you one.")
    expect tab.count(css("form")) == 0
  })
}
