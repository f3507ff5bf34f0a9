import test_tabs { css }
import server/scenarios { wait }
import ./account { joined, signed_in }
import ./evenings
import ./helpers { Party, day, planned, refusal, spring_mixer }
import ./main { play }
import ./people { invited }
import ./rows { Limits }

with scenarios

test "only a host plans an evening, and only its own host or an admin changes it" {
  play(() => {
    (party, ann, (ivy, _)) = (planned(), joined("ann"), invited("ivy", :host))
    expect refusal(ann, Server.planning.plan(spring_mixer())) == "Only a host can plan an evening."

    renaming = Server.planning.change(party.id, Edit.of(spring_mixer(), Details {
      ..spring_mixer(),
      title: "Renamed",
    }))

    for outsider in [copy ann, ivy] {
      expect refusal(outsider, renaming) == "That's only for this evening's host."
      expect refusal(outsider, Server.planning.cancel(party.id))
        == "That's only for this evening's host."
    }

    _ = signed_in("admin").send(renaming)
    expect ann.send(Server.evenings.one(party.id)).details.title == "Renamed"

    // The host's form began before the admin's change.
    expect party.host.send(renaming) fails e and e.code == "changed_elsewhere"
  })
}

test "a host who is demoted can no longer run their evening" {
  play(() => {
    (ivy, ivy_id) = invited("ivy", :host)
    id = ivy.send(Server.planning.plan(spring_mixer()))
    signed_in("admin").send(Server.people.set_role(ivy_id, :guest))
    expect refusal(ivy, Server.planning.cancel(id)) == "That's only for this evening's host."
  })
}

test "a date has passed once it's over in every time zone" {
  play(() => {
    // It's 09:00 UTC, and still the last day of February in Hawaii.
    last_night = Details { ..spring_mixer(), date: day("2027-02-28") }
    (party, ann) = (planned(last_night), joined("ann"))
    expect ann.send(Server.evenings.list()).size == 1

    wait(3h)
    expect refusal(party.host, Server.planning.plan(last_night)) == "That date has already passed."
    expect ann.send(Server.evenings.list()).is_empty()
    expect party.host.send(Server.evenings.list()).size == 1

    // The host can still change the rest of the plan, or move it to a later day but not back.
    more_tables = Details { ..last_night, tables: 20 }
    _ = party.host.send(Server.planning.change(party.id, Edit.of(last_night, more_tables)))
    _ = party.host.send(Server.planning.change(party.id, Edit.of(more_tables, spring_mixer())))
    expect refusal(
      party.host,
      Server.planning.change(party.id, Edit.of(spring_mixer(), last_night)),
    ) == "That date has already passed."
  })
}

test "a canceled evening isn't listed, and can't be changed" {
  play(() => {
    party = planned()
    party.host.send(Server.planning.cancel(party.id))
    expect joined("ann").send(Server.evenings.list()).is_empty()
    no_change = Edit.of(spring_mixer(), spring_mixer())
    expect refusal(party.host, Server.planning.change(party.id, no_change))
      == "This evening was canceled."
  })
}

test "a host fills in the plan, is told of mistakes, changes it and cancels" with test_tabs {
  play(() => {
    tab = invited("hal", :host).0.open_tab("/")
    tab.click("Plan an evening")
    tab.type("Title", "Spring Mixer")
    tab.type("Venue", "The Lantern")
    tab.type("Date", "2027-02-14")
    tab.type("Starts at", "19:30")
    tab.type("Tables for two", "0")
    tab.click("Open for sign-ups")
    expect tab.is_visible("Choose from 1 to 100 tables.")
    tab.type("Tables for two", "8")
    tab.click("Open for sign-ups")
    expect tab.is_visible("That date has already passed.")
    tab.type("Date", "2027-03-05")
    tab.click("Open for sign-ups")
    expect tab.is_visible("Friday, March 5, 2027 · 7:30 PM · The Lantern")

    tab.click("Manage")
    tab.click("Change the plan")
    expect tab.value("Tables for two") == "8"
    tab.type("Venue", "The Quay")
    tab.click("Save")
    expect tab.is_visible("Friday, March 5, 2027 · 7:30 PM · The Quay")

    tab.click("Manage")
    tab.click("Cancel the evening")
    tab.click("Cancel it")
    expect tab.is_visible("This evening was canceled.") and not tab.is_visible("Manage")
  })
}

test "a host plans an evening by preference, and is told what can't change" with test_tabs {
  play(() => {
    (host, _) = invited("hal", :host)
    tab = host.open_tab("/plan")
    expect tab.is_checked("Everyone") and not tab.is_visible("Limit for men")
    tab.type("Title", "Spring Mixer")
    tab.type("Venue", "The Lantern")
    tab.type("Date", "2027-03-05")
    tab.type("Starts at", "19:30")
    tab.click("By preference")
    expect tab.is_visible("A limit adds no places to the evening. Leave it blank for no limit.")
    tab.type("Limit for women", "201")
    tab.type("Limit for men", "2")
    tab.click("Open for sign-ups")
    expect tab.is_visible("Choose from 0 to 200, or leave it blank.")
    tab.type("Limit for women", "")
    tab.type("Limit for non-binary", "0")
    tab.click("Open for sign-ups")
    expect tab.is_visible("Who meets whom: By preference")

    party = Party { id: host.send(Server.evenings.list())[0].id, host }
    expect host.send(Server.planning.current(party.id)).limits == Limits { men: 2, non_binary: 0 }
    _ = (party.signed_up_as("bo", :man), party.signed_up_as("cy", :man))
    tab.visit("/evenings/{party.id}/plan")
    tab.type("Limit for men", "1")
    tab.click("Save")
    expect tab.texts(css(".fields .field-error")) == ["That's fewer than the 2 who have signed up."]
    tab.click("Everyone")
    tab.click("Save")
    expect tab.texts(css(".field-error")) == ["This can't change while anyone is signed up."]

    // Having tried that doesn't lose the limits.
    tab.click("By preference")
    expect tab.value("Limit for non-binary") == "0"
  })
}
