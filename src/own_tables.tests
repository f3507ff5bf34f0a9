import tasks
import test_tabs { css }
import server/scenarios
import server/scenarios { kill, start, wait }
import ./account { signed_in }
import ./door
import ./helpers {
  Party, by_preference, entry_for, guest_column, party_of, planned, refusal, spring_mixer,
}
import ./main { play }
import ./people { invited }
import ./planning
import ./rows { Details }
import ./tickets
import ./rounds

with scenarios

// Each listed guest's own table, in the order of their accounts.
fn on_the_desk(party: Party) -> List<Int?> {
  party.host.send(Server.door.guests(party.id)).map(guest => guest.own_table)
}

test "a table has to exist and be free, can't be cut, and goes with its guest's place" {
  play(() => {
    party = planned()
    (ann, _) = (party.signed_up("ann"), party.signed_up("bo"))
    party.give_table("ann", 9)
    for number in [0, 13, -1, Int.max_value()] {
      expect refusal(party.host, party.change_table("bo", number)) == "Choose a table from 1 to 12."
    }

    expect refusal(party.host, party.change_table("bo", 9)) == "Table 9 is already ann's."
    expect refusal(party.host, party.change_table("ann", 9)) is none
    expect refusal(party.host, party.change_plan(Details { ..spring_mixer(), tables: 8 }))
      == "Table 9 is a guest's own. Change or clear that first."
    party.set_tables(9)
    expect refusal(party.host, party.change_table("bo", 10)) == "Choose a table from 1 to 9."
    expect ann.send(Server.tickets.mine(party.id))?.own_table == 9

    ann.send(Server.tickets.give_up(party.id))
    ann.send(Server.tickets.sign_up(party.id, entry_for("ann")))
    expect ann.send(Server.tickets.mine(party.id)) is some(ticket) and ticket.own_table is none
    party.give_table("bo", 9)
    expect on_the_desk(party) == [none, 9]
  })
}

test "a table outlasts a check-in that's undone, but not being taken off the list" {
  play(() => {
    party = planned()
    (_, _, ann_id) = (party.arrived("ann"), party.signed_up("bo"), party.id_of("ann"))
    party.give_table("ann", 12)
    party.check_out("ann")
    expect on_the_desk(party) == [12, none]

    party.host.send(Server.door.remove(party.id, ann_id))
    expect refusal(party.host, Server.own_tables.change(party.id, ann_id, Edit.of(none, 1)))
      == "That guest is no longer on the list."
    party.give_table("bo", 12)
  })
}

test "a table is only someone's own at that evening" {
  play(() => {
    party = planned()
    (ann, sequel) = (party.signed_up("ann"), party.sequel())
    party.give_table("ann", 9)
    sequel.admit(ann, "ann")
    _ = sequel.signed_up("bo")
    sequel.set_tables(8)
    sequel.set_tables(9)
    sequel.give_table("bo", 9)
    expect on_the_desk(sequel) == [none, 9]
  })
}

test "only the host or an admin gives, changes or clears a table, and only until the end" {
  play(() => {
    (party, admin) = (planned(), signed_in("admin"))
    outsiders = [party.arrived("ann"), party.arrived("bo"), invited("ivy", :host).0]
    _ = admin.send(party.change_table("ann", 9))
    changes = [
      party.change_table("bo", 1), party.change_table("ann", 4), party.change_table("ann", none),
    ]
    for change in changes {
      for outsider in outsiders {
        expect refusal(outsider, change) == "That's only for this evening's host."
      }
    }

    _ = party.next_round()
    party.end()
    for change in changes {
      expect outsiders.all(outsider => refusal(outsider, change) is not none)
      expect refusal(party.host, change) == "This evening has ended."
      expect refusal(admin, change) == "This evening has ended."
    }

    expect on_the_desk(party) == [9, none]
  })
}

test "if the host gives a table as an admin gives or cuts it, just one of them is accepted" {
  is_cut = each(false, true)
  play(() => {
    (party, admin) = (planned(), signed_in("admin"))
    _ = (party.signed_up("ann"), party.signed_up("bo"))
    (to_ann, to_bo) = (party.change_table("ann", 9), party.change_table("bo", 9))
    cut = party.change_plan(Details { ..spring_mixer(), tables: 8 })
    simulate(only: [], () => {
      replies = tasks.map_index(2, i => {
        if i == 0 { return party.host.post_call(to_ann) }
        if is_cut { admin.post_call(cut) } else { admin.post_call(to_bo) }
      })

      expect replies.map(reply => reply.status()).sorted() == [200, 400]
      expect (on_the_desk(party)[0] == 9) == (replies[0].status() == 200)
    })
  })
}

// ## The seating

// Starts a round, and returns each table, as in "9: ann bo".
fn seat_tables(party: Party) -> List<Text> {
  party.next_round().tables.map(it => "{it.table_number}: {it.first} {it.second}")
}

test "twelve women keep their tables for twelve full rounds, while the men move" {
  play(() => {
    party = planned(by_preference())
    for number in 1..=12 {
      _ = (party.arrived_as("man{number}", :man), party.arrived_as("woman{number}", :woman))
      party.give_table("woman{number}", number)
    }

    for _ in 1..=12 {
      tables = party.next_round().tables
      expect tables.size == 12
      expect tables.all(it => [it.first, it.second].has("woman{it.table_number}"))
    }
  })
}

test "Bo meets Cy at table 2, since table 1 is Ann's even while she sits out" {
  play(() => {
    party = party_of(["ann", "bo", "cy"])
    party.give_table("ann", 1)
    expect List.filled_by(3, _ => seat_tables(party))
      == [["1: ann bo"], ["1: ann cy"], ["2: bo cy"]]
  })
}

test "a change counts from the next round, and lasts through a check-out and a restart" {
  play(() => {
    party = party_of(["ann", "bo", "cy", "di"])
    party.give_table("ann", 9)
    expect seat_tables(party) == ["1: bo cy", "9: ann di"]
    party.give_table("ann", 4)
    expect party.overview().rounds[0].tables.map(it => it.table_number) == [1, 9]

    party.check_out("ann")
    party.check_in("ann")
    kill()
    start([])
    expect seat_tables(party) == ["1: bo di", "4: ann cy"]
    party.give_table("ann", none)
    expect seat_tables(party) == ["1: ann bo", "2: cy di"]
  })
}

test "two who each have a table meet at the lower one, and the other's is lent if it's needed" {
  (anns, bos) = each((1, 2), (2, 1))
  play(() => {
    party = party_of(["ann", "bo", "cy", "di"], Details { ..spring_mixer(), tables: 2 })
    party.give_table("ann", anns)
    party.give_table("bo", bos)
    for _ in 1..=2 { _ = party.next_round() }
    expect seat_tables(party) == ["1: ann bo", "2: cy di"]
  })
}

test "at an evening for everyone, one side stays seated until it has met all of the other" {
  play(() => {
    party = planned()
    for number in 1..=24 { _ = party.arrived("guest{number}") }
    for number in 1..=12 { party.give_table("guest{number}", number) }
    for _ in 1..=12 {
      tables = party.next_round().tables
      expect tables.size == 12 and tables.all(it => it.first == "guest{it.table_number}")
    }

    expect party.next_round().tables.size == 12
  })
}

test "if one of three has to move, it's the one whose table has the highest number" {
  (anns, bos, cys) = each((1, 2, 3), (3, 1, 2), (2, 3, 1))
  play(() => {
    party = party_of(["ann", "bo", "cy", "di"])
    owners: List<(Text, Int)> = [("ann", anns), ("bo", bos), ("cy", cys)]
    for (name, number) in owners { party.give_table(name, number) }
    expect party.next_round().tables.map(it => it.table_number) == [1, 2]
  })
}

test "the table of a guest who isn't here is the last to be used, but doesn't stay empty" {
  play(() => {
    party = party_of(["ann", "bo"], Details { ..spring_mixer(), tables: 2 })
    _ = party.signed_up("late")
    party.give_table("late", 1)
    expect seat_tables(party) == ["2: ann bo"]
    _ = (party.arrived("cy"), party.arrived("di"))
    expect party.next_round().tables.map(it => it.table_number) == [1, 2]
  })
}

// ## Through the page

test "the desk gives Ann table 9, and every screen has her there for three rounds" with test_tabs {
  set_time_limit(2m)
  play(() => {
    party = planned()
    phones = ["ann", "bo", "cy", "di"].map(name => party.open_phone(party.arrived(name)))
    (desk, display) = (party.open_desk(), party.open_display())
    desk.click("Give a table to ann")
    desk.type("Table number", "9")
    desk.click("Save")
    wait(3s)
    expect guest_column(desk, "Own table") == ["9", "Give", "Give", "Give"]
    expect phones[0].is_visible("Your own table is 9")

    for (partner, floor) in [
      (3, ["bo at table 1 with cy", "ann at table 9 with di"]),
      (2, ["bo at table 1 with di", "ann at table 9 with cy"]),
      (1, ["cy at table 1 with di", "ann at table 9 with bo"]),
    ] {
      _ = party.next_round()
      wait(3s)
      expect display.texts(css(".floor li")) == floor.map(it => Text(it))
        and not display.screen().contains("own table")
      for i, phone in phones {
        expect phone.texts(css("h2.table"))
          == [if i == 0 or i == partner { "Table 9" } else { "Table 1" }]
        expect phone.screen().contains("own table") == (i == 0)
      }
    }

    party.make_last_call()
    wait(3s)
    expect phones[0].is_visible("Your own table is 9")
    party.host.send(Server.rounds.end(party.seen()))
    wait(3s)
    expect not phones[0].screen().contains("own table")
    expect guest_column(desk, "Own table") == ["9", "None", "None", "None"]
      and desk.count(css("td button")) == 0
  })
}

test "the desk says why a table is refused, changes one and clears one" with test_tabs {
  play(() => {
    party = planned()
    (phone, _) = (party.open_phone(party.signed_up("ann")), party.signed_up("bo"))
    party.give_table("ann", 9)
    desk = party.open_desk()
    desk.click("Give a table to bo")
    for (typed, reason) in [
      ("13", "Choose a table from 1 to 12."),
      ("9", "Table 9 is already ann's."),
    ] {
      desk.type("Table number", typed)
      desk.click("Save")
      expect desk.is_visible(reason)
    }

    desk.click("Cancel")
    desk.click("Change table 9 for ann")
    expect desk.value("Table number") == "9"
    desk.type("Table number", "4")
    desk.click("Save")
    wait(3s)
    expect on_the_desk(party) == [4, none] and phone.is_visible("Your own table is 4")

    desk.click("Change table 4 for ann")
    desk.type("Table number", "")
    desk.click("Save")
    wait(3s)
    expect on_the_desk(party) == [none, none] and not phone.screen().contains("own table")

    party.give_table("ann", 9)
    desk.visit("/evenings/{party.id}/plan")
    desk.type("Tables for two", "8")
    desk.click("Save")
    expect desk.texts(css(".fields .field-error"))
      == ["Table 9 is a guest's own. Change or clear that first."]

    party.host.send(Server.planning.cancel(party.id))
    wait(3s)
    expect phone.is_visible("This evening was canceled")
      and not phone.screen().contains("own table")
  })
}
