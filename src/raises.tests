import test_tabs { css }
import server/private_rows { Private }
import server/scenarios
import server/scenarios { kill, wait }
import ../share/genders { Gender }
import ./chats
import ./door
import ./helpers { by_preference, guest_column, party_of, planned, spring_mixer, wishes_for }
import ./main { play }
import ./rows { Details }
import ./tickets

with scenarios

test "Ed comes after four rounds, starts level with the room, and has a chat in round 6"
    with test_tabs {
  play(() => {
    party = party_of(["ann", "bo", "cy", "di"], Details { ..spring_mixer(), tables: 1 })
    for _ in 1..=4 { _ = party.next_round() }
    ed = party.arrived("ed")
    for _ in 5..=6 { _ = party.next_round() }
    expect party.overview().rounds.map(it => "{it.tables[0].first} {it.tables[0].second}")
      == ["ann bo", "cy di", "ann cy", "bo di", "ann di", "bo ed"]
    expect guest_column(party.open_desk(), "Sat out") == ["3", "3", "4", "3", "1"]
    expect ed.send(Server.tickets.mine(party.id))?.sat_out == [5]
  })
}

test "someone who joins 20 guests at 5 tables after round 8 has a table by round 10" {
  restarts = each(false, true)
  play(() => {
    party = planned(Details { ..spring_mixer(), tables: 5 })
    for number in 0..20 { _ = party.arrived("guest{number}") }
    for _ in 1..=8 { _ = party.next_round() }
    expect party.host.send(Server.door.guests(party.id)).all(guest => guest.sat_out == 4)
    (late, _) = (party.arrived("late"), party.next_round())
    if restarts {
      kill()
      scenarios.start([])
    }

    _ = party.next_round()
    expect late.send(Server.chats.mine(party.id)).size == 1
  })
}

// Ann and Bo were here for round 5, and the others weren't.
fn standings_for_round_six(present: List<Text>) -> List<Int> {
  var db = State {}
  history: List<(Text, List<Int>, Int)> = [
    ("ann", [5], 0),
    ("bo", [4, 5], 1),
    ("cy", [1, 2, 3, 4], 0),
    ("di", [2], 1),
    ("ed", [], 0),
  ]
  for (name, sat_out, raised_by) in history {
    db.guests.insert(("e", name), Guest { tag: rows.NameTag { name: "Sam" }, sat_out, raised_by })
  }

  raise_latecomers(edit db, "e", 5, present)
  present.map(name => db.listed_guest("e", name).standing())
}

test "a raise is to the lowest of those who stayed, if any did, and lowers nobody" {
  expect standings_for_round_six(["ann", "bo", "cy", "di", "ed"]) == [1, 3, 4, 2, 1]
  expect standings_for_round_six(["bo", "cy", "di", "ed"]) == [3, 4, 3, 3]
  expect standings_for_round_six(["cy", "di", "ed"]) == [4, 2, 0]
}

test "Max comes late where men outnumber women, starts level with the men, and sits out once"
    with test_tabs {
  play(() => {
    party = planned(by_preference())
    for name in ["ann", "di"] { _ = party.arrived_as(name, :woman) }
    for number in 0..6 { _ = party.arrived_as("man{number}", :man) }
    for _ in 1..=3 { _ = party.next_round() }
    expect party.host.send(Server.door.guests(party.id)).map(it => it.sat_out)
      == [0, 0, 2, 2, 2, 2, 2, 2]

    _ = party.arrived_as("max", :man)
    expect party.next_round().sitting_out.has("max")
    expect party.next_round().tables.any(it => it.second == "max")
    desk = party.open_desk()
    desk.type("Find a guest", "max")
    wait(1s)
    expect guest_column(desk, "Sat out") == ["1"]
  })
}

test "Max has the same four chats whether or not he ticks one more wish" with test_tabs {
  set_time_limit(2m)
  wants: List<Gender> = each([:woman], [:woman, :non_binary], [:woman, :man])
  play(() => {
    party = planned(Details { ..by_preference(), places: 25 })
    for number in 0..8 { _ = party.arrived_as("woman{number}", :woman) }
    for number in 0..16 { _ = party.arrived_as("man{number}", :man) }
    for _ in 1..=8 { _ = party.next_round() }
    latecomer = party.arrived_as("max", :man, wants)
    for _ in 9..=16 { _ = party.next_round() }
    expect latecomer.send(Server.chats.mine(party.id)).map(it => it.id.round) == [10, 12, 14, 16]
    desk = party.open_desk()
    desk.type("Find a guest", "max")
    wait(1s)
    expect guest_column(desk, "Sat out") == ["4"]
  })
}

test "Max starts level with the men who share a wish with him, and not with all the men" {
  play(() => {
    party = planned(by_preference())
    for name in ["ann", "di"] { _ = party.arrived_as(name, :woman) }
    for number in 0..4 { _ = party.arrived_as("wants_women{number}", :man) }
    for number in 0..4 { _ = party.arrived_as("wants_men{number}", :man, [:man]) }
    for _ in 1..=2 { _ = party.next_round() }
    expect party.host.send(Server.door.guests(party.id)).map(it => it.sat_out)
      == [0, 0, 1, 1, 1, 1, 0, 0, 0, 0]

    latecomer = party.arrived_as("max", :man, [:woman, :non_binary])
    for _ in 3..=4 { _ = party.next_round() }
    expect latecomer.send(Server.tickets.mine(party.id))?.sat_out == [3]
    expect latecomer.send(Server.chats.mine(party.id)).map(it => it.id.round) == [4]
  })
}

test "Max changes his wishes once he's checked in, and his raise goes by the new ones" {
  play(() => {
    party = planned(by_preference())
    for name in ["ann", "di"] { _ = party.arrived_as(name, :woman) }
    for number in 0..4 { _ = party.arrived_as("wants_women{number}", :man) }
    for number in 0..4 { _ = party.arrived_as("wants_men{number}", :man, [:man]) }
    for _ in 1..=2 { _ = party.next_round() }
    latecomer = party.arrived_as("max", :man, [:non_binary])
    _ = latecomer.send(party.change_wishes([:non_binary], [:woman]))
    for _ in 3..=4 { _ = party.next_round() }
    expect latecomer.send(Server.tickets.mine(party.id))?.sat_out == [3]
    expect latecomer.send(Server.chats.mine(party.id)).map(it => it.id.round) == [4]
  })
}

test "by preference, a raise is to the lowest who stayed, among those most like the latecomer" {
  var db = State {}
  guests: List<(Text, Gender, List<Gender>, List<Int>)> = [
    ("ann", :woman, [:man], [5]),
    ("bo", :man, [:woman], [3, 4, 5]),
    ("cy", :man, [:woman], [2, 3, 4, 5]),
    ("di", :man, [:woman, :man], [4, 5]),
    ("like bo", :man, [:woman], []),
    ("like di", :man, [:woman, :man], []),
    ("other gender", :non_binary, [:woman], []),
    ("a wish of di's", :man, [:man], []),
    ("a wish of all three men's", :man, [:woman, :non_binary], []),
    ("other wishes", :man, [:non_binary], []),
    ("was ahead", :woman, [:man], [1, 2]),
  ]
  for (name, gender, wants, sat_out) in guests {
    db.guests.insert(("e", name), Guest { tag: rows.NameTag { name: "Sam" }, sat_out })
    db.genders.insert(("e", name), gender)
    db.wishes.insert(("e", name), Private(name, wishes_for(wants)))
  }

  present = guests.map(it => it.0)
  raise_latecomers(edit db, "e", 5, present)
  expect present.map(name => db.listed_guest("e", name).standing())
    == [1, 3, 4, 2, 3, 2, 1, 2, 2, 1, 2]
}
