import tasks
import test_tabs { BrowserTab, css }
import server/scenarios
import server/scenarios { kill, wait }
import ./account { joined, signed_in }
import ./door
import ./helpers {
  by_preference, guest_column, party_of, planned, refusal, spring_mixer, wishes_for,
}
import ./main { play }
import ./planning
import ./rows { Details }

with scenarios

test "five guests all meet in five rounds, with one table each, and each sits out once" {
  play(() => {
    party = planned()
    names: List<Text> = ["ann", "bo", "cy", "di", "ed"]
    for name in names { _ = party.arrived(name) }
    var pairs = Set<(Text, Text)>(), sat_out = List<Text>()
    for _ in 0..5 {
      round = party.next_round()
      expect round.tables.map(it => it.table_number) == [1, 2]
      expect (round.tables.flat_map(it => [it.first, it.second]) + round.sitting_out).sorted()
        == names
      for it in round.tables {
        pairs.add((min(it.first, it.second), max(it.first, it.second)))
      }

      sat_out += round.sitting_out
    }

    expect pairs.size == 10 and sat_out.sorted() == names
    expect refusal(party.host, Server.rounds.start(party.seen()))
      == "There are no new pairs to seat."
  })
}

test "with one table, four guests take turns" {
  play(() => {
    party = party_of(["ann", "bo", "cy", "di"], Details { ..spring_mixer(), tables: 1 })
    expect party.next_round().sitting_out == ["cy", "di"]
    expect party.next_round().sitting_out == ["ann", "bo"]

    // Ed starts level with the others, who have sat out more lately, so he waits for one round.
    _ = party.arrived("ed")
    expect party.next_round().sitting_out == ["bo", "di", "ed"]
    expect party.next_round().sitting_out == ["ann", "cy", "di"]
  })
}

test "only those who are here are seated, and a round that's missed doesn't count as sat out" {
  play(() => {
    party = planned()
    _ = (party.signed_up("absent"), party.arrived("ann"))
    expect refusal(party.host, Server.rounds.start(party.seen()))
      == "Check in at least two guests first."

    _ = (party.arrived("bo"), party.arrived("cy"))
    expect party.next_round().sitting_out == ["cy"]
    party.check_out("ann")
    expect party.next_round().tables == [Seating { table_number: 1, first: "bo", second: "cy" }]
    guests = party.host.send(Server.door.guests(party.id))
    expect guests.map(it => (it.presence, it.chats, it.sat_out))
      == [(:expected, 0, 0), (:left, 1, 0), (:here, 2, 0), (:here, 1, 1)]

    // When Ann comes back, it's remembered that she has met Bo.
    party.check_in("ann")
    expect party.next_round().sitting_out == ["bo"]
  })
}

test "a guest can't start a round or see the seating, and it's then too late to cancel" {
  play(() => {
    party = planned()
    (ann, _) = (party.arrived("ann"), party.arrived("bo"))
    expect refusal(ann, Server.rounds.start(party.seen())) == "That's only for this evening's host."
    expect refusal(ann, Server.rounds.overview(party.id)) == "That's only for this evening's host."
    _ = party.next_round()
    expect refusal(party.host, Server.planning.cancel(party.id))
      == "The rounds have begun. End the evening instead, so that guests get their matches."
  })
}

test "if the host and an admin both press Start, one round starts" {
  play(() => {
    party = party_of(["ann", "bo", "cy"])
    (hosts, starting) = ([copy party.host, signed_in("admin")], Server.rounds.start(party.seen()))
    simulate(only: [], () => {
      replies = tasks.map_index(2, i => hosts[i].post_call(starting))
      expect replies.count(reply => reply.status() == 200) == 1
    })

    expect party.overview().rounds.size == 1
  })
}

test "a round is saved whole and once, even if the server crashes or its disk fails" {
  play(() => {
    party = party_of(["ann", "bo", "cy"])
    (same_call, starting) =
      (party.host.with_header("idempotency-key", "round-1"), Server.rounds.start(party.seen()))
    _ = simulate(() => same_call.post_call(starting))
    same_call.send(starting)
    expect party.overview().rounds.map(it => (it.tables.size, it.sitting_out.size)) == [(1, 1)]
  })
}

// ## Through the page

test "the desk forecasts each round, and shows its tables and each guest's tally" with test_tabs {
  play(() => {
    party = planned()
    for name in ["ann", "bo", "cy"] { _ = party.signed_up(name) }
    desk = party.open_desk()
    desk.click("Check in ann")
    expect desk.is_disabled("Start round 1")
      and desk.is_visible("Check in at least two guests to start a round.")
    desk.click("Check in bo")
    expect desk.is_visible("Next round: 1 table, with a seat for everyone.")
    desk.click("Check in cy")
    expect desk.is_visible("Next round: 1 table, with 1 sitting out.")

    desk.click("Start round 1")
    desk.click("Start round 2")
    desk.click("Wait")
    expect desk.texts(css(".floor li > span")) == ["ann", "bo"]
      and desk.is_visible("Sitting out: cy")
    desk.click("Start round 2")
    desk.click("Move on")
    expect desk.texts(css(".floor li > span")) == ["ann", "cy"]
      and desk.is_visible("Sitting out: bo")
    expect guest_column(desk, "Chats") == ["2", "1", "1"]
    expect guest_column(desk, "Sat out") == ["0", "1", "1"]
    desk.click("Round 1")
    expect desk.is_visible("Sitting out: cy")

    desk.click("Start round 3")
    desk.click("Move on")
    expect desk.is_disabled("Start round 4") and desk.is_visible("There are no new pairs to seat.")
  })
}

test "one press starts one round, whatever the network does" with test_tabs {
  play(() => {
    party = party_of(["ann", "bo", "cy", "di"], Details { ..spring_mixer(), tables: 1 })
    desk = party.open_desk()
    expect desk.is_visible("Next round: 1 table, with 2 sitting out.")
    desk.set_network(each(:lost_request(1), :lost_reply(1), :repeat(5s)))
    desk.click("Start round 1")
    wait(45s)
    expect party.overview().rounds.size == 1 and desk.is_visible("Start round 2")
  })
}
