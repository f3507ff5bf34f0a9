import tasks
import test_tabs { BrowserTab, css }
import server/scenarios
import server/scenarios { kill, wait }
import ./account { joined, signed_in }
import ./door
import ./helpers { by_preference, planned, refusal, spring_mixer, wishes_for }
import ./main { play }
import ./planning
import ./rows { Details }

with scenarios

test "five guests all meet in five rounds, with one table each, and each sits out once" {
  play(() => {
    party = planned()
    names: List<Text> = ["ann", "bo", "cy", "di", "ed"]
    for name in names { _ = party.arrived(name) }
    var pairs = Set<(Text, Text)>(), sat_out = List<Text>()
    for _ in 0..5 {
      round = party.next_round()
      expect round.tables.map(it => it.table_number) == [1, 2]
      expect (round.tables.flat_map(it => [it.first, it.second]) + round.sitting_out).sorted()
        == names
      for it in round.tables {
        pairs.add((min(it.first, it.second), max(it.first, it.second)))
      }

      sat_out += round.sitting_out
    }

    expect pairs.size == 10 and sat_out.sorted() == names
    expect refusal(party.host, Server.rounds.start(party.seen()))
      == "There are no new pairs to seat."
  })
}

test "with one table, four guests take turns" {
  play(() => {
    party = planned(Details { ..spring_mixer(), tables: 1 })
    for name in ["ann", "bo", "cy", "di"] { _ = party.arrived(name) }
    expect party.next_round().sitting_out == ["cy", "di"]
    expect party.next_round().sitting_out == ["ann", "bo"]

    // Ed starts level with the others, who have sat out more lately, so he waits for one round.
    _ = party.arrived("ed")
    expect party.next_round().sitting_out == ["bo", "di", "ed"]
    expect party.next_round().sitting_out == ["ann", "cy", "di"]
  })
}

test "only those who are here are seated, and a round that's missed doesn't count as sat out" {
  play(() => {
    party = planned()
    _ = (party.signed_up("absent"), party.arrived("ann"))
    expect refusal(party.host, Server.rounds.start(party.seen()))
      == "Check in at least two guests first."

    _ = (party.arrived("bo"), party.arrived("cy"))
    expect party.next_round().sitting_out == ["cy"]
    party.host.send(Server.door.check_out(party.id, party.id_of("ann")))
    expect party.next_round().tables == [Seating { table_number: 1, first: "bo", second: "cy" }]
    guests = party.host.send(Server.door.guests(party.id))
    expect guests.map(it => (it.presence, it.chats, it.sat_out))
      == [(:expected, 0, 0), (:left, 1, 0), (:here, 2, 0), (:here, 1, 1)]

    // When Ann comes back, it's remembered that she has met Bo.
    party.host.send(Server.door.check_in(party.id, party.id_of("ann")))
    expect party.next_round().sitting_out == ["bo"]
  })
}

test "a guest can't start a round or see the seating, and it's then too late to cancel" {
  play(() => {
    party = planned()
    (ann, _) = (party.arrived("ann"), party.arrived("bo"))
    expect refusal(ann, Server.rounds.start(party.seen())) == "That's only for this evening's host."
    expect refusal(ann, Server.rounds.overview(party.id)) == "That's only for this evening's host."
    _ = party.next_round()
    expect refusal(party.host, Server.planning.cancel(party.id))
      == "The rounds have begun. End the evening instead, so that guests get their matches."
  })
}

test "if the host and an admin both press Start, one round starts" {
  play(() => {
    party = planned()
    for name in ["ann", "bo", "cy"] { _ = party.arrived(name) }
    (hosts, starting) = ([copy party.host, signed_in("admin")], Server.rounds.start(party.seen()))
    simulate(only: [], () => {
      replies = tasks.map_index(2, i => hosts[i].post_call(starting))
      expect replies.count(reply => reply.status() == 200) == 1
    })

    expect party.overview().rounds.size == 1
  })
}

test "a round is saved whole and once, even if the server crashes or its disk fails" {
  play(() => {
    party = planned()
    for name in ["ann", "bo", "cy"] { _ = party.arrived(name) }
    (same_call, starting) =
      (party.host.with_header("idempotency-key", "round-1"), Server.rounds.start(party.seen()))
    _ = simulate(() => same_call.post_call(starting))
    same_call.send(starting)
    expect party.overview().rounds.map(it => (it.tables.size, it.sitting_out.size)) == [(1, 1)]
  })
}

// ## Through the page

test "the desk forecasts each round, and shows its tables and each guest's tally" with test_tabs {
  play(() => {
    party = planned()
    for name in ["ann", "bo", "cy"] { _ = party.signed_up(name) }
    desk = party.open_desk()
    desk.click("Check in ann")
    expect desk.is_disabled("Start round 1")
      and desk.is_visible("Check in at least two guests to start a round.")
    desk.click("Check in bo")
    expect desk.is_visible("Next round: 1 table, with a seat for everyone.")
    desk.click("Check in cy")
    expect desk.is_visible("Next round: 1 table, with 1 sitting out.")

    desk.click("Start round 1")
    desk.click("Start round 2")
    desk.click("Wait")
    expect desk.texts(css(".floor li > span")) == ["ann", "bo"]
      and desk.is_visible("Sitting out: cy")
    desk.click("Start round 2")
    desk.click("Move on")
    expect desk.texts(css(".floor li > span")) == ["ann", "cy"]
      and desk.is_visible("Sitting out: bo")
    expect desk.texts(css("tbody tr > :nth-child(3)")) == ["2", "1", "1"]
    expect desk.texts(css("tbody tr > :nth-child(4)")) == ["0", "1", "1"]
    desk.click("Round 1")
    expect desk.is_visible("Sitting out: cy")

    desk.click("Start round 3")
    desk.click("Move on")
    expect desk.is_disabled("Start round 4") and desk.is_visible("There are no new pairs to seat.")
  })
}

test "the last call asks first while the round has time left, and not once it's up" with test_tabs {
  set_time_limit(2m)
  play(() => {
    party = planned()
    (ann, bo, _) = (party.arrived("ann"), party.arrived("bo"), party.arrived("cy"))
    _ = party.next_round()
    (desk, phone) = (party.open_desk(), ann.open_tab("/evenings/{party.id}"))
    display = party.host.open_tab("/evenings/{party.id}/display")
    desk.click("Make the last call")
    expect desk.is_visible("Round 1 still has time left. Move on?")
    desk.click("Wait")
    wait(1m)
    for tab in [desk, phone, display] { expect tab.texts(css(".countdown")) == ["4:00 left"] }
    expect phone.is_visible("with bo") and display.texts(css(".floor li > span")) == ["ann", "bo"]

    desk.click("Make the last call")
    desk.click("Move on")
    wait(3s)
    expect desk.is_visible("Last call") and display.is_visible("Last call")
    expect phone.is_visible("Last call for cards")

    sequel = party.sequel()
    sequel.admit(ann, "ann")
    sequel.admit(bo, "bo")
    _ = sequel.next_round()
    desk.visit("/evenings/{sequel.id}/desk")
    wait(301s)
    expect desk.is_visible("Time's up")
    desk.click("Make the last call")
    expect desk.is_visible("Last call")
  })
}

test "either way to end a round asks just when the desk shows time left" with test_tabs {
  button = each("Start round 2", "Make the last call")
  elapsed = each(1s, 299.8s, 300.3s, 302s)
  play(() => {
    party = planned()
    for name in ["ann", "bo", "cy"] { _ = party.arrived(name) }
    _ = party.next_round()
    wait(0.7s)  // So the page's seconds aren't in step with the round's.
    (desk, before) = (party.open_desk(), party.overview().progress)
    wait(elapsed - 0.7s)
    shows_time_left = not desk.is_visible("Time's up")
    desk.click(button)
    expect desk.is_visible("Move on") == shows_time_left
    expect (party.overview().progress == before) == shows_time_left
  })
}

test "a yes for one round doesn't cut short the next, which an admin has just started"
    with test_tabs {
  button = each("Start round 2", "Make the last call")
  play(() => {
    party = planned()
    for name in ["ann", "bo", "cy"] { _ = party.arrived(name) }
    _ = party.next_round()
    desk = party.open_desk()
    desk.click(button)
    signed_in("admin").send(Server.rounds.start(party.seen()))
    wait(each(0s, 3s))
    desk.click("Move on")
    expect party.overview().progress == Progress { id: party.id, stage: :under_way, round: 2 }
  })
}

test "a change to the minutes per chat counts from the next round" with test_tabs {
  play(() => {
    party = planned()
    (ann, _, _) = (party.arrived("ann"), party.arrived("bo"), party.arrived("cy"))
    phone = ann.open_tab("/evenings/{party.id}")
    _ = party.next_round()
    _ = party.host.send(party.change_plan(Details { ..spring_mixer(), chat_minutes: 2 }))
    wait(3.5s)
    expect phone.is_visible("with bo") and phone.texts(css(".countdown")) == ["4:57 left"]
    _ = party.next_round()
    wait(3.5s)
    expect phone.is_visible("with cy") and phone.texts(css(".countdown")) == ["1:57 left"]
  })
}

test "one press starts one round, whatever the network does" with test_tabs {
  play(() => {
    party = planned(Details { ..spring_mixer(), tables: 1 })
    for name in ["ann", "bo", "cy", "di"] { _ = party.arrived(name) }
    desk = party.open_desk()
    expect desk.is_visible("Next round: 1 table, with 2 sitting out.")
    desk.set_network(each(:lost_request(1), :lost_reply(1), :repeat(5s)))
    desk.click("Start round 1")
    wait(45s)
    expect party.overview().rounds.size == 1 and desk.is_visible("Start round 2")
  })
}

test "the room's display follows the rounds, and counts each one down" with test_tabs {
  play(() => {
    party = planned(Details { ..spring_mixer(), chat_minutes: 2 })
    for name in ["ann", "bo", "cy", "di"] { _ = party.arrived(name) }
    display = party.host.open_tab("/evenings/{party.id}/display")
    expect display.is_visible("Check in with hal to get a table.")
    _ = party.next_round()
    wait(55.5s)
    expect display.texts(css(".floor li")) == ["ann at table 1 with di", "bo at table 2 with cy"]
    expect display.is_visible("1:05 left")
    wait(2m)
    expect display.is_visible("Time's up")
    _ = party.next_round()
    wait(1.5s)
    expect display.is_visible("Round 2") and display.is_visible("1:59 left")
  })
}

test "the display announces the last call, the end and a cancellation" with test_tabs {
  play(() => {
    party = planned()
    for name in ["ann", "bo", "cy"] { _ = party.arrived(name) }
    _ = party.next_round()
    (display, lines) = (party.host.open_tab("/evenings/{party.id}/display"), css("main :is(h1, p)"))
    party.host.send(Server.rounds.last_call(party.seen()))
    wait(3s)
    expect display.texts(lines) == ["Last call", "Finish your cards before the evening ends."]
    party.host.send(Server.rounds.end(party.seen()))
    wait(3s)
    expect display.texts(lines) == ["Thank you for coming", "Your results are on your phone."]

    canceled = party.sequel()
    canceled.host.send(Server.planning.cancel(canceled.id))
    display.visit("/evenings/{canceled.id}/display")
    expect display.texts(lines) == ["Canceled", "This evening isn't going ahead."]
  })
}

// How far down the screen the seating reaches, in pixels.
fn lowest_edge(display: BrowserTab) -> F64 {
  boxes = display.bounding_boxes(css(".floor li, .bench"))
  last = boxes.last() else panic("a round has a table")
  last.y + last.height
}

test "an evening of the usual size fits on a projector" with test_tabs {
  play(() => {
    party = planned()
    for number in 0..23 { _ = party.arrived("guest{number}") }
    _ = party.next_round()
    display = party.host.open_tab("/evenings/{party.id}/display")
    display.resize(1920, 1080)
    wait(1s)
    expect lowest_edge(display) <= 1080.0
  })
}

test "any seating fits on the display and uses most of it, as the rounds and the screen change"
    with test_tabs {
  set_time_limit(5m)
  (guests, name) = each((200, "Jo"), (40, "Wilhelmina-Maximiliane WWW "))
  play(() => {
    party = planned(Details { ..spring_mixer(), places: 200 })
    for number in 0..guests { party.admit(joined("guest{number}"), "{name}{number}") }
    display = party.host.open_tab("/evenings/{party.id}/display")
    for tables in [100, 1, 15] {
      party.set_tables(tables)
      _ = party.next_round()
      for (width, height) in [(1024, 768), (1920, 1080), (1280, 600), (1024, 768)] {
        display.resize(width, height)
        wait(3s)
        expect 0.7 * F64(height) <= lowest_edge(display) <= F64(height)
        expect not display.overflows_horizontally(css("html"))
      }
    }
  })
}
