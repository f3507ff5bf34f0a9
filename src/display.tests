// The room's display, in site/src/display_screen.stet. test/zoomed_display.py tries it zoomed.
import test_tabs { BrowserTab, css }
import server/scenarios
import server/scenarios { wait }
import ./account { joined }
import ./helpers { party_of, planned, spring_mixer }
import ./main { play }
import ./planning
import ./rounds
import ./rows { Details }

with scenarios

test "the room's display follows the rounds, and counts each one down" with test_tabs {
  play(() => {
    party = party_of(["ann", "bo", "cy", "di"], Details { ..spring_mixer(), chat_minutes: 2 })
    display = party.open_display()
    expect display.is_visible("Check in with hal to get a table.")
    _ = party.next_round()
    wait(55.5s)
    expect display.texts(css(".floor li")) == ["ann at table 1 with di", "bo at table 2 with cy"]
    expect display.is_visible("1:05 left")
    wait(2m)
    expect display.is_visible("Time's up")
    _ = party.next_round()
    wait(1.5s)
    expect display.is_visible("Round 2") and display.is_visible("1:59 left")
  })
}

test "the display announces the last call, the end and a cancellation" with test_tabs {
  play(() => {
    party = party_of(["ann", "bo", "cy"])
    _ = party.next_round()
    (display, lines) = (party.open_display(), css("main :is(h1, p)"))
    party.make_last_call()
    wait(3s)
    expect display.texts(lines) == ["Last call", "Finish your cards before the evening ends."]
    party.host.send(Server.rounds.end(party.seen()))
    wait(3s)
    expect display.texts(lines) == ["Thank you for coming", "Your results are on your phone."]

    canceled = party.sequel()
    canceled.host.send(Server.planning.cancel(canceled.id))
    display.visit("/evenings/{canceled.id}/display")
    expect display.texts(lines) == ["Canceled", "This evening isn't going ahead."]
  })
}

// How far down the screen the seating reaches, in pixels.
fn lowest_edge(display: BrowserTab) -> F64 {
  boxes = display.bounding_boxes(css(".floor li, .bench"))
  last = boxes.last() else panic("a round has a table")
  last.y + last.height
}

test "an evening of the usual size fits on a projector" with test_tabs {
  play(() => {
    party = planned()
    for number in 0..23 { _ = party.arrived("guest{number}") }
    _ = party.next_round()
    display = party.open_display()
    display.resize(1920, 1080)
    wait(1s)
    expect lowest_edge(display) <= 1080.0
  })
}

test "any seating fits on the display and uses most of it, as the rounds and the screen change"
    with test_tabs {
  set_time_limit(5m)
  (guests, name) = each((200, "Jo"), (40, "Wilhelmina-Maximiliane WWW "))
  play(() => {
    party = planned(Details { ..spring_mixer(), places: 200 })
    for number in 0..guests { party.admit(joined("guest{number}"), "{name}{number}") }
    display = party.open_display()
    for tables in [100, 1, 15] {
      party.set_tables(tables)
      _ = party.next_round()
      for (width, height) in [(1024, 768), (1920, 1080), (1280, 600), (1024, 768)] {
        display.resize(width, height)
        wait(3s)
        expect 0.7 * F64(height) <= lowest_edge(display) <= F64(height)
        expect not display.overflows_horizontally(css("html"))
      }
    }
  })
}
