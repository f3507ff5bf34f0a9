// A round's countdown, and the question that the desk asks before it cuts one short.
import test_tabs { css }
import server/scenarios
import server/scenarios { wait }
import ./account { signed_in }
import ./helpers { party_of, planned, spring_mixer }
import ./main { play }
import ./rounds { Progress }
import ./rows { Details }

with scenarios

test "the last call asks first while the round has time left, and not once it's up" with test_tabs {
  set_time_limit(2m)
  play(() => {
    party = planned()
    (ann, bo, _) = (party.arrived("ann"), party.arrived("bo"), party.arrived("cy"))
    _ = party.next_round()
    (desk, phone) = (party.open_desk(), party.open_phone(ann))
    display = party.open_display()
    desk.click("Make the last call")
    expect desk.is_visible("Round 1 still has time left. Move on?")
    desk.click("Wait")
    wait(1m)
    for tab in [desk, phone, display] { expect tab.texts(css(".countdown")) == ["4:00 left"] }
    expect phone.is_visible("with bo") and display.texts(css(".floor li > span")) == ["ann", "bo"]

    desk.click("Make the last call")
    desk.click("Move on")
    wait(3s)
    expect desk.is_visible("Last call") and display.is_visible("Last call")
    expect phone.is_visible("Last call for cards")

    sequel = party.sequel()
    sequel.admit(ann, "ann")
    sequel.admit(bo, "bo")
    _ = sequel.next_round()
    desk.visit("/evenings/{sequel.id}/desk")
    wait(301s)
    expect desk.is_visible("Time's up")
    desk.click("Make the last call")
    expect desk.is_visible("Last call")
  })
}

test "either way to end a round asks just when the desk shows time left" with test_tabs {
  button = each("Start round 2", "Make the last call")
  elapsed = each(1s, 299.8s, 300.3s, 302s)
  play(() => {
    party = party_of(["ann", "bo", "cy"])
    _ = party.next_round()
    wait(0.7s)  // So the page's seconds aren't in step with the round's.
    (desk, before) = (party.open_desk(), party.overview().progress)
    wait(elapsed - 0.7s)
    shows_time_left = not desk.is_visible("Time's up")
    desk.click(button)
    expect desk.is_visible("Move on") == shows_time_left
    expect (party.overview().progress == before) == shows_time_left
  })
}

test "a yes for one round doesn't cut short the next, which an admin has just started"
    with test_tabs {
  button = each("Start round 2", "Make the last call")
  play(() => {
    party = party_of(["ann", "bo", "cy"])
    _ = party.next_round()
    desk = party.open_desk()
    desk.click(button)
    signed_in("admin").send(Server.rounds.start(party.seen()))
    wait(each(0s, 3s))
    desk.click("Move on")
    expect party.overview().progress == Progress { id: party.id, stage: :under_way, round: 2 }
  })
}

test "a change to the minutes per chat counts from the next round" with test_tabs {
  play(() => {
    party = planned()
    (ann, _, _) = (party.arrived("ann"), party.arrived("bo"), party.arrived("cy"))
    phone = party.open_phone(ann)
    _ = party.next_round()
    _ = party.host.send(party.change_plan(Details { ..spring_mixer(), chat_minutes: 2 }))
    wait(3.5s)
    expect phone.is_visible("with bo") and phone.texts(css(".countdown")) == ["4:57 left"]
    _ = party.next_round()
    wait(3.5s)
    expect phone.is_visible("with cy") and phone.texts(css(".countdown")) == ["1:57 left"]
  })
}
