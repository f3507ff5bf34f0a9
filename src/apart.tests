import tasks
import test_tabs { css }
import server/scenarios { kill, start, wait }
import ./account { joined, signed_in }
import ./chats
import ./door
import ./helpers { ann_with_bo, entry_for, party_of, planned, refusal }
import ./main { play }
import ./people { invited }
import ./rounds
import ./tickets

with scenarios

test "Ann and Bo stay apart through a new sign-up and a restart, until the host lifts it" {
  play(() => {
    party = planned()
    (_, bo) = (party.arrived("ann"), party.signed_up("bo"))
    party.host.send(party.keep_apart("ann", "bo"))
    bo.send(Server.tickets.give_up(party.id))
    party.admit(bo, "bo")
    kill()
    start([])

    _ = (party.arrived("cy"), party.arrived("di"))
    expect party.seat_pairs() == ["ann di", "bo cy"]
    expect party.seat_pairs() == ["ann cy", "bo di"]
    expect party.overview().next_tables == 1 and party.seat_pairs() == ["cy di"]
    expect party.has_no_new_pairs()
    party.host.send(party.lift("bo", "ann"))
    expect party.seat_pairs() == ["ann bo"]
  })
}

test "a pair is two different guests on the list, in either order, and only for that evening" {
  play(() => {
    party = planned()
    (ann, bo, (_, stranger_id)) = (party.arrived("ann"), party.arrived("bo"), invited("cy"))
    expect refusal(party.host, party.keep_apart("ann", "ann")) == "Choose two different guests."
    for (one, other) in [
      (party.id_of("ann"), copy stranger_id),
      (stranger_id, party.id_of("ann")),
    ] {
      expect refusal(party.host, Server.apart.keep(party.id, one, other))
        == "That guest is no longer on the list."
    }

    party.host.send(party.keep_apart("bo", "ann"))
    party.host.send(party.keep_apart("ann", "bo"))
    expect party.host.send(Server.apart.pairs(party.id)).size == 1 and party.has_no_new_pairs()

    sequel = party.sequel()
    for (guest, name) in [(ann, "ann"), (bo, "bo")] { sequel.admit(guest, name) }
    expect sequel.seat_pairs() == ["ann bo"]
  })
}

test "neither a guest nor another host can see, add or lift a pair, and an admin can" {
  play(() => {
    (party, admin) = (planned(), signed_in("admin"))
    outsiders = [party.signed_up("ann"), party.signed_up("bo"), invited("ivy", :host).0]
    admin.send(party.keep_apart("ann", "bo"))
    only_host = "That's only for this evening's host."
    for outsider in outsiders {
      expect refusal(outsider, Server.apart.pairs(party.id)) == only_host
      expect refusal(outsider, party.keep_apart("ann", "bo")) == only_host
      expect refusal(outsider, party.lift("ann", "bo")) == only_host
    }

    // A guest who is made an admin is still only a guest here.
    admin.send(Server.people.set_role(party.id_of("bo"), :admin))
    expect refusal(outsiders[1], Server.apart.pairs(party.id)) == only_host
    expect admin.send(Server.apart.pairs(party.id)).size == 1
    admin.send(party.lift("ann", "bo"))
    expect party.host.send(Server.apart.pairs(party.id)).is_empty()
  })
}

test "keeping two guests apart changes no card or match, and ends with the evening" {
  play(() => {
    (party, ann, bo) = ann_with_bo()
    ann.send(party.tick(1, :both))
    party.host.send(party.keep_apart("ann", "bo"))
    bo.send(party.tick(1, :both))
    party.end()
    expect ann.send(Server.chats.mine(party.id))[0].matched?.contact == entry_for("bo").contact
    expect party.host.send(Server.apart.pairs(party.id)).is_empty()
    for call in [party.keep_apart("ann", "bo"), party.lift("ann", "bo")] {
      expect refusal(party.host, call) == "This evening has ended."
    }
  })
}

test "a round that races a new pair either seats them first, or is refused" {
  play(() => {
    party = party_of(["ann", "bo"])
    racers = [
      (signed_in("admin"), party.keep_apart("ann", "bo")),
      (copy party.host, Server.rounds.start(party.seen())),
    ]
    simulate(only: [], () => {
      replies = tasks.map_index(2, i => racers[i].0.post_call(racers[i].1))
      has_started = replies[1].status() == 200
      expect replies[0].status() == 200
      expect has_started or replies[1].contains("There are no new pairs to seat.")
      expect party.overview().rounds.size == if has_started { 1 } else { 0 }
    })
  })
}

// ## Through the page

test "the desk adds a pair, shows it while one has no place, and lifts it" with test_tabs {
  play(() => {
    party = planned()
    (_, _, bo) = (party.arrived("ann"), party.arrived("cy"), joined("bo"))
    bo.send(Server.tickets.sign_up(party.id, entry_for("Bobby")))
    (desk, names) = (party.open_desk(), css("#apart td.wrap"))
    for (one, other) in [("ann", "Bobby (bo)"), ("cy", "ann"), ("cy", "cy")] {
      desk.type("Keep", one)
      desk.type("Apart from", other)
      desk.click("Keep apart")
    }

    expect desk.is_visible("Choose two different guests.")
    expect desk.texts(names) == ["ann", "cy", "ann", "Bobby (bo)"]
    expect desk.is_visible("There are no new pairs to seat.") and desk.is_disabled("Start round 1")

    bo.send(Server.tickets.give_up(party.id))
    wait(3s)
    desk.click("Lift ann and bo (not signed up)")
    desk.click("Lift it")
    expect desk.texts(names) == ["ann", "cy"]
    desk.click("Lift ann and cy")
    desk.click("Lift it")
    expect desk.count(names) == 0
    expect desk.is_visible("Next round: 1 table, with a seat for everyone.")

    _ = party.next_round()
    party.end()
    wait(3s)
    expect not desk.is_visible("Keep apart")
  })
}

test "the host can pick either of two guests whose names are all alike" with test_tabs {
  play(() => {
    party = planned()
    _ = party.signed_up("ann")
    for name in ["a", "b"] {
      sam = joined(name)
      _ = sam.send(
        Server.account.rename(calls.Edit.of(account.UserName.of(name) else never, "Sam"))
      )
      sam.send(Server.tickets.sign_up(party.id, entry_for("Sam")))
    }

    (desk, which) = (party.open_desk(), each(0, 1))
    desk.type("Keep", "ann")
    desk.type("Apart from", "Sa")
    for _ in 0..=which { desk.press("down") }
    desk.press("enter")
    desk.click("Keep apart")
    expect party.host.send(Server.apart.pairs(party.id)).map(it => it.second_id)
      == [party.host.send(Server.door.guests(party.id))[1 + which].id]
  })
}
