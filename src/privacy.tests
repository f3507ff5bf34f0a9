// The proofs cover the query for a guest's chats. These tests cover the whole server: each plays an
// evening twice, changing only a secret, and fails if any route then tells an outsider anything
// else.
import calls { Edit }
import server/scenarios
import server/two_worlds
import ../share/stages { Stage }
import ./account { signed_in }
import ./helpers { entry_for, planned }
import ./main { play }
import ./rounds
import ./tickets

test "nobody can tell a refusal from a missing card, not even the host or an admin" with scenarios {
  set_time_limit(5m)
  cases: List<(Choice?, Choice, Stage)> = [
    (:romance, :neither, :ended),
    (:romance, :friendship, :ended),
    (none, :neither, :under_way),
    (none, :neither, :last_call),
    (none, :neither, :ended),
  ]
  (anns, refusal, stage) = cases[each(0..cases.size)]
  two_worlds.run(play, worlds => {
    party = planned()
    (ann, bo, _) = (party.arrived("ann"), party.arrived("bo"), party.next_round())
    if anns is some(choice) { ann.send(party.tick(1, choice)) }
    _ = worlds.secretly(
      owner: bo,
      outsiders: [copy ann, copy party.host, signed_in("admin")],
      () => bo.post_call(party.tick(1, refusal)),
    )

    // two_worlds needs a note to copy. Ann's is at another evening, since a note saves a card.
    sequel = party.sequel()
    for (guest, name) in [(copy ann, "ann"), (copy bo, "bo")] { sequel.admit(guest, name) }
    _ = sequel.next_round()
    _ = ann.send(Server.chats.write_note(sequel.chat(1), Edit.of("", "Keeps bees")))

    _ = ann.send(Server.chats.mine(party.id))
    if stage is :last_call { party.host.send(Server.rounds.last_call(party.seen())) }
    if stage is :ended { party.end() }
  })
}

test "nobody can tell that a match is coming before the evening ends" with scenarios {
  set_time_limit(5m)
  two_worlds.run(play, worlds => {
    party = planned()
    (ann, bo, _) = (party.arrived("ann"), party.arrived("bo"), party.next_round())
    _ = worlds.secretly(
      owner: bo,
      outsiders: [copy ann, copy party.host],
      () => bo.post_call(party.tick(1, :both)),
    )
    ann.send(party.tick(1, :both))
    _ = ann.send(Server.chats.write_note(party.chat(1), Edit.of("", "Keeps bees")))
  })
}

test "a match on one kind of interest doesn't tell that the other was ticked too" with scenarios {
  set_time_limit(5m)
  mutual: Choice = each(:friendship, :romance)
  two_worlds.run(play, worlds => {
    party = planned()
    (ann, bo, _) = (party.arrived("ann"), party.arrived("bo"), party.next_round())
    _ = worlds.secretly_either(
      owner: bo,
      outsiders: [copy ann, copy party.host, signed_in("admin")],
      () => bo.post_call(party.tick(1, :both)),
      () => bo.post_call(party.tick(1, mutual)),
    )

    // Had Ann ticked both, she'd have the right to know.
    ann.send(party.tick(1, mutual))
    party.end()
    expect ann.send(Server.chats.mine(party.id))[0].matched?.interest == mutual
  })
}

test "nobody can tell that a card has a note, not even a match who guesses it" with scenarios {
  set_time_limit(5m)
  two_worlds.run(play, worlds => {
    party = planned()
    (ann, bo, _) = (party.arrived("ann"), party.arrived("bo"), party.next_round())
    bo.send(party.tick(1, :both))
    _ = worlds.secretly(
      owner: bo,
      outsiders: [copy ann, copy party.host, signed_in("admin")],
      () => bo.post_call(Server.chats.write_note(party.chat(1), Edit.of("", "Talks a lot"))),
    )

    // An edit is refused unless it starts from what's saved, so it can test a guess.
    _ = ann.post_call(Server.chats.write_note(party.chat(1), Edit.of("Talks a lot", "")))
    _ = ann.send(Server.chats.write_note(party.chat(1), Edit.of("", "Talks a lot")))
    ann.send(party.tick(1, :both))
    _ = ann.send(Server.chats.mine(party.id))
    party.end()
    expect ann.send(Server.chats.mine(party.id))[0].matched?.interest == :both
  })
}

test "only a match can tell what a guest's contact details are" with scenarios {
  set_time_limit(5m)
  two_worlds.run(play, worlds => {
    party = planned()
    (ann, bo, cy) = (party.arrived("ann"), party.arrived("bo"), party.arrived("cy"))
    for _ in 0..2 { _ = party.next_round() }

    // Ann wants different things from Bo, and matches with Cy.
    ann.send(party.tick(1, :friendship))
    bo.send(party.tick(1, :romance))
    for guest in [copy ann, cy] { guest.send(party.tick(2, :both)) }
    with_phone = Edit.of(entry_for("ann").contact, Contact { phone: "555 0100" })
    _ = worlds.secretly(
      owner: ann,
      outsiders: [copy bo, copy party.host, signed_in("admin")],
      () => ann.post_call(Server.tickets.change_contact(party.id, with_phone)),
    )

    guess = Edit.of(Contact { phone: "555 0100" }, Contact {})
    _ = bo.post_call(Server.tickets.change_contact(party.id, guess))
    party.sequel().try_ticket_writes(bo)
    party.end()
  })
}
