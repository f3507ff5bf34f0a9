// The proofs cover the query for a guest's chats. These tests cover the whole server: each plays an
// evening twice, changing only a secret, and fails if any route then tells an outsider anything
// else.
import calls { Edit }
import server/scenarios
import server/two_worlds
import ./account { signed_in }
import ./helpers { entry_for, planned }
import ./main { play }
import ./tickets

test "nobody can tell a refusal from a missing card, not even the host or an admin" with scenarios {
  set_time_limit(5m)
  refusal: Choice = each(:neither, :friendship)
  two_worlds.run(play, worlds => {
    party = planned()
    (ann, bo, _) = (party.arrived("ann"), party.arrived("bo"), party.next_round())
    ann.send(party.tick(1, :romance))
    _ = worlds.secretly(
      owner: bo,
      outsiders: [copy ann, copy party.host, signed_in("admin")],
      () => bo.post_call(party.tick(1, refusal)),
    )
    _ = ann.send(Server.chats.mine(party.id))
    party.end()
  })
}

test "nobody can tell that a match is coming before the evening ends" with scenarios {
  set_time_limit(5m)
  two_worlds.run(play, worlds => {
    party = planned()
    (ann, bo, _) = (party.arrived("ann"), party.arrived("bo"), party.next_round())
    _ = worlds.secretly(
      owner: bo,
      outsiders: [copy ann, copy party.host],
      () => bo.post_call(party.tick(1, :both)),
    )
    ann.send(party.tick(1, :both))
  })
}

test "only a match can tell what a guest's contact details are" with scenarios {
  set_time_limit(5m)
  two_worlds.run(play, worlds => {
    party = planned()
    (ann, bo, cy) = (party.arrived("ann"), party.arrived("bo"), party.arrived("cy"))
    for _ in 0..2 { _ = party.next_round() }

    // Ann wants different things from Bo, and matches with Cy.
    ann.send(party.tick(1, :friendship))
    bo.send(party.tick(1, :romance))
    for guest in [copy ann, cy] { guest.send(party.tick(2, :both)) }
    with_phone = Edit.of(entry_for("ann").contact, Contact { phone: "555 0100" })
    _ = worlds.secretly(
      owner: ann,
      outsiders: [bo, copy party.host, signed_in("admin")],
      () => ann.post_call(Server.tickets.change_contact(party.id, with_phone)),
    )
    party.end()
  })
}
