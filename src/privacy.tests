// The proofs cover the query for a guest's chats. These tests cover the whole server: each plays an
// evening twice, changing only a secret, and fails if any route then tells an outsider anything
// else.
import calls { Edit }
import test_tabs { css }
import server/scenarios { wait }
import server/two_worlds
import ../share/stages { Stage }
import ./account { joined, signed_in }
import ./helpers { ann_with_bo, by_preference, entry_as, entry_for, guest_column, planned, refusal }
import ./main { play }
import ./people { invited }
import ./tickets

test "nobody can tell a refusal from a missing card, not even the host or an admin" with scenarios {
  set_time_limit(5m)
  cases: List<(Choice?, Choice, Stage)> = [
    (:romance, :neither, :ended),
    (:romance, :friendship, :ended),
    (none, :neither, :under_way),
    (none, :neither, :last_call),
    (none, :neither, :ended),
  ]
  (anns, bos, stage) = cases[each(0..cases.size)]
  two_worlds.run(play, worlds => {
    (party, ann, bo) = ann_with_bo()
    if anns is some(choice) { ann.send(party.tick(1, choice)) }
    _ = worlds.secretly(
      owner: bo,
      outsiders: [copy ann, copy party.host, signed_in("admin")],
      () => bo.post_call(party.tick(1, bos)),
    )

    // two_worlds needs a note to copy. Ann's is at another evening, since a note saves a card.
    sequel = party.sequel()
    for (guest, name) in [(copy ann, "ann"), (copy bo, "bo")] { sequel.admit(guest, name) }
    _ = sequel.next_round()
    _ = ann.send(Server.chats.write_note(sequel.chat(1), Edit.of("", "Keeps bees")))

    party.try_answer_writes(ann)
    _ = ann.send(Server.chats.mine(party.id))
    if stage is :last_call { party.make_last_call() }
    if stage is :ended { party.end() }
  })
}

test "nobody can tell that a match is coming before the evening ends" with scenarios {
  set_time_limit(5m)
  two_worlds.run(play, worlds => {
    (party, ann, bo) = ann_with_bo()
    _ = worlds.secretly(
      owner: bo,
      outsiders: [copy ann, copy party.host],
      () => bo.post_call(party.tick(1, :both)),
    )
    ann.send(party.tick(1, :both))
    _ = ann.send(Server.chats.write_note(party.chat(1), Edit.of("", "Keeps bees")))
    party.try_answer_writes(ann)
  })
}

test "a match on one kind of interest doesn't tell that the other was ticked too" with scenarios {
  set_time_limit(5m)
  mutual: Choice = each(:friendship, :romance)
  two_worlds.run(play, worlds => {
    (party, ann, bo) = ann_with_bo()
    _ = worlds.secretly_either(
      owner: bo,
      outsiders: [copy ann, copy party.host, signed_in("admin")],
      () => bo.post_call(party.tick(1, :both)),
      () => bo.post_call(party.tick(1, mutual)),
    )

    // Had Ann ticked both, she'd have the right to know.
    ann.send(party.tick(1, mutual))
    party.try_answer_writes(ann)
    party.end()
    expect ann.send(Server.chats.mine(party.id))[0].matched?.interest == mutual
  })
}

test "nobody can tell that a card has a note, not even a match who guesses it" with scenarios {
  set_time_limit(5m)
  two_worlds.run(play, worlds => {
    (party, ann, bo) = ann_with_bo()
    bo.send(party.tick(1, :both))
    _ = worlds.secretly(
      owner: bo,
      outsiders: [copy ann, copy party.host, signed_in("admin")],
      () => bo.post_call(Server.chats.write_note(party.chat(1), Edit.of("", "Talks a lot"))),
    )

    // An edit is refused unless it starts from what's saved, so it can test a guess.
    _ = ann.post_call(Server.chats.write_note(party.chat(1), Edit.of("Talks a lot", "")))
    _ = ann.send(Server.chats.write_note(party.chat(1), Edit.of("", "Talks a lot")))
    ann.send(party.tick(1, :both))
    party.try_answer_writes(ann)
    _ = ann.send(Server.chats.mine(party.id))
    party.end()
    expect ann.send(Server.chats.mine(party.id))[0].matched?.interest == :both
  })
}

test "only a match can tell what a guest's contact details are" with scenarios {
  set_time_limit(5m)
  two_worlds.run(play, worlds => {
    party = planned()
    (ann, bo, cy) = (party.arrived("ann"), party.arrived("bo"), party.arrived("cy"))
    for _ in 0..2 { _ = party.next_round() }

    // Ann wants different things from Bo, and matches with Cy.
    ann.send(party.tick(1, :friendship))
    bo.send(party.tick(1, :romance))
    for guest in [copy ann, cy] { guest.send(party.tick(2, :both)) }
    with_phone = Edit.of(entry_for("ann").contact, Contact { phone: "555 0100" })
    _ = worlds.secretly(
      owner: ann,
      outsiders: [copy bo, copy party.host, signed_in("admin")],
      () => ann.post_call(Server.tickets.change_contact(party.id, with_phone)),
    )

    guess = Edit.of(Contact { phone: "555 0100" }, Contact {})
    _ = bo.post_call(Server.tickets.change_contact(party.id, guess))
    party.sequel().try_ticket_writes(bo)
    party.end()
  })
}

// ## Genders, wishes and who is kept apart

test "nobody can tell whether Ann wants women too, not even her match, the host or an admin"
    with scenarios {
  set_time_limit(5m)
  has_ended = each(false, true)
  two_worlds.run(play, worlds => {
    party = planned(by_preference())
    (ann, bo) = (joined("ann"), party.arrived_as("bo", :man))
    _ = worlds.secretly_either(
      owner: ann,
      outsiders: [copy bo, copy party.host, signed_in("admin")],
      () => ann.post_call(Server.tickets.sign_up(party.id, entry_as("ann", :woman, [:man]))),
      () => ann.post_call(Server.tickets.sign_up(party.id, entry_as("ann", :woman, [
        :man, :woman,
      ]))),
    )

    party.check_in("ann")
    _ = party.next_round()
    for guest in [copy ann, copy bo] { guest.send(party.tick(1, :romance)) }
    _ = bo.post_call(party.change_wishes([:man], [:woman]))  // This would test a guess.
    party.sequel().try_ticket_writes(bo)
    if has_ended { party.end() }
  })
}

test "the desk shows that Ann is a woman, and nothing on Bo's phone does"
    with scenarios, test_tabs {
  play(() => {
    party = planned(by_preference())
    (ann, bo) = (party.arrived_as("ann", :woman), party.arrived_as("bo", :man))
    phone = party.open_phone(bo)
    _ = party.next_round()
    for guest in [copy ann, bo] { guest.send(party.tick(1, :romance)) }
    wait(3s)
    party.end()
    wait(3s)
    expect phone.is_visible("You have 1 match") and not phone.received_text().contains(`"woman"`)
    desk = party.open_desk()
    expect guest_column(desk, "Gender") == ["Woman", "Man"]
    expect desk.received_text().contains(`"woman"`)
    expect refusal(ann, party.change_wishes([:man], [:man, :woman])) == "This evening has ended."
  })
}

test "a guest who would meet anyone can't tell their match's gender, and nor can another host"
    with scenarios {
  set_time_limit(5m)
  two_worlds.run(play, worlds => {
    party = planned(by_preference())
    ann = party.signed_up_as("ann", :woman)
    bo = party.arrived_as("bo", :man, [:woman, :man, :non_binary])
    _ = worlds.secretly(
      owner: ann,
      outsiders: [copy bo, invited("ivy", :host).0],
      () => ann.post_call(party.change_gender(:woman, :non_binary)),
    )

    party.check_in("ann")
    _ = party.next_round()
    for guest in [copy ann, copy bo] { guest.send(party.tick(1, :romance)) }
    party.sequel().try_ticket_writes(bo)
    party.end()
  })
}

test "no guest can tell that two are kept apart, while each has someone new to meet"
    with scenarios {
  set_time_limit(5m)
  two_worlds.run(play, worlds => {
    party = planned()
    (ann, _, cy) = (party.arrived("ann"), party.arrived("bo"), party.arrived("cy"))
    (_, ivy) = (party.next_round(), invited("ivy", :host).0)
    keeping = party.keep_apart("ann", "cy")
    _ = worlds.secretly(
      owner: party.host,
      outsiders: [copy ann, copy cy, ivy],
      () => party.host.post_call(keeping),
    )

    ann.send(party.tick(1, :romance))
    _ = ann.send(Server.chats.write_note(party.chat(1), Edit.of("", "Keeps bees")))
    party.sequel().try_ticket_writes(cy)
  })
}

// ## A table of one's own

test "no other guest can tell that Ann has a table, until a round seats her at it" with scenarios {
  set_time_limit(5m)
  two_worlds.run(play, worlds => {
    (party, _, bo) = ann_with_bo()
    giving = party.change_table("ann", 9)
    _ = worlds.secretly(
      owner: party.host,
      outsiders: [copy bo, invited("ivy", :host).0],
      () => party.host.post_call(giving),
    )

    bo.send(party.tick(1, :romance))
    _ = bo.send(Server.chats.write_note(party.chat(1), Edit.of("", "Keeps bees")))
    party.sequel().try_ticket_writes(bo)
  })
}
