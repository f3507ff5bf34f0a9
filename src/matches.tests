import calls { Edit }
import tasks
import test_tabs { BrowserTab, css }
import server/scenarios { wait }
import ./account { joined }
import ./chats
import ./door
import ./helpers { ann_with_bo, entry_for, planned, refusal }
import ./main { play }
import ./rounds
import ./tickets

with scenarios

test "two guests match on just what both ticked, and only once the evening has ended" {
  cases: List<(Choice?, Choice?, Choice?)> = [
    (:romance, :romance, :romance),
    (:friendship, :friendship, :friendship),
    (:both, :both, :both),
    (:both, :romance, :romance),
    (:both, :friendship, :friendship),
    (:romance, :friendship, none),
    (:both, :neither, none),
    (:neither, :neither, none),
    (:both, none, none),
    (none, none, none),
  ]
  (anns, bos, shared) = cases[each(0..cases.size)]
  play(() => {
    (party, ann, bo) = ann_with_bo()
    if anns is some(choice) { ann.send(party.tick(1, choice)) }
    if bos is some(choice) { bo.send(party.tick(1, choice)) }
    expect ann.send(Server.chats.mine(party.id))[0].matched is none

    party.end()
    for (guest, partner) in [(ann, "bo"), (bo, "ann")] {
      expect guest.send(Server.chats.mine(party.id))[0].matched
        == shared.map(interest => Match { interest, contact: entry_for(partner).contact })
    }
  })
}

test "a guest who changes their tick to neither shares nothing" {
  play(() => {
    (party, ann, bo) = ann_with_bo()
    for guest in [copy ann, copy bo] { guest.send(party.tick(1, :both)) }
    ann.send(party.tick(1, :neither))
    party.end()
    expect bo.send(Server.chats.mine(party.id))[0].matched is none
  })
}

test "a guest who left early still matches, and can later take their details back" {
  play(() => {
    (party, ann, bo) = ann_with_bo()
    party.check_out("ann")
    ann.send(party.tick(1, :romance))
    bo.send(party.tick(1, :romance))
    party.end()
    expect bo.send(Server.chats.mine(party.id))[0].matched?.contact == entry_for("ann").contact

    _ = ann.send(
      Server.tickets.change_contact(party.id, Edit.of(entry_for("ann").contact, Contact {}))
    )
    expect bo.send(Server.chats.mine(party.id))[0].matched?.contact == Contact {}
  })
}

test "a card from one evening doesn't count at another" {
  play(() => {
    first = planned()
    (ann, bo, _) = (first.arrived("ann"), first.arrived("bo"), first.next_round())
    ann.send(first.tick(1, :both))
    first.end()

    second = first.sequel()
    second.admit(ann, "ann")
    second.admit(bo, "bo")
    _ = second.next_round()
    bo.send(second.tick(1, :both))
    second.end()
    for id in [first.id, second.id] { expect bo.send(Server.chats.mine(id))[0].matched is none }
  })
}

test "a tick that races the end counts for both guests, or is refused" {
  play(() => {
    (party, ann, bo) = ann_with_bo()
    bo.send(party.tick(1, :both))
    party.make_last_call()
    racers = [(copy ann, party.tick(1, :both)), (copy party.host, Server.rounds.end(party.seen()))]
    simulate(only: [], () => {
      replies = tasks.map_index(2, i => racers[i].0.post_call(racers[i].1))
      expect replies[1].status() == 200
      for guest in [copy ann, copy bo] {
        expect (guest.send(Server.chats.mine(party.id))[0].matched is not none)
          == (replies[0].status() == 200)
      }
    })
  })
}

test "only the host ends an evening, after a round and a last call" {
  play(() => {
    party = planned()
    (ann, _, _) = (party.arrived("ann"), party.arrived("bo"), party.arrived("cy"))
    expect refusal(party.host, Server.rounds.last_call(party.seen()))
      == "There are no cards to call for until a round has started."
    _ = party.next_round()
    expect refusal(ann, Server.rounds.last_call(party.seen()))
      == "That's only for this evening's host."
    party.make_last_call()
    ending = Server.rounds.end(party.seen())
    expect refusal(ann, ending) == "That's only for this evening's host."

    // One more round takes back the last call.
    _ = party.next_round()
    expect party.host.send(ending) fails e and e.code == "changed_elsewhere"
    expect refusal(party.host, Server.rounds.end(party.seen()))
      == "Make the last call first, so that guests can finish their cards."
  })
}

test "after the end, cards, the door and the rounds are all closed" {
  play(() => {
    party = planned()
    (ann, _, _) = (party.arrived("ann"), party.arrived("bo"), party.arrived("cy"))
    _ = party.next_round()
    party.end()
    too_late = "The evening has ended, so your cards can no longer change."
    expect refusal(ann, party.tick(1, :both)) == too_late
    expect refusal(ann, Server.chats.write_note(party.chat(1), Edit.of("", "Hm"))) == too_late
    for call in [
      Server.rounds.start(party.seen()),
      Server.rounds.last_call(party.seen()),
      Server.door.check_out(party.id, party.id_of("ann")),
    ] {
      expect refusal(party.host, call) == "This evening has ended."
    }
  })
}

// ## Through the page

test "the host makes the last call and ends the evening, and each guest sees their results"
    with test_tabs {
  play(() => {
    party = planned()
    guests = ["ann", "bo", "cy", "di"].map(name => party.arrived(name))
    for _ in 0..3 { _ = party.next_round() }

    // Ann meets Di, Cy and Bo, in that order.
    ticks: List<(Int, Int, Choice)> = [
      (0, 1, :both), (3, 1, :friendship), (0, 2, :both), (2, 2, :both), (1, 3, :romance),
    ]
    for (who, round, choice) in ticks { guests[who].send(party.tick(round, choice)) }
    (ann, bo) = (party.open_phone(guests[0]), party.open_phone(guests[1]))
    desk = party.open_desk()
    desk.click("Make the last call")
    desk.click("Move on")
    wait(3s)
    expect ann.is_visible("You have 1 blank card. A blank card can't be a match.")
    ann.click("Open card for bo")
    ann.click("bo: friendship")
    expect ann.is_visible("Yours are all filled in. Any matches will appear here.")
    expect not ann.screen().contains("di@")

    desk.click("End the evening")
    desk.click("End it")
    wait(3s)
    expect desk.is_visible("This evening has ended.") and not desk.is_visible("Check out ann")
    expect ann.is_visible("You have 2 matches") and ann.texts(css(".matches h3")) == ["di", "cy"]
    expect ann.texts(css(".matches li")) == ["di@shared.example", "cy@shared.example"]
    expect ann.texts(css(".interest"))
      == ["You both ticked friendship", "You both ticked romance and friendship"]

    bo.click("Your other cards (3)")
    expect bo.is_visible("No matches this time") and not bo.screen().contains("ann@")
    expect bo.texts(css("details b")) == ["cy", "di", "ann"]
    expect bo.texts(css("details li > span"))
      == ["You left it blank", "You left it blank", "You ticked romance"]
  })
}

test "a match shows your own note and not theirs, and Cy is told that he had no chats"
    with test_tabs {
  play(() => {
    party = planned()
    guests = ["ann", "bo", "cy"].map(name => party.arrived(name))
    expect party.next_round().sitting_out == ["cy"]
    for guest in guests[..2] { guest.send(party.tick(1, :friendship)) }
    _ = guests[0].send(Server.chats.write_note(party.chat(1), Edit.of("", "Keeps bees")))
    party.end()

    phones = guests.map(guest => party.open_phone(guest))
    expect phones.map(phone => phone.texts(css(".matches h3"))) == [["bo"], ["ann"], []]
    expect phones.map(phone => phone.texts(css(".note"))) == [["Your note: Keeps bees"], [], []]
    expect phones[2].is_visible("You didn't have any chats")
  })
}

test "a phone number is shown as typed, and its link keeps a plus and drops spaces" with test_tabs {
  play(() => {
    (party, ann, bo) = ann_with_bo()
    for guest in [copy ann, copy bo] { guest.send(party.tick(1, :both)) }
    party.end()
    tab = party.open_phone(ann)
    numbers: List<(rows.Phone, Text?)> = [
      ("+44 7700 900123", "tel:+447700900123"),
      ("020 7946 0000", "tel:02079460000"),
      ("+1 (555) 010-0199", "tel:+15550100199"),
      ("555 0100 after 6", none),
    ]
    var saved = entry_for("bo").contact
    for (phone, link) in numbers {
      saved = bo.send(Server.tickets.change_contact(party.id, Edit.of(saved, Contact { phone })))
      wait(3s)
      expect tab.texts(css(".matches li")) == [phone]
      if link is none {
        expect tab.count(css(".matches li a")) == 0
      } else {
        expect tab.attribute(css(".matches li a"), "href") == link
      }
    }
  })
}

// Ann meets three guests with the same name tag and ticks romance for each. Only those in the
// chosen rounds tick it too. Returns her results.
fn results_among_sams(mutual_rounds: [Int]) -> BrowserTab {
  party = planned()
  (ann, sams) = (party.signed_up("ann"), ["bo", "cy", "di"].map(name => joined(name)))
  for sam in sams { sam.send(Server.tickets.sign_up(party.id, entry_for("Sam"))) }
  for guest in party.host.send(Server.door.guests(party.id)) { party.check_in_by_id(guest.id) }

  for round in 1..=3 {
    _ = party.next_round()
    ann.send(party.tick(round, :romance))
  }

  for round in mutual_rounds {
    for sam in sams { sam.send(party.tick(round, :romance)) }
  }

  party.end()
  party.open_phone(ann)
}

test "a guest who met three Sams is told which one is their match" with test_tabs {
  play(() => {
    expect results_among_sams([2]).has_text(css(".matches"), "Round 2")
  })
}

test "each result says which chat it's from, whichever of them were mutual" with test_tabs {
  is_mutual = [each(false, true), each(false, true), each(false, true)]
  play(() => {
    mutual = [1, 2, 3].filter(round => is_mutual[round - 1])
    phone = results_among_sams(mutual)
    if mutual.size < 3 { phone.click("Your other cards ({3 - mutual.size})") }
    for round in 1..=3 {
      chat: Text = "Round {round}, table 1"
      listed = [".matches article", "details li"].map(it => phone.count(css(it), showing: chat))
      expect listed == if mutual.has(round) { [1, 0] } else { [0, 1] }
    }
  })
}
