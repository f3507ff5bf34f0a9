import test_tabs { BrowserTab, css }
import server/scenarios { wait }
import ./door
import ./helpers { by_preference, planned, refusal }
import ./main { play }
import ./tickets

with scenarios

test "every woman meets every man, in as many rounds as there are men" {
  (women, men) = each((12, 12), (11, 13))
  play(() => {
    party = planned(by_preference())
    for number in 0..women { _ = party.arrived_as("woman{number}", :woman) }
    for number in 0..men { _ = party.arrived_as("man{number}", :man) }
    for _ in 0..men {
      expect party.overview().next_tables == women
      tables = party.next_round().tables
      expect tables.size == women
      expect tables.all(it => it.first.starts_with("woman") and it.second.starts_with("man"))
    }

    expect party.has_no_new_pairs()
    expect party.host.send(Server.door.guests(party.id)).map(it => it.sat_out)
      == List.filled(women, 0) + List.filled(men, men - women)
  })
}

const nobody_new = "There's nobody new for you to meet just now"

fn headlines(phones: [BrowserTab]) -> List<Text> {
  wait(3s)
  phones.flat_map(phone => phone.texts(css(".right-now h2")))
}

test "two guests only sit together if each wants the other, as their wishes now stand"
    with test_tabs {
  play(() => {
    party = planned(by_preference())
    ann = party.arrived_as("ann", :woman)
    (bo, cy) = (party.arrived_as("bo", :man, [:woman, :man]), party.arrived_as("cy", :man, [:man]))
    di = party.arrived_as("di", :non_binary, [:woman])
    phones = [copy ann, bo, cy, copy di].map(guest => party.open_phone(guest))
    expect headlines(phones).all(it => it == "You're checked in")
    expect party.seat_pairs() == ["ann bo"]
    expect headlines(phones) == ["Table 1", "Table 1", "You're sitting out round 1", nobody_new]
    expect party.seat_pairs() == ["bo cy"]
    expect headlines(phones) == [nobody_new, "Table 1", "Table 1", nobody_new]
    expect party.has_no_new_pairs()

    _ = ann.send(party.change_wishes([:man], [:man, :non_binary]))
    expect headlines(phones)[3] == "You're sitting out round 2"
    expect party.seat_pairs() == ["ann di"]
    expect di.send(Server.tickets.mine(party.id))?.sat_out == [1, 2]
    expect refusal(ann, party.change_gender(:woman, :man))
      == "Your gender can't change once you've been checked in."
  })
}

test "two guests who want each other can still be kept apart" {
  play(() => {
    party = planned(by_preference())
    _ = (
      party.arrived_as("ann", :woman),
      party.arrived_as("bo", :man),
      party.arrived_as("cy", :man),
    )
    party.host.send(party.keep_apart("ann", "bo"))
    expect party.seat_pairs() == ["ann cy"] and party.has_no_new_pairs()
  })
}

test "at an evening for everyone, there's nobody new until someone else is checked in"
    with test_tabs {
  play(() => {
    party = planned()
    (_, _, cy) = (party.arrived("ann"), party.arrived("bo"), party.arrived("cy"))
    (_, phones) = (party.signed_up("di"), [party.open_phone(cy)])
    for name in ["ann", "bo"] { party.host.send(party.keep_apart("cy", name)) }
    expect cy.send(Server.tickets.mine(party.id))?.has_nobody_new == false
    _ = party.next_round()
    expect headlines(phones) == [nobody_new]
    party.check_in("di")
    expect headlines(phones) == ["You're sitting out round 1"]
    party.check_out("di")
    expect headlines(phones) == [nobody_new]
    party.end()
    expect cy.send(Server.tickets.mine(party.id))?.has_nobody_new == false
  })
}
