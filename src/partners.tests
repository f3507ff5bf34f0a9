import server/scenarios
import ./door
import ./helpers { by_preference, planned, refusal }
import ./main { play }
import ./rounds
import ./tickets

with scenarios

test "every woman meets every man, in as many rounds as there are men" {
  (women, men) = each((12, 12), (11, 13))
  play(() => {
    party = planned(by_preference())
    for number in 0..women { _ = party.arrived_as("woman{number}", :woman) }
    for number in 0..men { _ = party.arrived_as("man{number}", :man) }
    for _ in 0..men {
      expect party.overview().next_tables == women
      tables = party.next_round().tables
      expect tables.size == women
      expect tables.all(it => it.first.starts_with("woman") and it.second.starts_with("man"))
    }

    expect party.has_no_new_pairs()
    expect party.host.send(Server.door.guests(party.id)).map(it => it.sat_out)
      == List.filled(women, 0) + List.filled(men, men - women)
  })
}

test "two guests only sit together if each wants the other, as their wishes now stand" {
  play(() => {
    party = planned(by_preference())
    ann = party.arrived_as("ann", :woman)
    _ = (party.arrived_as("bo", :man, [:woman, :man]), party.arrived_as("cy", :man, [:man]))
    di = party.arrived_as("di", :non_binary, [:woman])
    expect party.next_tables() == ["ann bo"]
    expect party.next_tables() == ["bo cy"]
    expect party.has_no_new_pairs()

    _ = ann.send(party.change_wishes([:man], [:man, :non_binary]))
    expect party.next_tables() == ["ann di"]
    expect di.send(Server.tickets.mine(party.id))?.sat_out == [1, 2]
    expect refusal(ann, party.change_gender(:woman, :man))
      == "Your gender can't change once you've been checked in."
  })
}

test "two guests who want each other can still be kept apart" {
  play(() => {
    party = planned(by_preference())
    _ = (
      party.arrived_as("ann", :woman),
      party.arrived_as("bo", :man),
      party.arrived_as("cy", :man),
    )
    party.host.send(party.keep_apart("ann", "bo"))
    expect party.next_tables() == ["ann cy"] and party.has_no_new_pairs()
  })
}
