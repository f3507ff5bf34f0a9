import server/scenarios { kill, start }
import ./account { joined, signed_in }
import ./helpers { planned, refusal }
import ./main { play }

with scenarios

test "a card keeps its latest tick and its note through a restart, and the partner's stays blank" {
  play(() => {
    party = planned()
    (ann, bo) = (party.arrived("ann"), party.arrived("bo"))
    _ = party.next_round()
    ann.send(party.tick(1, :romance))
    _ = ann.send(Server.chats.write_note(party.chat(1), Edit.of("", "Plays the cello")))
    expect ann.send(Server.chats.mine(party.id))[0].choice == :romance
    ann.send(party.tick(1, :both))
    kill()
    start([])

    expect ann.send(Server.chats.mine(party.id)) == [
      Chat {
        id: party.chat(1),
        table_number: 1,
        partner: NameTag { name: "bo" },
        choice: :both,
        note: "Plays the cello",
      },
    ]
    expect bo.send(Server.chats.mine(party.id)) == [
      Chat {
        id: party.chat(1),
        table_number: 1,
        partner: NameTag { name: "ann" },
        choice: none,
        note: "",
      },
    ]
  })
}

test "there's no card for someone who had no table, or for a round that's still to come" {
  play(() => {
    party = planned()
    (ann, _, cy) = (party.arrived("ann"), party.arrived("bo"), party.arrived("cy"))
    _ = party.next_round()
    no_chat = "You didn't have a chat in that round."
    expect refusal(ann, party.tick(2, :both)) == no_chat
    for other in [cy, joined("mal"), copy party.host, signed_in("admin")] {
      expect refusal(other, party.tick(1, :both)) == no_chat
      expect refusal(other, Server.chats.write_note(party.chat(1), Edit.of("", "Hello"))) == no_chat
      expect other.send(Server.chats.mine(party.id)).is_empty()
    }
  })
}
