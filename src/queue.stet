// Lines up the guests who are checked in, and has pairing.stet choose a round's pairs from them.
import ./pairing { Room }
import ./partners
import ./rows { Meeting, TableCount }
import ./state { State }

pub fn present_ids(db: State, id: Str) -> List<Text> {
  claim every guest_id in result { db.guests.get((id, guest_id))?.presence == :here }
  claim every guest_id: Text {
    if db.guests.row((id, guest_id))?.presence == :here { result.has(guest_id) }
  }

  claim result.all_distinct(guest_id => guest_id)

  guest_ids = db.guests.keys_in(:under(id)).map(key => key.1)
  prove guest_ids.all_distinct(guest_id => guest_id)
  guest_ids.filter(guest_id => db.guests.get((id, guest_id))?.presence == :here)
}

pub fn choose_meetings(db: State, id: Str, present: [Text], tables: TableCount) -> List<Meeting> {
  proved require present.all_distinct(guest_id => guest_id)
  claim result.size <= tables
  claim every it in result {
    present.has(it.first) and present.has(it.second) and db.may_share(id, it.first, it.second)
  }

  claim every i in 0..result.size {
    every j in 0..i { result[i].is_apart_from(result[j]) }
  }

  claim if result.size < tables {
    every one in present {
      every other in present {
        one == other
          or not db.may_share(id, one, other)
          or any it in result { it.has(one) or it.has(other) }
      }
    }
  }

  pairs = pairing.pair_up(room_of(db, id, present, tables), owners_among(db, id, present))
  pairs.map(((a, b)) => Meeting { first: present[a], second: present[b] })
}

// The positions in `present` of those who have a table of their own, from the lowest-numbered up.
fn owners_among(db: State, id: Str, present: [Text]) -> List<Int> {
  List
    .filled_by(present.size, i => db.own_tables.get((id, present[i])).map(number => (number, i)))
    .filter_map(it => it)
    .sorted()
    .map(((_, i)) => i)
}

// A guest's number in the Room is their position in `present`.
pub fn room_of(db: State, id: Str, present: [Text], tables: Size) -> Room {
  claim result.tables == tables
  claim result.queue.size == present.size and every i in 0..present.size { result.queue.has(i) }
  claim every i in 1..result.queue.size {
    db.standing_of(id, present[result.queue[i - 1]]) >= db.standing_of(id, present[result.queue[i]])
  }

  claim every (a, b) in result.possible_pairs {
    0 <= a < b < present.size and db.may_share(id, present[a], present[b])
  }

  claim every a in 0..present.size {
    every b in a + 1..present.size {
      not db.may_share(id, present[a], present[b]) or result.possible_pairs.has((a, b))
    }
  }

  possible_pairs = partners.new_pairs(db, id, present)
  places = present.map(guest_id => place_in_queue(db, id, guest_id))
  Room {
    queue: List.filled_by(present.size, i => i).sorted_by(i => places[i]),
    possible_pairs,
    tables,
  }
}

// Whoever has the highest standing goes first, then whoever sat out latest, and then whoever has
// had the fewest chats.
fn place_in_queue(db: State, id: Str, guest_id: Str) -> (Int, Int, Int) {
  guest = db.listed_guest(id, guest_id)
  (-guest.standing(), -(guest.sat_out.last() else 0), db.chat_count(id, guest_id))
}
