// Saves a round as it starts: who sits at each table, and who sits out.
import ./rows { Guest, Meeting, MeetingKey }
import ./state { State }

pub fn save_seating(edit db: State, id: Str, round: Int, meetings: [Meeting], numbers: [Int]) {
  proved require numbers.size == meetings.size
  claim has_added(old db, db, id, round, meetings, numbers)
  claim every it in meetings {
    db.is_seated(id, it.first, round) and db.is_seated(id, it.second, round)
  }

  claim numbers.all_distinct(number => number)
  claim every key: MeetingKey {
    if (old db).meetings.row(key) is none and db.meetings.row(key) is some(it) { meetings.has(it) }
  }

  for at, meeting in meetings {
    invariant has_added(old db, db, id, round, meetings[..at], numbers[..at])
    invariant numbers[..at].all_distinct(number => number)

    db.meetings.insert((id, round, numbers[at]), meeting)
  }

  prove every i in 0..meetings.size { db.meetings.row((id, round, numbers[i])) == meetings[i] }
}

// These meetings are at the round's tables with these numbers, and no other table has changed.
spec fn has_added(
  before: State,
  after: State,
  id: Str,
  round: Int,
  meetings: [Meeting],
  numbers: [Int],
) -> Bool {
  every key: MeetingKey {
    if key.0 == id and key.1 == round and numbers.find(key.2) is some(i) {
      before.meetings.row(key) is none
        and i < meetings.size
        and after.meetings.row(key) == meetings[i]
    } else {
      identical(after.meetings.row(key), before.meetings.row(key))
    }
  }
}

pub fn count_who_sits_out(edit db: State, id: Str, round: Int, present: [Text]) {
  proved require present.all_distinct(guest_id => guest_id)
  claim has_counted(old db, db, id, round, present)

  for at, guest_id in present {
    invariant has_counted(old db, db, id, round, present[..at])

    if db.has_seat(id, guest_id, round) { continue }
    _ = db.guests.update((id, guest_id), guest => guest.sat_out.push(round))
  }
}

// Those of `present` who have no table have sat out this round, and no other guest has changed.
spec fn has_counted(before: State, after: State, id: Str, round: Int, present: [Text]) -> Bool {
  every key: (Text, Text) {
    if key.0 == id and present.has(key.1) and not after.is_seated(id, key.1, round) {
      has_one_more_round(before.guests.row(key), after.guests.row(key), round)
    } else {
      identical(after.guests.row(key), before.guests.row(key))
    }
  }
}

spec fn has_one_more_round(before: Guest?, after: Guest?, round: Int) -> Bool {
  was = before else return after is none
  after is some(now)
    and now.tag == was.tag
    and now.numbered_name == was.numbered_name
    and now.presence == was.presence
    and now.raised_by == was.raised_by
    and now.sat_out == was.sat_out + [round]
}
