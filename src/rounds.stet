// The host starts each round, and sees who sat where.
import calls { Seen }
import server/backend { Now, User }
import ../share/stages { Stage }
import ./access
import ./floor_plan
import ./pairing { Room }
import ./partners
import ./raises { raise_latecomers }
import ./rows { Evening, Guest, Meeting, MeetingKey, TableCount }
import ./state { State }

// What the host was looking at when they pressed a button, so that two presses on two devices don't
// start two rounds.
pub data Progress { id: Text, stage: Stage, round: Int }

pub data Seating { key table_number: Int, first: Text, second: Text }
pub data Round { key number: Int, tables: List<Seating>, sitting_out: List<Text> }

// `next_tables` is how many tables a round would fill if it started now.
pub data Overview { progress: Progress, rounds: List<Round>, here: Int, next_tables: Int }

export query overview(user: User, db: State, id: Text) -> Overview {
  claim succeeds == access.is_in_charge(db, user, id)

  evening = access.hosted_evening(db, user, id)
  guests = access.guest_list(db, user, id)
  room = room_of(db, id, present_ids(db, id), evening.details.tables)
  Overview {
    progress: progress_of(id, evening),
    rounds: List.filled_by(evening.round, i => describe_round(db, id, guests, i + 1)),
    here: room.queue.size,
    next_tables: pairing.fullest_pairs(room).size,
  }
}

export mutation start(user: User, edit db: State, now: Now, seen: Seen<Progress>) {
  claim succeeds == can_start(old db, user, seen.value)
  claim if succeeds {
    has_filled_round(old db, db, seen.value.id, seen.value.round + 1)
  }

  // Latecomers are raised before anyone is given a seat. raises.stet proves what that call does.
  claim before choose_meetings(_, _, _, _) { raise_latecomers(previous: seen.value.round) called }

  (id, evening) = (seen.value.id, evening_as_seen(db, user, seen))
  (present, tables) = (present_ids(db, id), evening.details.tables)
  if present.size < 2 { fail calls.invalid("Check in at least two guests first.") }
  raise_latecomers(edit db, id, evening.round, present)
  meetings = choose_meetings(db, id, present, tables)
  if meetings.is_empty() { fail calls.invalid("There are no new pairs to seat.") }
  prove could_meet(db, id, meetings[0].first, meetings[0].second)

  round = evening.round + 1
  round_ends = now + 1m * evening.details.chat_minutes
  db.evenings.put(id, Evening { ..evening, stage: :under_way, round, round_ends })
  numbers = floor_plan.table_numbers(db, id, meetings, tables)
  save_seating(edit db, id, round, meetings, numbers)
  proof pigeonhole_in_range(numbers, number => number, 1, tables + 1)  // A full round has them all.
  count_who_sits_out(edit db, id, round, present)
}

// Its host or an admin is looking at an open evening as it stands, and two who are there may
// share a table.
spec fn can_start(db: State, user: User, seen: Progress) -> Bool {
  evening = db.evenings.row(seen.id) else return false
  access.is_in_charge(db, user, seen.id)
    and evening.stage is :upcoming | :under_way | :last_call
    and evening.stage == seen.stage
    and evening.round == seen.round
    and any one: Text, other: Text { could_meet(db, seen.id, one, other) }
}

// The round is under way, and two who could meet only both sit out if every table is taken.
spec fn has_filled_round(before: State, after: State, id: Str, round: Int) -> Bool {
  evening = after.evenings.row(id) else return false
  if evening.round != round or evening.stage is not :under_way { return false }
  (every number in 1..=evening.details.tables {
    after.meetings.row((id, round, number)) is not none
  })
    or every one: Text, other: Text {
      if could_meet(before, id, one, other) {
        after.is_seated(id, one, round) or after.is_seated(id, other, round)
      }
    }
}

spec fn could_meet(db: State, id: Str, one: Str, other: Str) -> Bool {
  one != other
    and db.guests.row((id, one))?.presence == :here
    and db.guests.row((id, other))?.presence == :here
    and db.may_share(id, one, other)
}

// Asks the guests to finish their cards.
export mutation last_call(user: User, edit db: State, seen: Seen<Progress>) {
  evening = evening_as_seen(db, user, seen)
  if evening.stage is :upcoming {
    fail calls.invalid("There are no cards to call for until a round has started.")
  }

  db.evenings.put(seen.value.id, Evening { ..evening, stage: :last_call, round_ends: none })
}

// Closes the cards, and lets each guest see their matches.
export mutation end(user: User, edit db: State, seen: Seen<Progress>) {
  evening = evening_as_seen(db, user, seen)
  if evening.stage is not :last_call {
    fail calls.invalid("Make the last call first, so that guests can finish their cards.")
  }

  db.evenings.put(seen.value.id, Evening { ..evening, stage: :ended })
}

fn evening_as_seen(db: State, user: User, seen: Seen<Progress>) -> Evening {
  evening = access.evening_to_run(db, user, seen.value.id)
  seen.check_unchanged(progress_of(seen.value.id, evening))
  evening
}

fn progress_of(id: Str, evening: Evening) -> Progress {
  Progress { id, stage: evening.stage, round: evening.round }
}

fn present_ids(db: State, id: Str) -> List<Text> {
  claim every guest_id in result { db.guests.get((id, guest_id))?.presence == :here }
  claim every guest_id: Text {
    if db.guests.row((id, guest_id))?.presence == :here { result.has(guest_id) }
  }

  claim result.all_distinct(guest_id => guest_id)

  guest_ids = db.guests.keys_in(:under(id)).map(key => key.1)
  prove guest_ids.all_distinct(guest_id => guest_id)
  guest_ids.filter(guest_id => db.guests.get((id, guest_id))?.presence == :here)
}

fn choose_meetings(db: State, id: Str, present: [Text], tables: TableCount) -> List<Meeting> {
  proved require present.all_distinct(guest_id => guest_id)
  claim result.size <= tables
  claim every it in result {
    present.has(it.first) and present.has(it.second) and db.may_share(id, it.first, it.second)
  }

  claim every i in 0..result.size {
    every j in 0..i { result[i].is_apart_from(result[j]) }
  }

  claim if result.size < tables {
    every one in present {
      every other in present {
        one == other
          or not db.may_share(id, one, other)
          or any it in result { it.has(one) or it.has(other) }
      }
    }
  }

  pairs = pairing.pair_up(room_of(db, id, present, tables), owners_among(db, id, present))
  pairs.map(((a, b)) => Meeting { first: present[a], second: present[b] })
}

// The positions in `present` of those who have a table of their own, from the lowest-numbered up.
fn owners_among(db: State, id: Str, present: [Text]) -> List<Int> {
  List
    .filled_by(present.size, i => db.own_tables.get((id, present[i])).map(number => (number, i)))
    .filter_map(it => it)
    .sorted()
    .map(((_, i)) => i)
}

// A guest's number in the Room is their position in `present`.
fn room_of(db: State, id: Str, present: [Text], tables: Size) -> Room {
  claim result.tables == tables
  claim result.queue.size == present.size and every i in 0..present.size { result.queue.has(i) }
  claim every i in 1..result.queue.size {
    db.standing_of(id, present[result.queue[i - 1]]) >= db.standing_of(id, present[result.queue[i]])
  }

  claim every (a, b) in result.strangers {
    0 <= a < b < present.size and db.may_share(id, present[a], present[b])
  }

  claim every a in 0..present.size {
    every b in a + 1..present.size {
      not db.may_share(id, present[a], present[b]) or result.strangers.has((a, b))
    }
  }

  strangers = partners.new_pairs(db, id, present)
  places = present.map(guest_id => place_in_queue(db, id, guest_id))
  Room { queue: List.filled_by(present.size, i => i).sorted_by(i => places[i]), strangers, tables }
}

// Whoever has the highest standing goes first, then whoever sat out latest, and then whoever has
// had the fewest chats.
fn place_in_queue(db: State, id: Str, guest_id: Str) -> (Int, Int, Int) {
  guest = db.listed_guest(id, guest_id)
  (-guest.standing(), -(guest.sat_out.last() else 0), db.chat_count(id, guest_id))
}

fn save_seating(edit db: State, id: Str, round: Int, meetings: [Meeting], numbers: [Int]) {
  proved require numbers.size == meetings.size
  claim has_added(old db, db, id, round, meetings, numbers)
  claim every it in meetings {
    db.is_seated(id, it.first, round) and db.is_seated(id, it.second, round)
  }

  claim numbers.all_distinct(number => number)
  claim every key: MeetingKey {
    if (old db).meetings.row(key) is none and db.meetings.row(key) is some(it) { meetings.has(it) }
  }

  for at, meeting in meetings {
    invariant has_added(old db, db, id, round, meetings[..at], numbers[..at])
    invariant numbers[..at].all_distinct(number => number)

    db.meetings.insert((id, round, numbers[at]), meeting)
  }

  prove every i in 0..meetings.size { db.meetings.row((id, round, numbers[i])) == meetings[i] }
}

// These meetings are at the round's tables with these numbers, and no other table has changed.
spec fn has_added(
  before: State,
  after: State,
  id: Str,
  round: Int,
  meetings: [Meeting],
  numbers: [Int],
) -> Bool {
  every key: MeetingKey {
    if key.0 == id and key.1 == round and numbers.find(key.2) is some(i) {
      before.meetings.row(key) is none
        and i < meetings.size
        and after.meetings.row(key) == meetings[i]
    } else {
      identical(after.meetings.row(key), before.meetings.row(key))
    }
  }
}

fn count_who_sits_out(edit db: State, id: Str, round: Int, present: [Text]) {
  proved require present.all_distinct(guest_id => guest_id)
  claim has_counted(old db, db, id, round, present)

  for at, guest_id in present {
    invariant has_counted(old db, db, id, round, present[..at])

    if db.has_seat(id, guest_id, round) { continue }
    _ = db.guests.update((id, guest_id), guest => guest.sat_out.push(round))
  }
}

// Those of `present` who have no table have sat out this round, and no other guest has changed.
spec fn has_counted(before: State, after: State, id: Str, round: Int, present: [Text]) -> Bool {
  every key: (Text, Text) {
    if key.0 == id and present.has(key.1) and not after.is_seated(id, key.1, round) {
      has_one_more_round(before.guests.row(key), after.guests.row(key), round)
    } else {
      identical(after.guests.row(key), before.guests.row(key))
    }
  }
}

spec fn has_one_more_round(before: Guest?, after: Guest?, round: Int) -> Bool {
  was = before else return after is none
  after is some(now)
    and now.tag == was.tag
    and now.numbered_name == was.numbered_name
    and now.presence == was.presence
    and now.raised_by == was.raised_by
    and now.sat_out == was.sat_out + [round]
}

fn describe_round(db: State, id: Str, guests: [(Text, Guest)], number: Int) -> Round {
  Round {
    number,
    tables: db.meetings.all().under((id, number)).map(row => Seating {
      table_number: row.key().2,
      first: db.tag_of(id, row.value().first).name,
      second: db.tag_of(id, row.value().second).name,
    }),
    sitting_out: guests
      .filter(((_, guest)) => guest.sat_out.has(number))
      .map(((_, guest)) => guest.shown_tag().name),
  }
}
