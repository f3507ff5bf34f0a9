// The host moves an evening through its stages: the rounds, the last call and the end.
part overview

import calls { Seen }
import server/backend { Now, User }
import ../share/stages { Stage }
import ./access
import ./pairing
import ./queue { choose_meetings }
import ./raises { raise_latecomers }
import ./round_records
import ./rows { Evening, Guest }
import ./state { State }
import ./table_numbers

// What the host was looking at when they pressed a button, so that two presses on two devices don't
// start two rounds.
pub data Progress { id: Text, stage: Stage, round: Int }

export mutation start(user: User, edit db: State, now: Now, seen: Seen<Progress>) {
  claim succeeds == can_start(old db, user, seen.value)
  claim if succeeds {
    has_filled_round(old db, db, seen.value.id, seen.value.round + 1)
  }

  // Latecomers are raised before anyone is given a seat. raises.stet proves what that call does.
  claim before choose_meetings(_, _, _, _) { raise_latecomers(previous: seen.value.round) called }

  (id, evening) = (seen.value.id, evening_as_seen(db, user, seen))
  (present, tables) = (queue.present_ids(db, id), evening.details.tables)
  if present.size < 2 { fail calls.invalid("Check in at least two guests first.") }
  raise_latecomers(edit db, id, evening.round, present)
  meetings = choose_meetings(db, id, present, tables)
  if meetings.is_empty() { fail calls.invalid("There are no new pairs to seat.") }
  prove could_meet(db, id, meetings[0].first, meetings[0].second)

  round = evening.round + 1
  round_ends = now + 1m * evening.details.chat_minutes
  db.evenings.put(id, Evening { ..evening, stage: :under_way, round, round_ends })
  numbers = table_numbers.choose(db, id, meetings, tables)
  round_records.save_seating(edit db, id, round, meetings, numbers)
  proof pigeonhole_in_range(numbers, number => number, 1, tables + 1)  // A full round has them all.
  round_records.count_who_sits_out(edit db, id, round, present)
}

// Its host or an admin is looking at an open evening as it stands, and two who are there may
// share a table.
spec fn can_start(db: State, user: User, seen: Progress) -> Bool {
  evening = db.evenings.row(seen.id) else return false
  access.is_in_charge(db, user, seen.id)
    and evening.stage is :upcoming | :under_way | :last_call
    and evening.stage == seen.stage
    and evening.round == seen.round
    and any one: Text, other: Text { could_meet(db, seen.id, one, other) }
}

// The round is under way, and two who could meet only both sit out if every table is taken.
spec fn has_filled_round(before: State, after: State, id: Str, round: Int) -> Bool {
  evening = after.evenings.row(id) else return false
  if evening.round != round or evening.stage is not :under_way { return false }
  (every number in 1..=evening.details.tables {
    after.meetings.row((id, round, number)) is not none
  })
    or every one: Text, other: Text {
      if could_meet(before, id, one, other) {
        after.is_seated(id, one, round) or after.is_seated(id, other, round)
      }
    }
}

spec fn could_meet(db: State, id: Str, one: Str, other: Str) -> Bool {
  one != other
    and db.guests.row((id, one))?.presence == :here
    and db.guests.row((id, other))?.presence == :here
    and db.may_share(id, one, other)
}

// Asks the guests to finish their cards.
export mutation last_call(user: User, edit db: State, seen: Seen<Progress>) {
  evening = evening_as_seen(db, user, seen)
  if evening.stage is :upcoming {
    fail calls.invalid("There are no cards to call for until a round has started.")
  }

  db.evenings.put(seen.value.id, Evening { ..evening, stage: :last_call, round_ends: none })
}

// Closes the cards, and lets each guest see their matches.
export mutation end(user: User, edit db: State, seen: Seen<Progress>) {
  evening = evening_as_seen(db, user, seen)
  if evening.stage is not :last_call {
    fail calls.invalid("Make the last call first, so that guests can finish their cards.")
  }

  db.evenings.put(seen.value.id, Evening { ..evening, stage: :ended })
}

fn evening_as_seen(db: State, user: User, seen: Seen<Progress>) -> Evening {
  evening = access.evening_to_run(db, user, seen.value.id)
  seen.check_unchanged(progress_of(seen.value.id, evening))
  evening
}

fn progress_of(id: Str, evening: Evening) -> Progress {
  Progress { id, stage: evening.stage, round: evening.round }
}
