// Chooses the table for each pair of a round.
import ./rows { Meeting, TableCount }
import ./state { State }

// Returns the number of each meeting's table, in the same order.
pub fn choose(db: State, id: Str, meetings: [Meeting], tables: TableCount) -> List<Int> {
  claim result.size == meetings.size
  claim every number in result { 1 <= number <= tables }
  claim every i in 0..meetings.size {
    if home_of(db, id, meetings[i]) is some(home) { result[i] == home }
  }

  // A pair with no table of its own passes over no better one that's left empty.
  claim every i in 0..meetings.size {
    db.own_tables.has((id, meetings[i].first))
      or db.own_tables.has((id, meetings[i].second))
      or every empty in 1..=tables { result.has(empty) or comes_first(db, id, result[i], empty) }
  }

  homes = meetings.map(meeting => home_of(db, id, meeting))
  var numbers = List<Int>()
  for at, home in homes {
    invariant numbers.size == at and every number in numbers { 1 <= number <= tables }
    invariant every i in 0..at { homes[i] is none or homes[i] == numbers[i] }
    invariant every i in 0..at {
      homes[i] is not none or every it in 1..=tables {
        homes.has(it) or numbers.has(it) or comes_first(db, id, numbers[i], it)
      }
    }

    number = home else spare_table(db, id, homes, numbers, tables)
    if not 1 <= number <= tables { panic("a guest's own table is one of the evening's") }
    numbers.push(number)
  }

  numbers
}

// The table of whichever of the two has their own. If both do, it's the lower-numbered.
fn home_of(db: State, id: Str, meeting: Meeting) -> Int? {
  match (db.own_tables.get((id, meeting.first)), db.own_tables.get((id, meeting.second))) {
    (some(one), some(other)) => min(one, other)
    (one, other) => one else other
  }
}

fn spare_table(db: State, id: Str, homes: [Int?], taken: [Int], tables: TableCount) -> Int {
  claim every it in 1..=tables {
    homes.has(it) or taken.has(it) or it == result or comes_first(db, id, result, it)
  }

  given = db.given_tables(id)
  numbers = List.filled_by(tables, i => i + 1)
  prove every it in 1..=tables { numbers[it - 1] == it and numbers.has(it) }
  free = numbers.filter(it => not homes.has(it) and not taken.has(it))
  free.filter(it => not given.has(it)).min()
    else free.min()
    else panic("a round has no more pairs than tables")
}

// Tables that are nobody's own come first, and then the lowest-numbered.
spec fn comes_first(db: State, id: Str, one: Int, other: Int) -> Bool {
  if db.is_given(id, one) == db.is_given(id, other) { one < other } else { db.is_given(id, other) }
}
