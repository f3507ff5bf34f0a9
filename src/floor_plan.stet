// Chooses the table for each pair of a round.
import ./rows { Meeting, TableCount }
import ./state { State }

// Returns the number of each meeting's table, in the same order.
pub fn table_numbers(db: State, id: Str, meetings: [Meeting], tables: TableCount) -> List<Int> {
  claim result.size == meetings.size
  claim every number in result { 1 <= number <= tables }
  claim every i, meeting in meetings {
    if home_of(db, id, meeting) is some(home) { result[i] == home }
  }

  (homes, given) = (meetings.map(meeting => home_of(db, id, meeting)), db.given_tables(id))
  var numbers = List<Int>()
  for home in homes {
    number = home else spare_table(homes, numbers, given, tables)
    if not 1 <= number <= tables { panic("a guest's own table is one of the evening's") }
    numbers.push(number)
  }

  numbers
}

// The table of whichever of the two has their own. If both do, it's the lower-numbered.
fn home_of(db: State, id: Str, meeting: Meeting) -> Int? {
  match (db.own_tables.get((id, meeting.first)), db.own_tables.get((id, meeting.second))) {
    (some(one), some(other)) => min(one, other)
    (one, other) => one else other
  }
}

// The lowest free table that's nobody's own, or else the lowest that its owner isn't using.
fn spare_table(homes: [Int?], taken: [Int], given: [Int], tables: TableCount) -> Int {
  free = List.filled_by(tables, i => i + 1).filter(it => not homes.has(it) and not taken.has(it))
  free.first_where(it => not given.has(it))
    else free.first()
    else panic("a round has no more pairs than tables")
}
