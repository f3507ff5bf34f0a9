// What the desk and the room's display are told of the rounds. This is a part of rounds.stet, so
// that its route is rounds/overview.
part of rounds

pub data Seating { key table_number: Int, first: Text, second: Text }
pub data Round { key number: Int, tables: List<Seating>, sitting_out: List<Text> }

// `next_tables` is how many tables a round would fill if it started now.
pub data Overview { progress: Progress, rounds: List<Round>, here: Int, next_tables: Int }

export query overview(user: User, db: State, id: Text) -> Overview {
  claim succeeds == access.is_in_charge(db, user, id)

  evening = access.hosted_evening(db, user, id)
  guests = access.guest_list(db, user, id)
  room = queue.room_of(db, id, queue.present_ids(db, id), evening.details.tables)
  Overview {
    progress: progress_of(id, evening),
    rounds: List.filled_by(evening.round, i => describe_round(db, id, guests, i + 1)),
    here: room.queue.size,
    next_tables: pairing.fullest_pairs(room).size,
  }
}

fn describe_round(db: State, id: Str, guests: [(Text, Guest)], number: Int) -> Round {
  Round {
    number,
    tables: db.meetings.all().under((id, number)).map(row => Seating {
      table_number: row.key().2,
      first: db.tag_of(id, row.value().first).name,
      second: db.tag_of(id, row.value().second).name,
    }),
    sitting_out: guests
      .filter(((_, guest)) => guest.sat_out.has(number))
      .map(((_, guest)) => guest.shown_tag().name),
  }
}
