// The host keeps two guests from being seated together. No guest is told.
import calls
import server/backend { User }
import ./access
import ./account
import ./state { State }

// `name` is none while they have no place at the evening.
pub data Named { id: Text, name: Text?, full_name: Text }
pub data KeptApart { first: Named, second: Named }

export query pairs(user: User, db: State, id: Text) -> List<KeptApart> {
  claim succeeds == access.is_in_charge(db, user, id)

  access.kept_apart(db, user, id).map(((first_id, second_id)) => KeptApart {
    first: describe(db, id, first_id),
    second: describe(db, id, second_id),
  })
}

fn describe(db: State, id: Str, guest_id: Str) -> Named {
  Named {
    id: guest_id,
    name: db.guests.get((id, guest_id))?.shown_tag().name,
    full_name: account.name_of(db, guest_id),
  }
}

export mutation keep(user: User, edit db: State, id: Text, guest_id: Text, other_id: Text) {
  _ = access.guest_at_door(db, user, id, guest_id)
  _ = access.guest_at_door(db, user, id, other_id)
  if guest_id == other_id {
    fail calls.invalid("Choose two different guests.", field: "other_id")
  }

  db.kept_apart.put(key_of(id, guest_id, other_id), ())
}

// This works even if one of them has given up their place.
export mutation lift(user: User, edit db: State, id: Text, guest_id: Text, other_id: Text) {
  _ = access.evening_to_run(db, user, id)
  db.kept_apart.remove(key_of(id, guest_id, other_id))
}

fn key_of(id: Str, guest_id: Str, other_id: Str) -> (Text, Text, Text) {
  if guest_id < other_id { (id, guest_id, other_id) } else { (id, other_id, guest_id) }
}
