// The host keeps two guests from being seated together. No guest is told.
import calls
import fields
import server/backend { User }
import ../share/names { both_names }
import ./access
import ./account
import ./state { State }

pub data KeptApart { first_id: Text, first: Text, second_id: Text, second: Text }

pub KeptApart is fields.Fields

export query pairs(user: User, db: State, id: Text) -> List<KeptApart> {
  claim succeeds == access.is_in_charge(db, user, id)

  access.kept_apart(db, user, id).map(((first_id, second_id)) => KeptApart {
    first_id,
    first: label_of(db, id, first_id),
    second_id,
    second: label_of(db, id, second_id),
  })
}

// A name tag is deleted with its place, which leaves only the name on the account.
fn label_of(db: State, id: Str, guest_id: Str) -> Text {
  full_name = account.name_of(db, guest_id)
  guest = db.guests.get((id, guest_id)) else return "{full_name} (not signed up)"
  both_names(guest.shown_tag().name, full_name)
}

export mutation keep(user: User, edit db: State, id: Text, guest_id: Text, other_id: Text) {
  claim if succeeds {
    not db.may_share(id, guest_id, other_id) and not db.may_share(id, other_id, guest_id)
  }

  _ = access.guest_at_door(db, user, id, guest_id)
  _ = access.guest_at_door(db, user, id, other_id)
  if guest_id == other_id {
    fail calls.invalid("Choose two different guests.", field: "other_id")
  }

  db.kept_apart.put(key_of(id, guest_id, other_id), ())
}

// This works even if one of them has given up their place.
export mutation lift(user: User, edit db: State, id: Text, guest_id: Text, other_id: Text) {
  _ = access.evening_to_run(db, user, id)
  db.kept_apart.remove(key_of(id, guest_id, other_id))
}

fn key_of(id: Str, guest_id: Str, other_id: Str) -> (Text, Text, Text) {
  if guest_id < other_id { (id, guest_id, other_id) } else { (id, other_id, guest_id) }
}
