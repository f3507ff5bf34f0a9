// The host's guest list, where guests are checked in and out.
import calls
import fields
import unicode
import server/backend { User }
import ../share/genders { Gender }
import ./access
import ./account
import ./rows { Guest, Presence, name_key }
import ./state { State }

pub data GuestRow {
  key id: Text,
  name: Text,
  full_name: Text,
  gender: Gender?,
  presence: Presence,
  chats: Int,
  sat_out: Int,
  own_table: Int?,
}

pub GuestRow is fields.Fields

export query guests(user: User, db: State, id: Text) -> List<GuestRow> {
  claim succeeds == access.is_in_charge(db, user, id)

  access.guest_list(db, user, id).map(((guest_id, guest)) => GuestRow {
    id: guest_id,
    name: guest.shown_tag().name,
    full_name: account.name_of(db, guest_id),
    gender: db.genders.get((id, guest_id)),
    presence: guest.presence,
    chats: db.chat_count(id, guest_id),
    sat_out: guest.sat_out.size,
    own_table: db.own_tables.get((id, guest_id)),
  })
}

export mutation check_in(user: User, edit db: State, id: Text, guest_id: Text) {
  guest = access.guest_at_door(db, user, id, guest_id)
  if db.disabled.has(guest_id) {
    fail calls.invalid(
      "{guest.shown_tag().name}'s account is disabled, so they can't be checked in."
    )
  }

  numbered_name = if guest.presence is :expected {
    number_if_taken(guest.tag.name, taken_names(db, id))
  } else {
    guest.numbered_name
  }

  db.guests.put((id, guest_id), Guest { ..guest, presence: :here, numbered_name })
}

// The keys of the names that are shown for those who are here or have left.
fn taken_names(db: State, id: Str) -> List<Text> {
  claim every guest_id: Text {
    if db.guests.row((id, guest_id)) is some(guest) and guest.presence is not :expected {
      result.has(name_key(guest.shown_tag().name))
    }
  }

  db.guests.all()
    .under(id)
    .values()
    .filter(guest => guest.presence is not :expected)
    .map(guest => name_key(guest.shown_tag().name))
}

// Returns the name with the lowest number that makes it free, or none if it's free as it is.
fn number_if_taken(name: Str, taken: [Text]) -> Text? {
  claim not taken.has(name_key(result else name))

  if not taken.has(name_key(name)) { return none }
  var number = 2
  loop {
    numbered: Text = "{unicode.trim(name)} {number}"
    if not taken.has(name_key(numbered)) { return numbered }
    number += 1
  }
}

export mutation check_out(user: User, edit db: State, id: Text, guest_id: Text) {
  _ = access.guest_at_door(db, user, id, guest_id)
  db.check_out(id, guest_id)
}

// Frees the place of someone who hasn't come.
export mutation remove(user: User, edit db: State, id: Text, guest_id: Text) {
  guest = access.guest_at_door(db, user, id, guest_id)
  if guest.presence is not :expected {
    fail calls.invalid("{guest.shown_tag().name} has been checked in, so they stay on the list.")
  }

  db.remove_guest(id, guest_id)
}
