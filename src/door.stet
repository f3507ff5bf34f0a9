// The host's guest list, where guests are checked in and out.
import calls
import fields
import server/backend { User }
import ./access
import ./account
import ./rows { Guest, Presence }
import ./state { State }

pub data GuestRow {
  key id: Text,
  name: Text,
  full_name: Text,
  presence: Presence,
  chats: Int,
  sat_out: Int,
}

pub GuestRow is fields.Fields

export query guests(user: User, db: State, id: Text) -> List<GuestRow> {
  claim succeeds == access.is_in_charge(db, user, id)

  access.guest_list(db, user, id).map(((guest_id, guest)) => GuestRow {
    id: guest_id,
    name: guest.tag.name,
    full_name: account.name_of(db, guest_id),
    presence: guest.presence,
    chats: db.chat_count(id, guest_id),
    sat_out: guest.sat_out.size,
  })
}

export mutation check_in(user: User, edit db: State, id: Text, guest_id: Text) {
  guest = access.guest_at_door(db, user, id, guest_id)
  db.guests.put((id, guest_id), Guest { ..guest, presence: :here })
}

// Before a guest's first round, this undoes their check-in.
export mutation check_out(user: User, edit db: State, id: Text, guest_id: Text) {
  guest = access.guest_at_door(db, user, id, guest_id)
  has_taken_part = db.chat_count(id, guest_id) > 0 or not guest.sat_out.is_empty()
  presence: Presence = if has_taken_part { :left } else { :expected }
  db.guests.put((id, guest_id), Guest { ..guest, presence })
}

// Frees the place of someone who hasn't come.
export mutation remove(user: User, edit db: State, id: Text, guest_id: Text) {
  guest = access.guest_at_door(db, user, id, guest_id)
  if guest.presence is not :expected {
    fail calls.invalid("{guest.tag.name} has been checked in, so they stay on the list.")
  }

  db.remove_guest(id, guest_id)
}
