// A guest's own place at an evening, with their name tag and the contact details that they share.
import calls { Edit }
import server/backend { Now, User }
import server/private_rows { Private }
import ./access
import ./rows { Contact, Guest, NameTag, Presence, ShownTag }
import ./state { State }

pub data Ticket {
  tag: NameTag,
  shown_tag: ShownTag,
  contact: Contact,
  presence: Presence,
  sat_out: List<Int>,
}

pub data SignUp { tag: NameTag, contact: Contact }

export query mine(user: User, db: State, id: Text) -> Ticket? {
  guest = try access.own_place(db, user, id)
  Ticket {
    tag: guest.tag,
    shown_tag: guest.shown_tag(),
    contact: access.own_contact(db, user, id),
    presence: guest.presence,
    sat_out: guest.sat_out,
  }
}

// allow(mass-assignment): a guest writes all of their own Contact.
export mutation sign_up(user: User, edit db: State, now: Now, id: Text, entry: SignUp) {
  evening = access.any_evening(db, id)
  if access.sign_up_refusal(db, user, id, evening, now) is some(reason) {
    fail calls.invalid(reason)
  }

  db.guests.insert((id, user.id), Guest { tag: entry.tag })
  db.contacts.put((id, user.id), Private(user.id, entry.contact))
}

export mutation change_tag(user: User, edit db: State, id: Text, typed: Edit<NameTag>) -> NameTag {
  guest = access.attending(db, user, id)
  if guest.presence is not :expected {
    fail calls.invalid("Your name tag can't change once you've been checked in.")
  }

  tag = typed.over(guest.tag)
  db.guests.put((id, user.id), Guest { ..guest, tag })
  tag
}

// This works after the evening too, so that a guest can mend a typo or take a number back.
// allow(mass-assignment): a guest writes all of their own Contact.
export mutation change_contact(
  user: User,
  edit db: State,
  id: Text,
  typed: Edit<Contact>,
) -> Contact {
  _ = access.attending(db, user, id)
  contact = typed.over(access.own_contact(db, user, id))
  db.contacts.put((id, user.id), Private(user.id, contact))
  contact
}

export mutation give_up(user: User, edit db: State, id: Text) {
  if access.attending(db, user, id).presence is not :expected {
    fail calls.invalid("You've been checked in. To leave early, ask the host to check you out.")
  }

  db.remove_guest(id, user.id)
}
