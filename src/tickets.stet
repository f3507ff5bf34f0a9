// A guest's own place at an evening, with their name tag, their contact details and their answers.
import calls { Edit }
import server/backend { Now, User }
import server/private_rows { Private }
import ../share/genders { Gender, Wishes }
import ./access
import ./partners
import ./rows { Contact, Guest, NameTag, Presence, ShownTag }
import ./state { State }

pub data Ticket {
  tag: NameTag,
  shown_tag: ShownTag,
  contact: Contact,
  gender: Gender?,
  wishes: Wishes?,
  presence: Presence,
  sat_out: List<Int>,
  has_nobody_new: Bool,
  own_table: Int?,
}

// Only an evening that's by preference asks for the last two, or saves them.
pub data SignUp { tag: NameTag, contact: Contact, gender: Gender? = none, wishes: Wishes? = none }

export query mine(user: User, db: State, id: Text) -> Ticket? {
  guest = try access.own_place(db, user, id)
  Ticket {
    tag: guest.tag,
    shown_tag: guest.shown_tag(),
    contact: access.own_contact(db, user, id),
    gender: access.own_gender(db, user, id),
    wishes: access.own_wishes(db, user, id),
    presence: guest.presence,
    sat_out: guest.sat_out,
    has_nobody_new: is_sitting_out(db, id, guest) and not partners.has_someone_new(db, id, user.id),
    own_table: access.own_table(db, user, id),
  }
}

// Whether there's anyone new hints at others' wishes, so a guest isn't told at any other time.
fn is_sitting_out(db: State, id: Str, guest: Guest) -> Bool {
  evening = db.evenings.get(id) else return false
  evening.stage.is_live() and guest.presence is :here and guest.sat_out.has(evening.round)
}

// allow(mass-assignment): a guest writes all of their own Contact and Wishes.
export mutation sign_up(user: User, edit db: State, now: Now, id: Text, entry: SignUp) {
  claim if succeeds and db.evenings.row(id)?.details.who_meets == :by_preference {
    db.genders.row((id, user.id)) == entry.gender and db.wishes_of(id, user.id) == entry.wishes
  }

  evening = access.any_evening(db, id)
  if access.sign_up_refusal(db, user, id, evening, now) is some(reason) {
    fail calls.invalid(reason)
  }

  db.guests.insert((id, user.id), Guest { tag: entry.tag })
  db.contacts.put((id, user.id), Private(user.id, entry.contact))
  if evening.details.who_meets is :everyone { return }

  gender = entry.gender else fail calls.invalid("Choose your gender.", field: "gender")
  wishes = entry.wishes else fail calls.invalid("Choose who you'd like to meet.", field: "wishes")
  check_has_room(db, id, gender)
  db.genders.put((id, user.id), gender)
  db.wishes.put((id, user.id), Private(user.id, wishes))
}

fn check_has_room(db: State, id: Str, gender: Gender) {
  if db.is_full_for(id, access.any_evening(db, id).details, gender) {
    fail calls.invalid("The places for {gender.plural} are full.")
  }
}

export mutation change_tag(user: User, edit db: State, id: Text, typed: Edit<NameTag>) -> NameTag {
  guest = access.attending(db, user, id)
  if guest.presence is not :expected {
    fail calls.invalid("Your name tag can't change once you've been checked in.")
  }

  tag = typed.over(guest.tag)
  db.guests.put((id, user.id), Guest { ..guest, tag })
  tag
}

// This works after the evening too, so that a guest can mend a typo or take a number back.
// allow(mass-assignment): a guest writes all of their own Contact.
export mutation change_contact(
  user: User,
  edit db: State,
  id: Text,
  typed: Edit<Contact>,
) -> Contact {
  _ = access.attending(db, user, id)
  contact = typed.over(access.own_contact(db, user, id))
  db.contacts.put((id, user.id), Private(user.id, contact))
  contact
}

const not_asked = "This evening doesn't ask for a gender or wishes."

export mutation change_gender(user: User, edit db: State, id: Text, typed: Edit<Gender>) -> Gender {
  guest = access.attending(db, user, id)
  saved = access.own_gender(db, user, id) else fail calls.invalid(not_asked)
  if guest.presence is not :expected {
    fail calls.invalid("Your gender can't change once you've been checked in.")
  }

  gender = typed.over(saved)
  if gender != saved { check_has_room(db, id, gender) }
  db.genders.put((id, user.id), gender)
  gender
}

// allow(mass-assignment): a guest writes all of their own Wishes.
export mutation change_wishes(user: User, edit db: State, id: Text, typed: Edit<Wishes>) -> Wishes {
  claim if succeeds { db.wishes_of(id, user.id) == result }

  _ = access.attending(db, user, id)
  saved = access.own_wishes(db, user, id) else fail calls.invalid(not_asked)
  access.any_evening(db, id).check_not_over()
  wishes = typed.over(saved)
  db.wishes.put((id, user.id), Private(user.id, wishes))
  wishes
}

export mutation give_up(user: User, edit db: State, id: Text) {
  if access.attending(db, user, id).presence is not :expected {
    fail calls.invalid("You've been checked in. To leave early, ask the host to check you out.")
  }

  db.remove_guest(id, user.id)
}
