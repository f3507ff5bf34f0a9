// Who may see and do what. Queries and mutations get their rows from these functions, and don't
// test the user themselves.
import calls
import server/backend { Staff, User }
import server/members
import server/private_rows { Private }
import ../share/genders { Gender, Wishes }
import ./rows { Card, Contact, Evening, Guest }
import ./roles { Role }
import ./state { State }

// ## Accounts

// An admin may have come as a guest under a second account, and could write to whoever refused
// them.
pub fn visible_address(staff: Staff, member: members.Member) -> Text? {
  if member.id == staff.id or member.invited { member.name } else { none }
}

// ## Evenings

// Anyone who is signed in may see an evening's details.
pub fn any_evening(db: State, id: Str) -> Evening {
  db.evenings.get(id) else fail calls.not_found("There's no such evening.")
}

pub fn may_plan(user: User) -> Bool { user.role >= Role.host.rank() }

pub fn check_may_plan(user: User) {
  if not may_plan(user) { fail calls.forbidden("Only a host can plan an evening.") }
}

fn is_admin(user: User) -> Bool { user.role >= Role.admin.rank() }

// An admin can stand in, since guests would never get their matches if a host went missing. One who
// signed up before they had the role is only a guest here.
pub fn may_host(db: State, user: User, id: Str, evening: Evening) -> Bool {
  if db.guests.has((id, user.id)) { return false }
  (evening.host_id == user.id and may_plan(user)) or is_admin(user)
}

// The same rule for claims, which mustn't share a mistake in `may_host`.
pub spec fn is_in_charge(db: State, user: User, id: Str) -> Bool {
  evening = db.evenings.row(id) else return false
  if db.guests.row((id, user.id)) is not none { return false }
  user.role >= Role.admin.rank() or (user.role >= Role.host.rank() and user.id == evening.host_id)
}

pub fn hosted_evening(db: State, user: User, id: Str) -> Evening {
  // All that only a host may see or do starts here. None of it is for one of the evening's guests.
  claim if succeeds { db.guests.row((id, user.id)) is none }

  evening = any_evening(db, id)
  if not may_host(db, user, id, evening) {
    fail calls.forbidden("That's only for this evening's host.")
  }

  evening
}

pub fn evening_to_run(db: State, user: User, id: Str) -> Evening {
  evening = hosted_evening(db, user, id)
  evening.check_not_over()
  evening
}

// ## The guest list, which is only for the host

// Returns each guest with their id.
pub fn guest_list(db: State, user: User, id: Str) -> List<(Text, Guest)> {
  _ = hosted_evening(db, user, id)
  db.guests.all().under(id).map(row => (row.key().1, row.value()))
}

pub fn guest_at_door(db: State, user: User, id: Str, guest_id: Str) -> Guest {
  _ = evening_to_run(db, user, id)
  db.guests.get((id, guest_id)) else fail calls.not_found("That guest is no longer on the list.")
}

// Returns the ids of each two guests who are kept apart, until the evening is over.
pub fn kept_apart(db: State, user: User, id: Str) -> List<(Text, Text)> {
  if hosted_evening(db, user, id).stage.is_over() { return [] }
  db.kept_apart.keys_in(:under(id)).map(key => (key.1, key.2))
}

// ## A guest's own rows

// Returns why the user can't sign up, or none if they can. The page shows this in place of the
// form.
pub fn sign_up_refusal(db: State, user: User, id: Str, evening: Evening, now: Moment) -> Text? {
  if evening.stage.why_over() is some(reason) { return reason }
  if evening.host_id == user.id { return "You're the host, so you can't be a guest too." }
  if db.guests.has((id, user.id)) { return "You've already signed up." }
  if is_admin(user) { return "An admin can look up accounts, so can't be a guest." }

  if evening.details.has_passed(now) { return "This evening's date has passed." }
  if db.guests.count_under(id) >= evening.details.places { return "This evening is full." }
  none
}

pub fn own_place(db: State, user: User, id: Str) -> Guest? { db.guests.get((id, user.id)) }

pub fn attending(db: State, user: User, id: Str) -> Guest {
  own_place(db, user, id) else fail calls.not_found("You aren't on this evening's guest list.")
}

pub fn own_contact(db: State, user: User, id: Str) -> Contact {
  stored = db.contacts.get((id, user.id)) else return Contact {}
  own(user, stored) else Contact {}
}

// These two are none unless the evening is by preference.
pub fn own_gender(db: State, user: User, id: Str) -> Gender? { db.genders.get((id, user.id)) }

pub fn own_wishes(db: State, user: User, id: Str) -> Wishes? {
  stored = try db.wishes.get((id, user.id))
  own(user, stored)
}

pub fn own_table(db: State, user: User, id: Str) -> Int? { db.own_tables.get((id, user.id)) }

pub data Seat { round: Int, table_number: Int, partner_id: Text }

pub spec fn Seat.is_saved(self, db: State, id: Str, guest_id: Str) -> Bool {
  db.meetings.row((id, @round, @table_number)) is some(meeting)
    and meeting.is_between(guest_id, @partner_id)
}

// The user's seat in each round that they had one, in order.
pub fn own_seats(db: State, user: User, id: Str) -> List<Seat> {
  claim every seat in result { seat.is_saved(db, id, user.id) }
  claim every seat: Seat {
    if seat.is_saved(db, id, user.id) { result.has(seat) }
  }

  found = db.meetings.all_by(it => it.seat).under((id, user.id)).to_list()
  prove every round: Int, table_number: Int {
    if db.meetings.row((id, round, table_number)) is some(meeting)
        and (meeting.first == user.id or meeting.second == user.id) {
      found.map(row => row.0).has((id, round, table_number))
    }
  }

  found.map((((_, round, table_number), meeting)) => {
    Seat { round, table_number, partner_id: meeting.partner_of(user.id) }
  })
}

pub spec fn sat_with(db: State, user: User, id: Str, round: Int, partner_id: Str) -> Bool {
  any table_number: Int {
    db.meetings.row((id, round, table_number)) is some(meeting)
      and meeting.is_between(user.id, partner_id)
  }
}

pub spec fn has_open_card(db: State, user: User, id: Str, round: Int) -> Bool {
  evening = db.evenings.row(id) else return false
  evening.stage is not :ended
    and any seat: Seat { seat.round == round and seat.is_saved(db, id, user.id) }
}

// Returns who the user sat with in a round, as long as they may still change that card.
pub fn partner_on_open_card(db: State, user: User, id: Str, round: Int) -> Text {
  claim succeeds == has_open_card(db, user, id, round)
  claim if succeeds {
    sat_with(db, user, id, round, result) and db.sat_together(id, user.id, result)
  }

  if any_evening(db, id).stage is :ended {
    fail calls.invalid("The evening has ended, so your cards can no longer change.")
  }

  seat = own_seats(db, user, id).first_where(it => it.round == round)
  if seat is some(found) and db.have_met(id, user.id, found.partner_id) { return found.partner_id }
  fail calls.not_found("You didn't have a chat in that round.")
}

pub fn own_card(db: State, user: User, id: Str, partner_id: Str) -> Card {
  // The privacy proofs rely on this being just what the user saved, or else blank.
  spec saved = db.cards.row((id, user.id, partner_id))
  claim if saved?.owner == user.id { saved == Private(user.id, result) } else { result == Card {} }

  stored = db.cards.get((id, user.id, partner_id)) else return Card {}
  own(user, stored) else Card {}
}

// Returns none if the row is someone else's.
pub fn own<T>(user: User, stored: Private<T>) -> read T? {
  from stored

  claim if result is not none { stored.owner == user.id }

  stored.read(private_rows.read_as(user.id))
}
