// Privacy proofs for the queries in `Query`, which are all but a guest's chats (privacy.stet) and
// the two under People. None tells anybody, even the host or an admin, of someone else's card or
// contact details, and wishes, genders, kept-apart pairs and own tables only show where they're
// meant to. Each proof asks, changes a secret, and asks again. Nothing calls them.
import server/backend { Now, User }
import server/private_rows { Private }
import ../share/genders { Gender, Wishes }
import ./access
import ./account
import ./apart
import ./door
import ./evenings
import ./planning
import ./rounds
import ./rows { Card, Contact, Details }
import ./state { State }
import ./tickets

// query_privacy.tests fails if the server has a query that's missing here.
pub table Query | route: Str {
  evening_list  | "evenings/list"
  evening       | "evenings/one"
  plan          | "planning/current"
  may_plan      | "planning/may_plan"
  ticket        | "tickets/mine"
  guest_list    | "door/guests"
  kept_apart    | "apart/pairs"
  overview      | "rounds/overview"
  my_name       | "account/my_name"
  is_admin      | "account/is_admin"
}

pub type CardOrContact = card(about_id: Text, card: Card) | contact(Contact)

type Reply =
  | evening_list(List<evenings.Listing>)
  | evening(evenings.Listing)
  | plan(Details)
  | ticket(tickets.Ticket?)
  | guest_list(List<door.GuestRow>)
  | kept_apart(List<apart.KeptApart>)
  | overview(rounds.Overview)
  | name(Text)
  | answer(Bool)
  | refused(Text)

fn ask(user: User, db: State, now: Now, asked: Query, id: Text) -> Reply {
  match asked {
    :evening_list => :evening_list(evenings.list(user, db, now))
    :evening => :evening(evenings.one(user, db, now, id))
    :plan => :plan(planning.current(user, db, id))
    :may_plan => :answer(planning.may_plan(user))
    :ticket => :ticket(tickets.mine(user, db, id))
    :guest_list => :guest_list(door.guests(user, db, id))
    :kept_apart => :kept_apart(apart.pairs(user, db, id))
    :overview => :overview(rounds.overview(user, db, id))
    :my_name => :name(account.my_name(user, db))
    :is_admin => :answer(account.is_admin(user))
  }
}

fn reply(user: User, db: State, now: Now, asked: Query, id: Text) -> Reply {
  ask(user, db, now, asked, id) catch error { :refused("{error}") }
}

pub fn card_or_contact_changes_no_reply(
  edit db: State,
  user: User,
  now: Now,
  asked: Query,
  asked_id: Text,
  id: Text,
  owner_id: Text,
  secret: CardOrContact,
) -> Bool fails nothing {
  claim result

  if owner_id == user.id { return true }
  before = reply(user, db, now, asked, asked_id)
  match secret {
    :card(about_id, card) => db.cards.put((id, owner_id, about_id), Private(owner_id, card))
    :contact(contact) => db.contacts.put((id, owner_id), Private(owner_id, contact))
  }

  before == reply(user, db, now, asked, asked_id)
}

// A reply without the two hints that may follow from others' wishes, and from who is kept apart.
fn unhinted(user: User, db: State, now: Now, asked: Query, id: Text) -> Reply {
  match reply(user, db, now, asked, id) {
    :ticket(some(ticket)) => :ticket(tickets.Ticket { ..ticket, has_nobody_new: false })
    :overview(overview) => :overview(rounds.Overview { ..overview, next_tables: 0 })
    other => other
  }
}

pub fn wishes_only_change_hints(
  edit db: State,
  user: User,
  now: Now,
  asked: Query,
  asked_id: Text,
  key: (Text, Text),
  wishes: Wishes,
) -> Bool fails nothing {
  claim result

  if key.1 == user.id { return true }
  before = unhinted(user, db, now, asked, asked_id)
  db.wishes.put(key, Private(key.1, wishes))
  before == unhinted(user, db, now, asked, asked_id)
}

// Only the desk's own list has the pairs, and it's refused to all but the host and the admins.
pub fn keeping_apart_only_changes_hints(
  edit db: State,
  user: User,
  now: Now,
  asked: Query,
  asked_id: Text,
  key: (Text, Text, Text),
) -> Bool fails nothing {
  claim result

  if asked is :kept_apart and runs(db, user, asked_id) { return true }
  before = unhinted(user, db, now, asked, asked_id)
  db.kept_apart.put(key, ())
  before == unhinted(user, db, now, asked, asked_id)
}

// The same goes for a gender. This leaves out the listings, which say which genders are full.
pub fn gender_only_changes_hints(
  edit db: State,
  user: User,
  now: Now,
  asked: Query,
  asked_id: Text,
  key: (Text, Text),
  gender: Gender,
) -> Bool fails nothing {
  claim result

  if key.1 == user.id or asked is :evening | :evening_list { return true }
  if asked is :guest_list and runs(db, user, asked_id) { return true }
  before = unhinted(user, db, now, asked, asked_id)
  db.genders.put(key, gender)
  before == unhinted(user, db, now, asked, asked_id)
}

pub fn listing_only_shows_full_genders(
  edit db: State,
  user: User,
  now: Now,
  asked_id: Text,
  key: (Text, Text),
  gender: Gender,
) -> Bool fails nothing {
  claim result

  before = evenings.one(user, db, now, asked_id) catch _ { return true }
  db.genders.put(key, gender)
  after = evenings.one(user, db, now, asked_id) catch _ { return false }
  after == evenings.Listing { ..before, full_genders: after.full_genders }
}

// Someone else's own table is only on the desk's guest list, so the room's display never has it.
pub fn own_table_is_only_on_the_desk(
  edit db: State,
  user: User,
  now: Now,
  asked: Query,
  asked_id: Text,
  key: (Text, Text),
  number: Int,
) -> Bool fails nothing {
  claim result

  if key.1 == user.id and asked is :ticket { return true }
  if asked is :guest_list and runs(db, user, asked_id) { return true }
  before = reply(user, db, now, asked, asked_id)
  db.own_tables.put(key, number)
  before == reply(user, db, now, asked, asked_id)
}

fn runs(db: State, user: User, id: Str) -> Bool {
  claim result == access.is_in_charge(db, user, id)

  db.evenings.get(id) is some(evening) and access.may_host(db, user, id, evening)
}
