// Proofs about the reply that lists a guest's chats. The first five ask for it, change a secret,
// ask again, and get the same reply. The rest show that it's right. Nothing calls them.
import server/backend { User }
import server/private_rows { Private }
import ../share/genders { Gender, Wishes }
import ./access { Seat }
import ./chats { Chat, ChatId }
import ./matches { Match }
import ./rows { Card, Choice, Contact, MeetingKey }
import ./state { State }

type Reply = sent(List<chats.Chat>) | refused(Text)

fn reply(user: User, db: State, id: Text) -> Reply {
  :sent(chats.mine(user, db, id) catch error { return :refused("{error}") })
}

// These restate the brief. They share only `own_card` and `have_met` with matches.stet, and each of
// those has a claim that ties it to the saved rows.
fn ticks_romance(choice: Choice?) -> Bool { choice == :romance or choice == :both }
fn ticks_friendship(choice: Choice?) -> Bool { choice == :friendship or choice == :both }

// Whether the user may know of a mutual romance, and of a mutual friendship, if `theirs` is what
// the other guest ticked for them.
fn may_know(db: State, user: User, id: Str, other_id: Str, theirs: Choice?) -> (Bool, Bool) {
  mine = access.own_card(db, user, id, other_id).choice
  is_revealed = db.evenings.get(id)?.stage == :ended and db.have_met(id, user.id, other_id)
  (
    is_revealed and ticks_romance(mine) and ticks_romance(theirs),
    is_revealed and ticks_friendship(mine) and ticks_friendship(theirs),
  )
}

// A card that doesn't make a match with the user looks just like no card at all.
pub fn refusal_looks_like_no_card(
  edit db: State,
  user: User,
  asked: Text,
  key: (Text, Text, Text),
  card: Card,
) -> Bool fails nothing {
  claim result

  (id, author_id, about_id) = key
  if author_id == user.id { return true }
  if about_id == user.id and may_know(db, user, id, author_id, card.choice) != (false, false) {
    return true
  }

  db.cards.remove(key)
  without = reply(user, db, asked)
  db.cards.put(key, Private(author_id, card))
  without == reply(user, db, asked)
}

// Two cards that have the same interests in common with the user's look alike, whatever else is
// ticked or written on them.
pub fn only_shared_interest_shows(
  edit db: State,
  user: User,
  id: Text,
  author_id: Text,
  one: Card,
  other: Card,
) -> Bool fails nothing {
  claim result

  if author_id == user.id { return true }
  if may_know(db, user, id, author_id, one.choice)
      != may_know(db, user, id, author_id, other.choice) {
    return true
  }

  db.cards.put((id, author_id, user.id), Private(author_id, one))
  with_one = reply(user, db, id)
  spec first = db
  db.cards.put((id, author_id, user.id), Private(author_id, other))
  prove matches.match_with(first, user, id, author_id)
    == matches.match_with(db, user, id, author_id)
  with_one == reply(user, db, id)
}

// Someone's contact details make no difference to a user who isn't their match.
pub fn contact_needs_a_match(
  edit db: State,
  user: User,
  asked: Text,
  key: (Text, Text),
  their_card: Card?,
  contact: Contact,
) -> Bool fails nothing {
  claim result

  (id, owner_id) = key
  if owner_id == user.id { return true }
  if may_know(db, user, id, owner_id, their_card?.choice) != (false, false) { return true }

  db.cards.remove((id, owner_id, user.id))
  if their_card is some(card) {
    db.cards.put((id, owner_id, user.id), Private(owner_id, card))
  }

  before = reply(user, db, asked)
  db.contacts.put(key, Private(owner_id, contact))
  before == reply(user, db, asked)
}

// A disabled account's contact details look just like blank ones, even to a match.
pub fn disabled_contact_looks_blank(
  edit db: State,
  user: User,
  id: Text,
  owner_id: Text,
  contact: Contact,
) -> Bool fails nothing {
  claim result

  db.disabled.remove(owner_id)
  db.contacts.put((id, owner_id), Private(owner_id, Contact {}))
  if_blank = reply(user, db, id)
  db.disabled.put(owner_id, ())
  db.contacts.put((id, owner_id), Private(owner_id, contact))
  if_blank == reply(user, db, id)
}

// Nobody's gender or wishes, and no kept-apart pair or own table, changes a chat, a card or a
// match.
pub fn seating_secrets_change_no_chat(
  edit db: State,
  user: User,
  asked: Text,
  key: (Text, Text),
  gender: Gender,
  wishes: Wishes,
  pair: (Text, Text, Text),
  own_table: Int,
) -> Bool fails nothing {
  claim result

  before = reply(user, db, asked)
  db.genders.put(key, gender)
  db.wishes.put(key, Private(key.1, wishes))
  db.kept_apart.put(pair, ())
  db.own_tables.put(key, own_table)
  before == reply(user, db, asked)
}

// Showing nobody anything would pass those five. So a mutual interest is always a match, of just
// the kinds that both ticked, and with the other guest's own details unless they're disabled.
pub fn mutual_interest_is_a_match(
  edit db: State,
  user: User,
  id: Text,
  other_id: Text,
  card: Card,
  contact: Contact,
) -> Bool fails nothing {
  claim result

  db.cards.put((id, other_id, user.id), Private(other_id, card))
  db.contacts.put((id, other_id), Private(other_id, contact))
  shared = may_know(db, user, id, other_id, card.choice)
  found = matches.match_with(db, user, id, other_id) else return shared == (false, false)
  shared == (ticks_romance(found.interest), ticks_friendship(found.interest))
    and found.contact == while_enabled(db, other_id, contact)
}

// That match reaches the guest. Each table that they sat at is in their reply, with the right name
// tag and their own card, and with the match once the evening has ended.
pub fn reply_has_each_chat(
  edit db: State,
  user: User,
  key: MeetingKey,
  other_id: Text,
  mine: Card,
  theirs: Card,
  contact: Contact,
) -> Bool fails nothing {
  claim result

  (id, round, table_number) = key
  if sat_opposite(db, user, key) != other_id { return true }
  db.cards.put((id, user.id, other_id), Private(user.id, mine))
  db.cards.put((id, other_id, user.id), Private(other_id, theirs))
  db.contacts.put((id, other_id), Private(other_id, contact))

  has_ended = db.evenings.get(id)?.stage == :ended
  shared = interest_in(
    has_ended and ticks_romance(mine.choice) and ticks_romance(theirs.choice),
    has_ended and ticks_friendship(mine.choice) and ticks_friendship(theirs.choice),
  )
  matched =
    shared.map(interest => Match { interest, contact: while_enabled(db, other_id, contact) })
  partner = db.guests.get((id, other_id))?.shown_tag() else return true

  // These steps lead the prover through the two halves of the reply.
  (found, seats) = (matches.match_with(db, user, id, other_id), access.own_seats(db, user, id))
  seat = Seat { round, table_number, partner_id: other_id }
  prove found == matched
  prove seat.is_saved(db, id, user.id)
  prove seats.has(seat)

  :sent(listed) = reply(user, db, id) else return false
  listed.has(Chat {
    id: ChatId { evening: id, round },
    table_number,
    partner,
    choice: mine.choice,
    note: mine.note,
    matched,
  })
}

// Nor are they sent to a table that isn't theirs, or shown anyone else's name tag.
pub fn reply_has_no_other_chat(db: State, user: User, id: Text) -> Bool fails nothing {
  claim result

  :sent(listed) = reply(user, db, id) else return false
  listed.all(chat => {
    other_id = sat_opposite(db, user, (id, chat.id.round, chat.table_number)) else return false
    db.guests.get((id, other_id))?.shown_tag() == chat.partner
  })
}

fn while_enabled(db: State, owner_id: Str, contact: Contact) -> Contact {
  if db.disabled.has(owner_id) { Contact {} } else { contact }
}

fn sat_opposite(db: State, user: User, key: MeetingKey) -> Text? {
  meeting = try db.meetings.get(key)
  if meeting.first == user.id { return meeting.second }
  if meeting.second == user.id { return meeting.first }
  none
}

table interest_in(romance: Bool, friendship: Bool) -> Choice? {
  true  | true  => :both
  true  | false => :romance
  false | true  => :friendship
  false | false => none
}
