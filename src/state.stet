// What the server saves, and the rules that it follows. Rows are held in memory, and each change is
// synced to a log on disk before the reply is sent.
import server/members
import server/private_rows { Private }
import server/saved_state
import server/store
import ./rows { Card, Contact, Evening, Guest, Meeting, MeetingIndexes, MeetingKey, NameTag }
import ./roles { Role }

// A form shows the message that follows each `where`.
pub type UserName = Text
  where not it.is_blank() and it.char_count() <= 100, "Enter a name of up to 100 characters."

pub type State {
  // By user id. Show these to others, and not email addresses.
  pub names: store.Table<Text, UserName> = store.Table(),
  pub evenings: store.Table<Text, Evening> = store.Table(),  // by id

  // These two are by evening and user.
  pub guests: store.Table<(Text, Text), Guest> = store.Table(),
  pub contacts: store.Table<(Text, Text), Private<Contact>> = store.Table(),

  pub meetings: store.Table<MeetingKey, Meeting, store.InMemory, MeetingIndexes> = store.Table(),

  // By evening, author and partner.
  pub cards: store.Table<(Text, Text, Text), Private<Card>> = store.Table(),
}

pub State is store.Tables

pub fn State.have_met(self, id: Str, guest_id: Str, other_id: Str) -> Bool {
  @meetings.count_by(it => it.pair, (id, guest_id, other_id)) > 0
}

pub fn State.chat_count(self, id: Str, guest_id: Str) -> Int {
  @meetings.all_by(it => it.seat).under((id, guest_id)).count()
}

pub fn State.tag_of(self, id: Str, seated_id: Str) -> NameTag {
  @guests.get((id, seated_id))?.tag else panic("a guest who has been seated stays on the list")
}

pub fn State.remove_guest(edit self, id: Str, guest_id: Str) {
  @guests.remove((id, guest_id))
  @contacts.remove((id, guest_id))
}

pub const database = saved_state.Database<State>.new()

// Users sign in with an email address that they've shown is theirs. Their session is in a cookie.
pub const store_options: saved_state.Options = saved_state.Options {
  members: members.Options {
    token_transport: :cookie,
    names: :confirmed_emails,
    // So that an admin who leaves can be removed by another.
    top_role: Role.admin.rank(),
  },
}

pub State is saved_state.Stored {
  keeps_members = true
  keeps_jobs = true

  // The staff see every account's address. Hosts mustn't, since one may be a guest another night.
  staff_role = Role.admin.rank()

  // This runs after every change, whichever mutation, job or sign-up made it. If a rule is broken,
  // nothing is saved.
  fn rules(before: State, after: State, edit tx: saved_state.Tx) {
    // A new table won't compile until it's listed here. Give it a rule, or write `name: _`.
    State { names, evenings, guests, contacts, meetings, cards } = after

    only_own_name = names.all_changes(before.names, (member_id, _, _) => member_id == tx.user_id)
    tx.guard_rule(
      "only an admin can set someone else's name",
      only_own_name or tx.role >= Role.admin.rank(),
    )

    stays_over = evenings.all_old_rows(before.evenings, was => not was.stage.is_over())
    kept_stays_over = tx.keeps_rule("an evening that's over never changes", stays_over)
    proved require kept_stays_over

    host_edits = evenings.all_changes(before.evenings, (id, was, _) => {
      after.is_run_by(id, tx) and (was is none or before.is_run_by(id, tx))
    })

    kept_host_edits = tx.keeps_rule("only its host plans or changes an evening", host_edits)
    proved require kept_host_edits

    own_tags = guests.all_changes(before.guests, ((_, guest_id), was, now) => {
      now is none or now?.tag == was?.tag or (guest_id == tx.user_id and now?.presence == :expected)
    })

    kept_own_tags =
      tx.keeps_rule("only you write your name tag, and only before check-in", own_tags)
    proved require kept_own_tags

    host_keeps_door = guests.all_changes(before.guests, ((id, guest_id), was, now) => {
      is_unchecked =
        (was is none or was?.presence == :expected) and (now is none or now?.presence == :expected)
      before.is_run_by(id, tx) or (guest_id == tx.user_id and is_unchecked)
    })

    kept_door = tx.keeps_rule("only the host checks guests in and out", host_keeps_door)
    proved require kept_door

    own_contacts = contacts.all_changes(before.contacts, (key, _, now) => match now {
      some(contact) => key.1 == tx.user_id and contact.owner == tx.user_id
      none => not guests.has(key)
    })

    kept_own_contacts = tx.keeps_rule("only you write your contact details", own_contacts)
    proved require kept_own_contacts

    seating_is_fixed = meetings.all_changes(before.meetings, ((id, round, _), was, _) => {
      was is none
        and before.is_run_by(id, tx)
        and before.evenings.get(id)?.round == round - 1
        and evenings.get(id)?.round == round
    })

    kept_seating =
      tx.keeps_rule("the host seats guests as a round starts, and never again", seating_is_fixed)
    proved require kept_seating

    only_present = meetings.all_changes(before.meetings, ((id, _, _), _, now) => {
      meeting = now else return true
      before.is_here(id, meeting.first) and before.is_here(id, meeting.second)
    })

    kept_present = tx.keeps_rule("only guests who are checked in are seated", only_present)
    proved require kept_present

    own_cards = cards.all_changes(before.cards, ((id, author_id, partner_id), _, now) => {
      author_id == tx.user_id
        and now?.owner == tx.user_id
        and before.have_met(id, author_id, partner_id)
    })

    kept_own_cards = tx.keeps_rule("only you fill in your card, for someone you've met", own_cards)
    proved require kept_own_cards

    cards_in_time = cards.all_changes(
      before.cards,
      ((id, _, _), _, _) => before.evenings.get(id)?.stage != :ended,
    )
    kept_cards_in_time = tx.keeps_rule("no card changes after the evening ends", cards_in_time)
    proved require kept_cards_in_time
  }
}

// The rules have helpers of their own, so that they'd catch a mistake in access.stet.
fn State.is_run_by(self, id: Str, tx: saved_state.Tx) -> Bool {
  tx.role >= Role.admin.rank()
    or (tx.role >= Role.host.rank() and @evenings.get(id)?.host_id == tx.user_id)
}

fn State.is_here(self, id: Str, guest_id: Str) -> Bool {
  @guests.get((id, guest_id))?.presence == :here
}
