// What the server saves. Rows are held in memory, and each change is synced to a log on disk before
// the reply is sent. Throughout the server, a plain `id` is an evening's.
part state_rules

import server/members
import server/private_rows { Private }
import server/saved_state { Tx }
import server/store
import ../share/genders { Gender, Wishes }
import ./rows {
  Card, Contact, Details, Evening, GenderIndexes, Guest, Meeting, MeetingIndexes, MeetingKey,
  ShownTag, name_key,
}
import ./roles { Role }

// A form shows the message that follows each `where`.
pub type UserName = Text
  where not it.is_blank() and it.char_count() <= 100, "Enter a name of up to 100 characters."

pub type State {
  // By user id. Show these to others, and not email addresses.
  pub names: store.Table<Text, UserName> = store.Table(),

  // The ids of the disabled accounts. Sign-in knows that too, but a query of the State can't ask
  // it.
  pub disabled: store.Table<Text, ()> = store.Table(),

  pub evenings: store.Table<Text, Evening> = store.Table(),  // by id

  // These two are by evening and user.
  pub guests: store.Table<(Text, Text), Guest> = store.Table(),
  pub contacts: store.Table<(Text, Text), Private<Contact>> = store.Table(),

  // So are these, at an evening that's by preference. They're apart from `guests`, which many
  // replies read, so that a proof can tell which replies they reach.
  pub genders: store.Table<(Text, Text), Gender, store.InMemory, GenderIndexes> = store.Table(),
  pub wishes: store.Table<(Text, Text), Private<Wishes>> = store.Table(),

  // By evening and two guests, with the lower id first. A pair outlasts either one's place.
  pub kept_apart: store.Table<(Text, Text, Text), ()> = store.Table(),

  // By evening and guest, for those who have a table of their own.
  pub own_tables: store.Table<(Text, Text), Int> = store.Table(),

  pub meetings: store.Table<MeetingKey, Meeting, store.InMemory, MeetingIndexes> = store.Table(),

  // By evening, author and partner.
  pub cards: store.Table<(Text, Text, Text), Private<Card>> = store.Table(),
}

pub State is store.Tables

// The proofs rely on `have_met` and `has_seat`, so each claims to agree with the rows themselves.
pub spec fn State.sat_together(self, id: Str, guest_id: Str, other_id: Str) -> Bool {
  any key: MeetingKey {
    key.0 == id and @meetings.row(key) is some(meeting) and meeting.is_between(guest_id, other_id)
  }
}

pub fn State.have_met(self, id: Str, guest_id: Str, other_id: Str) -> Bool {
  claim result == @sat_together(id, guest_id, other_id)

  @meetings.count_by(it => it.pair, (id, guest_id, other_id)) > 0
}

pub spec fn State.is_seated(self, id: Str, guest_id: Str, round: Int) -> Bool {
  any key: MeetingKey {
    key.0 == id and key.1 == round and @meetings.row(key) is some(meeting) and meeting.has(guest_id)
  }
}

pub fn State.has_seat(self, id: Str, guest_id: Str, round: Int) -> Bool {
  claim result == @is_seated(id, guest_id, round)

  @meetings.count_by(it => it.seat, (id, guest_id, round)) > 0
}

pub fn State.are_kept_apart(self, id: Str, guest_id: Str, other_id: Str) -> Bool {
  @kept_apart.has((id, guest_id, other_id)) or @kept_apart.has((id, other_id, guest_id))
}

// They haven't met, aren't kept apart, and neither would be seated against their wishes.
pub spec fn State.may_share(self, id: Str, guest_id: Str, other_id: Str) -> Bool {
  not @sat_together(id, guest_id, other_id)
    and @kept_apart.row((id, guest_id, other_id)) is none
    and @kept_apart.row((id, other_id, guest_id)) is none
    and not @is_unwanted(id, guest_id, other_id)
    and not @is_unwanted(id, other_id, guest_id)
}

// The second guest has wishes, and the first one's gender isn't among them.
fn State.is_unwanted(self, id: Str, guest_id: Str, by_id: Str) -> Bool {
  stored = @wishes.get((id, by_id)) else return false
  wishes = stored.read(private_rows.read_as(stored.owner)) else return true
  match @genders.get((id, guest_id)) {
    some(:woman) => not wishes.women
    some(:man) => not wishes.men
    some(:non_binary) => not wishes.non_binary
    none => true
  }
}

pub spec fn State.wishes_of(self, id: Str, guest_id: Str) -> Wishes? {
  stored = try @wishes.row((id, guest_id))
  stored.read(private_rows.read_as(stored.owner))
}

pub spec fn State.answered_alike(self, id: Str, guest_id: Str, other_id: Str) -> Bool {
  @genders.row((id, guest_id)) == @genders.row((id, other_id))
    and @wishes_of(id, guest_id) == @wishes_of(id, other_id)
}

// They have the same gender, and at least one wish in common.
pub spec fn State.answered_partly_alike(self, id: Str, guest_id: Str, other_id: Str) -> Bool {
  mine = @wishes_of(id, guest_id) else return false
  theirs = @wishes_of(id, other_id) else return false
  @genders.row((id, guest_id)) == @genders.row((id, other_id))
    and any gender: Gender { mine.has(gender) and theirs.has(gender) }
}

pub fn State.chat_count(self, id: Str, guest_id: Str) -> Int {
  @meetings.all_by(it => it.seat).under((id, guest_id)).count()
}

pub fn State.signed_up_as(self, id: Str, gender: Gender) -> Int {
  @genders.count_by(it => it.evening, (id, Int(gender)))
}

// Whether this gender has reached its limit.
pub fn State.is_full_for(self, id: Str, details: Details, gender: Gender) -> Bool {
  limit = details.limits.on(gender) else return false
  @signed_up_as(id, gender) >= limit
}

// The numbers of the tables that are someone's own.
pub fn State.given_tables(self, id: Str) -> List<Int> {
  claim every number in result { @is_given(id, number) }
  claim every key: (Text, Text) {
    if key.0 == id and @own_tables.row(key) is some(number) { result.has(number) }
  }

  @own_tables.all().under(id).to_list().map(((_, number)) => number)
}

pub spec fn State.is_given(self, id: Str, number: Int) -> Bool {
  any key: (Text, Text) { key.0 == id and @own_tables.row(key) == number }
}

pub fn State.listed_guest(self, id: Str, guest_id: Str) -> Guest {
  @guests.get((id, guest_id)) else panic("they're on the guest list")
}

// `Guest.standing` for claims, which mustn't share a mistake in it.
pub spec fn State.standing_of(self, id: Str, guest_id: Str) -> Int {
  guest = @guests.row((id, guest_id)) else return 0
  guest.sat_out.size + guest.raised_by
}

pub fn State.tag_of(self, id: Str, guest_id: Str) -> ShownTag {
  guest = @guests.get((id, guest_id)) else panic("whoever has a seat or a table is on the list")
  guest.shown_tag()
}

fn State.is_here(self, id: Str, guest_id: Str) -> Bool {
  @guests.get((id, guest_id))?.presence == :here
}

// Whether they're checked in to an evening that isn't over.
pub fn State.is_in_the_room(self, id: Str, guest_id: Str) -> Bool {
  @is_here(id, guest_id) and @evenings.get(id)?.stage.is_over() != true
}

// Before a guest's first round, this undoes their check-in.
pub fn State.check_out(edit self, id: Str, guest_id: Str) {
  var guest = @listed_guest(id, guest_id)
  if guest.presence is not :here { return }
  if @chat_count(id, guest_id) > 0 or not guest.sat_out.is_empty() {
    guest.presence = :left
  } else {
    guest.presence = :expected
    guest.numbered_name = none
  }

  @guests.put((id, guest_id), guest)
}

pub fn State.remove_guest(edit self, id: Str, guest_id: Str) {
  @guests.remove((id, guest_id))
  @contacts.remove((id, guest_id))
  @genders.remove((id, guest_id))
  @wishes.remove((id, guest_id))
  @own_tables.remove((id, guest_id))
}

pub const database = saved_state.Database<State>.new()

// Users sign in with an email address that they've shown is theirs. Their session is in a cookie.
pub const store_options: saved_state.Options = saved_state.Options {
  members: members.Options {
    token_transport: :cookie,
    names: :confirmed_emails,
    // So that an admin who leaves can be removed by another.
    top_role: Role.admin.rank(),
  },
}

pub State is saved_state.Stored {
  keeps_members = true
  keeps_jobs = true

  // The staff can look up any account. Hosts mustn't, since one may be a guest another night.
  staff_role = Role.admin.rank()

  // This runs after every change, whichever mutation, job or sign-up made it. If a rule is broken,
  // nothing is saved. state_rules.stet says what each rule means, in the same order.
  //
  // - `guard_rule` checks a rule on every save.
  // - `keeps_rule` does too, and the `proved require` after it has it proved that no change can
  //   break the rule. Prefer it for a new rule.
  // - A test may set `skips_proof`, to break a rule on purpose. `keeps_rule` allows for that, so a
  //   `proved require` with no `keeps_rule` has to as well. package.stet keeps the server from
  //   setting it.
  //
  // The steps are written out, since `stet review` doesn't notice a rule going from a helper.
  fn rules(before: State, after: State, edit tx: Tx) {
    // A new table won't compile until it's listed here, as a reminder to give it rules.
    State {
      names: _,
      disabled: _,
      evenings: _,
      guests: _,
      contacts: _,
      genders: _,
      wishes: _,
      kept_apart: _,
      own_tables: _,
      meetings: _,
      cards: _,
    } = after

    // ## Accounts
    // These two are only checked. The second rests on Stet's sign-in, which a proof can't follow.
    tx.guard_rule("only an admin can set someone else's name", only_own_name(before, after, tx))
    tx.guard_rule(
      "the list of disabled accounts follows sign-in's",
      follows_sign_in(before, after, tx),
    )

    // ## Evenings
    var kept = tx.keeps_rule("an evening that's over never changes", stays_over(before, after))
    proved require kept

    kept = tx.keeps_rule(
      "once the rounds begin, only a last call leads to the end",
      stages_in_order(before, after),
    )
    proved require kept

    kept =
      tx.keeps_rule("only its host plans or changes an evening", only_host_plans(before, after, tx))
    proved require kept

    // ## Guests
    kept = tx.keeps_rule(
      "only you write your name tag, before check-in",
      only_own_tag(before, after, tx),
    )
    proved require kept

    kept = tx.keeps_rule(
      "a guest arrives under a name that's free",
      arrives_under_free_name(before, after),
    )
    proved require kept

    kept =
      tx.keeps_rule("a guest keeps the name that they arrived under", keeps_name(before, after))
    proved require kept

    kept = tx.keeps_rule(
      "only the host checks guests in and out",
      only_host_checks_in(before, after, tx),
    )
    proved require kept

    kept =
      tx.keeps_rule("whoever could run an evening can't join it", no_host_joins(before, after, tx))
    proved require kept

    kept = tx.keeps_rule("an evening has no more guests than places", within_places(before, after))
    proved require kept

    // This is only checked. It rests on all who have taken part being here or having left, and a
    // proof starts from any rows at all.
    tx.guard_rule("a guest who has taken part stays on the list", participants_stay(before, after))

    kept = tx.keeps_rule("only you write your contact details", only_own_contact(before, after, tx))
    proved require kept

    kept =
      tx.keeps_rule("a guest's contact details go with their place", contacts_go_too(before, after))
    proved require kept

    // ## Genders and wishes
    kept = tx.keeps_rule(
      "who meets whom is fixed while anyone is signed up",
      kind_is_fixed(before, after),
    )
    proved require kept

    kept = tx.keeps_rule(
      "only you write your gender, before check-in",
      only_own_gender(before, after, tx),
    )
    proved require kept

    kept = tx.keeps_rule(
      "only you write your wishes, until the evening is over",
      only_own_wishes(before, after, tx),
    )
    proved require kept

    kept = tx.keeps_rule(
      "answers come and go with a place at an evening by preference",
      answers_go_with_place(before, after),
    )
    proved require kept

    kept = tx.keeps_rule("no gender has more guests than its limit", within_limits(before, after))
    proved require kept

    // ## Seating
    kept = tx.keeps_rule(
      "the host seats a round once, as it starts",
      seating_is_fixed(before, after, tx),
    )
    proved require kept

    kept =
      tx.keeps_rule("only guests who are checked in are seated", only_present_sit(before, after))
    proved require kept

    kept =
      tx.keeps_rule("nobody is seated against their wishes", only_wished_for_sit(before, after))
    proved require kept

    // This only holds if no disabled account is checked in, which `keeps_rule` can't assume. So it
    // has two proofs: that no change checks one in, and that the rule then follows.
    none_disabled = no_disabled_guest_sits(before, after)
    tx.guard_rule("a disabled account is never given a table", none_disabled)
    if not tx.skips_proof {
      proved require if before.keeps_disabled_out() { after.keeps_disabled_out() }
      proved require if before.keeps_disabled_out() { none_disabled }
    }

    kept = tx.keeps_rule(
      "only guests who haven't met are seated together",
      only_strangers_sit(before, after),
    )
    proved require kept

    // A unique key checks this one, so it needs no `keeps_rule`. The proof shows that the key never
    // has to stop a round.
    if not tx.skips_proof {
      proved require new_tables_are_apart(before, after)
    }

    kept = tx.keeps_rule("rounds start one at a time", rounds_in_order(before, after))
    proved require kept

    kept = tx.keeps_rule("a round keeps to the evening's tables", within_tables(before, after))
    proved require kept

    // ## Keeping apart
    kept = tx.keeps_rule(
      "only the host keeps two guests apart, or lifts that",
      only_host_keeps_apart(before, after, tx),
    )
    proved require kept

    kept = tx.keeps_rule(
      "guests who are kept apart aren't seated together",
      none_kept_apart_sit(before, after),
    )
    proved require kept

    // ## A table of one's own
    kept = tx.keeps_rule(
      "only the host gives a guest a table",
      only_host_gives_tables(before, after, tx),
    )
    proved require kept

    kept = tx.keeps_rule("a guest's table goes with their place", tables_go_too(before, after))
    proved require kept

    kept = tx.keeps_rule("no table is two guests' own", one_owner_each(before, after))
    proved require kept

    kept =
      tx.keeps_rule("a guest's own table is one of the evening's", own_tables_exist(before, after))
    proved require kept

    kept = tx.keeps_rule(
      "a guest only leaves their own table for their partner's",
      owners_stay_put(before, after),
    )
    proved require kept

    // ## Sitting out
    kept = tx.keeps_rule(
      "whoever is here and gets no table has sat out",
      sitting_out_counts(before, after),
    )
    proved require kept

    kept = tx.keeps_rule(
      "nothing else changes a guest's rounds sat out",
      only_sitting_out_counts(before, after),
    )
    proved require kept

    kept = tx.keeps_rule("a raise comes as a round starts, and lasts", raises_last(before, after))
    proved require kept

    // ## Cards
    kept = tx.keeps_rule(
      "only you fill in your card, for someone you met",
      only_own_card(before, after, tx),
    )
    proved require kept

    kept = tx.keeps_rule("no card changes after the evening ends", cards_in_time(before, after))
    proved require kept
  }
}
