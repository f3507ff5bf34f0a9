// What each of the rules in `State.rules` means. They don't use access.stet, so that they'd catch a
// mistake there. They are inline so that a proof can follow them through the loops that seat a
// round.
part of state

fn State.is_run_by(self, id: Str, tx: Tx) -> Bool {
  tx.role >= Role.admin.rank()
    or (tx.role >= Role.host.rank() and @evenings.get(id)?.host_id == tx.user_id)
}

// ## Accounts

inline fn only_own_name(before: State, after: State, tx: Tx) -> Bool {
  tx.role >= Role.admin.rank()
    or after.names.all_changes(before.names, (user_id, _, _) => user_id == tx.user_id)
}

inline fn follows_sign_in(before: State, after: State, tx: Tx) -> Bool {
  after.disabled.all_changes(before.disabled, (user_id, _, now) => {
    (now is not none) == (tx.members.get(user_id)?.disabled == true)
  })
}

// ## Evenings

inline fn stays_over(before: State, after: State) -> Bool {
  after.evenings.all_old_rows(before.evenings, was => not was.stage.is_over())
}

// Guests would lose their matches if it were canceled, or ended with no time to finish their cards.
inline fn stages_in_order(before: State, after: State) -> Bool {
  after.evenings.all_changes(before.evenings, (_, was, now) => {
    earlier = was?.stage else return true
    later = now?.stage else return false
    match later {
      :upcoming | :canceled => earlier is :upcoming and now?.round == was?.round
      :under_way => true
      :last_call => earlier is :under_way | :last_call
      :ended => earlier is :last_call and now?.round == was?.round
    }
  })
}

inline fn only_host_plans(before: State, after: State, tx: Tx) -> Bool {
  after.evenings.all_changes(before.evenings, (id, was, _) => {
    after.is_run_by(id, tx) and (was is none or before.is_run_by(id, tx))
  })
}

// ## Guests

inline fn only_own_tag(before: State, after: State, tx: Tx) -> Bool {
  after.guests.all_changes(before.guests, ((_, guest_id), was, now) => {
    now is none or now?.tag == was?.tag or (guest_id == tx.user_id and now?.presence == :expected)
  })
}

// The name that a guest is shown under, if they're here or have left.
fn name_since_arriving(listed: Guest?) -> Text? {
  guest = try listed
  if guest.presence is :expected { none } else { guest.shown_tag().name }
}

// This is about arrivals, since an earlier release let two guests in under one name.
inline fn arrives_under_free_name(before: State, after: State) -> Bool {
  after.guests.all_changes(before.guests, (key, was, now) => {
    name = name_since_arriving(now) else return true
    name_since_arriving(was) is not none or after.guests.keys_in(:under(key.0)).all(other => {
      theirs = name_since_arriving(after.guests.get(other)) else return true
      other == key or name_key(theirs) != name_key(name)
    })
  })
}

inline fn keeps_name(before: State, after: State) -> Bool {
  after.guests.all_changes(before.guests, (_, was, now) => {
    earlier = name_since_arriving(was) else return true
    later = name_since_arriving(now) else return true
    later == earlier
  })
}

inline fn only_host_checks_in(before: State, after: State, tx: Tx) -> Bool {
  after.guests.all_changes(before.guests, ((id, guest_id), was, now) => {
    is_unchecked =
      (was is none or was?.presence == :expected) and (now is none or now?.presence == :expected)

    // As it starts, the server checks out anyone whom an earlier release disabled.
    is_shut_out = after.disabled.has(guest_id)
      and not before.disabled.has(guest_id)
      and was?.presence == :here
      and (now?.presence == :left or now?.presence == :expected)
    before.is_run_by(id, tx) or (guest_id == tx.user_id and is_unchecked) or is_shut_out
  })
}

inline fn no_host_joins(before: State, after: State, tx: Tx) -> Bool {
  after.guests.all_changes(before.guests, ((id, _), was, _) => {
    was is not none or not before.is_run_by(id, tx)
  })
}

inline fn within_places(before: State, after: State) -> Bool {
  sign_ups_fit = after.guests.all_changes(before.guests, ((id, _), was, _) => {
    was is not none or after.has_places_for_all(id)
  })

  sign_ups_fit and after.evenings.all_changes(before.evenings, (id, was, now) => {
    was is none or was?.details.places == now?.details.places or after.has_places_for_all(id)
  })
}

fn State.has_places_for_all(self, id: Str) -> Bool {
  @evenings.get(id) is some(evening) and @guests.count_under(id) <= evening.details.places
}

// They can't go back to being expected either, since they could then give up their place.
inline fn participants_stay(before: State, after: State) -> Bool {
  after.guests.all_changes(before.guests, ((id, guest_id), was, now) => {
    has_taken_part = after.chat_count(id, guest_id) > 0 or was?.sat_out.is_empty() == false
    not has_taken_part or (now is some(guest) and guest.presence is not :expected)
  })
}

inline fn only_own_contact(before: State, after: State, tx: Tx) -> Bool {
  after.contacts.all_changes(before.contacts, (key, _, now) => match now {
    some(contact) => key.1 == tx.user_id and contact.owner == tx.user_id
    none => not after.guests.has(key)
  })
}

inline fn contacts_go_too(before: State, after: State) -> Bool {
  after.guests.all_changes(before.guests, (key, _, now) => {
    now is not none or not after.contacts.has(key)
  })
}

// ## Genders and wishes

inline fn kind_is_fixed(before: State, after: State) -> Bool {
  after.evenings.all_changes(before.evenings, (id, was, now) => {
    was is none
      or was?.details.who_meets == now?.details.who_meets
      or after.guests.count_under(id) == 0
  })
}

inline fn only_own_gender(before: State, after: State, tx: Tx) -> Bool {
  after.genders.all_changes(before.genders, (key, _, now) => match now {
    some(_) => key.1 == tx.user_id and after.guests.get(key)?.presence == :expected
    none => not after.guests.has(key)
  })
}

inline fn only_own_wishes(before: State, after: State, tx: Tx) -> Bool {
  after.wishes.all_changes(before.wishes, (key, _, now) => match now {
    some(wishes) => key.1 == tx.user_id
      and wishes.owner == tx.user_id
      and before.evenings.get(key.0)?.stage.is_over() == false
    none => not after.guests.has(key)
  })
}

// The seating goes by the answers alone, so a guest who had none could be seated with anyone.
inline fn answers_go_with_place(before: State, after: State) -> Bool {
  follow_places = after.guests.all_changes(before.guests, (key, was, now) => {
    answers = (after.genders.has(key), after.wishes.has(key))
    if now is none { return answers == (false, false) }
    was is not none or not after.is_asked(key) or answers == (true, true)
  })

  follow_places
    and after.genders.all_changes(
      before.genders,
      (key, was, _) => was is not none or after.is_asked(key),
    )
    and after.wishes.all_changes(
      before.wishes,
      (key, was, _) => was is not none or after.is_asked(key),
    )
}

fn State.is_asked(self, key: (Text, Text)) -> Bool {
  @guests.has(key) and @evenings.get(key.0)?.details.who_meets == :by_preference
}

inline fn within_limits(before: State, after: State) -> Bool {
  answers_fit = after.genders.all_changes(before.genders, ((id, _), was, now) => {
    gender = now else return true
    was == gender or after.is_within_limit(id, gender)
  })

  answers_fit and after.evenings.all_changes(before.evenings, (id, was, now) => {
    was is none
      or was?.details.limits == now?.details.limits
      or Gender.all.all(gender => after.is_within_limit(id, gender))
  })
}

fn State.is_within_limit(self, id: Str, gender: Gender) -> Bool {
  limits = @evenings.get(id)?.details.limits else return false
  limit = match gender {
    :woman => limits.women
    :man => limits.men
    :non_binary => limits.non_binary
  }

  most = limit else return true
  @signed_up_as(id, gender) <= most
}

// ## Seating
// The unique keys of MeetingIndexes rule out a second table in a round, and a second meeting.

inline fn seating_is_fixed(before: State, after: State, tx: Tx) -> Bool {
  after.meetings.all_changes(before.meetings, ((id, round, _), was, _) => {
    was is none
      and before.is_run_by(id, tx)
      and before.evenings.get(id)?.round == round - 1
      and after.evenings.get(id)?.round == round
  })
}

inline fn only_present_sit(before: State, after: State) -> Bool {
  after.meetings.all_changes(before.meetings, ((id, _, _), _, now) => {
    meeting = now else return true
    before.is_here(id, meeting.first) and before.is_here(id, meeting.second)
  })
}

inline fn only_wished_for_sit(before: State, after: State) -> Bool {
  after.meetings.all_changes(before.meetings, ((id, _, _), _, now) => {
    meeting = now else return true
    not before.is_unwanted(id, meeting.first, meeting.second)
      and not before.is_unwanted(id, meeting.second, meeting.first)
  })
}

inline fn no_disabled_guest_sits(before: State, after: State) -> Bool {
  after.meetings.all_changes(before.meetings, (_, _, now) => {
    meeting = now else return true
    not after.disabled.has(meeting.first) and not after.disabled.has(meeting.second)
  })
}

// A disabled account can only be checked in to an evening that's over. Every change keeps this
// true.
pub spec fn State.keeps_disabled_out(self) -> Bool {
  every key: (Text, Text) {
    if @disabled.row(key.1) is not none and @guests.row(key)?.presence == :here {
      @evenings.row(key.0) is some(evening) and evening.stage is :ended | :canceled
    }
  }
}

// A new server lists no account as disabled, and nor does an earlier release's data.
pub proof fn disabled_start_out(db: State) {
  require every user_id: Text { db.disabled.row(user_id) is none }
  claim db.keeps_disabled_out()
}

inline fn only_strangers_sit(before: State, after: State) -> Bool {
  after.meetings.all_changes(before.meetings, ((id, _, _), _, now) => {
    meeting = now else return true
    not before.have_met(id, meeting.first, meeting.second)
  })
}

// No guest is at two of the tables that a change adds.
pub spec fn new_tables_are_apart(before: State, after: State) -> Bool {
  every one: MeetingKey, other: MeetingKey {
    if one != other
        and before.meetings.row(one) is none
        and before.meetings.row(other) is none
        and after.meetings.row(one) is some(here)
        and after.meetings.row(other) is some(there) {
      here.is_apart_from(there)
    }
  }
}

inline fn rounds_in_order(before: State, after: State) -> Bool {
  after.evenings.all_changes(before.evenings, (_, was, now) => {
    latest = was?.round else return now?.round == 0
    now?.round == latest or now?.round == latest + 1
  })
}

// The host may take tables away later, so this is only about the round that's starting.
inline fn within_tables(before: State, after: State) -> Bool {
  after.meetings.all_changes(before.meetings, ((id, _, table_number), _, _) => {
    after.evenings.get(id) is some(evening) and 1 <= table_number <= evening.details.tables
  })
}

// ## Keeping apart

// A guest who gives up their place mustn't take their pairs with them.
inline fn only_host_keeps_apart(before: State, after: State, tx: Tx) -> Bool {
  after.kept_apart.all_changes(before.kept_apart, ((id, first, second), _, now) => {
    are_listed =
      first != second and after.guests.has((id, first)) and after.guests.has((id, second))
    before.is_run_by(id, tx)
      and before.evenings.get(id)?.stage.is_over() == false
      and (now is none or are_listed)
  })
}

inline fn none_kept_apart_sit(before: State, after: State) -> Bool {
  after.meetings.all_changes(before.meetings, ((id, _, _), _, now) => {
    meeting = now else return true
    not before.kept_apart.has((id, meeting.first, meeting.second))
      and not before.kept_apart.has((id, meeting.second, meeting.first))
  })
}

// ## A table of one's own

inline fn only_host_gives_tables(before: State, after: State, tx: Tx) -> Bool {
  after.own_tables.all_changes(before.own_tables, (key, _, now) => {
    if not after.guests.has(key) { return now is none }
    before.is_run_by(key.0, tx) and before.evenings.get(key.0)?.stage.is_over() == false
  })
}

inline fn tables_go_too(before: State, after: State) -> Bool {
  after.guests.all_changes(before.guests, (key, _, now) => {
    now is not none or not after.own_tables.has(key)
  })
}

inline fn one_owner_each(before: State, after: State) -> Bool {
  after.own_tables.all_changes(before.own_tables, (key, _, now) => {
    now is none or after.own_tables.keys_in(:under(key.0))
      .all(other => { other == key or after.own_tables.get(other) != now })
  })
}

inline fn own_tables_exist(before: State, after: State) -> Bool {
  given_fit = after.own_tables.all_changes(before.own_tables, ((id, _), _, now) => {
    number = now else return true
    after.evenings.get(id) is some(evening) and 1 <= number <= evening.details.tables
  })

  given_fit and after.evenings.all_changes(before.evenings, (id, was, now) => {
    (earlier, later) = (was?.details.tables else return true, now?.details.tables else return true)
    later >= earlier or after.own_tables.keys_in(:under(id)).all(key => {
      after.own_tables.get(key) is some(number) and number <= later
    })
  })
}

inline fn owners_stay_put(before: State, after: State) -> Bool {
  after.meetings.all_changes(before.meetings, ((id, _, table_number), _, now) => {
    meeting = now else return true
    before.may_sit_at(id, table_number, meeting.first, meeting.second)
      and before.may_sit_at(id, table_number, meeting.second, meeting.first)
  })
}

fn State.may_sit_at(self, id: Str, table_number: Int, guest_id: Str, partner_id: Str) -> Bool {
  own = @own_tables.get((id, guest_id)) else return true
  table_number == own or (table_number < own and @own_tables.get((id, partner_id)) == table_number)
}

// ## Sitting out

// The round of this evening that the change starts, if any.
fn started_round(before: State, after: State, id: Str) -> Int? {
  (was, now) = (try before.evenings.get(id), try after.evenings.get(id))
  if now.round == was.round { none } else { now.round }
}

inline fn sitting_out_counts(before: State, after: State) -> Bool {
  after.evenings.all_changes(before.evenings, (id, _, _) => {
    round = started_round(before, after, id) else return true
    before.guests.keys_in(:under(id)).all(((_, guest_id)) => {
      not before.is_here(id, guest_id)
        or after.has_seat(id, guest_id, round)
        or after.guests.get((id, guest_id))?.sat_out.last() == round
    })
  })
}

inline fn only_sitting_out_counts(before: State, after: State) -> Bool {
  after.guests.all_changes(before.guests, ((id, guest_id), was, now) => {
    sat_out = now?.sat_out else return true
    earlier = was?.sat_out else []
    if sat_out == earlier { return true }
    round = started_round(before, after, id) else return false
    sat_out == earlier + [round]
      and before.is_here(id, guest_id)
      and not after.has_seat(id, guest_id, round)
  })
}

inline fn raises_last(before: State, after: State) -> Bool {
  after.guests.all_changes(before.guests, ((id, _), was, now) => {
    (earlier, later) = (was?.raised_by else 0, now?.raised_by else return true)
    later == earlier or (later > earlier and started_round(before, after, id) is not none)
  })
}

// ## Cards

inline fn only_own_card(before: State, after: State, tx: Tx) -> Bool {
  after.cards.all_changes(before.cards, ((id, author_id, partner_id), _, now) => {
    author_id == tx.user_id
      and now?.owner == tx.user_id
      and before.have_met(id, author_id, partner_id)
  })
}

inline fn cards_in_time(before: State, after: State) -> Bool {
  after.cards.all_changes(before.cards, ((id, _, _), _, _) => {
    before.evenings.get(id)?.stage != :ended
  })
}
