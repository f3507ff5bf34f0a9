// These tests break each rule in `State.rules` on purpose. The mutations never do, so nothing else
// would notice if a rule were weakened or removed.
import ../share/stages { Stage }
import ./helpers { by_preference, spring_mixer, with_limits }
import ./rows { Details, Limits, NameTag, Places, Presence }

fn hals_evening(stage: Stage) -> Evening {
  Evening { host_id: "hal", details: spring_mixer(), stage, round: 1 }
}

fn guest_who_is(presence: Presence) -> Guest { Guest { tag: NameTag { name: "Sam" }, presence } }

// Gives them a place at the evening that's by preference, where they'd like to meet men.
fn answer_as(edit db: State, guest_id: Str, gender: Gender, presence: Presence) {
  db.guests.insert(("asking", guest_id), guest_who_is(presence))
  db.genders.insert(("asking", guest_id), gender)
  db.wishes.insert(("asking", guest_id), Private(guest_id, Wishes { men: true }))
}

fn sample_state() -> State {
  var db = State {}
  db.evenings.insert("past", hals_evening(:ended))
  db.evenings.insert("now", hals_evening(:under_way))
  db.evenings.insert("closing", hals_evening(:last_call))
  db.guests.insert(("now", "ann"), Guest { tag: NameTag { name: "Ann" } })
  db.guests.insert(("now", "bo"), guest_who_is(:here))
  db.guests.insert(("now", "cy"), guest_who_is(:here))
  db.guests.insert(("now", "di"), Guest { ..guest_who_is(:here), sat_out: [1], raised_by: 1 })
  for id in ["past", "now"] {
    db.meetings.insert((id, 1, 1), Meeting { first: "bo", second: "cy" })
  }

  two_places = Details { ..spring_mixer(), places: 2 }
  db.evenings.insert("full", Evening { host_id: "hal", details: two_places })
  for guest_id in ["ann", "bo"] {
    db.guests.insert(("full", guest_id), guest_who_is(:expected))
  }

  for guest_id in ["bo", "zoe"] { db.guests.insert(("closing", guest_id), guest_who_is(:here)) }
  db.disabled.insert("zoe", ())
  db.evenings.insert("asking", Evening {
    host_id: "hal",
    details: with_limits(Limits { women: 2, men: 1 }),
  })

  answer_as(edit db, "ann", :woman, :expected)
  answer_as(edit db, "bo", :man, :here)
  db.kept_apart.insert(("now", "cy", "di"), ())
  db.own_tables.insert(("full", "ann"), 9)
  db.contacts.insert(("now", "ann"), Private("ann", Contact {}))
  db
}

table role_of(user_id: Str) -> Role {
  "admin"        => :admin
  "hal" or "ivy" => :host
  else           => :guest
}

// The rule that stops `user_id` from making this edit to the sample, if any.
fn broken_by(user_id: Str, make_edit: fn(edit State)) -> Text? {
  broken_from(sample_state(), user_id, make_edit)
}

fn broken_from(before: State, user_id: Str, make_edit: fn(edit State)) -> Text? {
  var after = copy before
  var tx = saved_state.fake_tx(user_id, Moment.epoch(), role_of(user_id).rank())
  make_edit(edit after)
  saved_state.run_rules(before, after, edit tx)
  tx.broken_rule.map(rule => "{rule}")
}

fn is_allowed(user_id: Str, make_edit: fn(edit State)) -> Bool {
  broken_by(user_id, make_edit) is none
}

// Everyone whom the rules let make this edit.
fn allowed_for(make_edit: fn(edit State)) -> List<Text> {
  everyone: List<Text> = ["admin", "hal", "ivy", "ann", "bo"]
  everyone.filter(user_id => is_allowed(user_id, make_edit))
}

test "only an admin can set someone else's name" {
  expect allowed_for(db => db.names.put("ann", "Ann")) == ["admin", "ann"]
}

test "the list of disabled accounts follows sign-in's" {
  expect broken_by("admin", db => db.disabled.put("ann", ()))
    == "the list of disabled accounts follows sign-in's"
}

test "an evening that's over never changes" {
  expect allowed_for(db => db.evenings.put("past", hals_evening(:under_way))).is_empty()
  expect allowed_for(db => db.evenings.remove("past")).is_empty()
}

test "once the rounds begin, only a last call leads to the end" {
  stage: Stage = each(:upcoming, :canceled, :ended)
  expect broken_by("hal", db => db.evenings.put("now", hals_evening(stage)))
    == "once the rounds begin, only a last call leads to the end"
  expect is_allowed("hal", db => db.evenings.put("closing", hals_evening(stage)))
    == (stage is :ended)
}

test "only its host plans or changes an evening" {
  (id, round) = each(("now", 1), ("new", 0))
  changed = Evening { ..hals_evening(:last_call), round }
  expect allowed_for(db => db.evenings.put(id, changed)) == ["admin", "hal"]
  taken_over = Evening { ..hals_evening(:under_way), host_id: "ivy" }
  expect allowed_for(db => db.evenings.put("now", taken_over)) == ["admin"]
  expect not is_allowed("ann", db => db.evenings.put("new", Evening {
    ..taken_over,
    host_id: "ann",
    round: 0,
  }))
}

test "only you write your name tag, and only before check-in" {
  tag = NameTag { name: "Someone else" }
  expect allowed_for(db => db.guests.put(("now", "ann"), Guest { tag })) == ["ann"]
  expect allowed_for(db => db.guests.put(("now", "bo"), Guest { tag, presence: :here })).is_empty()
}

test "only you write your contact details" {
  contact = Contact { phone: "555 0100" }
  expect allowed_for(db => db.contacts.put(("now", "ann"), Private("ann", contact))) == ["ann"]
  expect allowed_for(db => db.contacts.put(("now", "ann"), Private("bo", contact))).is_empty()
  expect allowed_for(db => db.contacts.remove(("now", "ann"))).is_empty()
}

test "a guest's contact details go with their place" {
  expect broken_by(each("ann", "hal"), db => db.guests.remove(("now", "ann")))
    == "a guest's contact details go with their place"
}

test "who meets whom is fixed while anyone is signed up" {
  (id, details) = each(("full", by_preference()), ("asking", spring_mixer()))
  expect broken_by("hal", db => db.evenings.put(id, Evening { host_id: "hal", details }))
    == "who meets whom is fixed while anyone is signed up"
}

test "only you write your gender, and only before check-in" {
  expect allowed_for(db => db.genders.put(("asking", "ann"), :non_binary)) == ["ann"]
  expect allowed_for(db => db.genders.put(("asking", "bo"), :non_binary)).is_empty()
  expect allowed_for(db => db.genders.remove(("asking", "ann"))).is_empty()
}

test "only you write your wishes, and only until the evening is over" {
  key: (Text, Text) = ("asking", "bo")
  wishes = Wishes { women: true }
  expect allowed_for(db => db.wishes.put(key, Private("bo", wishes))) == ["bo"]
  expect allowed_for(db => db.wishes.put(key, Private("ann", wishes))).is_empty()
  expect allowed_for(db => db.wishes.remove(key)).is_empty()
  expect broken_by("bo", db => db.wishes.put(("past", "bo"), Private("bo", wishes)))
    == "only you write your wishes, until the evening is over"
}

test "answers come and go with a place at an evening by preference" {
  rule = "answers come and go with a place at an evening by preference"
  expect is_allowed("ivy", db => answer_as(edit db, "ivy", :woman, :expected))
  expect is_allowed("ann", db => db.remove_guest("asking", "ann"))
  expect broken_by("ivy", db => db.guests.insert(("asking", "ivy"), guest_who_is(:expected)))
    == rule
  expect broken_by("ann", db => db.guests.remove(("asking", "ann"))) == rule
  expect broken_by("ann", db => db.genders.put(("now", "ann"), :woman)) == rule
  expect broken_by("ann", db => db.wishes.put(("now", "ann"), Private("ann", Wishes { men: true })))
    == rule
}

test "no gender has more guests than its limit" {
  rule = "no gender has more guests than its limit"
  expect broken_by("ivy", db => answer_as(edit db, "ivy", :man, :expected)) == rule
  expect broken_by("ann", db => db.genders.put(("asking", "ann"), :man)) == rule
  (limits, fits) = each(
    (Limits { women: 1, men: 1, non_binary: 0 }, true),
    (Limits { women: 0 }, false),
    (Limits { men: 0 }, false),
  )
  changed = Evening { host_id: "hal", details: with_limits(limits) }
  expect broken_by("hal", db => db.evenings.put("asking", changed))
    == if fits { none } else { rule }
}

fn set_presence(edit db: State, guest_id: Str, presence: Presence, numbered_name: Text? = none) {
  guest = db.guests.get(("now", guest_id)) else panic("not in the sample")
  db.guests.put(("now", guest_id), Guest { ..guest, presence, numbered_name })
}

test "a guest arrives under a name that's free, and keeps it" {
  expect is_allowed("hal", db => set_presence(edit db, "ann", :here, numbered_name: "Sam 2"))
  expect broken_by("hal", db => set_presence(edit db, "ann", :here, numbered_name: " sam"))
    == "a guest arrives under a name that's free"
  expect broken_by("hal", db => set_presence(edit db, "bo", :left, numbered_name: "Sam 2"))
    == "a guest keeps the name that they arrived under"
}

test "only the host checks guests in and out" {
  guest_id = each("ann", "bo")
  expect allowed_for(db => set_presence(edit db, guest_id, :left)) == ["admin", "hal"]
  expect allowed_for(db => db.remove_guest("now", "ann")) == ["admin", "hal", "ann"]
  expect broken_by("bo", db => db.remove_guest("now", "bo"))
    == "only the host checks guests in and out"
}

test "neither an evening's host nor an admin can join it, though another host can" {
  for user_id in ["admin", "hal"] {
    expect broken_by(user_id, db => db.guests.insert(("now", user_id), guest_who_is(:expected)))
      == "whoever could run an evening can't join it"
  }

  expect is_allowed("ivy", db => db.guests.insert(("now", "ivy"), guest_who_is(:expected)))
}

fn set_places(edit db: State, places: Places) {
  expect db.evenings.update("now", evening => { evening.details.places = places })
}

test "an evening has no more guests than places" {
  overfull = "an evening has no more guests than places"
  expect is_allowed("hal", db => set_places(edit db, 4))
  expect broken_by("hal", db => set_places(edit db, 3)) == overfull
  expect is_allowed("ivy", db => db.guests.insert(("now", "ivy"), guest_who_is(:expected)))
  expect broken_by("ivy", db => db.guests.insert(("full", "ivy"), guest_who_is(:expected)))
    == overfull
}

test "a guest who has had a chat, or has sat out, stays on the list" {
  (guest_id, stays) = (each("bo", "di"), "a guest who has taken part stays on the list")
  expect broken_by("hal", db => db.remove_guest("now", guest_id)) == stays
  expect broken_by("hal", db => db.guests.put(("now", guest_id), guest_who_is(:expected))) == stays
}

fn start_round_two(edit db: State, meeting: Meeting, table_number: Int = 1) {
  db.evenings.put("now", Evening { ..hals_evening(:under_way), round: 2 })
  db.meetings.put(("now", 2, table_number), meeting)
  for guest_id in ["bo", "cy", "di"] {
    if guest_id != meeting.first and guest_id != meeting.second {
      set_sat_out(edit db, guest_id, db.sat_out(guest_id) + [2])
    }
  }
}

fn State.sat_out(self, guest_id: Str) -> List<Int> {
  @guests.get(("now", guest_id))?.sat_out else []
}

fn set_sat_out(edit db: State, guest_id: Str, rounds: List<Int>) {
  expect db.guests.update(("now", guest_id), guest => { guest.sat_out = rounds })
}

test "the host seats guests as a round starts, and never again" {
  meeting = Meeting { first: "bo", second: "di" }
  expect allowed_for(db => start_round_two(edit db, meeting)) == ["admin", "hal"]
  expect allowed_for(db => db.meetings.put(("now", 1, 1), meeting)).is_empty()
  expect allowed_for(db => db.meetings.put(("now", 2, 1), meeting)).is_empty()
  expect allowed_for(db => db.meetings.remove(("now", 1, 1))).is_empty()
}

test "only guests who are checked in are seated" {
  meeting = each(Meeting { first: "ann", second: "bo" }, Meeting { first: "bo", second: "zed" })
  expect allowed_for(db => start_round_two(edit db, meeting)).is_empty()
}

test "a disabled account is never given a table" {
  meeting = each(Meeting { first: "bo", second: "zoe" }, Meeting { first: "zoe", second: "bo" })
  broken = broken_by("hal", db => {
    db.evenings.put("closing", Evening { ..hals_evening(:under_way), round: 2 })
    db.meetings.put(("closing", 2, 1), meeting)
  })

  expect broken == "a disabled account is never given a table"
}

test "only guests who haven't met are seated together" {
  meeting = each(Meeting { first: "bo", second: "cy" }, Meeting { first: "cy", second: "bo" })
  expect broken_by("hal", db => start_round_two(edit db, meeting))
    == "only guests who haven't met are seated together"
}

test "only the host keeps two guests apart, or lifts that" {
  expect allowed_for(db => db.kept_apart.put(("now", "ann", "bo"), ())) == ["admin", "hal"]
  expect allowed_for(db => db.kept_apart.remove(("now", "cy", "di"))) == ["admin", "hal"]
  other_id = each("ann", "zed")
  expect allowed_for(db => db.kept_apart.put(("now", "ann", other_id), ())).is_empty()
}

test "guests who are kept apart aren't seated together" {
  meeting = each(Meeting { first: "cy", second: "di" }, Meeting { first: "di", second: "cy" })
  expect broken_by("hal", db => start_round_two(edit db, meeting))
    == "guests who are kept apart aren't seated together"
}

test "nobody is seated against their wishes" {
  gender: Gender = each(:woman, :man, :non_binary)
  meeting = each(Meeting { first: "bo", second: "cy" }, Meeting { first: "cy", second: "bo" })
  var before = sample_state()
  answer_as(edit before, "cy", gender, :here)
  broken = broken_from(before, "hal", db => {
    db.evenings.put("asking", Evening { ..hals_evening(:under_way), details: by_preference() })
    db.meetings.put(("asking", 1, 1), meeting)
  })

  expect broken == if gender is :man { none } else { "nobody is seated against their wishes" }
}

const bo_with_di = Meeting { first: "bo", second: "di" }

test "rounds start one at a time" {
  (id, round) = each(("now", 0), ("now", 3), ("new", 1))
  expect broken_by("hal", db => db.evenings.put(id, Evening { ..hals_evening(:under_way), round }))
    == "rounds start one at a time"
}

test "a round keeps to the evening's twelve tables" {
  expect is_allowed("hal", db => start_round_two(edit db, bo_with_di, table_number: 12))
  table_number = each(0, 13)
  expect broken_by("hal", db => start_round_two(edit db, bo_with_di, table_number))
    == "a round keeps to the evening's tables"
}

test "only the host gives a listed guest a table, or clears it, until the evening is over" {
  expect allowed_for(db => db.own_tables.put(("now", "ann"), 9)) == ["admin", "hal"]
  expect allowed_for(db => db.own_tables.put(("full", "ann"), 4)) == ["admin", "hal"]
  expect allowed_for(db => db.own_tables.remove(("full", "ann"))) == ["admin", "hal"]
  expect allowed_for(db => db.own_tables.put(("now", "zed"), 9)).is_empty()

  var before = sample_state()
  before.guests.insert(("past", "bo"), guest_who_is(:here))
  expect broken_from(before, "hal", db => db.own_tables.put(("past", "bo"), 9))
    == "only the host gives a guest a table"
}

test "a guest's table goes with their place" {
  expect is_allowed("ann", db => db.remove_guest("full", "ann"))
  expect broken_by("ann", db => db.guests.remove(("full", "ann")))
    == "a guest's table goes with their place"
}

test "no table is two guests' own" {
  expect broken_by("hal", db => db.own_tables.put(("full", "bo"), 9))
    == "no table is two guests' own"
}

fn set_tables(edit db: State, tables: rows.TableCount) {
  expect db.evenings.update("full", evening => { evening.details.tables = tables })
}

test "a guest's own table is one of the evening's" {
  rule = "a guest's own table is one of the evening's"
  expect is_allowed("hal", db => db.own_tables.put(("full", "bo"), 12))
  number = each(0, 13)
  expect broken_by("hal", db => db.own_tables.put(("full", "bo"), number)) == rule
  expect is_allowed("hal", db => set_tables(edit db, 9))
  expect broken_by("hal", db => set_tables(edit db, 8)) == rule
}

test "a guest only leaves their own table for their partner's, if that has a lower number" {
  (dis_table, table_number, is_right): (Int?, Int, Bool) =
    each((none, 9, true), (none, 1, false), (4, 4, true), (4, 9, false), (4, 1, false))
  meeting = each(bo_with_di, Meeting { first: "di", second: "bo" })
  var before = sample_state()
  before.own_tables.insert(("now", "bo"), 9)
  if dis_table is some(number) { before.own_tables.insert(("now", "di"), number) }
  expect broken_from(before, "hal", db => start_round_two(edit db, meeting, table_number))
    == if is_right { none } else { "a guest only leaves their own table for their partner's" }
}

fn broken_by_tally(guest_id: Str, sat_out: List<Int>) -> Text? {
  broken_by("hal", db => {
    start_round_two(edit db, bo_with_di)
    set_sat_out(edit db, guest_id, sat_out)
  })
}

test "a round counts as sat out, once, for just those who are here with no table" {
  expect broken_by_tally("cy", [2]) is none
  expect broken_by_tally("cy", []) == "whoever is here and gets no table has sat out"

  unearned = "nothing else changes a guest's rounds sat out"
  expect broken_by_tally("cy", [2, 2]) == unearned
  expect broken_by_tally("bo", [2]) == unearned   // He has a table.
  expect broken_by_tally("ann", [2]) == unearned  // She hasn't come.
  expect broken_by("hal", db => set_sat_out(edit db, "cy", [2])) == unearned
  expect broken_by("hal", db => db.guests.put(("now", "di"), guest_who_is(:left))) == unearned
}

fn set_raise(edit db: State, raised_by: Int) {
  expect db.guests.update(("now", "di"), guest => { guest.raised_by = raised_by })
}

test "a raise comes as a round starts, and lasts" {
  (raised_by, starts_round) = (each(0, 2), each(false, true))
  broken = broken_by("hal", db => {
    if starts_round { start_round_two(edit db, bo_with_di) }
    set_raise(edit db, raised_by)
  })

  if raised_by == 2 and starts_round {
    expect broken is none
  } else {
    expect broken == "a raise comes as a round starts, and lasts"
  }
}

fn tick(edit db: State, id: Str, author_id: Str, partner_id: Str) {
  db.cards.put((id, author_id, partner_id), Private(author_id, Card { choice: :both }))
}

test "only you fill in your card, for someone you've met" {
  expect allowed_for(db => tick(edit db, "now", "bo", "cy")) == ["bo"]
  expect allowed_for(db => tick(edit db, "now", "bo", "di")).is_empty()
  expect allowed_for(db => db.cards.put(("now", "bo", "cy"), Private("cy", Card {}))).is_empty()
}

test "no card changes after the evening ends" {
  expect allowed_for(db => tick(edit db, "past", "bo", "cy")).is_empty()
}
