// Plays drawn evenings on the server, in which guests come late, leave and return, and compares all
// that the host and the guests are told with a model of NOTES.md.
import server/scenarios { TestClient, kill, start }
import ../share/genders { Gender }
import ./account { joined, signed_in }
import ./chats { Chat }
import ./door
import ./helpers { Party, by_preference, entry_as, entry_for, planned, refusal, spring_mixer }
import ./main { play }
import ./matches { Match }
import ./people { account_id }
import ./planning
import ./rounds { Round }
import ./rows { Choice, Contact, Details, Presence, ShownTag }
import ./tickets

// A guest's number is their position here, which is also the order of their accounts.
const names: List<Text> = ["gus", "ann", "flo", "bo", "ed", "cy", "di"]

type FewTables = Int where 1 <= it <= 4
type GuestNumber = Int where 0 <= it < 7
type Interlude = nothing | last_call | restart | disable_or_enable(GuestNumber)
type Change = nothing | keep_apart_or_lift(GuestNumber, GuestNumber) | wish_for(GuestNumber, Wants)

table Wants      | genders: [Gender] {
  women          | [:woman]
  men            | [:man]
  non_binary     | [:non_binary]
  not_women      | [:man, :non_binary]
  not_men        | [:woman, :non_binary]
  not_non_binary | [:woman, :man]
  anyone         | [:woman, :man, :non_binary]
}

data Profile { gender: Gender, wants: Wants }

// Each guest has one of three profiles, so that a latecomer often has peers.
data Crowd { profiles: [Profile; 3], picks: [OneOfThree; 7] }

type OneOfThree = Int where 0 <= it < 3

type OwnTables = List<(GuestNumber, FewTables?)> where it.size <= 3

// One try at starting a round. Whoever gets a table then ticks their choice, if they have one.
data Turn {
  is_away: [Bool; 7],
  tables: FewTables,
  own_tables: OwnTables,  // to give, change or clear
  choices: [Choice?; 7],
  then: Interlude,
  change: Change,
}

type Turns = List<Turn> where 4 <= it.size <= 12

// ## The model, which shares no code with the server

data Sitting { round: Int, table_number: Int, partner: Int, choice: Choice? }

data Diary {
  profile: Profile?,  // none at an evening for everyone
  is_here: Bool = false,
  was_here: Bool = false,  // when the latest round started
  standing: Int = 0,
  is_disabled: Bool = false,
  sittings: List<Sitting> = [],
  sat_out: List<Int> = [],
  own_table: Int? = none,
}

data Model {
  diaries: List<Diary>,
  tables: Int = 12,
  rounds: List<Round> = [],
  apart: Set<(Int, Int)> = Set(),
}

fn Model.have_met(self, guest: Int, other: Int) -> Bool {
  @diaries[guest].sittings.any(it => it.partner == other)
}

fn Model.wants(self, guest: Int, other: Int) -> Bool {
  mine = @diaries[guest].profile else return true
  @diaries[other].profile is some(theirs) and mine.wants.genders.has(theirs.gender)
}

fn Model.may_share(self, guest: Int, other: Int) -> Bool {
  guest != other
    and not @have_met(guest, other)
    and not @apart.has((min(guest, other), max(guest, other)))
    and @wants(guest, other)
    and @wants(other, guest)
}

fn Model.has_nobody_new(self, guest: Int) -> Bool {
  @diaries[guest].is_here
    and @diaries[guest].sat_out.has(@rounds.size)
    and not @queue().any(other => @may_share(guest, other))
}

// What a guest's standing would be if a round started now.
fn Model.next_standing(self, guest: Int) -> Int {
  diary = @diaries[guest]
  if diary.was_here or not diary.is_here { return diary.standing }
  stayers = @diaries.filter(it => it.is_here and it.was_here)
  closest = stayers.min_by(it => (diary.distance_to(it), it.standing))
  max(diary.standing, closest?.standing else 0)
}

// Which of the three groups for a raise `other` is in.
fn Diary.distance_to(self, other: Diary) -> Int {
  (some(mine), some(theirs)) = (@profile, other.profile) else return 1
  if mine == theirs { return 1 }
  shares_a_wish = mine.wants.genders.any(it => theirs.wants.genders.has(it))
  if mine.gender == theirs.gender and shares_a_wish { 2 } else { 3 }
}

// Those who are here, starting with whoever most deserves a seat.
fn Model.queue(self) -> List<Int> {
  List.filled_by(names.size, i => i).filter(i => @diaries[i].is_here).sorted_by(i => {
    diary = @diaries[i]
    (-@next_standing(i), -(diary.sat_out.max() else 0), diary.sittings.size, i)
  })
}

fn Model.can_pair_off(self, guests: [Int]) -> Bool {
  first = guests.first() else return true
  guests[1..].any(other => {
    @may_share(first, other) and @can_pair_off(guests[1..].filter(it => it != other))
  })
}

// Tries every group that fits the tables and pairs off. The largest wins, and then the one that has
// the first guest in the queue whom the other lacks.
fn Model.who_should_sit(self, tables: Int) -> List<Int> {
  queue = @queue()
  var groups: List<List<Int>> = [[]]
  for guest in queue { groups += groups.map(group => group + [guest]) }
  best = groups
    .filter(group => group.size <= 2 * tables and @can_pair_off(group))
    .max_by(group => (group.size, queue.map(guest => group.has(guest))))
  (best else panic("the empty group always fits")).sorted()
}

fn Model.owner_of(self, number: Int) -> Int? { @diaries.find_where(it => it.own_table == number) }

// A pair sits at the lowest table that either owns. The rest take what's left, from the lowest up,
// with the tables that are someone's own last.
fn Model.check_table_numbers(self, round: Round) {
  var left = List.filled_by(@tables, i => i + 1), others = List<Int>()
  for seating in round.tables {
    owned = [seating.first, seating.second].filter_map(name => @diaries[number_of(name)].own_table)
    if owned.min() is some(lowest) {
      expect seating.table_number == lowest
      left.retain(number => number != lowest)
    } else {
      others.push(seating.table_number)
    }
  }

  left.sort_by(number => (@owner_of(number) is not none, number))
  expect others == left[..others.size].sorted()
}

// For each way to pair off these guests, the own tables whose guests would have to leave them.
fn Model.ways_to_move(self, guests: [Int]) -> List<List<Int>> {
  first = guests.first() else return [[]]
  guests.filter(other => @may_share(first, other)).flat_map(other => {
    owned = [first, other].filter_map(guest => @diaries[guest].own_table).sorted()
    left_behind = owned.filter(number => number != owned[0])
    @ways_to_move(guests[1..].filter(it => it != other)).map(rest => rest + left_behind)
  })
}

// Nobody moves who could be spared, starting with the lowest-numbered table.
fn Model.check_moves(self, round: Round, seated: [Int]) {
  moved = round.tables.flat_map(seating => {
    [seating.first, seating.second]
      .filter_map(name => @diaries[number_of(name)].own_table)
      .filter(number => number != seating.table_number)
  })

  best = @ways_to_move(seated).min_by(it => List.filled_by(@tables, i => it.has(i + 1)))
  expect best?.sorted() == moved.sorted()
}

fn Diary.presence(self) -> Presence {
  if @is_here { return :here }
  if @sittings.is_empty() and @sat_out.is_empty() { :expected } else { :left }
}

fn Model.match_for(self, guest: Int, sitting: Sitting) -> Match? {
  mine = try sitting.choice
  theirs = try @diaries[sitting.partner].sittings.first_where(it => it.partner == guest)?.choice
  interest = if mine is :both { theirs } else { mine }
  if interest is :neither or (theirs != interest and theirs is not :both) { return none }
  if @diaries[sitting.partner].is_disabled { return Match { interest, contact: Contact {} } }
  Match { interest, contact: entry_for(names[sitting.partner]).contact }
}

// ## Playing it

data Night { party: Party, guests: List<TestClient>, model: Model }

fn number_of(name: Str) -> Int { names.find_where(it => it == name) else panic("not a guest") }

// A guest only signs up when they first arrive.
fn Night.work_the_door(edit self, is_away: [Bool]) {
  for guest, name in names {
    if @model.diaries[guest].is_here != is_away[guest] { continue }
    if @model.diaries[guest].is_disabled {
      checking_in = Server.door.check_in(@party.id, account_id(signed_in("admin"), name))
      expect refusal(@party.host, checking_in) is not none
      continue
    }

    @model.diaries[guest].is_here = not is_away[guest]
    if is_away[guest] {
      @party.check_out(name)
    } else if @guests[guest].send(Server.tickets.mine(@party.id)) is none {
      profile = @model.diaries[guest].profile
      entry = profile.map(it => entry_as(name, it.gender, it.wants.genders)) else entry_for(name)
      @guests[guest].send(Server.tickets.sign_up(@party.id, entry))
    }

    if not is_away[guest] { @party.check_in(name) }
  }
}

fn Night.is_listed(self, guest: Int) -> Bool {
  @party.host.send(Server.door.guests(@party.id)).any(row => row.name == names[guest])
}

fn Night.keep_apart_or_lift(edit self, guest: Int, other: Int) {
  if guest == other or not @is_listed(guest) or not @is_listed(other) { return }
  pair = (min(guest, other), max(guest, other))
  if @model.apart.has(pair) {
    @party.host.send(@party.lift(names[guest], names[other]))
    _ = @model.apart.swap_remove(pair)
  } else {
    @party.host.send(@party.keep_apart(names[guest], names[other]))
    @model.apart.add(pair)
  }
}

fn Night.wish_for(edit self, guest: Int, wants: Wants) {
  profile = @model.diaries[guest].profile else return
  if @model.diaries[guest].is_disabled or not @is_listed(guest) { return }
  _ = @guests[guest].send(@party.change_wishes(profile.wants.genders, wants.genders))
  @model.diaries[guest].profile = Profile { ..profile, wants }
}

fn Night.set_tables(edit self, tables: FewTables) {
  plan = @party.host.send(Server.planning.current(@party.id))
  fits = @model.diaries.all(it => (it.own_table else 0) <= tables)
  expect (refusal(@party.host, @party.change_plan(Details { ..plan, tables })) is none) == fits
  if fits { @model.tables = tables }
}

fn Night.change_table(edit self, guest: Int, wanted: Int?) {
  if not @is_listed(guest) { return }
  is_allowed = match wanted {
    some(number) => number <= @model.tables and (@model.owner_of(number) else guest) == guest
    none => true
  }

  expect (refusal(@party.host, @party.change_table(names[guest], wanted)) is none) == is_allowed
  if is_allowed { @model.diaries[guest].own_table = wanted }
}

fn Night.disable_or_enable(edit self, guest: Int) {
  (admin, is_disabled) = (signed_in("admin"), not @model.diaries[guest].is_disabled)
  admin.send(Server.people.set_disabled(account_id(admin, names[guest]), is_disabled))
  @model.diaries[guest].is_disabled = is_disabled
  @model.diaries[guest].is_here = false
  if not is_disabled { @guests[guest] = signed_in(names[guest]) }
}

fn Night.try_round(edit self, turn: Turn) {
  (here, should_sit) = (@model.queue().sorted(), @model.who_should_sit(@model.tables))
  forecast = @party.overview()
  expect (forecast.here, 2 * forecast.next_tables) == (here.size, should_sit.size)
  if should_sit.is_empty() {
    expect refusal(@party.host, Server.rounds.start(@party.seen()))
      == if here.size < 2 {
        "Check in at least two guests first."
      } else {
        "There are no new pairs to seat."
      }

    return
  }

  round = @party.next_round()
  seated = round.tables.flat_map(it => [number_of(it.first), number_of(it.second)])
  left_out = here.filter(guest => not should_sit.has(guest))
  expect round.number == @model.rounds.size + 1
  expect seated.sorted() == should_sit and round.sitting_out.map(it => number_of(it)) == left_out

  standings = List.filled_by(names.size, guest => @model.next_standing(guest))
  for guest, standing in standings {
    @model.diaries[guest].standing = if left_out.has(guest) { standing + 1 } else { standing }
    @model.diaries[guest].was_here = here.has(guest)
  }

  for guest in left_out { @model.diaries[guest].sat_out.push(round.number) }
  @model.check_table_numbers(round)
  @model.check_moves(round, seated)
  for seating in round.tables {
    (first, second) = (number_of(seating.first), number_of(seating.second))
    expect @model.may_share(first, second)
    for (guest, partner) in [(first, second), (second, first)] {
      choice = turn.choices[guest]
      if choice is some(ticked) { @guests[guest].send(@party.tick(round.number, ticked)) }
      sitting = Sitting { round: round.number, table_number: seating.table_number, partner, choice }
      @model.diaries[guest].sittings.push(sitting)
    }
  }

  @model.rounds.push(round)
}

fn Night.check_desk(self) {
  expect @party.overview().rounds == @model.rounds
  for row in @party.host.send(Server.door.guests(@party.id)) {
    diary = @model.diaries[number_of(row.name)]
    expect (row.presence, row.chats, row.sat_out)
      == (diary.presence(), diary.sittings.size, diary.sat_out.size)
    expect row.gender == diary.profile?.gender and row.own_table == diary.own_table
  }
}

fn Night.check_phones(self, has_ended: Bool) {
  for guest, diary in @model.diaries {
    if diary.is_disabled { continue }  // They're signed out.
    ticket = @guests[guest].send(Server.tickets.mine(@party.id))
    expect (ticket?.sat_out else []) == diary.sat_out and ticket?.own_table == diary.own_table
    expect (ticket?.has_nobody_new else false) == (not has_ended and @model.has_nobody_new(guest))
    expect @guests[guest].send(Server.chats.mine(@party.id)) == diary.sittings.map(sitting => Chat {
      id: @party.chat(sitting.round),
      table_number: sitting.table_number,
      partner: ShownTag { name: names[sitting.partner] },
      choice: sitting.choice,
      note: "",
      matched: if has_ended { @model.match_for(guest, sitting) } else { none },
    })
  }
}

fn play_night(crowd: Crowd?, turns: [Turn]) {
  party = planned(if crowd is none { spring_mixer() } else { by_preference() })
  diaries = List.filled_by(names.size, guest => Diary {
    profile: crowd.map(it => it.profiles[it.picks[guest]]),
  })

  var night = Night { party, guests: names.map(name => joined(name)), model: Model { diaries } }
  for turn in turns {
    night.work_the_door(turn.is_away)
    night.set_tables(turn.tables)
    for (guest, number) in turn.own_tables { night.change_table(guest, number.map(it => Int(it))) }
    night.try_round(turn)
    match turn.then {
      :nothing => {}
      :disable_or_enable(guest) => night.disable_or_enable(guest)
      :last_call => {
        calling = Server.rounds.last_call(night.party.seen())
        expect (refusal(night.party.host, calling) is none) == (night.model.rounds.size > 0)
      }
      :restart => {
        kill()
        start([])
      }
    }

    match turn.change {
      :nothing => {}
      :keep_apart_or_lift(guest, other) => night.keep_apart_or_lift(guest, other)
      :wish_for(guest, wants) => night.wish_for(guest, wants)
    }

    night.check_desk()
    night.check_phones(has_ended: false)
  }

  if night.model.rounds.is_empty() { return }
  night.party.end()
  night.check_desk()
  night.check_phones(has_ended: true)
  for guest in 0..names.size {
    if night.model.diaries[guest].is_disabled { night.disable_or_enable(guest) }
  }

  night.check_phones(has_ended: true)
}

test "an evening agrees with the model, whoever comes and goes" (turns: Turns) with scenarios {
  set_time_limit(5m)
  play(() => play_night(none, turns))
}

test "so does one by preference, whoever wants whom" (crowd: Crowd, turns: Turns) with scenarios {
  set_time_limit(5m)
  play(() => play_night(crowd, turns))
}
