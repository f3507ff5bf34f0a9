// Plays drawn evenings on the server, in which guests come late, leave and return, and compares all
// that the host and the guests are told with a model of NOTES.md.
import server/scenarios { TestClient, kill, start }
import ./account { joined, signed_in }
import ./chats { Chat }
import ./door
import ./helpers { Party, entry_for, planned, refusal }
import ./main { play }
import ./matches { Match }
import ./people { id_of }
import ./rounds { Round }
import ./rows { Choice, Contact, Presence, ShownTag }
import ./tickets

// A guest's number is their position here, which is also the order of their accounts.
const names: List<Text> = ["gus", "ann", "flo", "bo", "ed", "cy", "di"]

type FewTables = Int where 1 <= it <= 4
type GuestNumber = Int where 0 <= it < 7
type Interlude = nothing | last_call | restart | disable_or_enable(GuestNumber)

// One try at starting a round. Whoever gets a table then ticks their choice, if they have one.
data Turn { is_away: [Bool; 7], tables: FewTables, choices: [Choice?; 7], then: Interlude }

type Turns = List<Turn> where 4 <= it.size <= 12

// ## The model, which shares no code with the server

data Sitting { round: Int, table_number: Int, partner: Int, choice: Choice? }

data Diary {
  is_here: Bool = false,
  was_here: Bool = false,  // when the latest round started
  standing: Int = 0,
  is_disabled: Bool = false,
  sittings: List<Sitting> = [],
  sat_out: List<Int> = [],
}

data Model { diaries: List<Diary>, rounds: List<Round> = [] }

fn Model.have_met(self, guest: Int, other: Int) -> Bool {
  @diaries[guest].sittings.any(it => it.partner == other)
}

// What a guest's standing would be if a round started now.
fn Model.next_standing(self, guest: Int) -> Int {
  diary = @diaries[guest]
  if diary.was_here or not diary.is_here { return diary.standing }
  stayers = @diaries.filter(it => it.is_here and it.was_here)
  max(diary.standing, stayers.map(it => it.standing).min() else 0)
}

// Those who are here, starting with whoever most deserves a seat.
fn Model.queue(self) -> List<Int> {
  List.filled_by(names.size, i => i).filter(i => @diaries[i].is_here).sorted_by(i => {
    diary = @diaries[i]
    (-@next_standing(i), -(diary.sat_out.max() else 0), diary.sittings.size, i)
  })
}

fn Model.can_pair_off(self, guests: [Int]) -> Bool {
  first = guests.first() else return true
  guests[1..].any(other => {
    not @have_met(first, other) and @can_pair_off(guests[1..].filter(it => it != other))
  })
}

// Tries every group that fits the tables and pairs off. The largest wins, and then the one that has
// the first guest in the queue whom the other lacks.
fn Model.who_should_sit(self, tables: Int) -> List<Int> {
  queue = @queue()
  var groups: List<List<Int>> = [[]]
  for guest in queue { groups += groups.map(group => group + [guest]) }
  best = groups
    .filter(group => group.size <= 2 * tables and @can_pair_off(group))
    .max_by(group => (group.size, queue.map(guest => group.has(guest))))
  (best else panic("the empty group always fits")).sorted()
}

fn Diary.presence(self) -> Presence {
  if @is_here { return :here }
  if @sittings.is_empty() and @sat_out.is_empty() { :expected } else { :left }
}

fn Model.match_for(self, guest: Int, sitting: Sitting) -> Match? {
  mine = try sitting.choice
  theirs = try @diaries[sitting.partner].sittings.first_where(it => it.partner == guest)?.choice
  interest = if mine is :both { theirs } else { mine }
  if interest is :neither or (theirs != interest and theirs is not :both) { return none }
  if @diaries[sitting.partner].is_disabled { return Match { interest, contact: Contact {} } }
  Match { interest, contact: entry_for(names[sitting.partner]).contact }
}

// ## Playing it

data Night { party: Party, guests: List<TestClient>, model: Model }

fn number_of(name: Str) -> Int { names.find_where(it => it == name) else panic("not a guest") }

// A guest only signs up when they first arrive.
fn Night.work_the_door(edit self, is_away: [Bool]) {
  for guest, name in names {
    if @model.diaries[guest].is_here != is_away[guest] { continue }
    if @model.diaries[guest].is_disabled {
      checking_in = Server.door.check_in(@party.id, id_of(signed_in("admin"), name))
      expect refusal(@party.host, checking_in) is not none
      continue
    }

    @model.diaries[guest].is_here = not is_away[guest]
    if is_away[guest] {
      @party.host.send(Server.door.check_out(@party.id, @party.id_of(name)))
    } else if @guests[guest].send(Server.tickets.mine(@party.id)) is none {
      @party.admit(@guests[guest], name)
    } else {
      @party.host.send(Server.door.check_in(@party.id, @party.id_of(name)))
    }
  }
}

fn Night.disable_or_enable(edit self, guest: Int) {
  (admin, is_disabled) = (signed_in("admin"), not @model.diaries[guest].is_disabled)
  admin.send(Server.people.set_disabled(id_of(admin, names[guest]), is_disabled))
  @model.diaries[guest].is_disabled = is_disabled
  @model.diaries[guest].is_here = false
  if not is_disabled { @guests[guest] = signed_in(names[guest]) }
}

fn Night.try_round(edit self, turn: Turn) {
  (here, should_sit) = (@model.queue().sorted(), @model.who_should_sit(turn.tables))
  forecast = @party.overview()
  expect (forecast.here, 2 * forecast.next_tables) == (here.size, should_sit.size)
  if should_sit.is_empty() {
    expect refusal(@party.host, Server.rounds.start(@party.seen()))
      == if here.size < 2 {
        "Check in at least two guests first."
      } else {
        "There are no new pairs to seat."
      }

    return
  }

  round = @party.next_round()
  seated = round.tables.flat_map(it => [number_of(it.first), number_of(it.second)])
  left_out = here.filter(guest => not should_sit.has(guest))
  expect round.number == @model.rounds.size + 1
  expect seated.sorted() == should_sit and round.sitting_out.map(it => number_of(it)) == left_out

  standings = List.filled_by(names.size, guest => @model.next_standing(guest))
  for guest, standing in standings {
    @model.diaries[guest].standing = if left_out.has(guest) { standing + 1 } else { standing }
    @model.diaries[guest].was_here = here.has(guest)
  }

  for guest in left_out { @model.diaries[guest].sat_out.push(round.number) }
  for i, seating in round.tables {
    (first, second) = (number_of(seating.first), number_of(seating.second))
    expect seating.table_number == i + 1 and not @model.have_met(first, second)
    for (guest, partner) in [(first, second), (second, first)] {
      choice = turn.choices[guest]
      if choice is some(ticked) { @guests[guest].send(@party.tick(round.number, ticked)) }
      sitting = Sitting { round: round.number, table_number: i + 1, partner, choice }
      @model.diaries[guest].sittings.push(sitting)
    }
  }

  @model.rounds.push(round)
}

fn Night.check_desk(self) {
  expect @party.overview().rounds == @model.rounds
  for row in @party.host.send(Server.door.guests(@party.id)) {
    diary = @model.diaries[number_of(row.name)]
    expect (row.presence, row.chats, row.sat_out)
      == (diary.presence(), diary.sittings.size, diary.sat_out.size)
  }
}

fn Night.check_phones(self, has_ended: Bool) {
  for guest, diary in @model.diaries {
    if diary.is_disabled { continue }  // They're signed out.
    expect (@guests[guest].send(Server.tickets.mine(@party.id))?.sat_out else []) == diary.sat_out
    expect @guests[guest].send(Server.chats.mine(@party.id)) == diary.sittings.map(sitting => Chat {
      id: @party.chat(sitting.round),
      table_number: sitting.table_number,
      partner: ShownTag { name: names[sitting.partner] },
      choice: sitting.choice,
      note: "",
      matched: if has_ended { @model.match_for(guest, sitting) } else { none },
    })
  }
}

test "an evening agrees with the model, whoever comes and goes" (turns: Turns) with scenarios {
  set_time_limit(5m)
  play(() => {
    model = Model { diaries: names.map(_ => Diary {}) }
    var night = Night { party: planned(), guests: names.map(name => joined(name)), model }
    for turn in turns {
      night.work_the_door(turn.is_away)
      night.party.set_tables(turn.tables)
      night.try_round(turn)
      match turn.then {
        :nothing => {}
        :disable_or_enable(guest) => night.disable_or_enable(guest)
        :last_call => {
          calling = Server.rounds.last_call(night.party.seen())
          expect (refusal(night.party.host, calling) is none) == (night.model.rounds.size > 0)
        }
        :restart => {
          kill()
          start([])
        }
      }

      night.check_desk()
      night.check_phones(has_ended: false)
    }

    if night.model.rounds.is_empty() { return }
    night.party.end()
    night.check_desk()
    night.check_phones(has_ended: true)
    for guest in 0..names.size {
      if night.model.diaries[guest].is_disabled { night.disable_or_enable(guest) }
    }

    night.check_phones(has_ended: true)
  })
}
