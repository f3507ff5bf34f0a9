// Seats go by standing, so a latecomer who began at nothing could wait all evening. As a round
// starts, each is raised to the lowest standing among their peers, if that's higher than their own.
//
// Of those who are checked in, a latecomer missed the previous round, and a stayer didn't. A
// latecomer's peers are the first of these groups that has a stayer: those with the same gender and
// wishes, those with the same gender and a wish in common, and everyone.
import ./partners
import ./rows { Guest }
import ./state { State }

// `previous` is the number of the round before the one that's starting.
pub fn raise_latecomers(edit db: State, id: Str, previous: Int, present: [Text]) {
  claim has_raised(old db, db, id, present, who_stayed(old db, id, previous, present))

  stayers = who_stayed(db, id, previous, present)
  levels = present.map(guest_id => level_for(db, id, guest_id, stayers))
  for at, guest_id in present {
    invariant has_raised(old db, db, id, present[..at], stayers)

    level = levels[at] else continue
    guest = db.listed_guest(id, guest_id)
    if guest.standing() >= level { continue }
    db.guests.put((id, guest_id), Guest { ..guest, raised_by: level - guest.sat_out.size })
  }
}

// Everyone who is checked in as a round starts either gets a table or sits it out.
fn who_stayed(db: State, id: Str, previous: Int, present: [Text]) -> List<Text> {
  claim every guest_id: Text {
    result.has(guest_id) == (present.has(guest_id) and took_part(db, id, guest_id, previous))
  }

  present.filter(guest_id => {
    db.has_seat(id, guest_id, previous) or db.listed_guest(id, guest_id).sat_out.has(previous)
  })
}

// Where men outnumber women, the women never sit out, so the room's lowest is no help to a man.
fn level_for(db: State, id: Str, guest_id: Str, stayers: [Text]) -> Int? {
  claim (result is none) == (stayers.has(guest_id) or stayers.is_empty())
  claim if result is some(level) { is_level(db, id, guest_id, stayers, level) }

  if stayers.has(guest_id) { return none }
  var peers = stayers.filter(it => partners.are_alike(db, id, guest_id, it))
  if peers.is_empty() {
    peers = stayers.filter(it => partners.are_partly_alike(db, id, guest_id, it))
  }

  if peers.is_empty() { peers = stayers }
  lowest = try peers.min_by(it => db.listed_guest(id, it).standing())
  db.listed_guest(id, lowest).standing()
}

// ## What those claims mean

// Those of `present` who were below their level are now at it, and nothing else has changed.
spec fn has_raised(before: State, after: State, id: Str, present: [Text], stayers: [Text]) -> Bool {
  every key: (Text, Text) {
    if key.0 == id
        and present.has(key.1)
        and before.guests.row(key) is some(was)
        and level_for(before, id, key.1, stayers) is some(lowest)
        and was.sat_out.size + was.raised_by < lowest {
      after.guests.row(key) is some(now)
        and now.sat_out.size + now.raised_by == lowest
        and identical(now, Guest { ..was, raised_by: now.raised_by })
    } else {
      identical(after.guests.row(key), before.guests.row(key))
    }
  }
}

spec fn took_part(db: State, id: Str, guest_id: Str, round: Int) -> Bool {
  db.is_seated(id, guest_id, round) or db.guests.row((id, guest_id))?.sat_out.has(round) == true
}

// `level` is the lowest standing among this guest's peers.
spec fn is_level(db: State, id: Str, guest_id: Str, stayers: [Text], level: Int) -> Bool {
  any it in stayers {
    is_peer(db, id, guest_id, stayers, it) and db.standing_of(id, it) == level
  }
    and every it in stayers {
      if is_peer(db, id, guest_id, stayers, it) { db.standing_of(id, it) >= level }
    }
}

spec fn is_peer(db: State, id: Str, guest_id: Str, stayers: [Text], other_id: Str) -> Bool {
  if any it in stayers { db.answered_alike(id, guest_id, it) } {
    db.answered_alike(id, guest_id, other_id)
  } else if any it in stayers { db.answered_partly_alike(id, guest_id, it) } {
    db.answered_partly_alike(id, guest_id, other_id)
  } else {
    true
  }
}

// Nobody who stayed is raised, and nobody is lowered.
//
// Nothing has to call this, since it's proved for all arguments. Its `require` is just what
// `raise_latecomers` claims, and `rounds.start` claims to call that before it chooses any seats. So
// this holds of the raises in every round. As a claim of `raise_latecomers` itself, it would swamp
// the proofs of the store's rules.
pub proof fn raises_do_no_harm(
  before: State,
  after: State,
  id: Str,
  previous: Int,
  present: [Text],
) {
  require has_raised(before, after, id, present, who_stayed(before, id, previous, present))
  claim every guest_id: Text {
    (was, now) = (before.standing_of(id, guest_id), after.standing_of(id, guest_id))
    if took_part(before, id, guest_id, previous) { now == was } else { now >= was }
  }
}
