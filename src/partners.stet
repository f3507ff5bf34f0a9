// Who may share a table. Apart from the store's rules, this is the only code that can read another
// guest's wishes, and it doesn't give them out.
import server/private_rows
import ../share/genders { Gender, Wishes }
import ./pairing { Pair }
import ./state { State }

// At an evening for everyone, each guest has neither.
data Answers { gender: Gender?, wishes: Wishes? }

fn answers_of(db: State, id: Str, guest_id: Str) -> Answers {
  gender = db.genders.get((id, guest_id))
  stored = db.wishes.get((id, guest_id)) else return Answers { gender, wishes: none }
  Answers { gender, wishes: stored.read(private_rows.read_as(stored.owner)) }
}

fn Answers.would_meet(self, other: Answers) -> Bool {
  wishes = @wishes else return true
  other.gender is some(gender) and wishes.has(gender)
}

fn Answers.suit(self, other: Answers) -> Bool { @would_meet(other) and other.would_meet(self) }

fn are_free_to_meet(db: State, id: Str, guest_id: Str, other_id: Str) -> Bool {
  not db.have_met(id, guest_id, other_id) and not db.are_kept_apart(id, guest_id, other_id)
}

// Each two of `present` who may share a table, by their positions.
pub fn new_pairs(db: State, id: Str, present: [Text]) -> List<Pair> {
  claim every (a, b) in result {
    0 <= a < b < present.size and db.may_share(id, present[a], present[b])
  }

  claim every a in 0..present.size {
    every b in a + 1..present.size {
      if db.may_share(id, present[a], present[b]) { result.has((a, b)) }
    }
  }

  answers = present.map(guest_id => answers_of(db, id, guest_id))
  var pairs = List<Pair>()
  for a in 0..present.size {
    for b in a + 1..present.size {
      if answers[a].suit(answers[b]) and are_free_to_meet(db, id, present[a], present[b]) {
        pairs.push((a, b))
      }
    }
  }

  pairs
}

// Whether they may share a table with anyone who is checked in.
pub fn has_someone_new(db: State, id: Str, guest_id: Str) -> Bool {
  claim result == any other_id: Text {
    other_id != guest_id
      and db.guests.row((id, other_id))?.presence == :here
      and db.may_share(id, guest_id, other_id)
  }

  answers = answers_of(db, id, guest_id)
  db.guests.keys_in(:under(id)).any(((_, other_id)) => {
    other_id != guest_id
      and answers.suit(answers_of(db, id, other_id))
      and are_free_to_meet(db, id, guest_id, other_id)
      and db.guests.get((id, other_id))?.presence == :here
  })
}

// Whether they have the same gender and wishes, as any two do at an evening for everyone.
pub fn are_alike(db: State, id: Str, guest_id: Str, other_id: Str) -> Bool {
  claim result == db.answered_alike(id, guest_id, other_id)

  answers_of(db, id, guest_id) == answers_of(db, id, other_id)
}

// Whether they have the same gender, and at least one wish in common.
pub fn are_partly_alike(db: State, id: Str, guest_id: Str, other_id: Str) -> Bool {
  claim result == db.answered_partly_alike(id, guest_id, other_id)

  (one, other) = (answers_of(db, id, guest_id), answers_of(db, id, other_id))
  (some(mine), some(theirs)) = (one.wishes, other.wishes) else return false
  one.gender == other.gender and Gender.all.any(gender => mine.has(gender) and theirs.has(gender))
}
