// A host plans an evening, changes the plan, or calls it off.
import calls { Edit }
import server/backend { Tx, User }
import ../share/genders { Gender }
import ./access
import ./rows { Details, Evening }
import ./state { State }

export query may_plan(user: User) -> Bool { access.may_plan(user) }

// Returns the new evening's id.
export mutation plan(user: User, edit db: State, edit tx: Tx, details: Details) -> Text {
  access.check_may_plan(user)
  check_date(details, tx.now)
  id = tx.new_id()
  db.evenings.insert(id, Evening { host_id: user.id, details })
  id
}

export query current(user: User, db: State, id: Text) -> Details {
  access.evening_to_run(db, user, id).details
}

export mutation change(
  user: User,
  edit db: State,
  edit tx: Tx,
  id: Text,
  typed: Edit<Details>,
) -> Details {
  evening = access.evening_to_run(db, user, id)
  details = typed.over(evening.details)
  if details.date != evening.details.date { check_date(details, tx.now) }
  signed_up = db.guests.count_under(id)
  if details.places < signed_up {
    fail calls.invalid("{signed_up} guests have already signed up.", field: "places")
  }

  if db.given_tables(id).max() is some(highest) and details.tables < highest {
    fail calls.invalid(
      "Table {highest} is a guest's own. Change or clear that first.",
      field: "tables",
    )
  }

  if details.who_meets != evening.details.who_meets and signed_up > 0 {
    fail calls.invalid("This can't change while anyone is signed up.", field: "who_meets")
  }

  check_limit(db, id, details, :woman, "limits.women")
  check_limit(db, id, details, :man, "limits.men")
  check_limit(db, id, details, :non_binary, "limits.non_binary")
  db.evenings.put(id, Evening { ..evening, details })
  details
}

export mutation cancel(user: User, edit db: State, id: Text) {
  evening = access.evening_to_run(db, user, id)
  if evening.stage is not :upcoming {
    fail calls.invalid(
      "The rounds have begun. End the evening instead, so that guests get their matches."
    )
  }

  db.evenings.put(id, Evening { ..evening, stage: :canceled })
}

fn check_limit(db: State, id: Str, details: Details, gender: Gender, field: Str) {
  signed_up = db.signed_up_as(id, gender)
  if details.limits.on(gender) is some(limit) and limit < signed_up {
    fail calls.invalid("That's fewer than the {signed_up} who have signed up.", field: field)
  }
}

fn check_date(details: Details, now: Moment) {
  if details.has_passed(now) {
    fail calls.invalid("That date has already passed.", field: "date")
  }
}
