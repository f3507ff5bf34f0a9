// What anyone who is signed in may see of the evenings.
import server/backend { Now, User }
import ../share/genders { Gender }
import ../share/stages { Stage }
import ./access
import ./account
import ./rows { Details, Evening, Limits }
import ./state { State }

pub data Listing {
  key id: Text,
  details: Details,
  stage: Stage,
  round: Int,
  round_ends: Moment?,
  host_name: Text,
  may_host: Bool,
  has_passed: Bool,
  is_attending: Bool,
  places_left: Int,
  full_genders: List<Gender>,
  sign_up_refusal: Text?,
}

// The user's own evenings and any that are still to come, earliest first.
export query list(user: User, db: State, now: Now) -> List<Listing> {
  db.evenings.all()
    .map(row => describe(db, user, now, row.key(), row.value()))
    .filter(it => it.may_host or it.is_attending or not (it.stage.is_over() or it.has_passed))
    .sorted_by(it => (it.details.date, it.details.starts))
}

export query one(user: User, db: State, now: Now, id: Text) -> Listing {
  describe(db, user, now, id, access.any_evening(db, id))
}

fn describe(db: State, user: User, now: Moment, id: Str, evening: Evening) -> Listing {
  Listing {
    id,
    // A limit that's been reached is a count, which in a small room gives away a guest's gender.
    details: Details { ..evening.details, limits: Limits {} },
    stage: evening.stage,
    round: evening.round,
    round_ends: evening.round_ends,
    host_name: account.name_of(db, evening.host_id),
    may_host: access.may_host(db, user, id, evening),
    has_passed: evening.details.has_passed(now),
    is_attending: access.own_place(db, user, id) is not none,
    places_left: evening.details.places - db.guests.count_under(id),
    full_genders: Gender.all.filter(gender => {
      evening.details.who_meets is :by_preference and db.is_full_for(id, evening.details, gender)
    }),
    sign_up_refusal: access.sign_up_refusal(db, user, id, evening, now),
  }
}
