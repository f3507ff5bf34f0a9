// Who may see and do what. Queries and mutations get their rows from these functions, and don't
// test the user themselves.
import calls
import server/backend { User }
import ./rows { Evening }
import ./roles { Role }
import ./state { State }

// ## Evenings

// Anyone who is signed in may see an evening's details.
pub fn any_evening(db: State, id: Str) -> Evening {
  db.evenings.get(id) else fail calls.not_found("There's no such evening.")
}

pub fn may_plan(user: User) -> Bool { user.role >= Role.host.rank() }

pub fn check_may_plan(user: User) {
  if not may_plan(user) { fail calls.forbidden("Only a host can plan an evening.") }
}

// An admin can stand in, since guests would never get their matches if a host went missing.
pub fn may_host(user: User, evening: Evening) -> Bool {
  (evening.host_id == user.id and may_plan(user)) or user.role >= Role.admin.rank()
}

pub fn hosted_evening(db: State, user: User, id: Str) -> Evening {
  evening = any_evening(db, id)
  if not may_host(user, evening) { fail calls.forbidden("That's only for this evening's host.") }
  evening
}

pub fn evening_to_run(db: State, user: User, id: Str) -> Evening {
  evening = hosted_evening(db, user, id)
  evening.check_not_over()
  evening
}
