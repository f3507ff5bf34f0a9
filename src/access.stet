// Who may see and do what. Queries and mutations get their rows from these functions, and don't
// test the user themselves.
import calls
import ./evening { Evening }
import ./state { State }

// Anyone who is signed in may see an evening's details.
pub fn any_evening(db: State, id: Str) -> Evening {
  db.evenings.get(id) else fail calls.not_found("There's no such evening.")
}
