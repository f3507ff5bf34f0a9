// The host gives a guest a table of their own, so that their partners come to them.
import calls { Edit }
import server/backend { User }
import ./access
import ./state { State }

// None clears it. The evening's plan says which numbers there are, so no type can.
export mutation change(
  user: User,
  edit db: State,
  id: Text,
  guest_id: Text,
  typed: Edit<Int?>,
) -> Int? {
  claim if succeeds {
    access.is_in_charge(old db, user, id)
      and db.own_tables.row((id, guest_id)) == result
      and db.own_tables.differs_only_at(old db.own_tables, (id, guest_id))
  }

  _ = access.guest_at_door(db, user, id, guest_id)
  number = typed.over(db.own_tables.get((id, guest_id))) else {
    db.own_tables.remove((id, guest_id))
    return none
  }

  tables = access.any_evening(db, id).details.tables
  if not 1 <= number <= tables { fail calls.invalid("Choose a table from 1 to {tables}.") }
  owner = db.own_tables.keys_in(:under(id))
    .first_where(key => { key.1 != guest_id and db.own_tables.get(key) == number })
  if owner is some((_, owner_id)) {
    fail calls.invalid("Table {number} is already {db.tag_of(id, owner_id).name}'s.")
  }

  db.own_tables.put((id, guest_id), number)
  number
}
