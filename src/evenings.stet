// What anyone who is signed in may see of the evenings.
import server/backend { User }
import ./account
import ./evening { Details, Stage }
import ./state { State }

pub data Listing { key id: Text, details: Details, stage: Stage, host_name: Text }

export query list(_user: User, db: State) -> List<Listing> {
  db.evenings.all().map(row => {
    saved = row.value()
    Listing {
      id: row.key(),
      details: saved.details,
      stage: saved.stage,
      host_name: account.name_of(db, saved.host_id),
    }
  })
}
