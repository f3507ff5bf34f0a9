// What the scenes share.
import calls { ExportCall }
import time
import server/scenarios { TestClient }
import ./people { invited }
import ./planning
import ./rows { Details }

// An evening that Hal hosts.
pub data Party { id: Text, host: TestClient }

pub fn day(text: Str) -> time.Date { time.Date.parse(text) else panic("not a date") }

// This is on the day that every scene starts.
pub fn spring_mixer() -> Details {
  Details {
    title: "Spring Mixer",
    venue: "The Lantern Room, 12 Quay Street",
    date: day("2027-03-01"),
    starts: time.TimeOfDay.of(19, 30, 0) else never,
  }
}

pub fn planned(details: Details = spring_mixer()) -> Party {
  (host, _) = invited("hal", :host)
  Party { id: host.send(Server.planning.plan(details)), host }
}

// What the server says when it refuses a call, or none if it accepts it.
pub fn refusal<T: Owned>(caller: TestClient, call: ExportCall<T>) -> Text? {
  _ = caller.send(call) catch error { return copy error.message }
  none
}
