import ./rows { Guest, NameTag }

test "the queue goes by standing, then by the latest round sat out, and then by fewest chats" {
  var db = State {}
  history: List<List<Int>> = [[], [], [1], [3], [1, 2]]
  present: List<Text> = ["ann", "bo", "cy", "di", "ed"]
  for i, sat_out in history {
    db.guests.insert(("e", present[i]), Guest { tag: NameTag { name: "Sam" }, sat_out })
  }

  db.meetings.insert(("e", 4, 1), Meeting { first: "ann", second: "ed" })
  expect room_of(db, "e", present, 1).queue == [4, 3, 2, 1, 0]
  expect db.guests.update(("e", "bo"), guest => { guest.raised_by = 2 })
  expect room_of(db, "e", present, 1).queue == [4, 1, 3, 2, 0]
}
