// The pairing never proposes a bad seating, so these tests give one straight to a store.
import system
import server/rules
import server/saved_state

with Fs, Disk, FileInfo, FileControl = system.FakeDisk.new()

type Floor {
  meetings: store.Table<MeetingKey, Meeting, store.InMemory, MeetingIndexes> = store.Table(),
}

Floor is store.Tables

Floor is saved_state.Stored {
  fn rules(_before: Floor, _after: Floor, edit _tx: saved_state.Tx) {}
}

const floor = saved_state.Database<Floor>.new()

fn is_saved(key: MeetingKey, first: Str, second: Str) -> Bool {
  floor.change(rules.no_caller(), (db, _) => db.meetings.insert(key, Meeting {
    first,
    second,
  })) catch error {
    expect error.server_kind() == :duplicate_key
    return false
  }

  true
}

test "the store refuses a second table in a round, or a second meeting in an evening" {
  with saved_state.Store = floor.open() {
    expect is_saved(("march", 1, 1), "ann", "bo")
    (one, other) = each(("ann", "bo"), ("bo", "ann"))
    expect not is_saved(("march", 1, 2), one, "cy") and not is_saved(("march", 1, 2), "cy", one)
    expect not is_saved(("march", 2, 1), one, other)
    expect is_saved(("march", 2, 1), one, "cy") and is_saved(("april", 1, 1), one, other)
  }
}
