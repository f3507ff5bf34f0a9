// These tests break each rule in `State.rules` on purpose. The mutations never do, so nothing else
// would notice if a rule were weakened or removed. The same works for a rule that you add.
import time
import ./evening { Details, Stage }

fn sample_evening(stage: Stage) -> Evening {
  details = Details {
    title: "Spring Mixer",
    venue: "The Lantern",
    date: time.date(Moment.epoch()),
    starts: time.TimeOfDay.from_ms_since_midnight(0),
  }

  Evening { host_id: "hal", details, stage }
}

// Returns whether the rules let `user_id` make this edit.
fn is_allowed(user_id: Str, role: Int = 0, make_edit: fn(edit State)) -> Bool {
  var before = State {}
  before.evenings.insert("past", sample_evening(:ended))
  var after = copy before, tx = saved_state.fake_tx(user_id, Moment.epoch(), role)
  make_edit(edit after)
  saved_state.run_rules(before, after, edit tx)
  tx.broken_rule is none  // It's an Error, whose text() is the rule's message, or else its name.
}

test "only staff can set someone else's name" {
  expect is_allowed("ann", current => current.names.put("ann", "Ann"))
  expect not is_allowed("bo", current => current.names.put("ann", "Ann"))
  expect is_allowed("bo", Role.staff.rank(), current => current.names.put("ann", "Ann"))
}

test "an evening that's over never changes" {
  expect not is_allowed("hal", db => db.evenings.put("past", sample_evening(:under_way)))
  expect not is_allowed("hal", db => db.evenings.remove("past"))
}
