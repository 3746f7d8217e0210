// These tests break each rule in `State.rules` on purpose. The routes never do, so nothing else
// would notice if a rule were weakened or removed.
import ./samples { run_named, sweep_named }

// Returns whether the rules let `user_id` make this edit, starting from a State in which Ann has
// one run and one sweep.
fn is_allowed(user_id: Str, make_edit: fn(edit State)) -> Bool {
  var before = State {}
  add_run(edit before, "ann", 0)
  add_sweep(edit before, "ann", 0)
  var after = copy before, tx = saved_state.fake_tx(user_id, Moment.epoch())
  make_edit(edit after)
  saved_state.run_rules(before, after, edit tx)
  tx.broken_rule is none
}

fn add_run(edit state: State, owner: Str, number: Int) {
  state.runs.put((owner, "{number}"), Private(owner, run_named("small")))
}

fn add_sweep(edit state: State, owner: Str, number: Int) {
  state.sweeps.put((owner, "{number}"), Private(owner, sweep_named("small")))
}

test "a member can change only their own runs" {
  expect is_allowed("ann", state => state.runs.remove(("ann", "0")))
  expect not is_allowed("bo", state => state.runs.remove(("ann", "0")))
  expect not is_allowed("bo", state => add_run(edit state, "ann", 1))
}

test "a run belongs to the member who made it" {
  expect not is_allowed(
    "bo",
    state => state.runs.insert(("bo", "1"), Private("ann", run_named("a"))),
  )
}

test "a saved run is never edited" {
  expect not is_allowed(
    "ann",
    state => state.runs.put(("ann", "0"), Private("ann", run_named("b"))),
  )
}

test "a member can change only their own sweeps" {
  expect is_allowed("ann", state => state.sweeps.remove(("ann", "0")))
  expect not is_allowed("bo", state => state.sweeps.remove(("ann", "0")))
  expect not is_allowed("bo", state => add_sweep(edit state, "ann", 1))
}

test "a sweep belongs to the member who made it" {
  expect not is_allowed(
    "bo",
    state => state.sweeps.insert(("bo", "1"), Private("ann", sweep_named("a"))),
  )
}

test "a saved sweep is never edited" {
  expect not is_allowed(
    "ann",
    state => state.sweeps.put(("ann", "0"), Private("ann", sweep_named("b"))),
  )
}

test "a member has at most 500 runs" {
  expect is_allowed("bo", state => for i in 0..500 { add_run(edit state, "bo", i) })
  expect not is_allowed("bo", state => for i in 0..501 { add_run(edit state, "bo", i) })
}

test "a sweep counts as one of those runs" {
  expect is_allowed("ann", state => for i in 1..499 { add_run(edit state, "ann", i) })
  expect not is_allowed("ann", state => for i in 1..500 { add_run(edit state, "ann", i) })
  expect is_allowed("ann", state => for i in 1..499 { add_sweep(edit state, "ann", i) })
  expect not is_allowed("ann", state => for i in 1..500 { add_sweep(edit state, "ann", i) })
}

test "a removed member's runs are deleted, and nobody else's are" {
  var state = State {}, tx = saved_state.fake_tx("ann", Moment.epoch())
  for owner in ["ann", "bo"] { add_run(edit state, owner, 0) }
  state.remove_member(edit tx, "ann")
  expect state.runs.size() == 1 and state.runs.has(("bo", "0"))
}

test "a removed member's sweeps are deleted, and nobody else's are" {
  var state = State {}, tx = saved_state.fake_tx("ann", Moment.epoch())
  for owner in ["ann", "bo"] { add_sweep(edit state, owner, 0) }
  state.remove_member(edit tx, "ann")
  expect state.sweeps.size() == 1 and state.sweeps.has(("bo", "0"))
}
