// These tests break each rule in `State.rules` on purpose. The routes never do, so nothing else
// would notice if a rule were weakened or removed.
import ./helpers { run_of }

fn sample_quarantine() -> Quarantine {
  Quarantine { reason: "slow", by: "mia", since: Moment.epoch() }
}

fn sample_run(is_set_aside: Bool) -> Run {
  Run {
    branch: "main",
    commit: "c1",
    position: 1,
    environment: "linux",
    received_at: Moment.epoch(),
    is_set_aside,
    tests_run: 1,
    tests_failed: 1,
  }
}

// Returns whether the rules allow this edit, starting from a State that has the run "a".
fn is_allowed(make_edit: fn(edit State), role: Int = 1) -> Bool {
  var before = State {}
  before.reports.insert("a", run_of("main", 1, "F", id: "a"))
  before.runs.insert("a", sample_run(is_set_aside: false))
  before.commits.insert(("main", 0, 1), "c1")
  before.bases.insert(("pr", 0), Base { branch: "main", position: 1 })
  before.quarantine.insert("login", sample_quarantine())
  var after = copy before, tx = saved_state.fake_tx("ci", Moment.epoch(), role)
  make_edit(edit after)
  saved_state.run_rules(before, after, edit tx)
  tx.broken_rule is none
}

test "a run is never changed or removed" {
  expect is_allowed(state => state.reports.insert("b", run_of("main", 1, "P", id: "b")))
  expect not is_allowed(state => state.reports.put("a", run_of("main", 1, "P", id: "a")))
  expect not is_allowed(state => state.reports.remove("a"))
}

test "a run keeps its set-aside mark, and its place in the list of runs" {
  expect is_allowed(state => state.runs.insert("b", sample_run(is_set_aside: true)))
  expect not is_allowed(state => state.runs.put("a", sample_run(is_set_aside: true)))
  expect not is_allowed(state => state.runs.remove("a"))
}

test "a position keeps its commit" {
  expect is_allowed(state => state.commits.insert(("main", 0, 2), "c2"))
  expect not is_allowed(state => state.commits.put(("main", 0, 1), "c2"))
  expect not is_allowed(state => state.commits.remove(("main", 0, 1)))
}

test "a revision keeps its base" {
  other = Base { branch: "main", position: 0 }
  expect is_allowed(state => state.bases.insert(("pr", 1), other))
  expect not is_allowed(state => state.bases.put(("pr", 0), other))
  expect not is_allowed(state => state.bases.remove(("pr", 0)))
}

test "only a maintainer changes the quarantine" {
  role = each(0, 1, 2)
  expect is_allowed(state => state.quarantine.put("search", sample_quarantine()), role)
    == (role == 2)
  expect is_allowed(state => state.quarantine.remove("login"), role) == (role == 2)
}
