// Adding a run to the stored history.
import error
import ./integrity
import ./places
import ./report { has_distinct_names, Report, TestResult }
import ./state { Run, State, Track }
import ./tally { Tally }
import ./waste { Waste }

pub fn record(edit state: State, report: Report, now: Moment) -> Run {
  proved require has_distinct_names(report.tests)
  claim integrity.keeps_places(old state, state)
  claim if succeeds {
    integrity.adds_run(old state, state, report, result) and result.received_at == now
  }

  save_commit(edit state, report)
  save_base(edit state, report)
  run = Run {
    branch: report.branch,
    commit: report.commit,
    position: report.position,
    environment: report.environment,
    received_at: now,
    is_set_aside: report.is_machine_failure(),
    tests_run: report.tests.count(test => test.has_run()),
    tests_failed: report.tests.count(test => test.has_failed()),
    revision: report.revision,
    base: report.base,
  }

  state.reports.insert(report.id, report)
  state.runs.insert(report.id, run)
  for done, test in report.tests {
    invariant integrity.adds_to_tallies(old state, state, run, report.tests[..done])
    invariant integrity.adds_to_tested(old state, state, run, report.tests[..done])
    invariant integrity.adds_to_tracks(old state, state, run, report.tests[..done])
    invariant integrity.charges_tests(old state, state, run, report.tests[..done])

    (before, after) = count_attempts(edit state, run, test)
    if not run.is_set_aside { charge_test(edit state, run, test, before, after) }
  }

  if run.is_set_aside { charge_machine(edit state, run, report) }
  run
}

// Returns the test's tally on the run's commit, before and after.
fn count_attempts(edit state: State, run: Run, test: TestResult) -> (Tally, Tally) {
  track = run.track(test.name)
  if not state.tracks.has(track.key()) { state.tracks.insert(track.key(), ()) }
  if test.has_run() and not run.is_set_aside {
    state.tested.put(track.tested_key(run.position), run.commit)
  }

  before = state.tally(track, run.commit)
  var after = before
  after.add(test.attempts, run.is_set_aside)
  state.tallies.put(track.tally_key(run.commit), after)
  (before, after)
}

fn charge_test(edit state: State, run: Run, test: TestResult, before: Tally, after: Tally) {
  spec charged = (waste.day_of(run.received_at), test.name)
  proved require after.has_added(before, test.attempts, is_set_aside: false)
  claim state.waste.differs_only_at(old state.waste, charged)
  claim integrity.is_charged(
    (old state).waste.row(charged) else Waste {},
    state.waste.row(charged) else Waste {},
    before,
    test,
  )

  var cost = waste.of_retries(before, test.attempts)
  if before.verdict() != :flaked and after.verdict() == :flaked { cost.flakes = 1 }
  if cost == Waste {} { return }

  key = (waste.day_of(run.received_at), test.name)
  cost.add(state.waste.get(key) else Waste {})
  state.waste.put(key, cost)
}

fn charge_machine(edit state: State, run: Run, report: Report) {
  proved require run.is_set_aside
  claim integrity.charges_machine(old state, state, run, report.tests)

  day = waste.day_of(run.received_at)
  var total = state.set_aside_waste.get(day) else Waste {}
  spec earlier = total.retry_ms
  for done, test in report.tests {
    invariant total.retry_ms
      == earlier + report.tests[..done].sum(it => integrity.retry_ms_within(it))

    total.add(waste.of_retries(Tally(), test.attempts))
  }

  state.set_aside_waste.put(day, total)
}

// Spans are worked out from positions, so a run can't contradict an earlier one about them.
fn save_commit(edit state: State, report: Report) {
  key = report.line().commit_key(report.position)
  if state.commits.get(key) is some(commit) {
    if commit == report.commit { return }
    fail error.conflict("The branch has another commit at this position.", code: "position_taken")
  }

  if state.commits.has_conflict(key, report.commit) {
    fail error.conflict("The branch has this commit at another position.", code: "commit_moved")
  }

  state.commits.insert(key, report.commit)
  places.add(edit state, report.commit, key)
}

// The run's commit has been saved, so it's checked against the base along with the earlier ones.
fn save_base(edit state: State, report: Report) {
  claim if succeeds { integrity.saves_base(old state, state, report) }

  line = report.line()
  known = state.bases.get(line.key())
  base = report.base else known else return
  if known is some(other) and other != base {
    fail error.conflict("The revision has another base.", code: "base_conflict")
  }

  if state.first_position(line) is some(first) and first < base.position {
    fail error.conflict("The revision would have a commit before its base.", code: "base_conflict")
  }

  if known is not none { return }
  if state.descends_from(base.line(), line) {
    fail error.conflict("The revision's bases would lead back to itself.", code: "base_conflict")
  }

  state.bases.insert(line.key(), base)
}
