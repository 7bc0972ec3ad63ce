// What a change may do to the history. `State.rules` has this proved of every route, so the tables
// that labels are read from only ever hold what the saved runs put there. None of it runs.
import ./keys { commit_in, commit_key_in, Place, place_of, position_in }
import ./report { has_distinct_names, Report, TestResult }
import ./state { Run, State }
import ./tally { Tally }
import ./waste { retries_among, Waste }

// A change either leaves the history alone, or adds one run to it.
pub spec fn is_allowed(before: State, after: State, now: Moment) -> Bool {
  keeps_places(before, after)
    and (has_same_history(before, after) or any id: Text {
      after.reports.row(id) is some(report)
        and after.runs.row(id) is some(run)
        and report.id == id
        and run.received_at == now
        and adds_run(before, after, report, run)
    })
}

// No place is forgotten, and no displaced commit is left unmarked. An extra row in either table
// can only make a read slower.
pub spec fn keeps_places(before: State, after: State) -> Bool {
  (every place: Place {
    if before.places.row(place) is not none { after.places.row(place) is not none }
  }) and (not marks_displaced(before) or marks_displaced(after))
}

pub spec fn marks_displaced(state: State) -> Bool {
  every one: Place {
    every other: Place {
      if state.places.row(one) is not none
          and state.places.row(other) is not none
          and commit_in(one) == commit_in(other)
          and position_in(commit_key_in(one)) != position_in(commit_key_in(other)) {
        state.displaced.row(commit_key_in(one)) is not none
      }
    }
  }
}

spec fn has_same_history(before: State, after: State) -> Bool {
  identical(after.reports, before.reports)
    and identical(after.runs, before.runs)
    and identical(after.commits, before.commits)
    and identical(after.bases, before.bases)
    and identical(after.tallies, before.tallies)
    and identical(after.tested, before.tested)
    and identical(after.tracks, before.tracks)
    and identical(after.waste, before.waste)
    and identical(after.set_aside_waste, before.set_aside_waste)
}

pub spec fn adds_run(before: State, after: State, report: Report, run: Run) -> Bool {
  describes(run, report)
    and has_distinct_names(report.tests)
    and saves(before, after, report, run)
    and saves_base(before, after, report)
    and adds_to_tallies(before, after, run, report.tests)
    and adds_to_tested(before, after, run, report.tests)
    and adds_to_tracks(before, after, run, report.tests)
    and charges_tests(before, after, run, report.tests)
    and charges_machine(before, after, run, report.tests)
}

pub spec fn describes(run: Run, report: Report) -> Bool {
  run.branch == report.branch
    and run.revision == report.revision
    and run.base == report.base
    and run.commit == report.commit
    and run.position == report.position
    and run.environment == report.environment
    and run.is_set_aside == report.is_machine_failure()
    and run.tests_run == report.tests.count(test => test.has_run())
    and run.tests_failed == report.tests.count(test => test.has_failed())
}

// The run's id is new, so it can't be counted twice, and its position has no other commit.
spec fn saves(before: State, after: State, report: Report, run: Run) -> Bool {
  key = report.line().commit_key(report.position)
  before.reports.row(report.id) is none
    and after.reports.row(report.id) == report
    and after.reports.differs_only_at(before.reports, report.id)
    and before.runs.row(report.id) is none
    and after.runs.row(report.id) == run
    and after.runs.differs_only_at(before.runs, report.id)
    and (before.commits.row(key) is none or before.commits.row(key) == report.commit)
    and after.commits.row(key) == report.commit
    and after.commits.differs_only_at(before.commits, key)
    and (before.commits.row(key) is not none
      or after.places.row(place_of(report.commit, key)) is not none)
}

// A run can only give a base to its own revision, which has no other, and no commit before it.
pub spec fn saves_base(before: State, after: State, report: Report) -> Bool {
  key = report.line().key()
  after.bases.differs_only_at(before.bases, key)
    and after.bases.row(key) == (report.base else before.bases.row(key))
    and (before.bases.row(key) is none or before.bases.row(key) == after.bases.row(key))
    and if after.bases.row(key) is some(base) { after.starts_from(report.line(), base.position) }
}

// Each test's attempts are counted under the run's commit and environment, and nowhere else.
pub spec fn adds_to_tallies(before: State, after: State, run: Run, tests: [TestResult]) -> Bool {
  (every test in tests {
    after.tally_at(run.commit, run.environment, test.name).has_added(
      before.tally_at(run.commit, run.environment, test.name),
      test.attempts,
      run.is_set_aside,
    )
  })
    and every key: (Text, Text, Text) {
      (commit, environment, name) = key
      is_in_run = commit == run.commit
        and environment == run.environment
        and any test in tests { test.name == name }
      is_in_run or after.tallies.row(key) == before.tallies.row(key)
    }
}

// The run's commit becomes tested for just the tests that it passed or failed, unless it's set
// aside.
pub spec fn adds_to_tested(before: State, after: State, run: Run, tests: [TestResult]) -> Bool {
  every key: (Text, Text, Int, Text) {
    (environment, name, position, branch) = key
    is_tested = not run.is_set_aside
      and branch == run.branch
      and environment == run.environment
      and position == run.position
      and any test in tests { test.name == name and test.has_run() }
    after.tested.row(key) == if is_tested { some(run.commit) } else { before.tested.row(key) }
  }
}

pub spec fn adds_to_tracks(before: State, after: State, run: Run, tests: [TestResult]) -> Bool {
  every key: (Text, Int, Text, Text) {
    (branch, revision, environment, name) = key
    is_named = branch == run.branch
      and revision == run.revision
      and environment == run.environment
      and any test in tests { test.name == name }
    (after.tracks.row(key) is not none) == (is_named or before.tracks.row(key) is not none)
  }
}

// Each test is charged for its own retries, on the day that the run arrived, unless it's set aside.
pub spec fn charges_tests(before: State, after: State, run: Run, tests: [TestResult]) -> Bool {
  today = waste.day_of(run.received_at)
  (run.is_set_aside or every test in tests {
    is_charged(
      before.waste.row((today, test.name)) else Waste {},
      after.waste.row((today, test.name)) else Waste {},
      before.tally_at(run.commit, run.environment, test.name),
      test,
    )
  })
    and every key: (Int, Text) {
      (day, name) = key
      is_in_run = not run.is_set_aside and day == today and any test in tests { test.name == name }
      is_in_run or after.waste.row(key) == before.waste.row(key)
    }
}

// A commit counts as one flake, in the run that first gives it both a pass and a failure.
pub spec fn is_charged(before: Waste, after: Waste, earlier: Tally, test: TestResult) -> Bool {
  retries = retries_among(earlier, test.attempts)
  passes = earlier.passes + test.attempts.count(attempt => attempt.outcome is :passed)
  failures = earlier.failures + test.attempts.count(attempt => attempt.outcome is :failed)
  is_new_flake = passes > 0 and failures > 0 and (earlier.passes == 0 or earlier.failures == 0)
  after.retries == before.retries + retries.size
    and after.retry_ms == before.retry_ms + retries.sum(retry => retry.duration_ms)
    and after.flakes == before.flakes + if is_new_flake { 1 } else { 0 }
}

// The retries within a run that was set aside go to a total of their own.
pub spec fn charges_machine(before: State, after: State, run: Run, tests: [TestResult]) -> Bool {
  if not run.is_set_aside {
    return identical(after.set_aside_waste, before.set_aside_waste)
  }

  today = waste.day_of(run.received_at)
  earlier = before.set_aside_waste.row(today) else Waste {}
  after.set_aside_waste.differs_only_at(before.set_aside_waste, today)
    and after.set_aside_waste.row(today) is some(total)
    and total.retry_ms == earlier.retry_ms + tests.sum(test => retry_ms_within(test))
}

pub spec fn retry_ms_within(test: TestResult) -> Int {
  retries_among(Tally(), test.attempts).sum(retry => retry.duration_ms)
}
