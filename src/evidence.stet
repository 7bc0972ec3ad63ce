// What the saved runs show, in terms of the runs as they were posted, and the proof that the other
// tables always agree with them. The routes' claims are worded with these. None of it runs.
import ./integrity
import ./keys { CommitKey, place_of }
import ./report { Outcome, Position, Report }
import ./state { Run, State, Track }
import ./timeline { Span, Tested }

// Whether a run that wasn't set aside has an attempt of this test with this outcome.
pub spec fn shows(report: Report, name: Text, outcome: Outcome) -> Bool {
  not report.is_machine_failure() and any test in report.tests {
    test.name == name and any attempt in test.attempts { attempt.outcome == outcome }
  }
}

// Whether a saved run of this commit, in this environment, shows the test with this outcome.
pub spec fn was_seen(
  state: State,
  commit: Text,
  environment: Text,
  test: Text,
  outcome: Outcome,
) -> Bool {
  any id: Text {
    state.reports.row(id) is some(report)
      and report.commit == commit
      and report.environment == environment
      and shows(report, test, outcome)
  }
}

// Whether the line has a commit at this position, on which any branch's run has shown the test
// with this outcome.
spec fn was_seen_at(state: State, track: Track, position: Position, outcome: Outcome) -> Bool {
  state.commit_at(track.line, position) is some(commit)
    and was_seen(state, commit, track.environment, track.test, outcome)
}

pub spec fn has_passed_at(state: State, track: Track, position: Position) -> Bool {
  was_seen_at(state, track, position, :passed)
}

pub spec fn was_tested(state: State, track: Track, position: Position) -> Bool {
  has_passed_at(state, track, position) or was_seen_at(state, track, position, :failed)
}

// Whether the test has both passed and failed on one commit, in its environment.
pub spec fn has_flaked(state: State, track: Track) -> Bool {
  any commit: Text {
    was_seen(state, commit, track.environment, track.test, :passed)
      and was_seen(state, commit, track.environment, track.test, :failed)
  }
}

// Whether, as of position `at`, the span starts just after the last pass, and runs through the
// first failure since then to a commit that has only failed. `timeline.breakage` says which one
// that is.
pub spec fn is_true_span(state: State, track: Track, at: Position, span: Span) -> Bool {
  Position.of(span.first_failure.position) is some(first)
    and Position.of(span.to_position) is some(to)
    and span.from_position <= first <= to <= at
    and was_tested(state, track, first)
    and was_tested(state, track, to)
    and (every position: Position {
      if span.from_position <= position <= at and was_tested(state, track, position) {
        position >= first and not has_passed_at(state, track, position)
      }
    })
    and (span.from_position == 0
      or (Position.of(span.from_position - 1) is some(pass) and has_passed_at(state, track, pass)))
}

// Whether the run's commit is on its line, and has a failure of this test unless the run was set
// aside.
pub spec fn has_failure_on_line(state: State, run: Run, test: Text) -> Bool {
  state.commit_at(run.line(), run.position) == run.commit
    and (run.is_set_aside or state.tally_at(run.commit, run.environment, test).failures > 0)
}

// Whether the tables that answers are read from say just what the saved runs do. A new server
// starts out this way, and every change keeps it so.
pub spec fn is_valid(state: State) -> Bool {
  runs_agree(state) and tallies_agree(state) and places_agree(state) and tested_agrees(state)
}

spec fn runs_agree(state: State) -> Bool {
  every id: Text {
    if state.reports.row(id) is some(report) {
      state.runs.row(id) is some(run)
        and integrity.describes(run, report)
        and state.commits.row((report.branch, report.revision, report.position)) == report.commit
    } else {
      state.runs.row(id) is none
    }
  }
}

spec fn tallies_agree(state: State) -> Bool {
  every key: (Text, Text, Text) {
    (commit, environment, test) = key
    tally_agrees(state, commit, environment, test)
  }
}

spec fn tally_agrees(state: State, commit: Text, environment: Text, test: Text) -> Bool {
  tally = state.tally_at(commit, environment, test)
  (tally.passes > 0) == was_seen(state, commit, environment, test, :passed)
    and (tally.failures > 0) == was_seen(state, commit, environment, test, :failed)
}

spec fn places_agree(state: State) -> Bool {
  integrity.marks_displaced(state) and every key: CommitKey {
    if state.commits.row(key) is some(commit) {
      state.places.row(place_of(commit, key)) is not none
    }
  }
}

// Each run's passes and failures are in `tested`, at the run's own position.
spec fn tested_agrees(state: State) -> Bool {
  every id: Text {
    if state.reports.row(id) is some(report) and not report.is_machine_failure() {
      every test in report.tests {
        if test.has_run() {
          state.tested.row((report.environment, test.name, report.position, report.branch))
            is not none
        }
      }
    }
  }
}

pub proof fn new_state_is_valid() { claim is_valid(State {}) }

// `State.rules` proves that every change is allowed, so this covers them all.
pub proof fn stays_valid(before: State, after: State, now: Moment) {
  require is_valid(before) and integrity.is_allowed(before, after, now)
  claim is_valid(after)

  prove every id: Text {
    if after.reports.row(id) is some(report)
        and after.runs.row(id) is some(run)
        and integrity.adds_run(before, after, report, run) {
      is_valid(after)
    }
  } by {
    if after.reports.row(id) is some(report) and after.runs.row(id) is some(run) {
      run_keeps_valid(before, after, report, run)
    }
  }
}

proof fn run_keeps_valid(before: State, after: State, report: Report, run: Run) {
  require is_valid(before) and integrity.adds_run(before, after, report, run)
  require integrity.keeps_places(before, after)
  claim is_valid(after)

  prove every key: (Text, Text, Text) {
    (commit, environment, name) = key
    tally_agrees(after, commit, environment, name)
  } by {
    (commit, environment, name) = key
    run_keeps_tally(before, after, report, run, commit, environment, name)
  }
}

proof fn run_keeps_tally(
  before: State,
  after: State,
  report: Report,
  run: Run,
  commit: Text,
  environment: Text,
  name: Text,
) {
  require integrity.adds_run(before, after, report, run)
  require tally_agrees(before, commit, environment, name)
  claim tally_agrees(after, commit, environment, name)

  is_here = report.commit == commit and report.environment == environment
  prove every outcome: Outcome {
    was_seen(after, commit, environment, name, outcome)
      == (was_seen(before, commit, environment, name, outcome)
        or (is_here and shows(report, name, outcome)))
  }

  earlier = before.tally_at(commit, environment, name)
  tally = after.tally_at(commit, environment, name)
  if is_here and report.tests.first_where(test => test.name == name) is some(test) {
    prove tally.has_added(earlier, test.attempts, run.is_set_aside)
    prove shows(report, name, :passed)
      == (not run.is_set_aside and test.attempts.count(it => it.outcome is :passed) > 0)
    prove shows(report, name, :failed)
      == (not run.is_set_aside and test.attempts.count(it => it.outcome is :failed) > 0)
  }
}

// A read steps over no tested commit. The run that tested it had it at the same position, or else
// it's displaced.
pub proof fn reads_miss_nothing(state: State, track: Track) {
  require is_valid(state)
  claim state.leads_to_all(track)
}

// Whether a timeline has just what the saved runs show, back to its oldest commit.
pub spec fn is_faithful(state: State, track: Track, found: [Tested]) -> Bool {
  (every tested in found {
    was_tested(state, track, tested.position)
      and state.commit_at(track.line, tested.position) == tested.commit
      and (tested.tally.passes > 0)
        == was_seen(state, tested.commit, track.environment, track.test, :passed)
      and (tested.tally.failures > 0)
        == was_seen(state, tested.commit, track.environment, track.test, :failed)
  })
    and every position: Position {
      was_tested(state, track, position) == (state.tested_commit(track, position) is not none)
    }
}

pub proof fn read_is_faithful(state: State, track: Track, at: Position, found: [Tested]) {
  require is_valid(state) and state.begins_with(track, at, found)
  claim is_faithful(state, track, found)
}

pub proof fn span_is_true(state: State, track: Track, at: Position, recent: [Tested]) {
  require is_valid(state) and state.begins_with(track, at, recent)
  require state.ends_with(track, at, recent) or timeline.is_long_enough(recent)
  claim if timeline.breakage(recent) is some(span) { is_true_span(state, track, at, span) }

  prove every tested in recent {
    (tested.tally.passes > 0) == has_passed_at(state, track, tested.position)
  }
}

// A saved run is in the tables that its conclusion and its causes are read from.
pub proof fn run_is_counted(state: State, id: Text, run: Run, report: Report) {
  require is_valid(state) and state.runs.row(id) == run and state.reports.row(id) == report
  claim integrity.describes(run, report)
  claim every test in report.tests {
    (state.tally_at(run.commit, run.environment, test.name).passes > 0)
      == was_seen(state, run.commit, run.environment, test.name, :passed)
  }

  claim every test in report.tests {
    if test.has_failed() { has_failure_on_line(state, run, test.name) }
  }
}
