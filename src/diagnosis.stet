// The route that explains why a run's tests failed.
import error
import format
import json { Json }
import server/http { Request }
import server/verbs { Verbs }
import ./access { Developer }
import ./blame { Cause }
import ./evidence
import ./paging { default_page_size, PageSize }
import ./report { Attempt, Position, Report, TestResult }
import ./scope { Scope }
import ./state { database, Run, State, Track }
import ./timeline { Span, Tested }

pub fn add_routes(edit router: http.Router<Text>) { router.read("GET /runs/:id", show) }

data FailuresQuery is http.Query {
  cursor: Size? = none,  // how many failures to pass over, which is safe since a run never changes
  limit: PageSize = default_page_size,
}

data Failure {
  test: Text,
  attempts: List<Attempt>,
  cause: Cause,
  breakage: Span?,
  is_quarantined: Bool,
}

Failure is Json { writes_null = true }

data Diagnosis {
  id: Text,
  run: format.Flat<Run>,
  conclusion: Conclusion,
  failures: List<Failure>,
  next: Text?,
}

Diagnosis is Json { writes_null = true }

fn show(_: Developer, request: Request, id: Str, query: FailuresQuery) -> Diagnosis {
  database.read(request, state => diagnose(state, id, query))
}

// Whether a run tested something, on a sound machine, and each test that failed in it is in
// quarantine or has passed on the same commit, in the same environment.
spec fn is_clear(state: State, report: Report) -> Bool {
  not report.is_machine_failure()
    and (any test in report.tests { test.has_run() })
    and every test in report.tests {
      if test.has_failed() and state.quarantine.row(test.name) is none {
        evidence.was_seen(state, report.commit, report.environment, test.name, :passed)
      }
    }
}

// This uses all that's known now, so a later retry of the commit can change a cause.
fn diagnose(state: State, id: Text, query: FailuresQuery) -> Diagnosis {
  claim if succeeds and evidence.is_valid(state) {
    state.reports.row(id) is some(report)
      and (result.conclusion is :clear) == is_clear(state, report)
  }

  run = error.found(state.runs.get(id))
  report = state.reports.get(id) else panic("a run is saved with its report")
  failed = report.tests.filter(test => test.has_failed())
  cursor = query.cursor else 0
  rest = failed[min(cursor, failed.size)..]
  scope = Scope.of_line(state, run.line())
  fork = state.fork(run.line())
  proof {
    if evidence.is_valid(state) { evidence.run_is_counted(state, id, run, report) }
  }

  Diagnosis {
    id,
    run: format.Flat(run),
    conclusion: conclude(state, run, report.tests),
    failures: rest.first_items(query.limit).map(test => explain(scope, run, fork, test)),
    next: if rest.size > query.limit { some("{cursor + query.limit}") } else { none },
  }
}

type Conclusion = set_aside | nothing_ran | blocked | clear

// Whether a failure of this test, in this run, is one that its commit has to answer for.
spec fn blocks(state: State, run: Run, test: TestResult) -> Bool {
  tally = state.tally_at(run.commit, run.environment, test.name)
  test.attempts.any(attempt => attempt.outcome is :failed)
    and not (tally.passes > 0 and tally.failures > 0)
    and state.quarantine.row(test.name) is none
}

fn conclude(state: State, run: Run, tests: [TestResult]) -> Conclusion {
  spec shows_something = not run.is_set_aside and run.tests_run > 0
  spec is_blocked = any test in tests { blocks(state, run, test) }
  claim (result is :set_aside) == run.is_set_aside
  claim (result is :blocked) == (shows_something and is_blocked)
  claim (result is :clear) == (shows_something and not is_blocked)

  // A change never gets through with a failing test that has never passed on it, unless a
  // maintainer has quarantined that test.
  claim if result is :clear {
    every test in tests {
      if test.has_failed() and state.quarantine.row(test.name) is none {
        state.tally_at(run.commit, run.environment, test.name).passes > 0
      }
    }
  }

  if run.is_set_aside { return :set_aside }
  if run.tests_run == 0 { return :nothing_ran }
  for test in tests {
    if not test.has_failed() { continue }
    is_flake = state.tally(run.track(test.name), run.commit).verdict() is :flaked
    if not is_flake and not state.quarantine.has(test.name) { return :blocked }
  }

  :clear
}

fn explain(scope: Scope, run: Run, fork: Position?, test: TestResult) -> Failure {
  spec state = scope.state
  spec track = Track { line: run.line(), environment: run.environment, test: test.name }
  spec has_passed = evidence.was_seen(state, run.commit, run.environment, test.name, :passed)
  spec has_failed = evidence.was_seen(state, run.commit, run.environment, test.name, :failed)
  spec is_real = not run.is_set_aside or (has_failed and not has_passed)
  spec is_known = evidence.is_valid(state) and is_real
  spec parent_passed = run.position > 0 and evidence.has_passed_at(state, track, run.position - 1)
  proved require scope.line == run.line() and fork == state.fork_of(run.line())
  proved require if evidence.is_valid(state) { evidence.has_failure_on_line(state, run, test.name) }

  // A machine is never blamed for a test that has only failed on this commit in runs that count.
  claim if evidence.is_valid(state) { (result.cause is :machine) == (not is_real) }
  claim if result.cause is :machine { run.is_set_aside and result.breakage is none }

  claim if is_known { (result.cause is :flake) == has_passed }
  claim if is_known and result.cause is :unclear { evidence.has_flaked(state, track) }
  claim if is_known and result.breakage is some(span) {
    evidence.is_true_span(state, track, run.position, span)
  }

  // The cause and the span are those of the test's whole timeline, up to the run's commit.
  claim every whole: List<Tested> {
    if is_known
        and state.is_whole_timeline(track, run.position, whole)
        and timeline.breakage(whole) returns span
        and blame.cause(whole, fork) returns cause {
      result.breakage == span and result.cause == cause
    }
  }

  // A commit is blamed alone only if saved runs show that its parent passed, and it never did.
  claim if is_known and result.cause is :this_commit { parent_passed and not has_passed }

  // It's cleared only if the breakage's span ends before it.
  claim if is_known and result.cause is :earlier_commit | :broken_on_base {
    result.breakage is some(span) and span.to_position < run.position
  }

  // Nobody is told that the base broke a test which has passed at the fork or since.
  claim if is_known and result.cause is :broken_on_base {
    fork is some(last) and every position: Position {
      if last <= position <= run.position { not evidence.has_passed_at(state, track, position) }
    }
  }

  // A run that was set aside is no evidence, but other runs may show that this failure is real.
  is_machine =
    run.is_set_aside and scope.state.tally(run.track(test.name), run.commit).verdict() != :failed
  (cause, breakage): (Cause, Span?) = if is_machine {
    (:machine, none)
  } else {
    recent = scope.read_recent(run.environment, test.name, run.position).timeline

    // The timeline starts at the run's own commit, so the cause is about the right one.
    prove if is_known { recent.size > 0 and recent[0].position == run.position }
    (blame.cause(recent, fork), timeline.breakage(recent))
  }

  is_quarantined = scope.state.quarantine.has(test.name)
  Failure { test: test.name, attempts: test.attempts, cause, breakage, is_quarantined }
}
