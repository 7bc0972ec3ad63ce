// Adding a run to the stored history.
import error
import ./report { Report, TestResult }
import ./state { Run, State, Track }

pub fn record(edit state: State, report: Report, now: Moment) -> Run {
  place_commit(edit state, report)
  run = Run {
    branch: report.branch,
    commit: report.commit,
    position: report.position,
    environment: report.environment,
    received_at: now,
    is_set_aside: report.is_machine_failure(),
    tests_run: report.tests.count(test => test.has_run()),
    tests_failed: report.tests.count(test => test.has_failed()),
  }

  state.reports.insert(report.id, report)
  state.runs.insert(report.id, run)
  for test in report.tests { count_attempts(edit state, run, test) }
  run
}

fn count_attempts(edit state: State, run: Run, test: TestResult) {
  track = run.track(test.name)
  if not state.tracks.has(track.key()) { state.tracks.insert(track.key(), ()) }
  var tally = state.tally(track, run.commit)
  tally.add(test.attempts, run.is_set_aside)
  state.tallies.put(track.tally_key(run.commit), tally)
  if test.has_run() and not run.is_set_aside {
    state.tested.put(track.tested_key(run.position), run.commit)
  }
}

// Spans are worked out from positions, so a run can't contradict an earlier one about them.
fn place_commit(edit state: State, report: Report) {
  place = (report.branch, report.position)
  if state.commits.get(place) is some(commit) {
    if commit == report.commit { return }
    fail error.conflict("The branch has another commit at this position.", code: "position_taken")
  }

  if state.commits.has_conflict(place, report.commit) {
    fail error.conflict("The branch has this commit at another position.", code: "commit_moved")
  }

  state.commits.insert(place, report.commit)
}
