// A plain model of the service, which works everything out afresh from the list of runs. It's
// written from the rules in README.md and NOTES.md, and calls none of the server's code.
import json { Json }
import ./report { Attempt, Report }

pub data Track { branch: Text, environment: Text, test: Text }

// These are the parts of the server's replies that the model predicts.
pub data Commit { position: Int, commit: Text }
pub data Span { from_position: Int, to_position: Int, last_pass: Commit?, first_failure: Commit }
pub data Status { test: Text, label: Text, last_tested_position: Int?, breakage: Span? }
pub data TestList is Json { tests: List<Status> }

pub data Entry {
  position: Int,
  commit: Text,
  verdict: Text,
  passes: Int,
  failures: Int,
  skips: Int,
  set_aside: Int,
}

pub data History is Json { status: Status, commits: List<Entry> }
pub data Breakage { span: Span, passed_again: Commit? }
pub data BreakageList is Json { breakages: List<Breakage> }

pub data Model { runs: List<Report> = [] }

fn is_set_aside(run: Report) -> Bool {
  ran = run.tests.count(test => test.attempts.any(attempt => attempt.outcome != :skipped))
  failed = run.tests.count(test => test.attempts.any(attempt => attempt.outcome == :failed))
  ran >= 10 and F64(failed) / F64(ran) >= 0.9
}

fn attempts_in(run: Report, name: Str) -> List<Attempt> {
  run.tests.filter(test => test.name == name).flat_map(test => test.attempts)
}

// Returns the passes and failures that count on a commit, in the order that they arrived.
fn evidence(runs: [Report], track: Track, commit: Str) -> List<Attempt> {
  var found = List<Attempt>()
  for run in runs {
    if run.commit == commit and run.environment == track.environment and not is_set_aside(run) {
      found.append(attempts_in(run, track.test).filter(attempt => attempt.outcome != :skipped))
    }
  }

  found
}

// Returns each known commit of the branch up to `at`, oldest first.
fn Model.entries(self, track: Track, at: Int) -> List<Entry> {
  var found = List<Entry>()
  for position in 0..=at {
    own = @runs.filter(run => run.branch == track.branch and run.position == position)
    commit = own.first()?.commit else continue
    attempts = evidence(@runs, track, commit)
    passes = attempts.count(attempt => attempt.outcome == :passed)
    failures = attempts.size - passes
    verdict = if evidence(own, track, commit).is_empty() {
      "untested"
    } else if passes == 0 {
      "failed"
    } else if failures == 0 {
      "passed"
    } else {
      "flaked"
    }

    var skips = 0, set_aside = 0
    for run in @runs {
      if run.commit != commit or run.environment != track.environment { continue }
      for attempt in attempts_in(run, track.test) {
        if is_set_aside(run) { set_aside += 1 } else if attempt.outcome == :skipped { skips += 1 }
      }
    }

    found.push(Entry { position, commit, verdict, passes, failures, skips, set_aside })
  }

  found
}

fn Model.tested(self, track: Track, at: Int) -> List<Entry> {
  @entries(track, at).filter(entry => entry.verdict != "untested")
}

fn Entry.place(self) -> Commit { Commit { position: @position, commit: @commit } }

// Goes through all the tested commits, oldest first.
fn judge(test: Str, tested: [Entry]) -> Status {
  var last_pass: Commit? = none, first_failure: Commit? = none, failures = 0
  for entry in tested {
    if entry.passes > 0 {
      last_pass = entry.place()
      first_failure = none
      failures = 0
    } else {
      if first_failure is none { first_failure = entry.place() }
      failures += entry.failures
    }
  }

  has_flaked = tested.last_items(20).any(entry => entry.verdict == "flaked")
  unknown = Status {
    test,
    label: "unknown",
    last_tested_position: tested.last()?.position,
    breakage: none,
  }

  if tested.is_empty() { return unknown }
  first = first_failure
    else return Status { ..unknown, label: if has_flaked { "flaky" } else { "healthy" } }

  if has_flaked and failures < 3 { return unknown }
  from_position = (last_pass?.position else -1) + 1
  span = Span { from_position, to_position: first.position, last_pass, first_failure: first }
  Status { ..unknown, label: "broken", breakage: span }
}

pub fn Model.status(self, track: Track, at: Int) -> Status { judge(track.test, @tested(track, at)) }

pub fn Model.history(self, track: Track, at: Int) -> History {
  History { status: @status(track, at), commits: @entries(track, at).reversed() }
}

pub fn Model.tests(self, branch: Str, environment: Str, at: Int) -> TestList {
  var names = Set<Text>()
  for run in @runs {
    if run.branch != branch or run.environment != environment { continue }
    for test in run.tests { names.add(test.name) }
  }

  TestList {
    tests: names.keys().sorted().map(test => @status(Track { branch, environment, test }, at)),
  }
}

// A breakage is listed if the test was broken just before it passed, or if it's broken now.
pub fn Model.breakages(self, track: Track, newest: Int) -> BreakageList {
  tested = @tested(track, newest)
  var breakages = List<Breakage>()
  for count in reverse 0..tested.size + 1 {
    next = tested.get(count)
    if next?.passes == 0 { continue }
    span = judge(track.test, tested[..count]).breakage else continue
    breakages.push(Breakage { span, passed_again: next.map(entry => entry.place()) })
  }

  BreakageList { breakages }
}
