// A plain model of the service, which works everything out afresh from the list of runs. It's
// written from the rules in README.md and NOTES.md, and calls none of the server's code.
import format { Flat }
import json { Json }
import ./report { Attempt, Base, Report }

pub data Track { branch: Text, environment: Text, test: Text, revision: Int = 0 }

// These are the parts of the server's replies that the model predicts.
pub data Commit { position: Int, commit: Text }
pub data Span { from_position: Int, to_position: Int, last_pass: Commit?, first_failure: Commit }

pub data Status {
  test: Text,
  label: Text,
  last_tested_position: Int?,
  breakage: Span?,
  is_quarantined: Bool = false,
}

pub data TestList is Json { tests: List<Status> }

pub data Entry {
  position: Int,
  commit: Text,
  verdict: Text,
  passes: Int,
  failures: Int,
  skips: Int,
  set_aside: Int,
  is_inherited: Bool,
}

pub data History is Json { status: Status, commits: List<Entry> }
pub data EnvironmentStatus { environment: Text, status: Flat<Status> }
pub data WholeHistory is Json { environments: List<EnvironmentStatus>, commits: List<Entry> }
pub data Breakage { span: Span, passed_again: Commit? }
pub data BreakageList is Json { breakages: List<Breakage> }
pub data Failure { test: Text, cause: Text, breakage: Span?, is_quarantined: Bool }
pub data Diagnosis is Json { is_set_aside: Bool, conclusion: Text, failures: List<Failure> }

pub data Offender {
  test: Text,
  retries: Int = 0,
  retry_ms: Int = 0,
  flakes: Int = 0,
  is_quarantined: Bool,
}

pub data WasteReport is Json { retry_ms: Int, set_aside_retry_ms: Int, tests: List<Offender> }

pub data Model {
  runs: List<Report> = [],       // in the order that they arrived
  days: Map<Text, Int> = Map(),  // the day that each of them arrived, by its id
  today: Int = 0,
  quarantine: Set<Text> = Set(),
}

fn is_set_aside(run: Report) -> Bool {
  ran = run.tests.count(test => test.attempts.any(attempt => attempt.outcome != :skipped))
  failed = run.tests.count(test => test.attempts.any(attempt => attempt.outcome == :failed))
  ran >= 10 and F64(failed) / F64(ran) >= 0.9
}

fn attempts_in(run: Report, name: Str) -> List<Attempt> {
  run.tests.filter(test => test.name == name).flat_map(test => test.attempts)
}

// Returns the passes and failures that count on a commit, in the order that they arrived.
fn evidence(runs: [Report], track: Track, commit: Str) -> List<Attempt> {
  var found = List<Attempt>()
  for run in runs {
    if run.commit == commit and run.environment == track.environment and not is_set_aside(run) {
      found.append(attempts_in(run, track.test).filter(attempt => attempt.outcome != :skipped))
    }
  }

  found
}

fn Model.runs_of(self, branch: Str, revision: Int) -> List<Report> {
  @runs.filter(run => run.branch == branch and run.revision == revision)
}

pub fn Model.highest_revision(self, branch: Str) -> Int {
  @runs.filter(run => run.branch == branch).map(run => run.revision).max() else 0
}

// Returns a revision's base, that one's base, and so on.
fn Model.chain(self, branch: Str, revision: Int) -> List<Base> {
  given = @runs_of(branch, revision).filter_map(run => run.base)
  base = given.first() else return []
  var chain = @chain(base.branch, base.revision)
  chain.insert(0, base)
  chain
}

// Returns a revision's own and inherited commits, by position.
fn Model.commits(self, branch: Str, revision: Int) -> Map<Int, Text> {
  var commits = Map<Int, Text>()
  chain = @chain(branch, revision)
  if chain.first() is some(base) {
    commits = @commits(base.branch, base.revision)
    commits.retain((position, _) => position <= base.position)
  }

  for run in @runs_of(branch, revision) { commits[run.position] = run.commit }
  commits
}

fn Model.fork(self, track: Track) -> Int? {
  chain = @chain(track.branch, track.revision)
  last = try chain.find_where(base => base.branch != track.branch)
  chain[..last + 1].map(base => Int(base.position)).min()
}

// Returns the error that a run with a new id gets, if any.
pub fn Model.refusal(self, run: Report) -> Text? {
  if run.base is some(base) and base.position > run.position { return "bad_request" }
  var own = @runs_of(run.branch, run.revision)
  own.push(run)
  if own.any(it => it.position == run.position and it.commit != run.commit) {
    return "position_taken"
  }

  if own.any(it => it.position != run.position and it.commit == run.commit) {
    return "commit_moved"
  }

  bases = own.filter_map(it => it.base)
  base = bases.first() else return none
  reached = bases + @chain(base.branch, base.revision)
  has_conflict = bases.any(it => it != base)
    or own.any(it => it.position < base.position)
    or reached.any(it => it.branch == run.branch and it.revision == run.revision)
  if has_conflict { "base_conflict" } else { none }
}

// Returns each known commit of the revision up to `at`, oldest first.
fn Model.entries(self, track: Track, at: Int) -> List<Entry> {
  var found = List<Entry>()
  commits = @commits(track.branch, track.revision)
  fork = @fork(track) else -1
  for position in 0..=at {
    commit = commits.get(position) else continue
    attempts = evidence(@runs, track, commit)
    passes = attempts.count(attempt => attempt.outcome == :passed)
    failures = attempts.size - passes
    verdict = if attempts.is_empty() {
      "untested"
    } else if passes == 0 {
      "failed"
    } else if failures == 0 {
      "passed"
    } else {
      "flaked"
    }

    var skips = 0, set_aside = 0
    for run in @runs {
      if run.commit != commit or run.environment != track.environment { continue }
      for attempt in attempts_in(run, track.test) {
        if is_set_aside(run) { set_aside += 1 } else if attempt.outcome == :skipped { skips += 1 }
      }
    }

    is_inherited = position <= fork
    found.push(Entry {
      position,
      commit,
      verdict,
      passes,
      failures,
      skips,
      set_aside,
      is_inherited,
    })
  }

  found
}

fn Model.tested(self, track: Track, at: Int) -> List<Entry> {
  @entries(track, at).filter(entry => entry.verdict != "untested")
}

fn Entry.to_commit(self) -> Commit { Commit { position: @position, commit: @commit } }

// Goes through all the tested commits, oldest first, and labels the test at each.
fn judge(test: Str, tested: [Entry]) -> Status {
  var label = "unknown", last_pass: Commit? = none, failures = 0
  var first_failure: Commit? = none, breakage: Span? = none
  for index, entry in tested {
    has_flaked = tested[..index + 1].last_items(20).any(it => it.verdict == "flaked")
    if entry.passes > 0 {
      label = if has_flaked { "flaky" } else { "healthy" }
      last_pass = entry.to_commit()
      failures = 0
      first_failure = none
      breakage = none
      continue
    }

    failures += entry.failures
    label = if has_flaked and failures < 3 { "unknown" } else { "broken" }
    first = first_failure else entry.to_commit()
    if label == "broken" and breakage is none {
      from_position = (last_pass?.position else -1) + 1
      breakage = Span {
        from_position,
        to_position: entry.position,
        last_pass,
        first_failure: first,
      }
    }

    first_failure = first
  }

  Status { test, label, last_tested_position: tested.last()?.position, breakage }
}

pub fn Model.status(self, track: Track, at: Int) -> Status {
  Status { ..judge(track.test, @tested(track, at)), is_quarantined: @quarantine.has(track.test) }
}

pub fn Model.history(self, track: Track, at: Int) -> History {
  History { status: @status(track, at), commits: @entries(track, at).reversed() }
}

// Adds up the histories of the environments in which the revision's own runs have named the test.
pub fn Model.whole_history(self, branch: Str, test: Str, at: Int, revision: Int) -> WholeHistory {
  runs = @runs_of(branch, revision).filter(run => run.tests.any(it => it.name == test))
  names = Set.of(runs.map(run => "{run.environment}")).keys().sorted()

  // No run has an empty environment, so each commit starts out untested.
  var commits = @entries(Track { branch, environment: "", test, revision }, at).reversed()
  var environments = List<EnvironmentStatus>()
  for environment in names {
    own = @history(Track { branch, environment, test, revision }, at)
    environments.push(EnvironmentStatus { environment, status: Flat(own.status) })
    for index, entry in own.commits { commits[index].add(entry) }
  }

  WholeHistory { environments, commits }
}

fn Entry.add(edit self, other: Entry) {
  @passes += other.passes
  @failures += other.failures
  @skips += other.skips
  @set_aside += other.set_aside
  if severity(other.verdict) > severity(@verdict) { @verdict = other.verdict }
}

fn severity(verdict: Str) -> Int {
  ["untested", "passed", "flaked", "failed"].find(verdict) else panic("not a verdict")
}

pub fn Model.tests(self, branch: Str, environment: Str, at: Int, revision: Int) -> TestList {
  var names = Set<Text>()
  for run in @runs_of(branch, revision) {
    if run.environment != environment { continue }
    for test in run.tests { names.add(test.name) }
  }

  TestList {
    tests: names.keys()
      .sorted()
      .map(test => @status(Track { branch, environment, test, revision }, at)),
  }
}

// A breakage is listed if the test was broken just before it passed, or if it's broken now.
pub fn Model.breakages(self, track: Track, newest: Int) -> BreakageList {
  tested = @tested(track, newest)
  var breakages = List<Breakage>()
  for count in reverse 0..tested.size + 1 {
    next = tested.get(count)
    if next?.passes == 0 { continue }
    span = judge(track.test, tested[..count]).breakage else continue
    breakages.push(Breakage { span, passed_again: next.map(entry => entry.to_commit()) })
  }

  BreakageList { breakages }
}

fn Model.failure(self, run: Report, test: Str) -> Failure {
  is_quarantined = @quarantine.has(test)
  track = Track { branch: run.branch, environment: run.environment, test, revision: run.revision }
  attempts = evidence(@runs, track, run.commit)
  has_passed = attempts.any(attempt => attempt.outcome == :passed)
  if is_set_aside(run) and (attempts.is_empty() or has_passed) {
    return Failure { test, cause: "machine", breakage: none, is_quarantined }
  }

  breakage = @status(track, run.position).breakage
  cause = if has_passed {
    "flake"
  } else {
    match breakage {
      none => "unclear"
      some(span) if span.to_position < run.position => {
        if span.to_position <= (@fork(track) else -1) { "broken_on_base" } else { "earlier_commit" }
      }
      some(span) if span.last_pass?.position == run.position - 1 => "this_commit"
      some(_) => "commit_in_span"
    }
  }

  Failure { test, cause, breakage, is_quarantined }
}

pub fn Model.diagnosis(self, run: Report) -> Diagnosis {
  failures = run.tests
    .filter(test => test.attempts.any(attempt => attempt.outcome == :failed))
    .map(test => @failure(run, test.name))
  conclusion = if is_set_aside(run) {
    "set_aside"
  } else if run.tests.all(test => test.attempts.all(attempt => attempt.outcome == :skipped)) {
    "nothing_ran"
  } else if failures.all(failure => failure.cause == "flake" or failure.is_quarantined) {
    "clear"
  } else {
    "blocked"
  }

  Diagnosis { is_set_aside: is_set_aside(run), conclusion, failures }
}

// Returns the attempts from `first` on that come straight after a failure. There are no skips.
fn retries(attempts: [Attempt], first: Int) -> List<Attempt> {
  var found = List<Attempt>()
  for index in max(first, 1)..attempts.size {
    if attempts[index - 1].outcome == :failed { found.push(attempts[index]) }
  }

  found
}

fn is_flake(attempts: [Attempt]) -> Bool {
  attempts.any(attempt => attempt.outcome != attempts[0].outcome)
}

pub fn Model.waste(self, days: Int) -> WasteReport {
  var offenders = Map<Text, Offender>(), set_aside_retry_ms = 0
  for index, run in @runs {
    if @today - (@days.get(run.id) else panic("each run has a day")) >= days { continue }
    for test in run.tests {
      if is_set_aside(run) {
        own = test.attempts.filter(attempt => attempt.outcome != :skipped)
        set_aside_retry_ms += retries(own, 0).sum(retry => retry.duration_ms)
        continue
      }

      track = Track { branch: run.branch, environment: run.environment, test: test.name }
      before = evidence(@runs[..index], track, run.commit)
      after = evidence(@runs[..index + 1], track, run.commit)
      fresh = Offender { test: test.name, is_quarantined: @quarantine.has(test.name) }
      edit offender = offenders.get_or_insert(test.name, fresh)
      for retry in retries(after, before.size) {
        offender.retries += 1
        offender.retry_ms += retry.duration_ms
      }

      if is_flake(after) and not is_flake(before) { offender.flakes += 1 }
    }
  }

  tests = offenders.values()
    .filter(offender => offender.retries > 0 or offender.flakes > 0)
    .sorted_by(offender => (-offender.retry_ms, -offender.flakes, offender.test[..]))
  WasteReport { retry_ms: tests.sum(offender => offender.retry_ms), set_aside_retry_ms, tests }
}
