// Takes the server and the plain model in model.tests through the same steps, and compares them.
import json { Json }
import server/scenarios { day, kill, move_clock, start }
import ./helpers { dead, developer, maintainer, on, post, post_new, result_of, run_of, with_server }
import ./model {
  BreakageList, Diagnosis, History, Model, Status, TestList, Track, WasteReport, WholeHistory,
}
import ./report { Base, Report }

with scenarios

// There are few of each, so that runs often meet on a commit.
type BranchName = trunk | queue | fix
type EnvironmentName = linux | mac
type TestName = a | b
type Slot = Int where 0 <= it <= 5  // which of a history's few commits a run is of

table Tries   | letters: Str {
  passes      | "P"
  fails_once  | "F"
  fails_twice | "FF"
  flakes      | "FP"
  skips       | "S"
  gives_up    | "FS"
  relapses    | "PSF"
}

data Posted {
  slot: Slot,
  a: Tries,
  b: Tries? = none,
  branch: BranchName = :trunk,
  environment: EnvironmentName = :linux,
  is_dead: Bool = false,
  then: Event = :nothing,
}

// What happens after a run is posted.
type Event = nothing | post_again | next_day | quarantine(TestName) | release(TestName)

type Runs = List<Posted> where it.size <= 24

// A long history has this many more commits between slots 2 and 3. So whether a flake is among the
// last 20 tested commits, and whether a read stops before the last pass, depends on the runs.
const filler_count = 18
const newest_position = 5 + filler_count + 1

fn commit_number(slot: Slot, is_long: Bool) -> Int {
  if is_long and slot >= 3 { slot + filler_count } else { slot }
}

// The branches have the same commits, but `fix` has them at different positions.
fn report_of(id: Str, number: Int, run: Posted) -> Report {
  position = if run.branch == :fix { number + 1 } else { number }
  tests = "{run.a.letters} {run.b?.letters else "-"}"
  words = if run.is_dead { dead(tests) } else { tests }
  run_of(
    run.branch.name,
    position,
    words,
    environment: run.environment.name,
    commit: "c{number}",
    id: id,
  )
}

fn post_to_both(edit model: Model, report: Report) {
  post_new(report)
  model.runs.push(report)
  model.days[report.id] = model.today
}

fn apply_to_both(edit model: Model, event: Event) {
  match event {
    :nothing => {}
    :post_again => expect post(model.runs[model.runs.size / 2]).status() == 200
    :next_day => {
      move_clock(day)
      model.today += 1
    }
    :quarantine(test) => {
      expect maintainer().put("/quarantine?test={test.name}", `{"reason":"slow"}`).status() == 200
      model.quarantine.add(test.name)
    }
    :release(test) => {
      status = maintainer().delete("/quarantine?test={test.name}").status()
      expect status == if model.quarantine.has(test.name) { 204 } else { 404 }
      model.quarantine.retain(name => name != test.name)
    }
  }
}

fn served<T: Json + Owned>(path: Str) -> T { json.decode<T>(developer().get(path).body) }

fn compare_histories(model: Model, branch: Str, environment: Str, at: Int, given: Int? = none) {
  var scope = "branch={branch}&environment={environment}"
  revision = given else model.highest_revision(branch)
  if given is not none { scope.add("&revision={revision}") }
  expect served<TestList>("/tests?{scope}&at={at}")
    == model.tests(branch, environment, at, revision)
  for name in TestName.all {
    track = Track { branch, environment, test: name.name, revision }
    query = "{scope}&test={name.name}"
    expect served<History>("/history?{query}&at={at}") == model.history(track, at)
    expect served<History>("/history?{query}") == model.history(track, newest_position)
    expect served<BreakageList>("/breakages?{query}") == model.breakages(track, newest_position)
  }
}

fn compare_whole_histories(model: Model, branch: Str, at: Int, given: Int? = none) {
  var scope = "branch={branch}"
  revision = given else model.highest_revision(branch)
  if given is not none { scope.add("&revision={revision}") }
  for name in TestName.all {
    path = "/history?{scope}&test={name.name}"
    expect served<WholeHistory>("{path}&at={at}")
      == model.whole_history(branch, name.name, at, revision)
    expect served<WholeHistory>(path)
      == model.whole_history(branch, name.name, newest_position, revision)
  }
}

fn compare(runs: [Posted], is_long: Bool, at: Slot) {
  with_server(() => {
    var model = Model {}
    if is_long {
      for number in 3..3 + filler_count {
        run = Posted { slot: 0, a: :passes, b: :fails_once }
        post_to_both(edit model, report_of("s{number}", number, run))
      }
    }

    for index, run in runs {
      post_to_both(edit model, report_of("r{index}", commit_number(run.slot, is_long), run))
      apply_to_both(edit model, run.then)
    }

    kill()
    start([])
    for branch in BranchName.all {
      compare_whole_histories(model, branch.name, commit_number(at, is_long))
      for environment in EnvironmentName.all {
        compare_histories(model, branch.name, environment.name, commit_number(at, is_long))
      }
    }

    for run in model.runs {
      expect served<Diagnosis>("/runs/{run.id}") == model.diagnosis(run)
    }

    for days in [1, 2, 30] {
      expect served<WasteReport>("/waste?days={days}") == model.waste(days)
    }
  })
}

test "the server agrees with the model, in any order of runs" (
  runs: Runs,
  is_long: Bool,
  at: Slot,
) {
  set_time_limit(120s)
  compare(runs, is_long, at)
}

// The flakes are the 20th tested commit from slot 3, and the 21st from slot 4.
test "the server agrees with the model where a flake is forgotten" {
  runs = [
    Posted { slot: 0, a: :fails_once, b: :fails_once },
    Posted { slot: 2, a: :flakes, b: :flakes },
    Posted { slot: 3, a: :passes, b: :fails_once },
    Posted { slot: 4, a: :fails_once, b: :fails_once },
    Posted { slot: 5, a: :passes, b: :fails_once },
  ]

  compare(runs, is_long: true, at: each(2, 3, 4))
}

// A run at one of 40 commits on which trunk has skipped the test, or else of a fork's own commit.
data Scattered { number: Number, tries: Tries, branch: BranchName, is_forked: Bool, is_early: Bool }
type Number = Int where 0 <= it < 40
type Scattering = List<Scattered> where it.size <= 8

fn Scattered.report(self, id: Str) -> Report {
  report = report_of(id, @number, Posted { slot: 0, a: @tries, branch: @branch })
  if @is_forked {
    Report { ..report, branch: "fork", commit: "f{@number}", position: @number }
  } else {
    report
  }
}

test "the server agrees with the model across long stretches of untested commits" (
  runs: Scattering,
  at: Number,
) {
  set_time_limit(120s)
  with_server(() => {
    var model = Model {}
    for index, run in runs {
      if run.is_early { post_to_both(edit model, run.report("r{index}")) }
    }

    for number in 0..40 {
      post_to_both(edit model, report_of("s{number}", number, Posted { slot: 0, a: :skips }))
    }

    for index, run in runs {
      if not run.is_early { post_to_both(edit model, run.report("r{index}")) }
    }

    track = Track { branch: "trunk", environment: "linux", test: "a" }
    query = "branch=trunk&environment=linux&test=a"
    expect served<History>("/history?{query}&at={at}") == model.history(track, at)
    expect served<History>("/history?{query}") == model.history(track, 39)
    expect served<BreakageList>("/breakages?{query}") == model.breakages(track, 39)
  })
}

// As in the program, a line is one revision of one branch. There are two of each.
data Line { is_fix: Bool, is_amended: Bool }

fn Line.branch(self) -> Text {
  if @is_fix { "fix" } else { "trunk" }
}

fn Line.revision(self) -> Int {
  if @is_amended { 1 } else { 0 }
}

// A base that's this far before its run.
data Start { line: Line, distance: Distance }
type Distance = Int where -1 <= it <= 3

// A run of a line's own commit, or else of one that any of them may have, at any position.
data Revised { line: Line, slot: Slot, tries: Tries, start: Start?, common: Slot?, on_mac: Tries? }

type Revising = List<Revised> where it.size <= 24

fn Revised.report(self, id: Str) -> Report {
  (branch, revision) = (@line.branch(), @line.revision())
  commit = if @common is some(number) { "c{number}" } else { "{branch}-{revision}-{@slot}" }
  report = run_of(branch, @slot, @tries.letters, revision, commit: commit, id: id)
  base = @start else return report
  on(report, base.line.branch(), max(@slot - base.distance, 0), base.line.revision())
}

test "the server agrees with the model on revisions and bases, and on which are refused" (
  runs: Revising,
  at: Slot,
) {
  set_time_limit(120s)
  with_server(() => {
    var model = Model {}
    for index, run in runs {
      report = run.report("r{index}")
      if model.refusal(report) is some(code) {
        expect post(report).text_at("error") == code
      } else {
        post_to_both(edit model, report)
        tries = run.on_mac else continue
        post_to_both(edit model, Report {
          ..report,
          id: "m{index}",
          environment: "mac",
          tests: [result_of("a", tries.letters)],
        })
      }
    }

    for branch in ["trunk", "fix"] {
      compare_histories(model, branch, "linux", at)
      compare_histories(model, branch, "linux", at, given: 0)
      compare_whole_histories(model, branch, at)
      compare_whole_histories(model, branch, at, given: 0)
    }

    for run in model.runs {
      expect served<Diagnosis>("/runs/{run.id}") == model.diagnosis(run)
    }

    expect served<WasteReport>("/waste") == model.waste(30)
  })
}

// After this commit, trunk gets a new revision, whose base leaves out its last few commits.
data Rewrite { after: Number, dropped: Dropped }
type Dropped = Int where 0 <= it <= 5
type Rewrites = List<Rewrite> where it.size <= 12

test "the server agrees with the model across untested commits in a chain of revisions" (
  rewrites: Rewrites,
  runs: Scattering,
  at: Number,
) {
  set_time_limit(120s)
  with_server(() => {
    var model = Model {}, revision = 0, base: Base? = none
    for number in 0..40 {
      skipped = report_of("s{number}", number, Posted { slot: 0, a: :skips })
      post_to_both(edit model, Report { ..skipped, revision, base })
      rewrite = rewrites.first_where(it => it.after == number) else continue
      base = Base { branch: "trunk", position: max(number - rewrite.dropped, 0), revision }
      revision += 1
    }

    for index, run in runs { post_to_both(edit model, run.report("r{index}")) }

    highest = model.highest_revision("trunk")
    track = Track { branch: "trunk", environment: "linux", test: "a", revision: highest }
    query = "branch=trunk&environment=linux&test=a"
    expect served<History>("/history?{query}&at={at}") == model.history(track, at)
    expect served<History>("/history?{query}") == model.history(track, 39)
    expect served<BreakageList>("/breakages?{query}") == model.breakages(track, 39)
  })
}

// A run of one test, which is retried for this long. There are few choices, so that tests often
// tie.
data Retried { test: Few, retry_ms: Few, passes: Bool, is_last_of_day: Bool }
type Few = Int where 1 <= it <= 6
type Retries = List<Retried> where it.size <= 24

test "the server's worst offenders are the model's, for any days and limit" (
  retries: Retries,
  days: Few,
) {
  set_time_limit(120s)
  with_server(() => {
    var model = Model {}
    for index, retried in retries {
      var result = result_of("t{retried.test}", if retried.passes { "FP" } else { "FF" })
      result.attempts[1].duration_ms = retried.retry_ms
      post_to_both(edit model, Report { ..run_of("main", index, "P"), tests: [result] })
      if retried.is_last_of_day { apply_to_both(edit model, :next_day) }
    }

    whole = model.waste(days)
    for limit in 1..=6 {
      expect served<WasteReport>("/waste?days={days}&limit={limit}")
        == WasteReport { ..whole, tests: copy whole.tests.first_items(limit) }
    }
  })
}

// A test's attempts on two commits, which between them can give it any label.
type Suite = List<(Tries, Tries)> where 1 <= it.size <= 9
data TestPage is Json { tests: List<Status>, next: Text? }

test "the pages of a filter have each test that the model gives that label, once and in order" (
  suite: Suite,
  limit: Few,
) {
  set_time_limit(120s)
  with_server(() => {
    var model = Model {}
    for position in [1, 2] {
      words = suite.map(tries => if position == 1 { tries.0.letters } else { tries.1.letters })
      post_to_both(edit model, run_of("main", position, words.join(" ")))
    }

    for label in ["healthy", "flaky", "broken", "unknown"] {
      path = "/tests?branch=main&environment=linux&label={label}&limit={limit}"
      var found = List<Status>(), next: Text? = ""
      while next is some(cursor) {
        page = served<TestPage>("{path}&cursor={cursor}")

        // A suite this small gets whole pages, and no empty one at the end.
        expect page.tests.size <= limit and (page.next is none or page.tests.size == limit)
        expect cursor == "" or not page.tests.is_empty()
        found.append(page.tests)
        next = page.next
      }

      expect found == model.tests("main", "linux", 2, 0).tests.filter(it => it.label == label)
    }
  })
}
