// Starts the server on files that earlier releases wrote, with the layouts in saved/. first_layout/
// has `saved_runs`, and second_layout/ has `runs_of_main` and then `saved_pr`. upgraded_layout/ is
// first_layout/ as the second release left it, and is the only one with rows in `displaced`.
import json
import sim { FaultKind }
import server/scenarios { kill, power_loss, start }
import ./helpers {
  developer, expect_causes_from_main, labels, on, post, post_all, post_new, result_of, run_of,
  runner, span_at, token_settings, told,
}
import ./main
import ./report { Report }

with scenarios

const first_layout = embed "first_layout/"
const second_layout = embed "second_layout/"
const upgraded_layout = embed "upgraded_layout/"

// The runs in first_layout/ have names of their own, which a repeat has to match.
fn old_run(id: Str, branch: Str, commit: Str, position: Int, letters: Str) -> Report {
  run = run_of(branch, position, letters, commit: commit, id: id)
  Report { ..run, tests: [result_of("login", letters)] }
}

fn old_series(branch: Str, words: Str) -> List<Report> {
  letters = words.words().list()
  List.filled_by(letters.size, i => old_run("{branch}{i}", branch, "{branch}{i}", i, letters[i]))
}

// The tests are "F0" to "F11", and then "P0" and so on.
fn old_suite(id: Str, position: Int, words: Str) -> Report {
  var run = run_of("suite", position, words, commit: "suite{position}", id: id)
  for i, edit test in run.tests {
    test.name = if i < 12 { "F{i}" } else { "P{i - 12}" }
  }

  run
}

fn saved_runs() -> List<Report> {
  var runs = old_series("stray", "P FP P F FFF F")
  for (position, letters) in [(2, "P"), (3, "F"), (4, "S"), (5, "F")] {
    runs.push(old_run("r{position}", "main", "c{position}", position, letters))
  }

  runs.push(old_run("queued4", "queue", "c4", 4, "P"))

  // Another branch tests two of the skipped commits, and has one of them at another position.
  runs.append(old_series("long", "P" + " S".repeat(39) + " F"))
  runs.push(old_run("queued10", "queue", "long10", 10, "P"))
  runs.push(old_run("queued99", "queue", "long20", 99, "F"))

  runs.push(old_suite("sound", 0, "P*100"))
  runs.push(old_suite("broke", 1, "F*12 P*88"))
  runs.push(old_suite("retried", 1, "F*12"))
  runs.push(old_suite("dead", 1, "F*100"))
  runs
}

fn with_old_data(layout: [(Str, [u8])], scene: fn()) {
  paths = layout.map(file => "data/{file.0}")
  files = List.filled_by(paths.size, i => (paths[i][..], layout[i].1))
  scenarios.run(main.main, autostart: false, settings: token_settings, files: files, scene)
}

fn expect_todays_answers() {
  expect told("stray3") == "unclear, no span" and told("stray4") == "commit_in_span, 3 to 4"
  expect told("stray5") == "earlier_commit, 3 to 4"
  expect told("r5") == "this_commit, 5 to 5"
  expect told("long40") == "earlier_commit, 11 to 20"
  expect told("retried") == "this_commit, 1 to 1"
  expect told("dead", 11) == "this_commit, 1 to 1" and told("dead", 12) == "machine, no span"

  history = developer().get("/history?branch=long&test=login")
  expect span_at(history, "environments.0.breakage") == "11 to 20"
}

// A read only finds this pass if the commit's old place is known.
fn expect_later_pass_counts() {
  post_new(old_run("queued98", "queue", "long30", 98, "P"))
  expect told("long40") == "commit_in_span, 31 to 40"
}

test "runs that an older build saved get today's answers, and are still known as repeats" {
  with_old_data(each(first_layout, upgraded_layout), () => {
    for _ in 0..2 {
      start([])
      expect_todays_answers()
      for run in saved_runs() { expect post(run).status() == 200 }
      kill()
    }
  })
}

test "a commit that an older build saved can be tested later, at another position" {
  with_old_data(each(first_layout, upgraded_layout), () => {
    start([])
    expect_later_pass_counts()
  })
}

fn saved_pr() -> Report { run_of("pr", 41, "F F F") }

fn expect_answers_without_base() {
  for failure in 0..3 { expect told("pr-0-41", failure) == "commit_in_span, 0 to 41" }
  expect labels("main") == "healthy broken flaky"
  expect developer().get("/runs/pr-0-41").int_at("revision") == 0
  expect developer().get("/history?branch=main&test=c").text_at("environments.0.label") == "flaky"

  body = json.encode(saved_pr())
  expect body.contains(`,"revision":0`) and runner().post("/runs", body).status() == 200
  expect runner().post("/runs", body.replace(`,"revision":0`, "")).status() == 200
  expect post(on(saved_pr(), "main", 40)).text_at("error") == "id_taken"
  expect post(Report { ..saved_pr(), id: "x", position: 42 }).text_at("error") == "commit_moved"
}

fn post_base() { post_all([on(run_of("pr", 42, "F F F"), "main", 40)]) }

test "a run from before revisions keeps its answers, until a new run gives it a base" {
  with_old_data(second_layout, () => {
    start([])
    expect_answers_without_base()
    post_base()
    expect_causes_from_main()
    power_loss()
    start([])
    expect_causes_from_main()
  })
}

// A test only has time for some of its faults. So each set of files has one test with every kind,
// and another with just these, which are few enough that the gate tries them all.
const cuts: List<FaultKind> = [:crash, :power_loss]

fn after_faulty_upgrade(layout: [(Str, [u8])], kinds: [FaultKind], check: fn()) {
  with_old_data(layout, () => {
    simulate(only: kinds, () => start([]))
    power_loss()
    start([])
    check()
  })
}

test "whatever fails during the upgrade, the next start finishes it" {
  set_time_limit(120s)
  after_faulty_upgrade(first_layout, FaultKind.all, expect_todays_answers)
}

test "wherever the upgrade of the first release's data is cut off, the next start finishes it" {
  set_time_limit(120s)
  after_faulty_upgrade(first_layout, cuts, () => {
    expect_todays_answers()
    expect_later_pass_counts()
  })
}

test "whatever fails during the upgrade of the second release's data, the next start finishes it" {
  set_time_limit(120s)
  after_faulty_upgrade(second_layout, FaultKind.all, expect_answers_without_base)
}

test "wherever the upgrade of the second release's data is cut off, the next start finishes it" {
  set_time_limit(120s)
  after_faulty_upgrade(second_layout, cuts, () => {
    expect_answers_without_base()
    post_base()
    expect_causes_from_main()
  })
}

test "whatever fails during the upgrade of upgraded data, the next start finishes it" {
  set_time_limit(120s)
  after_faulty_upgrade(upgraded_layout, FaultKind.all, expect_todays_answers)
}

test "wherever the upgrade of upgraded data is cut off, the next start finishes it" {
  set_time_limit(120s)
  after_faulty_upgrade(upgraded_layout, cuts, () => {
    expect_todays_answers()
    expect_later_pass_counts()
  })
}
