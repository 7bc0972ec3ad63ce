// Clients and sample data for the tests.
import json
import server/scenarios { Reply, TestClient, as_user }
import ./main
import ./report { Attempt, Base, Report, TestResult }

pub const token_settings: List<Text> = [
  "DEVELOPER_TOKENS=dev:dev-token-0123456789",
  "RUNNER_TOKENS=ci:ci-token-0123456789",
  "MAINTAINER_TOKENS=mia:mia-token-0123456789",
]

pub fn with_server(scene: fn()) { scenarios.run(main.main, settings: token_settings, scene) }

fn client(name: Str) -> TestClient {
  as_user(name).with_header("authorization", "Bearer {name}-token-0123456789")
}

pub fn developer() -> TestClient { client("dev") }
pub fn runner() -> TestClient { client("ci") }
pub fn maintainer() -> TestClient { client("mia") }

// Each letter is an attempt: P passed in 100 ms, F failed in 1,000 and S was skipped in 10,000.
// Each takes 1 ms more for every attempt before it, so a total shows which attempts were added up.
pub fn attempts(letters: Str) -> List<Attempt> {
  List.filled_by(letters.size, index => match letters[index] {
    'P' => Attempt { outcome: :passed, duration_ms: 100 + index }
    'F' => Attempt { outcome: :failed, duration_ms: 1_000 + index }
    'S' => Attempt { outcome: :skipped, duration_ms: 10_000 + index }
    else => panic("not an outcome")
  })
}

pub fn result_of(name: Str, letters: Str) -> TestResult {
  TestResult { name, attempts: attempts(letters) }
}

// A run of one test, "login", on main and linux. The commit at position 7 is "c7".
pub fn run_at(id: Str, position: Int, letters: Str) -> Report {
  Report {
    id,
    branch: "main",
    commit: "c{position}",
    position,
    environment: "linux",
    tests: [result_of("login", letters)],
  }
}

// The same run, with more tests that each made these attempts.
pub fn with_tests(take report: Report, count: Int, letters: Str) -> Report {
  for i in 0..count { report.tests.push(result_of("{letters}{i}", letters)) }
  report
}

// A run in which "login" made these attempts, and twenty other tests failed.
pub fn dead_run_at(id: Str, position: Int, letters: Str) -> Report {
  with_tests(run_at(id, position, letters), 20, "F")
}

pub fn post(report: Report) -> Reply { runner().post("/runs", json.encode(report)) }

// Posts a run for each word's attempts, from position `first` on. The run at position 7 is "r7".
pub fn post_series(words: Str, first: Int = 0) {
  for index, letters in words.words().list() {
    expect post(run_at("r{first + index}", first + index, letters)).status() == 201
  }
}

// Returns the span that's at `path` in a reply, as in "3 to 4".
pub fn span_at(reply: Reply, path: Str) -> Text {
  if reply.json_at(path) == "null" { return "no span" }
  (from, to) = (reply.int_at("{path}.from_position"), reply.int_at("{path}.to_position"))
  "{from} to {to}"
}

// Returns what a run is told of one of its failures, as in "commit_in_span, 3 to 4".
pub fn told(run_id: Str, failure: Int = 0) -> Text {
  reply = developer().get("/runs/{run_id}?cursor={failure}&limit=1")
  reply.text_at("failures.0.cause") + ", " + span_at(reply, "failures.0.breakage")
}

pub fn conclusion_of(run_id: Str) -> Text {
  developer().get("/runs/{run_id}").text_at("conclusion")
}

// A run of main's commit at this position, on a merge queue's branch.
pub fn queued(position: Int, letters: Str) -> Report {
  Report { ..run_at("queued{position}", position, letters), branch: "queue" }
}

// A run of the tests "F0" to "F11", with these attempts, and of `others` more from "P0" on.
pub fn suite_at(id: Str, position: Int, twelve: Str, others: Int = 0, rest: Str = "P") -> Report {
  twelve_tests = List.filled_by(12, i => result_of("F{i}", twelve))
  tests = twelve_tests + List.filled_by(others, i => result_of("P{i}", rest))
  Report { ..run_at(id, position, "P"), branch: "suite", commit: "suite{position}", tests }
}

// A run of a commit that only this revision has. Its id and its commit are both like "pr-0-41".
// Each word has the attempts of one test, and those are named "a", "b" and "c".
pub fn run_of(branch: Str, position: Int, words: Str, revision: Int = 0) -> Report {
  id = "{branch}-{revision}-{position}"
  letters = words.words().list()
  tests = List.filled_by(letters.size, i => result_of(["a", "b", "c"][i], letters[i]))
  Report { id, branch, commit: id, position, environment: "linux", tests, revision }
}

// The same run, with this base.
pub fn on(take report: Report, branch: Str, position: Int, revision: Int = 0) -> Report {
  Report { ..report, base: Base { branch, position, revision } }
}

// On main, "a" is healthy, "b" is broken and "c" is flaky.
pub fn runs_of_main() -> List<Report> {
  [run_of("main", 38, "P P FP"), run_of("main", 39, "P F P"), run_of("main", 40, "P F P")]
}

// Checks what pr's run at 41 is told, once it's on those, if it fails all three.
pub fn expect_causes_from_main() {
  expect conclusion_of("pr-0-41") == "blocked"
  expect told("pr-0-41", 0) == "this_commit, 41 to 41"
  expect told("pr-0-41", 1) == "broken_on_base, 39 to 39"
  expect told("pr-0-41", 2) == "unclear, no span"
}

pub fn post_all(reports: [Report]) {
  for report in reports { expect post(report).status() == 201 }
}

// Returns the labels that /tests lists for linux, as in "healthy broken".
pub fn labels(branch: Str, more: Str = "") -> Text {
  reply = developer().get("/tests?branch={branch}&environment=linux{more}")
  List.filled_by(reply.int_at("tests.size"), i => reply.text_at("tests.{i}.label")).join(" ")
}
