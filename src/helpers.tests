// Clients and sample data for the tests.
import json
import server/scenarios { Reply, TestClient, as_user }
import ./main
import ./report { Attempt, Base, Report, TestResult }

pub const token_settings: List<Text> = [
  "DEVELOPER_TOKENS=dev:dev-token-0123456789",
  "RUNNER_TOKENS=ci:ci-token-0123456789",
  "MAINTAINER_TOKENS=mia:mia-token-0123456789",
]

pub fn with_server(scene: fn()) { scenarios.run(main.main, settings: token_settings, scene) }

fn client(name: Str) -> TestClient {
  as_user(name).with_header("authorization", "Bearer {name}-token-0123456789")
}

pub fn developer() -> TestClient { client("dev") }
pub fn runner() -> TestClient { client("ci") }
pub fn maintainer() -> TestClient { client("mia") }

// Each letter is an attempt: P passed in 100 ms, F failed in 1,000 and S was skipped in 10,000.
// Each takes 1 ms more for every attempt before it, so a total shows which attempts were added up.
pub fn attempts(letters: Str) -> List<Attempt> {
  List.filled_by(letters.size, index => match letters[index] {
    'P' => Attempt { outcome: :passed, duration_ms: 100 + index }
    'F' => Attempt { outcome: :failed, duration_ms: 1_000 + index }
    'S' => Attempt { outcome: :skipped, duration_ms: 10_000 + index }
    else => panic("not an outcome")
  })
}

pub fn result_of(name: Str, letters: Str) -> TestResult {
  TestResult { name, attempts: attempts(letters) }
}

// The tests are "a" to "z", and then "t26" and so on.
pub fn test_name(index: Int) -> Text {
  if index < 26 { "abcdefghijklmnopqrstuvwxyz"[index..index + 1] } else { "t{index}" }
}

// Each word has the next test's attempts. "F*12" is twelve tests, and "-" is one that's left out.
fn results_of(words: Str) -> List<TestResult> {
  var results = List<TestResult>(), index = 0
  for word in words.words() {
    (letters, count) = word.cut('*')
    for _ in 0..((count else "1").to_int() else panic("not a count")) {
      if letters != "-" { results.push(result_of(test_name(index), letters)) }
      index += 1
    }
  }

  results
}

// Adds twenty tests that failed to these words, so that their run is set aside.
pub fn dead(words: Str) -> Text { "{words} F*20" }

// A run with the tests that `words` gives. Unless they're given, its commit and its id are both
// like "pr-0-41", for revision 0 and position 41. Off linux, the id is like "pr-0-41-mac".
pub fn run_of(
  branch: Str,
  position: Int,
  words: Str,
  revision: Int = 0,
  environment: Str = "linux",
  commit: Str? = none,
  id: Str? = none,
) -> Report {
  name = "{branch}-{revision}-{position}"
  usual_id = if environment == "linux" { name } else { "{name}-{environment}" }
  Report {
    id: id else usual_id,
    branch,
    commit: commit else name,
    position,
    environment,
    tests: results_of(words),
    revision,
  }
}

// The same run, with this base.
pub fn on(take report: Report, branch: Str, position: Int, revision: Int = 0) -> Report {
  Report { ..report, base: Base { branch, position, revision } }
}

pub fn post(report: Report) -> Reply { runner().post("/runs", json.encode(report)) }

// Posts a run that has to be accepted as a new one.
pub fn post_new(report: Report) { expect post(report).status() == 201 }

pub fn post_all(reports: [Report]) {
  for report in reports { post_new(report) }
}

// Posts a run of "a" for each word's attempts, on main's commits from position `first` on.
pub fn post_series(words: Str, first: Int = 0) {
  for index, letters in words.words().list() { post_new(run_of("main", first + index, letters)) }
}

// Returns the span that's at `path` in a reply, as in "3 to 4".
pub fn span_at(reply: Reply, path: Str) -> Text {
  if reply.json_at(path) == "null" { return "no span" }
  (from, to) = (reply.int_at("{path}.from_position"), reply.int_at("{path}.to_position"))
  "{from} to {to}"
}

// Returns what a run is told of one of its failures, as in "commit_in_span, 3 to 4".
pub fn told(run_id: Str, failure: Int = 0) -> Text {
  reply = developer().get("/runs/{run_id}?cursor={failure}&limit=1")
  reply.text_at("failures.0.cause") + ", " + span_at(reply, "failures.0.breakage")
}

pub fn conclusion_of(run_id: Str) -> Text {
  developer().get("/runs/{run_id}").text_at("conclusion")
}

// On main, "a" is healthy, "b" is broken and "c" is flaky.
pub fn runs_of_main() -> List<Report> {
  [run_of("main", 38, "P P FP"), run_of("main", 39, "P F P"), run_of("main", 40, "P F P")]
}

// Checks what pr's run at 41 is told, once it's on those, if it fails all three.
pub fn expect_causes_from_main() {
  expect conclusion_of("pr-0-41") == "blocked"
  expect told("pr-0-41", 0) == "this_commit, 41 to 41"
  expect told("pr-0-41", 1) == "broken_on_base, 39 to 39"
  expect told("pr-0-41", 2) == "unclear, no span"
}

// Returns the labels that /tests lists for linux, as in "healthy broken".
pub fn labels(branch: Str, more: Str = "") -> Text {
  reply = developer().get("/tests?branch={branch}&environment=linux{more}")
  List.filled_by(reply.int_at("tests.size"), i => reply.text_at("tests.{i}.label")).join(" ")
}

// Returns the counts of "a" on main's newest commit, on linux.
pub fn passes_and_failures() -> (Int, Int) {
  reply = developer().get("/history?branch=main&environment=linux&test=a")
  (reply.int_at("commits.0.passes"), reply.int_at("commits.0.failures"))
}
