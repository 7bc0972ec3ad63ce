// What the scripts in test/ and slow/ share. Each starts in an empty folder, with the built
// program's path in PROGRAM and its address in URL.
import exec
import json { Json }
import settings
import web
import ../src/report { Attempt, Outcome, Report, TestResult }

const token = "a-token-for-this-script"

// Starts the server on this folder of data, and waits until it says that it's ready.
pub fn start(folder: Str = "data") -> exec.Child {
  program = settings.program("PROGRAM") else panic("PROGRAM isn't set")
  options = exec.Start {
    output: :pipe,
    error: :inherit,
    overrides: exec.any_environment(),
    settings: [
      exec.any_env("DATA", folder),
      exec.EnvVar { name: "DEVELOPER_TOKENS", value: "dev:an-unused-developer-token" },
      exec.EnvVar { name: "RUNNER_TOKENS", value: "ci:a-token-for-this-script" },
      exec.EnvVar { name: "MAINTAINER_TOKENS", value: "mia:an-unused-maintainer-token" },
      exec.EnvVar { name: "STET_MEMORY", value: "2G" },  // the least that README.md asks for
    ],
  }

  :started(server) = exec.start(program, options) else panic("the server didn't start")
  if Exec.stream(server, :output)?.next() is none { panic("the server didn't start") }
  server
}

pub fn stop(server: exec.Child) {
  if exec.stop(server, :term, 10s) is not :exited(0) { panic("the server didn't stop cleanly") }
}

pub fn runner() -> web.Client {
  url = settings.url("URL") else panic("URL isn't set")
  web.Client { site: web.site(url), auth: web.bearer_from_secret(token, url), timeout: 5m }
}

// Posts a run. Fails if it's refused.
pub fn post_run(api: web.Client, run: Report) { post_encoded(api, json.encode(run)) }

// Large runs that have to arrive together are encoded beforehand, and posted with this.
pub fn post_encoded(api: web.Client, run: Str) { _ = api.post_json<json.RawJson>("/runs", run) }

// Panics unless the reply has a list of this size.
pub fn check_list_size(api: web.Client, path: Url, list: Str, size: Int) {
  reply = json.parse(api.get(path).body)
  if reply.at(list).items().count() != size { panic("a list has the wrong size") }
}

pub data Listed { test: Text }
pub data TestPage is Json { tests: List<Listed>, next: Text? }

pub const page_time_limit = 10s

// Reads a page of /tests. Panics if that takes too long, or if its `next` doesn't move on.
pub fn test_page(
  api: web.Client,
  path: Url,
  cursor: Str = "",
  time_limit: Duration = page_time_limit,
) -> TestPage {
  started = Clock.monotonic()
  page = api.get_json<TestPage>("{path}&cursor={cursor}")
  if Clock.monotonic() - started > time_limit { panic("a page took over {time_limit}") }
  if page.next == cursor { panic("a page's cursor didn't move on") }
  page
}

// Follows `next` to the end, and panics unless the pages together have just these tests, and
// come within the time limit.
pub fn check_tests(api: web.Client, path: Url, expected: [Text], time_limit: Duration = forever) {
  started = Clock.monotonic()
  var found = List<Text>(), next: Text? = ""
  while next is some(cursor) {
    page = test_page(api, path, cursor)
    found.append(page.tests.map(listed => listed.test))
    next = page.next
  }

  if found != expected { panic("the pages have the wrong tests") }
  if Clock.monotonic() - started > time_limit { panic("the pages took too long") }
}

// Posts a run of main's commit at this position on linux, with one test.
pub fn post_commit(api: web.Client, position: Int) {
  run = Report {
    ..suite_run(position, 0, 1, flaky: []),
    id: "linux-{position}",
    environment: "linux",
  }

  post_run(api, run)
}

// A run of main's commit at this position on mac, with `count` tests from number `first` on. Those
// in `flaky` fail and then pass, and the rest pass.
pub fn suite_run(
  position: Int,
  first: Int,
  count: Size,
  flaky: [Int],
  name_size: Int = 6,
) -> Report {
  (failed, passed) =
    (Attempt { outcome: :failed, duration_ms: 1 }, Attempt { outcome: :passed, duration_ms: 1 })
  tests = List.filled_by(count, i => TestResult {
    name: (first + i).zero_pad(name_size),
    attempts: if flaky.has(first + i) { [failed, passed] } else { [passed] },
  })

  Report {
    id: "mac-{position}-{first}",
    branch: "main",
    commit: "c{position}",
    position,
    environment: "mac",
    tests,
  }
}

// How large each test of a `large_run` is: the bytes in its name, and the passes that follow its
// first attempt.
pub data TestSize { name_size: Int, later_passes: Int }

// Each of these three makes a run of just under 8 MiB.
pub const long_names = TestSize { name_size: 730, later_passes: 1 }
pub const many_attempts = TestSize { name_size: 5, later_passes: 19 }
pub const some_of_both = TestSize { name_size: 380, later_passes: 10 }

// These tests have the same names as those of a `suite_run`.
pub const small_tests = TestSize { name_size: 6, later_passes: 1 }

// A run has 10,000 tests, of which the first 8,000 fail their first attempt.
pub fn large_run(id: Str, size: TestSize) -> Report {
  tests = List.filled_by(10_000, i => {
    first: Outcome = if i < 8_000 { :failed } else { :passed }
    var attempts =
      List.filled(1 + size.later_passes, Attempt { outcome: :passed, duration_ms: 100 })
    attempts[0].outcome = first
    TestResult { name: i.zero_pad(size.name_size), attempts }
  })

  Report {
    id,
    branch: "b".repeat(255),
    commit: "c".repeat(64),
    position: 1,
    environment: "e".repeat(255),
    tests,
  }
}

// Panics unless /waste has the retries of just this many large runs, which each have 8,000.
pub fn check_total_waste(api: web.Client, run_count: Int) {
  total = json.parse(api.get("/waste").body).at("retry_ms").int()
  if total != run_count * 8_000 * 100 { panic("a run was lost, or counted twice") }
}
