// What the scripts in test/ and slow/ share. Each starts in an empty folder, with the built
// program's path in PROGRAM and its address in URL.
import exec
import json
import settings
import web
import ../src/report { Attempt, Outcome, Report, TestResult }

const token = "a-token-for-this-script"

// Starts the server on this folder of data, and waits until it says that it's ready.
pub fn start(folder: Str = "data") -> exec.Child {
  program = settings.program("PROGRAM") else panic("PROGRAM isn't set")
  options = exec.Start {
    output: :pipe,
    error: :inherit,
    overrides: exec.any_environment(),
    settings: [
      exec.any_env("DATA", folder),
      exec.EnvVar { name: "DEVELOPER_TOKENS", value: "dev:an-unused-developer-token" },
      exec.EnvVar { name: "RUNNER_TOKENS", value: "ci:a-token-for-this-script" },
      exec.EnvVar { name: "MAINTAINER_TOKENS", value: "mia:an-unused-maintainer-token" },
      exec.EnvVar { name: "STET_MEMORY", value: "2G" },  // the least that README.md asks for
    ],
  }

  :started(server) = exec.start(program, options) else panic("the server didn't start")
  if Exec.stream(server, :output)?.next() is none { panic("the server didn't start") }
  server
}

pub fn stop(server: exec.Child) {
  if exec.stop(server, :term, 10s) is not :exited(0) { panic("the server didn't stop cleanly") }
}

pub fn runner() -> web.Client {
  url = settings.url("URL") else panic("URL isn't set")
  web.Client { site: web.site(url), auth: web.bearer_from_secret(token, url), timeout: 5m }
}

// Panics unless the reply has a list of this size.
pub fn check(api: web.Client, path: Url, list: Str, size: Int) {
  reply = json.parse(api.get(path).body)
  if reply.at(list).items().count() != size { panic("a list has the wrong size") }
}

// Each run has 10,000 tests, of which the first 8,000 flake.
pub fn large_run(id: Str, name_size: Int, passes: Int) -> Report {
  tests = List.filled_by(10_000, i => {
    first: Outcome = if i < 8_000 { :failed } else { :passed }
    var attempts = List.filled(1 + passes, Attempt { outcome: :passed, duration_ms: 100 })
    attempts[0].outcome = first
    TestResult { name: i.zero_pad(name_size), attempts }
  })

  Report {
    id,
    branch: "b".repeat(255),
    commit: "c".repeat(64),
    position: 1,
    environment: "e".repeat(255),
    tests,
  }
}

// What each of those runs wastes.
pub const retry_ms_per_run = 8_000 * 100
