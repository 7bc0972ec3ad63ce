// Posts the largest runs that the limits allow to the built server, and reads them back after a
// kill. It starts in an empty folder, with the program's path in PROGRAM and its address in URL.
import exec
import json
import settings
import tasks
import web
import ../src/report { Attempt, Outcome, Report, TestResult }

const token = "a-token-for-this-script"

// Starts the server, and waits until it says that it's ready.
fn start() -> exec.Child {
  program = settings.program("PROGRAM") else panic("PROGRAM isn't set")
  options = exec.Start {
    output: :pipe,
    error: :inherit,
    overrides: exec.any_environment(),
    settings: [
      exec.EnvVar { name: "DEVELOPER_TOKENS", value: "dev:an-unused-developer-token" },
      exec.EnvVar { name: "RUNNER_TOKENS", value: "ci:a-token-for-this-script" },
      exec.EnvVar { name: "MAINTAINER_TOKENS", value: "mia:an-unused-maintainer-token" },
      exec.EnvVar { name: "STET_MEMORY", value: "1G" },  // the least that README.md asks for
    ],
  }

  :started(server) = exec.start(program, options) else panic("the server didn't start")
  if Exec.stream(server, :output)?.next() is none { panic("the server didn't start") }
  server
}

// Each run has 10,000 tests, of which the first 8,000 flake.
fn large_run(id: Str, name_size: Int, passes: Int) -> Report {
  tests = List.filled_by(10_000, i => {
    first: Outcome = if i < 8_000 { :failed } else { :passed }
    var attempts = List.filled(1 + passes, Attempt { outcome: :passed, duration_ms: 100 })
    attempts[0].outcome = first
    TestResult { name: i.zero_pad(name_size), attempts }
  })

  Report {
    id,
    branch: "b".repeat(255),
    commit: "c".repeat(64),
    position: 1,
    environment: "e".repeat(255),
    tests,
  }
}

fn check(api: web.Client, path: Url, list: Str, size: Int) {
  reply = json.parse(api.get(path).body)
  if reply.at(list).items().count() != size { panic("a list has the wrong size") }
}

fn main() {
  url = settings.url("URL") else panic("URL isn't set")
  api = web.Client { site: web.site(url), auth: web.bearer_from_secret(token, url), timeout: 60s }
  var server = start()

  // Each is just under 8 MiB: two with long names, on the same commit, and one with many attempts.
  for run in [
    large_run("names", 730, 1),
    large_run("again", 730, 1),
    large_run("attempts", 5, 19),
  ] {
    _ = api.post_json<json.RawJson>("/runs", json.encode(run))
  }

  // A suite's shards all finish at about the same time.
  shards = List.filled_by(16, i => json.encode(large_run("shard{i}", 730, 1)))
  _ = tasks.map(shards, shard => api.post_json<json.RawJson>("/runs", shard))

  _ = exec.stop(server, :kill, 0s)
  server = start()
  (branch, environment) = ("b".repeat(255), "e".repeat(255))
  check(api, "/runs/names?limit=200", "failures", 200)
  check(api, "/waste?limit=200", "tests", 200)
  check(api, "/tests?branch={branch}&environment={environment}&label=flaky&limit=200", "tests", 200)

  // This looks at every test.
  check(api, "/tests?branch={branch}&environment={environment}&label=broken", "tests", 0)

  waste = json.parse(api.get("/waste").body)
  if waste.at("retry_ms").int() != (3 + shards.size) * 8_000 * 100 { panic("a run was lost") }
  if exec.stop(server, :term, 10s) is not :exited(0) { panic("the server didn't stop cleanly") }
}
