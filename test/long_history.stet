// Gives the built server a long branch, and then a large suite that none of those commits tested.
// If a read looked at each of them for each test, it would run out of time.
import json
import ../src/report { Report }
import ./built { check, check_tests, large_run }

const commit_count = 3_000

fn main() {
  api = built.runner()
  server = built.start()
  suite = Report { ..large_run("suite", 5, 1), branch: "main", environment: "mac" }
  for position in 0..commit_count {
    run = Report {
      id: "r{position}",
      branch: "main",
      commit: "c{position}",
      position,
      environment: "linux",
      tests: [copy suite.tests[0]],
    }

    _ = api.post_json<json.RawJson>("/runs", json.encode(run))
  }

  _ = api.post_json<json.RawJson>("/runs", json.encode(Report { ..suite, position: commit_count }))

  // This looks at every test.
  check_tests(api, "/tests?branch=main&environment=mac&label=broken", [], time_limit: 30s)
  check(api, "/runs/suite?limit=200", "failures", 200)
  built.stop(server)
}
