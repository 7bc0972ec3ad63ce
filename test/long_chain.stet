// Gives the built server a long chain of revisions, with a large suite at each end. If a read
// followed the chain again for each test, it would run out of time.
import ../src/report { Base, Report }
import ./built { check_list_size, check_tests, large_run, post_run, small_tests, TestSize }

const revision_count = 3_000

fn main() {
  api = built.runner()
  server = built.start()
  suite = Report {
    ..large_run("suite", small_tests),
    branch: "main",
    environment: "mac",
    position: 0,
  }

  post_run(api, suite)

  var base = Base { branch: "main", position: 0 }
  for revision in 1..=revision_count {
    run = Report {
      id: "r{revision}",
      branch: "pr",
      commit: "c{revision}",
      position: revision,
      environment: "linux",
      tests: [copy suite.tests[0]],
      revision,
      base,
    }

    post_run(api, run)
    base = Base { branch: "pr", position: revision, revision }
  }

  // The tests that flaked on main each fail once, so they'd be broken if a read stopped short.
  last = Report {
    ..large_run("last", TestSize { ..small_tests, later_passes: 0 }),
    branch: "pr",
    commit: "last",
    position: revision_count + 1,
    environment: "mac",
    revision: revision_count,
  }

  post_run(api, last)

  // This looks at every test.
  check_tests(api, "/tests?branch=pr&environment=mac&label=broken", [], time_limit: 30s)
  check_list_size(api, "/history?branch=pr&environment=mac&test=000000&limit=200", "commits", 200)
  check_list_size(api, "/breakages?branch=pr&environment=mac&test=000000", "breakages", 0)
  check_list_size(api, "/runs/last?limit=200", "failures", 200)
  built.stop(server)
}
