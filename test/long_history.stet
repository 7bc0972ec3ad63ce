// Gives the built server a long branch, and then a large suite that none of those commits tested.
// If a read looked at each of them for each test, it would run out of time.
import ../src/report { Report }
import ./built { check_list_size, check_tests, large_run, post_commit, post_run, small_tests }

const commit_count = 3_000

fn main() {
  api = built.runner()
  server = built.start()
  suite = Report { ..large_run("suite", small_tests), branch: "main", environment: "mac" }
  for position in 0..commit_count { post_commit(api, position) }
  post_run(api, Report { ..suite, position: commit_count })

  // This looks at every test.
  check_tests(api, "/tests?branch=main&environment=mac&label=broken", [], time_limit: 30s)
  check_list_size(api, "/runs/suite?limit=200", "failures", 200)
  built.stop(server)
}
