// Filters three large or nightly suites by label, on the built server. Each page has to come within
// 10 s. AGENTS.md says how to run this.
import web
import ../src/report { Base, Report }
import ../test/built { check_tests, post_commit, post_run, suite_run }

fn post_shards(api: web.Client, position: Int, count: Int) {
  for shard in 0..count {
    post_run(api, suite_run(position, shard * 10_000, 10_000, flaky: [0]))
  }
}

fn nightly_with_requests(api: web.Client) {
  for position in 0..=2_100 {
    post_commit(api, position)
    if position % 100 == 0 { post_run(api, suite_run(position, 0, 3_000, flaky: [0])) }
    if position % 2 == 0 {
      name = "pr-{position}"
      run = suite_run(position + 1, 0, 3_000, flaky: [0])
      base = Base { branch: "main", position }
      post_run(api, Report { ..run, id: name, branch: name, commit: name, base })
    }
  }
}

fn nightly_in_shards(api: web.Client) {
  for position in 0..=2_100 {
    post_commit(api, position)
    if position % 100 == 0 { post_shards(api, position, 5) }
  }
}

fn huge(api: web.Client) {
  for position in 0..30 { post_shards(api, position, 40) }
}

fn try_suite<E>(folder: Str, post_runs: fn(web.Client) fails E) {
  api = built.runner()
  server = built.start(folder)
  post_runs(api)
  check_tests(api, "/tests?branch=main&environment=mac&label=flaky", ["000000"])
  check_tests(api, "/tests?branch=main&environment=mac&label=flaky&limit=1", ["000000"])
  check_tests(api, "/tests?branch=main&environment=mac&label=broken", [])
  built.stop(server)
}

fn main() {
  try_suite("requests", nightly_with_requests)
  try_suite("shards", nightly_in_shards)
  try_suite("huge", huge)
}
