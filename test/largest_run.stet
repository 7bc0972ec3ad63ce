// Posts the largest runs that the limits allow to the built server, and reads them back after a
// kill.
import exec
import json
import tasks
import ./built {
  check_list_size, check_tests, check_total_waste, large_run, long_names, many_attempts,
  post_encoded, post_run, start,
}

fn main() {
  api = built.runner()
  var server = start()

  // Each is just under 8 MiB: two with long names, on the same commit, and one with many attempts.
  post_run(api, large_run("names", long_names))
  post_run(api, large_run("again", long_names))
  post_run(api, large_run("attempts", many_attempts))

  // A suite's shards all finish at about the same time.
  shards = List.filled_by(16, i => json.encode(large_run("shard{i}", long_names)))
  _ = tasks.map(shards, shard => post_encoded(api, shard))

  _ = exec.stop(server, :kill, 0s)
  server = start()
  (branch, environment) = ("b".repeat(255), "e".repeat(255))
  check_list_size(api, "/runs/names?limit=200", "failures", 200)
  check_list_size(api, "/waste?limit=200", "tests", 200)
  check_list_size(
    api,
    "/tests?branch={branch}&environment={environment}&label=flaky&limit=200",
    "tests",
    200,
  )

  // This looks at every test.
  check_tests(
    api,
    "/tests?branch={branch}&environment={environment}&label=broken",
    [],
    time_limit: 30s,
  )

  check_total_waste(api, 3 + shards.size)
  built.stop(server)
}
