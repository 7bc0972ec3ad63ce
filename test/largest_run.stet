// Posts the largest runs that the limits allow to the built server, and reads them back after a
// kill.
import exec
import json
import tasks
import ./built { check, check_tests, large_run, retry_ms_per_run, start }

fn main() {
  api = built.runner()
  var server = start()

  // Each is just under 8 MiB: two with long names, on the same commit, and one with many attempts.
  for run in [
    large_run("names", 730, 1),
    large_run("again", 730, 1),
    large_run("attempts", 5, 19),
  ] {
    _ = api.post_json<json.RawJson>("/runs", json.encode(run))
  }

  // A suite's shards all finish at about the same time.
  shards = List.filled_by(16, i => json.encode(large_run("shard{i}", 730, 1)))
  _ = tasks.map(shards, shard => api.post_json<json.RawJson>("/runs", shard))

  _ = exec.stop(server, :kill, 0s)
  server = start()
  (branch, environment) = ("b".repeat(255), "e".repeat(255))
  check(api, "/runs/names?limit=200", "failures", 200)
  check(api, "/waste?limit=200", "tests", 200)
  check(api, "/tests?branch={branch}&environment={environment}&label=flaky&limit=200", "tests", 200)

  // This looks at every test.
  check_tests(
    api,
    "/tests?branch={branch}&environment={environment}&label=broken",
    [],
    time_limit: 30s,
  )

  waste = json.parse(api.get("/waste").body)
  if waste.at("retry_ms").int() != (3 + shards.size) * retry_ms_per_run { panic("a run was lost") }
  built.stop(server)
}
