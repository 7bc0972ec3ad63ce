// Gives the built server more tests than fit in one request's memory. Every route that reads them
// still has to answer.
import json
import ./built { check, large_run, retry_ms_per_run }

const shard_count = 24

fn main() {
  api = built.runner()
  server = built.start()
  for shard in 0..shard_count {
    var run = large_run("shard{shard}", 728, 1)
    for edit test in run.tests { test.name = shard.zero_pad(2) + test.name }
    _ = api.post_json<json.RawJson>("/runs", json.encode(run))
  }

  (branch, environment, name) = ("b".repeat(255), "e".repeat(255), 0.zero_pad(730))
  for (route, list, size) in [
    ("runs", "runs", shard_count),
    ("tests", "tests", 200),
    ("history", "commits", 1),
    ("breakages", "breakages", 0),
    ("waste", "tests", 200),
  ] {
    check(
      api,
      "/{route}?branch={branch}&environment={environment}&test={name}&limit=200",
      list,
      size,
    )
  }

  check(api, "/runs/shard0?limit=200", "failures", 200)
  waste = json.parse(api.get("/waste?limit=200").body)
  if waste.at("retry_ms").int() != shard_count * retry_ms_per_run { panic("the total is wrong") }

  // They all tie, so they're in the order of their names.
  if waste.at("tests").item(199).at("test").text() != 199.zero_pad(730) {
    panic("the ranking is wrong")
  }

  built.stop(server)
}
