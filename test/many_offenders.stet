// Gives the built server more tests than fit in one request's memory. Every route that reads them
// still has to answer.
import json
import ./built { check_list_size, check_total_waste, large_run, long_names, post_run, TestSize }

const shard_count = 24
const name_size = long_names.name_size

fn main() {
  api = built.runner()
  server = built.start()
  for shard in 0..shard_count {
    // Each name begins with two digits for its shard.
    var run = large_run("shard{shard}", TestSize { ..long_names, name_size: name_size - 2 })
    for edit test in run.tests { test.name = shard.zero_pad(2) + test.name }
    post_run(api, run)
  }

  (branch, environment, name) = ("b".repeat(255), "e".repeat(255), 0.zero_pad(name_size))
  for (route, list, size) in [
    ("runs", "runs", shard_count),
    ("tests", "tests", 200),
    ("history", "commits", 1),
    ("breakages", "breakages", 0),
    ("waste", "tests", 200),
  ] {
    check_list_size(
      api,
      "/{route}?branch={branch}&environment={environment}&test={name}&limit=200",
      list,
      size,
    )
  }

  check_list_size(api, "/runs/shard0?limit=200", "failures", 200)
  check_total_waste(api, shard_count)

  // They all tie, so they're in the order of their names.
  waste = json.parse(api.get("/waste?limit=200").body)
  if waste.at("tests").item(199).at("test").text() != 199.zero_pad(name_size) {
    panic("the ranking is wrong")
  }

  built.stop(server)
}
