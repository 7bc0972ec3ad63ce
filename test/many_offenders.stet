// Has the built server rank more tests than it could hold in one request's memory.
import json
import ./built { large_run, retry_ms_per_run }

const shard_count = 24

fn main() {
  api = built.runner()
  server = built.start()
  for shard in 0..shard_count {
    var run = large_run("shard{shard}", 728, 1)
    for edit test in run.tests { test.name = shard.zero_pad(2) + test.name }
    _ = api.post_json<json.RawJson>("/runs", json.encode(run))
  }

  waste = json.parse(api.get("/waste?limit=200").body)
  if waste.at("retry_ms").int() != shard_count * retry_ms_per_run { panic("the total is wrong") }

  // They all tie, so they're in the order of their names.
  if waste.at("tests").item(199).at("test").text() != 199.zero_pad(730) {
    panic("the ranking is wrong")
  }

  built.stop(server)
}
