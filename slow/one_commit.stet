// Posts the largest runs of one commit to the built server, one after another. Each reads the rows
// that the last one wrote, while the store is merging them, and none may be refused. AGENTS.md says
// how to run this.
import json
import ../test/built { large_run, retry_ms_per_run }

const run_count = 100

fn main() {
  api = built.runner()
  server = built.start()
  for i in 0..run_count {
    _ = api.post_json<json.RawJson>("/runs", json.encode(large_run("r{i}", 730, 1)))
  }

  waste = json.parse(api.get("/waste").body)
  if waste.at("retry_ms").int() != run_count * retry_ms_per_run { panic("a run was lost") }
  built.stop(server)
}
