// Posts the largest runs of several shapes to the built server, in a long row and in a crowd. It
// has to save them all, and may only ask a runner to come back later, with 503. AGENTS.md says how
// to run this.
import error
import json
import tasks
import web
import ../src/report { Report }
import ../test/built { large_run, retry_ms_per_run }

// Each is just under 8 MiB, and its commit is new, so that it adds as many rows as a run can.
fn run_of(position: Int, name_size: Int, passes: Int) -> Text {
  run = large_run("r{position}", name_size, passes)
  json.encode(Report { ..run, position, commit: position.zero_pad(64) })
}

fn post_patiently(api: web.Client, run: Str) {
  for _ in 0..10 {
    _ = api.post_json<json.RawJson>("/runs", run) catch error.Error { status: 503, .. } {
      _ = tasks.sleep(5s)
      continue
    }

    return
  }

  panic("the server stayed busy")
}

fn main() {
  api = built.runner()
  server = built.start()
  var posted = 0
  for (name_size, passes) in [(730, 1), (380, 10), (5, 19)] {
    for at_once in [1, 64] {
      runs = List.filled_by(64, i => run_of(posted + i, name_size, passes))
      _ = tasks.map(runs, max_tasks: at_once, run => post_patiently(api, run))
      posted += runs.size
    }
  }

  waste = json.parse(api.get("/waste").body)
  if waste.at("retry_ms").int() != posted * retry_ms_per_run { panic("a run was lost") }
  built.stop(server)
}
