// Posts the largest runs of several shapes to the built server, in a long row and in a crowd. It
// has to save them all, and may only ask a runner to come back later, with 503. AGENTS.md says how
// to run this.
import error
import json
import tasks
import web
import ../src/report { Report }
import ../test/built {
  check_total_waste, large_run, long_names, many_attempts, post_encoded, some_of_both, TestSize,
}

// Each is just under 8 MiB, and its commit is new, so that it adds as many rows as a run can.
fn encoded_run(position: Int, size: TestSize) -> Text {
  run = large_run("r{position}", size)
  json.encode(Report { ..run, position, commit: position.zero_pad(64) })
}

fn post_patiently(api: web.Client, run: Str) {
  for _ in 0..10 {
    post_encoded(api, run) catch error.Error { status: 503, .. } {
      _ = tasks.sleep(5s)
      continue
    }

    return
  }

  panic("the server stayed busy")
}

fn main() {
  api = built.runner()
  server = built.start()
  var posted = 0
  for size in [long_names, some_of_both, many_attempts] {
    for at_once in [1, 64] {
      runs = List.filled_by(64, i => encoded_run(posted + i, size))
      _ = tasks.map(runs, max_tasks: at_once, run => post_patiently(api, run))
      posted += runs.size
    }
  }

  check_total_waste(api, posted)
  built.stop(server)
}
