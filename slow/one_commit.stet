// Posts the largest runs of one commit to the built server, one after another. Each reads the rows
// that the last one wrote, while the store is merging them, and none may be refused. AGENTS.md says
// how to run this.
import ../test/built { check_total_waste, large_run, long_names, post_run }

const run_count = 100

fn main() {
  api = built.runner()
  server = built.start()
  for i in 0..run_count { post_run(api, large_run("r{i}", long_names)) }

  check_total_waste(api, run_count)
  built.stop(server)
}
