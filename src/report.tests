import ./helpers { run_of }

// "a" is skipped in each of these runs.
fn is_set_aside(failed: Int, passed: Int) -> Bool {
  run_of("main", 1, "S F*{failed} P*{passed}").is_machine_failure()
}

test "a run is set aside once 90% of its tests have failed" {
  expect is_set_aside(9, 1) and is_set_aside(90, 10)
  expect not is_set_aside(8, 2) and not is_set_aside(89, 10)
}

test "a small run isn't set aside" {
  expect is_set_aside(10, 0) and not is_set_aside(9, 0) and not is_set_aside(0, 0)
}

test "skipped tests don't make a dead machine look sound" {
  expect run_of("main", 1, "S F*10 S*100").is_machine_failure()
}

test "a machine that recovered in time for the retries still failed" {
  expect run_of("main", 1, "FP*10").is_machine_failure()
}
