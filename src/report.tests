import ./helpers { run_at, with_tests }

// "login" is skipped in each of these runs.
fn is_set_aside(failed: Int, passed: Int) -> Bool {
  with_tests(with_tests(run_at("a", 1, "S"), failed, "F"), passed, "P").is_machine_failure()
}

test "a run is set aside once 90% of its tests have failed" {
  expect is_set_aside(9, 1) and is_set_aside(90, 10)
  expect not is_set_aside(8, 2) and not is_set_aside(89, 10)
}

test "a small run isn't set aside" {
  expect is_set_aside(10, 0) and not is_set_aside(9, 0) and not is_set_aside(0, 0)
}

test "skipped tests don't make a dead machine look sound" {
  expect with_tests(with_tests(run_at("a", 1, "S"), 10, "F"), 100, "S").is_machine_failure()
}

test "a machine that recovered in time for the retries still failed" {
  expect with_tests(run_at("a", 1, "FP"), 9, "FP").is_machine_failure()
}
