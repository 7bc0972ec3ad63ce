import server/scenarios { Reply, day, move_clock }
import ./helpers { dead_run_at, developer, post, run_at, with_server, with_tests }

with scenarios

fn waste_report(query: Str = "") -> Reply { developer().get("/waste?{query}") }

test "tests are ranked by the time of the attempts that followed a failure" {
  with_server(() => {
    var report = run_at("a", 1, "FSP")
    for letters in ["FFF", "PP", "SP", "F", "PF"] { report = with_tests(report, 1, letters) }
    _ = post(report)

    ranking = waste_report()
    expect ranking.int_at("tests.size") == 3 and ranking.int_at("retry_ms") == 1_001 + 1_002 + 102
    expect ranking.text_at("tests.0.test") == "FFF0" and ranking.int_at("tests.0.retries") == 2
    expect ranking.text_at("tests.1.test") == "login" and ranking.int_at("tests.1.flakes") == 1
    expect ranking.text_at("tests.2.test") == "PF0" and ranking.int_at("tests.2.retry_ms") == 0

    top = waste_report("limit=1")
    expect top.int_at("tests.size") == 1 and top.int_at("retry_ms") == 1_001 + 1_002 + 102
  })
}

test "building a commit again is a retry only until the test has passed" {
  with_server(() => {
    for index, letters in ["F", "S", "P", "P"] { _ = post(run_at("r{index}", 1, letters)) }
    expect waste_report().int_at("retry_ms") == 100 and waste_report().int_at("tests.0.flakes") == 1
  })
}

test "no test is charged for a machine's failure" {
  with_server(() => {
    _ = post(with_tests(run_at("a", 1, "FF"), 9, "FP"))
    _ = post(run_at("b", 1, "P"))
    expect waste_report().int_at("set_aside_retry_ms") == 1_001 + 9 * 101
    expect waste_report().int_at("tests.size") == 0
  })
}

test "a retry is charged its own time, and not that of the failure or a skip before it" {
  with_server(() => {
    _ = post(run_at("a", 1, "PFSP"))
    expect waste_report().int_at("tests.0.retry_ms") == 103
    _ = post(run_at("b", 2, "SF"))
    _ = post(run_at("c", 2, "SSSSP"))
    expect waste_report().int_at("tests.0.retry_ms") == 103 + 104
  })
}

test "a run that was set aside neither retries another run nor is retried by one" {
  with_server(() => {
    _ = post(dead_run_at("a", 1, "F"))
    _ = post(run_at("b", 1, "F"))
    _ = post(dead_run_at("c", 1, "P"))
    expect waste_report().int_at("retry_ms") == 0
    expect waste_report().int_at("set_aside_retry_ms") == 0
    _ = post(run_at("d", 1, "P"))
    expect waste_report().int_at("retry_ms") == 100
  })
}

test "only the latest days count" {
  with_server(() => {
    _ = post(run_at("a", 1, "FP"))
    move_clock(day * 29)
    _ = post(run_at("b", 2, "FP"))
    expect waste_report().int_at("retry_ms") == 202
    expect waste_report("days=1").int_at("retry_ms") == 101
    move_clock(day)
    expect waste_report().int_at("retry_ms") == 101
    expect waste_report("days={Int.max_value()}").int_at("retry_ms") == 202
    expect waste_report("days=0").status() == 400
  })
}

test "a day ends at midnight UTC, for the machines' waste too" {
  with_server(() => {
    // A scene starts just after 09:00.
    move_clock(14h + 58m)
    _ = post(run_at("a", 1, "FP"))
    _ = post(dead_run_at("b", 1, "FP"))
    move_clock(1m)
    today = waste_report("days=1")
    expect today.int_at("retry_ms") == 101 and today.int_at("set_aside_retry_ms") == 101

    move_clock(1m)
    tomorrow = waste_report("days=1")
    expect tomorrow.int_at("retry_ms") == 0 and tomorrow.int_at("set_aside_retry_ms") == 0
    expect waste_report("days=2").int_at("set_aside_retry_ms") == 101
  })
}
