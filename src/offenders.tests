import server/scenarios { Reply, day, move_clock }
import ./helpers { dead, developer, post_new, run_of, with_server }

with scenarios

fn waste_report(query: Str = "") -> Reply { developer().get("/waste?{query}") }

test "tests are ranked by the time of the attempts that followed a failure" {
  with_server(() => {
    post_new(run_of("main", 1, "FSP FFF PP SP F PF"))

    ranking = waste_report()
    expect ranking.int_at("tests.size") == 3 and ranking.int_at("retry_ms") == 1_001 + 1_002 + 102
    expect ranking.text_at("tests.0.test") == "b" and ranking.int_at("tests.0.retries") == 2
    expect ranking.text_at("tests.1.test") == "a" and ranking.int_at("tests.1.flakes") == 1
    expect ranking.text_at("tests.2.test") == "f" and ranking.int_at("tests.2.retry_ms") == 0

    top = waste_report("limit=1")
    expect top.int_at("tests.size") == 1 and top.int_at("retry_ms") == 1_001 + 1_002 + 102
  })
}

test "building a commit again is a retry only until the test has passed" {
  with_server(() => {
    for index, letters in ["F", "S", "P", "P"] {
      post_new(run_of("main", 1, letters, id: "r{index}"))
    }

    expect waste_report().int_at("retry_ms") == 100 and waste_report().int_at("tests.0.flakes") == 1
  })
}

test "no test is charged for a machine's failure" {
  with_server(() => {
    post_new(run_of("main", 1, "FF FP*9"))
    post_new(run_of("main", 1, "P", id: "again"))
    expect waste_report().int_at("set_aside_retry_ms") == 1_001 + 9 * 101
    expect waste_report().int_at("tests.size") == 0
  })
}

test "a retry is charged its own time, and not that of the failure or a skip before it" {
  with_server(() => {
    post_new(run_of("main", 1, "PFSP"))
    expect waste_report().int_at("tests.0.retry_ms") == 103
    post_new(run_of("main", 2, "SF"))
    post_new(run_of("main", 2, "SSSSP", id: "again"))
    expect waste_report().int_at("tests.0.retry_ms") == 103 + 104
  })
}

test "a run that was set aside neither retries another run nor is retried by one" {
  with_server(() => {
    post_new(run_of("main", 1, dead("F"), id: "first"))
    post_new(run_of("main", 1, "F", id: "second"))
    post_new(run_of("main", 1, dead("P"), id: "third"))
    expect waste_report().int_at("retry_ms") == 0
    expect waste_report().int_at("set_aside_retry_ms") == 0
    post_new(run_of("main", 1, "P", id: "fourth"))
    expect waste_report().int_at("retry_ms") == 100
  })
}

test "only the latest days count" {
  with_server(() => {
    post_new(run_of("main", 1, "FP"))
    move_clock(day * 29)
    post_new(run_of("main", 2, "FP"))
    expect waste_report().int_at("retry_ms") == 202
    expect waste_report("days=1").int_at("retry_ms") == 101
    move_clock(day)
    expect waste_report().int_at("retry_ms") == 101
    expect waste_report("days={Int.max_value()}").int_at("retry_ms") == 202
    expect waste_report("days=0").status() == 400
  })
}

test "a day ends at midnight UTC, for the machines' waste too" {
  with_server(() => {
    // A scene starts just after 09:00.
    move_clock(14h + 58m)
    post_new(run_of("main", 1, "FP"))
    post_new(run_of("main", 1, dead("FP"), id: "dead"))
    move_clock(1m)
    today = waste_report("days=1")
    expect today.int_at("retry_ms") == 101 and today.int_at("set_aside_retry_ms") == 101

    move_clock(1m)
    tomorrow = waste_report("days=1")
    expect tomorrow.int_at("retry_ms") == 0 and tomorrow.int_at("set_aside_retry_ms") == 0
    expect waste_report("days=2").int_at("set_aside_retry_ms") == 101
  })
}
