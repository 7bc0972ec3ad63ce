import server/scenarios
import ./helpers {
  conclusion_of, dead_run_at, developer, labels, post, post_series, queued, result_of, run_at,
  suite_at, told, with_server, with_tests,
}
import ./report { Report }

with scenarios

test "a commit is blamed alone only once its parent has passed" {
  with_server(() => {
    _ = post(run_at("mine", 3, "F"))
    expect told("mine") == "commit_in_span, 0 to 3"
    _ = post(run_at("a", 1, "P"))
    expect told("mine") == "commit_in_span, 2 to 3"
    _ = post(run_at("b", 2, "P"))
    expect told("mine") == "this_commit, 3 to 3"

    // A later commit's results don't matter, but a retry of this one does.
    _ = post(run_at("later", 4, "F"))
    expect told("mine") == "this_commit, 3 to 3" and told("later") == "earlier_commit, 3 to 3"
    _ = post(run_at("retry", 3, "P"))
    expect told("mine") == "flake, no span" and told("later") == "unclear, no span"
    _ = post(run_at("later-retry", 4, "FF"))
    expect told("later") == "this_commit, 4 to 4"
  })
}

test "the failures of a run that was set aside are put down to the machine" {
  with_server(() => {
    _ = post(run_at("a", 1, "P"))
    _ = post(dead_run_at("b", 2, "F"))
    expect told("b") == "machine, no span"
  })
}

test "a run's failures come in pages, without its passes" {
  with_server(() => {
    _ = post(with_tests(run_at("a", 1, "P"), 3, "F"))
    first = developer().get("/runs/a?limit=2")
    second = developer().get("/runs/a?limit=2&cursor={first.text_at("next")}")
    expect first.int_at("failures.size") == 2 and second.text_at("failures.0.test") == "F2"
    expect second.json_at("next") == "null"
    expect developer().get("/runs/a?cursor=99").int_at("failures.size") == 0
    expect developer().get("/runs/b").status() == 404
  })
}

test "a pass in another environment, on another commit or on a dead machine doesn't clear a run" {
  with_server(() => {
    _ = post(with_tests(run_at("mine", 2, "F"), 1, "FP"))
    _ = post(Report { ..run_at("a", 2, "P"), environment: "mac" })
    for report in [run_at("b", 1, "FP"), run_at("c", 3, "P"), dead_run_at("d", 2, "P")] {
      _ = post(report)
    }

    _ = post(run_at("e", 2, "S"))
    expect conclusion_of("mine") == "blocked"
    _ = post(run_at("retry", 2, "P"))
    expect conclusion_of("mine") == "clear"
  })
}

test "a flaky test's stray failure doesn't clear the commit that then breaks it" {
  with_server(() => {
    post_series("P FP P F FFF F")
    expect told("r3") == "unclear, no span"
    expect told("r4") == "commit_in_span, 3 to 4"
    expect told("r5") == "earlier_commit, 3 to 4"
  })
}

test "retrying a stray failure narrows the span" {
  with_server(() => {
    post_series("P FP P F FFF F")
    (retry, at_3, at_4) = each(
      ("FF", "this_commit, 3 to 3", "earlier_commit, 3 to 3"),
      ("P", "flake, no span", "this_commit, 4 to 4"),
    )

    _ = post(run_at("retry", 3, retry))
    expect told("r3") == at_3 and told("r4") == at_4
  })
}

test "a span ends where a flake is forgotten, if the test is failing by then" {
  with_server(() => {
    post_series("FP" + " P".repeat(18) + " F F")
    expect told("r19") == "unclear, no span" and told("r20") == "commit_in_span, 19 to 20"
  })
}

test "the span of a test that hasn't flaked ends at its first failure" {
  with_server(() => {
    post_series("P F F")
    expect told("r1") == "this_commit, 1 to 1" and told("r2") == "earlier_commit, 1 to 1"
  })
}

test "real failures aren't put down to the machine when they're retried together" {
  with_server(() => {
    _ = post(suite_at("sound", 0, "P", others: 88))
    _ = post(suite_at("broke", 1, "F", others: 88))
    _ = post(suite_at("retried", 1, "F"))
    for failure in 0..12 { expect told("retried", failure) == "this_commit, 1 to 1" }

    history = developer().get("/history?branch=suite&environment=linux&test=F0")
    expect history.int_at("commits.0.failures") == 1 and history.int_at("commits.0.set_aside") == 1

    _ = post(suite_at("dead", 1, "F", others: 88, rest: "F"))
    for failure in 0..100 {
      expect told("dead", failure)
        == if failure < 12 { "this_commit, 1 to 1" } else { "machine, no span" }
    }

    for id in ["retried", "dead"] { expect conclusion_of(id) == "set_aside" }
  })
}

test "a failure in a run that was set aside is judged on the other runs of its commit alone" {
  with_server(() => {
    post_series("FP P")
    _ = post(dead_run_at("dead", 2, "FFF"))
    (other, expected) = each(
      (run_at("a", 2, "F"), "unclear, no span"),
      (run_at("a", 2, "FFF"), "this_commit, 2 to 2"),
      (queued(2, "FFF"), "this_commit, 2 to 2"),
      (run_at("a", 2, "FFFP"), "machine, no span"),
      (dead_run_at("a", 2, "FFF"), "machine, no span"),
      (Report { ..run_at("a", 2, "FFF"), environment: "mac" }, "machine, no span"),
      (run_at("a", 1, "FFF"), "machine, no span"),
    )

    _ = post(other)
    expect told("dead") == expected
  })
}

test "a retry that's set aside doesn't clear its commit, but a run that counts does" {
  with_server(() => {
    _ = post(suite_at("sound", 40, "P", others: 88))
    _ = post(suite_at("first", 41, "F", others: 88))
    _ = post(suite_at("retry", 41, "FP"))
    expect conclusion_of("first") == "blocked" and conclusion_of("retry") == "set_aside"
    for failure in 0..12 {
      for id in ["first", "retry"] { expect told(id, failure) == "this_commit, 41 to 41" }
    }

    _ = post(suite_at("rebuild", 41, "P", others: 88))
    expect conclusion_of("first") == "clear"
    for failure in 0..12 {
      expect told("first", failure) == "flake, no span"
      expect told("retry", failure) == "machine, no span"
    }
  })
}

test "two shards' tests with one name are one test, so a failure and a pass make a flake" {
  with_server(() => {
    _ = post(Report { ..run_at("shard1", 1, "F"), tests: [result_of("init", "F")] })
    expect conclusion_of("shard1") == "blocked"
    _ = post(Report { ..run_at("shard2", 1, "P"), tests: [result_of("init", "P")] })
    expect conclusion_of("shard1") == "clear" and told("shard1") == "flake, no span"
    expect labels("main") == "flaky"
  })
}
