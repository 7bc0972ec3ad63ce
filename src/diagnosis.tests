import server/scenarios
import ./helpers {
  conclusion_of, dead, developer, labels, post_all, post_new, post_series, result_of, run_of, told,
  with_server,
}
import ./report { Report }

with scenarios

test "a commit is blamed alone only once its parent has passed" {
  with_server(() => {
    post_new(run_of("main", 3, "F", id: "mine"))
    expect told("mine") == "commit_in_span, 0 to 3"
    post_new(run_of("main", 1, "P"))
    expect told("mine") == "commit_in_span, 2 to 3"
    post_new(run_of("main", 2, "P"))
    expect told("mine") == "this_commit, 3 to 3"

    // A later commit's results don't matter, but a retry of this one does.
    post_new(run_of("main", 4, "F", id: "later"))
    expect told("mine") == "this_commit, 3 to 3" and told("later") == "earlier_commit, 3 to 3"
    post_new(run_of("main", 3, "P", id: "retry"))
    expect told("mine") == "flake, no span" and told("later") == "unclear, no span"
    post_new(run_of("main", 4, "FF", id: "later-retry"))
    expect told("later") == "this_commit, 4 to 4"
  })
}

test "the failures of a run that was set aside are put down to the machine" {
  with_server(() => {
    post_new(run_of("main", 1, "P"))
    post_new(run_of("main", 2, dead("F")))
    expect told("main-0-2") == "machine, no span"
  })
}

test "a run's failures come in pages, without its passes" {
  with_server(() => {
    post_new(run_of("main", 1, "P F*3"))
    first = developer().get("/runs/main-0-1?limit=2")
    second = developer().get("/runs/main-0-1?limit=2&cursor={first.text_at("next")}")
    expect first.int_at("failures.size") == 2 and second.text_at("failures.0.test") == "d"
    expect second.json_at("next") == "null"
    expect developer().get("/runs/main-0-1?cursor=99").int_at("failures.size") == 0
    expect developer().get("/runs/other").status() == 404
  })
}

test "a pass in another environment, on another commit or on a dead machine doesn't clear a run" {
  with_server(() => {
    post_new(run_of("main", 2, "F FP", id: "mine"))
    post_new(run_of("main", 2, "P", environment: "mac"))
    post_all([run_of("main", 1, "FP"), run_of("main", 3, "P")])
    post_all([run_of("main", 2, dead("P"), id: "dead"), run_of("main", 2, "S", id: "skipped")])
    expect conclusion_of("mine") == "blocked"
    post_new(run_of("main", 2, "P", id: "retry"))
    expect conclusion_of("mine") == "clear"
  })
}

test "a flaky test's stray failure doesn't clear the commit that then breaks it" {
  with_server(() => {
    post_series("P FP P F FFF F")
    expect told("main-0-3") == "unclear, no span"
    expect told("main-0-4") == "commit_in_span, 3 to 4"
    expect told("main-0-5") == "earlier_commit, 3 to 4"
  })
}

test "retrying a stray failure narrows the span" {
  with_server(() => {
    post_series("P FP P F FFF F")
    (retry, at_3, at_4) = each(
      ("FF", "this_commit, 3 to 3", "earlier_commit, 3 to 3"),
      ("P", "flake, no span", "this_commit, 4 to 4"),
    )

    post_new(run_of("main", 3, retry, id: "retry"))
    expect told("main-0-3") == at_3 and told("main-0-4") == at_4
  })
}

test "a span ends where a flake is forgotten, if the test is failing by then" {
  with_server(() => {
    post_series("FP" + " P".repeat(18) + " F F")
    expect told("main-0-19") == "unclear, no span"
      and told("main-0-20") == "commit_in_span, 19 to 20"
  })
}

test "the span of a test that hasn't flaked ends at its first failure" {
  with_server(() => {
    post_series("P F F")
    expect told("main-0-1") == "this_commit, 1 to 1"
      and told("main-0-2") == "earlier_commit, 1 to 1"
  })
}

test "real failures aren't put down to the machine when they're retried together" {
  with_server(() => {
    post_new(run_of("main", 0, "P*100"))
    post_new(run_of("main", 1, "F*12 P*88", id: "broke"))
    post_new(run_of("main", 1, "F*12", id: "retried"))
    for failure in 0..12 { expect told("retried", failure) == "this_commit, 1 to 1" }

    history = developer().get("/history?branch=main&environment=linux&test=a")
    expect history.int_at("commits.0.failures") == 1 and history.int_at("commits.0.set_aside") == 1

    post_new(run_of("main", 1, "F*100", id: "dead"))
    for failure in 0..100 {
      expect told("dead", failure)
        == if failure < 12 { "this_commit, 1 to 1" } else { "machine, no span" }
    }

    for id in ["retried", "dead"] { expect conclusion_of(id) == "set_aside" }
  })
}

test "a failure in a run that was set aside is judged on the other runs of its commit alone" {
  with_server(() => {
    post_series("FP P")
    post_new(run_of("main", 2, dead("FFF"), id: "dead"))
    (other, expected) = each(
      (run_of("main", 2, "F", id: "other"), "unclear, no span"),
      (run_of("main", 2, "FFF", id: "other"), "this_commit, 2 to 2"),
      (run_of("queue", 2, "FFF", commit: "main-0-2"), "this_commit, 2 to 2"),
      (run_of("main", 2, "FFFP", id: "other"), "machine, no span"),
      (run_of("main", 2, dead("FFF"), id: "other"), "machine, no span"),
      (run_of("main", 2, "FFF", environment: "mac"), "machine, no span"),
      (run_of("main", 1, "FFF", id: "other"), "machine, no span"),
    )

    post_new(other)
    expect told("dead") == expected
  })
}

test "a retry that's set aside doesn't clear its commit, but a run that counts does" {
  with_server(() => {
    post_new(run_of("main", 40, "P*100"))
    post_new(run_of("main", 41, "F*12 P*88", id: "first"))
    post_new(run_of("main", 41, "FP*12", id: "retry"))
    expect conclusion_of("first") == "blocked" and conclusion_of("retry") == "set_aside"
    for failure in 0..12 {
      for id in ["first", "retry"] { expect told(id, failure) == "this_commit, 41 to 41" }
    }

    post_new(run_of("main", 41, "P*100", id: "rebuild"))
    expect conclusion_of("first") == "clear"
    for failure in 0..12 {
      expect told("first", failure) == "flake, no span"
      expect told("retry", failure) == "machine, no span"
    }
  })
}

test "two shards' tests with one name are one test, so a failure and a pass make a flake" {
  with_server(() => {
    post_new(Report { ..run_of("main", 1, "F", id: "shard1"), tests: [result_of("init", "F")] })
    expect conclusion_of("shard1") == "blocked"
    post_new(Report { ..run_of("main", 1, "P", id: "shard2"), tests: [result_of("init", "P")] })
    expect conclusion_of("shard1") == "clear" and told("shard1") == "flake, no span"
    expect labels("main") == "flaky"
  })
}
