// Which runs are refused, and with what error: malformed ones first, then conflicts, then races.
import json
import tasks
import server/scenarios
import ./helpers {
  developer, labels, on, passes_and_failures, post, post_all, post_new, result_of, run_of, runner,
  told, with_server,
}
import ./report { Report }

with scenarios

fn refusal(report: Report) -> Text {
  reply = post(report)
  code = reply.text_at("error")
  "{reply.status()} {code}"
}

test "a malformed run is refused" {
  with_server(() => {
    body = json.encode(run_of("main", 1, "P", id: "one"))
    for (good, bad) in [
      (`"id":"one"`, `"id":"a/b"`),
      (`"id":"one"`, `"id":".."`),
      (`"position":1`, `"position":-1`),
      (`"linux"`, `""`),
      (`"passed"`, `"errored"`),
      (`:100`, `:-100`),
      (`[{"outcome":"passed","duration_ms":100}]`, `[]`),
      (`[{"name":"a","attempts":[{"outcome":"passed","duration_ms":100}]}]`, `[]`),
    ] {
      expect runner().post("/runs", body.replace(good, bad)).status() == 400
    }

    tests = [result_of("a", "P"), result_of("a", "F")]
    twice = Report { ..run_of("main", 1, "P", id: "one"), tests: copy tests[..] }
    expect refusal(twice) == "400 repeated_test"
    expect runner().post("/runs", body).status() == 201
  })
}

test "a run may reach each limit, but not pass it" {
  with_server(() => {
    body = json.encode(run_of("main", 1, "P", id: "one"))
    attempt = `{"outcome":"passed","duration_ms":100}`
    past = each(1, 0)
    (sample, at_limit) = each(
      (`"one"`, json.quote("a".repeat(100 + past))),
      (`"main"`, json.quote("b".repeat(255 + past))),
      (`"main-0-1"`, json.quote("c".repeat(64 + past))),
      (`"linux"`, json.quote("e".repeat(255 + past))),
      (`"a"`, json.quote("t".repeat(1_000 + past))),
      (`"duration_ms":100`, `"duration_ms":` + "{604_800_000 + past}"),
      (attempt, List.filled(100 + past, copy attempt).join(",")),
    )

    expect runner().post("/runs", body.replace(sample, at_limit)).status()
      == if past == 0 { 201 } else { 400 }
  })
}

test "a run may have 10,000 tests and no more, and a base of null is the same as none" {
  set_time_limit(120s)
  with_server(() => {
    body = json.encode(run_of("main", 1, "P*10000"))
    extra = `{"name":"extra","attempts":[{"outcome":"passed","duration_ms":100}]}`
    expect runner().post("/runs", body.replace(`"tests":[`, `"tests":[` + "{extra},")).status()
      == 400
    expect developer().get("/runs?branch=main").int_at("runs.size") == 0

    saved = runner().post("/runs", body.replace(`"tests":`, `"base":null,"tests":`))
    expect saved.status() == 201 and saved.int_at("tests_run") == 10_000
    for shown in [saved, developer().get("/runs/main-0-1")] {
      expect not shown.body.contains("base")
    }

    expect not body.contains("base") and runner().post("/runs", body).status() == 200
  })
}

test "a revision has a position's limits" {
  with_server(() => {
    body = json.encode(run_of("pr", 1, "P", revision: 7))
    for bad in ["-1", "1.5", `"1"`, "null", "1000000000000001"] {
      expect runner().post("/runs", body.replace(":7", ":{bad}")).status() == 400
    }

    expect runner().post("/runs", body.replace(":7", ":1000000000000000")).int_at("revision")
      == 1_000_000_000_000_000
  })
}

test "a malformed base is refused, and so is one that's after its run" {
  with_server(() => {
    expect post(on(run_of("pr", 41, "P"), "main", 42)).status() == 400
    body = json.encode(on(run_of("pr", 41, "P"), "main", 41))
    base = `{"branch":"main","position":41,"revision":0}`
    for bad in [
      `"main"`,
      `{"branch":"main"}`,
      `{"position":40}`,
      `{"branch":"","position":40}`,
      `{"branch":"main","position":-1}`,
      `{"branch":"main","position":40,"revision":-1}`,
      `{"branch":"main","position":40,"commit":"c40"}`,
    ] {
      expect runner().post("/runs", body.replace(base, bad)).status() == 400
    }

    expect runner().post("/runs", body).status() == 201
    expect runner().post("/runs", body.replace(`,"revision":0`, "")).status() == 200
  })
}

test "a run that differs from a saved one in any way isn't taken for a repeat of it" {
  with_server(() => {
    saved = run_of("main", 1, "P")
    post_new(saved)
    var slower = saved
    slower.tests[0].attempts[0].duration_ms += 1
    for other in [
      slower,
      Report { ..saved, branch: "fix" },
      Report { ..saved, commit: "main-0-2" },
      Report { ..saved, position: 2 },
      Report { ..saved, environment: "mac" },
    ] {
      expect refusal(other) == "409 id_taken"
    }
  })
}

test "a commit has one position on a branch, and a position has one commit" {
  with_server(() => {
    post_new(run_of("main", 1, "P", id: "one"))
    expect refusal(run_of("main", 1, "P", commit: "main-0-2", id: "two")) == "409 position_taken"
    expect refusal(run_of("main", 2, "P", commit: "main-0-1", id: "two")) == "409 commit_moved"
    post_new(run_of("fix", 2, "P", commit: "main-0-1", id: "two"))
    expect developer().get("/runs?branch=main").int_at("runs.size") == 1
  })
}

test "a revision's commits are compared only with its own, and the older runs stay as they were" {
  with_server(() => {
    first = run_of("pr", 41, "F")
    post_all([run_of("pr", 40, "P"), first])
    shown = developer().get("/runs/pr-0-41").body

    amended = run_of("pr", 41, "F", revision: 1)
    post_all([amended, run_of("pr", 42, "S", revision: 1, commit: first.commit)])
    expect refusal(Report { ..amended, id: "x", commit: "x" }) == "409 position_taken"
    expect refusal(Report { ..amended, id: "x", position: 43 }) == "409 commit_moved"
    expect refusal(Report { ..first, revision: 2 }) == "409 id_taken"

    expect developer().get("/runs/pr-0-41").body == shown and post(first).status() == 200
    expect told("pr-0-41") == "this_commit, 41 to 41"
    expect told("pr-1-41") == "commit_in_span, 0 to 41"
    expect developer().get("/runs?branch=pr").int_at("runs.size") == 4
  })
}

test "a second base, a commit before the base and a loop of bases are refused, and save nothing" {
  with_server(() => {
    post_all([
      on(run_of("pr", 41, "P"), "main", 40),
      run_of("early", 30, "P"),
      on(run_of("x", 9, "P"), "y", 5),
      on(run_of("w", 9, "P"), "x", 2),
    ])

    for run in [
      on(run_of("pr", 42, "FF"), "main", 39),
      on(run_of("pr", 42, "FF"), "main", 40, revision: 1),
      on(run_of("pr", 42, "FF", environment: "mac"), "other", 40),
      run_of("pr", 39, "FF"),
      on(run_of("early", 41, "FF"), "main", 40),
      on(run_of("y", 9, "FF"), "x", 7),
      on(run_of("y", 9, "FF"), "w", 7),
      on(run_of("z", 9, "FF"), "z", 5),
    ] {
      expect refusal(run) == "409 base_conflict"
    }

    for (branch, size) in [("pr", 1), ("early", 1), ("y", 0), ("z", 0)] {
      query = "branch={branch}&environment=linux&test=a"
      expect developer().get("/runs?{query}").int_at("runs.size") == size
      expect developer().get("/history?{query}").int_at("commits.size") == size
    }

    expect labels("y") == "" and developer().get("/waste").int_at("retry_ms") == 0
    post_new(on(run_of("y", 9, "P"), "main", 7))
  })
}

test "the other conflicts come before a base's, and a 400 comes before them all" {
  with_server(() => {
    run = run_of("pr", 41, "P")
    post_new(on(run, "main", 40))
    moved = on(run, "main", 39)
    expect refusal(moved) == "409 id_taken" and refusal(run) == "409 id_taken"
    expect refusal(Report { ..moved, id: "b", commit: "b" }) == "409 position_taken"
    expect refusal(Report { ..moved, id: "b", position: 42 }) == "409 commit_moved"
    expect refusal(on(run, "main", 42)) == "400 bad_request"
  })
}

test "when two commits race for a position, only one gets it" {
  with_server(() => {
    reports = [
      run_of("main", 1, "P", id: "one"),
      run_of("main", 1, "P", commit: "other", id: "two"),
    ]
    statuses = simulate(only: [], () => tasks.map_index(2, i => post(reports[i]).status()))
    expect statuses.sorted() == [201, 409] and passes_and_failures() == (1, 0)
  })
}

test "when two runs' bases conflict and they race, only one is accepted" {
  with_server(() => {
    reports = [
      on(run_of("x", 9, "P"), "y", 5),
      each(on(run_of("x", 8, "P"), "y", 4), run_of("x", 4, "P"), on(run_of("y", 9, "P"), "x", 5)),
    ]

    statuses = simulate(only: [], () => tasks.map_index(2, i => post(reports[i]).status()))
    expect statuses.sorted() == [201, 409]
  })
}
