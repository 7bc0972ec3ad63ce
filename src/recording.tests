// Which bases a run may give.
import json
import tasks
import server/scenarios
import ./helpers { developer, labels, on, post, post_all, post_new, run_of, runner, with_server }

with scenarios

fn refusal(report: Report) -> Text {
  reply = post(report)
  code = reply.text_at("error")
  "{reply.status()} {code}"
}

test "a malformed base is refused, and so is one that's after its run" {
  with_server(() => {
    expect post(on(run_of("pr", 41, "P"), "main", 42)).status() == 400
    body = json.encode(on(run_of("pr", 41, "P"), "main", 41))
    base = `{"branch":"main","position":41,"revision":0}`
    for bad in [
      `"main"`,
      `{"branch":"main"}`,
      `{"position":40}`,
      `{"branch":"","position":40}`,
      `{"branch":"main","position":-1}`,
      `{"branch":"main","position":40,"revision":-1}`,
      `{"branch":"main","position":40,"commit":"c40"}`,
    ] {
      expect runner().post("/runs", body.replace(base, bad)).status() == 400
    }

    expect runner().post("/runs", body).status() == 201
    expect runner().post("/runs", body.replace(`,"revision":0`, "")).status() == 200
  })
}

test "a second base, a commit before the base and a loop of bases are refused, and save nothing" {
  with_server(() => {
    post_all([
      on(run_of("pr", 41, "P"), "main", 40),
      run_of("early", 30, "P"),
      on(run_of("x", 9, "P"), "y", 5),
      on(run_of("w", 9, "P"), "x", 2),
    ])

    for run in [
      on(run_of("pr", 42, "FF"), "main", 39),
      on(run_of("pr", 42, "FF"), "main", 40, revision: 1),
      on(run_of("pr", 42, "FF", environment: "mac"), "other", 40),
      run_of("pr", 39, "FF"),
      on(run_of("early", 41, "FF"), "main", 40),
      on(run_of("y", 9, "FF"), "x", 7),
      on(run_of("y", 9, "FF"), "w", 7),
      on(run_of("z", 9, "FF"), "z", 5),
    ] {
      expect refusal(run) == "409 base_conflict"
    }

    for (branch, size) in [("pr", 1), ("early", 1), ("y", 0), ("z", 0)] {
      query = "branch={branch}&environment=linux&test=a"
      expect developer().get("/runs?{query}").int_at("runs.size") == size
      expect developer().get("/history?{query}").int_at("commits.size") == size
    }

    expect labels("y") == "" and developer().get("/waste").int_at("retry_ms") == 0
    post_new(on(run_of("y", 9, "P"), "main", 7))
  })
}

test "the other conflicts come before a base's, and a 400 comes before them all" {
  with_server(() => {
    run = run_of("pr", 41, "P")
    post_new(on(run, "main", 40))
    moved = on(run, "main", 39)
    expect refusal(moved) == "409 id_taken" and refusal(run) == "409 id_taken"
    expect refusal(Report { ..moved, id: "b", commit: "b" }) == "409 position_taken"
    expect refusal(Report { ..moved, id: "b", position: 42 }) == "409 commit_moved"
    expect refusal(on(run, "main", 42)) == "400 bad_request"
  })
}

test "a run is always shown with its revision, and with a base only if it gave one" {
  with_server(() => {
    based = on(run_of("pr", 41, "P", revision: 3), "main", 40)
    for run in [based, run_of("pr", 42, "P", revision: 3)] {
      for shown in [
        post(run).body,
        post(run).body,
        developer().get("/runs/{run.id}").body,
        developer().get("/runs?branch=pr").json_at("runs.0"),
      ] {
        expect shown.contains(`"revision":3`)
        if run == based {
          expect shown.contains(`"base":{"branch":"main","position":40,"revision":0}`)
        } else {
          expect not shown.contains("base")
        }
      }
    }
  })
}

test "when two runs' bases conflict and they race, only one is accepted" {
  with_server(() => {
    reports = [
      on(run_of("x", 9, "P"), "y", 5),
      each(on(run_of("x", 8, "P"), "y", 4), run_of("x", 4, "P"), on(run_of("y", 9, "P"), "x", 5)),
    ]

    statuses = simulate(only: [], () => tasks.map_index(2, i => post(reports[i]).status()))
    expect statuses.sorted() == [201, 409]
  })
}

test "a run may have 10,000 tests and no more, and a base of null is the same as none" {
  set_time_limit(120s)
  with_server(() => {
    body = json.encode(run_of("main", 1, "P*10000"))
    extra = `{"name":"extra","attempts":[{"outcome":"passed","duration_ms":100}]}`
    expect runner().post("/runs", body.replace(`"tests":[`, `"tests":[` + "{extra},")).status()
      == 400
    expect developer().get("/runs?branch=main").int_at("runs.size") == 0

    saved = runner().post("/runs", body.replace(`"tests":`, `"base":null,"tests":`))
    expect saved.status() == 201 and saved.int_at("tests_run") == 10_000
    for shown in [saved, developer().get("/runs/main-0-1")] {
      expect not shown.body.contains("base")
    }

    expect not body.contains("base") and runner().post("/runs", body).status() == 200
  })
}
