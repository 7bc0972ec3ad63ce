// These tests run the real server on a simulated network, disk and clock.
import json
import tasks
import server/access_test { Customer }
import server/request_search
import server/scenarios { anonymous, power_loss, start, wait }
import ./helpers {
  dead, developer, maintainer, on, post, post_new, post_series, result_of, run_of, runner,
  with_server,
}
import ./report { Report }

with scenarios

test "a run outlasts a power loss, and its id can't be given to another" {
  with_server(() => {
    expect post(run_of("main", 1, "P", id: "one")).status() == 201
    power_loss()
    start([])
    expect post(run_of("main", 1, "P", id: "one")).status() == 200
    expect post(run_of("main", 1, "F", id: "one")).text_at("error") == "id_taken"
  })
}

test "a run that differs from a saved one in any way isn't taken for a repeat of it" {
  with_server(() => {
    saved = run_of("main", 1, "P")
    post_new(saved)
    var slower = saved
    slower.tests[0].attempts[0].duration_ms += 1
    for other in [
      slower,
      Report { ..saved, branch: "fix" },
      Report { ..saved, commit: "main-0-2" },
      Report { ..saved, position: 2 },
      Report { ..saved, environment: "mac" },
    ] {
      expect post(other).text_at("error") == "id_taken"
    }
  })
}

test "only runners and maintainers can post a run" {
  with_server(() => {
    body = json.encode(run_of("main", 1, "P"))
    stranger = anonymous().with_header("authorization", "Bearer [REDACTED]")
    expect anonymous().post("/runs", body).status() == 401
    expect stranger.post("/runs", body).status() == 401
    expect developer().post("/runs", body).status() == 403
    expect maintainer().post("/runs", body).status() == 201
  })
}

test "a malformed run is refused" {
  with_server(() => {
    body = json.encode(run_of("main", 1, "P", id: "one"))
    for (good, bad) in [
      (`"id":"one"`, `"id":"a/b"`),
      (`"id":"one"`, `"id":".."`),
      (`"position":1`, `"position":-1`),
      (`"linux"`, `""`),
      (`"passed"`, `"errored"`),
      (`:100`, `:-100`),
      (`[{"outcome":"passed","duration_ms":100}]`, `[]`),
      (`[{"name":"a","attempts":[{"outcome":"passed","duration_ms":100}]}]`, `[]`),
    ] {
      expect runner().post("/runs", body.replace(good, bad)).status() == 400
    }

    tests = [result_of("a", "P"), result_of("a", "F")]
    twice = Report { ..run_of("main", 1, "P", id: "one"), tests: copy tests[..] }
    expect post(twice).text_at("error") == "repeated_test"
    expect runner().post("/runs", body).status() == 201
  })
}

test "a run may reach each limit, but not pass it" {
  with_server(() => {
    body = json.encode(run_of("main", 1, "P", id: "one"))
    attempt = `{"outcome":"passed","duration_ms":100}`
    past = each(1, 0)
    (sample, at_limit) = each(
      (`"one"`, json.quote("a".repeat(100 + past))),
      (`"main"`, json.quote("b".repeat(255 + past))),
      (`"main-0-1"`, json.quote("c".repeat(64 + past))),
      (`"linux"`, json.quote("e".repeat(255 + past))),
      (`"a"`, json.quote("t".repeat(1_000 + past))),
      (`"duration_ms":100`, `"duration_ms":` + "{604_800_000 + past}"),
      (attempt, List.filled(100 + past, copy attempt).join(",")),
    )

    expect runner().post("/runs", body.replace(sample, at_limit)).status()
      == if past == 0 { 201 } else { 400 }
  })
}

test "a commit has one position on a branch, and a position has one commit" {
  with_server(() => {
    post_new(run_of("main", 1, "P", id: "one"))
    expect post(run_of("main", 1, "P", commit: "main-0-2", id: "two")).text_at("error")
      == "position_taken"
    expect post(run_of("main", 2, "P", commit: "main-0-1", id: "two")).text_at("error")
      == "commit_moved"
    post_new(run_of("fix", 2, "P", commit: "main-0-1", id: "two"))
    expect developer().get("/runs?branch=main").int_at("runs.size") == 1
  })
}

test "runs are listed newest first, and those that were set aside can be listed alone" {
  with_server(() => {
    for branch in ["fix", "main2"] { post_new(run_of(branch, 1, dead("F"), commit: "main-0-1")) }
    expect post(run_of("main", 1, dead("F"), id: "z")).json_at("is_set_aside") == "true"
    wait(1s)
    expect post(run_of("main", 1, "F", id: "one")).json_at("is_set_aside") == "false"

    first = developer().get("/runs?branch=main&limit=1")
    expect first.text_at("runs.0.id") == "one"
    second = developer().get("/runs?branch=main&limit=1&cursor={first.text_at("next")}")
    expect second.text_at("runs.0.id") == "z" and second.json_at("next") == "null"

    set_aside = developer().get("/runs?branch=main&only_set_aside=true")
    expect set_aside.int_at("runs.size") == 1 and set_aside.int_at("runs.0.tests_failed") == 21
    expect anonymous().get("/runs?branch=main").status() == 401
  })
}

fn passes_and_failures() -> (Int, Int) {
  reply = developer().get("/history?branch=main&environment=linux&test=a")
  (reply.int_at("commits.0.passes"), reply.int_at("commits.0.failures"))
}

test "runners that post at the same time are each counted once" {
  with_server(() => {
    reports = [
      run_of("main", 1, "F", id: "one"),
      run_of("main", 1, "F", id: "one"),
      run_of("main", 1, "P", id: "two"),
      run_of("main", 1, "P", id: "three"),
    ]
    statuses = simulate(only: [], () => tasks.map_index(4, i => post(reports[i]).status()))
    expect statuses.sorted() == [200, 201, 201, 201]
    expect passes_and_failures() == (2, 1)
    expect developer().get("/waste").int_at("tests.0.flakes") == 1
  })
}

test "when two commits race for a position, only one gets it" {
  with_server(() => {
    reports = [
      run_of("main", 1, "P", id: "one"),
      run_of("main", 1, "P", commit: "other", id: "two"),
    ]
    statuses = simulate(only: [], () => tasks.map_index(2, i => post(reports[i]).status()))
    expect statuses.sorted() == [201, 409] and passes_and_failures() == (1, 0)
  })
}

// This runs many times, each with a crash, a power loss or a disk fault at a different write.
test "whatever fails, an accepted run is kept, and posting it again doesn't count it twice" {
  set_time_limit(120s)
  with_server(() => {
    replies = simulate(() => tasks.map_index(2, i => post(run_of("main", 1, "FP", id: "r{i}"))))
    for i, reply in replies {
      if reply.end is :status(201) { expect developer().get("/runs/r{i}").status() == 200 }
    }

    for i in 0..2 {
      was_saved = developer().get("/runs/r{i}").status() == 200
      expect post(run_of("main", 1, "FP", id: "r{i}")).status() == if was_saved { 200 } else { 201 }
    }

    power_loss()
    start([])
    expect passes_and_failures() == (2, 2) and developer().get("/waste").int_at("retry_ms") == 202
  })
}

// Everyone shares one history, so each "customer" is the same team, with a few more runs.
fn set_up_team(name: Str) -> Customer {
  for position, letters in ["P", "FP", "S", "FFF"] {
    post_new(run_of("main", position, letters, id: "{name}{position}"))
  }

  post_new(run_of("main", 3, dead("P"), id: "{name}-dead"))
  post_new(on(run_of("pr", 4, "F", revision: 1, id: "{name}-pr"), "main", 3))
  _ = maintainer().put("/quarantine?test=a", `{"reason":"times out"}`)
  _ = maintainer().delete("/quarantine?test=a")
  for path in ["history", "breakages"] {
    _ = developer().get("/{path}?branch=main&environment=linux&test=a")
  }

  Customer { people: [maintainer(), runner(), developer()] }
}

test "no sequence of requests breaks a rule or causes a panic" (seed: request_search.Seed) {
  set_time_limit(120s)
  request_search.run(with_server, seed, set_up_team)
}

test "every route that shows data needs a token" {
  with_server(() => {
    post_new(run_of("main", 1, "F", id: "one"))
    track = "branch=main&environment=linux&test=a"
    for path in ["runs", "runs/one", "tests", "history", "breakages", "waste", "quarantine"] {
      expect anonymous().get("/{path}?{track}").status() == 401
      expect developer().get("/{path}?{track}").status() == 200
    }
  })
}

test "an empty cursor gives the first page of breakages or failures, and a bad one is refused" {
  with_server(() => {
    post_series("F P F")
    path = each("/breakages?branch=main&environment=linux&test=a&", "/runs/main-0-2?")
    expect developer().get("{path}cursor=").body == developer().get(path).body
    expect developer().get("{path}cursor=x").status() == 400
  })
}

test "a client can page through every list in the same way, starting from an empty cursor" {
  with_server(() => {
    for position, letters in ["F", "P", "F"] { post_new(run_of("main", position, "{letters} F")) }

    for name in ["a", "b"] {
      _ = maintainer().put("/quarantine?test={name}", `{"reason":"slow"}`)
    }

    (route, list, size) = each(
      ("runs", "runs", 3),
      ("runs/main-0-0", "failures", 2),
      ("tests", "tests", 2),
      ("history", "commits", 3),
      ("breakages", "breakages", 2),
      ("quarantine", "tests", 2),
    )

    path = "/{route}?branch=main&environment=linux&test=a"
    whole = developer().get(path)
    var cursor = ""
    for index in 0..size {
      page = developer().get("{path}&limit=1&cursor={cursor}")
      expect page.status() == 200 and page.json_at("{list}.0") == whole.json_at("{list}.{index}")
      expect (page.json_at("next") == "null") == (index == size - 1)
      if index < size - 1 { cursor = page.text_at("next") }
    }
  })
}

test "every list takes a limit of 1 to 200" {
  with_server(() => {
    post_new(run_of("main", 1, "F", id: "one"))
    track = "branch=main&environment=linux&test=a"
    for route in ["runs", "runs/one", "tests", "history", "breakages", "waste", "quarantine"] {
      for (limit, status) in [(0, 400), (1, 200), (200, 200), (201, 400)] {
        expect developer().get("/{route}?{track}&limit={limit}").status() == status
      }
    }
  })
}

test "the health check needs no token" {
  with_server(() => expect anonymous().get("/healthz").status() == 200)
}
