// These tests run the real server on a simulated network, disk and clock.
import json
import tasks
import server/access_test { Customer }
import server/request_search
import server/scenarios { anonymous, power_loss, start, wait }
import ./helpers {
  dead_run_at, developer, maintainer, on, post, post_series, result_of, run_at, runner, with_server,
  with_tests,
}
import ./report { Report }

with scenarios

test "a run outlasts a power loss, and its id can't be given to another" {
  with_server(() => {
    expect post(run_at("a", 1, "P")).status() == 201
    power_loss()
    start([])
    expect post(run_at("a", 1, "P")).status() == 200
    expect post(run_at("a", 1, "F")).text_at("error") == "id_taken"
  })
}

test "a run that differs from a saved one in any way isn't taken for a repeat of it" {
  with_server(() => {
    saved = run_at("a", 1, "P")
    _ = post(saved)
    var slower = saved
    slower.tests[0].attempts[0].duration_ms += 1
    for other in [
      slower,
      Report { ..saved, branch: "fix" },
      Report { ..saved, commit: "c2" },
      Report { ..saved, position: 2 },
      Report { ..saved, environment: "mac" },
    ] {
      expect post(other).text_at("error") == "id_taken"
    }
  })
}

test "only runners and maintainers can post a run" {
  with_server(() => {
    body = json.encode(run_at("a", 1, "P"))
    stranger = anonymous().with_header("authorization", "Bearer [REDACTED]")
    expect anonymous().post("/runs", body).status() == 401
    expect stranger.post("/runs", body).status() == 401
    expect developer().post("/runs", body).status() == 403
    expect maintainer().post("/runs", body).status() == 201
  })
}

test "a malformed run is refused" {
  with_server(() => {
    body = json.encode(run_at("a", 1, "P"))
    for (good, bad) in [
      (`"id":"a"`, `"id":"a/b"`),
      (`"id":"a"`, `"id":".."`),
      (`"position":1`, `"position":-1`),
      (`"linux"`, `""`),
      (`"passed"`, `"errored"`),
      (`:100`, `:-100`),
      (`[{"outcome":"passed","duration_ms":100}]`, `[]`),
      (`[{"name":"login","attempts":[{"outcome":"passed","duration_ms":100}]}]`, `[]`),
    ] {
      expect runner().post("/runs", body.replace(good, bad)).status() == 400
    }

    tests = [result_of("login", "P"), result_of("login", "F")]
    expect post(Report { ..run_at("a", 1, "P"), tests: copy tests[..] }).text_at("error")
      == "repeated_test"
    expect runner().post("/runs", body).status() == 201
  })
}

test "a run may reach each limit, but not pass it" {
  with_server(() => {
    body = json.encode(run_at("a", 1, "P"))
    attempt = `{"outcome":"passed","duration_ms":100}`
    past = each(1, 0)
    (sample, at_limit) = each(
      (`"a"`, json.quote("a".repeat(100 + past))),
      (`"main"`, json.quote("b".repeat(255 + past))),
      (`"c1"`, json.quote("c".repeat(64 + past))),
      (`"linux"`, json.quote("e".repeat(255 + past))),
      (`"login"`, json.quote("t".repeat(1_000 + past))),
      (`"duration_ms":100`, `"duration_ms":` + "{604_800_000 + past}"),
      (attempt, List.filled(100 + past, copy attempt).join(",")),
    )

    expect runner().post("/runs", body.replace(sample, at_limit)).status()
      == if past == 0 { 201 } else { 400 }
  })
}

test "a commit has one position on a branch, and a position has one commit" {
  with_server(() => {
    _ = post(run_at("a", 1, "P"))
    expect post(Report { ..run_at("b", 1, "P"), commit: "c2" }).text_at("error") == "position_taken"
    expect post(Report { ..run_at("b", 2, "P"), commit: "c1" }).text_at("error") == "commit_moved"
    expect post(Report { ..run_at("b", 2, "P"), commit: "c1", branch: "fix" }).status() == 201
    expect developer().get("/runs?branch=main").int_at("runs.size") == 1
  })
}

test "runs are listed newest first, and those that were set aside can be listed alone" {
  with_server(() => {
    for branch in ["fix", "main2"] { _ = post(Report { ..dead_run_at(branch, 1, "F"), branch }) }
    expect post(dead_run_at("z", 1, "F")).json_at("is_set_aside") == "true"
    wait(1s)
    expect post(run_at("a", 1, "F")).json_at("is_set_aside") == "false"

    first = developer().get("/runs?branch=main&limit=1")
    expect first.text_at("runs.0.id") == "a"
    second = developer().get("/runs?branch=main&limit=1&cursor={first.text_at("next")}")
    expect second.text_at("runs.0.id") == "z" and second.json_at("next") == "null"

    set_aside = developer().get("/runs?branch=main&only_set_aside=true")
    expect set_aside.int_at("runs.size") == 1 and set_aside.int_at("runs.0.tests_failed") == 21
    expect anonymous().get("/runs?branch=main").status() == 401
  })
}

fn login_counts() -> (Int, Int) {
  reply = developer().get("/history?branch=main&environment=linux&test=login")
  (reply.int_at("commits.0.passes"), reply.int_at("commits.0.failures"))
}

test "runners that post at the same time are each counted once" {
  with_server(() => {
    reports = [run_at("a", 1, "F"), run_at("a", 1, "F"), run_at("b", 1, "P"), run_at("c", 1, "P")]
    statuses = simulate(only: [], () => tasks.map_index(4, i => post(reports[i]).status()))
    expect statuses.sorted() == [200, 201, 201, 201]
    expect login_counts() == (2, 1)
    expect developer().get("/waste").int_at("tests.0.flakes") == 1
  })
}

test "when two commits race for a position, only one gets it" {
  with_server(() => {
    reports = [run_at("a", 1, "P"), Report { ..run_at("b", 1, "P"), commit: "other" }]
    statuses = simulate(only: [], () => tasks.map_index(2, i => post(reports[i]).status()))
    expect statuses.sorted() == [201, 409] and login_counts() == (1, 0)
  })
}

// This runs many times, each with a crash, a power loss or a disk fault at a different write.
test "whatever fails, an accepted run is kept, and posting it again doesn't count it twice" {
  set_time_limit(120s)
  with_server(() => {
    replies = simulate(() => tasks.map_index(2, i => post(run_at("r{i}", 1, "FP"))))
    for i, reply in replies {
      if reply.end is :status(201) { expect developer().get("/runs/r{i}").status() == 200 }
    }

    for i in 0..2 {
      was_saved = developer().get("/runs/r{i}").status() == 200
      expect post(run_at("r{i}", 1, "FP")).status() == if was_saved { 200 } else { 201 }
    }

    power_loss()
    start([])
    expect login_counts() == (2, 2) and developer().get("/waste").int_at("retry_ms") == 202
  })
}

// Everyone shares one history, so each "customer" is the same team, with a few more runs.
fn set_up_team(name: Str) -> Customer {
  for position, letters in ["P", "FP", "S", "FFF"] {
    _ = post(run_at("{name}{position}", position, letters))
  }

  _ = post(dead_run_at("{name}-dead", 3, "P"))
  _ = post(on(Report { ..run_at("{name}-pr", 4, "F"), branch: "pr", revision: 1 }, "main", 3))
  _ = maintainer().put("/quarantine?test=login", `{"reason":"times out"}`)
  _ = maintainer().delete("/quarantine?test=login")
  for path in ["history", "breakages"] {
    _ = developer().get("/{path}?branch=main&environment=linux&test=login")
  }

  Customer { people: [maintainer(), runner(), developer()] }
}

test "no sequence of requests breaks a rule or causes a panic" (seed: request_search.Seed) {
  set_time_limit(120s)
  request_search.run(with_server, seed, set_up_team)
}

test "every route that shows data needs a token" {
  with_server(() => {
    _ = post(run_at("a", 1, "F"))
    track = "branch=main&environment=linux&test=login"
    for path in ["runs", "runs/a", "tests", "history", "breakages", "waste", "quarantine"] {
      expect anonymous().get("/{path}?{track}").status() == 401
      expect developer().get("/{path}?{track}").status() == 200
    }
  })
}

test "an empty cursor gives the first page of breakages or failures, and a bad one is refused" {
  with_server(() => {
    post_series("F P F")
    path = each("/breakages?branch=main&environment=linux&test=login&", "/runs/r2?")
    expect developer().get("{path}cursor=").body == developer().get(path).body
    expect developer().get("{path}cursor=x").status() == 400
  })
}

test "a client can page through every list in the same way, starting from an empty cursor" {
  with_server(() => {
    for position, letters in ["F", "P", "F"] {
      _ = post(with_tests(run_at("r{position}", position, letters), 1, "F"))
    }

    for name in ["login", "search"] {
      _ = maintainer().put("/quarantine?test={name}", `{"reason":"slow"}`)
    }

    (route, list, size) = each(
      ("runs", "runs", 3),
      ("runs/r0", "failures", 2),
      ("tests", "tests", 2),
      ("history", "commits", 3),
      ("breakages", "breakages", 2),
      ("quarantine", "tests", 2),
    )

    path = "/{route}?branch=main&environment=linux&test=login"
    whole = developer().get(path)
    var cursor = ""
    for index in 0..size {
      page = developer().get("{path}&limit=1&cursor={cursor}")
      expect page.status() == 200 and page.json_at("{list}.0") == whole.json_at("{list}.{index}")
      expect (page.json_at("next") == "null") == (index == size - 1)
      if index < size - 1 { cursor = page.text_at("next") }
    }
  })
}

test "every list takes a limit of 1 to 200" {
  with_server(() => {
    _ = post(run_at("a", 1, "F"))
    track = "branch=main&environment=linux&test=login"
    for route in ["runs", "runs/a", "tests", "history", "breakages", "waste", "quarantine"] {
      for (limit, status) in [(0, 400), (1, 200), (200, 200), (201, 400)] {
        expect developer().get("/{route}?{track}&limit={limit}").status() == status
      }
    }
  })
}

test "the health check needs no token" {
  with_server(() => expect anonymous().get("/healthz").status() == 200)
}
