// These tests run the real server on a simulated network, disk and clock.
import json
import tasks
import server/access_test { Customer }
import server/request_search
import server/scenarios { anonymous, power_loss, start }
import ./helpers {
  dead, developer, maintainer, on, passes_and_failures, post, post_new, post_series, run_of, runner,
  with_server,
}

with scenarios

test "a run outlasts a power loss, and its id can't be given to another" {
  with_server(() => {
    expect post(run_of("main", 1, "P", id: "one")).status() == 201
    power_loss()
    start([])
    expect post(run_of("main", 1, "P", id: "one")).status() == 200
    expect post(run_of("main", 1, "F", id: "one")).text_at("error") == "id_taken"
  })
}

test "only runners and maintainers can post a run" {
  with_server(() => {
    body = json.encode(run_of("main", 1, "P"))
    stranger = anonymous().with_header("authorization", "Bearer [REDACTED]")
    expect anonymous().post("/runs", body).status() == 401
    expect stranger.post("/runs", body).status() == 401
    expect developer().post("/runs", body).status() == 403
    expect maintainer().post("/runs", body).status() == 201
  })
}

test "runners that post at the same time are each counted once" {
  with_server(() => {
    reports = [
      run_of("main", 1, "F", id: "one"),
      run_of("main", 1, "F", id: "one"),
      run_of("main", 1, "P", id: "two"),
      run_of("main", 1, "P", id: "three"),
    ]
    statuses = simulate(only: [], () => tasks.map_index(4, i => post(reports[i]).status()))
    expect statuses.sorted() == [200, 201, 201, 201]
    expect passes_and_failures() == (2, 1)
    expect developer().get("/waste").int_at("tests.0.flakes") == 1
  })
}

// This runs many times, each with a crash, a power loss or a disk fault at a different write.
test "whatever fails, an accepted run is kept, and posting it again doesn't count it twice" {
  set_time_limit(120s)
  with_server(() => {
    replies = simulate(() => tasks.map_index(2, i => post(run_of("main", 1, "FP", id: "r{i}"))))
    for i, reply in replies {
      if reply.end is :status(201) { expect developer().get("/runs/r{i}").status() == 200 }
    }

    for i in 0..2 {
      was_saved = developer().get("/runs/r{i}").status() == 200
      expect post(run_of("main", 1, "FP", id: "r{i}")).status() == if was_saved { 200 } else { 201 }
    }

    power_loss()
    start([])
    expect passes_and_failures() == (2, 2) and developer().get("/waste").int_at("retry_ms") == 202
  })
}

// Everyone shares one history, so each "customer" is the same team, with a few more runs.
fn set_up_team(name: Str) -> Customer {
  for position, letters in ["P", "FP", "S", "FFF"] {
    post_new(run_of("main", position, letters, id: "{name}{position}"))
  }

  post_new(run_of("main", 3, dead("P"), id: "{name}-dead"))
  post_new(on(run_of("pr", 4, "F", revision: 1, id: "{name}-pr"), "main", 3))
  _ = maintainer().put("/quarantine?test=a", `{"reason":"times out"}`)
  _ = maintainer().delete("/quarantine?test=a")
  for path in ["history", "breakages"] {
    _ = developer().get("/{path}?branch=main&environment=linux&test=a")
  }

  Customer { people: [maintainer(), runner(), developer()] }
}

test "no sequence of requests breaks a rule or causes a panic" (seed: request_search.Seed) {
  set_time_limit(120s)
  request_search.run(with_server, seed, set_up_team)
}

test "every route that shows data needs a token" {
  with_server(() => {
    post_new(run_of("main", 1, "F", id: "one"))
    track = "branch=main&environment=linux&test=a"
    for path in ["runs", "runs/one", "tests", "history", "breakages", "waste", "quarantine"] {
      expect anonymous().get("/{path}?{track}").status() == 401
      expect developer().get("/{path}?{track}").status() == 200
    }
  })
}

test "an empty cursor gives the first page of breakages or failures, and a bad one is refused" {
  with_server(() => {
    post_series("F P F")
    path = each("/breakages?branch=main&environment=linux&test=a&", "/runs/main-0-2?")
    expect developer().get("{path}cursor=").body == developer().get(path).body
    expect developer().get("{path}cursor=x").status() == 400
  })
}

test "a client can page through every list in the same way, starting from an empty cursor" {
  with_server(() => {
    for position, letters in ["F", "P", "F"] { post_new(run_of("main", position, "{letters} F")) }

    for name in ["a", "b"] {
      _ = maintainer().put("/quarantine?test={name}", `{"reason":"slow"}`)
    }

    (route, list, size) = each(
      ("runs", "runs", 3),
      ("runs/main-0-0", "failures", 2),
      ("tests", "tests", 2),
      ("history", "commits", 3),
      ("breakages", "breakages", 2),
      ("quarantine", "tests", 2),
    )

    path = "/{route}?branch=main&environment=linux&test=a"
    whole = developer().get(path)
    var cursor = ""
    for index in 0..size {
      page = developer().get("{path}&limit=1&cursor={cursor}")
      expect page.status() == 200 and page.json_at("{list}.0") == whole.json_at("{list}.{index}")
      expect (page.json_at("next") == "null") == (index == size - 1)
      if index < size - 1 { cursor = page.text_at("next") }
    }
  })
}

test "every list takes a limit of 1 to 200" {
  with_server(() => {
    post_new(run_of("main", 1, "F", id: "one"))
    track = "branch=main&environment=linux&test=a"
    for route in ["runs", "runs/one", "tests", "history", "breakages", "waste", "quarantine"] {
      for (limit, status) in [(0, 400), (1, 200), (200, 200), (201, 400)] {
        expect developer().get("/{route}?{track}&limit={limit}").status() == status
      }
    }
  })
}

test "the health check needs no token" {
  with_server(() => expect anonymous().get("/healthz").status() == 200)
}
