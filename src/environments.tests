// A test's history over all its environments.
import server/scenarios { kill, Reply, start }
import ./helpers { developer, maintainer, on, post_all, post_new, run_of, span_at, with_server }

with scenarios

fn history(more: Str = "", branch: Str = "main") -> Reply {
  developer().get("/history?branch={branch}&test=a{more}")
}

// Returns each commit's position, verdict and counts that aren't 0, as in "41 failed failures=3".
fn commits(reply: Reply) -> List<Text> {
  List.filled_by(reply.int_at("commits.size"), i => {
    var line = reply.json_at("commits.{i}.position") + " " + reply.text_at("commits.{i}.verdict")
    for field in ["passes", "failures", "skips", "set_aside"] {
      count = reply.int_at("commits.{i}.{field}")
      if count != 0 { line.add(" {field}={count}") }
    }

    line
  })
}

// Returns each environment's name, label and any span, as in "linux broken 41 to 41".
fn environments(reply: Reply) -> List<Text> {
  List.filled_by(reply.int_at("environments.size"), i => {
    name = reply.text_at("environments.{i}.environment")
    label = reply.text_at("environments.{i}.label")
    span = span_at(reply, "environments.{i}.breakage")
    if span == "no span" { "{name} {label}" } else { "{name} {label} {span}" }
  })
}

fn post_breakage() {
  post_all([
    run_of("main", 40, "P"),
    run_of("main", 40, "P", environment: "mac"),
    run_of("main", 40, "S", environment: "windows"),
  ])
  post_all([run_of("main", 41, "FF"), run_of("main", 41, "F", environment: "mac")])
}

test "a history with no environment, or an empty one, adds them all up and labels each" {
  with_server(() => {
    post_breakage()
    reply = history()
    expect commits(reply) == ["41 failed failures=3", "40 passed passes=2 skips=1"]
    expect environments(reply)
      == ["linux broken 41 to 41", "mac broken 41 to 41", "windows unknown"]
    expect reply.json_at("environments.2")
      == `{"environment":"windows","test":"a","label":"unknown",`
        + `"last_tested_position":null,"breakage":null,"is_quarantined":false}`
    expect not reply.body.contains(`"status"`)
    expect history("&environment=").body == reply.body
  })
}

test "every page has all the environments, and `at` only changes their labels" {
  with_server(() => {
    post_breakage()
    first = history("&limit=1")
    second = history("&limit=1&cursor={first.text_at("next")}")
    expect commits(first) == ["41 failed failures=3"]
    expect commits(second) == ["40 passed passes=2 skips=1"] and second.json_at("next") == "null"
    for page in [first, second] {
      expect page.json_at("environments") == history().json_at("environments")
    }

    expect commits(history("&at=40")) == ["40 passed passes=2 skips=1"]
    expect environments(history("&at=40")) == ["linux healthy", "mac healthy", "windows unknown"]
    expect commits(history("&at=39")).is_empty()
    expect environments(history("&at=39")) == ["linux unknown", "mac unknown", "windows unknown"]
  })
}

test "environments are in byte order, and a flake stays in its own, but a quarantine covers all" {
  with_server(() => {
    post_all([
      run_of("main", 40, "FP"),
      run_of("main", 40, "S", environment: "Mac"),
      run_of("main", 41, "P", environment: "Mac"),
    ])
    expect commits(history()) == ["41 passed passes=1", "40 flaked passes=1 failures=1 skips=1"]
    expect environments(history()) == ["Mac healthy", "linux flaky"]
    expect history().int_at("environments.1.last_tested_position") == 40

    _ = maintainer().put("/quarantine?test=a", `{"reason":"flaky"}`)
    for i in 0..2 {
      expect history().json_at("environments.{i}.is_quarantined") == "true"
    }
  })
}

test "an environment is listed even if its name begins with another's" {
  with_server(() => {
    names: List<Text> = [
      "\u{0}",
      "Z",
      "a",
      "a\u{0}",
      "a\u{0}a",
      "a 1",
      "a10",
      "a2",
      "z".repeat(255),
      "é",
    ]
    for i, environment in reverse names {
      post_new(run_of("main", 40, "P P", environment: environment, id: "e{i}"))
    }

    expect environments(history()) == names.map(name => "{name} healthy")
    expect commits(history()) == ["40 passed passes=10"]
  })
}

test "a run that was set aside lists its environment, and one of other tests doesn't" {
  with_server(() => {
    post_all([
      run_of("main", 40, "P"),
      run_of("main", 40, "F*10", environment: "mac"),
      run_of("main", 41, "S"),
      run_of("main", 41, "- P", environment: each("windows", "bsd")),
    ])

    expect commits(history()) == ["41 untested skips=1", "40 passed passes=1 set_aside=1"]
    expect environments(history()) == ["linux healthy", "mac unknown"]
  })
}

test "only a revision's own runs say which environments count, on inherited commits too" {
  with_server(() => {
    post_all([run_of("main", 40, "P"), run_of("main", 40, "P", environment: "mac")])
    post_new(on(run_of("pr", 41, "F"), "main", 40))
    first = history(branch: "pr")
    expect environments(first) == ["linux broken 41 to 41"]
    expect commits(first) == ["41 failed failures=1", "40 passed passes=1"]
    expect first.json_at("commits.0.is_inherited") == "false"
    expect first.json_at("commits.1.is_inherited") == "true"

    post_new(run_of("pr", 41, "S", environment: "mac"))
    second = history(branch: "pr")
    expect environments(second) == ["linux broken 41 to 41", "mac healthy"]
    expect commits(second) == ["41 failed failures=1 skips=1", "40 passed passes=2"]

    post_new(on(run_of("pr", 41, "P", revision: 1, environment: "windows"), "main", 40))
    if each(false, true) {
      kill()
      start([])
    }

    expect environments(history(branch: "pr")) == ["windows healthy"]
    expect commits(history(branch: "pr")) == ["41 passed passes=1", "40 untested"]
    expect history("&revision=0", "pr").body == second.body
  })
}

test "an unknown test or branch has no environments" {
  with_server(() => {
    post_breakage()
    reply = developer().get("/history?branch=main&test=other")
    expect reply.json_at("environments") == "[]"
      and commits(reply) == ["41 untested", "40 untested"]
    expect history(branch: "other").body == `{"environments":[],"commits":[],"next":null}`
  })
}

test "a history that names an environment has only that one, and the other routes need one" {
  with_server(() => {
    post_breakage()
    reply = history("&environment=linux")
    expect reply.text_at("status.label") == "broken" and not reply.body.contains("environment")
    expect commits(reply) == ["41 failed failures=2", "40 passed passes=1"]
    expect history("&environment=" + "e".repeat(256)).status() == 400

    path = "/{each("tests", "breakages")}?branch=main&test=a{each("", "&environment=")}"
    expect developer().get(path).status() == 400
  })
}

test "environments that disagree make no flake, and none hides another's failure" {
  with_server(() => {
    (one, other) = each(("linux", "mac"), ("mac", "linux"))
    for position, (letters, other_letters, verdict) in [
      ("P", "F", "failed"),
      ("FP", "F", "failed"),
      ("S", "F", "failed"),
      ("FP", "P", "flaked"),
    ] {
      post_all([
        run_of("main", position, letters, environment: one),
        run_of("main", position, other_letters, environment: other),
      ])
      expect history().text_at("commits.0.verdict") == verdict
    }
  })
}
