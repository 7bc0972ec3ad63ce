// These tests run the real server on a simulated network, disk and clock.
import json
import server/scenarios { anonymous, power_loss, start, wait }
import ./helpers {
  dead_run_at, developer, maintainer, post, result_of, run_at, runner, token_settings,
}
import ./report { Report }

with scenarios

fn with_server(scene: fn()) { scenarios.run(main, settings: token_settings, scene) }

test "a run outlasts a power loss, and its id can't be given to another" {
  with_server(() => {
    expect post(run_at("a", 1, "P")).status() == 201
    power_loss()
    start([])
    expect post(run_at("a", 1, "P")).status() == 200
    expect post(run_at("a", 1, "F")).text_at("error") == "id_taken"
  })
}

test "only runners and maintainers can post a run" {
  with_server(() => {
    body = json.encode(run_at("a", 1, "P"))
    stranger = anonymous().with_header("authorization", "Bearer [REDACTED]")
    expect anonymous().post("/runs", body).status() == 401
    expect stranger.post("/runs", body).status() == 401
    expect developer().post("/runs", body).status() == 403
    expect maintainer().post("/runs", body).status() == 201
  })
}

test "a malformed run is refused" {
  with_server(() => {
    body = json.encode(run_at("a", 1, "P"))
    for (good, bad) in [
      (`"id":"a"`, `"id":"a/b"`),
      (`"id":"a"`, `"id":".."`),
      (`"position":1`, `"position":-1`),
      (`"linux"`, `""`),
      (`"passed"`, `"errored"`),
      (`:100`, `:-100`),
      (`[{"outcome":"passed","duration_ms":100}]`, `[]`),
    ] {
      expect runner().post("/runs", body.replace(good, bad)).status() == 400
    }

    tests = [result_of("login", "P"), result_of("login", "F")]
    expect post(Report { ..run_at("a", 1, "P"), tests: copy tests[..] }).text_at("error")
      == "repeated_test"
    expect runner().post("/runs", body).status() == 201
  })
}

test "a commit has one position on a branch, and a position has one commit" {
  with_server(() => {
    _ = post(run_at("a", 1, "P"))
    expect post(Report { ..run_at("b", 1, "P"), commit: "c2" }).text_at("error") == "position_taken"
    expect post(Report { ..run_at("b", 2, "P"), commit: "c1" }).text_at("error") == "commit_moved"
    expect post(Report { ..run_at("b", 2, "P"), commit: "c1", branch: "fix" }).status() == 201
    expect developer().get("/runs?branch=main").int_at("runs.size") == 1
  })
}

test "runs are listed newest first, and those that were set aside can be listed alone" {
  with_server(() => {
    expect post(dead_run_at("z", 1, "F")).json_at("is_set_aside") == "true"
    wait(1s)
    expect post(run_at("a", 1, "F")).json_at("is_set_aside") == "false"

    first = developer().get("/runs?branch=main&limit=1")
    expect first.text_at("runs.0.id") == "a"
    second = developer().get("/runs?branch=main&limit=1&cursor={first.text_at("next")}")
    expect second.text_at("runs.0.id") == "z" and second.json_at("next") == "null"

    set_aside = developer().get("/runs?branch=main&only_set_aside=true")
    expect set_aside.int_at("runs.size") == 1 and set_aside.int_at("runs.0.tests_failed") == 21
    expect anonymous().get("/runs?branch=main").status() == 401
  })
}
