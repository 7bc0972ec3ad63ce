import json
import server/scenarios { Reply, TestClient, anonymous, wait }
import ./helpers {
  conclusion_of, dead, developer, maintainer, post_all, post_new, run_of, runner, with_server,
}

with scenarios

fn put_in_quarantine(client: TestClient, test: Str) -> Reply {
  client.put("/quarantine?test={test.percent_encode()}", `{"reason":"times out"}`)
}

test "only a maintainer can quarantine a test or release it" {
  with_server(() => {
    expect put_in_quarantine(maintainer(), "a").text_at("by") == "mia"
    for (client, status) in [(anonymous(), 401), (developer(), 403), (runner(), 403)] {
      expect put_in_quarantine(client, "b").status() == status
      expect client.delete("/quarantine?test=a").status() == status
    }

    expect runner().get("/quarantine").int_at("tests.size") == 1
    expect maintainer().delete("/quarantine?test=a").status() == 204
    expect maintainer().delete("/quarantine?test=a").status() == 404
  })
}

test "any name can be quarantined, and doing it again keeps the date" {
  with_server(() => {
    name = "../a b/c::t[x=1&y=50%+é]#"
    since = put_in_quarantine(maintainer(), name).text_at("since")
    wait(1s)
    expect put_in_quarantine(maintainer(), name).text_at("since") == since
    expect developer().get("/quarantine").text_at("tests.0.test") == name
  })
}

test "a quarantined test keeps its label, but doesn't block a run" {
  with_server(() => {
    post_new(run_of("main", 1, "FF"))
    post_new(run_of("main", 2, "F F"))
    expect conclusion_of("main-0-1") == "blocked"

    _ = put_in_quarantine(maintainer(), "a")
    expect conclusion_of("main-0-1") == "clear"
    expect developer().get("/runs/main-0-1").json_at("failures.0.is_quarantined") == "true"
    expect developer().get("/runs/main-0-2?limit=1").text_at("conclusion") == "blocked"
    expect developer().get("/waste").json_at("tests.0.is_quarantined") == "true"
    history = developer().get("/history?branch=main&environment=linux&test=a")
    expect history.text_at("status.label") == "broken"
    expect history.json_at("status.is_quarantined") == "true"

    _ = maintainer().delete("/quarantine?test=a")
    expect conclusion_of("main-0-1") == "blocked"
  })
}

test "a flake doesn't block a run, but a run that showed nothing isn't clear" {
  with_server(() => {
    post_all([run_of("main", 1, "FP"), run_of("main", 2, "S"), run_of("main", 3, dead("P"))])
    expect conclusion_of("main-0-1") == "clear"
    expect conclusion_of("main-0-2") == "nothing_ran" and conclusion_of("main-0-3") == "set_aside"
  })
}

test "quarantining a test again replaces the reason" {
  with_server(() => {
    _ = put_in_quarantine(maintainer(), "a")
    _ = maintainer().put("/quarantine?test=a", `{"reason":"needs a network"}`)
    expect developer().get("/quarantine").text_at("tests.0.reason") == "needs a network"
  })
}

test "the quarantine is listed by name, in pages" {
  with_server(() => {
    for name in ["b", "a"] { _ = put_in_quarantine(maintainer(), name) }
    first = developer().get("/quarantine?limit=1")
    second = developer().get("/quarantine?limit=1&cursor={first.text_at("next")}")
    expect first.text_at("tests.0.test") == "a" and second.text_at("tests.0.test") == "b"
    expect second.json_at("next") == "null"
  })
}

fn quarantine_for(reason: Str) -> Reply {
  maintainer().put("/quarantine?test=a", json.object().put("reason", reason).finish())
}

test "a reason has 1 to 2,000 bytes, and one that's refused leaves the last in place" {
  with_server(() => {
    longest = "r".repeat(2_000)
    expect quarantine_for(longest).status() == 200
    for bad in ["r".repeat(0), "r".repeat(2_001), "é".repeat(1_001)] {
      expect quarantine_for(bad).status() == 400
    }

    expect developer().get("/quarantine").text_at("tests.0.reason") == longest
  })
}
