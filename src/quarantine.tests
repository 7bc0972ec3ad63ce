import json
import server/scenarios { Reply, TestClient, anonymous, wait }
import ./helpers {
  conclusion_of, dead_run_at, developer, maintainer, post, run_at, runner, with_server, with_tests,
}

with scenarios

fn put_in_quarantine(client: TestClient, test: Str) -> Reply {
  client.put("/quarantine?test={test.percent_encode()}", `{"reason":"times out"}`)
}

test "only a maintainer can quarantine a test or release it" {
  with_server(() => {
    expect put_in_quarantine(maintainer(), "login").text_at("by") == "mia"
    for (client, status) in [(anonymous(), 401), (developer(), 403), (runner(), 403)] {
      expect put_in_quarantine(client, "search").status() == status
      expect client.delete("/quarantine?test=login").status() == status
    }

    expect runner().get("/quarantine").int_at("tests.size") == 1
    expect maintainer().delete("/quarantine?test=login").status() == 204
    expect maintainer().delete("/quarantine?test=login").status() == 404
  })
}

test "any name can be quarantined, and doing it again keeps the date" {
  with_server(() => {
    name = "../a b/c::t[x=1&y=50%+é]#"
    since = put_in_quarantine(maintainer(), name).text_at("since")
    wait(1s)
    expect put_in_quarantine(maintainer(), name).text_at("since") == since
    expect developer().get("/quarantine").text_at("tests.0.test") == name
  })
}

test "a quarantined test keeps its label, but doesn't block a run" {
  with_server(() => {
    _ = post(run_at("a", 1, "FF"))
    _ = post(with_tests(run_at("b", 2, "F"), 1, "F"))
    expect conclusion_of("a") == "blocked"

    _ = put_in_quarantine(maintainer(), "login")
    expect conclusion_of("a") == "clear"
    expect developer().get("/runs/a").json_at("failures.0.is_quarantined") == "true"
    expect developer().get("/runs/b?limit=1").text_at("conclusion") == "blocked"
    expect developer().get("/waste").json_at("tests.0.is_quarantined") == "true"
    history = developer().get("/history?branch=main&environment=linux&test=login")
    expect history.text_at("status.label") == "broken"
    expect history.json_at("status.is_quarantined") == "true"

    _ = maintainer().delete("/quarantine?test=login")
    expect conclusion_of("a") == "blocked"
  })
}

test "a flake doesn't block a run, but a run that showed nothing isn't clear" {
  with_server(() => {
    for report in [run_at("a", 1, "FP"), run_at("b", 2, "S"), dead_run_at("c", 3, "P")] {
      _ = post(report)
    }

    expect conclusion_of("a") == "clear"
    expect conclusion_of("b") == "nothing_ran" and conclusion_of("c") == "set_aside"
  })
}

test "quarantining a test again replaces the reason" {
  with_server(() => {
    _ = put_in_quarantine(maintainer(), "login")
    _ = maintainer().put("/quarantine?test=login", `{"reason":"needs a network"}`)
    expect developer().get("/quarantine").text_at("tests.0.reason") == "needs a network"
  })
}

test "the quarantine is listed by name, in pages" {
  with_server(() => {
    for name in ["search", "login"] { _ = put_in_quarantine(maintainer(), name) }
    first = developer().get("/quarantine?limit=1")
    second = developer().get("/quarantine?limit=1&cursor={first.text_at("next")}")
    expect first.text_at("tests.0.test") == "login" and second.text_at("tests.0.test") == "search"
    expect second.json_at("next") == "null"
  })
}

fn quarantine_for(reason: Str) -> Reply {
  maintainer().put("/quarantine?test=login", json.object().put("reason", reason).finish())
}

test "a reason has 1 to 2,000 bytes, and one that's refused leaves the last in place" {
  with_server(() => {
    longest = "r".repeat(2_000)
    expect quarantine_for(longest).status() == 200
    for bad in ["r".repeat(0), "r".repeat(2_001), "é".repeat(1_001)] {
      expect quarantine_for(bad).status() == 400
    }

    expect developer().get("/quarantine").text_at("tests.0.reason") == longest
  })
}
