import server/scenarios { Reply }
import ./helpers { dead_run_at, developer, post, run_at, token_settings }
import ./main
import ./report { Report }

with scenarios

fn with_server(scene: fn()) { scenarios.run(main.main, settings: token_settings, scene) }

fn login_history(more: Str = "") -> Reply {
  developer().get("/history?branch=main&environment=linux&test=login{more}")
}

fn verdicts(more: Str = "") -> Text {
  reply = login_history(more)
  var words = List<Text>()
  for i in 0..reply.int_at("commits.size") { words.push(reply.text_at("commits.{i}.verdict")) }
  words.join(" ")
}

test "a history is in the order of the branch, whatever order the runs came in" {
  with_server(() => {
    for (position, letters) in [(3, "FP"), (1, "P"), (4, "S"), (2, "FF")] {
      _ = post(run_at("r{position}", position, letters))
    }

    _ = post(dead_run_at("r5", 5, "F"))
    expect verdicts() == "untested untested flaked failed passed"
    expect verdicts("&at=2") == "failed passed"
    expect verdicts("&limit=2&cursor={login_history("&limit=3").text_at("next")}")
      == "failed passed"
    expect login_history().int_at("commits.0.set_aside") == 1
    expect login_history().int_at("commits.1.skips") == 1
  })
}

test "runs of one commit add up across branches, but not across environments" {
  with_server(() => {
    _ = post(run_at("a", 1, "F"))
    _ = post(Report { ..run_at("b", 1, "P"), environment: "mac" })
    expect verdicts() == "failed"
    _ = post(Report { ..run_at("c", 1, "P"), branch: "fix/login", position: 9 })
    expect verdicts() == "flaked"
  })
}

test "a run that's posted twice is counted once" {
  with_server(() => {
    for _ in 0..2 { _ = post(run_at("a", 1, "FF")) }
    expect login_history().int_at("commits.0.failures") == 2
  })
}
