// Judging a revision by the commits that it inherits.
import server/scenarios
import ./helpers { developer, on, post_all, run_of, span_at, token_settings, told }
import ./main
import ./report { Report }

with scenarios

fn with_server(scene: fn()) { scenarios.run(main.main, settings: token_settings, scene) }

// Pages through the history of "a" on pr, one commit at a time.
fn commits_of_pr(more: Str = "") -> Text {
  var found = List<Text>(), cursor = ""
  loop {
    page =
      developer().get("/history?branch=pr&environment=linux&test=a&limit=1&cursor={cursor}{more}")
    found.push(page.text_at("commits.0.commit"))
    if page.json_at("next") == "null" { return found.join(" ") }
    cursor = page.text_at("next")
  }
}

test "a history has each base's commits up to its position, and a revision's own comes first there" {
  with_server(() => {
    for position in 38..=42 { post_all([run_of("main", position, "P")]) }
    post_all([on(run_of("pr", 40, "P"), "main", 40), run_of("pr", 42, "P"), run_of("pr", 43, "P")])
    post_all([on(run_of("pr", 44, "P", revision: 1), "pr", 42)])
    expect commits_of_pr() == "pr-1-44 pr-0-42 pr-0-40 main-0-39 main-0-38"
    expect commits_of_pr("&at=41") == "pr-0-40 main-0-39 main-0-38"
    expect commits_of_pr("&at=38") == "main-0-38"
  })
}

test "a base holds for earlier runs and other environments, and breakages reach back into it" {
  with_server(() => {
    post_all([run_of("main", 38, "P"), run_of("main", 39, "F"), run_of("pr", 41, "P")])
    post_all([Report { ..on(run_of("pr", 42, "S"), "main", 40), environment: "mac" }])
    list = developer().get("/breakages?branch=pr&environment=linux&test=a")
    expect list.int_at("breakages.size") == 1 and span_at(list, "breakages.0.span") == "39 to 39"
    expect list.text_at("breakages.0.passed_again.commit") == "pr-0-41"
  })
}

test "a flake and the three failures are counted across a base" {
  with_server(() => {
    post_all([run_of("main", 39, "FP FP"), run_of("main", 40, "F FF")])
    post_all([on(run_of("pr", 41, "F F"), "main", 40)])
    expect told("pr-0-41") == "unclear, no span"
    expect told("pr-0-41", 1) == "commit_in_span, 40 to 41"
  })
}

test "a chain of 300 revisions is followed to its end, and a commit in it can be tested elsewhere" {
  set_time_limit(120s)
  with_server(() => {
    post_all([run_of("main", 38, "P"), run_of("main", 40, "P")])
    post_all([on(run_of("long", 41, "S"), "main", 40)])
    for n in 1..=300 {
      run = run_of("long", 41 + n, if n < 300 { "S" } else { "F" }, revision: n)
      post_all([on(run, "long", 40 + n, revision: n - 1)])
    }

    expect told("long-300-341") == "commit_in_span, 41 to 341"
    post_all([Report { ..run_of("queue", 141, "P"), commit: "long-100-141" }])
    expect told("long-300-341") == "commit_in_span, 142 to 341"
    post_all([Report { ..run_of("queue", 7, "P"), commit: "long-200-241" }])
    expect told("long-300-341") == "commit_in_span, 242 to 341"
  })
}
