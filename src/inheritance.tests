// Judging a revision by the commits that it inherits.
import server/scenarios
import ./helpers {
  conclusion_of, developer, expect_causes_from_main, labels, maintainer, on, post_all, post_new,
  result_of, run_of, runs_of_main, span_at, told, with_server,
}
import ./report { Report }

with scenarios

// Pages through the history of "a" on pr, one commit at a time. An inherited one is in brackets.
fn commits_of_pr(more: Str = "") -> Text {
  var found = List<Text>(), cursor = ""
  loop {
    page =
      developer().get("/history?branch=pr&environment=linux&test=a&limit=1&cursor={cursor}{more}")
    commit = page.text_at("commits.0.commit")
    found.push(if page.json_at("commits.0.is_inherited") == "true" { "[{commit}]" } else { commit })
    if page.json_at("next") == "null" { return found.join(" ") }
    cursor = page.text_at("next")
  }
}

test "a history has each base's commits up to its position, and a revision's own comes first there" {
  with_server(() => {
    for position in 38..=42 { post_new(run_of("main", position, "P")) }
    post_all([on(run_of("pr", 40, "P"), "main", 40), run_of("pr", 42, "P"), run_of("pr", 43, "P")])
    post_new(on(run_of("pr", 44, "P", revision: 1), "pr", 42))
    expect commits_of_pr() == "pr-1-44 pr-0-42 [pr-0-40] [main-0-39] [main-0-38]"
    expect commits_of_pr("&at=41") == "[pr-0-40] [main-0-39] [main-0-38]"
    expect commits_of_pr("&at=38") == "[main-0-38]"
  })
}

test "a base holds for earlier runs and other environments, and breakages reach back into it" {
  with_server(() => {
    post_all([run_of("main", 38, "P"), run_of("main", 39, "F"), run_of("pr", 41, "P")])
    post_new(on(run_of("pr", 42, "S", environment: "mac"), "main", 40))
    list = developer().get("/breakages?branch=pr&environment=linux&test=a")
    expect list.int_at("breakages.size") == 1 and span_at(list, "breakages.0.span") == "39 to 39"
    expect list.text_at("breakages.0.passed_again.commit") == "pr-0-41"
  })
}

test "a flake and the three failures are counted across a base" {
  with_server(() => {
    post_all([run_of("main", 39, "FP FP"), run_of("main", 40, "F FF")])
    post_new(on(run_of("pr", 41, "F F"), "main", 40))
    expect told("pr-0-41") == "unclear, no span"
    expect told("pr-0-41", 1) == "commit_in_span, 40 to 41"
  })
}

test "a chain of 300 revisions is followed to its end, and a commit in it can be tested elsewhere" {
  set_time_limit(120s)
  with_server(() => {
    post_all([run_of("main", 38, "P"), run_of("main", 40, "P")])
    post_new(on(run_of("long", 41, "S"), "main", 40))
    for n in 1..=300 {
      run = run_of("long", 41 + n, if n < 300 { "S" } else { "F" }, revision: n)
      post_new(on(run, "long", 40 + n, revision: n - 1))
    }

    expect told("long-300-341") == "commit_in_span, 41 to 341"
    post_new(run_of("queue", 141, "P", commit: "long-100-141"))
    expect told("long-300-341") == "commit_in_span, 142 to 341"
    post_new(run_of("queue", 7, "P", commit: "long-200-241"))
    expect told("long-300-341") == "commit_in_span, 242 to 341"
  })
}

test "a pull request's failures are told apart, in any order, and whatever main does later" {
  with_server(() => {
    pr = on(run_of("pr", 41, "F F F"), "main", 40)
    var runs = runs_of_main()
    runs.insert(each(0, 3), pr)
    post_all(runs)
    expect labels("main") == "healthy broken flaky"

    if each(false, true) { post_new(run_of("main", 41, "F P")) }
    expect_causes_from_main()
    expect commits_of_pr() == "pr-0-41 [main-0-40] [main-0-39] [main-0-38]"
  })
}

test "a late run of the base's commit says whose failure it is" {
  with_server(() => {
    post_all([run_of("main", 38, "P"), run_of("main", 42, "F")])
    post_new(on(run_of("pr", 41, "F"), "main", 40))
    expect told("pr-0-41") == "commit_in_span, 39 to 41"

    (letters, at_41, at_42) = each(
      ("F", "broken_on_base, 39 to 40", "broken_on_base, 39 to 40"),
      ("P", "this_commit, 41 to 41", "earlier_commit, 41 to 41"),
    )

    post_all([run_of("main", 40, letters), run_of("pr", 42, "F")])
    expect told("pr-0-41") == at_41 and told("pr-0-42") == at_42
  })
}

test "an amended or rebased pull request is judged on each revision's own base, in any order" {
  with_server(() => {
    post_all([run_of("main", 40, "P"), run_of("main", 43, "F")])
    var runs: List<Report> = [
      on(run_of("pr", 41, "F", revision: 1), "main", 40),
      on(run_of("pr", 41, "P", revision: 2), "main", 40),
      on(run_of("pr", 44, "F", revision: 3), "main", 43),
    ]

    runs.swap(0, each(0..3))
    runs.swap(1, each(1..3))
    post_all(runs)
    expect told("pr-1-41") == "this_commit, 41 to 41"
    expect told("pr-3-44") == "broken_on_base, 41 to 43"
    expect labels("pr") == "broken" and labels("pr", "&revision=2") == "healthy"
    expect labels("pr", "&revision=9") == ""
    expect developer().get("/runs?branch=pr").int_at("runs.size") == 3
  })
}

test "a fork is where a revision's bases first name another branch" {
  with_server(() => {
    post_all([
      run_of("main", 38, "P"),
      run_of("main", 40, "P"),
      on(run_of("one", 41, "F"), "main", 40),
      on(run_of("two", 42, "F"), "one", 41),
      on(run_of("one", 42, "F", revision: 1), "one", 41),
      on(run_of("three", 40, "F"), "one", 39),
    ])

    expect told("two-0-42") == "broken_on_base, 41 to 41"
    expect told("one-1-42") == "earlier_commit, 41 to 41"
    expect told("three-0-40") == "commit_in_span, 39 to 40"
  })
}

test "a fork is the lowest position on the way, and there's none until another branch is named" {
  with_server(() => {
    post_all([run_of("main", 38, "P"), run_of("pr", 40, "F", revision: 1)])
    post_new(on(run_of("pr", 39, "F", revision: 1), "pr", 39))
    expect told("pr-1-40") == "earlier_commit, 0 to 39" and commits_of_pr() == "pr-1-40 pr-1-39"

    post_new(on(run_of("pr", 41, "P"), "main", 40))
    expect told("pr-1-40") == "broken_on_base, 39 to 39"
    expect commits_of_pr() == "pr-1-40 [pr-1-39] [main-0-38]"
  })
}

test "a run of the base's own commit isn't cleared, and that commit is listed once" {
  with_server(() => {
    post_all([run_of("main", 39, "P"), run_of("main", 40, "F")])
    post_new(on(run_of("pr", 40, "F", commit: "main-0-40"), "main", 40))
    expect told("pr-0-40") == "this_commit, 40 to 40"
    expect commits_of_pr() == "[main-0-40] [main-0-39]"
    history = developer().get("/history?branch=pr&environment=linux&test=a")
    expect history.int_at("commits.0.failures") == 2

    post_new(run_of("pr", 41, "F"))
    expect told("pr-0-41") == "broken_on_base, 40 to 40"
  })
}

test "a retry that's set aside is still told of the base's breakage, unless that's set aside too" {
  with_server(() => {
    (rest, expected) = each(("P", "broken_on_base, 40 to 40"), ("F", "commit_in_span, 40 to 41"))
    post_all([
      run_of("main", 39, "P*100"),
      run_of("main", 40, "F*12 {rest}*88"),
      on(run_of("pr", 41, "F*12 P*88", id: "first"), "main", 40),
      run_of("pr", 41, "F*12", id: "second"),
    ])

    for (id, conclusion) in [("first", "blocked"), ("second", "set_aside")] {
      expect conclusion_of(id) == conclusion
      for failure in 0..12 { expect told(id, failure) == expected }
    }
  })
}

test "a failure from the base blocks a run until it's quarantined, and only its tests are listed" {
  with_server(() => {
    post_all([run_of("main", 40, "F P"), on(run_of("pr", 41, "F"), "main", 40)])
    expect told("pr-0-41") == "broken_on_base, 0 to 40" and labels("pr") == "broken"
    expect conclusion_of("pr-0-41") == "blocked"
    _ = maintainer().put("/quarantine?test=a", `{"reason":"broken on main"}`)
    expect conclusion_of("pr-0-41") == "clear"
  })
}

test "a failing test that a pull request adds has a span from 0, and isn't listed on main" {
  with_server(() => {
    tests = [result_of("a", "P"), result_of("new", "F")]
    pr = Report { ..on(run_of("pr", 41, "P"), "main", 40), tests: copy tests[..] }
    post_all([run_of("main", 40, "P"), pr])
    diagnosis = developer().get("/runs/pr-0-41")
    expect diagnosis.text_at("conclusion") == "blocked"
      and told("pr-0-41") == "commit_in_span, 0 to 41"
    expect diagnosis.json_at("failures.0.breakage.last_pass") == "null"

    list = developer().get("/tests?branch=main&environment=linux")
    expect list.int_at("tests.size") == 1 and list.text_at("tests.0.test") == "a"
  })
}
