// What /history, /tests and /breakages say of a test.
import server/scenarios { Reply }
import ./helpers {
  dead, developer, labels, post, post_new, post_series, run_of, span_at, told, with_server,
}

with scenarios

fn history(more: Str = "") -> Reply {
  developer().get("/history?branch=main&environment=linux&test=a{more}")
}

fn verdicts(more: Str = "") -> Text {
  reply = history(more)
  var words = List<Text>()
  for i in 0..reply.int_at("commits.size") { words.push(reply.text_at("commits.{i}.verdict")) }
  words.join(" ")
}

test "a history is in the order of the branch, whatever order the runs came in" {
  with_server(() => {
    for (position, letters) in [(3, "FP"), (1, "P"), (4, "S"), (2, "FF")] {
      post_new(run_of("main", position, letters))
    }

    post_new(run_of("main", 5, dead("F")))
    expect verdicts() == "untested untested flaked failed passed"
    expect verdicts("&at=2") == "failed passed"
    expect verdicts("&limit=2&cursor={history("&limit=3").text_at("next")}") == "failed passed"
    expect history().int_at("commits.0.set_aside") == 1
    expect history().int_at("commits.1.skips") == 1
  })
}

test "runs of one commit add up across branches, but not across environments" {
  with_server(() => {
    post_new(run_of("main", 1, "F"))
    post_new(run_of("main", 1, "P", environment: "mac"))
    expect verdicts() == "failed"
    post_new(run_of("fix/timeout", 9, "P", commit: "main-0-1", id: "fix"))
    expect verdicts() == "flaked"
  })
}

test "a run that's posted twice is counted once" {
  with_server(() => {
    for status in [201, 200] { expect post(run_of("main", 1, "FF")).status() == status }
    expect history().int_at("commits.0.failures") == 2
  })
}

fn label(more: Str = "") -> Text { history(more).text_at("status.label") }

test "a skip never mends a test, or makes it flaky" {
  with_server(() => {
    post_new(run_of("main", 1, "S"))
    expect label() == "unknown"
    post_new(run_of("main", 2, "FS"))
    post_new(run_of("main", 2, "S", id: "again"))
    for position in 3..30 { post_new(run_of("main", position, "S")) }
    expect label() == "broken" and history().int_at("status.last_tested_position") == 2
  })
}

test "a run that was set aside doesn't make a test flaky, broken or healthy" {
  with_server(() => {
    post_new(run_of("main", 1, "P"))
    post_new(run_of("main", 1, dead("F"), id: "dead-at-1"))
    post_new(run_of("main", 2, dead("F")))
    expect label() == "healthy"
    post_new(run_of("main", 3, "F"))
    post_new(run_of("main", 3, dead("P"), id: "dead-at-3"))
    expect label() == "broken"
  })
}

test "a flake is remembered for 20 tested commits" {
  with_server(() => {
    post_new(run_of("main", 1, "FP"))
    for position in 2..=21 { post_new(run_of("main", position, "P")) }
    expect label("&at=20") == "flaky" and label() == "healthy"
  })
}

test "tests are listed by name, with their labels" {
  with_server(() => {
    var run = run_of("main", 1, "F FP FP S P")
    run.tests.reverse()
    post_new(run)
    path = "/tests?branch=main&environment=linux"
    expect labels("main") == "broken flaky flaky unknown healthy"

    first = developer().get("{path}&label=flaky&limit=1")
    second = developer().get("{path}&label=flaky&limit=1&cursor={first.text_at("next")}")
    expect first.text_at("tests.0.test") == "b" and second.text_at("tests.0.test") == "c"
    expect second.json_at("next") == "null"
    expect developer().get("{path}&label=odd").status() == 400
  })
}

test "a span has the commits that were skipped, set aside or never run, until results narrow it" {
  with_server(() => {
    post_new(run_of("main", 10, "P"))
    post_new(run_of("main", 11, "S"))
    post_new(run_of("main", 12, dead("P")))
    post_new(run_of("main", 13, "P", environment: "mac"))
    post_new(run_of("main", 15, dead("F")))
    post_new(run_of("main", 16, "F"))
    expect span_at(history(), "status.breakage") == "11 to 16"
    expect history().text_at("status.breakage.last_pass.commit") == "main-0-10"

    post_new(run_of("main", 13, "P"))
    post_new(run_of("main", 14, "F"))
    expect span_at(history(), "status.breakage") == "14 to 14"
  })
}

test "a span stays where it is, however long the test goes on failing" {
  with_server(() => {
    post_new(run_of("main", 1, "P"))
    for position in 3..30 { post_new(run_of("main", position, "F")) }
    expect span_at(history(), "status.breakage") == "2 to 3"
  })
}

test "past breakages are listed in pages" {
  with_server(() => {
    for position, letters in ["F", "P", "S", "F"] { post_new(run_of("main", position, letters)) }

    path = "/breakages?branch=main&environment=linux&test=a&limit=1"
    first = developer().get(path)
    expect first.int_at("breakages.0.span.from_position") == 2
    expect first.json_at("breakages.0.passed_again") == "null"

    second = developer().get("{path}&cursor={first.text_at("next")}")
    expect second.json_at("breakages.0.span.last_pass") == "null"
    expect second.text_at("breakages.0.passed_again.commit") == "main-0-1"
    expect second.json_at("next") == "null"
  })
}

test "every route gives a span that ends where the test is first broken, whatever fails later" {
  with_server(() => {
    post_series("P FP P F FFF F" + each("", " F".repeat(25)))
    track = "branch=main&environment=linux&test=a"
    for (route, path) in [
      ("runs/main-0-4", "failures.0.breakage"),
      ("runs/main-0-5", "failures.0.breakage"),
      ("tests", "tests.0.breakage"),
      ("history", "status.breakage"),
      ("breakages", "breakages.0.span"),
    ] {
      reply = developer().get("/{route}?{track}")
      expect span_at(reply, path) == "3 to 4"
      expect reply.int_at("{path}.last_pass.position") == 2
      expect reply.int_at("{path}.first_failure.position") == 3
    }
  })
}

// The flake is the 20th tested commit from the first failure, or the 21st.
test "a span's end depends on a flake that has long been forgotten" {
  with_server(() => {
    (passes, span) = each((18, "19 to 20"), (19, "20 to 20"))
    post_series("FP" + " P".repeat(passes) + " F".repeat(25))
    expect span_at(history(), "status.breakage") == span
  })
}

test "a pass on another branch counts, whether it arrives first or last" {
  with_server(() => {
    is_first = each(true, false)
    queue_run = run_of("queue", each(4, 0, 40), "P", commit: "main-0-4")
    if is_first { post_new(queue_run) }
    post_series("P F S F", first: 2)
    if not is_first { post_new(queue_run) }
    expect told("main-0-5") == "this_commit, 5 to 5" and verdicts() == "failed passed failed passed"

    list = developer().get("/breakages?branch=main&environment=linux&test=a")
    expect list.int_at("breakages.size") == 2 and span_at(list, "breakages.0.span") == "5 to 5"
    expect span_at(list, "breakages.1.span") == "3 to 3"
    expect list.int_at("breakages.1.passed_again.position") == 4
  })
}

test "a pass on another branch is found behind many skips, at any position there" {
  with_server(() => {
    is_first = each(true, false)
    queue_run = run_of("queue", each(4, 0, 40), "P", commit: "main-0-4")
    if is_first { post_new(queue_run) }
    skips = each(7, 8, 9, 20)
    post_series("F S" + " S".repeat(skips) + " F", first: 3)
    if not is_first { post_new(queue_run) }
    expect span_at(history(), "status.breakage") == "5 to {5 + skips}"
  })
}

test "another branch's run is no evidence if it's elsewhere, skips the test or is set aside" {
  with_server(() => {
    post_series("P F S F", first: 2)
    post_new(
      each(
        run_of("queue", 4, "P", environment: "mac", commit: "main-0-4"),
        run_of("queue", 4, "S", commit: "main-0-4"),
        run_of("queue", 4, "P F*9", commit: "main-0-4"),
      )
    )

    expect told("main-0-5") == "earlier_commit, 3 to 3"
    expect verdicts() == "failed untested failed passed"
  })
}

test "any run names a commit for its branch, but only the branch's own runs list a test" {
  with_server(() => {
    for position in [1, 2] {
      post_new(run_of("queue", position, "F", commit: "main-0-{position}"))
    }

    (words, environment) = each(("- S", "linux"), ("- S", "mac"), ("- S F*10", "linux"))
    post_new(run_of("main", 1, words, environment: environment))
    expect verdicts() == "failed" and span_at(history(), "status.breakage") == "0 to 1"
    expect not developer().get("/tests?branch=main&environment=linux").body.contains(`"test":"a"`)
  })
}
