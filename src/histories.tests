// What /history, /tests and /breakages say of a test.
import server/scenarios { Reply }
import ./helpers {
  dead_run_at, developer, post, post_series, queued, result_of, run_at, span_at, told, with_server,
  with_tests,
}
import ./report { Report }

with scenarios

fn login_history(more: Str = "") -> Reply {
  developer().get("/history?branch=main&environment=linux&test=login{more}")
}

fn verdicts(more: Str = "") -> Text {
  reply = login_history(more)
  var words = List<Text>()
  for i in 0..reply.int_at("commits.size") { words.push(reply.text_at("commits.{i}.verdict")) }
  words.join(" ")
}

test "a history is in the order of the branch, whatever order the runs came in" {
  with_server(() => {
    for (position, letters) in [(3, "FP"), (1, "P"), (4, "S"), (2, "FF")] {
      _ = post(run_at("r{position}", position, letters))
    }

    _ = post(dead_run_at("r5", 5, "F"))
    expect verdicts() == "untested untested flaked failed passed"
    expect verdicts("&at=2") == "failed passed"
    expect verdicts("&limit=2&cursor={login_history("&limit=3").text_at("next")}")
      == "failed passed"
    expect login_history().int_at("commits.0.set_aside") == 1
    expect login_history().int_at("commits.1.skips") == 1
  })
}

test "runs of one commit add up across branches, but not across environments" {
  with_server(() => {
    _ = post(run_at("a", 1, "F"))
    _ = post(Report { ..run_at("b", 1, "P"), environment: "mac" })
    expect verdicts() == "failed"
    _ = post(Report { ..run_at("c", 1, "P"), branch: "fix/login", position: 9 })
    expect verdicts() == "flaked"
  })
}

test "a run that's posted twice is counted once" {
  with_server(() => {
    for _ in 0..2 { _ = post(run_at("a", 1, "FF")) }
    expect login_history().int_at("commits.0.failures") == 2
  })
}

fn login_label(more: Str = "") -> Text { login_history(more).text_at("status.label") }

test "a skip never mends a test, or makes it flaky" {
  with_server(() => {
    _ = post(run_at("a", 1, "S"))
    expect login_label() == "unknown"
    _ = post(run_at("b", 2, "FS"))
    _ = post(run_at("c", 2, "S"))
    for position in 3..30 { _ = post(run_at("r{position}", position, "S")) }
    expect login_label() == "broken" and login_history().int_at("status.last_tested_position") == 2
  })
}

test "a run that was set aside doesn't make a test flaky, broken or healthy" {
  with_server(() => {
    _ = post(run_at("a", 1, "P"))
    _ = post(dead_run_at("b", 1, "F"))
    _ = post(dead_run_at("c", 2, "F"))
    expect login_label() == "healthy"
    _ = post(run_at("d", 3, "F"))
    _ = post(dead_run_at("e", 3, "P"))
    expect login_label() == "broken"
  })
}

test "a flake is remembered for 20 tested commits" {
  with_server(() => {
    _ = post(run_at("a", 1, "FP"))
    for position in 2..=21 { _ = post(run_at("r{position}", position, "P")) }
    expect login_label("&at=20") == "flaky" and login_label() == "healthy"
  })
}

test "tests are listed by name, with their labels" {
  with_server(() => {
    _ = post(with_tests(with_tests(with_tests(run_at("a", 1, "P"), 2, "FP"), 1, "F"), 1, "S"))
    path = "/tests?branch=main&environment=linux"
    all = developer().get(path)
    labels = List.filled_by(5, i => all.text_at("tests.{i}.label"))
    expect labels.join(" ") == "broken flaky flaky unknown healthy"

    first = developer().get("{path}&label=flaky&limit=1")
    second = developer().get("{path}&label=flaky&limit=1&cursor={first.text_at("next")}")
    expect first.text_at("tests.0.test") == "FP0" and second.text_at("tests.0.test") == "FP1"
    expect second.json_at("next") == "null"
    expect developer().get("{path}&label=odd").status() == 400
  })
}

test "a span has the commits that were skipped, set aside or never run, until results narrow it" {
  with_server(() => {
    _ = post(run_at("a", 10, "P"))
    _ = post(run_at("b", 11, "S"))
    _ = post(dead_run_at("c", 12, "P"))
    _ = post(Report { ..run_at("d", 13, "P"), environment: "mac" })
    _ = post(dead_run_at("e", 15, "F"))
    _ = post(run_at("f", 16, "F"))
    expect span_at(login_history(), "status.breakage") == "11 to 16"
    expect login_history().text_at("status.breakage.last_pass.commit") == "c10"

    _ = post(run_at("g", 13, "P"))
    _ = post(run_at("h", 14, "F"))
    expect span_at(login_history(), "status.breakage") == "14 to 14"
  })
}

test "a span stays where it is, however long the test goes on failing" {
  with_server(() => {
    _ = post(run_at("a", 1, "P"))
    for position in 3..30 { _ = post(run_at("r{position}", position, "F")) }
    expect span_at(login_history(), "status.breakage") == "2 to 3"
  })
}

test "past breakages are listed in pages" {
  with_server(() => {
    for position, letters in ["F", "P", "S", "F"] {
      _ = post(run_at("r{position}", position, letters))
    }

    path = "/breakages?branch=main&environment=linux&test=login&limit=1"
    first = developer().get(path)
    expect first.int_at("breakages.0.span.from_position") == 2
    expect first.json_at("breakages.0.passed_again") == "null"

    second = developer().get("{path}&cursor={first.text_at("next")}")
    expect second.json_at("breakages.0.span.last_pass") == "null"
    expect second.text_at("breakages.0.passed_again.commit") == "c1"
    expect second.json_at("next") == "null"
  })
}

test "every route gives a span that ends where the test is first broken, whatever fails later" {
  with_server(() => {
    post_series("P FP P F FFF F" + each("", " F".repeat(25)))
    track = "branch=main&environment=linux&test=login"
    for (route, path) in [
      ("runs/r4", "failures.0.breakage"),
      ("runs/r5", "failures.0.breakage"),
      ("tests", "tests.0.breakage"),
      ("history", "status.breakage"),
      ("breakages", "breakages.0.span"),
    ] {
      reply = developer().get("/{route}?{track}")
      expect span_at(reply, path) == "3 to 4"
      expect reply.int_at("{path}.last_pass.position") == 2
      expect reply.int_at("{path}.first_failure.position") == 3
    }
  })
}

// The flake is the 20th tested commit from the first failure, or the 21st.
test "a span's end depends on a flake that has long been forgotten" {
  with_server(() => {
    (passes, span) = each((18, "19 to 20"), (19, "20 to 20"))
    post_series("FP" + " P".repeat(passes) + " F".repeat(25))
    expect span_at(login_history(), "status.breakage") == span
  })
}

test "a pass on another branch counts, whether it arrives first or last" {
  with_server(() => {
    is_first = each(true, false)
    queue_run = Report { ..queued(4, "P"), position: each(4, 0, 40) }
    if is_first { _ = post(queue_run) }
    post_series("P F S F", first: 2)
    if not is_first { _ = post(queue_run) }
    expect told("r5") == "this_commit, 5 to 5" and verdicts() == "failed passed failed passed"

    list = developer().get("/breakages?branch=main&environment=linux&test=login")
    expect list.int_at("breakages.size") == 2 and span_at(list, "breakages.0.span") == "5 to 5"
    expect span_at(list, "breakages.1.span") == "3 to 3"
    expect list.int_at("breakages.1.passed_again.position") == 4
  })
}

test "a pass on another branch is found behind many skips, at any position there" {
  with_server(() => {
    is_first = each(true, false)
    queue_run = Report { ..queued(4, "P"), position: each(4, 0, 40) }
    if is_first { _ = post(queue_run) }
    skips = each(7, 8, 9, 20)
    post_series("F S" + " S".repeat(skips) + " F", first: 3)
    if not is_first { _ = post(queue_run) }
    expect span_at(login_history(), "status.breakage") == "5 to {5 + skips}"
  })
}

test "another branch's run is no evidence if it's elsewhere, skips the test or is set aside" {
  with_server(() => {
    post_series("P F S F", first: 2)
    _ = post(
      each(
        Report { ..queued(4, "P"), environment: "mac" },
        queued(4, "S"),
        with_tests(queued(4, "P"), 9, "F"),
      )
    )

    expect told("r5") == "earlier_commit, 3 to 3" and verdicts() == "failed untested failed passed"
  })
}

test "any run names a commit for its branch, but only the branch's own runs list a test" {
  with_server(() => {
    for position in [1, 2] { _ = post(queued(position, "F")) }
    other = Report { ..run_at("a", 1, "P"), tests: [result_of("search", "S")] }
    _ = post(each(other, Report { ..other, environment: "mac" }, with_tests(other, 10, "F")))
    expect verdicts() == "failed" and span_at(login_history(), "status.breakage") == "0 to 1"
    expect not developer().get("/tests?branch=main&environment=linux").contains("login")
  })
}
