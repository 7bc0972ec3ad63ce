import server/scenarios
import ./helpers { developer, maintainer, on, post_all, post_new, run_of, test_name, with_server }
import ./recording
import ./report { Report }
import ./timeline { Label }

with scenarios

// A test's attempts on one commit, which give it that label.
table Sample | letters: Str | label: Label {
  passes     | "P"          | :healthy
  flakes     | "FP"         | :flaky
  fails      | "F"          | :broken
  skips      | "S"          | :unknown
}

type Suite = List<Sample> where 1 <= it.size <= 9
type Few = Int where 1 <= it <= 4
type SmallCost = Int where 0 <= it <= 100

// Fills a page as the route does, if its time runs out after this many reads.
fn page_after(state: State, query: TestsQuery, reads: Int, max_cost: Int) -> TestList {
  var filter = Filter { query }
  for _ in 0..reads {
    if filter.stage is :searching { filter = filter.advanced(state, max_cost) }
  }

  filter.page()
}

fn add_run(edit state: State, run: Report) { _ = recording.record(edit state, run, Moment.epoch()) }

test "pages that are cut short have each test with the label once, in order, and no other" (
  suite: Suite,
  limit: Few,
  reads: Few,
  max_cost: SmallCost,
) {
  words = suite.map(sample => sample.letters).join(" ")
  var state = State {}
  for environment in ["bsd", "linux", "mac"] {
    add_run(edit state, run_of("main", 1, words, environment: environment))
  }

  for label in Label.all {
    var found = List<Text>(), next: Text? = "", page_count = 0
    while next is some(cursor) {
      query = TestsQuery { branch: "main", environment: "linux", label, cursor, limit }
      page = page_after(state, query, reads, max_cost)
      found.append(page.tests.map(it => it.test))
      next = page.next
      page_count += 1
      expect page_count <= suite.size and page.tests.size <= limit
    }

    var expected = List<Text>()
    for i, sample in suite {
      if sample.label == label { expected.push(test_name(i)) }
    }

    expect found == expected
    if max_cost <= 1 and reads == 1 { expect page_count == suite.size }
  }
}

test "a filter's page stays on its revision if the branch is rewritten between its reads" {
  var state = State {}
  add_run(edit state, run_of("main", 1, "FP P FP"))
  query = TestsQuery { branch: "main", environment: "linux", label: :flaky }
  filter = Filter { query }.advanced(state, max_cost: 0)

  add_run(edit state, run_of("main", 1, "FP FP P", revision: 1))
  page = filter.advanced(state, max_cost: 1_000).page()
  expect page.tests.map(it => it.test) == ["a", "c"] and page.next is none
}

test "a filter's page is empty if there are no tests, and an unknown cursor gives the first" {
  with_server(() => {
    path = "/tests?branch=main&environment=linux&label=flaky"
    expect developer().get(path).body == `{"tests":[],"next":null}`
    post_new(run_of("main", 1, "P FP FP"))
    expect developer().get("{path}&limit=1&cursor=odd").body
      == developer().get("{path}&limit=1").body
  })
}

// Returns the names that /tests lists for main and linux, as in "a c".
fn names_listed(query: Str) -> Text {
  reply = developer().get("/tests?branch=main&environment=linux&{query}")
  List.filled_by(reply.int_at("tests.size"), i => reply.text_at("tests.{i}.test")).join(" ")
}

test "a filter goes by the position and the revision, and not by the quarantine" {
  with_server(() => {
    post_all([run_of("main", 1, "FP F P"), run_of("main", 2, "P P F")])
    expect names_listed("label=broken") == "c" and names_listed("label=broken&at=1") == "b"
    expect names_listed("label=unknown&at=0") == "a b c"

    post_new(on(run_of("main", 2, "P F P", revision: 1), "main", 1))
    expect names_listed("label=broken") == "b" and names_listed("label=broken&revision=0") == "c"

    _ = maintainer().put("/quarantine?test=a", `{"reason":"slow"}`)
    flaky = developer().get("/tests?branch=main&environment=linux&label=flaky")
    expect names_listed("label=flaky") == "a" and flaky.json_at("tests.0.is_quarantined") == "true"
  })
}
