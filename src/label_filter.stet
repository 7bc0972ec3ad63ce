// Filling a page of /tests with just the tests that have one label.
import system
import server/http { Request }
import ./scope { Scope }
import ./state { database, State }
import ./status { judge, Status }
import ./test_list { TestList, TestsQuery }

// Labels aren't stored, so a filter judges each test in turn, and sends what it has after this
// long. It goes by the clock, since a row can take 30 times as long in a large store.
const filter_time = 5s

// A read can't look at the clock, so a filter makes several, of about this cost. That's usually
// 0.06 s. A number of tests wouldn't do, since one test may need thousands of commits.
const cost_per_read = 20_000

pub fn fill_page(request: Request, query: TestsQuery) -> TestList {
  started = Clock.monotonic()
  var filter = Filter { query }
  loop {
    filter = database.read(request, state => filter.advanced(state, cost_per_read))
    if filter.stage != :searching or Clock.monotonic() - started >= filter_time {
      return filter.page()
    }
  }
}

// A page that's being filled. Its query's cursor is just after the tests that it has dealt with.
type Filter { query: TestsQuery, tests: List<Status> = [], stage: Stage = :searching }

// A page is only `full` once another match is found, so that a list doesn't end with an empty one.
type Stage = searching | full | ended

// Judges more tests, until that has cost `max_cost`, and always at least one.
fn Filter.advanced(take self, state: State, max_cost: Int) -> Filter {
  TestsQuery { branch, revision, environment, label, at, cursor, limit } = @query
  scope = Scope(state, branch, revision)
  @query.revision = scope.line.revision  // in case the branch is rewritten before the next read

  // Only `page` can read or make one of the store's cursors, and it can't be stopped partway.
  start = scope.tracks(environment).page(cursor, 1, (key, _) => some(key))
  first = start.items.first() else return Filter { ..self, stage: :ended }

  var dealt_with = 0, cost = 0
  for row in scope.tracks(environment).from(first) {
    (_, _, _, test) = row.key()
    judgment = judge(scope, environment, test, at)
    cost += judgment.cost
    if judgment.status.label == label {
      if @tests.size == limit {
        @stage = :full
        break
      }

      @tests.push(judgment.status)
    }

    dealt_with += 1
    if cost >= max_cost { break }
  }

  // A page of no rows would still take one, and skip that test.
  if dealt_with == 0 { return self }
  end = scope.tracks(environment).page(cursor, dealt_with, (_, _) => some(()), system.no_limit)
  @query.cursor = end.next else return Filter { ..self, stage: :ended }
  self
}

fn Filter.page(self) -> TestList {
  TestList { tests: @tests, next: if @stage is :ended { none } else { some(@query.cursor) } }
}
