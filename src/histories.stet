// The routes that show what has become of each test.
import crc
import format { Flat }
import json { Json }
import system
import server/http { Request }
import server/store
import server/verbs { Verbs }
import ./access { Developer }
import ./evidence
import ./paging { default_page_size, PageSize }
import ./report { Branch, Environment, Line, Position, Revision, TestName, max_position }
import ./state { database, recent_is_enough, State, Stretch, Track }
import ./tally { Verdict, worst_verdict }
import ./timeline { Breakage, Label, Span, Tested }

pub fn add_routes(edit router: http.Router<Text>) {
  // A page that's filtered by label may take a few seconds.
  router.with(http.Options { slow: :cut }, group => group.read("GET /tests", list_tests))
  router.read("GET /history", history)
  router.read("GET /breakages", list_breakages)
}

data Status {
  test: Text,
  label: Label,
  last_tested_position: Int?,
  breakage: Span?,
  is_quarantined: Bool,
}

Status is Json { writes_null = true }

// The revision that a request reads, with the lineage that its environments and tests all share.
type Scope { state: read State, line: Line, lineage: List<Stretch> }
  claim @state.is_lineage(@line, @lineage)

fn Scope.new(state: State, branch: Text, revision: Revision?) -> Scope {
  line = state.line(branch, revision)
  Scope { state, line, lineage: state.lineage(line) }
}

fn Scope.track(self, environment: Text, test: Text) -> Track {
  Track { line: @line, environment, test }
}

// The tests that the revision's own runs have named in this environment, in order.
fn Scope.tracks(self, environment: Text) -> store.Iter<(Text, Int, Text, Text), (), store.OnDisk> {
  @state.tracks.all().under((@line.branch, @line.revision, environment))
}

// Adds what it reads to `cost`, as `State.recent_timeline` does.
fn status(scope: Scope, environment: Text, test: Text, at: Position, edit cost: Int) -> Status {
  spec state = scope.state
  spec track = Track { line: scope.line, environment, test }
  spec is_valid = evidence.is_valid(state)

  // These depend on the test's whole timeline and nothing else, so a quarantine can't change them.
  claim every whole: List<Tested> {
    if is_valid
        and state.begins_with(track, at, whole)
        and state.ends_with(track, at, whole)
        and timeline.label(whole) returns label
        and timeline.breakage(whole) returns span {
      result.label == label and result.breakage == span
    }
  }

  // Nobody's test is called flaky unless saved runs have passed and failed it on one commit.
  claim if is_valid and result.label is :flaky { evidence.has_flaked(state, track) }

  // A test only looks well if it really passed on the newest commit that tested it.
  claim if is_valid and result.label is :healthy | :flaky {
    result.last_tested_position is some(last)
      and Position.of(last) is some(newest)
      and newest <= at
      and evidence.has_passed_at(state, track, newest)
      and every position: Position {
        if newest < position <= at { not evidence.was_tested(state, track, position) }
      }
  }

  // A test that has been tested, and has never flaked, always gets an answer.
  claim if is_valid and result.label is :unknown and not evidence.has_flaked(state, track) {
    every position: Position {
      if position <= at { not evidence.was_tested(state, track, position) }
    }
  }

  claim (result.label is :broken) == (result.breakage is not none)
  claim if is_valid and result.breakage is some(span) {
    evidence.is_true_span(state, track, at, span)
  }

  proof {
    if is_valid { evidence.reads_miss_nothing(state, track) }
  }

  recent = scope.state.recent_timeline(scope.track(environment, test), scope.lineage, at, edit cost)
  found = Status {
    test,
    label: timeline.label(recent),
    last_tested_position: recent.first()?.position,
    breakage: timeline.breakage(recent),
    is_quarantined: scope.state.quarantine.has(test),
  }

  prove every whole: List<Tested> {
    if is_valid
        and state.begins_with(track, at, whole)
        and state.ends_with(track, at, whole)
        and timeline.label(whole) returns label
        and timeline.breakage(whole) returns span {
      found.label == label and found.breakage == span
    }
  } by {
    recent_is_enough(state, track, at, recent, whole)
  }

  proof {
    if is_valid {
      evidence.read_is_faithful(state, track, at, recent)
      evidence.span_is_true(state, track, at, recent)
    }
  }

  found
}

data TestsQuery is http.Query {
  branch: Branch,
  revision: Revision? = none,
  environment: Environment,
  label: Label? = none,
  at: Position = max_position,
  cursor: Text = "",
  limit: PageSize = default_page_size,
}

data TestList { tests: List<Status>, next: Text? }
TestList is Json { writes_null = true }

fn list_tests(_: Developer, request: Request, query: TestsQuery) -> TestList {
  if query.label is not none { return filter_tests(request, query) }

  database.read(request, state => {
    scope = Scope(state, query.branch, query.revision)
    var cost = 0
    page = scope.tracks(query.environment).page(query.cursor, query.limit, ((_, _, _, test), _) => {
      some(status(scope, query.environment, test, query.at, edit cost))
    })

    TestList { tests: page.items, next: page.next }
  })
}

// Labels aren't stored, so a filter judges each test in turn, and sends what it has after this
// long. It goes by the clock, since a row can take 30 times as long in a large store.
const filter_time = 5s

// A read can't look at the clock, so a filter makes several, of about this cost. That's usually
// 0.06 s. A number of tests wouldn't do, since one test may need thousands of commits.
const cost_per_read = 20_000

fn filter_tests(request: Request, query: TestsQuery) -> TestList {
  started = Clock.monotonic()
  var filter = Filter { query }
  loop {
    filter = database.read(request, state => filter.advanced(state, cost_per_read))
    if filter.stage != :searching or Clock.monotonic() - started >= filter_time {
      return filter.page()
    }
  }
}

// A page that's being filled. Its query's cursor is just after the tests that it has dealt with.
type Filter { query: TestsQuery, tests: List<Status> = [], stage: Stage = :searching }

// A page is only `full` once another match is found, so that a list doesn't end with an empty one.
type Stage = searching | full | ended

// Judges more tests, until that has cost `max_cost`, and always at least one.
fn Filter.advanced(take self, state: State, max_cost: Int) -> Filter {
  TestsQuery { branch, revision, environment, label, at, cursor, limit } = @query
  scope = Scope(state, branch, revision)
  @query.revision = scope.line.revision  // in case the branch is rewritten before the next read

  // Only `page` can read or make one of the store's cursors, and it can't be stopped partway.
  start = scope.tracks(environment).page(cursor, 1, (key, _) => some(key))
  first = start.items.first() else return Filter { ..self, stage: :ended }

  var dealt_with = 0, cost = 0
  for row in scope.tracks(environment).from(first) {
    found = status(scope, environment, row.key().3, at, edit cost)
    if found.label == label {
      if @tests.size == limit {
        @stage = :full
        break
      }

      @tests.push(found)
    }

    dealt_with += 1
    if cost >= max_cost { break }
  }

  // A page of no rows would still take one, and skip that test.
  if dealt_with == 0 { return self }
  end = scope.tracks(environment).page(cursor, dealt_with, (_, _) => some(()), system.no_limit)
  @query.cursor = end.next else return Filter { ..self, stage: :ended }
  self
}

fn Filter.page(self) -> TestList {
  TestList { tests: @tests, next: if @stage is :ended { none } else { some(@query.cursor) } }
}

data HistoryQuery is http.Query {
  branch: Branch,
  revision: Revision? = none,
  environment: Environment? = none,
  test: TestName,
  at: Position = max_position,
  cursor: Text = "",
  limit: PageSize = default_page_size,
}

data Entry {
  position: Int,
  commit: Text,
  verdict: Verdict,
  passes: Int,
  failures: Int,
  skips: Int,
  set_aside: Int,
  is_inherited: Bool,
}

data EnvironmentStatus { environment: Text, status: Flat<Status> }

// A reply has `status` if the request named an environment, and otherwise `environments`.
data History {
  status: Status??,
  environments: List<EnvironmentStatus>??,
  commits: List<Entry>,
  next: Text?,
}

History is Json { writes_null = true }

fn history(_: Developer, request: Request, query: HistoryQuery) -> History {
  database.read(request, state => history_in(Scope(state, query.branch, query.revision), query))
}

fn history_in(scope: Scope, query: HistoryQuery) -> History {
  var cost = 0
  if query.environment is some(environment) {
    (commits, next) = page_of_commits(scope, [environment], query)
    found = status(scope, environment, query.test, query.at, edit cost)
    return History { status: some(found), environments: none, commits, next }
  }

  environments = scope.state.environments(scope.line, query.test)
  (commits, next) = page_of_commits(scope, environments, query)
  statuses = environments.map(environment => {
    EnvironmentStatus {
      environment,
      status: Flat(status(scope, environment, query.test, query.at, edit cost)),
    }
  })

  History { status: none, environments: some(statuses), commits, next }
}

// Lists every commit that the revision has or inherits, so that the untested ones show too. Returns
// one page of them, and the cursor for the next.
fn page_of_commits(
  scope: Scope,
  environments: [Text],
  query: HistoryQuery,
) -> (List<Entry>, Text?) {
  state = scope.state
  fork = state.fork(scope.line)
  prefix = cursor_prefix(scope.line)
  newest = min(query.at, cursor_position(query.cursor, prefix) else max_position)

  // One more than a page is read, since the next page begins there.
  var commits = List<Entry>()
  for stretch in scope.lineage {
    if commits.size > query.limit { break }
    if stretch.oldest > newest { continue }
    last = stretch.line.place(min(newest, stretch.newest))
    rows = state.commits.all().under(stretch.line.key()).through(last).reversed()
    for row in rows.limit(query.limit + 1 - commits.size) {
      commits.push(entry(scope, environments, query.test, fork, row.key().2, row.value()))
    }
  }

  next = commits.get(query.limit).map(first => "{prefix}{first.position}")
  commits.truncate(query.limit)
  (commits, next)
}

// A cursor is this prefix and a position. As with the store's own cursors, one from another branch
// or revision gives the first page, so a client skips nothing if the branch is rewritten as it
// reads.
fn cursor_prefix(line: Line) -> Text { "{crc.crc32(0, line.branch)}-{line.revision}-" }

fn cursor_position(cursor: Str, prefix: Str) -> Position? {
  digits = try cursor.strip_prefix(prefix)
  Position.of(try digits.to_int())
}

fn entry(
  scope: Scope,
  environments: [Text],
  test: Text,
  fork: Position?,
  position: Int,
  commit: Str,
) -> Entry {
  spec state = scope.state

  claim result.position == position and result.commit == commit
  claim result.passes == environments.sum(it => state.tally_at(commit, it, test).passes)
  claim result.failures == environments.sum(it => state.tally_at(commit, it, test).failures)
  claim result.skips == environments.sum(it => state.tally_at(commit, it, test).skips)
  claim result.set_aside == environments.sum(it => state.tally_at(commit, it, test).set_aside)

  // A commit is only called flaked if saved runs have passed and failed it in one environment.
  claim if evidence.is_valid(state) and result.verdict is :flaked {
    any environment in environments {
      evidence.was_seen(state, commit, environment, test, :passed)
        and evidence.was_seen(state, commit, environment, test, :failed)
    }
  }

  // It's only called passed if a run has passed it, and none has failed it in any of them.
  claim if evidence.is_valid(state) and result.verdict is :passed {
    (any environment in environments {
      evidence.was_seen(state, commit, environment, test, :passed)
    })
      and every environment in environments {
        not evidence.was_seen(state, commit, environment, test, :failed)
      }
  }

  // One environment's passes never hide that it has only failed in another.
  claim if evidence.is_valid(state) {
    (result.verdict is :failed) == any environment in environments {
      evidence.was_seen(state, commit, environment, test, :failed)
        and not evidence.was_seen(state, commit, environment, test, :passed)
    }
  }

  // It's untested just when no run that counts has passed or failed it in any of them.
  claim if evidence.is_valid(state) {
    (result.verdict is :untested) == every environment in environments {
      not evidence.was_seen(state, commit, environment, test, :passed)
        and not evidence.was_seen(state, commit, environment, test, :failed)
    }
  }

  tallies = environments.map(it => scope.state.tally(scope.track(it, test), commit))
  prove tallies == environments.map(it => state.tally_at(commit, it, test))
  Entry {
    position,
    commit,
    verdict: worst_verdict(tallies),
    passes: tallies.sum(tally => tally.passes),
    failures: tallies.sum(tally => tally.failures),
    skips: tallies.sum(tally => tally.skips),
    set_aside: tallies.sum(tally => tally.set_aside),
    is_inherited: fork is some(last) and position <= last,
  }
}

data BreakagesQuery is http.Query {
  branch: Branch,
  revision: Revision? = none,
  environment: Environment,
  test: TestName,
  cursor: Position? = none,  // the newest position at which a listed span may end
  limit: PageSize = default_page_size,
}

data BreakageList { breakages: List<Breakage>, next: Text? }
BreakageList is Json { writes_null = true }

fn list_breakages(_: Developer, request: Request, query: BreakagesQuery) -> BreakageList {
  database.read(request, state => {
    scope = Scope(state, query.branch, query.revision)
    track = scope.track(query.environment, query.test)
    found = timeline.breakages(state.whole_timeline(track, scope.lineage))
      .filter(breakage => breakage.span.to_position <= (query.cursor else max_position))

    BreakageList {
      breakages: found.first_items(query.limit),
      next: found.get(query.limit).map(breakage => "{breakage.span.to_position}"),
    }
  })
}
