// The route that shows a test's results on each commit, in one environment or over them all.
import crc
import format { Flat }
import json { Json }
import server/http { Request }
import server/verbs { Verbs }
import ./access { Developer }
import ./evidence
import ./keys { position_in }
import ./paging { default_page_size, PageSize }
import ./report { Branch, Environment, Line, Position, Revision, TestName, max_position }
import ./scope { Scope }
import ./state { database }
import ./status { judge, Status }
import ./tally { Verdict, worst_verdict }

pub fn add_routes(edit router: http.Router<Text>) { router.read("GET /history", show) }

data HistoryQuery is http.Query {
  branch: Branch,
  revision: Revision? = none,
  environment: Environment? = none,
  test: TestName,
  at: Position = max_position,
  cursor: Text = "",
  limit: PageSize = default_page_size,
}

data Entry {
  position: Int,
  commit: Text,
  verdict: Verdict,
  passes: Int,
  failures: Int,
  skips: Int,
  set_aside: Int,
  is_inherited: Bool,
}

data EnvironmentStatus { environment: Text, status: Flat<Status> }

// A reply has `status` if the request named an environment, and otherwise `environments`.
data History {
  status: Status??,
  environments: List<EnvironmentStatus>??,
  commits: List<Entry>,
  next: Text?,
}

History is Json { writes_null = true }

fn show(_: Developer, request: Request, query: HistoryQuery) -> History {
  database.read(request, state => history_in(Scope(state, query.branch, query.revision), query))
}

fn history_in(scope: Scope, query: HistoryQuery) -> History {
  if query.environment is some(environment) {
    (commits, next) = page_of_commits(scope, [environment], query)
    found = judge(scope, environment, query.test, query.at).status
    return History { status: some(found), environments: none, commits, next }
  }

  environments = scope.state.environments(scope.line, query.test)
  (commits, next) = page_of_commits(scope, environments, query)
  statuses = environments.map(environment => {
    EnvironmentStatus {
      environment,
      status: Flat(judge(scope, environment, query.test, query.at).status),
    }
  })

  History { status: none, environments: some(statuses), commits, next }
}

// Lists every commit that the revision has or inherits, so that the untested ones show too. Returns
// one page of them, and the cursor for the next.
fn page_of_commits(
  scope: Scope,
  environments: [Text],
  query: HistoryQuery,
) -> (List<Entry>, Text?) {
  state = scope.state
  fork = state.fork(scope.line)
  prefix = cursor_prefix(scope.line)
  newest = min(query.at, cursor_position(query.cursor, prefix) else max_position)

  // One more than a page is read, since the next page begins there.
  var commits = List<Entry>()
  for stretch in scope.lineage {
    if commits.size > query.limit { break }
    if stretch.oldest > newest { continue }
    last = stretch.line.commit_key(min(newest, stretch.newest))
    rows = state.commits.all().under(stretch.line.key()).through(last).reversed()
    for row in rows.limit(query.limit + 1 - commits.size) {
      commits.push(
        entry(scope, environments, query.test, fork, position_in(row.key()), row.value())
      )
    }
  }

  next = commits.get(query.limit).map(first => "{prefix}{first.position}")
  commits.truncate(query.limit)
  (commits, next)
}

// A cursor is this prefix and a position. As with the store's own cursors, one from another branch
// or revision gives the first page, so a client skips nothing if the branch is rewritten as it
// reads.
fn cursor_prefix(line: Line) -> Text { "{crc.crc32(0, line.branch)}-{line.revision}-" }

fn cursor_position(cursor: Str, prefix: Str) -> Position? {
  digits = try cursor.strip_prefix(prefix)
  Position.of(try digits.to_int())
}

fn entry(
  scope: Scope,
  environments: [Text],
  test: Text,
  fork: Position?,
  position: Int,
  commit: Str,
) -> Entry {
  spec state = scope.state

  claim result.position == position and result.commit == commit
  claim result.passes == environments.sum(it => state.tally_at(commit, it, test).passes)
  claim result.failures == environments.sum(it => state.tally_at(commit, it, test).failures)
  claim result.skips == environments.sum(it => state.tally_at(commit, it, test).skips)
  claim result.set_aside == environments.sum(it => state.tally_at(commit, it, test).set_aside)

  // A commit is only called flaked if saved runs have passed and failed it in one environment.
  claim if evidence.is_valid(state) and result.verdict is :flaked {
    any environment in environments {
      evidence.was_seen(state, commit, environment, test, :passed)
        and evidence.was_seen(state, commit, environment, test, :failed)
    }
  }

  // It's only called passed if a run has passed it, and none has failed it in any of them.
  claim if evidence.is_valid(state) and result.verdict is :passed {
    (any environment in environments {
      evidence.was_seen(state, commit, environment, test, :passed)
    })
      and every environment in environments {
        not evidence.was_seen(state, commit, environment, test, :failed)
      }
  }

  // One environment's passes never hide that it has only failed in another.
  claim if evidence.is_valid(state) {
    (result.verdict is :failed) == any environment in environments {
      evidence.was_seen(state, commit, environment, test, :failed)
        and not evidence.was_seen(state, commit, environment, test, :passed)
    }
  }

  // It's untested just when no run that counts has passed or failed it in any of them.
  claim if evidence.is_valid(state) {
    (result.verdict is :untested) == every environment in environments {
      not evidence.was_seen(state, commit, environment, test, :passed)
        and not evidence.was_seen(state, commit, environment, test, :failed)
    }
  }

  tallies = environments.map(it => scope.state.tally(scope.track(it, test), commit))
  prove tallies == environments.map(it => state.tally_at(commit, it, test))
  Entry {
    position,
    commit,
    verdict: worst_verdict(tallies),
    passes: tallies.sum(tally => tally.passes),
    failures: tallies.sum(tally => tally.failures),
    skips: tallies.sum(tally => tally.skips),
    set_aside: tallies.sum(tally => tally.set_aside),
    is_inherited: fork is some(last) and position <= last,
  }
}
