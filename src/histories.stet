// The routes that show what has become of each test.
import json { Json }
import server/http { Request }
import server/verbs { Verbs }
import ./access { Developer }
import ./paging { default_page_size, PageSize }
import ./report { Branch, Environment, Position, TestName, max_position }
import ./state { database, State, Track }
import ./tally { Tally, Verdict }

pub fn add_routes(edit router: http.Router<Text>) { router.read("GET /history", history) }

data HistoryQuery is http.Query {
  branch: Branch,
  environment: Environment,
  test: TestName,
  at: Position = max_position,
  cursor: Text = "",
  limit: PageSize = default_page_size,
}

data Entry {
  position: Int,
  commit: Text,
  verdict: Verdict,
  passes: Int,
  failures: Int,
  skips: Int,
  set_aside: Int,
}

data History { commits: List<Entry>, next: Text? }
History is Json { writes_null = true }

// Lists every commit that's known on the branch, so that the untested ones show too.
fn history(_: Developer, request: Request, query: HistoryQuery) -> History {
  track = Track { branch: query.branch, environment: query.environment, test: query.test }
  database.read(request, state => {
    commits = state.commits.all().under(query.branch).through((query.branch, query.at)).reversed()
    page = commits.page(query.cursor, query.limit, ((_, position), commit) => {
      some(entry(state, track, position, commit))
    })

    History { commits: page.items, next: page.next }
  })
}

fn entry(state: State, track: Track, position: Int, commit: Str) -> Entry {
  tally = state.tally(track, commit)
  Entry {
    position,
    commit,
    verdict: if state.tested.has(track.tested_key(position)) { tally.verdict() } else { :untested },
    passes: tally.passes,
    failures: tally.failures,
    skips: tally.skips,
    set_aside: tally.set_aside,
  }
}
