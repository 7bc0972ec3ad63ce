// The route that lists a test's breakages, past and present.
import json { Json }
import server/http { Request }
import server/verbs { Verbs }
import ./access { Developer }
import ./paging { default_page_size, PageSize }
import ./report { Branch, Environment, Position, Revision, TestName, max_position }
import ./scope { Scope }
import ./state { database }
import ./timeline { Breakage }

pub fn add_routes(edit router: http.Router<Text>) { router.read("GET /breakages", list) }

data BreakagesQuery is http.Query {
  branch: Branch,
  revision: Revision? = none,
  environment: Environment,
  test: TestName,
  cursor: Position? = none,  // the newest position at which a listed span may end
  limit: PageSize = default_page_size,
}

data BreakageList { breakages: List<Breakage>, next: Text? }
BreakageList is Json { writes_null = true }

fn list(_: Developer, request: Request, query: BreakagesQuery) -> BreakageList {
  database.read(request, state => {
    scope = Scope(state, query.branch, query.revision)
    track = scope.track(query.environment, query.test)
    found = timeline.breakages(state.whole_timeline(track, scope.lineage))
      .filter(breakage => breakage.span.to_position <= (query.cursor else max_position))

    BreakageList {
      breakages: found.first_items(query.limit),
      next: found.get(query.limit).map(breakage => "{breakage.span.to_position}"),
    }
  })
}
