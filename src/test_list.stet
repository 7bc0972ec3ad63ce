// The route that lists a revision's tests, each with its status.
import json { Json }
import server/http { Request }
import server/verbs { Verbs }
import ./access { Developer }
import ./label_filter
import ./paging { default_page_size, PageSize }
import ./report { Branch, Environment, Position, Revision, max_position }
import ./scope { Scope }
import ./state { database }
import ./status { judge, Status }
import ./timeline { Label }

pub fn add_routes(edit router: http.Router<Text>) {
  // A page that's filtered by label may take a few seconds.
  router.with(http.Options { slow: :cut }, group => group.read("GET /tests", list))
}

pub data TestsQuery is http.Query {
  branch: Branch,
  revision: Revision? = none,
  environment: Environment,
  label: Label? = none,
  at: Position = max_position,
  cursor: Text = "",
  limit: PageSize = default_page_size,
}

pub data TestList { tests: List<Status>, next: Text? }
pub TestList is Json { writes_null = true }

fn list(_: Developer, request: Request, query: TestsQuery) -> TestList {
  if query.label is not none { return label_filter.fill_page(request, query) }

  database.read(request, state => {
    scope = Scope(state, query.branch, query.revision)
    page = scope.tracks(query.environment).page(query.cursor, query.limit, ((_, _, _, test), _) => {
      some(judge(scope, query.environment, test, query.at).status)
    })

    TestList { tests: page.items, next: page.next }
  })
}
