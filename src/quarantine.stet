// The routes for quarantine. A quarantined test is still recorded and labeled, but its failures
// don't block a run.
import error
import json { Json }
import server/http { Request, Response }
import server/verbs { Verbs }
import ./access { Developer, Maintainer }
import ./paging { default_page_size, PageSize }
import ./report { TestName }
import ./state { database, Quarantine, Reason }

pub fn add_routes(edit router: http.Router<Text>) {
  router.read("GET /quarantine", list)
  router.write("PUT /quarantine", add)
  router.write("DELETE /quarantine", release)
}

data QuarantineView is Json { test: Text, reason: Text, by: Text, since: Moment }

fn view(test: Str, row: Quarantine) -> QuarantineView {
  QuarantineView { test, reason: row.reason, by: row.by, since: row.since }
}

data ListQuery is http.Query { cursor: Text = "", limit: PageSize = default_page_size }

data QuarantineList { tests: List<QuarantineView>, next: Text? }
QuarantineList is Json { writes_null = true }

fn list(_: Developer, request: Request, query: ListQuery) -> QuarantineList {
  database.read(request, state => {
    page =
      state.quarantine.all().page(query.cursor, query.limit, (test, row) => some(view(test, row)))
    QuarantineList { tests: page.items, next: page.next }
  })
}

// A test's name can have any characters, so it's in the query and not the path.
data Named is http.Query { test: TestName }
data NewQuarantine is Json { reason: Reason }

fn add(maintainer: Maintainer, request: Request, named: Named, new: NewQuarantine) -> Response {
  database.write(request, maintainer, (state, tx) => {
    access.check_maintainer(tx.role)
    since = state.quarantine.get(named.test)?.since else tx.now
    row = Quarantine { reason: new.reason, by: tx.user_id, since }
    state.quarantine.put(named.test, row)
    http.json_of(200, view(named.test, row))
  })
}

fn release(maintainer: Maintainer, request: Request, named: Named) -> Response {
  database.write(request, maintainer, (state, tx) => {
    access.check_maintainer(tx.role)
    if not state.quarantine.has(named.test) {
      fail error.not_found("That test isn't in quarantine.")
    }

    state.quarantine.remove(named.test)
    http.empty(204)
  })
}
