// The route that explains why a run's tests failed.
import error
import format
import json { Json }
import server/http { Request }
import server/verbs { Verbs }
import ./access { Developer }
import ./blame { Cause }
import ./paging { default_page_size, PageSize }
import ./report { Attempt, TestResult }
import ./state { database, Run, State }
import ./timeline { Span }

pub fn add_routes(edit router: http.Router<Text>) { router.read("GET /runs/:id", show) }

data FailuresQuery is http.Query {
  cursor: Size = 0,  // how many failures to pass over, which is safe since a run never changes
  limit: PageSize = default_page_size,
}

data Failure { test: Text, attempts: List<Attempt>, cause: Cause, breakage: Span? }
Failure is Json { writes_null = true }

data Diagnosis { id: Text, run: format.Flat<Run>, failures: List<Failure>, next: Text? }
Diagnosis is Json { writes_null = true }

// This uses all that's known now, so a later retry of the commit can change a cause.
fn show(_: Developer, request: Request, id: Str, query: FailuresQuery) -> Diagnosis {
  database.read(request, state => {
    run = error.found(state.runs.get(id))
    report = state.reports.get(id) else panic("a run is saved with its report")
    failed = report.tests.filter(test => test.has_failed())
    rest = failed[min(query.cursor, failed.size)..]
    Diagnosis {
      id,
      run: format.Flat(run),
      failures: rest.first_items(query.limit).map(test => explain(state, run, test)),
      next: if rest.size > query.limit { some("{query.cursor + query.limit}") } else { none },
    }
  })
}

fn explain(state: State, run: Run, test: TestResult) -> Failure {
  if run.is_set_aside {
    return Failure { test: test.name, attempts: test.attempts, cause: :machine, breakage: none }
  }

  recent = state.recent_timeline(run.track(test.name), run.position)
  Failure {
    test: test.name,
    attempts: test.attempts,
    cause: blame.cause(recent),
    breakage: timeline.breakage(recent),
  }
}
