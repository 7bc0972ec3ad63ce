// The routes for runs.
import backoff
import error
import format
import json { Json }
import semaphore { Semaphore }
import tasks
import server/http { Request, Response }
import server/verbs { Verbs }
import ./access { Developer, Runner }
import ./paging { default_page_size, PageSize }
import ./recording
import ./report { Branch, Report }
import ./state { database, Run, State }

// The largest run, with the longest names, takes about 400 MB to save, so runs take turns.
pub locked port Turns = Semaphore

pub fn add_routes(edit router: http.Router<Text>) {
  // The time limit includes the wait for a turn.
  options = http.Options { max_body: 8 << 20, cpu: 5s, memory: 768 << 20, time_limit: 5m }
  router.with(options, group => group.write("POST /runs", post))
  router.read("GET /runs", list)
}

data RunView is Json { id: Text, run: format.Flat<Run> }

fn view(id: Str, run: Run) -> RunView { RunView { id, run: format.Flat(run) } }

// A run isn't parsed until its turn, so one that's waiting takes no more memory than its body.
fn post(runner: Runner, request: Request, body: http.Later<Report>) -> Response {
  semaphore.with_permit(Turns, () => {
    // allow(mass-assignment): A report is stored just as it's posted, and has nothing of the server's.
    save(runner, request, body.read())
  }) catch tasks.CancelReason(_) {
    fail error.unavailable("a run didn't get its turn to be saved")
  }
}

// If the store merges its files while a large run is being saved, it may end that change's reads,
// and then nothing is saved. A request has only one `write`, so later tries are plain changes.
fn save(runner: Runner, request: Request, report: Report) -> Response {
  var is_first_try = true
  backoff.retry(should_retry: e => e.status == 503 and e.had_no_effect(), () => {
    if replace(edit is_first_try, false) {
      database.write(request, runner.caller, (state, tx) => add(edit state, report, tx.now))
    } else {
      database.change(runner.caller, (state, tx) => add(edit state, report, tx.now))
    }
  })
}

fn add(edit state: State, report: Report, now: Moment) -> Response {
  if report.names_a_test_twice() {
    fail error.bad_request("List each test once, with all of its attempts.", code: "repeated_test")
  }

  if report.base is some(base) and base.position > report.position {
    fail error.bad_request("A base's position can't be after the run's own.")
  }

  // A runner that got no reply posts the same run again.
  if state.runs.get(report.id) is some(run) {
    if state.reports.get(report.id) != report {
      fail error.conflict("Another run has this id.", code: "id_taken")
    }

    return http.json_of(200, view(report.id, run))
  }

  http.json_of(201, view(report.id, recording.record(edit state, report, now)))
}

data RunsQuery is http.Query {
  branch: Branch,
  only_set_aside: Bool = false,
  cursor: Text = "",
  limit: PageSize = default_page_size,
}

data RunList { runs: List<RunView>, next: Text? }
RunList is Json { writes_null = true }

fn list(_: Developer, request: Request, query: RunsQuery) -> RunList {
  database.read(request, state => {
    runs = if query.only_set_aside {
      state.runs.all_by(it => it.set_aside)
    } else {
      state.runs.all_by(it => it.received)
    }

    page = runs.under(query.branch)
      .reversed()
      .page(query.cursor, query.limit, (id, run) => some(view(id, run)))
    RunList { runs: page.items, next: page.next }
  })
}
