// The routes for runs.
import error
import json { Json }
import server/http { Request, Response }
import server/verbs { Verbs }
import ./access { Runner }
import ./report { Report }
import ./state { database }

pub fn add_routes(edit router: http.Router<Text>) {
  router.with(http.Options { max_body: 8 << 20, cpu: 5s }, group => {
    // allow(mass-assignment): A report is stored just as it's posted, and has nothing of the server's.
    group.write("POST /runs", post)
  })
}

data RunView is Json { id: Text }

fn post(runner: Runner, request: Request, report: Report) -> Response {
  if report.names_a_test_twice() {
    fail error.bad_request("List each test once, with all of its attempts.", code: "repeated_test")
  }

  database.write(request, runner.caller, (state, _) => {
    // A runner that got no reply posts the same run again.
    if state.reports.get(report.id) is some(saved) {
      if saved != report {
        fail error.conflict("Another run has this id.", code: "id_taken")
      }

      return http.json_of(200, RunView { id: report.id })
    }

    state.reports.insert(report.id, report)
    http.json_of(201, RunView { id: report.id })
  })
}
