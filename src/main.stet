// A service that tells unreliable tests from real breakage, and from runs where the machine failed.
//
// NOTES.md lists what must never happen. This is what stops it:
// - A test is called flaky without passing and failing on one commit. See the claims on
//   `status.judge` and `history.entry`, which are about the saved runs, and on `timeline.label`.
// - A skip counts as a pass, or a run that was set aside counts at all. `State.rules` has every
//   change keep to integrity.stet, and evidence.stet proves that the tables then match the runs.
// - A span leaves out a commit that could have broken the test, or one in it is cleared. See the
//   claims on `status.judge` and `timeline.breakage`, and `blame.span_clears_none_of_its_commits`.
// - A run is changed, even by a new revision. `State.rules` refuses that, whichever route tries.
// - A run is counted twice. By integrity.stet, it's only counted in the change that adds its id.
// - Someone who isn't a maintainer changes the quarantine. `State.rules` refuses that too.
// - A run is called clear despite a real failure. See the claims on `diagnose` and `conclude` in
//   diagnosis.stet.
// - A run is judged on a commit that its revision neither has nor inherits. See the claims on
//   `State.lineage` and `diagnosis.explain`, and `state.other_commits_change_nothing`.
// - A history over all environments disagrees with their own. Both come from the same
//   `history.entry` and `status.judge`, so see the claims on those.
// - A runner that follows README.md is refused, or gets a span that misses the breaking commit.
//   test/git_histories.stet runs place.sh on drawn histories.
// - A filter by label skips or repeats a test, or gives no answer. See label_filter.stet, its
//   tests, and test/costly_suites.stet.

import cores
import semaphore { Semaphore }
import settings
import system
import server/config
import server/http
import server/saved_state
import server/saved_state_disk
import ./access
import ./breakages
import ./diagnosis
import ./history
import ./offenders
import ./places
import ./quarantine
import ./runs
import ./state { database }
import ./test_list

fn add_routes(edit router: http.Router<Text>) {
  // Every route but the health check asks for a token.
  claim before http.Router.adds(_, route, _) {
    route.entry is :credential | :staff or route.text == "GET /healthz"
  }

  runs.add_routes(edit router)
  diagnosis.add_routes(edit router)
  test_list.add_routes(edit router)
  history.add_routes(edit router)
  breakages.add_routes(edit router)
  offenders.add_routes(edit router)
  quarantine.add_routes(edit router)
  router.health("/healthz", () => true)
}

fn main() {
  system.private_file_modes()  // so that this machine's other users can't read what it saves
  host = settings.host("HOST") else "127.0.0.1"
  port = settings.port("PORT") else 8080
  tokens = access.Tokens.from_settings()
  http_config = http.Config {
    max_body: 65_536,
    max_body_memory: 256 << 20,  // so that the runs that are waiting leave room to save one
    staff_role: access.maintainer_role,
  }

  // Check the settings first, since opening the data may upgrade it, and that can't be undone.
  http_config.validate(host)
  with saved_state.Store = saved_state_disk.open(database), runs.Turns = Semaphore.new(1) {
    places.add_missing()
    cores.each(config.core_count(port), _ => {
      http.serve(
        host,
        port,
        http_config,
        request => tokens.sign_in(request),
        http.coded_errors,
        add_routes,
        store: database.upkeep(),
      )
    })
  }
}
