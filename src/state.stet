// The stored data, and the rules that it follows. Each change is synced to disk before its response
// is sent. A history keeps growing, so its tables are on disk and needn't fit in memory.
import server/saved_state { Tx }
import server/store { OnDisk, Table }
import ./report { Report }

pub type State {
  // Each run as it was posted, by its id.
  pub reports: Table<Text, Report, OnDisk> = Table(),
}

pub State is store.Tables

pub const database = saved_state.Database<State>.new()

pub State is saved_state.Stored {
  // This runs after every change. If a rule is broken, nothing is saved.
  fn rules(before: State, after: State, edit tx: Tx) {
    // A new table won't compile until it's listed here. Give it a rule, or write `name: _`.
    State { reports } = after

    runs_are_fixed = reports.all_old_rows(before.reports, _ => false)
    kept_runs = tx.keeps_rule("a run is never changed or removed", runs_are_fixed)
    proved require kept_runs
  }
}
