// The stored data, and the rules that it follows. Each change is synced to disk before its response
// is sent. A history keeps growing, so its tables are on disk and needn't fit in memory.
part lineage, reading

import json { Json }
import server/saved_state { Tx }
import server/store { OnDisk, Table }
import ./access { maintainer_role }
import ./integrity
import ./keys { CommitKey, line_in, position_in }
import ./report {
  Base, Branch, CommitId, Environment, Line, Position, Report, Revision, max_position,
}
import ./tally { Tally }
import ./timeline { flake_memory, Tested }
import ./waste { Waste }

// The part of a run that's quick to list. Developers are shown all of it.
pub data Run is Json {
  branch: Branch,
  commit: CommitId,
  position: Position,
  environment: Environment,
  received_at: Moment,
  is_set_aside: Bool,
  tests_run: Size,
  tests_failed: Size,
  revision: Revision = 0,
  base: Base? = none,  // as this run gave it, though its revision may have one from another run
}

pub fn Run.line(self) -> Line { Line { branch: @branch, revision: @revision } }

pub fn Run.track(self, test: Str) -> Track {
  Track { line: @line(), environment: @environment, test }
}

pub data RunIndexes {
  received: store.Index<(Text, Moment)>,   // by branch
  set_aside: store.Index<(Text, Moment)>,  // the same, for just the runs that were set aside
}

RunIndexes is store.Indexes<Text, Run> {
  fn add_keys(edit self, _id: Text, run: Run) {
    @received.add((run.branch, run.received_at))
    if run.is_set_aside { @set_aside.add((run.branch, run.received_at)) }
  }
}

// By (branch, revision, commit). saved/ records the code of `add_keys` as part of the layout, so it
// keeps its first wording, in which `place` is a `CommitKey`.
pub data CommitIndexes { on_line: store.Index<(Text, Int, Text)> }

CommitIndexes is store.Indexes<(Text, Int, Int), Text> {
  fn add_keys(edit self, place: (Text, Int, Int), commit: Text) {
    @on_line.add_unique((place.0, place.1, commit))
  }
}

pub type Reason = Text where 1 <= it.size <= 2_000
pub data Quarantine { reason: Reason, by: Text, since: Moment }

pub type State {
  // Each run as it was posted, by its id.
  pub reports: Table<Text, Report, OnDisk> = Table(),

  pub runs: Table<Text, Run, OnDisk, RunIndexes> = Table(),

  // The commit at each (branch, revision, position) that a run has named.
  pub commits: Table<(Text, Int, Int), Text, OnDisk, CommitIndexes> = Table(),

  // The base of each (branch, revision) that a run has given one.
  pub bases: Table<(Text, Int), Base, OnDisk> = Table(),

  // By (commit, environment, test). A commit is the same code on any branch, so they share these.
  pub tallies: Table<(Text, Text, Text), Tally, OnDisk> = Table(),

  // The commit at each (environment, test, position, branch) where a run passed or failed the test.
  // With `displaced`, it lets a read step over skips and untested commits, however many there are.
  // A read uses only the keys, so a branch's revisions can share a row.
  pub tested: Table<(Text, Text, Int, Text), Text, OnDisk> = Table(),

  // Each (commit, branch, revision, position) in `commits`, so that a commit's lines can be found.
  pub places: Table<(Text, Text, Int, Int), (), OnDisk> = Table(),

  // Each (branch, revision, position) whose commit is at another position on some other line.
  pub displaced: Table<(Text, Int, Int), (), OnDisk> = Table(),

  // Each (branch, revision, environment, test) that a run has named, even if it only skipped it.
  pub tracks: Table<(Text, Int, Text, Text), (), OnDisk> = Table(),

  // By (day, test), over all branches and environments. A test that wasted nothing has no row.
  pub waste: Table<(Int, Text), Waste, OnDisk> = Table(),
  pub set_aside_waste: Table<Int, Waste, OnDisk> = Table(),

  // By test, for all branches and environments.
  pub quarantine: Table<Text, Quarantine> = Table(),
}

pub spec fn State.tally_at(self, commit: Text, environment: Text, test: Text) -> Tally {
  @tallies.row((commit, environment, test)) else Tally()
}

pub fn State.tally(self, track: Track, commit: Str) -> Tally {
  claim result == @tally_at(commit, track.environment, track.test)

  @tallies.get(track.tally_key(commit)) else Tally()
}

// Returns the given revision of a branch, or else the highest that any of its runs has.
pub fn State.line(self, branch: Text, given: Revision?) -> Line {
  if given is some(revision) { return Line { branch, revision } }
  row = @commits.all().under(branch).reversed().first() else return Line { branch, revision: 0 }
  (_, revision, _) = row.key()
  Line { branch, revision }
}

// Returns each environment in which the line's own runs have named the test, in byte order.
pub fn State.environments(self, line: Line, test: Text) -> List<Text> {
  var found = List<Text>(), next = @environment_after(line, none)
  while next is some(environment) {
    if @tracks.has(Track { line, environment, test }.key()) { found.push(environment) }
    next = @environment_after(line, environment)
  }

  found
}

// Returns the line's next environment, or its first, without reading the tests in between.
fn State.environment_after(self, line: Line, previous: Text?) -> Text? {
  var rows = @tracks.all().under(line.key())
  if previous is some(name) { rows = rows.after((line.branch, line.revision, name)) }
  row = try (take rows).first()
  (_, _, environment, _) = row.key()
  environment
}

// One test on one revision of a branch, in one environment. Each has a history of its own.
pub data Track { line: Line, environment: Text, test: Text }

pub fn Track.key(self) -> (Text, Int, Text, Text) {
  (@line.branch, @line.revision, @environment, @test)
}

pub fn Track.tally_key(self, commit: Str) -> (Text, Text, Text) { (commit, @environment, @test) }

pub fn Track.tested_key(self, position: Int) -> (Text, Text, Int, Text) {
  (@environment, @test, position, @line.branch)
}

pub State is store.Tables {
  commits as store.key_version(2, by: position_in_revision_0)
  tested as store.key_version(2, by: with_branch_last)
  places as store.key_version(2, by: place_in_revision_0)
  displaced as store.key_version(2, by: position_in_revision_0)
  tracks as store.key_version(2, by: track_in_revision_0)
}

// These keys used to have no revision after their branch.
fn position_in_revision_0(key: (Text, Int)) -> (Text, Int, Int)? { (key.0, 0, key.1) }

fn place_in_revision_0(key: (Text, Text, Int)) -> (Text, Text, Int, Int)? {
  (key.0, key.1, 0, key.2)
}

fn track_in_revision_0(key: (Text, Text, Text)) -> (Text, Int, Text, Text)? {
  (key.0, 0, key.1, key.2)
}

// A key of `tested` used to be (branch, environment, test, position).
fn with_branch_last(key: (Text, Text, Text, Int)) -> (Text, Text, Int, Text)? {
  (key.1, key.2, key.3, key.0)
}

pub const database = saved_state.Database<State>.new()

pub State is saved_state.Stored {
  // This runs after every change. If a rule is broken, nothing is saved.
  fn rules(before: State, after: State, edit tx: Tx) {
    // A new table won't compile until it's listed here. Give it a rule, or write `name: _`.
    State {
      reports,
      runs,
      commits,
      bases,
      tallies: _,
      tested: _,
      places: _,
      displaced: _,
      tracks: _,
      waste: _,
      set_aside_waste: _,
      quarantine,
    } = after

    runs_are_fixed = reports.all_old_rows(before.reports, _ => false)
      and runs.all_old_rows(before.runs, _ => false)
    kept_runs = tx.keeps_rule("a run is never changed or removed", runs_are_fixed)
    proved require kept_runs

    commits_are_fixed = commits.all_old_rows(before.commits, _ => false)
    kept_commits = tx.keeps_rule("a position keeps its commit", commits_are_fixed)
    proved require kept_commits

    bases_are_fixed = bases.all_old_rows(before.bases, _ => false)
    kept_bases = tx.keeps_rule("a revision keeps its base", bases_are_fixed)
    proved require kept_bases

    by_maintainer =
      quarantine.all_changes(before.quarantine, (_, _, _) => tx.role >= maintainer_role)
    kept_quarantine = tx.keeps_rule("only a maintainer changes the quarantine", by_maintainer)
    proved require kept_quarantine

    // This is proved, and isn't checked as the server runs, which would double the work of a post.
    if not tx.skips_proof {
      proved require integrity.is_allowed(before, after, tx.now)
    }
  }
}
