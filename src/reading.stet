// Reading a test's timeline back from the tables.
part of state

// The branch's commit at this position, if any branch's run has passed or failed the test on it.
pub spec fn State.tested_commit(self, track: Track, position: Position) -> Text? {
  commit = try @commits.row((track.branch, position))
  tally = @tally_at(commit, track.environment, track.test)
  if tally.passes > 0 or tally.failures > 0 { some(commit) } else { none }
}

// Whether these are the newest tested commits up to position `at`, in order, each with its own
// tally, and with none left out between them.
pub spec fn State.begins_with(self, track: Track, at: Position, found: [Tested]) -> Bool {
  timeline.is_newest_first(found)
    and (every tested in found {
      tested.position <= at
        and @tested_commit(track, tested.position) == tested.commit
        and tested.tally == @tally_at(tested.commit, track.environment, track.test)
    })
    and (every position: Position {
      if position <= at and @tested_commit(track, position) is not none {
        is_older(position, found) or any tested in found { tested.position == position }
      }
    })
}

// Whether the test has no tested commit up to `at` that's older than these.
pub spec fn State.ends_with(self, track: Track, at: Position, found: [Tested]) -> Bool {
  every position: Position {
    if position <= at and is_older(position, found) { @tested_commit(track, position) is none }
  }
}

spec fn is_older(position: Int, found: [Tested]) -> Bool {
  found.size == 0 or position < found[found.size - 1].position
}

// Returns a timeline from position `at` back to where it can no longer matter: as far as the last
// pass, and past the flakes that were remembered there.
pub fn State.recent_timeline(self, track: Track, at: Position) -> List<Tested> {
  claim @begins_with(track, at, result)
  claim @ends_with(track, at, result) or timeline.is_long_enough(result)

  @read_timeline(track, at, stops_early: true)
}

pub fn State.whole_timeline(self, track: Track) -> List<Tested> {
  claim @begins_with(track, max_position, result) and @ends_with(track, max_position, result)

  @read_timeline(track, max_position, stops_early: false)
}

fn State.read_timeline(self, track: Track, at: Position, stops_early: Bool) -> List<Tested> {
  claim @begins_with(track, at, result)
  claim @ends_with(track, at, result) or (stops_early and timeline.is_long_enough(result))

  newest: CommitPrefix = (track.branch, at)

  // The prover has to be shown that `through` keeps just the positions up to `at`.
  prove every position: Position { is_in_order(newest, track.branch, at, position) } by {
    keys_are_in_order(track.branch, at, position)
  }

  var found = List<Tested>(), from_last_pass = 0
  spec var unread = at
  for row in @commits.all().under(track.branch).through(newest).reversed() {
    // What's found is the start of the timeline, and the walk has just the rest of it left.
    invariant @begins_with(track, at, found)
    invariant 0 <= from_last_pass <= found.size
    invariant if from_last_pass > 0 { found[found.size - from_last_pass].tally.passes > 0 }
    invariant unread <= at and is_older(unread, found)
    invariant every position: Position {
      if unread < position <= at and is_older(position, found) {
        @tested_commit(track, position) is none
      }
    }

    invariant every position: Position {
      (_rest.rows_left().get((track.branch, position)) is not none)
        == (position <= unread and @commits.row((track.branch, position)) is not none)
    }

    (position, commit) = (row.key().1, row.value())
    spec unread = position - 1
    tally = @tally(track, commit)
    if tally.verdict() is :untested { continue }

    tested = Tested { position, commit, tally }
    if from_last_pass > 0 or tested.has_passed() { from_last_pass += 1 }
    proof one_older(self, track, at, found, tested)
    found.push(tested)
    if stops_early and from_last_pass >= flake_memory { break }
  }

  found
}

type CommitPrefix = store.Prefix<(Text, Int)>

spec fn is_in_order(newest: CommitPrefix, branch: Text, at: Int, position: Position) -> Bool {
  key = (branch, position)
  newest.covers(key) == (position == at) and newest.follows(key) == (position < at)
}

proof fn keys_are_in_order(branch: Text, at: Position, position: Position) {
  claim is_in_order((branch, at), branch, at, position)
}

proof fn one_older(state: State, track: Track, at: Position, found: [Tested], next: Tested) {
  require state.begins_with(track, at, found)
  require next.position <= at and is_older(next.position, found)
  require state.tested_commit(track, next.position) == next.commit
  require next.tally == state.tally_at(next.commit, track.environment, track.test)
  require every position: Position {
    if next.position < position <= at and is_older(position, found) {
      state.tested_commit(track, position) is none
    }
  }

  claim state.begins_with(track, at, found + [next])
}

// What `recent_timeline` leaves unread would change neither the label nor the span.
pub proof fn recent_is_enough(
  state: State,
  track: Track,
  at: Position,
  recent: [Tested],
  whole: [Tested],
) {
  require state.begins_with(track, at, recent)
  require state.ends_with(track, at, recent) or timeline.is_long_enough(recent)
  require state.begins_with(track, at, whole) and state.ends_with(track, at, whole)
  claim timeline.label(recent) == timeline.label(whole)
  claim timeline.breakage(recent) == timeline.breakage(whole)

  reads_agree(state, track, at, recent, whole, recent.size)
  if timeline.is_long_enough(recent) { timeline.older_commits_change_nothing(recent, whole) }
}

// Any read of a timeline gives the same first `count` commits as a read that goes to its end.
proof fn reads_agree(
  state: State,
  track: Track,
  at: Position,
  part: [Tested],
  whole: [Tested],
  count: Int,
) {
  require state.begins_with(track, at, part) and 0 <= count <= part.size
  require state.begins_with(track, at, whole) and state.ends_with(track, at, whole)
  claim count <= whole.size and part[..count] == whole[..count]
  decreases count

  if count > 0 {
    last = count - 1
    reads_agree(state, track, at, part, whole, last)
  }
}
