// Reading a test's timeline back from the tables.
part of state

// The branch's commit at this position, if any branch's run has passed or failed the test on it.
pub spec fn State.tested_commit(self, track: Track, position: Position) -> Text? {
  commit = try @commits.row(track.line.place(position))
  tally = @tally_at(commit, track.environment, track.test)
  if tally.passes > 0 or tally.failures > 0 { some(commit) } else { none }
}

// Whether these are the newest tested commits up to position `at`, in order, each with its own
// tally, and with none left out between them.
pub spec fn State.begins_with(self, track: Track, at: Position, found: [Tested]) -> Bool {
  timeline.is_newest_first(found)
    and (every tested in found {
      tested.position <= at
        and @tested_commit(track, tested.position) == tested.commit
        and tested.tally == @tally_at(tested.commit, track.environment, track.test)
    })
    and (every position: Position {
      if position <= at and @tested_commit(track, position) is not none {
        is_older(position, found) or any tested in found { tested.position == position }
      }
    })
}

// Whether the test has no tested commit up to `at` that's older than these.
pub spec fn State.ends_with(self, track: Track, at: Position, found: [Tested]) -> Bool {
  every position: Position {
    if position <= at and is_older(position, found) { @tested_commit(track, position) is none }
  }
}

spec fn is_older(position: Int, found: [Tested]) -> Bool {
  found.size == 0 or position < found[found.size - 1].position
}

// Whether a read will find each tested commit, though it steps over the positions that neither
// `tested` nor `displaced` leads it to.
pub spec fn State.leads_to_all(self, track: Track) -> Bool {
  every position: Position {
    if @tested_commit(track, position) is not none { @leads_to(track, position) }
  }
}

pub spec fn State.leads_to(self, track: Track, position: Position) -> Bool {
  @displaced.row(track.line.place(position)) is not none or any branch: Text {
    @tested.row((track.environment, track.test, position, branch)) is not none
  }
}

// Returns a timeline from position `at` back to where it can no longer matter: as far as the last
// pass, and past the flakes that were remembered there.
pub fn State.recent_timeline(self, track: Track, at: Position) -> List<Tested> {
  claim timeline.is_newest_first(result)
  claim if @leads_to_all(track) {
    @begins_with(track, at, result)
      and (@ends_with(track, at, result) or timeline.is_long_enough(result))
  }

  @read_timeline(track, at, stops_early: true)
}

pub fn State.whole_timeline(self, track: Track) -> List<Tested> {
  claim if @leads_to_all(track) {
    @begins_with(track, max_position, result) and @ends_with(track, max_position, result)
  }

  @read_timeline(track, max_position, stops_early: false)
}

// Stepping over untested commits costs about as much as looking at this many of them.
const untested_before_step = 8

fn State.read_timeline(self, track: Track, at: Position, stops_early: Bool) -> List<Tested> {
  spec is_led = @leads_to_all(track)
  claim timeline.is_newest_first(result)
  claim if is_led { @begins_with(track, at, result) }
  claim if is_led {
    @ends_with(track, at, result) or (stops_early and timeline.is_long_enough(result))
  }

  var found = List<Tested>(), from_last_pass = 0, next: Position? = at
  while next is some(newest) {
    invariant if is_led { @has_read(track, at, next else -1, found) }
    invariant from_last_pass == 0 or has_pass_at(found, found.size - from_last_pass)

    // The prover has to be shown that `through` keeps just the positions up to `newest`.
    through: CommitPrefix = track.line.place(newest)
    prove every position: Position { is_in_order(through, track.line, newest, position) } by {
      keys_are_in_order(track.line, newest, position)
    }

    // This reads on until the branch ends, or too many commits in a row are untested.
    spec var unread: Int = newest
    next = none
    var untested = 0
    for row in @commits.all().under(track.line.key()).through(through).reversed() {
      invariant next is none and timeline.is_newest_first(found) and is_older(unread, found)
      invariant if is_led { @has_read(track, at, unread, found) }
      invariant from_last_pass == 0 or has_pass_at(found, found.size - from_last_pass)
      invariant every position: Position {
        (_rest.rows_left().get(track.line.place(position)) is not none)
          == (position <= unread and @commits.row(track.line.place(position)) is not none)
      }

      position: Position = row.key().2
      commit = row.value()
      tally = @tally(track, commit)
      prove position <= unread and @commits.row(track.line.place(position)) == commit
      prove @is_untested(track, position, unread)
      if tally.verdict() is :untested {
        spec unread = position - 1
        untested += 1
        if untested < untested_before_step { continue }
        next = @lead_before(track, position)
        break
      }

      untested = 0
      tested = Tested { position, commit, tally }
      if from_last_pass > 0 or tested.has_passed() { from_last_pass += 1 }
      spec unread = position - 1
      found.push(tested)
      if stops_early and from_last_pass >= flake_memory { return found }
    }
  }

  found
}

spec fn has_pass_at(found: [Tested], index: Int) -> Bool {
  0 <= index < found.size and found[index].tally.passes > 0
}

// Whether these are all the tested commits after position `unread`, up to `at`.
spec fn State.has_read(self, track: Track, at: Position, unread: Int, found: [Tested]) -> Bool {
  unread <= at
    and @begins_with(track, at, found)
    and @is_untested(
      track,
      unread,
      if found.size == 0 { at } else { found[found.size - 1].position - 1 },
    )
}

spec fn State.is_untested(self, track: Track, after: Int, through: Int) -> Bool {
  every position: Position {
    if after < position <= through { @tested_commit(track, position) is none }
  }
}

// Returns the newest position before `end` where the branch may have a tested commit.
fn State.lead_before(self, track: Track, end: Position) -> Position? {
  claim (result else -1) < end
  claim if @leads_to_all(track) { @is_untested(track, result else -1, end - 1) }

  lead = max(@tested_before(track, end), @displaced_before(track.line, end))
  if lead < 0 { none } else { some(lead) }
}

// Returns the last position before `end` where any branch tested the test, or -1 if there's none.
fn State.tested_before(self, track: Track, end: Position) -> Int {
  claim result < end
  claim every position: Position {
    every branch: Text {
      if result < position < end {
        @tested.row((track.environment, track.test, position, branch)) is none
      }
    }
  }

  limit: TestedPrefix = (track.environment, track.test, end)
  prove every position: Position {
    every branch: Text {
      limit.follows((track.environment, track.test, position, branch)) == (position < end)
    }
  } by {
    tested_keys_are_in_order(track, end, position, branch)
  }

  rows = @tested.all().under((track.environment, track.test)).before(limit)
  row = rows.reversed().first() else return -1
  newest: Position = row.key().2
  spec key = row.key()
  prove key.0 == track.environment and key.1 == track.test
  newest
}

type TestedPrefix = store.Prefix<(Text, Text, Int, Text)>

spec fn is_before(
  limit: TestedPrefix,
  track: Track,
  end: Int,
  position: Position,
  branch: Text,
) -> Bool {
  limit.follows((track.environment, track.test, position, branch)) == (position < end)
}

proof fn tested_keys_are_in_order(track: Track, end: Position, position: Position, branch: Text) {
  claim is_before((track.environment, track.test, end), track, end, position, branch)
}

// Returns the branch's last displaced position before `end`, or -1 if there's none.
fn State.displaced_before(self, line: Line, end: Position) -> Int {
  claim result < end
  claim every position: Position {
    if result < position < end { @displaced.row(line.place(position)) is none }
  }

  @displaced.all().under(line.key()).before(line.place(end)).reversed().first()?.key().2 else -1
}

type CommitPrefix = store.Prefix<(Text, Int, Int)>

spec fn is_in_order(newest: CommitPrefix, line: Line, at: Int, position: Position) -> Bool {
  key = line.place(position)
  newest.covers(key) == (position == at) and newest.follows(key) == (position < at)
}

proof fn keys_are_in_order(line: Line, at: Position, position: Position) {
  claim is_in_order(line.place(at), line, at, position)
}

// What `recent_timeline` leaves unread would change neither the label nor the span.
pub proof fn recent_is_enough(
  state: State,
  track: Track,
  at: Position,
  recent: [Tested],
  whole: [Tested],
) {
  require state.begins_with(track, at, recent)
  require state.ends_with(track, at, recent) or timeline.is_long_enough(recent)
  require state.begins_with(track, at, whole) and state.ends_with(track, at, whole)
  claim timeline.label(recent) == timeline.label(whole)
  claim timeline.breakage(recent) == timeline.breakage(whole)

  reads_agree(state, track, at, recent, whole, recent.size)
  if timeline.is_long_enough(recent) { timeline.older_commits_change_nothing(recent, whole) }
}

// Any read of a timeline gives the same first `count` commits as a read that goes to its end.
proof fn reads_agree(
  state: State,
  track: Track,
  at: Position,
  part: [Tested],
  whole: [Tested],
  count: Int,
) {
  require state.begins_with(track, at, part) and 0 <= count <= part.size
  require state.begins_with(track, at, whole) and state.ends_with(track, at, whole)
  claim count <= whole.size and part[..count] == whole[..count]
  decreases count

  if count > 0 {
    last = count - 1
    reads_agree(state, track, at, part, whole, last)
  }
}
