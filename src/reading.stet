// Reading a test's timeline back from the tables.
part of state

// The line's commit at this position, if any branch's run has passed or failed the test on it.
pub spec fn State.tested_commit(self, track: Track, position: Position) -> Text? {
  commit = try @commit_at(track.line, position)
  tally = @tally_at(commit, track.environment, track.test)
  if tally.passes > 0 or tally.failures > 0 { some(commit) } else { none }
}

// Whether these are the newest tested commits up to position `at`, in order, each with its own
// tally, and with none left out between them.
pub spec fn State.begins_with(self, track: Track, at: Position, found: [Tested]) -> Bool {
  timeline.is_newest_first(found)
    and (every tested in found {
      tested.position <= at
        and @tested_commit(track, tested.position) == tested.commit
        and tested.tally == @tally_at(tested.commit, track.environment, track.test)
    })
    and (every position: Position {
      if position <= at and @tested_commit(track, position) is not none {
        is_older(position, found) or any tested in found { tested.position == position }
      }
    })
}

// Whether the test has no tested commit up to `at` that's older than these.
pub spec fn State.ends_with(self, track: Track, at: Position, found: [Tested]) -> Bool {
  every position: Position {
    if position <= at and is_older(position, found) { @tested_commit(track, position) is none }
  }
}

pub spec fn State.is_whole_timeline(self, track: Track, at: Position, found: [Tested]) -> Bool {
  @begins_with(track, at, found) and @ends_with(track, at, found)
}

spec fn is_older(position: Int, found: [Tested]) -> Bool {
  found.size == 0 or position < found[found.size - 1].position
}

// Whether a read will find each tested commit, though it steps over the positions that neither
// `tested` nor `displaced` leads it to.
pub spec fn State.leads_to_all(self, track: Track) -> Bool {
  every key: CommitKey {
    if @commits.row(key) is some(commit) {
      tally = @tally_at(commit, track.environment, track.test)
      if tally.passes > 0 or tally.failures > 0 { @leads_to(track, key) }
    }
  }
}

pub spec fn State.leads_to(self, track: Track, key: CommitKey) -> Bool {
  position = position_in(key)
  @displaced.row(key) is not none or any branch: Text {
    @tested.row((track.environment, track.test, position, branch)) is not none
  }
}

// A timeline, and the work that it took to read. That's 1 for each commit that was looked at, and
// `seek_cost` for each search of a table.
pub data Reading { timeline: List<Tested>, cost: Int }

// Reads a timeline from position `at` back to where it can no longer matter: as far as the last
// pass, and past the flakes that were remembered there.
pub fn State.read_recent(self, track: Track, lineage: [Stretch], at: Position) -> Reading {
  proved require @is_lineage(track.line, lineage)
  claim timeline.is_newest_first(result.timeline)
  claim if @leads_to_all(track) {
    @begins_with(track, at, result.timeline)
      and (@ends_with(track, at, result.timeline) or timeline.is_long_enough(result.timeline))
  }

  @read_timeline(track, lineage, at, stops_early: true)
}

pub fn State.whole_timeline(self, track: Track, lineage: [Stretch]) -> List<Tested> {
  proved require @is_lineage(track.line, lineage)
  claim if @leads_to_all(track) { @is_whole_timeline(track, max_position, result) }

  @read_timeline(track, lineage, max_position, stops_early: false).timeline
}

// Stepping over untested commits costs about as much as looking at this many of them.
const untested_before_step = 8

// So does finding where a walk starts.
const seek_cost = 8

fn State.read_timeline(
  self,
  track: Track,
  lineage: [Stretch],
  at: Position,
  stops_early: Bool,
) -> Reading {
  spec is_led = @leads_to_all(track)
  proved require @is_lineage(track.line, lineage)
  claim timeline.is_newest_first(result.timeline)
  claim if is_led { @begins_with(track, at, result.timeline) }
  claim if is_led {
    @ends_with(track, at, result.timeline)
      or (stops_early and timeline.is_long_enough(result.timeline))
  }

  var found = List<Tested>(), from_last_pass = 0, untested = 0, cost = 0, next: Position? = at
  while next is some(end) {
    invariant if is_led { @has_read(track, at, next else -1, found) }
    invariant from_last_pass == 0 or has_pass_at(found, found.size - from_last_pass)

    stretch = lineage.get(stretch_at(lineage, end)) else break
    line = stretch.line
    newest: Position = min(end, stretch.newest)
    prove @is_stretch_of(track.line, stretch) and @is_untested(track, newest, end)

    // The prover has to be shown that `through` keeps just the positions up to `newest`.
    through: CommitPrefix = line.commit_key(newest)
    prove every position: Position { is_in_order(through, line, newest, position) } by {
      keys_are_in_order(line, newest, position)
    }

    // This reads on until the stretch ends, or too many commits in a row are untested.
    spec var unread: Int = newest
    next = Position.of(stretch.oldest - 1)
    cost += seek_cost
    for row in @commits.all().under(line.key()).through(through).reversed() {
      invariant next == Position.of(stretch.oldest - 1) and stretch.oldest - 1 <= unread <= newest
      invariant timeline.is_newest_first(found) and is_older(unread, found)
      invariant if is_led { @has_read(track, at, unread, found) }
      invariant from_last_pass == 0 or has_pass_at(found, found.size - from_last_pass)
      invariant every position: Position {
        (_rest.rows_left().get(line.commit_key(position)) is not none)
          == (position <= unread and @commits.row(line.commit_key(position)) is not none)
      }

      position: Position = position_in(row.key())
      commit = row.value()
      tally = @tally(track, commit)
      cost += 1
      prove line_in(row.key()) == line
      prove position <= unread and @commits.row(line.commit_key(position)) == commit
      prove @is_untested(track, position, unread)
      if tally.verdict() is :untested {
        spec unread = position - 1
        untested += 1
        if untested < untested_before_step { continue }
        untested = 0
        next = @lead_before(track, lineage, position, edit cost)
        break
      }

      untested = 0
      tested = Tested { position, commit, tally }
      if from_last_pass > 0 or tested.has_passed() { from_last_pass += 1 }
      spec unread = position - 1
      found.push(tested)
      if stops_early and from_last_pass >= flake_memory { return Reading { timeline: found, cost } }
    }
  }

  Reading { timeline: found, cost }
}

spec fn has_pass_at(found: [Tested], index: Int) -> Bool {
  0 <= index < found.size and found[index].tally.passes > 0
}

// Whether these are all the tested commits after position `unread`, up to `at`.
spec fn State.has_read(self, track: Track, at: Position, unread: Int, found: [Tested]) -> Bool {
  unread <= at
    and @begins_with(track, at, found)
    and @is_untested(
      track,
      unread,
      if found.size == 0 { at } else { found[found.size - 1].position - 1 },
    )
}

spec fn State.is_untested(self, track: Track, after: Int, through: Int) -> Bool {
  every position: Position {
    if after < position <= through { @tested_commit(track, position) is none }
  }
}

// Returns the newest position before `end` where the line may have a tested commit.
fn State.lead_before(
  self,
  track: Track,
  lineage: [Stretch],
  end: Position,
  edit cost: Int,
) -> Position? {
  proved require @is_lineage(track.line, lineage)
  claim (result else -1) < end
  claim if @leads_to_all(track) { @is_untested(track, result else -1, end - 1) }

  var lead = @tested_before(track, end)
  cost += seek_cost
  spec tested = lead
  for index in stretch_at(lineage, end)..lineage.size {
    invariant tested <= lead < end
    invariant every i in 0..index { @has_no_displaced(lineage[i], lead, end) }

    stretch = lineage[index]
    if stretch.newest <= lead { break }
    if stretch.has_displaced {
      lead = max(lead, @displaced_before(stretch.line, min(end, stretch.newest + 1)))
      cost += seek_cost
    }
  }

  prove every stretch in lineage { @has_no_displaced(stretch, lead, end) }
  if lead < 0 { none } else { some(lead) }
}

spec fn State.has_no_displaced(self, stretch: Stretch, after: Int, end: Int) -> Bool {
  every position: Position {
    if after < position < end and stretch.oldest <= position <= stretch.newest {
      @displaced.row(stretch.line.commit_key(position)) is none
    }
  }
}

// Returns the last position before `end` where any branch tested the test, or -1 if there's none.
fn State.tested_before(self, track: Track, end: Position) -> Int {
  claim result < end
  claim every position: Position {
    every branch: Text {
      if result < position < end {
        @tested.row((track.environment, track.test, position, branch)) is none
      }
    }
  }

  limit: TestedPrefix = (track.environment, track.test, end)
  prove every position: Position {
    every branch: Text {
      limit.follows((track.environment, track.test, position, branch)) == (position < end)
    }
  } by {
    tested_keys_are_in_order(track, end, position, branch)
  }

  rows = @tested.all().under((track.environment, track.test)).before(limit)
  row = rows.reversed().first() else return -1
  (environment, test, position, _) = row.key()
  newest: Position = position
  prove environment == track.environment and test == track.test
  newest
}

type TestedPrefix = store.Prefix<(Text, Text, Int, Text)>

spec fn is_before(
  limit: TestedPrefix,
  track: Track,
  end: Int,
  position: Position,
  branch: Text,
) -> Bool {
  limit.follows((track.environment, track.test, position, branch)) == (position < end)
}

proof fn tested_keys_are_in_order(track: Track, end: Position, position: Position, branch: Text) {
  claim is_before((track.environment, track.test, end), track, end, position, branch)
}

// Returns the line's last displaced position before `end`, or -1 if there's none.
fn State.displaced_before(self, line: Line, end: Position) -> Int {
  claim result < end
  claim every position: Position {
    if result < position < end { @displaced.row(line.commit_key(position)) is none }
  }

  limit: CommitPrefix = line.commit_key(end)
  prove every position: Position { is_in_order(limit, line, end, position) } by {
    keys_are_in_order(line, end, position)
  }

  row = @displaced.all().under(line.key()).before(limit).reversed().first() else return -1
  newest: Position = position_in(row.key())
  prove line_in(row.key()) == line
  newest
}

type CommitPrefix = store.Prefix<CommitKey>

spec fn is_in_order(newest: CommitPrefix, line: Line, at: Int, position: Position) -> Bool {
  key = line.commit_key(position)
  newest.covers(key) == (position == at) and newest.follows(key) == (position < at)
}

proof fn keys_are_in_order(line: Line, at: Position, position: Position) {
  claim is_in_order(line.commit_key(at), line, at, position)
}

// What `read_recent` leaves unread would change neither the label nor the span.
pub proof fn recent_is_enough(
  state: State,
  track: Track,
  at: Position,
  recent: [Tested],
  whole: [Tested],
) {
  require state.begins_with(track, at, recent)
  require state.ends_with(track, at, recent) or timeline.is_long_enough(recent)
  require state.is_whole_timeline(track, at, whole)
  claim timeline.label(recent) == timeline.label(whole)
  claim timeline.breakage(recent) == timeline.breakage(whole)

  reads_agree(state, track, at, recent, whole, recent.size)
  if timeline.is_long_enough(recent) { timeline.older_commits_change_nothing(recent, whole) }
}

// Two states give a test the same whole timeline if they agree about its line's commits up to `at`,
// and its results on those. Causes follow from that timeline, so no other result can change them.
pub proof fn other_commits_change_nothing(
  one: State,
  other: State,
  track: Track,
  at: Position,
  whole: [Tested],
) {
  require one.is_whole_timeline(track, at, whole)
  require every position: Position {
    if position <= at {
      other.commit_at(track.line, position) == one.commit_at(track.line, position)
        and if one.commit_at(track.line, position) is some(commit) {
          other.tally_at(commit, track.environment, track.test)
            == one.tally_at(commit, track.environment, track.test)
        }
    }
  }

  claim other.is_whole_timeline(track, at, whole)
}

// Any read of a timeline gives the same first `count` commits as a read that goes to its end.
proof fn reads_agree(
  state: State,
  track: Track,
  at: Position,
  part: [Tested],
  whole: [Tested],
  count: Int,
) {
  require state.begins_with(track, at, part) and 0 <= count <= part.size
  require state.is_whole_timeline(track, at, whole)
  claim count <= whole.size and part[..count] == whole[..count]
  decreases count

  if count > 0 {
    last = count - 1
    reads_agree(state, track, at, part, whole, last)
  }
}
