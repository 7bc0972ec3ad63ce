// Following a revision's chain of bases.
part of state

// The commit that a line has at this position, which is its own or else one that it inherits. No
// chain takes more steps than there are bases.
pub spec fn State.commit_at(self, line: Line, position: Position) -> Text? {
  @commit_within(line, position, @bases.count_in(:all))
}

spec fn State.commit_within(self, line: Line, position: Position, steps: Int) -> Text? {
  // A proof's text may be any bytes, of any size, and the prover can't see through the recursion
  // that this one came from a table. So this lets other proofs use it in a key, as `tally_at` does.
  claim if result is some(commit) { commit.size <= Size.max_items() and is_utf8(commit) }

  if @commits.row(line.commit_key(position)) is some(commit) { return commit }
  base = try @bases.row(line.key())
  if steps <= 0 or position > base.position { return none }
  @commit_within(base.line(), position, steps - 1)
}

// The commits that one line has named, from its oldest through position `newest`.
pub data Stretch { line: Line, oldest: Position, newest: Position, has_displaced: Bool }

// Whether these stretches, newest first, have each of the line's commits and no others.
pub spec fn State.is_lineage(self, line: Line, stretches: [Stretch]) -> Bool {
  are_in_order(stretches)
    and (every stretch in stretches { @is_stretch_of(line, stretch) })
    and @are_covered(line, stretches, -1)
}

spec fn are_in_order(stretches: [Stretch]) -> Bool {
  every i in 0..stretches.size {
    stretches[i].oldest <= stretches[i].newest
      and every j in 0..i { stretches[i].newest < stretches[j].oldest }
  }
}

spec fn State.is_stretch_of(self, line: Line, stretch: Stretch) -> Bool {
  @starts_from(stretch.line, stretch.oldest) and every position: Position {
    if stretch.oldest <= position <= stretch.newest {
      @commit_at(line, position) == @commits.row(stretch.line.commit_key(position))
        and (stretch.has_displaced or @displaced.row(stretch.line.commit_key(position)) is none)
    }
  }
}

// Whether each of the line's commits after this position is in one of the stretches.
spec fn State.are_covered(self, line: Line, stretches: [Stretch], after: Int) -> Bool {
  every position: Position {
    if position > after and @commit_at(line, position) is not none {
      any stretch in stretches { stretch.oldest <= position <= stretch.newest }
    }
  }
}

// Returns where a line's own and inherited commits are. It's the same for every test, so a request
// follows the chain only once.
pub fn State.lineage(self, line: Line) -> List<Stretch> {
  claim @is_lineage(line, result)

  var found = List<Stretch>(), current = line, newest: Position = max_position
  for steps in reverse 0..@bases.size() + 1 {
    invariant are_in_order(found) and @are_covered(line, found, newest)
    invariant every stretch in found { @is_stretch_of(line, stretch) and newest < stretch.oldest }
    invariant every position: Position {
      if position <= newest {
        @commit_at(line, position)
          == if steps > 0 { @commit_within(current, position, steps - 1) } else { none }
      }
    }

    base = @bases.get(current.key())
    if @first_position(current) is some(oldest) and oldest <= newest {
      if base is some(it) and oldest < it.position { panic("no commit is saved before its base") }
      has_displaced = @displaced.all().under(current.key()).first() is not none
      found.push(Stretch { line: current, oldest, newest, has_displaced })
      newest = Position.of(oldest - 1) else break
    }

    next = base else break
    newest = min(newest, next.position)
    current = next.line()
  }

  found
}

// Returns the index of the first stretch that begins at or before this position.
fn stretch_at(lineage: [Stretch], position: Position) -> Size {
  proved require are_in_order(lineage)
  claim result <= lineage.size
  claim every i in 0..lineage.size { (i < result) == (lineage[i].oldest > position) }

  lineage.partition_point(stretch => stretch.oldest > position)
}

// The lowest position among a line's bases, through the first that names another branch. It has no
// fork if none does.
pub spec fn State.fork_of(self, line: Line) -> Position? {
  @fork_within(line, @bases.count_in(:all))
}

spec fn State.fork_within(self, line: Line, steps: Int) -> Position? {
  if steps <= 0 { return none }
  base = try @bases.row(line.key())
  if base.branch != line.branch { return base.position }
  min(base.position, try @fork_within(base.line(), steps - 1))
}

pub fn State.fork(self, line: Line) -> Position? {
  claim result == @fork_of(line)

  var current = line, lowest: Position = max_position
  for steps in reverse 0..@bases.size() {
    invariant current.branch == line.branch
    invariant @fork_of(line) == @fork_within(current, steps).map(rest => min(lowest, rest))

    base = try @bases.get(current.key())
    lowest = min(lowest, base.position)
    if base.branch != line.branch { return lowest }
    current = base.line()
  }

  none
}

// Whether the line has named no commit before position `first`.
pub spec fn State.starts_from(self, line: Line, first: Int) -> Bool {
  every position: Position {
    if position < first { @commits.row(line.commit_key(position)) is none }
  }
}

// Returns the position of the oldest commit that the line has named.
pub fn State.first_position(self, line: Line) -> Position? {
  claim @starts_from(line, result else (max_position + 1))
  claim if result is some(first) { @commits.row(line.commit_key(first)) is not none }

  row = try @commits.all().under(line.key()).first()
  first: Position = position_in(row.key())
  first
}

// Returns whether `line` is `other`, or has it somewhere in its chain of bases.
pub fn State.descends_from(self, line: Line, other: Line) -> Bool {
  var current = line
  while current != other {
    base = @bases.get(current.key()) else return false
    current = base.line()
  }

  true
}
