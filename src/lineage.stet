// Following a revision's chain of bases.
part of state

// Whether the line has named no commit before position `first`.
pub spec fn State.starts_from(self, line: Line, first: Int) -> Bool {
  every position: Position {
    if position < first { @commits.row(line.place(position)) is none }
  }
}

// Returns the position of the oldest commit that the line has named.
pub fn State.first_position(self, line: Line) -> Position? {
  claim @starts_from(line, result else (max_position + 1))
  claim if result is some(first) { @commits.row(line.place(first)) is not none }

  row = try @commits.all().under(line.key()).first()
  first: Position = row.key().2
  first
}

// Returns whether `line` is `other`, or has it somewhere in its chain of bases.
pub fn State.descends_from(self, line: Line, other: Line) -> Bool {
  var current = line
  while current != other {
    base = @bases.get(current.key()) else return false
    current = base.line()
  }

  true
}
