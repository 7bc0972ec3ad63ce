// Names for the parts of the tables' keys, which are stored as tuples.
import ./report { Line }

// A key of `commits` or `displaced`, as `Line.commit_key` makes it.
pub type CommitKey = (Text, Int, Int)

pub spec fn line_in(key: CommitKey) -> Line {
  (branch, revision, _) = key
  Line { branch, revision }
}

pub fn position_in(key: CommitKey) -> Int {
  (_, _, position) = key
  position
}

// A key of `places`. A place is a commit, together with where one line has it.
pub type Place = (Text, Text, Int, Int)

pub fn place_of(commit: Text, key: CommitKey) -> Place {
  (branch, revision, position) = key
  (commit, branch, revision, position)
}

pub spec fn commit_in(place: Place) -> Text {
  (commit, _, _, _) = place
  commit
}

pub spec fn commit_key_in(place: Place) -> CommitKey {
  (_, branch, revision, position) = place
  (branch, revision, position)
}
