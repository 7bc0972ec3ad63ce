// What a build runner posts about one run.
import json { Json }

pub type RunId = Text
  where 1 <= it.size <= 100 and is_plain_id(it),
    "must be 1 to 100 letters, digits, '.', '_' or '-', and can't begin with '.'"

pub type Branch = Text where 1 <= it.size <= 255
pub type CommitId = Text where 1 <= it.size <= 64
pub type Environment = Text where 1 <= it.size <= 255
pub type TestName = Text where 1 <= it.size <= 1_000

// A commit's parent has the position before its own. The limit keeps it exact in JavaScript.
pub type Position = Int where 0 <= it <= 1_000_000_000_000_000

pub type Milliseconds = Int where 0 <= it <= 604_800_000  // a week

pub type Outcome = passed | failed | skipped
pub data Attempt { outcome: Outcome, duration_ms: Milliseconds }
pub type Attempts = List<Attempt> where 1 <= it.size <= 100

// The attempts are in the order that they were made.
pub data TestResult { name: TestName, attempts: Attempts }

pub data Report is Json {
  id: RunId,
  branch: Branch,
  commit: CommitId,
  position: Position,
  environment: Environment,
  tests: TestResults,
}

// A run is saved in one change, which other writers wait for. A larger suite is posted in shards.
pub type TestResults = List<TestResult> where 1 <= it.size <= 10_000

// A run's id has to fit in a path as it is.
fn is_plain_id(id: Str) -> Bool {
  not id.starts_with(".")
    and id.bytes.all(byte => byte.is_letter() or byte.is_digit() or byte is '.' | '_' | '-')
}

pub fn Report.names_a_test_twice(self) -> Bool {
  var names = Set<Text>()
  for test in @tests { names.add(test.name) }
  names.size < @tests.size
}
