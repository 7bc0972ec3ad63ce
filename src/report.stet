// What a build runner posts about one run.
import json { Json }
import ./keys { CommitKey }

pub type RunId = Text
  where 1 <= it.size <= 100 and is_plain_id(it),
    "must be 1 to 100 letters, digits, '.', '_' or '-', and can't begin with '.'"

pub type Branch = Text where 1 <= it.size <= 255
pub type CommitId = Text where 1 <= it.size <= 64
pub type Environment = Text where 1 <= it.size <= 255
pub type TestName = Text where 1 <= it.size <= 1_000

// A commit's parent has the position before its own. The limit keeps it exact in JavaScript.
pub type Position = Int where 0 <= it <= max_position
pub const max_position = 1_000_000_000_000_000

// A runner raises a branch's revision when a push leaves its last head out of its first parents.
pub type Revision = Int where 0 <= it <= max_position

// One revision of one branch. Each has its own commits.
pub data Line { branch: Text, revision: Int }

pub fn Line.key(self) -> (Text, Int) { (@branch, @revision) }

pub fn Line.commit_key(self, position: Int) -> CommitKey { (@branch, @revision, position) }

// Where a revision starts from.
pub data Base is Json { branch: Branch, position: Position, revision: Revision = 0 }

pub fn Base.line(self) -> Line { Line { branch: @branch, revision: @revision } }

pub type Milliseconds = Int where 0 <= it <= 604_800_000  // a week

pub type Outcome = passed | failed | skipped
pub data Attempt { outcome: Outcome, duration_ms: Milliseconds }
pub type Attempts = List<Attempt> where 1 <= it.size <= 100

// The attempts are in the order that they were made.
pub data TestResult { name: TestName, attempts: Attempts }

pub data Report is Json {
  id: RunId,
  branch: Branch,
  commit: CommitId,
  position: Position,
  environment: Environment,
  tests: TestResults,
  revision: Revision = 0,
  base: Base? = none,
}

pub fn Report.line(self) -> Line { Line { branch: @branch, revision: @revision } }

// A run is saved in one change, which other writers wait for. A larger suite is posted in shards.
pub type TestResults = List<TestResult> where 1 <= it.size <= 10_000

// A run's id has to fit in a path as it is.
fn is_plain_id(id: Str) -> Bool {
  not id.starts_with(".")
    and id.bytes.all(byte => byte.is_letter() or byte.is_digit() or byte is '.' | '_' | '-')
}

pub spec fn has_distinct_names(tests: [TestResult]) -> Bool {
  every i in 0..tests.size {
    every j in 0..i { tests[i].name != tests[j].name }
  }
}

pub fn Report.names_a_test_twice(self) -> Bool {
  claim result == not has_distinct_names(@tests)

  var names = Set<Text>()
  for done, test in @tests {
    invariant names.size <= done and (names.size == done) == has_distinct_names(@tests[..done])
    invariant every name: Text {
      names.has(name) == any i in 0..done { @tests[i].name == name }
    }

    names.add(test.name)
  }

  names.size < @tests.size
}

pub fn TestResult.has_run(self) -> Bool {
  claim result == any attempt in @attempts { attempt.outcome is :passed | :failed }

  @attempts.any(attempt => attempt.outcome != :skipped)
}

pub fn TestResult.has_failed(self) -> Bool {
  claim result == any attempt in @attempts { attempt.outcome is :failed }

  @attempts.any(attempt => attempt.outcome == :failed)
}

// A smaller run, such as a retry of a few failures, can well fail entirely on a sound machine.
const min_tests_to_set_aside = 10
const percent_failed_to_set_aside = 90

// Returns whether nearly everything failed, so that the run says more about the machine than about
// the tests. A failure counts even if a retry passed, or a machine that recovered partway through
// would make every test flaky.
pub fn Report.is_machine_failure(self) -> Bool {
  spec ran = @tests.count(test => test.has_run())
  spec failed = @tests.count(test => test.has_failed())
  claim result == (ran >= 10 and failed * 10 >= ran * 9)

  // A breakage of a few tests, or of half of them, is never put down to the machine.
  claim if failed < 9 or failed * 2 <= ran { not result }

  tests_run = @tests.count(test => test.has_run())
  tests_failed = @tests.count(test => test.has_failed())
  tests_run >= min_tests_to_set_aside
    and tests_failed * 100 >= tests_run * percent_failed_to_set_aside
}
