// A real git repository, with a server of its own and a runner that follows README.md. Its only
// test, "a", fails on each commit that has a file called "broken".
import exec
import json { Json }
import web
import ../src/report { Attempt, Base, Outcome, Report, TestResult }
import ./built

const place_script: Str = embed "../place.sh"

// The folder has `origin`, the developers' clone `work`, and a fresh clone for each run.
pub data Project { folder: Text, api: web.Client, first_revision: Int? = none }

pub fn with_project<E>(folder: Str, scene: fn(Project) fails E) {
  _ = shell(
    ".",
    """
      mkdir {folder} && cd {folder}
      git init -q --bare -b main origin
      git -C origin config uploadpack.allowAnySHA1InWant true
      git init -q -b main work
      git -C work remote add origin ../origin
      """,
  )

  _ = shell(folder, "cat > place.sh << 'END_OF_FILE'\n{place_script}END_OF_FILE")
  server = built.start("{folder}/data")
  scene(Project { folder, api: built.runner() })
  built.stop(server)
}

// This machine's settings for git are left out, so that they can't change a history.
const git_settings = """
  export GIT_CONFIG_GLOBAL=/dev/null GIT_CONFIG_NOSYSTEM=1 GIT_EDITOR=true
  export GIT_AUTHOR_NAME=dev GIT_AUTHOR_EMAIL=dev GIT_COMMITTER_NAME=dev GIT_COMMITTER_EMAIL=dev
  """

fn shell(folder: Str, lines: Str) -> Text {
  // allow(data-may-run): The lines come from these scripts and from place.sh.
  command = exec.any_shell("bash", "set -e\n{git_settings}\ncd {folder}\n{lines}")
  exec.output(command, timeout: 2m).trim()
}

// Runs commands in the developers' clone, and returns what they print.
pub fn Project.work(self, lines: Str) -> Text { shell("{@folder}/work", lines) }

// Adds a commit to the branch that's checked out, and tags it with its name.
pub fn Project.commit(self, name: Str, breaks: Bool = false) {
  file = if breaks { "broken" } else { "{name}.txt" }
  _ = @work("echo {name} > {file} && git add {file} && git commit -qm {name} && git tag {name}")
}

// Pushes a branch, by force if it has to.
pub fn Project.push(self, branch: Str) { _ = @work("git push -qf origin {branch}") }

// What place.sh gives a run.
pub data Numbers is Json { branch: Text, commit: Text, position: Int, revision: Int, base: Base? }

fn Project.numbers(self, clone: Str, branch: Str) -> Numbers {
  setting = @first_revision.map(first => "FIRST={first}") else ""
  json.decode<Numbers>(shell(clone, "{setting} bash ../place.sh {branch} ../known"))
}

// Builds a commit for a branch, and returns the run. Panics unless that gets 201.
pub fn Project.build(self, id: Str, branch: Str, name: Str) -> Report {
  commit = @work("git rev-parse {name}")
  clone = "{@folder}/run-{id}"
  is_broken = shell(@folder, """
    git clone -q --no-local origin run-{id} && cd run-{id}
    git fetch -q origin {commit} && git checkout -q {commit}
    ls
    """)
    .lines()
    .has("broken")

  numbers = @numbers(clone, branch)
  outcome: Outcome = if is_broken { :failed } else { :passed }
  run = Report {
    id,
    branch: numbers.branch,
    commit: numbers.commit,
    position: numbers.position,
    environment: "linux",
    tests: [TestResult { name: "a", attempts: [Attempt { outcome, duration_ms: 1 }] }],
    revision: numbers.revision,
    base: numbers.base,
  }

  reply = @api.post("/runs", :json(json.encode(run))) catch e {
    panic("{@folder}: run {id} was refused: {e}")
  }

  check_equal("{@folder}: run {id}", "{reply.status}", "201")
  run
}

pub data Span { from_position: Int, to_position: Int }
pub data Failure { cause: Text, breakage: Span }
data Diagnosis is Json { failures: List<Failure> }

// Returns what a run is told of "a", or none if it passed.
pub fn Project.failure(self, id: Str) -> Failure? {
  @api.get_json<Diagnosis>("/runs/{id}").failures.first()
}

data Status { label: Text }
data TestList is Json { tests: List<Status> }

// Returns the label that "a" has on main, if no revision is named.
pub fn Project.label(self) -> Text {
  @api.get_json<TestList>("/tests?branch=main&environment=linux").tests[0].label
}

pub fn check_equal(what: Str, found: Str, expected: Str) {
  if found != expected { panic("{what}: expected {expected}, but found {found}") }
}
