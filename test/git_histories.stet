// Draws histories from all that developers do with git, and builds them as README.md says: at once,
// late, again or never, and several at a time. No run may be refused, and each failure's span has
// to have the commit that broke the test, or the merge that brought it in.
import random { Rng }
import tasks
import ../src/report { Report }
import ./project { check_equal, Project, with_project }

const history_count = 5
const step_count = 30

const requests: List<Text> = ["fix", "team/fix", "1"]

type Step =
  | commit
  | pull
  | amend
  | reset
  | start_again
  | stack
  | merge_main_in
  | rebase
  | merge
  | fast_forward
  | squash
  | delete

// Returns the commands for a step, which leave the branch that it changed checked out. `add` makes
// a new commit, and `back` prints a commit that's some way back along a branch's first parents.
// `merge` allows for the first commit having been amended.
fn commands(step: Step, request: Str, other: Str, is_on_main: Bool) -> Text {
  branch: Str = if is_on_main { "main" } else { request }
  match step {
    :commit => "git checkout -q {branch} && add"
    :pull => "git checkout -qB {branch} $(back {branch}) && add && merge origin/{branch}"
    :amend => "git checkout -q {branch} && git commit -q --amend --allow-empty -m $name"
    :reset => "git checkout -qB {branch} $(back {branch})"
    :start_again => "git checkout -qB {request} $(back main) && add"
    :stack => "git checkout -qB {request} {other} && add"
    :merge_main_in => "git checkout -q {request} && merge main"
    :rebase => "git checkout -q {request} && git rebase -q main"
    :merge => "git checkout -q main && merge --no-ff {request}"
    :fast_forward => "git checkout -q {request} && merge main && git checkout -qB main"
    :squash => "git checkout -q main && merge --squash {request} && add"
    :delete => "git push -q origin :{request} && git checkout -q main && add"
  }
}

data Build { id: Text, branch: Text, commit: Text }

// Takes a step and pushes it. Returns the builds that it leads to, which are of the new head and
// perhaps of a commit before it.
fn take_step(git: Project, edit rng: Rng, name: Str, breaks: Bool) -> List<Build> {
  step: Step = if breaks or rng.chance(0.2) { :commit } else { Step.all[rng.below(Step.all.size)] }
  (request, other) = (requests[rng.below(requests.size)], requests[rng.below(requests.size)])
  file = if breaks { "broken" } else { "{name}.txt" }
  branch = git.work("""
    name={name}
    add() \{ touch {file} && git add {file} && git commit -qm $name; }
    back() \{ git rev-list --first-parent -n {1 + rng.below(4)} $1 | tail -n 1; }
    merge() \{ git merge -q --allow-unrelated-histories "$@"; }
    git push -q origin {request}  # in case it has been deleted
    ({commands(step, request, other, is_on_main: rng.chance(0.5))}) >&2
    git branch --show-current
    """)

  git.push(branch)
  commits = git.work("git rev-list --first-parent -n 5 HEAD").lines().map(line => Text(line))
  var builds = List<Build>()
  if rng.chance(0.85) { builds.push(Build { id: name, branch, commit: commits[0] }) }
  if rng.chance(0.3) {
    builds.push(Build { id: "{name}-back", branch, commit: commits[rng.below(commits.size)] })
  }

  builds
}

// Asks git where the test was broken, and checks what the run is told.
fn check_blame(git: Project, run: Report) {
  failure = git.failure(run.id) else return
  breaking = git.work("git rev-list --first-parent -n 1 {run.commit} -- broken")
  culprit = git.work("git rev-list --first-parent --count {breaking}").to_int() else panic("count")
  span = failure.breakage
  if not (span.from_position <= culprit <= span.to_position) {
    panic("{git.folder}: the span of {run.id} leaves out position {culprit}")
  }

  is_cleared = failure.cause == "earlier_commit" or failure.cause == "broken_on_base"
  if (is_cleared and culprit == run.position)
      or (failure.cause == "this_commit" and culprit != run.position) {
    panic("{git.folder}: {run.id} is told {failure.cause}, but position {culprit} did it")
  }
}

fn try_history(git: Project, seed: Int) {
  var rng = random.new(u64(seed))
  git.commit("first")
  _ = git.work(
    "for name in {requests.join(" ")}; do git branch $name; done; git push -q origin main"
  )
  var runs: List<Report> = [git.build("first", "main", "first")], waiting = List<Build>()
  breaking_step = rng.below(step_count / 2)
  for index in 0..step_count {
    waiting.append(take_step(git, edit rng, "c{index}", breaks: index == breaking_step))
    if rng.chance(0.3) { continue }

    rng.shuffle(edit waiting)
    due = waiting.split_off(if rng.chance(0.3) { waiting.size / 2 } else { 0 })
    runs.append(tasks.map(due, build => git.build(build.id, build.branch, build.commit)))
  }

  for run in runs { check_blame(git, run) }

  // Whatever came before, main's label is that of its head, once that's built.
  head = git.build("last", "main", "main")
  check_equal(
    "{git.folder}: main",
    git.label(),
    if head.tests[0].has_failed() { "broken" } else { "healthy" },
  )
}

fn main() {
  for seed in 0..history_count { with_project("seed-{seed}", git => try_history(git, seed)) }
}
