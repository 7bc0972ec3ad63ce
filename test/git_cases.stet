// Pulls, merges and reused names, with each run's numbers from place.sh.
import ./project { check_equal, Project, with_project }

// Builds a commit, and checks its run's numbers, as in "3 in 1 on 1 in 0". That's position 3 in
// revision 1, on the base main 1 of revision 0. The run's id is the commit's name, unless it's
// given.
fn built_at(git: Project, branch: Str, name: Str, expected: Str, id: Str? = none) {
  run = git.build(id else name, branch, name)
  var found = "{run.position} in {run.revision}"
  if run.base is some(base) { found.add(" on {base.position} in {base.revision}") }
  check_equal("{git.folder}: {name}", "{run.branch} {found}", "{branch} {expected}")
}

fn told(git: Project, id: Str, expected: Str) {
  failure = git.failure(id) else panic("{git.folder}: {id} passed")
  found = "{failure.cause}, {failure.breakage.from_position} to {failure.breakage.to_position}"
  check_equal("{git.folder}: {id}", found, expected)
}

// Commits to a branch, pushes it and builds it.
fn land(git: Project, branch: Str, name: Str, expected: Str, breaks: Bool = false) {
  _ = git.work("[ $(git branch --show-current) = {branch} ] || git checkout -q {branch}")
  git.commit(name, breaks)
  git.push(branch)
  built_at(git, branch, name, expected)
}

// Main has A, and a developer has X on it, which breaks the test and isn't pushed.
fn diverge(git: Project) {
  land(git, "main", "A", "1 in 0")
  _ = git.work("git checkout -qb mine")
  git.commit("X", breaks: true)
  _ = git.work("git checkout -q main")
}

fn others_push(git: Project) {
  for i, name in ["B", "C", "D", "E"] { land(git, "main", name, "{i + 2} in 0") }
}

// The developer pulls main, and pushes the merge M.
fn pull(git: Project) {
  _ = git.work("git checkout -qB main mine && git pull -q --no-rebase origin main && git tag M")
  git.push("main")
}

// Builds M, and then lands Y, Z and W.
fn after_pull(git: Project) {
  built_at(git, "main", "M", "3 in 1 on 1 in 0")
  told(git, "M", "commit_in_span, 2 to 3")
  check_equal("{git.folder}: the label at M", git.label(), "broken")
  for i, name in ["Y", "Z", "W"] {
    land(git, "main", name, "{i + 4} in 1 on 1 in 0")
    told(git, name, "earlier_commit, 2 to 3")
    check_equal("{git.folder}: the label at {name}", git.label(), "broken")
  }
}

fn pull_and_push(git: Project) {
  diverge(git)
  others_push(git)
  pull(git)
  after_pull(git)
}

fn pull_after_one_push(git: Project) {
  diverge(git)
  for name in ["B", "C", "D"] { git.commit(name) }
  land(git, "main", "E", "5 in 0")
  pull(git)
  after_pull(git)
}

fn request_on_merge(git: Project, is_built_first: Bool) {
  diverge(git)
  others_push(git)
  pull(git)
  if not is_built_first { built_at(git, "main", "M", "3 in 1 on 1 in 0") }
  _ = git.work("git branch pr M")
  land(git, "pr", "P", "4 in 0 on 3 in 1")
  if is_built_first { built_at(git, "main", "M", "3 in 1 on 1 in 0") }
  told(git, "P", "broken_on_base, 2 to 3")
}

fn request_open_during_pull(git: Project) {
  diverge(git)
  others_push(git)
  _ = git.work("git branch open E")
  land(git, "open", "P", "6 in 0 on 5 in 0")
  pull(git)
  after_pull(git)
  land(git, "open", "Q", "7 in 0 on 5 in 0", breaks: true)
  told(git, "Q", "this_commit, 7 to 7")
}

fn narrowing(git: Project) {
  diverge(git)
  land(git, "main", "B", "2 in 0")
  _ = git.work("git checkout -q mine")
  git.commit("X2")
  pull(git)
  built_at(git, "main", "M", "4 in 1 on 1 in 0")
  told(git, "M", "commit_in_span, 2 to 4")
  built_at(git, "main", "X", "2 in 1 on 1 in 0")
  told(git, "X", "this_commit, 2 to 2")
  told(git, "M", "earlier_commit, 2 to 2")
}

fn reused_name(git: Project) {
  land(git, "main", "A", "1 in 0")
  _ = git.work("git branch fix")
  land(git, "fix", "F", "2 in 0 on 1 in 0")
  _ = git.work("git checkout -q main && git merge -q --no-ff fix && git tag M")
  _ = git.work("git push -q origin main :fix && git branch -D fix")
  built_at(git, "main", "M", "2 in 0")
  land(git, "main", "X", "3 in 0", breaks: true)
  _ = git.work("git branch fix")
  land(git, "fix", "G", "4 in 1 on 3 in 0")
  told(git, "G", "broken_on_base, 3 to 3")
}

fn stacked(git: Project) {
  land(git, "main", "A", "1 in 0")
  _ = git.work("git branch one")
  land(git, "one", "P", "2 in 0 on 1 in 0")
  _ = git.work("git branch two")
  land(git, "two", "Q", "3 in 0 on 1 in 0")
  _ = git.work("git checkout -q main && git merge -q --ff-only one")
  git.push("main")
  built_at(git, "main", "P", "2 in 0", id: "P-on-main")
  built_at(git, "two", "Q", "3 in 0 on 1 in 0", id: "Q-again")
  land(git, "two", "X", "4 in 0 on 1 in 0", breaks: true)
  told(git, "X", "this_commit, 4 to 4")
}

// E's build starts after M is pushed, and D's after a runner has seen that.
fn late_builds(git: Project) {
  diverge(git)
  land(git, "main", "B", "2 in 0")
  for name in ["C", "D", "E"] { git.commit(name) }
  git.push("main")
  pull(git)
  built_at(git, "main", "E", "5 in 0")
  built_at(git, "main", "D", "4 in 0")
  after_pull(git)
}

// P is amended, and no runner has seen it by the time that the new commit is built.
fn dropped_commit(git: Project) {
  land(git, "main", "A", "1 in 0")
  _ = git.work("git checkout -qb pr")
  git.commit("P", breaks: true)
  git.push("pr")
  _ = git.work("git reset -q --hard A")
  land(git, "pr", "Q", "2 in 0 on 1 in 0")
  run = git.build("P", "pr", "P")
  check_equal("the dropped commit's branch", run.branch, run.commit)
  told(git, "P", "this_commit, 2 to 2")
  check_equal("the inherited commit's branch", git.build("A-again", "pr", "A").branch, "main")
}

fn main_merged_in(git: Project) {
  land(git, "main", "A", "1 in 0")
  _ = git.work("git branch pr")
  land(git, "pr", "P", "2 in 0 on 1 in 0")
  land(git, "main", "X", "2 in 0", breaks: true)
  _ = git.work("git checkout -q pr && git merge -q main && git tag M")
  git.push("pr")
  built_at(git, "pr", "M", "3 in 0 on 1 in 0")
  told(git, "M", "this_commit, 3 to 3")

  _ = git.work("git rebase -q main && git tag R")
  git.push("pr")
  built_at(git, "pr", "R", "3 in 1 on 2 in 0")
  told(git, "R", "broken_on_base, 2 to 2")
}

fn lost_file(git: Project) {
  diverge(git)
  others_push(git)
  pull(git)
  _ = git.work("rm ../known")
  again = Project { ..git, first_revision: 100 }
  built_at(again, "main", "M", "3 in 100")
  _ = git.work("git branch pr M")
  land(again, "pr", "P", "4 in 100 on 3 in 100")
  told(git, "P", "broken_on_base, 0 to 3")
}

// The rows are written out, as runners' files have had them since the first place.sh. Main is in
// its revision 7, and the pull request's base is older than that.
fn existing_file(git: Project) {
  git.commit("A")
  git.commit("B")
  _ = git.work("git checkout -qb pr A")
  git.commit("P")
  _ = git.work("git push -q origin main pr")
  (a, b, p) =
    (git.work("git rev-parse A"), git.work("git rev-parse B"), git.work("git rev-parse P"))
  base = `{"branch": "main", "position": 1, "revision": 6}`
  rows = "main {a} 1 6 null\npr {p} 2 3 {base}\nmain {b} 2 7 {base}"
  _ = git.work("echo '{rows}' > ../known")

  built_at(git, "main", "A", "1 in 6")
  land(git, "main", "C", "3 in 7 on 1 in 6")
  land(git, "pr", "Q", "3 in 3 on 1 in 6")
  check_equal("the old rows", git.work("head -n 3 ../known"), rows)

  _ = git.work("git rebase -q main && git tag R")
  git.push("pr")
  built_at(git, "pr", "R", "5 in 4 on 3 in 7")
}

fn main() {
  with_project("pull", pull_and_push)
  with_project("one-push", pull_after_one_push)
  with_project("request-last", git => request_on_merge(git, is_built_first: false))
  with_project("request-first", git => request_on_merge(git, is_built_first: true))
  with_project("open-request", request_open_during_pull)
  with_project("narrowing", narrowing)
  with_project("reused-name", reused_name)
  with_project("stacked", stacked)
  with_project("late-builds", late_builds)
  with_project("dropped-commit", dropped_commit)
  with_project("main-merged-in", main_merged_in)
  with_project("lost-file", lost_file)
  with_project("existing-file", existing_file)
}
