#!/usr/bin/env bash
# Prints the branch, commit, position, revision and base that a runner should post for the commit
# that's checked out, as JSON. README.md has the rule that it follows, and what it needs.
#
#     bash place.sh BRANCH FILE
#
# All of a repository's runners share FILE. It has a row for each commit that a revision added to a
# branch, oldest first, so a branch's last row is its last known head. A row is:
#
#     BRANCH COMMIT POSITION REVISION BASE
#
# BASE is JSON, with spaces in it, or null. Runners keep the file for good, so don't change that.
set -eu

readonly known=$2

# Prints a branch's last row, or its last for a commit if one is given, and fails if there's none.
# Joining "" to a name makes awk compare it as text. Otherwise 1 and 1.0 would be the same branch.
last_row_of() {
  local branch=$1 commit=${2:-}
  awk -v branch="$branch" -v commit="$commit" '
    $1 == branch "" && (commit == "" || $2 == commit "") { row = $0 }
    END { if (row == "") exit 1; print row }' "$known"
}

# Prints a commit's first parents, oldest first and ending with itself. Line N has position N.
first_parents() { git rev-list --first-parent --reverse "$1"; }

# Succeeds if the branch's last known head is among this commit's first parents, or if it has none.
keeps_last_head() {
  local branch=$1 commit=$2
  first_parents "$commit" | grep -q "^$(last_row_of "$branch" | cut -d ' ' -f 2)"
}

# Prints the first parents of main's last known head. They come from the file, since a forced push
# may have dropped them from git. A later revision's row replaces an earlier one at its position,
# and rows past the head's position are left over from a longer revision.
known_commits_of_main() {
  awk '
    $1 == "main" { commit_at[$3] = $2; head_position = $3 }
    END { for (at = 1; at <= head_position; at++) print commit_at[at] }' "$known"
}

# Prints the position of the last of these first parents that main also has, or 0 if it has none.
last_shared_with_main() {
  local parents=$1
  grep -Fxf <(known_commits_of_main) <<< "$parents" | awk 'END { print NR }'
}

# Prints a base at this position of main's last known revision, or null if main has no rows yet.
base_on_main() {
  local position=$1 revision
  read -r _ _ _ revision _ < <(last_row_of main) || { echo null; return; }
  printf '{"branch": "main", "position": %s, "revision": %s}\n' "$position" "$revision"
}

# Adds a row for each of these first parents that's after a position. The last always gets one, to
# mark it as the head. A copy replaces the file, so that a runner that's killed leaves it whole.
add_rows() {
  local branch=$1 parents=$2 after=$3 revision=$4 base=$5
  cp "$known" "$known.new"
  awk -v branch="$branch" -v after="$after" -v revision="$revision" -v base="$base" '
    { commit = $1 }
    NR > after { print branch, commit, NR, revision, base }
    END { if (NR <= after) print branch, commit, NR, revision, base }' <<< "$parents" >> "$known.new"
  mv "$known.new" "$known"
}

# Starts a revision with this head, on a base where it parts from main.
start_revision() {
  local branch=$1 head=$2 revision=$3 parents position base
  parents=$(first_parents "$head")
  position=$(last_shared_with_main "$parents")
  base=$(base_on_main "$position")
  add_rows "$branch" "$parents" "$position" "$revision" "$base"
}

# Records that a branch has this head. It starts its next revision if that leaves out its last head.
record_head() {
  local branch=$1 head=$2 last_head position revision base parents
  if ! read -r _ last_head position revision base < <(last_row_of "$branch"); then
    start_revision "$branch" "$head" $((${FIRST:-0}))
  elif [ "$last_head" = "$head" ]; then
    return 0
  elif keeps_last_head "$branch" "$head"; then
    parents=$(first_parents "$head")
    add_rows "$branch" "$parents" "$position" "$revision" "$base"
  else
    start_revision "$branch" "$head" $((revision + 1))
  fi
}

# Runners take turns, and fetch during theirs, so that none sees an older head than the last did.
# A turn lasts for as long as any process has the lock file open, as descriptor 9. `9>&-` closes it
# for git, which may leave a process running that would then keep every other runner waiting.
take_turn_and_fetch() {
  exec 9>> "$known.lock"
  flock 9
  touch "$known"
  git fetch --quiet --prune origin '+refs/heads/*:refs/remotes/origin/*' 9>&-
}

# Brings the file up to date with main and this branch, for a build of this commit.
record_pushes() {
  local branch=$1 commit=$2 main_head head
  main_head=$(git rev-parse --verify refs/remotes/origin/main)
  head=$(git rev-parse --verify --quiet "refs/remotes/origin/$branch" || true)
  [ "$branch" = main ] || record_head main "$main_head"

  # This commit may be a push that no runner has seen, on a branch that has since moved on or gone.
  if ! last_row_of "$branch" "$commit" > /dev/null; then
    if [ -z "$head" ] || keeps_last_head "$branch" "$commit"; then
      record_head "$branch" "$commit"
    fi
  fi

  [ -z "$head" ] || record_head "$branch" "$head"
}

print_as_json() {
  local branch commit position revision base
  read -r branch commit position revision base <<< "$1"

  # A quote is the only character that git allows in a branch's name and JSON has to escape.
  printf '{"branch": "%s", "commit": "%s", "position": %s, "revision": %s, "base": %s}\n' \
    "${branch//\"/\\\"}" "$commit" "$position" "$revision" "$base"
}

main() {
  local branch=$1 commit row
  commit=$(git rev-parse HEAD)
  [ "$(git rev-parse --is-shallow-repository)" = false ] || { echo "Use a full clone" >&2; exit 1; }

  take_turn_and_fetch
  record_pushes "$branch" "$commit"

  # A commit that the branch only inherits is main's. One that was dropped before any runner saw it
  # gets a branch of its own, which is named after it.
  if ! row=$(last_row_of "$branch" "$commit" || last_row_of main "$commit"); then
    record_head "$commit" "$commit"
    row=$(last_row_of "$commit" "$commit")
  fi

  print_as_json "$row"
}

main "$1"
