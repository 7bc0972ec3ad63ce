# Flaky Test History

When a build goes red, developers want to know whether their change did it. This HTTP service tells
them. Build runners post the results of each test run to it. It compares those across commits and
retries, and tells unreliable tests from real breakage and from runs where the machine failed. It
also ranks tests by the time that their retries waste, so that maintainers can quarantine the worst.

One server keeps one repository's history. The last section says
[what's proved, and what's only tested](#whats-proved-and-whats-tested).

## A first run
Build the server with `stet build`, and start it with a token for each of its three roles.

```sh
export DEVELOPER_TOKENS=ann:[REDACTED]
export RUNNER_TOKENS=ci:[REDACTED]
export MAINTAINER_TOKENS=mia:[REDACTED]
tmp/main
```

In another terminal, post a run as a build runner would. Its `position` counts commits along the
branch, so a commit's parent has the position before it. Here the test `login` passes at 40.

```sh
curl 127.0.0.1:8080/runs -H 'Authorization: Bearer [REDACTED]' --json '{
  "id": "build-1", "branch": "main", "commit": "a1b2c3", "position": 40, "environment": "linux",
  "tests": [{"name": "login", "attempts": [{"outcome": "passed", "duration_ms": 900}]}]}'
```

The server saves the run, and replies with a summary. Your replies will each be on one line, and
will have their own times.

```json
{"id": "build-1", "branch": "main", "commit": "a1b2c3", "position": 40, "environment": "linux",
 "received_at": "2027-01-07T09:00:00.000Z", "is_set_aside": false, "tests_run": 1,
 "tests_failed": 0, "revision": 0}
```

Three commits later, the test fails, and fails again when it's retried.

```sh
curl 127.0.0.1:8080/runs -H 'Authorization: Bearer [REDACTED]' --json '{
  "id": "build-2", "branch": "main", "commit": "d4e5f6", "position": 43, "environment": "linux",
  "tests": [{"name": "login", "attempts": [{"outcome": "failed", "duration_ms": 950},
                                           {"outcome": "failed", "duration_ms": 940}]}]}'
```

A developer asks whether their change did it.

```sh
curl 127.0.0.1:8080/runs/build-2 -H 'Authorization: Bearer [REDACTED]'
```

```json
{"id": "build-2", "branch": "main", "commit": "d4e5f6", "position": 43, "environment": "linux",
 "received_at": "2027-01-07T09:01:00.000Z", "is_set_aside": false, "tests_run": 1,
 "tests_failed": 1, "revision": 0,
 "conclusion": "blocked",
 "failures": [{
   "test": "login",
   "attempts": [{"outcome": "failed", "duration_ms": 950},
                {"outcome": "failed", "duration_ms": 940}],
   "cause": "commit_in_span",
   "breakage": {"from_position": 41, "to_position": 43,
                "last_pass": {"position": 40, "commit": "a1b2c3"},
                "first_failure": {"position": 43, "commit": "d4e5f6"}},
   "is_quarantined": false}],
 "next": null}
```

The run is `blocked`, because its failure is real. The cause `commit_in_span` means that one of the
commits from 41 to 43 broke the test. Nobody has built 41 or 42, and posting their runs would show
which one it was. [How it decides](#how-it-decides) lists the other causes.

A maintainer can quarantine the test. It's still labeled `broken`, but it no longer blocks a run.

```sh
curl -X PUT '127.0.0.1:8080/quarantine?test=login' --json '{"reason": "Times out"}' \
  -H 'Authorization: Bearer [REDACTED]'
```

```json
{"test": "login", "reason": "Times out", "by": "mia", "since": "2027-01-07T09:02:00.000Z"}
```

## Setting up runners
A real runner has to work out each run's `position`, which is what
`git rev-list --count --first-parent HEAD` prints. It also gives a `revision`, which tells the
versions of a rewritten branch apart, and a `base`, which says where that revision starts from.

The service can't see git's parents, so runners follow one rule. **A branch starts its next
revision whenever a push leaves its last head out of the new head's first parents.** An amend or a
rebase does that, and so may a `git pull` and a plain push, or a new branch with an old name.

A revision keeps the base that it started with. A pull request's base is on the revision that main
had at the time, and main's base is on its own previous revision. In both cases, it's at the last
first-parent commit that the two share. Main's first revision has no base.

[place.sh](place.sh) follows that rule, for main and for a pull request. Copy it to your runners, and
run it as each build starts. Give it the branch's name, and a file to keep its rows in.

    bash place.sh pr ~/known-commits

- **It needs** git, bash, awk, `flock`, and a full clone that can fetch from `origin`. Check out the
  commit that's being built, and not a trial merge of it. Give a pull request from a fork a name
  that no branch of `origin` has, such as `pr-7`.
- **Keep the file for good,** with the rows of deleted branches, so that a name can be used again.
  All of a repository's runners share that one file, on a disk where `flock` works for all of them.
- **If the server has runs that the file doesn't know of,** start a new file, and from then on set
  `FIRST` in the runners' environment to a number above every revision so far. Each branch then
  starts at that revision, and main's inherits nothing.

It prints a run's `branch`, `commit`, `position`, `revision` and `base` as JSON. Post those fields,
and the same ones if that run has to be posted again. This pull request starts from main's 43.

```sh
curl 127.0.0.1:8080/runs -H 'Authorization: Bearer [REDACTED]' --json '{
  "id": "build-3", "branch": "pr", "commit": "0a9b8c", "position": 44, "environment": "linux",
  "revision": 0, "base": {"branch": "main", "position": 43, "revision": 0},
  "tests": [{"name": "login", "attempts": [{"outcome": "failed", "duration_ms": 930}]}]}'
```

`/runs/build-3` then gives the cause `broken_on_base`, since `login` was already broken on main.

Building an older commit, as when narrowing a span, gives it the newest revision that added it to
the branch. If the branch only inherits it, `branch` is printed as `main`. A commit that was dropped
before any runner saw it gets a branch of its own, which is named after the commit.

A `revision` is a whole number up to 10^15, as a position is. It's 0 if it's left out, **in a base
too**, though a read with none means the highest. A base may be any revision of any branch, and
needn't have runs yet.

A revision has one base, which holds for all its runs once any of them gives it. A base that's after
the run's own position gets 400. A run gets 409 `base_conflict` if it would give its revision a
second base, a commit before its base's position, or a chain of bases that leads back to itself.

## Running a server
Each of the three token settings is a list of `name:token` pairs, separated by commas. The server
listens on `HOST` and `PORT`, which default to 127.0.0.1 and 8080. It keeps its data in the folder
that `DATA` names, which defaults to data. Set `HOSTS` to the names that clients call it by, and give
it 2 GB of memory or more.

Back up an older release's data before you start a newer one on it. The first start upgrades it,
which takes a few seconds for each million test results, and the older release can't open it
afterwards.

## Routes
Any token may read. A maintainer may also post runs.

| Route | Who | What it does |
|-|-|-|
| `POST /runs` | runner | Saves a run, with 201. The same run again gets 200, and another with its id gets 409 |
| `GET /runs?branch=` | | Lists every revision's runs, newest first. Add `only_set_aside=true` for the machines' failures |
| `GET /runs/ID` | | Gives the run's `conclusion`, and the `cause` of each failure |
| `GET /tests?branch=&environment=` | | Lists each test's label, and its span if it's broken. Add `label=flaky` to filter |
| `GET /history?branch=&environment=&test=` | | Gives the same for one test, and its results on each known commit |
| `GET /history?branch=&test=` | | Adds those results up over all the test's environments, and labels it in each |
| `GET /breakages?branch=&environment=&test=` | | Lists a test's breakages, past and present, with their spans |
| `GET /waste?days=30` | | Ranks tests by wasted retry time, worst first, and counts their flakes |
| `GET /quarantine` | | Lists the tests in quarantine |
| `PUT /quarantine?test=` | maintainer | Quarantines a test, with a `reason` |
| `DELETE /quarantine?test=` | maintainer | Releases it |
| `GET /healthz` | no token | Says that the server is up |

`/runs/ID` judges a run on its own revision. `/tests`, `/history` and `/breakages` take `revision=`,
and otherwise use the branch's highest. A revision with no runs reads as an unknown branch does.

If `/history` has no `environment`, or an empty one, it covers each environment in which the
revision's own runs have named the test, even as a skip or in a run that was set aside. `at=` doesn't
change which those are. In place of `status`, every page then has all the `environments`, in byte
order, each with its `environment` and the fields of its own `status`. A commit's counts are added up
over them, and its `verdict` is the worst of theirs: `failed`, then `flaked`, `passed` and `untested`.
So a pass on `linux` and a failure on `mac` is `failed`, and not a flake.

`/tests` and `/history` take `at=POSITION`, to leave out later commits. Lists take a `limit` of up
to 200, and all but `/waste` return a `next` to pass back as `cursor`. An empty one gives the first
page. **Only a null `next` ends a list.** A page of `/tests?label=` is sent after about 5 s, so it
may be short or even empty, with a `next` that moves on.

An attempt's `outcome` is `passed`, `failed` or `skipped`. A run may have 10,000 tests and 8 MiB, so
post a larger suite in shards, each with its own id. Runs are saved one at a time, so a post may
wait for its turn. A runner that gets a 5xx, or no reply, should post the same run again.

## How it decides
A run is **set aside** if at least 10 tests ran, and 90% of those had a failed attempt. Neither its
results nor any skip count as evidence. A revision has the commits that its runs have named, and
**inherits** those that its base has, or itself inherits, at or before the base's position. If both
have one at that position, its own is used. Follow its bases until one names another branch, and the
lowest of their positions is its **fork**. If none does, it has no fork. In `/history`,
`is_inherited` is true just at or before the fork.

A commit is *tested* once any branch's run has passed or failed the test on it, in that environment,
and it's a *flake* if the test did both. Labels, spans and causes look only at tested commits, own
and inherited. A test has a label on each revision, in each environment:

| Label | When |
|-|-|
| `healthy` | It passed on its newest tested commit, and its last 20 tested commits have no flake |
| `flaky` | It passed on its newest tested commit, and its last 20 have a flake |
| `broken` | It only failed on its newest tested commit. If its last 20 have a flake, it must also have failed three attempts since the last commit where it passed |
| `unknown` | It has no tested commit, or it has flaked and hasn't yet failed those three attempts |

A breakage's **span** runs from just after the last pass, through the first commit since then where
the test is `broken`, as `at=` that position would label it. So a flaky test's `first_failure` may
come before `to_position`, and failures on later commits never move the end. With no pass, the span
goes back to position 0. Posting a run for a commit inside it narrows it.

| A failure's `cause` | Means |
|-|-|
| `this_commit` | The span ends here, and the test passed on the commit's parent |
| `commit_in_span` | The span ends here, so this commit did it, or an untested or `unclear` one before it |
| `earlier_commit` | The span ends before this commit, and after any fork |
| `broken_on_base` | The span ends before this commit, and at or before the fork. It still blocks the run |
| `flake` | The test has also passed on this commit |
| `unclear` | The test has been flaky and isn't yet `broken` here, so retry it |
| `machine` | The run was set aside, and other runs don't show that the failure is real |

A failure in a run that was set aside isn't `machine` if other runs that count have failed the test
on that commit and environment, and none has passed it. It then gets the cause and span that those
runs give. So a retry of just a dozen real failures is set aside, but still says what broke them.

A run's `conclusion` is `set_aside`, `nothing_ran`, `blocked` if it has a failure that's neither a
flake nor quarantined, or else `clear`. **Wasted retry time** is the time of each attempt that
follows a failure of that test on the same commit and environment, even in another run, if neither
run was set aside.

## Limits
### Answers that may mislead
- **"Nearly everything" means 90% of at least 10 tests, even when a commit really did it.** Its runs
  are then set aside, and its tests keep their labels. And a dead machine that fails all 9 tests of
  a small shard does count against them. That share, the 20 commits and the three failures are fixed.
- **A retry of ten or more tests that each fail and then pass is set aside.** So the commit stays
  blamed for them until a run that counts passes them.
- **A machine that dies partway isn't noticed if it fails under 90% of a run.** A good rebuild then
  makes the tests that it failed `flaky`.
- **Two tests with one name in different shards are one test,** so a real failure of one can look
  like a flake.
- **A failing test that a pull request adds has a span from 0,** since it has never passed.
- **Stray failures can still end a span early:** three in a row, or one in a test with no recent
  flake. A later commit that really breaks the test is then told `earlier_commit`.
- **A runner that misses a new revision gets the wrong commit blamed,** since the service can't tell.
  Its runs get 409 `position_taken` where the old commits were built, so a broken test may stay
  `healthy`. Those that are accepted are judged on commits that the branch no longer has, so a span
  may leave out the commit that broke the test, and an innocent one may be told `this_commit`.
- **Merging a broken main into a pull request gets the merge told `this_commit`,** if the test passed
  on the commit before it. The revision keeps its base, so it doesn't inherit main's later commits.
  After a rebase it's told `broken_on_base`. For the same reason, a branch that's fast-forwarded to a
  broken main gets a span of main's commits, as does a new one whose name was last merged that way.
- **A revision inherits nothing until it has a run,** since only a run gives its base. If one of
  main's is never built, the revisions on it lose main's earlier results, and spans may go back to 0.
- **A run is accepted even if its revision inherits its commit at an earlier position.** The commit's
  results then count at both positions, and at the later one it may be told `broken_on_base` or
  `earlier_commit` for a span that has the earlier one. Positions that git counts never do this.
- **A run that skips a broken test may be `clear`,** though the test stays `broken`.
- **Building again after a machine's failure isn't counted as waste,** for the test or the machine.
- **A run that's posted while the server's clock is ahead counts in `/waste` until that date.**

### Mistakes and damage
- **A run can't be taken back.** To get past a mistaken position, start a new revision. A mistaken
  revision becomes the branch's highest, which reads use unless they name another.
- **A data file that's cut short after a kill loses runs,** and the server still starts.

### Speed
- **Very old breakages are slower to explain,** since each is read back to its last pass. A run with
  50 tests that have failed for 10,000 commits takes 2 to 3 s, and dozens of such reads at once
  may be refused.
- **Gaps between tested commits slow a read,** though their length seldom matters. A page of 200
  tests takes 0.2 s in an environment that runs every hundredth commit, and 0.01 s with no gaps. A
  gap is read commit by commit where branches disagree about those commits' positions, or where
  another branch has tested commits of its own at the same positions. So **run on main the tests
  that pull requests run.** If only they have run 200 tests, for 5,000 of main's commits, a page of
  those takes 8 s on a pull request that has a base, and a longer read may be refused.
- **A filter by label judges each test in turn.** With no gaps, 10,000 tests take about 1 s and fit
  on one page, and 400,000 take 30 s over several. A busy server gets through fewer on each page.
- **Long label filters wait for each other.** On four cores, 4 at once took up to 10 s for a page,
  and 16 took up to 16 s. Of 48 at once, one got 504.
- **A chain of bases is followed once for each request,** and by a filter about every 700 tests. A
  chain of 10,000 adds about 0.15 s each time, and 0.03 s to a post that makes it longer.
- **A history over all environments reads each of them for each commit.** A page of 200 commits takes
  0.02 s with 20 environments, 0.4 s with 1,000 and 4 s with 10,000. Dozens of long reads at once
  may be refused.

## What's proved, and what's tested
What's *proved* holds for every input, and `stet prove` checks that. What's only *tested* has been
tried on examples and on drawn inputs, by `stet test --scripts`.

Here a test has *passed* or *failed* only if it did so in that environment, in a run that wasn't set
aside. A pass in a run that was set aside never makes a flake, or clears a commit.

**Proved of everything that a route saves:**
- A saved run never changes or goes away. Nor does its set-aside mark, a revision's base, or the
  commit that a revision's own runs have put at a position.
- Only a caller with a maintainer's role changes the quarantine.
- The history changes only by adding one run, with a new id. That run is set aside just when the rule
  above says so, and each of its attempts is counted once, under its own commit, environment and
  test. A skip never counts as a pass.
- A revision gets a base just when one of its own runs gives it. It never gets a second one, or has a
  commit of its own before its base.
- A run adds just the time of its retries to each test's waste, on the day that it arrived. A retry
  is the next attempt after a failure, not counting skips. If the run is set aside, its retries go to
  the machines' total instead.

The first two are also checked on every write.

**Proved of the answers:**
- A test is judged on all of its revision's own and inherited commits, whichever branch tested them
  and however long the chain of bases. Results on any other commit never change a label or a cause.
- A test's label follows the table above. Quarantine has no part in it.
- A test is flaky only if it has both passed and failed on one commit. It's healthy or flaky only if
  it passed on its newest tested commit.
- A broken test's span is just the positions after its last pass, tested or not, through the first
  where it's broken. Failures on later commits don't move it. No run of that revision at one of those
  positions is told `earlier_commit` or `broken_on_base`. Another revision's run of the same commit
  may be, since it has a history of its own.
- In `/history`, a commit's counts are the sums of its counts in the environments that are covered.
  It's `failed` just when the test failed and never passed in one of them, and `untested` just when it
  did neither in any. It's `flaked` only if the test did both in one, and `passed` only if it passed
  in one and failed in none.
- The list of a test's breakages has each one, and no others.
- A failure's cause follows its table. It's `this_commit` only if the test passed on the parent and
  never on this commit, and `unclear` only if the test has flaked. It's never `broken_on_base` if the
  test passed anywhere from the fork through this commit.
- A failure is `machine` just when its run was set aside, and in other runs of that commit the test
  has passed or hasn't failed.
- A run is `clear` just when it wasn't set aside, it ran something, and each test that failed in it
  is in quarantine or has passed on the same commit.

It's also proved that every route but `/healthz` asks for a token.

**Where the proofs stop.** The proofs of the answers cover data that this program has saved from the
start, and not data that was upgraded from an older release or edited some other way. All the proofs
trust the store, and take a runner's word for positions, so a commit's "parent" is whatever has the
position before it. They don't show that a request gets an answer, since it may still be refused, run
out of time or panic. And they end at the functions that work out an answer. These are only tested:
- Reading a request, finding a branch's highest revision, passing those on to the functions, and
  writing their answer as JSON. So are the limits on a run, checking a token and its role, and who
  may post.
- That a loop of bases is refused, and which error a refused run gets.
- Which tests `/tests` lists, which failures `/runs/ID` lists, which environments and commits
  `/history` lists, the `is_inherited` and `is_quarantined` marks, that `/breakages` is in order with
  no repeats, and adding up and ranking the days in `/waste`. These are compared with a plain model,
  as are counts, verdicts, labels, spans, causes and conclusions. It's tried on three branches, two
  environments and two tests, with histories of up to 24 commits, and on one test with up to 40.
  Bases and refusals are compared on four revisions of two branches, and chains on up to 13.
- Filters, paging, the lists of runs and of the quarantine, and telling a repeated run from another
  with its id.
- That following a label filter's `next` gives each test with that label once, in order, and that
  each page comes within 10 s, for up to 400,000 tests, if it doesn't wait for another filter.
- That place.sh gets no run refused, and that a span then has the commit that broke the test or the
  merge that brought it in. It's run on real repositories with drawn
  histories of pulls, merges, rebases and reused names, and with late builds.
- That the first run on this page gets the replies that are shown.
- That an accepted run is kept through races, crashes and disk faults.
- That each older release's data is upgraded and gets the same answers, even if the upgrade is cut off.
- That 2 GB is enough to save a crowd of the largest runs, and to rank about 200,000 retried tests.
