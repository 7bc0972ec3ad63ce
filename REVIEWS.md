# Reviews

## 2027-01-07, at 2355841
I found one bug, which is about size, and no wrong answer or lost data. P, F and S are attempts that
passed, failed and were skipped.

### What I tried
All of it was on the built program, with 2 GB, on four cores.
- 311 random histories against a model of my own, written from README.md and NOTES.md. They had
  revisions, chains of bases, up to four environments, set-aside runs, positions up to 10^15 and odd
  names (NUL, spaces, emoji, one a prefix of another). Every list was paged, and all agreed.
- Strangers and lower roles, bad JSON and queries, the longest names, a stalled upload, repeats,
  races for one id, one position and a loop of bases, and kills while busy.
- Upgrading 2 million results from each of the two older layouts, with kills along the way.
- Up to 12 million results, and 200 tests that have failed for 10,000 commits.

### Bug: `/tests?label=` gives no answer for a large suite, or a modest one that's run nightly
**Input.** Post a run on `linux` for each of main's commits from 0 to 2,100. On every hundredth, also
post a run on `mac` of 3,000 tests, where the first by name has FP and the rest have P. At every
second commit N, post a pull request with the base main N, and a run of the same tests on `mac` for
its own commit at N + 1. Then, on an idle server, ask for
`/tests?branch=main&environment=mac&label=flaky`.

**Right answer.** 200 within seconds, with the one flaky test, or a shorter page and a `next`.
README.md offers the filter with no limit, and it's how a maintainer lists the flaky or broken tests.
Its limit on gaps warns of refusals where only pull requests run the tests, but here main runs them too.

**What it did.** 504 after 30 s, with no tests and no cursor. So did `label=broken`, and `limit=1`
got 503 after 24 s. Without the pull requests it takes 2.7 s. Pages with no `label` still work.

It fails in the same way with no pull requests at all:
- 50,000 tests in five shards, on every hundredth of those commits.
- 400,000 tests in 40 shards, on each of 30 commits, with no gaps. Half as many took 18 s.

### For the owner to decide
I saw each of these. They follow README.md or NOTES.md, but could hurt a user.
1. **A commit that breaks everything is never blamed.** 20 tests have P at 40, and F at 41, in a
   rebuild of 41 and at 42. Those failures are `machine`, and the tests stay `healthy`.
2. **A stray failure clears the commit that really breaks a test.** With P at 40, one F at 41 and FFF
   at 42, commit 42 is told `earlier_commit`, or `broken_on_base` on a pull request.
3. **A dead machine counts against up to 9 tests, in a suite of any size.** A run fails 9 of 100 and
   skips the rest. They're told `this_commit`, and a good rebuild makes them `flaky`.
4. **A commit is blamed for tests that passed on it.** 12 of 100 tests fail at 41, and a retry of just
   those has FP for each. That run is set aside, so both runs say `this_commit`, and the tests stay
   `broken`.
5. **README.md's git recipe can get a pull request's runs refused.** `two` is built on `one`, and
   posts the base main 1. Main is fast-forwarded to `one`, so the recipe now gives main 2. The next
   run gets 409 `base_conflict`, though `two` was never amended, rebased or pushed by force.
6. **Merging a broken main into a pull request blames the pull request.** With the same recipe, the
   merge commit is told `this_commit` for a test that main broke after the fork.
7. **One mistaken run can't be taken back.** After a P at 4000 in place of 40, FFF at 41 leaves the
   test `healthy`. After one run with `revision` 7, reads with no `revision=` miss revision 0's runs.
8. **A run that skips a broken test is `clear`,** if it passes another.
9. **Building again after a machine's failure adds no waste,** so `/waste` understates that cost.
10. **Old breakages are slow to explain.** With 200 tests that have failed for 10,000 commits,
    `/runs/ID` took 4 s, and 18 s with `limit=200`.

I also saw the two cases that are already before the owner. A commit that's inherited at an earlier
position is told `broken_on_base`, which the ticket accepts. A flake on `linux` and a failure on `mac`
is `failed`, which is NOTES.md's open question.

## 2027-01-07, at b72e0bd
This looks where the review above didn't. I found one more bug: with README.md's git recipe, an
ordinary push to main can get the wrong commit blamed. The code hasn't changed, so the bug above is
still open.

### What I tried
It was on the built program, with 2 GB, except where I say otherwise.
- README.md's recipe on real git repositories, with merges, fast-forwards and reused branch names.
- `/waste` over up to five years and 1.8 million daily totals. A copy of the program that backdates
  runs wrote the data. Every total and ranking agreed with my own sums, in 1.5 s or less.
- Midnight, a clock that jumps, a full disk and power losses, in a simulated scene. Writes that fail
  partway, under a limit on file size: each got 507, and posting it again counted it once.
- Each data file cut short, emptied, removed or with a bit flipped, after a stop and after a kill.
  Only item 5 below changed an answer. The folder reached through a link, opened twice, and replaced
  while in use, which gets posts 503.
- Reads of every kind of history during 500 large posts, the largest posts on one busy core, runners
  that hang up, 8 MiB of bad JSON in seven shapes, idempotency keys and bad token settings.
- 100,000 commits on one branch, and one commit on 3,000 branches.

### Bug: after `git pull` and a plain `git push` to main, runs are refused and the wrong commit is blamed
Each run is of main's new head, at the position that README.md's `git rev-list` gives. Nothing is
amended, rebased or pushed by force, so `revision` stays 0, as README.md says. Merging main into a
branch and then fast-forwarding main to it makes the same history as the pull does.

**Input.**
1. Main has commit A. A developer clones it and commits X, which breaks test `a`.
2. Others push B, C, D and E. A to E each post P, at positions 1 to 5.
3. The developer runs `git pull --no-rebase` and `git push`. Git counts the merge M as position 3.
4. M posts F. So does a pull request on M, at 4, with the recipe's base of main 3.
5. Y, Z and W are pushed to main, and each posts F, at 4, 5 and 6. None of them touches `a`.

**Right answer.** `a` is `broken` from M on, with a span that has X. The pull request is told
`broken_on_base`, and Y, Z and W are told `earlier_commit`. By SPEC.md and NOTES.md's rule 3, a span
never clears the commit that did it. The program does give these answers if M starts revision 1, on
the base main 1, but nothing tells a runner to do that.

**What it did.** M, Y and Z got 409 `position_taken`, and `a` stayed `healthy` while main was red. The
pull request was told `this_commit`. So was W, with the span 6 to 6.

It also goes wrong with no 409 as a warning:
- If B to E came in one push, so that only E was built, M and Y get 201. `a` is still `healthy`.
- If main has just A and B, and the developer has X and one more commit, M is at 4 and gets 201. Its
  span is 3 to 4, which leaves out X, untested at 2. Posting X to narrow it then gets 409.

### For the owner to decide
I saw each of these. None goes against README.md or NOTES.md, but each could hurt a user.
1. **Two tests with one name, in different shards, hide a real failure.** `init` has F in one shard
   and P in another. The failing run is `clear`, and `init` is `flaky`. In one run it would get 400.
2. **A base with no `revision` means 0, though a read with none means the highest.** Main's revision 0
   has P at 40, and its revision 1 has F at 41. A pull request on main 41 that fails at 42 is told
   `commit_in_span`, and not `broken_on_base`. Posting again with the base's revision gets 409.
3. **A branch's name can't simply be used again.** `fix` is merged and deleted. A new `fix`, from the
   newer main, has had no forced push, so it posts revision 0 and gets 409 `base_conflict`.
4. **A machine that dies early in a run makes the rest of the suite flaky.** 20 tests pass and 80
   fail, which isn't set aside. After a good rebuild, all 80 are `flaky`.
5. **A journal that's cut short after a kill loses accepted runs, and the server still starts.** With
   half of it gone, 8 of 65 runs and the quarantine were missing, and only the log said that anything
   was dropped. That's the store's way of starting. After a clean stop, it refuses to start.
6. **A run that's posted while the clock is ahead counts as today's until that date.** One that was
   100 days ahead was still in `/waste?days=1`, and first in `/runs`, once the clock was set back.
