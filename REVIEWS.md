# Reviews

## 2027-01-07, at 2355841
I found one bug, which is about size, and no wrong answer or lost data. P, F and S are attempts that
passed, failed and were skipped.

### What I tried
All of it was on the built program, with 2 GB, on four cores.
- 311 random histories against a model of my own, written from README.md and NOTES.md. They had
  revisions, chains of bases, up to four environments, set-aside runs, positions up to 10^15 and odd
  names (NUL, spaces, emoji, one a prefix of another). Every list was paged, and all agreed.
- Strangers and lower roles, bad JSON and queries, the longest names, a stalled upload, repeats,
  races for one id, one position and a loop of bases, and kills while busy.
- Upgrading 2 million results from each of the two older layouts, with kills along the way.
- Up to 12 million results, and 200 tests that have failed for 10,000 commits.

### Bug: `/tests?label=` gives no answer for a large suite, or a modest one that's run nightly
**Input.** Post a run on `linux` for each of main's commits from 0 to 2,100. On every hundredth, also
post a run on `mac` of 3,000 tests, where the first by name has FP and the rest have P. At every
second commit N, post a pull request with the base main N, and a run of the same tests on `mac` for
its own commit at N + 1. Then, on an idle server, ask for
`/tests?branch=main&environment=mac&label=flaky`.

**Right answer.** 200 within seconds, with the one flaky test, or a shorter page and a `next`.
README.md offers the filter with no limit, and it's how a maintainer lists the flaky or broken tests.
Its limit on gaps warns of refusals where only pull requests run the tests, but here main runs them too.

**What it did.** 504 after 30 s, with no tests and no cursor. So did `label=broken`, and `limit=1`
got 503 after 24 s. Without the pull requests it takes 2.7 s. Pages with no `label` still work.

It fails in the same way with no pull requests at all:
- 50,000 tests in five shards, on every hundredth of those commits.
- 400,000 tests in 40 shards, on each of 30 commits, with no gaps. Half as many took 18 s.

### For the owner to decide
I saw each of these. They follow README.md or NOTES.md, but could hurt a user.
1. **A commit that breaks everything is never blamed.** 20 tests have P at 40, and F at 41, in a
   rebuild of 41 and at 42. Those failures are `machine`, and the tests stay `healthy`.
2. **A stray failure clears the commit that really breaks a test.** With P at 40, one F at 41 and FFF
   at 42, commit 42 is told `earlier_commit`, or `broken_on_base` on a pull request.
3. **A dead machine counts against up to 9 tests, in a suite of any size.** A run fails 9 of 100 and
   skips the rest. They're told `this_commit`, and a good rebuild makes them `flaky`.
4. **A commit is blamed for tests that passed on it.** 12 of 100 tests fail at 41, and a retry of just
   those has FP for each. That run is set aside, so both runs say `this_commit`, and the tests stay
   `broken`.
5. **README.md's git recipe can get a pull request's runs refused.** `two` is built on `one`, and
   posts the base main 1. Main is fast-forwarded to `one`, so the recipe now gives main 2. The next
   run gets 409 `base_conflict`, though `two` was never amended, rebased or pushed by force.
6. **Merging a broken main into a pull request blames the pull request.** With the same recipe, the
   merge commit is told `this_commit` for a test that main broke after the fork.
7. **One mistaken run can't be taken back.** After a P at 4000 in place of 40, FFF at 41 leaves the
   test `healthy`. After one run with `revision` 7, reads with no `revision=` miss revision 0's runs.
8. **A run that skips a broken test is `clear`,** if it passes another.
9. **Building again after a machine's failure adds no waste,** so `/waste` understates that cost.
10. **Old breakages are slow to explain.** With 200 tests that have failed for 10,000 commits,
    `/runs/ID` took 4 s, and 18 s with `limit=200`.

I also saw the two cases that are already before the owner. A commit that's inherited at an earlier
position is told `broken_on_base`, which the ticket accepts. A flake on `linux` and a failure on `mac`
is `failed`, which is NOTES.md's open question.
