# Notes

## Open questions
None.

## Rules that must always hold
1. My test is only called flaky once it has both passed and failed on one commit, in one environment.
2. A skip never counts as a pass, and a run in which nearly everything failed never counts for or
   against a test.
3. A breakage's span never clears the commit that did it: it has every commit after the last pass,
   through the first where the test is broken. None of them is told `earlier_commit` or
   `broken_on_base`.
4. A run that was accepted is kept forever and never changed, even when its branch is rewritten.
   Posting it again doesn't count it twice.
5. Only a maintainer can quarantine a test or release it, and that never changes its label.
6. A run is never called clear if it was set aside, or if a test failed in it that isn't in quarantine
   and has never passed on that commit, in that environment.
7. A run is judged only on its revision's own and inherited commits. Results on any other commit
   never change its causes.
8. A history over all environments agrees with their own histories. A commit's counts are the sums of
   theirs, and each environment has the same label and span as when I name it.
9. If my runner follows README.md, no pull, merge or reuse of a branch's name gets its runs refused.
   A span still has the commit that broke the test, or the merge that brought it in.
10. A label filter answers each page within seconds, however many tests the suite has. Following
    `next` to the end gives each test that has the label once, in order, and no other.

## Other rules
### Posting
- Commits, branches, environments and test names are compared byte for byte, so runners have to
  spell a commit the same way each time. They may have 64, 255, 255 and 1,000 bytes.
- A run's id is 1 to 100 letters, digits, `.`, `_` or `-`, and doesn't begin with `.`.
- A run has at least one test and names each once, with 1 to 100 attempts of at most a week each.
- Among a revision's own runs, a position has one commit and a commit has one position. A run is
  refused for the first of these that applies: a 400, or a 409 of `id_taken`, `position_taken`,
  `commit_moved` or `base_conflict`.
- A `base` of null is the same as none. A run is shown with a `base` only if it gave one itself, and
  a repeat has to give or leave out the base just as the first post did.
- A run names its commit, gives its base and counts toward its branch's highest revision in every
  environment, even if it's set aside.
- Each shard is a run of its own, and is set aside or not by itself.
- Runs may arrive in any order. Only wasted time depends on it, since a retry is what comes later.
- While dozens of the largest runs wait for their turn, a post or a reply of over 64 KiB may get 503.

### Reading
- Each answer uses what's known now, so a later retry or quarantine can change a run's causes and
  conclusion.
- Each page finds the branch's highest revision again, and `/history` its environments. So pass
  `revision=` to page through one revision while the branch is rewritten.
- A page that's filtered by label keeps to one revision, but a run that arrives while it's being
  filled counts for the tests that are still to be judged.
- `/tests` lists only the tests that the revision's own runs have named in that environment. A test
  that no run has named is `unknown`, and not a 404.
- A label doesn't expire. A test that's skipped or deleted keeps it, with its `last_tested_position`.
- A flaky test's stray failures, too few to make it broken, aren't listed as a breakage.
- Runs that arrive in the same millisecond are listed by id.

### Waste and quarantine
- Waste is added up over all branches and environments, by the UTC day that a run arrived, and
  `days` includes today. A day's total holds about 2 million years, and a run that would pass that
  gets 500.
- A skip is never a retry. Runs that were set aside have a total of their own, in which only an
  attempt that follows a failure in the same run is a retry.
- A quarantine covers a test's name everywhere, and lasts until it's released. Any name can be
  quarantined, with a reason of 1 to 2,000 bytes. Doing it again replaces the reason and the
  maintainer, and keeps the date.
