# Notes

## Open questions
None.

## Rules that must always hold
1. My test is only called flaky once it has both passed and failed on one commit, in one environment.
2. Skipping a test never counts as passing it.
3. A breakage's span never clears the commit that did it: it has every commit after the last pass,
   through the first where the test is broken. None of them is told `earlier_commit` or
   `broken_on_base`.
4. A run in which nearly everything failed never counts for or against a test.
5. A run that was accepted is never lost or changed, even when its branch is rewritten, and posting
   it again doesn't count it twice.
6. Only a maintainer can quarantine a test or release it, and that never changes its label.
7. A run is never called clear if it was set aside, or if a test failed in it that isn't in quarantine
   and has never passed on that commit, in that environment.
8. A run is judged only on its revision's own and inherited commits. Results on any other commit
   never change its causes.
9. In a history over all environments, a commit's counts are the sums of what those environments' own
   histories give it.
10. An environment's label and span are the same whether I name it or not.
11. If my runner follows README.md, no pull, merge or reuse of a branch's name gets its runs refused.
    A span still has the commit that broke the test, or the merge that brought it in.
12. Following `next` to the end gives each test that has the label once, in order, and no other.
13. A label filter answers each page within seconds, however many tests the suite has.

## Other rules
- A commit's attempts are added up over every branch and revision that built it, so a pass on one
  and a failure on another make a flake. A run names its commit, and gives its base, for its
  revision in every environment, even if it's set aside.
- `/tests` lists only the tests that the revision's own runs have named in that environment.
- A page that's filtered by label keeps to one revision, but a run that arrives while it's being
  filled counts for the tests that are still to be judged.
- `/history` finds its environments again for each page, so a run that arrives in between may add one.
- A commit has one position among a revision's own runs. A run that gives it another gets 409.
- A run is refused for the first of these that applies: a 400, `id_taken`, `position_taken`,
  `commit_moved` and `base_conflict`.
- A `base` of null is the same as none. A run is shown with a `base` only if it gave one itself, and
  a repeat has to give or leave out the base just as the first post did.
- A branch's highest revision counts runs in every environment, and those that were set aside. It's
  found again for each page, so pass `revision=` to page through one while the branch is rewritten.
- A revision's own commit at its fork counts as inherited, even if its base has another one there.
- Commits, branches, environments and test names are compared byte for byte, so runners have to
  spell a commit the same way each time. They may have 64, 255, 255 and 1,000 bytes.
- A run's id is 1 to 100 letters, digits, `.`, `_` or `-`, and doesn't begin with `.`.
- A run has at least one test and names each once, with 1 to 100 attempts of at most a week each.
- Each shard is a run of its own, and is set aside or not by itself.
- Runs may arrive in any order. Only wasted time depends on it, since a retry is what comes later.
- A run's causes and conclusion use what's known now, so a later retry or quarantine can change them.
- A label doesn't expire. A test that's skipped or deleted keeps it, with its `last_tested_position`.
- A test that no run has named is `unknown`, and not a 404.
- A span gives positions, and the commits of the last pass and the first failure. `/history` has the
  commits in it that are known.
- A flaky test's stray failures, too few to make it broken, aren't listed as a breakage.
- Waste is added up over all branches and environments, by the UTC day that a run arrived, and
  `days` includes today. Retries in a run that was set aside have a total of their own.
- A skip is never a retry. In a run that was set aside, only an attempt that follows a failure in
  that same run is a retry, and its failures don't make a retry of any later run.
- A quarantine covers a test's name everywhere, and lasts until it's released. Any name can be
  quarantined. Doing it again replaces the reason and the maintainer, and keeps the date.
- Runs that arrive in the same millisecond are listed by id.
- A day's total of wasted time holds about 2 million years. A run that would pass that gets 500.
- While dozens of the largest runs wait for their turn, a post or a reply of over 64 KiB may get 503.
- Runs are kept forever.
