# Notes

## Open questions
- **What if a branch is rewritten?** A position keeps the first commit that was posted for it, and a
  run that disagrees is refused. After a force push, runners have to post under a new branch name.
- **What if a commit really does break nearly every test?** Its results look like a machine's
  failure, so its runs are set aside. They're never called clear, but nor is the commit blamed.
- **What's a flaky test that has only failed on its newest commit?** Calling it flaky could hide a
  breakage, and calling it broken could blame the wrong change. It's unknown until it has failed
  three times since it last passed, and then it's broken.
- **The spec gives no numbers.** "Nearly everything" is 90% of at least 10 tests that ran, and a
  flake is remembered for 20 tested commits. Should a project be able to set these?

## Rules that must always hold
1. My test is only called flaky once it has both passed and failed on one commit, in one environment.
2. Skipping a test never counts as passing it.
3. A breakage's span has every untested commit between the last pass and the first failure, so it
   never clears the commit that did it.
4. A run in which nearly everything failed never counts for or against a test.
5. A run that was accepted is never lost or changed, and posting it again doesn't count it twice.
6. Only a maintainer can quarantine a test or release it, and that never changes its label.
