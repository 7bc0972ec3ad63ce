// Answers "did my change do it?" for a test that failed in a run.
import ./report { Position }
import ./timeline { Tested }

pub type Cause =
  | machine         // The run was set aside, and no other shows that the failure is real.
  | flake           // The test has also passed on this commit.
  | this_commit     // It passed on the commit just before this one.
  | commit_in_span  // It's first broken here, but earlier commits were untested or unclear.
  | earlier_commit  // It was already broken, but not by the fork.
  | broken_on_base  // It was already broken, at or before the fork.
  | unclear         // It has been flaky, and hasn't yet failed often enough to tell.

// The timeline ends at the run's commit, and the fork is that of the run's revision.
pub fn cause(recent: [Tested], fork: Position?) -> Cause {
  require recent.size > 0 and recent[0].tally.failures > 0
  proved require timeline.is_newest_first(recent)
  spec is_broken = timeline.is_broken(recent)
  spec was_broken = timeline.is_broken(recent[1..])
  spec parent_passed =
    recent.size > 1 and recent[1].position == recent[0].position - 1 and recent[1].tally.passes > 0

  claim result is not :machine
  claim (result is :flake) == (recent[0].tally.passes > 0)
  claim (result is :unclear) == (recent[0].tally.passes == 0 and not is_broken)
  claim (result is :this_commit) == (is_broken and parent_passed)
  claim (result is :earlier_commit | :broken_on_base) == (is_broken and was_broken)
  claim (result is :commit_in_span) == (is_broken and not parent_passed and not was_broken)

  // The base is blamed just when the span has no commit after the fork.
  claim if result is :earlier_commit | :broken_on_base {
    timeline.breakage(recent) is some(span)
      and (result is :broken_on_base) == (fork is some(last) and span.to_position <= last)
  }

  // A commit takes the blame alone only if its parent passed, and it never did.
  claim if result is :this_commit { parent_passed and recent[0].tally.passes == 0 }

  // Nobody is told to retry a test that has never flaked, or that has failed three times here.
  claim if result is :unclear {
    recent[0].tally.failures < 3
      and any tested in recent { tested.tally.passes > 0 and tested.tally.failures > 0 }
  }

  if recent[0].has_passed() { return :flake }
  span = timeline.breakage(recent) else return :unclear
  if span.to_position < recent[0].position {
    is_inherited = fork is some(last) and span.to_position <= last
    return if is_inherited { :broken_on_base } else { :earlier_commit }
  }

  is_alone = span.last_pass is not none and span.from_position == span.to_position
  if is_alone { :this_commit } else { :commit_in_span }
}

// No commit in a span is cleared, however long after that commit the span is read.
pub proof fn span_clears_none_of_its_commits(later: [Tested], index: Int, fork: Position?) {
  require timeline.is_newest_first(later)
  require 0 <= index < later.size and later[index].tally.failures > 0
  claim if timeline.breakage(later) is some(span)
      and span.from_position <= later[index].position <= span.to_position {
    not (cause(later[index..], fork) is :earlier_commit | :broken_on_base)
  }
}
