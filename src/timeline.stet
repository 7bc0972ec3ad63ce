// What a test's results say about it. A timeline is the commits of a branch on which the test
// passed or failed, in one environment, newest first. Skips and runs that were set aside aren't in
// it, so they can't change any answer here.
import json { Json }
import ./report { Position }
import ./tally { Tally }

pub data Tested { position: Position, commit: Text, tally: Tally }
  where tally.passes > 0 or tally.failures > 0

pub fn Tested.has_passed(self) -> Bool { @tally.passes > 0 }

// A flake is forgotten after this many tested commits, so that a mended test becomes healthy.
pub const flake_memory = 20

// A flaky test fails now and then anyway, so it takes this many failures in a row to be broken.
const failures_to_break_flaky = 3

// Whether a timeline goes back far enough that older commits can't matter. A span depends on the
// test's label at each commit since its last pass, so the 20 commits are counted from there.
pub spec fn is_long_enough(timeline: [Tested]) -> Bool {
  any i in 0..timeline.size { timeline[i].tally.passes > 0 and i + 20 <= timeline.size }
}

pub type Label = healthy | flaky | broken | unknown

spec fn has_flaked(timeline: [Tested]) -> Bool {
  any i in 0..min(timeline.size, 20) {
    timeline[i].tally.passes > 0 and timeline[i].tally.failures > 0
  }
}

pub spec fn is_broken(timeline: [Tested]) -> Bool {
  failures = timeline[..failing_streak(timeline)].sum(tested => tested.tally.failures)
  timeline.size > 0
    and timeline[0].tally.passes == 0
    and (not has_flaked(timeline) or failures >= 3)
}

pub fn label(timeline: [Tested]) -> Label {
  spec passes_now = timeline.size > 0 and timeline[0].tally.passes > 0
  claim (result is :healthy) == (passes_now and not has_flaked(timeline))
  claim (result is :flaky) == (passes_now and has_flaked(timeline))
  claim (result is :broken) == is_broken(timeline)

  // Nobody's test is called flaky unless one commit has both passed and failed it.
  claim if result is :flaky {
    any tested in timeline { tested.tally.passes > 0 and tested.tally.failures > 0 }
  }

  // No amount of flakiness hides a test that keeps failing.
  claim if timeline.size >= 3 and every i in 0..3 { timeline[i].tally.passes == 0 } {
    result is :broken
  }

  newest = timeline.first() else return :unknown
  is_unreliable =
    timeline.first_items(flake_memory).any(tested => tested.tally.verdict() is :flaked)
  if newest.has_passed() {
    return if is_unreliable { :flaky } else { :healthy }
  }

  if is_unreliable and failures_since_pass(timeline) < failures_to_break_flaky { return :unknown }
  :broken
}

// Returns how many of the newest commits have only failed.
fn failing_streak(timeline: [Tested]) -> Size {
  claim result <= timeline.size
  claim every i in 0..result { timeline[i].tally.passes == 0 }
  claim if result < timeline.size { timeline[result].tally.passes > 0 }

  timeline.find_where(tested => tested.has_passed()) else timeline.size
}

fn failures_since_pass(timeline: [Tested]) -> Int {
  claim result == timeline[..failing_streak(timeline)].sum(tested => tested.tally.failures)
  claim result >= failing_streak(timeline)

  timeline[..failing_streak(timeline)].sum(tested => tested.tally.failures)
}

pub data Commit { position: Int, commit: Text }

fn Tested.to_commit(self) -> Commit { Commit { position: @position, commit: @commit } }

// The commits that may have broken a test, from one position to another, including both. If the
// test has never passed on the branch, the span goes back to its start.
pub data Span { from_position: Int, to_position: Int, last_pass: Commit?, first_failure: Commit }
pub Span is Json { writes_null = true }

// Returns the span of the breakage that the timeline ends in, or none if the test isn't broken.
pub fn breakage(timeline: [Tested]) -> Span? {
  spec streak = failing_streak(timeline)
  claim (result is not none) == (label(timeline) is :broken)

  // It starts just after the last pass, and names the first failure since then.
  claim if result is some(span) {
    span.first_failure.position == timeline[streak - 1].position
      and span.first_failure.commit == timeline[streak - 1].commit
      and if span.last_pass is some(pass) {
        streak < timeline.size
          and pass.position == timeline[streak].position
          and pass.commit == timeline[streak].commit
          and span.from_position == pass.position + 1
      } else {
        streak == timeline.size and span.from_position == 0
      }
  }

  // It ends at the first commit since that pass where the test is broken.
  claim if result is some(span) {
    any end in 0..streak {
      timeline[end].position == span.to_position and breaks_at(timeline, end)
    }
  }

  // It ends before the newest commit only if the test was already broken on the one before.
  claim if result is some(span) and is_newest_first(timeline) {
    (span.to_position < timeline[0].position) == is_broken(timeline[1..])
  }

  // It never clears a commit that could have done it, whether or not that commit was tested.
  claim every culprit: Position {
    if result is some(span) and is_newest_first(timeline) and explains(culprit, timeline) {
      span.from_position <= culprit <= span.to_position
    }
  }

  if label(timeline) != :broken { return none }
  failing = failing_streak(timeline)
  last_pass = timeline.get(failing).map(tested => tested.to_commit())
  Span {
    from_position: if last_pass is some(pass) { pass.position + 1 } else { 0 },
    to_position: timeline[first_broken(timeline)].position,
    last_pass,
    first_failure: timeline[failing - 1].to_commit(),
  }
}

// Whether the test is broken at this index, and at no older one since its last pass.
spec fn breaks_at(timeline: [Tested], index: Int) -> Bool {
  0 <= index < failing_streak(timeline)
    and is_broken(timeline[index..])
    and every i in index + 1..failing_streak(timeline) { not is_broken(timeline[i..]) }
}

// Returns the index of the first commit since its last pass where a broken test was broken.
fn first_broken(timeline: [Tested]) -> Size {
  proved require is_broken(timeline)
  claim breaks_at(timeline, result)

  var index = failing_streak(timeline) - 1
  while label(timeline[index..]) != :broken { index -= 1 }
  index
}

pub spec fn is_newest_first(timeline: [Tested]) -> Bool {
  every i in 0..timeline.size {
    every j in 0..i { timeline[i].position < timeline[j].position }
  }
}

// Whether the test could have been broken at this position: it hasn't passed there or since, and
// the tested commit before that, if there is one, passed.
spec fn explains(culprit: Int, timeline: [Tested]) -> Bool {
  every i in 0..timeline.size {
    if timeline[i].position >= culprit {
      timeline[i].tally.passes == 0
    } else {
      i > 0 and (timeline[i - 1].position < culprit or timeline[i].tally.passes > 0)
    }
  }
}

// Once a test is broken, its later failures leave it so, with the same span.
pub proof fn later_failures_change_nothing(timeline: [Tested]) {
  require timeline.size > 0 and timeline[0].tally.passes == 0
  claim if breakage(timeline[1..]) is some(span) { breakage(timeline) == span }
}

// A read can stop once it has a timeline that's long enough, and get the same answers.
pub proof fn older_commits_change_nothing(recent: [Tested], whole: [Tested]) {
  require recent.is_prefix_of(whole) and is_long_enough(recent)
  claim label(recent) == label(whole)
  claim breakage(recent) == breakage(whole)
}

pub data Breakage { span: Span, passed_again: Commit? }
pub Breakage is Json { writes_null = true }

// Whether this is a breakage whose newest failure is at `index`. It's the one that the test would
// have had then, and it ends at the next tested commit, where the test passed.
spec fn ends_at(item: Breakage, timeline: [Tested], index: Int) -> Bool {
  0 <= index < timeline.size
    and breakage(timeline[index..]) == item.span
    and if item.passed_again is some(pass) {
      index > 0
        and timeline[index - 1].tally.passes > 0
        and pass.position == timeline[index - 1].position
        and pass.commit == timeline[index - 1].commit
    } else {
      index == 0
    }
}

// Whether these are the breakages that end in the newest `count` commits, and no others.
spec fn lists_breakages(found: [Breakage], timeline: [Tested], count: Int) -> Bool {
  (every item in found {
    any index in 0..count { ends_at(item, timeline, index) }
  })
    and every index in 0..min(count, timeline.size) {
      is_last_of_streak = index == 0 or timeline[index - 1].tally.passes > 0
      if is_last_of_streak and breakage(timeline[index..]) is not none {
        any item in found { ends_at(item, timeline, index) }
      }
    }
}

// Returns each breakage that the test has had, newest first.
pub fn breakages(timeline: [Tested]) -> List<Breakage> {
  claim lists_breakages(result, timeline, timeline.size)

  var found = List<Breakage>()
  for index in 0..timeline.size {
    following = timeline.get(index - 1)

    // A streak of failures is one breakage, and is judged as it stood at its end.
    if following is some(tested) and not tested.has_passed() { continue }
    span = breakage(timeline[index..]) else continue
    found.push(Breakage { span, passed_again: following.map(tested => tested.to_commit()) })
  }

  found
}
