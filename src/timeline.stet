// What a test's results say about it. A timeline is the commits of a branch on which the test
// passed or failed, in one environment, newest first. Skips and runs that were set aside aren't in
// it, so they can't change any answer here.
import ./report { Position }
import ./tally { Tally }

pub data Tested { position: Position, commit: Text, tally: Tally }
  where tally.passes > 0 or tally.failures > 0

pub fn Tested.has_passed(self) -> Bool { @tally.passes > 0 }

// A flake is forgotten after this many tested commits, so that a mended test becomes healthy.
pub const flake_memory = 20

// A flaky test fails now and then anyway, so it takes this many failures in a row to be broken.
const failures_to_break_flaky = 3

pub type Label = healthy | flaky | broken | unknown

pub fn label(timeline: [Tested]) -> Label {
  spec passes_now = timeline.size > 0 and timeline[0].tally.passes > 0
  spec fails_now = timeline.size > 0 and timeline[0].tally.passes == 0
  spec has_flaked = any i in 0..min(timeline.size, 20) {
    timeline[i].tally.passes > 0 and timeline[i].tally.failures > 0
  }

  claim (result is :healthy) == (passes_now and not has_flaked)
  claim (result is :flaky) == (passes_now and has_flaked)
  claim (result is :broken)
    == (fails_now and (not has_flaked or failures_since_pass(timeline) >= 3))

  // Nobody's test is called flaky unless one commit has both passed and failed it.
  claim if result is :flaky {
    any tested in timeline { tested.tally.passes > 0 and tested.tally.failures > 0 }
  }

  // No amount of flakiness hides a test that keeps failing.
  claim if timeline.size >= 3 and every i in 0..3 { timeline[i].tally.passes == 0 } {
    result is :broken
  }

  newest = timeline.first() else return :unknown
  is_unreliable =
    timeline.first_items(flake_memory).any(tested => tested.tally.verdict() is :flaked)
  if newest.has_passed() {
    return if is_unreliable { :flaky } else { :healthy }
  }

  if is_unreliable and failures_since_pass(timeline) < failures_to_break_flaky { return :unknown }
  :broken
}

// Returns how many of the newest commits have only failed.
fn failing_streak(timeline: [Tested]) -> Size {
  claim result <= timeline.size
  claim every i in 0..result { timeline[i].tally.passes == 0 }
  claim if result < timeline.size { timeline[result].tally.passes > 0 }

  timeline.find_where(tested => tested.has_passed()) else timeline.size
}

fn failures_since_pass(timeline: [Tested]) -> Int {
  claim result == timeline[..failing_streak(timeline)].sum(tested => tested.tally.failures)
  claim result >= failing_streak(timeline)

  timeline[..failing_streak(timeline)].sum(tested => tested.tally.failures)
}
