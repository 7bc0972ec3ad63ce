// What one test's attempts on one commit, in one environment, add up to.
import server/store
import ./report { Attempt }

pub type Tally {
  pub readonly passes: Size = 0,
  pub readonly failures: Size = 0,
  pub readonly skips: Size = 0,
  pub readonly set_aside: Size = 0,  // attempts of any outcome, in runs that were set aside
  pub readonly has_just_failed: Bool = false,  // whether the latest pass or failure was a failure
}

pub Tally is store.Row

pub fn Tally.new() -> Tally {
  claim result.passes == 0 and result.failures == 0 and result.skips == 0 and result.set_aside == 0
  claim not result.has_just_failed

  Tally {}
}

pub fn Tally.add(edit self, attempts: [Attempt], is_set_aside: Bool) {
  // Only a pass counts as a pass, and only a failure as a failure.
  claim if not is_set_aside {
    @passes == old @passes + attempts.count(attempt => attempt.outcome is :passed)
      and @failures == old @failures + attempts.count(attempt => attempt.outcome is :failed)
  }

  // A machine's failure never counts for or against a test.
  claim if is_set_aside { @passes == old @passes and @failures == old @failures }

  claim @has_added(old self, attempts, is_set_aside)

  if is_set_aside {
    @set_aside += attempts.size
    return
  }

  for attempt in attempts {
    match attempt.outcome {
      :passed => @passes += 1
      :failed => @failures += 1
      :skipped => @skips += 1
    }

    if attempt.outcome != :skipped { @has_just_failed = attempt.outcome is :failed }
  }
}

// Whether this is the tally `before`, with just these attempts counted, once each.
pub spec fn Tally.has_added(self, before: Tally, attempts: [Attempt], is_set_aside: Bool) -> Bool {
  if is_set_aside {
    self == Tally { ..before, set_aside: @set_aside }
      and @set_aside == before.set_aside + attempts.size
  } else {
    @passes == before.passes + attempts.count(attempt => attempt.outcome is :passed)
      and @failures == before.failures + attempts.count(attempt => attempt.outcome is :failed)
      and @skips == before.skips + attempts.count(attempt => attempt.outcome is :skipped)
      and @set_aside == before.set_aside
      and @has_just_failed == ends_in_failure(before, attempts)
  }
}

// Whether the latest pass or failure is a failure, once these attempts have followed those
// `before`.
pub spec fn ends_in_failure(before: Tally, attempts: [Attempt]) -> Bool {
  last = attempts.last() else return before.has_just_failed
  match last.outcome {
    :passed => false
    :failed => true
    :skipped => ends_in_failure(before, attempts[..attempts.size - 1])
  }
}

pub type Verdict = untested | passed | failed | flaked

pub fn Tally.verdict(self) -> Verdict {
  claim (result is :flaked) == (@passes > 0 and @failures > 0)
  claim (result is :passed | :flaked) == (@passes > 0)
  claim (result is :failed | :flaked) == (@failures > 0)

  match (@passes > 0, @failures > 0) {
    (false, false) => :untested
    (true, false) => :passed
    (false, true) => :failed
    (true, true) => :flaked
  }
}

// Returns one verdict for a commit's tallies in several environments, which is the worst of theirs.
// Adding them up first would make a flake of a test that passes in one and fails in another.
pub fn worst_verdict(tallies: [Tally]) -> Verdict {
  // A flake takes a pass and a failure in one environment.
  claim if result is :flaked {
    any tally in tallies { tally.passes > 0 and tally.failures > 0 }
  }

  // No environment's passes hide another that has only failed.
  claim (result is :failed) == any tally in tallies { tally.passes == 0 and tally.failures > 0 }

  claim (result is :failed | :flaked) == any tally in tallies { tally.failures > 0 }
  claim (result is :untested)
    == every tally in tallies { tally.passes == 0 and tally.failures == 0 }

  if tallies.any(tally => tally.verdict() is :failed) { return :failed }
  if tallies.any(tally => tally.verdict() is :flaked) { return :flaked }
  if tallies.any(tally => tally.verdict() is :passed) { return :passed }
  :untested
}
