// The time that retries have cost.
import ./report { Attempt }
import ./tally { Tally }

pub data Waste {
  retries: Size = 0,
  retry_ms: Size = 0,
  flakes: Size = 0,  // how often a commit both passed and failed, in some environment
}

pub fn Waste.add(edit self, more: Waste) {
  @retries += more.retries
  @retry_ms += more.retry_ms
  @flakes += more.flakes
}

// A retry is an attempt that follows a failure, in the same run or in an earlier run of the commit.
// `before` has those earlier runs. A skip isn't a retry, and doesn't come between the two.
pub spec fn retries_among(before: Tally, attempts: [Attempt]) -> [Attempt] {
  last = attempts.last() else return []
  earlier = attempts[..attempts.size - 1]
  is_retry = last.outcome != :skipped and tally.ends_in_failure(before, earlier)
  retries_among(before, earlier) + if is_retry { [last] } else { [] }
}

pub fn of_retries(before: Tally, attempts: [Attempt]) -> Waste {
  spec retries = retries_among(before, attempts)
  claim result.retries == retries.size and result.flakes == 0
  claim result.retry_ms == retries.sum(retry => retry.duration_ms)

  // A test that hasn't failed is never charged, and nor is its first attempt on a commit.
  claim if not before.has_just_failed {
    result.retries <= attempts.count(attempt => attempt.outcome is :failed)
  }

  claim if not before.has_just_failed and attempts.size > 0 {
    result.retry_ms <= attempts[1..].sum(attempt => attempt.duration_ms)
  }

  var waste = Waste {}, follows_failure = before.has_just_failed
  for done, attempt in attempts {
    invariant follows_failure == tally.ends_in_failure(before, attempts[..done])
    invariant waste.retry_ms == retries_among(before, attempts[..done]).sum(it => it.duration_ms)
    invariant if not before.has_just_failed {
      waste.retries + (if follows_failure { 1 } else { 0 })
        <= attempts[..done].count(it => it.outcome is :failed)
    }

    invariant if not before.has_just_failed and done > 0 {
      waste.retry_ms <= attempts[1..done].sum(it => it.duration_ms)
    }

    if attempt.outcome is :skipped { continue }
    if follows_failure {
      waste.add(Waste { retries: 1, retry_ms: attempt.duration_ms })
    }

    follows_failure = attempt.outcome is :failed
  }

  waste
}

// Waste is added up by the UTC day on which its run arrived, counted from 1970.
pub fn day_of(moment: Moment) -> Int {
  claim result * 86_400 <= moment.seconds() < (result + 1) * 86_400

  moment.seconds().floor_div(86_400)
}
