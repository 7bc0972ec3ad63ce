// The time that retries have cost.
import ./report { Attempt }
import ./tally { Tally }

pub data Waste {
  retries: Size = 0,
  retry_ms: Size = 0,
  flakes: Size = 0,  // how often a commit both passed and failed, in some environment
}

pub fn Waste.add(edit self, more: Waste) {
  @retries += more.retries
  @retry_ms += more.retry_ms
  @flakes += more.flakes
}

// A retry is an attempt that follows a failure, in the same run or in an earlier run of the commit.
// `before` has those earlier runs.
pub fn of_retries(before: Tally, attempts: [Attempt]) -> Waste {
  var waste = Waste {}, follows_failure = before.has_just_failed
  for attempt in attempts {
    if attempt.outcome is :skipped { continue }
    if follows_failure {
      waste.add(Waste { retries: 1, retry_ms: attempt.duration_ms })
    }

    follows_failure = attempt.outcome is :failed
  }

  waste
}

// Waste is added up by the UTC day on which its run arrived, counted from 1970.
pub fn day_of(moment: Moment) -> Int { moment.seconds().floor_div(86_400) }
