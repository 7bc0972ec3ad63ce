// What has become of one test, in one environment: its label, and its span if it's broken.
import json { Json }
import ./evidence
import ./report { Position }
import ./scope { Scope }
import ./state { Reading, Track }
import ./timeline { Label, Span, Tested }

pub data Status {
  test: Text,
  label: Label,
  last_tested_position: Int?,
  breakage: Span?,
  is_quarantined: Bool,
}

pub Status is Json { writes_null = true }

// The cost is that of the `Reading` behind the status.
pub data Judgment { status: Status, cost: Int }

pub fn judge(scope: Scope, environment: Text, test: Text, at: Position) -> Judgment {
  spec state = scope.state
  spec track = Track { line: scope.line, environment, test }
  spec is_valid = evidence.is_valid(state)

  // These depend on the test's whole timeline and nothing else, so a quarantine can't change them.
  claim every whole: List<Tested> {
    if is_valid
        and state.is_whole_timeline(track, at, whole)
        and timeline.label(whole) returns label
        and timeline.breakage(whole) returns span {
      result.status.label == label and result.status.breakage == span
    }
  }

  // Nobody's test is called flaky unless saved runs have passed and failed it on one commit.
  claim if is_valid and result.status.label is :flaky { evidence.has_flaked(state, track) }

  // A test only looks well if it really passed on the newest commit that tested it.
  claim if is_valid and result.status.label is :healthy | :flaky {
    result.status.last_tested_position is some(last)
      and Position.of(last) is some(newest)
      and newest <= at
      and evidence.has_passed_at(state, track, newest)
      and every position: Position {
        if newest < position <= at { not evidence.was_tested(state, track, position) }
      }
  }

  // A test that has been tested, and has never flaked, always gets an answer.
  claim if is_valid and result.status.label is :unknown and not evidence.has_flaked(state, track) {
    every position: Position {
      if position <= at { not evidence.was_tested(state, track, position) }
    }
  }

  claim (result.status.label is :broken) == (result.status.breakage is not none)
  claim if is_valid and result.status.breakage is some(span) {
    evidence.is_true_span(state, track, at, span)
  }

  Reading { timeline: recent, cost } = scope.read_recent(environment, test, at)
  status = Status {
    test,
    label: timeline.label(recent),
    last_tested_position: recent.first()?.position,
    breakage: timeline.breakage(recent),
    is_quarantined: scope.state.quarantine.has(test),
  }

  Judgment { status, cost }
}
