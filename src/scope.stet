// The revision that a request reads, with the lineage that its environments and tests all share.
import server/store
import ./evidence
import ./report { Line, Position, Revision }
import ./state { Reading, recent_is_enough, State, Stretch, Track }
import ./timeline { Tested }

pub type Scope {
  pub readonly state: read State,
  pub readonly line: Line,
  pub readonly lineage: List<Stretch>,
}
  claim @state.is_lineage(@line, @lineage)

pub fn Scope.new(state: State, branch: Text, revision: Revision?) -> Scope {
  Scope.of_line(state, state.line(branch, revision))
}

pub fn Scope.of_line(state: State, take line: Line) -> Scope {
  claim identical(result.state, state) and result.line == old line

  Scope { state, line, lineage: state.lineage(line) }
}

pub fn Scope.track(self, environment: Text, test: Text) -> Track {
  Track { line: @line, environment, test }
}

// The tests that the revision's own runs have named in this environment, in order.
pub fn Scope.tracks(
  self,
  environment: Text,
) -> store.Iter<(Text, Int, Text, Text), (), store.OnDisk> {
  @state.tracks.all().under((@line.branch, @line.revision, environment))
}

// Reads as much of a test's timeline, up to position `at`, as its label, span and cause depend on.
// The claims say how that follows from the saved runs, so that callers need no proofs of their own.
pub fn Scope.read_recent(self, environment: Text, test: Text, at: Position) -> Reading {
  spec state = @state
  spec track = Track { line: @line, environment, test }
  spec is_valid = evidence.is_valid(state)
  claim timeline.is_newest_first(result.timeline)

  // It has what the saved runs show, and leaves out only what's too old to matter.
  claim if is_valid {
    state.begins_with(track, at, result.timeline)
      and (state.ends_with(track, at, result.timeline) or timeline.is_long_enough(result.timeline))
      and evidence.is_faithful(state, track, result.timeline)
  }

  claim if is_valid and timeline.breakage(result.timeline) is some(span) {
    evidence.is_true_span(state, track, at, span)
  }

  // It gives the same label and span as the whole timeline.
  claim every whole: List<Tested> {
    if is_valid and state.is_whole_timeline(track, at, whole) {
      timeline.label(result.timeline) == timeline.label(whole)
        and timeline.breakage(result.timeline) == timeline.breakage(whole)
    }
  } by {
    recent_is_enough(state, track, at, result.timeline, whole)
  }

  reading = @state.read_recent(@track(environment, test), @lineage, at)
  proof {
    if is_valid {
      evidence.reads_miss_nothing(state, track)
      evidence.read_is_faithful(state, track, at, reading.timeline)
      evidence.span_is_true(state, track, at, reading.timeline)
    }
  }

  reading
}
