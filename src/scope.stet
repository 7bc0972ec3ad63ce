// The revision that a request reads, with the lineage that its environments and tests all share.
import server/store
import ./report { Line, Revision }
import ./state { State, Stretch, Track }

pub type Scope {
  pub readonly state: read State,
  pub readonly line: Line,
  pub readonly lineage: List<Stretch>,
}
  claim @state.is_lineage(@line, @lineage)

pub fn Scope.new(state: State, branch: Text, revision: Revision?) -> Scope {
  line = state.line(branch, revision)
  Scope { state, line, lineage: state.lineage(line) }
}

pub fn Scope.track(self, environment: Text, test: Text) -> Track {
  Track { line: @line, environment, test }
}

// The tests that the revision's own runs have named in this environment, in order.
pub fn Scope.tracks(
  self,
  environment: Text,
) -> store.Iter<(Text, Int, Text, Text), (), store.OnDisk> {
  @state.tracks.all().under((@line.branch, @line.revision, environment))
}
