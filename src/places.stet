// Finding the commits that are displaced, which means that revisions have them at different
// positions. A read can't tell from its position whether such a commit has been tested.
import server/rules
import server/store
import ./integrity
import ./report { Line }
import ./state { database, State }

pub fn add(edit state: State, commit: Text, line: Line, position: Int) {
  claim state.places.row((commit, line.branch, line.revision, position)) is not none
  claim integrity.keeps_places(old state, state)

  state.places.put((commit, line.branch, line.revision, position), ())
  others = state.places.all().under(commit).keys()
  for done, other in others {
    invariant every place: (Text, Int, Int) {
      if (old state).displaced.row(place) is not none { state.displaced.row(place) is not none }
    }

    invariant every it in others[..done] {
      if it.3 != position {
        state.displaced.row((it.1, it.2, it.3)) is not none
          and state.displaced.row(line.place(position)) is not none
      }
    }

    if other.3 == position { continue }
    state.displaced.put((other.1, other.2, other.3), ())
    state.displaced.put(line.place(position), ())
  }
}

// Adds the places of commits that were saved before there was a table for them. If it's stopped
// partway, the next start does it again.
pub fn add_missing() {
  parts = store.read_state(database.state(), state => {
    if state.places.size() == state.commits.size() { [] } else { state.commits.split(:all) }
  })

  for part in parts {
    database.change(rules.no_caller(), (state, _) => add_all(edit state, part))
  }
}

fn add_all(edit state: State, part: store.Range<(Text, Int, Int)>) {
  claim integrity.keeps_places(old state, state)

  for (branch, revision, position) in state.commits.keys_in(part) {
    commit = state.commits.get((branch, revision, position)) else panic("a key has its row")
    add(edit state, commit, Line { branch, revision }, position)
  }
}
