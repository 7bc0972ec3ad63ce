// Finding the commits that are displaced, which means that revisions have them at different
// positions. A read can't tell from its position whether such a commit has been tested.
import server/rules
import server/store
import ./integrity
import ./keys { CommitKey, commit_key_in, place_of, position_in }
import ./state { database, State }

// Adds the place of the commit that's at this key of `commits`.
pub fn add(edit state: State, commit: Text, key: CommitKey) {
  claim state.places.row(place_of(commit, key)) is not none
  claim integrity.keeps_places(old state, state)

  state.places.put(place_of(commit, key), ())
  places = state.places.all().under(commit).keys()
  for done, place in places {
    invariant every marked: CommitKey {
      if (old state).displaced.row(marked) is not none { state.displaced.row(marked) is not none }
    }

    invariant every it in places[..done] {
      if position_in(commit_key_in(it)) != position_in(key) {
        state.displaced.row(commit_key_in(it)) is not none and state.displaced.row(key) is not none
      }
    }

    (_, branch, revision, position) = place
    if position == position_in(key) { continue }
    state.displaced.put((branch, revision, position), ())
    state.displaced.put(key, ())
  }
}

// Adds the places of commits that were saved before there was a table for them. If it's stopped
// partway, the next start does it again.
pub fn add_missing() {
  parts = store.read_state(database.state(), state => {
    if state.places.size() == state.commits.size() { [] } else { state.commits.split(:all) }
  })

  for part in parts {
    database.change(rules.no_caller(), (state, _) => add_all(edit state, part))
  }
}

fn add_all(edit state: State, part: store.Range<CommitKey>) {
  claim integrity.keeps_places(old state, state)

  for key in state.commits.keys_in(part) {
    commit = state.commits.get(key) else panic("a key has its row")
    add(edit state, commit, key)
  }
}
