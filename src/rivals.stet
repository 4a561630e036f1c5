// The other applicants for an instrument, whose panels a new one has to share judges with.
import ./panels { Panel }
import ./promises { is_rival }
import ./state { Key, State }

// Returns the panels of the instrument's other applicants, apart from those that are `ignored`.
pub fn panels_of(state: State, key: Key, ignored: Set<Key>) -> Set<Panel> {
  claim every other: Key {
    if is_rival(key, other)
        and not ignored.has(other)
        and state.applications.row(other)?.audition is some(audition) {
      result.has(audition.panel)
    }
  }

  var found = Set<Panel>()
  rivals = state.applications.all_with_key(it => it.instrument, key.instrument).keys()
  for done, rival in rivals {
    invariant every i in 0..done {
      if rivals[i] != key
          and not ignored.has(rivals[i])
          and state.applications.row(rivals[i])?.audition is some(audition) {
        found.has(audition.panel)
      }
    }

    if rival == key or ignored.has(rival) { continue }
    if state.audition_of(rival) is some(audition) { _ = found.add(audition.panel) }
  }

  found
}
