// Finds and releases our pianists for applications. accompanists.stet weighs one against another.
import error
import ./accompanists { Workload }
import ./music
import ./planner { Audition }
import ./promises { fits_timetable, has_agreed, has_leftover, plays_for }
import ./state { Key, State }
import ./timetable

// Returns those who could take on this application's staff pieces, best first.
pub fn pianists_for(state: State, key: Key) -> List<Text> {
  claim every id in result { has_agreed(state, key, id) }

  ids = state.pianists.all().keys().filter(id => id != key.applicant)
  pieces = music.keys_of(state.staff_pieces_of(key))
  accompanists.willing_pianists(ids.map(id => workload_of(state, id)), pieces)
}

fn workload_of(state: State, id: Str) -> Workload {
  claim result.pianist == id
    and state.pianists.row(id) is some(saved)
    and identical(result.knows, saved.knows.keys)
    and result.max_new_pieces == saved.max_new_pieces
  claim every piece: Text {
    every key: Key {
      if plays_for(state, key, id, piece) { result.assigned.has(piece) }
    }
  }

  claim every piece: Text {
    if has_leftover(state, id, piece) { result.assigned.has(piece) }
  }

  // Nothing counts that they weren't asked to play.
  claim every piece: Text {
    if result.assigned.has(piece) { promises.was_asked(state, id, piece) }
  }

  pianist = state.pianists.get(id) else panic("this is a pianist's id")
  var assigned = pianist.leftover_keys()
  keys = state.accompanied_by(id)
  for done, key in keys {
    invariant every piece: Text {
      every i in 0..done {
        if plays_for(state, keys[i], id, piece) { assigned.has(piece) }
      }
    }

    music.add_keys(edit assigned, state.staff_pieces_of(key))
  }

  Workload {
    pianist: id,
    knows: pianist.knows.keys,
    assigned,
    max_new_pieces: pianist.max_new_pieces,
  }
}

// Releases this application's pianist if it has no staff piece left. Otherwise finds it one, unless
// it has one who can take its staff pieces, and fails if there's none.
pub fn keep_accompanied(edit state: State, key: Key) {
  claim if succeeds and state.applications.row(key)?.audition?.pianist is some(id) {
    promises.is_within_limit(state, id)
  }

  claim if succeeds and state.applications.row(key)?.audition is some(booked) {
    promises.is_staffed(state, key, booked)
  }

  claim every other: Key {
    differs_only_in_pianist(
      (old state).applications.row(other)?.audition,
      state.applications.row(other)?.audition,
    )
  }

  claim every now: Moment {
    if fits_timetable(old state, now) { fits_timetable(state, now) }
  }

  audition = state.audition_of(key) else return
  if not state.application_of(key).needs_pianist() {
    return state.set_audition(key, Audition { ..audition, pianist: none })
  }

  willing = pianists_for(state, key)
  if audition.pianist is some(id) and willing.has(id) { return }

  free = timetable.free_among(state, key, willing, audition.stage.time)
  pianist = free.first_where(id => not audition.panel.has(id)) else fail error.conflict(
    "No pianist can take these pieces at the booked time.",
    code: "no_pianist",
  )
  state.set_audition(key, Audition { ..audition, pianist })
}

spec fn differs_only_in_pianist(earlier: Audition?, later: Audition?) -> Bool {
  later?.warmup == earlier?.warmup
    and later?.stage == earlier?.stage
    and later?.panel == earlier?.panel
}
