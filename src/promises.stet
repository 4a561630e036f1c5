// What the service promises, in terms of the stored rows. Only proofs use these, so they read every
// row and trust no index.
import ./music { Piece }
import ./panels { overlap }
import ./state { Key, State }
import ./teachers

pub spec fn are_kept(state: State) -> Bool {
  opaque
  nobody_judges_a_pupil(state) and all_panels_compare(state) and no_pianist_is_overworked(state)
}

pub proof fn are_kept_by_a_new_server() { claim are_kept(State {}) }

pub spec fn nobody_judges_a_pupil(state: State) -> Bool {
  opaque
  every key: Key {
    if state.applications.row(key)?.audition is some(audition) {
      is_impartial(state, key, audition.panel)
    }
  }
}

// The panel has neither the applicant nor anyone who's on record as their teacher.
pub spec fn is_impartial(state: State, key: Key, panel: [Text]) -> Bool {
  every judge in panel { may_hear(state, judge, key.applicant) }
}

pub spec fn may_hear(state: State, judge: Str, member: Str) -> Bool {
  state.applicants.row(member) is some(applicant)
    and not teachers.is_barred(judge, state.judges.row(judge), member, applicant)
}

pub spec fn all_panels_compare(state: State) -> Bool {
  opaque
  every key: Key {
    if state.applications.row(key)?.audition is some(audition) {
      is_comparable(state, key, audition.panel)
    }
  }
}

// The panel keeps the core, and shares enough judges with each other stored audition for the
// instrument.
pub spec fn is_comparable(state: State, key: Key, panel: [Text]) -> Bool {
  state.instruments.row(key.instrument) is some(instrument)
    and panel.size == instrument.bench.usual.size
    and overlap(instrument.bench.usual, panel) >= instrument.bench.min_core
    and every other: Key {
      if is_rival(key, other) and state.applications.row(other)?.audition is some(audition) {
        overlap(audition.panel, panel) >= instrument.bench.min_shared
      }
    }
}

pub spec fn is_rival(key: Key, other: Key) -> Bool {
  other.instrument == key.instrument and other.applicant != key.applicant
}

// However one lists the different pieces that a pianist is to play and doesn't know, it's no more
// than they agreed to learn.
pub spec fn no_pianist_is_overworked(state: State) -> Bool {
  opaque
  every id: Text { is_within_limit(state, id) }
}

pub spec fn is_within_limit(state: State, id: Str) -> Bool {
  every pieces: List<Text> {
    if are_all_new(state, id, pieces) {
      pieces.size <= (state.pianists.row(id)?.max_new_pieces else 0)
    }
  }
}

pub spec fn are_all_new(state: State, id: Str, pieces: [Text]) -> Bool {
  pieces.all_distinct(piece => piece) and every piece in pieces {
    (any key: Key { plays_for(state, key, id, piece) })
      and not (state.pianists.row(id) is some(pianist) and pianist.knows.keys.has(piece))
  }
}

// However one lists the different pieces that the pianist would play and doesn't know, for this
// repertoire and for every other stored audition of theirs, it's no more than they agreed to learn.
pub spec fn has_agreed(state: State, key: Key, repertoire: [Piece], id: Str) -> Bool {
  state.pianists.row(id) is some(pianist) and every pieces: List<Text> {
    if pieces.all_distinct(piece => piece)
        and (every piece in pieces {
          not pianist.knows.keys.has(piece)
            and (repertoire.any(each => each.key == piece)
              or plays_elsewhere(state, key, id, piece))
        }) {
      pieces.size <= pianist.max_new_pieces
    }
  }
}

pub spec fn plays_elsewhere(state: State, key: Key, pianist: Str, piece: Str) -> Bool {
  any other: Key { other != key and plays_for(state, other, pianist, piece) }
}

pub spec fn plays_for(state: State, key: Key, pianist: Str, piece: Str) -> Bool {
  state.applications.row(key) is some(application)
    and application.audition is some(audition)
    and audition.pianist == pianist
    and application.repertoire.any(each => each.key == piece)
}
