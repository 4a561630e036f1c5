// What a proposed audition promises, in terms of the stored rows. Only proofs use these.
import ./music { Piece }
import ./state { Key, State }
import ./teachers

// The panel has neither the applicant nor anyone who's on record as their teacher.
pub spec fn is_impartial(state: State, key: Key, panel: [Text]) -> Bool {
  state.applicants.row(key.applicant) is some(applicant) and every judge in panel {
    not teachers.is_barred(judge, state.judges.row(judge), key.applicant, applicant)
  }
}

// The panel keeps the core, and shares enough judges with each other stored audition for the
// instrument.
pub spec fn is_comparable(state: State, key: Key, panel: [Text]) -> Bool {
  state.instruments.row(key.instrument) is some(instrument)
    and instrument.bench.usual.count(judge => panel.has(judge)) >= instrument.bench.min_core
    and every other: Key {
      if is_rival(key, other) and state.applications.row(other)?.audition is some(audition) {
        audition.panel.count(judge => panel.has(judge)) >= instrument.bench.min_shared
      }
    }
}

pub spec fn is_rival(key: Key, other: Key) -> Bool {
  other.instrument == key.instrument and other.applicant != key.applicant
}

// However one lists the different pieces that the pianist would play and doesn't know, for this
// repertoire and for every other stored audition of theirs, it's no more than they agreed to learn.
pub spec fn has_agreed(state: State, key: Key, repertoire: [Piece], id: Str) -> Bool {
  state.pianists.row(id) is some(pianist) and every pieces: List<Text> {
    if pieces.all_distinct(piece => piece)
        and (every piece in pieces {
          not pianist.knows.keys.has(piece)
            and (repertoire.any(each => each.key == piece)
              or plays_elsewhere(state, key, id, piece))
        }) {
      pieces.size <= pianist.max_new_pieces
    }
  }
}

pub spec fn plays_elsewhere(state: State, key: Key, pianist: Str, piece: Str) -> Bool {
  any other: Key { other != key and plays_for(state, other, pianist, piece) }
}

pub spec fn plays_for(state: State, key: Key, pianist: Str, piece: Str) -> Bool {
  state.applications.row(key) is some(application)
    and application.audition is some(audition)
    and audition.pianist == pianist
    and application.repertoire.any(each => each.key == piece)
}
