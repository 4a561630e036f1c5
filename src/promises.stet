// What the service promises, in terms of the stored rows. Only proofs use these, so they read every
// row and trust no index.
import ./panels { overlap }
import ./planner { Audition }
import ./state { Application, Key, State }
import ./teachers
import ./times { Span }

pub spec fn are_kept(state: State, now: Moment) -> Bool {
  opaque
  nobody_will_judge_a_pupil(state, now)
    and all_panels_compare(state)
    and all_suit_their_instruments(state)
    and all_are_staffed(state)
    and no_pianist_is_overworked(state)
    and nothing_is_booked_twice(state)
    and all_are_in_hours(state, now)
}

pub proof fn are_kept_by_a_new_server(now: Moment) { claim are_kept(State {}, now) }

pub proof fn are_kept_as_time_passes(state: State, now: Moment, afterward: Moment) {
  claim if are_kept(state, now) and now <= afterward { are_kept(state, afterward) }
}

pub spec fn nobody_will_judge_a_pupil(state: State, now: Moment) -> Bool {
  opaque
  every key: Key {
    if state.applications.row(key)?.audition is some(audition) and now < audition.stage.time.start {
      is_impartial(state, key, audition.panel)
    }
  }
}

// A change leaves a teacher on a panel only if that audition has begun, and is just as it was.
pub spec fn seats_no_teacher(before: State, after: State, now: Moment) -> Bool {
  opaque
  every key: Key {
    if after.applications.row(key)?.audition is some(audition)
        and not is_impartial(after, key, audition.panel) {
      audition.stage.time.start <= now
        and after.applications.row(key) == before.applications.row(key)
    }
  }
}

// The panel has neither the applicant nor anyone who's on record as their teacher.
pub spec fn is_impartial(state: State, key: Key, panel: [Text]) -> Bool {
  every judge in panel { may_hear(state, judge, key.applicant) }
}

pub spec fn may_hear(state: State, judge: Str, member: Str) -> Bool {
  state.applicants.row(member) is some(applicant)
    and not teachers.is_barred(judge, state.judges.row(judge), member, applicant)
}

pub spec fn all_panels_compare(state: State) -> Bool {
  opaque
  every key: Key {
    if state.applications.row(key)?.audition is some(audition) {
      is_comparable(state, key, audition.panel)
    }
  }
}

// The panel keeps the core, and shares enough judges with each other stored audition for the
// instrument.
pub spec fn is_comparable(state: State, key: Key, panel: [Text]) -> Bool {
  is_comparable_without(state, key, panel, Set())
}

// The same, but for the applications that are `ignored`.
pub spec fn is_comparable_without(
  state: State,
  key: Key,
  panel: [Text],
  ignored: Set<Key>,
) -> Bool {
  state.instruments.row(key.instrument) is some(instrument)
    and panel.size == instrument.bench.usual.size
    and overlap(instrument.bench.usual, panel) >= instrument.bench.min_core
    and every other: Key {
      if is_rival(key, other)
          and not ignored.has(other)
          and state.applications.row(other)?.audition is some(audition) {
        overlap(audition.panel, panel) >= instrument.bench.min_shared
      }
    }
}

pub spec fn is_rival(key: Key, other: Key) -> Bool {
  other.instrument == key.instrument and other.applicant != key.applicant
}

// This covers the applications that aren't booked, too.
pub spec fn all_suit_their_instruments(state: State) -> Bool {
  opaque
  every key: Key { suits_instrument(state, key) }
}

pub spec fn suits_instrument(state: State, key: Key) -> Bool {
  application = state.applications.row(key) else return true
  setting = state.instruments.row(key.instrument)?.accompaniment
  if every piece in application.repertoire { piece.is_unaccompanied } {
    setting != :required
  } else {
    setting != :solo
  }
}

pub spec fn all_are_staffed(state: State) -> Bool {
  opaque
  every key: Key {
    if state.applications.row(key)?.audition is some(audition) { is_staffed(state, key, audition) }
  }
}

// The audition has one of our pianists exactly when its application has a staff piece.
pub spec fn is_staffed(state: State, key: Key, audition: Audition) -> Bool {
  state.applications.row(key) is some(application)
    and (audition.pianist is not none) == has_staff_piece(application)
}

pub spec fn has_staff_piece(application: Application) -> Bool {
  application.own_pianist is none
    and any piece in application.repertoire { not piece.is_unaccompanied }
}

// However one lists the different pieces that a pianist plays or has left over, and doesn't list as
// known, it's no more than they agreed to learn.
pub spec fn no_pianist_is_overworked(state: State) -> Bool {
  opaque
  every id: Text { is_within_limit(state, id) }
}

pub spec fn is_within_limit(state: State, id: Str) -> Bool {
  every pieces: List<Text> {
    if are_all_new(state, id, pieces) {
      pieces.size <= (state.pianists.row(id)?.max_new_pieces else 0)
    }
  }
}

pub spec fn are_all_new(state: State, id: Str, pieces: [Text]) -> Bool {
  pieces.all_distinct(piece => piece) and every piece in pieces {
    (has_leftover(state, id, piece) or any key: Key { plays_for(state, key, id, piece) })
      and not (state.pianists.row(id) is some(pianist) and pianist.knows.keys.has(piece))
  }
}

// However one lists the different pieces that the pianist would play and doesn't know, for this
// application and for every other stored audition of theirs, along with their leftovers,
// it's no more than they agreed to learn.
pub spec fn has_agreed(state: State, key: Key, id: Str) -> Bool {
  state.pianists.row(id) is some(pianist) and every pieces: List<Text> {
    if pieces.all_distinct(piece => piece)
        and (every piece in pieces {
          not pianist.knows.keys.has(piece)
            and ((state.applications.row(key) is some(application)
                and is_staff_piece(application, piece))
              or has_leftover(state, id, piece)
              or plays_elsewhere(state, key, id, piece))
        }) {
      pieces.size <= pianist.max_new_pieces
    }
  }
}

pub spec fn plays_elsewhere(state: State, key: Key, pianist: Str, piece: Str) -> Bool {
  any other: Key { other != key and plays_for(state, other, pianist, piece) }
}

pub spec fn plays_for(state: State, key: Key, pianist: Str, piece: Str) -> Bool {
  state.applications.row(key) is some(application)
    and application.audition is some(audition)
    and audition.pianist == pianist
    and is_staff_piece(application, piece)
}

pub spec fn is_staff_piece(application: Application, piece: Str) -> Bool {
  application.own_pianist is none
    and application.repertoire.any(each => each.key == piece and not each.is_unaccompanied)
}

// The piece is a staff piece in one of the pianist's auditions, or is left over from one that's
// gone.
pub spec fn was_asked(state: State, id: Str, piece: Str) -> Bool {
  has_leftover(state, id, piece) or any key: Key { plays_for(state, key, id, piece) }
}

pub spec fn has_leftover(state: State, id: Str, piece: Str) -> Bool {
  state.pianists.row(id) is some(pianist) and pianist.leftovers.any(need => need.piece.key == piece)
}

// The piece is on record from an audition that has begun, whether or not that's still stored.
spec fn has_played(state: State, id: Str, piece: Str, now: Moment) -> Bool {
  has_leftover(state, id, piece) or any key: Key {
    plays_for(state, key, id, piece)
      and state.applications.row(key)?.audition is some(audition)
      and audition.stage.time.start <= now
  }
}

// What a pianist has played stays on record, until they list it as known or are removed.
pub spec fn forgets_no_piece(before: State, after: State, now: Moment) -> Bool {
  opaque
  every id: Text {
    every piece: Text {
      if has_played(before, id, piece, now) and after.pianists.row(id) is some(pianist) {
        pianist.knows.keys.has(piece) or has_played(after, id, piece, now)
      }
    }
  }
}

pub spec fn nothing_is_booked_twice(state: State) -> Bool {
  opaque
  every key: Key {
    if state.applications.row(key)?.audition is some(audition) {
      stands_alone(state, key, audition)
    }
  }
}

pub spec fn stands_alone(state: State, key: Key, audition: Audition) -> Bool {
  every other: Key {
    if other != key and state.applications.row(other)?.audition is some(booked) {
      are_apart(key, audition, other, booked)
    }
  }
}

// At no moment do both need the same person, or the same room.
pub spec fn are_apart(key: Key, audition: Audition, other_key: Key, other: Audition) -> Bool {
  every id: Text {
    every moment: Moment {
      not (audition.needs_person(key.applicant, id, moment)
          and other.needs_person(other_key.applicant, id, moment))
        and not (audition.needs_room(id, moment) and other.needs_room(id, moment))
    }
  }
}

pub spec fn all_are_in_hours(state: State, now: Moment) -> Bool {
  opaque
  every key: Key {
    if state.applications.row(key)?.audition is some(audition) { is_in_hours(state, audition, now) }
  }
}

// Whatever hasn't ended is at a time that its people and its rooms offered.
pub spec fn is_in_hours(state: State, audition: Audition, now: Moment) -> Bool {
  (every judge in audition.panel { suits_person(state, judge, audition.stage.time, now) })
    and (audition.pianist is not some(id) or suits_person(state, id, audition.stage.time, now))
    and suits_room(state, audition.stage.room, audition.stage.time, now)
    and suits_room(state, audition.warmup.room, audition.warmup.time, now)
}

pub spec fn suits_person(state: State, id: Str, time: Span, now: Moment) -> Bool {
  time.end <= now or (state.availability.row(id) is some(hours) and time.is_within(hours))
}

pub spec fn suits_room(state: State, id: Str, time: Span, now: Moment) -> Bool {
  time.end <= now or (state.rooms.row(id) is some(room) and time.is_within(room.hours))
}

pub spec fn fits_timetable(state: State, now: Moment) -> Bool {
  nothing_is_booked_twice(state) and all_are_in_hours(state, now)
}

// No other application's audition needs this person at any moment of `time`.
pub spec fn is_unengaged(state: State, key: Key, id: Str, time: Span) -> Bool {
  every other: Key {
    if other != key and state.applications.row(other)?.audition is some(booked) {
      every moment: Moment {
        not (time.includes(moment) and booked.needs_person(other.applicant, id, moment))
      }
    }
  }
}

pub spec fn can_attend(state: State, key: Key, id: Str, time: Span) -> Bool {
  state.availability.row(id) is some(hours)
    and time.is_within(hours)
    and is_unengaged(state, key, id, time)
}
