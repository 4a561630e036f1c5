// The rules that applications and their auditions have to keep, whichever side of them changes.
// They're written apart from the code that chooses panels, pianists and times, so that they also
// check its work. Each looks only at the auditions that a change could affect.
import server/saved_state { Tx }
import ./edits { changed }
import ./music
import ./panels { Bench, Panel }
import ./planner { Audition }
import ./promises {
  all_are_in_hours, nothing_is_booked_twice, all_panels_compare, are_all_new, is_within_limit,
  no_pianist_is_overworked, nobody_will_judge_a_pupil, plays_for,
}
import ./state { Key, office_role, State }
import ./teachers
import ./times { Span }

pub fn guard(before: State, after: State, edit tx: Tx) {
  claim if tx.broken_rule is none
      and after.comes_from(before)
      and promises.are_kept(before, tx.now) {
    promises.are_kept(after, tx.now)
      and promises.seats_no_teacher(before, after, tx.now)
      and promises.forgets_no_piece(before, after, tx.now)
  }

  tx.guard_rule(
    "an audition that has begun is fixed",
    keeps_history(before, after, tx.now, tx.role),
    message: "That audition has begun, so it can't be changed. Only the office can cancel it.",
  )
  tx.guard_rule(
    "an audition is lost to a former teacher only if one sat",
    blames_truly(before, after),
  )

  impartial = is_impartial(before, after, tx.now)
  comparable = is_comparable(before, after)
  suited = suits_instruments(before, after)
  staffed = is_staffed(before, after)
  agreed = keeps_agreements(before, after)
  remembered = remembers_pieces(before, after, tx.now)
  apart = has_no_clash(before, after)
  in_hours = is_within_hours(before, after, tx.now)

  tx.guard_rule(
    "nobody judges a former pupil",
    impartial,
    message: "A judge would be on a former pupil's panel.",
  )
  tx.guard_rule(
    "panels are comparable",
    comparable,
    message: "A booked panel would be the wrong size, lose its core, or share too few judges with another.",
  )
  tx.guard_rule(
    "applications suit their instruments",
    suited,
    message: "A stored application wouldn't fit that accompaniment.",
  )
  tx.guard_rule("an audition has a pianist just when it has a staff piece", staffed)
  tx.guard_rule(
    "no pianist is overworked",
    agreed,
    message: "A pianist would have more new pieces than they agreed to learn.",
  )
  tx.guard_rule("a begun audition's new pieces go on counting", remembered)
  tx.guard_rule(
    "nothing is booked twice",
    apart,
    message: "A person or a room would be booked for two things at once.",
  )
  tx.guard_rule(
    "bookings are within hours",
    in_hours,
    message: "An audition would be booked at a time when a person or a room isn't available.",
  )
}

// Tests each audition whose application this change has added or edited.
fn all_edited(before: State, after: State, rule: fn(Key, Audition) -> Bool) -> Bool {
  all_booked(after, changed(before.applications, after.applications), rule)
}

fn all_booked(state: State, keys: [Key], rule: fn(Key, Audition) -> Bool) -> Bool {
  keys.all(key => state.audition_of(key) is not some(audition) or rule(key, audition))
}

fn keeps_history(before: State, after: State, now: Moment, role: Int) -> Bool {
  after.applications.all_changes(before.applications, (_, earlier, later) => {
    has_begun = earlier?.audition is some(audition) and audition.has_begun(now)
    not has_begun or later == earlier or (role >= office_role and later?.audition is none)
  })
}

// A teacher who comes to light once an audition has begun stays on its panel.
fn is_impartial(before: State, after: State, now: Moment) -> Bool {
  claim if result and after.comes_from(before) and nobody_will_judge_a_pupil(before, now) {
    nobody_will_judge_a_pupil(after, now) and promises.seats_no_teacher(before, after, now)
  }

  all_edited(before, after, (key, audition) => has_no_teacher(after, key, audition.panel))
    and changed(before.applicants, after.applicants).all(id => meets_no_teacher(after, id, now))
    and changed(before.judges, after.judges).all(id => hears_no_pupil(after, id, now))
}

fn meets_no_teacher(state: State, applicant: Str, now: Moment) -> Bool {
  claim every key: Key {
    if result
        and key.applicant == applicant
        and state.applications.row(key)?.audition is some(audition) {
      audition.has_begun(now) or promises.is_impartial(state, key, audition.panel)
    }
  }

  all_booked(
    state,
    state.keys_of(applicant),
    (key, audition) => audition.has_begun(now) or has_no_teacher(state, key, audition.panel),
  )
}

fn hears_no_pupil(state: State, judge: Str, now: Moment) -> Bool {
  claim every key: Key {
    if result
        and state.applications.row(key)?.audition is some(audition)
        and audition.panel.has(judge) {
      audition.has_begun(now) or promises.may_hear(state, judge, key.applicant)
    }
  }

  all_booked(
    state,
    state.judged_by(judge),
    (key, audition) => audition.has_begun(now) or has_no_teacher(state, key, [judge]),
  )
}

fn blames_truly(before: State, after: State) -> Bool {
  after.applications.all_changes(before.applications, (key, earlier, later) => {
    lost = earlier?.audition else return true
    later?.canceled != :former_teacher or not has_no_teacher(after, key, lost.panel)
  })
}

fn has_no_teacher(state: State, key: Key, judges: [Text]) -> Bool {
  claim result == promises.is_impartial(state, key, judges)

  teachers.barred_among(state, judges, key.applicant, state.applicant_of(key)).is_empty()
}

fn is_comparable(before: State, after: State) -> Bool {
  claim if result and after.comes_from(before) and all_panels_compare(before) {
    all_panels_compare(after)
  }

  all_fit(after, changed(before.applications, after.applications))
    and changed(before.instruments, after.instruments).all(id => all_panels_fit(after, id))
}

// A cover may edit thousands of auditions, so each instrument's panels are gathered just once.
fn all_fit(state: State, keys: [Key]) -> Bool {
  claim every key in keys {
    if result and state.applications.row(key)?.audition is some(audition) {
      promises.is_comparable(state, key, audition.panel)
    }
  }

  booked = keys.filter(key => state.audition_of(key) is not none)
  Set.of(booked.map(key => copy key.instrument)).keys().all(id => panels_fit(state, id, booked))
}

fn panels_fit(state: State, instrument: Str, keys: [Key]) -> Bool {
  claim every key in keys {
    if result
        and key.instrument == instrument
        and state.applications.row(key)?.audition is some(audition) {
      promises.is_comparable(state, key, audition.panel)
    }
  }

  booked = booked_panels(state, instrument)
  all_booked(state, keys, (key, audition) => {
    key.instrument != instrument or fits(audition.panel, state.instrument_of(key).bench, booked)
  })
}

fn all_panels_fit(state: State, instrument: Str) -> Bool {
  claim every key: Key {
    if result
        and key.instrument == instrument
        and state.applications.row(key)?.audition is some(audition) {
      promises.is_comparable(state, key, audition.panel)
    }
  }

  booked = booked_panels(state, instrument)
  bench = state.instruments.get(instrument)?.bench else return booked.is_empty()
  booked.all(panel => fits(panel, bench, booked))
}

fn booked_panels(state: State, instrument: Str) -> Set<Panel> {
  claim every key: Key {
    if key.instrument == instrument and state.applications.row(key)?.audition is some(audition) {
      result.has(audition.panel)
    }
  }

  var booked = Set<Panel>()
  keys = state.applications.all_with_key(it => it.instrument, instrument).keys()
  for done, key in keys {
    invariant every i in 0..done {
      if state.applications.row(keys[i])?.audition is some(audition) { booked.has(audition.panel) }
    }

    if state.audition_of(key) is some(audition) { _ = booked.add(audition.panel) }
  }

  booked
}

fn fits(panel: Panel, bench: Bench, booked: Set<Panel>) -> Bool {
  claim if result {
    panel.size == bench.usual.size and panels.overlap(bench.usual, panel) >= bench.min_core
  }

  claim if result {
    every other: Panel {
      if booked.has(other) { panels.overlap(other, panel) >= bench.min_shared }
    }
  }

  panel.size == bench.usual.size
    and bench.usual.count(judge => panel.has(judge)) >= bench.min_core
    and booked.all(other => other.count(judge => panel.has(judge)) >= bench.min_shared)
}

fn suits_instruments(before: State, after: State) -> Bool {
  claim if result and after.comes_from(before) and promises.all_suit_their_instruments(before) {
    promises.all_suit_their_instruments(after)
  }

  changed(before.applications, after.applications)
      .all(key => all_suit(after, key.instrument, [key]))
    and changed(before.instruments, after.instruments).all(id => {
      all_suit(after, id, after.applications.all_with_key(it => it.instrument, id).keys())
    })
}

fn all_suit(state: State, instrument: Str, keys: [Key]) -> Bool {
  claim every key in keys {
    if result and key.instrument == instrument { promises.suits_instrument(state, key) }
  }

  accompaniment = state.instruments.get(instrument)?.accompaniment else return true
  keys.all(
    key => state.applications.get(key) is not some(saved) or accompaniment.allows(saved.repertoire)
  )
}

fn is_staffed(before: State, after: State) -> Bool {
  claim if result and after.comes_from(before) and promises.all_are_staffed(before) {
    promises.all_are_staffed(after)
  }

  all_edited(before, after, (key, audition) => {
    (audition.pianist is not none) == after.application_of(key).needs_pianist()
  })
}

fn keeps_agreements(before: State, after: State) -> Bool {
  claim if result and after.comes_from(before) and no_pianist_is_overworked(before) {
    no_pianist_is_overworked(after)
  }

  pianists_of(after, changed(before.applications, after.applications))
      .all(id => is_within_agreement(after, id))
    and changed(before.pianists, after.pianists).all(id => is_within_agreement(after, id))
}

// Each comes once, however many of these auditions are theirs.
fn pianists_of(state: State, keys: [Key]) -> List<Text> {
  claim every key in keys {
    state.applications.row(key)?.audition?.pianist is not some(id) or result.has(id)
  }

  Set.of(keys.filter_map(key => copy state.audition_of(key)?.pianist)).keys()
}

fn is_within_agreement(state: State, id: Str) -> Bool {
  claim if result { is_within_limit(state, id) }
  claim if state.pianists.row(id) is not none and is_within_limit(state, id) { result }

  // Someone who isn't a pianist has agreed to nothing.
  pianist = state.pianists.get(id) else return state.accompanied_by(id).is_empty()
  var to_learn = pianist.leftover_keys()
  keys = state.accompanied_by(id)
  for done, key in keys {
    invariant every piece: Text {
      if promises.has_leftover(state, id, piece) { to_learn.has(piece) }
    }

    invariant every piece: Text {
      every i in 0..done {
        if plays_for(state, keys[i], id, piece) { to_learn.has(piece) }
      }
    }

    invariant every piece: Text {
      if to_learn.has(piece) { promises.was_asked(state, id, piece) }
    }

    music.add_keys(edit to_learn, state.staff_pieces_of(key))
  }

  to_learn.retain(piece => not pianist.knows.keys.has(piece))
  prove every piece: Text {
    if promises.has_leftover(state, id, piece)
        or (any key: Key { plays_for(state, key, id, piece) }) {
      pianist.knows.keys.has(piece) or to_learn.has(piece)
    }
  }

  prove every pieces: List<Text> {
    if are_all_new(state, id, pieces) { pieces.size <= to_learn.size }
  } by {
    pigeonhole(pieces, piece => piece, to_learn.keys())
  }

  prove are_all_new(state, id, to_learn.keys())
  to_learn.size <= pianist.max_new_pieces
}

fn remembers_pieces(before: State, after: State, now: Moment) -> Bool {
  claim if result and after.comes_from(before) { promises.forgets_no_piece(before, after, now) }

  all_booked(before, changed(before.applications, after.applications), (key, audition) => {
    not audition.has_begun(now)
      or audition.pianist is not some(id)
      or knows_or_has_leftovers(after, id, music.keys_of(before.staff_pieces_of(key)))
  })
    and changed(before.pianists, after.pianists).all(id => {
      before.pianists.get(id) is not some(earlier)
        or knows_or_has_leftovers(after, id, earlier.leftover_keys())
    })
}

// A pianist who is removed takes their pieces with them.
fn knows_or_has_leftovers(state: State, id: Str, pieces: Set<Text>) -> Bool {
  claim every piece: Text {
    if result and pieces.has(piece) and state.pianists.row(id) is some(saved) {
      saved.knows.keys.has(piece) or promises.has_leftover(state, id, piece)
    }
  }

  pianist = state.pianists.get(id) else return true
  pianist.leftover_keys().has_all(pieces.difference(pianist.knows.keys))
}

fn has_no_clash(before: State, after: State) -> Bool {
  claim if result and after.comes_from(before) and nothing_is_booked_twice(before) {
    nothing_is_booked_twice(after)
  }

  all_edited(before, after, (key, audition) => is_clear(after, key, audition))
}

fn is_clear(state: State, key: Key, audition: Audition) -> Bool {
  claim if result { promises.stands_alone(state, key, audition) }

  not audition.panel.has(key.applicant)
    and audition.pianist != key.applicant
    and all_booked(
      state,
      state.booked_around(audition.visit()),
      (other_key, other) => other_key == key or not clash(key, audition, other_key, other),
    )
}

fn clash(key: Key, audition: Audition, other_key: Key, other: Audition) -> Bool {
  claim result or promises.are_apart(key, audition, other_key, other)

  share_room = [audition.warmup, audition.stage].any(slot => {
    [other.warmup, other.stage].any(
      each => each.room == slot.room and each.time.overlaps(slot.time)
    )
  })

  others = people_at(other_key, other)
  share_room or people_at(key, audition).any(((person, time)) => {
    others.any(((each, when)) => when.overlaps(time) and each == person)
  })
}

fn people_at(key: Key, audition: Audition) -> List<(Text, Span)> {
  claim every id: Text {
    every moment: Moment {
      if audition.needs_person(key.applicant, id, moment) {
        any need in result { need.0 == id and need.1.includes(moment) }
      }
    }
  }

  var people = audition.panel.map(judge => (copy judge, audition.stage.time))
  if audition.pianist is some(id) { people.push((id, audition.stage.time)) }
  people.push((key.applicant, audition.visit()))
  people
}

// Hours that have passed needn't be entered again.
fn is_within_hours(before: State, after: State, now: Moment) -> Bool {
  claim if result and after.comes_from(before) and all_are_in_hours(before, now) {
    all_are_in_hours(after, now)
  }

  all_edited(before, after, (_, audition) => suits_everyone(after, audition, now))
    and changed(before.availability, after.availability).all(id => can_attend_all(after, id, now))
    and changed(before.rooms, after.rooms).all(id => can_host_all(after, id, now))
}

fn suits_everyone(state: State, audition: Audition, now: Moment) -> Bool {
  claim if result { promises.is_in_hours(state, audition, now) }

  audition.panel.all(id => is_open(state.hours_of(id), audition.stage.time, now))
    and (audition.pianist is not some(id) or is_open(state.hours_of(id), audition.stage.time, now))
    and [audition.warmup, audition.stage].all(
      slot => is_open(state.room_hours(slot.room), slot.time, now)
    )
}

fn can_attend_all(state: State, id: Str, now: Moment) -> Bool {
  claim every key: Key {
    if result
        and state.applications.row(key)?.audition is some(audition)
        and (audition.panel.has(id) or audition.pianist == id) {
      promises.suits_person(state, id, audition.stage.time, now)
    }
  }

  hours = state.hours_of(id)
  all_booked(
    state,
    state.judged_by(id) + state.accompanied_by(id),
    (_, audition) => is_open(hours, audition.stage.time, now),
  )
}

fn can_host_all(state: State, room: Str, now: Moment) -> Bool {
  claim every key: Key {
    if result and state.applications.row(key)?.audition is some(audition) {
      (audition.warmup.room != room or promises.suits_room(state, room, audition.warmup.time, now))
        and (audition.stage.room != room
          or promises.suits_room(state, room, audition.stage.time, now))
    }
  }

  hours = state.room_hours(room)
  all_booked(state, state.held_in(room), (_, audition) => {
    [audition.warmup, audition.stage].all(
      slot => slot.room != room or is_open(hours, slot.time, now)
    )
  })
}

fn is_open(hours: [Span], time: Span, now: Moment) -> Bool {
  time.end <= now or times.covers(hours, time)
}
