// Gathers what the planner needs from the stored data. An application's own booking is left out of
// the diaries and the rival panels, so that it doesn't stand in the way of a move.
import error
import ./accompanists { Workload }
import ./music
import ./panels { Panel }
import ./planner {
  has_time, is_taken, only_fills, Audition, Choices, Diaries, Diary, longest_visit,
}
import ./promises {
  can_attend, can_host, has_agreed, has_learned, is_comparable, is_impartial, is_rival, plays_for,
}
import ./state { Key, State }
import ./teachers
import ./times { Span }

// Asking again for the same time mustn't swap a panel or a pianist who has been told.
pub fn book(edit state: State, key: Key, start: Moment, now: Moment) {
  if not is_booked_at(state, key, start) {
    state.set_audition(key, propose(state, key, start, now))
  }
}

fn is_booked_at(state: State, key: Key, start: Moment) -> Bool {
  state.audition_of(key)?.stage.time.start == start
}

// Returns the audition that this application could have at `start`, or fails with the reason.
fn propose(state: State, key: Key, start: Moment, now: Moment) -> Audition {
  claim if succeeds {
    is_impartial(state, key, result.panel) and is_comparable(state, key, result.panel)
  }

  claim if succeeds { promises.is_staffed(state, key, result) }
  claim if succeeds and result.pianist is some(id) { has_agreed(state, key, id) }

  claim if succeeds {
    result.stage.time.start == start
      and now <= result.warmup.time.start
      and 5m <= start - result.warmup.time.end <= 15m
  }

  claim if succeeds { promises.stands_alone(state, key, result) }
  claim if succeeds { promises.is_in_hours(state, result, now) }

  choices = choices_for(state, key)
  diaries = diaries_for(state, key, choices, Span { start, end: start + planner.step })
  planner.plan(choices, diaries, diaries.taken_by(key.applicant), start, now)
    else fail error.conflict("That time isn't on offer.", code: "time_unavailable")
}

// How many days one page of offers searches, not counting those that it can skip.
const days_per_page = 14

// `next` is where to search from for more, or none if there can't be any.
pub data Offers { auditions: List<Audition>, next: Moment? }

// Returns the earliest auditions that this application could have, starting at `from` or later.
// The start that it has is left out, since booking that changes nothing.
pub fn offers(state: State, key: Key, from: Moment, limit: Int, now: Moment) -> Offers {
  if state.audition_of(key) is some(booked) and booked.has_begun(now) {
    fail error.conflict("That audition has begun, so it can't be moved.", code: "has_begun")
  }

  choices = choices_for(state, key)

  // No time will do unless it suits a judge who is on every panel.
  anchor = choices.panels[0].first_where(judge => choices.panels.all(panel => panel.has(judge)))
    else panic("every panel has the usual judges who aren't barred")
  hours = state.hours_of(anchor)

  var auditions = List<Audition>(), next = next_start(hours, max(from, now))
  for _ in 0..days_per_page {
    first = next else break
    day = Span { start: first, end: first + 24h }
    diaries = diaries_for(state, key, choices, day)
    elsewhere = diaries.taken_by(key.applicant)
    while next is some(start) and start < day.end {
      if auditions.size == limit { return Offers { auditions, next } }
      if not is_booked_at(state, key, start)
          and planner.plan(choices, diaries, elsewhere, start, now) is some(audition) {
        auditions.push(audition)
      }

      next = next_start(hours, start + planner.step)
    }
  }

  Offers { auditions, next }
}

// Returns the first five-minute mark within `hours`, at `from` or later.
fn next_start(hours: [Span], from: Moment) -> Moment? {
  for open in hours {
    start = max(from, open.start).round_up(planner.step)
    if start < open.end { return start }
  }

  none
}

// Fails if no time at all would do.
fn choices_for(state: State, key: Key) -> Choices {
  claim if succeeds {
    every panel in result.panels {
      is_impartial(state, key, panel) and is_comparable(state, key, panel)
    }
  }

  claim if succeeds {
    state.applications.row(key) is some(saved)
      and (result.pianists is not none) == promises.has_staff_piece(saved)
  }

  claim if succeeds and result.pianists is some(ids) {
    every id in ids { has_agreed(state, key, id) }
  }

  application = error.found(state.applications.get(key))
  instrument = state.instrument_of(key)
  fair = panels_for(state, key)
  if fair.is_empty() {
    fail error.conflict(
      "No panel without a former teacher has enough judges in common with the others.",
      code: "no_fair_panel",
    )
  }

  pianists = if application.needs_pianist() { some(pianists_for(state, key)) } else { none }
  if pianists is some(willing) and willing.is_empty() {
    fail error.conflict(
      "No pianist knows these pieces, or has agreed to learn enough of them.",
      code: "no_pianist",
    )
  }

  Choices {
    panels: fair,
    pianists,
    audition_rooms: instrument.audition_rooms,
    warmup_rooms: instrument.warmup_rooms,
    audition_minutes: instrument.audition_minutes,
    warmup_minutes: instrument.warmup_minutes,
  }
}

// Returns the judges among `judges` who may not hear this application.
pub fn barred_for(state: State, key: Key, judges: [Text]) -> List<Text> {
  teachers.barred_among(state, judges, key.applicant, state.applicant_of(key))
}

// Returns the fair panels for this application.
fn panels_for(state: State, key: Key) -> List<Panel> {
  claim every panel in result { is_impartial(state, key, panel) }
  claim every panel in result { is_comparable(state, key, panel) }

  bench = state.instrument_of(key).bench
  barred = barred_for(state, key, bench.usual + bench.substitutes)
  panels.fair_panels(bench, barred, rival_panels(state, key, ignored: Set()).keys())
    .map(panel => Panel(panel))
}

// Returns a fair panel that's free for this booked audition, if there is one. The usual judges who
// sit on it stay, unless they're barred. The others who sit on it come next, and then the bench.
pub fn relief_panel(state: State, key: Key, audition: Audition, ignored: Set<Key>) -> Panel? {
  claim if result is some(panel) { is_impartial(state, key, panel) }
  claim if result is some(panel) { promises.is_comparable_without(state, key, panel, ignored) }
  claim if result is some(panel) {
    every judge in panel { can_attend(state, key, judge, audition.stage.time) }
  }

  bench = state.instrument_of(key).bench
  judges = Set.of(audition.panel + bench.usual + bench.substitutes).keys()
  barred = barred_for(state, key, judges)
  able = free_among(state, key, judges, audition.stage.time)
    .filter(judge => not barred.has(judge) and audition.pianist != judge)
  staying = able.filter(judge => audition.panel.has(judge) and bench.usual.has(judge))
  candidates = able.filter(judge => not staying.has(judge))
  panels.complete(bench, staying, candidates, rival_panels(state, key, ignored).keys())
}

// Returns the panels of the instrument's other applicants, apart from those that are `ignored`.
pub fn rival_panels(state: State, key: Key, ignored: Set<Key>) -> Set<Panel> {
  claim every other: Key {
    if is_rival(key, other)
        and not ignored.has(other)
        and state.applications.row(other)?.audition is some(audition) {
      result.has(audition.panel)
    }
  }

  var found = Set<Panel>()
  rivals = state.applications.all_with_key(it => it.instrument, key.instrument).keys()
  for done, rival in rivals {
    invariant every i in 0..done {
      if rivals[i] != key
          and not ignored.has(rivals[i])
          and state.applications.row(rivals[i])?.audition is some(audition) {
        found.has(audition.panel)
      }
    }

    if rival == key or ignored.has(rival) { continue }
    if state.audition_of(rival) is some(audition) { _ = found.add(audition.panel) }
  }

  found
}

// Returns those who could take on this application's staff pieces, best first.
pub fn pianists_for(state: State, key: Key) -> List<Text> {
  claim every id in result { has_agreed(state, key, id) }

  ids = state.pianists.all().keys().filter(id => id != key.applicant)
  pieces = music.keys_of(state.staff_pieces_of(key))
  accompanists.willing_pianists(ids.map(id => workload_of(state, id)), pieces)
}

fn workload_of(state: State, id: Str) -> Workload {
  claim result.pianist == id
    and state.pianists.row(id) is some(saved)
    and identical(result.knows, saved.knows.keys)
    and result.max_new_pieces == saved.max_new_pieces
  claim every piece: Text {
    every key: Key {
      if plays_for(state, key, id, piece) { result.assigned.has(piece) }
    }
  }

  claim every piece: Text {
    if has_learned(state, id, piece) { result.assigned.has(piece) }
  }

  // Nothing counts that they weren't asked to play.
  claim every piece: Text {
    if result.assigned.has(piece) { promises.was_asked(state, id, piece) }
  }

  pianist = state.pianists.get(id) else panic("this is a pianist's id")
  var assigned = pianist.learned_keys()
  keys = state.accompanied_by(id)
  for done, key in keys {
    invariant every piece: Text {
      every i in 0..done {
        if plays_for(state, keys[i], id, piece) { assigned.has(piece) }
      }
    }

    music.add_keys(edit assigned, state.staff_pieces_of(key))
  }

  Workload {
    pianist: id,
    knows: pianist.knows.keys,
    assigned,
    max_new_pieces: pianist.max_new_pieces,
  }
}

// Returns those of `people` who could be at this application's audition, at `time`.
pub fn free_among(state: State, key: Key, people: [Text], time: Span) -> List<Text> {
  claim every id in result { people.has(id) and can_attend(state, key, id, time) }

  diaries = diaries_of(state, key, people, [], time)
  people.filter(id => planner.is_free(diaries.people, id, time))
}

// Returns the diaries of the applicant and of all the choices.
fn diaries_for(state: State, key: Key, choices: Choices, starts: Span) -> Diaries {
  judges = Set.of(choices.panels.flat_map(panel => copy panel)).keys()
  people = judges + (choices.pianists else []) + [key.applicant]
  diaries_of(state, key, people, choices.audition_rooms + choices.warmup_rooms, starts)
}

// The diaries go only as far as they bear on an audition that starts during `starts`.
fn diaries_of(state: State, key: Key, people: [Text], rooms: [Text], starts: Span) -> Diaries {
  claim are_open_as_offered(state, result)
  claim every other: Key { other == key or is_recorded(state, other, result, starts) }

  period = Span { start: starts.start - longest_visit, end: starts.end + longest_visit }
  var diaries = blank_diaries(state, people, rooms, period)
  nearby = state.booked_around(period)
  for done, other in nearby {
    invariant every i in 0..done {
      nearby[i] == key or is_recorded(state, nearby[i], diaries, starts)
    }

    if other != key and state.audition_of(other) is some(audition) {
      diaries.record(other.applicant, audition)
    }
  }

  diaries
}

spec fn is_recorded(state: State, key: Key, diaries: Diaries, starts: Span) -> Bool {
  state.applications.row(key)?.audition is not some(booked) or every id: Text {
    every moment: Moment {
      if starts.start - moment <= longest_visit and moment - starts.end < longest_visit {
        (not booked.needs_person(key.applicant, id, moment) or is_taken(diaries.people, id, moment))
          and (not booked.needs_room(id, moment) or is_taken(diaries.rooms, id, moment))
      }
    }
  }
}

spec fn are_open_as_offered(state: State, diaries: Diaries) -> Bool {
  (every id: Text {
    if diaries.people.get(id) is some(diary) {
      every span in diary.open {
        state.availability.row(id) is some(hours) and hours.has(span)
      }
    }
  })
    and every id: Text {
      if diaries.rooms.get(id) is some(diary) {
        every span in diary.open { state.rooms.row(id) is some(room) and room.hours.has(span) }
      }
    }
}

fn blank_diaries(state: State, people: [Text], rooms: [Text], period: Span) -> Diaries {
  claim are_open_as_offered(state, result)

  var diaries = Diaries {}
  for id in people { diaries.people[id] = open_during(state.hours_of(id), period) }

  for id in rooms {
    diaries.rooms[id] = open_during(state.room_hours(id), period)
  }

  diaries
}

fn open_during(hours: [Span], period: Span) -> Diary {
  Diary { open: hours.filter(span => span.overlaps(period)) }
}
