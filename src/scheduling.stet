// Offers and books auditions, from the choices that an application has.
import error
import ./panels { Panel }
import ./planner { Audition, Choices }
import ./promises { has_agreed, is_comparable, is_impartial }
import ./rivals
import ./staffing
import ./state { Key, State }
import ./teachers
import ./times { Span }
import ./timetable

// Asking again for the same time mustn't swap a panel or a pianist who has been told.
pub fn book(edit state: State, key: Key, start: Moment, now: Moment) {
  if not is_booked_at(state, key, start) {
    state.set_audition(key, propose(state, key, start, now))
  }
}

fn is_booked_at(state: State, key: Key, start: Moment) -> Bool {
  state.audition_of(key)?.stage.time.start == start
}

// Returns the audition that this application could have at `start`, or fails with the reason.
fn propose(state: State, key: Key, start: Moment, now: Moment) -> Audition {
  claim if succeeds {
    is_impartial(state, key, result.panel) and is_comparable(state, key, result.panel)
  }

  claim if succeeds { promises.is_staffed(state, key, result) }
  claim if succeeds and result.pianist is some(id) { has_agreed(state, key, id) }

  claim if succeeds {
    result.stage.time.start == start
      and now <= result.warmup.time.start
      and 5m <= start - result.warmup.time.end <= 15m
  }

  claim if succeeds { promises.stands_alone(state, key, result) }
  claim if succeeds { promises.is_in_hours(state, result, now) }

  choices = choices_for(state, key)
  diaries = timetable.diaries_for(state, key, choices, Span { start, end: start + planner.step })
  planner.plan(choices, diaries, diaries.taken_by(key.applicant), start, now)
    else fail error.conflict("That time isn't on offer.", code: "time_unavailable")
}

// How many days one page of offers searches, not counting those that it can skip.
const days_per_page = 14

// `next` is where to search from for more, or none if there can't be any.
pub data Offers { auditions: List<Audition>, next: Moment? }

// Returns the earliest auditions that this application could have, starting at `from` or later.
// The start that it has is left out, since booking that changes nothing.
pub fn offers(state: State, key: Key, from: Moment, limit: Int, now: Moment) -> Offers {
  if state.audition_of(key) is some(booked) and booked.has_begun(now) {
    fail error.conflict("That audition has begun, so it can't be moved.", code: "has_begun")
  }

  choices = choices_for(state, key)

  // No time will do unless it suits a judge who is on every panel.
  anchor = choices.panels[0].first_where(judge => choices.panels.all(panel => panel.has(judge)))
    else panic("every panel has the usual judges who aren't barred")
  hours = state.hours_of(anchor)

  var auditions = List<Audition>(), next = next_start(hours, max(from, now))
  for _ in 0..days_per_page {
    first = next else break
    day = Span { start: first, end: first + 24h }
    diaries = timetable.diaries_for(state, key, choices, day)
    elsewhere = diaries.taken_by(key.applicant)
    while next is some(start) and start < day.end {
      if auditions.size == limit { return Offers { auditions, next } }
      if not is_booked_at(state, key, start)
          and planner.plan(choices, diaries, elsewhere, start, now) is some(audition) {
        auditions.push(audition)
      }

      next = next_start(hours, start + planner.step)
    }
  }

  Offers { auditions, next }
}

// Returns the first five-minute mark within `hours`, at `from` or later.
fn next_start(hours: [Span], from: Moment) -> Moment? {
  for open in hours {
    start = max(from, open.start).round_up(planner.step)
    if start < open.end { return start }
  }

  none
}

// Fails if no time at all would do.
fn choices_for(state: State, key: Key) -> Choices {
  claim if succeeds {
    every panel in result.panels {
      is_impartial(state, key, panel) and is_comparable(state, key, panel)
    }
  }

  claim if succeeds {
    state.applications.row(key) is some(saved)
      and (result.pianists is not none) == promises.has_staff_piece(saved)
  }

  claim if succeeds and result.pianists is some(ids) {
    every id in ids { has_agreed(state, key, id) }
  }

  application = error.found(state.applications.get(key))
  instrument = state.instrument_of(key)
  fair = panels_for(state, key)
  if fair.is_empty() {
    fail error.conflict(
      "No panel without a former teacher has enough judges in common with the others.",
      code: "no_fair_panel",
    )
  }

  pianists = if application.needs_pianist() {
    some(staffing.pianists_for(state, key))
  } else {
    none
  }

  if pianists is some(willing) and willing.is_empty() {
    fail error.conflict(
      "No pianist knows these pieces, or has agreed to learn enough of them.",
      code: "no_pianist",
    )
  }

  Choices {
    panels: fair,
    pianists,
    audition_rooms: instrument.audition_rooms,
    warmup_rooms: instrument.warmup_rooms,
    audition_minutes: instrument.audition_minutes,
    warmup_minutes: instrument.warmup_minutes,
  }
}

// Returns the fair panels for this application.
fn panels_for(state: State, key: Key) -> List<Panel> {
  claim every panel in result { is_impartial(state, key, panel) }
  claim every panel in result { is_comparable(state, key, panel) }

  bench = state.instrument_of(key).bench
  barred = teachers.barred_for(state, key, bench.usual + bench.substitutes)
  panels.fair_panels(bench, barred, rivals.panels_of(state, key, ignored: Set()).keys())
    .map(panel => Panel(panel))
}
