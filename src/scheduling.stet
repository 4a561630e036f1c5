// Books an audition at the time that was asked for.
import error
import ./choices { choices_for }
import ./planner { Audition }
import ./promises { has_agreed, is_comparable, is_impartial }
import ./state { Key, State }
import ./times { Span }
import ./timetable

// Asking again for the same time mustn't swap a panel or a pianist who has been told.
pub fn book(edit state: State, key: Key, start: Moment, now: Moment) {
  if not state.is_booked_at(key, start) { state.set_audition(key, propose(state, key, start, now)) }
}

// Returns the audition that this application could have at `start`, or fails with the reason.
fn propose(state: State, key: Key, start: Moment, now: Moment) -> Audition {
  claim if succeeds {
    is_impartial(state, key, result.panel) and is_comparable(state, key, result.panel)
  }

  claim if succeeds { promises.is_staffed(state, key, result) }
  claim if succeeds and result.pianist is some(id) { has_agreed(state, key, id) }

  claim if succeeds {
    result.stage.time.start == start
      and now <= result.warmup.time.start
      and 5m <= start - result.warmup.time.end <= 15m
  }

  claim if succeeds { promises.stands_alone(state, key, result) }
  claim if succeeds { promises.is_in_hours(state, result, now) }

  choices = choices_for(state, key)
  diaries = timetable.diaries_for(state, key, choices, Span { start, end: start + planner.step })
  planner.plan(choices, diaries, diaries.taken_by(key.applicant), start, now)
    else fail error.conflict("That time isn't on offer.", code: "time_unavailable")
}
