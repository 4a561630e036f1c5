// Searches for the auditions that an application could book, a page at a time.
import error
import ./choices { choices_for }
import ./planner { Audition }
import ./state { Key, State }
import ./times { Span }
import ./timetable

// How many days one page of offers searches, not counting those that it can skip.
const days_per_page = 14

// `next` is where to search from for more, or none if there can't be any.
pub data Offers { auditions: List<Audition>, next: Moment? }

// Returns the earliest auditions that this application could have, starting at `from` or later.
// The start that it has is left out, since booking that changes nothing.
pub fn earliest(state: State, key: Key, from: Moment, limit: Int, now: Moment) -> Offers {
  if state.audition_of(key) is some(booked) and booked.has_begun(now) {
    fail error.conflict("That audition has begun, so it can't be moved.", code: "has_begun")
  }

  choices = choices_for(state, key)

  // No time will do unless it suits a judge who is on every panel.
  anchor = choices.panels[0].first_where(judge => choices.panels.all(panel => panel.has(judge)))
    else panic("every panel has the usual judges who aren't barred")
  hours = state.hours_of(anchor)

  var auditions = List<Audition>(), next = next_start(hours, max(from, now))
  for _ in 0..days_per_page {
    first = next else break
    day = Span { start: first, end: first + 24h }
    diaries = timetable.diaries_for(state, key, choices, day)
    elsewhere = diaries.taken_by(key.applicant)
    while next is some(start) and start < day.end {
      if auditions.size == limit { return Offers { auditions, next } }
      if not state.is_booked_at(key, start)
          and planner.plan(choices, diaries, elsewhere, start, now) is some(audition) {
        auditions.push(audition)
      }

      next = next_start(hours, start + planner.step)
    }
  }

  Offers { auditions, next }
}

// Returns the first five-minute mark within `hours`, at `from` or later.
fn next_start(hours: [Span], from: Moment) -> Moment? {
  for open in hours {
    start = max(from, open.start).round_up(planner.step)
    if start < open.end { return start }
  }

  none
}
