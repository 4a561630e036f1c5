// Gathers what the planner needs from the stored data. An application's own booking is always left
// out, so that it doesn't stand in the way of a move.
import error
import ./accompanists { Workload }
import ./music { Piece }
import ./panels { Panel }
import ./planner { Audition, Choices, Diaries, Diary, longest_visit }
import ./state { Key, State }
import ./teachers
import ./times { Span }

// Returns the audition that this application could have at `start`, or fails with the reason.
pub fn propose(state: State, key: Key, start: Moment, now: Moment) -> Audition {
  choices = choices_for(state, key)
  diaries = diaries_for(state, key, choices, Span { start, end: start + planner.step })
  planner.plan(choices, diaries, diaries.taken_by(key.applicant), start, now)
    else fail error.conflict("That time isn't on offer.", code: "time_unavailable")
}

// How many days one page of offers searches, not counting those that it can skip.
const days_per_page = 14

// `next` is where to search from for more, or none if there can't be any.
pub data Offers { auditions: List<Audition>, next: Moment? }

// Returns the earliest auditions that this application could have, starting at `from` or later.
pub fn offers(state: State, key: Key, from: Moment, limit: Int, now: Moment) -> Offers {
  choices = choices_for(state, key)

  // No time will do unless it suits a judge who is on every panel.
  anchor = choices.panels[0].first_where(judge => choices.panels.all(panel => panel.has(judge)))
    else panic("every panel has the usual judges who aren't barred")
  hours = state.hours_of(anchor)

  var auditions = List<Audition>(), next = next_start(hours, max(from, now))
  for _ in 0..days_per_page {
    first = next else break
    day = Span { start: first, end: first + 24h }
    diaries = diaries_for(state, key, choices, day)
    elsewhere = diaries.taken_by(key.applicant)
    while next is some(start) and start < day.end {
      if auditions.size == limit { return Offers { auditions, next } }
      if planner.plan(choices, diaries, elsewhere, start, now) is some(audition) {
        auditions.push(audition)
      }

      next = next_start(hours, start + planner.step)
    }
  }

  Offers { auditions, next }
}

// Returns the first five-minute mark within `hours`, at `from` or later.
fn next_start(hours: [Span], from: Moment) -> Moment? {
  for open in hours {
    start = max(from, open.start).round_up(planner.step)
    if start < open.end { return start }
  }

  none
}

// Fails if no time at all would do.
fn choices_for(state: State, key: Key) -> Choices {
  application = error.found(state.applications.get(key))
  instrument = state.instrument_of(key)
  fair = panels_for(state, key, absent: [])
  if fair.is_empty() {
    fail error.conflict(
      "No panel without a former teacher has enough judges in common with the others.",
      code: "no_fair_panel",
    )
  }

  pianists = pianists_for(state, key, application.repertoire)
  if pianists.is_empty() {
    fail error.conflict(
      "No pianist knows these pieces, or has agreed to learn enough of them.",
      code: "no_pianist",
    )
  }

  Choices {
    panels: fair,
    pianists,
    audition_rooms: instrument.audition_rooms,
    warmup_rooms: instrument.warmup_rooms,
    audition_minutes: instrument.audition_minutes,
    warmup_minutes: instrument.warmup_minutes,
  }
}

// Returns the judges among `judges` who may not hear this application.
pub fn barred_for(state: State, key: Key, judges: [Text]) -> List<Text> {
  teachers.barred_among(state, judges, key.applicant, state.applicant_of(key))
}

// Returns the fair panels for this application that can do without the `absent` judges.
pub fn panels_for(state: State, key: Key, absent: [Text]) -> List<Panel> {
  bench = state.instrument_of(key).bench
  barred = barred_for(state, key, bench.usual + bench.substitutes) + absent
  var others = Set<Panel>()
  for row in state.applications.all_with_key(it => it.instrument, key.instrument) {
    if row.key() != key and row.value().audition is some(audition) {
      _ = others.add(audition.panel)
    }
  }

  var fair = List<Panel>()
  for panel in panels.fair_panels(bench, barred, others.keys()) { fair.push(panel) }
  fair
}

pub fn pianists_for(state: State, key: Key, repertoire: [Piece]) -> List<Text> {
  var workloads = List<Workload>()
  for entry in state.pianists.all() {
    (id, pianist) = (entry.key(), entry.value())
    if id == key.applicant { continue }
    var assigned = Set<Text>()
    for row in state.applications.all_with_key(it => it.pianist, id) {
      if row.key() == key { continue }
      for piece in row.value().repertoire { _ = assigned.add(piece.key) }
    }

    workloads.push(Workload {
      pianist: id,
      knows: pianist.knows.keys,
      assigned,
      max_new_pieces: pianist.max_new_pieces,
    })
  }

  accompanists.willing_pianists(workloads, music.keys_of(repertoire))
}

// Returns those of `people` who could be at this application's audition, at `time`.
pub fn free_among(state: State, key: Key, people: [Text], time: Span) -> List<Text> {
  diaries = diaries_of(state, key, people, [], time)
  people.filter(id => planner.is_free(diaries.people, id, time))
}

// Returns the diaries of the applicant and of all the choices.
fn diaries_for(state: State, key: Key, choices: Choices, starts: Span) -> Diaries {
  judges = Set.of(choices.panels.flat_map(panel => copy panel)).keys()
  people = judges + choices.pianists + [key.applicant]
  diaries_of(state, key, people, choices.audition_rooms + choices.warmup_rooms, starts)
}

// The diaries go only as far as they bear on an audition that starts during `starts`.
fn diaries_of(state: State, key: Key, people: [Text], rooms: [Text], starts: Span) -> Diaries {
  period = Span { start: starts.start - longest_visit, end: starts.end + longest_visit }
  var diaries = Diaries {}
  for id in people { diaries.people[id] = open_during(state.hours_of(id), period) }
  for id in rooms {
    diaries.rooms[id] = open_during(state.room_hours(id), period)
  }

  nearby = state.applications.all_by(it => it.start).from(period.start - longest_visit)
  for row in nearby.before(period.end) {
    if row.key() != key and row.value().audition is some(audition) {
      diaries.record(row.key().applicant, audition)
    }
  }

  diaries
}

fn open_during(hours: [Span], period: Span) -> Diary {
  Diary { open: hours.filter(span => span.overlaps(period)) }
}
