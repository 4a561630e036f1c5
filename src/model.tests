// A slow model of the service's rules, which is written from the spec and tries every combination.
// It reads the stored rows, and shares no code with the program that it checks.
import ./fixtures { minute }
import ./panels { Bench }
import ./planner { Audition }
import ./state { Application, Key, State }

// What an applicant has saved, by title.
pub data Program { titles: List<Text>, alone: List<Text>, own_pianist: Text? }

fn Program.accompanied(self) -> List<Text> { @titles.filter(title => not @alone.has(title)) }

fn Program.for_staff(self) -> List<Text> {
  if @own_pianist is none { @accompanied() } else { [] }
}

// An audition in the model. Times are in minutes.
pub data Booking {
  key: Key,
  program: Program,
  panel: List<Text>,
  pianist: Text?,
  room: Text,
  start: Int,
  end: Int,
  warmup_room: Text,
  warmup_start: Int,
  warmup_end: Int,
}

pub fn Booking.with_substitute(self, judge: Str, substitute: Text?) -> Booking {
  id = substitute else return self
  Booking { ..self, panel: @panel.filter(each => each != judge) + [id] }
}

// What the model keeps for itself, and doesn't read from the State. `leftovers` has each pianist
// and title that still counts from an audition that began and is gone.
pub data Past { now: Int = 0, leftovers: List<(Text, Text)> = [] }

pub fn Past.has_begun(self, booking: Booking) -> Bool { booking.start <= @now }

pub fn Past.leftovers_of(self, pianist: Str) -> List<Text> {
  @leftovers.filter(each => each.0 == pianist).map(each => copy each.1)
}

pub fn Past.record(edit self, before: State, after: State) {
  for earlier in all_bookings(before) {
    if @has_begun(earlier)
        and after.audition_of(earlier.key) is none
        and earlier.pianist is some(id) {
      @leftovers += earlier.program.for_staff().map(title => (copy id, copy title))
    }
  }

  @leftovers.retain(
    ((id, title)) => after.pianists.get(id) is some(pianist) and not pianist.knows.titles.has(title)
  )
}

pub fn in_minutes(moment: Moment) -> Int { moment.seconds() / 60 }

pub fn booking_of(state: State, key: Key, audition: Audition) -> Booking {
  Booking {
    key,
    program: program_of(state, key),
    panel: audition.panel,
    pianist: audition.pianist,
    room: audition.stage.room,
    start: in_minutes(audition.stage.time.start),
    end: in_minutes(audition.stage.time.end),
    warmup_room: audition.warmup.room,
    warmup_start: in_minutes(audition.warmup.time.start),
    warmup_end: in_minutes(audition.warmup.time.end),
  }
}

fn program_of(state: State, key: Key) -> Program {
  Application { repertoire, own_pianist, .. } = state.application_of(key)
  Program {
    titles: repertoire.map(piece => copy piece.title),
    alone: repertoire.filter(piece => piece.is_unaccompanied).map(piece => copy piece.title),
    own_pianist,
  }
}

pub fn all_bookings(state: State) -> List<Booking> {
  state.applications.all()
    .to_list()
    .filter_map(((key, each)) => booking_of(state, key, try each.audition))
}

pub fn all_but(state: State, key: Key) -> List<Booking> {
  all_bookings(state).filter(booking => booking.key != key)
}

pub fn find_booking(state: State, key: Key) -> Booking? {
  booking_of(state, key, try state.audition_of(key))
}

pub fn fits_instrument(state: State, key: Key) -> Bool {
  count = program_of(state, key).accompanied().size
  match state.instrument_of(key).accompaniment {
    :optional => true
    :required => count > 0
    :solo => count == 0
  }
}

// Each of our pianists, and nobody.
fn pianist_choices(state: State) -> List<Text?> {
  state.pianists.all().keys().map(id => some(copy id)) + [none]
}

// Who and what a booking needs, from when until when.
fn needs(booking: Booking) -> List<(Text, Int, Int)> {
  var needed = (booking.panel + [booking.room]).map(id => (copy id, booking.start, booking.end))
  if booking.pianist is some(id) { needed.push((id, booking.start, booking.end)) }
  needed.push((booking.warmup_room, booking.warmup_start, booking.warmup_end))
  needed
}

// The names in these tests are one person's if they end in the same word.
pub fn teachers_of(state: State, key: Key) -> List<Text> {
  applicant = state.applicant_of(key)
  written = applicant.other_teachers.map(name => last_word(name))
  named = state.judges.all().to_list().filter(((_, judge)) => {
    (judge.other_names + [judge.name]).any(name => written.has(last_word(name)))
  })

  applicant.faculty_teachers + applicant.declared_teachers + named.map(((id, _)) => copy id)
}

fn last_word(name: Str) -> Text { name.cut_last(' ').1 else name }

pub fn has_hours(state: State, id: Str, start: Int, end: Int) -> Bool {
  hours = state.availability.get(id) else state.room_hours(id)
  hours.any(open => open.start <= minute(start) and minute(end) <= open.end)
}

pub fn is_legal(state: State, past: Past, booking: Booking, others: [Booking]) -> Bool {
  for (id, start, end) in needs(booking) {
    if past.now < end and not has_hours(state, id, start, end) { return false }
  }

  everyone = (others + [booking]).flat_map(
    each => needs(each) + [(copy each.key.applicant, each.warmup_start, each.end)]
  )
  for i, (id, start, end) in everyone {
    if everyone[..i].any(other => other.0 == id and max(start, other.1) < min(end, other.2)) {
      return false
    }
  }

  (bench, judges) = (state.instrument_of(booking.key).bench, Set.of(booking.panel))
  5 <= booking.start - booking.warmup_end <= 15
    and (past.has_begun(booking) or not judges.has_any(Set.of(teachers_of(state, booking.key))))
    and judges.size == bench.usual.size
    and judges.intersection(Set.of(bench.usual)).size >= bench.min_core
    and others.all(
      other => other.key.instrument != booking.key.instrument
        or judges.intersection(Set.of(other.panel)).size >= bench.min_shared
    )
    and has_right_pianist(state, past, booking, others)
}

fn has_right_pianist(state: State, past: Past, booking: Booking, others: [Booking]) -> Bool {
  if booking.program.for_staff().is_empty() { return booking.pianist is none }
  id = booking.pianist else return false
  pianist = state.pianists.get(id) else return false
  played = (others + [booking])
      .filter(each => each.pianist == id)
      .flat_map(each => each.program.for_staff())
    + past.leftovers_of(id)
  Set.of(played.filter(title => not pianist.knows.titles.has(title))).size <= pianist.max_new_pieces
}

// Every panel of the right size that can be drawn from `judges`.
pub fn panels_from(bench: Bench, judges: [Text]) -> List<List<Text>> {
  var subsets: List<List<Text>> = [[]]
  for judge in Set.of(judges) { subsets += subsets.map(subset => subset + [judge]) }
  subsets.filter(panel => panel.size == bench.usual.size)
}

// Every panel that keeps the usual judges who neither taught the applicant nor are the applicant.
fn possible_panels(state: State, key: Key) -> List<List<Text>> {
  bench = state.instrument_of(key).bench
  ruled_out = teachers_of(state, key) + [key.applicant]
  panels_from(bench, (bench.usual + bench.substitutes).filter(judge => not ruled_out.has(judge)))
    .filter(panel => bench.usual.all(judge => panel.has(judge) or ruled_out.has(judge)))
}

pub fn is_possible(state: State, past: Past, key: Key, start: Int, others: [Booking]) -> Bool {
  if find_booking(state, key) is some(booked)
      and (past.has_begun(booked) or booked.start == start) {
    return false
  }

  (instrument, program) = (state.instrument_of(key), program_of(state, key))
  for panel in possible_panels(state, key) {
    for pianist in pianist_choices(state) {
      for room in instrument.audition_rooms {
        for warmup_room in instrument.warmup_rooms {
          for gap in 5..=15 by 5 {
            booking = Booking {
              key,
              program,
              panel,
              pianist,
              room,
              start,
              end: start + instrument.audition_minutes,
              warmup_room,
              warmup_start: start - gap - instrument.warmup_minutes,
              warmup_end: start - gap,
            }

            if past.now <= booking.warmup_start and is_legal(state, past, booking, others) {
              return true
            }
          }
        }
      }
    }
  }

  false
}

// The pianists who could play this program at this booking, which is just none if it needs nobody.
pub fn able_pianists(state: State, past: Past, earlier: Booking, program: Program) -> List<Text?> {
  others = all_but(state, earlier.key)
  pianist_choices(state)
    .filter(pianist => is_legal(state, past, Booking { ..earlier, program, pianist }, others))
}

// How many of these pieces the pianist doesn't know, isn't learning and has no leftover of.
pub fn extra_work(state: State, past: Past, pianist: Text?, program: Program) -> Int {
  id = pianist else return 0
  knows = state.pianists.get(id)?.knows else panic("this is a pianist's id")
  theirs = all_bookings(state).filter(booking => booking.pianist == pianist)
  in_hand = theirs.flat_map(booking => booking.program.for_staff()) + past.leftovers_of(id)
  program.for_staff().count(title => not knows.titles.has(title) and not in_hand.has(title))
}

// The panels that could take over a booking. Only the office may unseat a usual judge who didn't
// teach the applicant.
pub fn possible_mends(
  state: State,
  past: Past,
  earlier: Booking,
  others: [Booking],
) -> List<List<Text>> {
  (bench, taught) = (state.instrument_of(earlier.key).bench, teachers_of(state, earlier.key))
  staying = earlier.panel.filter(judge => bench.usual.has(judge) and not taught.has(judge))
  panels_from(bench, bench.usual + bench.substitutes + earlier.panel).filter(panel => {
    staying.all(judge => panel.has(judge))
      and is_legal(state, past, Booking { ..earlier, panel }, others)
  })
}

// The substitutes who could take the judge's seat, if the other bookings were `others`.
pub fn able_substitutes(
  state: State,
  past: Past,
  earlier: Booking,
  judge: Str,
  others: [Booking],
) -> List<Text> {
  state.instrument_of(earlier.key).bench.substitutes.filter(id => {
    not earlier.panel.has(id) and is_legal(state, past, earlier.with_substitute(judge, id), others)
  })
}
