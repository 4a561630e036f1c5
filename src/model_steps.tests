// Drives the program through a list of steps, and holds its offers, bookings, mends, covers,
// changes of pianist and guards to the slow model.
import error
import ./cover
import ./fixtures { during, letters, minute, small_school, why_refused }
import ./mending
import ./model {
  able_pianists, able_substitutes, all_bookings, all_but, Booking, booking_of, extra_work,
  find_booking, fits_instrument, has_hours, in_minutes, is_legal, is_possible, panels_from, Past,
  Program, possible_mends, teachers_of,
}
import ./music { Accompaniment, Piece }
import ./offers
import ./panels { Bench }
import ./planner { Audition }
import ./scheduling
import ./staffing
import ./state { Applicant, Application, Instrument, Judge, Key, Pianist, State }
import ./times { Span }

// The cello shares a judge, substitutes and rooms with the violin, and its judge y is a pianist
// too. The pianist q and the judge x are also applicants.
pub type Who = ann | bo | q | x
pub type Played = violin | cello
pub type Teacher = a | b | c | x | y
pub type Resource = a | c | x | y | p | hall | studio
pub type Work = k | l | m | n
pub type Mark = Int where 0 <= it <= 36
pub type Surname = weiss | neri
pub type Accompanist = p | q | y
pub type Few = Int where 0 <= it <= 3
pub type Manner = accompanied | first_alone | all_alone | with_kim

fn Manner.program(self, first: Work, second: Work) -> Program {
  titles = Set.of([Text(first.name), Text(second.name)]).keys()
  alone: List<Text> = match self {
    :accompanied | :with_kim => []
    :first_alone => [first.name]
    :all_alone => titles
  }

  Program { titles, alone, own_pianist: if self is :with_kim { "Kim" } else { none } }
}

pub type Step =
  | book(Who, Played, Mark)
  | cancel(Who, Played)
  | name_teacher(Who, Teacher)
  | write_teacher(Who, Surname)
  | declare_pupil(Teacher, Who)
  | forget_teachers(Who)
  | rename(Teacher, Surname, is_other_name: Bool)
  | play(Who, Played, Work, Work, Manner)
  | close(Resource, Mark)
  | agree(Accompanist, knows: Work, max_new_pieces: Few)
  | set_bench(Played, Lineup)
  | rearrange(Played, audition: Few, warmup: Few)
  | set_accompaniment(Played, Accompaniment)
  | reseat(booking: Mark, panel: Mark, Accompanist?)
  | cover(Teacher, from: Mark, length: Mark)
  | wait(Few)

pub table Lineup | usual: Str | substitutes: Str | min_core: Int | min_shared: Int {
  strict         | "abc"      | "xy"             | 3             | 3
  normal         | "abc"      | "xy"             | 2             | 2
  loose          | "abc"      | "yx"             | 1             | 1
  without_x      | "abc"      | "y"              | 1             | 1
  reshuffled     | "abx"      | "cy"             | 2             | 1
  duo            | "cy"       | "xba"            | 1             | 1
}

fn Lineup.bench(self) -> Bench {
  Bench {
    usual: letters(@usual),
    substitutes: letters(@substitutes),
    min_core: @min_core,
    min_shared: @min_shared,
  }
}

// The other steps make their own choices, which the rules never have cause to refuse. So news of a
// teacher is accepted however and whenever it comes.
fn Step.may_be_refused(self, begun: [Booking], all_fit: Bool) -> Bool {
  if self is :play(who, played, _, _, _) {
    return not all_fit or begun.any(it => it.key == key_of(who, played))
  }

  self is :close(_, _)
    | :agree(_, _, _)
    | :set_bench(_, _)
    | :set_accompaniment(_, _)
    | :reseat(_, _, _)
}

fn key_of(who: Who, played: Played) -> Key { Key { applicant: who.name, instrument: played.name } }

fn crowded_school() -> State {
  var state = small_school()
  state.pianists.put("y", Pianist { name: "y", knows: music.library(["k"]), max_new_pieces: 1 })

  state.instruments.put("cello", Instrument {
    name: "Cello",
    bench: Bench { usual: letters("cy"), substitutes: letters("xb"), min_core: 1, min_shared: 1 },
    audition_minutes: 30,
    warmup_minutes: 10,
    audition_rooms: ["annex"],
    warmup_rooms: ["studio", "hall"],
  })

  for who in Who.all {
    state.applicants.put(who.name, Applicant { name: who.name })
    for played in Played.all {
      state.applications.put(key_of(who, played), Application {
        repertoire: Frozen.of(music.distinct_pieces(["k"])),
      })
    }
  }

  state
}

// A booking that has ended is legal whatever the hours are, but nobody is chosen outside theirs.
fn expect_least_extra_work(state: State, past: Past, booking: Booking) {
  able = able_pianists(state, past, booking, booking.program)
    .filter(pianist => pianist is not some(id) or has_hours(state, id, booking.start, booking.end))
  expect able.map(pianist => extra_work(state, past, pianist, booking.program)).min()
    == extra_work(state, past, booking.pianist, booking.program)
}

// Checks the offers against the model and against what booking each gives, and books the first
// that's at `mark` or later.
fn book_an_offer(edit state: State, past: Past, key: Key, mark: Int) {
  others = all_but(state, key)
  offered = offers.earliest(
    state,
    key,
    minute(past.now),
    200,
    minute(past.now),
  ).auditions catch error.Error { status: 409, .. } {
    List<Audition>()
  }

  possible =
    List.filled_by(37, i => 5 * i).filter(start => is_possible(state, past, key, start, others))
  expect offered.map(audition => in_minutes(audition.stage.time.start)) == possible
  expect offered.all(audition => is_legal(state, past, booking_of(state, key, audition), others))
  for offer in offered {
    var after = copy state
    scheduling.book(edit after, key, offer.stage.time.start, minute(past.now))
    expect after.audition_of(key) == offer
  }

  chosen =
    offered.first_where(audition => audition.stage.time.start >= minute(5 * mark)) else return
  expect_least_extra_work(state, past, booking_of(state, key, chosen))
  state.set_audition(key, chosen)
}

// Gives one of the bookings any panel that the office could ask for.
fn reseat(edit state: State, booking: Int, panel: Int, pianist: Text?) {
  booked = all_bookings(state)
  if booked.is_empty() { return }
  key = booked[booking % booked.size].key
  (bench, audition) =
    (state.instrument_of(key).bench, state.audition_of(key) else panic("it's booked"))
  judges = (bench.usual + bench.substitutes + audition.panel).filter(judge => pianist != judge)
  choices = panels_from(bench, judges)
  state.set_audition(key, Audition { ..audition, panel: choices[panel % choices.size], pianist })
}

// Covers for the judge, and checks what that did against the model.
fn cover_for(edit state: State, past: Past, judge: Str, from: Int, to: Int) {
  before = copy state
  missed = all_bookings(before)
    .filter(
      it => it.panel.has(judge) and not past.has_begun(it) and from < it.end and it.start < to
    )
    .sorted_by(it => it.start)
  rest = all_bookings(before).filter(it => not missed.has(it))

  outcomes = cover.arrange(edit state, judge, during(from, to), minute(past.now))
  expect outcomes.map(it => copy it.key) == missed.map(it => copy it.key)
  left = List.filled_by(missed.size, i => missed[i].with_substitute(judge, outcomes[i].substitute))
  expect all_bookings(state) == (rest + left).sorted_by(it => copy it.key)

  // Nobody is passed over whom the office could have seated, by going through them one at a time.
  for at, earlier in missed {
    listed = before.instrument_of(earlier.key).bench.substitutes
    passed_over = match outcomes[at].substitute {
      some(id) => listed[..listed.find(id) else panic("only a substitute is seated")]
      none => listed[..]
    }

    able = able_substitutes(before, past, earlier, judge, rest + left[..at] + missed[at + 1..])
    expect not passed_over.any(id => able.has(id))
  }

  // If they can all have their first choices, they do.
  first_choices = missed.map(earlier => {
    earlier.with_substitute(judge, able_substitutes(before, past, earlier, judge, rest).first())
  })

  if first_choices.all(it => is_legal(before, past, it, first_choices.filter(each => each != it))) {
    expect left == first_choices
  }
}

fn change_teachers(edit state: State, past: Past, who: Who, change: fn(edit Applicant)) {
  _ = state.applicants.update(who.name, change)
  mending.mend_panels(edit state, state.keys_of(who.name), minute(past.now))
}

fn take_step(edit state: State, past: Past, step: Step) {
  match step {
    :book(who, played, mark) => book_an_offer(edit state, past, key_of(who, played), mark)
    :cancel(who, played) =>
      state.cancel_audition(key_of(who, played), :by_applicant, minute(past.now))
    :name_teacher(who, teacher) =>
      change_teachers(edit state, past, who, it => it.faculty_teachers.push_unique(teacher.name))
    :write_teacher(who, surname) =>
      change_teachers(edit state, past, who, it => it.other_teachers = ["Dr. {surname.name}"])
    :declare_pupil(teacher, who) =>
      change_teachers(edit state, past, who, it => it.declared_teachers.push_unique(teacher.name))
    :forget_teachers(who) => state.applicants.put(who.name, Applicant { name: who.name })
    :rename(judge, surname, is_other_name) => {
      state.judges.put(
        judge.name,
        if is_other_name {
          Judge { name: "Eva Adler", other_names: ["Eva {surname.name}"] }
        } else {
          Judge { name: "Eva {surname.name}" }
        },
      )

      mending.mend_for_judge(edit state, judge.name, minute(past.now))
    }
    :play(who, played, first, second, manner) => {
      program = manner.program(first, second)
      pieces = program.titles.map(title => Piece {
        title,
        key: title,
        is_unaccompanied: program.alone.has(title),
      })

      _ = state.applications.update(key_of(who, played), it => {
        it.repertoire = Frozen.of(pieces)
        it.own_pianist = program.own_pianist
      })

      staffing.keep_accompanied(edit state, key_of(who, played))
    }
    :close(resource, mark) => {
      hours: List<Span> = [during(-1, 5 * mark), during(5 * mark + 12, 195)]
      if not state.rooms.update(resource.name, room => room.hours = hours) {
        state.availability.put(resource.name, hours)
      }
    }
    :agree(pianist, work, max_new_pieces) => {
      knows = music.library([work.name])
      _ = state.pianists.update(pianist.name, it => it.agree(knows, max_new_pieces))
    }
    :set_bench(played, lineup) =>
      _ = state.instruments.update(played.name, it => it.bench = lineup.bench())
    :rearrange(played, audition, warmup) => _ = state.instruments.update(played.name, it => {
      it.audition_minutes = 5 + 15 * audition
      it.warmup_minutes = 5 + 15 * warmup
      swap(edit it.audition_rooms, edit it.warmup_rooms)
    })
    :set_accompaniment(played, setting) =>
      _ = state.instruments.update(played.name, it => it.accompaniment = setting)
    :reseat(booking, panel, pianist) =>
      reseat(edit state, booking, panel, pianist.map(it => Text(it.name)))
    :cover(judge, from, length) =>
      cover_for(edit state, past, judge.name, 5 * from, 5 * (from + length + 1))
    :wait(_) => {}
  }
}

// Expects that a booking with a teacher on its panel changes only its panel, or else is canceled
// because no other would do.
fn expect_mended(before: State, after: State, past: Past, earlier: Booking) {
  mends = possible_mends(after, past, earlier, all_but(after, earlier.key))
  if find_booking(after, earlier.key) is some(later) {
    expect later == Booking { ..earlier, panel: later.panel }
    expect mends.any(panel => panel.sorted() == later.panel.sorted())
    return
  }

  // A judge who was to be auditioning then isn't free, even if this change goes on to cancel that.
  auditioning = all_bookings(before)
    .filter(other => other.warmup_start < earlier.end and earlier.start < other.end)
    .map(other => copy other.key.applicant)
  expect mends.filter(panel => not panel.any(judge => auditioning.has(judge))) == []
  expect after.applications.get(earlier.key)?.canceled == :former_teacher
}

// Expects that the step has changed this booking no more than it had to.
fn expect_least_change(before: State, after: State, past: Past, step: Step, earlier: Booking) {
  match step {
    :book(who, played, _) | :cancel(who, played) if key_of(who, played) == earlier.key => {}
    :reseat(_, _, _) | :cover(_, _, _) => {}
    :play(who, played, first, second, manner) if key_of(who, played) == earlier.key => {
      program = manner.program(first, second)
      able = able_pianists(before, past, earlier, program)
      later = find_booking(after, earlier.key) else panic("a save keeps its audition")
      expect later == Booking { ..earlier, program, pianist: later.pianist }
        and (later.pianist == earlier.pianist) == able.has(earlier.pianist)
      if later.pianist != earlier.pianist { expect_least_extra_work(before, past, later) }
    }
    else => if not past.has_begun(earlier)
        and teachers_of(after, earlier.key).any(judge => earlier.panel.has(judge)) {
      expect_mended(before, after, past, earlier)
    } else {
      expect find_booking(after, earlier.key) == earlier
    }
  }
}

// Expects that the offers and the mends are just the model's, and that the rules refuse just what
// it does.
pub fn compare_with_model(steps: [Step]) {
  var state = crowded_school(), past = Past {}
  for step in steps {
    if step is :wait(marks) { past.now += 5 * marks }
    var after = copy state
    take_step(edit after, past, step) catch error.Error { status: 409, .. } {
      expect step is :play(who, played, first, second, manner)
        and find_booking(state, key_of(who, played)) is some(earlier)
        and (able_pianists(state, past, earlier, manner.program(first, second)).is_empty()
          or (past.has_begun(earlier) and earlier.program != manner.program(first, second)))
      continue
    }

    for earlier in all_bookings(state) { expect_least_change(state, after, past, step, earlier) }
    var later = copy past
    later.record(state, after)
    booked = all_bookings(after)
    begun = all_bookings(state).filter(booking => past.has_begun(booking))
    keeps_begun = step is :cancel(_, _) or begun.all(booking => booked.has(booking))

    // A pianist's leftovers count even if they have no booking left.
    keeps_limits = after.pianists.all()
      .to_list()
      .all(((id, pianist)) => Set.of(later.leftovers_of(id)).size <= pianist.max_new_pieces)
    all_fit = after.applications.all().keys().all(key => fits_instrument(after, key))
    is_all_legal = keeps_begun
      and all_fit
      and keeps_limits
      and booked.all(
        booking => is_legal(after, later, booking, booked.filter(other => other.key != booking.key))
      )
    expect is_all_legal == (why_refused(state, after, now: past.now, rules: :audition_rules) == "")
    expect is_all_legal or step.may_be_refused(begun, all_fit)
    if is_all_legal {
      state = after
      past = later
    }
  }
}
