// Compares scheduling with a slow model, which is written from the spec and tries every
// combination.
import random
import ./cover
import ./fixtures { during, letters, minute, small_school, why_refused }
import ./music { Accompaniment, Piece }
import ./offers
import ./panels { Bench }
import ./repairs
import ./staffing
import ./state { Applicant, Application, Instrument, Judge, Pianist }

// What an applicant has saved, by title.
data Program { titles: List<Text>, alone: List<Text>, own_pianist: Text? }

fn Program.accompanied(self) -> List<Text> { @titles.filter(title => not @alone.has(title)) }

fn Program.for_staff(self) -> List<Text> {
  if @own_pianist is none { @accompanied() } else { [] }
}

// An audition in the model. Times are in minutes.
data Booking {
  key: Key,
  program: Program,
  panel: List<Text>,
  pianist: Text?,
  room: Text,
  start: Int,
  end: Int,
  warmup_room: Text,
  warmup_start: Int,
  warmup_end: Int,
}

// What the model keeps for itself, and doesn't read from the State. `learned` has each pianist and
// title that still counts from an audition that began and is gone.
data Past { now: Int = 0, learned: List<(Text, Text)> = [] }

fn Past.has_begun(self, booking: Booking) -> Bool { booking.start <= @now }

fn Past.learned_by(self, pianist: Str) -> List<Text> {
  @learned.filter(each => each.0 == pianist).map(each => copy each.1)
}

fn Past.record(edit self, before: State, after: State) {
  for was in all_bookings(before) {
    if @has_begun(was) and after.audition_of(was.key) is none and was.pianist is some(id) {
      @learned += was.program.for_staff().map(title => (copy id, copy title))
    }
  }

  @learned.retain(
    ((id, title)) => after.pianists.get(id) is some(pianist) and not pianist.knows.titles.has(title)
  )
}

fn in_minutes(moment: Moment) -> Int { moment.seconds() / 60 }

fn booking_of(state: State, key: Key, audition: Audition) -> Booking {
  Booking {
    key,
    program: program_of(state, key),
    panel: audition.panel,
    pianist: audition.pianist,
    room: audition.stage.room,
    start: in_minutes(audition.stage.time.start),
    end: in_minutes(audition.stage.time.end),
    warmup_room: audition.warmup.room,
    warmup_start: in_minutes(audition.warmup.time.start),
    warmup_end: in_minutes(audition.warmup.time.end),
  }
}

fn program_of(state: State, key: Key) -> Program {
  Application { repertoire, own_pianist, .. } = state.application_of(key)
  Program {
    titles: repertoire.map(piece => copy piece.title),
    alone: repertoire.filter(piece => piece.is_unaccompanied).map(piece => copy piece.title),
    own_pianist,
  }
}

fn fits_instrument(state: State, key: Key) -> Bool {
  count = program_of(state, key).accompanied().size
  match state.instrument_of(key).accompaniment {
    :optional => true
    :required => count > 0
    :solo => count == 0
  }
}

// Each of our pianists, and nobody.
fn pianist_choices(state: State) -> List<Text?> {
  state.pianists.all().keys().map(id => some(copy id)) + [none]
}

fn all_bookings(state: State) -> List<Booking> {
  state.applications.all()
    .to_list()
    .filter_map(((key, each)) => booking_of(state, key, try each.audition))
}

// Who and what a booking needs, from when until when.
fn needs(booking: Booking) -> List<(Text, Int, Int)> {
  var needed = (booking.panel + [booking.room]).map(id => (copy id, booking.start, booking.end))
  if booking.pianist is some(id) { needed.push((id, booking.start, booking.end)) }
  needed.push((booking.warmup_room, booking.warmup_start, booking.warmup_end))
  needed
}

// The names in these tests are one person's if they end in the same word.
fn teachers_of(state: State, key: Key) -> List<Text> {
  applicant = state.applicant_of(key)
  written = applicant.other_teachers.map(name => last_word(name))
  named = state.judges.all().to_list().filter(((_, judge)) => {
    (judge.other_names + [judge.name]).any(name => written.has(last_word(name)))
  })

  applicant.faculty_teachers + applicant.declared_teachers + named.map(((id, _)) => copy id)
}

fn last_word(name: Str) -> Text { name.cut_last(' ').1 else name }

fn is_legal(state: State, past: Past, booking: Booking, others: [Booking]) -> Bool {
  for (id, start, end) in needs(booking) {
    hours = state.availability.get(id) else state.room_hours(id)
    if past.now < end
        and not hours.any(open => open.start <= minute(start) and minute(end) <= open.end) {
      return false
    }
  }

  everyone = (others + [booking]).flat_map(
    each => needs(each) + [(copy each.key.applicant, each.warmup_start, each.end)]
  )
  for i, (id, start, end) in everyone {
    if everyone[..i].any(other => other.0 == id and max(start, other.1) < min(end, other.2)) {
      return false
    }
  }

  (bench, judges) = (state.instrument_of(booking.key).bench, Set.of(booking.panel))
  5 <= booking.start - booking.warmup_end <= 15
    and (past.has_begun(booking) or not judges.has_any(Set.of(teachers_of(state, booking.key))))
    and judges.size == bench.usual.size
    and judges.intersection(Set.of(bench.usual)).size >= bench.min_core
    and others.all(
      other => other.key.instrument != booking.key.instrument
        or judges.intersection(Set.of(other.panel)).size >= bench.min_shared
    )
    and has_right_pianist(state, past, booking, others)
}

fn has_right_pianist(state: State, past: Past, booking: Booking, others: [Booking]) -> Bool {
  if booking.program.for_staff().is_empty() { return booking.pianist is none }
  id = booking.pianist else return false
  pianist = state.pianists.get(id) else return false
  played = (others + [booking])
      .filter(each => each.pianist == id)
      .flat_map(each => each.program.for_staff())
    + past.learned_by(id)
  Set.of(played.filter(title => not pianist.knows.titles.has(title))).size <= pianist.max_new_pieces
}

// Every panel of the right size that can be drawn from `judges`.
fn panels_from(bench: Bench, judges: [Text]) -> List<List<Text>> {
  var subsets: List<List<Text>> = [[]]
  for judge in Set.of(judges) { subsets += subsets.map(subset => subset + [judge]) }
  subsets.filter(panel => panel.size == bench.usual.size)
}

// Every panel that keeps the usual judges who neither taught the applicant nor are the applicant.
fn possible_panels(state: State, key: Key) -> List<List<Text>> {
  bench = state.instrument_of(key).bench
  ruled_out = teachers_of(state, key) + [key.applicant]
  panels_from(bench, (bench.usual + bench.substitutes).filter(judge => not ruled_out.has(judge)))
    .filter(panel => bench.usual.all(judge => panel.has(judge) or ruled_out.has(judge)))
}

fn is_possible(state: State, past: Past, key: Key, start: Int, others: [Booking]) -> Bool {
  if find_booking(state, key) is some(booked)
      and (past.has_begun(booked) or booked.start == start) {
    return false
  }

  (instrument, program) = (state.instrument_of(key), program_of(state, key))
  for panel in possible_panels(state, key) {
    for pianist in pianist_choices(state) {
      for room in instrument.audition_rooms {
        for warmup_room in instrument.warmup_rooms {
          for gap in 5..=15 by 5 {
            booking = Booking {
              key,
              program,
              panel,
              pianist,
              room,
              start,
              end: start + instrument.audition_minutes,
              warmup_room,
              warmup_start: start - gap - instrument.warmup_minutes,
              warmup_end: start - gap,
            }

            if past.now <= booking.warmup_start and is_legal(state, past, booking, others) {
              return true
            }
          }
        }
      }
    }
  }

  false
}

// The cello shares a judge, substitutes and rooms with the violin, and its judge y is a pianist
// too. The pianist q and the judge x are also applicants.
type Who = ann | bo | q | x
type Played = violin | cello
type Teacher = a | b | c | x | y
type Resource = a | c | x | y | p | hall | studio
type Work = k | l | m | n
type Mark = Int where 0 <= it <= 36
type Surname = weiss | neri
type Accompanist = p | q | y
type Few = Int where 0 <= it <= 3
type Manner = accompanied | first_alone | all_alone | with_kim

fn Manner.program(self, first: Work, second: Work) -> Program {
  titles = Set.of([Text(first.name), Text(second.name)]).keys()
  alone: List<Text> = match self {
    :accompanied | :with_kim => []
    :first_alone => [first.name]
    :all_alone => titles
  }

  Program { titles, alone, own_pianist: if self is :with_kim { "Kim" } else { none } }
}

type Step =
  | book(Who, Played, Mark)
  | cancel(Who, Played)
  | name_teacher(Who, Teacher)
  | write_teacher(Who, Surname)
  | declare_pupil(Teacher, Who)
  | forget_teachers(Who)
  | rename(Teacher, Surname, is_other_name: Bool)
  | play(Who, Played, Work, Work, Manner)
  | close(Resource, Mark)
  | agree(Accompanist, knows: Work, max_new_pieces: Few)
  | set_bench(Played, Lineup)
  | rearrange(Played, audition: Few, warmup: Few)
  | set_accompaniment(Played, Accompaniment)
  | reseat(booking: Mark, panel: Mark, Accompanist?)
  | cover(Teacher, from: Mark, length: Mark)
  | wait(Few)

table Lineup | usual: Str | substitutes: Str | min_core: Int | min_shared: Int {
  strict     | "abc"      | "xy"             | 3             | 3
  normal     | "abc"      | "xy"             | 2             | 2
  loose      | "abc"      | "yx"             | 1             | 1
  without_x  | "abc"      | "y"              | 1             | 1
  reshuffled | "abx"      | "cy"             | 2             | 1
  duo        | "cy"       | "xba"            | 1             | 1
}

fn Lineup.bench(self) -> Bench {
  Bench {
    usual: letters(@usual),
    substitutes: letters(@substitutes),
    min_core: @min_core,
    min_shared: @min_shared,
  }
}

// The other steps make their own choices, which the rules never have cause to refuse. So news of a
// teacher is accepted however and whenever it comes.
fn Step.may_be_refused(self, begun: [Booking], all_fit: Bool) -> Bool {
  if self is :play(who, played, _, _, _) {
    return not all_fit or begun.any(it => it.key == key_of(who, played))
  }

  self is :close(_, _)
    | :agree(_, _, _)
    | :set_bench(_, _)
    | :set_accompaniment(_, _)
    | :reseat(_, _, _)
}

type Steps = List<Step> where it.size <= 24

fn key_of(who: Who, played: Played) -> Key { Key { applicant: who.name, instrument: played.name } }

fn crowded_school() -> State {
  var state = small_school()
  state.pianists.put("y", Pianist { name: "y", knows: music.library(["k"]), max_new_pieces: 1 })

  state.instruments.put("cello", Instrument {
    name: "Cello",
    bench: Bench { usual: letters("cy"), substitutes: letters("xb"), min_core: 1, min_shared: 1 },
    audition_minutes: 30,
    warmup_minutes: 10,
    audition_rooms: ["annex"],
    warmup_rooms: ["studio", "hall"],
  })

  for who in Who.all {
    state.applicants.put(who.name, Applicant { name: who.name })
    for played in Played.all {
      state.applications.put(key_of(who, played), Application {
        repertoire: Frozen.of(music.distinct_pieces(["k"])),
      })
    }
  }

  state
}

// How many of these pieces the pianist doesn't know, hasn't learned and isn't learning.
fn extra_work(state: State, past: Past, pianist: Text?, program: Program) -> Int {
  id = pianist else return 0
  knows = state.pianists.get(id)?.knows else panic("this is a pianist's id")
  theirs = all_bookings(state).filter(booking => booking.pianist == pianist)
  in_hand = theirs.flat_map(booking => booking.program.for_staff()) + past.learned_by(id)
  program.for_staff().count(title => not knows.titles.has(title) and not in_hand.has(title))
}

fn expect_least_extra_work(state: State, past: Past, booking: Booking) {
  able = able_pianists(state, past, booking, booking.program)
  expect able.map(pianist => extra_work(state, past, pianist, booking.program)).min()
    == extra_work(state, past, booking.pianist, booking.program)
}

// Checks the offers against the model and against what booking each gives, and books the first
// that's at `mark` or later.
fn book_an_offer(edit state: State, past: Past, key: Key, mark: Int) {
  others = all_but(state, key)
  offered = offers.earliest(
    state,
    key,
    minute(past.now),
    200,
    minute(past.now),
  ).auditions catch error.Error { status: 409, .. } {
    List<Audition>()
  }

  possible =
    List.filled_by(37, i => 5 * i).filter(start => is_possible(state, past, key, start, others))
  expect offered.map(audition => in_minutes(audition.stage.time.start)) == possible
  expect offered.all(audition => is_legal(state, past, booking_of(state, key, audition), others))
  for offer in offered {
    var after = copy state
    book(edit after, key, offer.stage.time.start, minute(past.now))
    expect after.audition_of(key) == offer
  }

  chosen =
    offered.first_where(audition => audition.stage.time.start >= minute(5 * mark)) else return
  expect_least_extra_work(state, past, booking_of(state, key, chosen))
  state.set_audition(key, chosen)
}

// Gives one of the bookings any panel that the office could ask for.
fn reseat(edit state: State, booking: Int, panel: Int, pianist: Text?) {
  booked = all_bookings(state)
  if booked.is_empty() { return }
  key = booked[booking % booked.size].key
  (bench, audition) =
    (state.instrument_of(key).bench, state.audition_of(key) else panic("it's booked"))
  judges = (bench.usual + bench.substitutes + audition.panel).filter(judge => pianist != judge)
  choices = panels_from(bench, judges)
  state.set_audition(key, Audition { ..audition, panel: choices[panel % choices.size], pianist })
}

fn Booking.with_substitute(self, judge: Str, substitute: Text?) -> Booking {
  id = substitute else return self
  Booking { ..self, panel: @panel.filter(each => each != judge) + [id] }
}

// The substitutes who could take the judge's seat, if the other bookings were `others`.
fn able_substitutes(
  state: State,
  past: Past,
  was: Booking,
  judge: Str,
  others: [Booking],
) -> List<Text> {
  state.instrument_of(was.key).bench.substitutes.filter(id => {
    not was.panel.has(id) and is_legal(state, past, was.with_substitute(judge, id), others)
  })
}

// Covers for the judge, and checks what that did against the model.
fn cover_for(edit state: State, past: Past, judge: Str, from: Int, to: Int) {
  before = copy state
  missed = all_bookings(before)
    .filter(
      it => it.panel.has(judge) and not past.has_begun(it) and from < it.end and it.start < to
    )
    .sorted_by(it => it.start)
  rest = all_bookings(before).filter(it => not missed.has(it))

  outcomes = cover.arrange(edit state, judge, during(from, to), minute(past.now))
  expect outcomes.map(it => copy it.key) == missed.map(it => copy it.key)
  left = List.filled_by(missed.size, i => missed[i].with_substitute(judge, outcomes[i].substitute))
  expect all_bookings(state) == (rest + left).sorted_by(it => copy it.key)

  // Nobody is passed over whom the office could have seated, by going through them one at a time.
  for at, was in missed {
    listed = before.instrument_of(was.key).bench.substitutes
    passed_over = match outcomes[at].substitute {
      some(id) => listed[..listed.find(id) else panic("only a substitute is seated")]
      none => listed[..]
    }

    able = able_substitutes(before, past, was, judge, rest + left[..at] + missed[at + 1..])
    expect not passed_over.any(id => able.has(id))
  }

  // If they can all have their first choices, they do.
  first_choices = missed.map(was => {
    was.with_substitute(judge, able_substitutes(before, past, was, judge, rest).first())
  })

  if first_choices.all(it => is_legal(before, past, it, first_choices.filter(each => each != it))) {
    expect left == first_choices
  }
}

fn change_teachers(edit state: State, past: Past, who: Who, change: fn(edit Applicant)) {
  _ = state.applicants.update(who.name, change)
  repairs.keep_impartial(edit state, state.keys_of(who.name), minute(past.now))
}

fn take_step(edit state: State, past: Past, step: Step) {
  match step {
    :book(who, played, mark) => book_an_offer(edit state, past, key_of(who, played), mark)
    :cancel(who, played) => {
      state.remember_pieces(key_of(who, played), minute(past.now))
      state.cancel_audition(key_of(who, played), :by_applicant)
    }
    :name_teacher(who, teacher) =>
      change_teachers(edit state, past, who, it => it.faculty_teachers.push_unique(teacher.name))
    :write_teacher(who, surname) =>
      change_teachers(edit state, past, who, it => it.other_teachers = ["Dr. {surname.name}"])
    :declare_pupil(teacher, who) =>
      change_teachers(edit state, past, who, it => it.declared_teachers.push_unique(teacher.name))
    :forget_teachers(who) => state.applicants.put(who.name, Applicant { name: who.name })
    :rename(judge, surname, is_other_name) => {
      state.judges.put(
        judge.name,
        if is_other_name {
          Judge { name: "Eva Adler", other_names: ["Eva {surname.name}"] }
        } else {
          Judge { name: "Eva {surname.name}" }
        },
      )

      repairs.keep_from_pupils(edit state, judge.name, minute(past.now))
    }
    :play(who, played, first, second, manner) => {
      program = manner.program(first, second)
      pieces = program.titles.map(title => Piece {
        title,
        key: title,
        is_unaccompanied: program.alone.has(title),
      })

      _ = state.applications.update(key_of(who, played), it => {
        it.repertoire = Frozen.of(pieces)
        it.own_pianist = program.own_pianist
      })

      staffing.keep_accompanied(edit state, key_of(who, played))
    }
    :close(resource, mark) => {
      hours: List<Span> = [during(-1, 5 * mark), during(5 * mark + 12, 195)]
      if not state.rooms.update(resource.name, room => room.hours = hours) {
        state.availability.put(resource.name, hours)
      }
    }
    :agree(pianist, work, max_new_pieces) => {
      knows = music.library([work.name])
      _ = state.pianists.update(pianist.name, it => it.agree(knows, max_new_pieces))
    }
    :set_bench(played, lineup) =>
      _ = state.instruments.update(played.name, it => it.bench = lineup.bench())
    :rearrange(played, audition, warmup) => _ = state.instruments.update(played.name, it => {
      it.audition_minutes = 5 + 15 * audition
      it.warmup_minutes = 5 + 15 * warmup
      swap(edit it.audition_rooms, edit it.warmup_rooms)
    })
    :set_accompaniment(played, setting) =>
      _ = state.instruments.update(played.name, it => it.accompaniment = setting)
    :reseat(booking, panel, pianist) =>
      reseat(edit state, booking, panel, pianist.map(it => Text(it.name)))
    :cover(judge, from, length) =>
      cover_for(edit state, past, judge.name, 5 * from, 5 * (from + length + 1))
    :wait(_) => {}
  }
}

fn all_but(state: State, key: Key) -> List<Booking> {
  all_bookings(state).filter(booking => booking.key != key)
}

fn find_booking(state: State, key: Key) -> Booking? {
  booking_of(state, key, try state.audition_of(key))
}

// The panels that could take over a booking. Only the office may unseat a usual judge who didn't
// teach the applicant.
fn relief_panels(state: State, past: Past, was: Booking, others: [Booking]) -> List<List<Text>> {
  (bench, taught) = (state.instrument_of(was.key).bench, teachers_of(state, was.key))
  staying = was.panel.filter(judge => bench.usual.has(judge) and not taught.has(judge))
  panels_from(bench, bench.usual + bench.substitutes + was.panel).filter(panel => {
    staying.all(judge => panel.has(judge))
      and is_legal(state, past, Booking { ..was, panel }, others)
  })
}

// Expects that a booking with a teacher on its panel changes only its panel, or else is canceled
// because no other would do.
fn expect_relieved(before: State, after: State, past: Past, was: Booking) {
  relief = relief_panels(after, past, was, all_but(after, was.key))
  if find_booking(after, was.key) is some(now) {
    expect now == Booking { ..was, panel: now.panel }
    expect relief.any(panel => panel.sorted() == now.panel.sorted())
    return
  }

  // A judge who was to be auditioning then isn't free, even if this change goes on to cancel that.
  auditioning = all_bookings(before)
    .filter(other => other.warmup_start < was.end and was.start < other.end)
    .map(other => copy other.key.applicant)
  expect relief.filter(panel => not panel.any(judge => auditioning.has(judge))) == []
  expect after.applications.get(was.key)?.canceled == :former_teacher
}

// The pianists who could play this program at this booking, which is just none if it needs nobody.
fn able_pianists(state: State, past: Past, was: Booking, program: Program) -> List<Text?> {
  others = all_but(state, was.key)
  pianist_choices(state)
    .filter(pianist => is_legal(state, past, Booking { ..was, program, pianist }, others))
}

// Expects that the step has changed this booking no more than it had to.
fn expect_least_change(before: State, after: State, past: Past, step: Step, was: Booking) {
  match step {
    :book(who, played, _) | :cancel(who, played) if key_of(who, played) == was.key => {}
    :reseat(_, _, _) | :cover(_, _, _) => {}
    :play(who, played, first, second, manner) if key_of(who, played) == was.key => {
      program = manner.program(first, second)
      able = able_pianists(before, past, was, program)
      now = find_booking(after, was.key) else panic("a save keeps its audition")
      expect now == Booking { ..was, program, pianist: now.pianist }
        and (now.pianist == was.pianist) == able.has(was.pianist)
      if now.pianist != was.pianist { expect_least_extra_work(before, past, now) }
    }
    else => if not past.has_begun(was)
        and teachers_of(after, was.key).any(judge => was.panel.has(judge)) {
      expect_relieved(before, after, past, was)
    } else {
      expect find_booking(after, was.key) == was
    }
  }
}

// Expects that the offers and the repairs are just the model's, and that the rules refuse just what
// it does.
fn compare_with_model(steps: [Step]) {
  var state = crowded_school(), past = Past {}
  for step in steps {
    if step is :wait(marks) { past.now += 5 * marks }
    var after = copy state
    take_step(edit after, past, step) catch error.Error { status: 409, .. } {
      expect step is :play(who, played, first, second, manner)
        and find_booking(state, key_of(who, played)) is some(was)
        and (able_pianists(state, past, was, manner.program(first, second)).is_empty()
          or (past.has_begun(was) and was.program != manner.program(first, second)))
      continue
    }

    for was in all_bookings(state) { expect_least_change(state, after, past, step, was) }
    var later = copy past
    later.record(state, after)
    booked = all_bookings(after)
    begun = all_bookings(state).filter(booking => past.has_begun(booking))
    keeps_begun = step is :cancel(_, _) or begun.all(booking => booked.has(booking))

    // What a pianist has learned counts even if they have no booking left.
    keeps_limits = after.pianists.all()
      .to_list()
      .all(((id, pianist)) => Set.of(later.learned_by(id)).size <= pianist.max_new_pieces)
    all_fit = after.applications.all().keys().all(key => fits_instrument(after, key))
    is_all_legal = keeps_begun
      and all_fit
      and keeps_limits
      and booked.all(
        booking => is_legal(after, later, booking, booked.filter(other => other.key != booking.key))
      )
    expect is_all_legal == (why_refused(state, after, now: past.now, rules: :audition_rules) == "")
    expect is_all_legal or step.may_be_refused(begun, all_fit)
    if is_all_legal {
      state = after
      past = later
    }
  }
}

test "scheduling agrees with the model" (steps: Steps) {
  set_time_limit(120s)
  compare_with_model(steps)
}

fn one_of<T: Copy>(edit rng: random.Rng, items: [T]) -> T { copy items[rng.below(items.size)] }

// Generated steps seldom fill the day, so here half of the steps are bookings.
test "scheduling agrees with the model on a busy day" {
  set_time_limit(120s)
  var rng = random.new(u64(each(0..20))), steps = List<Step>()
  for _ in 0..30 {
    (who, played, mark) = (one_of(edit rng, Who.all), one_of(edit rng, Played.all), rng.below(37))
    steps.push(match rng.below(10) {
      0 | 1 => :name_teacher(who, one_of(edit rng, Teacher.all))
      2 | 3 =>
        :play(who, played, one_of(edit rng, Work.all), one_of(edit rng, Work.all), :accompanied)
      4 => :close(one_of(edit rng, Resource.all), mark)
      else => :book(who, played, mark)
    })
  }

  compare_with_model(steps)
}

// This day begins with bookings, and then changes what they rest on.
test "scheduling agrees with the model as the school changes around its bookings" {
  set_time_limit(120s)
  var rng = random.new(u64(each(0..400))), steps = List<Step>()
  for count in 0..40 {
    (who, played, mark) = (one_of(edit rng, Who.all), one_of(edit rng, Played.all), rng.below(37))
    (judge, surname) = (one_of(edit rng, Teacher.all), one_of(edit rng, Surname.all))
    (pianist, work) = (one_of(edit rng, Accompanist.all), one_of(edit rng, Work.all))
    steps.push(match if count < 4 { 0 } else { rng.below(18) } {
      0..=2 => :book(who, played, mark / 2)
      3 => :name_teacher(who, judge)
      4 | 5 => :write_teacher(who, surname)
      6 => :declare_pupil(judge, who)
      7 => :forget_teachers(who)
      8 | 9 => :rename(judge, surname, mark % 2 == 0)
      10 | 11 => :play(who, played, work, one_of(edit rng, Work.all), :accompanied)
      12 => :agree(pianist, work, rng.below(4))
      13 => :set_bench(played, one_of(edit rng, Lineup.all))
      14 => :rearrange(played, rng.below(4), rng.below(4))
      else => :reseat(mark, rng.below(37), pianist)
    })
  }

  compare_with_model(steps)
}

// This day begins with early bookings, which start while the changes come.
test "scheduling agrees with the model as auditions begin" {
  set_time_limit(120s)
  var rng = random.new(u64(each(0..200))), steps = List<Step>()
  for count in 0..50 {
    (who, played, mark) = (one_of(edit rng, Who.all), one_of(edit rng, Played.all), rng.below(37))
    (judge, surname) = (one_of(edit rng, Teacher.all), one_of(edit rng, Surname.all))
    (pianist, work) = (one_of(edit rng, Accompanist.all), one_of(edit rng, Work.all))
    steps.push(match if count < 5 { 0 } else { rng.below(20) } {
      0..=2 => :book(who, played, mark / 4)
      3 => :name_teacher(who, judge)
      4 => :write_teacher(who, surname)
      5 => :declare_pupil(judge, who)
      6 => :forget_teachers(who)
      7 => :rename(judge, surname, mark % 2 == 0)
      8 | 9 => :play(who, played, work, one_of(edit rng, Work.all), :accompanied)
      10 => :agree(pianist, work, rng.below(4))
      11 => :reseat(mark, rng.below(37), pianist)
      12 => :close(one_of(edit rng, Resource.all), mark)
      13..=15 => :cancel(who, played)
      else => :wait(1 + rng.below(3))
    })
  }

  compare_with_model(steps)
}

// On this day applicants keep changing how they play, before and after their auditions begin.
test "scheduling agrees with the model as pianists are needed and released" {
  set_time_limit(120s)
  var rng = random.new(u64(each(0..200))), steps = List<Step>()
  for count in 0..60 {
    (who, played, mark) = (one_of(edit rng, Who.all), one_of(edit rng, Played.all), rng.below(37))
    (pianist, work) = (one_of(edit rng, Accompanist.all), one_of(edit rng, Work.all))
    steps.push(match if 6 <= count < 12 { 0 } else { rng.below(20) } {
      0 | 1 => :book(who, played, mark / 2)
      2 => :name_teacher(who, one_of(edit rng, Teacher.all))
      3 => :agree(pianist, work, rng.below(3))
      4 => :reseat(mark, rng.below(37), if mark % 2 == 0 { pianist } else { none })
      5 => :close(one_of(edit rng, Resource.all), mark)
      6 => :cancel(who, played)
      7 => :set_accompaniment(played, one_of(edit rng, Accompaniment.all))
      8 | 9 => :wait(1 + rng.below(3))
      else => :play(who, played, work, one_of(edit rng, Work.all), one_of(edit rng, Manner.all))
    })
  }

  compare_with_model(steps)
}

// On this day the panels come to differ, and their judges keep falling ill.
test "scheduling agrees with the model as absent judges are covered" {
  set_time_limit(120s)
  var rng = random.new(u64(each(0..200))), steps = List<Step>()
  steps.push(:set_bench(:violin, one_of(edit rng, [Lineup.normal, :loose, :reshuffled, :duo])))
  for count in 0..50 {
    (who, played, mark) = (one_of(edit rng, Who.all), one_of(edit rng, Played.all), rng.below(37))
    judge = one_of(edit rng, Teacher.all)
    steps.push(match if count < 7 { 0 } else { rng.below(20) } {
      0 => :book(who, played, mark / 2)
      1 => :name_teacher(who, judge)
      2 => :close(one_of(edit rng, Resource.all), mark)
      3 => :wait(1 + rng.below(3))
      4..=13 => :reseat(mark, rng.below(37), one_of(edit rng, Accompanist.all))
      14..=16 => :cover(judge, 0, 36)
      else => :cover(judge, mark / 2, rng.below(20))
    })
  }

  compare_with_model(steps)
}
