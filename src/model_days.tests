// The days on which the program is compared with the slow model.
import random
import ./model_steps {
  Accompanist, compare_with_model, Lineup, Manner, Played, Resource, Step, Surname, Teacher, Who,
  Work,
}
import ./music { Accompaniment }

type Steps = List<Step> where it.size <= 24

test "the program agrees with the model" (steps: Steps) {
  set_time_limit(120s)
  compare_with_model(steps)
}

// The pianist p is learning n already, but wasn't available when Ann played. Her save is refused.
test "the program agrees with the model on new pieces for an audition that has ended" {
  booked: List<Step> = [
    :play(:bo, :cello, :n, :n, :accompanied),
    :book(:bo, :cello, 20),
    :play(:ann, :violin, :k, :k, :with_kim),
    :book(:ann, :violin, 6),
    :close(:p, 4),
  ]
  compare_with_model(
    booked + List.filled(4, Step.wait(3)) + [:play(:ann, :violin, :n, :n, :accompanied)]
  )
}

// Generated steps seldom fill the day, so the other tests draw theirs. Each column has one day's
// odds for each kind of step.
table Kind             | busy: Int | changing: Int | beginning: Int | pianists: Int | absences: Int {
  book                 | 5         | 3             | 3              | 2             | 1
  cancel               | 0         | 0             | 3              | 1             | 0
  name_teacher         | 2         | 1             | 1              | 1             | 1
  write_teacher        | 0         | 2             | 1              | 0             | 0
  declare_pupil        | 0         | 1             | 1              | 0             | 0
  forget_teachers      | 0         | 1             | 1              | 0             | 0
  rename               | 0         | 2             | 1              | 0             | 0
  play_accompanied     | 2         | 2             | 2              | 0             | 0
  play_in_any_manner   | 0         | 0             | 0              | 10            | 0
  close                | 1         | 0             | 1              | 1             | 1
  agree_up_to_three    | 0         | 1             | 1              | 0             | 0
  agree_up_to_two      | 0         | 0             | 0              | 1             | 0
  set_bench            | 0         | 1             | 0              | 0             | 0
  rearrange            | 0         | 1             | 0              | 0             | 0
  set_accompaniment    | 0         | 0             | 0              | 1             | 0
  reseat_with_pianist  | 0         | 3             | 1              | 0             | 10
  reseat_maybe_without | 0         | 0             | 0              | 1             | 0
  cover_all_day        | 0         | 0             | 0              | 0             | 3
  cover_for_a_while    | 0         | 0             | 0              | 0             | 3
  wait                 | 0         | 0             | 4              | 2             | 1
}

// A day has `steps` steps, which are drawn by its odds, apart from a run of `bookings` that comes
// after the first `before_bookings`. Its bookings aim at the first 1/`crowding` of the hours. If it
// has `lineups`, the violin is first given one of them.
data Day {
  steps: Int,
  before_bookings: Int = 0,
  bookings: Int = 0,
  crowding: Int = 1,
  lineups: List<Lineup> = [],
}

test "the program agrees with the model on a busy day" {
  set_time_limit(120s)
  day = Day { steps: 30 }
  compare_with_model(day.draw(each(0..20), kind => kind.busy))
}

test "the program agrees with the model as the school changes around its bookings" {
  set_time_limit(120s)
  day = Day { steps: 40, bookings: 4, crowding: 2 }
  compare_with_model(day.draw(each(0..400), kind => kind.changing))
}

// The bookings are early, so that they start while the changes come.
test "the program agrees with the model as auditions begin" {
  set_time_limit(120s)
  day = Day { steps: 50, bookings: 5, crowding: 4 }
  compare_with_model(day.draw(each(0..200), kind => kind.beginning))
}

// Applicants keep changing how they play, before and after their auditions begin.
test "the program agrees with the model as pianists are needed and released" {
  set_time_limit(120s)
  day = Day { steps: 60, before_bookings: 6, bookings: 6, crowding: 2 }
  compare_with_model(day.draw(each(0..200), kind => kind.pianists))
}

// The panels come to differ, and their judges keep falling ill.
test "the program agrees with the model as absent judges are covered" {
  set_time_limit(120s)
  day = Day { steps: 50, bookings: 7, crowding: 2, lineups: [:normal, :loose, :reshuffled, :duo] }
  compare_with_model(day.draw(each(0..200), kind => kind.absences))
}

fn Day.draw(self, seed: Int, odds: fn(Kind) -> Int) -> List<Step> {
  kinds = Kind.all.flat_map(kind => List.filled(odds(kind), kind))
  var rng = random.new(u64(seed)), steps = List<Step>()
  if not @lineups.is_empty() { steps.push(:set_bench(:violin, one_of(edit rng, @lineups))) }
  for count in 0..@steps {
    is_in_run = @before_bookings <= count < @before_bookings + @bookings
    kind = if is_in_run { Kind.book } else { one_of(edit rng, kinds) }
    steps.push(@draw_step(edit rng, kind))
  }

  steps
}

// The hours have this many five-minute marks.
const marks = 37

fn Day.draw_step(self, edit rng: random.Rng, kind: Kind) -> Step {
  (who, played, mark) = (one_of(edit rng, Who.all), one_of(edit rng, Played.all), rng.below(marks))
  (judge, surname) = (one_of(edit rng, Teacher.all), one_of(edit rng, Surname.all))
  (pianist, work) = (one_of(edit rng, Accompanist.all), one_of(edit rng, Work.all))
  match kind {
    :book => :book(who, played, mark / @crowding)
    :cancel => :cancel(who, played)
    :name_teacher => :name_teacher(who, judge)
    :write_teacher => :write_teacher(who, surname)
    :declare_pupil => :declare_pupil(judge, who)
    :forget_teachers => :forget_teachers(who)
    :rename => :rename(judge, surname, mark % 2 == 0)
    :play_accompanied => :play(who, played, work, one_of(edit rng, Work.all), :accompanied)
    :play_in_any_manner =>
      :play(who, played, work, one_of(edit rng, Work.all), one_of(edit rng, Manner.all))
    :close => :close(one_of(edit rng, Resource.all), mark)
    :agree_up_to_three => :agree(pianist, work, rng.below(4))
    :agree_up_to_two => :agree(pianist, work, rng.below(3))
    :set_bench => :set_bench(played, one_of(edit rng, Lineup.all))
    :rearrange => :rearrange(played, rng.below(4), rng.below(4))
    :set_accompaniment => :set_accompaniment(played, one_of(edit rng, Accompaniment.all))
    :reseat_with_pianist => :reseat(mark, rng.below(marks), pianist)
    :reseat_maybe_without =>
      :reseat(mark, rng.below(marks), if mark % 2 == 0 { pianist } else { none })
    :cover_all_day => :cover(judge, 0, marks - 1)
    :cover_for_a_while => :cover(judge, mark / 2, rng.below(20))
    :wait => :wait(1 + rng.below(3))
  }
}

fn one_of<T: Copy>(edit rng: random.Rng, items: [T]) -> T { copy items[rng.below(items.size)] }
