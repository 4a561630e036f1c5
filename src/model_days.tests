// The days on which the program is compared with the slow model.
import random
import ./model_steps {
  Accompanist, compare_with_model, Lineup, Manner, Played, reseat, Resource, Step, Surname, Teacher,
  Who, Work,
}
import ./music { Accompaniment }

type Steps = List<Step> where it.size <= 24

test "the program agrees with the model" (steps: Steps) {
  set_time_limit(120s)
  compare_with_model(steps)
}

// The pianist p is learning n already, but wasn't available when Ann played. Her save is refused.
test "the program agrees with the model on new pieces for an audition that has ended" {
  booked: List<Step> = [
    :play(:bo, :cello, :n, :n, :accompanied),
    :book(:bo, :cello, 20),
    :play(:ann, :violin, :k, :k, :with_kim),
    :book(:ann, :violin, 6),
    :close(:p, 4),
  ]
  compare_with_model(
    booked + List.filled(4, Step.wait(3)) + [:play(:ann, :violin, :n, :n, :accompanied)]
  )
}

fn one_of<T: Copy>(edit rng: random.Rng, items: [T]) -> T { copy items[rng.below(items.size)] }

// Generated steps seldom fill the day, so here half of the steps are bookings.
test "the program agrees with the model on a busy day" {
  set_time_limit(120s)
  var rng = random.new(u64(each(0..20))), steps = List<Step>()
  for _ in 0..30 {
    (who, played, mark) = (one_of(edit rng, Who.all), one_of(edit rng, Played.all), rng.below(37))
    steps.push(match rng.below(10) {
      0 | 1 => :name_teacher(who, one_of(edit rng, Teacher.all))
      2 | 3 =>
        :play(who, played, one_of(edit rng, Work.all), one_of(edit rng, Work.all), :accompanied)
      4 => :close(one_of(edit rng, Resource.all), mark)
      else => :book(who, played, mark)
    })
  }

  compare_with_model(steps)
}

// This day begins with bookings, and then changes what they rest on.
test "the program agrees with the model as the school changes around its bookings" {
  set_time_limit(120s)
  var rng = random.new(u64(each(0..400))), steps = List<Step>()
  for count in 0..40 {
    (who, played, mark) = (one_of(edit rng, Who.all), one_of(edit rng, Played.all), rng.below(37))
    (judge, surname) = (one_of(edit rng, Teacher.all), one_of(edit rng, Surname.all))
    (pianist, work) = (one_of(edit rng, Accompanist.all), one_of(edit rng, Work.all))
    steps.push(match if count < 4 { 0 } else { rng.below(18) } {
      0..=2 => :book(who, played, mark / 2)
      3 => :name_teacher(who, judge)
      4 | 5 => :write_teacher(who, surname)
      6 => :declare_pupil(judge, who)
      7 => :forget_teachers(who)
      8 | 9 => :rename(judge, surname, mark % 2 == 0)
      10 | 11 => :play(who, played, work, one_of(edit rng, Work.all), :accompanied)
      12 => :agree(pianist, work, rng.below(4))
      13 => :set_bench(played, one_of(edit rng, Lineup.all))
      14 => :rearrange(played, rng.below(4), rng.below(4))
      else => :reseat(mark, rng.below(37), pianist)
    })
  }

  compare_with_model(steps)
}

// This day begins with early bookings, which start while the changes come.
test "the program agrees with the model as auditions begin" {
  set_time_limit(120s)
  var rng = random.new(u64(each(0..200))), steps = List<Step>()
  for count in 0..50 {
    (who, played, mark) = (one_of(edit rng, Who.all), one_of(edit rng, Played.all), rng.below(37))
    (judge, surname) = (one_of(edit rng, Teacher.all), one_of(edit rng, Surname.all))
    (pianist, work) = (one_of(edit rng, Accompanist.all), one_of(edit rng, Work.all))
    steps.push(match if count < 5 { 0 } else { rng.below(20) } {
      0..=2 => :book(who, played, mark / 4)
      3 => :name_teacher(who, judge)
      4 => :write_teacher(who, surname)
      5 => :declare_pupil(judge, who)
      6 => :forget_teachers(who)
      7 => :rename(judge, surname, mark % 2 == 0)
      8 | 9 => :play(who, played, work, one_of(edit rng, Work.all), :accompanied)
      10 => :agree(pianist, work, rng.below(4))
      11 => :reseat(mark, rng.below(37), pianist)
      12 => :close(one_of(edit rng, Resource.all), mark)
      13..=15 => :cancel(who, played)
      else => :wait(1 + rng.below(3))
    })
  }

  compare_with_model(steps)
}

// On this day applicants keep changing how they play, before and after their auditions begin.
test "the program agrees with the model as pianists are needed and released" {
  set_time_limit(120s)
  var rng = random.new(u64(each(0..200))), steps = List<Step>()
  for count in 0..60 {
    (who, played, mark) = (one_of(edit rng, Who.all), one_of(edit rng, Played.all), rng.below(37))
    (pianist, work) = (one_of(edit rng, Accompanist.all), one_of(edit rng, Work.all))
    steps.push(match if 6 <= count < 12 { 0 } else { rng.below(20) } {
      0 | 1 => :book(who, played, mark / 2)
      2 => :name_teacher(who, one_of(edit rng, Teacher.all))
      3 => :agree(pianist, work, rng.below(3))
      4 => :reseat(mark, rng.below(37), if mark % 2 == 0 { pianist } else { none })
      5 => :close(one_of(edit rng, Resource.all), mark)
      6 => :cancel(who, played)
      7 => :set_accompaniment(played, one_of(edit rng, Accompaniment.all))
      8 | 9 => :wait(1 + rng.below(3))
      else => :play(who, played, work, one_of(edit rng, Work.all), one_of(edit rng, Manner.all))
    })
  }

  compare_with_model(steps)
}

// On this day the panels come to differ, and their judges keep falling ill.
test "the program agrees with the model as absent judges are covered" {
  set_time_limit(120s)
  var rng = random.new(u64(each(0..200))), steps = List<Step>()
  steps.push(:set_bench(:violin, one_of(edit rng, [Lineup.normal, :loose, :reshuffled, :duo])))
  for count in 0..50 {
    (who, played, mark) = (one_of(edit rng, Who.all), one_of(edit rng, Played.all), rng.below(37))
    judge = one_of(edit rng, Teacher.all)
    steps.push(match if count < 7 { 0 } else { rng.below(20) } {
      0 => :book(who, played, mark / 2)
      1 => :name_teacher(who, judge)
      2 => :close(one_of(edit rng, Resource.all), mark)
      3 => :wait(1 + rng.below(3))
      4..=13 => :reseat(mark, rng.below(37), one_of(edit rng, Accompanist.all))
      14..=16 => :cover(judge, 0, 36)
      else => :cover(judge, mark / 2, rng.below(20))
    })
  }

  compare_with_model(steps)
}
