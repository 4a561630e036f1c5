// Who is passed over, and why. absences.tests has the route.
import random
import ./fixtures { during, letters, minute, pencil_in, small_school, violin, why_refused }
import ./state { Judge, Pianist }
import ./music
import ./panels { Bench }

// Books ann, bo, cy and di with these panels, at minutes 30, 60, 90 and 120.
fn school_with(seated: [Str]) -> State {
  var state = small_school()
  for at, panel in seated {
    pencil_in(edit state, violin(["ann", "bo", "cy", "di"][at]), 30 + 30 * at, panel: panel)
  }

  state
}

// Covers the judge until minute `end`, and returns the panels of the auditions that it dealt with.
fn covering(before: State, judge: Str, end: Int = 180) -> List<Text> {
  var after = copy before
  outcomes = arrange(edit after, judge, during(0, end), minute(0))
  expect why_refused(before, after) == ""
  outcomes.map(outcome => booked(after, outcome.key).panel.join(""))
}

test "a former teacher is passed over, however they came to light" {
  var state = school_with(["abc", "abc"])
  state.judges.put("x", Judge { name: "Eva Xu" })
  _ = state.applicants.update("ann", ann => match each(0..3) {
    0 => ann.faculty_teachers = ["x"]
    1 => ann.declared_teachers = ["x"]
    else => ann.other_teachers = ["Prof. Xu"]
  })

  expect covering(state, "a") == ["bcy", "bcx"]
}

test "a teacher whom an upgrade left seated holds up only that audition" {
  var state = school_with(["abc", "abc"])
  _ = state.applicants.update("ann", ann => ann.faculty_teachers = ["b"])
  expect covering(state, "a") == ["abc", "bcx"]
  expect covering(state, "b") == ["acx", "acx"]
}

test "a substitute who has a part in the audition, or in another then, is passed over" {
  var state = school_with(["abc"])
  state.pianists.put("x", Pianist { name: "x", knows: music.library(["k"]) })
  elsewhere = Key { applicant: "x", instrument: "viola" }
  match each(0..3) {
    0 => pencil_in(edit state, violin("ann"), 30, pianist: "x")
    1 => {
      state.applications.remove(violin("ann"))
      pencil_in(edit state, violin("x"), 30)
    }
    // Only x's warmup overlaps.
    else => pencil_in(edit state, elsewhere, 60, panel: "b", room: "annex", warmup_room: "annex")
  }

  expect covering(state, "a") == ["bcy"]
}

test "an absent substitute's seat goes to another, and not to a usual judge" {
  expect covering(school_with(["bcx"]), "x") == ["bcy"]
}

test "an audition that would lose its core stays as it is" {
  expect covering(school_with(["acx", "abc"]), "a") == ["acx", "bcx"]
}

test "a new panel has to share enough judges with one that isn't being covered" {
  expect covering(school_with(["abc", "acy"]), "a", end: 60) == ["bcy"]
  expect covering(school_with(["bcx", "acx"]), "x", end: 60) == ["bcx"]
}

test "an earlier audition has to suit a later one that stays as it is" {
  expect covering(school_with(["abc", "acy"]), "a") == ["bcy", "acy"]
}

test "panels that need the absent judge in common are covered together, or not at all" {
  var state = school_with(["bcx", "acx", "abx"])
  expect covering(state, "x") == ["bcy", "acy", "aby"]

  // Young can't hear just one of them.
  _ = state.applicants.update(each("ann", "bo", "cy"), it => it.faculty_teachers = ["y"])
  expect covering(state, "x") == ["bcx", "acx", "abx"]
}

test "an audition that an earlier choice left uncovered has another try" {
  var state = school_with(["bcx", "acx"])
  state.judges.put("z", Judge { name: "Zhou" })
  state.availability.put("z", [during(0, 180)])
  _ = state.instruments.update("violin", it => it.bench.substitutes = letters("xyz"))
  expect covering(state, "x") == ["bcy", "acy"]

  // Ann's first choice would leave Bo with nobody.
  state.availability.put("y", [during(0, 60)])
  expect covering(state, "x") == ["bcz", "acz"]
}

// The substitutes become w, x, y and z, and panels need only one judge in common.
fn widen_bench(edit state: State) {
  for id in letters("wz") {
    state.judges.put(id, Judge { name: id })
    state.availability.put(id, [during(0, 180)])
  }

  bench = Bench { usual: letters("abc"), substitutes: letters("wxyz"), min_core: 1, min_shared: 1 }
  _ = state.instruments.update("violin", it => it.bench = bench)
}

test "two that were left over are covered together, once the others' substitutes are locked in" {
  var state = school_with(["abw", "abz", "axy", "acy"])
  widen_bench(edit state)
  _ = state.applicants.update("ann", it => it.faculty_teachers = ["y"])
  _ = state.applicants.update("di", it => it.faculty_teachers = ["w"])
  expect covering(state, "a") == ["bwx", "bzy", "axy", "cyx"]
}

// Six auditions that may have only judge a in common, with pupils of some of the substitutes.
fn motley_school(edit rng: random.Rng) -> State {
  var state = small_school()
  widen_bench(edit state)
  for at in 0..6 {
    var others = letters("bcwxyz")
    rng.shuffle(edit others)
    pencil_in(edit state, violin("pupil {at}"), 20 + 25 * at, panel: "a{others[0]}{others[1]}")
    teachers = others[2..].filter(id => "wxyz".contains(id) and rng.below(4) == 0)
    _ = state.applicants.update("pupil {at}", it => it.faculty_teachers = teachers)
  }

  state
}

test "nobody is left uncovered whom the office, or another cover, could then give a substitute" {
  set_time_limit(120s)
  var rng = random.new(u64(each(0..20)))
  for _ in 0..200 {
    before = motley_school(edit rng)
    var after = copy before
    outcomes = arrange(edit after, "a", during(0, 180), minute(0))
    expect why_refused(before, after) == ""

    for outcome in outcomes.filter(it => it.substitute is none) {
      audition = booked(after, outcome.key)
      for id in letters("wxyz").filter(it => not audition.panel.has(it)) {
        var by_hand = copy after
        panel = Panel(audition.panel[1..] + [id])
        by_hand.set_audition(outcome.key, Audition { ..audition, panel })
        expect why_refused(after, by_hand) != ""
      }
    }

    expect arrange(edit after, "a", during(0, 180), minute(0)).all(it => it.substitute is none)
  }
}
