// Who is passed over, and why. absences.tests has the route.
import server/saved_state
import ./fixtures { during, letters, minute, pencil_in, small_school, violin }
import ./state { Judge, office_role, Pianist }
import ./music

// Books ann, bo and cy with these panels, at minutes 30, 60 and 90.
fn school_with(seated: [Str]) -> State {
  var state = small_school()
  for at, panel in seated {
    pencil_in(edit state, violin(["ann", "bo", "cy"][at]), 30 + 30 * at, panel: panel)
  }

  state
}

// Covers the judge until minute `end`, and returns the panels of the auditions that it dealt with.
fn covering(before: State, judge: Str, end: Int = 180) -> List<Text> {
  var after = copy before, tx = saved_state.fake_tx("office", minute(0), office_role)
  outcomes = arrange(edit after, judge, during(0, end), minute(0))
  saved_state.run_rules(before, after, edit tx)
  expect tx.broken_rule is none
  outcomes.map(outcome => booked(after, outcome.key).panel.join(""))
}

test "a former teacher is passed over, however they came to light" {
  var state = school_with(["abc", "abc"])
  state.judges.put("x", Judge { name: "Eva Xu" })
  _ = state.applicants.update("ann", ann => match each(0..3) {
    0 => ann.faculty_teachers = ["x"]
    1 => ann.declared_teachers = ["x"]
    else => ann.other_teachers = ["Prof. Xu"]
  })

  expect covering(state, "a") == ["bcy", "bcx"]
}

test "a teacher whom an upgrade left seated holds up only that audition" {
  var state = school_with(["abc", "abc"])
  _ = state.applicants.update("ann", ann => ann.faculty_teachers = ["b"])
  expect covering(state, "a") == ["abc", "bcx"]
  expect covering(state, "b") == ["acx", "acx"]
}

test "a substitute who has a part in the audition, or in another then, is passed over" {
  var state = school_with(["abc"])
  state.pianists.put("x", Pianist { name: "x", knows: music.library(["k"]) })
  elsewhere = Key { applicant: "x", instrument: "viola" }
  match each(0..3) {
    0 => pencil_in(edit state, violin("ann"), 30, pianist: "x")
    1 => {
      state.applications.remove(violin("ann"))
      pencil_in(edit state, violin("x"), 30)
    }
    // Only x's warmup overlaps.
    else => pencil_in(edit state, elsewhere, 60, panel: "b", room: "annex", warmup_room: "annex")
  }

  expect covering(state, "a") == ["bcy"]
}

test "an absent substitute's seat goes to another, and not to a usual judge" {
  expect covering(school_with(["bcx"]), "x") == ["bcy"]
}

test "an audition that would lose its core stays as it is" {
  expect covering(school_with(["acx", "abc"]), "a") == ["acx", "bcx"]
}

test "a new panel has to share enough judges with one that isn't being covered" {
  expect covering(school_with(["abc", "acy"]), "a", end: 60) == ["bcy"]
  expect covering(school_with(["bcx", "acx"]), "x", end: 60) == ["bcx"]
}

test "an earlier audition has to suit a later one that stays as it is" {
  expect covering(school_with(["abc", "acy"]), "a") == ["bcy", "acy"]
}

test "panels that need the absent judge in common are covered together, or not at all" {
  var state = school_with(["bcx", "acx", "abx"])
  expect covering(state, "x") == ["bcy", "acy", "aby"]

  // Young can't hear just one of them.
  _ = state.applicants.update(each("ann", "bo", "cy"), it => it.faculty_teachers = ["y"])
  expect covering(state, "x") == ["bcx", "acx", "abx"]
}

test "an audition that an earlier choice left uncovered has another try" {
  var state = school_with(["bcx", "acx"])
  state.judges.put("z", Judge { name: "Zhou" })
  state.availability.put("z", [during(0, 180)])
  _ = state.instruments.update("violin", it => it.bench.substitutes = letters("xyz"))
  expect covering(state, "x") == ["bcy", "acy"]

  // Ann's first choice would leave Bo with nobody.
  state.availability.put("y", [during(0, 60)])
  expect covering(state, "x") == ["bcz", "acz"]
}
