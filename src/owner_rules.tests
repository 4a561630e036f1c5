// These tests break the rules on purpose. The routes never break most of them, so nothing else
// would notice if one were weakened.
import ./fixtures { letters, minute, pencil_in, small_school, violin, why_refused }
import ./music
import ./panels { Bench }
import ./state { Room }

// Returns whether the rules let `user` make this edit, in a school where Ann is booked, and
// the substitute y has declared her a pupil.
fn is_allowed(user: Str, make_edit: fn(edit State)) -> Bool {
  var before = small_school()
  pencil_in(edit before, violin("ann"), 60)
  declare(edit before, "y")
  var after = copy before
  make_edit(edit after)
  why_refused(before, after, user) == ""
}

// Returns those who may make this edit, out of the office, two applicants, one of Ann's judges, a
// substitute and a pianist.
fn who_may(make_edit: fn(edit State)) -> Text {
  ["office", "ann", "bo", "a", "x", "q"].filter(user => is_allowed(user, make_edit)).join(" ")
}

test "each row is changed only by those whom it concerns" {
  expect who_may(state => state.rooms.put("attic", Room { name: "Attic", hours: [] })) == "office"
  expect who_may(state => _ = state.judges.update("x", judge => judge.name = "Xu")) == "office"
  expect who_may(state => _ = state.instruments.update("violin", it => it.name = "Fiddle"))
    == "office"
  expect who_may(state => state.availability.put("x", [])) == "office x"
  expect who_may(state => _ = state.pianists.update("q", it => it.max_new_pieces = 9)) == "q"
  expect who_may(state => _ = state.applicants.update("ann", it => it.name = "Anne"))
    == "office ann"
  expect who_may(state => state.applications.remove(violin("ann"))) == "office ann"
  expect who_may(state => _ = state.pianists.update("q", it => it.knows = music.library(["m"])))
    == "q"
  expect who_may(state => pencil_in(edit state, violin("ann"), 80)) == "office ann"
}

fn declare(edit state: State, judge: Str) {
  _ = state.applicants.update("ann", ann => ann.declared_teachers.push(judge))
}

test "a judge's word about a pupil is their own" {
  expect who_may(state => declare(edit state, "x")) == "office x"
  expect who_may(state => _ = state.applicants.update("ann", it => it.declared_teachers = []))
    == "office"
}

test "a cancellation gives the true reason" {
  expect who_may(state => state.cancel_audition(violin("ann"), :by_applicant, minute(0))) == "ann"
  expect who_may(state => state.cancel_audition(violin("ann"), :by_office, minute(0))) == "office"
  expect who_may(state => state.cancel_audition(violin("ann"), :former_teacher, minute(0))) == ""
}

fn may_step_down(make_edit: fn(edit State)) -> Bool {
  is_allowed("a", state => {
    declare(edit state, "a")
    make_edit(edit state)
  })
}

test "a judge who declares a pupil can give up their seat, and change nothing else" {
  ann = violin("ann")
  expect may_step_down(state => pencil_in(edit state, ann, 60, panel: "bcx"))
  expect may_step_down(state => state.cancel_audition(ann, :former_teacher, minute(0)))

  expect not is_allowed("a", state => pencil_in(edit state, ann, 60, panel: "bcx"))
  expect not may_step_down(state => match each(0..8) {
    0 => pencil_in(edit state, ann, 80, panel: "bcx")
    1 => pencil_in(edit state, ann, 60, panel: "bcx", pianist: "q")
    2 => pencil_in(edit state, ann, 60, panel: "bcx", pieces: "m")
    3 => pencil_in(edit state, ann, 60, panel: "bcx", room: "annex")
    4 => state.cancel_audition(ann, :by_applicant, minute(0))
    5 => state.cancel_audition(ann, :by_office, minute(0))
    6 => pencil_in(edit state, ann, 60, panel: "bcx", pianist: none, own_pianist: "Kim")
    else => state.applications.remove(ann)
  })
}

test "a judge who steps down can't take another usual judge's seat away" {
  var before = small_school()
  bench = Bench { usual: letters("abc"), substitutes: letters("xy"), min_core: 1, min_shared: 1 }
  _ = before.instruments.update("violin", it => it.bench = bench)
  pencil_in(edit before, violin("ann"), 60)

  panel = each("bcx", "bxy", "cxy")
  var after = copy before
  declare(edit after, "a")
  pencil_in(edit after, violin("ann"), 60, panel)
  expect (why_refused(before, after, "a") == "") == (panel == "bcx")
}
