// These tests break each rule on purpose, from each side that can break it.
import ./fixtures { during, minute, pencil_in, small_school, violin, why_refused }
import ./music { Accompaniment }
import ./state { Application, Pianist }

// Returns why the rules refuse this edit, or "" if they don't. Before it, Ann is booked from minute
// 60 to 80, with the panel bcx, and the pianist p is learning the piece "m" for her. Dr. Weiss
// taught her.
fn refusal(make_edit: fn(edit State), now: Int = 0, user: Str = "office") -> Text {
  var before = small_school()
  pencil_in(edit before, violin("ann"), 60, panel: "bcx", pieces: "km")
  _ = before.applicants.update("ann", ann => ann.other_teachers = ["Dr. Weiss"])
  var after = copy before
  make_edit(edit after)
  why_refused(before, after, user, now, :audition_rules)
}

test "nobody judges a former pupil" {
  why = "former pupil"
  expect refusal(state => _ = state.applicants.update("ann", ann => ann.faculty_teachers = ["a"]))
    == ""
  expect refusal(state => _ = state.applicants.update("ann", ann => ann.faculty_teachers = ["x"]))
    .contains(why)
  expect refusal(state => pencil_in(edit state, violin("a"), 100)).contains(why)
  expect refusal(state => _ =
      state.applicants.update("ann", ann => ann.other_teachers = ["Mme Xx"]))
    .contains(why)
  expect refusal(state => _ = state.judges.update("a", judge => judge.name = "Eva Weiss")) == ""
  expect refusal(state => _ = state.judges.update("x", judge => judge.name = "Eva Weiss"))
    .contains(why)
  expect refusal(state => _ = state.judges.update("x", judge => judge.other_names = ["Weiß"]))
    .contains(why)
}

test "a teacher may come to light on a panel from the moment it begins, but can't be seated then" {
  now = each(59, 60)
  expect refusal(
    state => _ = state.applicants.update("ann", ann => ann.faculty_teachers = ["x"]),
    now,
  ).is_empty() == (now == 60)
  expect refusal(state => _ = state.judges.update("x", judge => judge.name = "Eva Weiss"), now)
      .is_empty()
    == (now == 60)
  expect refusal(state => pencil_in(edit state, violin("a"), 30), now).contains("former pupil")
}

test "panels keep their size and core, and share enough judges" {
  why = "too few judges"
  expect refusal(state => pencil_in(edit state, violin("bo"), 100, panel: "acx")) == ""
  for panel in ["acy", "cxy", "bc", "abcx"] {
    expect refusal(state => pencil_in(edit state, violin("bo"), 100, panel)).contains(why)
  }

  expect refusal(state => _ = state.instruments.update("violin", it => it.bench.min_core = 3))
    .contains(why)
}

test "an application suits its instrument, whichever of them changes" {
  (setting, pieces) = (each(Accompaniment.all), each("kS", "ST"))
  var before = small_school()
  application = Application { repertoire: fixtures.repertoire(pieces) }
  if each(true, false) {
    before.applications.put(violin("bo"), application)
  } else {
    _ = before.instruments.update("violin", it => it.accompaniment = setting)
  }

  var after = copy before
  after.applications.put(violin("bo"), application)
  _ = after.instruments.update("violin", it => it.accompaniment = setting)
  why = why_refused(before, after, rules: :audition_rules)
  expect (why == "") == (setting != if pieces == "ST" { :required } else { :solo })
}

test "an audition has a pianist just when it has a staff piece" {
  (applicant, pieces, pianist) =
    (each("ann", "bo"), each("k", "kS", "K", "ST"), each(some("p"), none))
  why = refusal(
    state => pencil_in(edit state, violin(applicant), 100, pianist: pianist, pieces: pieces)
  )
  if pieces.contains("k") == (pianist is not none) {
    expect why == ""
  } else {
    expect why.contains("has a staff piece")
  }
}

test "an applicant who brings a pianist has none of ours" {
  pianist = each(some("p"), none)
  why = refusal(
    state => pencil_in(edit state, violin("ann"), 60, pianist: pianist, own_pianist: "Kim")
  )
  expect if pianist is none { why == "" } else { why.contains("has a staff piece") }
}

test "no pianist is overworked" {
  why = "agreed to learn"
  expect refusal(state => pencil_in(edit state, violin("bo"), 100, pieces: "kmn")) == ""
  expect refusal(state => pencil_in(edit state, violin("bo"), 100, pieces: "no")).contains(why)
  expect refusal(state => pencil_in(edit state, violin("bo"), 100, pieces: "nOST")) == ""
  expect refusal(state => _ = state.pianists.update("p", p => p.knows = music.library([]))) == ""
  expect refusal(state => _ = state.pianists.update("p", p => p.max_new_pieces = 0)).contains(why)
}

test "nothing is booked twice" {
  why = "two things at once"
  expect refusal(state => pencil_in(edit state, violin("bo"), each(40, 80))) == ""
  expect refusal(state => pencil_in(edit state, violin("bo"), 75, pianist: "q", room: "annex"))
    .contains(why)
  expect refusal(state => pencil_in(edit state, violin("bo"), 80, warmup_room: "hall"))
    .contains(why)
  expect refusal(state => pencil_in(edit state, violin("p"), 80, pianist: "q")).contains(why)
  expect refusal(state => pencil_in(edit state, violin("q"), 120, pianist: "q")).contains(why)
}

test "bookings that are still to come are within hours" {
  why = "isn't available"
  expect refusal(state => pencil_in(edit state, violin("bo"), each(15, 165))).contains(why)
  expect refusal(state => state.availability.put(each("x", "p"), [during(0, 75)])).contains(why)
  expect refusal(state => _ = state.rooms.update(each("hall", "studio"), room => room.hours = []))
    .contains(why)
  expect refusal(state => state.availability.put("a", [])) == ""
  expect refusal(state => state.availability.put("x", []), now: 80) == ""
}

fn withdraw_ann(edit state: State, now: Int) {
  state.withdraw_application(violin("ann"), minute(now))
}

test "an audition that has begun can only be canceled, and by the office" {
  why = "has begun"
  expect refusal(state => withdraw_ann(edit state, 59), now: 59, user: "ann") == ""
  expect refusal(state => withdraw_ann(edit state, 60), now: 60, user: "ann").contains(why)
  expect refusal(state => withdraw_ann(edit state, 60), now: 60) == ""
  expect refusal(state => pencil_in(edit state, violin("ann"), 120), now: 60).contains(why)
}

test "an audition that has begun can't take its new pieces with it" {
  why = "go on counting"
  expect refusal(state => state.applications.remove(violin("ann")), now: 60).contains(why)
  canceled = Application { repertoire: fixtures.repertoire("km"), canceled: :by_office }
  expect refusal(state => state.applications.put(violin("ann"), canceled), now: 60).contains(why)
}

test "a leftover piece is forgotten only if it's listed as known" {
  var before = small_school()
  pencil_in(edit before, violin("ann"), 60, pieces: "m")
  withdraw_ann(edit before, 60)

  title = each("m", "n")
  var after = copy before
  after.pianists.put("p", Pianist { name: "p", knows: music.library([title]) })
  why = why_refused(before, after, "p", now: 60, rules: :audition_rules)
  expect (why == "") == (title == "m")
}
