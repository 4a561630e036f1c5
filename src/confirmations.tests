// These tests break each rule on purpose, as the office, which may do the most.
import ./fixtures { minute, pencil_in, small_school, violin, why_refused }
import ./music { Need }
import ./state { Name }

// Returns why the rules refuse this edit, or "" if they don't. Before it, Ann is booked for minute
// 60 and Bo for 120, and Cy has canceled.
fn refusal(make_edit: fn(edit State)) -> Text {
  var before = small_school()
  for (applicant, start) in [("ann", 60), ("bo", 120), ("cy", 140)] {
    pencil_in(edit before, violin(applicant), start)
  }

  before.cancel_audition(violin("cy"), :by_applicant, minute(0))
  var after = copy before
  make_edit(edit after)
  why_refused(before, after)
}

fn disturb_ann(edit state: State, how: Int) {
  match how {
    0 => pencil_in(edit state, violin("ann"), 80)
    1 => pencil_in(edit state, violin("ann"), 60, room: "annex")
    2 => pencil_in(edit state, violin("ann"), 60, warmup_room: "annex")
    3 => state.cancel_audition(violin("ann"), :by_office, minute(0))
    else => state.applications.remove(violin("ann"))
  }
}

test "a confirmed time can be moved or canceled, but never as part of another change" {
  (how, why) = (each(0..5), "moves a confirmed time")
  expect refusal(state => disturb_ann(edit state, how)) == ""
  expect refusal(state => {
    disturb_ann(edit state, how)
    match each(0..7) {
      0 => _ = state.rooms.update("hall", room => room.name = "Great Hall")
      1 => _ = state.judges.update("a", judge => judge.name = "Adler")
      2 => _ = state.pianists.update("p", pianist => pianist.name = "Pat")
      3 => state.availability.put("y", [])
      4 => _ = state.instruments.update("violin", it => it.audition_minutes = 30)
      5 => _ = state.applicants.update("ann", ann => ann.name = "Anne")
      else => pencil_in(edit state, violin("cy"), 140)
    }
  }).contains(why)
}

test "only an audition that goes can leave pieces, and only with its own pianist" {
  (how, pianist) = (each(0..5), each("p", "q"))
  leftovers = Frozen.of(music.distinct_pieces(["m"]).map(piece => Need { piece, at: minute(60) }))
  why = refusal(state => {
    disturb_ann(edit state, how)
    _ = state.pianists.update(pianist, it => it.leftovers = leftovers)
  })

  expect why.contains("moves a confirmed time") == (how < 3 or pianist == "q")
}

test "new pieces can't move a confirmed time" {
  expect refusal(state => pencil_in(edit state, violin("ann"), 60, pianist: "q", pieces: "m")) == ""
  expect refusal(state => pencil_in(edit state, violin("ann"), 80, pieces: "m"))
    .contains("moves a confirmed time")
}

test "a new program can't come with another time, room or panel" {
  (pieces, own_pianist) = each(("K", none), ("k", some(Name("Kim"))))
  how = each(0..5)
  why = refusal(
    state => pencil_in(
      edit state,
      violin("ann"),
      if how == 1 { 80 } else { 60 },
      panel: if how == 2 { "abx" } else { "abc" },
      pianist: none,
      pieces: pieces,
      room: if how == 3 { "annex" } else { "hall" },
      warmup_room: if how == 4 { "annex" } else { "studio" },
      own_pianist: own_pianist,
    )
  )

  expect (why == "") == (how == 0)
}

test "an audition that goes leaves its reason, until there's another" {
  why = "leaves its reason"
  expect refusal(state => _ = state.applications.update(violin("ann"), it => it.audition = none))
    .contains(why)
  expect refusal(state => _ = state.applications.update(violin("cy"), it => it.canceled = none))
    .contains(why)
  expect refusal(state => state.cancel_audition(violin("cy"), :by_office, minute(0))).contains(why)
  expect refusal(state => pencil_in(edit state, violin("cy"), 140)) == ""
}
