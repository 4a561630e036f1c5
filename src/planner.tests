import ./fixtures { during, minute }

// Judges are a, x and y, and p and x play the piano.
fn choices() -> Choices {
  Choices {
    panels: [["a", "x"], ["a", "y"]],
    pianists: ["x", "p"],
    audition_rooms: ["hall", "annex"],
    warmup_rooms: ["studio"],
    audition_minutes: 20,
    warmup_minutes: 15,
  }
}

// Plans for minute 60, with everything open from 0 to 100 apart from what's `taken`.
fn plan_around(taken: [(Str, Span)], elsewhere: [Span] = [], now: Int = 0) -> Audition? {
  var diaries = Diaries {}
  for id in ["a", "x", "y", "p"] { diaries.people[id] = diary_of(id, taken) }
  for id in ["hall", "annex", "studio"] { diaries.rooms[id] = diary_of(id, taken) }
  plan(choices(), diaries, elsewhere, minute(60), minute(now))
}

fn diary_of(id: Str, taken: [(Str, Span)]) -> Diary {
  Diary { open: [during(0, 100)], taken: taken.filter(each => each.0 == id).map(each => each.1) }
}

test "the first choices are used, but nobody both judges and plays" {
  expect plan_around([("a", during(40, 60)), ("hall", during(80, 100))]) == Audition {
    warmup: Slot { room: "studio", time: during(40, 55) },
    stage: Slot { room: "hall", time: during(60, 80) },
    panel: ["a", "x"],
    pianist: "p",
  }
}

test "what's busy gives way to the next choice" {
  expect plan_around([("hall", during(75, 95))])?.stage.room == "annex"
  expect plan_around([("x", during(45, 65))]) is some(audition) and audition.panel == ["a", "y"]
  expect plan_around([("p", during(45, 65))])?.pianist == "x"
  expect plan_around([("a", during(45, 65))]) is none
}

test "a warmup moves earlier, but only by so much" {
  expect plan_around([("studio", during(45, 60))])?.warmup.time == during(30, 45)
  expect plan_around([("studio", during(40, 60))]) is none
}

test "the applicant has to be free, from a warmup that's still to come" {
  expect plan_around([], elsewhere: [during(0, 40)], now: 40) is not none
  expect plan_around([], elsewhere: [during(55, 60)]) is none
  expect plan_around([], now: 41) is none
}

test "an audition goes without a pianist only if it needs none" {
  var diaries = Diaries {}
  for id in ["a", "x"] { diaries.people[id] = diary_of(id, []) }
  for id in ["hall", "studio"] { diaries.rooms[id] = diary_of(id, []) }
  expect plan(choices(), diaries, [], minute(60), minute(0)) is none
  expect plan(Choices { ..choices(), pianists: none }, diaries, [], minute(60), minute(0))
      is some(audition)
    and audition.pianist is none
    and audition.panel == ["a", "x"]
}
