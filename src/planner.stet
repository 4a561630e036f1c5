// Brings a panel, a pianist and two rooms together at one time.
import ./panels { Panel }
import ./times { Minutes, Span }

// Auditions start on the clock's five-minute marks.
pub const step = 5m

// Warmup ends at least `min_gap` before the audition, to leave time for the walk.
pub const min_gap = 5m
pub const max_gap = 15m

// The most that can pass from the start of a warmup to the end of its audition.
pub const longest_visit = 255m

pub data Slot { room: Text, time: Span }

// `pianist` is one of ours, and is none if the audition needs none of them.
pub data Audition { warmup: Slot, stage: Slot, panel: Panel, pianist: Text? }
  where min_gap <= stage.time.start - warmup.time.end <= max_gap,
    stage.time.end - warmup.time.start <= longest_visit,
    pianist is not some(id) or not panel.has(id)

// This covers every audition that can be stored, and has its own copy of the limits.
pub proof fn warmup_ends_shortly_before(audition: Audition) {
  claim 5m <= audition.stage.time.start - audition.warmup.time.end <= 15m
}

// The applicant is needed from the start of the warmup to the end of the audition.
pub fn Audition.visit(self) -> Span { Span { start: @warmup.time.start, end: @stage.time.end } }

pub fn Audition.has_begun(self, now: Moment) -> Bool { @stage.time.start <= now }

pub spec fn Audition.needs_person(self, applicant: Str, id: Str, moment: Moment) -> Bool {
  (id == applicant and @warmup.time.start <= moment < @stage.time.end)
    or ((@pianist == id or @panel.has(id)) and @stage.time.includes(moment))
}

pub spec fn Audition.needs_room(self, id: Str, moment: Moment) -> Bool {
  (id == @warmup.room and @warmup.time.includes(moment))
    or (id == @stage.room and @stage.time.includes(moment))
}

// When a person or a room is available, and what they're already booked for.
pub data Diary { open: List<Span> = [], taken: List<Span> = [] }

pub data Diaries { people: Map<Text, Diary> = Map(), rooms: Map<Text, Diary> = Map() }

// Adds another applicant's audition to whichever of these diaries it concerns.
pub fn Diaries.record(edit self, applicant: Str, audition: Audition) {
  claim only_fills(old @people, @people) and only_fills(old @rooms, @rooms)
  claim every id: Text {
    every moment: Moment {
      (not audition.needs_person(applicant, id, moment) or is_taken(@people, id, moment))
        and (not audition.needs_room(id, moment) or is_taken(@rooms, id, moment))
    }
  }

  mark_taken(edit @rooms, audition.warmup.room, audition.warmup.time)
  mark_taken(edit @rooms, audition.stage.room, audition.stage.time)
  for done, judge in audition.panel {
    invariant every i in 0..done {
      every moment: Moment {
        if audition.stage.time.includes(moment) { is_taken(@people, audition.panel[i], moment) }
      }
    }

    mark_taken(edit @people, judge, audition.stage.time)
  }

  if audition.pianist is some(id) { mark_taken(edit @people, id, audition.stage.time) }
  mark_taken(edit @people, applicant, audition.visit())
}

fn mark_taken(edit diaries: Map<Text, Diary>, id: Str, time: Span) {
  claim only_fills(old diaries, diaries)
  claim every moment: Moment {
    if time.includes(moment) { is_taken(diaries, id, moment) }
  }

  if edit diaries.get(id) is some(diary) { diary.taken.push(time) }
}

// Whoever has no diary is never free.
pub spec fn is_taken(diaries: Map<Text, Diary>, id: Str, moment: Moment) -> Bool {
  diaries.get(id) is not some(diary) or any taken in diary.taken { taken.includes(moment) }
}

pub spec fn only_fills(earlier: Map<Text, Diary>, later: Map<Text, Diary>) -> Bool {
  every id: Text {
    later.get(id)?.open == earlier.get(id)?.open and every moment: Moment {
      if is_taken(earlier, id, moment) { is_taken(later, id, moment) }
    }
  }
}

pub fn Diaries.taken_by(self, person: Str) -> List<Span> {
  diary = @people.get(person) else panic("this person's diary was gathered")
  copy diary.taken
}

pub fn is_free(diaries: Map<Text, Diary>, id: Str, time: Span) -> Bool {
  claim result == has_time(diaries, id, time)

  diary = diaries.get(id) else return false
  times.covers(diary.open, time) and not diary.taken.any(taken => taken.overlaps(time))
}

pub spec fn has_time(diaries: Map<Text, Diary>, id: Str, time: Span) -> Bool {
  diaries.get(id) is some(diary)
    and (any open in diary.open { open.start <= time.start and time.end <= open.end })
    and (every taken in diary.taken { taken.end <= time.start or time.end <= taken.start })
}

// All that could serve one application. Each list is in order of preference.
pub data Choices {
  panels: List<Panel>,
  pianists: List<Text>?,  // none if no pianist is needed
  audition_rooms: List<Text>,
  warmup_rooms: List<Text>,
  audition_minutes: Minutes,
  warmup_minutes: Minutes,
}

// Returns the best audition that begins at `start`, if there is one. `elsewhere` has the times at
// which the applicant is already needed.
pub fn plan(
  choices: Choices,
  diaries: Diaries,
  elsewhere: [Span],
  start: Moment,
  now: Moment,
) -> Audition? {
  claim if result is some(audition) {
    choices.panels.has(audition.panel)
      and choices.audition_rooms.has(audition.stage.room)
      and choices.warmup_rooms.has(audition.warmup.room)
  }

  claim if result is some(audition) {
    match audition.pianist {
      some(id) => choices.pianists is some(ids) and ids.has(id)
      none => choices.pianists is none
    }
  }

  claim if result is some(audition) {
    audition.stage.time.start == start
      and now <= audition.warmup.time.start
      and 5m <= start - audition.warmup.time.end <= 15m
  }

  claim if result is some(audition) {
    has_time(diaries.rooms, audition.warmup.room, audition.warmup.time)
      and has_time(diaries.rooms, audition.stage.room, audition.stage.time)
      and (audition.pianist is not some(id) or has_time(diaries.people, id, audition.stage.time))
      and every judge in audition.panel { has_time(diaries.people, judge, audition.stage.time) }
  }

  claim if result is some(audition) {
    every other in elsewhere {
      other.end <= audition.warmup.time.start or audition.stage.time.end <= other.start
    }
  }

  time = Span { start, end: start + 1m * choices.audition_minutes }
  room = try choices.audition_rooms.first_where(id => is_free(diaries.rooms, id, time))
  warmup = try find_warmup(choices, diaries, elsewhere, time, now)
  pianists = (choices.pianists else []).filter(id => is_free(diaries.people, id, time))
  for panel in choices.panels {
    // One person may be both a judge and a pianist, but not at the same audition.
    pianist = pianists.first_where(id => not panel.has(id))
    if pianist is none and choices.pianists is not none { continue }
    if panel.all(judge => is_free(diaries.people, judge, time)) {
      return Audition { warmup, stage: Slot { room, time }, panel, pianist }
    }
  }

  none
}

// Returns the latest warmup that can be had for an audition at `stage`.
fn find_warmup(
  choices: Choices,
  diaries: Diaries,
  elsewhere: [Span],
  stage: Span,
  now: Moment,
) -> Slot? {
  for gap in [min_gap, min_gap + step, max_gap] {
    end = stage.start - gap
    time = Span { start: end - 1m * choices.warmup_minutes, end }
    visit = Span { start: time.start, end: stage.end }
    if time.start < now or elsewhere.any(other => other.overlaps(visit)) { return none }
    if choices.warmup_rooms.first_where(id => is_free(diaries.rooms, id, time)) is some(room) {
      return Slot { room, time }
    }
  }

  none
}
