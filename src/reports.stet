// The routes for room schedules, judges' entrances and exits, and pianists' music lists.
import error
import json { Json }
import server/http { Request, SignedIn, Staff }
import server/verbs { Verbs }
import ./access
import ./music { Need }
import ./planner { Audition }
import ./state { database, Key, State }
import ./times { Span }
import ./views { PersonView, SlotView }

pub fn add_routes(edit router: http.Router<Text>) {
  router.read("GET /rooms/:room/schedule", room_schedule)
  router.read("GET /rooms/:room/movements", room_movements)
  router.read("GET /judges/:member/schedule", judge_schedule)
  router.read("GET /pianists/:member/music", music_list)
}

// A report has what starts at `from` or later, and before `to`.
data Period is http.Query { from: Moment? = none, to: Moment? = none }

fn Period.has(self, moment: Moment) -> Bool {
  (@from else moment) <= moment and (@to is not some(end) or moment < end)
}

// Returns these applications' auditions, earliest first.
fn in_order(state: State, keys: [Key]) -> List<(Key, Audition)> {
  var booked =
    keys.map(key => (copy key, state.audition_of(key) else panic("it was found by its audition")))
  booked.sort_by(((_, audition)) => audition.stage.time.start)
  booked
}

fn in_room(state: State, room: Str) -> List<(Key, Audition)> {
  if not state.rooms.has(room) { fail error.not_found() }
  in_order(state, state.held_in(room))
}

type Purpose = warmup | audition

// Only an audition has a pianist and a panel.
data RoomUse is Json {
  start: Moment,
  end: Moment,
  purpose: Purpose,
  applicant: PersonView,
  instrument: Text,
  pianist: PersonView? = none,
  own_pianist: Text? = none,
  panel: List<PersonView>? = none,
}

data RoomSchedule is Json { schedule: List<RoomUse> }

fn room_schedule(_: Staff<Text>, request: Request, room: Str, period: Period) -> RoomSchedule {
  database.read(request, state => {
    var schedule = List<RoomUse>()
    for (key, audition) in in_room(state, room) {
      for (purpose, slot) in [
        (Purpose.warmup, audition.warmup),
        (Purpose.audition, audition.stage),
      ] {
        if slot.room != room or not period.has(slot.time.start) { continue }
        var use = RoomUse {
          start: slot.time.start,
          end: slot.time.end,
          purpose,
          applicant: views.applicant(state, key),
          instrument: key.instrument,
        }

        if purpose is :audition {
          use.pianist = audition.pianist.map(id => views.pianist(state, id))
          use.own_pianist = state.application_of(key).own_pianist
          use.panel = audition.panel.map(id => views.judge(state, id))
        }

        schedule.push(use)
      }
    }

    RoomSchedule { schedule: schedule.sorted_by(use => use.start) }
  })
}

type Direction = leaves | enters
data Movement is Json { at: Moment, judge: PersonView, action: Direction }
data Movements is Json { movements: List<Movement> }

// A judge stays only between auditions that are back to back, so is never present for a pupil's.
fn room_movements(_: Staff<Text>, request: Request, room: Str, period: Period) -> Movements {
  database.read(request, state => {
    auditions =
      in_room(state, room).map(each => copy each.1).filter(each => each.stage.room == room)
    var movements = List<Movement>()
    for (at, judge, action) in comings_and_goings(auditions) {
      if period.has(at) {
        movements.push(Movement { at, judge: views.judge(state, judge), action })
      }
    }

    Movements { movements }
  })
}

// `auditions` are one room's, in order.
fn comings_and_goings(auditions: [Audition]) -> List<(Moment, Text, Direction)> {
  var movements = List<(Moment, Text, Direction)>()
  for index, audition in auditions {
    Span { start, end } = audition.stage.time
    for judge in audition.panel {
      is_seated = auditions.get(index - 1) is some(last)
        and last.stage.time.end == start
        and last.panel.has(judge)
      if not is_seated { movements.push((start, judge, :enters)) }
    }

    for judge in audition.panel {
      stays = auditions.get(index + 1) is some(next)
        and next.stage.time.start == end
        and next.panel.has(judge)
      if not stays { movements.push((end, judge, :leaves)) }
    }
  }

  movements
}

// One audition, as its judges or its pianist see it. A pianist is told only of what they play.
data Engagement is Json {
  stage: SlotView,
  applicant: PersonView,
  instrument: Text,
  repertoire: List<Text>,
  unaccompanied: List<Text>? = none,
  own_pianist: Text? = none,
}

type Reader = judge | pianist

fn engagements(state: State, keys: [Key], period: Period, reader: Reader) -> List<Engagement> {
  in_order(state, keys).filter_map(((key, audition)) => {
    if not period.has(audition.stage.time.start) { return none }
    application = state.application_of(key)
    pieces = if reader is :judge { application.repertoire } else { application.staff_pieces() }
    var engagement = Engagement {
      stage: views.slot(audition.stage),
      applicant: views.applicant(state, key),
      instrument: key.instrument,
      repertoire: music.titles_of(pieces),
    }

    if reader is :judge {
      engagement.unaccompanied = music.unaccompanied_titles(pieces)
      engagement.own_pianist = application.own_pianist
    }

    engagement
  })
}

data JudgeSchedule is Json { auditions: List<Engagement> }

fn judge_schedule(
  caller: SignedIn<Text>,
  request: Request,
  member: Str,
  period: Period,
) -> JudgeSchedule {
  access.permit(caller, member)
  database.read(request, state => {
    if not state.judges.has(member) { fail error.not_found() }
    JudgeSchedule { auditions: engagements(state, state.judged_by(member), period, :judge) }
  })
}

data ListedPiece is Json { title: Text, is_new: Bool, first_needed: Moment }

data MusicList is Json {
  new_pieces: Int,
  max_new_pieces: Int,
  pieces: List<ListedPiece>,
  auditions: List<Engagement>,
}

// `pieces` has each staff piece once, in the order that they're needed. The period narrows only
// `auditions`.
fn music_list(caller: SignedIn<Text>, request: Request, member: Str, period: Period) -> MusicList {
  access.permit(caller, member)
  database.read(request, state => {
    pianist = error.found(state.pianists.get(member))
    keys = state.accompanied_by(member)
    pieces = music.first_needs(needs_of(state, keys) + pianist.leftovers.value)
      .map(need => ListedPiece {
        title: need.piece.title,
        is_new: not pianist.knows.keys.has(need.piece.key),
        first_needed: need.at,
      })

    MusicList {
      new_pieces: pieces.count(piece => piece.is_new),
      max_new_pieces: pianist.max_new_pieces,
      pieces,
      auditions: engagements(state, keys, period, :pianist),
    }
  })
}

// Each piece comes once, since thousands of auditions may share it.
fn needs_of(state: State, keys: [Key]) -> List<Need> {
  var needs = List<Need>(), seen = Set<Text>()
  for (key, audition) in in_order(state, keys) {
    for piece in state.staff_pieces_of(key) {
      if seen.add(piece.key) { needs.push(Need { piece, at: audition.stage.time.start }) }
    }
  }

  needs
}
