// Who and what is free, going by the stored hours and auditions. An application's own audition is
// left out, so that it doesn't stand in the way of a move or of a change of people.
import ./planner { is_taken, Choices, Diaries, Diary, longest_visit }
import ./promises { can_attend }
import ./state { Key, State }
import ./times { Span }

// Returns those of `people` who could be at this application's audition, at `time`.
pub fn free_among(state: State, key: Key, people: [Text], time: Span) -> List<Text> {
  claim every id in result { people.has(id) and can_attend(state, key, id, time) }

  diaries = diaries_of(state, key, people, [], time)
  people.filter(id => planner.is_free(diaries.people, id, time))
}

// Returns the diaries of the applicant and of all the choices.
pub fn diaries_for(state: State, key: Key, choices: Choices, starts: Span) -> Diaries {
  judges = Set.of(choices.panels.flat_map(panel => copy panel)).keys()
  people = judges + (choices.pianists else []) + [key.applicant]
  diaries_of(state, key, people, choices.audition_rooms + choices.warmup_rooms, starts)
}

// The diaries go only as far as they bear on an audition that starts during `starts`.
fn diaries_of(state: State, key: Key, people: [Text], rooms: [Text], starts: Span) -> Diaries {
  claim are_open_as_offered(state, result)
  claim every other: Key { other == key or is_recorded(state, other, result, starts) }

  period = Span { start: starts.start - longest_visit, end: starts.end + longest_visit }
  var diaries = blank_diaries(state, people, rooms, period)
  nearby = state.booked_around(period)
  for done, other in nearby {
    invariant every i in 0..done {
      nearby[i] == key or is_recorded(state, nearby[i], diaries, starts)
    }

    if other != key and state.audition_of(other) is some(audition) {
      diaries.record(other.applicant, audition)
    }
  }

  diaries
}

spec fn is_recorded(state: State, key: Key, diaries: Diaries, starts: Span) -> Bool {
  state.applications.row(key)?.audition is not some(booked) or every id: Text {
    every moment: Moment {
      if starts.start - moment <= longest_visit and moment - starts.end < longest_visit {
        (not booked.needs_person(key.applicant, id, moment) or is_taken(diaries.people, id, moment))
          and (not booked.needs_room(id, moment) or is_taken(diaries.rooms, id, moment))
      }
    }
  }
}

spec fn are_open_as_offered(state: State, diaries: Diaries) -> Bool {
  (every id: Text {
    if diaries.people.get(id) is some(diary) {
      every span in diary.open {
        state.availability.row(id) is some(hours) and hours.has(span)
      }
    }
  })
    and every id: Text {
      if diaries.rooms.get(id) is some(diary) {
        every span in diary.open { state.rooms.row(id) is some(room) and room.hours.has(span) }
      }
    }
}

fn blank_diaries(state: State, people: [Text], rooms: [Text], period: Span) -> Diaries {
  claim are_open_as_offered(state, result)

  var diaries = Diaries {}
  for id in people { diaries.people[id] = open_during(state.hours_of(id), period) }

  for id in rooms {
    diaries.rooms[id] = open_during(state.room_hours(id), period)
  }

  diaries
}

fn open_during(hours: [Span], period: Span) -> Diary {
  Diary { open: hours.filter(span => span.overlaps(period)) }
}
