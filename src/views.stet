// How an audition is shown in a reply.
import json { Json }
import ./planner { Audition, Slot }
import ./state { Key, State }

pub data PersonView is Json { id: Text, name: Text }
pub data SlotView is Json { room: Text, start: Moment, end: Moment }

pub data AuditionView is Json {
  warmup: SlotView,
  stage: SlotView,
  pianist: PersonView?,
  panel: List<PersonView>,
}

pub fn audition(state: State, booked: Audition) -> AuditionView {
  AuditionView {
    warmup: slot(booked.warmup),
    stage: slot(booked.stage),
    pianist: booked.pianist.map(id => pianist(state, id)),
    panel: booked.panel.map(id => judge(state, id)),
  }
}

pub fn slot(given: Slot) -> SlotView {
  SlotView { room: given.room, start: given.time.start, end: given.time.end }
}

pub fn judge(state: State, id: Str) -> PersonView {
  name = state.judges.read(id, found => copy found.name) else panic("a panel's judges exist")
  PersonView { id, name }
}

pub fn pianist(state: State, id: Str) -> PersonView {
  name =
    state.pianists.read(id, found => copy found.name) else panic("an audition's pianist exists")
  PersonView { id, name }
}

pub fn applicant(state: State, key: Key) -> PersonView {
  PersonView { id: key.applicant, name: state.applicant_of(key).name }
}
