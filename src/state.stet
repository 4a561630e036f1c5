// The stored data. Rows are kept in memory, and each change is synced to a log on disk before its
// response is sent.
part state_versions

import server/saved_state { Tx }
import server/store
import ./confirmations
import ./music { Accompaniment, Library, Need, Piece }
import ./panels { Bench }
import ./planner { Audition, longest_visit }
import ./promises
import ./safeguards
import ./times { Hours, Minutes, Span }

// The id that the office gives a room or an instrument, such as "hall-1".
pub type Slug = Text
  where 1 <= it.size <= 40 and it.bytes.all(byte => byte is 'a'..='z' | '0'..='9' | '-')

pub type Name = Text where not it.is_blank() and it.size <= 200

pub data Room { name: Name, hours: Hours }

// `other_names` are those that a former pupil might know them by, such as a maiden name.
pub type OtherNames = List<Name> where it.size <= 5, "can have at most 5 names"
pub data Judge { name: Name, other_names: OtherNames = [] }

pub type PieceCount = Int where 0 <= it <= 10_000

// A pianist's new pieces are the ones that they don't list in `knows`, among the staff pieces of
// their stored auditions and their `leftovers`. Those are the new pieces that were left over from
// auditions that began, and were then canceled or withdrawn. Listing one as known forgets it.
pub data Pianist {
  name: Name,
  knows: Library = music.library([]),
  max_new_pieces: PieceCount = 0,
  leftovers: Frozen<List<Need>> = Frozen.of([]),
}

pub fn Pianist.agree(edit self, take knows: Library, max_new_pieces: PieceCount) {
  @leftovers = Frozen.of(@leftovers.filter(need => not knows.keys.has(need.piece.key)))
  @knows = knows
  @max_new_pieces = max_new_pieces
}

pub fn Pianist.leftover_keys(self) -> Set<Text> {
  claim every piece: Text {
    result.has(piece) == @leftovers.any(need => need.piece.key == piece)
  }

  Set.of(@leftovers.map(need => copy need.piece.key))
}

// Rooms in order of preference.
pub type RoomIds = List<Text> where 1 <= it.size <= 50, "has to be 1 to 50 rooms"

pub data Instrument {
  name: Name,
  bench: Bench,
  audition_minutes: Minutes,
  warmup_minutes: Minutes,
  audition_rooms: RoomIds,
  warmup_rooms: RoomIds,
  accompaniment: Accompaniment = :optional,
}

pub type FacultyTeachers = List<Text> where it.size <= 20, "can have at most 20 teachers"
pub type OtherTeachers = List<Name> where it.size <= 20, "can have at most 20 teachers"

// `faculty_teachers` are the judges whom the applicant listed, and `declared_teachers` are those
// who said so themselves. They're kept apart so that an applicant can't undo a judge's word.
pub data Applicant {
  name: Name,
  faculty_teachers: FacultyTeachers = [],
  other_teachers: OtherTeachers = [],
  declared_teachers: List<Text> = [],
}

// Which application: the applicant's member id, and the instrument's id.
pub data Key { applicant: Text, instrument: Text }
pub Key is Ordered

pub type Cancellation = by_applicant | by_office | former_teacher

// `own_pianist` is only a name, so nothing is booked or checked for that person. `canceled` says
// what became of the last booking, until there's another.
pub data Application {
  repertoire: Frozen<List<Piece>>,  // shared, since every booking reads every other's
  own_pianist: Name? = none,
  audition: Audition? = none,
  canceled: Cancellation? = none,
} where audition is none or canceled is none

// The pieces that one of our pianists has to play.
pub fn Application.staff_pieces(self) -> Frozen<List<Piece>> {
  if @own_pianist is not none { return Frozen.of([]) }

  // Most are shared as they are, since every booking reads every other's.
  if @repertoire.all(piece => not piece.is_unaccompanied) { return @repertoire }
  Frozen.of(@repertoire.filter(piece => not piece.is_unaccompanied))
}

pub fn Application.needs_pianist(self) -> Bool {
  @own_pianist is none and music.has_accompanied(@repertoire)
}

// Whether the two agree in all that an applicant saves.
pub fn Application.has_same_program(self, other: Application) -> Bool {
  @repertoire == other.repertoire and @own_pianist == other.own_pianist
}

pub data ApplicationIndexes {
  applicant: store.Index<Text>,
  instrument: store.Index<Text>,
  judge: store.Index<Text>,
  pianist: store.Index<Text>,
  room: store.Index<Text>,
  start: store.Index<Moment>,  // of the warmup
}

pub ApplicationIndexes is store.Indexes<Key, Application> {
  fn add_keys(edit self, key: Key, application: Application) {
    claim @applicant.has(key.applicant) and @instrument.has(key.instrument)
    claim if application.audition is some(booked) {
      @room.has(booked.warmup.room)
        and @room.has(booked.stage.room)
        and @start.has(booked.warmup.time.start)
        and (booked.pianist is not some(id) or @pianist.has(id))
        and every judge in booked.panel { @judge.has(judge) }
    }

    claim every id: Text {
      if @pianist.has(id) {
        (old @pianist).has(id) or application.audition?.pianist == id
      }
    }

    claim every id: Text {
      if @judge.has(id) {
        (old @judge).has(id) or (application.audition is some(booked) and booked.panel.has(id))
      }
    }

    @applicant.add(key.applicant)
    @instrument.add(key.instrument)
    audition = application.audition else return
    add_each(edit @judge, audition.panel)
    if audition.pianist is some(id) { @pianist.add(id) }
    @room.add(audition.stage.room)
    if audition.warmup.room != audition.stage.room { @room.add(audition.warmup.room) }
    @start.add(audition.warmup.time.start)
  }
}

// A proof can't follow `all_by` if this loop is in `add_keys` itself.
fn add_each(edit index: store.Index<Text>, ids: [Text]) {
  claim every id: Text { index.has(id) == (ids.has(id) or (old index).has(id)) }

  for id in ids { index.add(id) }
}

// People are kept under their member ids, so one person may be both a judge and a pianist.
pub type State {
  pub rooms: store.Table<Text, Room> = store.Table(),
  pub judges: store.Table<Text, Judge> = store.Table(),
  pub pianists: store.Table<Text, Pianist> = store.Table(),
  pub availability: store.Table<Text, Hours> = store.Table(),
  pub instruments: store.Table<Text, Instrument> = store.Table(),
  pub applicants: store.Table<Text, Applicant> = store.Table(),
  pub applications: store.Table<Key, Application, store.InMemory, ApplicationIndexes> =
    store.Table(),
}

pub State is store.Tables

// Whether this is what one change has made of `before`, which `all_changes` takes for granted.
pub spec fn State.comes_from(self, before: State) -> Bool {
  @rooms.has_same_origin(before.rooms)
    and @judges.has_same_origin(before.judges)
    and @pianists.has_same_origin(before.pianists)
    and @availability.has_same_origin(before.availability)
    and @instruments.has_same_origin(before.instruments)
    and @applicants.has_same_origin(before.applicants)
    and @applications.has_same_origin(before.applications)
}

pub fn State.is_appointed(self, member: Str) -> Bool {
  @judges.has(member) or @pianists.has(member)
}

// Someone who hasn't entered their availability has none.
pub fn State.hours_of(self, member: Str) -> Hours { @availability.get(member) else [] }

// A room that doesn't exist is never open.
pub fn State.room_hours(self, room: Str) -> Hours { @rooms.get(room)?.hours else [] }

pub fn State.audition_of(self, key: Key) -> Audition? {
  try @applications.read(key, application => copy application.audition)
}

pub fn State.is_booked_at(self, key: Key, start: Moment) -> Bool {
  @audition_of(key)?.stage.time.start == start
}

pub fn State.set_audition(edit self, key: Key, take audition: Audition) {
  application = @applications.get(key) else panic("an audition's application exists")
  @applications.put(key, Application { ..application, audition, canceled: none })
}

pub fn State.cancel_audition(edit self, key: Key, why: Cancellation, now: Moment) {
  @keep_leftovers(key, now)
  application = @applications.get(key) else panic("an audition's application exists")
  @applications.put(key, Application { ..application, audition: none, canceled: why })
}

pub fn State.withdraw_application(edit self, key: Key, now: Moment) {
  @keep_leftovers(key, now)
  @applications.remove(key)
}

// If the audition that's about to go has begun, its new staff pieces go on counting against its
// pianist.
fn State.keep_leftovers(edit self, key: Key, now: Moment) {
  claim if (old self).applications.row(key)?.audition is some(booked)
      and now < booked.stage.time.start {
    identical(self, old self)
  }

  claim every id: Text {
    every piece: Text {
      if promises.has_leftover(self, id, piece) {
        promises.has_leftover(old self, id, piece) or promises.plays_for(old self, key, id, piece)
      }
    }
  }

  audition = @audition_of(key) else return
  id = audition.pianist else return
  if not audition.has_begun(now) { return }

  pianist = @pianists.get(id) else panic("an audition's pianist exists")
  needs = @staff_pieces_of(key)
    .filter(piece => not pianist.knows.keys.has(piece.key))
    .map(piece => Need { piece, at: audition.stage.time.start })
  leftovers = Frozen.of(music.first_needs(pianist.leftovers.value + needs))
  @pianists.put(id, Pianist { ..pianist, leftovers })
}

pub fn State.application_of(self, key: Key) -> Application {
  @applications.get(key) else panic("the application exists")
}

pub fn State.staff_pieces_of(self, key: Key) -> Frozen<List<Piece>> {
  @applications.read(key, application => application.staff_pieces())
    else panic("the application exists")
}

pub fn State.instrument_of(self, key: Key) -> Instrument {
  @instruments.get(key.instrument) else panic("an application's instrument exists")
}

pub fn State.applicant_of(self, key: Key) -> Applicant {
  @applicants.get(key.applicant) else panic("an application's applicant exists")
}

pub fn State.keys_of(self, applicant: Str) -> List<Key> {
  claim every key: Key {
    if key.applicant == applicant and @applications.row(key) is not none { result.has(key) }
  }

  @applications.all_with_key(it => it.applicant, applicant).keys()
}

pub fn State.judged_by(self, judge: Str) -> List<Key> {
  claim result.all_distinct(key => key)
  claim every key: Key {
    result.has(key)
      == (@applications.row(key)?.audition is some(booked) and booked.panel.has(judge))
  }

  @applications.all_with_key(it => it.judge, judge).keys()
}

pub fn State.accompanied_by(self, pianist: Str) -> List<Key> {
  claim every key: Key {
    result.has(key) == (@applications.row(key)?.audition?.pianist == pianist)
  }

  @applications.all_with_key(it => it.pianist, pianist).keys()
}

// The applications whose warmup or audition is in this room.
pub fn State.held_in(self, room: Str) -> List<Key> {
  claim every key: Key {
    if @applications.row(key)?.audition is some(booked)
        and (booked.warmup.room == room or booked.stage.room == room) {
      result.has(key)
    }
  }

  @applications.all_with_key(it => it.room, room).keys()
}

// The applications whose visits overlap `period`, and some that end before it.
pub fn State.booked_around(self, period: Span) -> List<Key> {
  claim every key: Key {
    if @applications.row(key)?.audition is some(booked)
        and booked.warmup.time.start < period.end
        and period.start < booked.stage.time.end {
      result.has(key)
    }
  }

  @applications.all_by(it => it.start).from(period.start - longest_visit).before(period.end).keys()
}

pub const database = saved_state.Database<State>.new()

// The role that `members.add_admin_from_env` gives the office's account.
pub const office_role = 1

pub State is saved_state.Stored {
  keeps_members = true

  fn rules(before: State, after: State, edit tx: Tx) {
    confirmations.guard(before, after, edit tx)

    // Every route meets this, which the claim on `safeguards.guard` depends on.
    if not tx.skips_proof {
      proved require after.comes_from(before)
    }

    safeguards.guard(before, after, edit tx)
  }
}
