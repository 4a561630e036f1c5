// A small school as a plain State, for the tests that need no server. Times are in minutes.
import server/saved_state
import ./audition_rules
import ./music { Piece }
import ./panels { Bench }
import ./planner { Audition, Slot }
import ./state {
  Applicant, Application, Instrument, Judge, Key, Name, office_role, Pianist, Room, State,
}
import ./times { Span }

pub fn minute(count: Int) -> Moment { Moment.from_seconds(60 * count) }
pub fn during(start: Int, end: Int) -> Span { Span { start: minute(start), end: minute(end) } }

// Each letter names a judge or a piece.
pub fn letters(text: Str) -> List<Text> { text.char_list().map(letter => "{letter}") }

pub fn violin(applicant: Str) -> Key { Key { applicant, instrument: "violin" } }

// The violin's panel is abc, with substitutes x and y. The pianists p and q know the piece "k", and
// will learn two more. Everything is open from minute 0 to 180.
pub fn small_school() -> State {
  var state = State {}
  hours: List<Span> = [during(0, 180)]
  for id in letters("abcxy") { state.judges.put(id, Judge { name: "Judge {id}{id}" }) }
  for id in letters("pq") {
    state.pianists.put(id, Pianist { name: id, knows: music.library(["k"]), max_new_pieces: 2 })
  }

  for id in letters("abcxypq") { state.availability.put(id, hours) }
  for id in ["hall", "annex", "studio"] { state.rooms.put(id, Room { name: id, hours }) }
  state.instruments.put("violin", Instrument {
    name: "Violin",
    bench: Bench { usual: letters("abc"), substitutes: letters("xy"), min_core: 2, min_shared: 2 },
    audition_minutes: 20,
    warmup_minutes: 15,
    audition_rooms: ["hall", "annex"],
    warmup_rooms: ["studio"],
  })

  state
}

// Each letter is a piece, which is unaccompanied if it's a capital.
pub fn repertoire(pieces: Str) -> Frozen<List<Piece>> {
  Frozen.of(letters(pieces).map(letter => {
    title = letter.lower_ascii()
    Piece { title, key: title, is_unaccompanied: title != letter }
  }))
}

// Stores a booking as it's given, whether or not it's allowed.
pub fn pencil_in(
  edit state: State,
  key: Key,
  start: Int,
  panel: Str = "abc",
  pianist: Str? = "p",
  pieces: Str = "k",
  room: Str = "hall",
  warmup_room: Str = "studio",
  own_pianist: Name? = none,
) {
  if not state.applicants.has(key.applicant) {
    state.applicants.put(key.applicant, Applicant { name: key.applicant })
  }

  audition = Audition {
    warmup: Slot { room: warmup_room, time: during(start - 20, start - 5) },
    stage: Slot { room, time: during(start, start + 20) },
    panel: letters(panel),
    pianist,
  }

  state.applications.put(key, Application { repertoire: repertoire(pieces), own_pianist, audition })
}

// Which rules a change is put to.
pub type Rules = all_rules | audition_rules

// Returns why the rules refuse `user` this change at minute `now`, or "" if they allow it.
pub fn why_refused(
  before: State,
  after: State,
  user: Str = "office",
  now: Int = 0,
  rules: Rules = :all_rules,
) -> Text {
  var tx = saved_state.fake_tx(user, minute(now), if user == "office" { office_role } else { 0 })
  match rules {
    :all_rules => saved_state.run_rules(before, after, edit tx)
    :audition_rules => audition_rules.guard(before, after, edit tx)
  }

  if tx.broken_rule is some(broken) { "{broken.text()}" } else { "" }
}
