// The rules that every change to the stored data has to pass, whichever route made it.
import server/saved_state { Tx }
import ./audition_rules
import ./promises
import ./state { Applicant, Application, Key, office_role, Pianist, State }
import ./teachers

pub fn guard(before: State, after: State, edit tx: Tx) {
  // The guards read only the rows near a change, but whatever they let through keeps the promises
  // of every row.
  claim if tx.broken_rule is none
      and after.comes_from(before)
      and promises.are_kept(before, tx.now) {
    promises.are_kept(after, tx.now)
      and promises.seats_no_teacher(before, after, tx.now)
      and promises.forgets_no_piece(before, after, tx.now)
  }

  guard_quotas(before, after, edit tx)
  tx.guard_rule(
    "references hold",
    references_hold(before, after),
    message: "An instrument can only list judges and rooms that exist.",
  )

  removes_only_unused = removes_nothing_in_use(before, after)
  tx.guard_rule(
    "nothing in use is removed",
    removes_only_unused,
    message: "That's still used by an instrument or an application.",
  )

  // These look up what an application refers to, so they need the references to hold.
  if removes_only_unused { audition_rules.guard(before, after, edit tx) }

  // The first rule that's broken gives the reply. These come last, so that an applicant who cancels
  // too late is told that, though their change would also have edited the pianist's row.
  guard_owners(before, after, edit tx)
}

fn guard_owners(before: State, after: State, edit tx: Tx) {
  // A new table won't compile until it's listed here.
  State { rooms, judges, pianists, availability, instruments, applicants, applications } = after
  is_office = tx.role >= office_role

  set_up_by_office = rooms.all_changes(before.rooms, (_, _, _) => is_office)
    and instruments.all_changes(before.instruments, (_, _, _) => is_office)
    and judges.all_changes(before.judges, (_, _, _) => is_office)
    and pianists.all_changes(
      before.pianists,
      (id, was, _) => is_office or (id == tx.user_id and was is not none),
    )
  tx.guard_rule("only the office sets up rooms, instruments and people", set_up_by_office)

  own_hours =
    availability.all_changes(before.availability, (id, _, _) => is_office or id == tx.user_id)
  tx.guard_rule("only its owner or the office changes availability", own_hours)

  own_details = applicants.all_changes(before.applicants, (id, was, now) => {
    is_office
      or id == tx.user_id
      or (was is some(earlier)
        and now is some(later)
        and judges.has(tx.user_id)
        and later == Applicant { ..earlier, declared_teachers: later.declared_teachers })
  })

  tx.guard_rule(
    "a judge can only declare a pupil, and other applicants can change nothing",
    own_details,
  )

  own_word = applicants.all_changes(before.applicants, (_, was, now) => {
    (earlier, later) = (was?.declared_teachers else [], now?.declared_teachers else [])
    is_office
      or (earlier + later).all(
        judge => judge == tx.user_id or earlier.has(judge) == later.has(judge)
      )
  })

  tx.guard_rule("only that judge or the office declares a pupil, or takes it back", own_word)

  own_application = applications.all_changes(before.applications, (key, was, now) => {
    is_stepping_down = was is some(earlier)
      and now is some(later)
      and only_unseats(tx.user_id, earlier, later)
      and after.applicant_of(key).declared_teachers.has(tx.user_id)
      and keeps_usual_judges(after, key, earlier, later)
    is_office or key.applicant == tx.user_id or is_stepping_down
  })

  tx.guard_rule(
    "only its applicant or the office changes an application, unless a judge steps down",
    own_application,
  )

  names_who_canceled = applications.all_changes(before.applications, (key, was, now) => {
    if now?.canceled == was?.canceled { return true }
    match now?.canceled {
      some(:by_applicant) => key.applicant == tx.user_id
      some(:by_office) => is_office
      some(:former_teacher) | none => true
    }
  })

  tx.guard_rule("a cancellation says who made it", names_who_canceled)

  own_agreement = pianists.all_changes(before.pianists, (id, was, now) => {
    later = now else return true
    earlier = was else Pianist { name: later.name }
    id == tx.user_id
      or (later.max_new_pieces <= earlier.max_new_pieces and later.knows == earlier.knows)
  })

  tx.guard_rule("only a pianist says what they know, or agrees to learn more", own_agreement)
}

// Whether the edit just gives the audition a panel without this judge, or cancels it for want of
// one.
fn only_unseats(judge: Str, was: Application, now: Application) -> Bool {
  booked = was.audition else return false
  booked.panel.has(judge) and now.has_same_program(was) and match now.audition {
    some(audition) => not audition.panel.has(judge)
      and (audition.warmup, audition.stage) == (booked.warmup, booked.stage)
      and audition.pianist == booked.pianist
    none => now.canceled == :former_teacher
  }
}

// A substitute may have to make way for a fair panel, but a usual judge goes only if they're
// barred.
fn keeps_usual_judges(state: State, key: Key, was: Application, now: Application) -> Bool {
  (some(booked), some(audition)) = (was.audition, now.audition) else return true
  usual = state.instrument_of(key).bench.usual
  unseated = booked.panel.filter(judge => usual.has(judge) and not audition.panel.has(judge))
  teachers.barred_among(state, unseated, key.applicant, state.applicant_of(key)) == unseated
}

fn references_hold(before: State, after: State) -> Bool {
  after.instruments.all_new_values(
    before.instruments,
    each => each,
    instrument => {
      (instrument.bench.usual + instrument.bench.substitutes).all(judge => after.judges.has(judge))
        and (instrument.audition_rooms + instrument.warmup_rooms).all(room => after.rooms.has(room))
    },
  )
}

fn removes_nothing_in_use(before: State, after: State) -> Bool {
  after.rooms.all_changes(
    before.rooms,
    (id, _, room) => room is not none or not uses_room(after, id),
  )
    and after.judges.all_changes(
      before.judges,
      (id, _, judge) => judge is not none or not uses_judge(after, id),
    )
    and after.pianists.all_changes(
      before.pianists,
      (id, _, pianist) => pianist is not none or after.accompanied_by(id).is_empty(),
    )
    and after.instruments.all_changes(before.instruments, (id, _, instrument) => {
      instrument is not none or after.applications.count_by(it => it.instrument, id) == 0
    })
}

fn uses_room(state: State, id: Str) -> Bool {
  not state.held_in(id).is_empty()
    or state.instruments.all()
      .values()
      .any(each => each.audition_rooms.has(id) or each.warmup_rooms.has(id))
}

fn uses_judge(state: State, id: Str) -> Bool {
  not state.judged_by(id).is_empty()
    or state.instruments.all()
      .values()
      .any(each => each.bench.usual.has(id) or each.bench.substitutes.has(id))
}

fn guard_quotas(before: State, after: State, edit tx: Tx) {
  tx.guard_rule(
    "application quota",
    after.applications.size() <= 10_000,
    message: "There can be at most 10,000 applications.",
  )

  few_each = after.applications.all_changes(
    before.applications,
    (key, _, _) => after.keys_of(key.applicant).size <= 5,
  )
  tx.guard_rule("applicant's quota", few_each, message: "You can apply for at most 5 instruments.")
  tx.guard_rule(
    "instrument quota",
    after.instruments.size() <= 200,
    message: "There can be at most 200 instruments.",
  )
  tx.guard_rule("room quota", after.rooms.size() <= 200, message: "There can be at most 200 rooms.")
  tx.guard_rule(
    "judge quota",
    after.judges.size() <= 500,
    message: "There can be at most 500 judges.",
  )
  tx.guard_rule(
    "pianist quota",
    after.pianists.size() <= 100,
    message: "There can be at most 100 pianists.",
  )
}
