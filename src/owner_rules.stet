// The rules on who may change each row.
import server/saved_state { Tx }
import ./state { Applicant, Application, Key, office_role, Pianist, State }
import ./teachers

// Whoever is making the change.
data Author { id: Text, is_office: Bool }

fn Author.acts_for(self, member: Str) -> Bool { @is_office or @id == member }

pub fn guard(before: State, after: State, edit tx: Tx) {
  // A new table won't compile until it's listed here. Give it a rule below.
  State {
    rooms: _,
    judges: _,
    pianists: _,
    availability: _,
    instruments: _,
    applicants: _,
    applications: _,
  } = after

  author = Author { id: tx.user_id, is_office: tx.role >= office_role }
  tx.guard_rule(
    "only the office sets up rooms, instruments and people",
    may_set_up(author, before, after),
  )
  tx.guard_rule(
    "only its owner or the office changes availability",
    may_change_hours(author, before, after),
  )
  tx.guard_rule(
    "a judge can only declare a pupil, and other applicants can change nothing",
    may_change_details(author, before, after),
  )
  tx.guard_rule(
    "only that judge or the office declares a pupil, or takes it back",
    may_declare(author, before, after),
  )
  tx.guard_rule(
    "only its applicant or the office changes an application, unless a judge steps down",
    may_change_applications(author, before, after),
  )
  tx.guard_rule("a cancellation says who made it", names_who_canceled(author, before, after))
  tx.guard_rule(
    "only a pianist says what they know, or agrees to learn more",
    may_agree(author, before, after),
  )
}

fn may_set_up(author: Author, before: State, after: State) -> Bool {
  after.rooms.all_changes(before.rooms, (_, _, _) => author.is_office)
    and after.instruments.all_changes(before.instruments, (_, _, _) => author.is_office)
    and after.judges.all_changes(before.judges, (_, _, _) => author.is_office)
    and after.pianists.all_changes(
      before.pianists,
      (id, earlier, _) => author.is_office or (id == author.id and earlier is not none),
    )
}

fn may_change_hours(author: Author, before: State, after: State) -> Bool {
  after.availability.all_changes(before.availability, (id, _, _) => author.acts_for(id))
}

fn may_change_details(author: Author, before: State, after: State) -> Bool {
  after.applicants.all_changes(before.applicants, (id, earlier, later) => {
    if author.acts_for(id) { return true }
    (some(earlier_row), some(later_row)) = (earlier, later) else return false
    after.judges.has(author.id)
      and later_row == Applicant { ..earlier_row, declared_teachers: later_row.declared_teachers }
  })
}

fn may_declare(author: Author, before: State, after: State) -> Bool {
  after.applicants.all_changes(before.applicants, (_, earlier, later) => {
    (was_declared, is_declared) =
      (earlier?.declared_teachers else [], later?.declared_teachers else [])
    (was_declared + is_declared).all(
      judge => author.acts_for(judge) or was_declared.has(judge) == is_declared.has(judge)
    )
  })
}

fn may_change_applications(author: Author, before: State, after: State) -> Bool {
  after.applications.all_changes(before.applications, (key, earlier, later) => {
    if author.acts_for(key.applicant) { return true }

    // Anyone else has to be a judge who is stepping down.
    (some(earlier_row), some(later_row)) = (earlier, later) else return false
    only_unseats(author.id, earlier_row, later_row)
      and after.applicant_of(key).declared_teachers.has(author.id)
      and keeps_usual_judges(after, key, earlier_row, later_row)
  })
}

// Whether the edit just gives the audition a panel without this judge, or cancels it for want of
// one.
fn only_unseats(judge: Str, earlier: Application, later: Application) -> Bool {
  booked = earlier.audition else return false
  booked.panel.has(judge) and later.has_same_program(earlier) and match later.audition {
    some(audition) => not audition.panel.has(judge)
      and (audition.warmup, audition.stage) == (booked.warmup, booked.stage)
      and audition.pianist == booked.pianist
    none => later.canceled == :former_teacher
  }
}

// A substitute may have to make way for a fair panel, but a usual judge goes only if they're
// barred.
fn keeps_usual_judges(state: State, key: Key, earlier: Application, later: Application) -> Bool {
  (some(booked), some(audition)) = (earlier.audition, later.audition) else return true
  usual = state.instrument_of(key).bench.usual
  unseated = booked.panel.filter(judge => usual.has(judge) and not audition.panel.has(judge))
  teachers.barred_among(state, unseated, key.applicant, state.applicant_of(key)) == unseated
}

fn names_who_canceled(author: Author, before: State, after: State) -> Bool {
  after.applications.all_changes(before.applications, (key, earlier, later) => {
    if later?.canceled == earlier?.canceled { return true }
    match later?.canceled {
      some(:by_applicant) => key.applicant == author.id
      some(:by_office) => author.is_office
      some(:former_teacher) | none => true
    }
  })
}

fn may_agree(author: Author, before: State, after: State) -> Bool {
  after.pianists.all_changes(before.pianists, (id, earlier, later) => {
    later_row = later else return true
    earlier_row = earlier else Pianist { name: later_row.name }
    id == author.id
      or (later_row.max_new_pieces <= earlier_row.max_new_pieces
        and later_row.knows == earlier_row.knows)
  })
}
