// The rules on quotas, and on rows that refer to others. `guard` runs those, and then the ones in
// audition_rules.stet and owner_rules.stet. `State.rules` runs confirmations.stet's before it.
import server/saved_state { Tx }
import ./audition_rules
import ./owner_rules
import ./promises
import ./state { State }

pub fn guard(before: State, after: State, edit tx: Tx) {
  // The guards read only the rows near a change, but whatever they let through keeps the promises
  // of every row.
  claim if tx.broken_rule is none
      and after.comes_from(before)
      and promises.are_kept(before, tx.now) {
    promises.are_kept(after, tx.now)
      and promises.seats_no_teacher(before, after, tx.now)
      and promises.forgets_no_piece(before, after, tx.now)
  }

  guard_quotas(before, after, edit tx)
  tx.guard_rule(
    "references hold",
    references_hold(before, after),
    message: "An instrument can only list judges and rooms that exist.",
  )

  removes_only_unused = removes_nothing_in_use(before, after)
  tx.guard_rule(
    "nothing in use is removed",
    removes_only_unused,
    message: "That's still used by an instrument or an application.",
  )

  // These look up what an application refers to, so they need the references to hold.
  if removes_only_unused { audition_rules.guard(before, after, edit tx) }

  // The first rule that's broken gives the reply. These come last, so that an applicant who cancels
  // too late is told that, though their change would also have edited the pianist's row.
  owner_rules.guard(before, after, edit tx)
}

fn references_hold(before: State, after: State) -> Bool {
  after.instruments.all_new_values(
    before.instruments,
    each => each,
    instrument => {
      (instrument.bench.usual + instrument.bench.substitutes).all(judge => after.judges.has(judge))
        and (instrument.audition_rooms + instrument.warmup_rooms).all(room => after.rooms.has(room))
    },
  )
}

fn removes_nothing_in_use(before: State, after: State) -> Bool {
  after.rooms.all_changes(
    before.rooms,
    (id, _, room) => room is not none or not uses_room(after, id),
  )
    and after.judges.all_changes(
      before.judges,
      (id, _, judge) => judge is not none or not uses_judge(after, id),
    )
    and after.pianists.all_changes(
      before.pianists,
      (id, _, pianist) => pianist is not none or after.accompanied_by(id).is_empty(),
    )
    and after.instruments.all_changes(before.instruments, (id, _, instrument) => {
      instrument is not none or after.applications.count_by(it => it.instrument, id) == 0
    })
}

fn uses_room(state: State, id: Str) -> Bool {
  not state.held_in(id).is_empty()
    or state.instruments.all()
      .values()
      .any(each => each.audition_rooms.has(id) or each.warmup_rooms.has(id))
}

fn uses_judge(state: State, id: Str) -> Bool {
  not state.judged_by(id).is_empty()
    or state.instruments.all()
      .values()
      .any(each => each.bench.usual.has(id) or each.bench.substitutes.has(id))
}

fn guard_quotas(before: State, after: State, edit tx: Tx) {
  tx.guard_rule(
    "application quota",
    after.applications.size() <= 10_000,
    message: "There can be at most 10,000 applications.",
  )

  few_each = after.applications.all_changes(
    before.applications,
    (key, _, _) => after.keys_of(key.applicant).size <= 5,
  )
  tx.guard_rule("applicant's quota", few_each, message: "You can apply for at most 5 instruments.")
  tx.guard_rule(
    "instrument quota",
    after.instruments.size() <= 200,
    message: "There can be at most 200 instruments.",
  )
  tx.guard_rule("room quota", after.rooms.size() <= 200, message: "There can be at most 200 rooms.")
  tx.guard_rule(
    "judge quota",
    after.judges.size() <= 500,
    message: "There can be at most 500 judges.",
  )
  tx.guard_rule(
    "pianist quota",
    after.pianists.size() <= 100,
    message: "There can be at most 100 pianists.",
  )
}
