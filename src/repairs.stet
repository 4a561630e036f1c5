// Mends a booking after what it was based on has changed. Its time and rooms stay as they are.
import error
import ./planner { Audition }
import ./scheduling
import ./state { Key, State }

// Replaces any former teacher on these applications' panels, and cancels an audition where that
// can't be done. One that has begun is left alone, so the rules will refuse the change.
pub fn keep_impartial(edit state: State, keys: [Key], now: Moment) {
  affected = keys.filter(key => {
    state.audition_of(key) is some(audition)
      and not audition.has_begun(now)
      and not scheduling.barred_for(state, key, audition.panel).is_empty()
  })

  var waiting = Set.of(affected)
  for key in affected {
    _ = waiting.swap_remove(key)
    relieve(edit state, key, waiting)
  }
}

// The panels that are `waiting` are about to change too, so it's best to suit them, but they're no
// reason to cancel.
fn relieve(edit state: State, key: Key, waiting: Set<Key>) {
  audition = state.audition_of(key) else return
  relief = scheduling.relief_panel(state, key, audition, ignored: Set())
    else scheduling.relief_panel(state, key, audition, ignored: waiting)
  match relief {
    some(panel) => state.set_audition(key, Audition { ..audition, panel })
    none => state.cancel_audition(key, :former_teacher)
  }
}

// Does the same after a judge is given new names, which an applicant may have written as a
// teacher's.
pub fn keep_from_pupils(edit state: State, judge: Str, now: Moment) {
  pupils =
    state.judged_by(judge).filter(key => not scheduling.barred_for(state, key, [judge]).is_empty())
  keep_impartial(edit state, pupils, now)
}

// Finds another pianist if this application's can't take its new repertoire, and fails if there's
// none.
pub fn keep_accompanied(edit state: State, key: Key) {
  audition = state.audition_of(key) else return
  willing = scheduling.pianists_for(state, key, state.repertoire_of(key))
  if willing.has(audition.pianist) { return }

  free = scheduling.free_among(state, key, willing, audition.stage.time)
  pianist = free.first_where(id => not audition.panel.has(id)) else fail error.conflict(
    "No pianist can take these pieces at the booked time.",
    code: "no_pianist",
  )
  state.set_audition(key, Audition { ..audition, pianist })
}
