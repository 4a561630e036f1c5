// Mends a panel on which a former teacher has come to light. The audition's time, rooms and pianist
// stay as they are.
import ./panels { Panel }
import ./planner { Audition }
import ./promises { all_panels_compare, can_attend, fits_timetable, is_impartial }
import ./rivals
import ./state { Application, Key, State }
import ./teachers
import ./timetable

// Replaces any former teacher on these applications' panels, and cancels an audition where that
// can't be done. One that has begun stands, so that nobody can void it by naming a judge.
pub fn mend_panels(edit state: State, keys: [Key], now: Moment) {
  claim every key in keys {
    state.applications.row(key)?.audition is not some(audition)
      or audition.stage.time.start <= now
      or is_impartial(state, key, audition.panel)
  }

  claim only_mends(old state, state)
  claim if all_panels_compare(old state) { all_panels_compare(state) }
  claim if fits_timetable(old state, now) { fits_timetable(state, now) }

  affected = keys.filter(key => {
    state.audition_of(key) is some(audition)
      and not audition.has_begun(now)
      and not teachers.barred_for(state, key, audition.panel).is_empty()
  })

  var waiting = Set.of(affected)
  for done, key in affected {
    invariant only_mends(old state, state)
    invariant every other: Key {
      if waiting.has(other) { affected[done..].has(other) }
    }

    invariant every other in keys {
      waiting.has(other)
        or state.applications.row(other)?.audition is not some(audition)
        or audition.stage.time.start <= now
        or is_impartial(state, other, audition.panel)
    }

    invariant if all_panels_compare(old state) { the_rest_compare(state, waiting) }

    mend_or_cancel(edit state, key, edit waiting, now)
  }
}

// Mends the panels of the judge's pupils. A judge who is given new names may have new pupils, who
// wrote one of those as a teacher's.
pub fn mend_for_judge(edit state: State, judge: Str, now: Moment) {
  claim only_mends(old state, state)
  claim every key: Key {
    if (old state).applications.row(key)?.audition is some(booked)
        and booked.panel.has(judge)
        and state.applications.row(key)?.audition is some(audition)
        and audition.panel.has(judge) {
      audition.stage.time.start <= now or promises.may_hear(state, judge, key.applicant)
    }
  }

  pupils =
    state.judged_by(judge).filter(key => not teachers.barred_for(state, key, [judge]).is_empty())
  mend_panels(edit state, pupils, now)
}

// Mends one panel, or cancels its audition. The panels that are `waiting` are about to change too,
// so it's best to suit them, but they're no reason to cancel.
fn mend_or_cancel(edit state: State, key: Key, edit waiting: Set<Key>, now: Moment) {
  proved require state.applications.row(key)?.audition is not some(booked)
    or now < booked.stage.time.start
  claim every other: Key {
    waiting.has(other) == (other != key and (old waiting).has(other))
  }

  claim only_mends(old state, state) and every other: Key {
    other == key or identical(state.applications.row(other), (old state).applications.row(other))
  }

  claim if state.applications.row(key)?.audition is some(booked) {
    is_impartial(state, key, booked.panel)
  }

  claim if the_rest_compare(old state, old waiting) { the_rest_compare(state, waiting) }
  claim every moment: Moment {
    if fits_timetable(old state, moment) { fits_timetable(state, moment) }
  }

  _ = waiting.swap_remove(key)
  audition = state.audition_of(key) else return
  mended = mended_panel(state, key, audition, ignored: Set())
    else mended_panel(state, key, audition, ignored: waiting)
  match mended {
    // allow(slow-guard): A panel has at most nine judges.
    some(panel) => state.set_audition(key, Audition { ..audition, panel })
    none => state.cancel_audition(key, :former_teacher, now)
  }
}

// Returns a fair panel that's free for this booked audition, if there is one. The usual judges who
// sit on it stay, unless they're barred. The others who sit on it come next, and then the bench.
fn mended_panel(state: State, key: Key, audition: Audition, ignored: Set<Key>) -> Panel? {
  claim if result is some(panel) { is_impartial(state, key, panel) }
  claim if result is some(panel) { promises.is_comparable_without(state, key, panel, ignored) }
  claim if result is some(panel) {
    every judge in panel { can_attend(state, key, judge, audition.stage.time) }
  }

  bench = state.instrument_of(key).bench
  judges = Set.of(audition.panel + bench.usual + bench.substitutes).keys()
  barred = teachers.barred_for(state, key, judges)
  able = timetable.free_among(state, key, judges, audition.stage.time)
    .filter(judge => not barred.has(judge) and audition.pianist != judge)
  staying = able.filter(judge => audition.panel.has(judge) and bench.usual.has(judge))
  candidates = able.filter(judge => not staying.has(judge))
  panels.complete(bench, staying, candidates, rivals.panels_of(state, key, ignored).keys())
}

spec fn the_rest_compare(state: State, waiting: Set<Key>) -> Bool {
  every key: Key {
    if not waiting.has(key) and state.applications.row(key)?.audition is some(audition) {
      promises.is_comparable_without(state, key, audition.panel, waiting)
    }
  }
}

// Nothing has changed but panels, apart from auditions that say they were lost to a former teacher.
spec fn only_mends(before: State, after: State) -> Bool {
  identical(after, State { ..before, applications: after.applications })
    and after.applications.has_same_origin(before.applications)
    and every key: Key {
      is_kept_or_mended(before.applications.row(key), after.applications.row(key))
    }
}

spec fn is_kept_or_mended(earlier: Application?, later: Application?) -> Bool {
  booked = earlier?.audition else return later == earlier
  later?.repertoire == earlier?.repertoire
    and later?.own_pianist == earlier?.own_pianist
    and match later?.audition {
      some(audition) => audition.warmup == booked.warmup
        and audition.stage == booked.stage
        and audition.pianist == booked.pianist
      none => later?.canceled == :former_teacher
    }
}
