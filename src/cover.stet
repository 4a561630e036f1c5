// Gives an absent judge's seats to substitutes. Nothing else about an audition changes. This finds
// who could take each seat, and vacancies.stet chooses among them.
import ./panels { Panel }
import ./planner { Audition }
import ./promises
import ./rivals
import ./state { Application, Key, State }
import ./teachers
import ./times { Span }
import ./timetable
import ./vacancies { fill_in_rounds, Outcome, Vacancy }

// Returns what became of each audition that the judge would miss, earliest first.
pub fn arrange(edit state: State, judge: Str, absence: Span, now: Moment) -> List<Outcome> {
  // It moves and cancels nothing, and takes nobody else's part away.
  claim identical(state, State { ..old state, applications: state.applications })
    and state.applications.has_same_origin((old state).applications)
  claim every key: Key {
    loses_only(judge, (old state).applications.row(key), state.applications.row(key))
  }

  // Each audition that the judge would miss has one outcome, and no other is touched.
  claim result.all_distinct(outcome => outcome.key)
  claim every key: Key {
    would_miss(old state, key, judge, absence, now) == any outcome in result { outcome.key == key }
  }

  claim every key: Key {
    would_miss(old state, key, judge, absence, now)
      or state.applications.row(key) == (old state).applications.row(key)
  }

  claim every outcome in result { was_carried_out(outcome, judge, old state, state) }
  claim every outcome in result {
    outcome.substitute is not some(id) or may_step_in(old state, outcome.key, id)
  }

  outcomes = fill_in_rounds(vacancies_of(state, judge, missed_by(state, judge, absence, now)))
  for done, outcome in outcomes {
    invariant every i in 0..done { was_carried_out(outcomes[i], judge, old state, state) }
    invariant every key: Key {
      (any i in 0..done { outcomes[i].key == key })
        or state.applications.row(key) == (old state).applications.row(key)
    }

    invariant every key: Key {
      loses_only(judge, (old state).applications.row(key), state.applications.row(key))
    }

    substitute = outcome.substitute else continue
    audition = booked(state, outcome.key)

    // allow(slow-guard): A panel has at most nine judges.
    panel = Panel(panels.replaced(audition.panel, judge, substitute))
    state.set_audition(outcome.key, Audition { ..audition, panel })
  }

  outcomes
}

fn booked(state: State, key: Key) -> Audition {
  state.audition_of(key) else panic("it was found by its audition")
}

fn missed_by(state: State, judge: Str, absence: Span, now: Moment) -> List<Key> {
  claim result.all_distinct(key => key)
  claim every key: Key {
    result.has(key) == would_miss(state, key, judge, absence, now)
  }

  missed = state.judged_by(judge).filter(key => {
    state.audition_of(key) is some(audition)
      and not audition.has_begun(now)
      and audition.stage.time.overlaps(absence)
  })

  missed.sorted_by(key => booked(state, key).stage.time.start)
}

fn vacancies_of(state: State, judge: Str, keys: [Key]) -> List<Vacancy> {
  claim result.size == keys.size and every i in 0..keys.size {
    result[i].key == keys[i]
      and every id in result[i].candidates { may_step_in(state, keys[i], id) }
  }

  // The panels that this cover leaves alone, by instrument. Finding them reads many rows.
  var outside_panels = Map<Text, List<Panel>>(), vacancies = List<Vacancy>()
  for key in keys {
    if not outside_panels.has(key.instrument) {
      outside_panels[key.instrument] = rivals.panels_of(state, key, ignored: Set.of(keys)).keys()
    }

    vacancies.push(vacancy_of(state, key, judge, outside_panels[key.instrument]))
  }

  vacancies
}

// One judge's auditions never overlap, so covering one doesn't change who is free for another.
fn vacancy_of(state: State, key: Key, judge: Str, outside_panels: [Panel]) -> Vacancy {
  claim result.key == key and every id in result.candidates { may_step_in(state, key, id) }

  (audition, bench) = (booked(state, key), state.instrument_of(key).bench)
  free = timetable.free_among(state, key, bench.substitutes, audition.stage.time)
    .filter(id => not audition.panel.has(id) and audition.pianist != id)

  // Those who stay are tested too, since an upgrade may have found a teacher among them.
  barred = teachers.barred_for(state, key, audition.panel + free)
  candidates = free.filter(id => {
    panel = panels.replaced(audition.panel, judge, id)
    not panel.any(each => barred.has(each)) and panels.is_fair(bench, panel, outside_panels)
  })

  Vacancy { key, judge, panel: audition.panel, min_shared: bench.min_shared, candidates }
}

spec fn would_miss(state: State, key: Key, judge: Str, absence: Span, now: Moment) -> Bool {
  state.applications.row(key)?.audition is some(audition)
    and audition.panel.has(judge)
    and now < audition.stage.time.start
    and audition.stage.time.start < absence.end
    and absence.start < audition.stage.time.end
}

// Only the panel may differ, and it still has everyone but the judge.
spec fn loses_only(judge: Str, earlier: Application?, later: Application?) -> Bool {
  booked = earlier?.audition else return later == earlier
  later?.repertoire == earlier?.repertoire
    and later?.own_pianist == earlier?.own_pianist
    and later?.audition is some(audition)
    and audition.warmup == booked.warmup
    and audition.stage == booked.stage
    and audition.pianist == booked.pianist
    and every id in booked.panel { id == judge or audition.panel.has(id) }
}

// The audition is as it was, or else has just the outcome's substitute in place of the judge.
spec fn was_carried_out(outcome: Outcome, judge: Str, before: State, after: State) -> Bool {
  (earlier, later) = (before.applications.row(outcome.key), after.applications.row(outcome.key))
  substitute = outcome.substitute else return later == earlier
  earlier?.audition is some(booked)
    and later?.audition is some(audition)
    and every id: Text {
      audition.panel.has(id) == (id != judge and (id == substitute or booked.panel.has(id)))
    }
    and audition.panel.has(substitute)
}

// They're a listed substitute who is free, has no part in the audition, and didn't teach its
// applicant.
spec fn may_step_in(state: State, key: Key, id: Str) -> Bool {
  state.applications.row(key)?.audition is some(audition)
    and state.instruments.row(key.instrument) is some(instrument)
    and instrument.bench.substitutes.has(id)
    and not audition.panel.has(id)
    and audition.pianist != id
    and promises.can_attend(state, key, id, audition.stage.time)
    and promises.may_hear(state, id, key.applicant)
}
