// Gives an absent judge's seats to substitutes. Nothing else about an audition changes.
import ./panels { Panel }
import ./planner { Audition }
import ./promises
import ./rivals
import ./state { Application, Key, State }
import ./teachers
import ./times { Span }
import ./timetable

// `substitute` is none if the audition stays as it was.
pub data Outcome { key: Key, substitute: Text? }

// Returns what became of each audition that the judge would miss, earliest first.
pub fn arrange(edit state: State, judge: Str, absence: Span, now: Moment) -> List<Outcome> {
  // It moves and cancels nothing, and takes nobody else's part away.
  claim identical(state, State { ..old state, applications: state.applications })
    and state.applications.has_same_origin((old state).applications)
  claim every key: Key {
    loses_only(judge, (old state).applications.row(key), state.applications.row(key))
  }

  // Each audition that the judge would miss has one outcome, and no other is touched.
  claim result.all_distinct(outcome => outcome.key)
  claim every key: Key {
    would_miss(old state, key, judge, absence, now) == any outcome in result { outcome.key == key }
  }

  claim every key: Key {
    would_miss(old state, key, judge, absence, now)
      or state.applications.row(key) == (old state).applications.row(key)
  }

  claim every outcome in result { is_true(outcome, judge, old state, state) }
  claim every outcome in result {
    outcome.substitute is not some(id) or may_step_in(old state, outcome.key, id)
  }

  outcomes = choose(vacancies_of(state, judge, missed_by(state, judge, absence, now)))
  for done, outcome in outcomes {
    invariant every i in 0..done { is_true(outcomes[i], judge, old state, state) }
    invariant every key: Key {
      (any i in 0..done { outcomes[i].key == key })
        or state.applications.row(key) == (old state).applications.row(key)
    }

    invariant every key: Key {
      loses_only(judge, (old state).applications.row(key), state.applications.row(key))
    }

    substitute = outcome.substitute else continue
    audition = booked(state, outcome.key)

    // allow(slow-guard): A panel has at most nine judges.
    panel = Panel(panels.replaced(audition.panel, judge, substitute))
    state.set_audition(outcome.key, Audition { ..audition, panel })
  }

  outcomes
}

fn booked(state: State, key: Key) -> Audition {
  state.audition_of(key) else panic("it was found by its audition")
}

fn missed_by(state: State, judge: Str, absence: Span, now: Moment) -> List<Key> {
  claim result.all_distinct(key => key)
  claim every key: Key {
    result.has(key) == would_miss(state, key, judge, absence, now)
  }

  missed = state.judged_by(judge).filter(key => {
    state.audition_of(key) is some(audition)
      and not audition.has_begun(now)
      and audition.stage.time.overlaps(absence)
  })

  missed.sorted_by(key => booked(state, key).stage.time.start)
}

// A seat to fill. Any of the `candidates` could take it, but for the other vacancies' panels.
data Vacancy { key: Key, judge: Text, panel: Panel, min_shared: Int, candidates: List<Text> }

fn Vacancy.filled_by(self, substitute: Str) -> List<Text> {
  panels.replaced(@panel, @judge, substitute)
}

fn vacancies_of(state: State, judge: Str, keys: [Key]) -> List<Vacancy> {
  claim result.size == keys.size and every i in 0..keys.size {
    result[i].key == keys[i]
      and every id in result[i].candidates { may_step_in(state, keys[i], id) }
  }

  // The panels that this cover leaves alone, by instrument. Finding them reads many rows.
  var settled = Map<Text, List<Panel>>(), vacancies = List<Vacancy>()
  for key in keys {
    if not settled.has(key.instrument) {
      settled[key.instrument] = rivals.panels_of(state, key, ignored: Set.of(keys)).keys()
    }

    vacancies.push(vacancy_of(state, key, judge, settled[key.instrument]))
  }

  vacancies
}

// One judge's auditions never overlap, so covering one doesn't change who is free for another.
fn vacancy_of(state: State, key: Key, judge: Str, settled: [Panel]) -> Vacancy {
  claim result.key == key and every id in result.candidates { may_step_in(state, key, id) }

  (audition, bench) = (booked(state, key), state.instrument_of(key).bench)
  free = timetable.free_among(state, key, bench.substitutes, audition.stage.time)
    .filter(id => not audition.panel.has(id) and audition.pianist != id)

  // Those who stay are tested too, since an upgrade may have found a teacher among them.
  barred = teachers.barred_for(state, key, audition.panel + free)
  candidates = free.filter(id => {
    panel = panels.replaced(audition.panel, judge, id)
    not panel.any(each => barred.has(each)) and panels.is_fair(bench, panel, settled)
  })

  Vacancy { key, judge, panel: audition.panel, min_shared: bench.min_shared, candidates }
}

// A choice may be struck out for a panel that goes on to change. So those who are covered keep
// their substitutes, and the rest start afresh, as a second cover would, until that covers nobody
// more.
fn choose(take vacancies: List<Vacancy>) -> List<Outcome> {
  claim are_drawn_from(result, old vacancies)

  var left = vacancies.size
  loop {
    outcomes = choose_together(vacancies)
    still_left = outcomes.count(outcome => outcome.substitute is none)
    if still_left == 0 or still_left >= left { return outcomes }
    left = still_left
    settle(edit vacancies, outcomes)
  }
}

// Leaves each covered vacancy just its substitute, and the others just those who suit its panel.
fn settle(edit vacancies: List<Vacancy>, outcomes: [Outcome]) {
  require outcomes.size == vacancies.size
  claim are_narrowed(old vacancies, vacancies)

  var covered = Standing {}
  for at, vacancy in vacancies {
    if outcomes[at].substitute is some(id) { covered.add(vacancy, vacancy.filled_by(id)) }
  }

  for at, outcome in outcomes {
    edit vacancy = vacancies[at]
    vacancy.candidates = vacancy.candidates.filter(id => match outcome.substitute {
      some(chosen) => id == chosen
      none => covered.allows(vacancy, id)
    })
  }
}

// A later panel is no reason to pass anyone over while it may still change, since two that need the
// absent judge in common can only change together. But if it turns out to stay, each choice that
// doesn't suit it is struck out, and they all choose again. That ends, as the candidates run out.
fn choose_together(take vacancies: List<Vacancy>) -> List<Outcome> {
  claim are_drawn_from(result, old vacancies)

  loop {
    invariant are_narrowed(old vacancies, vacancies)

    outcomes = choose_in_order(vacancies)
    var staying = Standing {}, is_done = true
    for at, outcome in reverse outcomes {
      edit vacancy = vacancies[at]
      match outcome.substitute {
        none => staying.add(vacancy, vacancy.panel)
        some(id) => if not staying.allows(vacancy, id) {
          vacancy.candidates.retain(each => each != id)
          is_done = false
        }
      }
    }

    if is_done { return outcomes }
  }
}

// Each vacancy gets its first candidate who suits the earlier ones, as they were left.
fn choose_in_order(vacancies: [Vacancy]) -> List<Outcome> {
  claim are_drawn_from(result, vacancies)

  var earlier = Standing {}, outcomes = List<Outcome>()
  for vacancy in vacancies {
    substitute = vacancy.candidates.first_where(id => earlier.allows(vacancy, id))
    earlier.add(vacancy, substitute.map(id => vacancy.filled_by(id)) else vacancy.panel)
    outcomes.push(Outcome { key: vacancy.key, substitute })
  }

  outcomes
}

// Panels that a choice has to suit, each with its instrument.
data Standing { seated: Set<(Text, List<Text>)> = Set() }

fn Standing.add(edit self, vacancy: Vacancy, panel: [Text]) {
  _ = @seated.add((vacancy.key.instrument, copy panel))
}

fn Standing.allows(self, vacancy: Vacancy, substitute: Str) -> Bool {
  proposed = vacancy.filled_by(substitute)
  @seated.all(((instrument, panel)) => {
    instrument != vacancy.key.instrument or panels.in_common(panel, proposed) >= vacancy.min_shared
  })
}

spec fn would_miss(state: State, key: Key, judge: Str, absence: Span, now: Moment) -> Bool {
  state.applications.row(key)?.audition is some(audition)
    and audition.panel.has(judge)
    and now < audition.stage.time.start
    and audition.stage.time.start < absence.end
    and absence.start < audition.stage.time.end
}

// Only the panel may differ, and it still has everyone but the judge.
spec fn loses_only(judge: Str, was: Application?, now: Application?) -> Bool {
  earlier = was?.audition else return now == was
  now?.repertoire == was?.repertoire
    and now?.own_pianist == was?.own_pianist
    and now?.audition is some(later)
    and later.warmup == earlier.warmup
    and later.stage == earlier.stage
    and later.pianist == earlier.pianist
    and every id in earlier.panel { id == judge or later.panel.has(id) }
}

// The audition is as it was, or else has just the outcome's substitute in place of the judge.
spec fn is_true(outcome: Outcome, judge: Str, before: State, after: State) -> Bool {
  (was, now) = (before.applications.row(outcome.key), after.applications.row(outcome.key))
  substitute = outcome.substitute else return now == was
  was?.audition is some(earlier)
    and now?.audition is some(later)
    and every id: Text {
      later.panel.has(id) == (id != judge and (id == substitute or earlier.panel.has(id)))
    }
    and later.panel.has(substitute)
}

// They're a listed substitute who is free, has no part in the audition, and didn't teach its
// applicant.
spec fn may_step_in(state: State, key: Key, id: Str) -> Bool {
  state.applications.row(key)?.audition is some(audition)
    and state.instruments.row(key.instrument) is some(instrument)
    and instrument.bench.substitutes.has(id)
    and not audition.panel.has(id)
    and audition.pianist != id
    and promises.can_attend(state, key, id, audition.stage.time)
    and promises.may_hear(state, id, key.applicant)
}

spec fn are_drawn_from(outcomes: [Outcome], vacancies: [Vacancy]) -> Bool {
  outcomes.size == vacancies.size and every i in 0..outcomes.size {
    outcomes[i].key == vacancies[i].key
      and (outcomes[i].substitute is not some(id) or vacancies[i].candidates.has(id))
  }
}

spec fn are_narrowed(was: [Vacancy], now: [Vacancy]) -> Bool {
  now.size == was.size and every i in 0..now.size {
    now[i].key == was[i].key and every id in now[i].candidates { was[i].candidates.has(id) }
  }
}
