// Gives an absent judge's seats to substitutes. Nothing else about an audition changes.
import ./panels { Panel }
import ./planner { Audition }
import ./scheduling
import ./state { Key, State }
import ./times { Span }

// `substitute` is none if the audition stays as it was.
pub data Outcome { key: Key, substitute: Text? }

// Returns what became of each audition that the judge would miss, earliest first.
pub fn arrange(edit state: State, judge: Str, absence: Span, now: Moment) -> List<Outcome> {
  outcomes = choose(vacancies_of(state, judge, missed_by(state, judge, absence, now)))
  for outcome in outcomes {
    substitute = outcome.substitute else continue
    audition = booked(state, outcome.key)

    // allow(slow-guard): A panel has at most nine judges.
    panel = Panel(panels.replaced(audition.panel, judge, substitute))
    state.set_audition(outcome.key, Audition { ..audition, panel })
  }

  outcomes
}

fn booked(state: State, key: Key) -> Audition {
  state.audition_of(key) else panic("it was found by its audition")
}

fn missed_by(state: State, judge: Str, absence: Span, now: Moment) -> List<Key> {
  state.judged_by(judge)
    .filter(key => {
      audition = booked(state, key)
      not audition.has_begun(now) and audition.stage.time.overlaps(absence)
    })
    .sorted_by(key => booked(state, key).stage.time.start)
}

// A seat to fill. Any of the `candidates` could take it, but for the other vacancies' panels.
data Vacancy { key: Key, judge: Text, panel: Panel, min_shared: Int, candidates: List<Text> }

fn Vacancy.filled_by(self, substitute: Str) -> List<Text> {
  panels.replaced(@panel, @judge, substitute)
}

fn vacancies_of(state: State, judge: Str, keys: [Key]) -> List<Vacancy> {
  // The panels that this cover leaves alone, by instrument. Finding them reads many rows.
  var settled = Map<Text, List<Panel>>(), vacancies = List<Vacancy>()
  for key in keys {
    if not settled.has(key.instrument) {
      settled[key.instrument] = scheduling.rival_panels(state, key, ignored: Set.of(keys)).keys()
    }

    vacancies.push(vacancy_of(state, key, judge, settled[key.instrument]))
  }

  vacancies
}

// One judge's auditions never overlap, so covering one doesn't change who is free for another.
fn vacancy_of(state: State, key: Key, judge: Str, settled: [Panel]) -> Vacancy {
  (audition, bench) = (booked(state, key), state.instrument_of(key).bench)
  free = scheduling.free_among(state, key, bench.substitutes, audition.stage.time)
    .filter(id => not audition.panel.has(id) and audition.pianist != id)

  // Those who stay are tested too, since an upgrade may have found a teacher among them.
  barred = scheduling.barred_for(state, key, audition.panel + free)
  candidates = free.filter(id => {
    panel = panels.replaced(audition.panel, judge, id)
    not panel.any(each => barred.has(each)) and panels.is_fair(bench, panel, settled)
  })

  Vacancy { key, judge, panel: audition.panel, min_shared: bench.min_shared, candidates }
}

// A later panel is no reason to pass anyone over while it may still change, since two that need the
// absent judge in common can only change together. But if it turns out to stay, each choice that
// doesn't suit it is struck out, and they all choose again. That ends, as the candidates run out.
fn choose(take vacancies: List<Vacancy>) -> List<Outcome> {
  loop {
    outcomes = choose_in_order(vacancies)
    var staying = Standing {}, is_done = true
    for at, outcome in reverse outcomes {
      edit vacancy = vacancies[at]
      match outcome.substitute {
        none => staying.add(vacancy, vacancy.panel)
        some(id) => if not staying.allows(vacancy, id) {
          vacancy.candidates.retain(each => each != id)
          is_done = false
        }
      }
    }

    if is_done { return outcomes }
  }
}

// Each vacancy gets its first candidate who suits the earlier ones, as they were left.
fn choose_in_order(vacancies: [Vacancy]) -> List<Outcome> {
  var earlier = Standing {}, outcomes = List<Outcome>()
  for vacancy in vacancies {
    substitute = vacancy.candidates.first_where(id => earlier.allows(vacancy, id))
    earlier.add(vacancy, substitute.map(id => vacancy.filled_by(id)) else vacancy.panel)
    outcomes.push(Outcome { key: vacancy.key, substitute })
  }

  outcomes
}

// Panels that a choice has to suit, each with its instrument.
data Standing { seated: Set<(Text, List<Text>)> = Set() }

fn Standing.add(edit self, vacancy: Vacancy, panel: [Text]) {
  _ = @seated.add((vacancy.key.instrument, copy panel))
}

fn Standing.allows(self, vacancy: Vacancy, substitute: Str) -> Bool {
  proposed = vacancy.filled_by(substitute)
  @seated.all(((instrument, panel)) => {
    instrument != vacancy.key.instrument or panels.in_common(panel, proposed) >= vacancy.min_shared
  })
}
