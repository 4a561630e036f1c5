// Shares substitutes out among the seats that an absent judge leaves, so that the panels concerned
// still have enough judges in common with each other. Not every combination is tried.
import ./panels { Panel }
import ./state { Key }

// A seat to fill. Any of the `candidates` could take it, but for the other vacancies' panels.
pub data Vacancy { key: Key, judge: Text, panel: Panel, min_shared: Int, candidates: List<Text> }

fn Vacancy.filled_by(self, substitute: Str) -> List<Text> {
  panels.replaced(@panel, @judge, substitute)
}

// `substitute` is none if the audition stays as it was.
pub data Outcome { key: Key, substitute: Text? }

// Returns an outcome for each vacancy, in their order. A round may strike a candidate out for the
// sake of a panel that then changes. So those who are left start afresh in another round, as they
// would in a second cover, until a round covers nobody more.
pub fn fill_in_rounds(take vacancies: List<Vacancy>) -> List<Outcome> {
  claim are_drawn_from(result, old vacancies)

  var covered_before = 0
  loop {
    outcomes = fill_one_round(vacancies)
    covered = outcomes.count(outcome => outcome.substitute is not none)

    // A round can't cover fewer than the last, since `lock_in` leaves no candidate who would clash
    // with a covered panel. That isn't proved, so `<=` makes sure that the loop ends regardless.
    if covered == vacancies.size or covered <= covered_before { return outcomes }
    covered_before = covered
    lock_in(edit vacancies, outcomes)
  }
}

// Leaves each covered vacancy just its substitute, and the others just the candidates who suit the
// covered panels.
fn lock_in(edit vacancies: List<Vacancy>, outcomes: [Outcome]) {
  require outcomes.size == vacancies.size
  claim are_narrowed(old vacancies, vacancies)

  var covered = PanelsToSuit {}
  for at, vacancy in vacancies {
    if outcomes[at].substitute is some(id) { covered.add(vacancy, vacancy.filled_by(id)) }
  }

  for at, outcome in outcomes {
    edit vacancy = vacancies[at]
    vacancy.candidates = vacancy.candidates.filter(id => match outcome.substitute {
      some(chosen) => id == chosen
      none => covered.allows(vacancy, id)
    })
  }
}

// Proposes substitutes until none of them clashes. That ends, as the candidates run out.
fn fill_one_round(take vacancies: List<Vacancy>) -> List<Outcome> {
  claim are_drawn_from(result, old vacancies)

  loop {
    invariant are_narrowed(old vacancies, vacancies)

    outcomes = propose_first_fits(vacancies)
    if not strike_out_clashes(edit vacancies, outcomes) { return outcomes }
  }
}

// Gives each vacancy its first candidate who suits the earlier ones, as they were left. A later
// panel is no reason to pass anyone over yet, since two that need the absent judge in common can
// only change together.
fn propose_first_fits(vacancies: [Vacancy]) -> List<Outcome> {
  claim are_drawn_from(result, vacancies)

  var earlier = PanelsToSuit {}, outcomes = List<Outcome>()
  for vacancy in vacancies {
    substitute = vacancy.candidates.first_where(id => earlier.allows(vacancy, id))
    earlier.add(vacancy, substitute.map(id => vacancy.filled_by(id)) else vacancy.panel)
    outcomes.push(Outcome { key: vacancy.key, substitute })
  }

  outcomes
}

// Strikes out each proposed substitute who doesn't suit a later panel that got none. Returns
// whether there were any.
fn strike_out_clashes(edit vacancies: List<Vacancy>, outcomes: [Outcome]) -> Bool {
  require outcomes.size == vacancies.size
  claim are_narrowed(old vacancies, vacancies)

  var uncovered = PanelsToSuit {}, has_struck = false
  for at, outcome in reverse outcomes {
    edit vacancy = vacancies[at]
    match outcome.substitute {
      none => uncovered.add(vacancy, vacancy.panel)
      some(id) => if not uncovered.allows(vacancy, id) {
        vacancy.candidates.retain(each => each != id)
        has_struck = true
      }
    }
  }

  has_struck
}

// Panels that a new one has to share enough judges with, each with its instrument.
data PanelsToSuit { seated: Set<(Text, List<Text>)> = Set() }

fn PanelsToSuit.add(edit self, vacancy: Vacancy, panel: [Text]) {
  _ = @seated.add((vacancy.key.instrument, copy panel))
}

fn PanelsToSuit.allows(self, vacancy: Vacancy, substitute: Str) -> Bool {
  proposed = vacancy.filled_by(substitute)
  @seated.all(((instrument, panel)) => {
    instrument != vacancy.key.instrument or panels.in_common(panel, proposed) >= vacancy.min_shared
  })
}

spec fn are_drawn_from(outcomes: [Outcome], vacancies: [Vacancy]) -> Bool {
  outcomes.size == vacancies.size and every i in 0..outcomes.size {
    outcomes[i].key == vacancies[i].key
      and (outcomes[i].substitute is not some(id) or vacancies[i].candidates.has(id))
  }
}

spec fn are_narrowed(earlier: [Vacancy], later: [Vacancy]) -> Bool {
  later.size == earlier.size and every i in 0..later.size {
    later[i].key == earlier[i].key
      and every id in later[i].candidates { earlier[i].candidates.has(id) }
  }
}
