// Gathers the panels, pianists and rooms that could serve an application, for the planner.
import error
import ./panels { Panel }
import ./planner { Choices }
import ./promises { has_agreed, is_comparable, is_impartial }
import ./rivals
import ./staffing
import ./state { Key, State }
import ./teachers

// Fails if no time at all would do.
pub fn choices_for(state: State, key: Key) -> Choices {
  claim if succeeds {
    every panel in result.panels {
      is_impartial(state, key, panel) and is_comparable(state, key, panel)
    }
  }

  claim if succeeds {
    state.applications.row(key) is some(saved)
      and (result.pianists is not none) == promises.has_staff_piece(saved)
  }

  claim if succeeds and result.pianists is some(ids) {
    every id in ids { has_agreed(state, key, id) }
  }

  application = error.found(state.applications.get(key))
  instrument = state.instrument_of(key)
  fair = panels_for(state, key)
  if fair.is_empty() {
    fail error.conflict(
      "No panel without a former teacher has enough judges in common with the others.",
      code: "no_fair_panel",
    )
  }

  pianists = if application.needs_pianist() {
    some(staffing.pianists_for(state, key))
  } else {
    none
  }

  if pianists is some(willing) and willing.is_empty() {
    fail error.conflict(
      "No pianist knows these pieces, or has agreed to learn enough of them.",
      code: "no_pianist",
    )
  }

  Choices {
    panels: fair,
    pianists,
    audition_rooms: instrument.audition_rooms,
    warmup_rooms: instrument.warmup_rooms,
    audition_minutes: instrument.audition_minutes,
    warmup_minutes: instrument.warmup_minutes,
  }
}

// Returns the fair panels for this application.
fn panels_for(state: State, key: Key) -> List<Panel> {
  claim every panel in result { is_impartial(state, key, panel) }
  claim every panel in result { is_comparable(state, key, panel) }

  bench = state.instrument_of(key).bench
  barred = teachers.barred_for(state, key, bench.usual + bench.substitutes)
  panels.fair_panels(bench, barred, rivals.panels_of(state, key, ignored: Set()).keys())
    .map(panel => Panel(panel))
}
