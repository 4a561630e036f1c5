// Which panels may hear an applicant. Judges are named by their member ids.
import json { Json }

fn has_no_repeats(judges: [Text]) -> Bool {
  judges.all(judge => judges.count(each => each == judge) == 1)
}

pub type Panel = List<Text>
  where 1 <= it.size <= 9 and has_no_repeats(it), "has to be 1 to 9 different judges"

pub type Substitutes = List<Text>
  where it.size <= 10 and has_no_repeats(it), "has to be at most 10 different judges"

// An instrument's judges, with the substitutes in order of preference. Each panel keeps `min_core`
// of the usual judges, and has `min_shared` in common with every other panel. As the second is at
// most the first, the usual panel itself is always fair.
pub data Bench { usual: Panel, substitutes: Substitutes = [], min_core: Int, min_shared: Int }
  where 1 <= min_shared <= min_core <= usual.size,
    "needs 1 <= min_shared <= min_core <= the size of the usual panel",
    not substitutes.any(judge => usual.has(judge)), "can't have a usual judge as a substitute"

pub Bench is Json

// Returns the panels that could hear an applicant whom the `barred` judges may not, best first.
// `others` are the panels of the instrument's other applicants.
pub fn fair_panels(bench: Bench, barred: [Text], others: [Panel]) -> List<List<Text>> {
  claim every panel in result { may_all_sit(bench, barred, panel) }
  claim every panel in result {
    panel.size == bench.usual.size
      and bench.usual.count(judge => panel.has(judge)) >= bench.min_core
  }

  claim every panel in result {
    every other in others { other.count(judge => panel.has(judge)) >= bench.min_shared }
  }

  full_panels(bench, barred).filter(panel => is_fair(bench, panel, others))
}

// Whether the panel keeps the core, and shares enough judges with each of the `others`.
pub fn is_fair(bench: Bench, panel: [Text], others: [Panel]) -> Bool {
  in_common(bench.usual, panel) >= bench.min_core
    and others.all(other => in_common(other, panel) >= bench.min_shared)
}

// The substitute comes last, as on a panel that's chosen at booking.
pub fn replaced(panel: [Text], judge: Str, substitute: Str) -> List<Text> {
  panel.filter(each => each != judge) + [substitute]
}

// Returns a fair panel that has the `seated` judges, if the `candidates` can complete one. Each is
// passed over only if no fair panel would have them along with those who were chosen before.
pub fn complete(bench: Bench, seated: [Text], candidates: [Text], others: [Panel]) -> Panel? {
  decreases candidates.size
  claim if result is some(panel) {
    (every judge in seated { panel.has(judge) })
      and every judge in panel { seated.has(judge) or candidates.has(judge) }
  }

  claim if result is some(panel) {
    panel.size == bench.usual.size
      and overlap(bench.usual, panel) >= bench.min_core
      and every other in others { overlap(other, panel) >= bench.min_shared }
  }

  seats = bench.usual.size - seated.size
  may_be_fair = 0 <= seats <= candidates.size
    and most_in_common(bench.usual, seated, candidates, seats) >= bench.min_core
    and others.all(other => most_in_common(other, seated, candidates, seats) >= bench.min_shared)
  if not may_be_fair { return none }
  if seats == 0 { return Panel(copy seated) }

  // allow(deep-input): It goes one call deeper for each judge on a bench or a panel.
  complete(bench, seated + candidates[..1], candidates[1..], others)
    else complete(bench, seated, candidates[1..], others)
}

// The most judges that `other` could share with `seated`, once that has `seats` more.
fn most_in_common(other: [Text], seated: [Text], candidates: [Text], seats: Int) -> Int {
  in_common(other, seated) + min(seats, in_common(other, candidates))
}

pub fn in_common(first: [Text], second: [Text]) -> Int { first.count(judge => second.has(judge)) }

// Returns every way to give the barred judges' seats to substitutes. Those that use only earlier
// substitutes come first, so applicants tend to get the same ones, and share more judges.
fn full_panels(bench: Bench, barred: [Text]) -> List<List<Text>> {
  claim every panel in result {
    panel.size == bench.usual.size and may_all_sit(bench, barred, panel)
  }

  var panels: List<List<Text>> = [bench.usual.filter(judge => not barred.has(judge))]
  for substitute in bench.substitutes {
    invariant every panel in panels { may_all_sit(bench, barred, panel) }

    if barred.has(substitute) { continue }
    for panel in panels.filter(each => each.size < bench.usual.size) {
      panels.push(panel + [substitute])
    }
  }

  panels.filter(panel => panel.size == bench.usual.size)
}

spec fn may_all_sit(bench: Bench, barred: [Text], panel: [Text]) -> Bool {
  every judge in panel {
    not barred.has(judge) and (bench.usual.has(judge) or bench.substitutes.has(judge))
  }
}

// How many judges two panels share.
pub spec fn overlap(first: [Text], second: [Text]) -> Int {
  first.count(judge => second.has(judge))
}

pub proof fn sharing_is_mutual(first: Panel, second: Panel) {
  about overlap(first, second)
  claim overlap(first, second) == overlap(second, first)

  // The first count is no more than the second,
  shares_no_more(first, second)
  shares_no_more(second, first)  // and the other way around
}

proof fn shares_no_more(first: Panel, second: Panel) {
  claim overlap(first, second) <= overlap(second, first)

  prove first.all_distinct(judge => judge)

  pigeonhole(
    first.filter(judge => second.has(judge)),
    judge => judge,
    second.filter(judge => first.has(judge)),
  )
}
