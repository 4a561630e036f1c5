// The route by which the office covers for an absent judge.
import error
import json { Json }
import server/http { Request, Response, Staff }
import server/verbs { Verbs }
import ./cover
import ./state { database, State }
import ./times { Span }
import ./vacancies { Outcome }
import ./views { PersonView, SlotView }

pub fn add_routes(edit router: http.Router<Text>) {
  // A week may have 2,000 auditions, and each compares its judges' names with the teachers'.
  router.with(http.Options { cpu: 20s }, group => {
    group.write("POST /judges/:member/cover", cover_for)
  })
}

const longest_absence = 7 * 24h

data Absence is Json { start: Moment, end: Moment }
  where start < end and end - start <= longest_absence,
    "has to end after it starts, by 7 days at most"

data Entry is Json {
  applicant: PersonView,
  instrument: Text,
  stage: SlotView,
  substitute: PersonView?,
}

data Coverage is Json { covered: List<Entry>, uncovered: List<Entry> }

fn cover_for(caller: Staff<Text>, request: Request, member: Str, absence: Absence) -> Response {
  span = Span { start: absence.start, end: absence.end }
  database.write(request, caller, (state, tx) => {
    if not state.judges.has(member) { fail error.not_found() }
    outcomes = cover.arrange(edit state, member, span, tx.now)
    http.json_of(200, coverage(state, outcomes))
  })
}

fn coverage(state: State, outcomes: [Outcome]) -> Coverage {
  entries = outcomes.map(outcome => entry(state, outcome))
  Coverage {
    covered: entries.filter(each => each.substitute is not none),
    uncovered: entries.filter(each => each.substitute is none),
  }
}

fn entry(state: State, outcome: Outcome) -> Entry {
  audition = state.audition_of(outcome.key) else panic("a cover cancels nothing")
  Entry {
    applicant: views.applicant(state, outcome.key),
    instrument: outcome.key.instrument,
    stage: views.slot(audition.stage),
    substitute: outcome.substitute.map(id => views.judge(state, id)),
  }
}
