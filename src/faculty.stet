// The routes for judges and pianists. Each signs up like anyone else, and the office appoints them.
import error
import json { Json }
import server/http { Request, Response, SignedIn, Staff }
import server/verbs { Verbs }
import ./access
import ./mending
import ./music { Title }
import ./state { database, Judge, Name, OtherNames, Pianist, PieceCount, State }
import ./times { Hours }

pub fn add_routes(edit router: http.Router<Text>) {
  router.read("GET /judges", list_judges)

  // A judge's names are compared with the teachers of everyone whom they're booked to hear.
  router.with(http.Options { cpu: 20s }, group => group.write("PUT /judges/:member", appoint_judge))
  router.write("DELETE /judges/:member", dismiss_judge)
  router.read("GET /pianists", list_pianists)
  router.write("PUT /pianists/:member", appoint_pianist)
  router.write("DELETE /pianists/:member", dismiss_pianist)
  router.read("GET /pianists/:member", show_pianist)
  router.with(http.Options { max_body: 2 << 20 }, group => {
    group.write("PUT /pianists/:member/repertoire", set_repertoire)
  })

  router.read("GET /availability/:member", show_availability)

  // allow(mass-assignment): The sender sets both ends of a Span.
  router.write("PUT /availability/:member", set_availability)
}

// Other names that aren't sent are kept, since losing one could seat a former teacher.
data JudgeForm is Json { name: Name, other_names: OtherNames? = none }
data JudgeView is Json { id: Text, name: Text, other_names: List<Text> }
data JudgeEntry is Json { id: Text, name: Text }
data JudgeList is Json { judges: List<JudgeEntry> }

// Applicants read this, to find their former teachers.
fn list_judges(_: SignedIn<Text>, request: Request) -> JudgeList {
  database.read(request, state => {
    JudgeList {
      judges: state.judges.all()
        .to_list()
        .map(((id, judge)) => JudgeEntry { id, name: judge.name }),
    }
  })
}

fn appoint_judge(caller: Staff<Text>, request: Request, member: Str, form: JudgeForm) -> Response {
  database.write(request, caller, (state, tx) => {
    _ = error.found(tx.members.get(member))
    other_names = form.other_names else state.judges.get(member)?.other_names else []
    state.judges.put(member, Judge { name: form.name, other_names })
    mending.mend_for_judge(edit state, member, tx.now)
    http.json_of(200, JudgeView { id: member, name: form.name, other_names })
  })
}

// Applicants still have them as a former teacher, in case they come back.
fn dismiss_judge(caller: Staff<Text>, request: Request, member: Str) -> Response {
  database.write(request, caller, (state, _) => {
    if not state.judges.has(member) { fail error.not_found() }
    state.judges.remove(member)
    if not state.is_appointed(member) { state.availability.remove(member) }
    http.empty(204)
  })
}

data PianistForm is Json { name: Name }
data PianistView is Json { id: Text, name: Text, knows: List<Text>, max_new_pieces: Int }
data PianistEntry is Json { id: Text, name: Text }
data PianistList is Json { pianists: List<PianistEntry> }

fn pianist_view(state: State, id: Str) -> PianistView {
  Pianist { name, knows, max_new_pieces, leftovers: _ } = error.found(state.pianists.get(id))
  PianistView { id, name, knows: knows.titles.value, max_new_pieces }
}

fn list_pianists(_: Staff<Text>, request: Request) -> PianistList {
  database.read(request, state => {
    var pianists = List<PianistEntry>()
    for row in state.pianists.all() {
      pianists.push(PianistEntry { id: row.key(), name: row.value().name })
    }

    PianistList { pianists }
  })
}

fn appoint_pianist(
  caller: Staff<Text>,
  request: Request,
  member: Str,
  form: PianistForm,
) -> Response {
  database.write(request, caller, (state, tx) => {
    _ = error.found(tx.members.get(member))
    if not state.pianists.update(member, pianist => { pianist.name = form.name }) {
      state.pianists.insert(member, Pianist { name: form.name })
    }

    http.json_of(200, pianist_view(state, member))
  })
}

fn dismiss_pianist(caller: Staff<Text>, request: Request, member: Str) -> Response {
  database.write(request, caller, (state, _) => {
    if not state.pianists.has(member) { fail error.not_found() }
    state.pianists.remove(member)
    if not state.is_appointed(member) { state.availability.remove(member) }
    http.empty(204)
  })
}

fn show_pianist(caller: SignedIn<Text>, request: Request, member: Str) -> PianistView {
  access.permit(caller, member)
  database.read(request, state => pianist_view(state, member))
}

type KnownTitles = List<Title> where it.size <= 2_000, "can have at most 2,000 pieces"
data RepertoireForm is Json { knows: KnownTitles, max_new_pieces: PieceCount }

fn set_repertoire(
  caller: SignedIn<Text>,
  request: Request,
  member: Str,
  form: RepertoireForm,
) -> Response {
  access.permit(caller, member)
  if caller.id != member { fail error.forbidden("only the pianist can agree to this") }
  knows = music.library(form.knows)
  database.write(request, caller, (state, _) => {
    var pianist = error.found(state.pianists.get(member))
    pianist.agree(knows, form.max_new_pieces)
    state.pianists.put(member, pianist)
    http.json_of(200, pianist_view(state, member))
  })
}

data Availability is Json { hours: Hours }

fn show_availability(caller: SignedIn<Text>, request: Request, member: Str) -> Availability {
  access.permit(caller, member)
  database.read(request, state => {
    if not state.is_appointed(member) { fail error.not_found() }
    Availability { hours: state.hours_of(member) }
  })
}

fn set_availability(
  caller: SignedIn<Text>,
  request: Request,
  member: Str,
  form: Availability,
) -> Response {
  access.permit(caller, member)
  hours = times.joined(form.hours)
  database.write(request, caller, (state, _) => {
    if not state.is_appointed(member) { fail error.not_found() }
    state.availability.put(member, hours)
    http.json_of(200, Availability { hours })
  })
}
