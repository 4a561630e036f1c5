// The routes that book, move and cancel auditions.
import error
import json { Json }
import server/http { Request, Response, SignedIn }
import server/verbs { Verbs }
import ./access
import ./applications
import ./planner
import ./scheduling
import ./state { database, Key }

pub fn add_routes(edit router: http.Router<Text>) {
  router.write("PUT /applicants/:member/applications/:instrument/audition", book)
  router.write("DELETE /applicants/:member/applications/:instrument/audition", cancel)
}

type Start = Moment where it.round_down(planner.step) == it, "has to be on a five-minute mark"
data BookingForm is Json { start: Start }

// An offer holds nothing, so this plans afresh inside the change. A move that fails keeps the old
// time.
fn book(
  caller: SignedIn<Text>,
  request: Request,
  member: Str,
  instrument: Str,
  form: BookingForm,
) -> Response {
  access.permit(caller, member)
  key = Key { applicant: member, instrument }
  database.write(request, caller, (state, tx) => {
    // Asking again for the same time mustn't swap a panel or a pianist who has been told.
    if state.audition_of(key)?.stage.time.start != form.start {
      state.set_audition(key, scheduling.propose(state, key, form.start, tx.now))
    }

    http.json_of(200, applications.view(state, key))
  })
}

fn cancel(caller: SignedIn<Text>, request: Request, member: Str, instrument: Str) -> Response {
  access.permit(caller, member)
  key = Key { applicant: member, instrument }
  database.write(request, caller, (state, _) => {
    _ = error.found(state.audition_of(key))
    state.set_audition(key, none)
    http.empty(204)
  })
}
