// The routes that offer times, and that book, move and cancel auditions.
import error
import json { Json }
import server/http { Request, Response, SignedIn }
import server/verbs { Verbs }
import ./access
import ./applications
import ./planner
import ./scheduling
import ./state { database, Key }
import ./views { AuditionView }

pub fn add_routes(edit router: http.Router<Text>) {
  router.read("GET /applicants/:member/applications/:instrument/offers", list_offers)
  router.write("PUT /applicants/:member/applications/:instrument/audition", book)
  router.write("DELETE /applicants/:member/applications/:instrument/audition", cancel)
}

type PageSize = Int where 1 <= it <= 200
data Wanted is http.Query { from: Moment? = none, limit: PageSize = 50 }
data OfferPage is Json { offers: List<AuditionView>, next: Moment? }

fn list_offers(
  caller: SignedIn<Text>,
  request: Request,
  member: Str,
  instrument: Str,
  wanted: Wanted,
) -> OfferPage {
  access.permit(caller, member)
  (key, now) = (Key { applicant: member, instrument }, Clock.now())
  database.read(request, state => {
    found = scheduling.offers(state, key, wanted.from else now, wanted.limit, now)
    OfferPage {
      offers: found.auditions.map(audition => views.audition(state, audition)),
      next: found.next,
    }
  })
}

type Start = Moment where it.round_down(planner.step) == it, "has to be on a five-minute mark"
data BookingForm is Json { start: Start }

// An offer holds nothing, so this plans afresh inside the change. A move that fails keeps the old
// time.
fn book(
  caller: SignedIn<Text>,
  request: Request,
  member: Str,
  instrument: Str,
  form: BookingForm,
) -> Response {
  access.permit(caller, member)
  key = Key { applicant: member, instrument }
  database.write(request, caller, (state, tx) => {
    // Asking again for the same time mustn't swap a panel or a pianist who has been told.
    if state.audition_of(key)?.stage.time.start != form.start {
      state.set_audition(key, scheduling.propose(state, key, form.start, tx.now))
    }

    http.json_of(200, applications.view(state, key))
  })
}

fn cancel(caller: SignedIn<Text>, request: Request, member: Str, instrument: Str) -> Response {
  access.permit(caller, member)
  key = Key { applicant: member, instrument }
  database.write(request, caller, (state, _) => {
    _ = error.found(state.audition_of(key))
    state.cancel_audition(key, if caller.id == member { :by_applicant } else { :by_office })
    http.empty(204)
  })
}
