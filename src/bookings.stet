// The routes that offer times, and that book, move and cancel auditions.
import error
import json { Json }
import server/http { Request, Response, SignedIn, Staff }
import server/verbs { Verbs }
import ./access
import ./applications
import ./offers
import ./panels { Panel }
import ./planner { Audition }
import ./scheduling
import ./state { database, Cancellation, Key }
import ./views { AuditionView }

pub fn add_routes(edit router: http.Router<Text>) {
  router.read("GET /applicants/:member/applications/:instrument/offers", list_offers)
  router.write("PUT /applicants/:member/applications/:instrument/audition", book)
  router.write("DELETE /applicants/:member/applications/:instrument/audition", cancel)
  router.write("PUT /applicants/:member/applications/:instrument/audition/people", set_people)
}

type PageSize = Int where 1 <= it <= 200
data Wanted is http.Query { from: Moment? = none, limit: PageSize = 50 }
data OfferPage is Json { offers: List<AuditionView>, next: Moment? }

fn list_offers(
  caller: SignedIn<Text>,
  request: Request,
  member: Str,
  instrument: Str,
  wanted: Wanted,
) -> OfferPage {
  access.permit(caller, member)
  (key, now) = (Key { applicant: member, instrument }, Clock.now())
  database.read(request, state => {
    found = offers.earliest(state, key, wanted.from else now, wanted.limit, now)
    OfferPage {
      offers: found.auditions.map(audition => views.audition(state, audition)),
      next: found.next,
    }
  })
}

type Start = Moment where it.round_down(planner.step) == it, "has to be on a five-minute mark"
data BookingForm is Json { start: Start }

// An offer holds nothing, so this plans afresh inside the change. A move that fails keeps the old
// time.
fn book(
  caller: SignedIn<Text>,
  request: Request,
  member: Str,
  instrument: Str,
  form: BookingForm,
) -> Response {
  access.permit(caller, member)
  key = Key { applicant: member, instrument }
  database.write(request, caller, (state, tx) => {
    scheduling.book(edit state, key, form.start, tx.now)
    http.json_of(200, applications.view(state, key))
  })
}

fn cancel(caller: SignedIn<Text>, request: Request, member: Str, instrument: Str) -> Response {
  access.permit(caller, member)
  key = Key { applicant: member, instrument }
  database.write(request, caller, (state, tx) => {
    _ = error.found(state.audition_of(key))
    why: Cancellation = if caller.id == member { :by_applicant } else { :by_office }
    state.cancel_audition(key, why, tx.now)
    http.empty(204)
  })
}

data PeopleForm is Json { panel: Panel, pianist: Text? = none }

// For when a judge or a pianist falls ill, or another substitute would suit later applicants
// better. The rules on every change decide whether these people are fair, willing and free.
fn set_people(
  caller: Staff<Text>,
  request: Request,
  member: Str,
  instrument: Str,
  form: PeopleForm,
) -> Response {
  key = Key { applicant: member, instrument }
  PeopleForm { panel, pianist } = form
  database.write(request, caller, (state, _) => {
    audition = error.found(state.audition_of(key))
    bench = state.instrument_of(key).bench
    eligible = bench.usual + bench.substitutes + audition.panel
    if not panel.all(judge => eligible.has(judge)) {
      fail error.with_field(
        error.bad_request("has someone who doesn't judge this instrument"),
        "panel",
      )
    }

    if not state.application_of(key).needs_pianist() {
      if pianist is not none {
        fail error.with_field(
          error.bad_request("has to be left out, since there's no piece for one to play"),
          "pianist",
        )
      }
    } else if pianist is not some(id) or not state.pianists.has(id) or panel.has(id) {
      fail error.with_field(
        error.bad_request("has to be a pianist who isn't on the panel"),
        "pianist",
      )
    }

    state.set_audition(key, Audition { ..audition, panel, pianist })
    http.json_of(200, applications.view(state, key))
  })
}
