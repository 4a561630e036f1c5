// The routes for applications. An applicant has one for each instrument that they play.
import error
import json { Json }
import server/http { Request, Response, SignedIn, Staff }
import server/verbs { Verbs }
import ./access
import ./music { Title }
import ./promises
import ./staffing
import ./state { database, Application, Cancellation, Key, Name, State }
import ./teachers
import ./views { AuditionView }

pub fn add_routes(edit router: http.Router<Text>) {
  router.read("GET /instruments/:instrument/applications", list_for_instrument)
  router.read("GET /applicants/:member/applications", list_for_applicant)
  router.write("PUT /applicants/:member/applications/:instrument", save)
  router.write("DELETE /applicants/:member/applications/:instrument", withdraw)
}

// This is for the applicant and the office alone.
pub data ApplicationView is Json {
  applicant: Text,
  name: Text,
  instrument: Text,
  repertoire: List<Text>,
  unaccompanied: List<Text>,
  own_pianist: Text?,
  audition: AuditionView?,
  canceled: Cancellation?,
  teachers_on_panel: List<Text>,
}

pub fn view(state: State, key: Key) -> ApplicationView {
  claim if succeeds {
    every judge: Text {
      result.teachers_on_panel.has(judge)
        == (state.applications.row(key)?.audition is some(booked)
          and booked.panel.has(judge)
          and not promises.may_hear(state, judge, key.applicant))
    }
  }

  application = error.found(state.applications.get(key))
  ApplicationView {
    applicant: key.applicant,
    name: state.applicant_of(key).name,
    instrument: key.instrument,
    repertoire: music.titles_of(application.repertoire),
    unaccompanied: music.unaccompanied_titles(application.repertoire),
    own_pianist: application.own_pianist,
    audition: application.audition.map(audition => views.audition(state, audition)),
    canceled: application.canceled,
    teachers_on_panel: teachers.barred_for(state, key, application.audition?.panel else []),
  }
}

data Wanted is http.Query { cursor: Text = "" }
data ApplicationPage is Json { applications: List<ApplicationView>, next: Text? = none }

fn list_for_instrument(
  _: Staff<Text>,
  request: Request,
  instrument: Str,
  wanted: Wanted,
) -> ApplicationPage {
  database.read(request, state => {
    if not state.instruments.has(instrument) { fail error.not_found() }
    rows = state.applications.all_with_key(it => it.instrument, instrument)
    page = rows.page(wanted.cursor, 200, (key, _) => some(view(state, key)))
    ApplicationPage { applications: page.items, next: page.next }
  })
}

fn list_for_applicant(caller: SignedIn<Text>, request: Request, member: Str) -> ApplicationPage {
  access.permit(caller, member)
  database.read(request, state => {
    ApplicationPage { applications: state.keys_of(member).map(key => view(state, key)) }
  })
}

type Repertoire = List<Title> where 1 <= it.size <= 20, "has to be 1 to 20 pieces"

data ApplicationForm is Json {
  repertoire: Repertoire,
  unaccompanied: List<Title> = [],
  own_pianist: Name? = none,
}

fn save(
  caller: SignedIn<Text>,
  request: Request,
  member: Str,
  instrument: Str,
  form: ApplicationForm,
) -> Response {
  access.permit(caller, member)
  key = Key { applicant: member, instrument }
  pieces = music.with_unaccompanied(music.distinct_pieces(form.repertoire), form.unaccompanied)
    else fail error.with_field(
      error.bad_request("has a title that isn't in the repertoire"),
      "unaccompanied",
    )
  own_pianist = form.own_pianist
  database.write(request, caller, (state, _) => {
    accompaniment = error.found(state.instruments.get(instrument)).accompaniment
    if not state.applicants.has(member) {
      fail error.conflict("List your name and former teachers first.", code: "no_teachers_listed")
    }

    repertoire =
      Frozen.of(if accompaniment is :solo { music.all_unaccompanied(pieces) } else { pieces })
    if own_pianist is not none and not music.has_accompanied(repertoire) {
      fail error.with_field(error.bad_request("needs a piece to accompany"), "own_pianist")
    }

    if accompaniment is :required and not music.has_accompanied(repertoire) {
      fail error.conflict(
        "This instrument needs an accompanied piece.",
        code: "accompaniment_required",
      )
    }

    earlier = state.applications.get(key) else Application { repertoire }
    state.applications.put(key, Application { ..earlier, repertoire, own_pianist })
    staffing.keep_accompanied(edit state, key)
    http.json_of(200, view(state, key))
  })
}

fn withdraw(caller: SignedIn<Text>, request: Request, member: Str, instrument: Str) -> Response {
  access.permit(caller, member)
  key = Key { applicant: member, instrument }
  database.write(request, caller, (state, tx) => {
    _ = error.found(state.applications.get(key))
    state.withdraw_application(key, tx.now)
    http.empty(204)
  })
}
