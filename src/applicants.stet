// The routes for applicants and their former teachers.
import error
import json { Json }
import server/http { Request, Response, SignedIn }
import server/verbs { Verbs }
import ./access
import ./mending
import ./state { database, Applicant, FacultyTeachers, Name, OtherTeachers, State }
import ./teachers

pub fn add_routes(edit router: http.Router<Text>) {
  router.read("GET /applicants/:member", show)
  router.write("PUT /applicants/:member", save)
  router.write("PUT /judges/:judge/pupils/:member", declare_pupil)
  router.write("DELETE /judges/:judge/pupils/:member", retract_pupil)
}

// Both lists have to be sent, so that leaving one out can't pass for having had no teachers.
data ApplicantForm is Json {
  name: Name,
  faculty_teachers: FacultyTeachers,
  other_teachers: OtherTeachers,
}

pub data ApplicantView is Json {
  id: Text,
  name: Text,
  faculty_teachers: List<Text>,
  other_teachers: List<Text>,
  barred_judges: List<Text>,
}

pub fn view(state: State, member: Str) -> ApplicantView {
  applicant = error.found(state.applicants.get(member))
  ApplicantView {
    id: member,
    name: applicant.name,
    faculty_teachers: applicant.faculty_teachers,
    other_teachers: applicant.other_teachers,
    barred_judges: teachers.barred_among(state, state.judges.all().keys(), member, applicant),
  }
}

fn show(caller: SignedIn<Text>, request: Request, member: Str) -> ApplicantView {
  access.permit(caller, member)
  database.read(request, state => view(state, member))
}

fn save(caller: SignedIn<Text>, request: Request, member: Str, form: ApplicantForm) -> Response {
  access.permit(caller, member)
  ApplicantForm { name, faculty_teachers, other_teachers } = form
  database.write(request, caller, (state, tx) => {
    _ = error.found(tx.members.get(member))
    earlier = state.applicants.get(member) else Applicant { name }

    // A teacher who has since left the faculty may stay listed.
    if not faculty_teachers.all(
      judge => state.judges.has(judge) or earlier.faculty_teachers.has(judge)
    ) {
      fail error.with_field(error.bad_request("has an id that isn't a judge's"), "faculty_teachers")
    }

    state.applicants.put(member, Applicant { ..earlier, name, faculty_teachers, other_teachers })
    mending.mend_panels(edit state, state.keys_of(member), tx.now)
    http.json_of(200, view(state, member))
  })
}

fn declare_pupil(caller: SignedIn<Text>, request: Request, judge: Str, member: Str) -> Response {
  access.permit(caller, judge)
  database.write(request, caller, (state, tx) => {
    var applicant = applicant_for_judge(state, judge, member)
    applicant.declared_teachers.push_unique(judge)
    state.applicants.put(member, applicant)
    mending.mend_panels(edit state, state.keys_of(member), tx.now)
    http.empty(204)
  })
}

fn retract_pupil(caller: SignedIn<Text>, request: Request, judge: Str, member: Str) -> Response {
  access.permit(caller, judge)
  database.write(request, caller, (state, _) => {
    var applicant = applicant_for_judge(state, judge, member)
    applicant.declared_teachers.retain(teacher => teacher != judge)
    state.applicants.put(member, applicant)
    http.empty(204)
  })
}

fn applicant_for_judge(state: State, judge: Str, member: Str) -> Applicant {
  if not state.judges.has(judge) { fail error.not_found() }
  error.found(state.applicants.get(member))
}
