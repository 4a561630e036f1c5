// Which judges have taught an applicant.
import ./names { Words }
import ./state { Applicant, State }

// Returns those of `judges` who may not hear this applicant, whose member id is `member`.
pub fn barred_among(state: State, judges: [Text], member: Str, applicant: Applicant) -> List<Text> {
  claim every judge in judges {
    if judge == member
        or applicant.faculty_teachers.has(judge)
        or applicant.declared_teachers.has(judge) {
      result.has(judge)
    }
  }

  written = applicant.other_teachers.map(name => names.words_of(name))
  judges.filter(judge => {
    judge == member
      or applicant.faculty_teachers.has(judge)
      or applicant.declared_teachers.has(judge)
      or is_named(state, judge, written)
  })
}

// A teacher may join the faculty after their pupil has listed them, so written names count too.
fn is_named(state: State, id: Str, written: [Words]) -> Bool {
  if written.is_empty() { return false }
  judge = state.judges.get(id) else panic("a judge on a panel or a bench exists")
  (judge.other_names + [judge.name]).any(name => {
    words = names.words_of(name)
    written.any(teacher => names.may_be_same_person(words, teacher))
  })
}
