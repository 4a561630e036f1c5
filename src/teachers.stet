// Which judges have taught an applicant.
import ./names { are_alike, Words }
import ./state { Applicant, Judge, Key, State }

// The judge with this id is the applicant, or their teacher by either one's word.
pub spec fn is_barred(id: Str, judge: Judge?, member: Str, applicant: Applicant) -> Bool {
  id == member
    or applicant.faculty_teachers.has(id)
    or applicant.declared_teachers.has(id)
    or (judge is some(named) and is_written_down(named, applicant))
}

spec fn is_written_down(judge: Judge, applicant: Applicant) -> Bool {
  any written in applicant.other_teachers {
    are_alike(judge.name, written) or any name in judge.other_names { are_alike(name, written) }
  }
}

// Returns those of `judges` who may not hear this applicant, whose member id is `member`.
pub fn barred_among(state: State, judges: [Text], member: Str, applicant: Applicant) -> List<Text> {
  claim every judge: Text {
    result.has(judge)
      == (judges.has(judge) and is_barred(judge, state.judges.row(judge), member, applicant))
  }

  written = applicant.other_teachers.map(name => names.words_of(name))
  judges.filter(judge => {
    judge == member
      or applicant.faculty_teachers.has(judge)
      or applicant.declared_teachers.has(judge)
      or is_named(state, judge, written)
  })
}

// Returns the judges among `judges` who may not hear this application.
pub fn barred_for(state: State, key: Key, judges: [Text]) -> List<Text> {
  barred_among(state, judges, key.applicant, state.applicant_of(key))
}

// A teacher may join the faculty after their pupil has listed them, so written names count too.
fn is_named(state: State, id: Str, written: [Words]) -> Bool {
  if written.is_empty() { return false }
  judge = state.judges.get(id) else panic("a judge on a panel or a bench exists")
  (judge.other_names + [judge.name]).any(name => {
    words = names.words_of(name)
    written.any(teacher => names.may_be_same_person(words, teacher))
  })
}
