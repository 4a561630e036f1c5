// Which judges have taught an applicant.
import text_search
import unicode
import ./state { Applicant, State }

// Returns those of `judges` who may not hear this applicant, whose member id is `member`.
pub fn barred_among(state: State, judges: [Text], member: Str, applicant: Applicant) -> List<Text> {
  claim every judge in judges {
    if judge == member
        or applicant.faculty_teachers.has(judge)
        or applicant.declared_teachers.has(judge) {
      result.has(judge)
    }
  }

  written = applicant.other_teachers.map(name => name_words(name))
  judges.filter(judge => {
    judge == member
      or applicant.faculty_teachers.has(judge)
      or applicant.declared_teachers.has(judge)
      or is_named(state, judge, written)
  })
}

// A teacher may join the faculty after their pupil has listed them, so written names count too.
fn is_named(state: State, id: Str, written: [List<Text>]) -> Bool {
  if written.is_empty() { return false }
  judge = state.judges.get(id) else panic("a judge on a panel or a bench exists")
  (judge.other_names + [judge.name]).any(name => {
    words = name_words(name)
    written.any(teacher => may_be_same_person(words, teacher))
  })
}

// A false match only costs a substitution, so it's enough that one name is part of the other.
fn may_be_same_person(first: [Text], second: [Text]) -> Bool {
  if first.is_empty() or second.is_empty() { return false }
  first.all(word => second.has(word)) or second.all(word => first.has(word))
}

const titles: List<Text> = ["dr", "maestra", "maestro", "mr", "mrs", "ms", "prof", "professor"]

// Returns a name's words without case or accents, and leaves out initials and titles, unless it has
// nothing else.
fn name_words(name: Str) -> List<Text> {
  folded = text_search.fold(name)
  words = unicode
    .split_where(folded, c => c.is_space() or unicode.is_punctuation_or_symbol(c))
    .filter(word => not word.is_empty())
    .map(word => Text(word))
  telling = words.filter(word => word.size > 1 and not titles.has(word))
  if telling.is_empty() { words } else { telling }
}
