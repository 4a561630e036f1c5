// Proves that what an applicant is shown of their own rows doesn't depend on anyone else's. Nothing
// calls this code.
import error
import ./applicants
import ./applications
import ./state { Applicant, Application, Key, State }

type Outcome<T> = replied(T) | refused(error.Error)

fn outcome<T>(reply: fn() -> T fails error.Error) -> Outcome<T> {
  :replied(reply() catch refusal { return :refused(refusal) })
}

// `fails nothing` makes sure that refusals are compared too.
pub fn another_applicant_changes_no_view(
  edit state: State,
  mine: Key,
  theirs: Key,
  their_details: Applicant,
  their_application: Application,
) -> ProofOnly<Bool> fails nothing {
  claim result

  if theirs.applicant == mine.applicant { return proof_only(true) }
  details = outcome(() => applicants.view(state, mine.applicant))
  application = outcome(() => applications.view(state, mine))
  state.applicants.put(theirs.applicant, their_details)
  state.applications.put(theirs, their_application)
  later_details = outcome(() => applicants.view(state, mine.applicant))
  later_application = outcome(() => applications.view(state, mine))
  proof_only(identical(details, later_details) and identical(application, later_application))
}
