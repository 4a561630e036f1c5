// Who may do what. Routes that are for the office alone take `http.Staff` instead.
import error
import server/http { SignedIn }
import ./state { office_role }

pub fn is_office(caller: SignedIn<Text>) -> Bool { caller.role >= office_role }

// What belongs to a member is for them and the office. Anyone else gets 404, whether or not it
// exists.
pub fn permit(caller: SignedIn<Text>, member: Str) {
  claim succeeds == (caller.id == member or caller.role >= office_role)

  if caller.id != member and not is_office(caller) { fail error.not_found() }
}
