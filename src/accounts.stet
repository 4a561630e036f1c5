// Signing up, and logging in and out.
import json { Json }
import server/http { Anyone, NoLimit, Request, Response, SignedIn, Staff }
import server/members
import server/verbs { Verbs }
import ./state { database }

pub fn add_routes(edit router: http.Router<Text>) {
  router.write("POST /logout", log_out)
  router.read("GET /members", list)

  // These hash a password, so they get a longer time limit.
  router.with(members.slow, group => {
    group.write("POST /join", join)
    group.write("POST /login", log_in)
  })
}

// server/members limits these two itself.
fn join(_: Anyone<NoLimit>, request: Request) -> Response {
  members.sign_up_by_name(request, database)
}

fn log_in(_: Anyone<NoLimit>, request: Request) -> Response {
  members.log_in_by_name(request, database)
}

fn log_out(caller: SignedIn<Text>, request: Request) -> Response {
  members.log_out(request, caller, database)
}

data Wanted is http.Query { cursor: Text = "" }
data MemberView is Json { id: Text, name: Text }
data MemberPage is Json { members: List<MemberView>, next: Text? }

// The office finds a member's id here, to appoint them.
fn list(_: Staff<Text>, wanted: Wanted) -> MemberPage {
  page = database.members().list(wanted.cursor, 200)
  MemberPage {
    members: page.items.map(member => MemberView { id: member.id, name: member.name }),
    next: page.next,
  }
}
