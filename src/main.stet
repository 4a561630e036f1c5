// A server that books conservatory auditions. NOTES.md lists the rules that must always hold.

import cores
import settings
import system
import server/auth
import server/config
import server/http
import server/members
import server/saved_state
import ./absences
import ./accounts
import ./applicants
import ./applications
import ./bookings
import ./faculty
import ./instruments
import ./privacy
import ./reports
import ./rooms
import ./state { database, office_role }

fn add_routes(edit router: http.Router<Text>) {
  accounts.add_routes(edit router)
  rooms.add_routes(edit router)
  faculty.add_routes(edit router)
  instruments.add_routes(edit router)
  applicants.add_routes(edit router)
  applications.add_routes(edit router)
  bookings.add_routes(edit router)
  absences.add_routes(edit router)
  reports.add_routes(edit router)
  router.health("/healthz", () => true)
}

fn sign_in(request: http.SignInRequest) -> auth.SignIn<Text> {
  members.identify_caller(request, database.members())
}

pub fn main() {
  system.private_file_modes()  // so that this machine's other users can't read what it saves
  host = settings.host("HOST") else "127.0.0.1"
  port = settings.port("PORT") else 8080
  options = saved_state.Options { members: members.Options { max_members: 50_000 } }
  http_config = http.Config { max_body: 65_536, staff_role: office_role }

  // Check the settings first, since opening the data may upgrade it, and that can't be undone.
  http_config.validate(host)
  with saved_state.Store = database.open(options) {
    members.add_admin_from_env("OFFICE_NAME", "OFFICE_PASSWORD", database, role: office_role)
    cores.each(config.core_count(port), _ => {
      http.serve(
        host,
        port,
        http_config,
        sign_in,
        http.coded_errors,
        add_routes,
        store: database.upkeep(),
      )
    })
  }
}
