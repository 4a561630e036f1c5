// Tests that cover every route. Each feature's own scenes are beside its routes.
import server/access_test { Customer }
import server/request_search
import server/scenarios
import ./scenes { appoint, form_for_instrument, log_in, room_form, sign_up, with_server }

// The next two tests find each route by themselves. If one of them can't make a request work, send
// that route one here.
fn set_up_customer(name: Str) -> Customer {
  (applicant, spare, office) = (sign_up(name), log_in(name), log_in("office"))
  judges = [1, 2, 3].map(number => appoint(office, "judges", "judge{number}-{name}", "Judge"))
  pianist = appoint(office, "pianists", "pianist-{name}", "Pianist")
  _ = pianist.agree(["Air"], 1)
  for room in ["hall", "studio"] { _ = office.put("/rooms/{room}", room_form("09:00", "12:00")) }
  instrument = "violin-{name}"
  form = form_for_instrument([judges[0].id, judges[1].id], [judges[2].id], 1)
  _ = office.put("/instruments/{instrument}", form)

  _ = applicant.list_teachers([])
  _ = judges[0].client.put("/judges/{judges[0].id}/pupils/{applicant.id}", "")
  _ = judges[0].client.delete("/judges/{judges[0].id}/pupils/{applicant.id}")
  Customer {
    people: [applicant.client],
    staff: [office, judges[0].client, pianist.client],
    staff_only: [
      "/rooms/*",
      "/members",
      "PUT /instruments/:instrument",
      "PUT DELETE /judges/*",
      "/pianists/*",
      "/availability/*",
    ],
    leavers: [(spare, spare.new_request("POST", "/logout", ""))],
  }
}

test "each route keeps applicants apart" with scenarios {
  set_time_limit(5m)
  access_test.run(with_server, set_up_customer, [
    :shared("GET /judges"),
    :shared("GET /instruments"),
  ])
}

test "no sequence of requests breaks a rule" (seed: request_search.Seed) with scenarios {
  request_search.run(with_server, seed, set_up_customer)
}
