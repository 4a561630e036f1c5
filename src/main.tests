// Tests that cover every route. Each feature's own scenes are beside its routes.
import json
import server/access_test { Customer }
import server/request_search
import server/scenarios
import ./scenes { hours_form, log_in, sign_up, with_server }

// The next two tests find each route by themselves. If one of them can't make a request work, send
// that route one here.
fn set_up_customer(name: Str) -> Customer {
  (person, spare, office) = (sign_up(name), log_in(name), log_in("office"))
  _ = office.put("/judges/{person.id}", `{"name":"Judge"}`)
  _ = office.put("/pianists/{person.id}", json.object().put("name", name).finish())
  _ = person.client.put("/pianists/{person.id}/repertoire", `{"knows":["Air"],"max_new_pieces":1}`)
  _ = person.client.put("/availability/{person.id}", hours_form("09:00", "12:00"))
  Customer {
    people: [person.client],
    staff: [office],
    staff_only: [
      "/rooms/*",
      "/members",
      "PUT /instruments/:instrument",
      "PUT /judges/:member",
      "/pianists",
      "PUT /pianists/:member",
    ],
    leavers: [(spare, spare.new_request("POST", "/logout", ""))],
  }
}

test "each route keeps applicants apart" with scenarios {
  set_time_limit(5m)
  access_test.run(with_server, set_up_customer, [
    :shared("GET /judges"),
    :shared("GET /instruments"),
  ])
}

test "no sequence of requests breaks a rule" (seed: request_search.Seed) with scenarios {
  request_search.run(with_server, seed, set_up_customer)
}
