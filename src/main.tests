// Tests that cover every route. Each feature's own scenes are beside its routes.
import json
import server/access_test { Customer }
import server/request_search
import server/scenarios
import ./scenes { enter, form_for_instrument, log_in, open_school, sign_up, with_server }

fn with_school(scene: fn()) {
  with_server(() => {
    _ = open_school()
    scene()
  })
}

// The next two tests find each route by themselves. If one of them can't make a request work, send
// that route one here.
fn set_up_customer(name: Str) -> Customer {
  (applicant, spare) = (sign_up(name), log_in(name))
  (adler, xu) = (enter("/login", "Adler"), enter("/login", "Xu"))
  _ = applicant.list_teachers([adler.id, xu.id], others: ["{name} one", "{name} two"])
  _ = applicant.list_teachers([])
  _ = adler.client.put("/judges/{adler.id}/pupils/{applicant.id}", "")
  _ = adler.client.delete("/judges/{adler.id}/pupils/{applicant.id}")
  _ = applicant.apply(["Air", "{name} waltz"])
  (office, pat) = (log_in("office"), enter("/login", "Pat"))
  _ = applicant.book(if name == access_test.names[0] { "10:00" } else { "11:00" })
  _ = pat.agree(["Air", "Minuet"], 2)
  panel = [adler.id, enter("/login", "Brandt").id, xu.id]
  people = json.object().put("panel", panel).put("pianist", pat.id).finish()
  _ = office.put("{applicant.path()}/audition/people", people)

  // The office can remove only what isn't in use.
  visitor = sign_up("visitor-{name}")
  for (path, form) in [
    ("/judges/{visitor.id}", Text(`{"name":"Visitor"}`)),
    ("/pianists/{visitor.id}", Text(`{"name":"Visitor"}`)),
    (
      "/instruments/viola",
      form_for_instrument(copy panel[..2], [xu.id, enter("/login", "Young").id], 1),
    ),
  ] {
    _ = office.put(path, form)
    _ = office.delete(path)
    _ = office.put(path, form)
  }

  Customer {
    people: [applicant.client],
    staff: [office, adler.client, pat.client],
    staff_only: [
      "/rooms/*",
      "/members",
      "PUT DELETE /instruments/:instrument",
      "/instruments/:instrument/applications",
      "/judges/* except /judges",
      "/pianists/*",
      "/applicants/:member/applications/:instrument/audition/people",
      "/availability/*",
    ],
    leavers: [(spare, spare.new_request("POST", "/logout", ""))],
  }
}

test "each route keeps applicants apart" with scenarios {
  set_time_limit(5m)

  // Judges and instruments belong to the school, so any applicant may see them.
  access_test.run(with_school, set_up_customer, [
    :shared("GET /judges"),
    :shared("GET /instruments"),
  ])
}

test "no sequence of requests breaks a rule" (seed: request_search.Seed) with scenarios {
  set_time_limit(5m)
  request_search.run(with_school, seed, set_up_customer)
}
