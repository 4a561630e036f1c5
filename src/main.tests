// Tests that cover every route. Each feature's own scenes are beside its routes.
import server/access_test { Customer }
import server/request_search
import server/scenarios
import ./scenes { log_in, sign_up, with_server }

// The next two tests find each route by themselves. If one of them can't make a request work, send
// that route one here.
fn set_up_customer(name: Str) -> Customer {
  Customer { people: [sign_up(name).client], staff: [log_in("office")], staff_only: ["/rooms/*"] }
}

test "each route keeps applicants apart" with scenarios {
  set_time_limit(5m)
  access_test.run(with_server, set_up_customer)
}

test "no sequence of requests breaks a rule" (seed: request_search.Seed) with scenarios {
  request_search.run(with_server, seed, set_up_customer)
}
