// These tests run the real server on a simulated network, disk and clock.
import server/access_test { Customer }
import server/request_search
import server/scenarios { Reply, TestClient, anonymous, as_user, kill, start }

fn with_server(scene: fn()) {
  scenarios.run(main, settings: ["OFFICE_NAME=office", "OFFICE_PASSWORD=office password"], scene)
}

// Someone who is signed in, with the id that paths name them by.
data Person { id: Text, client: TestClient }

fn enter(path: Str, name: Str) -> Person {
  reply = anonymous().post(path, "name={name}&password={name}+password", :form)
  Person { id: reply.text_at("id"), client: as_user(name).with_login(reply) }
}

fn sign_up(name: Str) -> Person { enter("/join", name) }
fn log_in(name: Str) -> TestClient { enter("/login", name).client }

test "only the office adds a room, and it outlasts a kill" with scenarios {
  with_server(() => {
    office = log_in("office")
    expect sign_up("ann").client.put("/rooms/hall", `{"name":"Hall"}`).status() == 403
    expect office.put("/rooms/hall", `{"name":" "}`).status() == 400
    expect office.put("/rooms/hall", `{"name":"Hall"}`).status() == 200

    kill()
    start([])
    expect office.get("/rooms").json_at("rooms") == `[{"id":"hall","name":"Hall"}]`
  })
}

// The next two tests find each route by themselves. If one of them can't make a request work, send
// that route one here.
fn set_up_customer(name: Str) -> Customer {
  Customer { people: [sign_up(name).client], staff: [log_in("office")], staff_only: ["/rooms/*"] }
}

test "each route keeps applicants apart" with scenarios {
  set_time_limit(5m)
  access_test.run(with_server, set_up_customer)
}

test "no sequence of requests breaks a rule" (seed: request_search.Seed) with scenarios {
  request_search.run(with_server, seed, set_up_customer)
}
