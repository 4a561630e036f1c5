// Helpers for the tests that run the real server on a simulated network, disk and clock. That clock
// starts on 2027-03-01, just after 09:00.
import server/scenarios { TestClient, anonymous, as_user }
import ./main as server

pub fn with_server(scene: fn()) {
  scenarios.run(
    server.main,
    settings: ["OFFICE_NAME=office", "OFFICE_PASSWORD=office password"],
    scene,
  )
}

// Someone who is signed in, with the id that paths name them by.
pub data Person { id: Text, client: TestClient }

fn enter(path: Str, name: Str) -> Person {
  reply = anonymous().post(path, "name={name}&password={name}+password", :form)
  Person { id: reply.text_at("id"), client: as_user(name).with_login(reply) }
}

pub fn sign_up(name: Str) -> Person { enter("/join", name) }
pub fn log_in(name: Str) -> TestClient { enter("/login", name).client }

// A time such as "09:30" on the day of the auditions, as the server writes it.
pub fn at(time: Str) -> Text { "2027-03-02T{time}:00.000Z" }

// The JSON for a span of that day.
pub fn span(start: Str, end: Str) -> Text { "\{\"start\":\"{at(start)}\",\"end\":\"{at(end)}\"}" }

pub fn room_form(start: Str, end: Str) -> Text {
  `{"name":"Room","hours":[` + span(start, end) + "]}"
}

pub fn hours_form(start: Str, end: Str) -> Text { `{"hours":[` + span(start, end) + "]}" }
