// Helpers for the tests that run the real server on a simulated network, disk and clock. That clock
// starts on 2027-03-01, just after 09:00.
import json
import server/scenarios { Reply, TestClient, anonymous, as_user }
import ./main as server
import ./replies { lines }

pub fn with_server(scene: fn()) {
  scenarios.run(
    server.main,
    settings: ["OFFICE_NAME=office", "OFFICE_PASSWORD=office password"],
    scene,
  )
}

// Someone who is signed in, with the id that paths name them by.
pub data Person { id: Text, client: TestClient }

pub fn enter(path: Str, name: Str) -> Person {
  reply = anonymous().post(path, "name={name}&password={name}+password", :form)
  Person { id: reply.text_at("id"), client: as_user(name).with_login(reply) }
}

pub fn sign_up(name: Str) -> Person { enter("/join", name) }
pub fn log_in(name: Str) -> TestClient { enter("/login", name).client }

// A time such as "09:30" on the day of the auditions, as the server writes it.
pub fn at(time: Str) -> Text { "2027-03-02T{time}:00.000Z" }

// The JSON for a span of that day.
pub fn span(start: Str, end: Str) -> Text { "\{\"start\":\"{at(start)}\",\"end\":\"{at(end)}\"}" }

pub fn room_form(start: Str, end: Str) -> Text {
  `{"name":"Room","hours":[` + span(start, end) + "]}"
}

pub fn hours_form(start: Str, end: Str) -> Text { `{"hours":[` + span(start, end) + "]}" }

// The first three judges are the usual panel, and the other two are substitutes.
pub data School { office: TestClient, judges: List<Person>, pianist: Person }

// Opens a school that hears the violin in "hall", after a warmup in "studio". Everyone and
// everything is available from 09:00 to 12:00. The pianist knows Air, and will learn two pieces.
pub fn open_school() -> School {
  office = log_in("office")
  for room in ["hall", "studio"] {
    expect office.put("/rooms/{room}", room_form("09:00", "12:00")).status() == 200
  }

  names = ["Adler", "Brandt", "Costa", "Xu", "Young"]
  judges = names.map(name => appoint(office, "judges", name, name))
  school = School { office, judges, pianist: add_pianist(office, "Pat", ["Air"], 2) }
  expect office.put("/instruments/violin", school.instrument_form()).status() == 200
  school
}

pub fn appoint(office: TestClient, post: Str, account: Str, name: Str) -> Person {
  person = sign_up(account)
  expect office.put("/{post}/{person.id}", json.object().put("name", name).finish()).status() == 200
  expect person.client.put("/availability/{person.id}", hours_form("09:00", "12:00")).status()
    == 200
  person
}

pub fn add_pianist(
  office: TestClient,
  name: Str,
  knows: List<Text>,
  max_new_pieces: Int,
) -> Person {
  pianist = appoint(office, "pianists", name, name)
  expect pianist.agree(knows, max_new_pieces).status() == 200
  pianist
}

pub fn Person.agree(self, knows: List<Text>, max_new_pieces: Int) -> Reply {
  form = json.object().put("knows", knows).put("max_new_pieces", max_new_pieces).finish()
  @client.put("/pianists/{@id}/repertoire", form)
}

pub fn School.instrument_form(self) -> Text {
  ids = @judges.map(judge => copy judge.id)
  form_for_instrument(copy ids[..3], copy ids[3..], 2)
}

pub fn form_for_instrument(usual: List<Text>, substitutes: List<Text>, required: Int) -> Text {
  panel = json.object()
    .put("usual", usual)
    .put("substitutes", substitutes)
    .put("min_core", required)
    .put("min_shared", required)
    .finish()
  `{"name":"Violin","audition_minutes":20,"warmup_minutes":15,"audition_rooms":["hall"],`
    + `"warmup_rooms":["studio"],"panel":`
    + panel
    + "}"
}

pub fn with_accompaniment(instrument_form: Str, setting: Str) -> Text {
  `{"accompaniment":` + json.quote(setting) + "," + instrument_form[1..]
}

pub fn Person.list_teachers(self, faculty: List<Text>, others: List<Text> = []) -> Reply {
  form = json.object()
    .put("name", @client.name)
    .put("faculty_teachers", faculty)
    .put("other_teachers", others)
  @client.put("/applicants/{@id}", form.finish())
}

// The path of this person's application.
pub fn Person.path(self, instrument: Str = "violin") -> Text {
  "/applicants/{@id}/applications/{instrument}"
}

pub fn Person.apply(
  self,
  repertoire: List<Text>,
  instrument: Str = "violin",
  alone: List<Text> = [],
  own_pianist: Str? = none,
) -> Reply {
  var form = json.object().put("repertoire", repertoire)
  if not alone.is_empty() { form = form.put("unaccompanied", alone) }
  if own_pianist is some(name) { form = form.put("own_pianist", name) }
  @client.put(@path(instrument), form.finish())
}

// Signs someone up who has applied for the violin. `taught_by` has positions in `judges`.
pub fn School.applicant(
  self,
  name: Str,
  taught_by: List<Int> = [],
  plays: List<Text> = ["Air"],
) -> Person {
  person = sign_up(name)
  expect person.list_teachers(taught_by.map(index => copy @judges[index].id)).status() == 200
  expect person.apply(plays).status() == 200
  person
}

pub fn Person.book(self, time: Str, instrument: Str = "violin") -> Reply {
  @client.put("{@path(instrument)}/audition", json.object().put("start", at(time)).finish())
}

pub fn Person.application(self) -> Reply { @client.get("/applicants/{@id}/applications") }

pub fn Person.start(self) -> Text {
  @application().text_at("applications.0.audition.stage.start")
}

// The names of the judges for one of this person's applications.
pub fn Person.panel(self, application: Str = "applications.0") -> List<Text> {
  lines(@application(), "{application}.audition.panel", ["name"])
}

pub fn Person.declare(self, pupil: Person) -> Reply {
  @client.put("/judges/{@id}/pupils/{pupil.id}", "")
}

pub fn Person.schedule(self) -> Reply { @client.get("/judges/{@id}/schedule") }
pub fn Person.music_list(self) -> Reply { @client.get("/pianists/{@id}/music") }

// Has the office choose an applicant's panel, by positions in `judges`, and their pianist.
pub fn School.seat(self, applicant: Person, panel: List<Int>, pianist: Person?) -> Reply {
  var form = json.object().put("panel", panel.map(index => copy @judges[index].id))
  if pianist is some(person) { form = form.put("pianist", person.id) }
  @office.put("{applicant.path()}/audition/people", form.finish())
}
