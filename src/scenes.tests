// Helpers for the tests that run the real server on a simulated network, disk and clock. That clock
// starts on 2027-03-01, just after 09:00.
import json { Json }
import server/scenarios { Reply, TestClient, anonymous, as_user }
import ./main as server
import ./replies { lines }

pub fn with_server(scene: fn()) {
  scenarios.run(
    server.main,
    settings: ["OFFICE_NAME=office", "OFFICE_PASSWORD=office password"],
    scene,
  )
}

// Someone who is signed in, with the id that paths name them by.
pub data Person { id: Text, client: TestClient }

pub fn enter(path: Str, name: Str) -> Person {
  reply = anonymous().post(path, "name={name}&password={name}+password", :form)
  Person { id: reply.text_at("id"), client: as_user(name).with_login(reply) }
}

pub fn sign_up(name: Str) -> Person { enter("/join", name) }
pub fn log_in(name: Str) -> TestClient { enter("/login", name).client }

// A time such as "09:30" on the day of the auditions, as the server writes it.
pub fn at(time: Str) -> Text { "2027-03-02T{time}:00.000Z" }

// The JSON for a span of that day.
pub fn span(start: Str, end: Str) -> Text { "\{\"start\":\"{at(start)}\",\"end\":\"{at(end)}\"}" }

pub fn room_form(start: Str, end: Str) -> Text {
  `{"name":"Room","hours":[` + span(start, end) + "]}"
}

pub fn hours_form(start: Str, end: Str) -> Text { `{"hours":[` + span(start, end) + "]}" }

pub fn Person.agree(self, knows: List<Text>, max_new_pieces: Int) -> Reply {
  form = json.object().put("knows", knows).put("max_new_pieces", max_new_pieces).finish()
  @client.put("/pianists/{@id}/repertoire", form)
}

pub fn Person.list_teachers(self, faculty: List<Text>, others: List<Text> = []) -> Reply {
  form = json.object()
    .put("name", @client.name)
    .put("faculty_teachers", faculty)
    .put("other_teachers", others)
  @client.put("/applicants/{@id}", form.finish())
}

// The path of this person's application.
pub fn Person.path(self, instrument: Str = "cello") -> Text {
  "/applicants/{@id}/applications/{instrument}"
}

pub fn Person.apply(
  self,
  repertoire: List<Text>,
  instrument: Str = "cello",
  alone: List<Text> = [],
  own_pianist: Str? = none,
) -> Reply {
  var form = json.object().put("repertoire", repertoire)
  if not alone.is_empty() { form = form.put("unaccompanied", alone) }
  if own_pianist is some(name) { form = form.put("own_pianist", name) }
  @client.put(@path(instrument), form.finish())
}

pub fn Person.book(self, time: Str, instrument: Str = "cello") -> Reply {
  @client.put("{@path(instrument)}/audition", json.object().put("start", at(time)).finish())
}

pub fn Person.application(self) -> Reply { @client.get("/applicants/{@id}/applications") }

pub fn Person.start(self) -> Text {
  @application().text_at("applications.0.audition.stage.start")
}

// The names of the judges for one of this person's applications.
pub fn Person.panel(self, application: Str = "applications.0") -> List<Text> {
  lines(@application(), "{application}.audition.panel", ["name"])
}

pub fn Person.declare(self, pupil: Person) -> Reply {
  @client.put("/judges/{@id}/pupils/{pupil.id}", "")
}

pub fn Person.schedule(self) -> Reply { @client.get("/judges/{@id}/schedule") }
pub fn Person.music_list(self) -> Reply { @client.get("/pianists/{@id}/music") }

pub fn ids_of(people: [Person]) -> List<Text> { people.map(person => copy person.id) }

// What the office sends for an instrument. Its types allow values that the server refuses.
pub data InstrumentForm is Json {
  name: Text = "Cello",
  panel: PanelForm,
  audition_minutes: Int = 20,
  warmup_minutes: Int = 15,
  audition_rooms: List<Text> = ["hall"],
  warmup_rooms: List<Text> = ["studio"],
  accompaniment: Text? = none,
}

pub data PanelForm is Json {
  usual: List<Text>,
  substitutes: List<Text>,
  min_core: Int,
  min_shared: Int,
}

// `required` is both the size of the core and the number of shared judges.
pub fn panel_form(usual: [Person], substitutes: [Person], required: Int) -> PanelForm {
  PanelForm {
    usual: ids_of(usual),
    substitutes: ids_of(substitutes),
    min_core: required,
    min_shared: required,
  }
}

// What differs between the scenes' schools. `hours` is the JSON for the span in which every room
// and person is available. Pat, the only pianist, `knows` some pieces and will learn others.
pub data Setup {
  hours: Text = span("09:00", "12:00"),
  is_young_listed: Bool = true,
  knows: List<Text> = ["Air"],
  max_new_pieces: Int = 2,
}

// Everything is free all day. Pat knows A, and will learn nothing.
pub fn all_day() -> Setup {
  Setup { hours: span("00:00", "23:59"), knows: ["A"], max_new_pieces: 0 }
}

pub data School {
  office: TestClient,
  adler: Person,
  brandt: Person,
  costa: Person,
  xu: Person,
  young: Person,
  pat: Person,
  cello: InstrumentForm,
  hours: Text,
}

// Opens a school that hears the cello in "hall", after a warmup in "studio". Its usual panel is
// Adler, Brandt and Costa, and its substitutes are Xu and then Young.
pub fn open_school(setup: Setup = Setup {}) -> School {
  (office, hours) = (log_in("office"), setup.hours)
  [adler, brandt, costa, xu, young] = ["Adler", "Brandt", "Costa", "Xu", "Young"].map(
    name => appoint(office, "judges", name, hours)
  ) else panic("there are five")
  pat = appoint(office, "pianists", "Pat", hours)
  expect pat.agree(setup.knows, setup.max_new_pieces).status() == 200

  substitutes: List<Person> = if setup.is_young_listed { [xu, young] } else { [xu] }
  cello = InstrumentForm { panel: panel_form([adler, brandt, costa], substitutes, 2) }
  school = School { office, adler, brandt, costa, xu, young, pat, cello, hours }
  school.add_rooms(["hall", "studio"])
  expect school.save(cello).status() == 200
  school
}

fn appoint(office: TestClient, post: Str, name: Str, hours: Str) -> Person {
  person = sign_up(name)
  expect office.put("/{post}/{person.id}", json.object().put("name", name).finish()).status() == 200
  expect person.client.put("/availability/{person.id}", `{"hours":[` + hours + "]}").status() == 200
  person
}

pub fn School.add_rooms(self, rooms: [Str]) {
  for room in rooms {
    expect @office.put("/rooms/{room}", `{"name":"Room","hours":[` + @hours + "]}").status() == 200
  }
}

pub fn School.add_judge(self, name: Str) -> Person { appoint(@office, "judges", name, @hours) }

pub fn School.add_pianist(self, name: Str, knows: List<Text>, max_new_pieces: Int) -> Person {
  pianist = appoint(@office, "pianists", name, @hours)
  expect pianist.agree(knows, max_new_pieces).status() == 200
  pianist
}

pub fn School.save(self, form: InstrumentForm, instrument: Str = "cello") -> Reply {
  @office.put("/instruments/{instrument}", json.encode(form))
}

// The viola has its own rooms, so it can be heard at the same time as the cello.
pub fn School.add_viola(self, panel: PanelForm) {
  @add_rooms(["annex", "attic"])
  form = InstrumentForm { name: "Viola", panel, audition_rooms: ["annex"], warmup_rooms: ["attic"] }
  expect @save(form, "viola").status() == 200
}

// Has the office choose the panel and the pianist for an applicant's cello audition.
pub fn School.seat(self, applicant: Person, panel: [Person], pianist: Person?) -> Reply {
  var form = json.object().put("panel", ids_of(panel))
  if pianist is some(person) { form = form.put("pianist", person.id) }
  @office.put("{applicant.path()}/audition/people", form.finish())
}

// Signs someone up who has listed their teachers, and has yet to apply.
pub fn candidate(name: Str, taught_by: [Person] = []) -> Person {
  person = sign_up(name)
  expect person.list_teachers(ids_of(taught_by)).status() == 200
  person
}

// Signs someone up who has applied for the cello.
pub fn applicant(name: Str, taught_by: [Person] = [], plays: List<Text> = ["Air"]) -> Person {
  person = candidate(name, taught_by)
  expect person.apply(plays).status() == 200
  person
}
