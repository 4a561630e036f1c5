// Scenes about what may still happen once an audition has begun.
import json
import server/scenarios { kill, Reply, start, TestClient, wait }
import ./scenes { add_pianist, appoint, form_for_instrument, log_in, Person, sign_up, with_server }

fn today(time: Str) -> Text { "2027-03-01T{time}:00.000Z" }
fn tomorrow(time: Str) -> Text { scenes.at(time) }

const both_days = `"hours":[{"start":"2027-03-01T00:00:00Z","end":"2027-03-03T00:00:00Z"}]`

fn offer_both_days(person: Person) -> Reply {
  person.client.put("/availability/{person.id}", "\{{both_days}}")
}

data Cast {
  office: TestClient,
  adler: Person,
  brandt: Person,
  pat: Person,
  ann: Person,
  bob: Person,
  instrument_form: Text,
}

// The cello and the viola are heard by Adler, Brandt and Costa, or else by Xu. Pat knows nothing,
// and will learn two pieces. Ann has booked the cello for an hour from now, with A and B.
fn open_school() -> Cast {
  office = log_in("office")
  for room in ["hall", "studio"] {
    expect office.put("/rooms/{room}", `{"name":"Room",` + both_days + "}").status() == 200
  }

  judges = ["Adler", "Brandt", "Costa", "Xu"].map(name => appoint(office, "judges", name, name))
  pat = add_pianist(office, "Pat", [], 2)
  for person in judges + [pat] { expect offer_both_days(person).status() == 200 }

  ids = judges.map(judge => copy judge.id)
  form = form_for_instrument(copy ids[..3], copy ids[3..], 2)
  for id in ["cello", "viola"] { expect office.put("/instruments/{id}", form).status() == 200 }

  (ann, bob) = (sign_up("ann"), sign_up("bob"))
  expect ann.list_teachers([]).status() == 200 and bob.list_teachers([]).status() == 200
  expect book(ann, "cello", ["A", "B"], today("10:00")).json_at("repertoire") == `["A","B"]`
  Cast { office, adler: judges[0], brandt: judges[1], pat, ann, bob, instrument_form: form }
}

fn book(person: Person, instrument: Str, pieces: List<Text>, time: Str) -> Reply {
  expect person.apply(pieces, instrument).status() == 200
  person.client.put("{person.path(instrument)}/audition", json.object().put("start", time).finish())
}

fn declare(judge: Person, pupil: Person) -> Reply {
  judge.client.put("/judges/{judge.id}/pupils/{pupil.id}", "")
}

// Where each is among Ann's applications.
const cello = "applications.0"
const viola = "applications.1"

fn panel_at(reply: Reply, application: Str) -> List<Text> {
  path = "{application}.audition.panel"
  List.filled_by(reply.int_at("{path}.size"), i => reply.text_at("{path}.{i}.name"))
}

test "a judge who recognizes a pupil as she plays leaves her later audition" with scenarios {
  with_server(() => {
    Cast { adler, ann, .. } = open_school()
    expect book(ann, "viola", ["A", "B"], tomorrow("10:00")).status() == 200
    before = ann.application()
    wait(1h)
    expect declare(adler, ann).status() == 204

    after = ann.application()
    for kept in ["{cello}.audition", "{viola}.audition.warmup", "{viola}.audition.stage"] {
      expect after.json_at(kept) == before.json_at(kept)
    }

    expect panel_at(after, viola) == ["Brandt", "Costa", "Xu"]
    expect after.json_at("{viola}.teachers_on_panel") == "[]"
    expect after.json_at("{cello}.teachers_on_panel") == json.encode([adler.id])

    kill()
    start([])
    expect ann.application().body == after.body
  })
}

test "a teacher on a panel that has begun causes no refusal, and only the office cancels it"
    with scenarios {
  with_server(() => {
    Cast { office, adler, ann, bob, instrument_form, .. } = open_school()
    expect book(ann, "viola", ["A", "B"], tomorrow("10:00")).status() == 200
    wait(1h)
    expect declare(adler, ann).status() == 204

    expect book(bob, "cello", ["A"], tomorrow("11:00")).status() == 200
    expect offer_both_days(adler).status() == 200
    expect office.put("/judges/{adler.id}", `{"name":"Adler"}`).status() == 200
    expect office.put("/instruments/cello", instrument_form).status() == 200
    expect book(ann, "cello", ["A", "B"], today("10:00")).json_at("teachers_on_panel")
      == json.encode([adler.id])

    expect ann.client.delete("{ann.path("cello")}/audition").status() == 409
    expect ann.client.delete(ann.path("cello")).status() == 409
    expect office.delete("{ann.path("cello")}/audition").status() == 204
    expect ann.application().text_at("{cello}.canceled") == "by_office"
    expect ann.application().json_at("{cello}.teachers_on_panel") == "[]"
  })
}

test "teachers who are listed late cancel only an audition that hasn't begun" with scenarios {
  with_server(() => {
    Cast { office, adler, brandt, ann, .. } = open_school()
    expect book(ann, "viola", ["A", "B"], tomorrow("10:00")).status() == 200
    before = ann.application()
    wait(1h)
    expect ann.list_teachers([brandt.id, adler.id]).status() == 200

    after = ann.application()
    expect after.text_at("{viola}.canceled") == "former_teacher"
    expect after.json_at("{cello}.audition") == before.json_at("{cello}.audition")
    expect after.json_at("{cello}.teachers_on_panel") == json.encode([adler.id, brandt.id])
    expect office.get("/instruments/cello/applications").json_at("applications.0")
      == after.json_at(cello)

    expect ann.list_teachers([]).status() == 200
    expect ann.application().json_at("{cello}.teachers_on_panel") == "[]"
  })
}

test "a judge's new name mends one pupil's panel, though another's has begun" with scenarios {
  with_server(() => {
    Cast { office, adler, ann, bob, .. } = open_school()
    for pupil in [ann, bob] {
      expect pupil.list_teachers([], others: ["Meyer"]).status() == 200
    }

    expect book(bob, "cello", ["A", "B"], tomorrow("10:00")).status() == 200
    wait(1h)
    expect office.put("/judges/{adler.id}", `{"name":"Adler","other_names":["Meyer"]}`).status()
      == 200

    expect bob.panel() == ["Brandt", "Costa", "Xu"] and ann.panel() == ["Adler", "Brandt", "Costa"]
    expect ann.application().json_at("{cello}.teachers_on_panel") == json.encode([adler.id])
  })
}
