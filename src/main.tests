// Tests that cover every route. Each feature's own scenes are beside its routes.
import json
import server/access_test { Customer }
import server/request_search
import server/scenarios { Reply, TestClient }
import ./scenes { enter, InstrumentForm, log_in, open_school, panel_form, sign_up, with_server }

fn with_school(scene: fn()) {
  with_server(() => {
    _ = open_school()
    scene()
  })
}

// The next two tests find each route by themselves. If one of them can't make a request work, send
// that route one here.
fn set_up_customer(name: Str) -> Customer {
  (applicant, spare) = (sign_up(name), log_in(name))
  (adler, xu) = (enter("/login", "Adler"), enter("/login", "Xu"))
  _ = applicant.list_teachers([adler.id, xu.id], others: ["{name} one", "{name} two"])
  _ = applicant.list_teachers([])
  _ = adler.declare(applicant)
  _ = adler.client.delete("/judges/{adler.id}/pupils/{applicant.id}")
  solos: List<Text> = ["{name} solo", "{name} caprice"]
  _ = applicant.apply(["Air"], own_pianist: "{name} friend")
  _ = applicant.apply(solos + ["Air", "{name} waltz"], alone: solos)
  (office, pat) = (log_in("office"), enter("/login", "Pat"))
  _ = applicant.book(if name == access_test.names[0] { "10:00" } else { "11:00" })
  _ = pat.agree(["Air", "Minuet"], 2)
  (brandt, young) = (enter("/login", "Brandt"), enter("/login", "Young"))
  panel = [adler.id, brandt.id, xu.id]
  people = json.object().put("panel", panel).put("pianist", pat.id).finish()
  _ = office.put("{applicant.path()}/audition/people", people)
  _ = office.post("/judges/{xu.id}/cover", scenes.span("09:00", "12:00"))

  // The office can remove only what isn't in use. The tests try the first instrument that's
  // listed, so the bass sorts before the cello.
  visitor = sign_up("visitor-{name}")
  bass = InstrumentForm {
    name: "Bass",
    panel: panel_form([adler, brandt], [xu, young], 1),
    accompaniment: "optional",
  }

  for (path, form) in [
    ("/rooms/attic", Text(`{"name":"Attic","hours":[]}`)),
    ("/judges/{visitor.id}", Text(`{"name":"Visitor"}`)),
    ("/pianists/{visitor.id}", Text(`{"name":"Visitor"}`)),
    ("/instruments/bass", json.encode(bass)),
  ] {
    _ = office.put(path, form)
    _ = office.delete(path)
    _ = office.put(path, form)
  }

  Customer {
    people: [applicant.client],
    staff: [office, adler.client, pat.client],
    staff_only: [
      "/rooms/*",
      "/members",
      "PUT DELETE /instruments/:instrument",
      "/instruments/:instrument/applications",
      "/judges/* except /judges",
      "/pianists/*",
      "/applicants/:member/applications/:instrument/audition/people",
      "/availability/*",
    ],
    refused: [
      (adler.client, "/applicants/*"),
      (adler.client, "/rooms/*"),
      (adler.client, "/pianists/*"),
      (adler.client, "/instruments/* except /instruments"),
      (adler.client, "/members"),
      (adler.client, "/judges/:member/cover"),
      (pat.client, "/applicants/*"),
      (pat.client, "/rooms/*"),
      (pat.client, "/judges/* except /judges"),
      (pat.client, "/instruments/* except /instruments"),
      (pat.client, "/members"),
    ],
    leavers: [(spare, spare.new_request("POST", "/logout", ""))],
  }
}

test "each route keeps applicants apart" with scenarios {
  set_time_limit(5m)

  // Judges and instruments belong to the school, so any applicant may see them.
  access_test.run(with_school, set_up_customer, [
    :shared("GET /judges"),
    :shared("GET /instruments"),
  ])
}

test "no sequence of requests breaks a rule" (seed: request_search.Seed) with scenarios {
  set_time_limit(5m)
  request_search.run(with_school, seed, set_up_customer)
}

// A client edits a row by reading it and sending it back, so that mustn't lose what it wasn't
// shown.
test "saving a row as it's shown changes nothing" with scenarios {
  with_server(() => {
    school = open_school()
    (office, pat, ann) = (school.office, school.pat, scenes.applicant("ann", plays: ["Jig"]))
    (adler, young) = (school.adler.id, school.young.id)
    expect office.put("/judges/{adler}", `{"name":"Adler","other_names":["Weiss"]}`).status() == 200
    expect office.put("/judges/{young}/pupils/{ann.id}", "").status() == 204
    expect ann.list_teachers([], others: ["Weiss"]).int_at("barred_judges.size") == 2
    expect ann.apply(["Jig", "Solo"], alone: ["Solo"]).status() == 200
    expect ann.book("10:00").status() == 200

    (details, pianist) = ("/applicants/{ann.id}", "/pianists/{pat.id}")
    edits = [
      Resave { shown_by: "/rooms", at: "rooms.0", saved_by: "/rooms/hall", fields: "name hours" },
      Resave { shown_by: "/judges", at: "judges.0", saved_by: "/judges/{adler}", fields: "name" },
      Resave {
        shown_by: "/instruments",
        at: "instruments.0",
        saved_by: "/instruments/cello",
        fields: "name panel audition_minutes warmup_minutes audition_rooms warmup_rooms accompaniment",
      },
      Resave { shown_by: "/availability/{adler}", fields: "hours" },
      Resave { shown_by: pianist, fields: "name" },
      Resave {
        shown_by: pianist,
        saved_by: "{pianist}/repertoire",
        fields: "knows max_new_pieces",
        sender: pat.client,
      },
      Resave { shown_by: details, fields: "name faculty_teachers other_teachers" },
      Resave {
        shown_by: "{details}/applications",
        at: "applications.0",
        saved_by: ann.path(),
        fields: "repertoire unaccompanied",
      },
    ]

    before = edits.map(it => copy office.get(it.shown_by).body)
    for resave in edits {
      expect resave.send(office).status() == 200
      expect edits.map(it => copy office.get(it.shown_by).body) == before
    }
  })
}

// Where a row is shown, and which of its fields are sent back to save it.
data Resave {
  shown_by: Text,
  at: Text? = none,
  fields: Text,
  saved_by: Text? = none,
  sender: TestClient? = none,
}

fn Resave.send(self, office: TestClient) -> Reply {
  (shown, prefix) = (office.get(@shown_by), @at.map(path => "{path}.") else "")
  members = @fields.words().map(field => json.quote(field) + ":" + shown.json_at(prefix + field))
  (@sender else office).put(@saved_by else @shown_by, `{` + members.join(",") + "}")
}
