import tasks
import server/scenarios { kill, power_loss, Reply, start, TestClient, wait }
import ./replies { lines }
import ./scenes {
  all_day, at, candidate, hours_form, InstrumentForm, open_school, panel_form, Person, School, span,
  with_server,
}

// Ann books 10:00 with Pat, Bob 11:00 with no pianist, and Cy 14:00 with Pat.
fn book_three() -> (Person, Person, Person) {
  (enroll("Ann", "10:00"), enroll("Bob", "11:00", alone: ["A"]), enroll("Cy", "14:00"))
}

fn enroll(name: Str, time: Str, instrument: Str = "cello", alone: List<Text> = []) -> Person {
  person = candidate(name)
  expect person.apply(["A"], instrument, alone).status() == 200
  expect person.book(time, instrument).status() == 200
  person
}

fn set_hours(office: TestClient, person: Person, from: Str, to: Str) -> Int {
  office.put("/availability/{person.id}", hours_form(from, to)).status()
}

fn ask(client: TestClient, judge: Person, from: Str = "09:00", to: Str = "12:00") -> Reply {
  client.post("/judges/{judge.id}/cover", span(from, to))
}

// Each applicant who is covered, with their substitute.
fn covered(reply: Reply) -> List<Text> {
  lines(reply, "covered", ["applicant.name", "substitute.name"], separator: ": ")
}

fn uncovered(reply: Reply) -> List<Text> { lines(reply, "uncovered", ["applicant.name"]) }

fn is_empty(reply: Reply) -> Bool {
  reply.status() == 200 and reply.body == `{"covered":[],"uncovered":[]}`
}

fn heard_by(judge: Person) -> List<Text> {
  lines(judge.schedule(), "auditions", ["applicant.name"])
}

fn slots(applicant: Person) -> List<Text> {
  ["warmup", "stage"].map(part => applicant.application().json_at("applications.0.audition.{part}"))
}

test "a cover changes only the judge's seats in that span, and outlasts a restart" with scenarios {
  with_server(() => {
    School { office, adler, xu, .. } = open_school(all_day())
    (ann, bob, cy) = book_three()
    (booked, cys) = (slots(ann) + slots(bob), cy.application().body)
    (hours, instruments) = (office.get("/availability/{adler.id}"), office.get("/instruments"))

    reply = ask(office, adler)
    expect covered(reply) == ["Ann: Xu", "Bob: Xu"] and reply.json_at("uncovered") == "[]"
    expect reply.text_at("covered.0.substitute.id") == xu.id
    for field in ["0.applicant", "0.instrument", "0.stage", "1.applicant", "1.stage"] {
      expect reply.json_at("covered.{field}") == xu.schedule().json_at("auditions.{field}")
    }

    for _ in 0..2 {
      expect ann.panel() == ["Brandt", "Costa", "Xu"] and bob.panel() == ann.panel()
      expect slots(ann) + slots(bob) == booked and cy.application().body == cys
      expect ann.application().text_at("applications.0.audition.pianist.name") == "Pat"
      expect not bob.application().contains(`"pianist"`)
      expect heard_by(xu) == ["Ann", "Bob"] and heard_by(adler) == ["Cy"]
      expect office.get("/availability/{adler.id}").body == hours.body
      expect office.get("/instruments").body == instruments.body
      kill()
      start([])
    }

    expect is_empty(ask(office, adler))
  })
}

test "a substitute has to be free for the whole audition" with scenarios {
  with_server(() => {
    School { office, adler, xu, .. } = open_school(all_day())
    _ = book_three()
    expect set_hours(office, xu, "00:00", "11:10") == 200
    expect covered(ask(office, adler)) == ["Ann: Xu", "Bob: Young"]
    expect set_hours(office, adler, "12:00", "23:59") == 200
  })
}

test "an audition that nobody can cover stays as it is, until the office moves it" with scenarios {
  with_server(() => {
    School { office, adler, xu, young, .. } = open_school(all_day())
    (ann, _, _) = book_three()
    expect set_hours(office, xu, "10:10", "23:59") == 200
    expect office.put("/availability/{young.id}", `{"hours":[]}`).status() == 200
    anns = ann.application().body

    reply = ask(office, adler)
    expect reply.status() == 200 and uncovered(reply) == ["Ann"] and covered(reply) == ["Bob: Xu"]
    expect ann.application().body == anns and not reply.json_at("uncovered").contains("substitute")
    for field in ["applicant", "instrument", "stage"] {
      expect reply.json_at("uncovered.0.{field}") == adler.schedule().json_at("auditions.0.{field}")
    }

    expect set_hours(office, adler, "12:00", "23:59") == 409
    expect office.put("{ann.path()}/audition", `{"start":"` + at("15:00") + `"}`).status() == 200
    expect set_hours(office, adler, "12:00", "23:59") == 200
  })
}

test "a cover seats a substitute who fits the panels as it leaves them" with scenarios {
  with_server(() => {
    school = open_school(all_day())
    School { office, adler, brandt, costa, xu, young, pat, .. } = school
    (ann, bob, cy) = book_three()
    (wu, zhou) = (school.add_judge("Wu"), school.add_judge("Zhou"))
    panel = panel_form([adler, brandt, costa], [wu, xu, young, zhou], 1)
    expect school.save(InstrumentForm { panel }).status() == 200
    expect set_hours(office, wu, "00:00", "12:00") == 200
    expect bob.list_teachers([young.id, zhou.id]).status() == 200
    expect school.seat(ann, [adler, brandt, zhou], pat).status() == 200
    expect school.seat(bob, [adler, brandt, xu], none).status() == 200
    expect school.seat(cy, [adler, costa, young], pat).status() == 200

    reply = ask(office, adler, "00:00", "23:59")
    expect covered(reply) == ["Ann: Xu", "Bob: Wu", "Cy: Xu"] and uncovered(reply) == []
    expect is_empty(ask(office, adler, "00:00", "23:59"))
  })
}

test "a warmup doesn't count, and neither does touching an end of the span" with scenarios {
  with_server(() => {
    School { office, adler, .. } = open_school(all_day())
    _ = book_three()
    expect is_empty(ask(office, adler, "10:20", "11:00"))
    reply = ask(office, adler, "10:19", "11:00")
    expect covered(reply) == ["Ann: Xu"] and uncovered(reply) == []
  })
}

test "a cover reaches every instrument, and passes over a substitute who is sitting elsewhere"
    with scenarios {
  with_server(() => {
    school = open_school(all_day())
    School { office, adler, xu, .. } = school
    _ = book_three()
    (ek, falk, zhou) = (school.add_judge("Ek"), school.add_judge("Falk"), school.add_judge("Zhou"))
    school.add_viola(panel_form([xu, ek, falk], [zhou], 2))
    _ = enroll("Dee", "10:00", "viola", alone: ["A"])

    expect covered(ask(office, adler)) == ["Ann: Young", "Bob: Xu"]
    reply = ask(office, xu)
    expect covered(reply) == ["Dee: Zhou", "Bob: Young"]
    expect lines(reply, "covered", ["instrument"]) == ["viola", "cello"]
  })
}

test "only the office may ask, only about a judge, and for at most 7 days" with scenarios {
  with_server(() => {
    School { office, adler, pat, .. } = open_school(all_day())
    (ann, _, _) = book_three()
    before = office.get("/instruments/cello/applications").body
    week = span("09:00", "12:00").replace(at("12:00"), "2027-03-09T09:00:00Z")
    path = "/judges/{adler.id}/cover"

    expect ask(adler.client, adler).status() == 403 and ask(ann.client, adler).status() == 403
    expect ask(office, pat).status() == 404
    expect ask(office, adler, "10:00", "10:00").status() == 400
    expect ask(office, adler, "12:00", "09:00").status() == 400
    expect office.post(path, week.replace("09T09:00", "09T09:01")).status() == 400
    expect office.post(path, `{"start":"0000-01-01T00:00:00Z","end":"9999-12-31T23:59:59Z"}`)
        .status()
      == 400
    expect office.get("/instruments/cello/applications").body == before
    expect covered(office.post(path, week)) == ["Ann: Xu", "Bob: Xu", "Cy: Xu"]
  })
}

test "an audition that has begun is in neither list" with scenarios {
  with_server(() => {
    School { office, adler, .. } = open_school(all_day())
    (ann, _, _) = book_three()
    anns = ann.application().body
    wait(25h + 5m)
    reply = ask(office, adler)
    expect covered(reply) == ["Bob: Xu"] and uncovered(reply) == []
    expect ann.application().body == anns
  })
}

test "of two covers that race for one judge, just one deals with each audition" with scenarios {
  with_server(() => {
    School { office, adler, .. } = open_school(all_day())
    _ = book_three()
    replies = simulate(only: [], () => tasks.map_index(2, _ => ask(office, adler)))
    expect covered(replies[0]) + covered(replies[1]) == ["Ann: Xu", "Bob: Xu"]
    expect replies.any(reply => is_empty(reply))
  })
}

test "two judges who are covered at once never cost an audition its core" with scenarios {
  with_server(() => {
    School { office, adler, brandt, .. } = open_school(all_day())
    _ = book_three()
    judges = [adler, brandt]
    replies = simulate(only: [], () => tasks.map_index(2, i => ask(office, judges[i])))
    expect replies.map(reply => uncovered(reply)).sorted() == [[], ["Ann", "Bob"]]
    for i, reply in replies { expect heard_by(judges[i]) == uncovered(reply) + ["Cy"] }
  })
}

test "a substitute who drops out during a cover is either seated or let go" with scenarios {
  with_server(() => {
    School { office, adler, xu, .. } = open_school(all_day())
    _ = book_three()
    replies = simulate(only: [], () => tasks.map_index(2, i => match i {
      0 => ask(office, adler)
      else => xu.client.put("/availability/{xu.id}", hours_form("13:00", "23:59"))
    }))

    if replies[1].status() == 200 {
      expect covered(replies[0]) == ["Ann: Young", "Bob: Young"]
    } else {
      expect replies[1].status() == 409 and covered(replies[0]) == ["Ann: Xu", "Bob: Xu"]
    }
  })
}

test "whatever fails, a cover is saved whole or not at all, and its reply stays true"
    with scenarios {
  with_server(() => {
    School { office, adler, xu, young, .. } = open_school(all_day())
    (ann, bob, cy) = book_three()
    expect set_hours(office, xu, "10:10", "23:59") == 200
    expect set_hours(office, young, "12:00", "23:59") == 200
    booked = slots(ann) + slots(bob) + slots(cy)

    reply = simulate(() => ask(office, adler, "09:00", "15:00"))
    if reply.end is :status(200) {
      expect uncovered(reply) == ["Ann"] and covered(reply) == ["Bob: Xu", "Cy: Xu"]
      power_loss()
      start([])
      expect heard_by(adler) == ["Ann"]
    }

    expect heard_by(adler) + heard_by(xu) == ["Ann", "Bob", "Cy"] and heard_by(xu).size != 1
    expect uncovered(ask(office, adler, "09:00", "15:00")) == ["Ann"]
    expect heard_by(xu) == ["Bob", "Cy"] and slots(ann) + slots(bob) + slots(cy) == booked
  })
}
