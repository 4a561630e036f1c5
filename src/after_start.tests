// Scenes about what may still happen once an audition has begun.
import json
import tasks
import server/scenarios { kill, power_loss, Reply, start, wait }
import ./replies { is_refused }
import ./scenes { candidate, open_school, Person, School, Setup, with_server }

fn today(time: Str) -> Text { "2027-03-01T{time}:00.000Z" }
fn tomorrow(time: Str) -> Text { scenes.at(time) }

// Xu is the only substitute. Pat knows nothing, and will learn two pieces.
const both_days = Setup {
  hours: `{"start":"2027-03-01T00:00:00Z","end":"2027-03-03T00:00:00Z"}`,
  is_young_listed: false,
  knows: [],
}

// Returns Ann, who has booked the cello for an hour from now with A and B, and Bob, who has yet to
// apply.
fn book_ann() -> (Person, Person) {
  (ann, bob) = (candidate("ann"), candidate("bob"))
  expect book(ann, "cello", ["A", "B"], today("10:00")).json_at("repertoire") == `["A","B"]`
  (ann, bob)
}

// The viola has the same judges and rooms as the cello.
fn book_viola_too(school: School, ann: Person) {
  expect school.save(school.cello, "viola").status() == 200
  expect book(ann, "viola", ["A", "B"], tomorrow("10:00")).status() == 200
}

fn book(person: Person, instrument: Str, pieces: List<Text>, time: Str) -> Reply {
  expect person.apply(pieces, instrument).status() == 200
  person.client.put("{person.path(instrument)}/audition", json.object().put("start", time).finish())
}

// Where each is among Ann's applications.
const cello = "applications.0"
const viola = "applications.1"

test "a judge who recognizes a pupil as she plays leaves her later audition" with scenarios {
  with_server(() => {
    school = open_school(both_days)
    School { adler, .. } = school
    (ann, _) = book_ann()
    book_viola_too(school, ann)
    before = ann.application()
    wait(1h)
    expect adler.declare(ann).status() == 204

    after = ann.application()
    for kept in ["{cello}.audition", "{viola}.audition.warmup", "{viola}.audition.stage"] {
      expect after.json_at(kept) == before.json_at(kept)
    }

    expect ann.panel(viola) == ["Brandt", "Costa", "Xu"]
    expect after.json_at("{viola}.teachers_on_panel") == "[]"
    expect after.json_at("{cello}.teachers_on_panel") == json.encode([adler.id])

    kill()
    start([])
    expect ann.application().body == after.body
  })
}

test "a teacher on a panel that has begun causes no refusal, and only the office cancels it"
    with scenarios {
  with_server(() => {
    school = open_school(both_days)
    School { office, adler, .. } = school
    (ann, bob) = book_ann()
    book_viola_too(school, ann)
    wait(1h)
    expect adler.declare(ann).status() == 204

    expect book(bob, "cello", ["A"], tomorrow("11:00")).status() == 200
    expect adler.client.put("/availability/{adler.id}", `{"hours":[` + school.hours + "]}").status()
      == 200
    expect office.put("/judges/{adler.id}", `{"name":"Adler"}`).status() == 200
    expect school.save(school.cello).status() == 200
    expect book(ann, "cello", ["A", "B"], today("10:00")).json_at("teachers_on_panel")
      == json.encode([adler.id])

    expect ann.client.delete("{ann.path("cello")}/audition").status() == 409
    expect ann.client.delete(ann.path("cello")).status() == 409
    expect office.delete("{ann.path("cello")}/audition").status() == 204
    expect ann.application().text_at("{cello}.canceled") == "by_office"
    expect ann.application().json_at("{cello}.teachers_on_panel") == "[]"
  })
}

test "teachers who are listed late cancel only an audition that hasn't begun" with scenarios {
  with_server(() => {
    school = open_school(both_days)
    School { office, adler, brandt, .. } = school
    (ann, _) = book_ann()
    book_viola_too(school, ann)
    before = ann.application()
    wait(1h)
    expect ann.list_teachers([brandt.id, adler.id]).status() == 200

    after = ann.application()
    expect after.text_at("{viola}.canceled") == "former_teacher"
    expect after.json_at("{cello}.audition") == before.json_at("{cello}.audition")
    expect after.json_at("{cello}.teachers_on_panel") == json.encode([adler.id, brandt.id])
    expect office.get("/instruments/cello/applications").json_at("applications.0")
      == after.json_at(cello)

    expect ann.list_teachers([]).status() == 200
    expect ann.application().json_at("{cello}.teachers_on_panel") == "[]"
  })
}

test "a judge's new name mends one pupil's panel, though another's has begun" with scenarios {
  with_server(() => {
    School { office, adler, .. } = open_school(both_days)
    (ann, bob) = book_ann()
    for pupil in [ann, bob] {
      expect pupil.list_teachers([], others: ["Meyer"]).status() == 200
    }

    expect book(bob, "cello", ["A", "B"], tomorrow("10:00")).status() == 200
    wait(1h)
    expect office.put("/judges/{adler.id}", `{"name":"Adler","other_names":["Meyer"]}`).status()
      == 200

    expect bob.panel() == ["Brandt", "Costa", "Xu"] and ann.panel() == ["Adler", "Brandt", "Costa"]
    expect ann.application().json_at("{cello}.teachers_on_panel") == json.encode([adler.id])
  })
}

// The JSON for new pieces on a music list.
fn to_learn(titles: [Str], first_needed: Str) -> Text {
  pieces = titles.map(title => {
    json.object().put("title", title).put("is_new", true).put("first_needed", first_needed).finish()
  })

  "[{pieces.join(",")}]"
}

test "the pieces of an audition that began still count once it's canceled" with scenarios {
  with_server(() => {
    School { office, pat, .. } = open_school(both_days)
    (ann, bob) = book_ann()
    wait(1h)
    expect office.delete("{ann.path("cello")}/audition").status() == 204
    power_loss()
    start([])

    expect is_refused(book(bob, "cello", ["C", "D"], tomorrow("10:00")), "no_pianist")
    expect is_refused(bob.client.get("{bob.path("cello")}/offers"), "no_pianist")
    list = pat.music_list()
    expect list.int_at("new_pieces") == 2 and list.json_at("auditions") == "[]"
    expect list.json_at("pieces") == to_learn(["A", "B"], today("10:00"))
    expect pat.agree([], 1).status() == 409

    expect book(bob, "cello", ["A"], tomorrow("10:00")).status() == 200
    expect pat.music_list().int_at("new_pieces") == 2
    expect pat.music_list().json_at("pieces") == list.json_at("pieces")
    expect is_refused(bob.apply(["C"], "cello"), "no_pianist")
  })
}

test "a withdrawn application's pieces count until the pianist lists them as known" with scenarios {
  with_server(() => {
    School { office, pat, .. } = open_school(both_days)
    (ann, bob) = book_ann()
    wait(1h)
    expect office.delete(ann.path("cello")).status() == 204
    expect is_refused(book(bob, "cello", ["C", "D"], tomorrow("10:00")), "no_pianist")

    expect pat.agree(["a", "b"], 2).status() == 200
    expect book(bob, "cello", ["C", "D"], tomorrow("10:00")).status() == 200
    expect pat.music_list().json_at("pieces") == to_learn(["C", "D"], tomorrow("10:00"))
    expect pat.agree([], 2).status() == 200
  })
}

test "those pieces outlast a pianist's new name, and go when the pianist is removed"
    with scenarios {
  with_server(() => {
    School { office, pat, .. } = open_school(both_days)
    (ann, _) = book_ann()
    (path, form) = ("/pianists/{pat.id}", `{"name":"Patricia"}`)
    wait(1h)
    expect office.delete(ann.path("cello")).status() == 204
    expect office.put(path, form).status() == 200 and pat.music_list().int_at("new_pieces") == 2

    expect office.delete(path).status() == 204
    expect office.put(path, form).status() == 200 and pat.music_list().json_at("pieces") == "[]"
  })
}

test "canceling or withdrawing before the start frees the pieces, even during the warmup"
    with scenarios {
  with_server(() => {
    School { office, .. } = open_school(both_days)
    (ann, bob) = book_ann()
    wait(55m)
    expect office.delete(ann.path("cello") + each("/audition", "")).status() == 204
    expect book(bob, "cello", ["C", "D"], tomorrow("10:00")).status() == 200
  })
}

test "whatever fails as a begun audition goes, and whoever races it, its pieces still count"
    with scenarios {
  with_server(() => {
    School { office, pat, .. } = open_school(both_days)
    (ann, bob) = book_ann()
    expect bob.apply(["C", "D"], "cello").status() == 200
    form = json.object().put("start", tomorrow("10:00")).finish()
    wait(1h)
    replies = simulate(() => tasks.map_index(3, i => match i {
      0 => office.delete(ann.path("cello"))
      1 => bob.client.put("{bob.path("cello")}/audition", form)
      else => pat.agree([], 1)
    }))

    expect replies[1..].all(reply => reply.end is not :status(200))
    expect pat.music_list().json_at("pieces") == to_learn(["A", "B"], today("10:00"))
  })
}
