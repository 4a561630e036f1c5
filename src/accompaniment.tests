// Scenes about pieces that are played alone, or with an applicant's own pianist.
import json
import tasks
import server/scenarios { kill, power_loss, Reply, start, wait }
import ./replies { is_refused, lines }
import ./scenes {
  at, candidate, ids_of, InstrumentForm, open_school, panel_form, School, Setup, with_server,
}

// Xu is the only substitute. Pat knows A, and will learn one piece.
const one_new_piece = Setup { is_young_listed: false, knows: ["A"], max_new_pieces: 1 }

fn has_no_pianist(reply: Reply) -> Bool {
  reply.status() == 200 and not reply.contains(`"pianist"`)
}

fn pianist_of(reply: Reply) -> Text { reply.text_at("audition.pianist.name") }

// An audition's times, rooms and panel.
fn arrangements(reply: Reply) -> List<Text> {
  ["warmup", "stage", "panel"].map(part => reply.json_at("audition.{part}"))
}

// Each piece on a music list, with the time of day at which it's first needed.
fn first_needs(list: Reply) -> List<Text> { lines(list, "pieces", ["title", "first_needed"]) }

test "unaccompanied pieces are some of the repertoire, and don't count against the pianist"
    with scenarios {
  with_server(() => {
    School { adler, pat, .. } = open_school(one_new_piece)
    ann = candidate("ann")
    pieces: List<Text> = ["A", "B", "S", "T"]
    expect ann.apply(pieces, alone: ["t", "S", "s"]).json_at("unaccompanied") == `["S","T"]`
    expect pianist_of(ann.book("10:00")) == "Pat"

    list = pat.music_list()
    expect first_needs(list) == ["A 10:00", "B 10:00"] and list.int_at("new_pieces") == 1
    expect list.json_at("auditions.0.repertoire") == `["A","B"]`
    expect not list.contains("unaccompanied") and not list.contains(`"S"`)

    heard = adler.schedule()
    expect heard.json_at("auditions.0.repertoire") == `["A","B","S","T"]`
    expect heard.json_at("auditions.0.unaccompanied") == `["S","T"]`
    expect not heard.contains("own_pianist")

    before = ann.application().body
    stray = ann.apply(pieces, alone: ["Z"])
    expect stray.status() == 400 and stray.text_at("field") == "unaccompanied"
    expect is_refused(ann.apply(pieces), "no_pianist") and ann.application().body == before
    expect ann.apply(["A"]).json_at("unaccompanied") == "[]"
  })
}

test "a title counts only for the applicants who want it accompanied" with scenarios {
  with_server(() => {
    School { pat, .. } = open_school(one_new_piece)
    (ann, bob) = (candidate("ann"), candidate("bob"))
    expect ann.apply(["A", "B"], alone: ["B"]).status() == 200 and ann.book("10:00").status() == 200
    expect bob.apply(["B"]).status() == 200 and bob.book("11:00").status() == 200
    expect first_needs(pat.music_list()) == ["A 10:00", "B 11:00"]
    expect pat.music_list().int_at("new_pieces") == 1

    expect bob.client.delete("{bob.path()}/audition").status() == 204
    expect first_needs(pat.music_list()) == ["A 10:00"]
      and pat.music_list().int_at("new_pieces") == 0
  })
}

test "a first staff piece needs a pianist who is free, and the last one to go frees them"
    with scenarios {
  with_server(() => {
    school = open_school(one_new_piece)
    (ann, bob) = (candidate("ann"), candidate("bob"))
    school.add_viola(panel_form([school.add_judge("Diaz")], [], 1))
    expect bob.apply(["A"], "viola").status() == 200
      and pianist_of(bob.book("10:00", "viola")) == "Pat"
    expect ann.apply(["S"], alone: ["S"]).status() == 200
    booked = ann.book("10:00")
    expect has_no_pianist(booked)
    expect is_refused(ann.apply(["S", "A"], alone: ["S"]), "no_pianist")

    expect bob.client.delete("{bob.path("viola")}/audition").status() == 204
    gained = ann.apply(["S", "A"], alone: ["S"])
    expect pianist_of(gained) == "Pat" and arrangements(gained) == arrangements(booked)
    expect is_refused(bob.book("10:00", "viola"), "time_unavailable")

    released = ann.apply(["S", "A"], alone: ["S", "A"])
    expect has_no_pianist(released) and arrangements(released) == arrangements(booked)
    expect pianist_of(bob.book("10:00", "viola")) == "Pat"
  })
}

test "the office names a pianist just where one is needed, and only their pieces outlast the start"
    with scenarios {
  with_server(() => {
    school = open_school(one_new_piece)
    School { office, adler, brandt, costa, xu, pat, .. } = school
    (ann, bob) = (candidate("ann"), candidate("bob"))
    expect ann.apply(["B", "S"], alone: ["S"]).status() == 200 and ann.book("10:00").status() == 200
    expect bob.apply(["S"], alone: ["S"]).status() == 200 and bob.book("11:00").status() == 200
    (usual, with_xu) = ([adler, brandt, costa], [brandt, costa, xu])
    for refused in [school.seat(bob, with_xu, pat), school.seat(ann, usual, none)] {
      expect refused.status() == 400 and refused.text_at("field") == "pianist"
    }

    expect has_no_pianist(school.seat(bob, with_xu, none))
    expect bob.panel() == ["Brandt", "Costa", "Xu"]
    with_null = `{"pianist":null,"panel":` + json.encode(ids_of(with_xu)) + "}"
    expect has_no_pianist(office.put("{bob.path()}/audition/people", with_null))

    wait(26h)
    expect ann.apply(["B", "S"], alone: ["S", "B"]).status() == 409
    expect ann.apply(["B", "S"], alone: ["S"], own_pianist: "Kim Lee").status() == 409
    expect bob.apply(["S"]).status() == 409
    expect bob.apply(["S"], own_pianist: "Kim Lee").status() == 409
    expect pianist_of(ann.apply(["B", "S"], alone: ["s"])) == "Pat"

    part = each("/audition", "")
    for person in [ann, bob] { expect office.delete(person.path() + part).status() == 204 }
    expect first_needs(pat.music_list()) == ["B 10:00"]
      and pat.music_list().int_at("new_pieces") == 1
  })
}

test "bringing a pianist frees ours, who comes back only if they can" with scenarios {
  with_server(() => {
    School { office, adler, .. } = open_school(one_new_piece)
    (ann, bob) = (candidate("ann"), candidate("bob"))
    expect ann.apply(["B"]).status() == 200 and bob.apply(["C"]).status() == 200
    booked = ann.book("10:00")
    expect pianist_of(booked) == "Pat" and is_refused(bob.book("11:00"), "no_pianist")

    brought = ann.apply(["B"], own_pianist: "Kim Lee")
    expect has_no_pianist(brought) and arrangements(brought) == arrangements(booked)
    (hall, heard) = (office.get("/rooms/hall/schedule"), adler.schedule())
    expect hall.text_at("schedule.0.own_pianist") == "Kim Lee" and has_no_pianist(hall)
    expect not office.get("/rooms/studio/schedule").contains("Kim Lee")
    expect heard.text_at("auditions.0.own_pianist") == "Kim Lee"
    expect heard.json_at("auditions.0.repertoire") == `["B"]`
    expect heard.json_at("auditions.0.unaccompanied") == "[]"
    expect pianist_of(bob.book("11:00")) == "Pat"

    power_loss()
    start([])
    expect is_refused(ann.apply(["B"]), "no_pianist")
    expect ann.application().text_at("applications.0.own_pianist") == "Kim Lee"
    back = ann.apply(["A"])
    expect pianist_of(back) == "Pat" and not back.contains("own_pianist")
  })
}

test "an own pianist needs a piece to accompany, and is only a name" with scenarios {
  with_server(() => {
    School { pat, .. } = open_school(one_new_piece)
    ann = candidate("ann")
    idle = ann.apply(["S"], alone: ["S"], own_pianist: "Kim Lee")
    expect idle.status() == 400 and idle.text_at("field") == "own_pianist"
    expect ann.apply(["S"], own_pianist: " ").status() == 400

    expect ann.apply(["B", "C"], own_pianist: each(Text("Pat"), pat.id)).status() == 200
    expect has_no_pianist(ann.book("10:00")) and pat.music_list().json_at("auditions") == "[]"
  })
}

test "whatever fails as applicants trade a pianist's last piece, each has them just if they need them"
    with scenarios {
  with_server(() => {
    School { pat, .. } = open_school(one_new_piece)
    (ann, bob) = (candidate("ann"), candidate("bob"))
    (cy, kim) = (candidate("cy"), "Kim Lee")
    expect ann.apply(["B"]).status() == 200 and ann.book("10:00").status() == 200
    expect bob.apply(["C"], own_pianist: kim).status() == 200 and bob.book("10:30").status() == 200
    expect cy.apply(["D"], own_pianist: kim).status() == 200 and cy.book("11:00").status() == 200

    people = [ann, bob, cy]
    replies = simulate(() => tasks.map_index(3, i => match i {
      0 => ann.apply(["B"], own_pianist: kim)
      1 => bob.apply(["C"])
      else => cy.apply(["D"])
    }))

    var needed = List<Text>()
    for i, time in ["10:00", "10:30", "11:00"] {
      shown = people[i].application()
      has_ours = not has_no_pianist(shown)
      expect has_ours != shown.contains(kim) and people[i].start() == at(time)
      if replies[i].end is :status(200) { expect has_ours == (i > 0) }
      if has_ours {
        needed.push(shown.text_at("applications.0.repertoire.0") + " " + time)
      }
    }

    expect needed.size <= 1 and first_needs(pat.music_list()) == needed
  })
}

fn set_accompaniment(school: School, setting: Str, instrument: Str = "cello") -> Reply {
  school.save(InstrumentForm { ..school.cello, accompaniment: setting }, instrument)
}

test "a piano applicant plays alone, even in a school with no pianist" with scenarios {
  with_server(() => {
    school = open_school(one_new_piece)
    School { office, pat, .. } = school
    ann = candidate("ann")
    expect office.delete("/pianists/{pat.id}").status() == 204
    expect set_accompaniment(school, "none", "piano").text_at("accompaniment") == "none"
    expect ann.list_teachers([school.adler.id]).status() == 200
    expect ann.apply(["S", "T"], "piano", alone: ["Z"]).status() == 400
    expect ann.apply(["S", "T"], "piano").json_at("unaccompanied") == `["S","T"]`

    offered = ann.client.get("{ann.path("piano")}/offers")
    expect offered.int_at("offers.size") > 0 and has_no_pianist(offered)
    expect has_no_pianist(ann.book("10:00", "piano")) and ann.panel() == ["Brandt", "Costa", "Xu"]
    expect ann.apply(["S", "T"], "piano", own_pianist: "Kim Lee").status() == 400
    expect school.save(school.cello, "piano").text_at("accompaniment") == "none"

    before = ann.application().body
    kill()
    start([])
    expect ann.application().body == before
    expect office.get("/instruments").text_at("instruments.1.accompaniment") == "none"
    expect ann.apply(["S", "T"], "piano", own_pianist: "Kim Lee").status() == 400

    expect set_accompaniment(school, "optional", "piano").status() == 200
    expect ann.application().body == before
  })
}

test "an instrument's accompaniment has to fit every application, booked or not" with scenarios {
  with_server(() => {
    school = open_school(one_new_piece)
    School { office, .. } = school
    (ann, bob) = (candidate("ann"), candidate("bob"))
    expect office.get("/instruments").text_at("instruments.0.accompaniment") == "optional"
    expect set_accompaniment(school, "solo").status() == 400
    expect ann.apply(["S"], alone: ["S"]).status() == 200
    expect set_accompaniment(school, "required").status() == 409
    expect ann.apply(["S", "A"], alone: ["S"]).status() == 200
    expect set_accompaniment(school, "none").status() == 409
    expect set_accompaniment(school, "required").text_at("accompaniment") == "required"

    expect is_refused(bob.apply(["S"], alone: ["S"]), "accompaniment_required")
    expect bob.apply(["S"], alone: ["S"], own_pianist: "Kim Lee").status() == 400
    expect bob.apply(["C", "D"], own_pianist: "Kim Lee").status() == 200
    expect has_no_pianist(bob.book("10:00"))

    expect ann.client.delete(ann.path()).status() == 204
    expect set_accompaniment(school, "none").status() == 409
  })
}

test "of a new accompaniment and an application that wouldn't fit it, just one is saved"
    with scenarios {
  with_server(() => {
    school = open_school(one_new_piece)
    ann = candidate("ann")
    statuses = simulate(only: [], () => tasks.map_index(2, i => match i {
      0 => set_accompaniment(school, "required").status()
      else => ann.apply(["S"], alone: ["S"]).status()
    }))

    expect statuses.sorted() == [200, 409]
  })
}
