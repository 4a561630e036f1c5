import tasks
import server/scenarios { kill, start, wait }
import ./replies { is_refused }
import ./scenes {
  all_day, applicant, at, hours_form, InstrumentForm, open_school, School, with_server,
}

test "a booking has a warmup, a pianist and a panel without the former teacher" with scenarios {
  with_server(() => {
    school = open_school()
    ann = applicant("ann", taught_by: [school.adler])
    expect ann.book("10:01").status() == 400
    expect ann.book("09:15").text_at("error") == "time_unavailable"
    expect ann.book("10:00").status() == 200

    kill()
    start([])
    booked = ann.application()
    expect booked.text_at("applications.0.audition.warmup.start") == at("09:40")
    expect booked.text_at("applications.0.audition.warmup.end") == at("09:55")
    expect booked.text_at("applications.0.audition.warmup.room") == "studio"
    expect booked.text_at("applications.0.audition.stage.end") == at("10:20")
    expect booked.text_at("applications.0.audition.pianist.name") == "Pat"
    expect ann.panel() == ["Brandt", "Costa", "Xu"]
  })
}

test "offers come in pages, and go around other bookings" with scenarios {
  with_server(() => {
    _ = open_school()
    (ann, bo) = (applicant("ann"), applicant("bo"))
    expect bo.book("09:45").status() == 200

    first = ann.client.get("{ann.path()}/offers?limit=2")
    expect first.int_at("offers.size") == 2
    expect first.text_at("offers.0.stage.start") == at("09:20")
    expect first.text_at("offers.1.stage.start") == at("09:25")

    rest = ann.client.get("{ann.path()}/offers?from={first.text_at("next")}")
    expect rest.text_at("offers.0.stage.start") == at("10:05") and not rest.contains("next")
    expect rest.int_at("offers.size") == 20 and rest.text_at("offers.19.stage.end") == at("12:00")
    expect ann.book("10:05").json_at("audition") == rest.json_at("offers.0")
  })
}

test "an application isn't offered the start that it has, and booking that changes nothing"
    with scenarios {
  with_server(() => {
    school = open_school()
    ann = applicant("ann")
    (booked, offers) = (ann.book("10:00"), "{ann.path()}/offers?limit=2&from=")
    around = ann.client.get(offers + at("09:55"))
    expect around.text_at("offers.0.stage.start") == at("09:55")
    expect around.text_at("offers.1.stage.start") == at("10:05")

    school.add_rooms(["hall2"])
    form = InstrumentForm { ..school.cello, audition_rooms: ["hall2"], audition_minutes: 30 }
    expect school.save(form).status() == 200
    later = ann.client.get(offers + at("10:00"))
    expect later.text_at("offers.0.stage.start") == at("10:05")
    expect later.text_at("offers.0.stage.end") == at("10:35")
    expect later.text_at("offers.0.stage.room") == "hall2"

    again = ann.book("10:00")
    expect again.status() == 200 and again.body == booked.body
    expect ann.book("10:05").json_at("audition") == later.json_at("offers.0")
    moved = ann.client.get(offers + at("10:00"))
    expect moved.text_at("offers.0.stage.start") == at("10:00")
    expect moved.text_at("offers.1.stage.start") == at("10:10")
  })
}

test "a search of endless hours stops, and says where to go on" with scenarios {
  with_server(() => {
    school = open_school()
    (ann, judge) = (applicant("ann"), school.adler)
    always = `{"hours":[{"start":"0000-01-01T00:00:00Z","end":"9999-12-31T23:59:59Z"}]}`
    expect judge.client.put("/availability/{judge.id}", always).status() == 200

    empty = ann.client.get("{ann.path()}/offers?from=2030-01-01T00:00:00Z")
    expect empty.int_at("offers.size") == 0 and empty.text_at("next") == "2030-01-15T00:00:00.000Z"
    expect not ann.client.get("{ann.path()}/offers?from=9999-12-31T23:00:00Z").contains("next")
    last = `{"start":"9999-12-31T23:55:00Z"}`
    expect ann.client.put("{ann.path()}/audition", last).text_at("error") == "time_unavailable"
  })
}

test "a refusal says whether it's the panel or the pianist that can't be had" with scenarios {
  with_server(() => {
    school = open_school()
    expect applicant("ann", taught_by: [school.adler], plays: ["Jig", "Reel"])
        .book("10:00")
        .status()
      == 200
    expect applicant("bo", taught_by: [school.brandt, school.xu]).book("11:00").text_at("error")
      == "no_fair_panel"
    expect applicant("cy", plays: ["Waltz"]).book("11:00").text_at("error") == "no_pianist"
    expect applicant("di", plays: ["Air", "JIG"]).book("11:00").status() == 200
  })
}

test "a pianist knows a piece whose title is spaced another way" with scenarios {
  with_server(() => {
    school = open_school()
    expect school.pat.agree(["Fauré: Élégie, Op. 24"], 0).status() == 200
    expect applicant("ann", plays: ["Fauré : Élégie, Op.24"]).book("10:00").status() == 200
  })
}

test "a pianist knows a piece whose title has another i or other quotes, but not other accents"
    with scenarios {
  with_server(() => {
    (known, sent, is_same) = each([
      ("Fazıl Say: Sonata", "FAZIL SAY: SONATA", true),
      ("Saygun: İnci'nin Kitabı", "SAYGUN: İNCİ’NİN KİTABI", true),
      ("Salut d'amour", "Salut d’amour", true),
      (`Sonata "Spring"`, "Sonata “Spring”", true),
      ("Fauré: Élégie", "Faure: Elegie", false),
    ])
    school = open_school()
    pat = school.pat
    expect pat.agree([known], 0).status() == 200
    reply = applicant("ann", plays: [sent]).book("10:00")
    if is_same {
      expect reply.status() == 200 and reply.text_at("audition.pianist.name") == "Pat"
    } else {
      expect is_refused(reply, "no_pianist")
    }

    expect pat.music_list().int_at("new_pieces") == 0
  })
}

test "a move may overlap its own time, a failed one keeps it, and canceling frees it"
    with scenarios {
  with_server(() => {
    _ = open_school()
    (ann, bo) = (applicant("ann"), applicant("bo"))
    expect ann.book("10:00").status() == 200 and ann.book("10:05").status() == 200
    expect bo.book("11:00").status() == 200 and bo.book("10:20").status() == 409
    expect bo.start() == at("11:00")
    expect ann.client.delete("{ann.path()}/audition").status() == 204
    expect ann.client.delete("{ann.path()}/audition").status() == 404
    expect bo.book("10:20").status() == 200
  })
}

test "a move keeps the pianist who is already learning the pieces" with scenarios {
  with_server(() => {
    school = open_school()
    (ann, pat) = (applicant("ann", plays: ["Jig", "Reel"]), school.pat)
    _ = school.add_pianist("Quinn", [], 2)
    expect pat.client.put("/availability/{pat.id}", hours_form("11:00", "12:00")).status() == 200
    expect ann.book("10:00").text_at("audition.pianist.name") == "Quinn"
    expect ann.book("11:00").text_at("audition.pianist.name") == "Quinn"
  })
}

test "what a booking relies on can't be withdrawn" with scenarios {
  with_server(() => {
    school = open_school()
    expect applicant("ann", plays: ["Jig"]).book("10:00").status() == 200
    judge = school.adler
    expect judge.client.put("/availability/{judge.id}", hours_form("10:05", "12:00")).status()
      == 409
    expect judge.client.put("/availability/{judge.id}", hours_form("10:00", "10:20")).status()
      == 200
    expect school.pat.agree([], 0).status() == 409
    expect school.pat.agree(["Jig"], 0).status() == 200
  })
}

test "the office can change who attends, but only within the rules" with scenarios {
  with_server(() => {
    school = open_school()
    School { adler, brandt, costa, xu, young, pat, .. } = school
    quinn = school.add_pianist("Quinn", [], 0)
    (ann, bo) = (applicant("ann", taught_by: [adler]), applicant("bo", taught_by: [brandt, xu]))
    expect ann.book("10:00").status() == 200 and bo.book("11:00").status() == 409

    expect school.seat(ann, [adler, brandt, costa], pat).contains("former pupil")
    expect school.seat(ann, [costa, xu, young], pat).contains("lose its core")
    expect school.seat(ann, [brandt, costa, young], quinn).contains("agreed to learn")
    expect school.seat(ann, [brandt, costa, young], adler).status() == 400
    expect school.seat(ann, [brandt, costa, young], pat).status() == 200

    // Bo needs Young too, so now their panels have two judges in common.
    expect bo.book("11:00").status() == 200 and bo.panel() == ["Adler", "Costa", "Young"]
    expect school.seat(ann, [brandt, costa, xu], pat).contains("too few judges")
    expect ann.book("10:00").status() == 200 and ann.panel() == ["Brandt", "Costa", "Young"]
  })
}

test "changing who attends keeps the time and the rooms" with scenarios {
  with_server(() => {
    school = open_school()
    (ann, quinn) = (applicant("ann"), school.add_pianist("Quinn", ["Air"], 0))
    booked = ann.book("10:00")
    reseated = school.seat(ann, [school.adler, school.brandt, school.xu], quinn)
    for slot in ["audition.warmup", "audition.stage"] {
      expect reseated.json_at(slot) == booked.json_at(slot)
    }
  })
}

test "once an audition has begun, the applicant can't have another try" with scenarios {
  with_server(() => {
    school = open_school()
    ann = applicant("ann")
    expect ann.book("10:00").status() == 200
    wait(25h + 5m)
    expect applicant("bo").book("10:20").text_at("error") == "time_unavailable"
    expect ann.client.get("{ann.path()}/offers").text_at("error") == "has_begun"
    expect ann.book("11:00").status() == 409 and ann.client.delete(ann.path()).status() == 409
    expect ann.client.delete("{ann.path()}/audition").status() == 409
    expect school.office.delete("{ann.path()}/audition").status() == 204
    expect ann.book("11:00").status() == 200
  })
}

test "of those who race for one time, or for a pianist's last pieces, just one wins"
    with scenarios {
  with_server(() => {
    _ = open_school()
    is_one_time = each(true, false)
    times = if is_one_time { ["10:00", "10:00", "10:00"] } else { ["10:00", "10:30", "11:00"] }
    rivals = ["ann", "bo", "cy"].map(name => {
      applicant(name, plays: if is_one_time { ["Air"] } else { ["{name} 1", "{name} 2"] })
    })

    statuses = simulate(only: [], () => tasks.map_index(3, i => rivals[i].book(times[i]).status()))
    expect statuses.sorted() == [200, 409, 409]
  })
}

test "whatever fails, a confirmed booking is kept" with scenarios {
  with_server(() => {
    _ = open_school()
    (people, times) = ([applicant("ann"), applicant("bo")], ["10:00", "11:00"])
    replies = simulate(() => tasks.map_index(2, i => people[i].book(times[i])))
    for i, reply in replies {
      if reply.end is :status(200) { expect people[i].start() == at(times[i]) }
      expect people[i].book(times[i]).status() == 200
    }
  })
}

test "booking the same start keeps the office's panel, and a move chooses afresh" with scenarios {
  with_server(() => {
    school = open_school(all_day())
    ann = applicant("ann", plays: ["A"])
    expect ann.book("10:00").status() == 200
    expect school.seat(ann, [school.adler, school.brandt, school.xu], school.pat).status() == 200
    expect ann.book("10:00").status() == 200 and ann.panel() == ["Adler", "Brandt", "Xu"]
    expect ann.book("11:00").status() == 200 and ann.panel() == ["Adler", "Brandt", "Costa"]
  })
}

test "a page has 50 offers, unless it's given a limit from 1 to 200" with scenarios {
  with_server(() => {
    _ = open_school(all_day())
    ann = applicant("ann", plays: ["A"])
    path = "{ann.path()}/offers?from={at("09:00")}"
    page = ann.client.get(path)
    expect page.int_at("offers.size") == 50 and page.text_at("offers.49.stage.start") == at("13:05")
    expect page.text_at("next") == at("13:10")
    for (limit, status) in [(0, 400), (1, 200), (200, 200), (201, 400)] {
      expect ann.client.get("{path}&limit={limit}").status() == status
    }
  })
}
