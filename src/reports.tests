import server/scenarios { wait }
import ./replies { lines }
import ./scenes { all_day, applicant, at, open_school, Person, School, Setup, with_server }

// Ann, Bo and Cy play back to back from 10:00, and Di at 11:30. Adler taught Bo.
fn busy_morning() -> School {
  school = open_school()
  expect applicant("di", plays: ["Reel", "jig"]).book("11:30").status() == 200
  expect applicant("bo", taught_by: [school.adler], plays: ["Jig"]).book("10:20").status() == 200
  expect applicant("ann").book("10:00").status() == 200
  expect applicant("cy").book("10:40").status() == 200
  school
}

test "each room has its schedule" with scenarios {
  with_server(() => {
    office = busy_morning().office
    expect lines(office.get("/rooms/studio/schedule"), "schedule", [
      "start", "purpose", "applicant.name",
    ]) == ["09:40 warmup ann", "10:00 warmup bo", "10:20 warmup cy", "11:10 warmup di"]

    hall = office.get("/rooms/hall/schedule?from={at("10:20")}&to={at("11:30")}")
    expect lines(hall, "schedule", [
      "end", "purpose", "applicant.name", "pianist.name", "panel.2.name",
    ]) == ["10:40 audition bo Pat Xu", "11:00 audition cy Pat Costa"]
    expect office.get("/rooms/attic/schedule").status() == 404
  })
}

test "a judge leaves for their pupil's audition, and for a break" with scenarios {
  with_server(() => {
    school = busy_morning()
    movements = school.office.get("/rooms/hall/movements?to={at("11:30")}")
    expect lines(movements, "movements", ["at", "judge.name", "action"]) == [
      "10:00 Adler enters",
      "10:00 Brandt enters",
      "10:00 Costa enters",
      "10:20 Adler leaves",
      "10:20 Xu enters",
      "10:40 Xu leaves",
      "10:40 Adler enters",
      "11:00 Adler leaves",
      "11:00 Brandt leaves",
      "11:00 Costa leaves",
    ]
    expect school.office.get("/rooms/studio/movements").int_at("movements.size") == 0

    (adler, path) = (school.adler, "/judges/{school.adler.id}/schedule")
    expect lines(adler.client.get(path), "auditions", ["stage.start", "applicant.name"])
      == ["10:00 ann", "10:40 cy", "11:30 di"]
    expect school.brandt.client.get(path).status() == 404
  })
}

test "a music list has each piece once, and says which are new" with scenarios {
  with_server(() => {
    school = busy_morning()
    path = "/pianists/{school.pat.id}/music"
    list = school.pat.client.get(path)
    expect lines(list, "pieces", ["first_needed", "title", "is_new"])
      == ["10:00 Air false", "10:20 Jig true", "11:30 Reel true"]
    expect list.int_at("new_pieces") == 2 and list.int_at("auditions.size") == 4
    expect list.json_at("auditions.3.repertoire") == `["Reel","jig"]`
    expect school.office.get(path).body == list.body
    expect school.adler.client.get(path).status() == 404
  })
}

test "new pieces stay listed as they were, in whatever order their begun auditions go"
    with scenarios {
  with_server(() => {
    school = open_school()
    var people: List<Person> = [
      applicant("ann", plays: ["Reel", "Jig", "Air"]),
      applicant("bo", plays: ["JIG", "REEL"]),
    ]
    expect people[0].book("10:00").status() == 200 and people[1].book("11:00").status() == 200
    wait(26h)

    (path, part) = ("/pianists/{school.pat.id}/music", each("/audition", ""))
    if each(false, true) { people.reverse() }
    for person in people {
      expect school.office.delete(person.path() + part).status() == 204
      expect lines(school.office.get(path), "pieces", ["first_needed", "title", "is_new"])
          .first_items(2)
        == ["10:00 Reel true", "10:00 Jig true"]
    }

    // Air wasn't new when its audition went, so it doesn't count now.
    expect school.pat.agree([], 2).status() == 200
    expect school.office.get(path).int_at("pieces.size") == 2
  })
}

test "a period narrows a music list's auditions, but not its pieces" with scenarios {
  with_server(() => {
    pat = open_school(Setup { ..all_day(), max_new_pieces: 1 }).pat
    expect applicant("ann", plays: ["B"]).book("10:00").status() == 200
    expect applicant("bob", plays: ["A"]).book("11:00").status() == 200

    list = pat.client.get("/pianists/{pat.id}/music?from={at("11:00")}")
    expect lines(list, "auditions", ["applicant.name"]) == ["bob"]
    expect lines(list, "pieces", ["title", "first_needed"]) == ["B 10:00", "A 11:00"]
    expect list.int_at("new_pieces") == 1
  })
}
