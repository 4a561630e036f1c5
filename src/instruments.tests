import server/scenarios
import ./scenes { form_for_instrument, open_school, with_server }

test "an instrument needs judges and rooms that exist, and numbers that can be met" with scenarios {
  with_server(() => {
    school = open_school()
    (office, form) = (school.office, school.instrument_form())
    expect office.get("/instruments").int_at("instruments.0.panel.min_core") == 2

    (first, second, substitute) = (school.judges[0].id, school.judges[1].id, school.judges[3].id)
    for (right, wrong, status) in [
      (first[..], "nobody", 409),
      ("hall", "nowhere", 409),
      ("studio", "nowhere", 409),
      (first[..], second[..], 400),
      (first[..], substitute[..], 400),
      (`"min_core":2`, `"min_core":4`, 400),
      (`"min_shared":2`, `"min_shared":3`, 400),
      (`"min_shared":2`, `"min_shared":0`, 400),
      (`"audition_minutes":20`, `"audition_minutes":21`, 400),
      (`["hall"]`, "[]", 400),
    ] {
      expect office.put("/instruments/viola", form.replace(right, wrong)).status() == status
    }

    expect office.get("/instruments").int_at("instruments.size") == 1
  })
}

test "a room, a person or an instrument can be removed only once nothing uses it" with scenarios {
  with_server(() => {
    school = open_school()
    (office, ann) = (school.office, school.applicant("ann", taught_by: [0]))
    ids = school.judges.map(judge => copy judge.id)
    expect ann.book("10:00").status() == 200
    expect office.delete("/judges/{ids[4]}").status() == 409

    // Xu is no longer a substitute, but is still on Ann's panel.
    expect office.put("/instruments/violin", form_for_instrument(copy ids[..3], [], 2)).status()
      == 200
    expect office.delete("/judges/{ids[4]}").status() == 204
    paths = [
      "/instruments/violin",
      "/judges/{ids[0]}",
      "/judges/{ids[3]}",
      "/pianists/{school.pianist.id}",
      "/rooms/studio",
    ]
    for path in paths { expect office.delete(path).status() == 409 }

    expect ann.client.delete(ann.path()).status() == 204
    for path in paths {
      expect office.delete(path).status() == 204 and office.delete(path).status() == 404
    }

    expect ann.list_teachers([ids[0]]).status() == 200
  })
}
