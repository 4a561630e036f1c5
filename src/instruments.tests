import server/scenarios
import ./scenes { applicant, InstrumentForm, open_school, panel_form, School, with_server }

// Tries to add a viola that's like the cello but for one mistake.
fn expect_refused(school: School, status: Int, make_mistake: fn(edit InstrumentForm)) {
  var form = copy school.cello
  make_mistake(edit form)
  expect school.save(form, "viola").status() == status
}

test "an instrument needs judges and rooms that exist, and numbers that can be met" with scenarios {
  with_server(() => {
    school = open_school()
    School { office, brandt, xu, .. } = school
    expect office.get("/instruments").int_at("instruments.0.panel.min_core") == 2

    expect_refused(school, 409, form => form.panel.usual[0] = "nobody")
    expect_refused(school, 409, form => form.audition_rooms = ["nowhere"])
    expect_refused(school, 409, form => form.warmup_rooms = ["nowhere"])
    expect_refused(school, 400, form => form.panel.usual[0] = brandt.id)
    expect_refused(school, 400, form => form.panel.usual[0] = xu.id)
    expect_refused(school, 400, form => form.panel.min_core = 4)
    expect_refused(school, 400, form => form.panel.min_shared = 3)
    expect_refused(school, 400, form => form.panel.min_shared = 0)
    expect_refused(school, 400, form => form.audition_minutes = 21)
    expect_refused(school, 400, form => form.audition_rooms = [])
    expect office.get("/instruments").int_at("instruments.size") == 1
  })
}

test "a room, a person or an instrument can be removed only once nothing uses it" with scenarios {
  with_server(() => {
    school = open_school()
    School { office, adler, brandt, costa, xu, young, pat, .. } = school
    ann = applicant("ann", taught_by: [adler])
    expect ann.book("10:00").status() == 200
    expect office.delete("/judges/{young.id}").status() == 409

    // Xu is no longer a substitute, but is still on Ann's panel.
    panel = panel_form([adler, brandt, costa], [], 2)
    expect school.save(InstrumentForm { panel }).status() == 200
    expect office.delete("/judges/{young.id}").status() == 204
    paths = [
      "/instruments/cello",
      "/judges/{adler.id}",
      "/judges/{xu.id}",
      "/pianists/{pat.id}",
      "/rooms/studio",
    ]
    for path in paths { expect office.delete(path).status() == 409 }

    expect ann.client.delete(ann.path()).status() == 204
    for path in paths {
      expect office.delete(path).status() == 204 and office.delete(path).status() == 404
    }

    expect ann.list_teachers([adler.id]).status() == 200
  })
}
