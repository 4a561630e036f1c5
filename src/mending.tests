import tasks
import server/scenarios { power_loss, start, wait }
import ./fixtures { letters, minute, pencil_in, small_school, violin }
import ./panels { Bench }
import ./scenes { all_day, applicant, at, hours_form, open_school, School, Setup, with_server }
import ./state { Applicant, Cancellation, Judge }

test "a teacher who comes to light is replaced, whoever says so" with scenarios {
  with_server(() => {
    school = open_school()
    (ann, adler) = (applicant("ann"), school.adler)
    expect ann.list_teachers([], others: ["Eva Weiss"]).status() == 200
    expect ann.book("10:00").status() == 200 and ann.panel() == ["Adler", "Brandt", "Costa"]

    renamed = `{"name":"Adler","other_names":["Weiss"]}`
    match each(0..3) {
      0 => expect ann.list_teachers([adler.id]).status() == 200
      1 => expect adler.declare(ann).status() == 204
      else => expect school.office.put("/judges/{adler.id}", renamed).status() == 200
    }

    expect ann.panel() == ["Brandt", "Costa", "Xu"] and ann.start() == at("10:00")
  })
}

test "a busy substitute is passed over, and with none left the audition is canceled"
    with scenarios {
  with_server(() => {
    school = open_school()
    ann = applicant("ann")
    (adler, xu, young) = (school.adler, school.xu, school.young)
    expect ann.book("10:00").status() == 200
    expect xu.client.put("/availability/{xu.id}", hours_form("11:00", "12:00")).status() == 200
    expect ann.list_teachers([adler.id]).status() == 200
    expect ann.panel() == ["Brandt", "Costa", "Young"]

    expect young.declare(ann).status() == 204
    expect ann.application().text_at("applications.0.canceled") == "former_teacher"
    expect not ann.application().contains("audition")
    expect not ann.book("11:00").contains("canceled") and ann.panel() == ["Brandt", "Costa", "Xu"]
  })
}

test "a substitute who is playing for the applicant is passed over" {
  var state = small_school()
  pencil_in(edit state, violin("ann"), 60, pianist: "x")
  _ = state.applicants.update("ann", ann => ann.faculty_teachers = ["a"])
  mend_panels(edit state, [violin("ann")], minute(0))
  expect state.audition_of(violin("ann")) is some(audition) and audition.panel == letters("bcy")
}

fn panel_of(state: State, applicant: Str) -> Text? {
  (try state.audition_of(violin(applicant))).panel.sorted().join("")
}

fn name_teacher(edit state: State, applicant: Str, judge: Str) {
  _ = state.applicants.update(applicant, it => it.faculty_teachers.push(judge))
  mend_panels(edit state, [violin(applicant)], minute(0))
}

test "a judge who is no longer a substitute can stay on a panel that's mended" {
  var state = small_school()
  pencil_in(edit state, violin("ann"), 60, panel: "bcx")
  _ = state.instruments.update("violin", it => it.bench.substitutes = [])
  name_teacher(edit state, "ann", "b")
  expect panel_of(state, "ann") == "acx"
}

test "a usual judge whom the office unseated isn't forced back onto a panel that's mended" {
  var state = small_school()
  bench = Bench { usual: letters("abc"), substitutes: letters("xyz"), min_core: 1, min_shared: 1 }
  _ = state.instruments.update("violin", it => it.bench = bench)
  state.judges.put("z", Judge { name: "Zorn" })
  pencil_in(edit state, violin("ann"), 60, panel: "abx")
  pencil_in(edit state, violin("bo"), 80, panel: "axz")
  pencil_in(edit state, violin("cy"), 100, panel: "ayz")

  // Neither bcx nor bcy shares a judge with both of the others.
  name_teacher(edit state, "ann", "a")
  expect panel_of(state, "ann") == "bxy"
}

test "two applicants who lose the judge that they share can both keep their times" {
  var state = small_school()
  for (applicant, time, panel, teacher) in [("ann", 60, "bcx", "a"), ("bo", 80, "acx", "b")] {
    pencil_in(edit state, violin(applicant), time, panel)
    state.applicants.put(applicant, Applicant {
      name: applicant,
      faculty_teachers: [teacher],
      other_teachers: ["Weiss"],
    })
  }

  state.judges.put("x", Judge { name: "Eva Weiss" })
  mend_for_judge(edit state, "x", minute(0))
  expect panel_of(state, "ann") == "bcy" and panel_of(state, "bo") == "acy"
}

test "naming a judge afterward doesn't void an audition" with scenarios {
  with_server(() => {
    school = open_school()
    (ann, adler) = (applicant("ann"), school.adler)
    expect ann.book("10:00").status() == 200
    wait(26h)
    expect ann.list_teachers([adler.id]).status() == 200 and ann.start() == at("10:00")
    expect school.office.delete("{ann.path()}/audition").status() == 204
    expect ann.application().text_at("applications.0.canceled") == "by_office"
    expect ann.list_teachers([adler.id]).status() == 200
  })
}

test "a teacher doesn't sit, whether they speak up just before a booking or just after"
    with scenarios {
  with_server(() => {
    school = open_school()
    (ann, adler, xu) = (applicant("ann"), school.adler, school.xu)
    statuses = simulate(only: [], () => tasks.map_index(3, i => match i {
      0 => ann.book("10:00").status()
      1 => adler.declare(ann).status()
      else => ann.list_teachers([xu.id]).status()
    }))

    expect statuses == [200, 204, 200]
    expect ann.panel() == ["Brandt", "Costa", "Young"] and ann.start() == at("10:00")
  })
}

test "the reason for a lost audition outlasts new pieces and a power failure" with scenarios {
  with_server(() => {
    school = open_school()
    (ann, bo) = (applicant("ann", taught_by: [school.brandt]), applicant("bo"))
    expect ann.book("10:00").status() == 200 and bo.book("11:00").status() == 200
    (adler, confirmed) = (school.adler, bo.application().body)
    reason = each(Cancellation.all)
    reply = match reason {
      :by_applicant => ann.client.delete("{ann.path()}/audition")
      :by_office => school.office.delete("{ann.path()}/audition")
      :former_teacher => adler.declare(ann)
    }

    expect reply.status() == 204 and ann.apply(["Jig"]).status() == 200
    power_loss()
    start([])
    expect ann.application().text_at("applications.0.canceled") == reason.name
    expect bo.application().body == confirmed
  })
}

test "neither a cover nor a mend changes the pianist, though booking again may" with scenarios {
  with_server(() => {
    setup = Setup { ..all_day(), is_young_listed: false, knows: [], max_new_pieces: 1 }
    School { office, adler, xu, .. } = open_school(setup)
    expect office.put("/pianists/{xu.id}", `{"name":"Xu"}`).status() == 200
    expect xu.agree(["A"], 0).status() == 200
    ann = applicant("ann", plays: ["A"])
    expect ann.book("10:00").text_at("audition.pianist.name") == "Xu"
    expect ann.panel() == ["Adler", "Brandt", "Costa"]

    booked = ann.application().body
    expect office.post("/judges/{xu.id}/cover", setup.hours).body == `{"covered":[],"uncovered":[]}`
    expect ann.application().body == booked

    expect adler.declare(ann).status() == 204
    expect ann.application().text_at("applications.0.canceled") == "former_teacher"
    expect ann.book("10:00").text_at("audition.pianist.name") == "Pat"
    expect ann.panel() == ["Brandt", "Costa", "Xu"]
  })
}
