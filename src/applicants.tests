import server/scenarios
import ./scenes { applicant, open_school, sign_up, with_server }

test "an applicant sees which judges their teachers rule out" with scenarios {
  with_server(() => {
    (school, ann) = (open_school(), sign_up("ann"))
    (adler, brandt) = (school.adler.id, school.brandt.id)
    expect ann.client.put("/applicants/{ann.id}", `{"name":"Ann"}`).status() == 400
    expect ann.list_teachers(["nobody"]).text_at("field") == "faculty_teachers"

    saved = ann.list_teachers([adler], others: ["Prof. Brandt", "Someone Else"])
    expect saved.json_at("barred_judges") == json.encode([adler, brandt].sorted())
    expect sign_up("bo").client.get("/applicants/{ann.id}").status() == 404
  })
}

test "a judge declares a pupil, who can't undo that" with scenarios {
  with_server(() => {
    (school, ann) = (open_school(), sign_up("ann"))
    adler = school.adler
    path = "/judges/{adler.id}/pupils/{ann.id}"
    expect ann.list_teachers([]).int_at("barred_judges.size") == 0
    expect school.brandt.client.put(path, "").status() == 404
    expect adler.client.put(path, "").status() == 204

    expect ann.client.delete(path).status() == 404
    expect ann.list_teachers([]).text_at("barred_judges.0") == adler.id
    expect adler.client.delete(path).status() == 204
    expect ann.client.get("/applicants/{ann.id}").int_at("barred_judges.size") == 0
  })
}

// Adler is given the name, and Ann writes down a teacher and books.
fn expect_barred(name: Str, written: Str, is_barred: Bool) {
  with_server(() => {
    school = open_school()
    (adler, ann) = (school.adler, applicant("ann"))
    expect school.office.put("/judges/{adler.id}", "\{\"name\":\"{name}\"}").status() == 200
    barred = ann.list_teachers([], [written]).json_at("barred_judges")
    expect ann.book("10:00").status() == 200
    if is_barred {
      expect barred == "[\"{adler.id}\"]" and ann.panel() == ["Brandt", "Costa", "Xu"]
    } else {
      expect barred == "[]" and ann.panel() == [name, "Brandt", "Costa"]
    }
  })
}

const decomposed_kim = "\u{1100}\u{1175}\u{11b7}\u{1106}\u{1175}\u{11ab}\u{1109}\u{116e}"

test "a teacher is barred whichever of Unicode's forms either name is in" with scenarios {
  (first, second) = each([
    ("김민수", decomposed_kim),
    ("五嶋みどり", "五嶋みと\u{3099}り"),
    ("கோபால் கொடி", "க\u{bc7}\u{bbe}பால் க\u{bc6}\u{bbe}டி"),
    ("ヤマダ タロウ", "ﾔﾏﾀﾞ ﾀﾛｳ"),
  ])
  if each(true, false) {
    expect_barred(first, second, true)
  } else {
    expect_barred(second, first, true)
  }
}

test "a teacher is barred despite a title, an initial or a space in either name" with scenarios {
  (first, second) = each([
    ("Maria Rossi, Ph.D.", "Maria Elena Rossi"),
    ("Maria Rossi", "M. Rossi, Ph.D."),
    ("Maria Dela Cruz", "Maria de LaCruz"),
    ("Maria E. Rossi", "MariaRossi"),
    ("சுதா ரகுநாதன்", "சு. ரகுநாதன்"),
    ("किशोरी आमोणकर", "कि. आमोणकर"),
  ])
  if each(true, false) {
    expect_barred(first, second, true)
  } else {
    expect_barred(second, first, true)
  }
}

test "a name that's only like a judge's bars nobody" with scenarios {
  (name, written) = each([
    ("김민수", "{decomposed_kim}\u{11a8}"),
    ("Maria Rossi, Ph.D.", "Paul Smith, Ph.D."),
    ("Maria Dela Cruz", "Maria de LaRosa"),
    ("சுதா ரகுநாதன்", "சு. கிருஷ்ணன்"),
    ("Anna Lindberg", "Lin"),
  ])
  expect_barred(name, written, false)
}

test "a judge's other name, in another form than their pupil wrote, unseats them" with scenarios {
  with_server(() => {
    school = open_school()
    ann = applicant("ann")
    expect ann.list_teachers([], [decomposed_kim]).status() == 200
    booked = ann.book("10:00")
    expect ann.panel() == ["Adler", "Brandt", "Costa"]

    form = `{"name":"Adler","other_names":["김민수"]}`
    expect school.office.put("/judges/{school.adler.id}", form).status() == 200
    expect ann.panel() == ["Brandt", "Costa", "Xu"]
    for slot in ["audition.warmup", "audition.stage"] {
      expect ann.application().json_at("applications.0.{slot}") == booked.json_at(slot)
    }
  })
}
