import server/scenarios
import ./scenes { open_school, with_server }

test "an instrument needs judges and rooms that exist, and numbers that can be met" with scenarios {
  with_server(() => {
    school = open_school()
    (office, form) = (school.office, school.instrument_form())
    expect office.get("/instruments").int_at("instruments.0.panel.min_core") == 2

    (first, second, substitute) = (school.judges[0].id, school.judges[1].id, school.judges[3].id)
    for (right, wrong, status) in [
      (first[..], "nobody", 409),
      ("hall", "nowhere", 409),
      ("studio", "nowhere", 409),
      (first[..], second[..], 400),
      (first[..], substitute[..], 400),
      (`"min_core":2`, `"min_core":4`, 400),
      (`"min_shared":2`, `"min_shared":3`, 400),
      (`"min_shared":2`, `"min_shared":0`, 400),
      (`"audition_minutes":20`, `"audition_minutes":21`, 400),
      (`["hall"]`, "[]", 400),
    ] {
      expect office.put("/instruments/viola", form.replace(right, wrong)).status() == status
    }

    expect office.get("/instruments").int_at("instruments.size") == 1
  })
}
