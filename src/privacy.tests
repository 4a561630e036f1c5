import server/scenarios { anonymous }
import server/two_worlds
import ./scenes { open_school, sign_up, with_server }

test "another applicant can't tell who taught Ann" with scenarios {
  set_time_limit(5m)
  two_worlds.run(with_server, worlds => {
    school = open_school()
    (ann, bo) = (school.applicant("ann"), school.applicant("bo", taught_by: [1]))
    expect bo.book("11:00").status() == 200
    _ = worlds.secretly(owner: ann.client, outsiders: [bo.client, anonymous()], () => {
      ann.list_teachers([school.judges[0].id], others: ["Xu"])
    })
  })
}

test "another applicant can't tell that Ann has applied, until she books" with scenarios {
  set_time_limit(5m)
  two_worlds.run(with_server, worlds => {
    school = open_school()
    (ann, bo) = (sign_up("ann"), school.applicant("bo", plays: ["Waltz"]))
    expect ann.list_teachers([]).status() == 200 and bo.book("11:00").status() == 200
    _ = worlds.secretly(owner: ann.client, outsiders: [bo.client, anonymous()], () => ann.apply([
      "Jig", "Reel",
    ]))
  })
}

test "a booking shows that its time is taken, but not by whom" with scenarios {
  set_time_limit(5m)
  two_worlds.run(with_server, worlds => {
    school = open_school()
    (ann, bo, cy) = (school.applicant("ann"), school.applicant("bo"), school.applicant("cy"))
    _ = worlds.secretly_either(
      owner: ann.client,
      outsiders: [bo.client, anonymous()],
      () => ann.book("10:00"),
      () => cy.book("10:00"),
    )
    expect bo.book("10:00").text_at("error") == "time_unavailable"
  })
}
