import server/scenarios { anonymous }
import server/two_worlds
import ./scenes { applicant, open_school, sign_up, with_server }

test "another applicant can't tell who taught Ann" with scenarios {
  set_time_limit(5m)
  two_worlds.run(with_server, worlds => {
    school = open_school()
    (ann, bo) = (applicant("ann"), applicant("bo", taught_by: [school.brandt]))
    expect bo.book("11:00").status() == 200
    _ = worlds.secretly(owner: ann.client, outsiders: [bo.client, anonymous()], () => {
      ann.list_teachers([school.adler.id], others: ["Xu"])
    })
  })
}

test "another applicant can't tell that Ann has applied, until she books" with scenarios {
  set_time_limit(5m)
  two_worlds.run(with_server, worlds => {
    _ = open_school()
    (ann, bo) = (sign_up("ann"), applicant("bo", plays: ["Waltz"]))
    expect ann.list_teachers([]).status() == 200 and bo.book("11:00").status() == 200
    _ = worlds.secretly(owner: ann.client, outsiders: [bo.client, anonymous()], () => ann.apply([
      "Jig", "Reel",
    ]))
  })
}

test "a booking shows that its time is taken, but not by whom" with scenarios {
  set_time_limit(5m)
  two_worlds.run(with_server, worlds => {
    _ = open_school()
    (ann, bo, cy) = (applicant("ann"), applicant("bo"), applicant("cy"))
    _ = worlds.secretly_either(
      owner: ann.client,
      outsiders: [bo.client, anonymous()],
      () => ann.book("10:00"),
      () => cy.book("10:00"),
    )
    expect bo.book("10:00").text_at("error") == "time_unavailable"
  })
}
