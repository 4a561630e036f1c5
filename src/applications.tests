import server/scenarios
import ./scenes { open_school, sign_up, with_server }

test "an applicant lists their teachers, applies and withdraws" with scenarios {
  with_server(() => {
    (school, ann) = (open_school(), sign_up("ann"))
    expect ann.apply(["Air"]).text_at("error") == "no_teachers_listed"
    expect ann.list_teachers([]).status() == 200
    expect ann.apply([]).status() == 400
    expect ann.apply(["Air"], instrument: "kazoo").status() == 404
    expect ann.apply(["Air", "Waltz", "air"]).json_at("repertoire") == `["Air","Waltz"]`

    listed = school.office.get("/instruments/cello/applications")
    expect listed.text_at("applications.0.name") == "ann"
    expect ann.client.get("/applicants/{ann.id}/applications").body == listed.body

    expect sign_up("bo").client.delete(ann.path()).status() == 404
    expect ann.client.delete(ann.path()).status() == 204
    expect ann.client.delete(ann.path()).status() == 404
  })
}
