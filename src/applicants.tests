import server/scenarios
import ./scenes { open_school, sign_up, with_server }

test "an applicant sees which judges their teachers rule out" with scenarios {
  with_server(() => {
    (school, ann) = (open_school(), sign_up("ann"))
    (adler, brandt) = (school.judges[0].id, school.judges[1].id)
    expect ann.client.put("/applicants/{ann.id}", `{"name":"Ann"}`).status() == 400
    expect ann.list_teachers(["nobody"]).text_at("field") == "faculty_teachers"

    saved = ann.list_teachers([adler], others: ["Prof. Brandt", "Someone Else"])
    expect saved.json_at("barred_judges") == json.encode([adler, brandt].sorted())
    expect sign_up("bo").client.get("/applicants/{ann.id}").status() == 404
  })
}

test "a judge declares a pupil, who can't undo that" with scenarios {
  with_server(() => {
    (school, ann) = (open_school(), sign_up("ann"))
    adler = school.judges[0]
    path = "/judges/{adler.id}/pupils/{ann.id}"
    expect ann.list_teachers([]).int_at("barred_judges.size") == 0
    expect school.judges[1].client.put(path, "").status() == 404
    expect adler.client.put(path, "").status() == 204

    expect ann.client.delete(path).status() == 404
    expect ann.list_teachers([]).text_at("barred_judges.0") == adler.id
    expect adler.client.delete(path).status() == 204
    expect ann.client.get("/applicants/{ann.id}").int_at("barred_judges.size") == 0
  })
}
