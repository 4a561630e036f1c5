import server/scenarios
import ./scenes { applicant, log_in, open_school, sign_up, span, with_server }

test "the office finds a member and appoints them, and they enter their availability"
    with scenarios {
  with_server(() => {
    (office, rossi, ann) = (log_in("office"), sign_up("rossi"), sign_up("ann"))
    hours = `{"hours":[` + span("10:00", "12:00") + "," + span("09:00", "10:00") + "]}"
    expect rossi.client.put("/availability/{rossi.id}", hours).status() == 404
    expect rossi.client.put("/judges/{rossi.id}", `{"name":"Maria Rossi"}`).status() == 403
    expect office.put("/judges/nobody", `{"name":"Maria Rossi"}`).status() == 404

    expect office.get("/members").text_at("members.1.id") == rossi.id
    expect office.put("/judges/{rossi.id}", `{"name":"Maria Rossi"}`).status() == 200
    expect ann.client.get("/judges").text_at("judges.0.name") == "Maria Rossi"

    expect ann.client.put("/availability/{rossi.id}", hours).status() == 404
    expect rossi.client.put("/availability/{rossi.id}", hours).status() == 200
    expect office.get("/availability/{rossi.id}").json_at("hours") == "[{span("09:00", "12:00")}]"
  })
}

test "only a pianist says what they know and will learn, and a new name keeps that" with scenarios {
  with_server(() => {
    (office, pat) = (log_in("office"), sign_up("pat"))
    (path, form) = ("/pianists/{pat.id}", `{"knows":["Elegy","elegy "],"max_new_pieces":2}`)
    expect pat.client.put("{path}/repertoire", form).status() == 404
    expect office.put(path, `{"name":"Pat"}`).int_at("max_new_pieces") == 0
    expect office.put("{path}/repertoire", form).status() == 403
    expect pat.client.put("{path}/repertoire", form.replace("2", "-1")).status() == 400
    expect pat.client.put("{path}/repertoire", form).status() == 200

    expect office.put(path, `{"name":"Patricia"}`).status() == 200
    expect office.get("/pianists").text_at("pianists.0.name") == "Patricia"
    shown = pat.client.get(path)
    expect shown.json_at("knows") == `["Elegy"]` and shown.int_at("max_new_pieces") == 2
  })
}

test "a judge keeps their other names until the office sends new ones" with scenarios {
  with_server(() => {
    school = open_school()
    (ann, adler) = (applicant("ann"), "/judges/{school.adler.id}")
    expect school.office.put(adler, `{"name":"Adler","other_names":["Weiss"]}`).status() == 200
    expect ann.list_teachers([], others: ["Eva Weiss"]).int_at("barred_judges.size") == 1

    renamed = school.office.put(adler, `{"name":"Eva Adler"}`)
    expect ann.book("10:00").status() == 200 and ann.panel() == ["Brandt", "Costa", "Xu"]
    expect renamed.json_at("other_names") == `["Weiss"]`
    expect not ann.client.get("/judges").contains("Weiss")

    expect school.office.put(adler, `{"name":"Eva Adler","other_names":[]}`).status() == 200
    expect ann.client.get("/applicants/{ann.id}").int_at("barred_judges.size") == 0
  })
}

test "someone who is a judge and a pianist keeps their hours until they're neither" with scenarios {
  with_server(() => {
    school = open_school()
    (office, zhou, form) = (school.office, school.add_judge("Zhou"), `{"name":"Zhou"}`)
    hours = "/availability/{zhou.id}"
    expect office.put("/pianists/{zhou.id}", form).status() == 200

    expect office.delete("/judges/{zhou.id}").status() == 204
    expect office.get(hours).json_at("hours") == "[{span("09:00", "12:00")}]"
    expect office.delete("/pianists/{zhou.id}").status() == 204
    expect office.get(hours).status() == 404
    expect office.put("/judges/{zhou.id}", form).status() == 200
    expect office.get(hours).json_at("hours") == "[]"
  })
}

test "a judge who is removed and comes back is still barred by id, but not by an other name"
    with scenarios {
  with_server(() => {
    office = open_school().office
    (eva, ann, bob) = (sign_up("eva"), sign_up("ann"), sign_up("bob"))
    (path, just_eva) = ("/judges/{eva.id}", json.encode([eva.id]))
    expect office.put(path, `{"name":"Eva Zhou","other_names":["Eva Meyer"]}`).status() == 200
    expect ann.list_teachers([eva.id]).json_at("barred_judges") == just_eva
    expect bob.list_teachers([], others: ["Eva Meyer"]).json_at("barred_judges") == just_eva

    expect office.delete(path).status() == 204
    expect office.put(path, `{"name":"Eva Zhou"}`).status() == 200
    expect office.get("/applicants/{ann.id}").json_at("barred_judges") == just_eva
    expect office.get("/applicants/{bob.id}").json_at("barred_judges") == "[]"
  })
}
