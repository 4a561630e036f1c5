import ./state { Judge }

fn bars(applicant: Applicant, member: Str = "ann") -> Bool {
  var state = State {}
  state.judges.put("j", Judge { name: "María Rossi", other_names: ["Maria Bianchi", "王芳"] })
  barred_among(state, ["j"], member, applicant) == ["j"]
}

test "a judge is barred if either side says so, or if they're the applicant" {
  expect not bars(Applicant { name: "Ann", faculty_teachers: ["k"], declared_teachers: ["k"] })
  expect bars(Applicant { name: "Ann", faculty_teachers: ["j"] })
  expect bars(Applicant { name: "Ann", declared_teachers: ["j"] })
  expect bars(Applicant { name: "María" }, member: "j")
}

test "a written name bars a judge, however it's set out" {
  name = each(
    "MARIA  ROSSI",
    "Rossi, María",
    "Prof. M. Rossi",
    "Maria Elena Rossi-Neri",
    "Bianchi",
    "王芳",
  )
  expect bars(Applicant { name: "Ann", other_teachers: ["Someone Else", name] })
}

test "another person's name doesn't" {
  name = each("Marco Rossi", "Rossini", "Prof.", "-")
  expect not bars(Applicant { name: "Ann", other_teachers: [name] })
}
