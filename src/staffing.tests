import server/scenarios
import ./scenes { applicant, at, open_school, with_server }

test "new pieces keep their time, with another pianist if need be" with scenarios {
  with_server(() => {
    school = open_school()
    ann = applicant("ann", plays: ["Jig", "Reel"])
    expect ann.book("10:00").status() == 200
    _ = school.add_pianist("Quinn", ["Polka", "Tango", "Waltz"], 0)
    expect ann.apply(["Polka", "Tango"]).text_at("audition.pianist.name") == "Pat"
    expect ann.apply(["Polka", "Tango", "Waltz"]).text_at("audition.pianist.name") == "Quinn"
    expect ann.apply(["Jig", "Reel", "Waltz"]).text_at("error") == "no_pianist"
    expect ann.application().text_at("applications.0.repertoire.0") == "Polka"
    expect ann.start() == at("10:00")
  })
}
