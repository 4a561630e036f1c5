import ./fixtures { pencil_in, small_school, violin, why_refused }
import ./state { Application, Key }

// Whether the rules let the office give Ann, who is booked for the violin, `count` more
// applications.
fn may_add_applications(count: Int) -> Bool {
  var before = small_school()
  pencil_in(edit before, violin("ann"), 60)
  var after = copy before
  for number in 0..count {
    key = Key { applicant: "ann", instrument: "viol-{number}" }
    after.instruments.put(key.instrument, after.instrument_of(violin("ann")))
    after.applications.put(key, Application { repertoire: Frozen.of([]) })
  }

  why_refused(before, after) == ""
}

test "an applicant has at most five applications" {
  expect may_add_applications(4)
  expect not may_add_applications(5)
}
