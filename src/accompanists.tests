import ./fixtures { letters }

// Each piece is a letter.
fn pieces(keys: Str) -> Set<Text> { Set.of(letters(keys)) }

fn workload(pianist: Str, knows: Str, assigned: Str, max_new_pieces: Int) -> Workload {
  Workload { pianist, knows: Frozen.of(pieces(knows)), assigned: pieces(assigned), max_new_pieces }
}

test "a piece that's known, or is already being learned, doesn't count again" {
  full = [workload("pat", knows: "ab", assigned: "acd", 2)]
  expect willing_pianists(full, pieces("bcd")) == ["pat"]
  expect willing_pianists(full, pieces("e")).is_empty()
}

test "someone who knows the pieces comes first, and then someone who is learning them" {
  workloads = [
    workload("a", "", "", 9),
    workload("b", "", "xy", 9),
    workload("c", "xy", "", 0),
    workload("d", "x", "", 0),
  ]
  expect willing_pianists(workloads, pieces("xy")) == ["c", "b", "a"]
}
