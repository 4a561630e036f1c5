import ./fixtures { letters }

// Each judge is a letter. The usual panel is abc, and the substitutes are x and y.
fn offered(barred: Str, others: [Str], min_core: Int = 2, min_shared: Int = 2) -> List<Text> {
  bench = Bench { usual: letters("abc"), substitutes: letters("xy"), min_core, min_shared }
  var panels = List<Panel>()
  for other in others { panels.push(letters(other)) }
  fair_panels(bench, letters(barred), panels).map(panel => panel.join(""))
}

test "only a former teacher is replaced, and never by another" {
  expect offered("", ["bcx"]) == ["abc"]
  expect offered("a", []) == ["bcx", "bcy"]
  expect offered("ax", []) == ["bcy"]
  expect offered("axy", []).is_empty()
}

test "the core is kept" {
  expect offered("ab", []).is_empty()
  expect offered("ab", [], min_core: 1, min_shared: 1) == ["cxy"]
}

test "keeping the core isn't enough, since bcx and acy share only one judge" {
  expect offered("b", ["abc", "bcx"]) == ["acx"]
  expect offered("bx", ["bcx"]).is_empty()
  expect offered("bx", ["bcx"], min_shared: 1) == ["acy"]
}

test "the largest bench gives every choice of substitutes once" {
  bench = Bench {
    usual: letters("abcdefghi"),
    substitutes: letters("0123456789"),
    min_core: 1,
    min_shared: 1,
  }

  panels = fair_panels(bench, letters("abcde"), [])
  expect panels.size == 252 and Set.of(panels).size == 252
  expect panels.all(panel => has_no_repeats(panel))
}

// Five judges from each of two panels won't fit in nine seats, but that shows only near the end.
test "a search of the largest bench backs up to find a panel, or ends without one" {
  usual: Panel = letters("abcdefghi")
  bench = Bench { usual, substitutes: letters("0123456789"), min_core: 5, min_shared: 5 }
  candidates = letters("a0b1c2d3e4f5g6h7i89")
  expect complete(bench, [], candidates, [letters("012345678")]) is none
  expect complete(bench, [], candidates, [letters("i12345678")]) is some(panel)
    and panel == letters("ab1c2d34i")
}
