test "a piece is listed once, under the first title that it was given" {
  expect titles_of(distinct_pieces([
    "Fauré: Élégie", " FAURÉ:  élégie", "Op. 1 No. 10", "Op. 10 No. 1",
  ])) == ["Fauré: Élégie", "Op. 1 No. 10", "Op. 10 No. 1"]
}

// A work's title, in the parts between which people may or may not leave a space.
const works: List<Text> = [
  "Fauré|:|Élégie|,|Op|.|24",
  "Suite BWV|1007",
  "Op|.|1|No|.|10",
  "Op|.|10|No|.|1",
  "Sonata|1 2|nd movement",
  "Sonata|12|nd movement",
  "Sonata I I",
  "Sonata II",
  "Prelude in C|#|minor",
  "Prelude in C minor",
]

type Gaps = [Gap; 7]

table Gap  | typed: Str {
  tight    | ""
  space    | " "
  doubled  | " \t"
  no_break | "\u{a0}"
  pasted   | "\u{200e} \u{200b}"
}

fn write(work: Str, gaps: Gaps) -> Title {
  var title = ""
  for at, part in work.split('|').list() { title.add("{part}{gaps[at].typed}") }
  title
}

test "two titles are one piece just when they're the same work, however they're spaced" (
  gaps: Gaps,
  other_gaps: Gaps,
) {
  for work in works {
    for other in works {
      pieces = distinct_pieces([write(work, gaps), write(unicode.upper(other), other_gaps)])
      expect (pieces.size == 1) == (work == other)
    }
  }
}

fn is_one_piece(first: Title, second: Title) -> Bool { distinct_pieces([first, second]).size == 1 }

// Each list has all the ways to write one letter or mark.
const alikes: List<List<Text>> = [
  ["i", "I", "İ", "ı", "I\u{307}", "i\u{307}"],
  ["í", "Í", "ı\u{301}", "İ\u{301}"],
  ["'", "‘", "’"],
  [`"`, "“", "”"],
  ["ż", "Ż", "z\u{307}"],
]

test "a title is the same piece with another character just when that's the same letter or mark" {
  same = each(alikes)
  characters =
    List.filled_by(0x10000, code => code).filter_map(code => Char.of(u32(code))).map(c => "{c}")
  for other in characters + alikes.flat_map(list => copy list) {
    expect is_one_piece("Air {same[0]}n G {same[0]}", "Air {other}n G {other}") == same.has(other)
  }
}

test "pieces that were saved with version 1's keys are the same as new ones" {
  (title, key) = ("Élégie, Op. 24", "élégie, op. 24")
  expect distinct_pieces([title]) == [Piece.upgrade(PieceV2.upgrade(PieceV1 { title, key }))]
  saved = LibraryV1 { keys: Frozen.of(Set.of([Text(key)])), titles: Frozen.of([title]) }
  expect Library.upgrade(LibraryV2.upgrade(saved)) == library([title])
}

test "pieces that were saved with version 2's keys are the same as new ones" {
  (title, key) = ("Fazıl’s Air", "fazıl’s air")
  expect all_unaccompanied(distinct_pieces([title]))
    == [Piece.upgrade(PieceV2 { title, key, is_unaccompanied: true })]
  saved = LibraryV2 { keys: Frozen.of(Set.of([Text(key)])), titles: Frozen.of([title]) }
  expect Library.upgrade(saved) == library([title])
}
