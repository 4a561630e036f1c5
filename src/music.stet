// Pieces of music.
part music_versions

import json { Json }
import unicode
import server/store

pub type Title = Text where not unicode.trim(it).is_empty() and it.size <= 200

// Two pieces are the same if they have the same `key`, which is the title without its case or
// spacing, and with plain i's and quotes. Anything looser could count two pieces as one, and
// overwork a pianist.
// `is_unaccompanied` is how one applicant plays it.
pub data Piece { title: Text, key: Text, is_unaccompanied: Bool = false }

// Keys are stored, so a change to this needs new versions of Piece and Library, in
// music_versions.stet.
fn key_of(title: Str) -> Text {
  var key = "", last = Kind.mark, is_after_space = false
  for c in unicode.name_key(title).chars {
    if c.is_space() {
      is_after_space = true
    } else if not unicode.is_default_ignorable(c) {
      // A space counts only if two words or two numbers would run together without it.
      kind = kind_of(c)
      if is_after_space and kind == last and kind is not :mark { key.push(' ') }
      key.push_char(c)
      last = kind
      is_after_space = false
    }
  }

  with_plain_forms(key)
}

// Turkish pairs I with ı and İ with i, and folding leaves İ as an i with a dot. Phones curl quotes.
const plain_forms: List<(Text, Text)> = [
  ("ı", "i"),
  ("i\u{307}", "i"),
  ("‘", "'"),
  ("’", "'"),
  ("“", `"`),
  ("”", `"`),
]

fn with_plain_forms(take key: Text) -> Text {
  for (typed, plain) in plain_forms {
    if key.contains(typed) { key = unicode.nfc(key.replace(typed, plain)) }
  }

  key
}

type Kind = letter | digit | mark

fn kind_of(c: Char) -> Kind {
  if unicode.is_digit(c) {
    :digit
  } else if unicode.is_punctuation_or_symbol(c) {
    :mark
  } else {
    :letter
  }
}

// Returns each of the pieces once, under the first title that it was given.
pub fn distinct_pieces(titles: [Title]) -> List<Piece> {
  var pieces = List<Piece>(), seen = Set<Text>()
  for title in titles {
    key = key_of(title)
    if seen.add(key) { pieces.push(Piece { title, key }) }
  }

  pieces
}

// Returns the pieces with just these titles unaccompanied, or none if a title isn't one of theirs.
pub fn with_unaccompanied(pieces: [Piece], titles: [Title]) -> List<Piece>? {
  alone = keys_of(distinct_pieces(titles))
  if not keys_of(pieces).has_all(alone) { return none }
  pieces.map(piece => Piece { ..piece, is_unaccompanied: alone.has(piece.key) })
}

// Whether an instrument's applicants may or must have an accompanied piece, or always play `solo`.
pub type Accompaniment = optional | required | solo
pub Accompaniment is Json { solo as "none" }

pub fn Accompaniment.allows(self, pieces: [Piece]) -> Bool {
  match self {
    :optional => true
    :required => has_accompanied(pieces)
    :solo => not has_accompanied(pieces)
  }
}

// The pieces that a pianist knows. It's shared, since every booking reads every pianist's.
pub data Library { keys: Frozen<Set<Text>>, titles: Frozen<List<Text>> }

pub fn library(titles: [Title]) -> Library {
  pieces = distinct_pieces(titles)
  Library { keys: Frozen.of(keys_of(pieces)), titles: Frozen.of(titles_of(pieces)) }
}

pub fn titles_of(pieces: [Piece]) -> List<Text> { pieces.map(piece => copy piece.title) }

pub fn unaccompanied_titles(pieces: [Piece]) -> List<Text> {
  titles_of(pieces.filter(piece => piece.is_unaccompanied))
}

pub fn all_unaccompanied(pieces: [Piece]) -> List<Piece> {
  pieces.map(piece => Piece { ..piece, is_unaccompanied: true })
}

pub fn has_accompanied(pieces: [Piece]) -> Bool { pieces.any(piece => not piece.is_unaccompanied) }

pub fn keys_of(pieces: [Piece]) -> Set<Text> {
  claim every key: Text { result.has(key) == pieces.any(piece => piece.key == key) }

  Set.of(pieces.map(piece => copy piece.key))
}

pub fn add_keys(edit keys: Set<Text>, pieces: [Piece]) {
  claim keys.has_all(old keys) and every piece in pieces { keys.has(piece.key) }
  claim every key: Text {
    if keys.has(key) { (old keys).has(key) or pieces.any(piece => piece.key == key) }
  }

  for piece in pieces { _ = keys.add(piece.key) }
}

// A piece, with the start of an audition that has or had it.
pub data Need { piece: Piece, at: Moment }

// Returns the earliest need for each piece, earliest first.
pub fn first_needs(needs: [Need]) -> List<Need> {
  claim every need in result { needs.has(need) }

  var firsts = List<Need>(), seen = Set<Text>()
  for need in needs.sorted_by(each => each.at) {
    if seen.add(need.piece.key) { firsts.push(need) }
  }

  firsts
}
