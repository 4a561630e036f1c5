// Pieces of music.
import unicode

pub type Title = Text where not unicode.trim(it).is_empty() and it.size <= 200

// Two pieces are the same if they have the same `key`, which is the title without its case or
// spacing. Anything looser could count two pieces as one, and overwork a pianist.
pub data Piece { title: Text, key: Text }

// Returns each of the pieces once, under the first title that it was given.
pub fn distinct_pieces(titles: [Title]) -> List<Piece> {
  var pieces = List<Piece>(), seen = Set<Text>()
  for title in titles {
    key = unicode.name_key(unicode.words(title).join(" "))
    if seen.add(key) { pieces.push(Piece { title, key }) }
  }

  pieces
}

// The pieces that a pianist knows. It's shared, since every booking reads every pianist's.
pub data Library { keys: Frozen<Set<Text>>, titles: Frozen<List<Text>> }

pub fn library(titles: [Title]) -> Library {
  pieces = distinct_pieces(titles)
  Library { keys: Frozen.of(keys_of(pieces)), titles: Frozen.of(titles_of(pieces)) }
}

pub fn titles_of(pieces: [Piece]) -> List<Text> { pieces.map(piece => copy piece.title) }

pub fn keys_of(pieces: [Piece]) -> Set<Text> {
  claim every piece in pieces { result.has(piece.key) }

  Set.of(pieces.map(piece => copy piece.key))
}

pub fn add_keys(edit keys: Set<Text>, pieces: [Piece]) {
  claim keys.has_all(old keys) and every piece in pieces { keys.has(piece.key) }

  for piece in pieces { _ = keys.add(piece.key) }
}

expect titles_of(distinct_pieces([
  "Fauré: Élégie", " FAURÉ:  élégie", "Op. 1 No. 10", "Op. 10 No. 1",
])) == ["Fauré: Élégie", "Op. 1 No. 10", "Op. 10 No. 1"]
