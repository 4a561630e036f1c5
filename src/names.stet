// Whether two written names may be one person's.
import text_search
import unicode

// A name's words, in one of Unicode's forms and without case or accents. Those that are `telling`
// aren't initials or titles. `letters` has each list run together, to rule most words out quickly.
pub data Words { all: List<Text>, telling: List<Text>, letters: Text }

// A false match costs less than a missed one, so it's enough that one name is part of the other.
pub fn may_be_same_person(first: Words, second: Words) -> Bool {
  claim result == (is_within(first, second) or is_within(second, first))

  first.is_part_of(second) or second.is_part_of(first)
}

spec fn is_within(part: Words, whole: Words) -> Bool {
  part.telling.size > 0
    and every word in part.telling { whole.all.has(word) or is_respaced(word, part, whole) }
}

// Either name has all of the other's telling words.
pub spec fn are_alike(first: Str, second: Str) -> Bool {
  is_within(words_of(first), words_of(second)) or is_within(words_of(second), words_of(first))
}

fn Words.is_part_of(self, other: Words) -> Bool {
  not @telling.is_empty()
    and @telling.all(word => other.all.has(word) or is_respaced(word, self, other))
}

// Whether `word`, which is one of `own`, is in `other` with its breaks elsewhere, as "De Lay" is in
// "DeLay". Wide scripts need no breaks, so there any part of a word may be a name. A letter may be
// an initial or a part of its neighbor, as in "O'Brien", so the names are tried both ways.
fn is_respaced(word: Str, own: Words, other: Words) -> Bool {
  if not other.letters.contains(word) { return false }
  (is_wide(word) and other.all.any(joined => joined.contains(word)))
    or is_in_shared_run(word, own.all, other.all)
    or is_in_shared_run(word, own.telling, other.telling)
}

// Whether `word` is among neighbors in `own` that spell the same as some neighbors in `other`.
fn is_in_shared_run(word: Str, own: [Text], other: [Text]) -> Bool {
  last = own.find_last_where(each => each == word) else return false
  for first in 0..=last {
    for start in 0..other.size {
      if shared_run(own[first..], other[start..]) is some(run) and run.has(word) { return true }
    }
  }

  false
}

// Returns the fewest first words of `own` that spell the same as some first words of `other`.
fn shared_run(own: [Text], other: [Text]) -> [Text]? {
  var theirs: Str = "", next = 0
  for at, word in own {
    var mine: Str = word
    while not theirs.starts_with(mine) {
      mine = try mine.strip_prefix(theirs)
      theirs = try other.get(next)
      next += 1
    }

    theirs = theirs.trim_prefix(mine)
    if theirs.is_empty() { return own[..=at] }
  }

  none
}

const mere_titles: Set<Text> = Set.of([
  "dr", "dra", "madam", "madame", "miss", "mlle", "mme", "monsieur", "mr", "mrs", "ms", "mx", "phd",
  "prof", "profesor", "profesora", "professeur", "professor", "professore", "professoressa",
  "professorin", "senora", "signora", "проф", "профессор",
])

const titles_or_surnames: Set<Text> = Set.of([
  "dame", "doctor", "dott", "frau", "herr", "maestra", "maestro", "maitre", "senor", "signor",
  "sir",
])

pub fn words_of(name: Str) -> Words {
  // A name that has any words at all matches itself.
  claim result.all.is_empty() or is_within(result, result)

  all = split_words(text_search.fold(unicode.nfkc(name)))
  var telling = all.filter(word => not is_initial(word) and not is_title(word))
  if telling.is_empty() { telling = possible_surname(all) }
  if telling.is_empty() { telling = all }
  letters = all.join("") + " " + telling.join("")
  Words { all, telling, letters }
}

// "Ph.D." is one word.
fn split_words(folded: Str) -> List<Text> {
  var words = List<Text>()
  for word in unicode.split_where(folded, is_separator) {
    if word == "d" and words.last() == "ph" {
      words[words.size - 1].add(word)
    } else if not word.is_empty() {
      words.push(word)
    }
  }

  words
}

// What looks like a title or an initial may be a surname, as in "Maestro, Dr.", "Dr. O" or "क. झा".
fn possible_surname(words: [Text]) -> List<Text> {
  claim every word in result { words.has(word) }

  syllables = words.filter(word => is_initial(word) and word.char_count() > 1)
  if not syllables.is_empty() { return syllables }

  end = words.find_last_where(word => not mere_titles.has(word)) else return []
  if words[..=end].last_where(word => is_title(word)) is some(title)
      and titles_or_surnames.has(title) {
    return [title]
  }

  words.filter(word => is_initial(word))
}

fn is_title(word: Str) -> Bool { mere_titles.has(word) or titles_or_surnames.has(word) }

// A name that was pasted may come with marks that can't be seen.
fn is_separator(c: Char) -> Bool {
  c.is_space() or unicode.is_punctuation_or_symbol(c) or unicode.is_default_ignorable(c)
}

// One letter, with any marks on it. But a wide character, such as 王, is a whole name.
fn is_initial(word: Str) -> Bool {
  var letters = 0
  for c in word.chars {
    if not is_mark(c) { letters += 1 }
    if letters > 1 { return false }
  }

  not is_wide(word)
}

fn is_mark(c: Char) -> Bool {
  unicode.category(c) is :nonspacing_mark | :spacing_mark | :enclosing_mark
}

fn is_wide(word: Str) -> Bool {
  word.chars.any(c => unicode.char_width(c) == 2 and not is_mark(c))
}
