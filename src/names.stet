// Whether two written names may be one person's.
import text_search
import unicode

// A name's words, in one of Unicode's forms and without case or accents. Those that are `telling`
// aren't initials or titles.
pub data Words { all: List<Text>, telling: List<Text> }

// A false match costs less than a missed one, so it's enough that one name is part of the other.
pub fn may_be_same_person(first: Words, second: Words) -> Bool {
  claim result == (is_within(first, second) or is_within(second, first))

  first.is_part_of(second) or second.is_part_of(first)
}

spec fn is_within(part: Words, whole: Words) -> Bool {
  part.telling.size > 0 and every word in part.telling {
    whole.all.has(word) or is_respaced(word, part.all, whole.all)
  }
}

// Either name has all of the other's telling words.
pub spec fn are_alike(first: Str, second: Str) -> Bool {
  is_within(words_of(first), words_of(second)) or is_within(words_of(second), words_of(first))
}

fn Words.is_part_of(self, other: Words) -> Bool {
  not @telling.is_empty()
    and @telling.all(word => other.all.has(word) or is_respaced(word, @all, other.all))
}

// Whether `word`, which is one of `own`, is in `other` with its breaks elsewhere, as "De Lay" is in
// "DeLay". Wide scripts need no breaks, so there any part of a word may be a name.
fn is_respaced(word: Str, own: [Text], other: [Text]) -> Bool {
  run_spelling(word, other) is not none or other.any(joined => {
    joined.contains(word)
      and (is_wide(word) or (run_spelling(joined, own) is some(run) and run.has(word)))
  })
}

// Returns neighboring words that together spell `joined`.
fn run_spelling(joined: Str, words: [Text]) -> [Text]? {
  for first in 0..words.size {
    var rest: Str = joined
    for last in first..words.size {
      rest = rest.strip_prefix(words[last]) else break
      if rest.is_empty() { return words[first..=last] }
    }
  }

  none
}

const mere_titles: Set<Text> = Set.of([
  "dr", "dra", "madam", "madame", "miss", "mlle", "mme", "monsieur", "mr", "mrs", "ms", "mx", "phd",
  "prof", "profesor", "profesora", "professeur", "professor", "professore", "professoressa",
  "professorin", "senora", "signora", "проф", "профессор",
])

const titles_or_surnames: Set<Text> = Set.of([
  "dame", "doctor", "dott", "frau", "herr", "maestra", "maestro", "maitre", "senor", "signor",
  "sir",
])

pub fn words_of(name: Str) -> Words {
  // A name that has any words at all matches itself.
  claim result.all.is_empty() or is_within(result, result)

  folded = text_search.fold(unicode.nfkc(name))
  all = unicode.split_where(folded, is_separator)
    .filter(word => not word.is_empty())
    .map(word => Text(word))
  var telling = all.filter(word => not is_initial(word) and not is_title(word))
  if telling.is_empty() { telling = possible_surname(all) }
  if telling.is_empty() { telling = all }
  Words { all, telling }
}

// What looks like a title or an initial may be a surname, as in "Maestro, Dr." or "Dr. O".
fn possible_surname(words: [Text]) -> List<Text> {
  claim every word in result { words.has(word) }

  end = words.find_last_where(word => not mere_titles.has(word)) else return []
  if words[..=end].last_where(word => is_title(word)) is some(title)
      and titles_or_surnames.has(title) {
    return [title]
  }

  words.filter(word => is_initial(word))
}

fn is_title(word: Str) -> Bool { mere_titles.has(word) or titles_or_surnames.has(word) }

// A name that was pasted may come with marks that can't be seen.
fn is_separator(c: Char) -> Bool {
  c.is_space() or unicode.is_punctuation_or_symbol(c) or unicode.is_default_ignorable(c)
}

// A wide character, such as 王, is a whole name.
fn is_initial(word: Str) -> Bool { word.char_count() == 1 and not is_wide(word) }
fn is_wide(word: Str) -> Bool { unicode.display_width(word) > word.char_count() }
