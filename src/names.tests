import ./fixtures { letters }

fn matches(first: Str, second: Str) -> Bool {
  may_be_same_person(words_of(first), words_of(second))
}

const plain_titles: List<Text> = [
  "Dr.", "Dra.", "Madam", "Madame", "Miss", "Mlle", "Mme", "Monsieur", "Mr", "Mrs.", "Ms.", "Mx",
  "PhD", "Prof.", "Profesor", "Profesora", "Professeur", "Professor", "Professore", "Professoressa",
  "Professorin", "Señora", "Signora", "Проф.", "Профессор", "Frau Prof. Dr.", "Ph.D.", "Ph. D",
]

const titles_that_are_surnames: List<Text> = [
  "Dame", "Doctor", "Dott.", "Frau", "Herr", "Maestra", "Maestro", "Maître", "Señor", "Signor",
  "Sir",
]

test "a title is ignored, on either side" {
  title = each(plain_titles + titles_that_are_surnames)
  expect matches("{title} Rossi", "Maria Rossi") and matches("Maria Rossi", "Rossi, {title}")
  expect not matches("{title} Rossi", "{title} Neri") and not matches(title, "Maria Rossi")
}

test "giving two names a title doesn't change whether they match, however short they are" {
  names = [
    "O", "K.", "J. S.", "Sehun O", "Li", "王", "Maria Rossi", "K. Rossi", "Maestro", "Herr, A.",
  ]
  title = each(plain_titles)
  for first in names {
    for second in names {
      expect matches("{title} {first}", second) == matches(first, second)
      expect matches("{title} {first}", "{title} {second}") == matches(first, second)
    }
  }
}

test matches {
  "А. Иванова", "Анна Иванова"           => true
  "\u{202a}Rossi\u{202c}", "Maria Rossi" => true
  "O´Brien", "Mary O'Brien"              => true
  "Marceŀla", "Marcella Rossi"           => true
  "Dr. Maestro", "Luis Maestro"          => true
  "Herr, A.", "Anna Herr"                => true
  "Herr, A., PhD", "Anna Herr"           => true
  "Li", "Li Wei"                         => true
  "Li Wei", "Xu Wei"                     => false
  "王 芳", "李 芳"                       => false
  "김 민수", "이 민수"                   => false
  "J. S.", "j s"                         => true
  "J. S.", "Johann Strauss"              => false
  "-", "-"                               => false
}

test "a name matches itself with its words joined or split" {
  (first, second) = each([
    ("山田太郎", "山田 太郎"),
    ("Prof. 王", "王芳"),
    ("김민수", "김 민수"),
    ("Dorothy De Lay", "Dorothy DeLay"),
    ("O'Brien", "Mary OBrien"),
    ("Kyungwha Chung", "Kyung-Wha Chung"),
    ("Ros\u{2060}si", "Maria Rossi"),
  ])
  expect matches(first, second) and matches(second, first)
}

test "a title isn't taken for the name of someone who has only a letter" {
  expect matches("Prof. O", "Sehun O")
  expect not matches("Dr. K.", "Dr. Maria Rossi")
}

// Each has a plain spelling, as typed by someone who leaves out accents. No two share a word.
table Given | written: Str   | plain: Str | initial: Str {
  maria     | "María"        | "Maria"    | "M"
  marco     | "Marco"        | "Marco"    | "M"
  emile     | "E\u{301}mile" | "Emile"    | "É"
  lukasz    | "Łukasz"       | "Lukasz"   | "Ł"
  pyotr     | "Пётр"         | "Петр"     | "П"
  eleni     | "Ελένη"        | "Ελενη"    | "Ε"
  david     | "דוד"          | "דוד"      | "ד"
}

table Family  | written: Str  | plain: Str {
  rossi       | "Rossi"       | "Rossi"
  rossini     | "Rossini"     | "Rossini"
  dvorak      | "Dvořák"      | "Dvorak"
  strauss     | "Strauß"      | "Strauss"
  obrien      | "O’Brien"     | "O'Brien"
  saint_saens | "Saint-Saëns" | "Saint Saens"
  isik        | "Işık"        | "Isik"
  ivanov      | "Иванов"      | "Иванов"
}

type Layout = given_first | family_first | middle_initial | initial | family_alone
type Casing = as_written | upper | lower
data Style { layout: Layout, casing: Casing, is_plain: Bool, has_title: Bool, is_padded: Bool }

fn Style.has_given_name(self) -> Bool { @layout is not (:initial | :family_alone) }

fn Style.write(self, given: Given, family: Family) -> Text {
  (first, last) = if @is_plain {
    (given.plain, family.plain)
  } else {
    (given.written, family.written)
  }

  var name: Text = match @layout {
    :given_first => "{first} {last}"
    :family_first => "{last}, {first}"
    :middle_initial => "{first} Ж. {last}"
    :initial => "{given.initial}.{last}"
    :family_alone => "{last}"
  }

  if @has_title { name = "Dr. {name}" }
  if @is_padded { name = " {name}\t".replace(" ", " \u{a0}") }
  match @casing {
    :as_written => name
    :upper => unicode.upper(name)
    :lower => unicode.lower(name)
  }
}

// The answer comes from whose names they are, so nothing here splits or compares words.
test "a name matches its owner's in any style, and nobody else's" (
  given: Given,
  family: Family,
  style: Style,
  roster_style: Style,
) {
  written = style.write(given, family)
  in_full = Style { ..roster_style, layout: :given_first }
  for other_given in Given.all {
    for other_family in Family.all {
      may_be_them = other_family == family and (other_given == given or not style.has_given_name())
      listed = in_full.write(other_given, other_family)
      expect matches(written, listed) == may_be_them and matches(listed, written) == may_be_them
    }
  }
}

test "a gap anywhere in either name doesn't stop a match, or make one with another family" (
  given: Given,
  family: Family,
) {
  (gap, full) = (each(" ", "-", "'", "\u{200d}"), "{given.plain} {family.plain}")
  chars = letters(family.plain)
  for at in 1..chars.size {
    split = chars[..at].join("") + gap + chars[at..].join("")
    expect matches(split, full) and matches(family.plain, "{given.plain} {split}")
    expect not matches(split, "{given.plain} Neri")
  }

  expect matches(full.replace(" ", "").replace("'", ""), full)
}

// Bit n of `gaps` puts a space after syllable n. The first space also holds `aside`.
fn respace(syllables: [Str], gaps: Int, aside: Str = "") -> Text {
  var name = "", unsaid = aside
  for at, syllable in syllables {
    name.add(syllable)
    if ((gaps >> at) & 1) == 1 {
      name.add(" {unsaid} ")
      unsaid = ""
    }
  }

  name
}

test "wherever both names' spaces fall, they match their owner's and nobody else's" {
  (hers, another) = (["ma", "ria", "de", "la", "cruz"], ["ma", "ria", "de", "la", "rosa"])
  (aside, other_aside) = (each("", "E.", "Prof.", "Ph.D."), each("", "C.", "Dr."))
  for gaps in 0..16 {
    for other_gaps in 0..16 {
      (written, listed) = (respace(hers, gaps, aside), respace(hers, other_gaps, other_aside))
      expect matches(written, listed) and matches(listed, written)
      expect matches(written, "Ana {listed} Neri") and matches("Ana {listed} Neri", written)
      expect not matches(written, respace(another, other_gaps, other_aside))
    }
  }

  expect matches("Dela Cruz, Maria {aside}", "Maria {other_aside} de LaCruz")
}

test "a letter is an initial whatever marks it has, and two letters aren't" {
  letter = each("K", "க", "क", "ಕ", "ক", "ก")
  kinds = [unicode.Category.nonspacing_mark, :spacing_mark, :enclosing_mark]
  for code in 0..0x20000 {
    mark = Char.of(u32(code)) else continue
    if not kinds.has(unicode.category(mark)) or unicode.is_default_ignorable(mark) { continue }
    for initial in ["{letter}{mark}", "{letter}{mark}\u{902}"] {
      expect matches("{initial}. Rossi", "Maria Rossi")
      expect not matches("{initial}. Neri", "{initial}. Rossi")
      expect not matches("{initial}{letter} Rossi", "Maria Rossi")
    }
  }
}

test "a surname that's one letter with a vowel sign still names its owner" {
  written = each("झा", "क. झा", "Dr. K. झा", "Doctor झा")
  expect matches(written, "कमल झा") and not matches(written, "कमल दे")
}

test "a name in a script without spaces matches its owner's, and nobody else's" {
  people = [
    ("田中", "太郎"),
    ("中田", "太郎"),
    ("田中", "花子"),
    ("王", "芳"),
    ("김", "민수"),
    ("김", "수민"),
  ]
  ((family, given), (other_family, other_given)) = (each(people), each(people))
  listed = other_family + each("", " ", "\u{3000}") + other_given
  expect matches(family, listed) == (family == other_family)
  expect matches(family + each("", " ") + given, listed)
    == (family == other_family and given == other_given)
}

test "a name is the same name in each of Unicode's forms, whatever character it has" {
  for code in 0..0x30000 {
    c = Char.of(u32(code)) else continue
    if unicode.nfkd("{c}") == "{c}" { continue }
    for name in ["{c}", "{c}. Rossi", "Ma{c}ia Rossi"] {
      for form in [unicode.nfc(name), unicode.nfd(name), unicode.nfkc(name), unicode.nfkd(name)] {
        expect words_of(form) == words_of(name)
      }
    }
  }
}
