// The rules of spelling: which characters count in what's typed, when two spellings are one case
// number or one language, and which names some letters might stand for.
import unicode
import extra/fuzzy
import ./commands { Refusal }

// Splits a line into words, which are all safe to print. Characters that can't be seen are left
// out, since a pasted name may have one that the typed name doesn't.
pub fn read_words(line: [u8]) -> List<Text> {
  text = line.utf8() else fail Refusal { reason: "That line isn't UTF-8 text." }
  var visible = Text()
  for char in text.chars {
    if char.is_unsafe_to_print() and not char.is_space() {
      fail Refusal { reason: "That line has a control character in it." }
    }

    if not unicode.is_default_ignorable(char) { visible.push_char(char) }
  }

  unicode.words(visible).map(word => Text(word))
}

// Returns the words with one space between them.
pub fn read_phrase(line: [u8]) -> Text { read_words(line).join(" ") }

// Whether some words could be read as just this text.
pub fn is_phrase(text: Str) -> Bool {
  phrase = read_phrase(text) catch Refusal(_) { return false }
  not phrase.is_empty() and phrase == text
}

// Unicode files these dashes and minus signs apart from its dash punctuation.
const other_dashes = "\u{2d7}\u{2043}\u{2052}\u{2053}\u{207b}\u{208b}\u{2212}\u{2796}"

fn is_dash(char: Char) -> Bool {
  unicode.category(char).label == "Pd" or other_dashes.chars.has(char)
}

fn with_hyphens(text: Str) -> Text {
  var plain = Text()
  for char in text.chars {
    plain.push_char(if is_dash(char) { '-' } else { char })
  }

  plain
}

const curly_apostrophes = "\u{2bc}\u{2018}\u{2019}"

// A word processor curls apostrophes and lengthens hyphens, which doesn't make another name.
fn with_plain_marks(text: Str) -> Text {
  if text.bytes.is_ascii() { return text }
  var plain = Text()
  for char in with_hyphens(text).chars {
    plain.push_char(if curly_apostrophes.chars.has(char) { '\'' } else { char })
  }

  plain
}

// Case numbers are kept in capitals, so that cr-1 and CR-1 are one case, with a hyphen for any
// dash, and with their accents in one encoding.
pub fn case_number(word: Str) -> Text {
  unicode.nfc(unicode.upper(unicode.nfd(with_hyphens(word))))
}

// Whether some word could be kept as just this case number.
pub fn is_case_number(text: Str) -> Bool {
  is_phrase(text) and not text.has(' ') and case_number(text) == text
}

// Two spellings are one language if they have the same key.
pub fn language_key(name: Str) -> Text { with_plain_marks(unicode.name_key(name)) }

// Returns up to `limit` of the names that have the letters of `query`, with the best first. The
// query has to have plain marks already, and the names are searched as if they did.
fn best_matches(query: Str, names: [Text], limit: Size) -> List<Text> {
  plain_names = names.map(name => with_plain_marks(name))
  fuzzy.query(query).best_match_indexes(plain_names, limit).map(at => names[at])
}

// Returns the commands, case numbers or languages that some typed letters could be completed to.
pub fn completions(typed: Str, names: [Text]) -> List<Text> {
  best_matches(unicode.lower(with_plain_marks(typed)), names, names.size)
}

// Returns a few languages that a misspelled one may have been meant for.
pub fn similar_languages(name: Str, languages: [Text]) -> List<Text> {
  best_matches(language_key(name), languages, 3)
}
