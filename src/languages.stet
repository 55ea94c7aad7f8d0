// Language names. Each language has one spelling, or a typo would book a second interpreter.
import ./commands { Refusal }
import ./docket { Case }
import ./morning { Hours }
import ./spelling { language_key }

pub const court_language = "English"

const common_languages: List<Text> = [
  "Albanian",
  "American Sign Language",
  "Amharic",
  "Arabic",
  "Armenian",
  "Bengali",
  "Bosnian",
  "Burmese",
  "Cantonese",
  "Croatian",
  "Dari",
  court_language,
  "Farsi",
  "French",
  "German",
  "Greek",
  "Gujarati",
  "Haitian Creole",
  "Hebrew",
  "Hindi",
  "Hmong",
  "Ilocano",
  "Indonesian",
  "Italian",
  "Japanese",
  "K'iche'",
  "Karen",
  "Khmer",
  "Kinyarwanda",
  "Korean",
  "Lao",
  "Mam",
  "Mandarin",
  "Marshallese",
  "Mixteco",
  "Navajo",
  "Nepali",
  "Pashto",
  "Polish",
  "Portuguese",
  "Punjabi",
  "Q'anjob'al",
  "Romanian",
  "Russian",
  "Samoan",
  "Serbian",
  "Somali",
  "Spanish",
  "Swahili",
  "Tagalog",
  "Tamil",
  "Thai",
  "Tigrinya",
  "Tongan",
  "Turkish",
  "Ukrainian",
  "Urdu",
  "Vietnamese",
]

// Returns the languages on the docket, then those that have hours, and then the other common ones.
pub fn known(cases: [Case], hours: [Hours]) -> List<Text> {
  var names = docket.languages_needed(cases)
  for given in hours { names.push_unique(given.language) }
  for name in common_languages { names.push_unique(name) }
  names
}

// Returns the spelling that a name is known by. An older draft can have several, and then one that
// has hours is taken, so that a new case keeps to them.
pub fn find(name: Str, cases: [Case], hours: [Hours]) -> Text? {
  with_hours = hours.map(given => given.language)
  if with_hours.has(name) { return name }
  wanted = language_key(name)
  (with_hours + known(cases, hours)).first_where(spelled => language_key(spelled) == wanted)
}

pub fn without_plus(typed: Str) -> Str { typed.trim_prefix("+").trim() }

// Returns the language that the clerk typed, or none for English. A name that isn't known has to
// begin with a plus sign.
pub fn read_language(typed: Str, cases: [Case], hours: [Hours]) -> Text? {
  name = without_plus(typed)
  if name.is_empty() {
    fail Refusal { reason: "Put the language's name after the +." }
  }

  if find(name, cases, hours) is some(spelled) {
    return if spelled == court_language { none } else { spelled }
  }

  if typed.starts_with("+") { return name }
  similar = spelling.similar_languages(name, known(cases, hours))
  hint = if similar.is_empty() { "" } else { " Did you mean {similar.join(" or ")}?" }
  fail Refusal { reason: "\"{name}\" isn't a known language.{hint} For a new one, type +{name}." }
}
