import unicode
import ./completion
import ./docket { Docket }
import ./roster { Roster }

expect read_language("haitian CREOLE", [], []) == "Haitian Creole"
expect read_language("english", [], []) is none
expect read_language("+English", [], []) is none
expect read_language("+spanish", [], []) == "Spanish"
expect read_language("+", [], []) fails Refusal { .. }

test "a typo isn't taken for a new language" {
  expect read_language("Spansh", [], []) fails Refusal {
    reason: "\"Spansh\" isn't a known language. Did you mean Spanish? For a new one, type +Spansh.",
  }
}

test "a new language is known once a case needs it" {
  expect read_language("+Zapotec", [], []) == "Zapotec"
  cases = [Case { number: "A", language: "Zapotec", hearing: 0 }]
  expect read_language("zapotec", cases, []) == "Zapotec"
}

test "a new language is known once it has hours" {
  hours = [Hours { language: "Zapotec", start: 540, end: 600 }]
  expect read_language(each("zapotec", "+ZAPOTEC"), [], hours) == "Zapotec"
}

table Apostrophe | text: Str {
  straight       | "'"
  right          | "\u{2019}"
  left           | "\u{2018}"
  letter         | "\u{2bc}"
}

table Dash    | text: Str {
  hyphen      | "-"
  nonbreaking | "\u{2011}"
  en          | "\u{2013}"
  em          | "\u{2014}"
  minus       | "\u{2212}"
}

data Spelling { first: Apostrophe, dash: Dash, second: Apostrophe, is_upper: Bool }

// A name that isn't one of the common ones, without its last letters.
fn Spelling.start(self) -> Text {
  text = "Ch{@first.text}orti{@dash.text}Ma{@second.text}"
  if @is_upper { unicode.upper(text) } else { text }
}

fn hint_for(typed: Str, cases: [Case], hours: [Hours]) -> Text {
  _ = read_language(typed, cases, hours) catch refusal { return refusal.reason }
  ""
}

test "however a language is spelled, it's read and completed as it was first spelled" (
  first: Spelling,
  later: Spelling,
  has_plus: Bool,
  is_on_docket: Bool,
) {
  name = "{first.start()}ya"
  expect read_language("+{name}", [], []) == name

  var docket = Docket.new(), hours = List<Hours>()
  if is_on_docket {
    docket.add("A", name)
  } else {
    hours.push(Hours { language: name, start: 540, end: 600 })
  }

  typed = if has_plus { "+{later.start()}" } else { later.start() }
  expect read_language("{typed}ya", docket.cases, hours) == name
  expect hint_for("{later.start()}y", docket.cases, hours).contains("Did you mean {name}?")

  roster = Roster.parse("")
  for command in ["add B", "language A", "interpreter"] {
    expect completion.complete("{command} {typed}", docket, hours, roster).candidates == [name]
  }

  // Its hours aren't taken for more letters of it.
  expect completion.complete("interpreter {typed}ya a", docket, hours, roster).candidates.is_empty()
}

test "a language matches just four apostrophes, and just the dashes that a case number does" {
  hours = ["A'a", "A-a"].map(language => Hours { language, start: 540, end: 600 })
  for code in 0..0x10000 {
    char = Char.of(u32(code)) else continue
    if unicode.is_letter(char) and char != '\u{2bc}' { continue }
    name = read_language("+a{char}a", [], hours)
    expect (name == "A'a") == Apostrophe.all.any(mark => mark.text == "{char}")
    expect (name == "A-a") == (spelling.case_number("{char}") == "-")
  }
}

test "if an older draft has two spellings, one that has hours is taken" {
  cases = [Case { number: "B", language: "K’iche’", hearing: 0 }]
  var hours: List<Hours> = [Hours { language: "K'iche'", start: 600, end: 660 }]
  typed = each("K'iche'", "K’iche’")
  expect read_language(typed, cases, hours) == "K'iche'"

  // If both have hours, each can still be named, so as to clear them.
  hours.push(Hours { language: "K’iche’", start: 540, end: 600 })
  expect read_language(typed, cases, hours) == typed
}
