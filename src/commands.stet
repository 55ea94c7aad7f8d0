// The commands that the clerk can type, and how their words are read.
import unicode
import ./morning { Capacity, Hours, Minute }

// Why a command wasn't carried out, in words for the clerk.
pub data Refusal { reason: Text }

pub table Command | operands: Str              | summary: Str {
  add             | "CASE [LANGUAGE]"          | "add a case, and the language that it needs"
  language        | "CASE LANGUAGE"            | "change a case's language; English needs no interpreter"
  join            | "CASE CASE..."             | "mark cases as co-defendants"
  sever           | "CASE"                     | "part a case from its co-defendants"
  custody         | "CASE TIME"                | "mark a case as in custody, to be heard by TIME"
  release         | "CASE"                     | "mark a case as not in custody"
  remove          | "CASE"                     | "take a case off the docket"
  list            | ""                         | "print the cases"
  morning         | "[START END [N]]"          | "set the morning's hours, and N hearings to a slot"
  delay           | "MINUTES"                  | "start the morning and its hearings MINUTES later"
  interpreter     | "[LANGUAGE START END|any]" | "set or clear an interpreter's hours, or print them all"
  group           | ""                         | "make a calendar, with the cases grouped by language"
  show            | ""                         | "print the calendar"
  move            | "[CASE [TIME]]"            | "move a case to another slot; menus ask for the rest"
  publish         | ""                         | "save the calendar to its file, after asking"
  help            | ""                         | "print this list"
  quit            | ""                         | "leave"
}

pub fn Command.usage(self) -> Text { Text("{@name} {@operands}".trim_end()) }
pub fn Command.misused(self) -> Refusal { Refusal { reason: "Usage: {@usage()}" } }

pub fn help_text() -> Text {
  rows: List<List<Text>> = Command.all.map(command => [command.usage(), Text(command.summary)])
  Text(unicode.format_table(rows, []).trim_end())
}

pub fn read_command(word: Str) -> Command {
  Command.from_name(word.lower_ascii())
    else fail Refusal { reason: "There's no command \"{word}\". Type help for a list." }
}

// Splits a line into words, which are all safe to print. Characters that can't be seen are left
// out, since a pasted name may have one that the typed name doesn't.
pub fn read_words(line: [u8]) -> List<Text> {
  text = line.utf8() else fail Refusal { reason: "That line isn't UTF-8 text." }
  var visible = Text()
  for char in text.chars {
    if char.is_unsafe_to_print() and not char.is_space() {
      fail Refusal { reason: "That line has a control character in it." }
    }

    if not unicode.is_default_ignorable(char) { visible.push_char(char) }
  }

  unicode.words(visible).map(word => Text(word))
}

// Unicode files these dashes and minus signs apart from its dash punctuation.
const other_dashes = "\u{2d7}\u{2043}\u{2052}\u{2053}\u{207b}\u{208b}\u{2212}\u{2796}"

pub fn is_dash(char: Char) -> Bool {
  unicode.category(char).label == "Pd" or other_dashes.chars.has(char)
}

pub fn with_hyphens(text: Str) -> Text {
  var plain = Text()
  for char in text.chars {
    plain.push_char(if is_dash(char) { '-' } else { char })
  }

  plain
}

// Case numbers are kept in capitals, so that cr-1 and CR-1 are one case, with a hyphen for any
// dash, and with their accents in one encoding.
pub fn case_number(word: Str) -> Text {
  unicode.nfc(unicode.upper(unicode.nfd(with_hyphens(word))))
}

pub fn read_time(word: Str) -> Minute {
  morning.parse_time(word) else fail Refusal {
    reason: "\"{word}\" isn't a time. Use the 24-hour clock, as in 9:30 or 13:00.",
  }
}

pub fn read_hours(language: Str, start_word: Str, end_word: Str) -> Hours {
  (start, end) = (read_time(start_word), read_time(end_word))
  if end <= start {
    fail Refusal { reason: "An interpreter's hours have to end after they start." }
  }

  Hours { language, start, end }
}

pub fn read_capacity(word: Str) -> Capacity {
  if word.parse_digits(10) is some(number) and Capacity.of(number) is some(capacity) {
    return capacity
  }

  fail Refusal { reason: "\"{word}\" isn't a number of hearings that a slot can hold." }
}

// A number that's too large to hold is still a number, and ends the morning too late.
pub fn read_minutes(word: Str) -> Size {
  if word.parse_size_clamped() is some(minutes) and minutes >= 1 { return minutes }
  fail Refusal { reason: "\"{word}\" isn't a number of minutes." }
}
