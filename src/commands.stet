// The commands that the clerk can type, and how their operands are read.
import unicode
import ./morning { Capacity, Hours, Minute }

// Why a command wasn't carried out, in words for the clerk.
pub data Refusal { reason: Text }

pub table Command | operands: Str              | summary: Str {
  add             | "CASE [LANGUAGE]"          | "add a case, and the language that it needs"
  language        | "CASE LANGUAGE"            | "change a case's language; English needs no interpreter"
  join            | "CASE CASE..."             | "mark cases as co-defendants"
  sever           | "CASE"                     | "part a case from its co-defendants"
  custody         | "CASE TIME"                | "mark a case as in custody, to be heard by TIME"
  release         | "CASE"                     | "mark a case as not in custody"
  remove          | "CASE"                     | "take a case off the docket"
  list            | ""                         | "print the cases"
  morning         | "[START END [N]]"          | "set the morning's hours, and N hearings to a slot"
  delay           | "MINUTES"                  | "start the morning and its hearings MINUTES later"
  interpreter     | "[LANGUAGE START END|any]" | "set or clear an interpreter's hours, or print them all"
  group           | ""                         | "make a calendar, with the cases grouped by language"
  show            | ""                         | "print the calendar"
  move            | "[CASE [TIME]]"            | "move a case to another slot; menus ask for the rest"
  publish         | ""                         | "save the calendar to its file, after asking"
  help            | ""                         | "print this list"
  quit            | ""                         | "leave"
}

pub fn Command.usage(self) -> Text { Text("{@name} {@operands}".trim_end()) }

pub fn Command.misused(self) -> Refusal { Refusal { reason: "Usage: {@usage()}" } }

pub fn help_text() -> Text {
  rows: List<List<Text>> = Command.all.map(command => [command.usage(), Text(command.summary)])
  Text(unicode.format_table(rows, []).trim_end())
}

pub fn read_command(word: Str) -> Command {
  Command.from_name(word.lower_ascii())
    else fail Refusal { reason: "There's no command \"{word}\". Type help for a list." }
}

pub fn read_time(word: Str) -> Minute {
  morning.parse_time(word) else fail Refusal {
    reason: "\"{word}\" isn't a time. Use the 24-hour clock, as in 9:30 or 13:00.",
  }
}

pub fn read_hours(language: Str, start_word: Str, end_word: Str) -> Hours {
  (start, end) = (read_time(start_word), read_time(end_word))
  if end <= start {
    fail Refusal { reason: "An interpreter's hours have to end after they start." }
  }

  Hours { language, start, end }
}

pub fn read_capacity(word: Str) -> Capacity {
  if word.parse_digits(10) is some(number) and Capacity.of(number) is some(capacity) {
    return capacity
  }

  fail Refusal { reason: "\"{word}\" isn't a number of hearings that a slot can hold." }
}

// A number that's too large to hold is still a number, and ends the morning too late.
pub fn read_minutes(word: Str) -> Size {
  if word.parse_size_clamped() is some(minutes) and minutes >= 1 { return minutes }
  fail Refusal { reason: "\"{word}\" isn't a number of minutes." }
}
