// The commands that the clerk can type.
import unicode

// Why a command wasn't carried out, in words for the clerk.
pub data Refusal { reason: Text }

pub table Command | operands: Str              | summary: Str {
  add             | "CASE [LANGUAGE]"          | "add a case, and the language that it needs"
  language        | "CASE LANGUAGE"            | "change a case's language; English needs no interpreter"
  join            | "CASE CASE..."             | "mark cases as co-defendants"
  sever           | "CASE"                     | "part a case from its co-defendants"
  custody         | "CASE TIME"                | "mark a case as in custody, to be heard by TIME"
  release         | "CASE"                     | "mark a case as not in custody"
  remove          | "CASE"                     | "take a case off the docket"
  list            | ""                         | "print the cases"
  morning         | "[START END [N]]"          | "set the morning's hours, and N hearings to a slot"
  delay           | "MINUTES"                  | "start the morning and its hearings MINUTES later"
  interpreter     | "[LANGUAGE START END|any]" | "set or clear an interpreter's hours, or print them all"
  group           | ""                         | "make a calendar, with the cases grouped by language"
  show            | ""                         | "print the calendar"
  move            | "[CASE [TIME]]"            | "move a case to another slot; menus ask for the rest"
  publish         | ""                         | "save the calendar to its file, after asking"
  help            | ""                         | "print this list"
  quit            | ""                         | "leave"
}

pub fn Command.usage(self) -> Text { Text("{@name} {@operands}".trim_end()) }

pub fn Command.misused(self) -> Refusal { Refusal { reason: "Usage: {@usage()}" } }

pub fn help_text() -> Text {
  rows: List<List<Text>> = Command.all.map(command => [command.usage(), Text(command.summary)])
  Text(unicode.format_table(rows, []).trim_end())
}

pub fn read_command(word: Str) -> Command {
  Command.from_name(word.lower_ascii())
    else fail Refusal { reason: "There's no command \"{word}\". Type help for a list." }
}
