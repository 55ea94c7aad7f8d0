// Completes the command, case number or language name that the clerk is typing.
import unicode
import extra/term_ui { Completions }
import ./commands { Command }
import ./docket { Docket }
import ./languages
import ./morning { Hours }
import ./roster { Roster }
import ./spelling

// Returns the names that match what's typed from `start` on, with the best first.
fn ranked(typed: Str, start: Size, names: [Text]) -> Completions {
  Completions { start, candidates: spelling.completions(typed[start..], names) }
}

// The same for a language, whose name starts after any plus sign.
fn ranked_languages(typed: Str, start: Size, names: [Text]) -> Completions {
  ranked(typed, if typed[start..].starts_with("+") { start + 1 } else { start }, names)
}

// Returns where each word on the last line starts, counting one that's about to be typed.
fn word_starts(typed: Str) -> List<Size> {
  var starts = List<Size>(), is_after_space = true
  for (at, char) in unicode.char_indices(typed) {
    if char == '\n' { starts.clear() }
    if is_after_space and not char.is_space() { starts.push(at) }
    is_after_space = char.is_space()
  }

  if is_after_space { starts.push(typed.size) }
  starts
}

// Returns the names that might still be being typed after these words. Hours follow a whole name,
// and mustn't be taken for more letters of it.
fn unfinished(names: [Text], words: Str) -> List<Text> {
  key = spelling.language_key(languages.without_plus(words))
  if names.all(name => spelling.language_key(name) != key) { return names }
  names.filter(name => spelling.language_key(name).starts_with("{key} "))
}

// `typed` is the text before the cursor.
pub fn complete(typed: Str, docket: Docket, hours: [Hours], roster: Roster) -> Completions {
  starts = word_starts(typed)
  position = starts.size - 1
  start = starts[position]
  if position == 0 {
    return ranked(typed, start, Command.all.map(command => Text(command.name)))
  }

  words = unicode.words(typed[starts[0]..start])
  nothing = Completions { start, candidates: [] }
  command = commands.read_command(words[0]) catch _ { return nothing }
  numbers = docket.cases.map(case => case.number)
  match (command, position) {
    (:add, 1) => ranked(typed, start, roster.missing_from(docket))

    // A language's name runs to the end of the line.
    (:add | :language, _) if position >= 2 =>
      ranked_languages(typed, starts[2], languages.known(docket.cases, hours))
    (:interpreter, _) => ranked_languages(
      typed,
      starts[1],
      unfinished(languages.known(docket.cases, hours), words[1..].join(" ")),
    )
    (:join, _) => {
      named = words[1..].map(word => spelling.case_number(word))
      ranked(typed, start, numbers.filter(number => not named.has(number)))
    }
    (:language | :sever | :custody | :release | :remove | :move, 1) => ranked(typed, start, numbers)
    else => nothing
  }
}
