// Reads the words that follow a command, or refuses them.
import ./commands { Command, Refusal }
import ./docket { Docket }
import ./languages { court_language }
import ./morning { Capacity, Hours, Minute, Morning, Slot, format_time, parse_time }
import ./session { Session }
import ./spelling { case_number }

// Returns the position of the case that has this number.
pub fn read_case(docket: Docket, word: Str) -> Size {
  claim succeeds == docket.cases.any(case => case.number == case_number(word))
  claim if succeeds {
    result < docket.cases.size and docket.cases[result].number == case_number(word)
  }

  number = case_number(word)
  docket.find(number) else fail Refusal { reason: "There's no case {number}." }
}

// Returns none for the court's own language.
pub fn read_language(session: Session, words: [Text]) -> Text? {
  languages.read_language(words.join(" "), session.docket.cases, session.morning.hours)
}

// Reads the language that the interpreter command names. If a new name ends in a time, that's one
// time too many, and not part of the name.
pub fn read_interpreter(session: Session, words: [Text]) -> Text {
  typed = words.join(" ")
  name = languages.without_plus(typed)
  if parse_time(name.words().last() else name) is not none
      and languages.find(name, session.docket.cases, session.morning.hours) is none {
    fail Command.interpreter.misused()
  }

  read_language(session, words)
    else fail Refusal { reason: "{court_language} needs no interpreter." }
}

pub fn read_time(word: Str) -> Minute {
  parse_time(word) else fail Refusal {
    reason: "\"{word}\" isn't a time. Use the 24-hour clock, as in 9:30 or 13:00.",
  }
}

// Returns the slot that starts at this time.
pub fn read_slot(morning: Morning, word: Str) -> Slot {
  time = read_time(word)
  morning.slot_starting(time) else fail Refusal { reason: "No slot starts at {format_time(time)}." }
}

pub fn read_hours(language: Str, start_word: Str, end_word: Str) -> Hours {
  (start, end) = (read_time(start_word), read_time(end_word))
  if end <= start {
    fail Refusal { reason: "An interpreter's hours have to end after they start." }
  }

  Hours { language, start, end }
}

pub fn read_capacity(word: Str) -> Capacity {
  if word.parse_digits(10) is some(number) and Capacity.of(number) is some(capacity) {
    return capacity
  }

  fail Refusal { reason: "\"{word}\" isn't a number of hearings that a slot can hold." }
}

// A number that's too large to hold is still a number, and ends the morning too late.
pub fn read_minutes(word: Str) -> Size {
  if word.parse_size_clamped() is some(minutes) and minutes >= 1 { return minutes }
  fail Refusal { reason: "\"{word}\" isn't a number of minutes." }
}
