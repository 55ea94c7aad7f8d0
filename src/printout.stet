// The docket and the calendar as text, for the console and for the published file.
import unicode
import ./calendar { Breach, Calendar, is_in_time }
import ./docket { Case }
import ./interpreters { Booking }
import ./languages { court_language }
import ./morning { Hours, Morning, Slot, format_period, format_time }
import ./plan { Misfit, Shortage }

// Returns a row of cells for each case. Co-defendants are named after the first of them.
fn case_rows(cases: [Case]) -> List<List<Text>> {
  var rows = List.filled(cases.size, List<Text>())
  for members in docket.hearings(cases) {
    for at in members {
      case = cases[at]
      var notes = List<Text>()
      if members.size > 1 {
        notes.push("co-defendant in {cases[members[0]].number} et al.")
      }

      if case.deadline is some(deadline) { notes.push("in custody, by {format_time(deadline)}") }
      rows[at] = [case.number, case.language else court_language, notes.join("; ")]
    }
  }

  rows
}

// Returns one line for each case, in columns.
pub fn case_lines(cases: [Case]) -> List<Text> {
  unicode.format_table(case_rows(cases), []).lines().map(line => Text(line.trim_end()))
}

fn format_hearings(count: Int) -> Text { count.with_noun("hearing", "hearings") }

pub fn describe_morning(morning: Morning) -> Text {
  hearings = format_hearings(morning.capacity)
  "{format_period(morning.start, morning.end())}, up to {hearings} in a slot"
}

pub fn describe_hours(language: Str, hours: Hours?) -> Text {
  "The {language} interpreter is available {hours?.period() else "all morning"}."
}

// Returns a line for each language that has hours. Capitals and accents don't affect the order.
pub fn hours_lines(morning: Morning) -> List<Text> {
  if morning.hours.is_empty() { return ["Every interpreter is available all morning."] }
  morning.hours
    .sorted_by(hours => unicode.nfd(unicode.name_key(hours.language)))
    .map(hours => describe_hours(hours.language, hours))
}

pub fn slot_heading(calendar: Calendar, slot: Slot) -> Text {
  cases = calendar.cases_in(slot).map(at => calendar.cases[at])
  languages = docket.languages_needed(cases)
  summary = if cases.is_empty() {
    "open"
  } else if languages.is_empty() {
    "no interpreter"
  } else {
    "interpreters: {languages.join(", ")}"
  }

  "{calendar.morning.slot_name(slot)}  {summary}"
}

fn format_hours(hours: Int) -> Text { hours.with_noun("hour", "hours") }

fn block_lines(morning: Morning, bookings: [Booking]) -> List<Text> {
  var rows = List<(Int, List<Text>)>()
  for booking in bookings {
    for block in interpreters.blocks(morning, booking) {
      period = format_period(block.start, block.end())
      rows.push((block.start, [period, booking.language, format_hours(block.hours)]))
    }
  }

  rows.sort_by(row => row.0)
  unicode.format_table(rows.map(row => row.1), []).lines().map(line => "  {line}")
}

// The text doesn't end with a newline.
pub fn calendar_text(calendar: Calendar) -> Text {
  morning = calendar.morning
  case_line = case_lines(calendar.cases)
  var lines: List<Text> = ["Morning calendar, {format_period(morning.start, morning.end())}", ""]
  for slot in 0..morning.slot_count {
    lines.push(slot_heading(calendar, slot))

    // Co-defendants are listed next to each other.
    for at in calendar.cases_in(slot).sorted_by(at => calendar.cases[at].hearing) {
      lines.push("  {case_line[at]}")
    }
  }

  bookings = interpreters.book(calendar)
  lines.push("")
  lines.push("Interpreter blocks: {format_hours(interpreters.total_hours(bookings))}")
  lines.append(block_lines(morning, bookings))
  lines.join("\n")
}

pub fn case_numbers(cases: [Case], positions: [Size]) -> Text {
  positions.map(at => cases[at].number).join(", ")
}

fn format_deadline(case: Case) -> Text { format_time(case.deadline else panic("it's in custody")) }

pub fn explain_shortage(morning: Morning, cases: [Case], shortage: Shortage) -> Text {
  if shortage.blames_hours {
    problem = explain_by_hours(morning, cases, shortage.misfit)
    return "{problem}\nTo change the hours, use: interpreter LANGUAGE START END"
  }

  problem = explain_by_deadlines(morning, cases, shortage.misfit)
  "{problem}\nTo make room, use: morning START END N"
}

fn explain_by_hours(morning: Morning, cases: [Case], misfit: Misfit) -> Text {
  match misfit {
    :no_slot_suits(hearing) =>
      "No slot suits {case_numbers(cases, hearing)} within the interpreters' hours."
    :too_many_in(hearings, first_slot, last_slot) => {
      numbers = case_numbers(cases, hearings.flat_map(hearing => hearing).sorted())
      period = format_period(morning.start_of(first_slot), morning.end_of(last_slot))
      room = format_hearings(morning.room_in(first_slot, last_slot))
      "{numbers} have to be heard in {period}, but there's only room for {room} then."
    }
  }
}

// Without interpreters' hours, only a deadline rules out a slot. So a hearing that no slot suits is
// too late even for the first, and a run that's too crowded starts with the first.
fn explain_by_deadlines(morning: Morning, cases: [Case], misfit: Misfit) -> Text {
  match misfit {
    :no_slot_suits(hearing) => {
      late = hearing.first_where(at => not is_in_time(morning, cases[at], 0))
        else panic("a deadline rules out the first slot")
      due = "{cases[late].number} has to be heard by {format_deadline(cases[late])}"
      "{due}, but the first slot ends at {format_time(morning.end_of(0))}."
    }
    :too_many_in(hearings, first_slot, last_slot) => {
      room = morning.room_in(first_slot, last_slot)
      if last_slot == morning.slot_count - 1 {
        return "There are {hearings.size} hearings, but the morning only has room for {room}."
      }

      numbers = case_numbers(cases, hearings.flat_map(hearing => hearing))
      due = "{numbers} have to be heard by {format_time(morning.end_of(last_slot))}"
      "{due}, but there's only room for {format_hearings(room)} by then."
    }
  }
}

pub fn explain_breach(calendar: Calendar, breach: Breach) -> Text {
  cases = calendar.cases
  match breach {
    :outside_morning(at) => "{cases[at].number} has to be heard in the morning."
    :split(at, other) => {
      "{cases[at].number} and {cases[other].number} are co-defendants, and have to be heard in one slot."
    }
    :late(at) =>
      "{cases[at].number} is in custody, and its slot has to end by {format_deadline(cases[at])}."
    :no_interpreter(at) => {
      language = cases[at].language else panic("it needs an interpreter")
      hours = calendar.morning.hours_of(language) else panic("that interpreter has hours")
      "{cases[at].number} needs the {language} interpreter, who is available {hours.period()}."
    }
    :overfull(slot) => "The {calendar.morning.slot_name(slot)} slot is full."
  }
}

// Returns a line for each case that's new to the calendar, or is now heard at another time.
pub fn changes(before: Calendar, after: Calendar) -> List<Text> {
  var starts = Map<Text, Int>(), lines = List<Text>()
  for at, case in before.cases {
    starts[case.number] = before.morning.start_of(before.slots[at])
  }

  for at, case in after.cases {
    slot = after.slots[at]
    if starts.get(case.number) != after.morning.start_of(slot) {
      lines.push("{case.number} is now in the {after.morning.slot_name(slot)} slot.")
    }
  }

  lines
}
