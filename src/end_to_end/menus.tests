// The menus of cases, slots and trades, in a pipe and at a terminal.
import random
import unicode
import server/scenarios { CommandResult, HostProcess }
import ./driver {
  after_grouping, enter, expect_ending, pasted, press, screen, start_at_terminal, typing, with_tool,
}

test "a case and its new slot are picked from menus" with scenarios {
  with_tool(() => {
    expect_ending(after_grouping(["move", "5", "3"]), """
        1. 09:00-09:30  C  Spanish  in custody, by 09:45
        2. 09:00-09:30  E  English  in custody, by 09:30
        3. 09:30-10:00  A  Spanish  co-defendant in A et al.
        4. 09:30-10:00  B  Korean   co-defendant in A et al.
        5. 09:30-10:00  D  Korean
      Move which case? [1-5]
        1. 09:00-09:30  interpreters: Spanish (full)
        2. 09:30-10:00  interpreters: Korean, Spanish (full)
        3. 10:00-10:30  open
      Move D to which slot? [1-3]
      D is now in the 10:00-10:30 slot.
      """)
  })
}

test "each line of the menu moves the case that it names" with scenarios {
  (choice, number) = each((1, "C"), (2, "E"), (3, "A"), (4, "B"), (5, "D"))
  with_tool(() => {
    expect after_grouping(["move", "{choice}"]).stdout.contains("Move {number} to which slot?")
  })
}

test "a piped menu takes a case's number, unless a line has the same one" with scenarios {
  (answer, number) = each(("cr\u{2013}1", "CR-1"), ("1", "CR-1"), ("24", "24"))
  with_tool(() => {
    result = typing(["add CR-1", "add 1", "add 24", "group", "move", answer])
    expect result.stdout.contains("Move {number} to which slot?")
  })
}

test "a piped trade can be canceled, or picked by a co-defendant's number" with scenarios {
  with_tool(() => {
    input = [
      "morning 9:00 10:00 2",
      "add CR-7 Thai",
      "add CR-1 Thai",
      "add CR-2 Thai",
      "add CR-5 Urdu",
      "join CR-7 CR-1",
      "group",
      "move CR-1 9:30",
      "n",
      "move CR-5 9:00",
      "",
      "move CR-5 9:00",
      "cr–1",
      "move CR-5 9:00",
    ]
    stdout = """
      The morning is 09:00-10:00, up to 2 hearings in a slot.
      CR-7  Thai
      CR-1  Thai
      CR-2  Thai
      CR-5  Urdu
      CR-7  Thai  co-defendant in CR-7 et al.
      CR-1  Thai  co-defendant in CR-7 et al.
      Morning calendar, 09:00-10:00

      09:00-09:30  interpreters: Thai
        CR-7  Thai  co-defendant in CR-7 et al.
        CR-1  Thai  co-defendant in CR-7 et al.
        CR-2  Thai
      09:30-10:00  interpreters: Urdu
        CR-5  Urdu

      Interpreter blocks: 2 hours
        09:00-10:00  Thai  1 hour
        09:30-10:30  Urdu  1 hour
      Move its co-defendants too (CR-7)? [y/N]
        1. CR-7  Thai  co-defendant in CR-7 et al.
        2. CR-2  Thai
      That slot is full. Trade places with which case? [1-2]
      The calendar is unchanged.
        1. CR-7  Thai  co-defendant in CR-7 et al.
        2. CR-2  Thai
      That slot is full. Trade places with which case? [1-2]
      CR-7 is now in the 09:30-10:00 slot.
      CR-1 is now in the 09:30-10:00 slot.
      CR-5 is now in the 09:00-09:30 slot.
      CR-5 is already in that slot.

      """
    stderr = """
      Refused: CR-7 and CR-1 are co-defendants, and have to be heard in one slot. The calendar is unchanged.

      """
    expect typing(input) == CommandResult { exit_code: 1, stdout, stderr }
  })
}

test "a terminal that can't be drawn on gets plain lines" with scenarios {
  with_tool(() => {
    app = start_at_terminal("TERM=dumb")
    press(app, "add A\rgroup\rmove\r", "Move which case? [1-1]")
    press(app, "1\r2\r", "A is now in the 09:30-10:00 slot.")
  })
}

table MenuKeys | keys: Str               | reply: Str {
  down         | "\u{1b}[B\r"            | "Move CR-2 to"
  ctrl_n       | "\u{e}\u{e}\r"          | "Move CR-3 to"
  past_the_top | "\u{1b}[A\r"            | "Move CR-12 to"
  ctrl_p       | "\u{10}\u{10}\r"        | "Move CR-11 to"
  page_down    | "\u{1b}[6~\u{1b}[6~\r"  | "Move CR-12 to"
  after_number | "cr-1\u{1b}[B\r"        | "Move CR-10 to"
  new_search   | "\u{1b}[B1\r"           | "Move CR-1 to"
  corrected    | "zz\r\u{7f}\u{7f}cr7\r" | "Move CR-7 to"
  ctrl_d       | "cr\u{4}"               | "The calendar is unchanged."
}

test "a menu's keys move through the choices that match" with scenarios {
  step = each(MenuKeys.all)
  with_tool(() => {
    app = start_at_terminal("")
    app.type_text(List.filled_by(12, at => "add CR-{at + 1}\r").join(""))
    press(app, "group\rmove\r", "Move which case?")
    press(app, step.keys, step.reply)
  })
}

test "an Enter that's pressed before a menu appears picks nothing" with scenarios {
  with_tool(() => {
    app = start_at_terminal("")
    press(app, "add A\rgroup\rmove\r\r", "Move which case?")
    expect app.wait_for_exit(1s) is none and not screen(app).contains("to which slot?")
  })
}

test "Esc cancels a menu, even after a dash" with scenarios {
  typed = each("", "cr\u{2013}")
  with_tool(() => {
    app = start_at_terminal("")
    press(app, "add CR-1\rgroup\rmove\r", "Move which case?")
    press(app, "{typed}\u{1b}", "The calendar is unchanged.")
    press(app, "list\r", "1 case on the docket.")
  })
}

test "a time that's typed into the menu doesn't pick the slot that ends then" with scenarios {
  with_tool(() => {
    app = start_at_terminal("")
    press(app, "add A\rgroup\rmove A 10:00\rmove A\r", "Move A to which slot?")
    press(app, "9:30\r", "A is now in the 09:30-10:00 slot.")
  })
}

test "in the menu of slots, a whole time picks the slot that starts then" with scenarios {
  (hour, minute) = (each(7..20), each("00", "30"))
  typed = each("{hour}:{minute}", "{hour.zero_pad(2)}:{minute}")
  with_tool(() => {
    app = start_at_terminal("")
    press(app, "morning 6:30 20:00\radd A Thai\rgroup\rmove A\r", "Move A to which slot?")
    press(app, "{typed}\r", "A is now in the {hour.zero_pad(2)}:{minute}-")
  })
}

// The `commands` open a menu that asks the `question`, and the `keys` are typed into it.
data Pick { commands: Text, question: Text, keys: Text, reply: Text }

const joined_in_full_slot =
  "morning 9:00 10:00 2\radd CR-7\radd CR-1\radd CR-12\radd CR-5\rjoin CR-7 CR-1\rgroup\r"

test "a whole number that's typed into a menu is never taken for another case" with scenarios {
  longer_number_first = Pick {
    commands: "add CR-1\radd CR-10\rcustody CR-1 11:00\rgroup\rmove\r",
    question: "Move which case?",
    keys: "CR-1\r",
    reply: "Move CR-1 to which slot?",
  }

  co_defendant = Pick {
    commands: "{joined_in_full_slot}move CR-5 9:00\r",
    question: "Trade places with which case?",
    keys: "CR-1\r",
    reply: "CR-7 is now in the 09:30-10:00 slot.\nCR-1 is now in the 09:30-10:00 slot.",
  }

  in_another_slot = Pick {
    commands: "morning 9:00 10:30 1\radd CR-12\radd CR-1\radd X\rgroup\rmove X 9:00\r",
    question: "Trade places with which case?",
    keys: "CR-1\r\u{1b}",
    reply: "The calendar is unchanged.",
  }

  spellings: List<Text> = ["Cr-12", pasted("CR-12\u{200b}"), pasted("CR-12\u{a0}")]
  spelled_apart = spellings.map(keys => Pick {
    commands: "{joined_in_full_slot}move\r",
    question: "Move which case?",
    keys: "{keys}\r",
    reply: "Move CR-12 to which slot?",
  })

  pick = each([longer_number_first, co_defendant, in_another_slot] + spelled_apart)
  with_tool(() => {
    app = start_at_terminal("")
    press(app, pick.commands, pick.question)
    press(app, pick.keys, pick.reply)
  })
}

// These numbers are found in each other, or in the other columns of a menu, or differ only in ways
// that a search by letters ignores.
const lookalikes: List<Text> = [
  "CR-1", "CR-10", "CR-1-A", "CR1", "2-CR-1", "1", "10", "9", "24/1", "24/10", "E", "THAI",
  "E-1", "É-1", "È-1", "E-12", "A/E-1", "SS-1", "Й", "И",
]

type Entry = as_printed | in_lower_case | respelled | respelled_and_pasted | at_plain_terminal

// Spells a number in one of the ways that the prompt accepts.
fn respelled(number: Str, edit rng: random.Rng) -> Text {
  spaces = ["", "", " ", "\u{a0}", "\u{200b}", "\u{3000}"]
  var text = Text(spaces[rng.below(spaces.size)])
  source = number.replace("SS", if rng.chance(0.5) { "ß" } else { "SS" })
  for char in source.chars {
    var piece = if char == '-' { Text(["-", "–", "−"][rng.below(3)]) } else { "{char}" }
    if rng.chance(0.5) { piece = unicode.lower(piece) }
    text.add(if rng.chance(0.5) { unicode.nfd(piece) } else { piece })
    if rng.chance(0.2) { text.add(["\u{ad}", "\u{200b}", "\u{2060}"][rng.below(3)]) }
  }

  text + spaces[rng.below(spaces.size)]
}

// Fills the 9:00 slot with the lookalikes, of which some are co-defendants, and puts X after them.
fn fill_first_slot(app: HostProcess, edit rng: random.Rng) {
  var numbers = copy lookalikes
  rng.shuffle(edit numbers)
  pairs = rng.below(8)
  app.type_text("morning 9:00 10:00 {numbers.size - pairs}\r")
  for added in numbers {
    enter(app, "add {added} {if rng.chance(0.5) { "Thai" } else { "English" }}\r")
    if rng.chance(0.5) { app.type_text("custody {added} 11:00\r") }
  }

  for at in 0..pairs { app.type_text("join {numbers[at]} {numbers[at + pairs]}\r") }
  press(app, "group\radd X\r", "X is now in the 09:30-10:00 slot.")
}

test "in every menu, any spelling of a number picks the hearing that it names at the prompt"
    with scenarios {
  (at, entry) = (each(0..lookalikes.size), each(Entry.all))
  var rng = random.stream(at, Int(entry))
  number = lookalikes[at]
  spelled = match entry {
    :as_printed => number
    :in_lower_case => unicode.lower(number)
    :respelled | :respelled_and_pasted | :at_plain_terminal => respelled(number, edit rng)
  }

  keys = if entry is :respelled_and_pasted { pasted(spelled) } else { spelled }

  // A plain terminal would take a case's number that's all digits for a line's.
  is_plain = entry is :at_plain_terminal and number.to_int() is none
  with_tool(() => {
    app = start_at_terminal(if is_plain { "TERM=dumb" } else { "" })
    fill_first_slot(app, edit rng)

    // The simulated plain terminal doesn't echo, so a reply follows the prompt.
    lead = if is_plain { "docket> " } else { "\n" }
    press(app, "move {spelled} 9:00\r", "{lead}{number} is already in that slot.")
    press(app, "move X 9:00\r", "Trade places with which case?")
    press(app, "{keys}\r", "\n{number} is now in the 09:30-10:00 slot.")
    press(app, "move\r", "Move which case?")
    press(app, "{keys}\r", "Move {number} to which slot?")
  })
}
