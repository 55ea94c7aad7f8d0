// These tests run the real main on a simulated machine.
import random
import server/scenarios {
  CommandResult, check_all_or_nothing, read_file, run_command, set_disk_fault, start_command,
  write_file,
}
import ./end_to_end/driver {
  after_grouping, busy_calendar, busy_morning, drafting, enter, expect_ending, pasted, press,
  screen, start_at_terminal, typing, with_tool,
}
import ./model {
  Deadline, Delay, Hours, Model, Number, Spoken, Step, random_step, random_step_with_delays,
  random_step_with_hours,
}

table Mistake  | line: Str              | message: Str {
  repeated     | "add a Thai"           | "A is already on the docket."
  unknown_case | "join A B C"           | "There's no case C."
  one_case     | "join A a"             | "Name at least two different cases."
  no_deadline  | "custody A"            | "Usage: custody CASE TIME"
  bad_time     | "custody A 9.30"       | "\"9.30\" isn't a time. Use the 24-hour clock, as in 9:30 or 13:00."
  extra_word   | "remove A B"           | "Usage: remove CASE"
  no_command   | "ad C"                 | "There's no command \"ad\". Type help for a list."
  escape       | "add \u{1b}[2J"        | "That line has a control character in it."
  odd_morning  | "morning 9:00 9:45"    | "The morning has to be one or more 30-minute slots."
  no_room      | "morning 9:00 10:00 0" | "\"0\" isn't a number of hearings that a slot can hold."
  ungrouped    | "show"                 | "There's no calendar yet. Type group to make one."
  bad_language | "add C Xx"             | "\"Xx\" isn't a known language. For a new one, type +Xx."
}

test "a mistake is explained, and changes nothing" with scenarios {
  mistake = each(Mistake.all)
  with_tool(() => {
    stdout = typing(["add A", "add B", "list"]).stdout
    expect typing(["add A", "add B", mistake.line, "list"])
      == CommandResult { exit_code: 1, stdout, stderr: "{mistake.message}\n" }
  })
}

test "a line that isn't text is refused" with scenarios {
  with_tool(() => {
    expect run_command("", input: [0xff, '\n'])
      == CommandResult { exit_code: 1, stderr: "That line isn't UTF-8 text.\n" }
  })
}

test "help lists every command, and morning prints the hours" with scenarios {
  with_tool(() => {
    listed = typing(["help"]).stdout.lines().map(line => line.cut(' ').0).join(" ")
    expect listed
      == "add language join sever custody release remove list morning delay interpreter group show move publish help quit"
    expect_ending(typing(["morning"]), "The morning is 09:00-12:00, up to 4 hearings in a slot.")
    expect_ending(
      typing(["morning 8:00 9:00 1", "morning 13:15 14:45"]),
      "The morning is 13:15-14:45, up to 1 hearing in a slot.",
    )
  })
}

test "at a terminal, names complete, a menu moves a case, and a yes publishes" with scenarios {
  with_tool(() => {
    app = start_at_terminal("")
    press(app, "add cr-107 viet\t\r", "CR-107  Vietnamese")
    press(app, "add tr-9\r", "TR-9  English")
    press(app, "cus\t 17\t 10:00\r", "CR-107  Vietnamese  in custody, by 10:00")
    press(app, "group\r", "Interpreter blocks: 1 hour")
    press(app, "move\r", "> CR-107")
    expect screen(app).contains("\n09:00-09:30  CR-107  Vietnamese  in custody, by 10:00\n")
    press(app, "\r", "Move CR-107 to which slot?")
    press(app, "11:30\r", "Refused: CR-107 is in custody")
    press(app, "move\rtr\r", "Move TR-9 to which slot?")
    press(app, "\u{1b}[B\r", "TR-9 is now in the 09:30-10:00 slot.")
    press(app, "publish\r", "Publish this calendar to calendar.txt?")
    expect read_file("calendar.txt") is none
    press(app, "y\r", "Published to calendar.txt.")
    app.type_text("\u{4}")
    expect app.wait_for_exit(1s) == 0
    expect read_file("calendar.txt") is some(text)
      and text.contains("09:30-10:00  no interpreter\n  TR-9")
  })
}

test "Ctrl-C cancels a question, and not the session" with scenarios {
  with_tool(() => {
    app = start_at_terminal("")
    press(app, "add A\rgroup\rmove\r", "Move which case?")
    press(app, "\u{3}", "The calendar is unchanged.")
    press(app, "publish\r", "Publish this calendar")
    press(app, "\u{3}", "Nothing was published.")
    press(app, "remove A\u{3}list\r", "1 case on the docket.")
    expect read_file("calendar.txt") is none
  })
}

test "each line of a paste is a command" with scenarios {
  with_tool(() => {
    app = start_at_terminal("")
    press(app, pasted("add A Thai\radd B\rlist") + "\r", "2 cases on the docket.")
  })
}

test "a delay gives the same calendar, later" with scenarios {
  with_tool(() => {
    expect typing([
      "morning 9:00 10:30 2",
      "add A Spanish",
      "add B Spanish",
      "add C Korean",
      "group",
      "delay 30",
      "show",
    ])
      == CommandResult {
        stdout: """
          The morning is 09:00-10:30, up to 2 hearings in a slot.
          A  Spanish
          B  Spanish
          C  Korean
          Morning calendar, 09:00-10:30

          09:00-09:30  interpreters: Spanish
            A  Spanish
            B  Spanish
          09:30-10:00  interpreters: Korean
            C  Korean
          10:00-10:30  open

          Interpreter blocks: 2 hours
            09:00-10:00  Spanish  1 hour
            09:30-10:30  Korean   1 hour
          The morning is 09:30-11:00, up to 2 hearings in a slot.
          A is now in the 09:30-10:00 slot.
          B is now in the 09:30-10:00 slot.
          C is now in the 10:00-10:30 slot.
          Morning calendar, 09:30-11:00

          09:30-10:00  interpreters: Spanish
            A  Spanish
            B  Spanish
          10:00-10:30  interpreters: Korean
            C  Korean
          10:30-11:00  open

          Interpreter blocks: 2 hours
            09:30-10:30  Spanish  1 hour
            10:00-11:00  Korean   1 hour

          """,
      }
  })
}

test "delays add up, and keep the clerk's moves" with scenarios {
  with_tool(() => {
    expect typing([
      "morning 9:00 10:30 2",
      "add A Mam",
      "add B",
      "group",
      "move A 10:00",
      "delay 20",
      "delay 60",
      "show",
      "group",
      "n",
    ])
      == CommandResult {
        stdout: """
          The morning is 09:00-10:30, up to 2 hearings in a slot.
          A  Mam
          B  English
          Morning calendar, 09:00-10:30

          09:00-09:30  interpreters: Mam
            A  Mam
            B  English
          09:30-10:00  open
          10:00-10:30  open

          Interpreter blocks: 1 hour
            09:00-10:00  Mam  1 hour
          A is now in the 10:00-10:30 slot.
          The morning is 09:20-10:50, up to 2 hearings in a slot.
          A is now in the 10:20-10:50 slot.
          B is now in the 09:20-09:50 slot.
          The morning is 10:20-11:50, up to 2 hearings in a slot.
          A is now in the 11:20-11:50 slot.
          B is now in the 10:20-10:50 slot.
          Morning calendar, 10:20-11:50

          10:20-10:50  no interpreter
            B  English
          10:50-11:20  open
          11:20-11:50  interpreters: Mam
            A  Mam

          Interpreter blocks: 1 hour
            11:20-12:20  Mam  1 hour
          Group again, and undo your moves? [y/N]
          The calendar is unchanged.

          """,
      }
  })
}

test "before grouping, a delay just changes the morning" with scenarios {
  with_tool(() => {
    expect typing(["add A Spanish", "delay 45", "morning"]) == CommandResult {
      stdout: """
        A  Spanish
        The morning is 09:45-12:45, up to 4 hearings in a slot.
        The morning is 09:45-12:45, up to 4 hearings in a slot.

        """,
    }
  })
}

test "a delay leaves the published calendar out of date, and a draft keeps it" with scenarios {
  with_tool(() => {
    expect drafting(["morning 9:00 10:00", "add A Spanish", "group", "publish", "y", "delay 30"])
      == CommandResult {
        stdout: """
          The morning is 09:00-10:00, up to 4 hearings in a slot.
          A  Spanish
          Morning calendar, 09:00-10:00

          09:00-09:30  interpreters: Spanish
            A  Spanish
          09:30-10:00  open

          Interpreter blocks: 1 hour
            09:00-10:00  Spanish  1 hour
          Morning calendar, 09:00-10:00

          09:00-09:30  interpreters: Spanish
            A  Spanish
          09:30-10:00  open

          Interpreter blocks: 1 hour
            09:00-10:00  Spanish  1 hour
          Publish this calendar to calendar.txt? [y/N]
          Published to calendar.txt.
          The morning is 09:30-10:30, up to 4 hearings in a slot.
          A is now in the 09:30-10:00 slot.
          The published calendar is out of date.

          """,
      }

    expect drafting(["show"]) == CommandResult {
      stdout: """
        Opened day.draft: 1 case.
        The published calendar is out of date.
        Morning calendar, 09:30-10:30

        09:30-10:00  interpreters: Spanish
          A  Spanish
        10:00-10:30  open

        Interpreter blocks: 1 hour
          09:30-10:30  Spanish  1 hour

        """,
    }
  })
}

test "a delay needs one whole number of minutes" with scenarios {
  with_tool(() => {
    expect typing([
      "delay 0", "delay -5", "delay 1.5", "delay 0:30", "delay", "delay 30 minutes", "morning",
    ])
      == CommandResult {
        exit_code: 1,
        stdout: """
          The morning is 09:00-12:00, up to 4 hearings in a slot.

          """,
        stderr: """
          "0" isn't a number of minutes.
          "-5" isn't a number of minutes.
          "1.5" isn't a number of minutes.
          "0:30" isn't a number of minutes.
          Usage: delay MINUTES
          Usage: delay MINUTES

          """,
      }
  })
}

test "a delay can't end the morning at midnight" with scenarios {
  with_tool(() => {
    expect typing(["delay 720", "morning", "delay 719", "delay 1", "morning"]) == CommandResult {
      exit_code: 1,
      stdout: """
        The morning is 09:00-12:00, up to 4 hearings in a slot.
        The morning is 20:59-23:59, up to 4 hearings in a slot.
        The morning is 20:59-23:59, up to 4 hearings in a slot.

        """,
      stderr: """
        The morning can't end after 23:59.
        The morning can't end after 23:59.

        """,
    }
  })
}

table BadDelay | minutes: Str              | message: Str {
  zeros        | "000"                     | "\"000\" isn't a number of minutes."
  signed       | "+5"                      | "\"+5\" isn't a number of minutes."
  past_24      | "1440"                    | "The morning can't end after 23:59."
  largest_int  | "9223372036854775807"     | "The morning can't end after 23:59."
  beyond_int   | "99999999999999999999999" | "The morning can't end after 23:59."
}

test "a delay that's refused changes nothing" with scenarios {
  bad = each(BadDelay.all)
  with_tool(() => {
    _ = drafting([busy_morning, "publish", "y"])
    saved = read_file("day.draft")
    stdout = drafting(["morning", "show"]).stdout
    expect drafting(["delay {bad.minutes}", "morning", "show"])
      == CommandResult { exit_code: 1, stdout, stderr: "{bad.message}\n" }
    expect read_file("day.draft") == saved
  })
}

test "a delay moves neither a deadline nor an interpreter's hours" with scenarios {
  with_tool(() => {
    entered = "morning 9:00 11:00 1\nadd A\nadd B\nadd C Mam\ngroup"
    moved = "move C 10:30\nmove A 9:00\nmove B 9:30"
    limits = "custody B 10:00\ninterpreter Mam 9:00 11:00"
    expect_ending(typing([entered, moved, limits, "delay 030", "show", "delay 1"]), """
      The morning is 09:30-11:30, up to 1 hearing in a slot.
      A is now in the 10:00-10:30 slot.
      Morning calendar, 09:30-11:30

      09:30-10:00  no interpreter
        B  English  in custody, by 10:00
      10:00-10:30  no interpreter
        A  English
      10:30-11:00  interpreters: Mam
        C  Mam
      11:00-11:30  open

      Interpreter blocks: 1 hour
        10:00-11:00  Mam  1 hour
      The morning is 09:31-11:31, up to 1 hearing in a slot.
      The calendar is withdrawn until the cases fit.
      B has to be heard by 10:00, but the first slot ends at 10:01.
      To make room, use: morning START END N
      """)
  })
}

test "a delay does the same while the calendar is withdrawn as once it's back" with scenarios {
  with_tool(() => {
    withdrawn = "release C\nrelease E\ncustody D 9:00"
    calendars = [["delay 30", "release D"], ["release D", "delay 30"]].map(lines => {
      expect after_grouping([withdrawn, lines.join("\n"), "publish", "y"]).exit_code == 0
      read_file("calendar.txt")
    })

    expect calendars[0] is not none and calendars[0] == calendars[1]
  })
}

// Any delay makes A late, and so withdraws the calendar.
const due_first = """
  morning 9:00 10:30 1
  add A Spanish
  add B Spanish
  add C Korean
  custody A 9:30
  group
  """

test "a calendar that a delay withdrew comes back delayed" with scenarios {
  with_tool(() => expect_ending(typing([due_first, "delay 30", "custody A 10:00", "show"]), """
    The cases fit again, so the calendar is back.
    A is now in the 09:30-10:00 slot.
    B is now in the 10:00-10:30 slot.
    C is now in the 10:30-11:00 slot.
    Morning calendar, 09:30-11:00

    09:30-10:00  interpreters: Spanish
      A  Spanish  in custody, by 10:00
    10:00-10:30  interpreters: Spanish
      B  Spanish
    10:30-11:00  interpreters: Korean
      C  Korean

    Interpreter blocks: 2 hours
      09:30-10:30  Spanish  1 hour
      10:30-11:30  Korean   1 hour
    """))
}

test "delays add up while it's withdrawn, and a draft keeps them" with scenarios {
  with_tool(() => {
    expect_ending(drafting([due_first, "delay 30", "delay 30"]), """
      To make room, use: morning START END N
      The morning is 10:00-11:30, up to 1 hearing in a slot.
      """)
    expect_ending(drafting(["release A"]), """
      Opened day.draft: 3 cases.
      A  Spanish
      The cases fit again, so the calendar is back.
      A is now in the 10:00-10:30 slot.
      B is now in the 10:30-11:00 slot.
      C is now in the 11:00-11:30 slot.
      """)
  })
}

test "a new start takes those delays back, but a new end doesn't" with scenarios {
  with_tool(() => {
    taken_back = [due_first, "delay 30", "morning 9:00 10:30"].join("\n")
    expect_ending(typing([taken_back]), "The cases fit again, so the calendar is back.")
    expect_ending(typing([taken_back, "delay 30", "morning 9:30 11:30", "release A"]), """
      The cases fit again, so the calendar is back.
      A is now in the 09:30-10:00 slot.
      B is now in the 10:00-10:30 slot.
      C is now in the 10:30-11:00 slot.
      """)
  })
}

test "at a terminal, delay completes" with scenarios {
  with_tool(() => press(start_at_terminal(""), "del\t 15\r", "The morning is 09:15-12:15"))
}

fn check_against_model(first_cases: [Spoken], steps: [Step]) {
  with_tool(() => {
    var model = Model.start(Hours { quarters_after_nine: 0, slot_count: 4, capacity: 2 })
    for at, spoken in first_cases { model.take_step(:add(Number.all[at], spoken)) }
    model.take_step(:group(:yes))
    for step in steps { model.take_step(step) }
    model.take_step(:publish(:yes))
  })
}

test "whatever the clerk does, each step agrees with the model" (
  first_cases: [Spoken; 4],
  steps: List<Step>,
) with scenarios {
  check_against_model(first_cases, steps)
}

// A random run seldom severs a case in a full slot, so these begin with co-defendants in one.
test "whoever is severed, and whatever the deadlines, it agrees with the model" with scenarios {
  var rng = random.new(each(0..60)), numbers = List.filled_by(5, at => Number.all[at])
  rng.shuffle(edit numbers)
  var steps: List<Step> = [:join(numbers[0], numbers[1])]
  if rng.chance(0.3) { steps.push(:join(numbers[0], numbers[2])) }
  for number in numbers {
    if rng.chance(0.5) { steps.push(:custody(number, Deadline.all[rng.below(4)])) }
  }

  steps.append([:group(:yes), :sever(numbers[0])])
  check_against_model([:thai, :korean, :english, :thai, :korean], steps)
}

test "long, crowded runs agree with the model too" with scenarios {
  var rng = random.new(each(0..30)), steps = List<Step>()
  for _ in 0..60 { steps.push(random_step(edit rng)) }
  check_against_model([:thai, :korean, :english, :thai, :korean], steps)
}

test "so do runs that are killed and opened again from a draft" with scenarios {
  var rng = random.new(each(0..30))
  with_tool(() => {
    hours = Hours { quarters_after_nine: 0, slot_count: 4, capacity: 2 }
    var model = Model.start(hours, "--draft day.draft")
    for number in Number.all { model.take_step(:add(number, Spoken.all[rng.below(3)])) }
    model.take_step(:group(:yes))
    for _ in 0..60 {
      model.take_step(random_step(edit rng))
      if rng.chance(0.5) { model.reopen() }
    }
  })
}

test "and runs in which the interpreters' hours keep changing" with scenarios {
  var rng = random.new(each(0..60))
  with_tool(() => {
    hours = Hours { quarters_after_nine: 0, slot_count: 4, capacity: 2 }
    var model = Model.start(hours, "--draft day.draft")
    for number in Number.all { model.take_step(:add(number, Spoken.all[rng.below(3)])) }
    model.take_step(:group(:yes))
    for _ in 0..60 {
      model.take_step(random_step_with_hours(edit rng))
      if rng.chance(0.1) { model.reopen() }
    }
  })
}

test "and runs in which the judge keeps being late" with scenarios {
  var rng = random.new(each(0..60))
  with_tool(() => {
    hours = Hours { quarters_after_nine: 0, slot_count: 4, capacity: 2 }
    var model = Model.start(hours, "--draft day.draft")
    for number in Number.all { model.take_step(:add(number, Spoken.all[rng.below(3)])) }
    model.take_step(:group(:yes))
    for _ in 0..60 {
      model.take_step(random_step_with_delays(edit rng))
      if rng.chance(0.1) { model.reopen() }
    }
  })
}

// A random run seldom brings a calendar back, so these withdraw one and then lift the cause.
test "whatever happens while the calendar is withdrawn, it comes back as the model says"
    with scenarios {
  var rng = random.new(each(0..60))
  with_tool(() => {
    hours = Hours { quarters_after_nine: 0, slot_count: 4, capacity: 2 }
    var model = Model.start(hours, "--draft day.draft")
    for number in Number.all { model.take_step(:add(number, Spoken.all[rng.below(3)])) }
    for step in [
      Step.custody(:a, :first_slot),
      :group(:yes),
      :delay(Delay.all[rng.between(1, 4)]),
    ] {
      model.take_step(step)
    }

    for _ in 0..rng.below(6) {
      model.take_step(random_step_with_delays(edit rng))
      if rng.chance(0.3) { model.reopen() }
    }

    for number in Number.all { model.take_step(:release(number)) }
  })
}
