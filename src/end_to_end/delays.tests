// Delaying the morning.
import server/scenarios { CommandResult, read_file }
import ./driver {
  after_grouping, busy_morning, drafting, expect_ending, press, start_at_terminal, typing,
  with_tool,
}

test "a delay gives the same calendar, later" with scenarios {
  with_tool(() => {
    expect typing([
      "morning 9:00 10:30 2",
      "add A Spanish",
      "add B Spanish",
      "add C Korean",
      "group",
      "delay 30",
      "show",
    ])
      == CommandResult {
        stdout: """
          The morning is 09:00-10:30, up to 2 hearings in a slot.
          A  Spanish
          B  Spanish
          C  Korean
          Morning calendar, 09:00-10:30

          09:00-09:30  interpreters: Spanish
            A  Spanish
            B  Spanish
          09:30-10:00  interpreters: Korean
            C  Korean
          10:00-10:30  open

          Interpreter blocks: 2 hours
            09:00-10:00  Spanish  1 hour
            09:30-10:30  Korean   1 hour
          The morning is 09:30-11:00, up to 2 hearings in a slot.
          A is now in the 09:30-10:00 slot.
          B is now in the 09:30-10:00 slot.
          C is now in the 10:00-10:30 slot.
          Morning calendar, 09:30-11:00

          09:30-10:00  interpreters: Spanish
            A  Spanish
            B  Spanish
          10:00-10:30  interpreters: Korean
            C  Korean
          10:30-11:00  open

          Interpreter blocks: 2 hours
            09:30-10:30  Spanish  1 hour
            10:00-11:00  Korean   1 hour

          """,
      }
  })
}

test "delays add up, and keep the clerk's moves" with scenarios {
  with_tool(() => {
    expect typing([
      "morning 9:00 10:30 2",
      "add A Mam",
      "add B",
      "group",
      "move A 10:00",
      "delay 20",
      "delay 60",
      "show",
      "group",
      "n",
    ])
      == CommandResult {
        stdout: """
          The morning is 09:00-10:30, up to 2 hearings in a slot.
          A  Mam
          B  English
          Morning calendar, 09:00-10:30

          09:00-09:30  interpreters: Mam
            A  Mam
            B  English
          09:30-10:00  open
          10:00-10:30  open

          Interpreter blocks: 1 hour
            09:00-10:00  Mam  1 hour
          A is now in the 10:00-10:30 slot.
          The morning is 09:20-10:50, up to 2 hearings in a slot.
          A is now in the 10:20-10:50 slot.
          B is now in the 09:20-09:50 slot.
          The morning is 10:20-11:50, up to 2 hearings in a slot.
          A is now in the 11:20-11:50 slot.
          B is now in the 10:20-10:50 slot.
          Morning calendar, 10:20-11:50

          10:20-10:50  no interpreter
            B  English
          10:50-11:20  open
          11:20-11:50  interpreters: Mam
            A  Mam

          Interpreter blocks: 1 hour
            11:20-12:20  Mam  1 hour
          Group again, and undo your moves? [y/N]
          The calendar is unchanged.

          """,
      }
  })
}

test "before grouping, a delay just changes the morning" with scenarios {
  with_tool(() => {
    expect typing(["add A Spanish", "delay 45", "morning"]) == CommandResult {
      stdout: """
        A  Spanish
        The morning is 09:45-12:45, up to 4 hearings in a slot.
        The morning is 09:45-12:45, up to 4 hearings in a slot.

        """,
    }
  })
}

test "a delay leaves the published calendar out of date, and a draft keeps it" with scenarios {
  with_tool(() => {
    expect drafting(["morning 9:00 10:00", "add A Spanish", "group", "publish", "y", "delay 30"])
      == CommandResult {
        stdout: """
          The morning is 09:00-10:00, up to 4 hearings in a slot.
          A  Spanish
          Morning calendar, 09:00-10:00

          09:00-09:30  interpreters: Spanish
            A  Spanish
          09:30-10:00  open

          Interpreter blocks: 1 hour
            09:00-10:00  Spanish  1 hour
          Morning calendar, 09:00-10:00

          09:00-09:30  interpreters: Spanish
            A  Spanish
          09:30-10:00  open

          Interpreter blocks: 1 hour
            09:00-10:00  Spanish  1 hour
          Publish this calendar to calendar.txt? [y/N]
          Published to calendar.txt.
          The morning is 09:30-10:30, up to 4 hearings in a slot.
          A is now in the 09:30-10:00 slot.
          The published calendar is out of date.

          """,
      }

    expect drafting(["show"]) == CommandResult {
      stdout: """
        Opened day.draft: 1 case.
        The published calendar is out of date.
        Morning calendar, 09:30-10:30

        09:30-10:00  interpreters: Spanish
          A  Spanish
        10:00-10:30  open

        Interpreter blocks: 1 hour
          09:30-10:30  Spanish  1 hour

        """,
    }
  })
}

test "a delay moves neither a deadline nor an interpreter's hours" with scenarios {
  with_tool(() => {
    entered = "morning 9:00 11:00 1\nadd A\nadd B\nadd C Mam\ngroup"
    moved = "move C 10:30\nmove A 9:00\nmove B 9:30"
    limits = "custody B 10:00\ninterpreter Mam 9:00 11:00"
    expect_ending(typing([entered, moved, limits, "delay 030", "show", "delay 1"]), """
      The morning is 09:30-11:30, up to 1 hearing in a slot.
      A is now in the 10:00-10:30 slot.
      Morning calendar, 09:30-11:30

      09:30-10:00  no interpreter
        B  English  in custody, by 10:00
      10:00-10:30  no interpreter
        A  English
      10:30-11:00  interpreters: Mam
        C  Mam
      11:00-11:30  open

      Interpreter blocks: 1 hour
        10:00-11:00  Mam  1 hour
      The morning is 09:31-11:31, up to 1 hearing in a slot.
      The calendar is withdrawn until the cases fit.
      B has to be heard by 10:00, but the first slot ends at 10:01.
      To make room, use: morning START END N
      """)
  })
}

test "at a terminal, delay completes" with scenarios {
  with_tool(() => press(start_at_terminal(""), "del\t 15\r", "The morning is 09:15-12:15"))
}

test "a delay needs one whole number of minutes" with scenarios {
  with_tool(() => {
    expect typing([
      "delay 0", "delay -5", "delay 1.5", "delay 0:30", "delay", "delay 30 minutes", "morning",
    ])
      == CommandResult {
        exit_code: 1,
        stdout: """
          The morning is 09:00-12:00, up to 4 hearings in a slot.

          """,
        stderr: """
          "0" isn't a number of minutes.
          "-5" isn't a number of minutes.
          "1.5" isn't a number of minutes.
          "0:30" isn't a number of minutes.
          Usage: delay MINUTES
          Usage: delay MINUTES

          """,
      }
  })
}

test "a delay can't end the morning at midnight" with scenarios {
  with_tool(() => {
    expect typing(["delay 720", "morning", "delay 719", "delay 1", "morning"]) == CommandResult {
      exit_code: 1,
      stdout: """
        The morning is 09:00-12:00, up to 4 hearings in a slot.
        The morning is 20:59-23:59, up to 4 hearings in a slot.
        The morning is 20:59-23:59, up to 4 hearings in a slot.

        """,
      stderr: """
        The morning can't end after 23:59.
        The morning can't end after 23:59.

        """,
    }
  })
}

table BadDelay | minutes: Str              | message: Str {
  zeros        | "000"                     | "\"000\" isn't a number of minutes."
  signed       | "+5"                      | "\"+5\" isn't a number of minutes."
  past_24      | "1440"                    | "The morning can't end after 23:59."
  largest_int  | "9223372036854775807"     | "The morning can't end after 23:59."
  beyond_int   | "99999999999999999999999" | "The morning can't end after 23:59."
}

test "a delay that's refused changes nothing" with scenarios {
  bad = each(BadDelay.all)
  with_tool(() => {
    _ = drafting([busy_morning, "publish", "y"])
    saved = read_file("day.draft")
    stdout = drafting(["morning", "show"]).stdout
    expect drafting(["delay {bad.minutes}", "morning", "show"])
      == CommandResult { exit_code: 1, stdout, stderr: "{bad.message}\n" }
    expect read_file("day.draft") == saved
  })
}

test "a delay does the same while the calendar is withdrawn as once it's back" with scenarios {
  with_tool(() => {
    withdrawn = "release C\nrelease E\ncustody D 9:00"
    calendars = [["delay 30", "release D"], ["release D", "delay 30"]].map(lines => {
      expect after_grouping([withdrawn, lines.join("\n"), "publish", "y"]).exit_code == 0
      read_file("calendar.txt")
    })

    expect calendars[0] is not none and calendars[0] == calendars[1]
  })
}

// Any delay makes A late, and so withdraws the calendar.
const due_first = """
  morning 9:00 10:30 1
  add A Spanish
  add B Spanish
  add C Korean
  custody A 9:30
  group
  """

test "a calendar that a delay withdrew comes back delayed" with scenarios {
  with_tool(() => expect_ending(typing([due_first, "delay 30", "custody A 10:00", "show"]), """
    The cases fit again, so the calendar is back.
    A is now in the 09:30-10:00 slot.
    B is now in the 10:00-10:30 slot.
    C is now in the 10:30-11:00 slot.
    Morning calendar, 09:30-11:00

    09:30-10:00  interpreters: Spanish
      A  Spanish  in custody, by 10:00
    10:00-10:30  interpreters: Spanish
      B  Spanish
    10:30-11:00  interpreters: Korean
      C  Korean

    Interpreter blocks: 2 hours
      09:30-10:30  Spanish  1 hour
      10:30-11:30  Korean   1 hour
    """))
}

test "delays add up while the calendar is withdrawn, and a draft keeps them" with scenarios {
  with_tool(() => {
    expect_ending(drafting([due_first, "delay 30", "delay 30"]), """
      To make room, use: morning START END N
      The morning is 10:00-11:30, up to 1 hearing in a slot.
      """)
    expect_ending(drafting(["release A"]), """
      Opened day.draft: 3 cases.
      A  Spanish
      The cases fit again, so the calendar is back.
      A is now in the 10:00-10:30 slot.
      B is now in the 10:30-11:00 slot.
      C is now in the 11:00-11:30 slot.
      """)
  })
}

test "a new start takes a withdrawn calendar's delays back, but a new end doesn't" with scenarios {
  with_tool(() => {
    taken_back = [due_first, "delay 30", "morning 9:00 10:30"].join("\n")
    expect_ending(typing([taken_back]), "The cases fit again, so the calendar is back.")
    expect_ending(typing([taken_back, "delay 30", "morning 9:30 11:30", "release A"]), """
      The cases fit again, so the calendar is back.
      A is now in the 09:30-10:00 slot.
      B is now in the 10:00-10:30 slot.
      C is now in the 10:30-11:00 slot.
      """)
  })
}
