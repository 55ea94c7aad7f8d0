// The hours when each interpreter is available.
import server/scenarios { CommandResult }
import ./driver { expect_ending, press, start_at_terminal, typing, with_tool }

test "a language is grouped within its interpreter's hours" with scenarios {
  with_tool(() => {
    input = """
      morning 9:00 12:00 2
      add A Mam
      add B Spanish
      add C Spanish
      interpreter mam 10:00 12:00
      group
      add D Mam
      move D 11:30
      show
      """
    stdout = """
      The morning is 09:00-12:00, up to 2 hearings in a slot.
      A  Mam
      B  Spanish
      C  Spanish
      The Mam interpreter is available 10:00-12:00.
      Morning calendar, 09:00-12:00

      09:00-09:30  interpreters: Spanish
        B  Spanish
        C  Spanish
      09:30-10:00  open
      10:00-10:30  interpreters: Mam
        A  Mam
      10:30-11:00  open
      11:00-11:30  open
      11:30-12:00  open

      Interpreter blocks: 2 hours
        09:00-10:00  Spanish  1 hour
        10:00-11:00  Mam      1 hour
      D  Mam
      D is now in the 10:00-10:30 slot.
      D is now in the 11:30-12:00 slot.
      Morning calendar, 09:00-12:00

      09:00-09:30  interpreters: Spanish
        B  Spanish
        C  Spanish
      09:30-10:00  open
      10:00-10:30  interpreters: Mam
        A  Mam
      10:30-11:00  open
      11:00-11:30  open
      11:30-12:00  interpreters: Mam
        D  Mam

      Interpreter blocks: 3 hours
        09:00-10:00  Spanish  1 hour
        10:00-12:00  Mam      2 hours

      """
    expect typing([input]) == CommandResult { stdout }
  })
}

test "a move or a trade outside the hours is refused" with scenarios {
  with_tool(() => {
    input = """
      morning 9:00 10:30 1
      interpreter Mam 9:30 10:30
      add A Mam
      add B
      group
      move A 9:00
      move B 9:30
      1
      move A 10:00
      show
      """
    stdout = """
      The morning is 09:00-10:30, up to 1 hearing in a slot.
      The Mam interpreter is available 09:30-10:30.
      A  Mam
      B  English
      Morning calendar, 09:00-10:30

      09:00-09:30  no interpreter
        B  English
      09:30-10:00  interpreters: Mam
        A  Mam
      10:00-10:30  open

      Interpreter blocks: 1 hour
        09:30-10:30  Mam  1 hour
        1. A  Mam
      That slot is full. Trade places with which case? [1-1]
      A is now in the 10:00-10:30 slot.
      Morning calendar, 09:00-10:30

      09:00-09:30  no interpreter
        B  English
      09:30-10:00  open
      10:00-10:30  interpreters: Mam
        A  Mam

      Interpreter blocks: 1 hour
        09:30-10:30  Mam  1 hour

      """
    stderr = """
      Refused: A needs the Mam interpreter, who is available 09:30-10:30. The calendar is unchanged.
      Refused: A needs the Mam interpreter, who is available 09:30-10:30. The calendar is unchanged.

      """
    expect typing([input]) == CommandResult { exit_code: 1, stdout, stderr }
  })
}

test "co-defendants get a slot that suits all of their interpreters, or none" with scenarios {
  with_tool(() => {
    input = """
      morning 9:00 11:30 2
      add A Haitian Creole
      add B Korean
      join A B
      interpreter haitian creole 10:15 13:00
      interpreter Korean 9:00 11:10
      group
      custody B 10:30
      interpreter Haitian Creole any
      """
    stdout = """
      The morning is 09:00-11:30, up to 2 hearings in a slot.
      A  Haitian Creole
      B  Korean
      A  Haitian Creole  co-defendant in A et al.
      B  Korean          co-defendant in A et al.
      The Haitian Creole interpreter is available 10:15-13:00.
      The Korean interpreter is available 09:00-11:10.
      Morning calendar, 09:00-11:30

      09:00-09:30  open
      09:30-10:00  open
      10:00-10:30  open
      10:30-11:00  interpreters: Haitian Creole, Korean
        A  Haitian Creole  co-defendant in A et al.
        B  Korean          co-defendant in A et al.
      11:00-11:30  open

      Interpreter blocks: 2 hours
        10:10-11:10  Korean          1 hour
        10:30-11:30  Haitian Creole  1 hour
      A  Haitian Creole  co-defendant in A et al.
      B  Korean          co-defendant in A et al.; in custody, by 10:30
      The calendar is withdrawn until the cases fit.
      No slot suits A, B within the interpreters' hours.
      To change the hours, use: interpreter LANGUAGE START END
      The Haitian Creole interpreter is available all morning.
      The cases fit again, so the calendar is back.
      A is now in the 09:00-09:30 slot.
      B is now in the 09:00-09:30 slot.

      """
    expect typing([input]) == CommandResult { stdout }
  })
}

test "setting hours says who moved, and when the published calendar is out of date" with scenarios {
  with_tool(() => {
    input = """
      morning 9:00 10:30 3
      add A Spanish
      add B Mam
      add C
      group
      publish
      y
      interpreter Mam 9:00 12:00
      interpreter Mam 10:00 12:00
      language C Mam
      interpreter Mam any
      interpreter
      """
    stdout = """
      The morning is 09:00-10:30, up to 3 hearings in a slot.
      A  Spanish
      B  Mam
      C  English
      Morning calendar, 09:00-10:30

      09:00-09:30  interpreters: Mam, Spanish
        A  Spanish
        B  Mam
        C  English
      09:30-10:00  open
      10:00-10:30  open

      Interpreter blocks: 2 hours
        09:00-10:00  Mam      1 hour
        09:00-10:00  Spanish  1 hour
      Morning calendar, 09:00-10:30

      09:00-09:30  interpreters: Mam, Spanish
        A  Spanish
        B  Mam
        C  English
      09:30-10:00  open
      10:00-10:30  open

      Interpreter blocks: 2 hours
        09:00-10:00  Mam      1 hour
        09:00-10:00  Spanish  1 hour
      Publish this calendar to calendar.txt? [y/N]
      Published to calendar.txt.
      The Mam interpreter is available 09:00-12:00.
      The Mam interpreter is available 10:00-12:00.
      B is now in the 10:00-10:30 slot.
      The published calendar is out of date.
      C  Mam
      C is now in the 10:00-10:30 slot.
      The published calendar is out of date.
      The Mam interpreter is available all morning.
      The published calendar is out of date.
      Every interpreter is available all morning.

      """
    expect typing([input]) == CommandResult { stdout }
  })
}

test "a calendar is withdrawn while too many hearings need the same slots" with scenarios {
  with_tool(() => {
    input = """
      morning 9:00 11:00 1
      add A Mam
      add B Mam
      custody A 10:30
      interpreter Mam 10:00 11:00
      group
      add C Mam
      interpreter Mam 9:30 11:00
      show
      """
    stdout = """
      The morning is 09:00-11:00, up to 1 hearing in a slot.
      A  Mam
      B  Mam
      A  Mam  in custody, by 10:30
      The Mam interpreter is available 10:00-11:00.
      Morning calendar, 09:00-11:00

      09:00-09:30  open
      09:30-10:00  open
      10:00-10:30  interpreters: Mam
        A  Mam  in custody, by 10:30
      10:30-11:00  interpreters: Mam
        B  Mam

      Interpreter blocks: 1 hour
        10:00-11:00  Mam  1 hour
      C  Mam
      The calendar is withdrawn until the cases fit.
      A, B, C have to be heard in 10:00-11:00, but there's only room for 2 hearings then.
      To change the hours, use: interpreter LANGUAGE START END
      The Mam interpreter is available 09:30-11:00.
      The cases fit again, so the calendar is back.
      C is now in the 09:30-10:00 slot.
      Morning calendar, 09:00-11:00

      09:00-09:30  open
      09:30-10:00  interpreters: Mam
        C  Mam
      10:00-10:30  interpreters: Mam
        A  Mam  in custody, by 10:30
      10:30-11:00  interpreters: Mam
        B  Mam

      Interpreter blocks: 2 hours
        09:30-11:30  Mam  2 hours

      """
    expect typing([input]) == CommandResult { stdout }
  })
}

test "hours outlast their cases and a change of the morning, and are listed alphabetically"
    with scenarios {
  with_tool(() => {
    result = typing([
      "add A +Zapotec\ninterpreter zapotec 9:00 9:30\nremove A",
      "interpreter +aymara 0:00 23:59\ninterpreter +Éwé 7:00 8:00\ninterpreter Farsi 9:00 10:00",
      "interpreter Thai 9:00 10:00\ninterpreter thai ANY\nmorning 8:00 10:00\ninterpreter",
    ])
    expect_ending(result, """
      The Thai interpreter is available all morning.
      The morning is 08:00-10:00, up to 4 hearings in a slot.
      The aymara interpreter is available 00:00-23:59.
      The Éwé interpreter is available 07:00-08:00.
      The Farsi interpreter is available 09:00-10:00.
      The Zapotec interpreter is available 09:00-09:30.
      """)
  })
}

test "at a terminal, a language completes for its hours, which a quit warns about" with scenarios {
  with_tool(() => {
    app = start_at_terminal("")
    press(
      app,
      "interpreter viet\t 10:00 11:00\r",
      "Vietnamese interpreter is available 10:00-11:00.",
    )
    press(app, "quit\r", "Quit again to discard them.")
  })
}

test "hours that make no sense are refused, and so is grouping if no slot suits" with scenarios {
  with_tool(() => {
    input = """
      interpreter English 9:00 10:00
      interpreter Mam 10:00 10:00
      interpreter Mam 10:00
      interpreter Mam
      interpreter Mamm 9:00 10:00
      interpreter
      add A Mam
      interpreter Mam 9:10 9:50
      group
      """
    stdout = """
      Every interpreter is available all morning.
      A  Mam
      The Mam interpreter is available 09:10-09:50.

      """
    stderr = """
      English needs no interpreter.
      An interpreter's hours have to end after they start.
      Usage: interpreter [LANGUAGE START END|any]
      Usage: interpreter [LANGUAGE START END|any]
      "Mamm" isn't a known language. For a new one, type +Mamm.
      No slot suits A within the interpreters' hours.
      To change the hours, use: interpreter LANGUAGE START END

      """
    expect typing([input]) == CommandResult { exit_code: 1, stdout, stderr }
  })
}

test "any other form of the interpreter command is refused, and sets nothing" with scenarios {
  operands = each(
    "any",
    "9:00 10:00",
    "English any",
    "Mam 11:00 10:00",
    "Mam 9:00 any",
    "Mam any 10:00",
    "Mam 9:00 10:00 11:00",
    "+Zapotec 9:00 any",
    "+Zapotec 9:00 10:00 11:00",
  )
  with_tool(() => {
    result = typing(["interpreter {operands}", "interpreter"])
    expect result.exit_code == 1
      and result.stdout == "Every interpreter is available all morning.\n"
  })
}

const interpreter_usage = "Usage: interpreter [LANGUAGE START END|any]\n"

test "a word too many in an interpreter's hours isn't taken for a new language" with scenarios {
  hours = each("9:00 to 11:00", "10:00 11:00 12:00")
  with_tool(() => {
    expect typing(["interpreter Mam {hours}"])
      == CommandResult { exit_code: 1, stderr: interpreter_usage }
  })
}

test "no unknown name that ends in a time gets hours, or advice to add it" with scenarios {
  name =
    each("", "+") + each("", "Mam ", "Mam from ", "English ", "Zapotec ") + each("9:00", "13:30")
  hours = each("any", "to 11:00", "10:00 11:00")
  with_tool(() => {
    expect typing(["interpreter {name} {hours}"])
      == CommandResult { exit_code: 1, stderr: interpreter_usage }
  })
}

test "a known language that ends in a time gets hours" with scenarios {
  with_tool(() => {
    expect_ending(
      typing(["add A +Relay 9:00", "interpreter relay 9:00 10:00 11:00"]),
      "The Relay 9:00 interpreter is available 10:00-11:00.",
    )
  })
}

test "a block that starts earlier to end in time only joins one that it touches" with scenarios {
  with_tool(() => {
    input = [
      "morning 9:00 11:00 1",
      "interpreter Mam 9:00 11:00",
      "add A Mam",
      "add B Mam",
      "custody A 9:30",
      "group",
      "move B 10:30",
      "show",
      "interpreter Mam 9:00 11:10",
      "show",
      "group",
      "y",
    ]
    stdout = """
      The morning is 09:00-11:00, up to 1 hearing in a slot.
      The Mam interpreter is available 09:00-11:00.
      A  Mam
      B  Mam
      A  Mam  in custody, by 09:30
      Morning calendar, 09:00-11:00

      09:00-09:30  interpreters: Mam
        A  Mam  in custody, by 09:30
      09:30-10:00  interpreters: Mam
        B  Mam
      10:00-10:30  open
      10:30-11:00  open

      Interpreter blocks: 1 hour
        09:00-10:00  Mam  1 hour
      B is now in the 10:30-11:00 slot.
      Morning calendar, 09:00-11:00

      09:00-09:30  interpreters: Mam
        A  Mam  in custody, by 09:30
      09:30-10:00  open
      10:00-10:30  open
      10:30-11:00  interpreters: Mam
        B  Mam

      Interpreter blocks: 2 hours
        09:00-11:00  Mam  2 hours
      The Mam interpreter is available 09:00-11:10.
      Morning calendar, 09:00-11:00

      09:00-09:30  interpreters: Mam
        A  Mam  in custody, by 09:30
      09:30-10:00  open
      10:00-10:30  open
      10:30-11:00  interpreters: Mam
        B  Mam

      Interpreter blocks: 2 hours
        09:00-10:00  Mam  1 hour
        10:10-11:10  Mam  1 hour
      Group again, and undo your moves? [y/N]
      Morning calendar, 09:00-11:00

      09:00-09:30  interpreters: Mam
        A  Mam  in custody, by 09:30
      09:30-10:00  interpreters: Mam
        B  Mam
      10:00-10:30  open
      10:30-11:00  open

      Interpreter blocks: 1 hour
        09:00-10:00  Mam  1 hour

      """
    expect typing(input) == CommandResult { stdout }
  })
}
