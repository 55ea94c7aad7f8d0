// Moving a case by hand.
import server/scenarios { CommandResult }
import ./driver { after_grouping, busy_calendar, expect_ending, typing, with_tool }

test "co-defendants move together, and their interpreters follow" with scenarios {
  with_tool(() => {
    expect_ending(after_grouping(["move B 10:00", "y", "show"]), """
      10:00-10:30  interpreters: Korean, Spanish
        A  Spanish  co-defendant in A et al.
        B  Korean   co-defendant in A et al.

      Interpreter blocks: 3 hours
        09:00-11:00  Spanish  2 hours
        09:30-10:30  Korean   1 hour
      """)
  })
}

test "a case trades places to get into a full slot" with scenarios {
  with_tool(() => {
    expect_ending(after_grouping(["release C", "move C 9:30", "1"]), """
      That slot is full. Trade places with which case? [1-2]
      A is now in the 09:00-09:30 slot.
      B is now in the 09:00-09:30 slot.
      C is now in the 09:30-10:00 slot.
      """)
  })
}

table BadMove   | lines: Str            | message: Str {
  late          | "move C 9:30"         | "Refused: C is in custody, and its slot has to end by 09:45."
  late_by_trade | "move D 9:00\n2"      | "Refused: E is in custody, and its slot has to end by 09:30."
  split         | "move B 10:00\nn"     | "Refused: A and B are co-defendants, and have to be heard"
  no_slot       | "move D 10:30"        | "No slot starts at 10:30."
  no_choice     | "move\n6"             | "Expected a number from 1 to 5, but got \"6\"."
  no_answer     | "move A 10:00\nmaybe" | "Expected yes or no, but got \"maybe\"."
}

test "a refused move leaves the calendar unchanged" with scenarios {
  move = each(BadMove.all)
  with_tool(() => {
    result = after_grouping([move.lines, "show"])
    expect result.exit_code == 1 and result.stderr.starts_with(move.message)
    expect result.stdout.ends_with("{busy_calendar}\n")
  })
}

test "a move that's canceled, or goes nowhere, leaves the calendar unchanged" with scenarios {
  lines = each("move\n", "move D\n", "move D 9:00\n", "move A 9:30")
  with_tool(() => expect_ending(after_grouping([lines, "show"]), busy_calendar))
}

test "a calendar that has lost all of its cases has none to move" with scenarios {
  with_tool(() => {
    expect typing(["add A", "group", "remove A", "move"]).stderr == "There are no cases to move.\n"
  })
}

test "a case is moved from the menus, and then co-defendants by name" with scenarios {
  with_tool(() => {
    input = [
      "morning 9:00 10:30 2",
      "add A Spanish",
      "add B Korean",
      "add C Spanish",
      "add D Korean",
      "add E",
      "join A B",
      "custody C 9:45",
      "custody E 9:30",
      "group",
      "move",
      "d",
      "3",
      "move B 10:00",
      "y",
      "show",
    ]
    stdout = """
      The morning is 09:00-10:30, up to 2 hearings in a slot.
      A  Spanish
      B  Korean
      C  Spanish
      D  Korean
      E  English
      A  Spanish  co-defendant in A et al.
      B  Korean   co-defendant in A et al.
      C  Spanish  in custody, by 09:45
      E  English  in custody, by 09:30
      Morning calendar, 09:00-10:30

      09:00-09:30  interpreters: Spanish
        C  Spanish  in custody, by 09:45
        E  English  in custody, by 09:30
      09:30-10:00  interpreters: Korean, Spanish
        A  Spanish  co-defendant in A et al.
        B  Korean   co-defendant in A et al.
        D  Korean
      10:00-10:30  open

      Interpreter blocks: 2 hours
        09:00-10:00  Spanish  1 hour
        09:30-10:30  Korean   1 hour
        1. 09:00-09:30  C  Spanish  in custody, by 09:45
        2. 09:00-09:30  E  English  in custody, by 09:30
        3. 09:30-10:00  A  Spanish  co-defendant in A et al.
        4. 09:30-10:00  B  Korean   co-defendant in A et al.
        5. 09:30-10:00  D  Korean
      Move which case? [1-5]
        1. 09:00-09:30  interpreters: Spanish (full)
        2. 09:30-10:00  interpreters: Korean, Spanish (full)
        3. 10:00-10:30  open
      Move D to which slot? [1-3]
      D is now in the 10:00-10:30 slot.
      Move its co-defendants too (A)? [y/N]
      A is now in the 10:00-10:30 slot.
      B is now in the 10:00-10:30 slot.
      Morning calendar, 09:00-10:30

      09:00-09:30  interpreters: Spanish
        C  Spanish  in custody, by 09:45
        E  English  in custody, by 09:30
      09:30-10:00  open
      10:00-10:30  interpreters: Korean, Spanish
        A  Spanish  co-defendant in A et al.
        B  Korean   co-defendant in A et al.
        D  Korean

      Interpreter blocks: 3 hours
        09:00-11:00  Spanish  2 hours
        10:00-11:00  Korean   1 hour

      """
    expect typing(input) == CommandResult { stdout }
  })
}
