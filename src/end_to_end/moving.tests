// Moving a case by hand.
import server/scenarios
import ./driver { after_grouping, busy_calendar, expect_ending, typing, with_tool }

test "co-defendants move together, and their interpreters follow" with scenarios {
  with_tool(() => {
    expect_ending(after_grouping(["move B 10:00", "y", "show"]), """
      10:00-10:30  interpreters: Korean, Spanish
        A  Spanish  co-defendant in A et al.
        B  Korean   co-defendant in A et al.

      Interpreter blocks: 3 hours
        09:00-11:00  Spanish  2 hours
        09:30-10:30  Korean   1 hour
      """)
  })
}

test "a case trades places to get into a full slot" with scenarios {
  with_tool(() => {
    expect_ending(after_grouping(["release C", "move C 9:30", "1"]), """
      That slot is full. Trade places with which case? [1-2]
      A is now in the 09:00-09:30 slot.
      B is now in the 09:00-09:30 slot.
      C is now in the 09:30-10:00 slot.
      """)
  })
}

table BadMove   | lines: Str            | message: Str {
  late          | "move C 9:30"         | "Refused: C is in custody, and its slot has to end by 09:45."
  late_by_trade | "move D 9:00\n2"      | "Refused: E is in custody, and its slot has to end by 09:30."
  split         | "move B 10:00\nn"     | "Refused: A and B are co-defendants, and have to be heard"
  no_slot       | "move D 10:30"        | "No slot starts at 10:30."
  no_choice     | "move\n6"             | "Expected a number from 1 to 5, but got \"6\"."
  no_answer     | "move A 10:00\nmaybe" | "Expected yes or no, but got \"maybe\"."
}

test "a refused move leaves the calendar unchanged" with scenarios {
  move = each(BadMove.all)
  with_tool(() => {
    result = after_grouping([move.lines, "show"])
    expect result.exit_code == 1 and result.stderr.starts_with(move.message)
    expect result.stdout.ends_with("{busy_calendar}\n")
  })
}

test "a move that's canceled, or goes nowhere, leaves the calendar unchanged" with scenarios {
  lines = each("move\n", "move D\n", "move D 9:00\n", "move A 9:30")
  with_tool(() => expect_ending(after_grouping([lines, "show"]), busy_calendar))
}

test "a calendar that has lost all of its cases has none to move" with scenarios {
  with_tool(() => {
    expect typing(["add A", "group", "remove A", "move"]).stderr == "There are no cases to move.\n"
  })
}
