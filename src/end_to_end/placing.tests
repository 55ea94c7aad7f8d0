// Grouping, and how the calendar follows later changes to the cases or the morning.
import server/scenarios { CommandResult }
import ./driver { after_grouping, busy_calendar, expect_ending, typing, with_tool }

test "group prints the calendar" with scenarios {
  with_tool(() => expect_ending(after_grouping([]), busy_calendar))
}

test "group says why the cases don't fit" with scenarios {
  with_tool(() => {
    expect typing(["group"]).stderr == "There are no cases to group.\n"
    expect typing(["morning 9:00 9:30 1", "add A", "add B", "group"]).stderr
      .starts_with("There are 2 hearings, but the morning only has room for 1.")
    urgent = ["morning 9:00 12:00 1", "add A", "add B", "custody A 9:30", "custody B 9:45", "group"]
    expect typing(urgent).stderr
      .starts_with("A, B have to be heard by 09:30, but there's only room for 1 hearing by then.")
  })
}

test "grouping again asks before it undoes a move" with scenarios {
  with_tool(() => {
    expect_ending(after_grouping(["move D 10:00", "group", "y"]), busy_calendar)
    expect after_grouping(["move D 10:00", "group", "n", "show"]).stdout
      .contains("10:00-10:30  interpreters: Korean\n  D")
  })
}

test "the clerk is told where a late case went" with scenarios {
  with_tool(() => {
    expect_ending(after_grouping(["add F Thai"]), "F  Thai\nF is now in the 10:00-10:30 slot.")
  })
}

test "one hearing makes way for an urgent case, if one will do" with scenarios {
  with_tool(() => {
    grouped = "morning 9:00 10:30 2\nadd A\nadd B\nadd C\nadd D\ncustody B 10:00\ngroup"
    expect_ending(typing([grouped, "add E", "custody E 9:30", "show"]), """
      E  English  in custody, by 09:30
      A is now in the 10:00-10:30 slot.
      E is now in the 09:00-09:30 slot.
      Morning calendar, 09:00-10:30

      09:00-09:30  no interpreter
        B  English  in custody, by 10:00
        E  English  in custody, by 09:30
      09:30-10:00  no interpreter
        C  English
        D  English
      10:00-10:30  no interpreter
        A  English

      Interpreter blocks: 0 hours
      """)
  })
}

test "one hearing makes way, even if the last case in each slot could only go to the next"
    with scenarios {
  with_tool(() => {
    added = List.filled_by(20, at => "add C{at + 1}").join("\n")
    due = "custody C4 10:00\ncustody C8 10:30\ncustody C12 11:00\ncustody C16 11:30"
    expect_ending(typing([added, "group", due, "add X", "custody X 9:30"]), """
      X  English  in custody, by 09:30
      C3 is now in the 11:30-12:00 slot.
      X is now in the 09:00-09:30 slot.
      """)
  })
}

test "an earlier start moves nobody, and a later one moves only those whose slots are gone"
    with scenarios {
  with_tool(() => {
    grouped = "morning 9:00 10:30 1\nadd A Spanish\nadd B Spanish\nadd C\ngroup"
    expect_ending(typing([grouped, "morning 8:30 10:30", "show", "morning 9:30 11:00"]), """
      The morning is 08:30-10:30, up to 1 hearing in a slot.
      Morning calendar, 08:30-10:30

      08:30-09:00  open
      09:00-09:30  interpreters: Spanish
        B  Spanish
      09:30-10:00  interpreters: Spanish
        A  Spanish
      10:00-10:30  no interpreter
        C  English

      Interpreter blocks: 1 hour
        09:00-10:00  Spanish  1 hour
      The morning is 09:30-11:00, up to 1 hearing in a slot.
      B is now in the 10:30-11:00 slot.
      """)
  })
}

test "there's no calendar to show while a deadline can't be met" with scenarios {
  with_tool(() => {
    problem = """
      C has to be heard by 01:30, but the first slot ends at 09:30.
      To make room, use: morning START END N
      """
    result = after_grouping(["custody C 1:30", "show", "custody C 13:30"])
    expect result.stderr == "{problem}\n"
    expect result.stdout.contains("The calendar is withdrawn until the cases fit.\n{problem}")
    expect result.stdout.ends_with("The cases fit again, so the calendar is back.\n")
  })
}

test "a withdrawn calendar comes back with its times, if the morning starts earlier"
    with scenarios {
  with_tool(() => {
    expect_ending(
      after_grouping(["custody D 9:00", "morning 8:30 10:30"]),
      "The cases fit again, so the calendar is back.\nD is now in the 08:30-09:00 slot.",
    )
  })
}

test "a calendar is withdrawn for one reason and then another, and comes back each time"
    with scenarios {
  with_tool(() => {
    input = [
      "morning 9:00 10:00 1",
      "interpreter Mam 9:00 9:30",
      "add A",
      "add B",
      "custody A 9:30",
      "group",
      "custody B 9:45",
      "release B",
      "add C Mam",
      "remove A",
    ]
    stdout = """
      The morning is 09:00-10:00, up to 1 hearing in a slot.
      The Mam interpreter is available 09:00-09:30.
      A  English
      B  English
      A  English  in custody, by 09:30
      Morning calendar, 09:00-10:00

      09:00-09:30  no interpreter
        A  English  in custody, by 09:30
      09:30-10:00  no interpreter
        B  English

      Interpreter blocks: 0 hours
      B  English  in custody, by 09:45
      The calendar is withdrawn until the cases fit.
      A, B have to be heard by 09:30, but there's only room for 1 hearing by then.
      To make room, use: morning START END N
      B  English
      The cases fit again, so the calendar is back.
      C  Mam
      The calendar is withdrawn until the cases fit.
      There are 3 hearings, but the morning only has room for 2.
      To make room, use: morning START END N
      A is off the docket.
      The cases fit again, so the calendar is back.
      C is now in the 09:00-09:30 slot.

      """
    expect typing(input) == CommandResult { stdout }
  })
}
