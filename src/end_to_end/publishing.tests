// Publishing, and saying when the published calendar is out of date.
import server/scenarios { CommandResult, check_all_or_nothing, read_file, write_file }
import ./driver {
  after_grouping, busy_calendar, busy_morning, expect_ending, pasted, press, start_at_terminal,
  typing, with_tool,
}

test "a yes publishes the calendar that was shown" with scenarios {
  with_tool(() => {
    question = "Publish this calendar to calendar.txt? [y/N]"
    result = after_grouping(["publish", each("y", "YES")])
    expect_ending(result, "{busy_calendar}\n{question}\nPublished to calendar.txt.")
    expect read_file("calendar.txt") == "{busy_calendar}\n"
  })
}

test "no answer but a yes publishes the calendar" with scenarios {
  with_tool(() => {
    write_file("calendar.txt", "yesterday's")
    result = after_grouping(["publish", each("", "\n", "n", "no", "yes please", "quit")])
    expect result.stdout.contains("to calendar.txt, replacing what's there?")
    expect read_file("calendar.txt") == "yesterday's"
  })
}

test "at a terminal, Enter alone doesn't publish, and nor does a pasted yes" with scenarios {
  keys = each("publish\r", pasted("publish\ry") + "\r")
  with_tool(() => {
    app = start_at_terminal("")
    press(app, "add A\rgroup\r{keys}", "Publish this calendar")
    press(app, "\r", "Nothing was published.")
    expect read_file("calendar.txt") is none
  })
}

test "a withdrawn calendar isn't published" with scenarios {
  with_tool(() => {
    expect after_grouping(["custody D 9:30", "publish", "y"]).exit_code == 1
    expect read_file("calendar.txt") is none
  })
}

test "each change that leaves the published calendar out of date says so" with scenarios {
  with_tool(() => {
    result = typing([
      "morning 9:00 10:00 2\nadd A Spanish\ngroup\npublish\ny",
      "move A 9:30",
      "list",
      "move A 9:00",
      "morning 9:00 10:00 3",
      "custody A 9:00",
      "release A",
    ])
    expect_ending(result, """
      Published to calendar.txt.
      A is now in the 09:30-10:00 slot.
      The published calendar is out of date.
      A  Spanish
      1 case on the docket.
      A is now in the 09:00-09:30 slot.
      The morning is 09:00-10:00, up to 3 hearings in a slot.
      A  Spanish  in custody, by 09:00
      The calendar is withdrawn until the cases fit.
      A has to be heard by 09:00, but the first slot ends at 09:30.
      To make room, use: morning START END N
      The published calendar is out of date.
      A  Spanish
      The cases fit again, so the calendar is back.
      """)
  })
}

test "the session goes on if the file can't be saved" with scenarios {
  with_tool(() => {
    result = typing([busy_morning, "publish", "y", "show"], "--out nowhere/monday.txt")
    expect result.exit_code == 1 and result.stderr.starts_with("Couldn't publish: ")
    expect result.stdout.ends_with("[y/N]\n{busy_calendar}\n")
  })
}

test "whatever fails, the file holds the old calendar or the new one" with scenarios {
  with_tool(() => {
    write_file("monday.txt", "yesterday's")
    check_all_or_nothing("--out monday.txt", input: "add A Thai\ngroup\npublish\ny\n")
  })
}

test "publishing names the cases left out, and the file that it would replace" with scenarios {
  with_tool(() => {
    write_file("day.txt", "CR-1 People v. Vang\nCR-2\nCR-3\n")
    write_file("monday.txt", "Last week's calendar\n")
    input = [
      "morning 9:00 9:30", "add cr-1 lao", "group", "publish", "no", "publish", "YES", "quit",
      "add CR-2",
    ]
    stdout = """
      The morning is 09:00-09:30, up to 4 hearings in a slot.
      CR-1  Lao
      Morning calendar, 09:00-09:30

      09:00-09:30  interpreters: Lao
        CR-1  Lao

      Interpreter blocks: 1 hour
        09:00-10:00  Lao  1 hour
      Morning calendar, 09:00-09:30

      09:00-09:30  interpreters: Lao
        CR-1  Lao

      Interpreter blocks: 1 hour
        09:00-10:00  Lao  1 hour
      On the day's list, but not added: CR-2, CR-3
      Publish this calendar to monday.txt, replacing what's there? [y/N]
      Nothing was published.
      Morning calendar, 09:00-09:30

      09:00-09:30  interpreters: Lao
        CR-1  Lao

      Interpreter blocks: 1 hour
        09:00-10:00  Lao  1 hour
      On the day's list, but not added: CR-2, CR-3
      Publish this calendar to monday.txt, replacing what's there? [y/N]
      Published to monday.txt.

      """
    expect typing(input, "--cases day.txt --out monday.txt") == CommandResult { stdout }
  })
}
