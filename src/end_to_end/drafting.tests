// Keeping the work in a draft, and carrying on from one.
import server/scenarios {
  CommandResult, check_all_or_nothing, read_file, set_disk_fault, start_command, write_file,
}
import ./driver { busy_morning, drafting, enter, expect_ending, typing, with_tool }

test "a draft carries on as if the console had never closed" with scenarios {
  with_tool(() => {
    first = [
      "morning 9:00 10:00 2\nadd A Spanish\nadd B Korean\nadd C\njoin A B\ncustody B 9:30",
      "group\npublish\ny\nmove C 9:30",
    ]
    result = drafting(first)
    expect result.stdout.starts_with("The morning is 09:00-10:00")
    expect_ending(result, """
      Published to calendar.txt.
      C is now in the 09:30-10:00 slot.
      The published calendar is out of date.
      """)
    expect drafting(["morning", "show", "group", "n", "move C 9:00"]) == CommandResult {
      stdout: """
        Opened day.draft: 3 cases.
        The published calendar is out of date.
        The morning is 09:00-10:00, up to 2 hearings in a slot.
        Morning calendar, 09:00-10:00

        09:00-09:30  interpreters: Korean, Spanish
          A  Spanish  co-defendant in A et al.
          B  Korean   co-defendant in A et al.; in custody, by 09:30
        09:30-10:00  no interpreter
          C  English

        Interpreter blocks: 2 hours
          09:00-10:00  Korean   1 hour
          09:00-10:00  Spanish  1 hour
        Group again, and undo your moves? [y/N]
        The calendar is unchanged.
        C is now in the 09:00-09:30 slot.

        """,
    }
  })
}

test "a command that says what's already so changes neither the calendar nor the draft"
    with scenarios {
  line = each(
    "sever C",
    "sever E",
    "join A B",
    "join B A",
    "language C spanish",
    "custody C 9:45",
    "release A",
    "morning 9:00 10:30 2",
    "interpreter Korean any",
  )
  meanwhile = each("", "custody D 9:00")
  with_tool(() => {
    _ = drafting([busy_morning, "publish", "y", meanwhile])
    saved = read_file("day.draft")
    expect drafting([line]).exit_code == 0 and read_file("day.draft") == saved
  })
}

test "a draft from before there were hours opens with none, and then keeps them" with scenarios {
  cases = `"cases":[{"number":"A","language":"Spanish","hearing":0},{"number":"B","hearing":1}]`
  morning = `"morning":{"start":540,"slot_count":3,"capacity":2}`
  calendar = "\{{morning},{cases},\"slots\":[0,0]}"
  with_tool(() => {
    write_file(
      "day.draft",
      `{"docket":{`
        + cases
        + `,"next_hearing":2},`
        + morning
        + `,"calendar":`
        + calendar
        + `,"has_moves":false,"published":`
        + calendar
        + "}",
    )
    expect drafting(["interpreter +Zapotec 9:00 9:30", "add C zapotec"]) == CommandResult {
      stdout: """
        Opened day.draft: 2 cases.
        The Zapotec interpreter is available 09:00-09:30.
        C  Zapotec
        B is now in the 09:30-10:00 slot.
        C is now in the 09:00-09:30 slot.
        The published calendar is out of date.

        """,
    }

    expect drafting(["remove C", "interpreter Spanish 8:00 9:30", "interpreter", "show"])
      == CommandResult {
        stdout: """
          Opened day.draft: 3 cases.
          The published calendar is out of date.
          C is off the docket.
          The published calendar is out of date.
          The Spanish interpreter is available 08:00-09:30.
          The published calendar is out of date.
          The Spanish interpreter is available 08:00-09:30.
          The Zapotec interpreter is available 09:00-09:30.
          Morning calendar, 09:00-10:30

          09:00-09:30  interpreters: Spanish
            A  Spanish
          09:30-10:00  no interpreter
            B  English
          10:00-10:30  open

          Interpreter blocks: 1 hour
            08:30-09:30  Spanish  1 hour

          """,
      }
  })
}

test "a file that isn't a draft stops the program at the start, and is untouched" with scenarios {
  contents = each("Call the interpreters' office.\n", "", "\{}")
  with_tool(() => {
    write_file("notes.txt", contents)
    expect typing(["add A Spanish"], "--draft notes.txt") == CommandResult {
      exit_code: 2,
      stderr: "docket: can't use notes.txt as a draft: it isn't a whole draft\n",
    }

    expect read_file("notes.txt") == contents
  })
}

table Clash     | options: Str {
  usual_out     | "--draft calendar.txt"
  named_out     | "--draft day.draft --out day.draft"
  spelled_apart | "--draft ./day.draft --out day.draft"
  cases         | "--draft day.draft --cases day.draft"
}

test "a draft can't be the published file or the list, even before it exists" with scenarios {
  (clash, exists) = (each(Clash.all), each(false, true))
  name = clash.options.words().get(1) else panic("it's the second word")
  with_tool(() => {
    if exists { _ = typing(["add A"], "--draft {name} --out elsewhere") }

    before = read_file(name.trim_prefix("./"))
    expect (before is not none) == exists
    expect typing(["add B", "group", "publish", "y"], clash.options) == CommandResult {
      exit_code: 2,
      stderr: "docket: can't use {name} as a draft: it is also the published file or the list of cases\n",
    }

    expect read_file(name.trim_prefix("./")) == before
  })
}

test "a change that isn't saved stands, and the next one tries again" with scenarios {
  with_tool(() => {
    app = start_command("--draft day.draft")
    enter(app, "add A\n")
    set_disk_fault(:full)
    enter(app, "add B\nlist\n")
    expect app.stdout().ends_with("2 cases on the docket.\n")
    expect app.stderr().starts_with("Your work isn't saved: ") and app.stderr().lines().size == 1

    set_disk_fault(:ok)
    expect drafting([]).stdout == "Opened day.draft: 1 case.\n"
    enter(app, "add C\n")
    app.close_input()
    expect app.wait_for_exit(1s) == 1
    expect drafting([]).stdout == "Opened day.draft: 3 cases.\n"
  })
}

test "whatever fails while saving, the draft is the old one or the new one" with scenarios {
  with_tool(() => {
    write_file("calendar.txt", "yesterday's")
    _ = drafting([busy_morning])
    check_all_or_nothing("--draft day.draft", input: "custody D 10:00\n")
    expect read_file("calendar.txt") == "yesterday's"
  })
}

test "an older draft's two spellings of a language stay apart until one is entered again"
    with scenarios {
  with_tool(() => {
    cases = `"cases":[{"number":"A","language":"K'iche'","hearing":0},`
      + `{"number":"B","language":"K’iche’","hearing":1}]`
    morning = `"morning":{"start":540,"slot_count":3,"capacity":4,`
      + `"hours":[{"language":"K'iche'","start":600,"end":660}]}`
    docket = "\"docket\":\{{cases},\"next_hearing\":2}"
    calendar = "\"calendar\":\{{morning},{cases},\"slots\":[2,0]}"
    write_file("old.draft", "\{{docket},{morning},{calendar},\"has_moves\":false}")
    input = ["show", "language B K’iche’", "show"]
    stdout = """
      Opened old.draft: 2 cases.
      Morning calendar, 09:00-10:30

      09:00-09:30  interpreters: K’iche’
        B  K’iche’
      09:30-10:00  open
      10:00-10:30  interpreters: K'iche'
        A  K'iche'

      Interpreter blocks: 2 hours
        09:00-10:00  K’iche’  1 hour
        10:00-11:00  K'iche'  1 hour
      B  K'iche'
      B is now in the 10:00-10:30 slot.
      Morning calendar, 09:00-10:30

      09:00-09:30  open
      09:30-10:00  open
      10:00-10:30  interpreters: K'iche'
        A  K'iche'
        B  K'iche'

      Interpreter blocks: 1 hour
        10:00-11:00  K'iche'  1 hour

      """
    expect typing(input, "--draft old.draft") == CommandResult { stdout }
  })
}
