// Entering cases, and the day's list of them.
import server/scenarios { CommandResult, read_file, run_command, write_file }
import ./driver { expect_ending, pasted, press, start_at_terminal, typing, with_tool }

test "cases are added, marked and listed" with scenarios {
  with_tool(() => {
    result = typing([
      "add cr-1 spanish",
      "",
      "ADD  CR-2\thaitian creole",
      "add CR-3",
      "add CR-4 Thai",
      "add CR-5",
      "join CR-1 cr-2 CR-4",
      "sever CR-4",
      "custody CR-2 9:45",
      "custody CR-3 10:00",
      "release CR-3",
      "language CR-4 English",
      "language CR-3 +Zapotec",
      "remove CR-5",
      "list",
      "quit",
      "add CR-6",
    ])
    expect_ending(result, """
      CR-1  Spanish         co-defendant in CR-1 et al.
      CR-2  Haitian Creole  co-defendant in CR-1 et al.; in custody, by 09:45
      CR-3  Zapotec
      CR-4  English
      4 cases on the docket.
      """)
  })
}

test "an invisible character in a pasted name doesn't make a second case or language"
    with scenarios {
  with_tool(() => {
    result = typing(["add CR-1 Thai", "add CR-1\u{200b} Thai", "list"])
    expect result.stderr == "CR-1 is already on the docket.\n"
    expect result.stdout.ends_with("1 case on the docket.\n")
    expect_ending(
      typing(["add A +Zapotec", "add B +Zapo\u{ad}tec", "group"]),
      "Interpreter blocks: 1 hour\n  09:00-10:00  Zapotec  1 hour",
    )
  })
}

test "a number that's pasted with a dash is the one that's typed with a hyphen" with scenarios {
  with_tool(() => {
    expect typing(["add CR\u{2013}1 Spanish", "add CR-1", "custody CR\u{2212}1 10:00", "list"])
      == CommandResult {
        exit_code: 1,
        stdout: """
          CR-1  Spanish
          CR-1  Spanish  in custody, by 10:00
          CR-1  Spanish  in custody, by 10:00
          1 case on the docket.

          """,
        stderr: "CR-1 is already on the docket.\n",
      }
  })
}

test "a dash is a hyphen wherever a number is read" with scenarios {
  typed = each("cr\u{2013}é1", "cr\u{2212}é1", pasted("CR\u{2011}É1"))
  with_tool(() => {
    write_file("today.txt", "CR\u{2014}É10\nCR\u{2014}É11\n")
    app = start_at_terminal("--cases today.txt")
    press(app, "add A\radd {typed}0\t\r", "CR-É10  English")
    press(app, "list\r", "On the day's list, but not added: CR-É11")
    press(app, "add {typed}\r", "CR-É1  English")
    press(app, "remove {typed}0\r", "CR-É10 is off the docket.")
    press(app, "morning 9:00 10:00 2\rgroup\radd X\r", "X is now in the 09:30-10:00 slot.")
    press(app, "move X 9:00\r", "Trade places with which case?")
    press(app, "{typed}\r", "CR-É1 is now in the 09:30-10:00 slot.")
    press(app, "move\r", "Move which case?")
    press(app, "{typed}\r", "Move CR-É1 to which slot?")
  })
}

test "a language is the same with a curly apostrophe or a dash in it" with scenarios {
  with_tool(() => {
    result = typing([
      "morning 9:00 11:00",
      "interpreter K'iche' 10:00 11:00",
      "add A K'iche'",
      "add B K’iche’",
      "add C +kʼiche‘",
      "group",
      "add D +Serbo-Croatian",
      "language D Serbo–Croatian",
      "interpreter",
    ])
    expect_ending(result, """
      09:00-09:30  open
      09:30-10:00  open
      10:00-10:30  interpreters: K'iche'
        A  K'iche'
        B  K'iche'
        C  K'iche'
      10:30-11:00  open

      Interpreter blocks: 1 hour
        10:00-11:00  K'iche'  1 hour
      D  Serbo-Croatian
      D is now in the 09:00-09:30 slot.
      D  Serbo-Croatian
      The K'iche' interpreter is available 10:00-11:00.
      """)
  })
}

test "the day's list completes new cases, and shows those left out" with scenarios {
  with_tool(() => {
    write_file("today.txt", "\u{feff}CR-107\nTR-9\n")
    app = start_at_terminal("--cases today.txt")
    press(app, "add 17\t thai\r", "CR-107  Thai")
    press(app, "group\rpublish\r", "On the day's list, but not added: TR-9")
  })
}

test "the day's list doesn't limit what's added or published" with scenarios {
  with_tool(() => {
    write_file("today.txt", "CR-107\nTR-9\n")
    result = typing(["add tr-9", "add X", "list", "group", "publish", "y"], "--cases today.txt")
    expect result.stdout.contains(
      "2 cases on the docket.\nOn the day's list, but not added: CR-107\n"
    )
    expect_ending(result, "Published to calendar.txt.")
    expect read_file("calendar.txt") is some(text)
      and text.contains("  TR-9  English\n  X     English")
  })
}

test "a case's title on the day's list isn't taken for more numbers" with scenarios {
  with_tool(() => {
    write_file("day.txt", "CR-1 People v. Ruiz\n\n  CR\u{2011}2\tPeople v. Smith\n")
    expect_ending(
      typing(["add CR\u{2013}1 Spanish", "list"], "--cases day.txt"),
      "1 case on the docket.\nOn the day's list, but not added: CR-2",
    )
  })
}

test "a list that can't be used stops the program at the start" with scenarios {
  with_tool(() => {
    write_file("today.txt", "CR-107\n")
    write_file("binary", "\u{0}")
    expect run_command("-c today.txt -o today.txt") == CommandResult {
      exit_code: 2,
      stderr: "docket: publishing would replace the list of cases\n",
    }

    expect run_command("-c binary")
      == CommandResult { exit_code: 2, stderr: "docket: the list of cases isn't plain text\n" }
    expect run_command("-c nothing")
      == CommandResult { exit_code: 2, stderr: "docket: \"nothing\": no such file or folder\n" }
  })
}
