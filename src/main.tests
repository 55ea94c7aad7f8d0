// The prompt itself. The tests of each subject are in end_to_end/.
import server/scenarios { CommandResult, read_file, run_command }
import ./end_to_end/driver {
  expect_ending, pasted, press, screen, start_at_terminal, typing, with_tool,
}

table Mistake  | line: Str              | message: Str {
  repeated     | "add a Thai"           | "A is already on the docket."
  unknown_case | "join A B C"           | "There's no case C."
  one_case     | "join A a"             | "Name at least two different cases."
  no_deadline  | "custody A"            | "Usage: custody CASE TIME"
  bad_time     | "custody A 9.30"       | "\"9.30\" isn't a time. Use the 24-hour clock, as in 9:30 or 13:00."
  extra_word   | "remove A B"           | "Usage: remove CASE"
  no_command   | "ad C"                 | "There's no command \"ad\". Type help for a list."
  escape       | "add \u{1b}[2J"        | "That line has a control character in it."
  odd_morning  | "morning 9:00 9:45"    | "The morning has to be one or more 30-minute slots."
  no_room      | "morning 9:00 10:00 0" | "\"0\" isn't a number of hearings that a slot can hold."
  ungrouped    | "show"                 | "There's no calendar yet. Type group to make one."
  bad_language | "add C Xx"             | "\"Xx\" isn't a known language. For a new one, type +Xx."
}

test "a mistake is explained, and changes nothing" with scenarios {
  mistake = each(Mistake.all)
  with_tool(() => {
    stdout = typing(["add A", "add B", "list"]).stdout
    expect typing(["add A", "add B", mistake.line, "list"])
      == CommandResult { exit_code: 1, stdout, stderr: "{mistake.message}\n" }
  })
}

test "a line that isn't text is refused" with scenarios {
  with_tool(() => {
    expect run_command("", input: [0xff, '\n'])
      == CommandResult { exit_code: 1, stderr: "That line isn't UTF-8 text.\n" }
  })
}

test "help lists every command, and morning prints the hours" with scenarios {
  with_tool(() => {
    listed = typing(["help"]).stdout.lines().map(line => line.cut(' ').0).join(" ")
    expect listed
      == "add language join sever custody release remove list morning delay interpreter group show move publish help quit"
    expect_ending(typing(["morning"]), "The morning is 09:00-12:00, up to 4 hearings in a slot.")
    expect_ending(
      typing(["morning 8:00 9:00 1", "morning 13:15 14:45"]),
      "The morning is 13:15-14:45, up to 1 hearing in a slot.",
    )
  })
}

test "at a terminal, names complete, a menu moves a case, and a yes publishes" with scenarios {
  with_tool(() => {
    app = start_at_terminal("")
    press(app, "add cr-107 viet\t\r", "CR-107  Vietnamese")
    press(app, "add tr-9\r", "TR-9  English")
    press(app, "cus\t 17\t 10:00\r", "CR-107  Vietnamese  in custody, by 10:00")
    press(app, "group\r", "Interpreter blocks: 1 hour")
    press(app, "move\r", "> CR-107")
    expect screen(app).contains("\n09:00-09:30  CR-107  Vietnamese  in custody, by 10:00\n")
    press(app, "\r", "Move CR-107 to which slot?")
    press(app, "11:30\r", "Refused: CR-107 is in custody")
    press(app, "move\rtr\r", "Move TR-9 to which slot?")
    press(app, "\u{1b}[B\r", "TR-9 is now in the 09:30-10:00 slot.")
    press(app, "publish\r", "Publish this calendar to calendar.txt?")
    expect read_file("calendar.txt") is none
    press(app, "y\r", "Published to calendar.txt.")
    app.type_text("\u{4}")
    expect app.wait_for_exit(1s) == 0
    expect read_file("calendar.txt") is some(text)
      and text.contains("09:30-10:00  no interpreter\n  TR-9")
  })
}

test "Ctrl-C cancels a question, and not the session" with scenarios {
  with_tool(() => {
    app = start_at_terminal("")
    press(app, "add A\rgroup\rmove\r", "Move which case?")
    press(app, "\u{3}", "The calendar is unchanged.")
    press(app, "publish\r", "Publish this calendar")
    press(app, "\u{3}", "Nothing was published.")
    press(app, "remove A\u{3}list\r", "1 case on the docket.")
    expect read_file("calendar.txt") is none
  })
}

test "each line of a paste is a command" with scenarios {
  with_tool(() => {
    app = start_at_terminal("")
    press(app, pasted("add A Thai\radd B\rlist") + "\r", "2 cases on the docket.")
  })
}

test "help gives each command's usage, and a misspelled language gets a hint" with scenarios {
  with_tool(() => {
    input = ["help", "add A Spansh", "list"]
    stdout = """
      add CASE [LANGUAGE]                   add a case, and the language that it needs
      language CASE LANGUAGE                change a case's language; English needs no interpreter
      join CASE CASE...                     mark cases as co-defendants
      sever CASE                            part a case from its co-defendants
      custody CASE TIME                     mark a case as in custody, to be heard by TIME
      release CASE                          mark a case as not in custody
      remove CASE                           take a case off the docket
      list                                  print the cases
      morning [START END [N]]               set the morning's hours, and N hearings to a slot
      delay MINUTES                         start the morning and its hearings MINUTES later
      interpreter [LANGUAGE START END|any]  set or clear an interpreter's hours, or print them all
      group                                 make a calendar, with the cases grouped by language
      show                                  print the calendar
      move [CASE [TIME]]                    move a case to another slot; menus ask for the rest
      publish                               save the calendar to its file, after asking
      help                                  print this list
      quit                                  leave
      0 cases on the docket.

      """
    stderr = """
      "Spansh" isn't a known language. Did you mean Spanish? For a new one, type +Spansh.

      """
    expect typing(input) == CommandResult { exit_code: 1, stdout, stderr }
  })
}
