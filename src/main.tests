// These tests run the real main on a simulated machine.
import server/scenarios { CommandResult, run_command }

fn with_tool(scene: fn()) { scenarios.run(main, autostart: false, scene) }

// Pipes these lines to the program.
fn typing(lines: [Str]) -> CommandResult { run_command("", input: lines.join("\n")) }

fn expect_ending(result: CommandResult, ending: Str) {
  expect result.stderr == "" and result.exit_code == 0
  expect result.stdout.last_bytes(ending.size + 1) == "{ending}\n"
}

test "cases are added, marked and listed" with scenarios {
  with_tool(() => {
    result = typing([
      "add cr-1 spanish",
      "",
      "ADD  CR-2\thaitian creole",
      "add CR-3",
      "add CR-4 Thai",
      "add CR-5",
      "join CR-1 cr-2 CR-4",
      "sever CR-4",
      "custody CR-2 9:45",
      "custody CR-3 10:00",
      "release CR-3",
      "language CR-4 English",
      "language CR-3 +Zapotec",
      "remove CR-5",
      "list",
      "quit",
      "add CR-6",
    ])
    expect_ending(result, """
      CR-1  Spanish         co-defendant in CR-1 et al.
      CR-2  Haitian Creole  co-defendant in CR-1 et al.; in custody, by 09:45
      CR-3  Zapotec
      CR-4  English
      4 cases on the docket.
      """)
  })
}

table Mistake  | line: Str        | message: Str {
  repeated     | "add a Thai"     | "A is already on the docket."
  unknown_case | "join A B C"     | "There's no case C."
  one_case     | "join A a"       | "Name at least two different cases."
  no_deadline  | "custody A"      | "Usage: custody CASE TIME"
  bad_time     | "custody A 9.30" | "\"9.30\" isn't a time. Use the 24-hour clock, as in 9:30 or 13:00."
  extra_word   | "remove A B"     | "Usage: remove CASE"
  no_command   | "ad C"           | "There's no command \"ad\". Type help for a list."
  escape       | "add \u{1b}[2J"  | "That line has a control character in it."
  bad_language | "add C Xx"       | "\"Xx\" isn't a known language. For a new one, type +Xx."
}

test "a mistake is explained, and changes nothing" with scenarios {
  mistake = each(Mistake.all)
  with_tool(() => {
    stdout = typing(["add A", "add B", "list"]).stdout
    expect typing(["add A", "add B", mistake.line, "list"])
      == CommandResult { exit_code: 1, stdout, stderr: "{mistake.message}\n" }
  })
}

test "a line that isn't text is refused" with scenarios {
  with_tool(() => {
    expect run_command("", input: [0xff, '\n'])
      == CommandResult { exit_code: 1, stderr: "That line isn't UTF-8 text.\n" }
  })
}
