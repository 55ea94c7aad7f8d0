// Helpers for the tests in this folder, which run the real main on a simulated machine.
import extra/tui
import server/scenarios { CommandResult, HostProcess, becomes_true, run_command, start_command }
import ../main

pub fn with_tool(scene: fn()) { scenarios.run(main.main, autostart: false, scene) }

// Pipes these lines to the program.
pub fn typing(lines: [Str], options: Str = "") -> CommandResult {
  run_command(options, input: lines.join("\n"))
}

// Pipes these lines to a program that keeps its work in day.draft.
pub fn drafting(lines: [Str]) -> CommandResult { typing(lines, "--draft day.draft") }

// Expects a run with no errors, whose last lines are these.
pub fn expect_ending(result: CommandResult, ending: Str) {
  expect result.stderr == "" and result.exit_code == 0
  expect result.stdout.last_bytes(ending.size + 1) == "{ending}\n"
}

// Gives more lines to a program that's still running, and waits for it to carry them out.
pub fn enter(app: HostProcess, lines: Str) {
  app.type_text(lines)
  expect app.wait_for_exit(1s) is none
}

pub fn start_at_terminal(arguments: Str) -> HostProcess {
  app = start_command(arguments, has_terminal: true)
  press(app, "", "docket>")
  app
}

pub fn screen(app: HostProcess) -> Text {
  var pane = tui.Pane.new(80, 24, 0)
  _ = pane.push(app.terminal_output().bytes)
  pane.frame(0).text()
}

// Types the keys, and waits for the screen to show the text.
pub fn press(app: HostProcess, keys: Str, expected: Str) {
  app.type_text(keys)
  _ = becomes_true(1s, () => screen(app).contains(expected))
  expect screen(app).contains(expected)
}

// Returns the keys that a terminal sends when this text is pasted.
pub fn pasted(text: Str) -> Text { "\u{1b}[200~{text}\u{1b}[201~" }

// The commands for a morning that many tests start from, and the calendar that they make.
pub const busy_morning = """
  morning 9:00 10:30 2
  add A Spanish
  add B Korean
  add C Spanish
  add D Korean
  add E
  join A B
  custody C 9:45
  custody E 9:30
  group
  """

pub const busy_calendar = """
  Morning calendar, 09:00-10:30

  09:00-09:30  interpreters: Spanish
    C  Spanish  in custody, by 09:45
    E  English  in custody, by 09:30
  09:30-10:00  interpreters: Korean, Spanish
    A  Spanish  co-defendant in A et al.
    B  Korean   co-defendant in A et al.
    D  Korean
  10:00-10:30  open

  Interpreter blocks: 2 hours
    09:00-10:00  Spanish  1 hour
    09:30-10:30  Korean   1 hour
  """

pub fn after_grouping(lines: [Str]) -> CommandResult { typing([busy_morning, lines.join("\n")]) }
