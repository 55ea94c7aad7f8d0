// Asks the clerk for commands and answers. At a terminal there's a line editor with completion, and
// there are menus. Anywhere else, as in a pipe, it reads plain lines.
import io
import screen_io { Interrupted, ScreenIo }
import system
import terminal { NoTerminal }
import extra/prompt
import extra/term_ui { Completions }
import ./commands { Refusal }
import ./menu { Menu }
import ./spelling

// `pending` has the lines of a pasted list of commands that have yet to run.
pub type Clerk {
  pub readonly is_at_terminal: Bool,
  piped: io.Reader,
  editor: prompt.Input,
  pending: Deque<Text>,
}

const label = "docket> "

pub fn Clerk.new() -> Clerk {
  Clerk {
    is_at_terminal: Terminal.is_terminal(:input),
    piped: io.stdin(),
    editor: prompt.Input.new(label, []),
    pending: Deque(),
  }
}

// Runs `ask` on the terminal's screen. Returns none if there's no screen that it can draw on.
fn on_screen<R: Owned, E>(ask: fn(terminal.PromptIo) -> R fails E) -> R? {
  if not Terminal.is_terminal(:input) { return none }
  terminal.prompt(ask) catch NoTerminal(_) { return none }
}

// A Reader stays at its end once it's there, but a terminal can be read again after Ctrl-D.
fn Clerk.read_line(edit self) -> List<u8>? {
  if @is_at_terminal { io.read_stdin_line(system.no_limit) } else { @piped.read_line() }
}

// Returns none at the end of the input. A line that's abandoned by Ctrl-C is an empty one.
pub fn Clerk.next_command(edit self, complete: fn(Str) -> Completions) -> List<u8>? {
  if @pending.is_empty() {
    match on_screen(screen => with ScreenIo = screen { @editor.read(complete) }) {
      some(:text(typed)) => for line in typed.lines() { @pending.push_back(line) }
      some(:interrupted) => {}
      some(:eof) => return none
      none => {
        if @is_at_terminal { io.write_stdout(label) }
        return @read_line()
      }
    }
  }

  line = @pending.pop_front() else Text()
  line.into_bytes()
}

// Returns the position of a choice, or none if the clerk cancels.
pub fn Clerk.choose(edit self, menu: Menu) -> Size? {
  on_screen(screen => with ScreenIo = screen { menu.select() }) else @choose_by_number(menu)
}

// Only a yes returns true.
pub fn Clerk.confirm(edit self, question: Str) -> Bool {
  on_screen(screen => {
    with ScreenIo = screen {
      prompt.confirm(question, false) catch Interrupted(_) { false }
    }
  }) else @confirm_by_line(question)
}

// Returns "" at the end of the input, which cancels as an empty line does.
fn Clerk.read_answer(edit self) -> Text {
  line = @read_line() else return ""
  spelling.read_phrase(line)
}

// A line's number comes first, if a case's is the same.
fn Clerk.choose_by_number(edit self, menu: Menu) -> Size? {
  count = menu.choices.size
  for at, choice in menu.choices { Console.print("{"{at + 1}".pad_start(3)}. {choice.line}") }
  Console.print("{menu.question} [1-{count}]")
  answer = @read_answer()
  if answer.is_empty() { return none }
  if answer.to_int() is some(number) and 1 <= number <= count { return number - 1 }
  if menu.find_case(answer) is some(at) { return at }
  fail Refusal { reason: "Expected a number from 1 to {count}, but got \"{answer}\"." }
}

fn Clerk.confirm_by_line(edit self, question: Str) -> Bool {
  Console.print("{question} [y/N]")
  answer = @read_answer()
  match answer.lower_ascii() {
    "y" | "yes" => true
    "" | "n" | "no" => false
    else => fail Refusal { reason: "Expected yes or no, but got \"{answer}\"." }
  }
}
