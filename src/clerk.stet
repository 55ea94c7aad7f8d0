// Asks the clerk for commands and answers, which are read as plain lines.
import io
import ./commands { Refusal }

pub type Clerk { input: io.Reader }

pub fn Clerk.new() -> Clerk { Clerk { input: io.stdin() } }

// Returns none at the end of the input.
pub fn Clerk.next_command(edit self) -> List<u8>? { @input.read_line() }

// Returns "" at the end of the input, which cancels as an empty line does.
fn Clerk.read_answer(edit self) -> Text {
  line = @input.read_line() else return ""
  commands.read_words(line).join(" ")
}

// Returns the position of a choice, or none if the clerk cancels.
pub fn Clerk.choose(edit self, question: Str, choices: [Text]) -> Size? {
  for at, choice in choices { Console.print("{"{at + 1}".pad_start(3)}. {choice}") }
  Console.print("{question} [1-{choices.size}]")
  answer = @read_answer()
  if answer.is_empty() { return none }
  if answer.to_int() is some(number) and 1 <= number <= choices.size { return number - 1 }
  fail Refusal { reason: "Expected a number from 1 to {choices.size}, but got \"{answer}\"." }
}

// Only a yes returns true.
pub fn Clerk.confirm(edit self, question: Str) -> Bool {
  Console.print("{question} [y/N]")
  answer = @read_answer()
  match answer.lower_ascii() {
    "y" | "yes" => true
    "" | "n" | "no" => false
    else => fail Refusal { reason: "Expected yes or no, but got \"{answer}\"." }
  }
}
