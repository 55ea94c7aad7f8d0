// Reads the clerk's commands, a line at a time, until quit or the end of the input.
import cli
import io
import ./clerk { Clerk }
import ./commands { Refusal }
import ./completion
import ./console { Desk }
import ./publishing

// Publishing is the only way that the program changes a file.
claim never uses files except [files.read, publishing.publish]

// Builds a court's morning calendar, with cases grouped by language. Type help at its prompt.
data Options {
  out: cli.File?,  // publish to FILE, and not to calendar.txt
}

Options is cli.Cli { out as "-o --out FILE" }

const greeting = "Type help for the commands. Tab completes case numbers and languages."

// Returns false if a command from a pipe or a file was refused, since nobody may have seen that.
fn serve(options: Options) -> Bool {
  out: Path = options.out?.path() else "calendar.txt"
  var desk = Desk.new(out), clerk = Clerk.new(), all_done = true
  if clerk.is_at_terminal { Console.print(greeting) }
  while not desk.is_closed {
    line = clerk.next_command(typed => completion.complete(typed, desk.session.docket)) else {
      desk.quit(clerk)
      continue
    }

    desk.run(edit clerk, line) catch Refusal(refusal) {
      _ = Stdout.flush()
      io.print_error(refusal.reason)
      all_done = false
    }
  }

  all_done or clerk.is_at_terminal
}

fn main() -> u8 {
  options = cli.read<Options>("docket") catch e { return cli.report(e) }
  all_done = serve(options) catch e { return io.report(2, "docket: {e}") }
  if all_done { 0 } else { 1 }
}
