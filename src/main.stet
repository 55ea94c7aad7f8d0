// Reads the clerk's commands, a line at a time, until quit or the end of the input.
import cli
import error
import io
import ./clerk { Clerk }
import ./commands { Refusal }
import ./console { Desk }
import ./publishing
import ./roster { Roster }

// Publishing is the only way that the program changes a file, and only the desk publishes.
claim never uses files except [files.read, publishing.publish]
claim never uses publishing.publish except [Desk.publish]

// Builds a court's morning calendar, with cases grouped by language. Type help at its prompt.
data Options {
  cases: cli.File?,  // complete new case numbers from the list in FILE
  out: cli.File?,    // publish to FILE, and not to calendar.txt
}

Options is cli.Cli { cases as "-c --cases FILE", out as "-o --out FILE" }

const greeting = "Type help for the commands. Tab completes case numbers and languages."

fn read_roster(file: cli.File?, out: Path) -> Roster {
  path = file?.path() else return Roster.parse("")
  if io.is_same_file(path, out) {
    fail error.other("publishing would replace the list of cases")
  }

  Roster.parse(io.read(path)) catch Refusal(_) {
    fail error.other("the list of cases isn't plain text")
  }
}

// Returns false if a command from a pipe or a file was refused, since nobody may have seen that.
fn serve(options: Options) -> Bool {
  out: Path = options.out?.path() else "calendar.txt"
  var desk = Desk.new(read_roster(options.cases, out), out), clerk = Clerk.new(), all_done = true
  if clerk.is_at_terminal { Console.print(greeting) }
  while not desk.is_closed {
    line = clerk.next_command(typed => desk.complete(typed)) else {
      desk.quit(clerk)
      continue
    }

    desk.run(edit clerk, line) catch Refusal(refusal) {
      _ = Stdout.flush()
      io.print_error(refusal.reason)
      all_done = false
    }
  }

  all_done or clerk.is_at_terminal
}

fn main() -> u8 {
  options = cli.read<Options>("docket") catch e { return cli.report(e) }
  all_done = serve(options) catch e { return io.report(2, "docket: {e}") }
  if all_done { 0 } else { 1 }
}
