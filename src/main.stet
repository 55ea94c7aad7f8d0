// Reads the clerk's commands, a line at a time, until quit or the end of the input.
import cli
import io
import ./clerk { Clerk }
import ./commands { Refusal }
import ./console { Desk }

// Builds a court's morning calendar, with cases grouped by language. Type help at its prompt.
data Options {}

Options is cli.Cli

// Returns false if any command was refused.
fn serve() -> Bool {
  var desk = Desk.new(), clerk = Clerk.new(), all_done = true
  while not desk.is_closed {
    line = clerk.next_command() else break
    desk.run(edit clerk, line) catch Refusal(refusal) {
      _ = Stdout.flush()
      io.print_error(refusal.reason)
      all_done = false
    }
  }

  all_done
}

fn main() -> u8 {
  _ = cli.read<Options>("docket") catch e { return cli.report(e) }
  all_done = serve() catch e { return io.report(2, "docket: {e}") }
  if all_done { 0 } else { 1 }
}
