// Reads the clerk's commands, a line at a time, until quit or the end of the input.
import cli
import error
import io
import ./clerk { Clerk }
import ./commands { Refusal }
import ./console { Desk }
import ./draft_file { DraftFile }
import ./publishing
import ./roster { Roster }

// The program only changes a file by publishing or by saving the draft, and only the desk does so.
claim never uses files except [files.read, io.sync_parent, publishing.publish, DraftFile.save]
claim never uses DraftFile.save except [Desk.save]
claim never uses publishing.publish except [Desk.publish]

// Builds a court's morning calendar, with cases grouped by language. Type help at its prompt.
data Options {
  cases: cli.File?,  // complete new case numbers from the list in FILE
  out: cli.File?,    // publish to FILE, and not to calendar.txt
  draft: cli.File?,  // keep the work in FILE, and carry on from it
}

Options is cli.Cli {
  cases as "-c --cases FILE", out as "-o --out FILE", draft as "--draft FILE"
}

const greeting = "Type help for the commands. Tab completes case numbers and languages."

fn read_roster(file: cli.File?, out: Path) -> Roster {
  path = file?.path() else return Roster.parse("")
  if io.is_same_file(path, out) {
    fail error.other("publishing would replace the list of cases")
  }

  Roster.parse(io.read(path)) catch Refusal(_) {
    fail error.other("the list of cases isn't plain text")
  }
}

fn open_desk(options: Options, clerk: Clerk) -> Desk {
  out: Path = options.out?.path() else "calendar.txt"
  var others: List<Path> = [out]
  if options.cases is some(file) { others.push(file.path()) }
  var draft = options.draft.map(file => DraftFile.new(file.path(), others))
  opened = if edit draft is some(file) { file.open() } else { none }

  var desk = Desk.new(read_roster(options.cases, out), out, draft)
  if clerk.is_at_terminal { Console.print(greeting) }
  if opened is some(work) and draft is some(file) { desk.resume(file.path, work) }
  desk
}

// Returns false if the step fails, and tells the clerk why.
fn attempt<E>(step: fn() fails E | Refusal) -> Bool {
  step() catch Refusal(refusal) {
    _ = Stdout.flush()
    io.print_error(refusal.reason)
    return false
  }

  true
}

// Returns false if a command from a pipe or a file was refused or not saved, since nobody may have
// seen that.
fn serve(options: Options) -> Bool {
  var clerk = Clerk.new(), desk = open_desk(options, clerk), all_done = true
  while not desk.is_closed {
    line = clerk.next_command(typed => desk.complete(typed)) else {
      desk.end_input(clerk)
      continue
    }

    if not attempt(() => desk.run(edit clerk, line)) { all_done = false }
    if not attempt(() => desk.save()) { all_done = false }
  }

  all_done or clerk.is_at_terminal
}

fn main() -> u8 {
  options = cli.read<Options>("docket") catch e { return cli.report(e) }
  all_done = serve(options) catch e { return io.report(2, "docket: {e}") }
  if all_done { 0 } else { 1 }
}
