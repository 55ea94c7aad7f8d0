// Tells the clerk what came of a command.
import ./docket { Docket, heard_with }
import ./plan { Shortage }
import ./printout
import ./roster { Roster }
import ./session { Session, Stage }
import ./work { Work }

fn print_lines(lines: [Text]) {
  for line in lines { Console.print(line) }
}

fn count_cases(docket: Docket) -> Text { docket.cases.size.with_noun("case", "cases") }

pub fn opened(file: Path, work: Work) {
  Console.print("Opened {file}: {count_cases(work.session.docket)}.")
  warn_if_out_of_date(work)
}

// Prints a case and its co-defendants as they now stand.
pub fn hearing(docket: Docket, at: Size) {
  members = heard_with(docket.cases, at).map(member => docket.cases[member])
  print_lines(printout.case_lines(members))
}

pub fn cases(docket: Docket, roster: Roster) {
  print_lines(printout.case_lines(docket.cases))
  Console.print("{count_cases(docket)} on the docket.")
  if roster.reminder(docket) is some(reminder) { Console.print(reminder) }
}

pub fn morning(session: Session) {
  Console.print("The morning is {printout.describe_morning(session.morning)}.")
}

pub fn hours(session: Session) { print_lines(printout.hours_lines(session.morning)) }

pub fn explain(session: Session, shortage: Shortage) -> Text {
  printout.explain_shortage(session.morning, session.docket.cases, shortage)
}

// Says what a command did to the calendar, so that no case moves unnoticed.
pub fn changes(before: Stage, session: Session) {
  match (before, session.stage) {
    (:current(was), :current(now)) => print_lines(printout.changes(was, now))
    (:current(_), :withdrawn(_, _, shortage)) => {
      Console.print("The calendar is withdrawn until the cases fit.\n{explain(session, shortage)}")
    }
    (:withdrawn(was, _, _), :current(now)) => {
      Console.print("The cases fit again, so the calendar is back.")
      print_lines(printout.changes(was, now))
    }
    else => {}
  }
}

pub fn warn_if_out_of_date(work: Work) {
  if work.is_published_out_of_date() { Console.print("The published calendar is out of date.") }
}
