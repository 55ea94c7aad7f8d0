// Publishes the calendar, by saving it as a text file.
import io
import ./calendar { Calendar }
import ./clerk { Clerk }
import ./commands { Refusal }
import ./printout

fn file_text(calendar: Calendar) -> Text { printout.calendar_text(calendar) + "\n" }

// Shows the calendar and any reminder, and asks before saving it. Returns false if the clerk says
// no.
pub fn publish(edit clerk: Clerk, calendar: Calendar, file: Path, reminder: Text?) -> Bool {
  claim before io.save(_, _) { last Clerk.confirm returned true }
  claim before io.save(path, saved) { path == file and saved == file_text(calendar).bytes }
  claim if succeeds { result == io.save returned _ }
  claim if succeeds { result == last Clerk.confirm returned true }
  claim never uses files except [files.read, io.save]

  Console.print(printout.calendar_text(calendar))
  if reminder is some(text) { Console.print(text) }
  is_replacing = io.exists(file) catch e { fail not_published(e) }
  warning = if is_replacing { ", replacing what's there" } else { "" }
  if not clerk.confirm("Publish this calendar to {file}{warning}?") { return false }
  io.save(file, file_text(calendar)) catch e { fail not_published(e) }
  true
}

fn not_published(error: io.Error) -> Refusal { Refusal { reason: "Couldn't publish: {error}" } }
