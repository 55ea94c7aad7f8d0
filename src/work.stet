// The clerk's work, and how it stands against what was last published.
import ./calendar { Calendar }
import ./printout { calendar_text }
import ./session { Session }

// All that the console needs to carry on as if it had never been closed.
pub data Work { session: Session, published: Calendar? }

pub fn Work.empty() -> Work { Work { session: Session.new(), published: none } }

// Whether the published file would mislead its readers. This compares text, since they can't see a
// change to what isn't printed, such as a slot's capacity.
pub fn Work.is_published_out_of_date(self) -> Bool {
  published = @published else return false
  :current(calendar) = @session.stage else return true
  calendar_text(calendar) != calendar_text(published)
}

// Whether the clerk has entered something that the published calendar doesn't have. This compares
// whole calendars, since a change that isn't printed is still one that quitting would lose.
pub fn Work.has_unpublished_changes(self) -> Bool {
  if @session.stage is :current(calendar) { return @published != calendar }
  not @session.docket.cases.is_empty() or not @session.morning.hours.is_empty()
}
