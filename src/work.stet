// The clerk's work, and how it stands against what was last published.
import ./calendar { Calendar }
import ./printout { calendar_text }
import ./session { Session, Stage }

// All that the console needs to carry on as if it had never been closed.
pub data Work { session: Session, published: Calendar? }

pub fn Work.empty() -> Work { Work { session: Session.new(), published: none } }

// Whether the published file would mislead its readers. This compares text, since they can't see a
// change to what isn't printed, such as a slot's capacity.
pub fn Work.is_published_out_of_date(self) -> Bool {
  published = @published else return false
  :current(calendar) = @session.stage else return true
  calendar_text(calendar) != calendar_text(published)
}

// Whether the clerk has entered something that the published calendar doesn't have. This compares
// whole calendars, since a change that isn't printed is still one that quitting would lose.
pub fn Work.has_unpublished_changes(self) -> Bool {
  if @session.stage is :current(calendar) { return @published != calendar }
  not @session.docket.cases.is_empty() or not @session.morning.hours.is_empty()
}

// The work as it was before a command. A large docket takes time to copy, and until something is
// published, only changes to the calendar are reported.
pub type Snapshot = unpublished(Stage) | published(Session)

pub fn Work.snapshot(self) -> Snapshot {
  if @published is none { :unpublished(@session.stage) } else { :published(@session) }
}

pub fn Snapshot.stage(self) -> read Stage {
  match self {
    :unpublished(stage) => stage
    :published(session) => session.stage
  }
}

// Whether something had been published by the time of the snapshot, and the work has changed since.
pub fn Work.has_changed_after_publishing(self, before: Snapshot) -> Bool {
  before is :published(earlier) and @session.has_changed_since(earlier)
}
