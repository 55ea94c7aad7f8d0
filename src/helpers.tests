// Helpers that the tests of several modules share.
import ./morning { Hours, Morning }
import ./session { Session }

// Returns the morning with these interpreters' hours, each as a language, a start and an end.
pub fn with_hours(take morning: Morning, periods: [(Str, Int, Int)]) -> Morning {
  for (language, start, end) in periods {
    morning.set_hours(language, Hours { language, start, end })
  }

  morning
}

pub fn set_hours(edit session: Session, language: Str, start: Int, end: Int) {
  session.set_morning(with_hours(session.morning, [(language, start, end)]))
}
