// What a draft holds, and how it's written. Anyone may have edited the file, so a calendar that's
// read from one is checked as a move is.
import json { Json }
import ./calendar { Calendar }
import ./docket { Case, Docket }
import ./languages { court_language }
import ./morning { Hours, Minute, Morning, Slot }
import ./session { Session }
import ./spelling { is_case_number, is_phrase }
import ./work { Work }

pub table Flaw | message: Str {
  not_whole    | "it isn't a whole draft"
  broken_rule  | "it breaks a rule of the calendar"
}

data SavedCalendar { morning: Morning, cases: List<Case>, slots: List<Slot> }

// `calendar` is the latest one, which has other cases or another morning if it's withdrawn. It may
// then be waiting for a `delay`.
data SavedWork {
  docket: Docket,
  morning: Morning,
  calendar: SavedCalendar?,
  delay: Minute = 0,
  has_moves: Bool,
  published: SavedCalendar?,
}

SavedWork is Json { is_saved = true }

// No clerk could enter this many hearings, and counting on from far beyond it could overflow.
const unreachable_hearing = 1 << 62

fn saved_calendar(calendar: Calendar) -> SavedCalendar {
  SavedCalendar { morning: calendar.morning, cases: calendar.cases, slots: calendar.slots }
}

fn saved_work(work: Work) -> SavedWork {
  SavedWork {
    docket: work.session.docket,
    morning: work.session.morning,
    calendar: work.session.latest_calendar().map(calendar => saved_calendar(calendar)),
    delay: work.session.pending_delay(),
    has_moves: work.session.has_moves,
    published: work.published.map(calendar => saved_calendar(calendar)),
  }
}

fn restored_calendar(saved: SavedCalendar?) -> Calendar? {
  some(SavedCalendar { morning, cases, slots }) = saved else return none
  if slots.size != cases.size { fail Flaw.broken_rule }
  Calendar.new(morning, cases, slots) catch _ { fail Flaw.broken_rule }
}

fn restored_work(saved: SavedWork) -> Work {
  latest = restored_calendar(saved.calendar)
  session = Session.restore(saved.docket, saved.morning, latest, saved.delay, saved.has_moves)
    else fail Flaw.broken_rule
  Work { session, published: restored_calendar(saved.published) }
}

// Whether the console could have read this case, so that it's safe to print and can be named again.
fn could_be_typed(case: Case) -> Bool {
  is_case_number(case.number) and (case.language.map(language => is_phrase(language)) else true)
}

fn is_interpreted(language: Str) -> Bool { is_phrase(language) and language != court_language }

// Whether the console could have set these hours, which it keeps in order, one to a language.
fn could_be_set(hours: [Hours]) -> Bool {
  hours.all(given => is_interpreted(given.language))
    and every i in 1..hours.size { hours[i - 1].language < hours[i].language }
}

fn could_be_entered(saved: SavedWork) -> Bool {
  0 <= saved.docket.next_hearing < unreachable_hearing
    and saved.docket.cases.all(could_be_typed)
    and (saved.calendar?.cases else []).all(could_be_typed)
    and (saved.published?.cases else []).all(could_be_typed)
    and could_be_set(saved.morning.hours)
    and could_be_set(saved.calendar?.morning.hours else [])
    and could_be_set(saved.published?.morning.hours else [])
}

pub fn encode(work: Work) -> Text { json.encode(saved_work(work)) }

pub fn decode(contents: [u8]) -> Work fails Flaw {
  saved = json.decode_saved<SavedWork>(contents) catch _ { fail Flaw.not_whole }
  if not could_be_entered(saved) { fail Flaw.not_whole }
  restored_work(saved)
}

// Why a calendar is withdrawn isn't saved, but worked out again.
spec fn is_same_work(first: Work, second: Work) -> Bool {
  first.session.docket == second.session.docket
    and first.session.morning == second.session.morning
    and first.session.latest_calendar() == second.session.latest_calendar()
    and (first.session.stage is :current(_)) == (second.session.stage is :current(_))
    and first.session.pending_delay() == second.session.pending_delay()
    and first.session.has_moves == second.session.has_moves
    and first.published == second.published
}

proof fn is_restored(work: Work) {
  claim is_same_work(restored_work(saved_work(work)), work) catch _ { false }
}

pub proof fn reads_back(work: Work) {
  require could_be_entered(saved_work(work))
  claim is_same_work(decode(encode(work)), work) catch _ { false }

  is_restored(work)
}
