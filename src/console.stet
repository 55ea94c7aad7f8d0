// Carries out the clerk's commands.
part proofs/console

import extra/term_ui { Completions }
import ./calendar { Calendar, is_calendar }
import ./clerk { Clerk }
import ./commands { Command, Refusal }
import ./completion
import ./docket { Case, is_added, is_joined, is_severed }
import ./draft_file { DraftFile }
import ./morning { Capacity, Hours, Minute, Morning, Slot, are_hours_set, slot_minutes }
import ./moves
import ./operands {
  read_capacity, read_case, read_hours, read_interpreter, read_language, read_minutes, read_slot,
  read_time,
}
import ./printout
import ./publishing
import ./report
import ./roster { Roster }
import ./session { Session }
import ./spelling
import ./work { Work }

const unchanged = "The calendar is unchanged."

pub type Desk {
  work: Work = Work.empty(),
  pub readonly is_closed: Bool = false,
  roster: Roster,
  out: Path,
  draft: DraftFile?,
  was_warned: Bool = false,  // whether the last line was a quit that only gave a warning
}

pub fn Desk.new(take roster: Roster, take out: Path, take draft: DraftFile?) -> Desk {
  Desk { roster, out, draft }
}

// Carries on with the work that was opened from `file`.
pub fn Desk.resume(edit self, file: Path, take work: Work) {
  @work = work
  report.opened(file, @work)
}

// Saves any change to the draft, if there is one.
pub fn Desk.save(edit self) {
  claim (old @draft is not none) == DraftFile.save called
  claim before DraftFile.save(_, work) { work == old @work }
  claim @work == old @work

  if edit @draft is some(file) { file.save(@work) }
}

pub fn Desk.complete(self, typed: Str) -> Completions {
  completion.complete(typed, @work.session.docket, @work.session.morning.hours, @roster)
}

pub fn Desk.run(edit self, edit clerk: Clerk, line: [u8]) {
  claim if fails { @work.session == old @work.session and not @was_warned }

  // Only the very next line can confirm a quit. The warning is cleared before anything can refuse
  // this line or return early, so that a blank or mistyped one starts the count again too.
  follows_warning = replace(edit @was_warned, false)
  words = spelling.read_words(line)
  first = words.first() else return
  command = commands.read_command(first)
  before = @work.snapshot()
  @dispatch(edit clerk, command, words[1..], follows_warning)
  if command is not :group { report.changes(before.stage(), @work.session) }
  if @work.has_changed_after_publishing(before) { report.warn_if_out_of_date(@work) }
}

// The end of the input counts as a quit.
pub fn Desk.end_input(edit self, clerk: Clerk) { @quit(clerk, @was_warned) }

fn Desk.dispatch(
  edit self,
  edit clerk: Clerk,
  command: Command,
  operands: [Text],
  follows_warning: Bool,
) {
  // A command that's refused changes nothing, and only the commands for cases change the docket.
  claim if fails { @work.session == old @work.session }
  claim if command is not (:add | :language | :join | :sever | :custody | :release | :remove) {
    @work.session.docket == old @work.session.docket
  }

  // Each of those makes its own change, to the cases that it names.
  claim if succeeds { is_carried_out(command, operands, old @cases(), @cases()) }

  // The morning and the interpreters' hours are each changed only by their own commands.
  claim if command is not (:morning | :delay) {
    @work.session.morning
      == Morning { ..old @work.session.morning, hours: @work.session.morning.hours }
  }

  claim if command is :delay and succeeds {
    operands.first() is some(typed)
      and typed.parse_size_clamped() is some(minutes)
      and is_delayed(old @work.session, @work.session, minutes)
  }

  claim if command is not :interpreter {
    @work.session.morning.hours == old @work.session.morning.hours
  }

  // Looking at the calendar or publishing it doesn't change it.
  claim if command is :list | :show | :publish | :help | :quit {
    @work.session == old @work.session
  }

  claim if command is not :publish { publishing.publish never called }

  session = @work.session
  match (command, operands) {
    (:add, [number]) => @add(number, none)
    (:add, [number, _, ..]) => @add(number, read_language(session, operands[1..]))
    (:language, [number, _, ..]) =>
      @set_language(read_case(session.docket, number), read_language(session, operands[1..]))
    (:join, [_, _, ..]) => @join(operands.map(number => read_case(session.docket, number)))
    (:sever, [number]) => @sever(read_case(session.docket, number))
    (:custody, [number, time]) => @set_deadline(read_case(session.docket, number), read_time(time))
    (:release, [number]) => @set_deadline(read_case(session.docket, number), none)
    (:remove, [number]) => @remove(read_case(session.docket, number))
    (:list, []) => report.cases(session.docket, @roster)
    (:morning, []) => report.morning(session)
    (:morning, [start, end]) => @set_morning(start, end, session.morning.capacity)
    (:morning, [start, end, capacity]) => @set_morning(start, end, read_capacity(capacity))
    (:delay, [minutes]) => @delay(read_minutes(minutes))
    (:interpreter, []) => report.hours(session)
    (:interpreter, [_, .., last]) if last.lower_ascii() == "any" =>
      @set_hours(read_interpreter(session, operands[..operands.size - 1]), none)
    (:interpreter, [_, .., start, end]) => {
      language = read_interpreter(session, operands[..operands.size - 2])
      @set_hours(language, read_hours(language, start, end))
    }
    (:group, []) => @group(edit clerk)
    (:show, []) => @show()
    (:move, []) => @move(edit clerk, none, none)
    (:move, [number]) => @move(edit clerk, read_case(session.docket, number), none)
    (:move, [number, time]) =>
      @move(edit clerk, read_case(session.docket, number), read_slot(session.morning, time))
    (:publish, []) => @publish(edit clerk)
    (:help, []) => Console.print(commands.help_text())
    (:quit, []) => @quit(clerk, follows_warning)
    else => fail command.misused()
  }
}

fn Desk.calendar(self) -> Calendar {
  match @work.session.stage {
    :current(calendar) => calendar
    :ungrouped => fail Refusal { reason: "There's no calendar yet. Type group to make one." }
    :withdrawn(_, _, shortage) => fail Refusal { reason: report.explain(@work.session, shortage) }
  }
}

fn Desk.add(edit self, typed: Str, language: Text?) {
  claim fails == (old @cases()).any(case => case.number == spelling.case_number(typed))
  claim if succeeds {
    is_added(old @cases(), @cases(), spelling.case_number(typed), language)
  }

  number = spelling.case_number(typed)
  if @work.session.docket.find(number) is not none {
    fail Refusal { reason: "{number} is already on the docket." }
  }

  // allow(slow-guard): it only compares numbers, and is quick beside the rest of the command.
  @work.session.edit_docket((edit docket) => docket.add(number, language))
  report.hearing(@work.session.docket, @work.session.docket.cases.size - 1)
}

fn Desk.set_language(edit self, at: Size, language: Text?) {
  claim @cases() == (old @cases()).with_item_at(at, Case { ..(old @cases())[at], language })

  @work.session.edit_docket((edit docket) => docket.set_language(at, language))
  report.hearing(@work.session.docket, at)
}

fn Desk.join(edit self, members: [Size]) {
  claim fails == members.all(member => member == members[0])
  claim if succeeds { is_joined(old @cases(), @cases(), members) }

  if members.all(member => member == members[0]) {
    fail Refusal { reason: "Name at least two different cases." }
  }

  @work.session.edit_docket((edit docket) => docket.join_all(members))
  report.hearing(@work.session.docket, members[0])
}

fn Desk.sever(edit self, at: Size) {
  claim is_severed(old @cases(), @cases(), at)

  @work.session.sever(at)
  report.hearing(@work.session.docket, at)
}

fn Desk.set_deadline(edit self, at: Size, deadline: Minute?) {
  claim @cases() == (old @cases()).with_item_at(at, Case { ..(old @cases())[at], deadline })

  @work.session.edit_docket((edit docket) => docket.set_deadline(at, deadline))
  report.hearing(@work.session.docket, at)
}

fn Desk.remove(edit self, at: Size) {
  claim @cases() == (old @cases()).without(at)

  Console.print("{@work.session.docket.cases[at].number} is off the docket.")
  @work.session.edit_docket((edit docket) => docket.remove(at))
}

fn Desk.set_morning(edit self, start: Str, end: Str, capacity: Capacity) {
  morning = Morning.between(read_time(start), read_time(end), capacity)
    else fail Refusal { reason: "The morning has to be one or more {slot_minutes}-minute slots." }
  @work.session.set_morning(Morning { ..morning, hours: @work.session.morning.hours })
  report.morning(@work.session)
}

fn Desk.delay(edit self, minutes: Size) {
  claim fails == (old @work.session.morning.end() + minutes > 23 * 60 + 59)
  claim if fails { @work.session == old @work.session }
  claim @work.session.docket == old @work.session.docket
  claim if succeeds { is_delayed(old @work.session, @work.session, minutes) }

  // With no deadlines or interpreters' hours in the way, each case is heard just that much later.
  claim if succeeds
      and old @work.session.stage is :current(was)
      and was.morning.hours.is_empty()
      and was.cases.all(case => case.deadline is none) {
    @work.session.stage is :current(now)
      and now.cases == was.cases
      and every at, slot in was.slots {
        now.morning.start_of(now.slots[at]) == was.morning.start_of(slot) + minutes
      }
  }

  later = @work.session.morning.later_by(minutes)
    else fail Refusal { reason: "The morning can't end after 23:59." }
  @work.session.delay(later)
  report.morning(@work.session)
}

fn Desk.set_hours(edit self, language: Str, hours: Hours?) {
  claim are_hours_set(old @work.session.morning.hours, @work.session.morning.hours, language, hours)

  var morning = copy @work.session.morning
  morning.set_hours(language, hours)
  @work.session.set_morning(morning)
  Console.print(printout.describe_hours(language, hours))
}

fn Desk.group(edit self, edit clerk: Clerk) {
  if @work.session.docket.cases.is_empty() {
    fail Refusal { reason: "There are no cases to group." }
  }

  if @work.session.has_moves and not clerk.confirm("Group again, and undo your moves?") {
    return Console.print(unchanged)
  }

  @work.session.group() catch shortage {
    fail Refusal { reason: report.explain(@work.session, shortage) }
  }

  @show()
}

fn Desk.show(self) { Console.print(printout.calendar_text(@calendar())) }

// Asks for the case and the slot, where the clerk hasn't typed them.
fn Desk.move(edit self, edit clerk: Clerk, typed_case: Size?, typed_slot: Slot?) {
  claim before Desk.move_to(_, _, _, case, target) {
    (typed_case == case or (typed_case is none and moves.pick_case returned some(case)))
      and (typed_slot == target or (typed_slot is none and moves.pick_slot returned some(target)))
  }

  claim if Desk.move_to never called { @work.session == old @work.session }

  calendar = @calendar()
  if calendar.cases.is_empty() { fail Refusal { reason: "There are no cases to move." } }
  at = typed_case else moves.pick_case(edit clerk, calendar) else return Console.print(unchanged)
  slot =
    typed_slot else moves.pick_slot(edit clerk, calendar, at) else return Console.print(unchanged)
  if slot == calendar.slots[at] {
    return Console.print("{calendar.cases[at].number} is already in that slot.")
  }

  @move_to(edit clerk, calendar, at, slot)
}

fn Desk.move_to(edit self, edit clerk: Clerk, calendar: Calendar, at: Size, slot: Slot) {
  proved require @work.session.stage is :current(shown) and shown == calendar

  // Unless the move is canceled or refused, it's made, and it changes nothing else.
  claim if succeeds and not (moves.propose returned none) {
    @work.session.stage is :current(moved) and moves.is_move(calendar, at, slot, moved.slots)
  }

  claim if fails or moves.propose returned none { @work.session == old @work.session }

  slots = moves.propose(edit clerk, calendar, at, slot) else return Console.print(unchanged)
  @work.session.move_cases(slots) catch breach {
    fail Refusal { reason: "Refused: {printout.explain_breach(calendar, breach)} {unchanged}" }
  }
}

fn Desk.publish(edit self, edit clerk: Clerk) {
  claim before publishing.publish(_, published, file, _) {
    old @work.session.stage is :current(calendar) and published == calendar and file == old @out
  }

  calendar = @calendar()
  if not publishing.publish(edit clerk, calendar, @out, @roster.reminder(@work.session.docket)) {
    return Console.print("Nothing was published.")
  }

  @work.published = calendar
  Console.print("Published to {@out}.")
}

// This warns and doesn't ask, since a terminal that has closed could never answer.
fn Desk.quit(edit self, clerk: Clerk, follows_warning: Bool) {
  is_saved = @draft is some(file) and file.is_saved
  if clerk.is_at_terminal
      and not is_saved
      and @work.has_unpublished_changes()
      and not follows_warning {
    @was_warned = true
    Console.print("Your latest changes aren't published. Quit again to discard them.")
  } else {
    @is_closed = true
  }
}
