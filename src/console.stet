// Carries out the clerk's commands, and prints what came of them.
import extra/term_ui { Completions }
import ./calendar { Calendar, is_calendar }
import ./clerk { Clerk }
import ./commands { Command, Refusal }
import ./completion
import ./docket { Case, is_added, is_joined, is_severed }
import ./draft_file { DraftFile }
import ./morning { Capacity, Hours, Minute, Morning, Slot, are_hours_set, slot_minutes }
import ./moves
import ./operands {
  read_capacity, read_case, read_hours, read_interpreter, read_language, read_minutes, read_slot,
  read_time,
}
import ./plan { Shortage }
import ./printout
import ./publishing
import ./roster { Roster }
import ./session { Stage, Session }
import ./spelling
import ./work { Work }

const unchanged = "The calendar is unchanged."

pub type Desk {
  work: Work = Work.empty(),
  pub readonly is_closed: Bool = false,
  roster: Roster,
  out: Path,
  draft: DraftFile?,
  was_warned: Bool = false,  // whether the last line was a quit that only gave a warning
}

pub fn Desk.new(take roster: Roster, take out: Path, take draft: DraftFile?) -> Desk {
  Desk { roster, out, draft }
}

// Carries on with the work that was opened from `file`.
pub fn Desk.resume(edit self, file: Path, take work: Work) {
  @work = work
  Console.print("Opened {file}: {@work.session.docket.cases.size.with_noun("case", "cases")}.")
  @warn_if_out_of_date()
}

// Saves any change to the draft, if there is one.
pub fn Desk.save(edit self) {
  claim (old @draft is not none) == DraftFile.save called
  claim before DraftFile.save(_, work) { work == old @work }
  claim @work == old @work

  if edit @draft is some(file) { file.save(@work) }
}

pub fn Desk.complete(self, typed: Str) -> Completions {
  completion.complete(typed, @work.session.docket, @work.session.morning.hours, @roster)
}

pub fn Desk.run(edit self, edit clerk: Clerk, line: [u8]) {
  claim if fails { @work.session == old @work.session and not @was_warned }

  was_warned = replace(edit @was_warned, false)
  words = spelling.read_words(line)
  first = words.first() else return
  command = commands.read_command(first)
  if command is :quit and words.size == 1 { @was_warned = was_warned }
  before = @work.session.stage

  // A large docket takes time to copy, and nothing can be out of date until it's published.
  earlier: Session? = if @work.published is none { none } else { @work.session }
  @dispatch(edit clerk, command, words[1..])
  if command is not :group { @report_changes(before) }
  if earlier is some(was) and @work.session.has_changed_since(was) { @warn_if_out_of_date() }
}

// Whether a command that names one case has made its change to the case `at`, and no other change.
spec fn is_changed_by(command: Command, before: [Case], after: [Case], at: Size) -> Bool {
  at < before.size and after.size <= before.size and match command {
    :language => at < after.size
      and after == before.with_item_at(at, Case { ..before[at], language: after[at].language })
    :custody => at < after.size
      and after[at].deadline is not none
      and after == before.with_item_at(at, Case { ..before[at], deadline: after[at].deadline })
    :release => after == before.with_item_at(at, Case { ..before[at], deadline: none })
    :sever => is_severed(before, after, at)
    :remove => after == before.without(at)
    else => false
  }
}

spec fn is_named(cases: [Case], at: Int, typed: Str) -> Bool {
  cases.get(at) is some(case) and case.number == spelling.case_number(typed)
}

spec fn is_carried_out(command: Command, operands: [Text], before: [Case], after: [Case]) -> Bool {
  match command {
    :add => operands.first() is some(typed)
      and after.last() is some(added)
      and is_added(before, after, spelling.case_number(typed), added.language)
    :join => any named: List<Size> {
      named.size == operands.size
        and (every i, at in named { is_named(before, at, operands[i]) })
        and is_joined(before, after, named)
    }
    :language | :custody | :release | :sever | :remove => operands.first() is some(typed)
      and any at in 0..before.size {
        is_named(before, at, typed) and is_changed_by(command, before, after, at)
      }
    else => after == before
  }
}

// Whether the morning is that much later, and so is every hearing unless that would break a rule.
spec fn is_delayed(before: Session, after: Session, minutes: Size) -> Bool {
  after.morning.start == before.morning.start + minutes
    and after.morning.slot_count == before.morning.slot_count
    and after.morning.capacity == before.morning.capacity
    and after.morning.hours == before.morning.hours
    and if before.stage is :current(was) and is_calendar(after.morning, was.cases, was.slots) {
      after.stage is :current(now) and now.slots == was.slots
    } else {
      true
    }
}

fn Desk.dispatch(edit self, edit clerk: Clerk, command: Command, operands: [Text]) {
  // A command that's refused changes nothing, and only the commands for cases change the docket.
  claim if fails { @work.session == old @work.session }
  claim if command is not (:add | :language | :join | :sever | :custody | :release | :remove) {
    @work.session.docket == old @work.session.docket
  }

  // Each of those makes its own change, to the cases that it names.
  claim if succeeds { is_carried_out(command, operands, old @cases(), @cases()) }

  // The morning and the interpreters' hours are each changed only by their own commands.
  claim if command is not (:morning | :delay) {
    @work.session.morning
      == Morning { ..old @work.session.morning, hours: @work.session.morning.hours }
  }

  claim if command is :delay and succeeds {
    operands.first() is some(typed)
      and typed.parse_size_clamped() is some(minutes)
      and is_delayed(old @work.session, @work.session, minutes)
  }

  claim if command is not :interpreter {
    @work.session.morning.hours == old @work.session.morning.hours
  }

  // Looking at the calendar or publishing it doesn't change it.
  claim if command is :list | :show | :publish | :help | :quit {
    @work.session == old @work.session
  }

  claim if command is not :publish { publishing.publish never called }

  match (command, operands) {
    (:add, [number]) => @add(number, none)
    (:add, [number, _, ..]) => @add(number, read_language(@work.session, operands[1..]))
    (:language, [number, _, ..]) => @set_language(
      read_case(@work.session.docket, number),
      read_language(@work.session, operands[1..]),
    )
    (:join, [_, _, ..]) => @join(operands.map(number => read_case(@work.session.docket, number)))
    (:sever, [number]) => @sever(read_case(@work.session.docket, number))
    (:custody, [number, time]) =>
      @set_deadline(read_case(@work.session.docket, number), read_time(time))
    (:release, [number]) => @set_deadline(read_case(@work.session.docket, number), none)
    (:remove, [number]) => @remove(read_case(@work.session.docket, number))
    (:list, []) => @list()
    (:morning, []) => @print_morning()
    (:morning, [start, end]) => @set_morning(start, end, @work.session.morning.capacity)
    (:morning, [start, end, capacity]) => @set_morning(start, end, read_capacity(capacity))
    (:delay, [minutes]) => @delay(read_minutes(minutes))
    (:interpreter, []) => for line in printout.hours_lines(@work.session.morning) {
      Console.print(line)
    }
    (:interpreter, [_, .., last]) if last.lower_ascii() == "any" =>
      @set_hours(read_interpreter(@work.session, operands[..operands.size - 1]), none)
    (:interpreter, [_, .., start, end]) => {
      language = read_interpreter(@work.session, operands[..operands.size - 2])
      @set_hours(language, read_hours(language, start, end))
    }
    (:group, []) => @group(edit clerk)
    (:show, []) => @show()
    (:move, []) => @move(edit clerk, none, none)
    (:move, [number]) => @move(edit clerk, read_case(@work.session.docket, number), none)
    (:move, [number, time]) => @move(
      edit clerk,
      read_case(@work.session.docket, number),
      read_slot(@work.session.morning, time),
    )
    (:publish, []) => @publish(edit clerk)
    (:help, []) => Console.print(commands.help_text())
    (:quit, []) => @quit(clerk)
    else => fail command.misused()
  }
}

// Tells the clerk what a command did to the calendar, so that no case moves unnoticed.
fn Desk.report_changes(self, before: Stage) {
  match (before, @work.session.stage) {
    (:current(was), :current(now)) => for line in printout.changes(was, now) { Console.print(line) }
    (:current(_), :withdrawn(_, _, shortage)) => {
      Console.print("The calendar is withdrawn until the cases fit.\n{@explain(shortage)}")
    }
    (:withdrawn(was, _, _), :current(now)) => {
      Console.print("The cases fit again, so the calendar is back.")
      for line in printout.changes(was, now) { Console.print(line) }
    }
    else => {}
  }
}

fn Desk.warn_if_out_of_date(self) {
  if @work.is_published_out_of_date() { Console.print("The published calendar is out of date.") }
}

fn Desk.explain(self, shortage: Shortage) -> Text {
  printout.explain_shortage(@work.session.morning, @work.session.docket.cases, shortage)
}

fn Desk.calendar(self) -> Calendar {
  match @work.session.stage {
    :current(calendar) => calendar
    :ungrouped => fail Refusal { reason: "There's no calendar yet. Type group to make one." }
    :withdrawn(_, _, shortage) => fail Refusal { reason: @explain(shortage) }
  }
}

spec fn Desk.cases(self) -> [Case] { @work.session.docket.cases }

// Prints a case and its co-defendants as they now stand.
fn Desk.print_hearing(self, at: Size) {
  cases = @work.session.docket.cases
  members = docket.heard_with(cases, at).map(member => cases[member])
  for line in printout.case_lines(members) { Console.print(line) }
}

fn Desk.add(edit self, typed: Str, language: Text?) {
  claim fails == (old @cases()).any(case => case.number == spelling.case_number(typed))
  claim if succeeds {
    is_added(old @cases(), @cases(), spelling.case_number(typed), language)
  }

  number = spelling.case_number(typed)
  if @work.session.docket.find(number) is not none {
    fail Refusal { reason: "{number} is already on the docket." }
  }

  @work.session.edit_docket((edit docket) => docket.add(number, language))
  @print_hearing(@work.session.docket.cases.size - 1)
}

fn Desk.set_language(edit self, at: Size, language: Text?) {
  claim @cases() == (old @cases()).with_item_at(at, Case { ..(old @cases())[at], language })

  @work.session.edit_docket((edit docket) => docket.set_language(at, language))
  @print_hearing(at)
}

fn Desk.join(edit self, members: [Size]) {
  claim fails == members.all(member => member == members[0])
  claim if succeeds { is_joined(old @cases(), @cases(), members) }

  if members.all(member => member == members[0]) {
    fail Refusal { reason: "Name at least two different cases." }
  }

  @work.session.edit_docket((edit docket) => docket.join_all(members))
  @print_hearing(members[0])
}

fn Desk.sever(edit self, at: Size) {
  claim is_severed(old @cases(), @cases(), at)

  @work.session.sever(at)
  @print_hearing(at)
}

fn Desk.set_deadline(edit self, at: Size, deadline: Minute?) {
  claim @cases() == (old @cases()).with_item_at(at, Case { ..(old @cases())[at], deadline })

  @work.session.edit_docket((edit docket) => docket.set_deadline(at, deadline))
  @print_hearing(at)
}

fn Desk.remove(edit self, at: Size) {
  claim @cases() == (old @cases()).without(at)

  Console.print("{@work.session.docket.cases[at].number} is off the docket.")
  @work.session.edit_docket((edit docket) => docket.remove(at))
}

fn Desk.list(self) {
  cases = @work.session.docket.cases
  for line in printout.case_lines(cases) { Console.print(line) }
  Console.print("{cases.size.with_noun("case", "cases")} on the docket.")
  if @reminder() is some(reminder) { Console.print(reminder) }
}

fn Desk.reminder(self) -> Text? {
  missing = @roster.missing_from(@work.session.docket)
  if missing.is_empty() { none } else { "On the day's list, but not added: {missing.join(", ")}" }
}

fn Desk.print_morning(self) {
  Console.print("The morning is {printout.describe_morning(@work.session.morning)}.")
}

fn Desk.set_morning(edit self, start: Str, end: Str, capacity: Capacity) {
  morning = Morning.between(read_time(start), read_time(end), capacity)
    else fail Refusal { reason: "The morning has to be one or more {slot_minutes}-minute slots." }
  @work.session.set_morning(Morning { ..morning, hours: @work.session.morning.hours })
  @print_morning()
}

fn Desk.delay(edit self, minutes: Size) {
  claim fails == (old @work.session.morning.end() + minutes > 23 * 60 + 59)
  claim if fails { @work.session == old @work.session }
  claim @work.session.docket == old @work.session.docket
  claim if succeeds { is_delayed(old @work.session, @work.session, minutes) }

  // With no deadlines or interpreters' hours in the way, each case is heard just that much later.
  claim if succeeds
      and old @work.session.stage is :current(was)
      and was.morning.hours.is_empty()
      and was.cases.all(case => case.deadline is none) {
    @work.session.stage is :current(now)
      and now.cases == was.cases
      and every at, slot in was.slots {
        now.morning.start_of(now.slots[at]) == was.morning.start_of(slot) + minutes
      }
  }

  later = @work.session.morning.later_by(minutes)
    else fail Refusal { reason: "The morning can't end after 23:59." }
  @work.session.delay(later)
  @print_morning()
}

fn Desk.set_hours(edit self, language: Str, hours: Hours?) {
  claim are_hours_set(old @work.session.morning.hours, @work.session.morning.hours, language, hours)

  var morning = copy @work.session.morning
  morning.set_hours(language, hours)
  @work.session.set_morning(morning)
  Console.print(printout.describe_hours(language, hours))
}

fn Desk.group(edit self, edit clerk: Clerk) {
  if @work.session.docket.cases.is_empty() {
    fail Refusal { reason: "There are no cases to group." }
  }

  if @work.session.has_moves and not clerk.confirm("Group again, and undo your moves?") {
    return Console.print(unchanged)
  }

  @work.session.group() catch shortage { fail Refusal { reason: @explain(shortage) } }
  @show()
}

fn Desk.show(self) { Console.print(printout.calendar_text(@calendar())) }

// Asks for the case and the slot, where the clerk hasn't typed them.
fn Desk.move(edit self, edit clerk: Clerk, typed_case: Size?, typed_slot: Slot?) {
  claim before Desk.move_to(_, _, _, case, target) {
    (typed_case == case or (typed_case is none and moves.pick_case returned some(case)))
      and (typed_slot == target or (typed_slot is none and moves.pick_slot returned some(target)))
  }

  claim if Desk.move_to never called { @work.session == old @work.session }

  calendar = @calendar()
  if calendar.cases.is_empty() { fail Refusal { reason: "There are no cases to move." } }
  at = typed_case else moves.pick_case(edit clerk, calendar) else return Console.print(unchanged)
  slot =
    typed_slot else moves.pick_slot(edit clerk, calendar, at) else return Console.print(unchanged)
  if slot == calendar.slots[at] {
    return Console.print("{calendar.cases[at].number} is already in that slot.")
  }

  @move_to(edit clerk, calendar, at, slot)
}

fn Desk.move_to(edit self, edit clerk: Clerk, calendar: Calendar, at: Size, slot: Slot) {
  proved require @work.session.stage is :current(shown) and shown == calendar

  // Unless the move is canceled or refused, it's made, and it changes nothing else.
  claim if succeeds and not (moves.propose returned none) {
    @work.session.stage is :current(moved) and moves.is_move(calendar, at, slot, moved.slots)
  }

  claim if fails or moves.propose returned none { @work.session == old @work.session }

  slots = moves.propose(edit clerk, calendar, at, slot) else return Console.print(unchanged)
  @work.session.move_cases(slots) catch breach {
    fail Refusal { reason: "Refused: {printout.explain_breach(calendar, breach)} {unchanged}" }
  }
}

fn Desk.publish(edit self, edit clerk: Clerk) {
  claim before publishing.publish(_, published, file, _) {
    old @work.session.stage is :current(calendar) and published == calendar and file == old @out
  }

  calendar = @calendar()
  if not publishing.publish(edit clerk, calendar, @out, @reminder()) {
    return Console.print("Nothing was published.")
  }

  @work.published = calendar
  Console.print("Published to {@out}.")
}

// This warns and doesn't ask, since a terminal that has closed could never answer.
pub fn Desk.quit(edit self, clerk: Clerk) {
  is_saved = @draft is some(file) and file.is_saved
  if clerk.is_at_terminal and not is_saved and @work.has_unpublished_changes() and not @was_warned {
    @was_warned = true
    Console.print("Your latest changes aren't published. Quit again to discard them.")
  } else {
    @is_closed = true
  }
}
