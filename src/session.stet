// What the clerk is working on: the cases, the morning, and the calendar that follows from them.
part proofs/session

import ./adjusting { has_distinct_numbers, keeps_time }
import ./calendar { Breach, Calendar, can_fit, is_calendar }
import ./docket { Case, Docket, is_alone, is_severed }
import ./grouping
import ./morning { Minute, Morning, Slot, usual_morning }
import ./plan { Shortage }

// A calendar is withdrawn while the cases don't fit. It's kept so that it can come back, with the
// clerk's moves, once they do. It's kept as it was last shown, so any `delay` since then has yet to
// be added to its times.
pub type Stage = ungrouped | current(Calendar) | withdrawn(last: Calendar, delay: Minute, Shortage)

pub type Session {
  pub readonly docket: Docket,
  pub readonly morning: Morning = usual_morning,
  pub readonly stage: Stage = :ungrouped,
  pub readonly has_moves: Bool = false,  // whether a case was moved by hand since the last grouping
}
  // The calendar is never out of date.
  claim if @stage is :current(calendar) {
    calendar.cases == @docket.cases and calendar.morning == @morning
  }

  // It's only withdrawn if no calendar could keep the rules.
  claim if @stage is :withdrawn(_, _, _) { not can_fit(@morning, @docket.cases) }

  // The morning already has the delay that the calendar is waiting for.
  claim if @stage is :withdrawn(_, delay, _) { delay <= @morning.start }

  // Once there's a calendar, no change discards it.
  claim every method {
    if old @stage is not :ungrouped { @stage is not :ungrouped }
  }

pub fn Session.new() -> Session { Session { docket: Docket.new() } }

// Puts a session together from its parts. Returns none if no session has them, as when the `latest`
// calendar is out of date though the cases fit.
pub fn Session.restore(
  docket: Docket,
  morning: Morning,
  latest: Calendar?,
  delay: Minute,
  has_moves: Bool,
) -> Session? {
  if delay > morning.start { return none }
  calendar = latest else return Session { docket, morning, has_moves }
  if calendar.cases == docket.cases and calendar.morning == morning {
    return Session { docket, morning, stage: :current(calendar), has_moves }
  }

  stage = adjusted(:current(calendar), delay, morning, docket)
  if stage is :withdrawn(_, _, _) { Session { docket, morning, stage, has_moves } } else { none }
}

// Returns the calendar even if it's withdrawn.
pub fn Session.latest_calendar(self) -> Calendar? {
  match @stage {
    :ungrouped => none
    :current(calendar) | :withdrawn(calendar, _, _) => calendar
  }
}

// Returns the minutes that the latest calendar has yet to be delayed by.
pub fn Session.pending_delay(self) -> Minute {
  if @stage is :withdrawn(_, delay, _) { delay } else { 0 }
}

// Whether the cases, the morning or the calendar are different.
pub fn Session.has_changed_since(self, earlier: Session) -> Bool {
  @docket.cases != earlier.docket.cases or @morning != earlier.morning or @stage != earlier.stage
}

// Whether a withdrawn calendar is still the one that was `before`, and is waiting for this delay.
spec fn holds_over(before: Stage, after: Stage, delay: Int) -> Bool {
  if after is :withdrawn(last, pending, _) {
    pending == delay and (before is :current(was) | :withdrawn(was, _, _) and last == was)
  } else {
    true
  }
}

// `delay` is all that the stage's calendar has to be delayed by.
fn adjusted(stage: Stage, delay: Minute, morning: Morning, docket: Docket) -> Stage {
  claim if result is :current(calendar) {
    calendar.cases == docket.cases and calendar.morning == morning
  }

  claim if result is :withdrawn(_, _, _) { not can_fit(morning, docket.cases) }
  claim (result is :ungrouped) == (stage is :ungrouped)
  claim holds_over(stage, result, delay)

  match stage {
    :ungrouped => :ungrouped
    :current(last) | :withdrawn(last, _, _) => {
      calendar = adjusting.adjust(last, delay, morning, docket.cases) catch shortage {
        return :withdrawn(copy last, delay, shortage)
      }

      :current(calendar)
    }
  }
}

// A change to a case is a fact, so it's recorded even if no calendar can then keep the rules.
pub fn Session.edit_docket(edit self, change: fn(edit Docket)) {
  claim holds_over(old @stage, @stage, (old self).pending_delay())

  // A calendar that comes back has its old times plus its delay, if any calendar could.
  claim every slots: List<Slot> {
    if old @stage is :withdrawn(was, delay, _)
        and has_distinct_numbers(was)
        and is_calendar(@morning, @docket.cases, slots)
        and every at, case in @docket.cases { keeps_time(was, delay, @morning, case, slots[at]) } {
      @stage is :current(now) and every at, case in @docket.cases {
        keeps_time(was, delay, @morning, case, now.slots[at])
      }
    }
  }

  delay = @pending_delay()
  change(edit @docket)
  @stage = adjusted(@stage, delay, @morning, @docket)
}

spec fn moves_only(at: Size, before: [Slot], after: [Slot]) -> Bool {
  after.size == before.size and every other, slot in after { other == at or slot == before[other] }
}

pub fn Session.sever(edit self, at: Size) {
  require at < @docket.cases.size
  claim is_severed(old @docket.cases, @docket.cases, at) and @morning == old @morning
  claim if is_alone(old @docket.cases, at) { self == old self }
  claim holds_over(old @stage, @stage, (old self).pending_delay())

  // If the severed case fits in a slot with room, no other case moves.
  claim every slots: List<Slot> {
    if old @stage is :current(was)
        and is_calendar(@morning, @docket.cases, slots)
        and moves_only(at, was.slots, slots) {
      @stage is :current(now) and moves_only(at, was.slots, now.slots)
    }
  }

  if is_alone(@docket.cases, at) { return }
  delay = @pending_delay()
  @docket.sever(at)
  proof parted_case_is_severed(@stage, @docket.cases, at)
  @stage = adjusted(@stage, delay, @morning, @docket)
}

// Whether each case that was heard at the start of one of this morning's slots still is.
spec fn keeps_clock_times(was: Calendar, morning: Morning, slots: [Slot]) -> Bool {
  slots.size == was.slots.size and every at, slot in slots {
    if morning.start
        <= was.morning.start + 30 * was.slots[at]
        < morning.start + 30 * morning.slot_count {
      morning.start + 30 * slot == was.morning.start + 30 * was.slots[at]
    }
  }
}

// A new start takes back any delay that a withdrawn calendar is waiting for.
pub fn Session.set_morning(edit self, morning: Morning) {
  claim @morning == morning and @docket == old @docket
  claim if morning.start == old @morning.start {
    holds_over(old @stage, @stage, (old self).pending_delay())
  } else {
    holds_over(old @stage, @stage, 0)
  }

  // If the cases whose slots are still there could all keep their times, they do.
  claim every slots: List<Slot> {
    if old @stage is :current(was)
        and (morning.start - was.morning.start) % 30 == 0
        and is_calendar(morning, @docket.cases, slots)
        and keeps_clock_times(was, morning, slots) {
      @stage is :current(now) and keeps_clock_times(was, morning, now.slots)
    }
  }

  delay = if morning.start == @morning.start { @pending_delay() } else { 0 }
  @morning = morning
  @stage = adjusted(@stage, delay, @morning, @docket)
}

// Changes to a `later` morning, and takes the hearings along, now or when the calendar comes back.
pub fn Session.delay(edit self, later: Morning) {
  require later.start >= @morning.start
  claim @morning == later and @docket == old @docket and @has_moves == old @has_moves
  claim holds_over(
    old @stage,
    @stage,
    (old self).pending_delay() + later.start - old @morning.start,
  )

  // Every hearing keeps its place in the morning, unless that would break a rule.
  claim if old @stage is :current(was) and is_calendar(later, was.cases, was.slots) {
    @stage is :current(now) and now.slots == was.slots
  }

  delay = @pending_delay() + later.start - @morning.start
  @morning = later
  @stage = adjusted(@stage, delay, @morning, @docket)
}

pub fn Session.group(edit self) fails Shortage {
  claim succeeds == can_fit(@morning, @docket.cases)
  claim if succeeds { @stage is :current(_) } else { self == old self }
  claim @docket == old @docket and @morning == old @morning

  @stage = :current(grouping.group(@morning, @docket.cases))
  @has_moves = false
}

// Gives each case the slot at its position in `slots`.
pub fn Session.move_cases(edit self, slots: [Slot]) fails Breach {
  require @stage is :current(_) and slots.size == @docket.cases.size
  claim if fails { self == old self }
  claim if succeeds { @stage is :current(moved) and moved.slots == slots }
  claim @docket == old @docket and @morning == old @morning

  if edit @stage is :current(calendar) { calendar.move_cases(slots) }
  @has_moves = true
}
