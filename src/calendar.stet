// A calendar gives each case a slot. Every calendar keeps the rules, whoever proposed it.
import ./docket { Case, are_together }
import ./morning { Morning, Slot }

// The case at `cases[at]` is heard in `slots[at]`.
pub type Calendar {
  pub readonly morning: Morning,
  pub readonly cases: List<Case>,
  pub readonly slots: List<Slot>,
}
  // Every case has one slot, which is in the morning.
  claim @slots.size == @cases.size
  claim every slot in @slots { slot < @morning.slot_count }

  // Co-defendants are heard in one slot.
  claim every i in 0..@cases.size {
    every j in 0..@cases.size {
      if @cases[i].hearing == @cases[j].hearing { @slots[i] == @slots[j] }
    }
  }

  // An in-custody case is heard by its deadline, even if it takes the last minute of its slot.
  claim every at, case in @cases {
    if case.deadline is some(deadline) { @morning.start + 30 * (@slots[at] + 1) <= deadline }
  }

  // No case is heard, even for part of its slot, while its interpreter isn't available.
  claim every at, case in @cases { is_within_hours(@morning, case, @slots[at]) }

  // No slot has more hearings than it holds.
  claim has_room(@morning, @cases, @slots)

// The rule that a calendar would break. `case` and `other` are positions in its cases.
pub type Breach =
  | outside_morning(case: Size)
  | split(case: Size, other: Size)
  | late(case: Size)
  | no_interpreter(case: Size)
  | overfull(Slot)

// Whether a whole slot lies within any hours that are set for a case's language.
pub spec fn is_within_hours(morning: Morning, case: Case, slot: Int) -> Bool {
  every hours in morning.hours {
    if case.language == hours.language {
      hours.start <= morning.start + 30 * slot and morning.start + 30 * (slot + 1) <= hours.end
    }
  }
}

// The rules, as the spec and NOTES.md word them.
pub spec fn keeps_rules(morning: Morning, cases: [Case], slots: [Slot]) -> Bool {
  slots.size == cases.size
    and slots.all(slot => slot < morning.slot_count)
    and (every i in 0..cases.size {
      every j in 0..cases.size {
        if cases[i].hearing == cases[j].hearing { slots[i] == slots[j] }
      }
    })
    and (every at, case in cases {
      if case.deadline is some(deadline) { morning.start + 30 * (slots[at] + 1) <= deadline }
    })
    and every at, case in cases { is_within_hours(morning, case, slots[at]) }
}

// Whether a case is in a slot, and is the first of its co-defendants there.
pub spec fn opens_hearing(cases: [Case], slots: [Slot], slot: Int, at: Int) -> Bool {
  slots.get(at) == slot and every other in 0..at {
    not (are_together(cases, other, at) and slots.get(other) == slot)
  }
}

// Co-defendants count as one hearing.
pub spec fn hearings_in(cases: [Case], slots: [Slot], slot: Int) -> Int {
  range_list(0, cases.size).count(at => opens_hearing(cases, slots, slot, at))
}

pub spec fn has_room(morning: Morning, cases: [Case], slots: [Slot]) -> Bool {
  every slot in 0..morning.slot_count { hearings_in(cases, slots, slot) <= morning.capacity }
}

pub spec fn is_calendar(morning: Morning, cases: [Case], slots: [Slot]) -> Bool {
  keeps_rules(morning, cases, slots) and has_room(morning, cases, slots)
}

// Whether there's any way to give these cases slots in this morning.
pub spec fn can_fit(morning: Morning, cases: [Case]) -> Bool {
  any slots: List<Slot> {
    keeps_rules(morning, cases, slots) and has_room(morning, cases, slots)
  }
}

pub fn is_in_time(morning: Morning, case: Case, slot: Slot) -> Bool {
  deadline = case.deadline else return true
  morning.end_of(slot) <= deadline
}

pub fn has_interpreter(morning: Morning, case: Case, slot: Slot) -> Bool {
  claim result == is_within_hours(morning, case, slot)

  morning.hours.all(hours => {
    case.language != hours.language
      or (hours.start <= morning.start_of(slot) and morning.end_of(slot) <= hours.end)
  })
}

fn find_broken_rule(morning: Morning, cases: [Case], slots: [Slot]) -> Breach? {
  require slots.size == cases.size
  claim (result is none) == keeps_rules(morning, cases, slots)
  claim result is not some(:overfull(_))

  for at, case in cases {
    if slots[at] >= morning.slot_count { return :outside_morning(at) }
    if not is_in_time(morning, case, slots[at]) { return :late(at) }
    if not has_interpreter(morning, case, slots[at]) { return :no_interpreter(at) }
    for other in 0..at {
      if cases[other].hearing == case.hearing and slots[other] != slots[at] {
        return :split(other, at)
      }
    }
  }

  none
}

fn count_hearings(cases: [Case], slots: [Slot], slot: Slot) -> Size {
  require slots.size == cases.size
  claim result == hearings_in(cases, slots, slot)

  var hearings = Set<Int>()
  for at, case in cases {
    invariant hearings.size == range_list(0, at).count(i => opens_hearing(cases, slots, slot, i))
    invariant every id: Int {
      hearings.has(id) == any i in 0..at { slots[i] == slot and cases[i].hearing == id }
    }

    if slots[at] == slot { hearings.add(case.hearing) }
  }

  hearings.size
}

fn find_overfull_slot(morning: Morning, cases: [Case], slots: [Slot]) -> Slot? {
  require slots.size == cases.size
  claim (result is none) == has_room(morning, cases, slots)

  for slot in 0..morning.slot_count {
    if count_hearings(cases, slots, slot) > morning.capacity { return slot }
  }

  none
}

pub fn Calendar.new(morning: Morning, cases: [Case], slots: [Slot]) -> Calendar fails Breach {
  require slots.size == cases.size
  claim succeeds == (keeps_rules(morning, cases, slots) and has_room(morning, cases, slots))
  claim if succeeds {
    result.morning == morning and result.cases == cases and result.slots == slots
  }

  claim if fails { (fails :overfull(_)) == keeps_rules(morning, cases, slots) }

  if find_broken_rule(morning, cases, slots) is some(breach) { fail breach }
  if find_overfull_slot(morning, cases, slots) is some(slot) { fail Breach.overfull(slot) }
  Calendar { morning: copy morning, cases, slots }
}

// Gives the cases new slots, all at once, so that co-defendants can move together and two hearings
// can trade places.
pub fn Calendar.move_cases(edit self, slots: [Slot]) fails Breach {
  require slots.size == @cases.size

  // A move is refused only if it breaks a rule or overfills a slot, and then nothing changes.
  claim succeeds == (keeps_rules(@morning, @cases, slots) and has_room(@morning, @cases, slots))
  claim if fails { self == old self }
  claim if succeeds { @slots == slots }
  claim @morning == old @morning and @cases == old @cases

  self = Calendar.new(@morning, @cases, slots)
}

// Returns why `move_cases` would refuse a move. A full slot is only given if no rule is broken.
pub fn Calendar.would_refuse(self, slots: [Slot]) -> Breach? {
  require slots.size == @cases.size
  claim (result is some(:overfull(_)))
    == (keeps_rules(@morning, @cases, slots) and not has_room(@morning, @cases, slots))

  _ = Calendar.new(@morning, @cases, slots) catch breach { return breach }
  none
}

// Returns the positions of the cases that are heard in a slot.
pub fn Calendar.cases_in(self, slot: Slot) -> List<Size> {
  // A case is listed in its own slot and in no other, and just once.
  claim every at in result { at < @cases.size and @slots[at] == slot }
  claim every at in 0..@cases.size {
    if @slots[at] == slot { result.has(at) }
  }

  claim every i in 0..result.size {
    every j in 0..i { result[j] < result[i] }
  }

  var found = List<Size>()
  for at, its_slot in @slots {
    if its_slot == slot { found.push(at) }
  }

  found
}

pub fn Calendar.hearing_count(self, slot: Slot) -> Size { count_hearings(@cases, @slots, slot) }
