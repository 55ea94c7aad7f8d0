// Why a plan turns no hearing away without need. If some calendar has every placed hearing where
// the plan does, then each other hearing's slot in that calendar is open to it.
part of plan

// Whether these are the hearings of `cases`, and each one's last slot is the last that's in time.
pub spec fn Plan.is_for(self, cases: [Case]) -> Bool {
  are_hearings_of(@morning, cases, @hearings) and are_due(@morning, cases, @hearings)
}

// Whether the cases of every placed hearing have its slot in `slots`.
pub spec fn Plan.agrees_with(self, slots: [Slot]) -> Bool {
  every index, hearing in @hearings {
    if @slots[index] is some(slot) {
      every at in hearing.cases { slots.get(at) == slot }
    }
  }
}

// Whether a hearing is placed before the slot `end`, or is waiting and due before it.
spec fn is_counted(hearings: [Hearing], placed: [Slot?], index: Int, end: Int) -> Bool {
  0 <= index < hearings.size
    and index < placed.size
    and (placed[index] else hearings[index].last_slot) < end
}

proof fn tallies_add_up(plan: Plan, end: Int) {
  require 0 <= end <= plan.morning.slot_count
  claim plan.load[..end].sum() + plan.due[..end].sum()
    == range_list(0, plan.hearings.size).count(i => is_counted(plan.hearings, plan.slots, i, end))

  if end > 0 {
    tallies_add_up(plan, end - 1)
    prove plan.load[end - 1]
      == range_list(0, plan.hearings.size).count(i => plan.slots[i] == end - 1)
    prove plan.due[end - 1] == count_waiting(plan.hearings, plan.slots, end - 1)
  }
}

proof fn has_slack(plan: Plan, cases: [Case], slots: [Slot], index: Size, later: Slot) {
  require plan.is_for(cases), is_calendar(plan.morning, cases, slots), plan.agrees_with(slots)
  require index < plan.hearings.size, plan.slots[index] is none
  require is_heard_in(plan.hearings[index], slots, 0, later + 1),
    later < plan.hearings[index].last_slot
  claim slack_at(plan.morning, plan.load, plan.due, later) > 0

  indexes = range_list(0, plan.hearings.size)
  tallies_add_up(plan, later + 1)
  first_slots_hold(plan.morning, cases, plan.hearings, slots, later + 1)
  prove every i in indexes {
    if is_counted(plan.hearings, plan.slots, i, later + 1) {
      is_heard_in(plan.hearings[i], slots, 0, later + 1)
    }
  }

  count_differs_at(
    indexes,
    index,
    i => is_counted(plan.hearings, plan.slots, i, later + 1),
    i => i == index or is_counted(plan.hearings, plan.slots, i, later + 1),
  )
  prove indexes.count(i => i == index or is_counted(plan.hearings, plan.slots, i, later + 1))
    <= indexes.count(i => is_heard_in(plan.hearings[i], slots, 0, later + 1))
}

proof fn has_a_free_place(plan: Plan, cases: [Case], slots: [Slot], index: Size, slot: Slot) {
  require plan.is_for(cases), is_calendar(plan.morning, cases, slots), plan.agrees_with(slots)
  require index < plan.hearings.size, plan.slots[index] is none
  require is_heard_in(plan.hearings[index], slots, slot, slot + 1), slot < plan.morning.slot_count
  claim plan.load[slot] < plan.morning.capacity

  indexes = range_list(0, plan.hearings.size)
  one_slot_holds(plan.morning, cases, plan.hearings, slots, slot)
  count_differs_at(
    indexes,
    index,
    i => plan.slots[i] == slot,
    i => i == index or plan.slots[i] == slot,
  )
  prove indexes.count(i => i == index or plan.slots[i] == slot)
    <= indexes.count(i => is_heard_in(plan.hearings[i], slots, slot, slot + 1))
}

pub proof fn stays_open(plan: Plan, cases: [Case], slots: [Slot], index: Size) {
  require plan.is_for(cases), is_calendar(plan.morning, cases, slots), plan.agrees_with(slots)
  require index < plan.hearings.size, plan.slots[index] is none
  claim every at in plan.hearings[index].cases {
    at < slots.size and plan.is_open(index, slots[at])
  }

  slot = slots[plan.hearings[index].cases[0]]
  has_a_free_place(plan, cases, slots, index, slot)
  prove every later in slot..plan.hearings[index].last_slot {
    slack_at(plan.morning, plan.load, plan.due, later) > 0
  } by {
    has_slack(plan, cases, slots, index, later)
  }
}
