// Why a plan turns no hearing away without need. If some calendar has every placed hearing where
// the plan does, then each other hearing's slot in that calendar is open to it.
part of plan

// Whether these are the hearings of `cases`, each with just the slots that suit it.
pub spec fn Plan.is_for(self, cases: [Case]) -> Bool {
  are_hearings_of(@morning, cases, @hearings) and are_different(cases, @hearings)
}

// Whether the cases of every placed hearing have its slot in `slots`.
pub spec fn Plan.agrees_with(self, slots: [Slot]) -> Bool {
  every index, hearing in @hearings {
    if @slots[index] is some(slot) {
      every at in hearing.cases { slots.get(at) == slot }
    }
  }
}

proof fn has_slack(plan: Plan, cases: [Case], slots: [Slot], index: Size, from: Int, to: Int) {
  require plan.is_for(cases), is_calendar(plan.morning, cases, slots), plan.agrees_with(slots)
  require index < plan.hearings.size, 0 <= from <= to <= plan.morning.slot_count
  require is_heard_in(plan.hearings[index], slots, from, to),
    not is_counted(plan.hearings, plan.slots, index, from, to)
  claim count_in(plan.hearings, plan.slots, from, to) < plan.morning.capacity * (to - from)

  indexes = range_list(0, plan.hearings.size)
  run_holds(plan.morning, cases, plan.hearings, slots, from, to)
  prove every i in indexes {
    if is_counted(plan.hearings, plan.slots, i, from, to) {
      is_heard_in(plan.hearings[i], slots, from, to)
    }
  }

  count_differs_at(
    indexes,
    index,
    i => is_counted(plan.hearings, plan.slots, i, from, to),
    i => i == index or is_counted(plan.hearings, plan.slots, i, from, to),
  )
}

proof fn has_a_free_place(plan: Plan, cases: [Case], slots: [Slot], index: Size, slot: Slot) {
  require plan.is_for(cases), is_calendar(plan.morning, cases, slots), plan.agrees_with(slots)
  require index < plan.hearings.size, plan.slots[index] is none
  require is_heard_in(plan.hearings[index], slots, slot, slot + 1), slot < plan.morning.slot_count
  claim plan.load[slot] < plan.morning.capacity

  indexes = range_list(0, plan.hearings.size)
  one_slot_holds(cases, plan.hearings, slots, slot)
  count_differs_at(
    indexes,
    index,
    i => plan.slots[i] == slot,
    i => i == index or plan.slots[i] == slot,
  )
  prove indexes.count(i => i == index or plan.slots[i] == slot)
    <= indexes.count(i => is_heard_in(plan.hearings[i], slots, slot, slot + 1))
}

pub proof fn stays_open(plan: Plan, cases: [Case], slots: [Slot], index: Size) {
  require plan.is_for(cases), is_calendar(plan.morning, cases, slots), plan.agrees_with(slots)
  require index < plan.hearings.size, plan.slots[index] is none
  claim every at in plan.hearings[index].cases {
    at < slots.size and plan.is_open(index, slots[at])
  }

  slot = slots[plan.hearings[index].cases[0]]
  has_a_free_place(plan, cases, slots, index, slot)
  prove every run in plan.runs { not shuts_out(run, plan.hearings[index], slot) } by {
    if run.first_slot <= slot <= run.last_slot and not plan.hearings[index].is_confined_to(run) {
      has_slack(plan, cases, slots, index, run.first_slot, run.last_slot + 1)
    }
  }
}
