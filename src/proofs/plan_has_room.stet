// Why an unplaced hearing always has an open slot. Call a run tight if it has no slack. Two tight
// runs that meet make a tight run, and so does one with a full slot after it. If all of a hearing's
// slots were closed, they would thus join into one tight run that isn't counting on the hearing,
// and yet it's confined to that run.
part of plan

spec fn slack_in(plan: Plan, from: Int, to: Int) -> Int {
  plan.morning.capacity * (to - from) - count_in(plan.hearings, plan.slots, from, to)
}

proof fn slack_is_not_negative(plan: Plan, from: Int, to: Int) {
  require is_start(plan.hearings, from), from <= to <= plan.morning.slot_count
  claim slack_in(plan, from, to) >= 0
}

// This counts just the first `count` hearings, for the induction.
spec fn count_first(plan: Plan, from: Int, to: Int, count: Int) -> Int {
  range_list(0, count).count(i => is_counted(plan.hearings, plan.slots, i, from, to))
}

proof fn slot_adds_its_load(plan: Plan, index: Size, from: Int, to: Int, count: Int) {
  require index < plan.hearings.size, plan.slots[index] is none
  require from <= plan.hearings[index].first_slot <= to, 0 <= count <= plan.hearings.size
  claim count_first(plan, from, to + 1, count)
    >= count_first(plan, from, to, count)
      + range_list(0, count).count(i => plan.slots[i] == to)
      + Int(index < count and plan.hearings[index].last_slot == to)

  if count > 0 { slot_adds_its_load(plan, index, from, to, count - 1) }
}

proof fn joined_runs_count_more(plan: Plan, index: Size, from: Int, to: Int, run: Run, count: Int) {
  require index < plan.hearings.size, plan.slots[index] is none, 0 <= count <= plan.hearings.size
  require from <= plan.hearings[index].first_slot <= to <= plan.hearings[index].last_slot
  require shuts_out(run, plan.hearings[index], to)
  claim count_first(plan, min(from, run.first_slot), run.last_slot + 1, count)
      + count_first(plan, max(from, run.first_slot), to, count)
    >= count_first(plan, from, to, count)
      + count_first(plan, run.first_slot, run.last_slot + 1, count)
      + Int(index < count and plan.hearings[index].last_slot <= run.last_slot)

  if count > 0 {
    joined_runs_count_more(plan, index, from, to, run, count - 1)
  }
}

// The tight run `from..to` has the hearing's slots before `to`, so one of the rest is open.
proof fn is_open_after(plan: Plan, index: Size, from: Int, to: Slot) {
  require index < plan.hearings.size, plan.slots[index] is none
  require from <= plan.hearings[index].first_slot <= to <= plan.hearings[index].last_slot
  require is_start(plan.hearings, from), slack_in(plan, from, to) == 0
  claim any slot: Slot { plan.is_open(index, slot) }
  decreases plan.morning.slot_count - to

  if plan.load[to] >= plan.morning.capacity {
    slot_adds_its_load(plan, index, from, to, plan.hearings.size)
    slack_is_not_negative(plan, from, to + 1)
    is_open_after(plan, index, from, to + 1)
  } else if plan.runs.first_where(run => shuts_out(run, plan.hearings[index], to)) is some(run) {
    joined_runs_count_more(plan, index, from, to, run, plan.hearings.size)
    slack_is_not_negative(plan, min(from, run.first_slot), run.last_slot + 1)
    slack_is_not_negative(plan, max(from, run.first_slot), to)
    is_open_after(plan, index, min(from, run.first_slot), run.last_slot + 1)
  } else {
    // Nothing closes this slot, so it's the one.
    prove plan.is_open(index, to)
  }
}

proof fn has_an_open_slot(plan: Plan, index: Size) {
  require index < plan.hearings.size
  claim if plan.slots[index] is none {
    any slot: Slot { plan.is_open(index, slot) }
  }

  if plan.slots[index] is none {
    first = plan.hearings[index].first_slot
    is_open_after(plan, index, first, first)
  }
}
