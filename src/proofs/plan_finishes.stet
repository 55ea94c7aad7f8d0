// Why a plan can always be finished. No slot's slack is ever negative, so the slots up to an
// unplaced hearing's last one still have a place that no more urgent hearing is counting on.
part of plan

// The places up to `slot` that are neither taken nor needed by an unplaced hearing.
spec fn slack_at(morning: Morning, load: [Int], due: [Int], slot: Int) -> Int {
  if slot < 0 or slot >= load.size or slot >= due.size { return 0 }
  morning.capacity * (slot + 1) - load[..slot + 1].sum() - due[..slot + 1].sum()
}

spec fn is_waiting(hearings: [Hearing], slots: [Slot?], index: Int, last_slot: Int) -> Bool {
  0 <= index < slots.size
    and index < hearings.size
    and slots[index] is none
    and hearings[index].last_slot == last_slot
}

spec fn count_waiting(hearings: [Hearing], slots: [Slot?], last_slot: Int) -> Int {
  range_list(0, hearings.size).count(index => is_waiting(hearings, slots, index, last_slot))
}

proof fn waiting_changes(hearings: [Hearing], before: [Slot?], after: [Slot?], index: Int) {
  require 0 <= index < before.size, before.size == hearings.size, after.size == before.size
  require every i in 0..before.size { i == index or after[i] == before[i] }
  claim every last_slot: Slot {
    count_waiting(hearings, after, last_slot) - Int(is_waiting(hearings, after, index, last_slot))
      == count_waiting(hearings, before, last_slot)
        - Int(is_waiting(hearings, before, index, last_slot))
  } by {
    count_differs_at(
      range_list(0, hearings.size),
      index,
      i => is_waiting(hearings, after, i, last_slot),
      i => is_waiting(hearings, before, i, last_slot),
    )
  }
}

spec fn are_languages(languages: [Size], count: Int) -> Bool {
  languages.all_distinct(language => language) and languages.all(language => language < count)
}

spec fn is_needing(
  hearings: [Hearing],
  slots: [Slot?],
  index: Int,
  language: Size,
  slot: Slot,
) -> Bool {
  0 <= index < slots.size
    and index < hearings.size
    and slots[index] == slot
    and hearings[index].languages.has(language)
}

spec fn count_needing(hearings: [Hearing], slots: [Slot?], language: Size, slot: Slot) -> Int {
  range_list(0, hearings.size).count(index => is_needing(hearings, slots, index, language, slot))
}

spec fn is_tallied(
  before: [List<Int>],
  after: [List<Int>],
  languages: [Size],
  slot: Slot,
  change: Int,
) -> Bool {
  after.size == before.size and every language, row in after {
    row.size == before[language].size and every at, demand in row {
      demand
        == before[language][at]
          + if at == slot and languages.any(needed => needed == language) { change } else { 0 }
    }
  }
}

proof fn needing_changes(hearings: [Hearing], before: [Slot?], after: [Slot?], index: Int) {
  require 0 <= index < before.size, before.size == hearings.size, after.size == before.size
  require every i in 0..before.size { i == index or after[i] == before[i] }
  claim every language: Size {
    every slot: Slot {
      count_needing(hearings, after, language, slot)
          - Int(is_needing(hearings, after, index, language, slot))
        == count_needing(hearings, before, language, slot)
          - Int(is_needing(hearings, before, index, language, slot))
    }
  } by {
    count_differs_at(
      range_list(0, hearings.size),
      index,
      i => is_needing(hearings, after, i, language, slot),
      i => is_needing(hearings, before, i, language, slot),
    )
  }
}

// Placing a hearing early takes a place from each slot before its last, and lifting it gives them
// back.
proof fn slack_changes(
  morning: Morning,
  load: [Int],
  due: [Int],
  slot: Int,
  last_slot: Int,
  change: Int,
) {
  require load.size == due.size, 0 <= slot <= last_slot < load.size
  claim every at in 0..load.size {
    slack_at(
      morning,
      load.with_item_at(slot, load[slot] + change),
      due.with_item_at(last_slot, due[last_slot] - change),
      at,
    ) == slack_at(morning, load, due, at) - if slot <= at < last_slot { change } else { 0 }
  }
}

// Whether the cases of the first `count` hearings have their hearing's slot.
spec fn has_slots_of(slots: [Slot], hearings: [Hearing], placed: [Slot?], count: Int) -> Bool {
  every index, hearing in hearings {
    if index < count {
      every at in hearing.cases { index < placed.size and slots.get(at) == placed[index] }
    }
  }
}

proof fn hearings_are_apart(morning: Morning, cases: [Case], hearings: [Hearing]) {
  require are_hearings_of(morning, cases, hearings)
  claim every hearing in hearings { is_hearing(cases, hearing.cases) }
  claim every i in 0..hearings.size {
    every j in 0..i {
      every at in hearings[i].cases { not hearings[j].cases.has(at) }
    }
  }
}

spec fn hearing_of(hearings: [Hearing], at: Int) -> Int {
  hearings.find_where(hearing => hearing.cases.any(member => member == at)) else -1
}

proof fn has_a_hearing(morning: Morning, cases: [Case], hearings: [Hearing], at: Size) {
  require are_hearings_of(morning, cases, hearings), at < cases.size
  claim 0 <= hearing_of(hearings, at) < hearings.size
  claim every other: Size {
    hearings[hearing_of(hearings, at)].cases.has(other) == are_together(cases, at, other)
  }

  hearings_are_apart(morning, cases, hearings)
  prove hearings.any(hearing => are_together(cases, hearing.cases[0], at))
}

// Each hearing that the calendar counts in a slot is a different one that the plan placed there.
proof fn slot_is_within_its_load(plan: Plan, cases: [Case], slots: [Slot], slot: Slot) {
  require are_hearings_of(plan.morning, cases, plan.hearings),
    slots.size == cases.size,
    cases.size <= 1 << 48
  require has_slots_of(slots, plan.hearings, plan.slots, plan.hearings.size)
  claim hearings_in(cases, slots, slot) <= plan.slots.count(placed => placed == slot)

  openers = range_list(0, cases.size).filter(at => opens_hearing(cases, slots, slot, at))
  here = range_list(0, plan.slots.size).filter(index => plan.slots[index] == slot)
  prove every at in openers { here.has(hearing_of(plan.hearings, at)) } by {
    has_a_hearing(plan.morning, cases, plan.hearings, at)
    prove range_list(0, plan.slots.size)[hearing_of(plan.hearings, at)]
      == hearing_of(plan.hearings, at)
  }

  prove every at in openers {
    every other in openers {
      if other < at {
        hearing_of(plan.hearings, at) != hearing_of(plan.hearings, other)
      }
    }
  } by {
    has_a_hearing(plan.morning, cases, plan.hearings, at)
    prove plan.hearings[hearing_of(plan.hearings, other)].cases.has(other)
  }

  prove openers.all_distinct(at => at)
  pigeonhole(openers, at => hearing_of(plan.hearings, at), here)
}

proof fn complete_plan_keeps_rules(plan: Plan, cases: [Case], slots: [Slot]) {
  require are_hearings_of(plan.morning, cases, plan.hearings),
    slots.size == cases.size,
    cases.size <= 1 << 48
  require has_slots_of(slots, plan.hearings, plan.slots, plan.hearings.size)
  claim keeps_rules(plan.morning, cases, slots) and has_room(plan.morning, cases, slots)

  prove every slot in 0..plan.morning.slot_count {
    hearings_in(cases, slots, slot) <= plan.load[slot]
  } by {
    slot_is_within_its_load(plan, cases, slots, slot)
  }
}
