// Why a plan can always be finished. No run's slack is ever negative, so the slots that suit an
// unplaced hearing still have a place that no other is counting on.
part of plan

// Whether a hearing is placed in the slots `from..to`, or is waiting and can go nowhere else.
spec fn is_counted(hearings: [Hearing], placed: [Slot?], index: Int, from: Int, to: Int) -> Bool {
  0 <= index < hearings.size
    and index < placed.size
    and from <= (placed[index] else hearings[index].first_slot)
    and (placed[index] else hearings[index].last_slot) < to
}

spec fn count_in(hearings: [Hearing], placed: [Slot?], from: Int, to: Int) -> Int {
  range_list(0, hearings.size).count(index => is_counted(hearings, placed, index, from, to))
}

spec fn is_counted_right(morning: Morning, hearings: [Hearing], placed: [Slot?], run: Run) -> Bool {
  run.first_slot <= run.last_slot < morning.slot_count
    and run.slack
      == morning.capacity * (run.last_slot + 1 - run.first_slot)
        - count_in(hearings, placed, run.first_slot, run.last_slot + 1)
}

// Whether a run has the slack that it would with nothing placed.
spec fn is_untouched(morning: Morning, hearings: [Hearing], run: Run) -> Bool {
  run.first_slot <= run.last_slot < morning.slot_count
    and run.slack
      == morning.capacity * (run.last_slot + 1 - run.first_slot)
        - hearings.count(hearing => hearing.is_confined_to(run))
}

proof fn counts_the_confined(hearings: [Hearing], placed: [Slot?], run: Run) {
  require placed.size == hearings.size, placed.all(slot => slot is none)
  claim count_in(hearings, placed, run.first_slot, run.last_slot + 1)
    == hearings.count(hearing => hearing.is_confined_to(run))
}

spec fn is_start(hearings: [Hearing], slot: Int) -> Bool {
  hearings.any(hearing => hearing.first_slot == slot)
}

spec fn has_run(runs: [Run], first: Int, last: Int) -> Bool {
  runs.any(run => run.first_slot == first and run.last_slot == last)
}

spec fn has_runs_from(runs: [Run], first: Int, end: Int) -> Bool {
  every last in first..end { has_run(runs, first, last) }
}

spec fn has_every_run(morning: Morning, hearings: [Hearing], runs: [Run]) -> Bool {
  hearings.all(hearing => has_runs_from(runs, hearing.first_slot, morning.slot_count))
    and runs.all(run => is_start(hearings, run.first_slot))
}

// Whether a run's places are all needed by other hearings.
spec fn is_kept_from(run: Run, hearing: Hearing) -> Bool {
  run.slack == 0 and not hearing.is_confined_to(run)
}

spec fn shuts_out(run: Run, hearing: Hearing, slot: Int) -> Bool {
  is_kept_from(run, hearing) and run.first_slot <= slot <= run.last_slot
}

spec fn is_charged(before: Run, after: Run, hearing: Hearing, slot: Slot, change: Int) -> Bool {
  after.first_slot == before.first_slot
    and after.last_slot == before.last_slot
    and after.slack
      == before.slack
        - if before.first_slot <= slot <= before.last_slot and not hearing.is_confined_to(before) {
          change
        } else {
          0
        }
}

proof fn count_changes(hearings: [Hearing], before: [Slot?], after: [Slot?], index: Int) {
  require 0 <= index < before.size, before.size == hearings.size, after.size == before.size
  require every i in 0..before.size { i == index or after[i] == before[i] }
  claim every from: Int {
    every to: Int {
      count_in(hearings, after, from, to) - Int(is_counted(hearings, after, index, from, to))
        == count_in(hearings, before, from, to) - Int(is_counted(hearings, before, index, from, to))
    }
  } by {
    count_differs_at(
      range_list(0, hearings.size),
      index,
      i => is_counted(hearings, after, i, from, to),
      i => is_counted(hearings, before, i, from, to),
    )
  }
}

spec fn are_languages(languages: [Size], count: Int) -> Bool {
  languages.all_distinct(language => language) and languages.all(language => language < count)
}

spec fn is_needing(
  hearings: [Hearing],
  slots: [Slot?],
  index: Int,
  language: Size,
  slot: Slot,
) -> Bool {
  0 <= index < slots.size
    and index < hearings.size
    and slots[index] == slot
    and hearings[index].languages.has(language)
}

spec fn count_needing(hearings: [Hearing], slots: [Slot?], language: Size, slot: Slot) -> Int {
  range_list(0, hearings.size).count(index => is_needing(hearings, slots, index, language, slot))
}

spec fn is_tallied(
  before: [List<Int>],
  after: [List<Int>],
  languages: [Size],
  slot: Slot,
  change: Int,
) -> Bool {
  after.size == before.size and every language, row in after {
    row.size == before[language].size and every at, demand in row {
      demand
        == before[language][at]
          + if at == slot and languages.any(needed => needed == language) { change } else { 0 }
    }
  }
}

proof fn needing_changes(hearings: [Hearing], before: [Slot?], after: [Slot?], index: Int) {
  require 0 <= index < before.size, before.size == hearings.size, after.size == before.size
  require every i in 0..before.size { i == index or after[i] == before[i] }
  claim every language: Size {
    every slot: Slot {
      count_needing(hearings, after, language, slot)
          - Int(is_needing(hearings, after, index, language, slot))
        == count_needing(hearings, before, language, slot)
          - Int(is_needing(hearings, before, index, language, slot))
    }
  } by {
    count_differs_at(
      range_list(0, hearings.size),
      index,
      i => is_needing(hearings, after, i, language, slot),
      i => is_needing(hearings, before, i, language, slot),
    )
  }
}

// Whether the cases of the first `count` hearings have their hearing's slot.
spec fn has_slots_of(slots: [Slot], hearings: [Hearing], placed: [Slot?], count: Int) -> Bool {
  every index, hearing in hearings {
    if index < count {
      every at in hearing.cases { index < placed.size and slots.get(at) == placed[index] }
    }
  }
}

proof fn hearings_are_apart(morning: Morning, cases: [Case], hearings: [Hearing]) {
  require are_hearings_of(morning, cases, hearings)
  claim every hearing in hearings { is_hearing(cases, hearing.cases) }
  claim every i in 0..hearings.size {
    every j in 0..i {
      every at in hearings[i].cases { not hearings[j].cases.has(at) }
    }
  }
}

spec fn hearing_of(hearings: [Hearing], at: Int) -> Int {
  hearings.find_where(hearing => hearing.cases.any(member => member == at)) else -1
}

proof fn has_a_hearing(morning: Morning, cases: [Case], hearings: [Hearing], at: Size) {
  require are_hearings_of(morning, cases, hearings), at < cases.size
  claim 0 <= hearing_of(hearings, at) < hearings.size
  claim every other: Size {
    hearings[hearing_of(hearings, at)].cases.has(other) == are_together(cases, at, other)
  }

  hearings_are_apart(morning, cases, hearings)
  prove hearings.any(hearing => are_together(cases, hearing.cases[0], at))
}

// Each hearing that the calendar counts in a slot is a different one that the plan placed there.
proof fn slot_is_within_its_load(plan: Plan, cases: [Case], slots: [Slot], slot: Slot) {
  require are_hearings_of(plan.morning, cases, plan.hearings),
    slots.size == cases.size,
    cases.size <= 1 << 48
  require has_slots_of(slots, plan.hearings, plan.slots, plan.hearings.size)
  claim hearings_in(cases, slots, slot) <= plan.slots.count(placed => placed == slot)

  openers = range_list(0, cases.size).filter(at => opens_hearing(cases, slots, slot, at))
  here = range_list(0, plan.slots.size).filter(index => plan.slots[index] == slot)
  prove every at in openers { here.has(hearing_of(plan.hearings, at)) } by {
    has_a_hearing(plan.morning, cases, plan.hearings, at)
    prove range_list(0, plan.slots.size)[hearing_of(plan.hearings, at)]
      == hearing_of(plan.hearings, at)
  }

  prove every at in openers {
    every other in openers {
      if other < at {
        hearing_of(plan.hearings, at) != hearing_of(plan.hearings, other)
      }
    }
  } by {
    has_a_hearing(plan.morning, cases, plan.hearings, at)
    prove plan.hearings[hearing_of(plan.hearings, other)].cases.has(other)
  }

  prove openers.all_distinct(at => at)
  pigeonhole(openers, at => hearing_of(plan.hearings, at), here)
}

proof fn complete_plan_keeps_rules(plan: Plan, cases: [Case], slots: [Slot]) {
  require are_hearings_of(plan.morning, cases, plan.hearings),
    slots.size == cases.size,
    cases.size <= 1 << 48
  require has_slots_of(slots, plan.hearings, plan.slots, plan.hearings.size)
  claim keeps_rules(plan.morning, cases, slots) and has_room(plan.morning, cases, slots)

  prove every at in 0..cases.size {
    slots[at] < plan.morning.slot_count and suits(plan.morning, cases[at], slots[at])
  }

  prove every slot in 0..plan.morning.slot_count {
    hearings_in(cases, slots, slot) <= plan.load[slot]
  } by {
    slot_is_within_its_load(plan, cases, slots, slot)
  }
}
