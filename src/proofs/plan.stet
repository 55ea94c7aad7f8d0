// Why no calendar exists when a plan can't be started. Either no slot suits some hearing, or more
// hearings are confined to some run than its slots hold.
part of plan

// Whether these are different hearings.
spec fn are_different(cases: [Case], hearings: [Hearing]) -> Bool {
  hearings.all(hearing => is_hearing(cases, hearing.cases)) and every i in 0..hearings.size {
    every j in 0..i {
      not are_together(cases, hearings[i].cases[0], hearings[j].cases[0])
    }
  }
}

spec fn is_heard_in(hearing: Hearing, slots: [Slot], from: Int, to: Int) -> Bool {
  hearing.cases.first() is some(at) and slots.get(at) is some(slot) and from <= slot < to
}

proof fn slot_suits(morning: Morning, cases: [Case], members: [Size], slots: [Slot]) {
  require is_hearing(cases, members), keeps_rules(morning, cases, slots)
  claim members[0] < slots.size and slots[members[0]] < morning.slot_count
  claim suits_all(morning, cases, members, slots[members[0]])
}

spec fn id_of(cases: [Case], at: Int) -> Int { cases.get(at)?.hearing else 0 }

// Each case in a slot is counted there, as itself or as an earlier co-defendant.
proof fn opener(cases: [Case], slots: [Slot], slot: Int, at: Int) {
  require 0 <= at < cases.size, slots.get(at) == slot
  claim any first in 0..=at {
    opens_hearing(cases, slots, slot, first) and are_together(cases, first, at)
  }

  decreases at

  if range_list(0, at)
        .first_where(other => are_together(cases, other, at) and slots.get(other) == slot)
      is some(other) {
    opener(cases, slots, slot, other)
  }
}

proof fn one_slot_holds(cases: [Case], hearings: [Hearing], slots: [Slot], slot: Int) {
  require are_different(cases, hearings)
  claim hearings.count(hearing => is_heard_in(hearing, slots, slot, slot + 1))
    <= hearings_in(cases, slots, slot)

  here = hearings.filter(hearing => is_heard_in(hearing, slots, slot, slot + 1))
  ids = range_list(0, cases.size)
    .filter(at => opens_hearing(cases, slots, slot, at))
    .map(at => id_of(cases, at))
  prove hearings.all_distinct(hearing => id_of(cases, hearing.cases.first() else 0))
  prove every hearing in here { ids.has(id_of(cases, hearing.cases.first() else 0)) } by {
    opener(cases, slots, slot, hearing.cases[0])
  }

  pigeonhole(here, hearing => id_of(cases, hearing.cases.first() else 0), ids)
}

proof fn run_holds(
  morning: Morning,
  cases: [Case],
  hearings: [Hearing],
  slots: [Slot],
  from: Int,
  to: Int,
) {
  require are_different(cases, hearings), has_room(morning, cases, slots)
  require 0 <= from <= to <= morning.slot_count
  claim hearings.count(hearing => is_heard_in(hearing, slots, from, to))
    <= morning.capacity * (to - from)

  if to > from {
    run_holds(morning, cases, hearings, slots, from, to - 1)
    one_slot_holds(cases, hearings, slots, to - 1)
  }
}

proof fn too_many_are_confined(morning: Morning, cases: [Case], hearings: [Hearing], run: Run) {
  require are_different(cases, hearings), are_hearings_of(morning, cases, hearings)
  require is_untouched(morning, hearings, run), run.slack < 0
  claim not can_fit(morning, cases)

  prove every slots: List<Slot> {
    if keeps_rules(morning, cases, slots) and has_room(morning, cases, slots) { run.slack >= 0 }
  } by {
    run_holds(morning, cases, hearings, slots, run.first_slot, run.last_slot + 1)
    prove every hearing in hearings {
      is_heard_in(hearing, slots, hearing.first_slot, hearing.last_slot + 1)
    } by {
      slot_suits(morning, cases, hearing.cases, slots)
    }

    prove hearings.count(hearing => hearing.is_confined_to(run))
      <= hearings.count(hearing => is_heard_in(hearing, slots, run.first_slot, run.last_slot + 1))
  }
}
