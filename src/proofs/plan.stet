// Why no calendar exists when a plan can't be started. The hearings that are due by some slot all
// have to be in the slots up to it, and there are more of them than those slots hold.
part of plan

// Whether every calendar would have to hear these cases by `last_slot`.
spec fn is_due_by(morning: Morning, cases: [Case], members: [Size], last_slot: Int) -> Bool {
  last_slot == morning.slot_count - 1 or members.any(at => {
    cases.get(at) is some(case)
      and case.deadline is some(deadline)
      and deadline < morning.start + 30 * (last_slot + 2)
  })
}

spec fn count_due(hearings: [Hearing], end: Int) -> Int {
  hearings.count(hearing => hearing.last_slot < end)
}

// Whether these are different hearings, which are each due by their last slot.
spec fn are_due(morning: Morning, cases: [Case], hearings: [Hearing]) -> Bool {
  hearings.all(hearing => {
    is_hearing(cases, hearing.cases) and is_due_by(morning, cases, hearing.cases, hearing.last_slot)
  })
    and every i in 0..hearings.size {
      every j in 0..i {
        not are_together(cases, hearings[i].cases[0], hearings[j].cases[0])
      }
    }
}

spec fn is_heard_in(hearing: Hearing, slots: [Slot], from: Int, to: Int) -> Bool {
  hearing.cases.first() is some(at) and slots.get(at) is some(slot) and from <= slot < to
}

spec fn id_of(cases: [Case], at: Int) -> Int { cases.get(at)?.hearing else 0 }

// Each case in a slot is counted there, as itself or as an earlier co-defendant.
proof fn opener(cases: [Case], slots: [Slot], slot: Int, at: Int) {
  require 0 <= at < cases.size, slots.get(at) == slot
  claim any first in 0..=at {
    opens_hearing(cases, slots, slot, first) and are_together(cases, first, at)
  }

  decreases at

  if range_list(0, at)
        .first_where(other => are_together(cases, other, at) and slots.get(other) == slot)
      is some(other) {
    opener(cases, slots, slot, other)
  }
}

proof fn one_slot_holds(
  morning: Morning,
  cases: [Case],
  hearings: [Hearing],
  slots: [Slot],
  slot: Int,
) {
  require are_due(morning, cases, hearings)
  claim hearings.count(hearing => is_heard_in(hearing, slots, slot, slot + 1))
    <= hearings_in(cases, slots, slot)

  here = hearings.filter(hearing => is_heard_in(hearing, slots, slot, slot + 1))
  ids = range_list(0, cases.size)
    .filter(at => opens_hearing(cases, slots, slot, at))
    .map(at => id_of(cases, at))
  prove hearings.all_distinct(hearing => id_of(cases, hearing.cases.first() else 0))
  prove every hearing in here { ids.has(id_of(cases, hearing.cases.first() else 0)) } by {
    opener(cases, slots, slot, hearing.cases[0])
  }

  pigeonhole(here, hearing => id_of(cases, hearing.cases.first() else 0), ids)
}

proof fn first_slots_hold(
  morning: Morning,
  cases: [Case],
  hearings: [Hearing],
  slots: [Slot],
  end: Int,
) {
  require are_due(morning, cases, hearings), has_room(morning, cases, slots)
  require 0 <= end <= morning.slot_count
  claim hearings.count(hearing => is_heard_in(hearing, slots, 0, end)) <= morning.capacity * end

  if end > 0 {
    first_slots_hold(morning, cases, hearings, slots, end - 1)
    one_slot_holds(morning, cases, hearings, slots, end - 1)
  }
}

proof fn too_many_are_due(morning: Morning, cases: [Case], hearings: [Hearing], end: Int) {
  require are_due(morning, cases, hearings), 0 <= end <= morning.slot_count
  claim if count_due(hearings, end) > morning.capacity * end { not can_fit(morning, cases) }

  prove every slots: List<Slot> {
    if keeps_rules(morning, cases, slots) and has_room(morning, cases, slots) {
      count_due(hearings, end) <= morning.capacity * end
    }
  } by {
    first_slots_hold(morning, cases, hearings, slots, end)
  }
}

proof fn due_adds_up(hearings: [Hearing], due: [Int], end: Int) {
  require every slot, count in due {
    count == hearings.count(hearing => hearing.last_slot == slot)
  }

  require 0 <= end <= due.size
  claim due[..end].sum() == count_due(hearings, end)

  if end > 0 { due_adds_up(hearings, due, end - 1) }
}
