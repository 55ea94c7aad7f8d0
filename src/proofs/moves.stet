// Why a trade is only asked for when the slot is full.
part of moves

spec fn is_moved_whole(calendar: Calendar, at: Size, target: Slot, slots: [Slot]) -> Bool {
  slots.size == calendar.slots.size and every other, slot in slots {
    slot == if are_together(calendar.cases, at, other) { target } else { calendar.slots[other] }
  }
}

// A move adds at most one hearing to its target, and none to any other slot. This counts just the
// first `count` cases, for the induction.
proof fn adds_one_hearing(
  calendar: Calendar,
  at: Size,
  target: Slot,
  slots: [Slot],
  slot: Int,
  count: Int,
) {
  require is_moved_whole(calendar, at, target, slots), 0 <= count <= slots.size
  claim range_list(0, count).count(i => opens_hearing(calendar.cases, slots, slot, i))
    <= range_list(0, count).count(i => opens_hearing(calendar.cases, calendar.slots, slot, i))
      + Int(slot == target and any i in 0..count { are_together(calendar.cases, at, i) })

  if count > 0 {
    adds_one_hearing(calendar, at, target, slots, slot, count - 1)
  }
}

proof fn overfills_only_a_full_slot(calendar: Calendar, at: Size, target: Slot, slots: [Slot]) {
  require is_moved_whole(calendar, at, target, slots)
  claim has_room(calendar.morning, calendar.cases, slots) or is_slot_full(calendar, target)

  prove every slot in 0..calendar.morning.slot_count {
    hearings_in(calendar.cases, slots, slot)
      <= hearings_in(calendar.cases, calendar.slots, slot) + Int(slot == target)
  } by {
    adds_one_hearing(calendar, at, target, slots, slot, slots.size)
  }
}
