// Why a plan can always be finished. No slot's slack is ever negative, so the slots up to an
// unplaced hearing's last one still have a place that no more urgent hearing is counting on.
part of plan

// The places up to `slot` that are neither taken nor needed by an unplaced hearing.
spec fn slack_at(morning: Morning, load: [Int], due: [Int], slot: Int) -> Int {
  if slot < 0 or slot >= load.size or slot >= due.size { return 0 }
  morning.capacity * (slot + 1) - load[..slot + 1].sum() - due[..slot + 1].sum()
}

spec fn is_waiting(hearings: [Hearing], slots: [Slot?], index: Int, last_slot: Int) -> Bool {
  0 <= index < slots.size
    and index < hearings.size
    and slots[index] is none
    and hearings[index].last_slot == last_slot
}

spec fn count_waiting(hearings: [Hearing], slots: [Slot?], last_slot: Int) -> Int {
  range_list(0, hearings.size).count(index => is_waiting(hearings, slots, index, last_slot))
}

proof fn all_are_waiting(hearings: [Hearing], slots: [Slot?], last_slot: Int, end: Int) {
  require slots.size == hearings.size, slots.all(slot => slot is none), 0 <= end <= hearings.size
  claim range_list(0, end).count(index => is_waiting(hearings, slots, index, last_slot))
    == hearings[..end].count(hearing => hearing.last_slot == last_slot)

  if end > 0 { all_are_waiting(hearings, slots, last_slot, end - 1) }
}

proof fn waiting_changes(hearings: [Hearing], before: [Slot?], after: [Slot?], index: Int) {
  require 0 <= index < before.size, before.size == hearings.size, after.size == before.size
  require every i in 0..before.size { i == index or after[i] == before[i] }
  claim every last_slot: Slot {
    count_waiting(hearings, after, last_slot) - Int(is_waiting(hearings, after, index, last_slot))
      == count_waiting(hearings, before, last_slot)
        - Int(is_waiting(hearings, before, index, last_slot))
  } by {
    count_differs_at(
      range_list(0, hearings.size),
      index,
      i => is_waiting(hearings, after, i, last_slot),
      i => is_waiting(hearings, before, i, last_slot),
    )
  }
}

// Placing a hearing early takes a place from each slot before its last, and lifting it gives them
// back.
proof fn slack_changes(
  morning: Morning,
  load: [Int],
  due: [Int],
  slot: Int,
  last_slot: Int,
  change: Int,
) {
  require load.size == due.size, 0 <= slot <= last_slot < load.size
  claim every at in 0..load.size {
    slack_at(
      morning,
      load.with_item_at(slot, load[slot] + change),
      due.with_item_at(last_slot, due[last_slot] - change),
      at,
    ) == slack_at(morning, load, due, at) - if slot <= at < last_slot { change } else { 0 }
  }
}
