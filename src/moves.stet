// The questions that lead to a move. This only proposes one, and the calendar decides.
part proofs/moves

import ./calendar { Breach, Calendar, has_room, hearings_in, opens_hearing }
import ./clerk { Clerk }
import ./docket { are_together, is_hearing }
import ./menu { Choice, Menu }
import ./morning { Slot, format_time }
import ./printout

// Whether `slots` puts the case `at` in `target`, and moves no other case but its co-defendants,
// which may go with it, and one hearing that it trades places with.
pub spec fn is_move(calendar: Calendar, at: Size, target: Slot, slots: [Slot]) -> Bool {
  slots.size == calendar.slots.size
    and at < slots.size
    and slots[at] == target
    and (every other, slot in slots {
      if are_together(calendar.cases, at, other) { slot == target or slot == calendar.slots[other] }
    })
    and every other, slot in slots {
      if is_displaced(calendar, at, slots, other) {
        is_slot_full(calendar, target)
          and calendar.slots[other] == target
          and slot == calendar.slots[at]
          and every third in 0..slots.size {
            is_displaced(calendar, at, slots, third) == are_together(calendar.cases, other, third)
          }
      }
    }
}

// Whether `slots` moves a case that's neither `at` nor one of its co-defendants.
pub spec fn is_displaced(calendar: Calendar, at: Size, slots: [Slot], other: Int) -> Bool {
  slots.get(other) != calendar.slots.get(other) and not are_together(calendar.cases, at, other)
}

pub spec fn is_slot_full(calendar: Calendar, slot: Slot) -> Bool {
  hearings_in(calendar.cases, calendar.slots, slot) == calendar.morning.capacity
}

pub fn pick_case(edit clerk: Clerk, calendar: Calendar) -> Size? {
  lines = printout.case_lines(calendar.cases)
  order = List<Size>.filled_by(lines.size, at => at).sorted_by(at => calendar.slots[at])
  choices = order.map(at => Choice {
    name: calendar.cases[at].number,
    line: "{calendar.morning.slot_name(calendar.slots[at])}  {lines[at]}",
    numbers: [calendar.cases[at].number],
  })

  order[try clerk.choose(Menu { question: "Move which case?", choices })]
}

pub fn pick_slot(edit clerk: Clerk, calendar: Calendar, at: Size) -> Slot? {
  choices = List.filled_by(calendar.morning.slot_count, slot => {
    mark = if is_full(calendar, slot) { " (full)" } else { "" }
    Choice {
      name: format_time(calendar.morning.start_of(slot)),
      line: "{printout.slot_heading(calendar, slot)}{mark}",
    }
  })

  try clerk.choose(Menu { question: "Move {calendar.cases[at].number} to which slot?", choices })
}

fn is_full(calendar: Calendar, slot: Slot) -> Bool {
  calendar.hearing_count(slot) == calendar.morning.capacity
}

// Returns the cases of one of the hearings in a slot.
fn pick_hearing(edit clerk: Clerk, calendar: Calendar, slot: Slot) -> List<Size>? {
  claim if succeeds and result is some(members) {
    is_hearing(calendar.cases, members) and calendar.slots[members[0]] == slot
  }

  hearings = docket.hearings(calendar.cases).filter(members => calendar.slots[members[0]] == slot)
  lines = printout.case_lines(calendar.cases)
  choices = hearings.map(members => {
    numbers = members.map(at => calendar.cases[at].number)
    Choice { name: numbers.join(", "), line: lines[members[0]], numbers }
  })

  var left_out = List<Text>()
  for at, case in calendar.cases {
    if calendar.slots[at] != slot { left_out.push(case.number) }
  }

  question = "That slot is full. Trade places with which case?"
  hearings[try clerk.choose(Menu { question, choices, left_out })]
}

// Returns every case's slot after moving one case to another slot, or none if the clerk cancels.
pub fn propose(edit clerk: Clerk, calendar: Calendar, at: Size, target: Slot) -> List<Slot>? {
  require at < calendar.cases.size and target != calendar.slots[at]
  claim if succeeds and result is some(slots) { is_move(calendar, at, target, slots) }

  var slots = copy calendar.slots
  slots[at] = target

  others = docket.heard_with(calendar.cases, at).filter(member => member != at)
  if not others.is_empty() {
    names = printout.case_numbers(calendar.cases, others)
    if not clerk.confirm("Move its co-defendants too ({names})?") { return slots }
    for done, other in others {
      invariant slots.size == calendar.slots.size and every i, slot in slots {
        slot == if i == at or others[..done].has(i) { target } else { calendar.slots[i] }
      }

      slots[other] = target
    }
  }

  proof overfills_only_a_full_slot(calendar, at, target, slots)

  // No trade could save a move that misses a deadline or an interpreter's hours, so there's no
  // point in asking for one.
  if calendar.would_refuse(slots) is some(:overfull(_)) {
    traded = try pick_hearing(edit clerk, calendar, target)
    spec untraded = slots
    for done, other in traded {
      invariant slots.size == untraded.size and every i, slot in slots {
        slot == if traded[..done].has(i) { calendar.slots[at] } else { untraded[i] }
      }

      slots[other] = calendar.slots[at]
    }
  }

  slots
}
