// The questions that lead to a move. This only proposes one, and the calendar decides.
import ./calendar { Breach, Calendar }
import ./clerk { Clerk }
import ./docket
import ./morning { Slot }
import ./printout

pub fn pick_case(edit clerk: Clerk, calendar: Calendar) -> Size? {
  lines = printout.case_lines(calendar.cases)
  order = List<Size>.filled_by(lines.size, at => at).sorted_by(at => calendar.slots[at])
  choices = order.map(at => "{calendar.morning.slot_name(calendar.slots[at])}  {lines[at]}")
  order[try clerk.choose("Move which case?", choices)]
}

pub fn pick_slot(edit clerk: Clerk, calendar: Calendar, at: Size) -> Slot? {
  choices = List.filled_by(calendar.morning.slot_count, slot => {
    "{printout.slot_heading(calendar, slot)}{if is_full(calendar, slot) { " (full)" } else { "" }}"
  })

  try clerk.choose("Move {calendar.cases[at].number} to which slot?", choices)
}

fn is_full(calendar: Calendar, slot: Slot) -> Bool {
  calendar.hearing_count(slot) == calendar.morning.capacity
}

// Returns the cases of one of the hearings in a slot.
fn pick_hearing(edit clerk: Clerk, calendar: Calendar, slot: Slot) -> List<Size>? {
  hearings = docket.hearings(calendar.cases).filter(members => calendar.slots[members[0]] == slot)
  lines = printout.case_lines(calendar.cases)
  question = "That slot is full. Trade places with which case?"
  hearings[try clerk.choose(question, hearings.map(members => lines[members[0]]))]
}

// Returns every case's slot after moving one case to another slot, or none if the clerk cancels.
pub fn propose(edit clerk: Clerk, calendar: Calendar, at: Size, target: Slot) -> List<Slot>? {
  var slots = copy calendar.slots
  slots[at] = target

  others = docket.heard_with(calendar.cases, at).filter(member => member != at)
  if not others.is_empty() {
    names = printout.case_numbers(calendar.cases, others)
    if not clerk.confirm("Move its co-defendants too ({names})?") { return slots }
    for other in others { slots[other] = target }
  }

  // No trade could save a move that misses a deadline, so there's no point in asking for one.
  if calendar.would_refuse(slots) is some(:overfull(_)) {
    for other in try pick_hearing(edit clerk, calendar, target) {
      slots[other] = calendar.slots[at]
    }
  }

  slots
}
