// Fits a calendar to cases or a morning that have changed, and moves nobody without need.
part proofs/adjusting

import ./calendar { Calendar, can_fit, is_calendar }
import ./docket { Case, is_hearing }
import ./making_room
import ./morning { Minute, Morning, Slot }
import ./plan { Plan, Shortage, stays_open }

// A case's part in any severing since the earlier calendar. Severing gives it a new hearing, and
// leaves its former co-defendants behind in the old one.
type Role = unrelated | left_behind | severed

// The slot that a case would like to keep.
data Place { slot: Slot, role: Role }

pub spec fn has_distinct_numbers(calendar: Calendar) -> Bool {
  every i in 0..calendar.cases.size {
    every j in 0..i { calendar.cases[i].number != calendar.cases[j].number }
  }
}

// Whether `slot` stands for the one that this case had, if it had one and that isn't gone.
pub spec fn keeps_time(
  earlier: Calendar,
  delay: Minute,
  morning: Morning,
  case: Case,
  slot: Slot,
) -> Bool {
  every was, known in earlier.cases {
    if known.number == case.number
        and morning.slot_replacing(earlier.morning, delay, earlier.slots[was]) is some(kept) {
      slot == kept
    }
  }
}

pub spec fn was_in(earlier: Calendar, case: Case, hearing: Int) -> Bool {
  earlier.cases.any(known => known.number == case.number and known.hearing == hearing)
}

// Whether two cases that shared an earlier hearing no longer share one.
pub spec fn is_parted(earlier: Calendar, cases: [Case], hearing: Int) -> Bool {
  cases.any(
    one => cases.any(
      other => was_in(earlier, one, hearing)
        and was_in(earlier, other, hearing)
        and one.hearing != other.hearing
    )
  )
}

// Whether a case has left its co-defendants for a new hearing.
pub spec fn is_severed_since(earlier: Calendar, cases: [Case], case: Case) -> Bool {
  earlier.cases.all(known => known.hearing != case.hearing)
    and earlier.cases.any(
      known => known.number == case.number and is_parted(earlier, cases, known.hearing)
    )
}

// Whether every case keeps its time, apart from any that have been severed.
pub spec fn others_keep_times(
  earlier: Calendar,
  delay: Minute,
  morning: Morning,
  cases: [Case],
  slots: [Slot],
) -> Bool {
  slots.size == cases.size and every at, case in cases {
    is_severed_since(earlier, cases, case) or keeps_time(earlier, delay, morning, case, slots[at])
  }
}

// Returns each case's place, or none if the case is new or its slot is gone.
fn find_places(earlier: Calendar, delay: Minute, morning: Morning, cases: [Case]) -> List<Place?> {
  claim never panics
  claim terminates
  claim result.size == cases.size
  claim if has_distinct_numbers(earlier) {
    every at, place in result {
      is_place_of(earlier, delay, morning, cases, cases[at], place)
    }
  }

  var positions = Map<Text, Size>()
  for at, case in earlier.cases {
    invariant every number, was in positions { was < at and earlier.cases[was].number == number }
    invariant every was in 0..at { positions.has(earlier.cases[was].number) }

    positions[case.number] = at
  }

  // An earlier hearing is parted if its cases are now in more than one.
  var successors = Map<Int, Int>(), parted = Set<Int>()
  for done, case in cases {
    invariant every hearing, now in successors {
      cases[..done].any(seen => was_in(earlier, seen, hearing) and seen.hearing == now)
    }

    invariant every hearing in parted { is_parted(earlier, cases, hearing) }
    invariant every seen in cases[..done] {
      if positions.get(seen.number) is some(was) {
        parted.has(earlier.cases[was].hearing)
          or successors.get(earlier.cases[was].hearing) == seen.hearing
      }
    }

    was = positions.get(case.number) else continue
    hearing = earlier.cases[was].hearing
    if successors.get_or_insert(hearing, case.hearing) != case.hearing { parted.add(hearing) }
  }

  hearings = Set.of(earlier.cases.map(case => case.hearing))
  cases.map(case => {
    was = try positions.get(case.number)
    slot = try morning.slot_replacing(earlier.morning, delay, earlier.slots[was])
    if not parted.has(earlier.cases[was].hearing) { return Place { slot, role: :unrelated } }
    Place { slot, role: if hearings.has(case.hearing) { :left_behind } else { :severed } }
  })
}

// Gives an unplaced hearing the first open place that any of its cases has in this role.
fn keep_place(edit plan: Plan, index: Size, places: [Place?], role: Role) {
  proved require index < plan.hearings.size
  proved require every at in plan.hearings[index].cases { at < places.size }
  claim never panics
  claim terminates
  claim plan.hearings == old plan.hearings and plan.morning == old plan.morning
  claim every other, slot in old plan.slots {
    if other != index or slot is not none { plan.slots[other] == slot }
  }

  claim if (old plan.slots)[index] is none {
    match plan.slots[index] {
      some(slot) => plan.hearings[index].cases.any(at => places[at] == Place { slot, role })
      none => every at in plan.hearings[index].cases {
        if places[at] is some(place) and place.role == role {
          not (old plan).is_open(index, place.slot)
        }
      }
    }
  }

  if plan.slots[index] is not none { return }
  had = plan.hearings[index].cases.filter_map(at => places[at])
  open = plan.open_slots(index)
  if had.first_where(place => place.role == role and open.has(place.slot)) is some(place) {
    plan.place(index, place.slot)
  }
}

// Gives the cases in one role their places, as far as those are open.
fn keep_places(edit plan: Plan, cases: [Case], places: [Place?], role: Role) {
  proved require plan.is_for(cases) and places.size == cases.size
  claim never panics
  claim terminates
  claim plan.hearings == old plan.hearings and plan.morning == old plan.morning
  claim every index, slot in old plan.slots {
    if slot is not none { plan.slots[index] == slot }
  }

  claim every slots: List<Slot> {
    if is_calendar(plan.morning, cases, slots)
        and (old plan).agrees_with(slots)
        and all_stay(places, [role], slots) {
      plan.agrees_with(slots) and are_placed(plan, places, [role], plan.hearings.size)
    }
  }

  for index in 0..plan.hearings.size {
    invariant plan.hearings == old plan.hearings and plan.morning == old plan.morning
    invariant every other, slot in old plan.slots {
      if slot is not none { plan.slots[other] == slot }
    }

    invariant every slots: List<Slot> {
      if is_calendar(plan.morning, cases, slots)
          and (old plan).agrees_with(slots)
          and all_stay(places, [role], slots) {
        plan.agrees_with(slots) and are_placed(plan, places, [role], index)
      }
    }

    prove is_hearing(cases, plan.hearings[index].cases)
    prove every slots: List<Slot> {
      if is_calendar(plan.morning, cases, slots)
          and plan.agrees_with(slots)
          and plan.slots[index] is none {
        every at in plan.hearings[index].cases {
          at < slots.size and plan.is_open(index, slots[at])
        }
      }
    } by {
      stays_open(plan, cases, slots, index)
    }

    keep_place(edit plan, index, places, role)
  }
}

// Returns the places of the unrelated cases that should stay, so that the fewest hearings move.
fn choose_places(plan: Plan, places: [Place?]) -> List<Place?> {
  proved require every hearing in plan.hearings {
    every at in hearing.cases { at < places.size }
  }

  claim never panics
  claim terminates
  claim result.size == places.size
  claim every at, place in result { place is none or place == places[at] }

  had = plan.hearings.map(hearing => hearing.cases.filter_map(at => {
    if places[at] is some(place) and place.role is :unrelated { place.slot } else { none }
  }))

  var chosen = List<Place?>.filled(places.size, none)
  for index, slot in making_room.propose(plan, had) {
    for at in plan.hearings[index].cases {
      if places[at]?.slot == slot { chosen[at] = places[at] }
    }
  }

  chosen
}

// The roles keep their places in this order. Whoever is left is placed as a new case would be.
fn settle(morning: Morning, cases: [Case], places: [Place?], order: [Role]) -> Calendar
    fails Shortage {
  proved require places.size == cases.size
  claim if succeeds { result.morning == morning and result.cases == cases }
  claim succeeds == can_fit(morning, cases)
  claim never panics
  claim terminates

  // If any calendar lets the first few roles all stay, this one does.
  claim every slots: List<Slot> {
    every count in 0..=order.size {
      if succeeds
          and is_calendar(morning, cases, slots)
          and all_stay(places, order[..count], slots) {
        all_stay(places, order[..count], result.slots)
      }
    }
  }

  var plan = Plan.new(morning, cases)
  spec hearings = plan.hearings
  for done, role in order {
    invariant plan.hearings == hearings and plan.morning == morning
    invariant every slots: List<Slot> {
      if is_calendar(morning, cases, slots) and all_stay(places, order[..done], slots) {
        plan.agrees_with(slots)
      }
    }

    invariant every slots: List<Slot> {
      every count in 0..=done {
        if is_calendar(morning, cases, slots) and all_stay(places, order[..count], slots) {
          are_kept(plan, places, order[..count])
        }
      }
    }

    spec earlier_slots = plan.slots

    // Keeping places in turn could leave a later hearing only a slot where it pushes out another,
    // and so on. So the places that move the fewest are kept first. Parted cases skip this, since
    // severing has its own order.
    if role is :unrelated {
      keep_places(edit plan, cases, choose_places(plan, places), role)
    }

    // Everyone else is offered their place too, so the claims hold whatever was chosen.
    keep_places(edit plan, cases, places, role)

    // Neither pass takes an earlier role out of its place.
    prove every index, slot in earlier_slots {
      if slot is not none { plan.slots[index] == slot }
    }

    // If any calendar lets the roles so far all stay, this role has stayed too.
    prove every slots: List<Slot> {
      if is_calendar(morning, cases, slots) and all_stay(places, order[..done + 1], slots) {
        are_kept(plan, places, [role])
      }
    }
  }

  plan.place_the_rest()
  plan.finish(cases)
}

fn count_moved(calendar: Calendar, places: [Place?], role: Role) -> Size {
  proved require places.size == calendar.slots.size
  claim never panics
  claim if all_stay(places, [role], calendar.slots) { result == 0 }

  var count = 0
  for at, had in places {
    if had is some(place) and place.role == role and place.slot != calendar.slots[at] { count += 1 }
  }

  count
}

// Less is better.
fn upheaval(calendar: Calendar, places: [Place?]) -> List<Size> {
  proved require places.size == calendar.slots.size

  Role.all.map(role => count_moved(calendar, places, role))
}

// Makes a calendar for cases that have changed since `earlier`, without undoing the clerk's moves.
// A hearing keeps its time, plus the `delay` since then, unless that's now unsuitable, gone, or
// needed by another.
pub fn adjust(earlier: Calendar, delay: Minute, morning: Morning, cases: [Case]) -> Calendar
    fails Shortage {
  claim if succeeds { result.morning == morning and result.cases == cases }
  claim succeeds == can_fit(morning, cases)
  claim never panics
  claim terminates

  // If every case could keep its time, every case does.
  claim every slots: List<Slot> {
    if succeeds
        and has_distinct_numbers(earlier)
        and is_calendar(morning, cases, slots)
        and every at, case in cases { keeps_time(earlier, delay, morning, case, slots[at]) } {
      every at, case in cases { keeps_time(earlier, delay, morning, case, result.slots[at]) }
    }
  }

  // If all but the severed cases could, they do.
  claim every slots: List<Slot> {
    if succeeds
        and has_distinct_numbers(earlier)
        and is_calendar(morning, cases, slots)
        and others_keep_times(earlier, delay, morning, cases, slots) {
      others_keep_times(earlier, delay, morning, cases, result.slots)
    }
  }

  places = find_places(earlier, delay, morning, cases)
  calendar = settle(morning, cases, places, [:unrelated, :left_behind, :severed])
  has_severed = places.any(place => place?.role == :severed)
  if not has_severed or count_moved(calendar, places, :unrelated) == 0 { return calendar }

  // Someone else has to move anyway, so the parted cases may not have to.
  other = settle(morning, cases, places, [:left_behind, :severed, :unrelated])
  if upheaval(other, places) < upheaval(calendar, places) { other } else { calendar }
}
