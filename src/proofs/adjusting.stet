// Terms for the proof that nobody moves without need.
part of adjusting

spec fn is_place_of(
  earlier: Calendar,
  delay: Minute,
  morning: Morning,
  cases: [Case],
  case: Case,
  place: Place?,
) -> Bool {
  (every slot: Slot {
    keeps_time(earlier, delay, morning, case, slot) == (place is none or place?.slot == slot)
  })
    and if place is some(had) {
      (had.role is :severed) == is_severed_since(earlier, cases, case)
    } else {
      true
    }
}

// Whether `slots` gives every case in these roles its place.
spec fn all_stay(places: [Place?], roles: [Role], slots: [Slot]) -> Bool {
  every at, had in places {
    if had is some(place) and roles.has(place.role) { slots.get(at) == place.slot }
  }
}

// Whether each of the first `count` hearings is placed, if it has a case in these roles.
spec fn are_placed(plan: Plan, places: [Place?], roles: [Role], count: Int) -> Bool {
  every index, hearing in plan.hearings {
    every at in hearing.cases {
      if index < count and places.get(at) is some(some(place)) and roles.has(place.role) {
        plan.slots[index] is not none
      }
    }
  }
}

// Whether the plan has given every case in these roles its place.
spec fn are_kept(plan: Plan, places: [Place?], roles: [Role]) -> Bool {
  every index, hearing in plan.hearings {
    every at in hearing.cases {
      if places.get(at) is some(some(place)) and roles.has(place.role) {
        plan.slots[index] == place.slot
      }
    }
  }
}
