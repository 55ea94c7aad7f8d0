// Fits a calendar to cases or a morning that have changed, and moves nobody without need.
import ./calendar { Calendar, can_fit }
import ./docket { Case }
import ./morning { Morning, Slot }
import ./plan { Plan, Shortage }

// A case's part in any severing since the earlier calendar. Severing gives it a new hearing, and
// leaves its former co-defendants behind in the old one.
type Role = unrelated | left_behind | severed

// The slot that a case would like to keep.
data Place { slot: Slot, role: Role }

// Returns each case's place, or none if the case is new or its slot is gone.
fn find_places(earlier: Calendar, morning: Morning, cases: [Case]) -> List<Place?> {
  positions =
    Map.of(List<Size>.filled_by(earlier.cases.size, at => at), at => (earlier.cases[at].number, at))
  hearings = Set.of(earlier.cases.map(case => case.hearing))
  var parted = Set<Int>()
  for case in cases {
    if not hearings.has(case.hearing) and positions.get(case.number) is some(was) {
      parted.add(earlier.cases[was].hearing)
    }
  }

  cases.map(case => {
    was = try positions.get(case.number)
    slot = try morning.slot_replacing(earlier.morning, earlier.slots[was])
    if not hearings.has(case.hearing) { return Place { slot, role: :severed } }
    Place { slot, role: if parted.has(case.hearing) { :left_behind } else { :unrelated } }
  })
}

// Gives the cases in one role their places, as far as those are open.
fn keep_places(edit plan: Plan, places: [Place?], role: Role) {
  for index in 0..plan.hearings.size {
    if plan.slots[index] is not none { continue }
    had = plan.hearings[index].cases.filter_map(at => places[at])
    open = plan.open_slots(index)
    if had.first_where(place => place.role == role and open.has(place.slot)) is some(place) {
      plan.place(index, place.slot)
    }
  }
}

// The roles keep their places in this order. Whoever is left is placed as a new case would be.
fn settle(morning: Morning, cases: [Case], places: [Place?], order: [Role]) -> Calendar
    fails Shortage {
  var plan = Plan.new(morning, cases)
  for role in order { keep_places(edit plan, places, role) }
  plan.place_the_rest()
  plan.finish(cases)
}

fn count_moved(calendar: Calendar, places: [Place?], role: Role) -> Size {
  var count = 0
  for at, had in places {
    if had is some(place) and place.role == role and place.slot != calendar.slots[at] { count += 1 }
  }

  count
}

// Less is better.
fn upheaval(calendar: Calendar, places: [Place?]) -> List<Size> {
  Role.all.map(role => count_moved(calendar, places, role))
}

// Makes a calendar for cases that have changed since `earlier`, without undoing the clerk's moves.
// A hearing keeps its time unless that's now too late, gone, or needed by another.
pub fn adjust(earlier: Calendar, morning: Morning, cases: [Case]) -> Calendar fails Shortage {
  claim if succeeds { result.morning == morning and result.cases == cases }
  claim succeeds == can_fit(morning, cases)
  claim never panics
  claim terminates

  places = find_places(earlier, morning, cases)
  calendar = settle(morning, cases, places, [:unrelated, :left_behind, :severed])
  has_severed = places.any(place => place?.role == :severed)
  if not has_severed or count_moved(calendar, places, :unrelated) == 0 { return calendar }

  // Someone else has to move anyway, so the parted cases may not have to.
  other = settle(morning, cases, places, [:left_behind, :severed, :unrelated])
  if upheaval(other, places) < upheaval(calendar, places) { other } else { calendar }
}
