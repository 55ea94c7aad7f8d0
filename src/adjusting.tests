// Compares who moves with a search of every calendar, which calls none of the program's code.
import random
import ./morning { Hours }

// All that a change can change.
data Day { morning: Morning, cases: List<Case>, delay: Minute = 0 }

// The slots that suit a hearing, and those of them that one of its cases had.
data Party { hearing: Int, suitable: List<Int>, places: List<Int> }

fn Day.suits(self, case: Case, slot: Int) -> Bool {
  start = @morning.start + 30 * slot
  start + 30 <= (case.deadline else (24 * 60)) and @morning.hours.all(hours => {
    hours.language != case.language or (hours.start <= start and start + 30 <= hours.end)
  })
}

// Returns the hearings in the order that they were entered.
fn Day.parties(self, earlier: Calendar) -> List<Party> {
  Set.of(@cases.map(case => case.hearing)).keys().map(hearing => {
    members = @cases.filter(case => case.hearing == hearing)
    times = members.filter_map(case => {
      at = try earlier.cases.find_where(known => known.number == case.number)
      earlier.morning.start + 30 * earlier.slots[at] + @delay
    })

    suitable = List
      .filled_by(@morning.slot_count, slot => Int(slot))
      .filter(slot => members.all(case => @suits(case, slot)))
    Party {
      hearing,
      suitable,
      places: suitable.filter(slot => times.has(@morning.start + 30 * slot)),
    }
  })
}

// Less is better: fewer hearings leave a slot that suits them, and then the earlier ones stay.
fn movers(parties: [Party], slots: [Int]) -> (Int, List<Bool>) {
  moved = List.filled_by(parties.size, at => {
    not parties[at].places.is_empty() and not parties[at].places.has(slots[at])
  })

  (moved.count(has_moved => has_moved), moved)
}

// Tries every slot for each party after those that have `taken` theirs.
fn fewest_movers(parties: [Party], taken: [Int], capacity: Int) -> (Int, List<Bool>)? {
  next = parties.get(taken.size) else return movers(parties, taken)
  next.suitable
    .filter(slot => taken.count(other => other == slot) < capacity)
    .filter_map(slot => fewest_movers(parties, taken + [slot], capacity))
    .min()
}

fn slots_of(parties: [Party], calendar: Calendar) -> List<Int> {
  parties.map(party => {
    at = calendar.cases.find_where(case => case.hearing == party.hearing)
      else panic("it has a case")
    Int(calendar.slots[at])
  })
}

// Gives a case an interpreter of its own, who is there for just these slots.
fn Day.confine(edit self, at: Size, first: Int, last: Int) {
  language = @cases[at].number
  (start, end) = (@morning.start + 30 * first, @morning.start + 30 * (last + 1))
  @morning.set_hours(language, Hours { language, start, end })
  @cases[at].language = language
}

// Returns a calendar that's nearly full, in which most hearings can't go far.
fn crowded_calendar(edit rng: random.Rng) -> Calendar {
  (slot_count, capacity) = [(7, 1), (4, 2), (5, 2), (3, 3)][rng.below(4)]
  var slots = List<Slot>.filled_by(slot_count * capacity, place => place / capacity)
  rng.shuffle(edit slots)
  slots.truncate(slots.size - rng.between(1, 2))

  var day = Day {
    morning: Morning { start: 9 * 60, slot_count, capacity: u32(capacity) },
    cases: [],
  }

  for at, slot in slots {
    day.cases.push(Case { number: "C{at}", hearing: at })
    match rng.below(4) {
      0 => {}
      1 => day.cases[at].deadline = day.morning.end_of(slot + rng.below(3))
      else => day.confine(at, slot - rng.below(3), slot + rng.below(3))
    }
  }

  Calendar.new(day.morning, day.cases, slots)
}

fn Day.change(edit self, edit rng: random.Rng) {
  (at, slot) = (rng.below(@cases.size), rng.below(@morning.slot_count))
  match rng.below(8) {
    0 => @cases[at].deadline = @morning.end_of(slot)
    1 | 2 => @confine(at, slot, slot + rng.below(2))
    3 => {
      @cases.push(Case { number: "C{@cases.size}", hearing: @cases.size })
      @confine(@cases.size - 1, slot, slot)
    }
    4 => {
      (kept, merged) = (@cases[rng.below(@cases.size)].hearing, @cases[at].hearing)
      for edit case in @cases {
        if case.hearing == merged { case.hearing = kept }
      }
    }
    5 => (@morning.start, @delay) = (@morning.start + 30, @delay + 30)
    6 => @morning.start += 30
    else => if @morning.capacity == 3 { (@morning.capacity, @morning.slot_count) = (2, 4) }
  }
}

// Several changes at once are what a withdrawn calendar comes back to.
test "whatever changes, the fewest hearings move, and of those the ones that were entered last" {
  var rng = random.new(each(0..40))
  for _ in 0..100 {
    earlier = crowded_calendar(edit rng)
    var day = Day { morning: earlier.morning, cases: earlier.cases }
    for _ in 0..rng.between(1, 3) { day.change(edit rng) }

    calendar = adjust(earlier, day.delay, day.morning, day.cases) catch _ { continue }
    parties = day.parties(earlier)
    expect movers(parties, slots_of(parties, calendar))
      == fewest_movers(parties, [], day.morning.capacity)
  }
}

test "a severing moves the fewest other hearings, and the parted cases only to spare some" {
  var rng = random.new(each(0..40))
  for _ in 0..50 {
    alone = crowded_calendar(edit rng)
    at = rng.below(alone.cases.size)
    slot = alone.slots[at]
    var day = Day { morning: alone.morning, cases: alone.cases }
    day.cases.push(Case { number: "X", hearing: at })
    day.confine(alone.cases.size, slot - rng.below(2), slot + rng.below(2))
    earlier = Calendar.new(day.morning, day.cases, alone.slots + [slot])
    day.cases[alone.cases.size].hearing = alone.cases.size

    calendar = adjust(earlier, 0, day.morning, day.cases) catch _ { continue }
    parted = [at, alone.cases.size]
    var free = day.parties(earlier), staying = copy free
    for index in parted { (free[index].places, staying[index].suitable) = ([], [slot]) }
    fewest = fewest_movers(free, [], day.morning.capacity)?.0
    expect movers(free, slots_of(free, calendar)).0 == fewest
    expect parted.all(index => calendar.slots[index] == slot)
      == (fewest_movers(staying, [], day.morning.capacity)?.0 == fewest)
  }
}
