// A calendar in the making. Hearings are placed one at a time, and never where that would leave
// another with no slot before its deadline. So a plan that can be started can always be finished.
part proofs/plan, proofs/plan_finishes, proofs/plan_stays_open

import ./calendar {
  Calendar, can_fit, has_room, hearings_in, is_calendar, is_in_time, keeps_rules, opens_hearing,
}
import ./docket { Case, are_together, is_hearing }
import ./interpreters
import ./morning { Morning, Slot }

// Why the cases can't have a calendar. Cases are named by their positions.
pub type Shortage =
  | too_early(case: Size)                             // It's due before the first slot ends.
  | too_many_due(cases: List<Size>, last_slot: Slot)  // They don't all fit by that slot.
  | morning_full(hearings: Size)

// One case, or a set of co-defendants. Languages are numbered from 0.
pub data Hearing { cases: List<Size>, languages: List<Size>, last_slot: Slot }

// What a plan's interpreters cost, where less is better. `spread` counts the slots from each
// language's first hearing to its last.
pub data Cost { hours: Int, spread: Int }

// The methods name a hearing by its position in `hearings`.
pub type Plan {
  pub readonly morning: Morning,
  pub readonly hearings: List<Hearing>,
  pub readonly slots: List<Slot?>,  // each hearing's slot, once it's placed
  load: List<Int>,                  // the hearings that are placed in each slot
  due: List<Int>,                   // the unplaced hearings, by their last slot
  demand: List<List<Int>>,          // the placed hearings, by language and then by slot
}
  claim @slots.size == @hearings.size
  claim @load.size == @morning.slot_count and @due.size == @morning.slot_count
  claim every hearing in @hearings { hearing.last_slot < @morning.slot_count }
  claim every row in @demand { row.size == @morning.slot_count }
  claim every hearing in @hearings { are_languages(hearing.languages, @demand.size) }

  // The tallies are right.
  claim every slot, load in @load { load == @slots.count(placed => placed == slot) }
  claim every slot, due in @due { due == count_waiting(@hearings, @slots, slot) }
  claim every language, row in @demand {
    every slot, demand in row { demand == count_needing(@hearings, @slots, language, slot) }
  }

  // No placed hearing is late, no slot is overfull, and there's room in time for all the rest.
  claim every index, placed in @slots {
    if placed is some(slot) { slot <= @hearings[index].last_slot }
  }
  claim every load in @load { load <= @morning.capacity }
  claim every slot in 0..@morning.slot_count { slack_at(@morning, @load, @due, slot) >= 0 }

// Whether a slot is in time for a hearing, and has a place that no more urgent one needs.
pub spec fn Plan.is_open(self, hearing: Size, slot: Slot) -> Bool {
  hearing < @hearings.size
    and slot <= @hearings[hearing].last_slot
    and @load[slot] < @morning.capacity
    and every later in slot..@hearings[hearing].last_slot {
      slack_at(@morning, @load, @due, later) > 0
    }
}

// Whether these are the hearings of `cases`, and each one's last slot is in time for its cases.
pub spec fn are_hearings_of(morning: Morning, cases: [Case], hearings: [Hearing]) -> Bool {
  docket.are_hearings(cases, hearings.map(hearing => hearing.cases))
    and hearings.all(hearing => is_in_time_for(morning, cases, hearing.cases, hearing.last_slot))
}

pub spec fn is_in_time_for(morning: Morning, cases: [Case], members: [Size], slot: Int) -> Bool {
  every at in members {
    if cases.get(at) is some(case) and case.deadline is some(deadline) {
      morning.start + 30 * (slot + 1) <= deadline
    }
  }
}

pub spec fn Plan.is_complete(self) -> Bool { @slots.all(slot => slot is not none) }

fn last_slot_for(morning: Morning, cases: [Case], members: [Size]) -> Slot {
  claim if succeeds {
    result < morning.slot_count
      and is_due_by(morning, cases, members, result)
      and is_in_time_for(morning, cases, members, result)
  }

  claim if fails { not can_fit(morning, cases) }

  var last_slot: Slot = morning.slot_count - 1
  for at in members {
    while not is_in_time(morning, cases[at], last_slot) {
      if last_slot == 0 { fail Shortage.too_early(at) }
      last_slot -= 1
    }
  }

  last_slot
}

// Returns a plan with nothing placed.
pub fn Plan.new(morning: Morning, cases: [Case]) -> Plan fails Shortage {
  claim if succeeds {
    result.morning == morning and result.is_for(cases) and result.slots.all(slot => slot is none)
  }

  claim if fails { not can_fit(morning, cases) }

  languages = docket.languages_needed(cases)
  var hearings = List<Hearing>(), due = List.filled(morning.slot_count, 0)
  groups = docket.hearings(cases)
  for done, members in groups {
    invariant hearings.size == done and due.size == morning.slot_count
    invariant every i, hearing in hearings {
      hearing.last_slot < morning.slot_count
        and hearing.cases == groups[i]
        and is_in_time_for(morning, cases, hearing.cases, hearing.last_slot)
        and is_due_by(morning, cases, hearing.cases, hearing.last_slot)
    }

    invariant every slot, count in due {
      count == hearings.count(hearing => hearing.last_slot == slot)
    }

    invariant every hearing in hearings { are_languages(hearing.languages, languages.size) }

    var needed = List<Size>()
    for at in members {
      if cases[at].language is some(language) {
        needed.push_unique(languages.find(language) else panic("every language is listed"))
      }
    }

    last_slot = last_slot_for(morning, cases, members)
    hearings.push(Hearing { cases: members, languages: needed, last_slot })
    due[last_slot] += 1
  }

  load = List.filled(morning.slot_count, 0)

  // Negative slack means that more hearings are due by some slot than any calendar has room for.
  prove hearings.map(hearing => hearing.cases) == groups
  prove every slot in 0..morning.slot_count {
    if slack_at(morning, load, due, slot) < 0 { not can_fit(morning, cases) }
  } by {
    due_adds_up(hearings, due, slot + 1)
    too_many_are_due(morning, cases, hearings, slot + 1)
  }

  if find_slack(morning, load, due).find_where(spare => spare < 0) is some(last_slot) {
    fail shortage_by(morning, hearings, last_slot)
  }

  slots = List<Slot?>.filled(hearings.size, none)
  demand = List.filled(languages.size, List.filled(morning.slot_count, 0))
  Plan { morning, hearings, slots, load, due, demand }
}

// Returns, for each slot, the places up to it that no unplaced hearing is counting on.
fn find_slack(morning: Morning, load: [Int], due: [Int]) -> List<Int> {
  proved require load.size == due.size <= 48
  proved require every count in load + due { 0 <= count <= 1 << 48 }
  claim never panics
  claim result.size == load.size
  claim every slot, spare in result { spare == slack_at(morning, load, due, slot) }

  var slack = List<Int>(), spare = 0
  for slot, placed in load {
    invariant slack.size == slot
      and slot <= due.size
      and spare == slack_at(morning, load, due, slot - 1)
    invariant -slot * (1 << 49) <= spare <= slot * (1 << 32)

    prove load[..slot + 1].sum() == load[..slot].sum() + placed
    prove due[..slot + 1].sum() == due[..slot].sum() + due[slot]
    spare += Int(morning.capacity) - placed - due[slot]
    slack.push(spare)
  }

  slack
}

// Describes the hearings that don't all fit by `last_slot`.
fn shortage_by(morning: Morning, hearings: [Hearing], last_slot: Slot) -> Shortage {
  if last_slot == morning.slot_count - 1 { return :morning_full(hearings.size) }
  urgent = hearings.filter(hearing => hearing.last_slot <= last_slot)
  :too_many_due(urgent.flat_map(hearing => hearing.cases), last_slot)
}

// Returns the slots where an unplaced hearing may go. There's always at least one.
pub fn Plan.open_slots(self, hearing: Size) -> List<Slot> {
  proved require hearing < @hearings.size
  claim never panics
  claim every slot in result { @is_open(hearing, slot) }
  claim every slot: Slot {
    if @is_open(hearing, slot) { result.has(slot) }
  }

  claim if @slots[hearing] is none { not result.is_empty() }

  last_slot = @hearings[hearing].last_slot
  slack = find_slack(@morning, @load, @due)

  // This hearing's own place is counted in `due`. So while every slot so far is full, the slack
  // stays positive, and there has to be a free place further back.
  prove if @slots[hearing] is none {
    is_waiting(@hearings, @slots, hearing, last_slot) and @due[last_slot] >= 1
  }

  prove every slot in 0..@morning.slot_count {
    @due[slot] >= 0
      and slack_at(@morning, @load, @due, slot - 1)
        == slack[slot] - @morning.capacity + @load[slot] + @due[slot]
  }

  var open = List<Slot>()
  for slot in reverse 0..last_slot + 1 {
    invariant every found in open { @is_open(hearing, found) }
    invariant every later in slot..last_slot + 1 {
      if @load[later] < @morning.capacity { open.has(later) }
    }

    invariant every later in slot..last_slot { slack[later] > 0 }
    invariant if @slots[hearing] is none and open.is_empty() and slot <= last_slot {
      slack_at(@morning, @load, @due, slot - 1) > 0
    }

    // Every place from here back is needed by a hearing that's due sooner.
    if slot < last_slot and slack[slot] == 0 { break }
    if @load[slot] < @morning.capacity { open.push(slot) }
  }

  open
}

pub fn Plan.place(edit self, hearing: Size, slot: Slot) {
  require @slots[hearing] is none
  proved require @is_open(hearing, slot)
  claim @slots == (old @slots).with_item_at(hearing, slot)

  proof slack_changes(@morning, @load, @due, slot, @hearings[hearing].last_slot, 1)
  @slots[hearing] = slot
  tally(edit @load, edit @due, edit @demand, @hearings[hearing], slot, 1)
  proof waiting_changes(@hearings, old @slots, @slots, hearing)
  proof needing_changes(@hearings, old @slots, @slots, hearing)
}

// Takes a hearing out of its slot, if it has one.
pub fn Plan.lift(edit self, hearing: Size) {
  proved require hearing < @slots.size
  claim never panics
  claim @slots == (old @slots).with_item_at(hearing, none)

  slot = @slots[hearing].take() else return
  proof slack_changes(@morning, @load, @due, slot, @hearings[hearing].last_slot, -1)
  tally(edit @load, edit @due, edit @demand, @hearings[hearing], slot, -1)
  proof waiting_changes(@hearings, old @slots, @slots, hearing)
  proof needing_changes(@hearings, old @slots, @slots, hearing)
}

fn tally(
  edit load: [Int],
  edit due: [Int],
  edit demand: [List<Int>],
  hearing: Hearing,
  slot: Slot,
  change: Int,
) {
  proved require are_languages(hearing.languages, demand.size)
  claim is_tallied(old demand, demand, hearing.languages, slot, change)
  claim load == (old load).with_item_at(slot, (old load)[slot] + change)
  claim due == (old due).with_item_at(hearing.last_slot, (old due)[hearing.last_slot] - change)

  load[slot] += change
  due[hearing.last_slot] -= change
  for done, language in hearing.languages {
    invariant is_tallied(old demand, demand, hearing.languages[..done], slot, change)

    demand[language][slot] += change
  }
}

// Returns what some languages would cost, if they were also needed in the slot `extra`.
fn Plan.cost_of(self, languages: [Size], extra: Slot?) -> Cost {
  proved require languages.all(language => language < @demand.size)
  proved require if extra is some(slot) { slot < @morning.slot_count }
  claim never panics

  var cost = Cost { hours: 0, spread: 0 }
  for done, language in languages {
    invariant 0 <= cost.hours <= 48 * done and -48 * done <= cost.spread <= 48 * done

    var is_needed = @demand[language].map(count => count > 0)
    if extra is some(slot) { is_needed[slot] = true }
    first = is_needed.find(true) else continue
    last = is_needed.find_last_where(needed => needed) else panic("there's a first")
    cost.hours += interpreters.blocks_for(is_needed).sum(block => block.hours)
    cost.spread += last - first + 1
  }

  cost
}

pub fn Plan.languages(self) -> List<Size> { List.filled_by(@demand.size, language => language) }
pub fn Plan.cost(self) -> Cost { @cost_of(@languages(), none) }

// Places a hearing in the open slot that costs the least, and of those, the nearest to `near`.
pub fn Plan.place_cheaply(edit self, hearing: Size, near: Slot) {
  proved require hearing < @slots.size and @slots[hearing] is none
  claim never panics
  claim every other, slot in @slots {
    if other == hearing { slot is not none } else { slot == (old @slots)[other] }
  }

  @place(hearing, @cheapest(@hearings[hearing].languages, @open_slots(hearing), near))
}

fn Plan.cheapest(self, languages: [Size], slots: [Slot], near: Slot) -> Slot {
  proved require languages.all(language => language < @demand.size)
  proved require not slots.is_empty() and slots.all(slot => slot < @morning.slot_count)
  claim never panics
  claim slots.has(result)

  best = slots.min_by(slot => {
    cost = @cost_of(languages, slot)
    (cost.hours, cost.spread, (slot - near).abs(), slot)
  })

  best else panic("there's a slot to choose")
}

// Places the hearings that have no slot yet, each as cheaply and then as early as it can.
pub fn Plan.place_the_rest(edit self) {
  claim @is_complete()
  claim every index, slot in old @slots {
    if slot is not none { @slots[index] == slot }
  }

  for hearing in 0..@hearings.size {
    if @slots[hearing] is none { @place_cheaply(hearing, near: 0) }
  }
}

// Returns the calendar for the cases that the plan was made from, once every hearing is placed.
pub fn Plan.finish(self, cases: [Case]) -> Calendar {
  proved require @is_complete() and are_hearings_of(@morning, cases, @hearings)
  claim never panics
  claim result.morning == @morning and result.cases == cases and @agrees_with(result.slots)

  var slots = List<Slot>.filled(cases.size, 0)
  for index, hearing in @hearings {
    slot = @slots[index] else panic("every hearing is placed")
    proof hearings_are_apart(@morning, cases, @hearings)
    for at in hearing.cases { slots[at] = slot }
  }

  proof complete_plan_keeps_rules(self, cases, slots)
  Calendar.new(@morning, cases, slots) catch _ { panic("a plan keeps the rules") }
}
