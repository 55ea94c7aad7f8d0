// A calendar in the making. Hearings are placed one at a time, and never where that would leave
// another with no slot before its deadline. So a plan that can be started can always be finished.
part proofs/plan

import ./calendar {
  Calendar, can_fit, has_room, hearings_in, is_in_time, keeps_rules, opens_hearing,
}
import ./docket { Case, are_together, is_hearing }
import ./interpreters
import ./morning { Morning, Slot }

// Why the cases can't have a calendar. Cases are named by their positions.
pub type Shortage =
  | too_early(case: Size)                             // It's due before the first slot ends.
  | too_many_due(cases: List<Size>, last_slot: Slot)  // They don't all fit by that slot.
  | morning_full(hearings: Size)

// One case, or a set of co-defendants. Languages are numbered from 0.
pub data Hearing { cases: List<Size>, languages: List<Size>, last_slot: Slot }

// What a plan's interpreters cost, where less is better. `spread` counts the slots from each
// language's first hearing to its last.
pub data Cost { hours: Int, spread: Int }

// The methods name a hearing by its position in `hearings`.
pub type Plan {
  pub readonly morning: Morning,
  pub readonly hearings: List<Hearing>,
  pub readonly slots: List<Slot?>,  // each hearing's slot, once it's placed
  load: List<Int>,                  // the hearings that are placed in each slot
  due: List<Int>,                   // the unplaced hearings, by their last slot
  demand: List<List<Int>>,          // the placed hearings, by language and then by slot
}

fn last_slot_for(morning: Morning, cases: [Case], members: [Size]) -> Slot {
  claim if succeeds {
    result < morning.slot_count and is_due_by(morning, cases, members, result)
  }

  claim if fails { not can_fit(morning, cases) }

  var last_slot: Slot = morning.slot_count - 1
  for at in members {
    invariant last_slot < morning.slot_count and is_due_by(morning, cases, members, last_slot)

    while not is_in_time(morning, cases[at], last_slot) {
      invariant last_slot < morning.slot_count and is_due_by(morning, cases, members, last_slot)

      if last_slot == 0 { fail Shortage.too_early(at) }
      last_slot -= 1
    }
  }

  last_slot
}

// Returns a plan with nothing placed.
pub fn Plan.new(morning: Morning, cases: [Case]) -> Plan fails Shortage {
  claim if fails { not can_fit(morning, cases) }

  languages = docket.languages_needed(cases)
  var hearings = List<Hearing>(), due = List.filled(morning.slot_count, 0)
  groups = docket.hearings(cases)
  for done, members in groups {
    invariant hearings.size == done and due.size == morning.slot_count
    invariant every i, hearing in hearings {
      hearing.cases == groups[i] and is_due_by(morning, cases, hearing.cases, hearing.last_slot)
    }

    invariant every slot, count in due {
      count == hearings.count(hearing => hearing.last_slot == slot)
    }

    var needed = List<Size>()
    for at in members {
      if cases[at].language is some(language) {
        needed.push_unique(languages.find(language) else panic("every language is listed"))
      }
    }

    last_slot = last_slot_for(morning, cases, members)
    hearings.push(Hearing { cases: members, languages: needed, last_slot })
    due[last_slot] += 1
  }

  plan = Plan {
    morning,
    slots: List.filled(hearings.size, none),
    hearings,
    load: List.filled(morning.slot_count, 0),
    due,
    demand: List.filled(languages.size, List.filled(morning.slot_count, 0)),
  }

  prove are_due(morning, cases, plan.hearings)
  prove every slot in 0..morning.slot_count {
    if plan.slack_at(slot) < 0 { not can_fit(morning, cases) }
  } by {
    prove plan.load[..slot + 1].sum() == 0
    due_adds_up(plan.hearings, plan.due, slot + 1)
    too_many_are_due(morning, cases, plan.hearings, slot + 1)
  }

  if plan.shortage() is some(shortage) { fail shortage }
  plan
}

// Returns, for each slot, the places up to it that no unplaced hearing is counting on.
fn Plan.slack(self) -> List<Int> {
  claim result.size == @load.size and every slot, spare in result { spare == @slack_at(slot) }

  var slack = List<Int>(), spare = 0
  for slot, load in @load {
    invariant slack.size == slot and slot <= @due.size and spare == @slack_at(slot - 1)
    invariant every earlier, had in slack { had == @slack_at(earlier) }

    spare += Int(@morning.capacity) - load - @due[slot]
    slack.push(spare)
  }

  slack
}

fn Plan.shortage(self) -> Shortage? {
  claim (result is none) == every slot in 0..@load.size { @slack_at(slot) >= 0 }

  last_slot = try @slack().find_where(spare => spare < 0)
  if last_slot == @morning.slot_count - 1 { return :morning_full(@hearings.size) }
  urgent = @hearings.filter(hearing => hearing.last_slot <= last_slot)
  :too_many_due(urgent.flat_map(hearing => hearing.cases), last_slot)
}

// Returns the slots where an unplaced hearing may go. There's always at least one.
pub fn Plan.open_slots(self, hearing: Size) -> List<Slot> {
  last_slot = @hearings[hearing].last_slot
  slack = @slack()
  var open = List<Slot>()
  for slot in reverse 0..=last_slot {
    // Every place from here back is needed by a hearing that's due sooner.
    if slot < last_slot and slack[slot] == 0 { break }
    if @load[slot] < @morning.capacity { open.push(slot) }
  }

  open
}

// `slot` has to be one of the hearing's open slots.
pub fn Plan.place(edit self, hearing: Size, slot: Slot) {
  require @slots[hearing] is none

  @slots[hearing] = slot
  @tally(hearing, slot, 1)
}

// Takes a hearing out of its slot, if it has one.
pub fn Plan.lift(edit self, hearing: Size) {
  if @slots[hearing].take() is some(slot) { @tally(hearing, slot, -1) }
}

fn Plan.tally(edit self, hearing: Size, slot: Slot, change: Int) {
  @load[slot] += change
  @due[@hearings[hearing].last_slot] -= change
  for language in @hearings[hearing].languages { @demand[language][slot] += change }
}

// Returns what some languages would cost, if they were also needed in the slot `extra`.
fn Plan.cost_of(self, languages: [Size], extra: Slot?) -> Cost {
  var cost = Cost { hours: 0, spread: 0 }
  for language in languages {
    var is_needed = @demand[language].map(count => count > 0)
    if extra is some(slot) { is_needed[slot] = true }
    first = is_needed.find(true) else continue
    last = is_needed.find_last_where(needed => needed) else panic("there's a first")
    cost.hours += interpreters.blocks_for(is_needed).sum(block => block.hours)
    cost.spread += last - first + 1
  }

  cost
}

pub fn Plan.languages(self) -> List<Size> { List.filled_by(@demand.size, language => language) }
pub fn Plan.cost(self) -> Cost { @cost_of(@languages(), none) }

// Places a hearing in the open slot that costs the least, and of those, the nearest to `near`.
pub fn Plan.place_cheaply(edit self, hearing: Size, near: Slot) {
  best = @open_slots(hearing).min_by(slot => {
    cost = @cost_of(@hearings[hearing].languages, slot)
    (cost.hours, cost.spread, (slot - near).abs(), slot)
  })

  @place(hearing, best else panic("a plan can always be finished"))
}

// Places the hearings that have no slot yet, each as cheaply and then as early as it can.
pub fn Plan.place_the_rest(edit self) {
  for hearing in 0..@hearings.size {
    if @slots[hearing] is none { @place_cheaply(hearing, near: 0) }
  }
}

// Returns the calendar for the cases that the plan was made from, once every hearing is placed.
pub fn Plan.finish(self, cases: [Case]) -> Calendar {
  claim result.morning == @morning and result.cases == cases

  var slots = List<Slot>.filled(cases.size, 0)
  for index, hearing in @hearings {
    slot = @slots[index] else panic("every hearing is placed")
    for at in hearing.cases { slots[at] = slot }
  }

  Calendar.new(@morning, cases, slots) catch _ { panic("a plan keeps the rules") }
}
