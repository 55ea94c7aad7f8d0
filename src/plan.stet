// A calendar in the making. Hearings are placed one at a time, and never where that would leave
// another with no slot that suits it. So a plan that can be started can always be finished.
part proofs/plan, proofs/plan_finishes, proofs/plan_has_room, proofs/plan_stays_open

import ./calendar {
  Calendar, can_fit, has_interpreter, has_room, hearings_in, is_calendar, is_in_time,
  is_within_hours, keeps_rules, opens_hearing,
}
import ./docket { Case, are_together, is_hearing }
import ./interpreters
import ./morning { Morning, Slot, slots_per_day }

// What doesn't fit in the morning. A hearing is given as the positions of its cases.
pub type Misfit =
  | no_slot_suits(hearing: List<Size>)
  | too_many_in(hearings: List<List<Size>>, first_slot: Slot, last_slot: Slot)

// Why the cases can't have a calendar. The interpreters' hours are only to blame if the cases would
// fit without them, and otherwise the `misfit` is the one that there would be with no hours set.
pub data Shortage { misfit: Misfit, blames_hours: Bool }

// One case, or a set of co-defendants. Languages are numbered from 0. The slots that suit it are
// those from its first to its last, since each deadline or interpreter allows one unbroken period.
pub data Hearing { cases: List<Size>, languages: List<Size>, first_slot: Slot, last_slot: Slot }

// Some slots in a row. `slack` counts their places that are neither taken, nor needed by an
// unplaced hearing that can go nowhere else.
data Run { first_slot: Slot, last_slot: Slot, slack: Int }

// What a plan's interpreters cost, where less is better. `spread` counts the slots from each
// language's first hearing to its last.
pub data Cost { hours: Int, spread: Int }

// The methods name a hearing by its position in `hearings`.
pub type Plan {
  pub readonly morning: Morning,
  pub readonly hearings: List<Hearing>,
  pub readonly slots: List<Slot?>,  // each hearing's slot, once it's placed
  load: List<Int>,                  // the hearings that are placed in each slot
  runs: List<Run>,                  // each run that starts with some hearing's first slot
  demand: List<List<Int>>,          // the placed hearings, by language and then by slot
}
  claim @slots.size == @hearings.size
  claim @load.size == @morning.slot_count
  claim every hearing in @hearings {
    hearing.first_slot <= hearing.last_slot < @morning.slot_count
  }
  claim has_every_run(@morning, @hearings, @runs)
  claim every row in @demand { row.size == @morning.slot_count }
  claim every hearing in @hearings { are_languages(hearing.languages, @demand.size) }

  // The tallies are right.
  claim every slot, load in @load { load == @slots.count(placed => placed == slot) }
  claim every run in @runs { is_counted_right(@morning, @hearings, @slots, run) }
  claim every language, row in @demand {
    every slot, demand in row { demand == count_needing(@hearings, @slots, language, slot) }
  }

  // Each placed hearing's slot suits it, no slot is overfull, and there's room for all the rest.
  claim every index, placed in @slots {
    if placed is some(slot) {
      @hearings[index].first_slot <= slot <= @hearings[index].last_slot
    }
  }
  claim every load in @load { load <= @morning.capacity }
  claim every run in @runs { run.slack >= 0 }

fn Hearing.is_confined_to(self, run: Run) -> Bool {
  run.first_slot <= @first_slot and @last_slot <= run.last_slot
}

// Whether a slot suits a hearing, and has a place that no other hearing has to have.
pub spec fn Plan.is_open(self, hearing: Size, slot: Slot) -> Bool {
  hearing < @hearings.size
    and @hearings[hearing].first_slot <= slot <= @hearings[hearing].last_slot
    and @load[slot] < @morning.capacity
    and @runs.all(run => not shuts_out(run, @hearings[hearing], slot))
}

// Whether these are the hearings of `cases`, each with just the slots that suit all of its cases.
pub spec fn are_hearings_of(morning: Morning, cases: [Case], hearings: [Hearing]) -> Bool {
  docket.are_hearings(cases, hearings.map(hearing => hearing.cases)) and hearings.all(hearing => {
    are_slots_for(morning, cases, hearing.cases, hearing.first_slot, hearing.last_slot)
  })
}

pub spec fn suits(morning: Morning, case: Case, slot: Int) -> Bool {
  is_within_hours(morning, case, slot)
    and if case.deadline is some(deadline) {
      morning.start + 30 * (slot + 1) <= deadline
    } else {
      true
    }
}

pub spec fn suits_all(morning: Morning, cases: [Case], members: [Size], slot: Int) -> Bool {
  every at in members { at < cases.size and suits(morning, cases[at], slot) }
}

pub spec fn are_slots_for(
  morning: Morning,
  cases: [Case],
  members: [Size],
  first: Int,
  last: Int,
) -> Bool {
  every slot in 0..morning.slot_count {
    suits_all(morning, cases, members, slot) == (first <= slot <= last)
  }
}

pub spec fn Plan.is_complete(self) -> Bool { @slots.all(slot => slot is not none) }

fn can_hear(morning: Morning, case: Case, slot: Slot) -> Bool {
  claim result == suits(morning, case, slot)

  is_in_time(morning, case, slot) and has_interpreter(morning, case, slot)
}

// Returns the first and the last slot that suit all of these cases.
fn slots_for(morning: Morning, cases: [Case], members: [Size]) -> (Slot, Slot) {
  claim if succeeds {
    result.0 <= result.1 < morning.slot_count
      and are_slots_for(morning, cases, members, result.0, result.1)
  }

  claim if fails {
    every slot in 0..morning.slot_count { not suits_all(morning, cases, members, slot) }
  }

  var first: Slot = 0, last: Slot = morning.slot_count - 1
  for done, at in members {
    invariant first <= last < morning.slot_count
    invariant are_slots_for(morning, cases, members[..done], first, last)

    spec (earliest, latest) = (first, last)
    while first < last and not can_hear(morning, cases[at], first) {
      invariant earliest <= first <= last
      invariant every slot in earliest..first { not suits(morning, cases[at], slot) }

      first += 1
    }

    while first < last and not can_hear(morning, cases[at], last) {
      invariant first <= last <= latest
      invariant every slot in last + 1..latest + 1 { not suits(morning, cases[at], slot) }

      last -= 1
    }

    if not can_hear(morning, cases[at], last) { fail Misfit.no_slot_suits(members) }
  }

  (first, last)
}

// Returns a plan with nothing placed.
pub fn Plan.new(morning: Morning, cases: [Case]) -> Plan fails Shortage {
  claim if succeeds {
    result.morning == morning and result.is_for(cases) and result.slots.all(slot => slot is none)
  }

  claim if fails { not can_fit(morning, cases) }

  Plan.start(morning, cases) catch misfit { fail shortage_of(morning, cases, misfit) }
}

fn shortage_of(morning: Morning, cases: [Case], take misfit: Misfit) -> Shortage {
  if morning.hours.is_empty() { return Shortage { misfit, blames_hours: false } }
  _ = Plan.start(Morning { ..morning, hours: [] }, cases) catch without_hours {
    return Shortage { misfit: without_hours, blames_hours: false }
  }

  Shortage { misfit, blames_hours: true }
}

fn Plan.start(morning: Morning, cases: [Case]) -> Plan fails Misfit {
  claim if succeeds {
    result.morning == morning and result.is_for(cases) and result.slots.all(slot => slot is none)
  }

  claim if fails { not can_fit(morning, cases) }

  languages = docket.languages_needed(cases)
  var hearings = List<Hearing>()
  groups = docket.hearings(cases)
  for done, members in groups {
    invariant hearings.size == done
    invariant every i, hearing in hearings {
      hearing.first_slot <= hearing.last_slot < morning.slot_count
        and hearing.cases == groups[i]
        and are_slots_for(morning, cases, hearing.cases, hearing.first_slot, hearing.last_slot)
    }

    invariant every hearing in hearings { are_languages(hearing.languages, languages.size) }

    var needed = List<Size>()
    for at in members {
      if cases[at].language is some(language) {
        needed.push_unique(languages.find(language) else panic("every language is listed"))
      }
    }

    (first_slot, last_slot) = slots_for(morning, cases, members)
    hearings.push(Hearing { cases: members, languages: needed, first_slot, last_slot })
  }

  prove hearings.map(hearing => hearing.cases) == groups
  runs = find_runs(morning, hearings)
  crowded = runs.filter(run => run.slack < 0)
  if crowded.min_by(run => (run.last_slot - run.first_slot, run.first_slot)) is some(run) {
    proof too_many_are_confined(morning, cases, hearings, run)
    confined = hearings.filter(hearing => hearing.is_confined_to(run))
    fail Misfit.too_many_in(confined.map(hearing => hearing.cases), run.first_slot, run.last_slot)
  }

  slots = List<Slot?>.filled(hearings.size, none)
  load = List.filled(morning.slot_count, 0)
  demand = List.filled(languages.size, List.filled(morning.slot_count, 0))
  prove every run in runs { is_counted_right(morning, hearings, slots, run) } by {
    counts_the_confined(hearings, slots, run)
  }

  Plan { morning, hearings, slots, load, runs, demand }
}

// Returns the runs that start with some hearing's first slot, as they are with nothing placed. Any
// other run is needed by the same hearings as a shorter one. With no hours set, they all start
// at 0.
fn find_runs(morning: Morning, hearings: [Hearing]) -> List<Run> {
  proved require every hearing in hearings { hearing.first_slot < morning.slot_count }
  claim has_every_run(morning, hearings, result)
  claim every run in result { is_untouched(morning, hearings, run) }

  var runs = List<Run>()
  for first_slot in 0..morning.slot_count {
    if not hearings.any(hearing => hearing.first_slot == first_slot) { continue }
    for last_slot in first_slot..morning.slot_count {
      invariant every run in runs {
        is_untouched(morning, hearings, run) and is_start(hearings, run.first_slot)
      }

      invariant every hearing in hearings {
        if hearing.first_slot < first_slot {
          has_runs_from(runs, hearing.first_slot, morning.slot_count)
        }
      }

      invariant has_runs_from(runs, first_slot, last_slot)

      room = morning.room_in(first_slot, last_slot)
      run = Run { first_slot, last_slot, slack: room }
      runs.push(Run { ..run, slack: room - hearings.count(hearing => hearing.is_confined_to(run)) })
    }
  }

  runs
}

// Returns the slots where an unplaced hearing may go. There's always at least one.
pub fn Plan.open_slots(self, hearing: Size) -> List<Slot> {
  proved require hearing < @hearings.size
  claim never panics
  claim every slot in result { @is_open(hearing, slot) }
  claim every slot: Slot {
    if @is_open(hearing, slot) { result.has(slot) }
  }

  claim if @slots[hearing] is none { not result.is_empty() }

  // A run with no slack is kept for the hearings that can go nowhere else. This has the end of the
  // longest such run from each slot.
  waiting = @hearings[hearing]
  var kept_until = [0; slots_per_day]
  for done, run in @runs {
    invariant every first, until in kept_until {
      until == 0
        or @runs.any(
          kept => is_kept_from(kept, waiting)
            and kept.first_slot == first
            and kept.last_slot + 1 == until
        )
    }

    invariant every kept in @runs[..done] {
      if is_kept_from(kept, waiting) { kept.last_slot < kept_until[kept.first_slot] }
    }

    if run.slack == 0 and not waiting.is_confined_to(run) {
      kept_until[run.first_slot] = max(kept_until[run.first_slot], run.last_slot + 1)
    }
  }

  var open = List<Slot>(), closed_until = waiting.first_slot
  open.reserve(@morning.slot_count)
  for slot in 0..waiting.last_slot + 1 {
    invariant closed_until >= waiting.first_slot
      and every first in 0..slot { kept_until[first] <= closed_until }
    invariant closed_until == waiting.first_slot
      or any first in 0..slot { kept_until[first] == closed_until }

    closed_until = max(closed_until, kept_until[slot])
    if slot >= closed_until and @load[slot] < @morning.capacity { open.push(slot) }
  }

  proof has_an_open_slot(self, hearing)
  open
}

pub fn Plan.place(edit self, hearing: Size, slot: Slot) {
  require @slots[hearing] is none
  proved require @is_open(hearing, slot)
  claim @slots == (old @slots).with_item_at(hearing, slot)

  @slots[hearing] = slot
  tally(edit @load, edit @runs, edit @demand, @hearings[hearing], slot, 1)
  proof count_changes(@hearings, old @slots, @slots, hearing)
  proof needing_changes(@hearings, old @slots, @slots, hearing)
}

// Takes a hearing out of its slot, if it has one.
pub fn Plan.lift(edit self, hearing: Size) {
  proved require hearing < @slots.size
  claim never panics
  claim @slots == (old @slots).with_item_at(hearing, none)

  slot = @slots[hearing].take() else return
  tally(edit @load, edit @runs, edit @demand, @hearings[hearing], slot, -1)
  proof count_changes(@hearings, old @slots, @slots, hearing)
  proof needing_changes(@hearings, old @slots, @slots, hearing)
}

fn tally(
  edit load: [Int],
  edit runs: [Run],
  edit demand: [List<Int>],
  hearing: Hearing,
  slot: Slot,
  change: Int,
) {
  proved require are_languages(hearing.languages, demand.size)
  claim is_tallied(old demand, demand, hearing.languages, slot, change)
  claim load == (old load).with_item_at(slot, (old load)[slot] + change)
  claim runs.size == (old runs).size
    and every at, run in runs { is_charged((old runs)[at], run, hearing, slot, change) }

  load[slot] += change

  // A run that the hearing is confined to was already counting on it.
  for edit run in runs {
    if run.first_slot <= slot <= run.last_slot and not hearing.is_confined_to(run) {
      run.slack -= change
    }
  }

  for done, language in hearing.languages {
    invariant is_tallied(old demand, demand, hearing.languages[..done], slot, change)

    demand[language][slot] += change
  }
}

// Returns what some languages would cost, if they were also needed in the slot `extra`.
fn Plan.cost_of(self, languages: [Size], extra: Slot?) -> Cost {
  proved require languages.all(language => language < @demand.size)
  proved require if extra is some(slot) { slot < @morning.slot_count }
  claim never panics

  var cost = Cost { hours: 0, spread: 0 }
  for done, language in languages {
    invariant 0 <= cost.hours <= 48 * done and -48 * done <= cost.spread <= 48 * done

    var is_needed = @demand[language].map(count => count > 0)
    if extra is some(slot) { is_needed[slot] = true }
    first = is_needed.find(true) else continue
    last = is_needed.find_last_where(needed => needed) else panic("there's a first")
    cost.hours += interpreters.spans_for(is_needed).sum(span => span.hours)
    cost.spread += last - first + 1
  }

  cost
}

pub fn Plan.languages(self) -> List<Size> { List.filled_by(@demand.size, language => language) }

pub fn Plan.cost(self) -> Cost { @cost_of(@languages(), none) }

// Places a hearing in the open slot that costs the least, and of those, the nearest to `near`.
pub fn Plan.place_cheaply(edit self, hearing: Size, near: Slot) {
  proved require hearing < @slots.size and @slots[hearing] is none
  claim never panics
  claim every other, slot in @slots {
    if other == hearing { slot is not none } else { slot == (old @slots)[other] }
  }

  @place(hearing, @cheapest(@hearings[hearing].languages, @open_slots(hearing), near))
}

fn Plan.cheapest(self, languages: [Size], slots: [Slot], near: Slot) -> Slot {
  proved require languages.all(language => language < @demand.size)
  proved require not slots.is_empty() and slots.all(slot => slot < @morning.slot_count)
  claim never panics
  claim slots.has(result)

  best = slots.min_by(slot => {
    cost = @cost_of(languages, slot)
    (cost.hours, cost.spread, (slot - near).abs(), slot)
  })

  best else panic("there's a slot to choose")
}

// Places the hearings that have no slot yet, each as cheaply and then as early as it can.
pub fn Plan.place_the_rest(edit self) {
  claim @is_complete()
  claim every index, slot in old @slots {
    if slot is not none { @slots[index] == slot }
  }

  for hearing in 0..@hearings.size {
    if @slots[hearing] is none { @place_cheaply(hearing, near: 0) }
  }
}

// Returns the calendar for the cases that the plan was made from, once every hearing is placed.
pub fn Plan.finish(self, cases: [Case]) -> Calendar {
  proved require @is_complete() and are_hearings_of(@morning, cases, @hearings)
  claim never panics
  claim result.morning == @morning and result.cases == cases and @agrees_with(result.slots)

  var slots = List<Slot>.filled(cases.size, 0)
  for index, hearing in @hearings {
    slot = @slots[index] else panic("every hearing is placed")
    proof hearings_are_apart(@morning, cases, @hearings)
    for at in hearing.cases { slots[at] = slot }
  }

  proof complete_plan_keeps_rules(self, cases, slots)
  Calendar.new(@morning, cases, slots) catch _ { panic("a plan keeps the rules") }
}
