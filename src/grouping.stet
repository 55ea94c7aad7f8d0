// Chooses a slot for each case, so that few interpreter hours are booked.
//
// Finding the very fewest is a packing problem, so this is a search: it lifts a few languages out
// of the plan, puts them back another way, and keeps the result unless it's worse.
import random
import ./calendar { Calendar, can_fit }
import ./docket { Case }
import ./morning { Morning }
import ./plan { Plan, Shortage }

// The seed is fixed, so that the same cases always get the same calendar.
const seed = 1

// A large docket gets fewer rounds, so that the clerk isn't kept waiting.
fn round_count(plan: Plan) -> Int {
  round_size = (plan.hearings.size + 1) * plan.morning.slot_count
  (2_000_000 / round_size).clamp(10, 3_000)
}

// Less is better: fewer hours, then each language closer together, and then less waiting.
fn score(plan: Plan) -> (Int, Int, Int) {
  proved require plan.is_complete()
  claim never panics

  cost = plan.cost()
  (cost.hours, cost.spread, plan.slots.sum(slot => slot else panic("every hearing is placed")))
}

// Whether these hearings have no slot, and each is put back just once, in this turn.
spec fn are_lifted(plan: Plan, languages: [Size], turn: Int, hearings: [Size]) -> Bool {
  hearings.all_distinct(index => index) and every index in hearings {
    index < plan.hearings.size
      and plan.slots[index] is none
      and languages.find_where(language => plan.hearings[index].languages.has(language)) == turn
  }
}

// Places these languages afresh, one after another, each around a random slot. The hearings that
// need no interpreter then fill the gaps.
fn rearrange(edit plan: Plan, languages: [Size], edit rng: random.Rng) {
  claim plan.is_complete()
    and plan.hearings == old plan.hearings
    and plan.morning == old plan.morning
  claim never panics

  var by_language = List.filled(languages.size, List<Size>())
  for index in 0..plan.hearings.size {
    invariant every at, hearings in by_language {
      are_lifted(plan, languages, at, hearings) and hearings.all(lifted => lifted < index)
    }

    needed = plan.hearings[index].languages
    turn = languages.find_where(language => needed.has(language))
    if turn is not none or needed.is_empty() { plan.lift(index) }
    if turn is some(at) { by_language[at].push(index) }
  }

  spec lifted = by_language
  for turn, edit hearings in by_language {
    invariant every at in turn..lifted.size {
      by_language[at] == lifted[at] and are_lifted(plan, languages, at, lifted[at])
    }

    near = if rng.chance(0.5) { 0 } else { rng.below(plan.morning.slot_count) }
    rng.shuffle(edit hearings)

    // It usually pays to place the urgent ones first, and gather the others around them.
    if rng.chance(0.75) { hearings.sort_by(index => plan.hearings[index].last_slot) }
    prove are_lifted(plan, languages, turn, hearings)
    for done, index in hearings {
      invariant are_lifted(plan, languages, turn, hearings[done..])
      invariant every at in turn + 1..lifted.size { are_lifted(plan, languages, at, lifted[at]) }

      plan.place_cheaply(index, near)
    }
  }

  plan.place_the_rest()
}

fn improve(take first: Plan) -> Plan {
  claim result.morning == old first.morning and result.hearings == old first.hearings
  claim result.is_complete()

  var best = first, rng = random.new(seed)
  languages = best.languages()
  rearrange(edit best, languages, edit rng)
  var best_score = score(best)
  for _ in 0..round_count(best) {
    most = if rng.chance(0.2) { languages.size } else { min(languages.size, 3) }
    chosen = rng.sample(languages, rng.between(min(most, 1), most))
    var trial = copy best
    rearrange(edit trial, chosen, edit rng)
    trial_score = score(trial)
    if trial_score <= best_score { (best, best_score) = (trial, trial_score) }
  }

  best
}

// Fails only if no calendar could keep the rules.
pub fn group(morning: Morning, cases: [Case]) -> Calendar fails Shortage {
  claim if succeeds { result.morning == morning and result.cases == cases }
  claim succeeds == can_fit(morning, cases)
  claim never panics
  claim terminates

  improve(Plan.new(morning, cases)).finish(cases)
}
