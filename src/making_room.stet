// Finds where the hearings could go so that the fewest leave their slots. This only proposes that,
// and the plan decides.
//
// The hearings are seated one at a time, each by the cheapest chain of moves that ends in a slot
// with room. A chain may undo an earlier one's moves, so the seating is the cheapest at every step.
// This is the method of successive shortest paths, for a flow of minimum cost.
import ./morning { Slot, slots_per_day }
import ./plan { Hearing, Plan }

type Signed = Int where -(1 << 56) <= it <= 1 << 56

// A hearing has stayed if it's in one of its `homes`. One that has none needs a slot anyway, and
// costs nothing to move. `seniority` is greater for a hearing that was entered earlier.
data Guest {
  first_slot: Slot,
  last_slot: Slot,
  homes: List<Slot>,
  seniority: Size,
  slot: Slot? = none,
}

// `loss` is the hearing's seniority if this takes it from home, minus that if this brings it home,
// and otherwise 0.
data Step { hearing: Size, to: Slot, loss: Signed }

// Each step but the first takes a hearing out of the slot that the one before went to.
// `moved` is how many more hearings are then away from home. `losses` has the steps' losses, with
// the most senior first, and ends in one 0.
data Chain { steps: List<Step> = [], moved: Signed = 0, losses: List<Signed> = [0] }

// `exits` remembers the cheapest step from a slot to each other one, until its hearings change.
type Seating {
  guests: List<Guest>,
  room: [Int; slots_per_day],
  exits: [List<Step>?; slots_per_day],
}
  claim every known in @exits {
    if known is some(steps) { are_steps(steps, @guests.size) }
  }

// `blocked` has the cheapest chain so far that ends in each full slot, and `pending` has the slots
// whose chains have yet to be continued. `best` ends in a slot with room.
type Search { blocked: [Chain?; slots_per_day], pending: List<Slot> = [], best: Chain? = none }

spec fn are_steps(steps: [Step], hearings: Int) -> Bool {
  steps.all(step => step.hearing < hearings)
}

spec fn Search.is_among(self, hearings: Int) -> Bool {
  (if @best is some(chain) { are_steps(chain.steps, hearings) } else { true })
    and every known in @blocked {
      if known is some(chain) { are_steps(chain.steps, hearings) }
    }
}

fn Guest.loss_in(self, slot: Slot) -> Size {
  if @homes.is_empty() or @homes.has(slot) { 0 } else { @seniority }
}

fn Chain.then(self, step: Step) -> Chain {
  claim result.steps == @steps + [step]

  var losses = copy @losses
  if step.loss != 0 { losses.push(step.loss) }
  losses.sort_by(loss => -loss.abs())
  moved = losses.count(loss => loss > 0) - losses.count(loss => loss < 0)
  Chain { steps: @steps + [step], moved, losses }
}

// Fewer hearings move, or else it spares the most senior one that the two treat differently.
fn Chain.is_cheaper_than(self, other: Chain?) -> Bool {
  rival = other else return true
  @moved < rival.moved or (@moved == rival.moved and @losses < rival.losses)
}

// Keeps a chain with one more step, if that may lead to the best. Continuing a chain to a slot with
// room never makes it cheaper, or the seating wouldn't have been the cheapest.
fn Search.offer(edit self, start: Chain, step: Step, has_room: Bool) {
  claim every hearings: Int {
    if (old self).is_among(hearings)
        and are_steps(start.steps, hearings)
        and step.hearing < hearings {
      @is_among(hearings)
    }
  }

  // Most steps can be ruled out without building their chain.
  moved = start.moved + step.loss.sign()
  if @best is some(rival) and rival.moved < moved { return }
  if @blocked[step.to] is some(rival) and rival.moved < moved { return }

  chain = start.then(step)
  if not chain.is_cheaper_than(@best) or not chain.is_cheaper_than(@blocked[step.to]) { return }
  if has_room {
    @best = chain
  } else {
    @blocked[step.to] = chain
    @pending.push_unique(step.to)
  }
}

fn find_exits(guests: [Guest], from: Slot) -> List<Step> {
  claim are_steps(result, guests.size)

  var cheapest: [Step?; slots_per_day] = [none; slots_per_day]
  for hearing, guest in guests {
    if guest.slot != from { continue }
    lost = guest.loss_in(from)
    for to in guest.first_slot..guest.last_slot + 1 {
      step = Step { hearing, to, loss: guest.loss_in(to) - lost }
      if cheapest[to] is some(rival) and rival.loss <= step.loss { continue }
      cheapest[to] = step
    }
  }

  cheapest[from] = none
  cheapest.filter_map(step => step)
}

fn Seating.cheapest_chain(edit self, hearing: Size) -> Chain? {
  proved require hearing < @guests.size
  claim @guests == old @guests
  claim if result is some(chain) { are_steps(chain.steps, @guests.size) }

  var search = Search { blocked: [none; slots_per_day] }
  guest = @guests[hearing]
  for to in guest.first_slot..guest.last_slot + 1 {
    invariant search.is_among(@guests.size)

    search.offer(Chain {}, Step { hearing, to, loss: guest.loss_in(to) }, @room[to] > 0)
  }

  // No chain passes through a slot twice.
  for _ in 0..slots_per_day {
    invariant search.is_among(@guests.size)

    for from in replace(edit search.pending, []) {
      chain = search.blocked[from] else continue
      if not chain.is_cheaper_than(search.best) { continue }
      exits = @exits[from].take() else find_exits(@guests, from)
      for step in exits { search.offer(chain, step, @room[step.to] > 0) }

      @exits[from] = exits
    }
  }

  search.best
}

fn Seating.seat(edit self, hearing: Size, slot: Slot) {
  proved require hearing < @guests.size
  claim @guests.size == old @guests.size

  @guests[hearing].slot = slot
  @exits[slot] = none

  // A slot that's full has just been left by the next hearing in the chain.
  if @room[slot] > 0 { @room[slot] -= 1 }
}

// Returns a slot for each hearing that the plan has yet to place. As many as possible get one of
// their `homes`, and of equal choices, this favors the earliest hearing that they treat
// differently.
pub fn propose(plan: Plan, homes: [List<Slot>]) -> List<Slot?> {
  proved require homes.size == plan.hearings.size
  claim result.size == plan.hearings.size
  claim never panics
  claim terminates

  guests = List.filled_by(plan.hearings.size, index => {
    Hearing { first_slot, last_slot, .. } = plan.hearings[index]
    suitable = homes[index].filter(slot => first_slot <= slot <= last_slot)
    Guest { first_slot, last_slot, homes: suitable, seniority: plan.hearings.size - index }
  })

  room = [Int(plan.morning.capacity); slots_per_day]
  var seating = Seating { guests, room, exits: [none; slots_per_day] }
  for placed in plan.slots {
    if placed is some(slot) and seating.room[slot] > 0 { seating.room[slot] -= 1 }
  }

  // Most hearings just stay, which needs no search.
  var waiting = List<Size>()
  for index, placed in plan.slots {
    if placed is not none { continue }
    match seating.guests[index].homes.first_where(slot => seating.room[slot] > 0) {
      some(slot) => seating.seat(index, slot)
      none => waiting.push(index)
    }
  }

  for index in waiting {
    // A plan always has room for the rest, so there is a chain.
    if seating.cheapest_chain(index) is some(chain) {
      for step in chain.steps { seating.seat(step.hearing, step.to) }
    }
  }

  seating.guests.map(guest => guest.slot)
}
