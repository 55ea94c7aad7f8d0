// Finds where the hearings could go so that the fewest leave their slots. This only proposes that,
// and the plan decides.
//
// The hearings get slots one at a time, each by the cheapest chain of moves that ends in a slot
// with room. A chain may undo an earlier one's moves, so the proposal is the cheapest at every
// step. This is the method of successive shortest paths, for a flow of minimum cost.
import ./morning { Slot, slots_per_day }
import ./plan { Hearing, Plan }

// One Size less another, as a step's `loss` is for two seniorities and a chain's `moved` is for two
// counts. This limits nothing, but shows the prover that arithmetic on them can't overflow.
type SizeDifference = Int where -Size.largest() <= it <= Size.largest()

// One of the plan's hearings, and the `slot` that's proposed for it. It has stayed if that's one of
// its `places`, the slots that its cases had. One with no place needs a slot anyway, and costs
// nothing to move. `seniority` is at least 1, and is greater for a hearing that was entered
// earlier.
data ProposedHearing {
  first_slot: Slot,
  last_slot: Slot,
  places: List<Slot>,
  seniority: Size,
  slot: Slot? = none,
}

// `loss` is the hearing's seniority if this takes it out of its place, minus that if this brings it
// back, and otherwise 0.
data Step { hearing: Size, to: Slot, loss: SizeDifference }

// Each step but the first takes a hearing out of the slot that the one before went to.
// `moved` is how many more hearings are then out of their places. `losses` has the steps' losses,
// with the most senior first, and ends in one 0 that stands for all the hearings that it leaves be.
data Chain { steps: List<Step> = [], moved: SizeDifference = 0, losses: List<SizeDifference> = [0] }

// `steps_from` remembers the cheapest step from a slot to each other one, until its hearings
// change.
type Proposal {
  hearings: List<ProposedHearing>,
  room: [Int; slots_per_day],
  steps_from: [List<Step>?; slots_per_day],
}
  claim every known in @steps_from {
    if known is some(steps) { are_steps(steps, @hearings.size) }
  }

// `blocked` has the cheapest chain so far that ends in each full slot, and `pending` has the slots
// whose chains have yet to be continued. `best` ends in a slot with room.
type Search { blocked: [Chain?; slots_per_day], pending: List<Slot> = [], best: Chain? = none }

spec fn are_steps(steps: [Step], count: Int) -> Bool { steps.all(step => step.hearing < count) }

spec fn Search.is_among(self, count: Int) -> Bool {
  (if @best is some(chain) { are_steps(chain.steps, count) } else { true })
    and every known in @blocked {
      if known is some(chain) { are_steps(chain.steps, count) }
    }
}

fn ProposedHearing.loss_in(self, slot: Slot) -> Size {
  if @places.is_empty() or @places.has(slot) { 0 } else { @seniority }
}

fn Chain.then(self, step: Step) -> Chain {
  claim result.steps == @steps + [step]

  var losses = copy @losses
  if step.loss != 0 { losses.push(step.loss) }
  losses.sort_by(loss => -loss.abs())
  moved = losses.count(loss => loss > 0) - losses.count(loss => loss < 0)
  Chain { steps: @steps + [step], moved, losses }
}

// Fewer hearings move, or else it spares the most senior one that the two treat differently.
//
// Comparing the lists finds that hearing. Where they first differ, the loss that's further from 0
// is the more senior hearing's, and the other chain leaves that hearing be. That loss is the
// greater of the two if the hearing leaves its place, and the lesser if it comes back. The last 0
// keeps this true when one list runs out: a shorter list would always be the lesser, even where the
// longer one goes on to bring a hearing back.
fn Chain.is_cheaper_than(self, other: Chain?) -> Bool {
  rival = other else return true
  @moved < rival.moved or (@moved == rival.moved and @losses < rival.losses)
}

// Keeps a chain with one more step, if that may lead to the best. Continuing a chain to a slot with
// room never makes it cheaper, or the proposal wouldn't have been the cheapest.
fn Search.offer(edit self, start: Chain, step: Step, has_room: Bool) {
  claim every count: Int {
    if (old self).is_among(count) and are_steps(start.steps, count) and step.hearing < count {
      @is_among(count)
    }
  }

  // Most steps can be ruled out without building their chain.
  moved = start.moved + step.loss.sign()
  if @best is some(rival) and rival.moved < moved { return }
  if @blocked[step.to] is some(rival) and rival.moved < moved { return }

  chain = start.then(step)
  if not chain.is_cheaper_than(@best) or not chain.is_cheaper_than(@blocked[step.to]) { return }
  if has_room {
    @best = chain
  } else {
    @blocked[step.to] = chain
    @pending.push_unique(step.to)
  }
}

fn cheapest_steps(hearings: [ProposedHearing], from: Slot) -> List<Step> {
  claim are_steps(result, hearings.size)

  var cheapest: [Step?; slots_per_day] = [none; slots_per_day]
  for index, hearing in hearings {
    if hearing.slot != from { continue }
    lost = hearing.loss_in(from)
    for to in hearing.first_slot..hearing.last_slot + 1 {
      step = Step { hearing: index, to, loss: hearing.loss_in(to) - lost }
      if cheapest[to] is some(rival) and rival.loss <= step.loss { continue }
      cheapest[to] = step
    }
  }

  cheapest[from] = none
  cheapest.filter_map(step => step)
}

fn Proposal.cheapest_chain(edit self, index: Size) -> Chain? {
  proved require index < @hearings.size
  claim @hearings == old @hearings
  claim if result is some(chain) { are_steps(chain.steps, @hearings.size) }

  var search = Search { blocked: [none; slots_per_day] }
  hearing = @hearings[index]
  for to in hearing.first_slot..hearing.last_slot + 1 {
    invariant search.is_among(@hearings.size)

    search.offer(Chain {}, Step { hearing: index, to, loss: hearing.loss_in(to) }, @room[to] > 0)
  }

  // No chain passes through a slot twice.
  for _ in 0..slots_per_day {
    invariant search.is_among(@hearings.size)

    for from in replace(edit search.pending, []) {
      chain = search.blocked[from] else continue
      if not chain.is_cheaper_than(search.best) { continue }
      steps = @steps_from[from].take() else cheapest_steps(@hearings, from)
      for step in steps { search.offer(chain, step, @room[step.to] > 0) }

      @steps_from[from] = steps
    }
  }

  search.best
}

fn Proposal.put(edit self, index: Size, slot: Slot) {
  proved require index < @hearings.size
  claim @hearings.size == old @hearings.size

  @hearings[index].slot = slot
  @steps_from[slot] = none

  // A slot that's full has just been left by the next hearing in the chain.
  if @room[slot] > 0 { @room[slot] -= 1 }
}

// Returns a slot for each hearing that the plan has yet to place. As many as possible get one of
// their `places`, and of equal choices, this favors the earliest hearing that they treat
// differently.
pub fn propose(plan: Plan, places: [List<Slot>]) -> List<Slot?> {
  proved require places.size == plan.hearings.size
  claim result.size == plan.hearings.size
  claim never panics
  claim terminates

  hearings = List.filled_by(plan.hearings.size, index => {
    Hearing { first_slot, last_slot, .. } = plan.hearings[index]
    suitable = places[index].filter(slot => first_slot <= slot <= last_slot)
    ProposedHearing {
      first_slot,
      last_slot,
      places: suitable,
      seniority: plan.hearings.size - index,
    }
  })

  room = [Int(plan.morning.capacity); slots_per_day]
  var proposal = Proposal { hearings, room, steps_from: [none; slots_per_day] }
  for placed in plan.slots {
    if placed is some(slot) and proposal.room[slot] > 0 { proposal.room[slot] -= 1 }
  }

  // Most hearings just stay, which needs no search.
  var waiting = List<Size>()
  for index, placed in plan.slots {
    if placed is not none { continue }
    match proposal.hearings[index].places.first_where(slot => proposal.room[slot] > 0) {
      some(slot) => proposal.put(index, slot)
      none => waiting.push(index)
    }
  }

  for index in waiting {
    // A plan always has room for the rest, so there is a chain.
    if proposal.cheapest_chain(index) is some(chain) {
      for step in chain.steps { proposal.put(step.hearing, step.to) }
    }
  }

  proposal.hearings.map(hearing => hearing.slot)
}
