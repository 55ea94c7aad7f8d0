// Generated runs of commands, which are compared with the model after every step.
import random
import server/scenarios
import ./driver { with_tool }
import ./model { Deadline, Delay, Focus, Model, Number, Spoken, Step, random_step }

const five_cases: List<Spoken> = [:thai, :korean, :english, :thai, :korean]

// Starts a console with a case in each of these languages.
fn start_with(first_cases: [Spoken], options: Str = "") -> Model {
  var model = Model.start(options)
  for at, spoken in first_cases { model.take_step(:add(Number.all[at], spoken)) }
  model
}

fn start_drafting(edit rng: random.Rng) -> Model {
  start_with(Number.all.map(_ => Spoken.all[rng.below(3)]), "--draft day.draft")
}

fn check_against_model(first_cases: [Spoken], steps: [Step]) {
  with_tool(() => {
    var model = start_with(first_cases)
    model.take_step(:group(:yes))
    for step in steps { model.take_step(step) }
    model.take_step(:publish(:yes))
  })
}

// After each step, there's a chance that the console is killed and opened again from its draft.
fn check_with_kills(seed: Int, focus: Focus, kill_chance: F64) {
  var rng = random.new(seed)
  with_tool(() => {
    var model = start_drafting(edit rng)
    model.take_step(:group(:yes))
    for _ in 0..60 {
      model.take_step(random_step(edit rng, focus))
      if rng.chance(kill_chance) { model.reopen() }
    }
  })
}

test "whatever the clerk does, each step agrees with the model" (
  first_cases: [Spoken; 4],
  steps: List<Step>,
) with scenarios {
  check_against_model(first_cases, steps)
}

// A random run seldom severs a case in a full slot, so these begin with co-defendants in one.
test "severing agrees with the model, whoever is severed and whatever the deadlines"
    with scenarios {
  var rng = random.new(each(0..60)), numbers = List.filled_by(5, at => Number.all[at])
  rng.shuffle(edit numbers)
  var steps: List<Step> = [:join(numbers[0], numbers[1])]
  if rng.chance(0.3) { steps.push(:join(numbers[0], numbers[2])) }
  for number in numbers {
    if rng.chance(0.5) { steps.push(:custody(number, Deadline.all[rng.below(4)])) }
  }

  steps.append([:group(:yes), :sever(numbers[0])])
  check_against_model(five_cases, steps)
}

test "long, crowded runs agree with the model" with scenarios {
  var rng = random.new(each(0..30)), steps = List<Step>()
  for _ in 0..60 { steps.push(random_step(edit rng, :moves)) }
  check_against_model(five_cases, steps)
}

test "runs that are killed and opened again from a draft agree with the model" with scenarios {
  check_with_kills(each(0..30), :moves, kill_chance: 0.5)
}

test "runs in which the interpreters' hours keep changing agree with the model" with scenarios {
  check_with_kills(each(0..60), :hours, kill_chance: 0.1)
}

test "runs in which the judge keeps being late agree with the model" with scenarios {
  check_with_kills(each(0..60), :delays, kill_chance: 0.1)
}

// A random run seldom brings a calendar back, so these withdraw one and then lift the cause.
test "whatever happens while the calendar is withdrawn, it comes back as the model says"
    with scenarios {
  var rng = random.new(each(0..60))
  with_tool(() => {
    var model = start_drafting(edit rng)
    model.take_step(:custody(:a, :first_slot))
    model.take_step(:group(:yes))
    model.take_step(:delay(Delay.all[rng.between(1, 4)]))
    for _ in 0..rng.below(6) {
      model.take_step(random_step(edit rng, :delays))
      if rng.chance(0.3) { model.reopen() }
    }

    for number in Number.all { model.take_step(:release(number)) }
  })
}
