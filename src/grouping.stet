// Chooses a slot for each case, so that few interpreter hours are booked.
import ./calendar { Calendar }
import ./docket { Case }
import ./morning { Morning }
import ./plan { Plan, Shortage }

// Places one language after another, and then the hearings that need no interpreter.
fn first_plan(morning: Morning, cases: [Case]) -> Plan {
  var plan = Plan.new(morning, cases)
  order = List<Size>.filled_by(plan.hearings.size, index => index).sorted_by(index => {
    hearing = plan.hearings[index]
    (hearing.languages.min() else Int.max_value(), hearing.last_slot)
  })

  for hearing in order { plan.place_cheaply(hearing, near: 0) }
  plan
}

// Fails only if no calendar could keep the rules.
pub fn group(morning: Morning, cases: [Case]) -> Calendar fails Shortage {
  claim if succeeds { result.morning == morning and result.cases == cases }

  first_plan(morning, cases).finish(cases)
}
