// What a chain does to each of three hearings, with the most senior first. It takes a hearing out
// of its place for 1, and brings it back for -1.
fn each_effects() -> List<Int> { [each(-1, 0, 1), each(-1, 0, 1), each(-1, 0, 1)] }

fn chain_with(effects: [Int]) -> Chain {
  var chain = Chain {}
  for hearing, effect in reverse effects {
    chain = chain.then(Step { hearing, to: 0, loss: effect * (effects.size - hearing) })
  }

  chain
}

test "a chain is cheaper if fewer hearings move, or else if it spares a more senior one" {
  (one, other) = (each_effects(), each_effects())
  expect chain_with(one).is_cheaper_than(chain_with(other))
    == ((one.sum(), one) < (other.sum(), other))
}
