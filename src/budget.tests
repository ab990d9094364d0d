fn budget_with(charge: protocol.Charge) -> Budget {
  Budget.new(Map.of_pairs([(1, Estimate { charge, floor: 200 })]))
}

test "a radio's own answers come out of what it can spare for relaying" {
  var budget = budget_with(202)
  for _ in 0..3 { expect budget.spend(1, :own_answer) }

  expect not budget.spend(1, :poll)
  expect budget.load(1) == 3 and budget.spare(1) == 0
}

test "once a radio relays, even its own answers stop at its floor" {
  var budget = budget_with(202)
  expect budget.spend(1, :poll) and budget.spend(1, :own_answer)
  expect not budget.spend(1, :own_answer)
  expect budget.load(1) == 2
}
