import ./protocol { Battery }

fn answer(shelter: Station, acknowledges: Int, needs: Str = "water") -> Answer {
  Answer { shelter, acknowledges, needs, sent_at: 0, battery: Battery { charge: 9, reserve: 0 } }
}

test "an answer that arrives twice is counted once" {
  var roll = Roll.new(7, 3)
  expect roll.record(answer(1, 7)) == :counted
  expect roll.record(answer(1, 7)) == :repeated
  expect roll.answers.size == 1
  expect roll.has_reached(1) and not roll.has_reached(2)
}

test "an answer to another bulletin neither counts nor blocks the real one" {
  var roll = Roll.new(7, 3)
  expect roll.record(answer(1, each(6, 8), "nothing")) == :other_bulletin
  expect roll.answers.is_empty()
  expect roll.record(answer(1, 7, "insulin")) == :counted
  expect roll.answers == [answer(1, 7, "insulin")]
}

test "an answer in a name that isn't on the roster doesn't count" {
  var roll = Roll.new(7, 3)
  expect roll.record(answer(each(0, 4), 7)) == :stranger
  expect roll.reached().is_empty() and roll.missing() == [1, 2, 3]
}
