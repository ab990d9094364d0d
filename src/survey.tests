import ./hearsay { answer_from, arrival, orders, survey_after }

test "an answer reaches its own shelter, and only charts its relay and those that it heard" {
  survey = survey_after(3, [answer_from(2, [3])])
  expect survey.roll.missing() == [1, 3]
  expect survey.chart.hears(0, 1) and survey.chart.hears(2, 3)
  expect survey.gauges.batteries().keys() == [2]
}

test "nothing in an answer to another bulletin is trusted" {
  survey = survey_after(2, [Answer { ..answer_from(1, [2]), acknowledges: 6 }])
  expect survey.roll.missing() == [1, 2]
  expect survey.chart.hears(0, 1) and not survey.chart.hears(1, 2)
  expect survey.gauges.batteries().is_empty()
}

test "a battery is charged for every turn since its latest report" {
  first = answer_from(1, [0], charge: 500)
  var survey = survey_after(1, [first])
  survey.close_round(orders([(1, :poll, [9]), (1, :own_answer, [10, 11])]), 8)
  expect survey.gauges.batteries()[1].charge == 498

  survey.hear(arrival(first))
  survey.close_round(orders([(1, :poll, [20, 21, 22])]), 19)
  expect survey.gauges.batteries()[1].charge == 495

  survey.hear(arrival(Answer { ..answer_from(1, [0], charge: 498), sent_at: 30 }))
  survey.close_round(orders([(1, :own_answer, [30])]), 29)
  expect survey.gauges.batteries()[1].charge == 497
}

test "a lost answer casts doubt on its silent carriers, until they're heard again" {
  var survey =
    survey_after(3, [answer_from(1, [0]), Answer { ..answer_from(2, [1, 3]), sent_at: 6 }])
  survey.close_round(orders([(2, :bundle([3]), [9]), (1, :bundle([3]), [10])]), 8)
  expect survey.doubts.keys() == [2]

  var later = Answer { ..answer_from(1, [0]), sent_at: 30 }
  later.heard[2] = protocol.Contact { slot: 25, signal: 100 }
  survey.hear(arrival(later))
  survey.close_round(Map(), 20)
  expect survey.doubts.is_empty()
}

test "of two relays that miss a check-in, only the one with no excuse is taken to be silent" {
  var survey = survey_after(2, [answer_from(1, [0, 2]), answer_from(2, [1])])
  survey.close_round(Map(), 0)

  turns = orders([
    (0, :poll, [20]),
    (1, :poll, [21]),
    (1, :own_answer, [22]),
    (2, :own_answer, [23]),
    (1, :bundle([2]), [24]),
  ])
  survey.close_round(turns, 20)
  expect survey.doubts == Map.of_pairs([(1, routes.silent_doubts), (2, 1)])
}

test "a relay's stamp on another's answer refunds the turns that it didn't take" {
  var survey = survey_after(2, [answer_from(1, [0], charge: 500)])
  survey.close_round(orders([(1, :poll, [20, 21, 22, 23])]), 19)
  expect survey.gauges.batteries()[1].charge == 496

  var relayed = arrival(answer_from(2, [1]))
  stamp = Stamp { station: 1, slot: 30, battery: protocol.Battery { charge: 499, reserve: 200 } }
  relayed.frame.edit_value(frame => frame.trail.push(stamp))
  survey.hear(relayed)
  survey.close_round(orders([(1, :bundle([2]), [30])]), 29)
  expect survey.gauges.batteries()[1].charge == 498
}

test "a bundle counts as one turn, and its carrier is doubted if any of its answers is lost" {
  var survey = survey_after(4, [answer_from(1, [0]), answer_from(2, [1], charge: 500)])
  survey.hear(arrival(answer_from(3, [2])))
  survey.close_round(orders([(2, :bundle([3, 4]), [20])]), 19)
  expect survey.gauges.batteries()[2].charge == 499 and survey.doubts.keys() == [2]
}

test "a silent relay excuses everyone in its bundle" {
  var survey =
    survey_after(3, [answer_from(1, [0, 2, 3]), answer_from(2, [0]), answer_from(3, [0])])
  survey.close_round(Map(), 0)

  turns = orders([
    (0, :poll, [20]),
    (2, :own_answer, [21]),
    (3, :own_answer, [22]),
    (1, :bundle([2, 3]), [23]),
  ])
  survey.close_round(turns, 20)
  expect survey.doubts == Map.of_pairs([(1, 1), (2, 1), (3, 1)])
}

test "a reached radio is overdue from the round in which it misses a check-in, until it's heard" {
  var survey = survey_after(3, [answer_from(1, [0, 2, 3]), answer_from(2, [1])])
  survey.close_round(orders([(1, :own_answer, [10]), (2, :own_answer, [10])]), 8)
  expect survey.overdue.is_empty()

  survey.close_round(orders([(2, :own_answer, [21]), (3, :own_answer, [22])]), 20)
  expect survey.overdue == Map.of_pairs([(2, 20)])

  survey.hear(arrival(Answer { ..answer_from(2, [1]), sent_at: 31 }))
  survey.close_round(Map(), 30)
  expect survey.overdue.is_empty()
}
