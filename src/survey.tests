import ./hearsay { answer_from, arrival, orders, survey_after }

test "an answer reaches its own shelter, and only charts its relay and those that it heard" {
  survey = survey_after(3, [answer_from(2, [3])])
  expect survey.roll.missing() == [1, 3]
  expect survey.chart.hears(0, 1) and survey.chart.hears(2, 3)
  expect survey.gauges.estimates().keys() == [2]
}

test "nothing in an answer to another bulletin is trusted" {
  survey = survey_after(2, [Answer { ..answer_from(1, [2]), acknowledges: 6 }])
  expect survey.roll.missing() == [1, 2]
  expect survey.chart.hears(0, 1) and not survey.chart.hears(1, 2)
  expect survey.gauges.estimates().is_empty()
}

test "a battery is charged for every turn since its latest report" {
  first = answer_from(1, [0], charge: 500)
  var survey = survey_after(1, [first])
  survey.close_round(orders([(1, :poll, [9]), (1, :own_answer, [10, 11])]), 8)
  expect survey.gauges.estimates()[1].charge == 498

  survey.hear(arrival(first))
  survey.close_round(orders([(1, :poll, [20, 21, 22])]), 19)
  expect survey.gauges.estimates()[1].charge == 495

  survey.hear(arrival(Answer { ..answer_from(1, [0], charge: 498), sent_at: 30 }))
  survey.close_round(orders([(1, :own_answer, [30])]), 29)
  expect survey.gauges.estimates()[1].charge == 497
}

test "a relay's stamp on another's answer refunds the turns that it didn't take" {
  var survey = survey_after(2, [answer_from(1, [0], charge: 500)])
  survey.close_round(orders([(1, :poll, [20, 21, 22, 23])]), 19)
  expect survey.gauges.estimates()[1].charge == 496

  var relayed = arrival(answer_from(2, [1]))
  stamp = Stamp { station: 1, slot: 30, battery: protocol.Battery { charge: 499, reserve: 200 } }
  relayed.frame.edit_value(frame => frame.trail.push(stamp))
  survey.hear(relayed)
  survey.close_round(orders([(1, :bundle([2]), [30])]), 29)
  expect survey.gauges.estimates()[1].charge == 498
}

test "a bundle counts as one turn, and its carrier is doubted if any of its answers is lost" {
  var survey = survey_after(4, [answer_from(1, [0]), answer_from(2, [1], charge: 500)])
  survey.hear(arrival(answer_from(3, [2])))
  survey.close_round(orders([(2, :bundle([3, 4]), [20])]), 19)
  expect survey.gauges.estimates()[2].charge == 499
  expect [0, 1, 2, 3, 4].filter(station => survey.doubts.weight(station) > 0) == [2]
}
