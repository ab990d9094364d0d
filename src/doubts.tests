import ./hearsay { answer_from, arrival, orders, survey_after }
import ./protocol { Answer }

// Each station that's in doubt, with its weight.
fn weights(survey: Survey) -> Map<Station, Int> {
  Map
    .of(survey.doubts.by_station.keys(), station => (station, survey.doubts.weight(station)))
    .filter((_, weight) => weight > 0)
}

test "a lost answer casts doubt on its silent carriers, until they're heard again" {
  var survey =
    survey_after(3, [answer_from(1, [0]), Answer { ..answer_from(2, [1, 3]), sent_at: 6 }])
  survey.close_round(orders([(2, :bundle([3]), [9]), (1, :bundle([3]), [10])]), 8)
  expect weights(survey).keys() == [2]

  var later = Answer { ..answer_from(1, [0]), sent_at: 30 }
  later.heard[2] = protocol.Contact { slot: 25, signal: 100 }
  survey.hear(arrival(later))
  survey.close_round(Map(), 20)
  expect weights(survey).is_empty()
}

test "of two relays that miss a check-in, only the one with no excuse is taken to be silent" {
  var survey = survey_after(2, [answer_from(1, [0, 2]), answer_from(2, [1])])
  survey.close_round(Map(), 0)

  turns = orders([
    (0, :poll, [20]),
    (1, :poll, [21]),
    (1, :own_answer, [22]),
    (2, :own_answer, [23]),
    (1, :bundle([2]), [24]),
  ])
  survey.close_round(turns, 20)
  expect weights(survey) == Map.of_pairs([(1, singled_out_weight), (2, 1)])
  expect survey.doubts.is_silent(1) and survey.doubts.is_suspected(2)
}

test "a silent relay excuses everyone in its bundle" {
  var survey =
    survey_after(3, [answer_from(1, [0, 2, 3]), answer_from(2, [0]), answer_from(3, [0])])
  survey.close_round(Map(), 0)

  turns = orders([
    (0, :poll, [20]),
    (2, :own_answer, [21]),
    (3, :own_answer, [22]),
    (1, :bundle([2, 3]), [23]),
  ])
  survey.close_round(turns, 20)
  expect weights(survey) == Map.of_pairs([(1, 1), (2, 1), (3, 1)])
}

test "a reached radio is overdue from the round in which it misses a check-in, until it's heard" {
  var survey = survey_after(3, [answer_from(1, [0, 2, 3]), answer_from(2, [1])])
  survey.close_round(orders([(1, :own_answer, [10]), (2, :own_answer, [10])]), 8)
  expect survey.doubts.overdue().is_empty()

  survey.close_round(orders([(2, :own_answer, [21]), (3, :own_answer, [22])]), 20)
  expect survey.doubts.overdue() == Map.of_pairs([(2, 20)])

  survey.hear(arrival(Answer { ..answer_from(2, [1]), sent_at: 31 }))
  survey.close_round(Map(), 30)
  expect survey.doubts.overdue().is_empty()
}

test "a radio that's singled out is counted once, and still counts after it's forgiven" {
  var survey = survey_after(1, [answer_from(1, [0])])
  survey.close_round(Map(), 0)
  for start in [20, 40] {
    survey.close_round(orders([(0, :poll, [start]), (1, :own_answer, [start + 1])]), start)
    expect survey.doubts.is_silent(1) and survey.doubts.ever_singled_out() == 1

    survey.hear(arrival(Answer { ..answer_from(1, [0]), sent_at: start + 11 }))
    survey.close_round(Map(), start + 10)
    expect weights(survey).is_empty() and survey.doubts.ever_singled_out() == 1
  }
}

test "a missing shelter is only suspected, until it has missed 10,000 calls" {
  var survey = survey_after(1, [])
  for call in 1..=10_000 {
    survey.close_round(orders([(0, :poll, [2 * call]), (1, :own_answer, [2 * call + 1])]), 2 * call)
    expect survey.doubts.is_suspected(1) == (call < 10_000)
  }

  expect survey.doubts.is_silent(1) and survey.doubts.ever_singled_out() == 0
}

// For the tests of other modules: doubts in which this station has been suspected once.
pub fn suspecting(station: Station) -> Doubts {
  Doubts { by_station: Map.of_pairs([(station, Standing { losses: 1 })]) }
}
