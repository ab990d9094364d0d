import ./hearsay { answer_from, survey_after }

test "no answer is booked if the poll can't get out" {
  // Shelter 1 hears 3 and is heard by the base, but hears the base only through 2, which is low.
  survey = survey_after(3, [answer_from(1, [2, 3]), answer_from(2, [0], charge: 200)])
  expect plan(survey, :leads).slots.is_empty()
}

test "a faint shelter that missed its first call is called several times over" {
  var survey = survey_after(2, [answer_from(1, [0, 2], signal: 75)])
  first = plan(survey, :leads).turns(20)
  expect first[(1, :poll)].size == 1

  survey.close_round(first, 20)
  expect plan(survey, :leads).turns(40)[(1, :poll)].size == 3
}
