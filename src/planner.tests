import ./hearsay { answer_from, survey_after }

test "no answer is booked if the poll can't get out" {
  // Shelter 1 hears 3 and is heard by the base, but hears the base only through 2, which is low.
  survey = survey_after(3, [answer_from(1, [2, 3]), answer_from(2, [0], charge: 200)])
  expect plan(survey, :leads).slots.is_empty()
}
