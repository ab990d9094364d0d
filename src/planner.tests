import random
import ./hearsay { answer_from, slots_for, survey_after }

test "no answer is booked if the poll can't get out" {
  // Shelter 1 hears 3 and is heard by the base, but hears the base only through 2, which is low.
  survey = survey_after(3, [answer_from(1, [2, 3]), answer_from(2, [0], charge: 200)])
  expect plan(survey, :leads, 1).slots.is_empty()
}

test "a faint shelter that missed its first call is called several times over" {
  var survey = survey_after(2, [answer_from(1, [0, 2], signal: 75)])
  first = plan(survey, :leads, 1).turns(20)
  expect slots_for(first, 1, :poll).size == 1

  survey.close_round(first, 20)
  expect slots_for(plan(survey, :leads, 1).turns(40), 1, :poll).size == 3
}

fn is_called(turns: protocol.Turns, shelter: Station) -> Bool {
  not slots_for(turns, shelter, :own_answer).is_empty()
}

test "in a census everyone speaks, and a weak relay is left enough to check in" {
  survey = survey_after(9, [answer_from(1, [0, 2, 3, 4, 5, 6, 7, 8, 9], charge: 206)])
  turns = plan(survey, :census, 1).turns(40)
  for shelter in 1..=9 { expect is_called(turns, shelter) }
}

test "the one who hears a missing shelter checks in, if only one can" {
  relay = answer_from(1, [0, 2, 3], charge: 206)
  survey = survey_after(4, [relay, answer_from(2, [1]), answer_from(3, [1, 4])])
  turns = plan(survey, :census, 1).turns(40)
  expect is_called(turns, 3) and not is_called(turns, 2)
}

test "a relay's share is counted in bundles, and check-ins are bundled apart and last" {
  // Relay 1's share for check-ins pays for its own and one bundle, which has no room for 5.
  relay = answer_from(1, [0, 2, 3, 4, 5, 6, 7, 8, 9], charge: 225)
  survey = survey_after(9, [relay] + [2, 3, 4, 5].map(shelter => answer_from(shelter, [1])))
  expect plan(survey, :census, 3).turns(40)[1].map(turn => turn.cargo)
    == [:poll, :bundle([6, 7, 8]), :bundle([9]), :own_answer, :bundle([2, 3, 4])]
}

type Count = Int where 1 <= it <= 12

// Some of the shelters have answered, with any links, and with batteries that are often marginal.
fn any_survey(seed: Int, count: Size) -> Survey {
  var rng = random.new(seed), answers = List<protocol.Answer>()
  for shelter in 1..=count {
    if shelter > 1 and rng.chance(0.4) { continue }
    hears = List<Station>
      .filled_by(count + 1, station => station)
      .filter(station => station != shelter and rng.chance(0.4))
    charge = if rng.chance(0.5) { 1000 } else { rng.between(195, 215) }
    answers.push(answer_from(shelter, hears, charge, rng.between(1, 100)))
  }

  survey_after(count, answers)
}

fn is_meant_for(send: Send, listener: Station) -> Bool {
  :only(listeners) = send.audience else return true
  listeners.has(listener)
}

fn answers_in(send: Send) -> List<Station> {
  match send.cargo {
    :poll => []
    :own_answer => [send.speaker]
    :bundle(shelters) => shelters
  }
}

// A timetable only keeps the air clear for the listeners that the planner names.
test "each send names the listeners that depend on it" (seed: Int, count: Count) {
  bundle_size = each(1, 2, 8)
  var survey = any_survey(seed, count)
  for effort in efforts {
    timetable = plan(survey, effort, bundle_size)
    for offset, sends in timetable.slots {
      earlier = timetable.slots[..offset].flat_map(slot => slot)
      later = timetable.slots[offset + 1..].flat_map(slot => slot)
      for send in sends {
        if send.cargo is :poll and send.speaker != base_station {
          expect earlier.any(other => other.cargo is :poll and is_meant_for(other, send.speaker))
        }

        :only(listeners) = send.audience else continue
        expect not listeners.is_empty()
        expect listeners.all(listener => survey.chart.hears(listener, send.speaker))
        for shelter in answers_in(send) {
          expect listeners == [base_station]
            or later.any(other => answers_in(other).has(shelter) and listeners == [other.speaker])
        }
      }
    }

    survey.close_round(timetable.turns(20), 20)
  }
}
