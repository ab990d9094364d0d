// What the base has yet to clear up before it gives up: stations that it expects to hear from, and
// hasn't, though it knows of a clear way through relays that should work.
import ./budget { Budget }
import ./protocol { Station, sends_per_percent }
import ./routes { Router }
import ./survey { Survey }

const ample_spare = 2 * sends_per_percent

// A missing shelter that's trying to answer has been getting the poll, so it only needs a way home.
pub fn remain(survey: Survey) -> Bool {
  budget = sound_relays(survey)
  router = Router(survey, budget)
  not lost_check_ins(survey).is_empty()
    or survey.roll.missing()
      .any(shelter => survey.has_tried_to_answer(shelter) and can_get_home(survey, router, shelter))
}

// The overdue radios that have a clear way out and home. Some relay on it has probably failed, and
// the base doesn't yet know which.
pub fn lost_check_ins(survey: Survey) -> List<Station> {
  budget = sound_relays(survey)
  router = Router(survey, budget)
  overdue = survey.doubts.overdue()
  router.way_out(overdue.keys(), routes.clear)
    .map(hop => hop.listener)
    .filter(station => overdue.has(station) and can_get_home(survey, router, station))
}

fn sound_relays(survey: Survey) -> Budget {
  Budget.new(survey.gauges.estimates().filter((station, estimate) => {
    estimate.spare() >= ample_spare and not survey.doubts.is_silent(station)
  }))
}

fn can_get_home(survey: Survey, router: Router, station: Station) -> Bool {
  not survey.doubts.is_silent(station) and router.way_home(station, routes.clear) is not none
}
