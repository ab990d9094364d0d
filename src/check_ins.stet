// In a check-in, a shelter that has been reached answers again. That tells the base what it has
// left and whom it has heard, and that it and the relays on its way still work.
import ./loose_ends
import ./packing { Packing }
import ./protocol { Station }
import ./routes { Hop }
import ./survey { Survey }

// Check-ins are packed in passes. Each chooses among those that the last one had to leave out, and
// may use a further share of what a relay can spare.
pub table Pass | percent: Int {
  anyone       | 5
  // Those behind a failed relay can take up the whole first share, so the suspects have their own.
  suspects     | 5
  // That may not reach far enough down a long way to find where a check-in was lost.
  unheard      | 25
}

// Those who hear a missing shelter come first, since they can tell whether it's trying to answer.
// Then it's those who've been called least, so that each gets its turn.
pub fn due(survey: Survey) -> List<Station> {
  witnesses =
    Set.of(survey.roll.missing().flat_map(shelter => survey.chart.listeners(shelter).keys()))
  survey.gauges.due_to_check_in()
    .sorted_by(shelter => (not witnesses.has(shelter), survey.times_called(shelter)))
}

pub fn pack(edit packing: Packing, survey: Survey, shelters: [Station], passes: [Pass]) {
  var waiting = Set.of(shelters)
  for pass in passes {
    if waiting.is_empty() { return }

    candidates = match pass {
      :anyone => copy shelters
      :suspects => suspects(survey, packing, shelters)
      :unheard => unheard_suspects(survey, packing)
    }

    chosen = candidates.filter(shelter => waiting.has(shelter))
    waiting = pack_share(edit packing, survey, chosen, pass.percent)
  }
}

// Returns the shelters for which this share wasn't enough.
fn pack_share(
  edit packing: Packing,
  survey: Survey,
  shelters: [Station],
  percent: Int,
) -> Set<Station> {
  share = packing.share(percent)
  var left_out = Set<Station>()
  for shelter in shelters {
    way = way_home(survey, packing, shelter) else continue
    if packing.is_within(share, way) { packing.add(way) } else { _ = left_out.add(shelter) }
  }

  left_out
}

// The relays on the ways to and from those of the shelters that are suspected, in the order that
// they were reached. The first to have failed can be singled out, if those before it check in too.
fn suspects(survey: Survey, packing: Packing, shelters: [Station]) -> List<Station> {
  suspected = shelters.filter(shelter => survey.doubts.is_suspected(shelter))
  hops = packing.router(survey).retry_ways_out(suspected).flat_map(tree => tree)
    + suspected.flat_map(shelter => way_home(survey, packing, shelter) else [])
  speakers = Set.of(hops.map(hop => hop.speaker))
  survey.roll.answers.map(answer => answer.shelter).filter(shelter => speakers.has(shelter))
}

// The suspects for the lost check-ins, apart from those that have been on the air since.
fn unheard_suspects(survey: Survey, packing: Packing) -> List<Station> {
  lost = loose_ends.lost_check_ins(survey)
  overdue = survey.doubts.overdue()
  since = lost.map(shelter => overdue[shelter]).min() else return []
  suspects(survey, packing, lost).filter(shelter => not survey.was_on_air_since(shelter, since))
}

// A check-in that's lost on a faint link makes a working relay look silent, so it takes a surer way
// if it can.
fn way_home(survey: Survey, packing: Packing, shelter: Station) -> List<Hop>? {
  router = packing.router(survey)
  way = try router.way_home(shelter)
  surer = router.surer_way_home(way) else return way
  if surer[1..].any(hop => survey.doubts.is_silent(hop.speaker)) { way } else { surer }
}
