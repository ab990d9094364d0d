// Plans a round: one poll spreads out through the relays, and then the answers travel home.
import ./budget { Budget }
import ./loose_ends
import ./packing { Packing }
import ./protocol { BundleSize, Station, base_station }
import ./routes { Hop, Router }
import ./survey { Survey }
import ./timetable { Audience, Offset, Send, Timetable }

// The base tries the cheapest kind of round first, and the others when it's getting nowhere.
pub type Effort =
  | leads   // Most links go both ways, so those who have heard a missing shelter call out for it.
  | search  // Every relay calls out, since a shelter may hear only stations that can't hear it.
  | census  // A search in which everyone may speak, so that new links and silences come to light.

// After this many calls, a shelter is no longer a lead, and is left to the wider rounds.
const calls_per_lead = 2

// The shares of what a relay can spare that one round may put into retries, and into check-ins. The
// base has to count an unused turn as spent, so calls in vain could otherwise leave it no relays.
const retry_percent = 25
const check_in_percent = 5

pub fn plan(survey: Survey, effort: Effort, bundle_size: BundleSize) -> Timetable {
  // The timetable's rules are kept by all that the base knows, and not by some other figures.
  claim identical(result.chart, survey.chart)
    and identical(result.budget.batteries, survey.gauges.batteries())
    and result.bundle_size == bundle_size

  var timetable = Timetable.new(survey.chart, survey.gauges.batteries(), bundle_size)
  called = whom_to_call(survey, Router(survey, timetable.budget), effort)
  check_ins = if effort is :census { whom_to_check(survey) } else { List<Station>() }
  callers =
    who_calls(survey, effort, called).filter(station => can_relay(timetable.budget, station))
  is_retry = effort is not :leads or called.any(shelter => survey.times_called(shelter) > 0)
  book_poll(edit timetable, survey, with_repeats(survey, callers, called), check_ins, is_retry)

  // There's no poll if there are no leads, or the relays toward them have all run low.
  poll_end = timetable.slots.size
  if poll_end == 0 { return timetable }

  var answers = Packing.new(timetable)
  pack_answers(edit answers, survey, effort, called)
  answers.book(edit timetable, poll_end)

  var checks = Packing.new(timetable)
  left_out = pack_check_ins(edit checks, survey, check_ins)

  // Those behind a failed relay can take up the whole share, so the suspects have their own.
  suspected = suspects(survey, checks, check_ins).filter(shelter => left_out.has(shelter))
  still_left_out = pack_check_ins(edit checks, survey, suspected)

  // That may not reach far enough down a long way to find where a check-in was lost.
  if not still_left_out.is_empty() {
    unheard = unheard_suspects(survey, checks).filter(shelter => still_left_out.has(shelter))
    _ = pack_check_ins(edit checks, survey, unheard, retry_percent)
  }

  // Check-ins come last, so that they can tell of everything else in the round.
  answers_end = timetable.slots.size
  checks.book(edit timetable, answers_end)
  timetable
}

// A round in which only the relays that have been written off speak, to say what they really have.
pub fn plan_recount(survey: Survey, bundle_size: BundleSize) -> Timetable {
  claim identical(result.chart, survey.chart)
    and identical(result.budget.batteries, survey.gauges.batteries())
    and result.bundle_size == bundle_size

  var timetable = Timetable.new(survey.chart, survey.gauges.batteries(), bundle_size)
  check_ins = survey.gauges.written_off()
  book_poll(edit timetable, survey, Map(), check_ins, is_retry: true)
  poll_end = timetable.slots.size
  if poll_end > 0 {
    var checks = Packing.new(timetable)
    _ = pack_check_ins(edit checks, survey, check_ins)
    checks.book(edit timetable, poll_end)
  }

  timetable
}

// In case the relays can't afford them all, those who've been heard trying to answer come first,
// and then those who've been called least.
fn whom_to_call(survey: Survey, router: Router, effort: Effort) -> List<Station> {
  called = survey.roll.missing().filter(shelter => match effort {
    :leads => survey.times_called(shelter) < calls_per_lead and router.way_home(shelter) is not none
    :search => router.way_home(shelter) is not none
    :census => true
  })

  called.sorted_by(
    shelter => (not survey.has_tried_to_answer(shelter), survey.times_called(shelter))
  )
}

// Those who hear a missing shelter come first, since they can tell whether it's trying to answer.
// Then it's those who've been called least, so that each gets its turn.
fn whom_to_check(survey: Survey) -> List<Station> {
  witnesses =
    Set.of(survey.roll.missing().flat_map(shelter => survey.chart.listeners(shelter).keys()))
  survey.gauges.due_to_check_in()
    .sorted_by(shelter => (not witnesses.has(shelter), survey.times_called(shelter)))
}

fn who_calls(survey: Survey, effort: Effort, called: [Station]) -> List<Station> {
  match effort {
    :leads => called.flat_map(shelter => survey.chart.listeners(shelter).keys())
    :search | :census => survey.roll.answers.map(answer => answer.shelter) + [base_station]
  }
}

// The relays on the ways to and from those of the shelters that are in doubt, in the order that
// they were reached. The first to have failed can be singled out, if those before it check in too.
fn suspects(survey: Survey, packing: Packing, shelters: [Station]) -> List<Station> {
  doubted = shelters.filter(shelter => survey.doubts.is_suspected(shelter))

  hops = packing.router(survey).retry_ways_out(doubted).flat_map(tree => tree)
    + doubted.flat_map(shelter => check_in_way(survey, packing, shelter) else [])
  speakers = Set.of(hops.map(hop => hop.speaker))
  survey.roll.answers.map(answer => answer.shelter).filter(shelter => speakers.has(shelter))
}

// The suspects for the lost check-ins, apart from those that have been on the air since.
fn unheard_suspects(survey: Survey, packing: Packing) -> List<Station> {
  lost = loose_ends.lost_check_ins(survey)
  overdue = survey.doubts.overdue()
  since = lost.map(shelter => overdue[shelter]).min() else return []
  suspects(survey, packing, lost).filter(shelter => not survey.was_on_air_since(shelter, since))
}

// How many times each caller sends the poll. If a shelter has missed a call, it probably hears its
// listeners as faintly as they hear it.
fn with_repeats(survey: Survey, callers: [Station], called: [Station]) -> Map<Station, Size> {
  var repeats: Map<Station, Size> = Map.of(callers, caller => (caller, 1))
  for shelter in called {
    if survey.times_called(shelter) == 0 { continue }
    for listener, contact in survey.chart.listeners(shelter) {
      edit count = repeats.get(listener) else continue
      count = max(count, routes.repeats_for(contact.signal))
    }
  }

  repeats
}

fn can_relay(budget: Budget, station: Station) -> Bool {
  station == base_station or budget.spare(station) > 0
}

// The callers call out in the last tree, once the poll has had every chance to reach them.
fn book_poll(
  edit timetable: Timetable,
  survey: Survey,
  callers: Map<Station, Size>,
  check_ins: [Station],
  is_retry: Bool,
) {
  router = Router(survey, timetable.budget)
  targets = callers.keys() + check_ins
  trees = if is_retry { router.retry_ways_out(targets) } else { [router.way_out(targets)] }
  for index, tree in trees {
    book_tree(edit timetable, tree, if index == trees.size - 1 { callers } else { Map() })
  }
}

// The callers send the poll to anyone in range. Other relays only pass it on down the tree.
fn book_tree(edit timetable: Timetable, hops: [Hop], callers: Map<Station, Size>) {
  var holders = Deque<(Station, Offset)>()
  holders.push_back((base_station, timetable.slots.size))
  while holders.pop_front() is some((speaker, ready)) {
    onward = hops.filter(hop => hop.speaker == speaker)
    if onward.is_empty() and not callers.has(speaker) { continue }

    listeners = onward.map(hop => hop.listener)
    audience: Audience = if callers.has(speaker) { :anyone } else { :only(listeners) }
    var repeats: Size = callers.get(speaker) else 0
    for hop in onward { repeats = max(repeats, hop.repeats) }

    done = timetable.book_repeats(Send { speaker, cargo: :poll, audience }, repeats, ready)
    for listener in listeners { holders.push_back((listener, done)) }
  }
}

fn pack_answers(edit packing: Packing, survey: Survey, effort: Effort, called: [Station]) {
  limits = load_limits(packing.budget, survey, retry_percent)
  for shelter in called {
    // A first call may use all that the relays can spare, unless they have yet to check in.
    is_rationed = effort is :census or survey.times_called(shelter) > 0
    for way in ways_home(survey, packing, shelter) {
      if is_rationed and not is_within(packing, way, limits) { continue }
      packing.add(way)
    }

    // If nobody can carry its answer, somebody may still hear it, and say so when they check in.
    if effort is :census and packing.budget.load(shelter) == 0 { packing.add_without_way(shelter) }
  }
}

// If one way has let a shelter down before, its answer is sent by two. A surer way comes first, in
// case the relays can't afford both.
fn ways_home(survey: Survey, packing: Packing, shelter: Station) -> List<List<Hop>> {
  router = packing.router(survey)
  way = router.way_home(shelter) else return []
  if survey.times_called(shelter) == 0 { return [way] }
  if router.surer_way_home(way) is some(surer) { return [surer, way] }
  if router.other_way_home(way) is some(second) { [way, second] } else { [way] }
}

// Returns the shelters for which the relays' share wasn't enough.
fn pack_check_ins(
  edit packing: Packing,
  survey: Survey,
  shelters: [Station],
  percent: Int = check_in_percent,
) -> Set<Station> {
  limits = load_limits(packing.budget, survey, percent)
  var left_out = Set<Station>()
  for shelter in shelters {
    way = check_in_way(survey, packing, shelter) else continue
    if is_within(packing, way, limits) { packing.add(way) } else { _ = left_out.add(shelter) }
  }

  left_out
}

// A check-in that's lost on a faint link makes a working relay look silent, so it takes a surer way
// if it can.
fn check_in_way(survey: Survey, packing: Packing, shelter: Station) -> List<Hop>? {
  router = packing.router(survey)
  way = try router.way_home(shelter)
  surer = router.surer_way_home(way) else return way
  if surer[1..].any(hop => survey.doubts.is_silent(hop.speaker)) { way } else { surer }
}

// For each station, its load once it has spent this share of what it can still spare.
fn load_limits(budget: Budget, survey: Survey, percent: Int) -> List<Int> {
  List.filled_by(
    survey.roll.shelter_count + 1,
    station => budget.load(station) + budget.spare(station) * percent / 100,
  )
}

// A way may take a relay past its limit, so that even the smallest share pays for one bundle.
fn is_within(packing: Packing, way: [Hop], limits: [Int]) -> Bool {
  packing.paying_relays(way).all(relay => packing.budget.load(relay) <= limits[relay])
}
