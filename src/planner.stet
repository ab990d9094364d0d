// Plans a round: one poll spreads out through the relays, and then the answers travel home.
import ./budget { Budget }
import ./check_ins { Pass }
import ./packing { Packing }
import ./protocol { BundleSize, Station, base_station }
import ./routes { Hop, Router }
import ./survey { Survey }
import ./timetable { Audience, Offset, Send, Timetable }

pub type RoundKind =
  | recount  // The relays that have been written off check in, to say what they really have.
  | leads    // Most links go both ways, so those who have heard a missing shelter call out for it.
  | search   // Every relay calls out, since a shelter may hear only stations that can't hear it.
  | census   // A search in which everyone may speak, so that new links and silences come to light.

// The kinds of round that call the missing shelters, cheapest first.
pub const efforts: List<RoundKind> = [:leads, :search, :census]

// After this many calls, a shelter is no longer a lead, and is left to the wider rounds.
const calls_per_lead = 2

// The share of what a relay can spare that one round may put into retries. The base has to count an
// unused turn as spent, so calls in vain could otherwise leave it no relays.
const retry_percent = 25

pub fn plan(survey: Survey, kind: RoundKind, bundle_size: BundleSize) -> Timetable {
  // The timetable's rules are kept by all that the base knows, and not by some other figures.
  claim identical(result.chart, survey.chart)
    and identical(result.budget.estimates, survey.gauges.estimates())
    and result.bundle_size == bundle_size

  var timetable = Timetable.new(survey.chart, survey.gauges.estimates(), bundle_size)
  called = whom_to_call(survey, Router(survey, timetable.budget), kind)
  checked = whom_to_check(survey, kind)
  book_poll(edit timetable, survey, kind, called, checked)

  // There's no poll if there's nobody to call, or the relays toward them have all run low.
  if timetable.slots.is_empty() { return timetable }

  book_answers(edit timetable, survey, kind, called)

  // Check-ins come last, so that they can tell of everything else in the round.
  book_check_ins(edit timetable, survey, kind, checked)
  timetable
}

// In case the relays can't afford them all, those who've been heard trying to answer come first,
// and then those who've been called least.
fn whom_to_call(survey: Survey, router: Router, kind: RoundKind) -> List<Station> {
  called = survey.roll.missing().filter(shelter => match kind {
    :recount => false
    :leads => survey.times_called(shelter) < calls_per_lead and router.way_home(shelter) is not none
    :search => router.way_home(shelter) is not none
    :census => true
  })

  called.sorted_by(
    shelter => (not survey.has_tried_to_answer(shelter), survey.times_called(shelter))
  )
}

fn whom_to_check(survey: Survey, kind: RoundKind) -> List<Station> {
  match kind {
    :recount => survey.gauges.written_off()
    :leads | :search => []
    :census => check_ins.due(survey)
  }
}

fn who_calls(survey: Survey, kind: RoundKind, called: [Station]) -> List<Station> {
  match kind {
    :recount => []
    :leads => called.flat_map(shelter => survey.chart.listeners(shelter).keys())
    :search | :census => survey.roll.answers.map(answer => answer.shelter) + [base_station]
  }
}

// How many times each caller sends the poll. If a shelter has missed a call, it probably hears its
// listeners as faintly as they hear it.
fn with_repeats(survey: Survey, callers: [Station], called: [Station]) -> Map<Station, Size> {
  var repeats: Map<Station, Size> = Map.of(callers, caller => (caller, 1))
  for shelter in called {
    if survey.times_called(shelter) == 0 { continue }
    for listener, contact in survey.chart.listeners(shelter) {
      edit count = repeats.get(listener) else continue
      count = max(count, routes.repeats_for(contact.signal))
    }
  }

  repeats
}

fn can_relay(budget: Budget, station: Station) -> Bool {
  station == base_station or budget.spare(station) > 0
}

// The callers call out in the last tree, once the poll has had every chance to reach them.
fn book_poll(
  edit timetable: Timetable,
  survey: Survey,
  kind: RoundKind,
  called: [Station],
  checked: [Station],
) {
  relays = who_calls(survey, kind, called).filter(station => can_relay(timetable.budget, station))
  callers = with_repeats(survey, relays, called)
  targets = callers.keys() + checked
  is_retry = kind is not :leads or called.any(shelter => survey.times_called(shelter) > 0)
  router = Router(survey, timetable.budget)
  trees = if is_retry { router.retry_ways_out(targets) } else { [router.way_out(targets)] }
  last = trees.size - 1
  for tree in trees[..last] { book_tree(edit timetable, tree, callers: Map()) }

  book_tree(edit timetable, trees[last], callers)
}

// The callers send the poll to anyone in range. Other relays only pass it on down the tree.
fn book_tree(edit timetable: Timetable, hops: [Hop], callers: Map<Station, Size>) {
  var holders = Deque<(Station, Offset)>()
  holders.push_back((base_station, timetable.slots.size))
  while holders.pop_front() is some((speaker, ready)) {
    onward = hops.filter(hop => hop.speaker == speaker)
    if onward.is_empty() and not callers.has(speaker) { continue }

    listeners = onward.map(hop => hop.listener)
    audience: Audience = if callers.has(speaker) { :anyone } else { :only(listeners) }
    var repeats: Size = callers.get(speaker) else 0
    for hop in onward { repeats = max(repeats, hop.repeats) }

    done = timetable.book_repeats(Send { speaker, cargo: :poll, audience }, repeats, ready)
    for listener in listeners { holders.push_back((listener, done)) }
  }
}

fn book_answers(edit timetable: Timetable, survey: Survey, kind: RoundKind, called: [Station]) {
  var packing = Packing.new(timetable)
  share = packing.share(retry_percent)
  for shelter in called {
    // A first call may use all that the relays can spare, unless they have yet to check in.
    is_rationed = kind is :census or survey.times_called(shelter) > 0
    for way in ways_home(survey, packing.router(survey), shelter) {
      if is_rationed and not packing.is_within(share, way) { continue }
      packing.add(way)
    }

    // If nobody can carry its answer, somebody may still hear it, and say so when they check in.
    if kind is :census and packing.budget.load(shelter) == 0 { packing.add_without_way(shelter) }
  }

  packing.book(edit timetable)
}

// If one way has let a shelter down before, its answer is sent by two. A surer way comes first, in
// case the relays can't afford both.
fn ways_home(survey: Survey, router: Router, shelter: Station) -> List<List<Hop>> {
  way = router.way_home(shelter) else return []
  if survey.times_called(shelter) == 0 { return [way] }
  if router.surer_way_home(way) is some(surer) { return [surer, way] }
  if router.other_way_home(way) is some(second) { [way, second] } else { [way] }
}

fn book_check_ins(edit timetable: Timetable, survey: Survey, kind: RoundKind, checked: [Station]) {
  // Only a census looks for the relays that have failed.
  passes: List<Pass> = if kind is :census { Pass.all } else { [:anyone] }
  var packing = Packing.new(timetable)
  check_ins.pack(edit packing, survey, checked, passes)
  packing.book(edit timetable)
}
