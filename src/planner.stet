// Plans a round: one poll spreads out through the relays, and then the answers travel home.
import ./protocol { Cargo, Station, base_station }
import ./routes { Hop }
import ./survey { Survey }
import ./timetable { Audience, Offset, Send, Timetable }

// The base tries the cheapest kind of round first, and the others when it's getting nowhere.
pub type Effort =
  | leads   // Most links go both ways, so those who have heard a missing shelter call out for it.
  | search  // Every relay calls out, since a shelter may hear only stations that can't hear it.
  | census  // A search in which everyone may speak, so that new links and silences come to light.

// After this many calls, a shelter is no longer a lead, and is left to the wider rounds.
const calls_per_lead = 2

// Reached shelters check in only while that takes under a tenth of what each relay can spare.
const check_in_share = 10

pub fn plan(survey: Survey, effort: Effort) -> Timetable {
  var timetable = Timetable.new(survey.chart, survey.batteries())
  called = whom_to_call(survey, timetable, effort)
  check_ins = if effort is :census { survey.due_to_check_in() } else { List<Station>() }
  callers = who_calls(survey, effort, called).filter(station => can_relay(timetable, station))
  book_poll(edit timetable, survey, with_repeats(survey, callers, called), check_ins)

  // There's no poll if there are no leads, or the relays toward them have all run low.
  poll_end = timetable.slots.size
  if poll_end == 0 { return timetable }

  for shelter in called { book_answer(edit timetable, survey, shelter, poll_end) }

  // Check-ins come last, so that they can tell of everything else in the round.
  answers_end = timetable.slots.size
  for shelter in check_ins { book_check_in(edit timetable, survey, shelter, answers_end) }

  timetable
}

// Those who've been called least come first, in case the relays can't afford them all.
fn whom_to_call(survey: Survey, timetable: Timetable, effort: Effort) -> List<Station> {
  called = survey.missing().filter(shelter => match effort {
    :leads => survey.times_called(shelter) < calls_per_lead
      and way_home(survey, timetable, shelter) is not none
    :search => way_home(survey, timetable, shelter) is not none
    :census => true
  })

  called.sorted_by(shelter => survey.times_called(shelter))
}

fn who_calls(survey: Survey, effort: Effort, called: [Station]) -> List<Station> {
  match effort {
    :leads => called.flat_map(shelter => survey.chart.listeners(shelter).keys())
    :search | :census => survey.roll.answers.map(answer => answer.shelter) + [base_station]
  }
}

// How many times each caller sends the poll. If a shelter has missed a call, it probably hears its
// listeners as faintly as they hear it.
fn with_repeats(survey: Survey, callers: [Station], called: [Station]) -> Map<Station, Size> {
  var repeats: Map<Station, Size> = Map.of(callers, caller => (caller, 1))
  for shelter in called {
    if survey.times_called(shelter) == 0 { continue }
    for listener, contact in survey.chart.listeners(shelter) {
      edit count = repeats.get(listener) else continue
      count = max(count, routes.repeats_for(contact.signal))
    }
  }

  repeats
}

fn way_home(survey: Survey, timetable: Timetable, shelter: Station) -> List<Hop>? {
  routes.way_home(survey.chart, timetable, survey.doubts, shelter)
}

fn can_relay(timetable: Timetable, station: Station) -> Bool {
  station == base_station or timetable.spare(station) > 0
}

// The callers send the poll to anyone in range. Other relays only pass it on down the tree.
fn book_poll(
  edit timetable: Timetable,
  survey: Survey,
  callers: Map<Station, Size>,
  check_ins: [Station],
) {
  hops = routes.way_out(survey.chart, timetable, survey.doubts, callers.keys() + check_ins)
  var holders = Deque<(Station, Offset)>()
  holders.push_back((base_station, 0))
  while holders.pop_front() is some((speaker, ready)) {
    onward = hops.filter(hop => hop.speaker == speaker)
    if onward.is_empty() and not callers.has(speaker) { continue }

    listeners = onward.map(hop => hop.listener)
    audience: Audience = if callers.has(speaker) { :anyone } else { :only(listeners) }
    var repeats: Size = callers.get(speaker) else 0
    for hop in onward { repeats = max(repeats, hop.repeats) }

    done = book_repeats(edit timetable, Send { speaker, cargo: :poll, audience }, repeats, ready)
    for listener in listeners { holders.push_back((listener, done)) }
  }
}

fn book_answer(edit timetable: Timetable, survey: Survey, shelter: Station, earliest: Offset) {
  cargo = Cargo.answer_of(shelter)
  way = way_home(survey, timetable, shelter) else {
    // Nobody can carry its answer, but somebody may hear it, and say so when they check in.
    _ = timetable.book(Send { speaker: shelter, cargo, audience: :anyone }, earliest)
    return
  }

  book_way(edit timetable, way, cargo, earliest)

  // If one way has let a shelter down before, its answer is sent by two.
  if survey.times_called(shelter) == 0 { return }
  other = routes.other_way_home(survey.chart, timetable, copy survey.doubts, way) else return
  book_way(edit timetable, other, cargo, earliest)
}

fn book_check_in(edit timetable: Timetable, survey: Survey, shelter: Station, earliest: Offset) {
  way = way_home(survey, timetable, shelter) else return
  if way[1..].all(
    hop => timetable.load(hop.speaker) * check_in_share < timetable.spare(hop.speaker)
  ) {
    book_way(edit timetable, way, :answer_of(shelter), earliest)
  }
}

fn book_way(edit timetable: Timetable, way: [Hop], cargo: Cargo, earliest: Offset) {
  var ready = earliest
  for hop in way {
    send = Send { speaker: hop.speaker, cargo, audience: :only([hop.listener]) }
    ready = book_repeats(edit timetable, send, hop.repeats, ready)
  }
}

// Books as many of the repeats as the speaker can afford, and returns the slot after the last.
fn book_repeats(edit timetable: Timetable, send: Send, repeats: Size, earliest: Offset) -> Offset {
  var ready = earliest
  for _ in 0..repeats {
    booked = timetable.book(send, ready) else break
    ready = booked + 1
  }

  ready
}
