// Plans a round: one poll spreads out through the relays, and then the answers travel home.
import ./protocol { Cargo, Station, base_station }
import ./routes { Hop }
import ./survey { Survey }
import ./timetable { Offset, Send, Timetable }

// Calls each missing shelter that has a way home. Most links go both ways, so the stations that
// have heard it are the ones that call out for it.
pub fn plan(survey: Survey) -> Timetable {
  var timetable = Timetable.new(survey.chart, survey.batteries())
  called = survey.missing()
    .filter(shelter => routes.way_home(survey.chart, timetable, shelter) is not none)
  if called.is_empty() { return timetable }

  callers = called.flat_map(shelter => survey.chart.listeners(shelter).keys())
  book_poll(edit timetable, survey, callers.filter(station => can_relay(timetable, station)))

  poll_end = timetable.slots.size
  for shelter in called {
    way = routes.way_home(survey.chart, timetable, shelter) else continue
    book_way(edit timetable, way, :answer_of(shelter), poll_end)
  }

  timetable
}

fn can_relay(timetable: Timetable, station: Station) -> Bool {
  station == base_station or timetable.spare(station) > 0
}

// The callers send the poll to anyone in range. Other relays only pass it on toward them.
fn book_poll(edit timetable: Timetable, survey: Survey, callers: [Station]) {
  hops = routes.way_out(survey.chart, timetable, callers)
  var holders = Deque<(Station, Offset)>()
  holders.push_back((base_station, 0))
  while holders.pop_front() is some((speaker, ready)) {
    onward = hops.filter(hop => hop.speaker == speaker)
    listeners = onward.map(hop => hop.listener)
    is_caller = callers.has(speaker)
    send = Send {
      speaker,
      cargo: :poll,
      audience: if is_caller { :anyone } else { :only(listeners) },
    }

    repeats = onward.map(hop => hop.repeats).max() else 1
    done = book_repeats(edit timetable, send, repeats, ready)
    for listener in listeners { holders.push_back((listener, done)) }
  }
}

fn book_way(edit timetable: Timetable, way: [Hop], cargo: Cargo, earliest: Offset) {
  var ready = earliest
  for hop in way {
    send = Send { speaker: hop.speaker, cargo, audience: :only([hop.listener]) }
    ready = book_repeats(edit timetable, send, hop.repeats, ready)
  }
}

// Books as many of the repeats as the speaker can afford, and returns the slot after the last.
fn book_repeats(edit timetable: Timetable, send: Send, repeats: Size, earliest: Offset) -> Offset {
  var ready = earliest
  for _ in 0..repeats {
    booked = timetable.book(send, ready) else break
    ready = booked + 1
  }

  ready
}
