// Slow and plain accounts of what a roll call should achieve. They share no code with the base.
import ./drill { Options, Run, acknowledgments_in, is_relayed, observe, shelter_at }
import ./field { Field }
import ./generators { with_island }
import ./protocol { Station }

// A shelter can be reached if it hears a relay and a relay hears it. The relays are the base, and
// those reached shelters that are fit for it.
pub fn reachable(field: Field, is_fit: fn(Station) -> Bool) -> List<Station> {
  var reached = Set<Station>(), relays = Set<Station>.of([0])
  for _ in field.shelters {
    for shelter in 1..=field.shelters.size {
      hears = field.links.any(link => link.listener == shelter and relays.has(link.speaker))
      is_heard = field.links.any(link => link.speaker == shelter and relays.has(link.listener))
      if hears and is_heard and reached.add(shelter) and is_fit(shelter) { _ = relays.add(shelter) }
    }
  }

  reached.keys().sorted()
}

// What a relay should really have to spare, before the base is at fault for not using it.
const ample_spare = 20

// The working shelters that were given up on, although the relays that the base had found could
// still have taken a poll to them and brought their answers home, over clear links alone.
pub fn abandoned(field: Field, seen: Run) -> List<Station> {
  sends = seen.sends()
  working = field.shelters.filter(shelter => shelter.fails_at is none)
  var relays = Set<Station>.of([0])
  for shelter in working {
    spare = sends.margin(shelter)
    if seen.base.survey.roll.has_reached(shelter.station) and spare >= ample_spare {
      _ = relays.add(shelter.station)
    }
  }

  clear = field.links.filter(link => link.signal == 100)
  polled = spread(relays, clear.map(link => (link.speaker, link.listener)))
  heard = spread(relays, clear.map(link => (link.listener, link.speaker)))
  working.map(shelter => shelter.station).filter(shelter => {
    polled.has(shelter) and heard.has(shelter) and not seen.base.survey.roll.has_reached(shelter)
  })
}

// Where these steps lead from the base, if only a relay can be stepped from.
fn spread(relays: Set<Station>, steps: [(Station, Station)]) -> Set<Station> {
  var found = Set<Station>.of([0]), size = 0
  while size < found.size {
    size = found.size
    for (from, to) in steps {
      if found.has(from) and relays.has(from) { _ = found.add(to) }
    }
  }

  found
}

// The radios that relayed with the last send that they could spare.
pub fn worn_out(field: Field, seen: Run) -> List<Station> {
  sends = seen.sends()
  seen.log.flat_map(traffic => {
    relays = traffic.transmissions.filter(sent => is_relayed(sent)).map(sent => sent.speaker)
    relays.filter(relay => sends.margin(shelter_at(field, relay), before: traffic.slot) == 1)
  })
}

// Judges from the air alone that the base made at least `tries` tries in vain, and at most three
// more. A try is in vain if it reaches nobody new, and hears of no missing shelter at a new place.
pub fn expect_search_limited(valley: Field, options: Options) {
  island = valley.shelters.size + 1
  var reached = Set<Station>(), places = Set<(Station, Station)>(), vain_tries = 0
  seen = observe(with_island(valley), options)
  for stage in seen.stages() {
    expect vain_tries < options.tries + 3
    if stage.orders.has(island) { vain_tries += 1 }

    for sent in stage.sent().filter(sent => sent.heard_by.has(0)) {
      var sightings: List<(Station, Station)> = [(sent.speaker, 0)]
      for answer in acknowledgments_in(sent) {
        if reached.add(answer.shelter) { vain_tries = 0 }
        sightings += answer.heard.keys().map(speaker => (speaker, answer.shelter))
      }

      for (speaker, listener) in sightings {
        is_missing = speaker != 0 and not reached.has(speaker)
        if is_missing and places.add((speaker, listener)) { vain_tries = 0 }
      }
    }
  }

  expect vain_tries >= options.tries
}
