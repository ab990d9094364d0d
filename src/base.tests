// Whole roll calls on generated fields. They're judged by what really went over the air and what
// the batteries really held, and not by what the base believes.
import random
import ./drill { Run, field_of, is_relayed, observe, shelter_at }
import ./field { Field, Link }
import ./protocol { Station }

type ShelterCount = Int where 0 <= it <= 20

// Scatters the stations over a square. Ranges that differ make links that go one way.
fn scatter(edit rng: random.Rng, shelter_count: Size, range_spread: Int) -> Field {
  side = (shelter_count * 100).isqrt() + 1
  places = List.filled_by(shelter_count + 1, _ => (rng.below(side), rng.below(side)))
  var links = List<Link>()
  for speaker, (x, y) in places {
    range = rng.between(16 - range_spread, 16 + range_spread)
    for listener, place in places {
      if listener != speaker and (place.0 - x).pow(2) + (place.1 - y).pow(2) <= range.pow(2) {
        links.push(Link { speaker, listener, signal: 100 })
      }
    }
  }

  field_of(shelter_count, links)
}

// The model: a shelter can be reached if it hears a relay and a relay hears it. The relays are the
// base, and those reached shelters that are fit for it.
fn reachable(field: Field, is_fit: fn(Station) -> Bool) -> List<Station> {
  var reached = Set<Station>(), relays = Set<Station>.of([0])
  for _ in field.shelters {
    for shelter in 1..=field.shelters.size {
      hears = field.links.any(link => link.listener == shelter and relays.has(link.speaker))
      is_heard = field.links.any(link => link.speaker == shelter and relays.has(link.listener))
      if hears and is_heard and reached.add(shelter) and is_fit(shelter) { _ = relays.add(shelter) }
    }
  }

  reached.keys().sorted()
}

fn expect_only_acknowledgments_count(field: Field, seen: Run) {
  var has_bulletin = Set<Station>(), acknowledged = Set<Station>(), came_back = Set<Station>()
  for sent in seen.sent() {
    if sent.frame.message is :poll(_) { has_bulletin.extend(sent.heard_by) }
    if sent.frame.message is :answer(answer) and answer.acknowledges == 7 {
      if sent.speaker == answer.shelter { _ = acknowledged.add(sent.speaker) }
      expect has_bulletin.has(answer.shelter) and acknowledged.has(answer.shelter)
      if sent.heard_by.has(0) { _ = came_back.add(answer.shelter) }
    }
  }

  expect seen.reached() == came_back.keys().sorted()
  expect seen.base.survey.roll.answers.all(answer => answer.needs == "needs of {answer.shelter}")
  expect (seen.reached() + seen.base.survey.missing()).sorted()
    == field.shelters.map(shelter => shelter.station)
}

fn expect_reserves_kept(field: Field, seen: Run) {
  var margins = Map.of(
    field.shelters,
    shelter => (shelter.station, shelter.battery.charge - shelter.battery.reserve),
  )
  var orders: protocol.Turns = Map()
  for sent in seen.sent() {
    if sent.speaker != 0 {
      margins[sent.speaker] -= 1
      if is_relayed(sent) { expect margins[sent.speaker] >= 0 }
    } else if sent.frame.turns.value != orders {
      // To be named in a round's orders is to be asked, whether or not the turn is ever taken.
      orders = sent.frame.turns.value
      for (station, cargo), _ in orders {
        if station != 0 and cargo != :answer_of(station) { expect margins[station] > 0 }
      }
    }
  }
}

// The report's place and time are the latest that the base heard for itself or was told of.
fn expect_true_sightings(seen: Run) {
  var reported_at = Map<Station, Int>.of_pairs([(0, seen.base.now)])
  for sent in seen.sent() {
    if sent.frame.message is :answer(answer) and answer.acknowledges == 7 and sent.heard_by.has(0) {
      edit latest = reported_at.get_or_insert(answer.shelter, 0)
      latest = max(latest, answer.sent_at)
    }
  }

  for shelter in seen.base.survey.missing() {
    var sightings = List<(Int, Station)>()
    for traffic in seen.log {
      sent =
        traffic.transmissions.first_where(each_sent => each_sent.speaker == shelter) else continue
      for listener in sent.heard_by {
        if reported_at.get(listener) is some(slot) and traffic.slot < slot {
          sightings.push((traffic.slot, listener))
        }
      }
    }

    last = seen.base.survey.chart.last_heard(shelter)
    expect last?.slot == sightings.map(sighting => sighting.0).max()
    if last is some(sighting) { expect sightings.has((sighting.slot, sighting.listener)) }
  }
}

fn audit(field: Field, seed: Int) -> Run {
  seen = observe(field, seed)
  expect_only_acknowledgments_count(field, seen)
  expect_reserves_kept(field, seen)
  expect_true_sightings(seen)
  seen
}

test "over clear links, exactly the shelters that can be reached are" (
  seed: Int,
  count: ShelterCount,
) {
  var rng = random.new(seed), valley = scatter(edit rng, count, 7)
  for edit shelter in valley.shelters {
    if rng.chance(0.2) { shelter.battery.charge = 150 }
  }

  expect audit(valley, seed).reached()
    == reachable(valley, station => shelter_at(valley, station).battery.charge > 200)
}

test "over clear two-way links, sharing the air never costs a second call" (
  seed: Int,
  count: ShelterCount,
) {
  var rng = random.new(seed)
  valley = scatter(edit rng, count, 0)
  seen = audit(valley, seed)
  if reachable(valley, _ => true).size == count {
    expect valley.shelters.all(shelter => seen.base.survey.times_called(shelter.station) == 1)
  }
}

fn audit_rough_field(seed: Int, count: Size) {
  var rng = random.new(seed), valley = scatter(edit rng, count, 7)
  for edit link in valley.links {
    if rng.chance(0.5) { link.signal = rng.between(1, 100) }
  }

  for edit shelter in valley.shelters {
    shelter.battery.reserve = rng.below(2) * 200
    if rng.chance(0.7) {
      shelter.battery.charge = shelter.battery.reserve + rng.below(25)
    }

    if rng.chance(0.2) { shelter.old_answer = "nothing" }
    if rng.chance(0.2) { shelter.fails_at = rng.below(200) }
  }

  _ = audit(valley, seed)
}

test "the rules hold with faint links, marginal batteries, old answers and failing radios" (
  seed: Int,
  count: ShelterCount,
) {
  audit_rough_field(seed, count)
}

test "a lead can have a way home when there's no longer a way out to it" {
  audit_rough_field(7, 12)
}

test "a relay that fails costs no shelter that has another way" (seed: Int, count: ShelterCount) {
  var rng = random.new(seed), valley = scatter(edit rng, count + 1, 7)
  failing = rng.between(1, count + 1)
  shelter_at(edit valley, failing).fails_at = rng.below(8 * (count + 1))
  reached = audit(valley, seed).reached()
  for shelter in reachable(valley, station => station != failing) {
    expect shelter == failing or reached.has(shelter)
  }
}
