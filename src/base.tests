// Whole roll calls on generated fields, each of them audited.
import random
import ./audit { audit, audit_interrupted }
import ./drill { Run, field_of, is_relayed, observe, shelter_at, sketch }
import ./field { Field, Link }
import ./protocol { Station }

type ShelterCount = Int where 0 <= it <= 20

// Scatters the stations over a square. Ranges that differ make links that go one way.
fn scatter(edit rng: random.Rng, shelter_count: Size, range_spread: Int) -> Field {
  side = (shelter_count * 100).isqrt() + 1
  places = List.filled_by(shelter_count + 1, _ => (rng.below(side), rng.below(side)))
  var links = List<Link>()
  for speaker, (x, y) in places {
    range = rng.between(16 - range_spread, 16 + range_spread)
    for listener, place in places {
      if listener != speaker and (place.0 - x).pow(2) + (place.1 - y).pow(2) <= range.pow(2) {
        links.push(Link { speaker, listener, signal: 100 })
      }
    }
  }

  field_of(shelter_count, links)
}

// The model: a shelter can be reached if it hears a relay and a relay hears it. The relays are the
// base, and those reached shelters that are fit for it.
fn reachable(field: Field, is_fit: fn(Station) -> Bool) -> List<Station> {
  var reached = Set<Station>(), relays = Set<Station>.of([0])
  for _ in field.shelters {
    for shelter in 1..=field.shelters.size {
      hears = field.links.any(link => link.listener == shelter and relays.has(link.speaker))
      is_heard = field.links.any(link => link.speaker == shelter and relays.has(link.listener))
      if hears and is_heard and reached.add(shelter) and is_fit(shelter) { _ = relays.add(shelter) }
    }
  }

  reached.keys().sorted()
}

test "over clear links, exactly the shelters that can be reached are" (
  seed: Int,
  count: ShelterCount,
) {
  var rng = random.new(seed), valley = scatter(edit rng, count, 7)
  for edit shelter in valley.shelters {
    if rng.chance(0.2) { shelter.battery.charge = 150 }
  }

  expect audit(valley, seed).reached()
    == reachable(valley, station => shelter_at(valley, station).battery.charge > 200)
}

test "over clear two-way links, sharing the air never costs a second call" (
  seed: Int,
  count: ShelterCount,
) {
  var rng = random.new(seed)
  valley = scatter(edit rng, count, 0)
  seen = audit(valley, seed)
  if reachable(valley, _ => true).size == count {
    expect valley.shelters.all(shelter => seen.base.survey.times_called(shelter.station) == 1)
  }
}

fn rough_field(seed: Int, count: Size) -> Field {
  var rng = random.new(seed), valley = scatter(edit rng, count, 7)
  for edit link in valley.links {
    if rng.chance(0.5) { link.signal = rng.between(1, 100) }
  }

  for edit shelter in valley.shelters {
    shelter.battery.reserve = rng.below(2) * 200
    if rng.chance(0.7) {
      shelter.battery.charge = shelter.battery.reserve + rng.below(25)
    }

    if rng.chance(0.2) { shelter.old_answer = "nothing" }
    if rng.chance(0.2) { shelter.fails_at = rng.below(200) }
  }

  valley
}

fn audit_rough_field(seed: Int, count: Size, tries: Tries = default_tries) {
  _ = audit(rough_field(seed, count), seed, tries)
}

test "the rules hold with faint links, marginal batteries, old answers and failing radios" (
  seed: Int,
  count: ShelterCount,
) {
  audit_rough_field(seed, count)
}

test "the rules hold however long the search goes on" (seed: Int) {
  set_time_limit(120s)
  audit_rough_field(seed, each(8, 12, 16, 20), tries: 40)
}

test "the rules hold whenever the roll call is interrupted" (seed: Int, count: ShelterCount) {
  set_time_limit(120s)
  var rng = random.new(seed)
  for valley in [rough_field(seed, count + 1), faint_field(seed, count + 1)] {
    used_slots = observe(valley, seed).log.size
    if used_slots > 0 { audit_interrupted(valley, seed, rng.between(1, used_slots)) }
  }
}

test "a relay that nobody hears is shown truly, in whichever slot the roll call is interrupted" {
  // Only 1 can carry the answers of 2, and it fails. Meanwhile 2 sinks below its reserve.
  var valley = sketch(5, "0=1 0>2 2>1 2=3 2=4 2=5")
  shelter_at(edit valley, 1).fails_at = 28
  shelter_at(edit valley, 2).battery.charge = 220
  audit_interrupted(valley, 1, each(1..=observe(valley).log.size))
}

test "a lead can have a way home when there's no longer a way out to it" {
  audit_rough_field(7, 12)
}

test "a relay that fails costs no shelter that has another way" (seed: Int, count: ShelterCount) {
  var rng = random.new(seed), valley = scatter(edit rng, count + 1, 7)
  failing = rng.between(1, count + 1)
  shelter_at(edit valley, failing).fails_at = rng.below(8 * (count + 1))
  reached = audit(valley, seed).reached()
  for shelter in reachable(valley, station => station != failing) {
    expect shelter == failing or reached.has(shelter)
  }
}

// What a relay should really have to spare, before the base is at fault for not using it.
const ample_spare = 20

// The working shelters that were given up on, although the relays that the base had found could
// still have taken a poll to them and brought their answers home. Every link has to be clear.
fn abandoned(field: Field, seen: Run) -> List<Station> {
  var sends = Map<Station, Int>()
  for sent in seen.sent() { sends.increment(sent.speaker) }

  working = field.shelters.filter(shelter => shelter.fails_at is none)
  var relays = Set<Station>.of([0])
  for shelter in working {
    spare = shelter.battery.spare() - sends[shelter.station]
    if seen.base.survey.roll.has_reached(shelter.station) and spare >= ample_spare {
      _ = relays.add(shelter.station)
    }
  }

  polled = spread(relays, field.links.map(link => (link.speaker, link.listener)))
  heard = spread(relays, field.links.map(link => (link.listener, link.speaker)))
  working.map(shelter => shelter.station).filter(shelter => {
    polled.has(shelter) and heard.has(shelter) and not seen.base.survey.roll.has_reached(shelter)
  })
}

// Where these steps lead from the base, if only a relay can be stepped from.
fn spread(relays: Set<Station>, steps: [(Station, Station)]) -> Set<Station> {
  var found = Set<Station>.of([0]), size = 0
  while size < found.size {
    size = found.size
    for (from, to) in steps {
      if found.has(from) and relays.has(from) { _ = found.add(to) }
    }
  }

  found
}

// Each shelter hears one of the six before it, and is heard by one, so all can be reached. Most
// links go one way, and a few more of them join any two stations.
fn maze(edit rng: random.Rng, shelter_count: Size) -> Field {
  var links = Set<Link>()
  for shelter in 1..=shelter_count {
    nearest = max(shelter - 6, 0)
    _ = links.add(Link {
      speaker: rng.between(nearest, shelter - 1),
      listener: shelter,
      signal: 100,
    })

    _ = links.add(Link {
      speaker: shelter,
      listener: rng.between(nearest, shelter - 1),
      signal: 100,
    })
  }

  for _ in 0..shelter_count / 4 {
    (speaker, listener) = (rng.below(shelter_count + 1), rng.below(shelter_count + 1))
    if speaker != listener { _ = links.add(Link { speaker, listener, signal: 100 }) }
  }

  field_of(shelter_count, links.keys())
}

type MazeCount = Int where 5 <= it <= 80

// Each of the first few relays toward the last shelter fails in turn, just before its answer.
fn expect_ways_round_failures(seed: Int, count: Size) {
  var rng = random.new(seed)
  healthy = maze(edit rng, count)
  seen = observe(healthy, seed)
  last = seen.base.survey.roll.answers[count - 1].shelter
  last_round = seen.orders().last() else panic("some round reached it")
  for relay in seen.base.survey.trails[last][1..].first_items(3) {
    var valley = copy healthy
    shelter_at(edit valley, relay).fails_at = last_round[0][0].slot
    expect abandoned(valley, observe(valley, seed)) == []
  }
}

test "a relay that fails costs no shelter that the base knows another way to" (
  seed: Int,
  count: MazeCount,
) {
  set_time_limit(120s)
  expect_ways_round_failures(seed, count)
}

test "a failed relay is found among more shelters than can check in" {
  expect_ways_round_failures(8, 78)
}

test "a failed relay that's singled out only in the last try is still routed round" {
  expect_ways_round_failures(6, 44)
}

type ChainLength = Int where 1 <= it <= 5
type CrowdSize = Int where 1 <= it <= 120

// A chain of weak relays leads to a crowd, of which a few hear some relay. The last station is a
// strong relay, which hears only the base.
fn expect_crowd_served(seed: Int, length: Size, crowd: Size) {
  var rng = random.new(seed)
  strong = length + crowd + 1
  chain = List.filled_by(length, near => "{near}={near + 1}")
  var valley = sketch(strong, "0={strong} {chain.join(" ")}")
  for relay in 1..=length {
    shelter_at(edit valley, relay).battery.charge = rng.between(220, 400)
  }

  for shelter in length + 1..strong {
    valley.links.push(Link { speaker: shelter, listener: rng.between(1, length), signal: 100 })
    if rng.chance(0.05) {
      speaker = if rng.chance(0.5) { strong } else { rng.between(1, length) }
      valley.links.push(Link { speaker, listener: shelter, signal: 100 })
    }
  }

  expect abandoned(valley, audit(valley, seed)) == []
}

test "a crowd that can't answer costs no shelter that the relays can afford" (
  seed: Int,
  length: ChainLength,
  crowd: CrowdSize,
) {
  set_time_limit(120s)
  expect_crowd_served(seed, length, crowd)
}

test "those who hear a crowd take turns to check in" { expect_crowd_served(20, 5, 101) }

// Every battery starts full, and every link is faint.
fn faint_field(seed: Int, count: Size) -> Field {
  var rng = random.new(seed), valley = scatter(edit rng, count, 7)
  for edit link in valley.links { link.signal = rng.between(1, 100) }

  valley
}

// The relays that have used all 800 sends that a full battery can spare.
fn worn_out(seen: Run) -> List<Station> {
  var sends = Map<Station, Int>(), worn = List<Station>()
  for sent in seen.sent() {
    sends.increment(sent.speaker)
    if is_relayed(sent) and sends[sent.speaker] == 800 { worn.push(sent.speaker) }
  }

  worn
}

type LargeCount = Int where 21 <= it <= 120

test "the rules hold on larger fields with faint links" (seed: Int, count: LargeCount) {
  set_time_limit(120s)
  _ = audit(faint_field(seed, count), seed)
}

test "a strong relay in a large field is worn down to its reserve, and no further" {
  seed = each(12, 41)
  expect not worn_out(audit(faint_field(seed, 120), seed)).is_empty()
}

test "a strong relay that everyone needs is worn down to its reserve, and no further" {
  set_time_limit(120s)
  count = each(60, 120)
  var links = List<Link>()
  for other in 0..=count {
    if other == 1 { continue }
    links.push(Link { speaker: 1, listener: other, signal: 25 })
    links.push(Link { speaker: other, listener: 1, signal: 25 })
  }

  // Some searches end by chance before that, and some spend the last of it on the relay's answers.
  runs = List.filled_by(12, seed => audit(field_of(count, links), seed))
  expect runs.any(seen => worn_out(seen) == [1])
}
