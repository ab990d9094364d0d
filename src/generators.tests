// The generated fields of src/base.tests.
import random
import ./drill { field_of, observe, shelter_at, sketch }
import ./field { Field, Link }
import ./protocol { Charge, Station }

// Scatters the stations over a square. Ranges that differ make links that go one way.
pub fn scatter(edit rng: random.Rng, shelter_count: Size, range_spread: Int) -> Field {
  side = (shelter_count * 100).isqrt() + 1
  places = List.filled_by(shelter_count + 1, _ => (rng.below(side), rng.below(side)))
  var links = List<Link>()
  for speaker, (x, y) in places {
    range = rng.between(16 - range_spread, 16 + range_spread)
    for listener, place in places {
      if listener != speaker and (place.0 - x).pow(2) + (place.1 - y).pow(2) <= range.pow(2) {
        links.push(Link { speaker, listener, signal: 100 })
      }
    }
  }

  field_of(shelter_count, links)
}

// Every battery starts full, and every link is faint.
pub fn faint_field(seed: Int, count: Size) -> Field {
  var rng = random.new(seed), valley = scatter(edit rng, count, 7)
  for edit link in valley.links { link.signal = rng.between(1, 100) }

  valley
}

// Half of the links are faint, most batteries are marginal, and some radios fail.
pub fn rough_field(seed: Int, count: Size) -> Field {
  var rng = random.new(seed), valley = scatter(edit rng, count, 7)
  for edit link in valley.links {
    if rng.chance(0.5) { link.signal = rng.between(1, 100) }
  }

  for edit shelter in valley.shelters {
    shelter.battery.reserve = rng.below(2) * 200
    if rng.chance(0.7) {
      shelter.battery.charge = shelter.battery.reserve + rng.below(25)
    }

    if rng.chance(0.2) { shelter.old_answer = "nothing" }
    if rng.chance(0.2) { shelter.fails_at = rng.below(200) }
  }

  valley
}

// Many batteries are near what's to be kept, and some reserves are too, on either side of it.
pub fn field_near(keep: Charge, seed: Int, count: Size) -> Field {
  var rng = random.new(seed), valley = rough_field(seed, count)
  for edit shelter in valley.shelters {
    most = if rng.chance(0.6) { min(keep + 40, 1000) } else { 1000 }
    shelter.battery.charge = rng.between(max(keep - 5, 0), most)
    if rng.chance(0.3) {
      shelter.battery.reserve = rng.between(max(keep - 20, 0), min(keep + 20, 1000))
    }
  }

  valley
}

// Each shelter hears one of the six before it, and is heard by one, so all can be reached. Most
// links go one way, and a few more of them join any two stations.
pub fn maze(edit rng: random.Rng, shelter_count: Size) -> Field {
  var links = Set<Link>()
  for shelter in 1..=shelter_count {
    nearest = max(shelter - 6, 0)
    _ = links.add(Link {
      speaker: rng.between(nearest, shelter - 1),
      listener: shelter,
      signal: 100,
    })

    _ = links.add(Link {
      speaker: shelter,
      listener: rng.between(nearest, shelter - 1),
      signal: 100,
    })
  }

  for _ in 0..shelter_count / 4 {
    (speaker, listener) = (rng.below(shelter_count + 1), rng.below(shelter_count + 1))
    if speaker != listener { _ = links.add(Link { speaker, listener, signal: 100 }) }
  }

  field_of(shelter_count, links.keys())
}

// Each shelter and one before it hear each other. A few shelters are deaf, so that the search goes
// on, and the others check in.
pub fn tree(edit rng: random.Rng, shelter_count: Size) -> Field {
  var links = List<Link>()
  for shelter in 1..=shelter_count {
    parent = rng.between(shelter / 4, shelter - 1)
    links.push(Link { speaker: shelter, listener: parent, signal: 100 })
    if shelter < 10 or rng.chance(0.9) {
      links.push(Link { speaker: parent, listener: shelter, signal: 100 })
    }
  }

  field_of(shelter_count, links)
}

// The stations stand in a line, and each hears its neighbors.
pub fn road(length: Size) -> Field {
  sketch(length, List.filled_by(length, near => "{near}={near + 1}").join(" "))
}

// Gives the shelters faint links to the base or a station near it, from there, or both.
pub fn with_shortcuts(edit rng: random.Rng, take valley: Field) -> Field {
  var pairs = Set.of(valley.links.map(link => (link.speaker, link.listener)))
  (ways, nearest, strongest) = (rng.below(3), rng.below(2) * 4, rng.between(6, 16))
  for far in 5..=valley.shelters.size {
    near = rng.between(0, nearest)
    for way, (speaker, listener) in [(far, near), (near, far)] {
      if way != ways and pairs.add((speaker, listener)) {
        valley.links.push(Link { speaker, listener, signal: rng.between(4, strongest) })
      }
    }
  }

  valley
}

// A road with a longer way round each of some of its relays. They all fail as the last round would
// have begun.
pub fn road_with_failures(length: Size, failing: [Station], detour: Size, charge: Charge) -> Field {
  var links = road(length).links, count = length
  for relay in failing {
    way = [relay - 1] + List.filled_by(detour, index => count + 1 + index) + [relay + 1]
    count += detour
    for at in 1..way.size { links += sketch(count, "{way[at - 1]}={way[at]}").links }
  }

  var valley = field_of(count, links)
  for edit shelter in valley.shelters { shelter.battery.charge = charge }

  seen = observe(valley)
  last_round = seen.rounds().last() else panic("some round reached the end")
  for relay in failing { shelter_at(edit valley, relay).fails_at = last_round.start() }

  valley
}

// A chain of weak relays leads to a crowd, of which a few hear some relay. The last station is a
// strong relay, which hears only the base.
pub fn crowded_chain(seed: Int, length: Size, crowd: Size) -> Field {
  var rng = random.new(seed)
  strong = length + crowd + 1
  chain = List.filled_by(length, near => "{near}={near + 1}")
  var valley = sketch(strong, "0={strong} {chain.join(" ")}")
  for relay in 1..=length {
    shelter_at(edit valley, relay).battery.charge = rng.between(220, 400)
  }

  for shelter in length + 1..strong {
    valley.links.push(Link { speaker: shelter, listener: rng.between(1, length), signal: 100 })
    if rng.chance(0.05) {
      speaker = if rng.chance(0.5) { strong } else { rng.between(1, length) }
      valley.links.push(Link { speaker, listener: shelter, signal: 100 })
    }
  }

  valley
}

// Adds a shelter that nobody hears. Only a census calls it, which is once at the end of each try.
pub fn with_island(take valley: Field) -> Field {
  island = valley.shelters.size + 1
  var wider = field_of(island, take valley.links)
  for index, shelter in valley.shelters { wider.shelters[index] = shelter }

  wider
}
