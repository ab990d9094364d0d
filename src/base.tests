// Whole roll calls on generated fields, judged by the audit and by the models.
import random
import ./audit { audit, audit_interrupted }
import ./drill { Options, field_of, observe, shelter_at, sketch, with_reserves_raised }
import ./field { Link }
import ./generators {
  crowded_chain, faint_field, field_near, maze, road, road_with_failures, rough_field, scatter,
  tree, with_shortcuts,
}
import ./models { abandoned, expect_search_limited, reachable, worn_out }
import ./protocol { BundleSize, Percent, Station }
import ./report

type ShelterCount = Int where 0 <= it <= 20
type MazeCount = Int where 5 <= it <= 80
type RoadLength = Int where 40 <= it <= 70
type ChainLength = Int where 1 <= it <= 5
type CrowdSize = Int where 1 <= it <= 120
type FewTries = Int where 1 <= it <= 5
type FailingCount = Int where 10 <= it <= 40
type LargeCount = Int where 21 <= it <= 120

// A generated field is tried without bundles, and with bundles of this size.
type Bundled = Int where 2 <= it <= 12

test "over clear links, exactly the shelters that can be reached are" (
  seed: Int,
  count: ShelterCount,
  bundled: Bundled,
) {
  bundle_size = each(1, bundled)
  var rng = random.new(seed), valley = scatter(edit rng, count, 7)
  for edit shelter in valley.shelters {
    if rng.chance(0.2) { shelter.battery.charge = 150 }
  }

  expect audit(valley, Options { seed, bundle_size }).reached()
    == reachable(valley, station => shelter_at(valley, station).battery.charge > 200)
}

test "over clear two-way links, sharing the air never costs a second call" (
  seed: Int,
  count: ShelterCount,
  bundled: Bundled,
) {
  bundle_size = each(1, bundled)
  var rng = random.new(seed)
  valley = scatter(edit rng, count, 0)
  seen = audit(valley, Options { seed, bundle_size })
  if reachable(valley, _ => true).size == count {
    expect valley.shelters.all(shelter => seen.base.survey.times_called(shelter.station) == 1)
  }
}

test "the rules hold with faint links, marginal batteries, old answers and failing radios" (
  seed: Int,
  count: ShelterCount,
  bundled: Bundled,
) {
  bundle_size = each(1, bundled)
  _ = audit(rough_field(seed, count), Options { seed, bundle_size })
}

test "the rules hold however long the search goes on" (seed: Int, bundled: Bundled) {
  set_time_limit(120s)
  bundle_size = each(1, bundled)
  _ = audit(rough_field(seed, each(8, 12, 16, 20)), Options { seed, tries: 40, bundle_size })
}

test "the rules hold whenever the roll call is interrupted" (
  seed: Int,
  count: ShelterCount,
  bundled: Bundled,
) {
  set_time_limit(120s)
  options = Options { seed, bundle_size: each(1, bundled) }
  var rng = random.new(seed)
  for valley in [rough_field(seed, count + 1), faint_field(seed, count + 1)] {
    used_slots = observe(valley, options).log.size
    if used_slots > 0 {
      audit_interrupted(valley, rng.between(1, used_slots), options)
    }
  }
}

test "a relay that nobody hears is shown truly, in whichever slot the roll call is interrupted" {
  // Only 1 can carry the answers of 2, and it fails. Meanwhile 2 sinks below its reserve.
  var valley = sketch(5, "0=1 0>2 2>1 2=3 2=4 2=5")
  shelter_at(edit valley, 1).fails_at = 28
  shelter_at(edit valley, 2).battery.charge = 220
  options = Options { bundle_size: each(1, 2) }
  used_slots = observe(valley, options).log.size
  audit_interrupted(valley, each(1..=used_slots), options)
}

test "a lead can have a way home when there's no longer a way out to it" {
  _ = audit(rough_field(7, 12), Options { seed: 7, bundle_size: each(1, 4) })
}

test "a relay that fails costs no shelter that has another way" (
  seed: Int,
  count: ShelterCount,
  bundled: Bundled,
) {
  bundle_size = each(1, bundled)
  var rng = random.new(seed), valley = scatter(edit rng, count + 1, 7)
  failing = rng.between(1, count + 1)
  shelter_at(edit valley, failing).fails_at = rng.below(8 * (count + 1))
  reached = audit(valley, Options { seed, bundle_size }).reached()
  for shelter in reachable(valley, station => station != failing) {
    expect shelter == failing or reached.has(shelter)
  }
}

// Each of the first few relays toward the last shelter fails in turn, just before its answer.
fn expect_ways_round_failures(seed: Int, count: Size, bundle_size: BundleSize) {
  var rng = random.new(seed)
  healthy = maze(edit rng, count)
  seen = observe(healthy, Options { seed, bundle_size })
  last = seen.base.survey.roll.answers[count - 1].shelter
  last_round = seen.rounds().last() else panic("some round reached it")
  for relay in seen.base.survey.trails[last][1..].first_items(3) {
    var valley = copy healthy
    shelter_at(edit valley, relay).fails_at = last_round.start()
    expect abandoned(valley, observe(valley, Options { seed, bundle_size })) == []
  }
}

test "a relay that fails costs no shelter that the base knows another way to" (
  seed: Int,
  count: MazeCount,
  bundled: Bundled,
) {
  set_time_limit(120s)
  bundle_size = each(1, bundled)
  expect_ways_round_failures(seed, count, bundle_size)
}

test "a failed relay is found among more shelters than can check in" {
  expect_ways_round_failures(8, 78, each(1, 4))
}

test "a failed relay that's singled out only in the last try is still routed round" {
  expect_ways_round_failures(6, 44, each(1, 4))
}

test "faint shortcuts cost no shelter that has a clear way out and home" (
  seed: Int,
  length: RoadLength,
  bundled: Bundled,
) {
  set_time_limit(120s)
  (bundle_size, tries) = each((1, 1), (bundled, default_tries))
  var rng = random.new(seed)
  clear = if each(true, false) { road(length) } else { maze(edit rng, length) }
  var valley = with_shortcuts(edit rng, clear)

  // The less that the relays have to spare, the better a shortcut looks.
  charge = rng.between(350, 1000)
  for edit shelter in valley.shelters { shelter.battery.charge = charge }

  expect abandoned(valley, observe(valley, Options { seed, tries, bundle_size })) == []
}

test "very faint shortcuts cost no shelter whose road has a few good links that aren't clear" {
  var valley = road(40)
  for edit link in valley.links {
    if link.speaker % 10 == 5 { link.signal = 90 }
  }

  for far in 2..=40 {
    shelter_at(edit valley, far).battery.charge = 400
    valley.links.push(Link { speaker: far, listener: 0, signal: 8 })
  }

  expect observe(valley, Options { seed: each(1..=20) }).reached().size == 40
}

test "a relay that fails far down a road is routed round" {
  valley = road_with_failures(30, [20], detour: 12, charge: 400)
  expect abandoned(valley, observe(valley)) == []
}

test "one or two relays that fail anywhere on a road cost no shelter that has a clear way round" (
  seed: Int,
  bundled: Bundled,
) {
  set_time_limit(120s)
  var rng = random.new(seed)
  failing: List<Station> = [rng.between(14, 26), rng.between(1, 12)]
  (detour, charge) = (rng.between(1, 16), rng.between(400, 1000))
  clear = road_with_failures(30, failing.first_items(each(1, 2)), detour, charge)
  for valley in [clear, with_shortcuts(edit rng, clear)] {
    expect abandoned(valley, observe(valley, Options { seed, tries: 1 })) == []
    expect abandoned(valley, observe(valley, Options { seed, bundle_size: bundled })) == []
  }
}

fn expect_crowd_served(seed: Int, length: Size, crowd: Size, bundle_size: BundleSize) {
  valley = crowded_chain(seed, length, crowd)
  expect abandoned(valley, audit(valley, Options { seed, bundle_size })) == []
}

test "a crowd that can't answer costs no shelter that the relays can afford" (
  seed: Int,
  length: ChainLength,
  crowd: CrowdSize,
  bundled: Bundled,
) {
  set_time_limit(120s)
  bundle_size = each(1, bundled)
  expect_crowd_served(seed, length, crowd, bundle_size)
}

test "those who hear a crowd take turns to check in" { expect_crowd_served(20, 5, 101, each(1, 4)) }

test "a shelter that's heard trying to answer in the last try is called once more" {
  // Only the last of the crowd can hear a relay, and it isn't the one that hears the crowd.
  var valley = sketch(80, "0=1 0=2 2>80")
  for shelter in 3..=80 {
    valley.links.push(Link { speaker: shelter, listener: 1, signal: 100 })
  }

  shelter_at(edit valley, 1).battery.charge = 300
  expect abandoned(valley, observe(valley, Options { tries: 1 })) == []
}

test "the search keeps to its limit, however many radios fall silent or seem to" (
  seed: Int,
  count: FailingCount,
  tries: FewTries,
  bundled: Bundled,
) {
  set_time_limit(120s)
  var rng = random.new(seed), failing = scatter(edit rng, count, 7)
  for edit shelter in failing.shelters {
    if rng.chance(0.6) { shelter.fails_at = rng.below(60 * count) }
  }

  valley = each(failing, faint_field(seed, count), rough_field(seed, count))
  expect_search_limited(valley, Options { seed, tries, bundle_size: each(1, bundled) })
}

test "the rules hold on larger fields with faint links" (
  seed: Int,
  count: LargeCount,
  bundled: Bundled,
) {
  set_time_limit(120s)
  bundle_size = each(1, bundled)
  _ = audit(faint_field(seed, count), Options { seed, bundle_size })
}

test "a strong relay in a large field is worn down to its reserve, and no further" {
  seed = each(12, 38)
  valley = faint_field(seed, 120)
  expect not worn_out(valley, audit(valley, Options { seed })).is_empty()
}

test "a strong relay that everyone needs is worn down to its reserve, and no further" {
  set_time_limit(120s)
  count = each(60, 120)
  var links = List<Link>()
  for other in 0..=count {
    if other == 1 { continue }
    links.push(Link { speaker: 1, listener: other, signal: 25 })
    links.push(Link { speaker: other, listener: 1, signal: 25 })
  }

  // Some searches end by chance before that, and some spend the last of it on the relay's answers.
  valley = field_of(count, links)
  runs = List.filled_by(12, seed => audit(valley, Options { seed }))
  expect runs.any(seen => worn_out(valley, seen) == [1])
}

test "bundles wear a weak relay down to its reserve, and no further" {
  // Once it has passed the poll on, relay 1 has five sends to spare for 60 answers.
  bundle_size = each(1, 2, 3, 11)
  spokes = List.filled_by(60, index => "1={index + 2}")
  var valley = sketch(61, "0=1 {spokes.join(" ")}")
  shelter_at(edit valley, 1).battery.charge = 210
  seen = audit(valley, Options { bundle_size })
  expect seen.reached().size == 1 + 5 * bundle_size
  expect seen.sent().count(sent => sent.speaker == 1) == 10
}

test "with one way home, K answers take K/N bundles, and then K check-ins do too" (
  seed: Int,
  count: MazeCount,
  bundled: Bundled,
) {
  set_time_limit(120s)
  var rng = random.new(seed)
  valley = tree(edit rng, count)
  seen = audit(valley, Options { seed, bundle_size: bundled })
  expect seen.reached() == reachable(valley, _ => true)

  for round in seen.rounds() {
    reached = seen.base.survey.roll.answers
      .filter(answer => answer.sent_at < round.start())
      .map(answer => answer.shelter)
    for _, own in round.orders.value {
      bundles =
        own.filter_map(turn => if turn.cargo is :bundle(shelters) { shelters } else { none })
      first_check_in = bundles.find_where(bundle => reached.has(bundle[0])) else bundles.size
      for (part, are_check_ins) in [
        (bundles[..first_check_in], false),
        (bundles[first_check_in..], true),
      ] {
        shelters = Set.of(part.flat_map(bundle => bundle))
        expect shelters.all(shelter => reached.has(shelter) == are_check_ins)
        expect part.size == shelters.size.ceil_div(bundled)
      }
    }
  }
}

test "the rules hold when charge is kept back, even if the roll call is interrupted" (
  seed: Int,
  count: ShelterCount,
  bundled: Bundled,
  percent: Percent,
) {
  set_time_limit(120s)
  options = Options { seed, bundle_size: each(1, bundled), keep: 10 * percent }
  var rng = random.new(seed)
  valley = field_near(options.keep, seed, count)
  used_slots = audit(valley, options).log.size
  if used_slots > 0 {
    audit_interrupted(valley, rng.between(1, used_slots), options)
  }
}

test "keeping charge back sends just what raising every reserve would" (
  seed: Int,
  count: ShelterCount,
  bundled: Bundled,
  percent: Percent,
) {
  set_time_limit(120s)
  options = Options { seed, tries: each(3, 20), bundle_size: each(1, bundled), keep: 10 * percent }
  valley = field_near(options.keep, seed, count)
  kept = audit(valley, options)
  edited = observe(with_reserves_raised(valley, options.keep), Options { ..options, keep: 0 })
  expect kept.rounds().map(round => round.orders) == edited.rounds().map(round => round.orders)
  expect kept.log.map(traffic => report.log_lines(traffic, valley.names))
    == edited.log.map(traffic => report.log_lines(traffic, valley.names))
}

test "a relay is worn down to what's kept and no further, in whichever slot it's interrupted" {
  // Once it has passed the poll on, relay 1 has two sends above 50% for seven answers.
  var valley = sketch(8, "0=1 1=2 1=3 1=4 1=5 1=6 1=7 1=8")
  shelter_at(edit valley, 1).battery.charge = 507
  options = Options { bundle_size: each(1, 3), keep: 500 }
  seen = audit(valley, options)
  expect seen.reached().size == 1 + 2 * options.bundle_size
  expect seen.sent().count(sent => sent.speaker == 1) == 7
  audit_interrupted(valley, each(1..=seen.log.size), options)
}
