// Judges a whole roll call by what really went over the air and what the batteries really held, and
// not by what the base believes.
import ./drill {
  Options, Run, acknowledgment_in, acknowledgments_in, answers_in, bulletin, is_relayed, observe,
  observe_interrupted, shelter_at, with_reserves_raised,
}
import ./field { Field }
import ./protocol { Battery, BundleSize, Charge, Frame, Slot, Stamp, Station }
import ./report

pub fn audit(field: Field, options: Options = Options {}) -> Run {
  seen = observe(field, options)
  expect_rules_kept(field, seen, options)
  seen
}

pub fn audit_interrupted(field: Field, used_slots: Size, options: Options) {
  expect_rules_kept(field, observe_interrupted(field, used_slots, options), options)
}

fn expect_rules_kept(field: Field, seen: Run, options: Options) {
  raised = with_reserves_raised(field, options.keep)
  expect_only_acknowledgments_count(field, seen)
  expect_radios_obey(field, seen)
  expect_true_stamps(field, seen)
  expect_bundles_fit(seen, options.bundle_size)
  expect_bundles_go_with_what_arrived(field, seen)
  expect_reserves_kept(raised, seen)
  expect_orders_affordable(raised, seen)
  expect_low_radios_left_alone(seen, options.keep)
  expect_no_radio_drained(raised, seen)
  expect_true_sightings(seen)
  expect_batteries_as_shown(field, seen)
  expect_true_report(field, seen, options.keep)
}

fn expect_only_acknowledgments_count(field: Field, seen: Run) {
  var has_bulletin = Set<Station>(), acknowledged = Set<Station>(), came_back = Set<Station>()
  for sent in seen.sent() {
    if sent.frames[0].message is :poll(_) { has_bulletin.extend(sent.heard_by) }
    for answer in acknowledgments_in(sent) {
      if sent.speaker == answer.shelter { _ = acknowledged.add(sent.speaker) }
      expect has_bulletin.has(answer.shelter) and acknowledged.has(answer.shelter)
      if sent.heard_by.has(0) { _ = came_back.add(answer.shelter) }
    }
  }

  expect seen.reached() == came_back.keys().sorted()
  expect seen.base.survey.roll.answers.all(answer => answer.needs == "needs of {answer.shelter}")
  expect (seen.reached() + seen.base.survey.roll.missing()).sorted()
    == field.shelters.map(shelter => shelter.station)
}

// After signing on, a radio sends only in a turn that the base gave out and that the radio heard
// of. What it sends follows on from a frame that it heard.
fn expect_radios_obey(field: Field, seen: Run) {
  first_poll_slot = protocol.first_poll_slot(field.shelters.size)
  for stage in seen.stages() {
    var overheard = Map<Station, List<Frozen<Frame>>>()
    for traffic in stage.log {
      for sent in traffic.transmissions {
        for listener in sent.heard_by { overheard.get_or_insert(listener, []).extend(sent.frames) }

        speaker = sent.speaker
        for frame in sent.frames {
          if traffic.slot < first_poll_slot {
            expect speaker != 0 and not is_relayed(sent) and frame.turns.is_empty()
          } else {
            expect stage.orders[speaker].any(
              turn => turn.slot == traffic.slot and fits(frame, speaker, turn)
            )
            expect speaker == 0
              or overheard[speaker].any(earlier => follows(frame, speaker, earlier))
          }
        }
      }
    }
  }
}

// Once the polls have begun, each send is stamped with its speaker, slot and real battery. A
// radio's own answer has those too.
fn expect_true_stamps(field: Field, seen: Run) {
  first_poll_slot = protocol.first_poll_slot(field.shelters.size)
  sends = seen.sends()
  for traffic in seen.log {
    for sent in traffic.transmissions {
      var stamp = Stamp { station: sent.speaker, slot: traffic.slot }
      if sent.speaker != 0 {
        shelter = shelter_at(field, sent.speaker)
        stamp.battery = Battery {
          ..shelter.battery,
          charge: sends.charge(shelter, before: traffic.slot),
        }
      }

      for frame in sent.frames {
        if traffic.slot >= first_poll_slot { expect frame.trail.last() == stamp }
        if frame.message is :answer(answer) and answer.shelter == sent.speaker {
          expect answer.sent_at == traffic.slot and answer.battery == stamp.battery
        }
      }
    }
  }
}

fn fits(frame: Frame, speaker: Station, turn: protocol.Turn) -> Bool {
  :answer(answer) = frame.message else return turn.cargo is :poll
  if answer.shelter == speaker { return turn.cargo is :own_answer }
  turn.cargo is :bundle(shelters) and shelters.has(answer.shelter)
}

fn follows(frame: Frame, speaker: Station, earlier: Frame) -> Bool {
  if frame.trail[..frame.trail.size - 1] != earlier.trail { return false }
  if frame.message is :answer(answer) and answer.shelter == speaker {
    return earlier.message is :poll(_)
  }

  frame.message == earlier.message
}

// Only other shelters' answers go together, each once, and no more of them than were allowed.
fn expect_bundles_fit(seen: Run, bundle_size: BundleSize) {
  for sent in seen.sent() {
    expect 1 <= sent.frames.size <= bundle_size
    if sent.frames.size > 1 {
      shelters = Set.of(answers_in(sent).map(answer => answer.shelter))
      expect shelters.size == sent.frames.size and not shelters.has(sent.speaker)
    }
  }
}

// In a bundle's turn, a relay that still works sends all of its answers that it has heard so far.
fn expect_bundles_go_with_what_arrived(field: Field, seen: Run) {
  var heard = Map<(Station, Station), List<Slot>>(), carried = Map<(Station, Slot), Set<Station>>()
  for traffic in seen.log {
    for sent in traffic.transmissions {
      shelters = answers_in(sent).map(answer => answer.shelter)
      carried[(sent.speaker, traffic.slot)] = Set.of(shelters)
      for listener in sent.heard_by {
        for shelter in shelters {
          heard.get_or_insert((listener, shelter), []).push(traffic.slot)
        }
      }
    }
  }

  for round in seen.rounds() {
    start = round.start()
    for relay, own in round.orders.value {
      for turn in own {
        :bundle(shelters) = turn.cargo else continue
        if turn.slot >= seen.base.now { continue }

        has_failed = shelter_at(field, relay).fails_at is some(slot) and slot <= turn.slot
        arrived = shelters.filter(shelter => {
          heard.get((relay, shelter)) is some(slots)
            and slots.any(slot => start <= slot < turn.slot)
        })

        expected = if has_failed or arrived.is_empty() { none } else { some(Set.of(arrived)) }
        expect carried.get((relay, turn.slot)) == expected
      }
    }
  }
}

fn expect_reserves_kept(field: Field, seen: Run) {
  sends = seen.sends()
  for traffic in seen.log {
    for sent in traffic.transmissions {
      if is_relayed(sent) {
        expect sends.margin(shelter_at(field, sent.speaker), before: traffic.slot) > 0
      }
    }
  }
}

// To be named in a round's orders is to be asked, whether or not the turn is ever taken. A relay is
// above its reserve when it's asked, and would have kept it even if it had taken every turn.
fn expect_orders_affordable(field: Field, seen: Run) {
  sends = seen.sends()
  for round in seen.rounds() {
    for station in relays_in(round.orders) {
      margin = sends.margin(shelter_at(field, station), before: round.start())
      expect margin > 0 and margin >= round.orders[station].size
    }
  }
}

// The radios that are asked to send anything but their own answers.
fn relays_in(orders: protocol.Turns) -> List<Station> {
  orders
    .filter((station, own) => station != 0 and own.any(turn => turn.cargo != :own_answer))
    .keys()
}

// A radio gets no turn in any round that begins after the base has heard that it's low, or has no
// more than is to be kept.
fn expect_low_radios_left_alone(seen: Run, keep: Charge) {
  var low = Set<Station>()
  for stage in seen.stages() {
    expect stage.orders.all((station, _) => not low.has(station))
    for stamp in stage.heard_at_base().flat_map(frame => frame.trail) {
      if stamp.battery is some(Battery { charge, reserve }) and charge - 1 <= max(reserve, keep) {
        _ = low.add(stamp.station)
      }
    }
  }
}

// Once a shelter is reached, it gets no turn in a round that it begins 2% or more below its
// reserve, whether or not the base has heard so. Its last check-in costs at most 0.6% more.
fn expect_no_radio_drained(field: Field, seen: Run) {
  sends = seen.sends()
  var reached = Set<Station>()
  for stage in seen.stages() {
    for station, own in stage.orders.value {
      if not reached.has(station) { continue }
      margin = sends.margin(shelter_at(field, station), before: stage.start())
      expect margin > -20 and margin - own.size > -26
    }

    reached.extend(stage.heard_at_base().filter_map(frame => acknowledgment_in(frame)?.shelter))
  }
}

// The base's chart has the latest place and time that it heard for itself or was told of.
fn expect_true_sightings(seen: Run) {
  known = latest_sightings(seen)
  for shelter in seen.base.survey.roll.missing() {
    last = seen.base.survey.chart.last_heard(shelter)
    expect last?.slot == known.get(shelter)?.slot
    if last is some(sighting) { expect known[shelter].listeners.has(sighting.listener) }
  }
}

data Heard { slot: Slot, listeners: List<Station> }

// Each station's last send that the base heard, or that a shelter heard before it answered.
fn latest_sightings(seen: Run) -> Map<Station, Heard> {
  var told_until = Map<Station, Int>.of_pairs([(0, seen.base.now)])
  for frame in seen.heard_at_base() {
    if acknowledgment_in(frame) is some(answer) {
      edit latest = told_until.get_or_insert(answer.shelter, 0)
      latest = max(latest, answer.sent_at)
    }
  }

  var sightings = Map<Station, Heard>()
  for traffic in seen.log {
    for sent in traffic.transmissions {
      listeners = sent.heard_by.filter(listener => traffic.slot < (told_until.get(listener) else 0))
      if not listeners.is_empty() {
        sightings[sent.speaker] = Heard { slot: traffic.slot, listeners }
      }
    }
  }

  sightings
}

// What a reached radio really has left is within what's printed for it. It has a warning if it's at
// or below its reserve, and is called low only then.
fn expect_batteries_as_shown(field: Field, seen: Run) {
  sends = seen.sends()
  rows = report.summary(seen.base, field.names).lines().filter(line => line.contains("%"))
  expect rows.size == seen.reached().size
  for index, station in seen.reached() {
    shelter = shelter_at(field, station)
    left = sends.charge(shelter)
    (percents, some(rest)) = (rows[index].cut_text(shelter.needs).1 else "").cut('%')
      else panic("a battery follows the needs")
    figures = percents.trim().split('-').map(figure => figure.to_int() else panic("a percentage"))
    expect figures[0] <= left / 10 <= figures[figures.size - 1]

    if left <= shelter.battery.reserve {
      expect rest.starts_with(" low") or rest.starts_with(" maybe low")
    } else {
      expect not rest.starts_with(" low")
    }
  }
}

data Bounds { lower: Int, upper: Int }

// The upper figure is what a shelter really had left after the last send whose stamp got to the
// base. The lower is that, less every later turn in the base's orders.
fn battery_bounds(field: Field, seen: Run) -> Map<Station, Bounds> {
  sends = seen.sends()
  stamps = seen.heard_at_base().flat_map(frame => frame.trail)
  stamped = Set.of(stamps.map(stamp => (stamp.station, stamp.slot)))
  var reported = Map<Station, Slot>()
  for traffic in seen.log {
    for sent in traffic.transmissions {
      if sent.speaker != 0 and stamped.has((sent.speaker, traffic.slot)) {
        reported[sent.speaker] = traffic.slot
      }
    }
  }

  var turns = Map<Station, List<protocol.Turn>>()
  for round in seen.rounds() {
    for station, own in round.orders.value { turns.get_or_insert(station, []).extend(own) }
  }

  var bounds = Map<Station, Bounds>()
  for station, reported_at in reported {
    upper = sends.charge(shelter_at(field, station), before: reported_at + 1)
    later = turns[station].count(turn => turn.slot > reported_at)
    bounds[station] = Bounds { lower: max(upper - later, 0), upper }
  }

  bounds
}

// The stations through which each shelter's first acknowledgment went out and came back.
fn first_trails(seen: Run) -> Map<Station, List<Station>> {
  var trails = Map<Station, List<Station>>()
  for frame in seen.heard_at_base() {
    if acknowledgment_in(frame) is some(answer) {
      _ = trails.get_or_insert(answer.shelter, frame.trail.map(stamp => stamp.station) + [0])
    }
  }

  trails
}

// Every line of the printed report is what the log says that it should be, and there are no others.
fn expect_true_report(field: Field, seen: Run, keep: Charge) {
  trails = first_trails(seen)
  bounds = battery_bounds(field, seen)
  sightings = latest_sightings(seen)
  low = bounds.filter((shelter, its) => its.upper <= shelter_at(field, shelter).battery.reserve)
  maybe_low =
    bounds.filter((shelter, its) => its.lower <= shelter_at(field, shelter).battery.reserve)

  // For each line, the ways that it may read, since a send can be heard in several places at once.
  var reached = List<List<Text>>(), missing = List<List<Text>>()
  for shelter in field.shelters {
    station = shelter.station
    name = field.names[station]
    if trails.get(station) is some(trail) {
      (lower, upper) = (bounds[station].lower / 10, bounds[station].upper / 10)
      var level = if lower == upper { "{upper}%" } else { "{lower}-{upper}%" }
      if low.has(station) {
        level += " low"
      } else if maybe_low.has(station) {
        level += " maybe low"
      }

      way = trail.map(carrier => field.names[carrier]).join(" > ")
      reached.push(["{name} {shelter.needs} {level} {way}"])
    } else if sightings.get(station) is some(last) {
      missing.push(last.listeners.map(listener => {
        why = if low.has(listener) {
          ", where the battery is too low to relay"
        } else if maybe_low.has(listener) {
          ", where the battery may be too low to relay"
        } else if listener != 0 and bounds[listener].lower <= keep {
          ", where the battery is being saved"
        } else {
          ""
        }

        "{name} at {field.names[listener]} in slot {last.slot}{why}"
      }))
    } else {
      missing.push(["{name} never"])
    }
  }

  shelters = field.shelters.size.with_noun("shelter", "shelters")
  rounds = seen.rounds().size.with_noun("round", "rounds")
  var expected: List<List<Text>> = [
    ["Bulletin {bulletin.number}: {bulletin.text}"],
    ["Reached {reached.size} of {shelters} in {rounds}, by slot {seen.base.now}."],
  ]
  if not seen.base.is_finished { expected.push(["The roll call was interrupted."]) }
  saved = bounds.count((shelter, its) => not maybe_low.has(shelter) and its.lower <= keep)
  if saved > 0 and not missing.is_empty() {
    batteries = if saved == 1 { "1 battery" } else { "{saved} batteries" }
    expected.push([
      "--keep {keep / 10} is saving {batteries}, so a lower --keep may reach more shelters.",
    ])
  }

  if not reached.is_empty() {
    expected += [[""], ["REACHED NEEDS BATTERY OUT AND BACK"]] + reached
  }

  if not missing.is_empty() { expected += [[""], ["NOT REACHED LAST HEARD"]] + missing }

  printed = report.summary(seen.base, field.names)
  lines = printed.lines().map(line => line.words().list().join(" "))
  expect lines.size == expected.size
  for index, line in lines { expect expected[index].has(line) }
}
