// Judges a whole roll call by what really went over the air and what the batteries really held, and
// not by what the base believes.
import ./drill {
  Options, Run, acknowledgment_in, acknowledgments_in, answers_in, is_relayed, observe,
  observe_interrupted, shelter_at, with_reserves_raised,
}
import ./field { Field }
import ./protocol { Battery, BundleSize, Charge, Frame, Slot, Stamp, Station }
import ./report_audit { expect_batteries_as_shown, expect_true_report, expect_true_sightings }

pub fn audit(field: Field, options: Options = Options {}) -> Run {
  seen = observe(field, options)
  expect_rules_kept(field, seen, options)
  seen
}

pub fn audit_interrupted(field: Field, used_slots: Size, options: Options) {
  expect_rules_kept(field, observe_interrupted(field, used_slots, options), options)
}

fn expect_rules_kept(field: Field, seen: Run, options: Options) {
  raised = with_reserves_raised(field, options.keep)
  expect_only_acknowledgments_count(field, seen)
  expect_radios_obey(field, seen)
  expect_true_stamps(field, seen)
  expect_bundles_fit(seen, options.bundle_size)
  expect_bundles_go_with_what_arrived(field, seen)
  expect_reserves_kept(raised, seen)
  expect_orders_affordable(raised, seen)
  expect_low_radios_left_alone(seen, options.keep)
  expect_no_radio_drained(raised, seen)
  expect_true_sightings(seen)
  expect_batteries_as_shown(field, seen)
  expect_true_report(field, seen, options.keep)
}

fn expect_only_acknowledgments_count(field: Field, seen: Run) {
  var has_bulletin = Set<Station>(), acknowledged = Set<Station>(), came_back = Set<Station>()
  for sent in seen.sent() {
    if sent.frames[0].message is :poll(_) { has_bulletin.extend(sent.heard_by) }
    for answer in acknowledgments_in(sent) {
      if sent.speaker == answer.shelter { _ = acknowledged.add(sent.speaker) }
      expect has_bulletin.has(answer.shelter) and acknowledged.has(answer.shelter)
      if sent.heard_by.has(0) { _ = came_back.add(answer.shelter) }
    }
  }

  expect seen.reached() == came_back.keys().sorted()
  expect seen.base.survey.roll.answers.all(answer => answer.needs == "needs of {answer.shelter}")
  expect (seen.reached() + seen.base.survey.roll.missing()).sorted()
    == field.shelters.map(shelter => shelter.station)
}

// After signing on, a radio sends only in a turn that the base gave out and that the radio heard
// of. What it sends follows on from a frame that it heard.
fn expect_radios_obey(field: Field, seen: Run) {
  first_poll_slot = protocol.first_poll_slot(field.shelters.size)
  for stage in seen.stages() {
    var overheard = Map<Station, List<Frozen<Frame>>>()
    for traffic in stage.log {
      for sent in traffic.transmissions {
        for listener in sent.heard_by { overheard.get_or_insert(listener, []).extend(sent.frames) }

        speaker = sent.speaker
        for frame in sent.frames {
          if traffic.slot < first_poll_slot {
            expect speaker != 0 and not is_relayed(sent) and frame.turns.is_empty()
          } else {
            expect stage.orders[speaker].any(
              turn => turn.slot == traffic.slot and fits(frame, speaker, turn)
            )
            expect speaker == 0
              or overheard[speaker].any(earlier => follows(frame, speaker, earlier))
          }
        }
      }
    }
  }
}

// Once the polls have begun, each send is stamped with its speaker, slot and real battery. A
// radio's own answer has those too.
fn expect_true_stamps(field: Field, seen: Run) {
  first_poll_slot = protocol.first_poll_slot(field.shelters.size)
  sends = seen.sends()
  for traffic in seen.log {
    for sent in traffic.transmissions {
      var stamp = Stamp { station: sent.speaker, slot: traffic.slot }
      if sent.speaker != 0 {
        shelter = shelter_at(field, sent.speaker)
        stamp.battery = Battery {
          ..shelter.battery,
          charge: sends.charge(shelter, before: traffic.slot),
        }
      }

      for frame in sent.frames {
        if traffic.slot >= first_poll_slot { expect frame.trail.last() == stamp }
        if frame.message is :answer(answer) and answer.shelter == sent.speaker {
          expect answer.sent_at == traffic.slot and answer.battery == stamp.battery
        }
      }
    }
  }
}

fn fits(frame: Frame, speaker: Station, turn: protocol.Turn) -> Bool {
  :answer(answer) = frame.message else return turn.cargo is :poll
  if answer.shelter == speaker { return turn.cargo is :own_answer }
  turn.cargo is :bundle(shelters) and shelters.has(answer.shelter)
}

fn follows(frame: Frame, speaker: Station, earlier: Frame) -> Bool {
  if frame.trail[..frame.trail.size - 1] != earlier.trail { return false }
  if frame.message is :answer(answer) and answer.shelter == speaker {
    return earlier.message is :poll(_)
  }

  frame.message == earlier.message
}

// Only other shelters' answers go together, each once, and no more of them than were allowed.
fn expect_bundles_fit(seen: Run, bundle_size: BundleSize) {
  for sent in seen.sent() {
    expect 1 <= sent.frames.size <= bundle_size
    if sent.frames.size > 1 {
      shelters = Set.of(answers_in(sent).map(answer => answer.shelter))
      expect shelters.size == sent.frames.size and not shelters.has(sent.speaker)
    }
  }
}

// In a bundle's turn, a relay that still works sends all of its answers that it has heard so far.
fn expect_bundles_go_with_what_arrived(field: Field, seen: Run) {
  var heard = Map<(Station, Station), List<Slot>>(), carried = Map<(Station, Slot), Set<Station>>()
  for traffic in seen.log {
    for sent in traffic.transmissions {
      shelters = answers_in(sent).map(answer => answer.shelter)
      carried[(sent.speaker, traffic.slot)] = Set.of(shelters)
      for listener in sent.heard_by {
        for shelter in shelters {
          heard.get_or_insert((listener, shelter), []).push(traffic.slot)
        }
      }
    }
  }

  for round in seen.rounds() {
    start = round.start()
    for relay, own in round.orders.value {
      for turn in own {
        :bundle(shelters) = turn.cargo else continue
        if turn.slot >= seen.base.now { continue }

        has_failed = shelter_at(field, relay).fails_at is some(slot) and slot <= turn.slot
        arrived = shelters.filter(shelter => {
          heard.get((relay, shelter)) is some(slots)
            and slots.any(slot => start <= slot < turn.slot)
        })

        expected = if has_failed or arrived.is_empty() { none } else { some(Set.of(arrived)) }
        expect carried.get((relay, turn.slot)) == expected
      }
    }
  }
}

fn expect_reserves_kept(field: Field, seen: Run) {
  sends = seen.sends()
  for traffic in seen.log {
    for sent in traffic.transmissions {
      if is_relayed(sent) {
        expect sends.margin(shelter_at(field, sent.speaker), before: traffic.slot) > 0
      }
    }
  }
}

// To be named in a round's orders is to be asked, whether or not the turn is ever taken. A relay is
// above its reserve when it's asked, and would have kept it even if it had taken every turn.
fn expect_orders_affordable(field: Field, seen: Run) {
  sends = seen.sends()
  for round in seen.rounds() {
    for station in relays_in(round.orders) {
      margin = sends.margin(shelter_at(field, station), before: round.start())
      expect margin > 0 and margin >= round.orders[station].size
    }
  }
}

// The radios that are asked to send anything but their own answers.
fn relays_in(orders: protocol.Turns) -> List<Station> {
  orders
    .filter((station, own) => station != 0 and own.any(turn => turn.cargo != :own_answer))
    .keys()
}

// A radio gets no turn in any round that begins after the base has heard that it's low, or has no
// more than is to be kept.
fn expect_low_radios_left_alone(seen: Run, keep: Charge) {
  var low = Set<Station>()
  for stage in seen.stages() {
    expect stage.orders.all((station, _) => not low.has(station))
    for stamp in stage.heard_at_base().flat_map(frame => frame.trail) {
      if stamp.battery is some(Battery { charge, reserve }) and charge - 1 <= max(reserve, keep) {
        _ = low.add(stamp.station)
      }
    }
  }
}

// Once a shelter is reached, it gets no turn in a round that it begins 2% or more below its
// reserve, whether or not the base has heard so. Its last check-in costs at most 0.6% more.
fn expect_no_radio_drained(field: Field, seen: Run) {
  sends = seen.sends()
  var reached = Set<Station>()
  for stage in seen.stages() {
    for station, own in stage.orders.value {
      if not reached.has(station) { continue }
      margin = sends.margin(shelter_at(field, station), before: stage.start())
      expect margin > -20 and margin - own.size > -26
    }

    reached.extend(stage.heard_at_base().filter_map(frame => acknowledgment_in(frame)?.shelter))
  }
}
