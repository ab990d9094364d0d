// What the base knows of each reached shelter's battery.
import ./protocol {
  Battery, Cargo, Charge, Slot, Station, Turns, base_station, has_turn, turns_from,
}

pub type Gauges {
  pub readonly keep: Charge,  // what the crew wants left in every relay
  by_shelter: Map<Station, Gauge> = Map(),
  counted_until: Slot = 0,
  pub readonly readings: ProofOnly<List<Reading>> = proof_only([]),  // all that it has been told
  // all the turns that it has counted
  pub readonly rounds: ProofOnly<List<Turns>> = proof_only([]),
}
  // A gauge starts from one of that shelter's readings, and is charged for every turn since.
  claim every shelter, gauge in @by_shelter {
    @readings.has(Reading { shelter, slot: gauge.reported_at, battery: gauge.reported })
  }
  claim every shelter, gauge in @by_shelter {
    gauge.turns_since >= min(turns_in(@rounds, shelter, gauge.reported_at), gauge.reported.charge)
  }
  claim every turns in @rounds { ends_before(turns, @counted_until) }
  // The same charge is kept back in every radio, for the whole roll call.
  claim every _, gauge in @by_shelter { gauge.floor == max(gauge.reported.reserve, @keep) }
  claim every method { @keep == old @keep }

pub spec fn turns_in(rounds: [Turns], station: Station, first: Slot) -> Int {
  rounds.sum(turns => turns_from(turns, station, first))
}

spec fn ends_before(turns: Turns, end: Slot) -> Bool {
  every _, own in turns {
    every turn in own { turn.slot < end }
  }
}

// A battery as it was just before the send in this slot.
pub data Reading { shelter: Station, slot: Slot, battery: Battery }

// A battery as the base plans with it. The floor is the radio's reserve or `keep`, whichever is
// higher, and relaying may never take the charge below it.
pub data Estimate { charge: Charge, floor: Charge }

// How many transmissions the radio can make without going below its floor.
pub fn Estimate.spare(self) -> Charge {
  claim if @charge <= @floor { result == 0 } else { @charge - result == @floor }

  max(@charge - @floor, 0)
}

// Each radio that's asked to relay would still have its floor after all of its turns.
pub spec fn spares_floors(turns: Turns, estimates: Map<Station, Estimate>) -> Bool {
  every station: Station {
    every cargo: Cargo {
      every slot: Slot {
        if station != base_station
            and cargo != :own_answer
            and has_turn(turns, station, cargo, slot) {
          estimates.get(station) is some(estimate)
            and estimate.charge - turns_from(turns, station, 0) >= estimate.floor
        }
      }
    }
  }
}

// The base can't tell which of its turns a radio took, so it counts them all until the next report.
data Gauge { reported: Battery, reported_at: Slot, floor: Charge, turns_since: Size = 0 }

fn Gauge.at_least(self) -> Estimate {
  Estimate { charge: max(@reported.charge - @turns_since, 0), floor: @floor }
}

// The report itself cost one send.
fn Gauge.at_most(self) -> Estimate { Estimate { charge: @reported.charge - 1, floor: @floor } }

fn Gauge.reported_spare(self) -> Charge {
  Estimate { charge: @reported.charge, floor: @floor }.spare()
}

// How far below its floor a radio's figure may go, before the base stops hoping for a check-in.
const check_in_overdraft = 2 * protocol.sends_per_percent

// A radio is left in peace once it has said that it's down to its floor, or may have sunk too far
// to be asked.
fn Gauge.may_check_in(self) -> Bool {
  @at_most().spare() > 0 and @turns_since < @reported_spare() + check_in_overdraft
}

pub fn Gauges.new(keep: Charge) -> Gauges {
  claim result.readings.is_empty() and result.rounds.is_empty() and result.keep == keep

  Gauges { keep }
}

pub spec fn Gauges.has_counted(self, turns: Turns) -> Bool {
  any counted in @rounds { identical(counted, turns) }
}

pub spec fn Gauges.includes(self, earlier: Gauges) -> Bool {
  every turns in earlier.rounds { @has_counted(turns) }
}

pub fn Gauges.reported_at(self, shelter: Station) -> Slot? { @by_shelter.get(shelter)?.reported_at }

pub fn Gauges.note(edit self, reading: Reading) {
  claim @readings == old @readings + [reading] and identical(@rounds, old @rounds)

  @readings = proof_only(@readings + [reading])
  if @reported_at(reading.shelter) is some(slot) and slot >= reading.slot { return }

  // If its round has been counted already, the base no longer knows which turns came after it.
  turns_since = if reading.slot < @counted_until { reading.battery.charge } else { 0 }

  @by_shelter[reading.shelter] = Gauge {
    reported: reading.battery,
    reported_at: reading.slot,
    floor: max(reading.battery.reserve, @keep),
    turns_since,
  }
}

pub fn Gauges.count_turns(edit self, turns: Turns) {
  claim identical(@rounds, old @rounds + [turns]) and @readings == old @readings

  charge_for(edit @by_shelter, turns)
  @counted_until = max(@counted_until, end_of(turns))
  @rounds = proof_only(@rounds + [turns])
}

fn charge_for(edit gauges: Map<Station, Gauge>, turns: Turns) {
  claim every shelter, gauge in gauges {
    (old gauges).get(shelter) is some(was)
      and gauge.is_after(was, turns_from(turns, shelter, was.reported_at))
  }

  for station, own in turns {
    invariant every shelter, gauge in gauges {
      (old gauges).get(shelter) is some(was)
        and gauge.is_after(
          was,
          if _rest.has(shelter) { 0 } else { turns_from(turns, shelter, was.reported_at) },
        )
    }

    edit gauge = gauges.get(station) else continue
    gauge.turns_since += own.count(turn => turn.slot >= gauge.reported_at)
  }
}

spec fn Gauge.is_after(self, was: Gauge, turns: Int) -> Bool {
  @reported == was.reported
    and @reported_at == was.reported_at
    and @turns_since == was.turns_since + turns
}

fn end_of(turns: Turns) -> Slot {
  claim ends_before(turns, result)

  var end: Slot = 0
  for _, own in turns {
    for turn in own { end = max(end, turn.slot + 1) }
  }

  end
}

// The least that each reached shelter's battery can have left.
pub fn Gauges.estimates(self) -> Map<Station, Estimate> {
  // Each figure is one of that shelter's readings, less at least every turn since.
  claim every shelter, figure in result {
    any reading in @readings {
      reading.shelter == shelter
        and figure.floor == max(reading.battery.reserve, @keep)
        and figure.charge
          <= max(reading.battery.charge - turns_in(@rounds, shelter, reading.slot), 0)
    }
  }

  Map.of_pairs(@by_shelter.map((shelter, gauge) => (shelter, gauge.at_least())))
}

// What a reached shelter has left: at most what it had once it had sent its latest report, and at
// least that less every later turn. The reserve is the radio's own, whatever its floor is.
pub data Level { least: Charge, most: Charge, reserve: Charge }

pub type Warning = low | maybe_low

pub fn Level.warning(self) -> Warning? {
  if @most <= @reserve { :low } else if @least <= @reserve { :maybe_low } else { none }
}

pub fn Gauges.level(self, shelter: Station) -> Level {
  // Both figures come from one of that shelter's readings.
  claim any reading in @readings {
    reading.shelter == shelter
      and result.reserve == reading.battery.reserve
      and result.most == reading.battery.charge - 1
      and result.least <= max(reading.battery.charge - turns_in(@rounds, shelter, reading.slot), 0)
  }

  gauge = @by_shelter[shelter]
  Level {
    least: gauge.at_least().charge,
    most: gauge.at_most().charge,
    reserve: gauge.reported.reserve,
  }
}

// The reached shelters, oldest report first, but after any that can't relay again until they
// report.
pub fn Gauges.due_to_check_in(self) -> List<Station> {
  strong = @by_shelter.filter((_, gauge) => gauge.may_check_in())
  strong.keys()
    .sorted_by(shelter => (strong[shelter].at_least().spare() > 0, strong[shelter].reported_at))
}

// The relays whose figures have come down to their floors, perhaps by turns that they never took.
// A check-in that's lost takes a figure lower still, so each is listed only until it has been
// asked.
pub fn Gauges.written_off(self) -> List<Station> {
  @by_shelter
    .filter((_, gauge) => gauge.may_check_in() and gauge.turns_since == gauge.reported_spare())
    .keys()
}
