// What the base knows of each reached shelter's battery.
import ./protocol { Battery, Slot, Station, Turns }

pub type Gauges { by_shelter: Map<Station, Gauge> = Map() }

// A battery as it was just before the send in this slot.
pub data Reading { shelter: Station, slot: Slot, battery: Battery }

// The base can't tell which of its turns a radio took, so it counts them all until the next report.
data Gauge { reported: Battery, reported_at: Slot, turns_since: Size = 0 }

fn Gauge.at_least(self) -> Battery {
  Battery { ..@reported, charge: max(@reported.charge - @turns_since, 0) }
}

// The report itself cost one send.
fn Gauge.at_most(self) -> Battery { Battery { ..@reported, charge: @reported.charge - 1 } }

pub fn Gauges.new() -> Gauges { Gauges {} }

pub fn Gauges.reported_at(self, shelter: Station) -> Slot? { @by_shelter.get(shelter)?.reported_at }

pub fn Gauges.note(edit self, reading: Reading) {
  if @reported_at(reading.shelter) is some(slot) and slot >= reading.slot { return }
  @by_shelter[reading.shelter] = Gauge { reported: reading.battery, reported_at: reading.slot }
}

pub fn Gauges.count_turns(edit self, turns: Turns) {
  for (station, _), slots in turns {
    edit gauge = @by_shelter.get(station) else continue
    gauge.turns_since += slots.count(slot => slot >= gauge.reported_at)
  }
}

// The least that each reached shelter's battery can have left.
pub fn Gauges.batteries(self) -> Map<Station, Battery> {
  Map.of_pairs(@by_shelter.map((shelter, gauge) => (shelter, gauge.at_least())))
}

// What a reached shelter had left once it had sent its latest report.
pub fn Gauges.reported_battery(self, shelter: Station) -> Battery { @by_shelter[shelter].at_most() }

// The reached shelters, oldest report first, but after any that can't relay again until they
// report. One that has said its battery is low is left in peace.
pub fn Gauges.due_to_check_in(self) -> List<Station> {
  strong = @by_shelter.filter((_, gauge) => gauge.at_most().spare() > 0)
  strong.keys()
    .sorted_by(shelter => (strong[shelter].at_least().spare() > 0, strong[shelter].reported_at))
}
