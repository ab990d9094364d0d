// What each radio can still afford to send in one round, without going below its floor. That is its
// reserve or --keep, whichever is higher.
import ./gauges { Estimate }
import ./protocol { Cargo, Station, base_station }

pub type Budget {
  pub readonly estimates: Map<Station, Estimate>,  // at the start of the round, if known
  loads: Map<Station, Int> = Map(),
  pub readonly relays: Set<Station> = Set(),
}
  // A radio that relays still has its floor after its whole load.
  claim every station in @relays {
    @estimates.get(station) is some(estimate) and estimate.charge - @load(station) >= estimate.floor
  }
  claim not @relays.has(base_station)
  claim every _, load in @loads { load >= 0 }

pub fn Budget.new(take estimates: Map<Station, Estimate>) -> Budget {
  claim identical(result.estimates, old estimates) and result.relays.is_empty()
  claim every station: Station { result.load(station) == 0 }

  Budget { estimates }
}

// How many times the station sends in this round.
pub fn Budget.load(self, station: Station) -> Int { @loads.get(station) else 0 }

// How many more times the station could be asked to relay in this round.
pub fn Budget.spare(self, station: Station) -> Int {
  claim if @estimates.get(station) is some(known) {
    result == max(known.charge - known.floor - @load(station), 0)
  }

  estimate = @estimates.get(station) else return 0
  max(estimate.spare() - @load(station), 0)
}

// Adds one send to the speaker's load. Returns false if it's a relay that can't afford it.
pub fn Budget.spend(edit self, speaker: Station, cargo: Cargo) -> Bool {
  claim identical(@estimates, old @estimates)
  claim every station: Station {
    @load(station) == (old self).load(station) + Int(result and station == speaker)
  }

  claim every station in old @relays { @relays.has(station) }
  claim if result and is_relayed(speaker, cargo) { @relays.has(speaker) }

  // The base is never refused, and nor is a radio with charge to spare.
  claim if speaker == base_station or (old self).spare(speaker) > 0 { result }

  // A relay's own answer counts too, since it may go out before what the radio relays.
  is_relay = is_relayed(speaker, cargo) or @relays.has(speaker)
  if is_relay and @spare(speaker) == 0 { return false }

  @loads[speaker] = @load(speaker) + 1
  if is_relay { _ = @relays.add(speaker) }
  true
}

pub fn is_relayed(speaker: Station, cargo: Cargo) -> Bool {
  speaker != base_station and cargo != :own_answer
}
