// The transmissions of one round. The planner proposes them, and this module decides whether and
// when each may go, so the rules about batteries and interference don't depend on the planner.
import ./budget { Budget, is_relayed }
import ./chart { Chart }
import ./gauges { Estimate }
import ./protocol {
  BundleSize, Cargo, Slot, Station, Turn, Turns, base_station, has_turn, turns_from,
}

pub data Send { speaker: Station, cargo: Cargo, audience: Audience }

// Nothing is known about whom an unreached shelter hears, so a send that's meant for anyone in
// range needs the channel to itself.
pub type Audience = anyone | only(List<Station>)

// A slot, counted from the start of its round.
pub type Offset = Size

pub type Timetable {
  pub readonly chart: Chart,
  pub readonly budget: Budget,
  pub readonly bundle_size: BundleSize,
  pub readonly slots: List<List<Send>> = [],
}
  // A radio that relays still has its floor after all that it sends in the round.
  claim every sends in @slots {
    every send in sends {
      if send.speaker != base_station and send.cargo != :own_answer {
        @budget.estimates.get(send.speaker) is some(estimate)
          and estimate.charge - sends_by(@slots, send.speaker) >= estimate.floor
      }
    }
  }
  // Sends share a slot only if each leaves the other's audience free to hear it.
  claim every sends in @slots {
    every i in 0..sends.size {
      every j in 0..sends.size { i == j or leaves_clear(@chart, sends[i].speaker, sends[j]) }
    }
  }
  // No bundle is larger than was asked for.
  claim every method { @bundle_size == old @bundle_size }
  claim every sends in @slots {
    every send in sends { send.cargo.fits(@bundle_size) }
  }
  // The budget sums up what's in `slots`.
  claim every station: Station { @budget.load(station) == sends_by(@slots, station) }
  claim every sends in @slots {
    every send in sends {
      if is_relayed(send.speaker, send.cargo) { @budget.relays.has(send.speaker) }
    }
  }

spec fn sends_by(slots: [List<Send>], station: Station) -> Int {
  slots.sum(sends => sends.count(send => send.speaker == station))
}

spec fn is_booked(slots: [List<Send>], station: Station, cargo: Cargo, offset: Int) -> Bool {
  slots.get(offset) is some(sends) and has_send(sends, station, cargo)
}

spec fn has_send(sends: [Send], station: Station, cargo: Cargo) -> Bool {
  any send in sends { send.speaker == station and send.cargo == cargo }
}

spec fn leaves_clear(chart: Chart, other: Station, send: Send) -> Bool {
  other != send.speaker
    and send.audience is :only(listeners)
    and every listener in listeners { listener != other and not chart.hears(listener, other) }
}

pub fn Timetable.new(
  take chart: Chart,
  take estimates: Map<Station, Estimate>,
  bundle_size: BundleSize,
) -> Timetable {
  claim identical(result.chart, old chart) and identical(result.budget.estimates, old estimates)
  claim result.bundle_size == bundle_size

  Timetable { chart, budget: Budget.new(estimates), bundle_size }
}

// Books the first slot from `earliest` on in which the send fits. Returns none if it would ask a
// radio to relay that can't afford to.
pub fn Timetable.book(edit self, send: Send, earliest: Offset) -> Offset? {
  require earliest <= @slots.size and send.cargo.fits(@bundle_size)
  claim if result is some(offset) { offset >= earliest and @slots[offset].has(send) }

  // The base is never refused, and nor is a radio with charge to spare.
  claim if send.speaker == base_station or (old @budget).spare(send.speaker) > 0 {
    result is not none
  }

  offset = @first_fit(send, earliest)
  if not @budget.spend(send.speaker, send.cargo) { return none }
  place(edit @slots, offset, send)
  offset
}

// Books as many of the repeats as the speaker can afford, and returns the slot after the last.
pub fn Timetable.book_repeats(edit self, send: Send, repeats: Size, earliest: Offset) -> Offset {
  var ready = earliest
  for _ in 0..repeats {
    booked = @book(send, ready) else break
    ready = booked + 1
  }

  ready
}

fn Timetable.first_fit(self, send: Send, earliest: Offset) -> Offset {
  require earliest <= @slots.size

  for offset in earliest..@slots.size {
    if not @slots[offset].any(other => interfere(@chart, send, other)) { return offset }
  }

  @slots.size
}

fn place(edit slots: List<List<Send>>, offset: Offset, send: Send) {
  claim every station: Station {
    sends_by(slots, station)
      == sends_by(old slots, station) + if station == send.speaker { 1 } else { 0 }
  }

  if offset == slots.size { slots.push([send]) } else { slots[offset].push(send) }
}

fn interfere(chart: Chart, a: Send, b: Send) -> Bool {
  a.speaker == b.speaker or drowns_out(chart, a.speaker, b) or drowns_out(chart, b.speaker, a)
}

fn drowns_out(chart: Chart, other: Station, send: Send) -> Bool {
  match send.audience {
    :anyone => true
    :only(listeners) => listeners.any(listener => listener == other or chart.hears(listener, other))
  }
}

// The timetable as the radios are given it, for a round that begins in the slot `start`.
pub fn Timetable.turns(self, start: Slot) -> Turns {
  // There's a turn for each send, and no others.
  claim every station: Station {
    every cargo: Cargo {
      every slot: Slot {
        has_turn(result, station, cargo, slot) == is_booked(@slots, station, cargo, slot - start)
      }
    }
  }

  claim every station: Station { turns_from(result, station, 0) == sends_by(@slots, station) }
  claim gauges.spares_floors(result, @budget.estimates)
  claim protocol.limits_bundles(result, @bundle_size)

  var turns: Turns = Map()
  for offset, sends in @slots {
    for done, send in sends {
      invariant every station: Station {
        turns_from(turns, station, 0)
          == sends_by(@slots[..offset], station)
            + sends[..done].count(other => other.speaker == station)
      }

      invariant every station: Station {
        every cargo: Cargo {
          every slot: Slot {
            has_turn(turns, station, cargo, slot)
              == if slot - start == offset {
                has_send(sends[..done], station, cargo)
              } else {
                slot - start < offset and is_booked(@slots, station, cargo, slot - start)
              }
          }
        }
      }

      add_turn(edit turns, send, start + offset)
    }
  }

  turns
}

fn add_turn(edit turns: Turns, send: Send, at: Slot) {
  claim every station: Station {
    every cargo: Cargo {
      every slot: Slot {
        has_turn(turns, station, cargo, slot)
          == (has_turn(old turns, station, cargo, slot)
            or (station == send.speaker and cargo == send.cargo and slot == at))
      }
    }
  }

  claim every station: Station {
    turns_from(turns, station, 0)
      == turns_from(old turns, station, 0) + Int(station == send.speaker)
  }

  turns.get_or_insert(send.speaker, []).push(Turn { slot: at, cargo: send.cargo })
}
