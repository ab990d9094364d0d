// Why the base's figures protect a real battery, and tell the truth about it. There's no code here,
// only proofs.
import ./gauges { Gauges, spares_floors, turns_in }
import ./protocol { Battery, Cargo, Slot, Station, Turns, base_station, has_turn, turns_from }

// What a radio really did: how its battery began, and the slots in which it has sent since.
pub spec data Life { station: Station, first: Battery, sends: List<Slot> }

pub spec fn Life.charge_left(self) -> Int { @first.charge - @sends.size }

// The radio sends at most once in a slot, and never on a flat battery. Its readings are true. Once
// it has made one, it sends only in the turns that these rounds give it.
pub spec fn Life.is_obedient(self, gauges: Gauges, rounds: [Turns]) -> Bool {
  @sends.all_distinct(slot => slot) and @charge_left() >= 0 and every reading in gauges.readings {
    if reading.shelter == @station {
      reading.battery.reserve == @first.reserve
        and reading.battery.charge == @first.charge - @sends.count(slot => slot < reading.slot)
        and are_given(rounds, @station, @sends, reading.slot)
    }
  }
}

spec fn are_given(rounds: [Turns], station: Station, sends: [Slot], first: Slot) -> Bool {
  every slot in sends {
    if slot >= first {
      any turns in rounds {
        any cargo: Cargo { has_turn(turns, station, cargo, slot) }
      }
    }
  }
}

// The base never thinks that a radio has more charge than it really has.
pub proof fn figure_is_never_too_hopeful(gauges: Gauges, life: Life) {
  require life.is_obedient(gauges, gauges.rounds)
  claim if gauges.estimates().get(life.station) is some(figure) {
    figure.charge <= life.charge_left() and figure.floor == max(life.first.reserve, gauges.keep)
  }

  charge_is_covered(gauges, life, gauges.rounds)
}

// What a radio really has left is within the level that's reported for it. It has a warning if it's
// at or below its reserve, and is called low only then.
pub proof fn level_is_true(gauges: Gauges, life: Life) {
  require life.is_obedient(gauges, gauges.rounds)
  require gauges.reported_at(life.station) is not none

  // Each of its readings came with one of its sends.
  require every reading in gauges.readings {
    if reading.shelter == life.station { life.sends.has(reading.slot) }
  }

  spec level = gauges.level(life.station)
  claim level.least <= life.charge_left() <= level.most
  claim if life.charge_left() <= life.first.reserve { level.warning() is not none }
  claim if level.warning() == :low { life.charge_left() <= life.first.reserve }

  charge_is_covered(gauges, life, gauges.rounds)
}

// A radio that a round asks to relay still has its reserve at the end of it, whichever of its turns
// it has taken. So it wasn't below its reserve when it was asked, either.
pub proof fn relay_keeps_its_reserve(
  gauges: Gauges,
  life: Life,
  turns: Turns,
  cargo: Cargo,
  slot: Slot,
) {
  require spares_floors(turns, gauges.estimates())
  require life.is_obedient(gauges, gauges.rounds + [turns])
  require has_turn(turns, life.station, cargo, slot)
  require life.station != base_station and cargo != :own_answer
  claim life.charge_left() >= life.first.reserve

  // It also has all that the crew asked to keep.
  claim life.charge_left() >= gauges.keep

  charge_is_covered(gauges, life, gauges.rounds + [turns])
  prove every first: Slot {
    turns_from(turns, life.station, first) <= turns_from(turns, life.station, 0)
  }
}

proof fn charge_is_covered(gauges: Gauges, life: Life, rounds: [Turns]) {
  require life.is_obedient(gauges, rounds)
  claim every reading in gauges.readings {
    if reading.shelter == life.station {
      reading.battery.charge - turns_in(rounds, life.station, reading.slot) <= life.charge_left()
    }
  } by {
    sends_are_counted(rounds, life.station, life.sends, reading.slot)
  }
}

// Each send takes up a different turn.
proof fn sends_are_counted(rounds: [Turns], station: Station, sends: [Slot], first: Slot) {
  require sends.all_distinct(slot => slot) and are_given(rounds, station, sends, first)
  claim sends.count(slot => slot >= first) <= turns_in(rounds, station, first)

  pigeonhole(sends.filter(slot => slot >= first), slot => slot, slots_in(rounds, station, first))
}

spec fn slots_in(rounds: [Turns], station: Station, first: Slot) -> [Slot] {
  claim result.size == turns_in(rounds, station, first)
  claim every turns in rounds {
    every cargo: Cargo {
      every slot: Slot {
        if slot >= first and has_turn(turns, station, cargo, slot) { result.has(slot) }
      }
    }
  }

  turns = rounds.last() else return []
  slots_in(rounds[..rounds.size - 1], station, first)
    + protocol.turns_of(turns, station).filter(turn => turn.slot >= first).map(turn => turn.slot)
}
