// All that the base knows about the field. It starts with just the size of the roster, and learns
// the rest from what it hears.
import ./chart { Chart, later }
import ./doubts { Doubts }
import ./gauges { Gauges, Reading }
import ./protocol {
  Answer, Charge, Contact, Frame, Reception, Slot, Stamp, Station, Turns, base_station,
}
import ./roll { Roll }

pub type Survey {
  pub readonly roll: Roll,
  pub readonly chart: Chart,
  pub readonly gauges: Gauges,
  pub readonly trails: Map<Station, List<Station>> = Map(),  // who carried each counted answer
  pub readonly doubts: Doubts = Doubts.new(),
  pub readonly answered: Set<Station> = Set(),  // in this round
  calls: Map<Station, Int> = Map(),
}
  // Only the base and the reached shelters are on the chart as listeners.
  claim every listener: Station {
    every speaker: Station {
      if @chart.contact(listener, speaker) is not none {
        listener == base_station or @roll.has_reached(listener)
      }
    }
  }

pub fn Survey.new(bulletin: Int, shelter_count: Size, keep: Charge) -> Survey {
  claim result.gauges.readings.is_empty() and result.gauges.rounds.is_empty()

  Survey { roll: Roll.new(bulletin, shelter_count), chart: Chart.new(), gauges: Gauges.new(keep) }
}

// The contact on this link that the base has just had itself, or that an acknowledgment lists.
spec fn told(roll: Roll, reception: Reception, listener: Station, speaker: Station) -> Contact? {
  if listener == base_station and speaker == reception.speaker { return reception.contact }
  :answer(answer) = reception.frame.message else return none
  listed(roll, answer, listener, speaker)
}

spec fn listed(roll: Roll, answer: Answer, listener: Station, speaker: Station) -> Contact? {
  if roll.accepts(answer) and answer.shelter == listener { answer.heard.get(speaker) } else { none }
}

spec fn carries(frame: Frame, reading: Reading) -> Bool {
  frame.trail.has(Stamp { station: reading.shelter, slot: reading.slot, battery: reading.battery })
    or (frame.message is :answer(answer) and reading == reading_in(answer))
}

fn reading_in(answer: Answer) -> Reading {
  Reading { shelter: answer.shelter, slot: answer.sent_at, battery: answer.battery }
}

pub fn Survey.hear(edit self, reception: Reception) {
  // Being overheard, or relaying for another, doesn't make a shelter reached.
  claim every shelter: Station {
    @roll.has_reached(shelter)
      == ((old @roll).has_reached(shelter)
        or (reception.frame.message is :answer(answer)
          and answer.shelter == shelter
          and @roll.accepts(answer)))
  }

  // An answer is kept just as it came, and never replaces one that came before.
  claim identical(@roll.answers, old @roll.answers)
    or (reception.frame.message is :answer(answer)
      and identical(@roll.answers, old @roll.answers + [answer.value]))

  // A shelter's path is the trail of the frame that its counted answer came in, and never changes.
  claim every shelter: Station {
    if @roll.has_reached(shelter) and not (old @roll).has_reached(shelter) {
      @trails.get(shelter) == reception.frame.trail.map(stamp => stamp.station)
    } else {
      @trails.get(shelter) == (old @trails).get(shelter)
    }
  }

  // Each link on the chart has the later of what it had and what this reception tells of.
  claim every to: Station {
    every from: Station {
      @chart.contact(to, from)
        == later((old @chart).contact(to, from), told(old @roll, reception, to, from))
    }
  }

  // The gauges are told only what the frame says, and lose none of the turns that they've counted.
  claim every reading in @gauges.readings {
    (old @gauges).readings.has(reading) or carries(reception.frame, reading)
  }

  claim identical(@gauges.rounds, old @gauges.rounds)

  @chart.note(base_station, reception.speaker, reception.contact)
  frame = reception.frame
  if frame.message is :answer(answer) { @take_answer(answer, frame.trail) }
  for stamp in frame.trail {
    if @gauges.reported_at(stamp.station) is not none and stamp.battery is some(battery) {
      @gauges.note(Reading { shelter: stamp.station, slot: stamp.slot, battery })
    }
  }
}

fn Survey.take_answer(edit self, answer: Answer, trail: [Stamp]) {
  claim every to: Station {
    every from: Station {
      @chart.contact(to, from)
        == later((old @chart).contact(to, from), listed(old @roll, answer, to, from))
    }
  }

  match @roll.record(answer) {
    :counted => @trails[answer.shelter] = trail.map(stamp => stamp.station)
    :repeated => {}
    :other_bulletin | :stranger => return
  }

  @gauges.note(reading_in(answer))
  _ = @answered.add(answer.shelter)
  @chart.note_all(answer.shelter, answer.heard)
}

// Call this after the round's answers have been heard, since each accounts for the turns before it.
pub fn Survey.close_round(edit self, turns: Turns, start: Slot) {
  claim identical(@gauges.rounds, old @gauges.rounds + [turns])
  claim @gauges.readings == old @gauges.readings
  claim identical(@roll, old @roll) and identical(@chart, old @chart)

  for station, own in turns {
    if own.any(turn => turn.cargo is :own_answer) { @calls.increment(station) }
  }

  @gauges.count_turns(turns)
  @doubts = doubts.after_round(self, turns, start)
  @answered = Set()
}

pub fn Survey.was_on_air_since(self, station: Station, start: Slot) -> Bool {
  @chart.was_heard_since(station, start)
    or (@gauges.reported_at(station) is some(slot) and slot >= start)
}

// After signing on, a missing shelter sends only to answer, so it must have heard a poll.
pub fn Survey.has_tried_to_answer(self, shelter: Station) -> Bool {
  @chart.was_heard_since(shelter, protocol.first_poll_slot(@roll.shelter_count))
}

pub fn Survey.times_called(self, shelter: Station) -> Int { @calls.get(shelter) else 0 }

// How many shelters are reached, and then at how many places the missing ones have been heard.
pub type Progress = (Int, Int)

pub spec fn most_places(shelter_count: Int) -> Int { shelter_count * (shelter_count + 1) }

pub spec fn is_possible(progress: Progress, shelter_count: Int) -> Bool {
  0 <= progress.0 <= shelter_count and 0 <= progress.1 <= most_places(shelter_count)
}

// This rises when a shelter is reached, or a missing one is heard somewhere new. It can only rise
// so often, which is why a roll call ends.
pub fn Survey.progress(self) -> Progress {
  claim is_possible(result, @roll.shelter_count)

  // Nothing else counts as progress.
  claim result.0 == @roll.answers.size
  claim result.1 == @roll.missing().sum(shelter => @chart.listeners(shelter).size)

  missing = @roll.missing()
  proof pigeonhole_in_range(@roll.answers, answer => answer.shelter, 1, @roll.shelter_count + 1)
  prove every shelter in missing { @chart.listeners(shelter).size <= @roll.shelter_count + 1 } by {
    pigeonhole_in_range(
      @chart.listeners(shelter).keys(),
      listener => listener,
      0,
      @roll.shelter_count + 1,
    )
  }

  places = missing.sum(shelter => @chart.listeners(shelter).size)
  prove places <= @roll.shelter_count * (@roll.shelter_count + 1)

  (@roll.answers.size, places)
}
