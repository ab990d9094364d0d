// Runs the base, every radio and the clock side by side, each as a task.
import tasks
import ./air { Air, Channel, Traffic }
import ./base { Base }
import ./field { Field, Shelter }
import ./protocol { Bulletin, BundleSize, Charge }
import ./radio { Radio }

pub data Setup {
  bulletin: Bulletin,
  tries: base.Tries = base.default_tries,
  bundle_size: BundleSize = 1,
  keep: Charge = 0,
  seed: Int = 1,
  pace: Duration = 0s,
}

// `watch` is shown each slot in which something was sent.
pub fn run(field: Field, setup: Setup, watch: fn(Traffic)) -> Base {
  claim never uses Air.send except [run_radio, base.call_roll]

  with Air = Channel.new(field.names.size, field.links, setup.seed) {
    // The clock stops when all is silent, and that switches the radios off.
    tasks.race(() => air.run_clock(setup.pace, watch), () => run_stations(field, setup)).1
  }
}

fn run_stations(field: Field, setup: Setup) -> Base {
  count = field.shelters.size
  tasks.all(
    () => run_base(setup, count),
    () => tasks.each_index(count, index => run_radio(field.shelters[index], count, setup)),
  ).0
}

fn run_base(setup: Setup, shelter_count: Size) -> Base {
  outcome =
    base.call_roll(setup.bulletin, shelter_count, setup.tries, setup.bundle_size, setup.keep)

  // The clock can't stop until every station is listening.
  while air.listen(protocol.base_station, none) is not none {}

  outcome
}

fn run_radio(shelter: Shelter, shelter_count: Size, setup: Setup) {
  // A radio's task sends just what the radio has said, under its own name, and at once.
  claim before Air.send(station, frames) {
    station == shelter.station and last Radio.speak returned said and identical(said, frames)
  }

  claim before Air.send { Air.send.calls.size < Radio.speak.calls.size }
  claim before Radio.speak(radio, now) {
    radio.shelter == shelter and last air.listen returned some(wakeup) and wakeup.now == now
  }

  // The radio is told of nothing but what the air brought it.
  claim before air.listen(station, _) { station == shelter.station }
  claim before Radio.hear(_, reception) {
    last air.listen returned some(wakeup) and wakeup.brings(reception)
  }

  // An old answer can't pass for an acknowledgment of this bulletin.
  claim before Radio.new(previous_bulletin: number) { number != setup.bulletin.number }

  var radio = Radio.new(shelter, shelter_count, setup.bulletin.number - 1)
  while air.listen(shelter.station, radio.next_turn()) is some(wakeup) {
    for reception in wakeup.heard { radio.hear(reception) }
    frames = radio.speak(wakeup.now)
    if not frames.is_empty() { Air.send(shelter.station, frames) }
  }
}
