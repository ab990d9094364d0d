// Ways for a test to build a field, call its roll and see all that went over the air.
import tasks
import ./air { Air, Traffic, Transmission }
import ./base { Base }
import ./field { Field, Link, Shelter }
import ./protocol {
  Answer, Battery, Bulletin, BundleSize, Charge, Frame, Signal, Slot, Station, Turns,
}
import ./simulation { Setup }

// Builds a field from words such as "0=1", for two stations that hear each other, and "1>2", where
// only 2 hears 1.
pub fn sketch(shelter_count: Size, words: Str, signal: Signal = 100) -> Field {
  var links = List<Link>()
  for word in words.words() {
    [speaker, listener] =
      word.split_in(ascii_set("=>")).map(end => station_named(end)) else panic("two ends")
    links.push(Link { speaker, listener, signal })
    if word.has('=') {
      links.push(Link { speaker: listener, listener: speaker, signal })
    }
  }

  field_of(shelter_count, links)
}

fn station_named(name: Str) -> Station { name.to_int() else panic("a station's number") }

pub fn field_of(shelter_count: Size, take links: List<Link>) -> Field {
  shelters = List.filled_by(shelter_count, index => Shelter {
    station: index + 1,
    needs: "needs of {index + 1}",
    battery: Battery { charge: 1000, reserve: 200 },
  })

  Field { names: List.filled_by(shelter_count + 1, station => "{station}"), shelters, links }
}

pub fn shelter_at(field: Field, station: Station) -> edit Shelter { field.shelters[station - 1] }

// The field as a crew would have to edit it, to keep this much back without the option.
pub fn with_reserves_raised(take field: Field, keep: Charge) -> Field {
  for edit shelter in field.shelters {
    if shelter.battery.reserve < keep { shelter.battery.reserve = keep }
  }

  field
}

pub data Run { base: Base, log: List<Traffic> }

pub const bulletin = Bulletin { number: 7, text: "Boil water." }

// How a roll call is run. The defaults are the command's.
pub data Options {
  seed: Int = 1,
  tries: base.Tries = base.default_tries,
  bundle_size: BundleSize = 1,
  keep: Charge = 0,
}

fn Options.setup(self, pace: Duration) -> Setup {
  Setup { bulletin, seed: @seed, tries: @tries, bundle_size: @bundle_size, keep: @keep, pace }
}

pub fn observe(field: Field, options: Options = Options {}) -> Run {
  var log = List<Traffic>()
  outcome = simulation.run(field, options.setup(pace: 0s), traffic => log.push(traffic))
  expect outcome.is_finished
  Run { base: outcome, log }
}

// Interrupts the roll call once this many slots have been used. What the stations have begun to
// send by then has cost them its charge, so the log ends with that, heard by nobody.
pub fn observe_interrupted(field: Field, used_slots: Size, options: Options) -> Run {
  var log = List<Traffic>()
  earlier_sends = Air.send.calls.size
  outcome = tasks.limit_waits(1s * used_slots - 500ms, () => {
    simulation.run(field, options.setup(pace: 1s), traffic => log.push(traffic))
  })

  delivered = log.sum(traffic => traffic.transmissions.size)
  transmissions = Air.send.calls[earlier_sends + delivered..].map(call => Transmission {
    speaker: call.args.station,
    frames: call.args.frames,
  })

  log.push(Traffic { slot: log[used_slots - 1].slot + 1, transmissions })
  Run { base: outcome, log }
}

pub fn Run.reached(self) -> List<Station> {
  @base.survey.roll.answers.map(answer => answer.shelter).sorted()
}

pub fn Run.sent(self) -> List<Transmission> { @log.flat_map(traffic => traffic.transmissions) }

pub fn Run.heard_at_base(self) -> List<Frozen<Frame>> {
  @stages().flat_map(stage => stage.heard_at_base())
}

// The turns that the base gave out at one time, and all that was sent until it gave out others.
pub data Stage { orders: Frozen<Turns>, log: [Traffic] }

// The slot of the base's first turn. Only a round has one.
pub fn Stage.start(self) -> Slot { @orders[0][0].slot }

pub fn Stage.sent(self) -> List<Transmission> { @log.flat_map(traffic => traffic.transmissions) }

pub fn Stage.heard_at_base(self) -> List<Frozen<Frame>> {
  @sent().filter(sent => sent.heard_by.has(0)).flat_map(sent => sent.frames)
}

// The whole log: first the signing on, which has no orders, and then each round.
pub fn Run.stages(self) -> List<Stage> {
  var stages = List<Stage>(), orders: Frozen<Turns> = Frozen.of(Map()), first = 0
  for index, traffic in @log {
    poll = traffic.transmissions.first_where(sent => sent.speaker == 0) else continue
    if poll.frames[0].turns == orders { continue }
    stages.push(Stage { orders, log: @log[first..index] })
    (orders, first) = (poll.frames[0].turns, index)
  }

  stages.push(Stage { orders, log: @log[first..] })
  stages
}

pub fn Run.rounds(self) -> List<Stage> {
  var stages = @stages()
  stages.split_off(1)
}

// The slots in which each station really sent. Each cost a radio one unit of charge.
pub type Sends { slots: Map<Station, List<Slot>> }

pub fn Run.sends(self) -> Sends {
  var slots = Map<Station, List<Slot>>()
  for traffic in @log {
    for sent in traffic.transmissions { slots.get_or_insert(sent.speaker, []).push(traffic.slot) }
  }

  Sends { slots }
}

// The shelter's real charge just before this slot, or else at the end.
pub fn Sends.charge(self, shelter: Shelter, before: Slot? = none) -> Int {
  slots = @slots[shelter.station]
  end = before else return shelter.battery.charge - slots.size
  shelter.battery.charge - slots.partition_point(slot => slot < end)
}

// How far that charge is above its reserve. It's negative if it's below.
pub fn Sends.margin(self, shelter: Shelter, before: Slot? = none) -> Int {
  @charge(shelter, before) - shelter.battery.reserve
}

pub fn is_relayed(sent: Transmission) -> Bool {
  match sent.frames[0].message {
    :call_sign => false
    :poll(_) => sent.speaker != 0
    :answer(answer) => answer.shelter != sent.speaker
  }
}

pub fn answers_in(sent: Transmission) -> List<Frozen<Answer>> {
  sent.frames.filter_map(frame => if frame.message is :answer(answer) { answer } else { none })
}

// The frame's answer, if that's to this bulletin.
pub fn acknowledgment_in(frame: Frame) -> Frozen<Answer>? {
  :answer(answer) = frame.message else return none
  if answer.acknowledges == bulletin.number { answer } else { none }
}

pub fn acknowledgments_in(sent: Transmission) -> List<Frozen<Answer>> {
  sent.frames.filter_map(frame => acknowledgment_in(frame))
}
