// The one channel that all stations share. Each station is a task, and a slot ends only when they
// are all listening again, so a run doesn't depend on the order in which tasks happen to run.
import random
import sorted { SortedMap }
import tasks
import ./field { Link }
import ./protocol { Contact, Frame, Reception, Slot, Station }

pub shared port Air = Channel { send, begin_listening, take_wakeup, clock_bell, is_quiet, end_slot }

pub type Channel {
  links_from: List<List<Link>>,
  rng: random.Rng,
  now: Slot = 0,
  on_air: SortedMap<Station, Frames> = SortedMap(),
  alarms: SortedMap<Slot, Set<Station>> = SortedMap(),
  wakeups: Map<Station, Due> = Map(),
  awake: Set<Station>,
  bells: List<tasks.Notify>,
  all_listening: tasks.Notify,
}

// All who hear a transmission share its frames until they wake, since a large bundle that's heard
// by a crowd would otherwise take their product in memory.
type Frames = Frozen<List<Frozen<Frame>>>
data Delivery { speaker: Station, contact: Contact, frames: Frames }
data Due { now: Slot, delivery: Delivery? = none }

// A station that wakes may send in the slot `now`. What it heard is from the slot before: each
// frame of one transmission.
pub data Wakeup { now: Slot, heard: List<Reception> = [] }

pub spec fn Wakeup.brings(self, reception: Reception) -> Bool {
  any heard in @heard { identical(heard, reception) }
}

// What happened in one slot, which only the simulation can see in full.
pub data Traffic { slot: Slot, transmissions: List<Transmission> }

pub data Transmission {
  speaker: Station,
  frames: List<Frozen<Frame>>,  // only a bundle has more than one
  heard_by: List<Station> = [],
  jammed_at: List<Station> = [],
}

// Waits until the station hears something or the slot `until` begins. Returns none if the task is
// canceled, as it is when the run is over.
pub fn listen(station: Station, until: Slot?) -> Wakeup? {
  bell = Air.begin_listening(station, until)
  :ok(wakeup) = bell.wait_for_item(() => Air.take_wakeup(station)) else return none
  wakeup
}

// Moves time on until nobody has anything left to send, or the task is canceled. Each slot that's
// used takes `pace` of real time.
pub fn run_clock(pace: Duration, watch: fn(Traffic)) {
  bell = Air.clock_bell()
  while bell.wait_until(forever, () => Air.is_quiet()) and tasks.yield_now() {
    traffic = Air.end_slot() else return
    if traffic.transmissions.is_empty() { continue }
    watch(traffic)
    if pace > 0s and tasks.sleep(pace) is not :woke { return }
  }
}

pub fn Channel.new(station_count: Size, links: [Link], seed: Int) -> Channel {
  var links_from = List.filled(station_count, List<Link>())
  for link in links { links_from[link.speaker].push(link) }

  Channel {
    links_from,
    rng: random.new(seed),
    awake: Set.of(List<Station>.filled_by(station_count, station => station)),
    bells: List.filled_by(station_count, _ => tasks.Notify.new()),
    all_listening: tasks.Notify.new(),
  }
}

pub fn Channel.send(edit self, station: Station, take frames: List<Frozen<Frame>>) {
  _ = @on_air.put(station, Frozen.of(frames))
}

fn Channel.begin_listening(edit self, station: Station, until: Slot?) -> tasks.Notify {
  if until is some(slot) {
    if slot <= @now { panic("a station only waits for a later slot") }
    _ = @alarms.get_or_insert(slot, Set()).add(station)
  }

  _ = @awake.swap_remove(station)
  if @is_quiet() { @all_listening.wake_all() }
  @bells[station]
}

fn Channel.take_wakeup(edit self, station: Station) -> Wakeup? {
  Due { now, delivery } = try @wakeups.swap_remove(station)
  some(Delivery { speaker, contact, frames }) = delivery else return Wakeup { now }
  Wakeup { now, heard: frames.map(frame => Reception { speaker, contact, frame }) }
}

fn Channel.clock_bell(self) -> tasks.Notify { @all_listening }

fn Channel.is_quiet(self) -> Bool { @awake.is_empty() }

// Delivers what was sent, and wakes the stations that have something to do next. Returns none if
// nothing was sent and nobody is waiting for a turn.
fn Channel.end_slot(edit self) -> Traffic? {
  slot = @now
  @now = if @on_air.is_empty() { try @alarms.first()?.key } else { slot + 1 }
  transmissions = @deliver(slot)
  if @alarms.remove(@now) is some(due) {
    for station in due { _ = @wakeups.get_or_insert(station, Due { now: @now }) }
  }

  @awake = Set.of(@wakeups.keys())
  for station in @awake { @bells[station].wake_all() }

  Traffic { slot, transmissions }
}

// A station hears all of a transmission if that's the only one to get through to it, and it isn't
// sending itself. Otherwise it hears none of it.
fn Channel.deliver(edit self, slot: Slot) -> List<Transmission> {
  on_air = replace(edit @on_air, SortedMap())
  var transmissions = Map<Station, Transmission>(), arrivals = Map<Station, List<Link>>()
  for (speaker, frames) in on_air.pairs() {
    transmissions[speaker] = Transmission { speaker, frames: frames.value }
    for link in @links_from[speaker] {
      if @rng.below(100) < link.signal { arrivals.get_or_insert(link.listener, []).push(link) }
    }
  }

  for listener, links in arrivals {
    if on_air.has(listener) { continue }
    if links is [link] {
      transmissions[link.speaker].heard_by.push(listener)
      contact = Contact { slot, signal: link.signal }
      frames = on_air.get(link.speaker) else panic("what arrives was sent")
      delivery = Delivery { speaker: link.speaker, contact, frames }
      @wakeups[listener] = Due { now: slot + 1, delivery }
    } else {
      for link in links { transmissions[link.speaker].jammed_at.push(listener) }
    }
  }

  transmissions.values()
}
