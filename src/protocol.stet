// What the base station and the field radios say to each other.

// The base is station 0, and the shelters follow it in the order of the roster.
pub type Station = Size
pub const base_station: Station = 0

// All stations share one channel and one clock. A transmission fills one slot of time.
pub type Slot = Size

// The percentage of a station's transmissions that get through to a listener.
pub type Signal = Int where 1 <= it <= 100

// A charge is counted in transmissions, each of which uses a tenth of a percent of a battery.
pub const sends_per_percent = 10
pub type Charge = Int where 0 <= it <= 100 * sends_per_percent
pub type Percent = Int where 0 <= it <= 100

// The reserve is always the radio's own, whatever --keep is.
pub data Battery { charge: Charge, reserve: Charge }

pub data Bulletin { number: Int, text: Text }

// When a listener last heard a station, and how well.
pub data Contact { slot: Slot, signal: Signal }

pub data Answer {
  shelter: Station,
  acknowledges: Int,  // the number of a bulletin
  needs: Text,
  sent_at: Slot,
  battery: Battery,  // as it was just before the answer was sent
  heard: Map<Station, Contact> = Map(),
}

pub data Frame {
  message: Message,
  trail: List<Stamp>,  // who has sent it so far. An answer's trail continues its poll's.
  turns: Frozen<Turns>,
}

// The battery is as it was just before the send. The base has none.
pub data Stamp { station: Station, slot: Slot, battery: Battery? = none }

pub type Message = call_sign | poll(Frozen<Bulletin>) | answer(Frozen<Answer>)

// What a station can be asked to send. A bundle is the answers of one or more other shelters. Each
// is a frame of its own, with its own trail, and they all go in one transmission.
pub type Cargo = poll | own_answer | bundle(List<Station>)

// The most answers that one transmission may carry.
pub type BundleSize = Int where it >= 1

pub fn Cargo.fits(self, bundle_size: BundleSize) -> Bool {
  claim if self is :bundle(shelters) { result == (shelters.size <= bundle_size) } else { result }

  :bundle(shelters) = self else return true
  shelters.size <= bundle_size
}

// A slot in which a station is to send a cargo, or as much of it as it has by then.
pub data Turn { slot: Slot, cargo: Cargo }

// The base's orders. They travel with the answers too, so that a relay that missed the poll can
// still do its part.
pub type Turns = Map<Station, List<Turn>>

const no_turns = List<Turn>()

pub fn turns_of(turns: Turns, station: Station) -> read List<Turn> {
  claim if turns.get(station) is some(own) { result == own } else { result.is_empty() }

  turns.get(station) else no_turns
}

pub spec fn has_turn(turns: Turns, station: Station, cargo: Cargo, slot: Slot) -> Bool {
  turns_of(turns, station).has(Turn { slot, cargo })
}

// How many turns the station has in the slot `first` or later.
pub spec fn turns_from(turns: Turns, station: Station, first: Slot) -> Int {
  turns_of(turns, station).count(turn => turn.slot >= first)
}

// No turn is for more than this many answers.
pub spec fn limits_bundles(turns: Turns, bundle_size: BundleSize) -> Bool {
  every station: Station {
    every cargo: Cargo {
      every slot: Slot {
        if has_turn(turns, station, cargo, slot) { cargo.fits(bundle_size) }
      }
    }
  }
}

pub data Reception { speaker: Station, contact: Contact, frame: Frozen<Frame> }

// Before the first poll, the radios sign on: they take turns to send their call signs, a few times
// over. That's how even a radio that hears nothing comes to be heard.
const sign_on_passes = 3

pub fn sign_on_slots(shelter: Station, shelter_count: Size) -> List<Slot> {
  List.filled_by(sign_on_passes, pass => pass * shelter_count + shelter)
}

pub fn first_poll_slot(shelter_count: Size) -> Slot { sign_on_passes * shelter_count + 1 }
