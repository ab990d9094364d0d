// The bundles of a round that are already paid for, and still have room for another answer.
import ./protocol { Station }

pub type Seats { by_link: Map<(Station, Station), List<LegId>> = Map() }

// A bundle's number in its Packing.
pub type LegId = Size

pub const no_seats = Seats {}

const no_bundles = List<LegId>()

// The bundles that have room on this link, oldest first.
pub fn Seats.bundles(self, speaker: Station, listener: Station) -> read List<LegId> {
  @by_link.get((speaker, listener)) else no_bundles
}

pub fn Seats.has(self, speaker: Station, listener: Station) -> Bool {
  not @bundles(speaker, listener).is_empty()
}

pub fn Seats.open(edit self, speaker: Station, listener: Station, bundle: LegId) {
  @by_link.get_or_insert((speaker, listener), []).push(bundle)
}

pub fn Seats.close(edit self, speaker: Station, listener: Station, bundle: LegId) {
  if edit @by_link.get((speaker, listener)) is some(open) { open.retain(other => other != bundle) }
}
