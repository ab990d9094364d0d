// Who hears whom, as far as the base has learned.
import ./protocol { Contact, Slot, Station }

pub type Chart { by_speaker: Map<Station, Map<Station, Contact>> = Map() }

pub data Sighting { listener: Station, slot: Slot }

const nobody = Map<Station, Contact>()

pub fn Chart.new() -> Chart { Chart {} }

pub fn Chart.listeners(self, speaker: Station) -> read Map<Station, Contact> {
  @by_speaker.get(speaker) else nobody
}

pub fn Chart.hears(self, listener: Station, speaker: Station) -> Bool {
  @listeners(speaker).has(listener)
}

// Reports can arrive out of order, so an earlier contact never replaces a later one.
pub fn Chart.note(edit self, listener: Station, speaker: Station, contact: Contact) {
  // This adds one link in one direction, and loses none.
  claim every to: Station {
    every from: Station {
      @hears(to, from) == ((old self).hears(to, from) or (to == listener and from == speaker))
    }
  }

  edit known = @by_speaker.get_or_insert(speaker, Map()).get_or_insert(listener, contact)
  if known.slot < contact.slot { known = contact }
}

pub fn Chart.last_heard(self, speaker: Station) -> Sighting? {
  claim (result is none) == @listeners(speaker).is_empty()
  claim if result is some(last) {
    @listeners(speaker).get(last.listener)?.slot == last.slot
      and every _, contact in @listeners(speaker) { contact.slot <= last.slot }
  }

  sightings =
    @listeners(speaker).map((listener, contact) => Sighting { listener, slot: contact.slot })
  sightings.max_by(sighting => sighting.slot)
}

pub fn Chart.was_heard_since(self, speaker: Station, slot: Slot) -> Bool {
  @listeners(speaker).any((_, contact) => contact.slot >= slot)
}
