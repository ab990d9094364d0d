// Who hears whom, as far as the base has learned.
import ./protocol { Contact, Slot, Station }

pub type Chart { by_speaker: Map<Station, Map<Station, Contact>> = Map() }

pub data Sighting { listener: Station, slot: Slot }

const nobody = Map<Station, Contact>()

pub fn Chart.new() -> Chart { Chart {} }

pub fn Chart.listeners(self, speaker: Station) -> read Map<Station, Contact> {
  @by_speaker.get(speaker) else nobody
}

pub fn Chart.hears(self, listener: Station, speaker: Station) -> Bool {
  @listeners(speaker).has(listener)
}

pub spec fn Chart.contact(self, listener: Station, speaker: Station) -> Contact? {
  @listeners(speaker).get(listener)
}

// Of two contacts in the same slot, this is the first.
pub spec fn later(first: Contact?, second: Contact?) -> Contact? {
  claim if first is some(contact) { result is some(kept) and kept.slot >= contact.slot }
  claim if second is some(contact) { result is some(kept) and kept.slot >= contact.slot }
  claim result == first or result == second

  known = first else return second
  if second is some(new) and new.slot > known.slot { new } else { known }
}

// Reports can arrive out of order, so an earlier contact never replaces a later one.
pub fn Chart.note(edit self, listener: Station, speaker: Station, contact: Contact) {
  // This adds one link in one direction, and loses none.
  claim every to: Station {
    every from: Station {
      @hears(to, from) == ((old self).hears(to, from) or (to == listener and from == speaker))
    }
  }

  // That link keeps the later of its two contacts, and no other link changes.
  claim every to: Station {
    every from: Station {
      @contact(to, from) == later(
        (old self).contact(to, from),
        if to == listener and from == speaker { contact } else { none },
      )
    }
  }

  edit known = @by_speaker.get_or_insert(speaker, Map()).get_or_insert(listener, contact)
  if known.slot < contact.slot { known = contact }
}

pub fn Chart.note_all(edit self, listener: Station, heard: Map<Station, Contact>) {
  claim every to: Station {
    every from: Station {
      @contact(to, from)
        == later((old self).contact(to, from), if to == listener { heard.get(from) } else { none })
    }
  }

  for speaker, contact in heard {
    invariant every to: Station {
      every from: Station {
        @contact(to, from) == later(
          (old self).contact(to, from),
          if to == listener and not _rest.has(from) { heard.get(from) } else { none },
        )
      }
    }

    @note(listener, speaker, contact)
  }
}

pub fn Chart.last_heard(self, speaker: Station) -> Sighting? {
  claim (result is none) == @listeners(speaker).is_empty()
  claim if result is some(last) {
    @listeners(speaker).get(last.listener)?.slot == last.slot
      and every _, contact in @listeners(speaker) { contact.slot <= last.slot }
  }

  sightings =
    @listeners(speaker).map((listener, contact) => Sighting { listener, slot: contact.slot })
  sightings.max_by(sighting => sighting.slot)
}

pub fn Chart.was_heard_since(self, speaker: Station, slot: Slot) -> Bool {
  @listeners(speaker).any((_, contact) => contact.slot >= slot)
}
