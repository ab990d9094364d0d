// The simulated field, as its file describes it. The base station is never shown this.
import json { Json }
import ./protocol { Battery, Percent, Signal, Slot, Station, sends_per_percent }

pub data Field {
  names: List<Text>,  // by station, so the first is the base's
  shelters: List<Shelter>,
  links: List<Link>,
}

pub data Shelter {
  station: Station,
  needs: Text,
  battery: Battery,
  fails_at: Slot? = none,
  old_answer: Text? = none,  // what the radio is still trying to say about the previous bulletin
}

// A link goes one way only.
pub data Link { speaker: Station, listener: Station, signal: Signal }

pub type Mistake =
  | name_taken(Text)
  | unknown_speaker(listener: Text, speaker: Text)
  | hears_itself(Text)

pub Mistake is Shown {
  fn text(self) -> Text {
    match self {
      :name_taken(name) => "two stations are named \"{name}\""
      :unknown_speaker(listener, speaker) => "\"{listener}\" hears \"{speaker}\", who isn't listed"
      :hears_itself(name) => "\"{name}\" can't hear itself"
    }
  }
}

type Name = Text where not it.is_blank(), "can't be blank"

data FieldFile is Json { base: BaseEntry, shelters: List<ShelterEntry> }
data BaseEntry { hears: Map<Text, Signal> }

data ShelterEntry {
  name: Name,
  needs: Text,
  hears: Map<Text, Signal>,
  battery: Percent = 100,
  reserve: Percent = 20,
  fails_at: Slot? = none,
  old_answer: Text? = none,
}

pub fn parse(source: [u8]) -> Field {
  // The stations are numbered in the roster's order, so no two radios answer to the same number.
  claim if succeeds {
    result.names.size == result.shelters.size + 1
      and every index, shelter in result.shelters { shelter.station == index + 1 }
  }

  file = json.decode_strict<FieldFile>(source)
  var stations = Map<Text, Station>(), shelters = List<Shelter>()
  stations["base"] = protocol.base_station
  for entry in file.shelters {
    invariant stations.size == shelters.size + 1

    if stations.has(entry.name) { fail Mistake.name_taken(entry.name) }
    station = stations.size
    stations[entry.name] = station
    shelters.push(entry.shelter(station))
  }

  var links = links_to("base", file.base.hears, stations)
  for entry in file.shelters { links.append(links_to(entry.name, entry.hears, stations)) }

  Field { names: stations.keys(), shelters, links }
}

fn ShelterEntry.shelter(self, station: Station) -> Shelter {
  battery = Battery { charge: @battery * sends_per_percent, reserve: @reserve * sends_per_percent }
  Shelter { station, needs: @needs, battery, fails_at: @fails_at, old_answer: @old_answer }
}

fn links_to(listener: Str, hears: Map<Text, Signal>, stations: Map<Text, Station>) -> List<Link> {
  hears.map((name, signal) => {
    if name == listener { fail Mistake.hears_itself(name) }
    speaker = stations.get(name) else fail Mistake.unknown_speaker(listener, name)
    Link { speaker, listener: stations[listener], signal }
  })
}
