// Whether each radio still works, as far as the base can tell at the end of each round.
//
// A radio is suspected if an answer that it was to send or carry didn't come. It's singled out as
// silent if that was its own answer, and nobody else can be blamed. Either way, it's forgiven as
// soon as it's known to have been on the air.
import ./protocol { Cargo, Slot, Station, Turns, base_station }
import ./survey { Survey }

pub type Doubts { by_station: Map<Station, Standing> = Map() }

data Standing {
  // In how many rounds it has been suspected, since it was last forgiven or singled out.
  losses: Size = 0,
  is_singled_out: Bool = false,
  // The start of the last round in which it missed a check-in.
  overdue_since: Slot? = none,
  // This is all that outlasts forgiveness.
  was_ever_singled_out: Bool = false,
}

fn Standing.is_in_doubt(self) -> Bool { @is_singled_out or @losses > 0 }

// A missing shelter is never singled out, since the base doesn't know whom it hears. So it's taken
// to be silent once it has missed this many calls.
const hopeless_losses = 10_000

fn Standing.is_silent(self) -> Bool { @is_singled_out or @losses >= hopeless_losses }

pub fn Doubts.new() -> Doubts { Doubts {} }

fn Doubts.standing(self, station: Station) -> Standing { @by_station.get(station) else Standing {} }

// Whether the station is in doubt, but may only have been cut off by another.
pub fn Doubts.is_suspected(self, station: Station) -> Bool {
  standing = @standing(station)
  standing.is_in_doubt() and not standing.is_silent()
}

pub fn Doubts.is_silent(self, station: Station) -> Bool { @standing(station).is_silent() }

// All who are cut off by a failed relay are suspected along with it, round after round. So once
// it's singled out, it has to outweigh their losses on even a long way round.
const singled_out_weight = 10_000

// How much reason there is to avoid a relay. It's still used if there's no better way.
pub fn Doubts.weight(self, station: Station) -> Int {
  standing = @by_station.get(station) else return 0
  standing.losses + if standing.is_singled_out { singled_out_weight } else { 0 }
}

// The reached radios that have missed a check-in and haven't been forgiven, each with the start of
// the last round in which it missed one.
pub fn Doubts.overdue(self) -> Map<Station, Slot> {
  Map.of_pairs(@by_station.filter_map((station, standing) => (station, try standing.overdue_since)))
}

// How many radios have been singled out so far, even if they've since been forgiven.
pub fn Doubts.ever_singled_out(self) -> Int {
  @by_station.count((_, standing) => standing.was_ever_singled_out)
}

// The doubts at the end of a round that began in the slot `start`, once its answers are in.
pub fn after_round(survey: Survey, turns: Turns, start: Slot) -> Doubts {
  var doubts = survey.doubts

  // The base can't tell who dropped an answer, so it suspects all who had a part in it.
  for station, own in turns {
    if not own.any(turn => lacks_answer(survey, station, turn.cargo)) { continue }
    edit standing = doubts.by_station.get_or_insert(station, Standing {})
    standing.losses += 1
    is_reached = survey.gauges.reported_at(station) is not none
    if is_reached and own.any(turn => turn.cargo is :own_answer) { standing.overdue_since = start }
  }

  for station in without_excuse(survey, turns, start) {
    edit standing = doubts.by_station.get_or_insert(station, Standing {})
    standing = Standing { ..standing, losses: 0, is_singled_out: true, was_ever_singled_out: true }
  }

  for station, edit standing in doubts.by_station {
    if standing.is_in_doubt() and survey.was_on_air_since(station, start) {
      standing = Standing { was_ever_singled_out: standing.was_ever_singled_out }
    }
  }

  doubts
}

fn lacks_answer(survey: Survey, speaker: Station, cargo: Cargo) -> Bool {
  match cargo {
    :poll => false
    :own_answer => not survey.answered.has(speaker)
    :bundle(shelters) => shelters.any(shelter => not survey.answered.has(shelter))
  }
}

// Those whose own answer didn't come, with nobody else to blame: a station that they hear was on
// the air to give them the poll, and so were all who were to carry the answer.
fn without_excuse(survey: Survey, turns: Turns, start: Slot) -> List<Station> {
  var unheard = Set<Station>(), prompted = Set<Station>(), excused = Set<Station>()
  for station, own in turns {
    was_on_air = station == base_station or survey.was_on_air_since(station, start)
    for turn in own {
      match turn.cargo {
        :poll => if was_on_air { prompted.extend(survey.chart.listeners(station).keys()) }
        :own_answer => if not was_on_air { _ = unheard.add(station) }
        :bundle(shelters) => if not was_on_air { excused.extend(shelters) }
      }
    }
  }

  unheard.keys().filter(shelter => prompted.has(shelter) and not excused.has(shelter))
}
