// The part of the audit that judges the report, by working out from the log what it should say.
import ./drill { Run, acknowledgment_in, bulletin, shelter_at }
import ./field { Field }
import ./protocol { Charge, Slot, Station }
import ./report

// The base's chart has the latest place and time that it heard for itself or was told of.
pub fn expect_true_sightings(seen: Run) {
  known = latest_sightings(seen)
  for shelter in seen.base.survey.roll.missing() {
    last = seen.base.survey.chart.last_heard(shelter)
    expect last?.slot == known.get(shelter)?.slot
    if last is some(sighting) { expect known[shelter].listeners.has(sighting.listener) }
  }
}

// What a reached radio really has left is within what's printed for it. It has a warning if it's at
// or below its reserve, and is called low only then.
pub fn expect_batteries_as_shown(field: Field, seen: Run) {
  sends = seen.sends()
  rows = report.summary(seen.base, field.names).lines().filter(line => line.contains("%"))
  expect rows.size == seen.reached().size
  for index, station in seen.reached() {
    shelter = shelter_at(field, station)
    left = sends.charge(shelter)
    (percents, some(rest)) = (rows[index].cut_text(shelter.needs).1 else "").cut('%')
      else panic("a battery follows the needs")
    figures = percents.trim().split('-').map(figure => figure.to_int() else panic("a percentage"))
    expect figures[0] <= left / 10 <= figures[figures.size - 1]

    if left <= shelter.battery.reserve {
      expect rest.starts_with(" low") or rest.starts_with(" maybe low")
    } else {
      expect not rest.starts_with(" low")
    }
  }
}

// Every line of the printed report is what the log says that it should be, and there are no others.
pub fn expect_true_report(field: Field, seen: Run, keep: Charge) {
  batteries = battery_bounds(field, seen)
  reached = reached_rows(field, seen, batteries)
  missing = missing_rows(field, seen, batteries, keep)
  var expected = heading(field, seen, reached.size)
  if not missing.is_empty() { expected += keep_hint(batteries, keep) }
  expected += section("REACHED NEEDS BATTERY OUT AND BACK", reached)
  expected += section("NOT REACHED LAST HEARD", missing)

  printed = report.summary(seen.base, field.names)
  lines = printed.lines().map(line => line.words().list().join(" "))
  expect lines.size == expected.size
  for index, line in lines { expect expected[index].has(line) }
}

// The ways that a line may read, since a send can be heard in several places at once.
type Line = List<Text>

fn heading(field: Field, seen: Run, reached: Size) -> List<Line> {
  shelters = field.shelters.size.with_noun("shelter", "shelters")
  rounds = seen.rounds().size.with_noun("round", "rounds")
  var lines: List<Line> = [
    ["Bulletin {bulletin.number}: {bulletin.text}"],
    ["Reached {reached} of {shelters} in {rounds}, by slot {seen.base.now}."],
  ]
  if not seen.base.is_finished { lines.push(["The roll call was interrupted."]) }
  lines
}

fn keep_hint(batteries: Map<Station, Bounds>, keep: Charge) -> List<Line> {
  saved = batteries.count((_, bounds) => bounds.reserve < bounds.lower <= keep)
  if saved == 0 { return [] }

  counted = if saved == 1 { "1 battery" } else { "{saved} batteries" }
  [["--keep {keep / 10} is saving {counted}, so a lower --keep may reach more shelters."]]
}

fn section(headings: Text, rows: List<Line>) -> List<Line> {
  if rows.is_empty() { [] } else { [[""], [headings]] + rows }
}

fn reached_rows(field: Field, seen: Run, batteries: Map<Station, Bounds>) -> List<Line> {
  trails = first_trails(seen)
  field.shelters.filter(shelter => trails.has(shelter.station)).map(shelter => {
    station = shelter.station
    way = trails[station].map(carrier => field.names[carrier]).join(" > ")
    ["{field.names[station]} {shelter.needs} {battery_cell(batteries[station])} {way}"]
  })
}

fn battery_cell(bounds: Bounds) -> Text {
  (lower, upper) = (bounds.lower / 10, bounds.upper / 10)
  figures = if lower == upper { "{upper}%" } else { "{lower}-{upper}%" }
  if bounds.upper <= bounds.reserve { return "{figures} low" }
  if bounds.lower <= bounds.reserve { "{figures} maybe low" } else { figures }
}

fn missing_rows(
  field: Field,
  seen: Run,
  batteries: Map<Station, Bounds>,
  keep: Charge,
) -> List<Line> {
  trails = first_trails(seen)
  sightings = latest_sightings(seen)
  field.shelters.filter(shelter => not trails.has(shelter.station)).map(shelter => {
    name = field.names[shelter.station]
    last = sightings.get(shelter.station) else return ["{name} never"]
    last.listeners.map(listener => {
      why = if listener == 0 { "" } else { reason(batteries[listener], keep) }
      "{name} at {field.names[listener]} in slot {last.slot}{why}"
    })
  })
}

// What's said of the battery where a missing shelter was last heard.
fn reason(bounds: Bounds, keep: Charge) -> Text {
  if bounds.upper <= bounds.reserve { return ", where the battery is too low to relay" }
  if bounds.lower <= bounds.reserve { return ", where the battery may be too low to relay" }
  if bounds.lower <= keep { ", where the battery is being saved" } else { "" }
}

data Heard { slot: Slot, listeners: List<Station> }

// Each station's last send that the base heard, or that a shelter heard before it answered.
fn latest_sightings(seen: Run) -> Map<Station, Heard> {
  var told_until = Map<Station, Int>.of_pairs([(0, seen.base.now)])
  for frame in seen.heard_at_base() {
    if acknowledgment_in(frame) is some(answer) {
      edit latest = told_until.get_or_insert(answer.shelter, 0)
      latest = max(latest, answer.sent_at)
    }
  }

  var sightings = Map<Station, Heard>()
  for traffic in seen.log {
    for sent in traffic.transmissions {
      listeners = sent.heard_by.filter(listener => traffic.slot < (told_until.get(listener) else 0))
      if not listeners.is_empty() {
        sightings[sent.speaker] = Heard { slot: traffic.slot, listeners }
      }
    }
  }

  sightings
}

data Bounds { lower: Int, upper: Int, reserve: Int }

// The upper figure is what a shelter really had left after the last send whose stamp got to the
// base. The lower is that, less every later turn in the base's orders.
fn battery_bounds(field: Field, seen: Run) -> Map<Station, Bounds> {
  sends = seen.sends()
  stamps = seen.heard_at_base().flat_map(frame => frame.trail)
  stamped = Set.of(stamps.map(stamp => (stamp.station, stamp.slot)))
  var reported = Map<Station, Slot>()
  for traffic in seen.log {
    for sent in traffic.transmissions {
      if sent.speaker != 0 and stamped.has((sent.speaker, traffic.slot)) {
        reported[sent.speaker] = traffic.slot
      }
    }
  }

  var turns = Map<Station, List<protocol.Turn>>()
  for round in seen.rounds() {
    for station, own in round.orders.value { turns.get_or_insert(station, []).extend(own) }
  }

  var bounds = Map<Station, Bounds>()
  for station, reported_at in reported {
    shelter = shelter_at(field, station)
    upper = sends.charge(shelter, before: reported_at + 1)
    later = turns[station].count(turn => turn.slot > reported_at)
    bounds[station] = Bounds {
      lower: max(upper - later, 0),
      upper,
      reserve: shelter.battery.reserve,
    }
  }

  bounds
}

// The stations through which each shelter's first acknowledgment went out and came back.
fn first_trails(seen: Run) -> Map<Station, List<Station>> {
  var trails = Map<Station, List<Station>>()
  for frame in seen.heard_at_base() {
    if acknowledgment_in(frame) is some(answer) {
      _ = trails.get_or_insert(answer.shelter, frame.trail.map(stamp => stamp.station) + [0])
    }
  }

  trails
}
