fn at(slot: Slot) -> Contact { Contact { slot, signal: 100 } }

test "hearing a station doesn't mean being heard by it" {
  var chart = Chart.new()
  chart.note(1, 2, at(5))
  expect chart.hears(1, 2) and not chart.hears(2, 1)
  expect chart.last_heard(1) is none
}

test "the latest contact wins, whatever order the reports come in" (reports: List<(Bool, u8)>) {
  var chart = Chart.new()
  sightings =
    reports.map(((is_first, slot)) => Sighting { listener: if is_first { 1 } else { 2 }, slot })
  for sighting in sightings { chart.note(sighting.listener, 3, at(sighting.slot)) }

  expect chart.last_heard(3)?.slot == sightings.map(sighting => sighting.slot).max()
  if chart.last_heard(3) is some(last) { expect sightings.has(last) }
}
