import ./chart { Chart }
import ./gauges { Estimate }
import ./protocol { Charge }

// Stations 1 to 9 each have this much to spare. Nobody is known to hear anybody.
fn empty_timetable(bundle_size: BundleSize, spare: Charge = 800) -> Timetable {
  stations = List<Station>.filled_by(9, index => index + 1)
  estimate = Estimate { charge: 200 + spare, floor: 200 }
  Timetable.new(Chart.new(), Map.of(stations, station => (station, estimate)), bundle_size)
}

fn way_along(path: [Station], repeats: Size) -> List<Hop> {
  List.filled_by(path.size - 1, at => Hop { speaker: path[at], listener: path[at + 1], repeats })
}

// What's sent in each slot, as in "3" for its own answer and "1:34" for a bundle of two.
fn booked(take timetable: Timetable, paths: List<List<Station>>, repeats: Size = 1) -> Text {
  var packing = Packing.new(timetable)
  for path in paths { packing.add(way_along(path, repeats)) }

  packing.book(edit timetable)
  timetable.slots.map(sends => sends.map(send => describe(send)).join("+")).join(" ")
}

fn describe(send: Send) -> Text {
  :bundle(shelters) = send.cargo else return "{send.speaker}"
  "{send.speaker}:{shelters.map(shelter => "{shelter}").join("")}"
}

test "a bundle waits for its own answers, and for no others" {
  expect booked(empty_timetable(2), [[2, 1, 0], [3, 1, 0], [4, 1, 0]]) == "2+3+4 1:23 1:4"
  expect booked(empty_timetable(2), [[2, 1, 0], [3, 1, 0], [6, 5, 4, 1, 0]])
    == "2+3+6 1:23+5:6 4:6 1:6"
}

test "two small bundles leave the next relay as one" {
  expect booked(empty_timetable(8), [[4, 2, 1, 0], [5, 3, 1, 0], [6, 2, 1, 0]])
    == "4+5+6 3:5+2:46 1:456"
}

test "a relay's own answer goes alone" {
  expect booked(empty_timetable(8), [[2, 1, 0], [1, 0]]) == "2 1:2 1"
}

test "answers for different stations go in different bundles" {
  expect booked(empty_timetable(8), [[3, 2, 0], [4, 2, 1, 0]]) == "3+4 2:3 2:4 1:4"
}

test "a bundle is repeated as an answer is, as far as its relay can afford" {
  paths: List<List<Station>> = [[2, 1, 0], [3, 1, 0]]
  expect booked(empty_timetable(8), paths, repeats: 3) == "2+3 2+3 2+3 1:23 1:23 1:23"
  expect booked(empty_timetable(8, spare: 2), paths, repeats: 3) == "2+3 2+3 2+3 1:23 1:23"
}

test "an answer that takes two ways isn't in one bundle twice" {
  expect booked(empty_timetable(8), [[4, 2, 1, 0], [4, 3, 1, 0]]) == "4 2:4+4 1:4 3:4 1:4"
}

test "ways that pass two relays in opposite orders don't wait for each other" {
  expect booked(empty_timetable(8), [[5, 1, 2, 3, 4, 0], [6, 3, 4, 1, 2, 0]])
    == "5+6 3:6 4:6 1:56 2:5 3:5+2:6 4:5"
}
