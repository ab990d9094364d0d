import ./hearsay { orders }
import ./protocol { Contact }

// Stations 0 to 5 stand in a line, and each hears its neighbors. Station 5 hasn't answered.
fn line_with_charge(charge: protocol.Charge) -> Timetable {
  var chart = Chart.new(), estimates = Map<Station, Estimate>()
  for station in 1..=5 {
    chart.note(station, station - 1, Contact { slot: 0, signal: 100 })
    chart.note(station - 1, station, Contact { slot: 0, signal: 100 })
    if station < 5 { estimates[station] = Estimate { charge, floor: 200 } }
  }

  Timetable.new(chart, estimates, bundle_size: 2)
}

fn hop(speaker: Station, listener: Station, cargo: Cargo = :poll) -> Send {
  Send { speaker, cargo, audience: :only([listener]) }
}

test "distant hops share a slot" {
  var timetable = line_with_charge(900)
  expect timetable.book(hop(0, 1), 0) == 0
  expect timetable.book(hop(3, 4), 0) == 0
}

test "hops that would interfere take turns, whichever is booked first" {
  other = each(hop(3, 4), hop(2, 3), hop(1, 0), Send { ..hop(4, 5), audience: :anyone })
  (first, second) = each((hop(1, 2), other), (other, hop(1, 2)))
  var timetable = line_with_charge(900)
  expect timetable.book(first, 0) == 0
  expect timetable.book(second, 0) == 1
}

test "a radio at or below its floor may answer, but not relay" {
  var timetable = line_with_charge(each(1, 199, 200))
  expect timetable.book(hop(1, 0, each(Cargo.poll, Cargo.bundle([2]))), 0) is none
  expect timetable.book(hop(1, 0, :own_answer), 0) == 0
}

test "a radio whose battery is unknown doesn't relay" {
  var timetable = line_with_charge(900)
  expect timetable.book(hop(5, 4), 0) is none
}

test "a relay is booked down to its floor and no further" {
  var timetable = line_with_charge(202)
  expect timetable.book(hop(1, 2), 0) == 0
  expect timetable.book(hop(1, 2), 0) == 1
  expect timetable.book(hop(1, 0, each(Cargo.poll, Cargo.own_answer)), 0) is none
  expect timetable.turns(40) == orders([(1, :poll, [40, 41])])
}

test "a bundle costs one send, and is one turn" {
  var timetable = line_with_charge(201)
  expect timetable.book(hop(1, 0, :bundle([2, 3])), 0) == 0
  expect timetable.book(hop(1, 0, :bundle([4])), 0) is none
  expect timetable.turns(40) == orders([(1, :bundle([2, 3]), [40])])
}
