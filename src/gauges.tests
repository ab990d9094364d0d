import ./hearsay { orders }

fn reading(slot: Slot, charge: protocol.Charge) -> Reading {
  Reading { shelter: 1, slot, battery: Battery { charge, reserve: 200 } }
}

test "a report that comes after its round has closed doesn't refund the turns since" {
  var gauges = Gauges.new(keep: 0)
  is_first_report = each(false, true)
  if not is_first_report { gauges.note(reading(10, 500)) }
  gauges.count_turns(orders([(1, :poll, [20, 21, 22])]))
  gauges.note(reading(20, 499))
  expect gauges.estimates()[1].charge <= 496
  expect gauges.level(1).most == 498

  gauges.note(reading(23, 496))
  gauges.count_turns(orders([(1, :own_answer, [23])]))
  expect gauges.estimates()[1].charge == 495
}

test "a warning begins exactly at the reserve" {
  expect Level { least: 201, most: 209, reserve: 200 }.warning() is none
  expect Level { least: 200, most: 201, reserve: 200 }.warning() == :maybe_low
  expect Level { least: 200, most: 200, reserve: 200 }.warning() == :low
}

test "keeping charge can raise the floor for planning, but not the reserve for warnings" {
  (keep, spare) = each((0, 300), (199, 300), (201, 299), (500, 0), (1000, 0))
  var gauges = Gauges.new(keep)
  gauges.note(reading(10, 500))
  expect gauges.estimates()[1].spare() == spare
  expect gauges.level(1).warning() is none
}

test "a relay is written off at the charge to keep, and left in peace 2% below it" {
  var gauges = Gauges.new(keep: 500)
  gauges.note(reading(10, 505))
  turns = each(1..30)
  gauges.count_turns(orders([(1, :own_answer, List.filled_by(turns, turn => 10 + turn))]))
  expect gauges.written_off().has(1) == (turns == 5)
  expect gauges.due_to_check_in().has(1) == (turns < 25)
}
