import ./gauges { Estimate }
import ./protocol { Charge }

// Each link is a speaker, its listener and the signal between them.
fn chart_of(links: [(Station, Station, Signal)]) -> Chart {
  var chart = Chart.new()
  for (speaker, listener, signal) in links {
    chart.note(listener, speaker, Contact { slot: 0, signal })
  }

  chart
}

// The charges are those of stations 1, 2 and so on.
fn budget_of(charges: [Charge]) -> Budget {
  var estimates = Map<Station, Estimate>()
  for index, charge in charges { estimates[index + 1] = Estimate { charge, floor: 200 } }

  Budget.new(estimates)
}

fn describe(hops: List<Hop>?) -> Text {
  found = hops else return "no way"
  found.map(hop => "{hop.speaker}{">".repeat(hop.repeats)}{hop.listener}").join(" ")
}

fn router(
  chart: Chart,
  budget: Budget,
  seats: Seats = no_seats,
  doubts: Doubts = no_doubts,
) -> Router {
  Router { chart, doubts, budget, seats }
}

const no_doubts = Doubts.new()

fn seats_on(links: [(Station, Station)]) -> Seats {
  var open = no_seats
  for (speaker, listener) in links { open.open(speaker, listener, 0) }

  open
}

fn home_from_3(chart: Chart, charges: [Charge]) -> Text {
  describe(router(chart, budget_of(charges)).way_home(3))
}

test "the way home needn't be the way out" {
  chart = chart_of([(0, 1, 100), (1, 3, 100), (3, 2, 100), (2, 0, 100)])
  expect describe(router(chart, budget_of([900, 900])).way_out([3])) == "0>1 1>3"
  expect home_from_3(chart, [900, 900]) == "3>2 2>0"
}

test "the stronger battery relays, and one at its floor never does" {
  chart = chart_of([(3, 1, 100), (3, 2, 100), (1, 0, 100), (2, 0, 100)])
  expect home_from_3(chart, [900, 300]) == "3>1 1>0"
  expect home_from_3(chart, [300, 900]) == "3>2 2>0"
  expect home_from_3(chart, [200, 100]) == "no way"
}

test "a longer way spares a battery that's nearly at its floor" {
  chart = chart_of([(3, 1, 100), (1, 0, 100), (3, 4, 100), (4, 2, 100), (2, 0, 100)])
  expect home_from_3(chart, [250, 900, 900, 900]) == "3>4 4>2 2>0"
}

test "a faint link is avoided, or else repeated" {
  chart = chart_of([(3, 0, 75), (3, 1, 100), (1, 0, 100)])
  expect home_from_3(chart, [900]) == "3>1 1>0"
  expect home_from_3(chart, [100]) == "3>>>0"
}

test "the way out shares its hops, and leaves out whom it can't reach" {
  chart = chart_of([(0, 1, 100), (1, 2, 100), (1, 3, 100), (3, 4, 100)])
  expect describe(router(chart, budget_of([900, 900, 100])).way_out([4, 3, 2])) == "0>1 1>3 1>2"
}

test "a doubted relay is a last resort" {
  chart = chart_of([(3, 1, 100), (1, 0, 100), (3, 4, 100), (4, 2, 100), (2, 0, 100)])
  doubted = doubts.suspecting(1)
  expect describe(router(chart, budget_of([900; 4]), doubts: doubted).way_home(3)) == "3>4 4>2 2>0"
  expect describe(router(chart, budget_of([900]), doubts: doubted).way_home(3)) == "3>1 1>0"
}

test "a relay with nothing to spare takes an answer only where it has a seat, as a last resort" {
  chart = chart_of([(3, 1, 100), (1, 0, 100), (1, 2, 100), (2, 0, 100), (3, 4, 100), (4, 0, 100)])
  (spent, fresh) = (budget_of([200, 900, 900, 200]), budget_of([200, 900, 900, 900]))
  expect describe(router(chart, spent, seats_on([(1, 2)])).way_home(3)) == "3>1 1>2 2>0"
  expect describe(router(chart, fresh, seats_on([(1, 0), (1, 2)])).way_home(3)) == "3>4 4>0"
}

test "a seat is of no use to a poll" {
  chart = chart_of([(0, 1, 100), (1, 3, 100)])
  expect router(chart, budget_of([200]), seats_on([(1, 3)])).way_out([3]).is_empty()
}

// Station 3 has a long clear way by 4, 2 and 1, a shorter one of 48% by 5, and a shortcut.
fn chart_with_shortcut(signal: Signal) -> Chart {
  links: List<(Station, Station, Signal)> = [
    (3, 4, 100),
    (4, 2, 100),
    (2, 1, 100),
    (1, 0, 100),
    (3, 5, 48),
    (5, 0, 100),
    (3, 0, signal),
  ]
  chart_of(links + links.map(((from, to, strength)) => (to, from, strength)))
}

test "a surer way is clear if it can be, and otherwise has repeats enough for each link" {
  (signal, first_charge, out, home) = each(
    (47, 205, "0>1 1>2 2>4 4>3", "3>4 4>2 2>1 1>0"),
    (99, 205, "0>1 1>2 2>4 4>3", "3>4 4>2 2>1 1>0"),
    (47, 200, "0>5 5>>>>>>3", "3>>>>>>5 5>0"),
    (48, 200, "", "no way"),
    (100, 205, "", "no way"),
  )
  (chart, budget) = (chart_with_shortcut(signal), budget_of([first_charge, 900, 900, 900, 900]))
  ways = router(chart, budget)
  trees = ways.surer_ways_out([3], ways.way_out([3]))
  expect describe(trees.flat_map(tree => tree)) == out

  first = ways.way_home(3) else panic("there's a shortcut")
  expect first.size == 1
  expect describe(ways.surer_way_home(first)) == home
}
