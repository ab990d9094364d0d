// Relay paths over the links that the base knows of. The way out and the way home are found
// separately, since a link may work in one direction only.
import graph
import ./budget { Budget }
import ./chart { Chart }
import ./doubts { Doubts }
import ./protocol { Contact, Signal, Station, base_station }
import ./seats { Seats, no_seats }
import ./survey { Survey }

pub data Hop { speaker: Station, listener: Station, repeats: Size }

// All that the choice of a way depends on.
pub type Router {
  chart: read Chart,
  doubts: read Doubts,
  budget: read Budget,
  seats: read Seats,
  // Each of these counts as if it had been suspected once more.
  shunned: read Set<Station> = nobody,
}

const nobody = Set<Station>()

pub fn Router.new(survey: Survey, budget: Budget, seats: Seats = no_seats) -> Router {
  Router { chart: survey.chart, doubts: survey.doubts, budget, seats }
}

// A listener may have no way to confirm a hop, so a hop over a faint link is simply repeated.
const acceptable_loss = 0.02
const max_repeats = 6

const sends_needed: List<Size> = List.filled_by(100, loss => count_sends(F64(loss) / 100.0))

fn count_sends(loss: F64) -> Size {
  var sends = 1, all_lost = loss
  while all_lost > acceptable_loss {
    sends += 1
    all_lost *= loss
  }

  sends
}

fn sends_for(signal: Signal) -> Size { sends_needed[100 - signal] }

pub fn repeats_for(signal: Signal) -> Size { min(sends_for(signal), max_repeats) }

pub const clear: Signal = 100

// The faintest link whose repeats make up for its losses.
const dependable: Signal = 100 - (sends_needed.count(sends => sends <= max_repeats) - 1)

// A way is as sure as its faintest link. These are the grades of way to look for, best first.
const grades: List<Signal> = [clear, dependable]

// The hops that take a poll to each of the targets that can be reached. They form a tree, and each
// comes after the hop that feeds it.
pub fn Router.way_out(self, targets: [Station], faintest: Signal = 1) -> List<Hop> {
  // A poll can't take a seat in a bundle.
  paths = Router { ..self, seats: no_seats }.cheapest_paths(base_station, none, faintest)
  var hops = Set<Hop>()
  for target in targets {
    if paths.path(target) is some(path) { hops.extend(@hops_along(path)) }
  }

  hops.keys()
}

// The cheapest tree comes last. A faint link in it may have lost the last poll, so a retry first
// goes by any surer ways.
pub fn Router.retry_ways_out(self, targets: [Station]) -> List<List<Hop>> {
  cheapest = @way_out(targets)
  @surer_ways_out(targets, cheapest) + [cheapest]
}

// A tree for each grade, with the targets for which that's the best grade, and better than `first`.
fn Router.surer_ways_out(self, targets: [Station], first: [Hop]) -> List<List<Hop>> {
  var signals = Map<Station, Signal>.of_pairs([(base_station, clear)])
  for hop in first {
    signals[hop.listener] = min(signals[hop.speaker], @signal_of(hop.speaker, hop.listener))
  }

  var trees = List<List<Hop>>()
  for grade in grades {
    unsure = targets.filter(target => signals.get(target) is some(signal) and signal < grade)
    if unsure.is_empty() { break }

    tree = @way_out(unsure, grade)
    for hop in tree { signals[hop.listener] = grade }

    trees.push(tree)
  }

  trees
}

// A relay with nothing left to spare can still take an answer to a station for which it has a seat
// free, in a bundle that's already paid for.
pub fn Router.way_home(self, shelter: Station, faintest: Signal = 1) -> List<Hop>? {
  paths = @cheapest_paths(shelter, base_station, faintest)
  @hops_along(try paths.path(base_station))
}

// A way home of the best grade, whatever it costs, if that's a better grade than `first` has.
pub fn Router.surer_way_home(self, first: [Hop]) -> List<Hop>? {
  for grade in grades {
    if first.all(hop => @signal_of(hop.speaker, hop.listener) >= grade) { break }
    if @way_home(first[0].speaker, grade) is some(way) { return way }
  }

  none
}

// A way home that leaves out some of the relays of `first`, if there's one that's worth its cost.
pub fn Router.other_way_home(self, first: [Hop]) -> List<Hop>? {
  shunned = Set.of(first[1..].map(hop => hop.speaker))
  other = try Router { ..self, shunned }.way_home(first[0].speaker)
  if other == first { none } else { other }
}

fn Router.cheapest_paths(
  self,
  start: Station,
  goal: Station?,
  faintest: Signal,
) -> graph.ShortestPaths {
  var search = graph.Search.new(1 << 30)  // This is only an upper bound, and takes no memory.

  // allow(slow-guard): the list has one item.
  search.start([graph.Step { to: start, cost: 0 }])
  while search.next() is some((speaker, _)) and goal != speaker {
    var price = airtime_price, is_spent = false
    if speaker != start {
      spare = @budget.spare(speaker)
      is_spent = spare == 0
      doubt = @doubts.weight(speaker) + Int(@shunned.has(speaker))
      price += battery_price(spare) + doubt_price * doubt
    }

    listeners = @chart.listeners(speaker)
    if is_spent {
      seated = listeners.filter((listener, _) => @seats.has(speaker, listener))
      offer_hops(edit search, seated, price, faintest)
    } else {
      offer_hops(edit search, listeners, price, faintest)
    }
  }

  search.paths
}

// A crowded field spends half of its time in this loop, so the test for a seat is kept out of it.
fn offer_hops(
  edit search: graph.Search,
  listeners: Map<Station, Contact>,
  price: Int,
  faintest: Signal,
) {
  for listener, contact in listeners {
    if contact.signal < faintest { continue }
    _ = search.relax(graph.Step { to: listener, cost: u32(price * sends_for(contact.signal)) })
  }
}

const airtime_price = 10
const doubt_price = 10 * airtime_price

// A send costs double from a radio with 20% to spare, and ever more as it nears its floor.
// A seat in its last bundle costs as much as that bundle did.
fn battery_price(spare: Int) -> Int {
  airtime_price * 20 * protocol.sends_per_percent / max(spare, 1)
}

fn Router.signal_of(self, speaker: Station, listener: Station) -> Signal {
  @chart.listeners(speaker)[listener].signal
}

fn Router.hops_along(self, path: graph.ShortestPath) -> List<Hop> {
  List.filled_by(path.edges.size, index => {
    speaker = Int(path.nodes[index])
    listener = Int(path.nodes[index + 1])
    Hop { speaker, listener, repeats: repeats_for(@signal_of(speaker, listener)) }
  })
}
