// Packs a round's answers into bundles. A bundle can't be given its slot until it's known what it
// has to wait for, so the charge is set aside first, and the slots are booked at the end.
import ./budget { Budget }
import ./protocol { BundleSize, Station }
import ./routes { Hop, Router }
import ./seats { LegId, Seats, no_seats }
import ./survey { Survey }
import ./timetable { Offset, Send, Timetable }

pub type Packing {
  pub readonly budget: Budget,  // what will be left once it has all been booked
  seats: Seats = no_seats,
  bundle_size: BundleSize,
  legs: List<Leg> = [],
}

// One hop of an answer or a bundle, and the bundles that have to wait for it at the next station.
data Leg { send: Send, repeats: Size, onward: List<LegId> = [] }

pub fn Packing.new(timetable: Timetable) -> Packing {
  Packing { budget: timetable.budget, bundle_size: timetable.bundle_size }
}

// Finds ways for the answers that are still to be packed.
pub fn Packing.router(self, survey: Survey) -> Router { Router(survey, @budget, @seats) }

// For each relay, its load once it has spent a part of what it could spare when this was made.
pub type Share { limits: Map<Station, Int> }

pub fn Packing.share(self, percent: Int) -> Share {
  limits = Map.of(
    @budget.estimates.keys(),
    relay => (relay, @budget.load(relay) + @budget.spare(relay) * percent / 100),
  )
  Share { limits }
}

// Only the relays that would have to be given another bundle count. A way may take one past its
// limit, so that even the smallest share pays for one bundle.
pub fn Packing.is_within(self, share: Share, way: [Hop]) -> Bool {
  joined = @find_seats(way)
  way[1..].all(hop => joined.has(hop) or @budget.load(hop.speaker) <= share.limits[hop.speaker])
}

// Sends a shelter's answer along its way. It goes alone at first, and then in bundles.
pub fn Packing.add(edit self, way: [Hop]) {
  shelter = way[0].speaker
  joined = @find_seats(way)
  var previous = @add_hop(way[0], :own_answer)
  for hop in way[1..] {
    leg = joined.get(hop) else @open_bundle(hop)
    @take_seat(leg, hop, shelter)
    @legs[previous].onward.push(leg)
    previous = leg
  }
}

// The shelter answers once, for anyone who may hear it.
pub fn Packing.add_without_way(edit self, shelter: Station) {
  _ = @add_leg(Send { speaker: shelter, cargo: :own_answer, audience: :anyone }, 1)
}

// The bundles that an answer on this way can join. Ways may pass two relays in either order, so it
// can't join one that's waiting for a bundle further along its way: each would wait for the other.
fn Packing.find_seats(self, way: [Hop]) -> Map<Hop, LegId> {
  shelter = way[0].speaker
  var joined = Map<Hop, LegId>(), later = Set<LegId>()
  for hop in reverse way[1..] {
    open = @seats.bundles(hop.speaker, hop.listener)
    seat = open.first_where(leg => not later.has(leg) and not @carries(leg, shelter)) else continue
    joined[hop] = seat
    @add_with_onward(seat, edit later)
  }

  joined
}

fn Packing.carries(self, leg: LegId, shelter: Station) -> Bool {
  @legs[leg].send.cargo is :bundle(shelters) and shelters.has(shelter)
}

fn Packing.add_with_onward(self, first: LegId, edit found: Set<LegId>) {
  var unvisited: List<LegId> = [first]
  while unvisited.pop() is some(leg) {
    if found.add(leg) { unvisited.extend(@legs[leg].onward) }
  }
}

fn Packing.open_bundle(edit self, hop: Hop) -> LegId {
  leg = @add_hop(hop, :bundle([]))
  if @legs[leg].repeats > 0 { @seats.open(hop.speaker, hop.listener, leg) }
  leg
}

fn Packing.take_seat(edit self, leg: LegId, hop: Hop, shelter: Station) {
  if edit @legs[leg].send.cargo is :bundle(shelters) {
    shelters.push(shelter)
    if shelters.size == @bundle_size { @seats.close(hop.speaker, hop.listener, leg) }
  }
}

fn Packing.add_hop(edit self, hop: Hop, cargo: protocol.Cargo) -> LegId {
  @add_leg(Send { speaker: hop.speaker, cargo, audience: :only([hop.listener]) }, hop.repeats)
}

// The leg gets as many of the repeats as its speaker can afford, which may be none.
fn Packing.add_leg(edit self, send: Send, most_repeats: Size) -> LegId {
  var repeats: Size = 0
  while repeats < most_repeats and @budget.spend(send.speaker, send.cargo) { repeats += 1 }

  @legs.push(Leg { send, repeats })
  @legs.size - 1
}

// Books the answers in the order that they were added, and each bundle as soon as all that it
// waits for has been booked. They all come after what the timetable has so far.
pub fn Packing.book(self, edit timetable: Timetable) {
  earliest: Offset = timetable.slots.size
  var awaited = List.filled(@legs.size, 0), ready = List.filled(@legs.size, earliest)
  for leg in @legs {
    for next in leg.onward { awaited[next] += 1 }
  }

  var due = List<LegId>.filled_by(@legs.size, id => id).filter(id => awaited[id] == 0).reversed()
  while due.pop() is some(id) {
    leg = @legs[id]
    done = timetable.book_repeats(leg.send, leg.repeats, ready[id])
    for next in reverse leg.onward {
      ready[next] = max(ready[next], done)
      awaited[next] -= 1
      if awaited[next] == 0 { due.push(next) }
    }
  }
}
