// A slot, and who was heard in it.
type Heard = List<(Slot, Station)>

// Sends this many frames in each of `slots`, and listens for the rest of the time.
fn run_station(station: Station, slots: [Slot], frames: Size) -> Heard {
  var heard: Heard = [], sent = 0
  while listen(station, slots.get(sent)) is some(wakeup) {
    for reception in wakeup.heard { heard.push((reception.contact.slot, reception.speaker)) }
    if slots.get(sent) == wakeup.now {
      frame = Frame { message: :call_sign, trail: [], turns: Frozen.of(Map()) }
      Air.send(station, List.filled(frames, Frozen.of(frame)))
      sent += 1
    }
  }

  heard
}

fn run_stations(
  links: [Link],
  slots: [List<Slot>],
  seed: Int = 1,
  frames: Size = 1,
) -> List<Heard> {
  with Air = Channel.new(slots.size, links, seed) {
    tasks.race(
      () => run_clock(0s, _ => {}),
      () => tasks.map_index(slots.size, station => run_station(station, slots[station], frames)),
    ).1
  }
}

fn link(speaker: Station, listener: Station) -> Link { Link { speaker, listener, signal: 100 } }

test "a link carries one way only" {
  expect run_stations([link(0, 1)], [[1], [5]]) == [[], [(1, 0)]]
}

test "a station hears nothing while it sends" {
  expect run_stations([link(0, 1), link(1, 0)], [[1, 2], [1]]) == [[], [(2, 0)]]
}

test "two at once jam each other only where both are heard, in any order of tasks" {
  links = [link(0, 2), link(1, 2), link(1, 3)]
  heard = simulate(only: [], () => run_stations(links, [[1, 2], [1], [], []]))
  expect heard == [[], [], [(2, 0)], [(1, 1)]]
}

test "a faint link loses its share, and the seed decides which" {
  links = [Link { speaker: 0, listener: 1, signal: 30 }]
  slots: List<List<Slot>> = [List.filled_by(1000, index => index + 1), []]
  heard = run_stations(links, slots)
  expect 250 <= heard[1].size <= 350
  expect heard == run_stations(links, slots)
  expect heard != run_stations(links, slots, seed: 2)
}

test "a listener gets all of a bundle or none, as often as it would get one frame" {
  links = [Link { speaker: 0, listener: 2, signal: 50 }, link(1, 2)]
  slots: List<List<Slot>> = [List.filled_by(100, index => index + 1), [10, 20, 30, 40], []]
  singles = run_stations(links, slots)[2]
  expect run_stations(links, slots, frames: 3)[2] == singles.flat_map(one => List.filled(3, one))
}
