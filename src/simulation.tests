import ./air { Transmission }
import ./field { Link }
import ./protocol { Battery, Signal, Station }

// Builds a field from words such as "0=1", for two stations that hear each other, and "1>2", where
// only 2 hears 1.
fn sketch(shelter_count: Size, words: Str, signal: Signal = 100) -> Field {
  var links = List<Link>()
  for word in words.words() {
    [speaker, listener] =
      word.split_in(ascii_set("=>")).map(end => station_named(end)) else panic("two ends")
    links.push(Link { speaker, listener, signal })
    if word.has('=') {
      links.push(Link { speaker: listener, listener: speaker, signal })
    }
  }

  field_of(shelter_count, links)
}

fn station_named(name: Str) -> Station { name.to_int() else panic("a station's number") }

fn field_of(shelter_count: Size, take links: List<Link>) -> Field {
  shelters = List.filled_by(shelter_count, index => Shelter {
    station: index + 1,
    needs: "needs of {index + 1}",
    battery: Battery { charge: 1000, reserve: 200 },
  })

  Field { names: List.filled_by(shelter_count + 1, station => "{station}"), shelters, links }
}

fn Field.shelter(self, station: Station) -> edit Shelter { @shelters[station - 1] }

data Run { base: Base, log: List<Traffic> }

fn observe(field: Field, seed: Int = 1) -> Run {
  var log = List<Traffic>()
  setup = Setup { bulletin: Bulletin { number: 7, text: "Boil water." }, seed }
  outcome = run(field, setup, traffic => log.push(traffic))
  expect outcome.is_finished
  Run { base: outcome, log }
}

fn Run.reached(self) -> List<Station> {
  @base.survey.roll.answers.map(answer => answer.shelter).sorted()
}

fn Run.sent(self) -> List<Transmission> { @log.flat_map(traffic => traffic.transmissions) }

fn Transmission.is_relayed(self) -> Bool {
  match @frame.message {
    :call_sign => false
    :poll(_) => @speaker != 0
    :answer(answer) => answer.shelter != @speaker
  }
}

test "an empty roster takes no rounds" { expect observe(sketch(0, "")).base.rounds == 0 }

test "a chain is discovered one hop in each round" {
  seen = observe(sketch(4, "0=1 1=2 2=3 3=4"))
  expect seen.reached() == [1, 2, 3, 4] and seen.base.rounds == 4
  expect seen.base.survey.roll.answer_of(4)?.needs == "needs of 4"
}

test "a weak radio answers, and tells of whom it heard, but doesn't relay" {
  var valley = sketch(2, "0=1 1=2")
  valley.shelter(1).battery.charge = 199
  seen = observe(valley)
  expect seen.reached() == [1]
  expect not seen.sent().any(sent => sent.is_relayed())
  expect seen.base.survey.chart.last_heard(2)?.listener == 1
}

test "distant paths are used at once, the same in any order of tasks" {
  valleys = sketch(6, "0=1 1=2 2=3 0=4 4=5 5=6")
  seen = simulate(only: [], () => observe(valleys))
  expect seen.reached() == [1, 2, 3, 4, 5, 6]
  expect seen.log.any(traffic => traffic.transmissions.map(sent => sent.speaker) == [3, 6])
  expect seen.log == observe(valleys).log
}

test "a shelter is found though it hears only a relay that can't hear it" {
  seen = observe(sketch(3, "0=1 0=2 1>3 3>2"))
  expect seen.base.survey.trails[3] == [0, 1, 3, 2]
}

test "a shelter that can't be heard gets the bulletin, but isn't reached" {
  seen = observe(sketch(2, "0=1 1>2"))
  expect seen.sent().any(sent => sent.frame.message is :poll(_) and sent.heard_by.has(2))
  expect seen.reached() == [1] and seen.base.survey.chart.last_heard(2) is none
}

test "a deaf shelter that repeats an old answer is heard, but isn't reached" {
  var valley = sketch(1, "1>0")
  valley.shelter(1).old_answer = "nothing"
  seen = observe(valley)
  expect seen.reached().is_empty() and seen.base.survey.chart.last_heard(1)?.listener == 0
}

test "nobody on a one-way loop is asked to relay, since no battery there is known" {
  seen = observe(sketch(2, "0>1 1>2 2>0"))
  expect seen.reached().is_empty() and not seen.sent().any(sent => sent.is_relayed())
}

test "a weak radio answers once, however long the search for others goes on" {
  var valley = sketch(2, "0=1")
  valley.shelter(1).battery.charge = 100
  expect observe(valley).sent().count(sent => sent.frame.message is :answer(_)) == 1
}

test "a census finds shelters whose call signs were all lost" {
  var valley = sketch(2, "0=1 1>2")
  valley.links.push(Link { speaker: 2, listener: 1, signal: 20 })
  runs = List.filled_by(40, seed => observe(valley, seed))
  unheard = runs.filter(
    seen => not seen.sent().any(sent => sent.frame.message is :call_sign and sent.heard_by.has(1))
  )
  expect unheard.any(seen => seen.reached() == [1, 2])
}
