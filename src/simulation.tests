import ./drill { Options, is_relayed, observe, shelter_at, sketch }
import ./field { Link }

test "an empty roster takes no rounds" { expect observe(sketch(0, "")).base.rounds == 0 }

test "a chain is discovered one hop in each round" {
  seen = observe(sketch(4, "0=1 1=2 2=3 3=4"))
  expect seen.reached() == [1, 2, 3, 4] and seen.base.rounds == 4
  expect seen.base.survey.roll.reached()[3].needs == "needs of 4"
}

test "a weak radio answers, and tells of whom it heard, but doesn't relay" {
  var valley = sketch(2, "0=1 1=2")
  shelter_at(edit valley, 1).battery.charge = 199
  seen = observe(valley)
  expect seen.reached() == [1]
  expect not seen.sent().any(sent => is_relayed(sent))
  expect seen.base.survey.chart.last_heard(2)?.listener == 1
}

test "distant paths are used at once, the same in any order of tasks" {
  valleys = sketch(6, "0=1 1=2 2=3 0=4 4=5 5=6")
  seen = simulate(only: [], () => observe(valleys))
  expect seen.reached() == [1, 2, 3, 4, 5, 6]
  expect seen.log.any(traffic => traffic.transmissions.map(sent => sent.speaker) == [3, 6])
  expect seen.log == observe(valleys).log
}

test "a shelter is found though it hears only a relay that can't hear it" {
  seen = observe(sketch(3, "0=1 0=2 1>3 3>2"))
  expect seen.base.survey.trails[3] == [0, 1, 3, 2]
}

test "a shelter that can't be heard gets the bulletin, but isn't reached" {
  seen = observe(sketch(2, "0=1 1>2"))
  expect seen.sent().any(sent => sent.frames[0].message is :poll(_) and sent.heard_by.has(2))
  expect seen.reached() == [1] and seen.base.survey.chart.last_heard(2) is none
}

test "a deaf shelter that repeats an old answer is heard, but isn't reached" {
  var valley = sketch(1, "1>0")
  shelter_at(edit valley, 1).old_answer = "nothing"
  seen = observe(valley)
  expect seen.reached().is_empty() and seen.base.survey.chart.last_heard(1)?.listener == 0
}

test "nobody on a one-way loop is asked to relay, since no battery there is known" {
  seen = observe(sketch(2, "0>1 1>2 2>0"))
  expect seen.reached().is_empty() and not seen.sent().any(sent => is_relayed(sent))
}

test "a weak radio answers once, however long the search for others goes on" {
  var valley = sketch(2, "0=1")
  shelter_at(edit valley, 1).battery.charge = 100
  expect observe(valley).sent().count(sent => sent.frames[0].message is :answer(_)) == 1
}

test "a radio that can no longer be heard isn't asked to check in until it's flat" {
  // Only 1 hears 2, and it fails. The search for 3 goes on and on.
  var valley = sketch(3, "0=1 0>2")
  valley.links.push(Link { speaker: 2, listener: 1, signal: 30 })
  shelter_at(edit valley, 1).fails_at = 40
  shelter_at(edit valley, 2).battery.charge = 230
  seen = observe(valley, Options { tries: 50 })
  expect seen.reached() == [1, 2]
  expect 230 - seen.sent().count(sent => sent.speaker == 2) >= 175
}

test "a census finds shelters whose call signs were all lost" {
  var valley = sketch(2, "0=1 1>2")
  valley.links.push(Link { speaker: 2, listener: 1, signal: 20 })
  runs = List.filled_by(40, seed => observe(valley, Options { seed }))
  unheard = runs.filter(
    seen => not seen.sent()
      .any(sent => sent.frames[0].message is :call_sign and sent.heard_by.has(1))
  )
  expect unheard.any(seen => seen.reached() == [1, 2])
}

test "the long way round is taken, whenever the short way's relay fails" {
  var ring = sketch(9, "0=1 1=2 2=3 3=4 4=5 0=6 6=7 7=8 8=9 9=3")
  shelter_at(edit ring, 1).fails_at = each(0..70)
  expect Set.of(observe(ring).reached()).has_all(Set.of([2, 3, 4, 5, 6, 7, 8, 9]))
}

test "a long way out is taken, though nobody on it can answer until the poll is through" {
  // Once 6 has failed, the poll has to go by 2, 3, 4 and 5, and all answers come home by 7.
  var valley = sketch(7, "0=6 6=5 5=4 4=3 0>2 2>3 5>7 7>0 7>1 1>4")
  shelter_at(edit valley, 6).fails_at = 70
  expect observe(valley).reached() == [1, 2, 3, 4, 5, 6, 7]
}

test "a second call is answered by two paths, and counted once" {
  seen = observe(sketch(4, "0=1 0=2 0=3 3>4 4>1 4>2"))
  copies =
    seen.heard_at_base().filter(frame => frame.message is :answer(answer) and answer.shelter == 4)
  expect copies.map(frame => frame.trail.map(stamp => stamp.station)).sorted()
    == [[0, 3, 4, 1], [0, 3, 4, 2]]
  expect seen.reached() == [1, 2, 3, 4]
}

test "many deaf shelters don't use up the relay that a live one needs" {
  var valley = sketch(23, "0=1 0=2 2>23 23>1")
  for deaf in 3..23 {
    valley.links.push(Link { speaker: deaf, listener: 1, signal: 100 })
  }

  shelter_at(edit valley, 1).battery.charge = 260
  expect observe(valley).reached() == [1, 2, 23]
}

test "deaf shelters don't take every call that a weak relay can afford" {
  // The live shelter hears only 2, so it can answer only when every relay calls out.
  live = each(3..=13)
  var valley = sketch(13, "0=1 0=2 2>{live}")
  for shelter in 3..=13 {
    valley.links.push(Link { speaker: shelter, listener: 1, signal: 100 })
  }

  shelter_at(edit valley, 1).battery.charge = 220
  expect observe(valley).reached() == [1, 2, live]
}

test "calls in vain don't cost the base a whole chain of relays" {
  var valley = sketch(80, "0=1 1=2 2=3 3=4 4=80")
  for deaf in 5..80 {
    valley.links.push(Link { speaker: deaf, listener: 4, signal: 100 })
  }

  for relay in 1..=4 { shelter_at(edit valley, relay).battery.charge = 260 }

  expect observe(valley).reached() == [1, 2, 3, 4, 80]
}

test "a live shelter in a deaf crowd is noticed, though few can check in" {
  // Relay 1 carries for twenty shelters, and only one of them hears the crowd.
  witness = each(3, 12, 22)
  var valley = sketch(100, "0=1 0=2 2>70")
  for near in 3..=22 { valley.links += sketch(100, "1={near}").links }
  for far in 23..=100 {
    valley.links.push(Link { speaker: far, listener: witness, signal: 100 })
  }

  shelter_at(edit valley, 1).battery.charge = 280
  expect observe(valley).reached().has(70)
}
