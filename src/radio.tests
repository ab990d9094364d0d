import ./hearsay { answer_from, orders }
import ./protocol { Bulletin, Stamp }

const mill = Shelter { station: 2, needs: "fuel", battery: Battery { charge: 50, reserve: 10 } }

// What the radio hears from station 1 in slot 20.
fn reception(message: Message, turns: List<(Station, Cargo, List<Slot>)>) -> Reception {
  frame = Frame {
    message,
    trail: [Stamp { station: 1, slot: 20 }],
    turns: Frozen.of(orders(turns)),
  }

  Reception { speaker: 1, contact: Contact { slot: 20, signal: 90 }, frame: Frozen.of(frame) }
}

fn poll() -> Message {
  :poll(Frozen.of(Bulletin { number: 7, text: "Boil water." }))
}

fn Radio.take_all_turns(edit self) -> Map<Slot, Frame> {
  var sent = Map<Slot, Frame>()
  while @next_turn() is some(slot) {
    frames = @speak(slot)
    expect frames.size <= 1
    for frame in frames { sent[slot] = frame.value }
  }

  sent
}

test "a radio that isn't called only signs on" {
  var radio = Radio.new(mill, 3, 6)
  radio.hear(reception(poll(), [(3, :poll, [21]), (3, :own_answer, [22])]))
  sent = radio.take_all_turns()
  expect sent.keys() == [2, 5, 8]
  expect sent.all((_, frame) => frame.message is :call_sign)
}

test "an answer has the bulletin's number, the needs, the battery and who was heard" {
  var radio = Radio.new(mill, 3, 6)
  radio.hear(reception(poll(), [(2, :own_answer, [25])]))
  sent = radio.take_all_turns()
  expect sent[25].trail == [
    Stamp { station: 1, slot: 20 },
    Stamp { station: 2, slot: 25, battery: Battery { charge: 47, reserve: 10 } },
  ]
  expect sent[25].message is :answer(answer)
    and answer.value == Answer {
      shelter: 2,
      acknowledges: 7,
      needs: "fuel",
      sent_at: 25,
      battery: Battery { charge: 47, reserve: 10 },
      heard: Map.of_pairs([(1, Contact { slot: 20, signal: 90 })]),
    }
}

test "a relay takes each turn that's still to come, once" {
  var radio = Radio.new(mill, 3, 6)
  for _ in 0..2 {
    radio.hear(reception(poll(), [(2, :poll, [19, 20, 21, 23])]))
  }

  expect radio.take_all_turns().keys() == [2, 5, 8, 21, 23]
}

test "an old answer acknowledges the previous bulletin" {
  var radio = Radio.new(Shelter { ..mill, old_answer: "sand" }, 3, 6)
  sent = radio.take_all_turns()
  expect sent[2].message is :answer(answer) and answer.acknowledges == 6 and answer.needs == "sand"
}

test "a radio falls silent when it fails or its battery is flat" {
  var failing = Radio.new(Shelter { ..mill, fails_at: 5 }, 3, 6)
  expect failing.take_all_turns().keys() == [2]

  var draining = Radio.new(Shelter { ..mill, battery: Battery { charge: 2, reserve: 10 } }, 3, 6)
  expect draining.take_all_turns().keys() == [2, 5]
}

// The mill is to carry the answers of 3, 4 and 5 in slots 22 and 24.
fn answer_to_carry(shelter: Station, needs: Str = "water") -> Reception {
  answer = Answer { ..answer_from(shelter, []), needs }
  var heard = reception(:answer(Frozen.of(answer)), [(2, :bundle([3, 4, 5]), [22, 24])])
  heard.frame.edit_value(frame => frame.trail.push(Stamp { station: shelter, slot: 20 }))
  heard
}

test "a bundle goes with whatever has arrived, each with its own trail, for one send's charge" {
  var radio = Radio.new(mill, 6, 6)
  for shelter in [5, 6, 3] { radio.hear(answer_to_carry(shelter)) }

  stamp = Stamp { station: 2, slot: 22, battery: mill.battery }
  expect radio.speak(22).map(frame => frame.value) == [5, 3].map(shelter => {
    heard = answer_to_carry(shelter).frame.value
    Frame { ..heard, trail: heard.trail + [stamp] }
  })

  expect radio.battery.charge == 49
}

test "an answer that arrives twice is bundled once, as it first came" {
  var radio = Radio.new(mill, 6, 6)
  for needs in ["rope", "sand"] { radio.hear(answer_to_carry(3, needs)) }

  expect radio.speak(22) is [frame] and frame.message is :answer(answer) and answer.needs == "rope"
}

test "an answer that's late for a bundle still goes with its repeat" {
  var radio = Radio.new(mill, 6, 6)
  radio.hear(answer_to_carry(3))
  expect radio.speak(22).size == 1

  radio.hear(Reception { ..answer_to_carry(4), contact: Contact { slot: 23, signal: 90 } })
  expect radio.speak(24).size == 2
}

test "an empty bundle isn't sent, and uses no charge" {
  var radio = Radio.new(mill, 6, 6)
  radio.hear(reception(poll(), [(2, :bundle([3, 4, 5]), [22])]))
  radio.hear(answer_to_carry(6))
  expect radio.speak(22).is_empty() and radio.battery == mill.battery
}
