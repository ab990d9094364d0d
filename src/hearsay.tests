// Ways for a test to tell the base things, with no radios.
import ./protocol {
  Answer, Battery, Cargo, Charge, Contact, Frame, Reception, Signal, Slot, Station, Turn, Turns,
}
import ./survey { Survey }

pub const bulletin_number = 7

pub fn answer_from(
  shelter: Station,
  hears: [Station],
  charge: Charge = 1000,
  signal: Signal = 100,
) -> Answer {
  Answer {
    shelter,
    acknowledges: bulletin_number,
    needs: "water",
    sent_at: 10,
    battery: Battery { charge, reserve: 200 },
    heard: Map.of(hears, speaker => (speaker, Contact { slot: 5, signal })),
  }
}

// The answer as the base hears it from station 1.
pub fn arrival(answer: Answer) -> Reception {
  frame = Frame { message: :answer(Frozen.of(answer)), trail: [], turns: Frozen.of(Map()) }
  Reception {
    speaker: 1,
    contact: Contact { slot: answer.sent_at + 1, signal: 100 },
    frame: Frozen.of(frame),
  }
}

pub fn survey_after(shelter_count: Size, answers: [Answer]) -> Survey {
  var survey = Survey.new(bulletin_number, shelter_count, keep: 0)
  for answer in answers { survey.hear(arrival(answer)) }

  survey
}

// Orders in which each of these stations is to send a cargo in some slots.
pub fn orders(entries: List<(Station, Cargo, List<Slot>)>) -> Turns {
  var turns: Turns = Map()
  for (station, cargo, slots) in entries {
    for slot in slots { turns.get_or_insert(station, []).push(Turn { slot, cargo }) }
  }

  turns
}

pub fn slots_for(turns: Turns, station: Station, cargo: Cargo) -> List<Slot> {
  protocol.turns_of(turns, station).filter(turn => turn.cargo == cargo).map(turn => turn.slot)
}
