// Ways for a test to tell the base things, with no radios.
import ./protocol { Answer, Battery, Charge, Contact, Frame, Reception, Signal, Station }
import ./survey { Survey }

pub const bulletin_number = 7

pub fn answer_from(
  shelter: Station,
  hears: [Station],
  charge: Charge = 1000,
  signal: Signal = 100,
) -> Answer {
  Answer {
    shelter,
    acknowledges: bulletin_number,
    needs: "water",
    sent_at: 10,
    battery: Battery { charge, reserve: 200 },
    heard: Map.of(hears, speaker => (speaker, Contact { slot: 5, signal })),
  }
}

// The answer as the base hears it from station 1.
pub fn arrival(answer: Answer) -> Reception {
  frame = Frame { message: :answer(Frozen.of(answer)), trail: [], turns: Frozen.of(Map()) }
  Reception {
    speaker: 1,
    contact: Contact { slot: answer.sent_at + 1, signal: 100 },
    frame: Frozen.of(frame),
  }
}

pub fn survey_after(shelter_count: Size, answers: [Answer]) -> Survey {
  var survey = Survey.new(bulletin_number, shelter_count)
  for answer in answers { survey.hear(arrival(answer)) }

  survey
}
