// Which shelters have been reached. Nothing outside this module can mark one.
import ./protocol { Answer, Station }

pub type Roll {
  pub readonly bulletin: Int,
  pub readonly answers: List<Answer> = [],  // in order of arrival
}
  // Only acknowledgments of this bulletin are counted.
  claim every answer in @answers { answer.acknowledges == @bulletin }
  // No shelter is counted twice.
  claim every answer in @answers {
    @answers.count(other => other.shelter == answer.shelter) == 1
  }

pub type Verdict = counted | repeated | other_bulletin

pub fn Roll.new(bulletin: Int) -> Roll {
  claim result.bulletin == bulletin and result.answers.is_empty()

  Roll { bulletin }
}

pub fn Roll.answer_of(self, shelter: Station) -> read Answer? {
  claim if result is some(answer) {
    answer.shelter == shelter and answer.acknowledges == @bulletin
  }

  claim (result is not none) == @has_reached(shelter)

  @answers.first_where(answer => answer.shelter == shelter)
}

pub fn Roll.has_reached(self, shelter: Station) -> Bool {
  @answers.any(answer => answer.shelter == shelter)
}

pub fn Roll.record(edit self, answer: Answer) -> Verdict {
  claim @bulletin == old @bulletin

  // A shelter's first acknowledgment of this bulletin always counts, and nothing else does.
  claim (result is :counted)
    == (answer.acknowledges == @bulletin and not (old self).has_reached(answer.shelter))
  claim identical(@answers, if result is :counted { old @answers + [answer] } else { old @answers })

  // One shelter's answer never marks another as reached, or takes its mark away.
  claim every other: Station {
    other == answer.shelter or @has_reached(other) == (old self).has_reached(other)
  }

  if answer.acknowledges != @bulletin { return :other_bulletin }
  if @has_reached(answer.shelter) { return :repeated }
  @answers.push(answer)
  :counted
}
