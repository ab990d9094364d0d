// Which shelters have been reached. Nothing outside this module can mark one.
import ./protocol { Answer, Station }

pub type Roll {
  pub readonly bulletin: Int,
  pub readonly shelter_count: Size,
  pub readonly answers: List<Answer> = [],  // in order of arrival
}
  // Only acknowledgments of this bulletin are counted.
  claim every answer in @answers { answer.acknowledges == @bulletin }
  // Only shelters on the roster are counted.
  claim every answer in @answers { 1 <= answer.shelter <= @shelter_count }
  // No shelter is counted twice.
  claim every answer in @answers {
    @answers.count(other => other.shelter == answer.shelter) == 1
  }

pub type Verdict = counted | repeated | other_bulletin | stranger

pub fn Roll.new(bulletin: Int, shelter_count: Size) -> Roll {
  claim result.bulletin == bulletin and result.answers.is_empty()
  claim result.shelter_count == shelter_count

  Roll { bulletin, shelter_count }
}

// Whether this is an acknowledgment of this bulletin by a shelter on the roster.
pub spec fn Roll.accepts(self, answer: Answer) -> Bool {
  answer.acknowledges == @bulletin and 1 <= answer.shelter <= @shelter_count
}

pub fn Roll.has_reached(self, shelter: Station) -> Bool {
  @answers.any(answer => answer.shelter == shelter)
}

// The answers, in the roster's order.
pub fn Roll.reached(self) -> List<Answer> {
  claim is_permutation(result, @answers)
  claim every i in 1..result.size { result[i - 1].shelter <= result[i].shelter }

  @answers.sorted_by(answer => answer.shelter)
}

pub fn Roll.missing(self) -> List<Station> {
  claim every shelter: Station {
    result.has(shelter) == (1 <= shelter <= @shelter_count and not @has_reached(shelter))
  }

  claim every j in 0..result.size {
    every i in 0..j { result[i] < result[j] }
  }

  reached = Set.of(@answers.map(answer => answer.shelter))
  List<Station>
    .filled_by(@shelter_count, index => index + 1)
    .filter(shelter => not reached.has(shelter))
}

// Between them, the two lists have each shelter on the roster once, and nobody else.
pub proof fn each_shelter_is_listed_once(roll: Roll, station: Station) {
  claim roll.reached().count(answer => answer.shelter == station) + roll.missing().count_of(station)
    == if 1 <= station <= roll.shelter_count { 1 } else { 0 }

  prove roll.missing().count_of(station) == Int(roll.missing().has(station))
}

pub fn Roll.record(edit self, answer: Answer) -> Verdict {
  claim @bulletin == old @bulletin and @shelter_count == old @shelter_count

  // A shelter's first acknowledgment of this bulletin always counts, and nothing else does.
  claim (result is :counted) == (@accepts(answer) and not (old self).has_reached(answer.shelter))
  claim identical(@answers, if result is :counted { old @answers + [answer] } else { old @answers })
  claim (result is :counted | :repeated) == @accepts(answer)

  // One shelter's answer never marks another as reached, or takes its mark away.
  claim every other: Station {
    other == answer.shelter or @has_reached(other) == (old self).has_reached(other)
  }

  if answer.acknowledges != @bulletin { return :other_bulletin }
  if not 1 <= answer.shelter <= @shelter_count { return :stranger }
  if @has_reached(answer.shelter) { return :repeated }
  @answers.push(answer)
  :counted
}
