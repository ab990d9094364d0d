// What the crew reads. Names and needs come from outside, so control characters are replaced.
import printf
import unicode
import ./air { Traffic, Transmission }
import ./base { Base }
import ./gauges { Level }
import ./protocol { Answer, Station, base_station, sends_per_percent }
import ./survey { Survey }

pub fn summary(base: Base, names: [Text]) -> Text {
  survey = base.survey
  answers = survey.roll.reached()
  var text = "Bulletin {base.bulletin.number}: {printf.replace_control_chars(base.bulletin.text)}\n"
  text += "Reached {answers.size.with_commas()}"
  text += " of {survey.roll.shelter_count.with_noun("shelter", "shelters")}"
  text += " in {base.rounds.with_noun("round", "rounds")}, by slot {base.now}.\n"
  if not base.is_finished { text += "The roll call was interrupted.\n" }
  text += keep_hint(survey)
  text += section(
    ["REACHED", "NEEDS", "BATTERY", "OUT AND BACK"],
    answers.map(answer => reached_row(survey, names, answer)),
  )
  text += section(["NOT REACHED", "LAST HEARD"], survey.roll.missing()
    .map(shelter => [names[shelter], last_heard(survey, names, shelter)]))
  text
}

// The base can't know whom it would have reached without --keep, so this is only a hint.
fn keep_hint(survey: Survey) -> Text {
  saved = survey.roll.answers.count(answer => is_being_saved(survey, answer.shelter))
  if saved == 0 or survey.roll.missing().is_empty() { return "" }

  batteries = saved.with_noun("battery", "batteries")
  percent = survey.gauges.keep / sends_per_percent
  "--keep {percent} is saving {batteries}, so a lower --keep may reach more shelters.\n"
}

fn is_being_saved(survey: Survey, shelter: Station) -> Bool {
  level = survey.gauges.level(shelter)
  level.warning() is none and level.least <= survey.gauges.keep
}

fn section(headings: List<Text>, take rows: List<List<Text>>) -> Text {
  if rows.is_empty() { return "" }
  rows.insert(0, headings)
  "\n{unicode.format_table(rows, [])}"
}

fn reached_row(survey: Survey, names: [Text], answer: Answer) -> List<Text> {
  trail = survey.trails[answer.shelter] + [base_station]
  [
    names[answer.shelter],
    answer.needs,
    battery_level(survey.gauges.level(answer.shelter)),
    list_names(names, trail, " > "),
  ]
}

fn battery_level(level: Level) -> Text {
  (least, most) = (level.least / sends_per_percent, level.most / sends_per_percent)
  figures = if least == most { "{most}%" } else { "{least}-{most}%" }
  match level.warning() {
    some(:low) => "{figures} low"
    some(:maybe_low) => "{figures} maybe low"
    none => figures
  }
}

fn last_heard(survey: Survey, names: [Text], shelter: Station) -> Text {
  last = survey.chart.last_heard(shelter) else return "never"
  place = "at {names[last.listener]} in slot {last.slot}"
  if last.listener == base_station { return place }
  match survey.gauges.level(last.listener).warning() {
    some(:low) => "{place}, where the battery is too low to relay"
    some(:maybe_low) => "{place}, where the battery may be too low to relay"
    none if is_being_saved(survey, last.listener) => "{place}, where the battery is being saved"
    none => place
  }
}

// A line for each transmission. Those that went out at once have the same slot.
pub fn log_lines(traffic: Traffic, names: [Text]) -> List<Text> {
  traffic.transmissions.map(sent => {
    hearers = if sent.heard_by.is_empty() {
      "nobody"
    } else {
      list_names(names, sent.heard_by, ", ")
    }

    var line =
      "slot {traffic.slot}: {names[sent.speaker]} {action(sent, names)}; heard by {hearers}"
    if not sent.jammed_at.is_empty() {
      line += "; jammed at {list_names(names, sent.jammed_at, ", ")}"
    }

    printf.replace_control_chars(line)
  })
}

fn action(sent: Transmission, names: [Text]) -> Text {
  match sent.frames[0].message {
    :call_sign => "signs on"
    :poll(bulletin) if sent.speaker == base_station => "sends bulletin {bulletin.number}"
    :poll(bulletin) => "relays bulletin {bulletin.number}"
    :answer(answer) if answer.shelter == sent.speaker => "answers bulletin {answer.acknowledges}"
    :answer(_) => {
      shelters = sent.frames.filter_map(frame => {
        if frame.message is :answer(answer) { answer.shelter } else { none }
      })

      noun = if shelters.size == 1 { "answer" } else { "answers" }
      "relays the {noun} of {list_names(names, shelters.sorted(), ", ")}"
    }
  }
}

fn list_names(names: [Text], stations: [Station], separator: Str) -> Text {
  stations.map(station => names[station]).join(separator)
}
