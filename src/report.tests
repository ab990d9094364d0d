import ./hearsay { answer_from, arrival }

fn logged(shelters: [Station]) -> List<Text> {
  frames = shelters.map(shelter => arrival(answer_from(shelter, [])).frame)
  sent = Transmission { speaker: 1, frames, heard_by: [0] }
  log_lines(Traffic { slot: 20, transmissions: [sent] }, ["base", "school", "mill", "farm"])
}

test "a bundle has one line in the log, with its names in the roster's order" {
  expect logged([3, 2]) == ["slot 20: school relays the answers of mill, farm; heard by base"]
  expect logged([3]) == ["slot 20: school relays the answer of farm; heard by base"]
}
