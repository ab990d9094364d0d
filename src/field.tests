fn with_shelters(entries: Str) -> Field {
  parse(`{"base": {"hears": {}}, "shelters": [` + entries + `]}`)
}

test "a field is read with its links one way, and with defaults" {
  field = parse(concat([
    `{"base": {"hears": {"mill": 70}}, "shelters": [`,
    `{"name": "school", "needs": "water", "hears": {"base": 100}},`,
    `{"name": "mill", "needs": "fuel", "hears": {}, "battery": 35, "reserve": 40,`,
    ` "fails_at": 9, "old_answer": "sand"}]}`,
  ]))

  expect field.names == ["base", "school", "mill"]
  expect field.links
    == [Link { speaker: 2, listener: 0, signal: 70 }, Link { speaker: 0, listener: 1, signal: 100 }]
  expect field.shelters == [
    Shelter { station: 1, needs: "water", battery: Battery { charge: 1000, reserve: 200 } },
    Shelter {
      station: 2,
      needs: "fuel",
      battery: Battery { charge: 350, reserve: 400 },
      fails_at: 9,
      old_answer: "sand",
    },
  ]
}

test "each name has to stand for one station" {
  mill = `{"name": "mill", "needs": "", "hears": {}}`
  expect with_shelters("{mill}, {mill}") fails Mistake.name_taken("mill")
  expect with_shelters(mill.replace("mill", "base")) fails Mistake.name_taken("base")
  expect with_shelters(mill.replace(`{}`, `{"mill": 9}`)) fails Mistake.hears_itself("mill")
  expect with_shelters(mill.replace(`{}`, `{"mil": 9}`)) fails Mistake.unknown_speaker(
    "mill",
    "mil",
  )
}

test "numbers out of range, blank names and misspelled fields are refused" {
  members = each(
    `"name": " ", "hears": {}`,
    `"name": "mill", "hears": {"base": 0}`,
    `"name": "mill", "hears": {}, "battery": 101`,
    `"name": "mill", "hears": {}, "reserve": -1`,
    `"name": "mill", "hears": {}, "fails_at": -1`,
    `"name": "mill", "hears": {}, "reserv": 50`,
  )
  expect with_shelters(`{"needs": "", ` + members + `}`) fails json.Error { .. }
}
