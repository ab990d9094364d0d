// Field files for the tests that run the command, written with a line for each station.
import json { Json }

// Whatever is none is left out of the file, so the program's own default applies.
pub data Entry {
  name: Text,
  needs: Text,
  hears: Map<Text, Int>,
  battery: Int? = none,
  reserve: Int? = none,
  fails_at: Int? = none,
  old_answer: Text? = none,
}

data BaseEntry { hears: Map<Text, Int> }
data FieldFile is Json { base: BaseEntry, shelters: List<Entry> }

pub fn field_file(base_hears: Str, shelters: List<Entry>) -> Text {
  json.encode(FieldFile { base: BaseEntry { hears: signals(base_hears) }, shelters })
}

pub fn shelter(
  name: Str,
  needs: Str,
  hears: Str,
  battery: Int? = none,
  reserve: Int? = none,
  fails_at: Int? = none,
  old_answer: Text? = none,
) -> Entry {
  Entry { name, needs, hears: signals(hears), battery, reserve, fails_at, old_answer }
}

// Reads whom a station hears. "base mill:50" is the base over a clear link, and the mill at 50%.
fn signals(hears: Str) -> Map<Text, Int> {
  var signals = Map<Text, Int>()
  for word in hears.words() {
    (name, percent) = word.cut(':')
    signals[name] = (percent else "100").to_int() else panic("a percentage")
  }

  signals
}

// The shelters NAME1, NAME2 and so on, which hear only one relay. Each is told from the others by
// how many of the goods it needs.
pub fn outposts(name: Str, count: Size, goods: Str, hears: Str) -> List<Entry> {
  List.filled_by(count, index => shelter("{name}{index + 1}", "{index + 2} {goods}", hears))
}

pub fn names(shelters: [Entry]) -> Text { shelters.map(entry => entry.name).join(" ") }

// The school is the only way to and from these shelters.
pub fn school_field(beyond: List<Entry>, battery: Int = 100) -> Text {
  field_file(
    base_hears: "school",
    [shelter("school", "water", hears: "base {names(beyond)}", battery)] + beyond,
  )
}

pub fn farms(count: Size) -> List<Entry> { outposts("farm", count, "tents", hears: "school") }

// The ridge hears the base and eight farms. The school carries its answers, until it fails.
pub fn ridge_field(battery: Int) -> Text {
  beyond = List.filled_by(8, index => shelter("farm{index + 1}", "food", hears: "ridge"))
  field_file(
    base_hears: "school",
    [
      shelter("school", "water", hears: "base ridge", fails_at: 43),
      shelter("ridge", "diesel", hears: "base {names(beyond)}", battery),
    ] + beyond,
  )
}

test "a field file has just what was written" {
  mill = shelter("mill", "diesel", hears: "base farm:50", battery: 9)
  expect field_file(base_hears: "", [mill])
    == `{"base":{"hears":{}},"shelters":[`
      + `{"name":"mill","needs":"diesel","hears":{"base":100,"farm":50},"battery":9}]}`
}
