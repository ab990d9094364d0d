# Roll Call by Relay

Delivers one bulletin to a field of simulated radios, and gathers each shelter's answer. The base starts with only a roster. It learns who hears whom from the replies, relays through radios that have battery to spare, and uses distant paths at the same time.

    stet build -o tmp/rollcall
    tmp/rollcall examples/valley.json "Boil all water."

```
Bulletin 1: Boil all water.
Reached 8 of 11 shelters in 11 rounds, by slot 194.

REACHED  NEEDS          BATTERY  OUT AND BACK
school   water for 120  87%      base > school > base
mill     diesel         71%      base > school > mill > school > base
farm     tarpaulins     58%      base > school > mill > farm > mill > school > base
clinic   insulin, ice   82%      base > clinic > base
chapel   40 blankets    67%      base > clinic > chapel > clinic > base
harbor   a pump         53%      base > clinic > chapel > harbor > chapel > clinic > base
lookout  nothing        43%      base > lookout > chapel > clinic > base
library  baby formula   11% low  base > library > base

NOT REACHED  LAST HEARD
quarry       at library in slot 31, where the battery is too low to relay
ferry        at harbor in slot 32
island       never
```

To watch each transmission, add `--log --pace 100ms`. Ctrl-C reports the answers so far, and `--help` lists the other options. The exit code is 0 if every shelter was reached, 1 if not, 2 for bad input, and 3 if the report couldn't be written.

## The field

A field is a JSON file, or `-` for standard input. It has a `base`, with just `hears`, and a list of `shelters`:

| Key | Meaning |
|-|-|
| `name`, `needs` | What the shelter is called, and what it will answer |
| `hears` | The stations that it hears, each with the percentage of transmissions that get through, as in `{"base": 100, "mill": 80}`. A link goes one way |
| `battery`, `reserve` | Percentages, 100 and 20 by default. A transmission uses 0.1% |
| `fails_at` | Optional: the time slot in which the radio falls silent for good |
| `old_answer` | Optional: an answer to the previous bulletin, which the radio is still sending |

## How it works

The base and each radio run as tasks that share one channel, in slots of time. Two transmissions that reach a station in one slot jam each other. The radios first send their call signs, and the base then polls in rounds. A poll carries the bulletin and a timetable, and an answer carries the shelter's needs, its battery and whom it has heard. When the known leads run out, the base has every relay call out, and it gives up after three such tries in a row find nothing new (`--tries`).

Every answer costs its relays some charge, so the batteries near the base limit how many shelters can be reached. A thousand shelters take a second or two to simulate.

| In src/ | What it has |
|-|-|
| protocol | What goes over the air |
| field, radio, air, simulation | The simulated world |
| base, planner, routes | The rounds, and the paths that they use |
| survey, chart, roll | What the base has learned |
| timetable | Which transmissions may go, and when |
| main, report | The command and its output |

## What's proved

- The base marks a shelter as reached exactly when it hears an answer in that shelter's name with this bulletin's number. That only the shelter itself makes such an answer, and only after hearing the bulletin, is tested.
- No shelter is counted twice, however many copies of its answer arrive.
- A timetable asks a radio to relay only if the base has a figure for its battery, and that figure still covers its reserve after all that it sends in the round. That the figure is never too hopeful, and that the radios are given that timetable and keep to it, is tested.
- In a timetable, two transmissions share a slot only if neither one's intended listeners are sending, or are known to hear the other. A link that the base hasn't learned can still cause a jam.
- A shelter's last sighting is the latest one on the base's chart. That the chart's times are true is tested.

The rest is only tested, including the routes, the report, and that a roll call ends. src/base.tests checks generated fields against what really went over the air. Over clear links, with relays that have ample charge, it expects exactly the shelters that a plain model can reach. Over faint links a shelter can be missed by chance.
