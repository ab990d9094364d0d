# Roll Call by Relay

After a storm, a relief crew needs every shelter to hear a bulletin and say what it needs. Many shelters are out of the base station's range, so other shelters' radios have to relay for them. This command simulates that roll call. The base starts with only a list of names, learns who hears whom from the replies, and spares the weak batteries. It ends with each shelter's answer, or with the last place that the shelter was heard.

## Your first roll call

Build the program from the top of this project.

```sh
stet build -o tmp/rollcall
```

A *field* is a JSON file that describes the radios. In this one, the base, a school, a mill and a farm stand in a line, and each hears only its neighbors. Save it as `tmp/village.json`.

```json
{
  "base": {"hears": {"school": 100}},
  "shelters": [
    {"name": "school", "needs": "water", "battery": 90, "hears": {"base": 100, "mill": 100}},
    {"name": "mill", "needs": "diesel", "battery": 12, "hears": {"school": 100, "farm": 80}},
    {"name": "farm", "needs": "tents", "hears": {"mill": 80}}
  ]
}
```

Now call its roll. The report counts time in *slots*, each long enough for one transmission. A *round* is one call from the base, together with the answers to it.

```console
$ tmp/rollcall tmp/village.json "Boil all water."
Bulletin 1: Boil all water.
Reached 2 of 3 shelters in 8 rounds, by slot 34.

REACHED  NEEDS   BATTERY  OUT AND BACK
school   water   88%      base > school > base
mill     diesel  11% low  base > school > mill > school > base

NOT REACHED  LAST HEARD
farm         at mill in slot 9, where the battery is too low to relay
```

The school relayed for the mill. Only the mill could have relayed for the farm, and its battery is too low. Change the mill's battery to 60, and all three are reached.

Add `--log --pace 100ms` to watch each transmission, or see `--help` for all the options. Ctrl-C, SIGTERM or SIGHUP stops the roll call and reports the answers so far, within five seconds even with 10,000 shelters. The exit code is 0 if every shelter was reached, 1 if some weren't, 2 for bad input, and 3 if the report couldn't be written.

## Writing a field

The base has only `hears`, and each shelter has the keys below. There's a larger field in examples/valley.json. To read a field from standard input, give `-` as its name.

| Key | Meaning |
|-|-|
| `name`, `needs` | These are what the shelter is called and what it will answer. |
| `hears` | This lists the stations that it hears, each with the percentage of transmissions that get through. A link goes one way only. It's *clear* at 100, and otherwise *faint*. |
| `battery` | This is its charge, which is 100% by default. Sending uses 0.1%, and listening is free. |
| `reserve` | Relaying never takes the battery below this, which is 20% by default. |
| `fails_at` | If this is given, the radio falls silent for good in that slot. |
| `old_answer` | If this is given, the radio is still sending that answer to the previous bulletin. |

## How the base calls the roll

All stations share one channel, so two transmissions that reach a station in the same slot jam each other. The radios begin by sending their call signs. In each round, the base then sends the bulletin with a timetable, which gives each radio its *turns*, the slots in which it is to send. Distant radios may be given the same slot. Each answer tells the base what a shelter needs, what its battery has left and whom it has heard, and so leads the base to shelters farther out.

The base looks for missing shelters in *tries*. A try is a few rounds that call more and more widely, until one finds something new. The widest round also asks for *check-ins*, in which shelters that have been reached answer again. Those show who is trying to answer, and which relays have failed.

## Reading the report

A shelter is reached only when its own answer to this bulletin comes back, so one that hears the bulletin but can't be heard isn't reached. LAST HEARD is the latest contact that the base heard or was told of, and `never` means that it knows of none.

The base can't know what a radio has spent since it was last heard, so BATTERY may be a range, such as `70-79%`. The upper figure is what the radio had left after its latest report. The lower figure takes off 0.1% for every turn that the base has given it since, and stops at 0. Both are rounded down.

A battery is `low` if the upper figure is at or below its reserve, and `maybe low` if only the lower one is. That's decided before rounding. If a missing shelter was last heard at such a place, its line says so.

## Saving charge

**`--bundle N` lets a relay send up to N other shelters' answers in one transmission.** At the default of 1, each answer costs each of its relays a transmission. These are averages over 40 fields of 120 shelters, from test/savings.py. Its stormy fields have faint links, part-used batteries and some radios that fail.

| | `--bundle 1` | `--bundle 2` | `--bundle 8` |
|-|-:|-:|-:|
| On a clear field, the busiest radio spends | 10.3% | 7.2% | 3.4% |
| On a stormy field, it spends | 21.3% | 17.4% | 10.7% |
| A fifth bulletin on those stormy batteries reaches | 61.1 | 76.9 | 95.2 |

Bundles save less where nearly every link is faint. The relays can then afford more retries and check-ins, so the other radios can spend more. On a grid of 1,089 with 70% links and one shelter out of range, the average battery loses 10% without bundles, and 13% at `--bundle 100`.

**`--keep P` stops relaying from taking any radio below P%,** or below its reserve if that's higher. P is a whole number from 0 to 100. Use it for routine bulletins, and leave it off for an urgent one. The routine ones pay for this by reaching fewer shelters, as they do here on the stormy fields at `--bundle 8`.

| The first six bulletins have | no `--keep` | `--keep 30` | `--keep 50` |
|-|-:|-:|-:|
| The first reaches | 112.5 | 112.2 | 95.2 |
| The sixth reaches | 84.3 | 49.7 | 17.4 |
| A seventh, with no `--keep`, reaches | 66.4 | 112.3 | 112.3 |

The report says that a battery is "being saved" if it isn't `low` or `maybe low`, but its lower figure is P% or less before rounding. If any shelter is missing, the report counts those batteries at its top, and suggests a lower `--keep`. That hint can be wrong either way. It appears even if the missing shelter is out of everyone's range, and it's left out if every battery ends above P%, though `--keep` may still have held back a retry.

## Limits

The base gives up after three tries in a row find nothing new, or as many as `--tries` says. It goes on longer to find a way round relays that have failed, but **it makes at most `--tries` plus three tries in a row** that neither reach a new shelter nor hear of a missing one at a new place. So it can miss a shelter that could have answered.

- **A faint link can fail by bad luck,** if the base knows of no clear way out and back. A lone shelter on a 50% link is missed in about one run of 20, and in one of 250 with `--tries 10`.
- **Several relays can fail together,** and the limit can come before the base has found them all. That's rare, and more tries mend most such cases, but not all.
- **The relays can be within a few percent of their reserves or `--keep`,** so that a lost call uses up what was needed. On a road of ten shelters with 3% to spare, one faint shortcut loses some of them in about half of the runs.

Raise `--tries` if a shelter that should be working isn't reached, and its links are faint or relays have failed. That won't help one that's deaf or out of everyone's range, or whose only relay is `low` or down to `--keep`. Nor will it reach shelters on a purely one-way loop, since a radio isn't asked to relay until it has reported its own battery.

More tries cost time and charge.

- **Every relay pays for every try.** In examples/valley.json, `--tries 10` reaches nobody new, takes 474 slots and not 194, and uses 8.9% of the mill's battery and not 3.3%.
- **A radio's own call signs, answers and check-ins can take it below its reserve, or below `--keep`.** Its check-ins stop once it may be 2% below the higher of those, and the last one can cost 0.6% more.
- **A shelter that hears the calls but is never heard has no such limit,** and the report can't show its battery. It spends at least 0.1% in each try that it answers, so `--tries 50` can run one at 5% flat.

The batteries near the base limit how many shelters can be reached, since every answer or bundle passes through them.

A thousand shelters take a second or two to simulate, unless they're crowded and some are missing. A town of 1,000 where all hear each other takes about two seconds if all answer. If one radio in ten fails, it takes 20 to 30 seconds, since each try in vain takes about three. A grid of 10,201 with faint links can take over two minutes.

## What's proved

`stet prove` proves the rules below, whatever `--bundle` and `--keep` are. Each is about the base or about one radio, whatever it hears.

**Who is reached**
- A shelter on the list is reached exactly when the base hears an answer in its name with this bulletin's number. The first such answer is kept unchanged, with the path that it came by.
- Every shelter is either reached or not reached, and is counted once.
- A radio answers only in its own name. It acknowledges this bulletin only after hearing it, and then with its own needs.
- A shelter's "last heard" is the latest time that the base heard it, or that an answer to this bulletin told of hearing it. A radio tells only of what it really heard.

**Relays and bundles**
- A relay passes on only what it heard, and changes nothing but to add itself to the path.
- A bundle has only other shelters' answers, none of them twice, and costs the same as any other transmission. The base takes every answer in a bundle that it hears.
- The base gives no turn for more answers than `--bundle`, and a radio keeps to that. The base's part is checked each time that it plans a transmission.
- Two radios are given the same slot only if, as far as the base knows, nobody who is meant to hear one of them can hear the other, or is sending. A link that the base hasn't learned can still cause a jam.

**Batteries**
- A radio reports its battery truly, and uses charge only to send. After its call signs, it sends only in turns that it has heard of.
- The base's estimate of a battery is a level that the radio reported, less at least 0.1% for every turn since. By the end, every turn has been counted, even after an interruption.
- A round asks a radio to relay only if that estimate covers both its reserve and `--keep` after all of its turns in the round.

The next two rules are about the real battery. They assume that each level the base has for a radio is true and came with one of its transmissions, and that after the first, the radio sends only in the base's turns, at most once in a slot.
- The estimate is never too high. So a radio that's asked to relay ends that round with at least its reserve, and at least `--keep`.
- What a reached radio really has left is within its BATTERY range, before rounding. If it's at or below its reserve, it's judged `low` or `maybe low`, and it's judged `low` only then.

**Giving up**
- The base keeps to the limit of `--tries` plus three, and makes a limited number of tries in all.

## What's only tested

Everything else is only tested, including these things.

- The field and the options are read correctly, and the report is printed correctly, and in time after a signal.
- The simulated air delivers each transmission whole and moves time forward, and the assumptions about the real battery hold across a whole field.
- Every shelter that can be reached is reached, apart from the cases under Limits.
- The base chooses good ways, packs bundles well, and names the right listeners for each transmission. Its check of a bundle's size never stops the program.
- A relay sends all of a bundle that has arrived, and a radio tells of the latest time that it heard each station.
- A battery's estimate comes from its latest report, and isn't needlessly low.
- Each try ends, a search in vain on a grid or in a town stays cheap, and check-ins stop where Limits says.

`stet test --scripts` runs the tests. Those in src/main*.tests run the command on small fields. Those in src/base.tests call the roll of generated fields, and judge it by an audit of what really went over the air and by plain models of who could have been reached. A long `stet test --for` may find one of the rare misses under Limits.

The scripts in test/ run the built program on large fields, and on the example above. Run slow/interrupt_anytime.py by hand to try each signal all through the largest roll calls.

## Finding your way in the code

NOTES.md lists the rules that a change has to keep.

| In src/ | What it has |
|-|-|
| main, report | The command and its output |
| field, radio, air, simulation | The simulated world |
| protocol | What goes over the air |
| base, loose_ends | The tries and rounds, and when to give up |
| planner, check_ins, routes, packing, seats | Who speaks in a round, by which ways, and in which bundles |
| budget, timetable | Which transmissions may go, and when |
| survey, roll, chart, gauges, doubts | What the base has learned of answers, links, batteries and failed radios |
| reserve | The proofs about a real battery |
