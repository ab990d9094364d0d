# Roll Call by Relay

Delivers one bulletin to a field of simulated radios, and gathers each shelter's answer. The base starts with only a roster. It learns who hears whom from the replies, relays through radios that have battery to spare, and uses distant paths at the same time.

    stet build -o tmp/rollcall
    tmp/rollcall examples/valley.json "Boil all water."

```
Bulletin 1: Boil all water.
Reached 8 of 11 shelters in 11 rounds, by slot 194.

REACHED  NEEDS          BATTERY  OUT AND BACK
school   water for 120  87%      base > school > base
mill     diesel         71%      base > school > mill > school > base
farm     tarpaulins     57-58%   base > school > mill > farm > mill > school > base
clinic   insulin, ice   82%      base > clinic > base
chapel   40 blankets    67%      base > clinic > chapel > clinic > base
harbor   a pump         53%      base > clinic > chapel > harbor > chapel > clinic > base
lookout  nothing        43%      base > lookout > chapel > clinic > base
library  baby formula   11% low  base > library > base

NOT REACHED  LAST HEARD
quarry       at library in slot 31, where the battery is too low to relay
ferry        at harbor in slot 32
island       never
```

To watch each transmission, add `--log --pace 100ms`. Ctrl-C, SIGTERM or SIGHUP reports the answers so far, within five seconds even on a field of 10,000. `--help` lists the other options. The exit code is 0 if every shelter was reached, 1 if not, 2 for bad input, and 3 if the report couldn't be written.

## Saving charge with `--bundle`

By default, every answer costs each of its relays a transmission. With `--bundle N`, a relay may send up to N other shelters' answers in one, which fills one slot, uses 0.1% and counts as one turn. So a relay with 0.5% to spare can carry ten answers at `--bundle 2`. N is at least 1, which is the default.

A radio's own answer still goes alone, and each relay repacks what it carries. A bundle goes in its turn with whatever has arrived, and isn't sent if that's nothing. A listener gets all of it or none. The report keeps its form, with each shelter's own path, and the log has one line for a bundle, with its names in the roster's order:

    slot 107: clinic relays the answers of chapel, harbor, lookout; heard by base, chapel

These are the means over 40 fields of 120 shelters, as test/savings.py measures them. On its stormy fields, half of the links are faint, some go one way, batteries start at 30 to 100%, and one radio in 20 fails.

| | `--bundle 1` | `--bundle 2` | `--bundle 8` |
|-|-:|-:|-:|
| Clear: the busiest radio spends | 10.3% | 7.2% | 3.4% |
| Clear: shelters reached | 119.2 | 119.2 | 119.2 |
| Stormy: the busiest radio spends | 21.3% | 17.4% | 10.7% |
| Stormy: shelters reached | 111.7 | 112.1 | 112.5 |
| Stormy: reached by a fifth bulletin on the same batteries | 61.1 | 76.9 | 95.2 |

Bundles save less where nearly every link is faint. The relays can then afford more retries and check-ins, so the other radios can spend more than they would have. On a grid of 1,089 with 70% links and one shelter out of range, the mean battery loses 10% without bundles, and 13% at `--bundle 100`.

## Keeping charge back with `--keep`

Routine bulletins wear the relays down. Send them with `--keep P`, and relaying takes no radio below P%. Then leave the option off for an urgent bulletin, which can use what was kept. P is a whole percentage from 0 to 100. A radio's reserve still holds if it's higher than P, so the default of 0 changes nothing.

The base counts what each radio has to spare from P%, in choosing its paths, retries and check-ins. A radio at or below P% still gets the bulletin and answers, and is then left in peace. Its own call signs, answers and check-ins can take a radio below P%, just as they can below its reserve (see Limits).

BATTERY still goes by each radio's own reserve, so one at 45% isn't marked `low` at `--keep 50`. If a missing shelter was last heard at a place whose battery has no mark, but whose lower figure is P% or less before rounding, its line says so. A lower `--keep` may reach it.

    farm         at school in slot 10, where the battery is being saved

But a shelter that `--keep` left out may just as well read `never`. So if any shelter is missing, and any reached radio's battery is being saved by that same test, the report counts those batteries at its top:

    --keep 50 is saving 2 batteries, so a lower --keep may reach more shelters.

That's a hint, and it can be wrong either way, since the base can't know whom it would have reached. It appears even if the only missing shelter is out of everyone's range. And it's left out if every battery ends above P%, though `--keep` may still have held back the retries that would have reached someone.

The routine bulletins pay for this, by reaching fewer. These are the mean numbers reached on the stormy fields above, at `--bundle 8` and on the same batteries:

| The first six bulletins have | no `--keep` | `--keep 30` | `--keep 50` |
|-|-:|-:|-:|
| The first reaches | 112.5 | 112.2 | 95.2 |
| The sixth reaches | 84.3 | 49.7 | 17.4 |
| A seventh, with no `--keep`, reaches | 66.4 | 112.3 | 112.3 |

## Reading the batteries

The base can't know what a radio has spent since it was last heard from, so BATTERY gives a range, as in `70-79%`. The upper figure is what the radio had left once it had sent its latest report. The lower is that, less 0.1% for every later turn that the base gave it, taken or not, and is never below 0. After Ctrl-C, that includes every turn of the round that was under way. Both are rounded down, and if they're then equal, just one is shown.

A battery is `low` if the upper figure is at or below its reserve, and otherwise `maybe low` if the lower one is. That's decided before rounding, so `19-20% low` and `20% maybe low` can both appear. If a missing shelter was last heard at such a place, its line says that the battery there is, or may be, too low to relay.

## Limits, and when to raise `--tries`

The base gives up after three tries in a row find nothing new (`--tries`). It goes on longer to route round relays that have fallen silent, but **it makes at most `--tries` plus three tries in a row** that neither reach a new shelter nor hear of a missing one at a new place. So it can miss a shelter that could have answered:
- **Over faint links,** by bad luck, if the base knows of no clear way to it and back. A lone shelter on a 50% link is missed in about one run of 20, and in one of 250 with `--tries 10`.
- **Over clear links,** rarely, if several relays have failed and the limit comes before the base has found them all. More tries mend most such cases, but not all.
- **When the relays are within a few percent of their reserves or `--keep`,** since a call that's lost can use up what was needed. On a road of ten with 3% to spare, one faint shortcut loses shelters in about half of the runs.

Raise `--tries` if a shelter that you expect to be working isn't reached, and its links are faint or relays have failed. It won't help a shelter that's deaf or out of everyone's range, or whose only relay is `low` or down to `--keep`. Nor will it reach shelters on a purely one-way loop, where none can answer without another's help, since a radio isn't asked to relay until it has reported its battery.

More tries cost time and charge:
- **Every relay pays for every try.** In the valley above, `--tries 10` reaches nobody new, takes 474 slots and not 194, and uses 8.9% of the mill's battery and not 3.3%. Relaying never takes a radio below its reserve.
- **A reached radio's own check-ins can take it below its reserve.** They stop once it may be 2% below, and the last can cost 0.6% more. The report then marks it `low` or `maybe low`. If `--keep` is higher than the reserve, the 2% is counted from that, but the marks aren't.
- **A shelter that hears the base's calls but is never heard has no such limit,** and the report can't show its battery. It spends at least 0.1% in each try that it answers, so `--tries 50` can run one at 5% flat.

## The field

A field is a JSON file, or `-` for standard input. It has a `base`, with just `hears`, and a list of `shelters`:

| Key | Meaning |
|-|-|
| `name`, `needs` | What the shelter is called, and what it will answer |
| `hears` | The stations that it hears, each with the percentage of transmissions that get through, as in `{"base": 100, "mill": 80}`. A link goes one way |
| `battery`, `reserve` | Percentages, 100 and 20 by default. A transmission uses 0.1% |
| `fails_at` | Optional: the time slot in which the radio falls silent for good |
| `old_answer` | Optional: an answer to the previous bulletin, which the radio is still sending |

## How it works

The base and each radio run as tasks that share one channel, in slots of time. Two transmissions that reach a station in one slot jam each other. The radios first send their call signs, and the base then polls in rounds. A poll carries the bulletin and a timetable, and an answer carries the shelter's needs, its battery and whom it has heard. A first call takes the cheapest way, and a later one also takes a clear way, however long, if one is known. When the known leads run out, the base has every relay call out, and it repeats such tries as Limits above says. Each try ends with check-ins, which show who is trying to answer and which relay has failed.

Every answer or bundle costs its relays some charge, so the batteries near the base limit how many shelters can be reached. A thousand shelters take a second or two to simulate, unless they're crowded and some are missing. A town of 1,000 where all hear each other takes about two seconds if all answer, and about 20 seconds if one radio in ten fails, since each try in vain then takes about three seconds. A grid of 10,201 with faint links takes over two minutes.

| In src/ | What it has |
|-|-|
| protocol | What goes over the air |
| field, radio, air, simulation | The simulated world |
| base, planner, routes, packing | The rounds, and the paths and bundles that they use |
| survey, chart, gauges, roll | What the base has learned |
| loose_ends | What it has yet to clear up before it gives up |
| budget, timetable | Which transmissions may go, and when |
| reserve | The proofs that the base's figures protect a real battery, and are true of it |
| main, report | The command and its output |

## What's proved

Each proof is about the base or about one radio, whatever it hears and whatever `--bundle` and `--keep` are. What joins them is only tested: reading the field and the options, printing the report, and that the simulated air delivers each transmission whole and unchanged and moves time forward. Below, a *turn* is a slot in which the base has told a radio to send.

**Who is reached**
- A shelter on the roster is reached exactly when the base hears an answer in its name with this bulletin's number. The first such answer is kept unchanged, and no shelter is counted twice.
- A radio answers only in its own name. It acknowledges this bulletin only after hearing it, and then with its own needs.
- Every shelter is on just one of the two lists, reached or not reached, and is there once.

**Relays and bundles**
- A relay passes on only what it heard. It changes nothing, apart from adding itself to the path.
- The base takes every answer in a bundle that it hears. A shelter's path is the one that came with its counted answer.
- A bundle has only other shelters' answers, none of them twice, and costs the same as any other transmission.
- The base gives no turn for more answers than `--bundle`, and a radio keeps to the limit of the turns that it's given. The base's part is checked each time that it plans a transmission, and that the check never stops the program is only tested. So are how well answers are packed, and that a bundle takes all that has arrived.

**Batteries**
- The base's estimate of a battery is a level that the radio reported, less at least 0.1% for every turn from then on. By the end, every turn has been counted, even if the roll call was interrupted.
- A round asks a radio to relay only if that estimate still covers both its reserve and `--keep` after all of its turns in the round.
- A radio reports its battery truly, and uses charge only to send. Apart from signing on, it sends only in turns that it has heard of, and it passes the turns on unchanged.

The next two rules are about the real battery (src/reserve.stet). They assume that each level the base has for a radio is true and came with one of its transmissions, and that after the first, the radio sends only in the base's turns, once in a slot at most. That this holds across a whole field is only tested.
- The estimate is never too high. So a radio that's asked to relay ends that round with at least its reserve, and at least `--keep`. Its own check-ins in later rounds can still take it lower (see Limits).
- What a reached radio really has left is within its BATTERY range, before rounding. If it's at or below its reserve, it's judged `low` or `maybe low`, and it's judged `low` only then.

That the estimate and the range come from the latest report, and aren't needlessly low, is only tested.

**Sharing the air**
- Two radios are given the same slot only if, as far as the base knows, nobody who is meant to hear one of them can hear the other, or is sending. Choosing who is meant to hear is only tested. A link that the base hasn't learned can still cause a jam.

**Last heard**
- A shelter's "last heard" is the latest time that the base heard it, or that an answer to this bulletin told of hearing it.
- A radio tells only of what it really heard. That it tells of the latest time is only tested.

**Ending**
- Whatever it hears, the base makes at most `--tries` plus three tries in a row that add neither to the shelters reached nor to the places where missing ones have been heard. Those can only rise so often, so it makes a limited number of tries in all. That each try ends, and what it costs, are only tested.

## What's tested

The rest is only tested, including the routes, how far check-ins can take a radio below its reserve or `--keep`, and the report. So is reaching every shelter that can be reached, with the exceptions under Limits above, and that a signal gets the report out in time.

src/base.tests calls the roll of generated fields of up to 120 shelters, and of some in which a full battery is worn down to its reserve. src/audit.tests judges each by what really went over the air: every send, every round's turns against the real batteries, and every line of the printed report, whose batteries have to cover what the radios really have left. It judges interrupted roll calls in the same way. The generated fields are tried without bundles and with bundles of 2 to 12, and where each station has one way home, K answers have to take K/N bundles, rounded up. Some are tried with `--keep`, with batteries and reserves on either side of it, and have to give the same log as if every lower reserve had been raised to it. On fields of up to 20 with clear links, and relays that have ample charge, it expects exactly the shelters that a plain model can reach. On roads and in mazes with faint shortcuts or failing relays, and behind weak relays that hear a crowd of deaf shelters, it expects the base to give up on no shelter that it could still have served over clear links. Those exceptions are rare there, but a long `stet test --for` may find one. It also counts the tries in vain from the air, on fields where most radios fail or every link is faint.

The scripts in test/ run the built program. large.py has about 1,000 shelters, road.py has faint shortcuts with 200 seeds, and long_search.py measures what a search in vain costs. interrupt.py sends Ctrl-C while a round of 10,201 shelters is being planned, and savings.py checks that bundles and `--keep` pay. slow/interrupt_anytime.py, which has to be run by hand, sends each signal at moments all through the largest roll calls.
