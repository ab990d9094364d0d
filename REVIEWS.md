# Reviews

## 2027-01-09, of 886857e

Two bugs, both on large fields. No wrong report was seen.

**Tried**
- About 118,000 random fields of 2 to 300 shelters, with faint and one-way links, weak and failing radios, and mixed `--keep`, `--bundle`, `--tries` and `--seed`. A separate script judged each report by its log: who was reached, needs, paths, battery ranges and marks, last heard, bundle sizes, and that no relaying went below the reserve or `--keep`. All held. One shelter that clear links and relays with 3% to spare could have served was missed, in a field of 300 with failing radios, as README.md's Limits allow.
- 215 roll calls cut short by SIGINT, SIGTERM or SIGHUP, judged in the same way. All held.
- Chains, stars, grids and fields where all hear all, of up to 10,201 shelters.
- Empty, cut-short and misspelled fields, repeated keys, control characters and right-to-left names, each option's extremes, a full or closed output, and the report piped back in.

Both bugs use this grid.py. It makes a square grid with the base in the middle, where each station hears its eight neighbors. Batteries are full, no radio fails, and one shelter, "island", is out of everyone's range.

```python
import json, sys
r, signal = int(sys.argv[1]), int(sys.argv[2])
span = range(-r, r + 1)
name = lambda x, y: f"{x},{y}" if x or y else "base"
hears = lambda x, y: {name(a, b): signal for a in span for b in (y - 1, y, y + 1)
                      if abs(a - x) <= 1 and b in span and (a, b) != (x, y)}
shelters = [{"name": name(x, y), "needs": "water", "hears": hears(x, y)} for x in span for y in span if x or y]
shelters.append({"name": "island", "needs": "a boat", "hears": {}})
print(json.dumps({"base": {"hears": hears(0, 0)}, "shelters": shelters}))
```

### Bug 1: over faint links, the search for one absent shelter can use half of the field's charge

**Input:** `python3 grid.py 16 70 | tmp/main - x --bundle 100 --log`, and the same with `--bundle 8`.

**Right answer:** once the other 1,088 have answered, the base gives up after three tries, as README.md and `--help` say. Nothing new is left to find: the island is never heard, and no radio fails or runs flat. On clear links (`grid.py 16 100`) those tries take 6 rounds, and 1.2% of the mean battery.

**What it did:** it went on searching, for up to 71 rounds. The charges are counted from the log.

| `--bundle` | Last new answer | Mean spent by then | It gave up | Mean spent by then |
|-|-:|-:|-:|-:|
| 1 | slot 18,066 | 7.5% | slot 44,287, round 29 | 10.0% |
| 8 | slot 12,951 | 4.4% | slot 170,690, round 63 | 24.7% |
| 100 | slot 13,743 | 4.5% | slot 275,937, round 96 | 51.7% |

README.md warns that with bundles and faint links "the search may go on longer", and radios "can spend more". I count this as a bug all the same, since the option that's there to save charge spends five times as much, and reaches nobody more. It varies with the seed: 2 and 3 give 15.6% and 25.0% at `--bundle 8`, and 30.8% and 9.9% at 100.

A small field shows it too, if the crew raises `--tries` for faint links, as README.md advises. `python3 grid.py 5 50 | tmp/main - x --bundle 8 --tries 10` has all 120 answers for 4.9% of the mean battery. It ends after 81 rounds with 48.4% spent and eight radios `low`, against 24.8% and none without bundles.

### Bug 2: on a very large field, Ctrl-C can lose every answer

**Input:** `python3 grid.py 50 70 > field.json`, which has 10,201 shelters, and then `timeout -s INT 20 tmp/main field.json x --bundle 100`. Left alone, this run takes 165 s.

**Right answer:** "Ctrl-C reports the answers so far" (README.md). Over 8,400 were in by then.

**What it did:** nothing for 5 s. It then printed "stopped: the grace period after a signal ran out" on standard error, and ended with no report at all.

It depends on the moment, and on the machine's speed. The report was lost at 15, 20, 30 and 40 s, and printed at 10, 50 and 60 s. At `--bundle 8` it was lost at 10 and 11 s. SIGTERM did the same on a random stormy field of 10,000. On one of 3,000, the report came within about a second each time.

### For the owner to decide

These are as README.md, NOTES.md or the ticket say, but could hurt a crew.
- **Most shelters that `--keep` leaves unreached aren't marked as such.** Only the place where one was last heard is looked at. In examples/valley.json at `--keep 80`, farm, harbor and lookout read `never`, just like the island, though all three answer without the option. On test/savings.py's 40 stormy fields at `--bundle 8`, `--keep 50` loses 700 shelters: 184 say "being saved", 474 say `never`, and 42 give a place with no reason. Should the report say so when `--keep` held any relay back?
- **A shelter that hears the base but is never heard can be run flat.** A lone one at 5% ends at 0% with `--tries 50`, and the report says only `never`. It then can't answer the urgent bulletin.
- **Check-ins can take a radio below `--keep`.** One at 32%, on a 30% link to the base and with two other shelters out of range, ends at 28.2% with `--keep 30 --tries 10 --seed 17`.
- **A one-way loop stays unreached, even on full batteries.** If a hears the base, b hears a, and the base hears b, neither is reached. SPEC.md expects one-way links.
- **A faint link can be missed by chance.** A lone shelter on a 50% link was missed with 5.9% of 3,000 seeds, and with 0.6% at `--tries 10`, which is close to README.md's figures.

## 2027-01-09, second review, of 5281796

Two more bugs. The code is the same as above, so that review's findings still stand. It mostly asked whether reports are true. This one asks whether the base reaches all that it could, and at what cost.

**Tried**
- About 120,000 random fields of 3 to 80 shelters, most with a clear way to every shelter, plus extra clear or faint links and weak, deaf or failing radios. A separate model said who could still have been served over clear links. Five fields had a miss, all with faint links added, which led to bug 3.
- About 1,100 scattered fields of up to 400 shelters, most with links that fade with distance. No shelter with a clear way was missed.
- On 13,267 fields with clear links and no failures, every shelter in range of a relay that the base could still use got the bulletin.
- Roads, crowded towns, and a base that all can hear, each of 1,000 shelters, timed at several `--bundle` sizes, some with deaf or failing radios. That led to bug 4.
- 1,500 fields, changing one thing at a time. The number of processors, `--pace`, the order of keys, `--number` and old answers made no difference to the outcome, and more `--tries` never lost a shelter.
- A field with a byte-order mark, in UTF-16, given twice, behind a link or a pipe, and replaced during a run. Fractional batteries, look-alike names, and bulletins that start with a dash. `nohup`, stopping and resuming, and a full or closed log. All were handled or plainly refused.

### Bug 3: a faint shortcut loses shelters that have a clear way home

This road.py puts shelters along a road. Each hears its neighbors at 100%, batteries are full, and no radio fails. The base also hears the distant ones faintly.

```python
import json, sys
n, signal = int(sys.argv[1]), int(sys.argv[2])
names = ["base"] + [f"s{i}" for i in range(1, n + 1)]
shelters = [{"name": names[i], "needs": "water", "hears": {b: 100 for b in names[i - 1:i + 2:2]}}
            for i in range(1, n + 1)]
faint = {name: signal for name in names[2:] if signal}
print(json.dumps({"base": {"hears": {"s1": 100, **faint}}, "shelters": shelters}))
```

**Input:** `python3 road.py 60 12 | tmp/main - x --bundle 8 --log`. With no options, `python3 road.py 80 8 | tmp/main - x`.

**Right answer:** all 60, and all 80, as with the faint links taken away (`road.py 60 0`, `road.py 80 0`). README.md allows a miss of a shelter that could have answered over clear links only if a relay has failed or the relays are nearly at their reserves.

**What it did:** it reached 25 of 60, and 45 of 80. In the first, every relay has 93% or more left, and the report has:

    s26          at s25 in slot 2248
    s27          never

The log shows s26 answering 36 times, in six calls. Its neighbor s25, at 98%, hears all 36, and the base knows of that link, as the report's line shows. But s25 is never asked to carry the answer, which is left to the 12% link every time. The base then gives up on s26 and the 34 behind it.

README.md also allows bad luck over faint links, but nothing here needed a faint link. It does depend on the seed: of seeds 1 to 200, the first input loses shelters with 13 and the second with 47. Worn batteries or `--keep` bring it to shorter roads: `road.py 30 12` with `--keep 70 --seed 56` reaches 18 of 30. `--tries 10` mended both inputs, with all 200 seeds.

### Bug 4: in a crowded town, some failed radios cost two minutes and half of the relays' remaining charge

In this town.py all shelters hear each other, and three of them hear and are heard by the base. Every link is clear and every battery full. Some of the other radios fail.

```python
import json, random, sys
n, share = int(sys.argv[1]), float(sys.argv[2])
rng = random.Random(2)
names = [f"s{i}" for i in range(n)]
shelters = [{"name": a, "needs": "water", "hears": {b: 100 for b in names if b != a}} for a in names]
for shelter in shelters[:3]:
    shelter["hears"]["base"] = 100
for shelter in shelters[3:]:
    if rng.random() < share:
        shelter["fails_at"] = rng.randrange(n, 9 * n)
print(json.dumps({"base": {"hears": {a: 100 for a in names[:3]}}, "shelters": shelters}))
```

**Input:** `python3 town.py 1000 0.1 > town.json`, and then `tmp/main town.json x`.

**Right answer:** 958 reached, in seconds. README.md says that "a thousand shelters take a second or two", and with no failures (`town.py 1000 0`) this field takes 1.5 s. The 42 who are missing failed before they could answer, and no radio that carries an answer ever fails, so there's nobody to find or route round.

**What it did:** it had all 958 answers after round 2, and went on to round 105, which took 124 s. It reached nobody more. The charges are counted from the log.

| | Slot | Left in s0, s1 and s2, the only ways to the base | Mean spent by all |
|-|-:|-|-:|
| Last new answer | 5,002 | 62%, 69%, 71% | 0.5% |
| It gave up | 122,177 | 28%, 27%, 28% | 9.9% |

NOTES.md lets the tries start over when a relay is found silent, so the long search may be meant. I count it as a bug for its time and its cost to the next bulletin. Unlike bug 1, it needs no faint links and no bundles. With one radio in 20 failing it takes about 50 s. `--bundle 8` takes about 20 s, and `--tries 1` stops after 7 rounds with the same count. Scattered fields of 1,000 with as many failures take about 2 s, but there too the busiest relay spent 54 to 64%, against 32 to 43% with none.

### For the owner to decide
- **The roster's order can hide that `--keep` cost a shelter.** A farm hears and is heard by a school at 45% and a mill at 15%, which both have clear links to the base. At `--keep 50`, both last heard it in slot 9. With the school listed first, the line is "at school in slot 9, where the battery is being saved". With the mill first, it's "at mill in slot 9, where the battery is too low to relay", though leaving off `--keep` reaches the farm. The ticket doesn't say which place wins a tie. Should it be the one that the crew can do something about?
- **Near their floors, one extra faint link can cost shelters half of the time.** Ten shelters on a clear road, each at 53%, are all reached at `--keep 50`. Add a two-way 30% link between the sixth and the base, and 97 of 200 seeds lose some. README.md allows misses when relays are nearly at their reserves, but calls them rare.
