# Reviews

## 2027-01-09, of 886857e

Two bugs, both on large fields. No wrong report was seen.

**Tried**
- About 118,000 random fields of 2 to 300 shelters, with faint and one-way links, weak and failing radios, and mixed `--keep`, `--bundle`, `--tries` and `--seed`. A separate script judged each report by its log: who was reached, needs, paths, battery ranges and marks, last heard, bundle sizes, and that no relaying went below the reserve or `--keep`. All held. One shelter that clear links and relays with 3% to spare could have served was missed, in a field of 300 with failing radios, as README.md's Limits allow.
- 215 roll calls cut short by SIGINT, SIGTERM or SIGHUP, judged in the same way. All held.
- Chains, stars, grids and fields where all hear all, of up to 10,201 shelters.
- Empty, cut-short and misspelled fields, repeated keys, control characters and right-to-left names, each option's extremes, a full or closed output, and the report piped back in.

Both bugs use this grid.py. It makes a square grid with the base in the middle, where each station hears its eight neighbors. Batteries are full, no radio fails, and one shelter, "island", is out of everyone's range.

```python
import json, sys
r, signal = int(sys.argv[1]), int(sys.argv[2])
span = range(-r, r + 1)
name = lambda x, y: f"{x},{y}" if x or y else "base"
hears = lambda x, y: {name(a, b): signal for a in span for b in (y - 1, y, y + 1)
                      if abs(a - x) <= 1 and b in span and (a, b) != (x, y)}
shelters = [{"name": name(x, y), "needs": "water", "hears": hears(x, y)} for x in span for y in span if x or y]
shelters.append({"name": "island", "needs": "a boat", "hears": {}})
print(json.dumps({"base": {"hears": hears(0, 0)}, "shelters": shelters}))
```

### Bug 1: over faint links, the search for one absent shelter can use half of the field's charge

**Input:** `python3 grid.py 16 70 | tmp/main - x --bundle 100 --log`, and the same with `--bundle 8`.

**Right answer:** once the other 1,088 have answered, the base gives up after three tries, as README.md and `--help` say. Nothing new is left to find: the island is never heard, and no radio fails or runs flat. On clear links (`grid.py 16 100`) those tries take 6 rounds, and 1.2% of the mean battery.

**What it did:** it went on searching, for up to 71 rounds. The charges are counted from the log.

| `--bundle` | Last new answer | Mean spent by then | It gave up | Mean spent by then |
|-|-:|-:|-:|-:|
| 1 | slot 18,066 | 7.5% | slot 44,287, round 29 | 10.0% |
| 8 | slot 12,951 | 4.4% | slot 170,690, round 63 | 24.7% |
| 100 | slot 13,743 | 4.5% | slot 275,937, round 96 | 51.7% |

README.md warns that with bundles and faint links "the search may go on longer", and radios "can spend more". I count this as a bug all the same, since the option that's there to save charge spends five times as much, and reaches nobody more. It varies with the seed: 2 and 3 give 15.6% and 25.0% at `--bundle 8`, and 30.8% and 9.9% at 100.

A small field shows it too, if the crew raises `--tries` for faint links, as README.md advises. `python3 grid.py 5 50 | tmp/main - x --bundle 8 --tries 10` has all 120 answers for 4.9% of the mean battery. It ends after 81 rounds with 48.4% spent and eight radios `low`, against 24.8% and none without bundles.

### Bug 2: on a very large field, Ctrl-C can lose every answer

**Input:** `python3 grid.py 50 70 > field.json`, which has 10,201 shelters, and then `timeout -s INT 20 tmp/main field.json x --bundle 100`. Left alone, this run takes 165 s.

**Right answer:** "Ctrl-C reports the answers so far" (README.md). Over 8,400 were in by then.

**What it did:** nothing for 5 s. It then printed "stopped: the grace period after a signal ran out" on standard error, and ended with no report at all.

It depends on the moment, and on the machine's speed. The report was lost at 15, 20, 30 and 40 s, and printed at 10, 50 and 60 s. At `--bundle 8` it was lost at 10 and 11 s. SIGTERM did the same on a random stormy field of 10,000. On one of 3,000, the report came within about a second each time.

### For the owner to decide

These are as README.md, NOTES.md or the ticket say, but could hurt a crew.
- **Most shelters that `--keep` leaves unreached aren't marked as such.** Only the place where one was last heard is looked at. In examples/valley.json at `--keep 80`, farm, harbor and lookout read `never`, just like the island, though all three answer without the option. On test/savings.py's 40 stormy fields at `--bundle 8`, `--keep 50` loses 700 shelters: 184 say "being saved", 474 say `never`, and 42 give a place with no reason. Should the report say so when `--keep` held any relay back?
- **A shelter that hears the base but is never heard can be run flat.** A lone one at 5% ends at 0% with `--tries 50`, and the report says only `never`. It then can't answer the urgent bulletin.
- **Check-ins can take a radio below `--keep`.** One at 32%, on a 30% link to the base and with two other shelters out of range, ends at 28.2% with `--keep 30 --tries 10 --seed 17`.
- **A one-way loop stays unreached, even on full batteries.** If a hears the base, b hears a, and the base hears b, neither is reached. SPEC.md expects one-way links.
- **A faint link can be missed by chance.** A lone shelter on a 50% link was missed with 5.9% of 3,000 seeds, and with 0.6% at `--tries 10`, which is close to README.md's figures.
