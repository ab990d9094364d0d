# Notes

## Rules that must always hold
Each of these holds whatever the options are. A radio's *floor* is its reserve or `--keep`, whichever is higher.

1. A shelter counts as reached only when its own acknowledgment of this bulletin comes back.
2. An answer that arrives by several paths, or in several bundles, is counted once.
3. A radio that's at or below its floor, or hasn't yet reported its battery, is never asked to relay for others. Relaying never takes a radio below its floor, even if the roll call is interrupted.
4. Two radios are told to send at the same time only if, by all that the base has learned, neither drowns out the other.
5. The roll call ends, and always prints its report, even if it's interrupted. The report lists every shelter once: with its answer, with the last place that it was heard, or as never heard.
6. The report tells the truth about every reached radio's battery, even if the roll call is interrupted. What the radio really has left, rounded down, is within the range that's shown. If it ends at or below its reserve, it's marked "low" or "maybe low", and one that's marked "low" really is.
7. Bundling never mixes up answers. Each comes out with its own shelter's name, needs, battery and path, and no transmission carries more than `--bundle` answers, or one shelter's twice.
8. The base makes at most `--tries` plus three tries in a row that neither reach a new shelter nor hear of a missing one at a new place, however many radios fall silent.
9. Within the limit of rule 8, the base never gives up on a shelter without trying a clear way out and home, if it knows of one through working relays with ample charge.

## Other rules
**What the base learns**
- The same field, options and seed always give the same report and log.
- An answer to another bulletin shows only that its sender was heard. Its needs, battery and links are ignored. So are those of an answer in a name that isn't on the roster.
- The base takes the answers in any bundle that it hears, even one that was meant for another station.
- Shelters are listed in the roster's order. Names are compared exactly, and no shelter may be named "base".

**Choosing ways**
- Of two ways, the base prefers the one with stronger batteries, even if it's a little longer.
- A first call takes the cheapest way, even over a faint link. Every later call also takes a clear way out and home, if the base knows of one, however long it is. Failing that, it takes one with no link under 48%, which is the faintest that repeats make up for. Check-ins prefer those ways too.
- A relay that falls silent is avoided wherever there's another way, until it's heard again. Finding one starts the count of `--tries` over, within the limit of rule 8.
- Within that limit, the base also goes on while a check-in is lost, or a missing shelter is trying to answer, if it knows of a clear way through relays that have 2% to spare and haven't been found silent. A missing shelter counts as silent once it has missed 10,000 calls.

**Spending charge**
- The base counts what a radio can spare from its floor, for ways, retries and check-ins alike. The base itself has no battery to run down.
- A weak radio still sends its own call sign and answer, and those may take it below its floor. Once the base has heard that a reached radio is at or below its floor, it isn't called in any later round.
- If the relays can't afford to call every missing shelter, those that have been heard trying to answer come first.
- To find where a check-in was lost, a relay may put a further quarter of what it can spare into the check-ins of those on that way.

**Bundles**
- A radio's own answer goes alone, and each relay repacks what it carries. A bundle goes in its turn with whatever has arrived, and isn't sent if that's nothing.
- A listener gets all of a bundle or none of it. The log has one line for it, with its names in the roster's order.
- A relay waits until a bundle's answers have had their turns to arrive, and each transmission then takes the earliest slot that it can.
- Where each station has one way home, a relay that's asked to carry K answers in a round is given K/N bundles, rounded up, at `--bundle N`. Elsewhere, answers that are going to the same next station share bundles as far as they can: an answer doesn't join a bundle if two bundles would then each wait for the other.
- Check-ins are bundled in the same way, but apart from the round's other answers, and after them.
- Over a faint link a bundle is repeated as often as a single answer. A shelter that has missed a call may answer by two ways, and where those share a hop, its two copies go in different bundles.
- A relay that has been given all the bundles that it can afford still fills their free places. That includes its shares for retries and check-ins, so more shelters may check in when bundles are larger.

**Signals**
- A signal interrupts a roll call from the time that the field has been read in. The report waits for a slow reader of it or of the log, and only a second Ctrl-C ends the program sooner.
