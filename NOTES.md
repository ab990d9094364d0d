# Notes

## Open question
Should rule 11 outrank rule 12 where they clash? The base can't tell which relays work until it has tried them, and a try usually singles out just one of the failed relays on a way. So if several fail together, or in a maze of one-way links, the limit can come before the base has found a way that works. It then stops, since the limit holds "whatever the field and options". A higher `--tries` is the crew's remedy.

## Rules that must always hold
1. A shelter counts as reached only when its own acknowledgment of this bulletin comes back.
2. An answer that arrives by several paths, or in several bundles, is counted once.
3. A radio below its battery reserve is never asked to relay for others, and relaying never takes it there. So one that's exactly at its reserve isn't asked either, and nor is one that hasn't yet reported its battery. A purely one-way loop stays unreached.
4. Two radios are told to send at the same time only if, by all that the base has learned, neither drowns out the other.
5. The roll call ends, and lists every shelter once: with its answer, with the last place that it was heard, or as never heard.
6. What a reached radio really has left at the end, rounded down, is never outside what the report shows for it, even if the roll call is interrupted.
7. A reached radio that ends at or below its reserve is always marked "low" or "maybe low", and one that's marked "low" really is.
8. Bundling never mixes up answers. Each comes out with its own shelter's name, needs, battery and path.
9. No transmission carries more than `--bundle` answers, or one shelter's twice.
10. With `--keep P`, relaying never takes a radio below P%, even if the roll call is interrupted.
11. The base makes at most `--tries` plus three tries in a row that neither reach a new shelter nor hear of a missing one at a new place, however many radios fall silent.
12. The base never gives up on a shelter without trying a clear way out and home, if it knows of one through working relays with ample charge.
13. An interrupted roll call always prints its report, with true battery ranges.

Each of these holds whatever `--bundle` and `--keep` are.

## Other rules
- The same field, options and seed always give the same report and log.
- The base learns only from the air. So "last heard" is the latest contact that it heard or was told of, and "never" means that none was reported.
- SIGINT, SIGTERM and SIGHUP all interrupt a roll call, from the time that the field has been read in. The report waits for a slow reader of it or of the log, and only a second Ctrl-C ends the program sooner.
- A shelter's first answer is the one that's kept.
- A radio's floor is its reserve or `--keep`, whichever is higher, so `--keep` never lets a relay go below its reserve (rule 3). The base counts what a radio can spare from its floor, for paths, retries and check-ins alike.
- "Low" and "maybe low" go by a radio's own reserve, and not by its floor. A missing shelter's line says that a battery "is being saved" only if it has neither mark, and its lower figure, before rounding, is at or below `--keep`.
- A weak radio still sends its own call sign and answer, and those may take it below its floor. Once the base has heard that a reached radio is at or below its floor, or it may be 2% below, it isn't called in any later round. Its last check-in can cost 0.6% more.
- A shelter whose answer never gets to the base may go on trying to answer, without that limit, since its battery is unknown.
- The base makes three tries by default. The rare misses that remain, which README.md lists, are accepted.
- Of two paths, the base prefers the one with stronger batteries, even if it's a little longer.
- A first call takes the cheapest way, even over a faint link. Every later call also takes a clear way out and home, if the base knows of one, however long it is. Failing that, it takes one with no link under 48%, which is the faintest that repeats make up for. Check-ins prefer those ways too.
- A relay that falls silent is avoided wherever there's another way, until it's heard again. Finding one starts the count of `--tries` over, but never past the limit of rule 11.
- Within that limit, the base also goes on while a check-in is lost, or a missing shelter is trying to answer, if it knows of a clear way through relays that have 2% to spare and haven't been found silent. To find where a check-in was lost, a relay may put a further quarter of what it can spare into the check-ins of those on that way.
- If the relays can't afford to call every missing shelter, those that have been heard trying to answer come first.
- A relay waits until a bundle's answers have had their turns to arrive, and each transmission then takes the earliest slot that it can.
- Where each station has one way home, a relay that's asked to carry K answers in a round is given K/N bundles, rounded up, at `--bundle N`. Elsewhere, answers that are going to the same next station share bundles as far as they can: an answer doesn't join a bundle if two bundles would then each wait for the other.
- Check-ins are bundled in the same way, but apart from the round's other answers, and after them.
- Over a faint link a bundle is repeated as often as a single answer. A shelter that has missed a call may answer by two ways, and where those share a hop, its two copies go in different bundles.
- A relay that has been given all the bundles that it can afford still fills their free places. That includes its shares for retries and check-ins, so more shelters may check in when bundles are larger.
- The base takes every answer in any bundle that it hears, even one that was meant for another station.
- An answer to another bulletin shows only that its sender was heard. Its needs, battery and links are ignored. So are those of an answer in a name that isn't on the roster.
- A shelter that hears a relay but can't be heard still gets the bulletin, and is reported as not reached.
- Listening uses no charge, and the base has no battery to run down.
- Shelters are listed in the roster's order. Names are compared exactly, and no shelter may be named "base".
