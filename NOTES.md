# Notes

## Open questions
- **May a radio be asked to relay before it has reported its battery?** We say no, since it might be below its reserve. The price is that shelters on a purely one-way loop, where nobody can answer without another's help, aren't reached.
- **May relaying take a radio below its reserve?** The spec only protects a radio that's below it already. We say no, so a radio that's exactly at its reserve isn't asked either.
- **May a radio's own answers take it below its reserve?** We say yes, a little: a reached radio is asked to check in until it may be 2% below, and that last check-in can cost 0.6%. A shelter that hears but is never heard has no such limit, since its battery is unknown. It spends 0.1% in each try, so `--tries 50` runs one at 5% flat.
- **How hard should the base try by default?** We say three tries, since each costs every relay some charge. A lone shelter on a 50% link is then missed in about one run of twenty. Over clear links, the base can still give up on a shelter that has a way, if several relays have failed or the relays are nearly at their reserves, and very rarely after one failure. More tries mend most such cases, but not all.

## Rules that must always hold
1. A shelter counts as reached only when its own acknowledgment of this bulletin comes back.
2. An answer that arrives by several paths is counted once.
3. A radio below its battery reserve is never asked to relay for others, and relaying never takes it there.
4. Two radios are told to send at the same time only if, by all that the base has learned, neither drowns out the other.
5. The roll call ends, and lists every shelter once: with its answer, with the last place that it was heard, or as never heard.
6. What a reached radio really has left at the end, rounded down, is never outside what the report shows for it, even if the roll call is interrupted.
7. A reached radio that ends at or below its reserve is always marked "low" or "maybe low", and one that's marked "low" really is.

## Other rules
- The same field, options and seed always give the same report and log.
- The base learns only from the air. So "last heard" is the latest contact that it heard or was told of, and "never" means that none was reported.
- A shelter's first answer is the one that's kept.
- A weak radio still sends its own call sign and answer, so a worn relay's check-ins can take it below its reserve. Once the base has heard that it's low, or it may be 2% below its reserve, it isn't called in any later round.
- Of two paths, the base prefers the one with stronger batteries, even if it's a little longer.
- A relay that falls silent is avoided wherever there's another way, until it's heard again. Finding one counts as something new, so the tries start over.
- If the relays can't afford to call every missing shelter, those that have been heard trying to answer come first.
- An answer to another bulletin shows only that its sender was heard. Its needs, battery and links are ignored. So are those of an answer in a name that isn't on the roster.
- A shelter that hears a relay but can't be heard still gets the bulletin, and is reported as not reached.
- Listening uses no charge, and the base has no battery to run down.
- Shelters are listed in the roster's order. Names are compared exactly, and no shelter may be named "base".
