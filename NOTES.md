# Notes

## Open questions
- **May a radio be asked to relay before it has reported its battery?** We say no, since it might be below its reserve. The price is that shelters on a purely one-way loop, where nobody can answer without another's help, aren't reached.
- **May relaying take a radio below its reserve?** The spec only protects a radio that's below it already. We say no, so a radio that's exactly at its reserve isn't asked either.

## Rules that must always hold
1. A shelter counts as reached only when its own acknowledgment of this bulletin comes back.
2. An answer that arrives by several paths is counted once.
3. A radio below its battery reserve is never asked to relay for others, and relaying never takes it there.
4. Two radios are told to send at the same time only if, by all that the base has learned, neither drowns out the other.
5. The roll call ends, and lists every shelter once: with its answer, with the last place that it was heard, or as never heard.
