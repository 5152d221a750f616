# Notes
## Rules that must always hold
1. Memory that I read at a past step is what the machine held then, even after overlapping writes of different widths.
2. The previous or next writer that I'm given touched my bytes, and no store in between did.
3. A store that left the value unchanged still counts as a write.
4. A byte is called initial exactly when nothing had written it yet.
5. The periods that I'm given for a value cover every moment at which the word held it, and no other.
6. A store is recorded whole, or else it's refused and changes nothing.
7. A query doesn't unpack chunks that never touched my bytes.
8. No query takes far longer than recording the run did, apart from the time for its range's size and its answer.
9. A history that I load answers every query just as the saved one did, and still does after both record the same further stores.
10. Cut or damaged bytes never crash my program, and never give me part of a store or a store that didn't happen.
11. My queries get the same answers whether I gave the initial contents at the start or later.
12. Giving initial contents never hides or changes a store.
13. If I keep and recover my file as README.md shows, every part that I wrote whole either loads or follows damage, and no saved byte is thrown away.
14. Using the package never stops my program from being released.
15. Apart from its value, its answer and a small fixed amount, a search for periods takes at most as much memory again as the history does, for any value at any address.

## Other rules
These are the ones that neither SPEC.md nor README.md gives.

- The clock orders two names for one moment, even with no store between them, and a window whose `until` is before its `since` has no writes and no periods. `:after(write)` is before `:after_step(write.step)`, even for the step's last write, and `:end` is later than every other name. Three pairs are at the same time: `:start` and `:before_step` of the smallest Int, `:before_step(n)` and `:before` that step's first store, and `:after` a store and `:before` the next one of its step.
- A query may name any step. A negative one gives the initial contents, and one after the last store gives the final contents.
- A value that lasted for only part of a step still has a period.
- A store of no bytes is accepted and counted, and is something new for the next part, but no query finds it.
- An empty range has no writes, and holds the empty value all the time.
- An initial segment of no bytes is accepted, and changes nothing.
- A copy of a history takes its own parts, starting from where the original's had reached.
- Two runs' parts mix only while the runs haven't differed. They haven't if they have the same fill, the same stores, including those of no bytes, and the same initial memory, however that was divided into segments and whenever those were given.
