# Notes
## Open questions
- **Should `:start` be earlier than `:before_step` of the smallest Int, as `:end` is later than every other name?** They're at the same time, so a window between them has a period either way round. No rule says otherwise.

## Rules that must always hold
1. Memory that I read at a past step is what the machine held then, even after overlapping writes of different widths.
2. The previous or next writer that I'm given touched my bytes, and no store in between did.
3. A store that left the value unchanged still counts as a write.
4. A byte is called initial exactly when nothing had written it yet.
5. The periods that I'm given for a value cover every moment at which the word held it, and no other.
6. A store is recorded whole, or else it's refused and changes nothing.
7. A query doesn't unpack chunks that never touched my bytes.
8. No query takes far longer than recording the run did, apart from the time for its range's size and its answer.
9. A history that I load answers every query just as the saved one did, and still does after both record the same further stores.
10. Cut or damaged bytes never crash my program, and never give me part of a store or a store that didn't happen.
11. My queries get the same answers whether I gave the initial contents at the start or later.
12. Giving initial contents never hides or changes a store.
13. If I keep and recover my file as README.md shows, every part that I wrote whole either loads or follows damage, and no saved byte is thrown away.
14. Using the package never stops my program from being released.
15. Apart from its value and its answer, a search for periods never needs much more memory than the history itself takes.

## Other rules
- A step's stores happened in the order in which they were recorded.
- The clock orders two names for one moment, even with no store between them. So a window from `:after(write)` to `:after_step(write.step)` has a period for the value that was held, but the window with those ends swapped has none, even if that write was its step's last. `:end` is later than every other name. `:before_step(n)` and `:before` its first store are at the same time, and so are `:after` a store and `:before` the next one of its step.
- `read` and `origins` have no limit on their range.
- Apart from its value, its answer and a small fixed amount, a search for periods takes at most as much memory again as the history does, for any value at any address.
- Runs are assumed not to be hostile.
- A value that lasted for only part of a step still has a period.
- A period has no `began_by` if the value was already there at `since`, and no `ended_by` if it was still there at `until`.
- If `until` is before `since`, there are no writes and no periods.
- A query may name any step. A negative one gives the initial contents, and one after the last store gives the final contents.
- A write that's found has the address and size of the whole store, even if the query asked about only some of its bytes.
- A store of no bytes is accepted and counted, but no query finds it.
- An empty range has no writes, and holds the empty value all the time.
- Addresses don't wrap around.
- Where initial segments overlap, the later one counts. One that's given after the start counts as the last so far, at every moment, and isn't a store.
- A segment that passes the last address is refused, and changes nothing. One of no bytes is accepted, and changes nothing.
- Giving a segment takes time that goes with its own size, on average. As with recording, only the calls together have to be quick, so a rare one may wait while a table doubles. Someone who never gives one after the start loses no speed or memory.
- A save has the whole history, and doesn't affect the parts. A part has what no earlier part did, and is no bytes if that's nothing. A store of no bytes is something, and so is a change to the initial contents, unless they end up as they were at the last part.
- A part may follow any bytes that hold just the history that it continues, even if that repeats it or leaves others out. Those may be a save, or parts that were cut at other places.
- Loading fails at a part that's cut short, changed, of an unknown version or doesn't follow the bytes before it. Recovering stops there, and only fails if it's the first.
- A loaded or recovered history's next part continues the good bytes that it came from.
- A copy of a history takes its own parts, starting from where the original's had reached.
- Runs haven't differed if their initial memory is the same, however it was divided into segments and whenever those were given, and so are their fill and their stores.
- Runs have differed even if only a store of no bytes did, so their parts don't mix.
- Bytes that were saved by any version have to load in every later one.
