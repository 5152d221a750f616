# Notes
## Open questions
SPEC.md doesn't describe the machine, so these are decisions that its owner may want to change.
- **What is a writer?** Any 64-bit number that the recorder chooses, such as a program counter.
- **Can a step make several stores?** Yes. They happened in the order in which they were recorded.
- **Is "at a step" before its stores or after them?** The caller says which, in every query.
- **Which of two names for one moment is earlier?** The clock decides, even with no store between them. So a window from `:after(write)` to `:after_step(write.step)` has a period for the value that was held, but the window with those ends swapped has none, even if that write was its step's last. `:end` is later than every other name. `:before_step(n)` and `:before` its first store are at the same time, and so are `:after` a store and `:before` the next one of its step.
- **What did memory start with?** An image that the caller gives, and one fill byte everywhere else, which is 0 by default.
- **Which byte order has a word?** Little-endian. A big-endian machine uses the calls that take bytes.
- **Must a history be saved?** It isn't. It lives in memory.
- **Should `read` and `origins` refuse a huge range?** They don't. An answer that's too large for memory stops the caller's program, as a read of 2^50 bytes does. A limit would make that a failure, but someone has to choose it.
- **Can a run be made to attack the index?** It's assumed not. Regions are found by a fixed hash, so 50,000 stores that are each 832,040 regions apart take 3 s to record, and not a few milliseconds. Spacings that are powers of two are fine.

## Rules that must always hold
1. Memory that I read at a past step is what the machine held then, even after overlapping writes of different widths.
2. The previous or next writer that I'm given touched my bytes, and no store in between did.
3. A store that left the value unchanged still counts as a write.
4. A byte is called initial exactly when nothing had written it yet.
5. The periods that I'm given for a value cover every moment at which the word held it, and no other.
6. A store is recorded whole, or else it's refused and changes nothing.
7. A query doesn't unpack chunks that never touched my bytes.
8. No query takes far longer than recording the run did, apart from the time for its range's size and its answer.

## Other rules
- A value that lasted for only part of a step still has a period.
- A period has no `began_by` if the value was already there at `since`, and no `ended_by` if it was still there at `until`.
- If `until` is before `since`, there are no writes and no periods.
- A query may name any step. A negative one gives the initial contents, and one after the last store gives the final contents.
- A write that's found has the address and size of the whole store, even if the query asked about only some of its bytes.
- A store of no bytes is accepted and counted, but no query finds it.
- An empty range has no writes, and holds the empty value all the time.
- Addresses don't wrap around.
- Where initial segments overlap, the later one counts.
