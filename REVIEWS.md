# Reviews
## 2027-01-08, at b1b64c5
I found one very small bug, and no wrong contents, wrong writer, lost store or panic.

### Bug
1. **One backward window has a period.** On a new history, call `record_word(10, 1, 8, 1, 7)`, and then `periods_holding_word(8, 1, 7, since: :end, until: :after_step(Int.max_value()))`.
   - **Right answer:** `[]`. NOTES.md says that `:end` is later than every other name, that a query may name any step, and that there are no periods if `until` is before `since`.
   - **What it did:** returned `[Period { began_by: none, ended_by: none }]`. With `Int.max_value() - 1` it returns `[]`. The byte did hold 7 then, so this is unlikely to hurt anyone.

### For the owner to decide
README.md or NOTES.md names each of these gaps. I tried them, and they could hurt a user.
1. **The recovery program that README.md shows can destroy most of a file, without warning.** I flipped one bit at byte 20,000 of demo/recorder's file, and ran demo/recovery. It printed "At step 2000, the count was 2000.", exited with 0, and left 13,937 of the 7,997,194 bytes. So 997 undamaged parts were deleted. `recover` doesn't tell a torn last part from damage in the middle, or from a part of a newer version. Should it, or should the example keep what it cuts off?
2. **A large answer ends the caller's program,** along with any history that it hasn't saved. README.md's example is a read of 2^50 bytes, but for `origins` a 512 MB range was enough, with one store and on a machine with 23 GB. 256 MB worked. A mapped database file can be larger than that.
3. **A repeated part can go unnoticed.** Take p0, give 01 at address 100 and take p1, and then give 00 there and take p2. `load(p0 + p1 + p2 + p1)` succeeds and has 01 there, though the run ended with 00. Nor is it only pairs that can be left out: three parts that gave 01, 02 and 00 could be too.
4. **An unlucky spacing slows more than recording.** 50,000 stores that were 832,040 regions apart took 9 s to record, 3 s to put in a part, 8 s to load and 4 s for two wide searches. At ordinary spacings, four times as many took under 0.3 s for each.
5. **A rare `set_initial` waits.** The slowest took 0.26 s while 2.4 GB were given a page at a time. This is already an open question in NOTES.md.

### What else I tried
All of these gave the right answers, in reasonable time.
- 8,000 random runs in the last 64 KB of memory, with every kind of query compared with a plain replay. They had steps up to the largest Int, many stores in a step, many empty stores, and stores and given contents across the edges of lines and regions.
- In those runs: reloading from parts and from saves, replacing the parts by a save, and going on from a twin that had all of its initial contents at the start. Their files were also cut and changed at random, and `recover` had to stop at just the right part.
- A million segments and stores at each power-of-two spacing from 2^8 to 2^44, and 200,000 at eight other spacings, put in a part and loaded.
- 600,000 given pages with a part after each, stores of 512 MB, and a step with over 2^31 stores, mostly empty, through saving and loading.
- A part torn at each byte with the next part after it, a torn first part, and a file reached through a link.
- `stet add` into a new project, and README.md's two tests there.
