# Reviews
## 2027-01-08, at b1b64c5
I found one very small bug, and no wrong contents, wrong writer, lost store or panic.

### Bug
1. **One backward window has a period.** On a new history, call `record_word(10, 1, 8, 1, 7)`, and then `periods_holding_word(8, 1, 7, since: :end, until: :after_step(Int.max_value()))`.
   - **Right answer:** `[]`. NOTES.md says that `:end` is later than every other name, that a query may name any step, and that there are no periods if `until` is before `since`.
   - **What it did:** returned `[Period { began_by: none, ended_by: none }]`. With `Int.max_value() - 1` it returns `[]`. The byte did hold 7 then, so this is unlikely to hurt anyone.

### For the owner to decide
README.md or NOTES.md names each of these gaps. I tried them, and they could hurt a user.
1. **The recovery program that README.md shows can destroy most of a file, without warning.** I flipped one bit at byte 20,000 of demo/recorder's file, and ran demo/recovery. It printed "At step 2000, the count was 2000.", exited with 0, and left 13,937 of the 7,997,194 bytes. So 997 undamaged parts were deleted. `recover` doesn't tell a torn last part from damage in the middle, or from a part of a newer version. Should it, or should the example keep what it cuts off?
2. **A large answer ends the caller's program,** along with any history that it hasn't saved. README.md's example is a read of 2^50 bytes, but for `origins` a 512 MB range was enough, with one store and on a machine with 23 GB. 256 MB worked. A mapped database file can be larger than that.
3. **A repeated part can go unnoticed.** Take p0, give 01 at address 100 and take p1, and then give 00 there and take p2. `load(p0 + p1 + p2 + p1)` succeeds and has 01 there, though the run ended with 00. Nor is it only pairs that can be left out: three parts that gave 01, 02 and 00 could be too.
4. **An unlucky spacing slows more than recording.** 50,000 stores that were 832,040 regions apart took 9 s to record, 3 s to put in a part, 8 s to load and 4 s for two wide searches. At ordinary spacings, four times as many took under 0.3 s for each.
5. **A rare `set_initial` waits.** The slowest took 0.26 s while 2.4 GB were given a page at a time. This is already an open question in NOTES.md.

### What else I tried
All of these gave the right answers, in reasonable time.
- 8,000 random runs in the last 64 KB of memory, with every kind of query compared with a plain replay. They had steps up to the largest Int, many stores in a step, many empty stores, and stores and given contents across the edges of lines and regions.
- In those runs: reloading from parts and from saves, replacing the parts by a save, and going on from a twin that had all of its initial contents at the start. Their files were also cut and changed at random, and `recover` had to stop at just the right part.
- A million segments and stores at each power-of-two spacing from 2^8 to 2^44, and 200,000 at eight other spacings, put in a part and loaded.
- 600,000 given pages with a part after each, stores of 512 MB, and a step with over 2^31 stores, mostly empty, through saving and loading.
- A part torn at each byte with the next part after it, a torn first part, and a file reached through a link.
- `stet add` into a new project, and README.md's two tests there.

## 2027-01-08, a second review, at b1fabca
I looked where the first review didn't, and found two more bugs. I found no wrong answer. The first review's bug and gaps still stand.

### Bugs
1. **A program that loads a history can't be released.** In a new `tool` project, run `stet add DIR debug/writehistory`, remove the starter's rules, tests and `limits` block, and make this src/main.stet. Then run `stet release`.
   ```stet
   import debug/writehistory { History }

   fn main() { Console.print("{History.load(History.new().save()).store_count}") }
   ```
   - **Right answer:** a release. SPEC.md asks for a package that other programs import, and README.md offers `load` and `recover` to them.
   - **What it did:** after about 40 s, `release: FAILED: the claim at deps/debug.writehistory/writehistory.stet:116 isn't proved.` It says that `History.count_empty_stores` couldn't be proved to preserve it, and that the search reached its limit.
   - All three of the loading programs that I tried to release failed so, including README.md's recovery program. README.md's recorder and demo/main.stet, which don't load, were released.
   - The caller's `stet prove --thorough` fails too. It didn't help to pass `--thorough` to the release, to run `stet prove deps` first, or to copy in this project's saved proof for that function.
   - `stet build`, `stet prove deps` and this package's own `stet release` all pass, so none of them shows it.
2. **A search for periods can run out of memory, even if its answer is empty.** On a new history, take and release a lock at the start of an 8 KB page, with `record_word(step, 1, 0x2000, 8, u64(1 - step % 2))` for each step in `0..600_000_000`. That takes 7 s and 2.3 GB. Then call `periods_holding(0x2000, List.filled(8191, u8(0)) + [1])`.
   - **Right answer:** `[]`, since the last byte was never 1. README.md only warns of an answer that's too large for memory.
   - **What it did:** on a machine with 23 GB, the program stopped with "The program ran out of memory", which loses any history that it hasn't saved. With 300 million stores, the size of README.md's own benchmark, it returned `[]` and peaked at 15 GB. A 4 KB value at that address needed no extra memory.
   - One unaligned word can be as costly. Store 1 and `1 << 32` in turn in the 8 bytes at 4092, 100 million times in all, and then 0. Finding the two periods of 0 peaked at 10.5 GB and took 2.9 s. At address 4088 it peaked at 0.8 GB and took 0.05 s.

### For the owner to decide
1. **Starting a new file with a save can lose the rest of the run.** README.md advises that when a part can't be written. It only works if nothing has changed since that part was taken, which README.md only implies, in its next point. In its recorder, I dropped the part at step 2,000, started a new file with a save at step 2,001, and appended the other 998 parts. No call failed while recording. But `load` then failed, and `recover` gave 2,001 of the million stores. demo/recovery cut the file from 8 MB to 14 KB, and exited with 0. Should that advice say to call `take_part` just before the save?
2. **Some ordinary spacings slow recording too,** though far less than README.md's example. A million stores that were 32 MB + 64 KB apart took 5.3 s, against 0.4 s at 32 MB. The worst power of two that I found was 256 MB, where 1.4 million took 2.6 s, against 0.25 s at 4 KB.

### What else I tried
All of these gave the right answers.
- A reader and a writer of the format, made from README.md's description, on 150 random runs. The bodies, checksums and fingerprints agreed, and the package loaded and continued my writer's files.
- Saves and parts from the code at 130ada4 and 90cfc1f, loaded and continued by today's.
- Queries from 100 tasks at once and inside a caller's `parallel.map`, on one core and on four.
- A copy of a history that went a different way from its original, with parts from each.
- Moments at the smallest and largest steps, made-up writes with an order of 2^56, searches of 2^56 bytes, and each failure's message.
- A caller built as a Python library and called from four threads, compared with the native build. JavaScript and Wasm builds compile, but I didn't run them.
