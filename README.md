# writehistory
A Stet package that indexes every store in a recorded run, and answers who last wrote an address and what it held at any moment. It never reruns the program.

Add it with `stet add DIR debug/writehistory`, where DIR is this folder.

```stet
import debug/writehistory { History, Segment }

test "who changed the balance?" {
  var history = History.new([Segment { address: 0x18, bytes: [7, 0, 0, 0] }])
  history.record_word(step: 10, writer: 0x400, address: 0x18, width: 4, value: 1000)
  history.record(step: 25, writer: 0x480, address: 0x10, bytes: "Margaret\0")  // One byte too many.

  expect history.read_word(0x18, 4, :start) == 7
  expect history.read_word(0x18, 4, :after_step(20)) == 1000
  expect history.read_word(0x18, 4, :end) == 768

  culprit = try history.previous_write(0x18, 4, :end)
  expect culprit.writer == 0x480 and culprit.step == 25
  expect history.read_word(0x18, 4, :before(culprit)) == 1000
  expect history.periods_holding_word(0x18, 4, 1000)[0].ended_by == culprit
  expect history.origins(0x0f, 2, :end) == [:initial, :written(culprit)]
}
```

demo/main.stet is a whole program to start from. Run it with `stet run demo/main.stet`.

## Calls
| Call | What it does |
|-|-|
| `History.new(initial, fill)` | Starts a history. Memory holds the `initial` segments, and `fill` elsewhere. By default it's all zeros. |
| `set_initial(address, bytes)` | Makes those bytes the initial contents there, at any time. |
| `record(step, writer, address, bytes)` | Records a store of any size. |
| `read(address, size, at)` | Returns what memory held at a moment. |
| `origins(address, size, at)` | Says for each byte whether it was `:initial`, or which write it came from. |
| `previous_write(address, size, at)` | Returns the last write to any of those bytes before a moment, if there was one. |
| `next_write(address, size, at)` | Returns the first one after it. |
| `writes(address, size, since, until)` | Returns all of those between two moments, oldest first. |
| `periods_holding(address, bytes, since, until)` | Returns the periods for which memory held a value, with the writes that began and ended each. |
| `save()` | Returns the whole history as bytes. |
| `take_part()` | Returns the bytes for what no earlier part has held. |
| `History.load(bytes)` | Makes a history from a save, or from parts joined in order. |
| `History.recover(bytes)` | Loads the good parts at the front, and returns the history and the number of good bytes. |

`record_word`, `read_word` and `periods_holding_word` do the same for a little-endian word of 1 to 8 bytes, which needn't be aligned. `since` and `until` default to the whole run.

- **A moment** is `:start`, `:before_step(n)`, `:after_step(n)`, `:before(write)`, `:after(write)` or `:end`. To walk back through an address's writers, pass `:before(write)` to `previous_write`.
- **A writer** is any 64-bit number, such as a program counter.
- **Steps** may skip numbers or repeat, but can't go back. You can make queries while you're still recording.
- **A store that left the value unchanged** is a write like any other, but doesn't end a period.
- **A call fails** with `OutOfOrder` if the step goes back, `PastEnd` if a range passes the last 64-bit address, and `TooWide` if a value doesn't fit its word.
- **`read` and `origins` have no limit.** An answer that's too large for memory stops your program, as a read of 2^50 bytes does.
- **Runs are assumed not to be hostile.** Regions are found by a fixed hash, so 50,000 stores that are each 832,040 regions apart take 3 s to record, and not a few milliseconds. Spacings that are powers of two are fine.

## Giving initial contents later
Use `set_initial` if you don't know all of the initial contents at the start, or they're too large to copy. For example, if the machine maps a database file, give each page when it's first touched.

```stet
import debug/writehistory { History }

test "a page is given when it's first touched" {
  var history = History.new(fill: 0xee)
  history.record(step: 10, writer: 0x400, address: 0x1001, bytes: "dd")
  history.set_initial(0x1000, "Old row")  // This is what the file had, before that store.

  expect history.read(0x1000, 7, :start) == "Old row"
  expect history.read(0x1000, 7, :end) == "Odd row"
  expect history.store_count == 1
}
```

- **Every query then answers** as if that segment had been the last one passed to `History.new`, even about earlier moments. Where segments overlap, the later one counts.
- **It isn't a store.** No search finds it, and it never hides one. Where bytes have been written already, give what they held before their first write, and not what they hold now.
- **Saves have it,** and so does the next part, even if there's no new store.

## Saving
The calls give and take bytes, and you keep those where you like. This program (demo/recorder) appends parts to a file as it goes:

```stet
// Records a machine that counts, and appends a part to run.history every thousand steps.
import io
import debug/writehistory { History }

fn main() {
  if io.exists("run.history") { move_last_run() }
  var history = History.new(), file = io.open_appender("run.history")
  for step in 1..=1_000_000 {
    history.record_word(step, writer: 0x400, address: 0x18, width: 8, value: u64(step))
    if step % 1000 == 0 {
      file.add(history.take_part())
      file.sync()  // Without this, a part outlasts a crash but not a power cut.
    }
  }
}

fn move_last_run() {
  var number = 1
  while io.exists("run.history.old-{number}") { number += 1 }
  io.rename_new("run.history", "run.history.old-{number}")
  Console.print("Moved the last run to run.history.old-{number}.")
}
```

And this one (demo/recovery) recovers the file, even if the recorder was killed halfway through a part. It can't tell that from other damage, so it first sets aside whatever it's going to cut off. If it can't, it fails and leaves the file as it was:

```stet
// Recovers what the recorder left in run.history, and records one more store there.
import io
import debug/writehistory { History }

fn main() {
  var file = io.open_appender("run.history")
  bytes = file.file.read_all()
  var (history, good_bytes) = History.recover(bytes)
  Console.print("At step {history.last_step}, the count was {history.read_word(0x18, 8, :end)}.")

  if good_bytes < bytes.size { set_aside(bytes[good_bytes..]) }
  file.cut_to(good_bytes)  // The next part has to come straight after the good ones.
  history.record_word(history.last_step + 1, writer: 0x440, address: 0x18, width: 8, value: 0)
  file.add(history.take_part())
  file.sync()
}

// Keeps some bytes in a new file, safe from a power cut. They may have many undamaged parts.
fn set_aside(bytes: [u8]) {
  var number = 1
  while io.exists("run.history.aside-{number}") { number += 1 }
  io.save_new("run.history.aside-{number}", bytes)
  io.write_stdout("Set {bytes.size} bytes aside in run.history.aside-{number}.\n")
}
```

Each part is only given once. If you can't write one, you can go on in a new file, at once or later. Take a part, drop it, and then save, with nothing recorded or given in between, as `start_file` does here (demo/new_file):

```stet
// Loses a part, and goes on recording in new.history.
import io
import debug/writehistory { History }

// Saves the whole history in a new file, to which the later parts can be appended.
fn start_file(edit history: History, path: Path) -> io.Appender {
  // The next part has to start just where the save ends. The save has all that this one does.
  _ = history.take_part()
  io.save_new(path, history.save())
  io.open_appender(path)
}

fn main() {
  var history = History.new()
  history.record_word(step: 1, writer: 0x400, address: 0x18, width: 8, value: 1)
  _ = history.take_part()  // Suppose that this couldn't be written.
  history.record_word(step: 2, writer: 0x400, address: 0x18, width: 8, value: 2)

  var file = start_file(edit history, "new.history")
  history.record_word(step: 3, writer: 0x400, address: 0x18, width: 8, value: 3)
  file.add(history.take_part())
  file.sync()
  Console.print("new.history has {History.load(io.read("new.history")).store_count} stores.")
}
```

- **The first part** has the initial contents and the fill. A later one has any changes to those contents. A part with nothing new is no bytes, and contents that are as they were at the last part aren't new. A part may end in the middle of a step.
- **A save** counts as a first part, and doesn't affect the parts. So the later parts can only follow it if nothing had changed since a part was taken.
- **A loaded history** is the history as it was when its last part was taken, and you can go on recording. Its next part continues the good bytes that it came from.
- **A part may follow** any bytes that hold just the history that it continues, even if that repeats it or leaves others out. For example, any number of parts that only change the initial contents, and end with them as they began, can be left out. It makes no difference when the initial contents were given.
- **A part is bad** if it's cut short, changed or of an unknown version, or if the bytes before it hold any other history, as they usually do when a part was left out, repeated or moved, or is from another run. Stray bytes are a bad part too. A single changed byte is always noticed, and other accidents have to get past a 64-bit check. Forgery isn't noticed.
- **`load` fails** with `BadPart { good_bytes }` if there's a bad part or no part. `recover` only does if there's no good first part. Bytes that stop exactly between parts are simply an earlier history.

### The format
There are two versions, which later ones will load too. A part is version 2 if it's a later part that changes the initial contents, and otherwise version 1. It has these fields, whose numbers are little-endian.

| Bytes | Field |
|-:|-|
| 4 | `WHP`, and then the version, 1 or 2 |
| 8 | The body's size |
| 8 | That size with every bit flipped |
| 16 | The fingerprint that the part follows, which the one before it has to have reached. A first part has zeros. |
| 16 | The fingerprint that it reaches |
| any | The body |
| 8 | The CRC-64 (xz's) of all the fields above |

The body's numbers are unsigned LEB128. A first part's begins with the fill as one byte, and the number of initial segments. In version 2, a later part's begins with a number of segments too, which replace the initial contents where they are. Each segment has its address, its size and its blocks. The rest of any body is a list of items, oldest first.

- **A store** has its step less the last item's, its size, its writer less the last store's, its address less the last store's, and its blocks. All three begin at 0 in each part. The writer's and the address's differences wrap at 64 bits, and are in zigzag form (0, -1, 1, -2 and so on).
- **Stores of no bytes** have their step less the last item's, a 0, and their count. A history keeps no more of them than the counts and orders show, so any that came after the last store with bytes in their step, except in the part's last step, are listed just before that last step.
- **A block** stands for the next 4,096 bytes, or the rest. It gives the first n of them, and the others are zeros. It's either the number 2n and then those bytes, or else 2n + 1 and then how far before this block's start they can be found in the body.

A fingerprint is two 64-bit sums, which wrap. The first adds up hashes of the fill, of each aligned 256 bytes of initial memory that aren't all the fill (address and bytes), and of each store that has bytes (step, order, writer, address and bytes). The second is of the stores that have none. A hash starts at 0, and for each number, becomes SplitMix64's next output from the state `hash ^ number`. Bytes count as their size, and then their 8-byte words, padded with zeros. Loading compares fingerprints, and doesn't work them out again.

## How it works
Memory is divided into regions of 4 KB. Each keeps its stores in order, in chunks of 256, or of 4,096 once it's busy. A chunk keeps only how its stores differ from each other, in columns of a fixed width, so 32 of them can be searched at once (index/chunk.stet). The bytes of longer stores are kept apart, and only once if they're soon stored again.

A chunk's summary has a bit for each byte that it touched, and each group of 16 summaries has its own, and so on up. A query guesses where its moment is from the step, searches outward from there, and then uses the summaries to jump to the chunks that touched its bytes. A region's last few hundred stores have no summary yet, and are searched directly. Searches of wide ranges, and for a busy word's periods, use several cores.

A value that's in several regions is searched for once in each. That finds the writes at which the region's share began or ceased to match, as a mask for each 32 stores. Those are unpacked a few at a time and merged, so only the whole value's periods are ever listed (tracks.stet).

Saving merges the regions' stores back into the order in which they happened (index/merge.stet), and loading records them again, so a loaded history has the same index. Once a part has been taken or loaded, a history notes which regions are written, and its next part only searches those, from where the last one ended.

Initial contents are kept apart from the stores, in aligned lines of 256 bytes, and a query reads them for the bytes that nothing had written yet. So giving more doesn't touch the index. The next part has each line that changed, whole, and its fingerprint has that line's new hash in place of the old one.

## Speed
bench/engine/main.stet records and searches a storage engine's run of 3 million row updates over a 16 MB pool. On four cores it takes 2.6 s and 1.3 GB, of which 0.3 GB is one answer. Most of a small query's time is spent waiting for memory.

| | Time |
|-|-:|
| Making and recording 45 million stores | 0.7 s |
| Reading a word | 0.5 µs |
| Finding a word's previous or next write | 0.4 µs |
| Reading a 4 KB page | 3.6 µs |
| A page's origins | 5.8 µs |
| A page's writes in a hundredth of the run | 0.7 µs |
| The periods of a page's word | 5.7 µs |
| The one period of a counter that got 3 million stores | 1.5 ms |
| A lock's 3 million periods | 15 ms |
| The previous or next write to anywhere in the pool | 0.5 ms |
| Reading the whole pool | 5 ms |

slow/saving_time.stet saves that run in 3 s and loads it in 2 s, on a machine that takes 1 s to record it. The save has 0.89 GB, and the history 1.02 GB. A part takes 60 bytes more than its stores do, and about a microsecond if it has just one. Saving is slower if stores are spread evenly over many regions: 20 million over 256 MB take 7 s.

test/initial_costs.stet gives 50,000 pages of 4 KB, with a store to each, in 0.3 s. That time is for the calls together: the table of lines doubles when it's full, so a rare call is slow. The slowest took 0.03 s while 200 MB were given, and 0.2 s for 2 GB.

bench/main.stet times a run of small stores, and holds 300 million of them in 5.4 GB, with its answers. bench/unusual/main.stet times tiny and odd runs.

Finding periods goes through every chunk that touched the word between the two moments, so it's slower if the rest of the word's region is busy. A long value takes one such search for each of its regions. Apart from its value, its answer and a few megabytes, a search takes at most as much memory again as the history does. Each period of an answer takes 96 bytes.

Each region that's written costs over 300 bytes, and up to 8 KB for stores that aren't packed yet (140 KB once it's busy). So widely scattered stores take much more memory than these.

## What's proved
These hold for every run, on the code that ships. The claims are on the calls in writehistory.stet, and terms.stet defines their words from a plain list of the recorded stores.

- **Recording.** A store is refused exactly when its step goes back, it passes the last address, or its value doesn't fit its word. A refused store changes nothing. Any other is recorded whole, by `record` or `record_word`, even if it left the value unchanged.
- **Giving initial contents.** A segment is refused exactly when it passes the last address, and then changes nothing. Any other leaves the initial contents as `History.new` would have made them with that segment last, so the rules below give the same answers either way. The stores, their orders, their count and the last step stay as they were. No store is hidden: from its first write on, a byte reads as it did before.
- **Contents.** Each byte from `read` or `read_word` is that of the last store to it by that moment. If there was none, it's that of the last initial segment that has it, or else the fill.
- **Origins.** A byte is `:initial` exactly when nothing had written it yet. Otherwise its origin is the last store to it.
- **Writers.** `previous_write` and `next_write` give the nearest store that touched the range, and none only if there's no such store. `writes` gives all those in its window, once each and oldest first.
- **Periods.** A moment from `since` to `until` is in one of the periods exactly when memory held the value then. They're oldest first, and none is empty, repeated or split by a rewrite of the same value. Each names the very stores that began and ended it, if those are in the window. A backward window has no periods, even if no store lies between its ends.
- **A query fails** only if its range passes the last address, or its value doesn't fit its word.
- **Taking a part** changes no answer.
- **A loaded history** keeps all of the rules above, for the stores and initial contents that it loaded. That those are the ones you saved is only tested.
- **Damage.** The bytes that `load` accepts, or that `recover` calls good, are whole parts with the right checksums. They begin with a first part, and each later one follows the fingerprint that the one before it reached. A part is never accepted if just one of its bytes was changed, or if the bytes end partway through it (saving/frame.stet). Decoding a part can't panic, whatever its bytes are.

They rest on claims about each layer of index/, such as that packed columns, spilled stores and shortened payloads read back, that a summary has all of its chunk's bytes, and that a search skips no chunk that matters. The lemmas are in proofs/ and index/proofs/. Fields and parameters that are `ProofOnly` or a `Trail` aren't compiled.

### Where the proofs stop
- They're about calls that return. That no call panics or runs forever is only tested, even for `load` and `recover`, which record what they decode. Indexes and arithmetic that the compiler can't show to be safe are checked at run time.
- It's only tested that loading accepts every good part before the first bad one, and that a failure's `good_bytes` is right.
- Other damage is caught by 64-bit checks, so noticing it is very likely but not proved. That goes for several changed bytes in a part, a torn part with more bytes after it, and a part that follows some other history than the one that it continues.
- They say nothing about time or memory. That irrelevant chunks are skipped, that a query or `set_initial` is quick, and that a search for periods keeps within its memory, are only tested.

## What's tested
- Contents, origins, writers and periods are compared with a plain machine that copies its memory after every store (tests/model.tests), and on longer runs with a plain replay (test/generated_runs.stet). Both include windows whose ends are two names for one moment, and runs that are given initial contents as they go. The replay covers searches for periods of up to 16 stages, and of values with locks in up to 40 regions.
- Contents and writers are checked on a run of five million stores (test/large_run.stet), and checksums of the engine's answers are compared with those from an earlier design (test/engine.sh).
- Each kind of query is timed on buffers of up to 2 MB, with busy words in several places, and may take at most 100 times as long as recording the run did (test/query_costs.stet).
- A search for periods has to keep within its memory on runs of 100 million stores, and on drawn runs with values of up to 400 MB, whose answers are tiny or huge (test/search_memory.sh).
- Small, large and half-filled chunks that never touched some bytes are damaged, and each kind of search for those bytes has to give the same answer (index/region.tests).
- A recorder gives initial contents, takes parts, saves, restarts, and recovers from cuts and changed bytes, and is compared with the plain machine after each (tests/model.tests). Longer runs are reloaded as they go, and compared with the replay.
- Parts that are missing, repeated, moved or from another run are refused (tests/saving.tests), and so are malformed ones with the right checksum (writehistory.tests). A sample from each version has to load (tests/version_1.tests and tests/version_2.tests).
- Giving 50,000 pages has to take under ten seconds, and after that a word and its part have to be quick and small (test/initial_costs.stet). tests/initial.tests has the other cases of giving initial contents.
- The engine's run is saved and loaded at its full size, and a run a tenth as long in 100 parts (test/saved_engine.stet). The limit of ten seconds for each is in slow/saving_time.stet, which has to be run by hand. A part's time and size are limited after three million stores (test/part_costs.stet).
- The recorder and the recovery program are run on torn and changed files (test/recovery.sh). Recovery has to keep every byte, whatever the damage is and wherever the disk fails or the power is cut (demo/recovery/main.tests). A new file has to have the whole run, whatever came before it (demo/new_file/main.tests), and this page has to show those very programs (test/readme.stet).
- A new project that adds the package and loads a history has to pass its thorough proofs and be released (test/release.sh). slow/releases.sh does that for each call alone, for all of them, for the demo's programs and for one whose claims rely on the package's. Run it by hand after changing a proof, since a user's release searches for each proof again.
