# writehistory
This Stet package tells you who changed a byte, and when. It's for debugging a program, such as a storage engine, that runs on a machine that you simulate. You give it each store that the machine makes. You can then ask what memory held at any moment, which store wrote an address before or after that moment, and for which periods a word held a value. It answers from an index, and never reruns the program.

## Finding who changed a byte
Add the package to your project with `stet add DIR debug/writehistory`, where DIR is this folder.

To record a run, make a `History`, and pass it each store in turn. A store has a step, which is the machine's clock, and a writer, such as the program counter. In this run, a name is one byte too long for its field, and spoils the balance that follows it:

```stet
import debug/writehistory { History }

fn main() {
  var history = History.new()
  history.record_word(step: 10, writer: 0x400, address: 0x18, width: 4, value: 1000)
  history.record(step: 25, writer: 0x480, address: 0x10, bytes: "Margaret\0")

  Console.print("The balance ended as {history.read_word(0x18, 4, :end)}.")
  if history.previous_write(address: 0x18, size: 1, at: :end) is some(culprit) {
    Console.print("Writer 0x{culprit.writer.hex(1)} wrote its first byte at step {culprit.step}.")
    Console.print("Before that, it was {history.read_word(0x18, 4, :before(culprit))}.")
  }
}
```

Make that your project's src/main.stet, and `stet run src/main.stet` prints this:

```text
The balance ended as 768.
Writer 0x480 wrote its first byte at step 25.
Before that, it was 1000.
```

demo/main.stet is a longer example, with a toy machine. Run it in this folder with `stet run demo/main.stet`.

## Calls
| Call | What it does |
|-|-|
| `History.new(initial, fill)` | Starts a history. Memory holds the `initial` segments, and `fill` elsewhere. By default it's all zeros. |
| `set_initial(address, bytes)` | Makes those bytes the initial contents there, at any time. |
| `record(step, writer, address, bytes)` | Records a store of any size. |
| `read(address, size, at)` | Returns what memory held at a moment. |
| `origins(address, size, at)` | Says for each byte whether it was `:initial`, or which write it came from. |
| `previous_write(address, size, at)` | Returns the last write to any of those bytes before a moment, if there was one. |
| `next_write(address, size, at)` | Returns the first one after it. |
| `writes(address, size, since, until)` | Returns all of those between two moments, oldest first. |
| `periods_holding(address, bytes, since, until)` | Returns the periods for which memory held a value, with the writes that began and ended each. |
| `save()` | Returns the whole history as bytes. |
| `take_part()` | Returns the bytes for what no earlier part has held. |
| `History.load(bytes)` | Makes a history from a save, or from parts joined in order. |
| `History.recover(bytes)` | Loads the good parts at the front, and returns the history and the number of good bytes. |

`record_word`, `read_word` and `periods_holding_word` do the same for a little-endian word of 1 to 8 bytes, which needn't be aligned. `since` and `until` default to the whole run.

- **A moment** is `:start`, `:before_step(n)`, `:after_step(n)`, `:before(write)`, `:after(write)` or `:end`. To walk back through an address's writers, pass `:before(write)` to `previous_write`.
- **A write** that's found has its store's `step`, `writer`, `address` and `size`, and its `order` among that step's stores. Those describe the whole store, even if you asked about only some of its bytes. A writer is any 64-bit number.
- **A period** has the writes `began_by` and `ended_by`. The first is none if the value was already there at `since`, and the second is none if it was still there at `until`.
- **Steps** may skip numbers or repeat, but can't go back. A step's stores happened in the order in which you recorded them. You can make queries while you're still recording.
- **A store that left the value unchanged** is a write like any other, but doesn't end a period.
- **A call fails** with `OutOfOrder` if the step goes back, `PastEnd` if a range passes the last 64-bit address, and `TooWide` if a value doesn't fit its word. Addresses don't wrap around.

## What's proved, and what's only tested
The answers to queries are proved to be right. Loading what you saved, keeping every byte in recovery, and releasing your program are only tested.

### Proved
These hold for every run, on the code that ships, whenever a call returns. The claims are on the calls in writehistory.stet, and terms.stet defines their words from a plain list of the recorded stores.

- **Recording.** A store is refused exactly when its step goes back, it passes the last address, or its value doesn't fit its word. A refused store changes nothing. Any other is recorded whole, by `record` or `record_word`, even if it left the value unchanged.
- **Giving initial contents.** A segment is refused exactly when it passes the last address, and then changes nothing. Any other leaves the initial contents as `History.new` would have made them with that segment last, so the rules below give the same answers either way. The stores, their orders, their count and the last step stay as they were. No store is hidden: from its first write on, a byte reads as it did before.
- **Contents.** Each byte from `read` or `read_word` is that of the last store to it by that moment. If there was none, it's that of the last initial segment that has it, or else the fill.
- **Origins.** A byte is `:initial` exactly when nothing had written it yet. Otherwise its origin is the last store to it.
- **Writers.** `previous_write` and `next_write` give the nearest store that touched the range, and none only if there's no such store. `writes` gives all those in its window, once each and oldest first.
- **Periods.** A moment from `since` to `until` is in one of the periods exactly when memory held the value then. They're oldest first, and none is empty, repeated or split by a rewrite of the same value. Each names the very stores that began and ended it, if those are in the window. A backward window has no periods, even if no store lies between its ends.
- **A query fails** only if its range passes the last address, or its value doesn't fit its word.
- **Taking a part** changes no answer.
- **A loaded history** keeps all of the rules above, for the stores and initial contents that it loaded. That those are the ones you saved is only tested.
- **Damage.** The bytes that `load` accepts, or that `recover` calls good, are whole parts with the right checksums. They begin with a first part, and each later one follows the fingerprint that the one before it reached. A part is never accepted if just one of its bytes was changed, or if the bytes end partway through it (saving/frame.stet). Decoding a part can't panic, whatever its bytes are.

### Only tested
- **Loading what was saved.** It's only tested that a loaded history has the stores and initial contents that you saved, that loading accepts every good part before the first bad one, and that a failure's `good_bytes` is right.
- **Keeping every byte in recovery.** The recovery program below is tested on damaged files, failing disks and power cuts, but isn't proved.
- **Releasing your program.** Your release searches for the package's proofs again, and a search can go differently in each program. It's tested with a program for each call, one that makes all of them, and the demos.
- **Noticing other damage.** Several changed bytes in a part, a torn part with more bytes after it, and a part from another history are caught by 64-bit checks. So noticing them is very likely, but isn't certain.
- **Returning at all.** It's only tested that no call panics or runs forever, even for `load` and `recover`, which record what they decode. Indexes and arithmetic that the compiler can't show to be safe are checked at run time.
- **Time and memory.** It's only tested that queries skip the stores that don't matter, that they and `set_initial` are quick, and that a search for periods keeps within its memory.

## Limits
On a storage engine's run, recording 45 million stores takes about a second and 1 GB, and finding a word's last writer takes under a microsecond. These cases cost far more.

- **A large answer can use up your memory, and that stops your program.** No query limits its answer. `read` takes a byte for each byte of its range, but `origins` can take 48. It took 3 GB for a range of 64 MB with a store in each 4 KB page.
- **A search for periods can double the memory in use.** Apart from its value, its answer and a few megabytes, it takes at most as much again as the history does. Each period in its answer takes 96 bytes.
- **Widely scattered stores take more memory.** Each 4 KB page that's written costs over 300 bytes, and up to 8 KB for stores that aren't packed yet, or 140 KB once it's busy.
- **Some even spacings of addresses are slow, including some powers of two.** Compared with a million stores that were 4 KB apart, a million took 6 to 14 times as long to record at 256 MB apart, and 20 to 50 times as long at 32 MB + 64 KB. Taking parts and loading slow down too. The cause is a fixed hash, so runs are assumed not to be hostile. A spacing that's chosen to defeat it, such as 832,040 pages, makes just 50,000 stores take 3 to 10 s.
- **A rare `set_initial` waits while a table doubles.** On average, a call's time goes with its own size. But the slowest took 0.03 s while 200 MB were given a page at a time, and 0.2 s for 2 GB.

## Giving initial contents later
Use `set_initial` if you don't know all of the initial contents at the start, or they're too large to copy. For example, if the machine maps a database file, give each page when it's first touched.

```stet
import debug/writehistory { History }

test "a page is given when it's first touched" {
  var history = History.new(fill: 0xee)
  history.record(step: 10, writer: 0x400, address: 0x1001, bytes: "dd")
  history.set_initial(0x1000, "Old row")  // This is what the file had, before that store.

  expect history.read(0x1000, 7, :start) == "Old row"
  expect history.read(0x1000, 7, :end) == "Odd row"
  expect history.store_count == 1
}
```

- **Every query then answers** as if that segment had been the last one passed to `History.new`, even about earlier moments. Where segments overlap, the later one counts.
- **It isn't a store.** No search finds it, and it never hides one. Where bytes have been written already, give what they held before their first write, and not what they hold now.
- **Saves have it,** and so does the next part, even if there's no new store.

## Saving
You can save a history whole with `save`, or a part at a time with `take_part`. Both return bytes, which you keep where you like. This program (demo/recorder) appends parts to a file as it goes:

```stet
// Records a machine that counts, and appends a part to run.history every thousand steps.
import io
import debug/writehistory { History }

fn main() {
  if io.exists("run.history") { move_last_run() }
  var history = History.new(), file = io.open_appender("run.history")
  for step in 1..=1_000_000 {
    history.record_word(step, writer: 0x400, address: 0x18, width: 8, value: u64(step))
    if step % 1000 == 0 {
      file.add(history.take_part())
      file.sync()  // Without this, a part outlasts a crash but not a power cut.
    }
  }
}

fn move_last_run() {
  var number = 1
  while io.exists("run.history.old-{number}") { number += 1 }
  io.rename_new("run.history", "run.history.old-{number}")
  Console.print("Moved the last run to run.history.old-{number}.")
}
```

And this one (demo/recovery) recovers the file, even if the recorder was killed halfway through a part. It can't tell that from other damage, so it first sets aside whatever it's going to cut off. If it can't, it fails and leaves the file as it was:

```stet
// Recovers what the recorder left in run.history, and records one more store there.
import io
import debug/writehistory { History }

fn main() {
  var file = io.open_appender("run.history")
  bytes = file.file.read_all()
  var (history, good_bytes) = History.recover(bytes)
  Console.print("At step {history.last_step}, the count was {history.read_word(0x18, 8, :end)}.")

  if good_bytes < bytes.size { set_aside(bytes[good_bytes..]) }
  file.cut_to(good_bytes)  // The next part has to come straight after the good ones.
  history.record_word(history.last_step + 1, writer: 0x440, address: 0x18, width: 8, value: 0)
  file.add(history.take_part())
  file.sync()
}

// Keeps some bytes in a new file, safe from a power cut. They may have many undamaged parts.
fn set_aside(bytes: [u8]) {
  var number = 1
  while io.exists("run.history.aside-{number}") { number += 1 }
  io.save_new("run.history.aside-{number}", bytes)
  io.write_stdout("Set {bytes.size} bytes aside in run.history.aside-{number}.\n")
}
```

Each part is only given once. If you can't write one, you can go on in a new file, at once or later. Take a part, drop it, and then save, with nothing recorded or given in between, as `start_file` does here (demo/new_file):

```stet
// Loses a part, and goes on recording in new.history.
import io
import debug/writehistory { History }

// Saves the whole history in a new file, to which the later parts can be appended.
fn start_file(edit history: History, path: Path) -> io.Appender {
  // The next part has to start just where the save ends. The save has all that this one does.
  _ = history.take_part()
  io.save_new(path, history.save())
  io.open_appender(path)
}

fn main() {
  var history = History.new()
  history.record_word(step: 1, writer: 0x400, address: 0x18, width: 8, value: 1)
  _ = history.take_part()  // Suppose that this couldn't be written.
  history.record_word(step: 2, writer: 0x400, address: 0x18, width: 8, value: 2)

  var file = start_file(edit history, "new.history")
  history.record_word(step: 3, writer: 0x400, address: 0x18, width: 8, value: 3)
  file.add(history.take_part())
  file.sync()
  Console.print("new.history has {History.load(io.read("new.history")).store_count} stores.")
}
```

- **The first part** has the initial contents and the fill. A later one has any changes to those contents. A part with nothing new is no bytes, and contents that are as they were at the last part aren't new. A part may end in the middle of a step.
- **A save** counts as a first part, and doesn't affect the parts. So the later parts can only follow it if nothing had changed since a part was taken.
- **A loaded history** is the history as it was when its last part was taken, and you can go on recording. Its next part continues the good bytes that it came from. Bytes that any version of the package saved will load in every later one.
- **A part may follow** any bytes that hold just the history that it continues, even if that repeats it or leaves others out. For example, any number of parts that only change the initial contents, and end with them as they began, can be left out. It makes no difference when the initial contents were given.
- **A part is bad** if it's cut short, changed or of an unknown version, or if the bytes before it hold any other history, as they usually do when a part was left out, repeated or moved, or is from another run. Stray bytes are a bad part too. A single changed byte is always noticed, and other accidents have to get past a 64-bit check. Forgery isn't noticed.
- **`load` fails** with `BadPart { good_bytes }` if there's a bad part or no part. `recover` only does if there's no good first part. Bytes that stop exactly between parts are simply an earlier history.

## Reference
- [docs/format.md](docs/format.md) gives the bytes of saves and parts.
- [docs/design.md](docs/design.md) explains how the index works.
- [docs/speed.md](docs/speed.md) has the timings, and names the benchmarks.
- [docs/tests.md](docs/tests.md) says what each test covers.
