# writehistory
A Stet package that indexes every store in a recorded run, and answers who last wrote an address and what it held at any moment. It never reruns the program.

Add it with `stet add DIR debug/writehistory`, where DIR is this folder.

```stet
import debug/writehistory { History, Segment }

test "who changed the balance?" {
  var history = History.new([Segment { address: 0x18, bytes: [7, 0, 0, 0] }])
  history.record_word(step: 10, writer: 0x400, address: 0x18, width: 4, value: 1000)
  history.record(step: 25, writer: 0x480, address: 0x10, bytes: "Margaret\0")  // One byte too many.

  expect history.read_word(0x18, 4, :start) == 7
  expect history.read_word(0x18, 4, :after_step(20)) == 1000
  expect history.read_word(0x18, 4, :end) == 768

  culprit = try history.previous_write(0x18, 4, :end)
  expect culprit.writer == 0x480 and culprit.step == 25
  expect history.read_word(0x18, 4, :before(culprit)) == 1000
  expect history.periods_holding_word(0x18, 4, 1000)[0].ended_by == culprit
  expect history.origins(0x0f, 2, :end) == [:initial, :written(culprit)]
}
```

demo/main.stet is a whole program to start from. Run it with `stet run demo/main.stet`.

## Calls
| Call | What it does |
|-|-|
| `History.new(initial, fill)` | Starts a history. Memory holds the `initial` segments, and `fill` elsewhere. By default it's all zeros. |
| `set_initial(address, bytes)` | Makes those bytes the initial contents there, at any time. |
| `record(step, writer, address, bytes)` | Records a store of any size. |
| `read(address, size, at)` | Returns what memory held at a moment. |
| `origins(address, size, at)` | Says for each byte whether it was `:initial`, or which write it came from. |
| `previous_write(address, size, at)` | Returns the last write to any of those bytes before a moment, if there was one. |
| `next_write(address, size, at)` | Returns the first one after it. |
| `writes(address, size, since, until)` | Returns all of those between two moments, oldest first. |
| `periods_holding(address, bytes, since, until)` | Returns the periods for which memory held a value, with the writes that began and ended each. |
| `save()` | Returns the whole history as bytes. |
| `take_part()` | Returns the bytes for what no earlier part has held. |
| `History.load(bytes)` | Makes a history from a save, or from parts joined in order. |
| `History.recover(bytes)` | Loads the good parts at the front, and returns the history and the number of good bytes. |

`record_word`, `read_word` and `periods_holding_word` do the same for a little-endian word of 1 to 8 bytes, which needn't be aligned. `since` and `until` default to the whole run.

- **A moment** is `:start`, `:before_step(n)`, `:after_step(n)`, `:before(write)`, `:after(write)` or `:end`. To walk back through an address's writers, pass `:before(write)` to `previous_write`.
- **A writer** is any 64-bit number, such as a program counter.
- **Steps** may skip numbers or repeat, but can't go back. You can make queries while you're still recording.
- **A store that left the value unchanged** is a write like any other, but doesn't end a period.
- **A call fails** with `OutOfOrder` if the step goes back, `PastEnd` if a range passes the last 64-bit address, and `TooWide` if a value doesn't fit its word.
- **`read` and `origins` have no limit.** An answer that's too large for memory stops your program, as a read of 2^50 bytes does.
- **Runs are assumed not to be hostile.** Regions are found by a fixed hash, so 50,000 stores that are each 832,040 regions apart take 3 s to record, and not a few milliseconds. Spacings that are powers of two are fine.

## Giving initial contents later
Use `set_initial` if you don't know all of the initial contents at the start, or they're too large to copy. For example, if the machine maps a database file, give each page when it's first touched.

```stet
import debug/writehistory { History }

test "a page is given when it's first touched" {
  var history = History.new(fill: 0xee)
  history.record(step: 10, writer: 0x400, address: 0x1001, bytes: "dd")
  history.set_initial(0x1000, "Old row")  // This is what the file had, before that store.

  expect history.read(0x1000, 7, :start) == "Old row"
  expect history.read(0x1000, 7, :end) == "Odd row"
  expect history.store_count == 1
}
```

- **Every query then answers** as if that segment had been the last one passed to `History.new`, even about earlier moments. Where segments overlap, the later one counts.
- **It isn't a store.** No search finds it, and it never hides one. Where bytes have been written already, give what they held before their first write, and not what they hold now.
- **Saves have it,** and so does the next part, even if there's no new store.

## Saving
The calls give and take bytes, and you keep those where you like. This program (demo/recorder) appends parts to a file as it goes:

```stet
// Records a machine that counts, and appends a part to run.history every thousand steps.
import io
import debug/writehistory { History }

fn main() {
  if io.exists("run.history") { move_last_run() }
  var history = History.new(), file = io.open_appender("run.history")
  for step in 1..=1_000_000 {
    history.record_word(step, writer: 0x400, address: 0x18, width: 8, value: u64(step))
    if step % 1000 == 0 {
      file.add(history.take_part())
      file.sync()  // Without this, a part outlasts a crash but not a power cut.
    }
  }
}

fn move_last_run() {
  var number = 1
  while io.exists("run.history.old-{number}") { number += 1 }
  io.rename_new("run.history", "run.history.old-{number}")
  Console.print("Moved the last run to run.history.old-{number}.")
}
```

And this one (demo/recovery) recovers the file, even if the recorder was killed halfway through a part. It can't tell that from other damage, so it first sets aside whatever it's going to cut off. If it can't, it fails and leaves the file as it was:

```stet
// Recovers what the recorder left in run.history, and records one more store there.
import io
import debug/writehistory { History }

fn main() {
  var file = io.open_appender("run.history")
  bytes = file.file.read_all()
  var (history, good_bytes) = History.recover(bytes)
  Console.print("At step {history.last_step}, the count was {history.read_word(0x18, 8, :end)}.")

  if good_bytes < bytes.size { set_aside(bytes[good_bytes..]) }
  file.cut_to(good_bytes)  // The next part has to come straight after the good ones.
  history.record_word(history.last_step + 1, writer: 0x440, address: 0x18, width: 8, value: 0)
  file.add(history.take_part())
  file.sync()
}

// Keeps some bytes in a new file, safe from a power cut. They may have many undamaged parts.
fn set_aside(bytes: [u8]) {
  var number = 1
  while io.exists("run.history.aside-{number}") { number += 1 }
  io.save_new("run.history.aside-{number}", bytes)
  io.write_stdout("Set {bytes.size} bytes aside in run.history.aside-{number}.\n")
}
```

Each part is only given once. If you can't write one, you can go on in a new file, at once or later. Take a part, drop it, and then save, with nothing recorded or given in between, as `start_file` does here (demo/new_file):

```stet
// Loses a part, and goes on recording in new.history.
import io
import debug/writehistory { History }

// Saves the whole history in a new file, to which the later parts can be appended.
fn start_file(edit history: History, path: Path) -> io.Appender {
  // The next part has to start just where the save ends. The save has all that this one does.
  _ = history.take_part()
  io.save_new(path, history.save())
  io.open_appender(path)
}

fn main() {
  var history = History.new()
  history.record_word(step: 1, writer: 0x400, address: 0x18, width: 8, value: 1)
  _ = history.take_part()  // Suppose that this couldn't be written.
  history.record_word(step: 2, writer: 0x400, address: 0x18, width: 8, value: 2)

  var file = start_file(edit history, "new.history")
  history.record_word(step: 3, writer: 0x400, address: 0x18, width: 8, value: 3)
  file.add(history.take_part())
  file.sync()
  Console.print("new.history has {History.load(io.read("new.history")).store_count} stores.")
}
```

- **The first part** has the initial contents and the fill. A later one has any changes to those contents. A part with nothing new is no bytes, and contents that are as they were at the last part aren't new. A part may end in the middle of a step.
- **A save** counts as a first part, and doesn't affect the parts. So the later parts can only follow it if nothing had changed since a part was taken.
- **A loaded history** is the history as it was when its last part was taken, and you can go on recording. Its next part continues the good bytes that it came from.
- **A part may follow** any bytes that hold just the history that it continues, even if that repeats it or leaves others out. For example, any number of parts that only change the initial contents, and end with them as they began, can be left out. It makes no difference when the initial contents were given.
- **A part is bad** if it's cut short, changed or of an unknown version, or if the bytes before it hold any other history, as they usually do when a part was left out, repeated or moved, or is from another run. Stray bytes are a bad part too. A single changed byte is always noticed, and other accidents have to get past a 64-bit check. Forgery isn't noticed.
- **`load` fails** with `BadPart { good_bytes }` if there's a bad part or no part. `recover` only does if there's no good first part. Bytes that stop exactly between parts are simply an earlier history.

## What's proved
These hold for every run, on the code that ships. The claims are on the calls in writehistory.stet, and terms.stet defines their words from a plain list of the recorded stores.

- **Recording.** A store is refused exactly when its step goes back, it passes the last address, or its value doesn't fit its word. A refused store changes nothing. Any other is recorded whole, by `record` or `record_word`, even if it left the value unchanged.
- **Giving initial contents.** A segment is refused exactly when it passes the last address, and then changes nothing. Any other leaves the initial contents as `History.new` would have made them with that segment last, so the rules below give the same answers either way. The stores, their orders, their count and the last step stay as they were. No store is hidden: from its first write on, a byte reads as it did before.
- **Contents.** Each byte from `read` or `read_word` is that of the last store to it by that moment. If there was none, it's that of the last initial segment that has it, or else the fill.
- **Origins.** A byte is `:initial` exactly when nothing had written it yet. Otherwise its origin is the last store to it.
- **Writers.** `previous_write` and `next_write` give the nearest store that touched the range, and none only if there's no such store. `writes` gives all those in its window, once each and oldest first.
- **Periods.** A moment from `since` to `until` is in one of the periods exactly when memory held the value then. They're oldest first, and none is empty, repeated or split by a rewrite of the same value. Each names the very stores that began and ended it, if those are in the window. A backward window has no periods, even if no store lies between its ends.
- **A query fails** only if its range passes the last address, or its value doesn't fit its word.
- **Taking a part** changes no answer.
- **A loaded history** keeps all of the rules above, for the stores and initial contents that it loaded. That those are the ones you saved is only tested.
- **Damage.** The bytes that `load` accepts, or that `recover` calls good, are whole parts with the right checksums. They begin with a first part, and each later one follows the fingerprint that the one before it reached. A part is never accepted if just one of its bytes was changed, or if the bytes end partway through it (saving/frame.stet). Decoding a part can't panic, whatever its bytes are.

### Where the proofs stop
- They're about calls that return. That no call panics or runs forever is only tested, even for `load` and `recover`, which record what they decode. Indexes and arithmetic that the compiler can't show to be safe are checked at run time.
- It's only tested that loading accepts every good part before the first bad one, and that a failure's `good_bytes` is right.
- Other damage is caught by 64-bit checks, so noticing it is very likely but not proved. That goes for several changed bytes in a part, a torn part with more bytes after it, and a part that follows some other history than the one that it continues.
- They say nothing about time or memory. That irrelevant chunks are skipped, that a query or `set_initial` is quick, and that a search for periods keeps within its memory, are only tested.

## Reference
- [docs/format.md](docs/format.md) gives the bytes of saves and parts.
- [docs/design.md](docs/design.md) explains how the index works.
- [docs/speed.md](docs/speed.md) has the timings, and names the benchmarks.
- [docs/tests.md](docs/tests.md) says what each test covers.
