# writehistory
A Stet package that indexes every store in a recorded run, and answers who last wrote an address and what it held at any moment. It never reruns the program.

Add it with `stet add DIR debug/writehistory`, where DIR is this folder.

```stet
import debug/writehistory { History, Segment }

test "who changed the balance?" {
  var history = History.new([Segment { address: 0x18, bytes: [7, 0, 0, 0] }])
  history.record_word(step: 10, writer: 0x400, address: 0x18, width: 4, value: 1000)
  history.record(step: 25, writer: 0x480, address: 0x10, bytes: "Margaret\0")  // One byte too many.

  expect history.read_word(0x18, 4, :start) == 7
  expect history.read_word(0x18, 4, :after_step(20)) == 1000
  expect history.read_word(0x18, 4, :end) == 768

  culprit = try history.previous_write(0x18, 4, :end)
  expect culprit.writer == 0x480 and culprit.step == 25
  expect history.read_word(0x18, 4, :before(culprit)) == 1000
  expect history.periods_holding_word(0x18, 4, 1000)[0].ended_by == culprit
  expect history.origins(0x0f, 2, :end) == [:initial, :written(culprit)]
}
```

demo/main.stet is a whole program to start from. Run it with `stet run demo/main.stet`.

## Calls
| Call | What it does |
|-|-|
| `History.new(initial, fill)` | Starts a history. Memory holds the `initial` segments, and `fill` elsewhere. By default it's all zeros. |
| `record(step, writer, address, bytes)` | Records a store of any size. |
| `read(address, size, at)` | Returns what memory held at a moment. |
| `origins(address, size, at)` | Says for each byte whether it was `:initial`, or which write it came from. |
| `previous_write(address, size, at)` | Returns the last write to any of those bytes before a moment, if there was one. |
| `next_write(address, size, at)` | Returns the first one after it. |
| `writes(address, size, since, until)` | Returns all of those between two moments, oldest first. |
| `periods_holding(address, bytes, since, until)` | Returns the periods for which memory held a value, with the writes that began and ended each. |

`record_word`, `read_word` and `periods_holding_word` do the same for a little-endian word of 1 to 8 bytes, which needn't be aligned. `since` and `until` default to the whole run.

- **A moment** is `:start`, `:before_step(n)`, `:after_step(n)`, `:before(write)`, `:after(write)` or `:end`. To walk back through an address's writers, pass `:before(write)` to `previous_write`.
- **A writer** is any 64-bit number, such as a program counter.
- **Steps** may skip numbers or repeat, but can't go back. You can make queries while you're still recording.
- **A store that left the value unchanged** is a write like any other, but doesn't end a period.
- **A call fails** with `OutOfOrder` if the step goes back, `PastEnd` if a range passes the last 64-bit address, and `TooWide` if a value doesn't fit its word.

## How it works
Memory is divided into regions of 256 bytes. Each keeps its stores in order, in chunks of 32, with steps and writers packed as differences (index/entry.stet). A chunk's summary has a bit for each byte that it touched, and each group of eight summaries has its own, and so on up. A query finds its moment by binary search, and then uses the summaries to jump to the chunks that touched its bytes.

These are bench/main.stet's times on one core, for a run over a 16 MB buffer pool, a stack and a counter:

| | 10 million stores | 300 million |
|-|-:|-:|
| Making and recording the stores | 0.6 s | 22 s |
| Peak memory, including the answers | 0.2 GB | 5.7 GB |
| Reading a word | 0.9 µs | 2.2 µs |
| Finding a previous write | 0.6 µs | 2.1 µs |
| Reading a 4 KB page | 24 µs | 75 µs |
| The periods of a word that got a tenth of the stores | 14 ms | 420 ms |

Finding periods goes through every write to the word between the two moments. Each region that's written costs a few hundred bytes, so widely scattered stores take much more memory than these.

## What's proved
- A store is refused exactly when its step goes back, it passes the last address, or its value doesn't fit its word. A refused store changes nothing.
- Each piece that a range is cut into has just the range's bytes in that piece's region. That no piece is left out is only tested.
- An entry's header reads back as it was written, and the size chosen for a difference loses none of its bits.
- Merging two summaries keeps exactly the bytes of both, and comparing two never misses a byte that they share. Making the summary of one store is only tested, for every possible range.

These are about calls that return. Indexes and arithmetic that the compiler can't show to be safe are checked at run time.

**The answers to queries are only tested.** Contents, origins, writers and periods are compared with a plain machine that copies its memory after every store (tests/model.tests). Contents and writers are also checked on a run of five million stores (test/large_run.stet). That irrelevant chunks are skipped is tested by damaging them first.
