import ./chunk { Shape }
import ./span { Offset }

fn stamp(step: Int) -> Stamp { Stamp { step, order: 0 } }

fn only(offset: Offset) -> Extent { Extent { first: offset, last: offset } }

type Filed { region: Region, storage: Storage }

// Byte 200 is written at steps 40 and 900, and byte 0 at every other step below 2000.
fn busy_region() -> Filed {
  var region = Region.new(0, stamp(0)), storage = Storage.new()
  for step in 0..2000 {
    shape = Shape.new(only(if step is 40 | 900 { 200 } else { 0 }), 0)
    region.add(Entry { step, writer: 0, value: 1, shape }, edit storage)
  }

  Filed { region, storage }
}

fn Filed.timeline(self) -> Timeline { Timeline.new(@region, @region.open(), @storage) }

fn Filed.last_step(self, extent: Extent, cut: Int) -> Int? {
  @timeline().last_store(0, extent, stamp(cut))?.step
}

fn Filed.read_word(self, word: Extent, cut: Int) -> (u64, u64) {
  found = @timeline().read_word(word, stamp(cut))
  (found.value, found.known)
}

fn Filed.steps_between(self, extent: Extent, since: Int, until: Int) -> List<Int> {
  var steps = List<Int>()
  var seen = empty_trail()
  _ = @timeline().scan(extent, stamp(since), stamp(until), edit seen, (batch, k) => {
    steps.push(batch.step(k))
    true
  })

  steps
}

fn Filed.last_steps(self, extent: Extent, cut: Int) -> List<(Int, Int)> {
  var found = List<(Int, Int)>()
  var shown = empty_trail()
  _ = @timeline().each_visible(extent, stamp(cut), edit shown, (batch, k) => {
    found.push((batch.shape(k).first(), batch.step(k)))
  })

  found.sorted()
}

test "a cut can fall anywhere in a chunk" {
  region = busy_region()
  for cut in 0..=1000 {
    earlier = [40, 900].filter(step => step < cut)
    expect region.last_step(only(200), cut) == earlier.last()
    expect region.steps_between(only(200), 0, cut) == earlier
    expect region.steps_between(only(200), cut, 1000) == [40, 900].filter(step => step >= cut)
  }
}

test "each written byte is visited once, with its last entry" {
  region = busy_region()
  whole = Extent { first: 0, last: 255 }
  expect region.last_steps(whole, 0) == []
  expect region.last_steps(whole, 40) == [(0, 39)]
  expect region.last_steps(whole, 900) == [(0, 899), (200, 40)]
  expect region.last_steps(whole, 5000) == [(0, 1999), (200, 900)]
}

test "chunks that can't change the answer aren't unpacked" {
  // Unpacking a chunk whose position is in another arena would panic.
  var region = busy_region(), elsewhere = Storage.new()
  for _ in 0..20 { _ = elsewhere.chunks.allocate(100_000) }
  for number, edit closed in region.region.closed {
    if number != 40 / small_chunk and number != 900 / small_chunk {
      (step, shape) = (closed.header.first_step(), Shape.new(only(0), 0))
      closed.header = pack([Entry { step, writer: 0, value: 1, shape }; 32], edit elsewhere.chunks)
    }
  }

  word = Extent { first: 199, last: 200 }
  expect region.read_word(word, 500) == (0x100, 0xff00)
  expect region.last_step(only(200), 500) == 40
  expect region.last_step(only(7), 500) is none
  expect region.steps_between(only(200), 0, 1000) == [40, 900]
  expect region.steps_between(only(0), 62, 64) == [62, 63]
  expect region.last_steps(Extent { first: 0, last: 255 }, 1000) == [(0, 999), (200, 900)]
}

test "a large chunk is searched while it fills, and once it's packed" {
  rare = [20_000, 20_479, 20_480, 24_000]
  var filed = Filed { region: Region.new(0, stamp(0)), storage: Storage.new() }
  for step in 0..25_000 {
    shape = Shape.new(Extent { first: 0, last: if rare.has(step) { 200 } else { 0 } }, 0)
    filed.region.add(Entry { step, writer: 0, value: 1, shape }, edit filed.storage)
    if step % small_chunk is 0 | 255 {
      earlier = rare.filter(other => other <= step)
      expect filed.steps_between(only(200), 0, step + 1) == earlier
      expect filed.last_step(only(200), step + 1) == earlier.last()
      expect filed.last_step(only(0), step - step / 50 + 1) == step - step / 50
    }
  }
}

// Makes a chunk's entries write to an extent, without telling its summary. A search that unpacked
// the chunk would then find them.
fn Filed.damage(edit self, number: Size, extent: Extent) {
  chunk = @timeline().chunk(number)
  decoys = List.filled_by(chunk.size, i => {
    Entry { ..chunk.entry(i), value: u64(i % 2) << 8, shape: Shape.new(extent, 0) }
  })

  if decoys.size < capacity(number) {
    @region.unpacked[..decoys.size].copy_from(decoys)
  } else {
    @region.closed[number].header = pack(decoys, edit @storage.chunks)
  }
}

// Only proofs look at a watch.
fn Filed.any_watch(self) -> ProofOnly<Watch> {
  proof_only(
    Watch { payloads: @storage.payloads, entries: [], extent: only(0), initial: [], wanted: [] }
  )
}

fn Filed.steps_of(self, masks: [ChangeMask]) -> List<Int> {
  var steps = List<Int>(), done = trail.zero_count()
  @timeline().each_mask(masks, empty_trail(), edit done, (batch, lanes, _) => {
    each_bit(lanes, k => steps.push(batch.step(k)))
  })

  steps
}

test "no search unpacks a small, large or half-filled chunk that never touched its bytes" {
  // These are in a small chunk and two large ones, with a whole group of large ones between those.
  rare = [900, 21_000, 160_000]
  var filed = Filed { region: Region.new(0, stamp(0)), storage: Storage.new() }
  for step in 0..170_000 {
    shape = Shape.new(only(if rare.has(step) { 200 } else { 0 }), 0)
    entry = Entry { step, writer: 0, value: u64(step != 21_000), shape }
    filed.region.add(entry, edit filed.storage)
  }

  (word, row) = (Extent { first: 199, last: 200 }, Extent { first: 190, last: 200 })
  expect filed.region.settled > 0
  for number in 0..filed.region.closed.size {
    if rare.all(step => chunk_of(step) != number) { filed.damage(number, word) }
  }

  (timeline, end) = (filed.timeline(), stamp(170_000))
  for cut in 0..=170_000 by 1000 {
    (earlier, later) = (rare.filter(step => step < cut), rare.filter(step => step >= cut))
    held = u8(earlier.size % 2)
    expect filed.read_word(word, cut) == (u64(held) << 8, if cut > 900 { 0xff00 } else { 0 })
    expect filed.last_step(word, cut) == earlier.last()
    expect filed.last_steps(row, cut) == earlier.last_items(1).map(step => (200, step))
    expect filed.steps_between(word, cut, end.step) == later

    expect filed.steps_of(
      timeline.word_changes(word, stamp(cut), end, u64(held) << 8, 0x100, filed.any_watch())
    ) == later
    zeros = List.filled(10, u8(0))
    var bytes = zeros + [held]
    expect filed.steps_of(
      timeline.changes(row, stamp(cut), end, edit bytes, zeros + [1], filed.any_watch())
    ) == later
  }
}
