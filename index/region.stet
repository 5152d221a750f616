// The stores that one region of memory received, filed by time in packed chunks.
//
// A query gives a point in the run as a "cut", which is a Stamp. The stores that had happened by
// then are those whose stamps are before it.
import hint
import ./byte_set { ByteSet }
import ./chunk {
  Batch, Chunk, Entry, Header, Index, Lane, batch_size, bits_between, each_bit, pack,
}
import ./search { bisect, gallop, interpolate }
import ./span { Extent, region_size, whole_region }
import ./storage { Stamp, Storage }
import ./summaries { SetId, Summaries }

// A region's first chunks are small, since each region has one that isn't packed yet. A busy
// region's later ones are large, so that their headers stay in the processor's cache.
const small_chunk = 256
const small_chunk_count = 64
const large_chunk = 4096

fn capacity(number: Size) -> Index {
  if number < small_chunk_count { small_chunk } else { large_chunk }
}

// Counts the entries in a region's first chunks.
fn entries_in(chunks: Size) -> Int {
  chunks * small_chunk + max(chunks - small_chunk_count, 0) * (large_chunk - small_chunk)
}

// Returns the chunk that has the entry after a number of others.
fn chunk_of(entries: Size) -> Size {
  in_small = min(entries, small_chunk * small_chunk_count)
  in_small / small_chunk + (entries - in_small) / large_chunk
}

// How many entries a search starts to load in the direction that it's going, and in the other.
const far = 128
const near = 40

data Closed { header: Header, first_order: Int, summary: SetId }

// The summary of a large chunk that's being filled. `longest` has, for each offset, the size of the
// longest entry so far that began there, so that most entries needn't be added to the summary.
type Tally { summary: SetId, longest: [u16; region_size] }

// A quiet region's headers are seldom in the processor's cache. So it also has the positions of its
// first chunks, in these units, and a search starts to load a chunk along with its header.
const hint_count = 16
const hint_unit = 32

// The entries in `unpacked` after the first `settled` are the open chunk, which has no summary, and
// whose number is `closed.size`. To keep that short, a large chunk is closed as soon as it has a
// small one's entries, and goes on taking more. Until it's full and packed, it's the settled ones.
pub type Region {
  pub readonly number: u64,
  unpacked: List<Entry>,
  room: u16,  // The size of `unpacked` at which it next has to grow, settle or be packed.
  settled: u16,
  hinted_entry_size: u8,
  first_step: Int,
  open_first: Stamp,
  closed: List<Closed>,
  hints: [u32; hint_count],
  summaries: Summaries,
  tally: Box<Tally>?,
}

// Makes an empty region. It has to be given an entry, with this stamp, before it's searched.
pub fn Region.new(number: u64, first: Stamp) -> Region {
  Region {
    number,
    unpacked: [],
    room: 0,
    settled: 0,
    hinted_entry_size: 0,
    first_step: first.step,
    open_first: first,
    closed: [],
    hints: [0; hint_count],
    summaries: Summaries.new(),
    tally: none,
  }
}

// Adds an entry, which has to be later than all the others.
pub inline fn Region.add(edit self, entry: Entry, edit storage: Storage) {
  if @unpacked.size == @room { @make_room(edit storage, storage.stamp_of(entry)) }
  @unpacked.push(entry)
}

pub inline fn Region.open(self) -> [Entry] { @unpacked[@settled..] }

// Starts to load the memory that the next few entries will go in.
pub inline fn Region.prefetch_end(self) {
  @unpacked.prefetch(@unpacked.size)
  @unpacked.prefetch(@unpacked.size + 2)
}

fn Region.make_room(edit self, edit storage: Storage, next: Stamp) {
  hint.no_inline()
  if @room >= small_chunk {
    if @closed.size < small_chunk_count { @close(edit storage) } else { @settle(edit storage) }
    @open_first = next
  }

  @room = @settled + (4 * @room).clamp(4, small_chunk)
  @unpacked.reserve_exact((if @settled > 0 { large_chunk } else { Int(@room) }) - @unpacked.size)
}

// Packs the open chunk as a small one.
fn Region.close(edit self, edit storage: Storage) {
  for index in 0..small_chunk by 2 { @unpacked.prefetch(index) }
  var touched = ByteSet.empty()
  if @unpacked.any(entry => entry.shape.size() == region_size) {
    touched.add(whole_region)
  } else {
    for entry in @unpacked { touched.add(entry.shape.extent()) }
  }

  @add_packed(edit storage, @open_first.order, touched)
}

// Adds the open chunk's entries to a large one, and packs that if it's full.
fn Region.settle(edit self, edit storage: Storage) {
  if @tally is none {
    @tally = Box.of(Tally { summary: storage.sets.add_scratch(), longest: [0; region_size] })
  }

  edit tally = @tally else panic("the tally was just made")
  if @settled == 0 {
    (header, first_order) = (Header.unpacked(@unpacked[0]), @open_first.order)
    @closed.push(Closed { header, first_order, summary: tally.summary })
  }

  edit touched = storage.sets.get(tally.summary)
  for entry in @unpacked[@settled..] {
    if tally.longest[entry.shape.first()] < entry.shape.size() {
      hint.cold_path()
      tally.longest[entry.shape.first()] = u16(entry.shape.size())
      touched.add(entry.shape.extent())
    }
  }

  @settled = u16(@unpacked.size % large_chunk)
  if @settled == 0 {
    tally.longest.fill(0)
    summary = replace(edit touched, ByteSet.empty())
    stand_in = @closed.pop() else panic("a large chunk is closed before it's full")
    @add_packed(edit storage, stand_in.first_order, summary)
  }
}

fn Region.add_packed(edit self, edit storage: Storage, first_order: Int, touched: ByteSet) {
  header = pack(@unpacked, edit storage.chunks)
  @unpacked.clear()
  if @closed.size < hint_count and u32.of(header.position / hint_unit) is some(position) {
    (@hints[@closed.size], @hinted_entry_size) = (position, header.entry_size())
  }

  summary = storage.sets.add(touched, @closed.last()?.summary)
  @closed.push(Closed { header, first_order, summary })
  @summaries.update(edit storage.sets, @closed.size, number => @closed[number].summary)
}

// A region's stores, for searching. `open` is the region's open chunk, followed by any entries that
// are still to be added to it.
pub type Timeline { region: read Region, open: [Entry], storage: read Storage }

pub inline fn Timeline.new(region: Region, open: [Entry], storage: Storage) -> Timeline {
  Timeline { region, open, storage }
}

// Returns the last entry before a cut that overlaps an extent.
pub inline fn Timeline.last_entry<T: Plain>(
  self,
  extent: Extent,
  cut: Stamp,
  describe: fn(Batch, Lane) -> T,
) -> T? {
  var end = @chunks_begun(cut), found: T? = none

  // In the chunk that the cut divides, the entries that overlap may all come too late.
  while found is none {
    end = try @last_chunk_before(end, set => set.has_any(extent))
    chunk = @chunk(end)
    chunk.each_before(@count_before(end, chunk, cut, far, near), extent, (batch, k) => {
      found = describe(batch, k)
      false
    })
  }

  found
}

// Visits the entries between two cuts that overlap an extent, oldest first, for as long as `visit`
// returns true.
pub inline fn Timeline.scan(
  self,
  extent: Extent,
  since: Stamp,
  until: Stamp,
  visit: fn(Batch, Lane) -> Bool,
) {
  @each_chunk(extent, since, until, (_, chunk, start, end) => {
    chunk.each_between(start, end, extent, visit)
  })
}

// Returns what had been written to a word of up to eight bytes by a cut, and a mask of those bits.
pub inline fn Timeline.read_word(self, word: Extent, cut: Stamp) -> (u64, u64) {
  var value: u64 = 0, known: u64 = 0, missing = u8((1 << word.size()) - 1)
  var end = @chunks_begun(cut)
  while missing != 0 {
    end = @last_chunk_before(end, set => set.eight_from(word.first) & missing != 0) else break
    chunk = @chunk(end)
    chunk.each_before(@count_before(end, chunk, cut, far, near), word, (batch, k) => {
      contents = @storage.contents(batch, k)
      (bits, mask) = @storage.bits_in(contents, word)
      (value, known) = (value | (bits & ~known), known | mask)
      common = contents.extent.intersection(word)
      missing &= ~u8(((1 << common.size()) - 1) << (common.first - word.first))
      missing != 0 and @may_have(end, set => set.eight_from(word.first) & missing != 0)
    })
  }

  (value, known)
}

// Visits each entry that's the last before a cut to write some byte of an extent, newest first.
// Returns whether they cover all of it.
pub inline fn Timeline.each_visible(
  self,
  extent: Extent,
  cut: Stamp,
  visit: fn(Batch, Lane),
) -> Bool {
  var missing = ByteSet.of(extent), missing_count: Int = extent.size(), end = @chunks_begun(cut)
  var hidden = 0
  while missing_count > 0 {
    end = @last_chunk_before(end, set => set.meets(missing)) else return false
    if end > 0 and missing_count > region_size / 2 {
      @chunk(end - 1).prefetch(capacity(end - 1), far, 0)
    }

    chunk = @chunk(end)
    chunk.each_before(@count_before(end, chunk, cut, 2 * far, near), extent, (batch, k) => {
      count = missing.remove(batch.shape(k).extent())
      if count == 0 {
        // The rest of the chunk may only have bytes that were already found.
        hidden += 1
        return hidden % 8 != 0 or @may_have(end, set => set.meets(missing))
      }

      visit(batch, k)
      missing_count -= count
      missing_count > 0
    })
  }

  true
}

// Some of the entries in one batch of a chunk. Bit k stands for the one at `start + k`.
pub data Choice { chunk: Size, start: u16, lanes: u32 }

// How many chunks are worth giving to another core.
const stage_size = 96

// Adds cuts that divide the time between two others into stages of equal work, if it's long enough.
pub fn Timeline.divide(self, since: Stamp, until: Stamp, edit cuts: List<Stamp>) {
  if @region.closed.size <= stage_size { return }
  (start, end) = (@chunks_begun(since), @chunks_begun(until))
  stride = max(stage_size, (end - start).ceil_div(16))
  for number in start + stride..end by stride { cuts.push(@first_stamp(number)) }
}

// Returns the entries between two cuts after which an extent began or ceased to hold the wanted
// value. `held` is what it held at the first cut.
pub inline fn Timeline.changes(
  self,
  extent: Extent,
  since: Stamp,
  until: Stamp,
  edit held: [u8],
  wanted: [u8],
) -> List<Choice> {
  @find_changes(extent, since, until, held == wanted, (batch, lanes, _) => {
    var holding: u32 = 0
    each_bit(lanes, k => {
      @storage.copy_into(@storage.contents(batch, k), extent, edit held)
      holding |= u32(held == wanted) << k
    })

    holding
  })
}

// Does the same for a word of up to eight bytes.
pub inline fn Timeline.word_changes(
  self,
  word: Extent,
  since: Stamp,
  until: Stamp,
  before: u64,
  wanted: u64,
) -> List<Choice> {
  var held = before
  @find_changes(word, since, until, before == wanted, (batch, lanes, exact) => {
    if exact == lanes {
      held = batch.value(lanes.bit_width() - 1)
      return batch.having_value(lanes, wanted)
    }

    var holding: u32 = 0
    each_bit(lanes, k => {
      (bits, mask) = @storage.bits_in(@storage.contents(batch, k), word)
      held = (held & ~mask) | bits
      holding |= u32(held == wanted) << k
    })

    holding
  })
}

// Gives `apply` each batch's writes to an extent, and those of them whose stores had just its
// bytes. It returns the ones after which the value was held. A chunk's writes are all found first,
// so that their payloads are loaded together.
inline fn Timeline.find_changes(
  self,
  extent: Extent,
  since: Stamp,
  until: Stamp,
  was_holding: Bool,
  apply: fn(Batch, u32, u32) -> u32,
) -> List<Choice> {
  var changes = List<Choice>(), is_holding = was_holding
  var writes = [u32(0); large_chunk / batch_size], exact = [u32(0); large_chunk / batch_size]
  @each_chunk(extent, since, until, (number, chunk, start, end) => {
    following = if end == chunk.size and number < @region.closed.size {
      @chunk(number + 1)
    } else {
      Chunk.unpacked([])
    }

    (first, last) = (start / batch_size, end.ceil_div(batch_size))
    for i in first..last {
      following.prefetch_batch(i * batch_size)
      batch = chunk.batch(i * batch_size)
      writes[i] =
        batch.overlapping(extent) & bits_between(start - i * batch_size, end - i * batch_size)
      exact[i] = writes[i] & batch.matching(extent) & ~batch.odd_tags()
      each_bit(
        writes[i] & ~exact[i],
        k => @storage.prefetch(@storage.contents(batch, k), extent.first),
      )
    }

    for i in first..last {
      if writes[i] == 0 { continue }
      holding = apply(chunk.batch(i * batch_size), writes[i], exact[i])
      lanes = changes_among(writes[i], holding, edit is_holding)
      if lanes != 0 {
        changes.push(Choice { chunk: number, start: u16(i * batch_size), lanes })
      }
    }

    true
  })

  changes
}

// Returns the writes whose bit in `holding` differs from that of the write before. `is_holding` is
// the bit before the first, and becomes that of the last.
inline fn changes_among(writes: u32, holding: u32, edit is_holding: Bool) -> u32 {
  // The sum carries each write's bit across the gap to the next write.
  carried = u64(~writes) + 2 * u64(holding) + u64(is_holding)
  is_holding = carried >> 32 != 0
  (u32.wrap(carried) & writes) ^ holding
}

pub inline fn Timeline.each_choice(self, choices: [Choice], visit: fn(Batch, u32)) {
  var i = 0
  while i < choices.size {
    number = choices[i].chunk
    chunk = @chunk(number)
    while i < choices.size and choices[i].chunk == number {
      chunk.prefetch_batch(choices[i].start + 8 * batch_size)
      visit(chunk.batch(choices[i].start), choices[i].lanes)
      i += 1
    }
  }
}

// Visits the chunks that may have written to an extent between two cuts, oldest first, while
// `visit` returns true. Each comes with its number, and the range of its entries that are between
// the cuts.
inline fn Timeline.each_chunk(
  self,
  extent: Extent,
  since: Stamp,
  until: Stamp,
  visit: fn(Size, Chunk, Index, Index) -> Bool,
) {
  var next: Size = max(@chunks_begun(since) - 1, 0)
  while @first_chunk_from(next, extent) is some(number) and @first_stamp(number).is_before(until) {
    chunk = @chunk(number)
    (start, end) =
      (@count_before(number, chunk, since, near, far), @count_before(number, chunk, until, 0, 0))
    if not visit(number, chunk, start, end) { return }
    next = number + 1
  }
}

// Counts the chunks that have an entry before a cut.
inline fn Timeline.chunks_begun(self, cut: Stamp) -> Size {
  if @region.open_first.is_before(cut) { return @region.closed.size + 1 }
  if @region.closed.is_empty() or cut.step < @region.first_step { return 0 }

  count = @region.closed.size
  entries = entries_in(count - Int(@region.settled > 0)) + @region.settled
  index = interpolate(cut.step, @region.first_step, @region.open_first.step, entries)
  guess = chunk_of(index)
  for k in -2..4 { @region.closed.prefetch(guess + k) }
  if guess < hint_count {
    bytes = @storage.chunks.at(Int(@region.hints[guess]) * hint_unit)
    middle = (index % small_chunk) * @region.hinted_entry_size
    for line in -12..12 { bytes.prefetch(middle + 64 * line) }
  }

  gallop(guess, count, number => @first_stamp(number).is_before(cut))
}

// Counts a chunk's entries that are before a cut, and starts to load some on each side of it.
inline fn Timeline.count_before(
  self,
  number: Size,
  chunk: Chunk,
  cut: Stamp,
  behind: Size,
  ahead: Size,
) -> Index {
  first = @first_stamp(number)
  if not first.is_before(cut) {
    chunk.prefetch(0, 0, ahead)
    return 0
  }

  last_step = if number < @region.closed.size {
    @first_stamp(number + 1).step
  } else {
    chunk.entry(chunk.size - 1).step
  }

  if cut.step > last_step {
    chunk.prefetch(chunk.size, behind, 0)
    return chunk.size
  }

  guess = interpolate(cut.step, first.step, last_step, chunk.size)
  chunk.prefetch(guess, behind, ahead)
  count = chunk.count_before(cut.step, guess)
  if cut.order == 0 { return count }
  count
    + gallop(0, chunk.size - count, i => @storage.stamp_of(chunk.entry(count + i)).is_before(cut))
}

// The open chunk has no summary yet, so these three never skip it.
inline fn Timeline.may_have(self, number: Size, is_wanted: fn(ByteSet) -> Bool) -> Bool {
  closed = @region.closed.get(number) else return true
  is_wanted(@storage.sets.get(closed.summary))
}

inline fn Timeline.last_chunk_before(self, end: Size, is_wanted: fn(ByteSet) -> Bool) -> Size? {
  if end > @region.closed.size { return @region.closed.size }
  @region.summaries.last_before(
    end,
    n => @region.closed[n].summary,
    id => is_wanted(@storage.sets.get(id)),
  )
}

inline fn Timeline.first_chunk_from(self, start: Size, extent: Extent) -> Size? {
  if start > @region.closed.size { return none }
  found = @region.summaries.first_from(
    start,
    @region.closed.size,
    n => @region.closed[n].summary,
    id => { @storage.sets.get(id).has_any(extent) },
  )

  found else @region.closed.size
}

inline fn Timeline.first_stamp(self, number: Size) -> Stamp {
  closed = @region.closed.get(number) else return @region.open_first
  Stamp { step: closed.header.first_step(), order: closed.first_order }
}

inline fn Timeline.chunk(self, number: Size) -> Chunk {
  closed = @region.closed.get(number) else return Chunk.unpacked(@open)
  if (@region.settled > 0) & (number == @region.closed.size - 1) {
    return Chunk.unpacked(@region.unpacked[..@region.settled])
  }

  Chunk.packed(closed.header, capacity(number), @storage.chunks)
}
