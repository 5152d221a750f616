// The stores that one region of memory received, filed by time in packed chunks.
//
// A query gives a point in the run as a "cut", which is a Stamp. The stores that had happened by
// then are those whose stamps are before it.
import hint
import ./byte_set { ByteSet }
import ./chunk { Chunk, Entry, Header, Index, batch_size, bits_between, each_bit, pack }
import ./search { bisect, gallop, interpolate }
import ./span { Extent }
import ./storage { Stamp, Storage }
import ./summaries { SetId, Summaries }

// A region's first chunks are small, since each region has one that isn't packed yet. A busy
// region's later ones are large, so that their headers stay in the processor's cache.
const small_chunk = 256
const small_chunk_count = 64
const large_chunk = 2048

fn capacity(number: Size) -> Index {
  if number < small_chunk_count { small_chunk } else { large_chunk }
}

data Closed { header: Header, first_order: Int, summary: SetId }

// `open` is the chunk that's being filled, whose number is `closed.size`. It has space for `room`
// entries.
pub type Region {
  pub readonly number: u64,
  pub readonly open: List<Entry>,
  room: Size,
  first_step: Int,
  open_first: Stamp,
  closed: List<Closed>,
  summaries: Summaries,
}

// Makes an empty region. It has to be given an entry, with this stamp, before it's searched.
pub fn Region.new(number: u64, first: Stamp) -> Region {
  Region {
    number,
    open: [],
    room: 0,
    first_step: first.step,
    open_first: first,
    closed: [],
    summaries: Summaries.new(),
  }
}

// Adds an entry, which has to be later than all the others.
pub inline fn Region.add(edit self, entry: Entry, edit storage: Storage) {
  if @open.size == @room { @make_room(edit storage, storage.stamp_of(entry)) }
  @open.push(entry)
}

// Starts to load the memory that the next few entries will go in.
pub inline fn Region.prefetch_end(self) {
  @open.prefetch(@open.size)
  @open.prefetch(@open.size + 2)
}

fn Region.make_room(edit self, edit storage: Storage, next: Stamp) {
  hint.no_inline()
  if @room == capacity(@closed.size) {
    header = pack(@open, edit storage.chunks)
    touched = Chunk.packed(header, @open.size, storage.chunks).touched()
    summary = storage.sets.add(touched, @closed.last()?.summary)
    @closed.push(Closed { header, first_order: @open_first.order, summary })
    @summaries.update(edit storage.sets, @closed.size, number => @closed[number].summary)
    @open.clear()
    @open_first = next
  }

  @room = (4 * @room).clamp(4, capacity(@closed.size))
  @open.reserve_exact(@room - @open.size)
}

// A region's stores, for searching. `open` is the region's open chunk, followed by any entries that
// are still to be added to it.
pub type Timeline { region: read Region, open: [Entry], storage: read Storage }

pub inline fn Timeline.new(region: Region, open: [Entry], storage: Storage) -> Timeline {
  Timeline { region, open, storage }
}

// Returns the last entry before a cut that overlaps an extent.
pub inline fn Timeline.last_entry<T: Plain>(
  self,
  extent: Extent,
  cut: Stamp,
  describe: fn(Chunk, Index) -> T,
) -> T? {
  var end = @chunks_begun(cut), found: T? = none

  // In the chunk that the cut divides, the entries that overlap may all come too late.
  while found is none {
    end = try @last_chunk_before(end, set => set.has_any(extent))
    chunk = @chunk(end)
    chunk.each_before(@count_before(end, chunk, cut), extent, index => {
      found = describe(chunk, index)
      false
    })
  }

  found
}

// Visits the entries between two cuts that overlap an extent, oldest first, for as long as `visit`
// returns true.
pub inline fn Timeline.scan(
  self,
  extent: Extent,
  since: Stamp,
  until: Stamp,
  visit: fn(Chunk, Index) -> Bool,
) {
  @each_chunk(extent, since, until, (_, chunk, start, end) => {
    chunk.each_between(start, end, extent, index => visit(chunk, index))
  })
}

// Returns what had been written to a word of up to eight bytes by a cut, and a mask of those bits.
pub inline fn Timeline.read_word(self, word: Extent, cut: Stamp) -> (u64, u64) {
  var value: u64 = 0, known: u64 = 0, missing = u8((1 << word.size()) - 1)
  var end = @chunks_begun(cut)
  while missing != 0 {
    end = @last_chunk_before(end, set => set.eight_from(word.first) & missing != 0) else break
    chunk = @chunk(end)
    chunk.each_before(@count_before(end, chunk, cut), word, index => {
      contents = @storage.contents(chunk, index)
      (bits, mask) = @storage.bits_in(contents, word)
      (value, known) = (value | (bits & ~known), known | mask)
      common = contents.extent.intersection(word)
      missing &= ~u8(((1 << common.size()) - 1) << (common.first - word.first))
      missing != 0
    })
  }

  (value, known)
}

// Visits each entry that's the last before a cut to write some byte of an extent, newest first.
// Returns whether they cover all of it.
pub inline fn Timeline.each_visible(
  self,
  extent: Extent,
  cut: Stamp,
  visit: fn(Chunk, Index),
) -> Bool {
  var missing = ByteSet.of(extent), missing_count: Int = extent.size(), end = @chunks_begun(cut)
  while missing_count > 0 {
    end = @last_chunk_before(end, set => set.meets(missing)) else return false
    chunk = @chunk(end)
    chunk.each_before(@count_before(end, chunk, cut), extent, index => {
      count = missing.remove(chunk.shape(index).extent())
      if count > 0 { visit(chunk, index) }
      missing_count -= count
      missing_count > 0
    })
  }

  true
}

// Some of the entries in one batch of a chunk. Bit k stands for the one at `start + k`.
pub data Batch { chunk: Size, start: u16, chosen: u32 }

// How many chunks are worth giving to another core.
const stage_size = 96

// Adds cuts that divide the time between two others into stages of equal work, if it's long enough.
pub fn Timeline.divide(self, since: Stamp, until: Stamp, edit cuts: List<Stamp>) {
  if @region.closed.size <= stage_size { return }
  (start, end) = (@chunks_begun(since), @chunks_begun(until))
  stride = max(stage_size, (end - start).ceil_div(16))
  for number in start + stride..end by stride { cuts.push(@first_stamp(number)) }
}

// Returns the entries between two cuts that overlap an extent, and starts to load what they wrote.
pub inline fn Timeline.batches(self, extent: Extent, since: Stamp, until: Stamp) -> List<Batch> {
  var batches = List<Batch>()
  @each_chunk(extent, since, until, (number, chunk, start, end) => {
    if number + 1 < small_chunk_count and number < @region.closed.size {
      @chunk(number + 1).prefetch_contents()
    }

    for batch in (start & -batch_size)..end by batch_size {
      chosen = chunk.overlapping(batch, extent) & bits_between(start - batch, end - batch)
      if chosen == 0 { continue }
      batches.push(Batch { chunk: number, start: u16(batch), chosen })
      each_bit(chosen & ~chunk.matching(batch, extent), k => {
        @storage.prefetch(@storage.contents(chunk, batch + k), extent.first)
      })
    }

    true
  })

  batches
}

// Of all the writes to an extent in some time, keeps those after which it began or ceased to hold
// the wanted value. `held` is what it held before them.
pub inline fn Timeline.keep_changes(
  self,
  edit batches: [Batch],
  extent: Extent,
  edit held: [u8],
  wanted: [u8],
) {
  var is_holding = held == wanted
  for edit batch in batches {
    chunk = @chunk(batch.chunk)
    var holding: u32 = 0
    each_bit(batch.chosen, k => {
      @storage.copy_into(@storage.contents(chunk, batch.start + k), extent, edit held)
      holding |= u32(held == wanted) << k
    })

    batch.chosen = changes_among(batch.chosen, holding, edit is_holding)
  }
}

// Does the same for a word of up to eight bytes.
pub inline fn Timeline.keep_word_changes(
  self,
  edit batches: [Batch],
  word: Extent,
  before: u64,
  wanted: u64,
) {
  var held = before, is_holding = before == wanted
  for edit batch in batches {
    chunk = @chunk(batch.chunk)
    exact = chunk.matching(batch.start, word) & ~chunk.odd_tags(batch.start)
    var holding: u32 = 0
    each_bit(batch.chosen, k => {
      if (exact >> k) & 1 == 1 {
        held = chunk.value(batch.start + k)
      } else {
        (bits, mask) = @storage.bits_in(@storage.contents(chunk, batch.start + k), word)
        held = (held & ~mask) | bits
      }

      holding |= u32(held == wanted) << k
    })

    batch.chosen = changes_among(batch.chosen, holding, edit is_holding)
  }
}

// Returns the writes whose bit in `holding` differs from that of the write before. `is_holding` is
// the bit before the first, and becomes that of the last.
inline fn changes_among(writes: u32, holding: u32, edit is_holding: Bool) -> u32 {
  // The sum carries each write's bit across the gap to the next write.
  carried = u64(~writes) + 2 * u64(holding) + u64(is_holding)
  is_holding = carried >> 32 != 0
  (u32.wrap(carried) & writes) ^ holding
}

pub inline fn Timeline.each_chosen(self, batches: [Batch], visit: fn(Chunk, Index)) {
  for batch in batches {
    if batch.chosen == 0 { continue }
    chunk = @chunk(batch.chunk)
    each_bit(batch.chosen, k => visit(chunk, batch.start + k))
  }
}

// Visits the chunks that may have written to an extent between two cuts, oldest first, while
// `visit` returns true. Each comes with its number, and the range of its entries that are between
// the cuts.
inline fn Timeline.each_chunk(
  self,
  extent: Extent,
  since: Stamp,
  until: Stamp,
  visit: fn(Size, Chunk, Index, Index) -> Bool,
) {
  var next: Size = max(@chunks_begun(since) - 1, 0)
  while @first_chunk_from(next, extent) is some(number) and @first_stamp(number).is_before(until) {
    chunk = @chunk(number)
    (start, end) = (@count_before(number, chunk, since), @count_before(number, chunk, until))
    if not visit(number, chunk, start, end) { return }
    next = number + 1
  }
}

// Counts the chunks that have an entry before a cut.
inline fn Timeline.chunks_begun(self, cut: Stamp) -> Size {
  if @region.open_first.is_before(cut) { return @region.closed.size + 1 }
  if @region.closed.is_empty() or cut.step < @region.first_step { return 0 }

  guess = interpolate(cut.step, @region.first_step, @region.open_first.step, @region.closed.size)
  @region.closed.prefetch(guess - 1)
  @region.closed.prefetch(guess + 1)
  gallop(guess, @region.closed.size, number => @first_stamp(number).is_before(cut))
}

// Counts a chunk's entries that are before a cut.
inline fn Timeline.count_before(self, number: Size, chunk: Chunk, cut: Stamp) -> Index {
  first = @first_stamp(number)
  if not first.is_before(cut) { return 0 }
  last_step = if number < @region.closed.size {
    @first_stamp(number + 1).step
  } else {
    chunk.step(chunk.size - 1)
  }

  if cut.step > last_step { return chunk.size }

  count = chunk.count_before(cut.step, interpolate(cut.step, first.step, last_step, chunk.size))
  if cut.order == 0 { return count }
  bisect(count, chunk.size, index => @storage.stamp_of(chunk.entry(index)).is_before(cut))
}

// The open chunk has no summary yet, so these two never skip it.
inline fn Timeline.last_chunk_before(self, end: Size, is_wanted: fn(ByteSet) -> Bool) -> Size? {
  if end > @region.closed.size { return @region.closed.size }
  @region.summaries.last_before(
    end,
    n => @region.closed[n].summary,
    id => is_wanted(@storage.sets.get(id)),
  )
}

inline fn Timeline.first_chunk_from(self, start: Size, extent: Extent) -> Size? {
  if start > @region.closed.size { return none }
  found = @region.summaries.first_from(
    start,
    @region.closed.size,
    n => @region.closed[n].summary,
    id => { @storage.sets.get(id).has_any(extent) },
  )

  found else @region.closed.size
}

inline fn Timeline.first_stamp(self, number: Size) -> Stamp {
  closed = @region.closed.get(number) else return @region.open_first
  Stamp { step: closed.header.first_step(), order: closed.first_order }
}

inline fn Timeline.chunk(self, number: Size) -> Chunk {
  closed = @region.closed.get(number) else return Chunk.unpacked(@open)
  Chunk.packed(closed.header, capacity(number), @storage.chunks)
}
