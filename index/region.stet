// The stores that one region of memory received, filed by time in packed chunks.
//
// A query gives a point in the run as a "cut", which is a Stamp. The stores that had happened by
// then are those whose stamps are before it.
import ./byte_set { ByteSet }
import ./entry { Entry, Packer, Stamp, Unpacker }
import ./span { Extent, Offset }
import ./summaries { Summaries }

// A query unpacks a chunk from its start, so smaller ones are quicker, but each costs about 60
// bytes of index.
const chunk_capacity = 32

// The stamp of a chunk's first entry, and where that is in the region's packed bytes.
data Chunk { first: Stamp, start: Size }

// The chunk that's being filled is kept inline, so that adding to it reaches little other memory.
// Its number is `closed.size`.
type OpenChunk { chunk: Chunk, touched: ByteSet, count: Size, packer: Packer }

fn OpenChunk.new(chunk: Chunk) -> OpenChunk {
  OpenChunk { chunk, touched: ByteSet.empty(), count: 0, packer: Packer.new() }
}

pub type Region { packed: List<u8>, open: OpenChunk, closed: List<Chunk>, summaries: Summaries }

// Makes an empty region, whose first entry will have the given stamp.
pub fn Region.new(first: Stamp) -> Region {
  open = OpenChunk.new(Chunk { first, start: 0 })
  Region { packed: [], open, closed: [], summaries: Summaries.new() }
}

// Adds an entry, which has to be later than all the others.
pub inline fn Region.add(edit self, entry: Entry) {
  if @open.count == chunk_capacity { @start_chunk(entry.stamp) }
  @open.packer.pack(entry, edit @packed)
  @open.touched = @open.touched.union(ByteSet.of(entry.extent))
  @open.count += 1
}

fn Region.start_chunk(edit self, first: Stamp) {
  @closed.push(@open.chunk)
  @summaries.push(@open.touched)
  @open = OpenChunk.new(Chunk { first, start: @packed.size })
}

// Returns the last entry before a cut that overlaps an extent.
pub fn Region.last_entry(self, extent: Extent, cut: Stamp) -> Entry? {
  wanted = ByteSet.of(extent)
  var end = @chunks_begun(cut), found: Entry? = none

  // In the chunk that the cut divides, the entries that overlap may all come too late.
  while found is none {
    end = try @last_chunk_before(end, wanted)
    for entry in @unpack(end, extent) {
      if not entry.stamp.is_before(cut) { break }
      found = entry
    }
  }

  found
}

// Visits the entries between two cuts that overlap an extent, oldest first, for as long as `visit`
// returns true.
pub fn Region.scan(self, extent: Extent, since: Stamp, until: Stamp, visit: fn(Entry) -> Bool) {
  wanted = ByteSet.of(extent)
  var start: Size = max(@chunks_begun(since) - 1, 0)
  while @first_chunk_from(start, wanted) is some(number) and @chunk(number).first.is_before(until) {
    for entry in @unpack(number, extent) {
      if entry.stamp.is_before(since) { continue }
      if not entry.stamp.is_before(until) or not visit(entry) { return }
    }

    start = number + 1
  }
}

// Visits each byte of an extent that was written before a cut, once, with its last entry by then.
pub fn Region.each_written_byte(self, extent: Extent, cut: Stamp, visit: fn(Offset, Entry)) {
  var missing = ByteSet.of(extent), end = @chunks_begun(cut), entries = List<Entry>()
  entries.reserve(chunk_capacity)
  while not missing.is_empty() {
    end = @last_chunk_before(end, missing) else return
    entries.clear()
    for entry in @unpack(end, extent) {
      if not entry.stamp.is_before(cut) { break }
      entries.push(entry)
    }

    for entry in reverse entries {
      written = ByteSet.of(entry.extent)
      if not written.meets(missing) { continue }

      common = entry.extent.intersection(extent)
      for offset in common.first..=common.last {
        if missing.has(offset) { visit(offset, entry) }
      }

      missing = missing.without(written)
    }
  }
}

// Counts the chunks that have an entry before a cut.
fn Region.chunks_begun(self, cut: Stamp) -> Size {
  if @open.chunk.first.is_before(cut) { return @closed.size + 1 }
  @closed.partition_point(chunk => chunk.first.is_before(cut))
}

fn Region.last_chunk_before(self, end: Size, wanted: ByteSet) -> Size? {
  if end > @closed.size and @open.touched.meets(wanted) { return @closed.size }
  @summaries.last_before(min(end, @closed.size), wanted)
}

fn Region.first_chunk_from(self, start: Size, wanted: ByteSet) -> Size? {
  if @summaries.first_from(start, wanted) is some(number) { return number }
  if start <= @closed.size and @open.touched.meets(wanted) { @closed.size } else { none }
}

fn Region.chunk(self, number: Size) -> Chunk {
  if number == @closed.size { @open.chunk } else { @closed[number] }
}

fn Region.unpack(self, number: Size, wanted: Extent) -> Unpacker {
  end = if number == @closed.size { @packed.size } else { @chunk(number + 1).start }
  Unpacker.new(@packed[@chunk(number).start..end], wanted)
}
