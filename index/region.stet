// The stores that one region of memory received, filed by time in packed chunks.
part timeline, changes

import ./byte_set { ByteSet }
import ./chunk {
  Batch, Chunk, Entry, Header, Index, Lane, batch_size, bits_between, each_bit, pack,
}
import ./search { gallop, interpolate, no_answers }
import ./span { Extent, region_size, whole_region }
import ./storage { Stamp, Storage }
import ./summaries { SetId, Summaries, none_refused }

// A region's first chunks are small, since each region has one that isn't packed yet. A busy
// region's later ones are large, so that their headers stay in the processor's cache.
const small_chunk = 256
const small_chunk_count = 64
const large_chunk = 4096

fn capacity(number: Size) -> Index {
  if number < small_chunk_count { small_chunk } else { large_chunk }
}

// Counts the entries in a region's first chunks.
fn entries_in(chunks: Size) -> Int {
  chunks * small_chunk + max(chunks - small_chunk_count, 0) * (large_chunk - small_chunk)
}

// Returns the chunk that has the entry after a number of others.
fn chunk_of(entries: Size) -> Size {
  in_small = min(entries, small_chunk * small_chunk_count)
  in_small / small_chunk + (entries - in_small) / large_chunk
}

data Closed { header: Header, first_order: Int, summary: SetId }

// The summary of a large chunk that's being filled. `longest` has, for each offset, the size of the
// longest entry so far that began there, so that most entries needn't be added to the summary.
type Tally { summary: SetId, longest: [u16; region_size] }

// A quiet region's headers are seldom in the processor's cache. So it also has the positions of its
// first chunks, in these units, and a search starts to load a chunk along with its header.
const hint_count = 16
const hint_unit = 32

// The entries in `unpacked` after the first `settled` are the open chunk, which has no summary, and
// whose number is `closed.size`. To keep that short, a large chunk is closed as soon as it has a
// small one's entries, and goes on taking more. Until it's full and packed, it's the settled ones.
pub type Region {
  pub readonly number: u64,
  unpacked: List<Entry>,
  room: u16,  // The size of `unpacked` at which it next has to grow, settle or be packed.
  settled: u16,
  hinted_entry_size: u8,
  first_step: Int,
  open_first: Stamp,
  closed: List<Closed>,
  hints: [u32; hint_count],
  summaries: Summaries,
  tally: Box<Tally>?,
}

// Makes an empty region. It has to be given an entry, with this stamp, before it's searched.
pub fn Region.new(number: u64, first: Stamp) -> Region {
  Region {
    number,
    unpacked: [],
    room: 0,
    settled: 0,
    hinted_entry_size: 0,
    first_step: first.step,
    open_first: first,
    closed: [],
    hints: [0; hint_count],
    summaries: Summaries.new(),
    tally: none,
  }
}

// Adds an entry, which has to be later than all the others.
pub inline fn Region.add(edit self, entry: Entry, edit storage: Storage) {
  if @unpacked.size == @room { @make_room(edit storage, storage.stamp_of(entry)) }
  @unpacked.push(entry)
}

pub inline fn Region.open(self) -> [Entry] { @unpacked[@settled..] }

// Starts to load the memory that the next few entries will go in.
pub inline fn Region.prefetch_end(self) {
  @unpacked.prefetch(@unpacked.size)
  @unpacked.prefetch(@unpacked.size + 2)
}

fn Region.make_room(edit self, edit storage: Storage, next: Stamp) {
  if @room >= small_chunk {
    if @closed.size < small_chunk_count { @close(edit storage) } else { @settle(edit storage) }
    @open_first = next
  }

  @room = @settled + (4 * @room).clamp(4, small_chunk)
  @unpacked.reserve_exact((if @settled > 0 { large_chunk } else { Int(@room) }) - @unpacked.size)
}

// Packs the open chunk as a small one.
fn Region.close(edit self, edit storage: Storage) {
  for index in 0..small_chunk by 2 { @unpacked.prefetch(index) }
  var touched = ByteSet.empty()
  if @unpacked.any(entry => entry.shape.size() == region_size) {
    touched.add(whole_region)
  } else {
    for entry in @unpacked { touched.add(entry.shape.extent()) }
  }

  @add_packed(edit storage, @open_first.order, touched)
}

// Adds the open chunk's entries to a large one, and packs that if it's full.
fn Region.settle(edit self, edit storage: Storage) {
  if @tally is none {
    @tally = Box.of(Tally { summary: storage.sets.add_scratch(@number), longest: [0; region_size] })
  }

  edit tally = @tally else panic("the tally was just made")
  if @settled == 0 {
    (header, first_order) = (Header.unpacked(@unpacked[0]), @open_first.order)
    @closed.push(Closed { header, first_order, summary: tally.summary })
  }

  edit touched = storage.sets.get(tally.summary)
  for entry in @unpacked[@settled..] {
    if tally.longest[entry.shape.first()] < entry.shape.size() {
      tally.longest[entry.shape.first()] = u16(entry.shape.size())
      touched.add(entry.shape.extent())
    }
  }

  @settled = u16(@unpacked.size % large_chunk)
  if @settled == 0 {
    tally.longest.fill(0)
    summary = replace(edit touched, ByteSet.empty())
    stand_in = @closed.pop() else panic("a large chunk is closed before it's full")
    @add_packed(edit storage, stand_in.first_order, summary)
  }
}

fn Region.add_packed(edit self, edit storage: Storage, first_order: Int, touched: ByteSet) {
  header = pack(@unpacked, edit storage.chunks)
  @unpacked.clear()
  if @closed.size < hint_count and u32.of(header.position / hint_unit) is some(position) {
    (@hints[@closed.size], @hinted_entry_size) = (position, header.entry_size())
  }

  summary = storage.sets.add(touched, @closed.last()?.summary)
  @closed.push(Closed { header, first_order, summary })
  @summaries.update(edit storage.sets, @closed.size, number => @closed[number].summary)
}
