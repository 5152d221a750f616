// The stores that one region of memory received, filed by time in packed chunks.
part timeline, changes, proofs/region, proofs/timeline, proofs/changes, proofs/masks

import ./byte_set { ByteSet }
import ./chunk {
  Batch, Chunk, Entry, Header, Index, Lane, batch_size, bits_between, each_bit, pack, steps_rise,
}
import ./replay { Replay, changes_among, is_applied, is_exact, is_word }
import ./search { gallop, interpolate, no_answers }
import ./span { Extent, Offset, region_size, whole_region }
import ./storage {
  Stamp, Storage, Store, byte_from, is_part_of, are_in_order, has_stamp, is_before_cut, is_kept,
  order_stays,
}
import ./partial_word { PartialWord }
import ./payloads { Payloads }
import ./trail { Count, Trail, byte_at, empty_trail, first_in, last_in, newest, overlapping }
import ./summaries { SetId, Summaries, none_refused }

// A region's first chunks are small, since each region has one that isn't packed yet. A busy
// region's later ones are large, so that their headers stay in the processor's cache.
pub const small_chunk = 256
const small_chunk_count = 64
const large_chunk = 4096

fn capacity(number: Size) -> Index {
  if number < small_chunk_count { small_chunk } else { large_chunk }
}

// Counts the entries in a region's first chunks.
fn entries_in(chunks: Size) -> Int {
  chunks * small_chunk + max(chunks - small_chunk_count, 0) * (large_chunk - small_chunk)
}

// Returns the chunk that has the entry after a number of others.
fn chunk_of(entries: Size) -> Size {
  in_small = min(entries, small_chunk * small_chunk_count)
  in_small / small_chunk + (entries - in_small) / large_chunk
}

data Closed { header: Header, first_order: Int, summary: SetId }

inline fn Closed.first_stamp(self) -> Stamp {
  Stamp { step: @header.first_step(), order: @first_order }
}

// The summary of a large chunk that's being filled. `longest` has, for each offset, the size of the
// longest entry so far that began there, so that most entries needn't be added to the summary.
type Tally { summary: SetId, longest: [u16; region_size] }

// A quiet region's headers are seldom in the processor's cache. So it also has the positions of its
// first chunks, in these units, and a search starts to load a chunk along with its header.
const hint_count = 16
const hint_unit = 32

// The entries in `unpacked` after the first `settled` are the open chunk, which has no summary, and
// whose number is `closed.size`. To keep that short, a large chunk is closed as soon as it has a
// small one's entries, and goes on taking more. Until it's full and packed, it's the settled ones.
pub type Region {
  pub readonly number: u64,
  unpacked: List<Entry>,
  room: u16,  // The size of `unpacked` at which it next has to grow, settle or be packed.
  settled: u16,
  hinted_entry_size: u8,
  first_step: Int,
  open_first: Stamp,
  closed: List<Closed>,
  hints: [u32; hint_count],
  summaries: Summaries,
  tally: Box<Tally>?,
}

// Makes an empty region. It has to be given an entry, with this stamp, before it's searched.
pub fn Region.new(number: u64, first: Stamp) -> Region {
  claim result.number == number and result.is_new(first)

  Region {
    number,
    unpacked: [],
    room: 0,
    settled: 0,
    hinted_entry_size: 0,
    first_step: first.step,
    open_first: first,
    closed: [],
    hints: [0; hint_count],
    summaries: Summaries.new(),
    tally: none,
  }
}

// Whether the region has filed the first `count()` of some entries, and is ready for the rest.
pub spec fn Region.is_start_of(self, all: [Entry], storage: Storage) -> Bool {
  @has_filed(all, storage) and has_stamp(storage.payloads, all[@open_start()], @open_first)
}

pub spec fn Region.count(self) -> Int { chunk_start(@packed_count()) + @unpacked.size }

// Adds an entry, which has to be later than all the others. For proofs, `all` lists the region's
// entries, including this one and any that are still queued.
pub inline fn Region.add(
  edit self,
  entry: Entry,
  edit storage: Storage,
  all: ProofOnly<List<Entry>> = empty_trail(),
) {
  claim @number == old @number
  claim if (old self).is_start_of(all, old storage) and all.get((old self).count()) == entry {
    @only_files(old storage, storage)
      and @is_start_of(all, storage)
      and @count() == (old self).count() + 1
  }

  if @unpacked.size == @room { @make_room(edit storage, storage.stamp_of(entry), all) }
  @unpacked.push(entry)
}

pub inline fn Region.open(self) -> [Entry] { @unpacked[@settled..] }

// Starts to load the memory that the next few entries will go in.
pub inline fn Region.prefetch_end(self) {
  @unpacked.prefetch(@unpacked.size)
  @unpacked.prefetch(@unpacked.size + 2)
}

fn Region.make_room(edit self, edit storage: Storage, next: Stamp, all: ProofOnly<List<Entry>>) {
  claim @number == old @number
  claim if (old self).is_start_of(all, old storage)
      and (old @unpacked).size == old @room
      and all.get((old self).count()) is some(entry)
      and has_stamp((old storage).payloads, entry, next) {
    @only_files(old storage, storage)
      and @is_start_of(all, storage)
      and @count() == (old self).count()
      and @unpacked.size < @room
  }

  if @room >= small_chunk {
    if @closed.size < small_chunk_count {
      @close(edit storage, all)
    } else {
      @settle(edit storage, all)
    }

    @open_first = next
  }

  @room = @settled + (4 * @room).clamp(4, small_chunk)
  @unpacked.reserve_exact((if @settled > 0 { large_chunk } else { Int(@room) }) - @unpacked.size)
}

// Packs the open chunk as a small one.
fn Region.close(edit self, edit storage: Storage, all: ProofOnly<List<Entry>>) {
  spec was_full = (old self).is_full(all, old storage) and (old @closed).size < small_chunk_count

  claim @number == old @number and @room == old @room
  claim if was_full {
    @only_files(old storage, storage)
      and @has_chunks(all, storage)
      and @count() == (old self).count()
      and @unpacked.size == @settled
  }

  for index in 0..small_chunk by 2 { @unpacked.prefetch(index) }
  @add_packed(edit storage, @open_first.order, bytes_touched(@unpacked), all)
}

inline fn bytes_touched(entries: [Entry]) -> ByteSet {
  claim summarizes(result, entries)

  var touched = ByteSet.empty()
  if entries.any(entry => entry.shape.size() == region_size) {
    touched.add(whole_region)
  } else {
    for entry in entries { touched.add(entry.shape.extent()) }
  }

  touched
}

inline fn Tally.add(edit self, entries: [Entry], edit touched: ByteSet) {
  claim @summary == old @summary and touched.includes(old touched)
  claim if (old self).is_within(old touched) {
    @is_within(touched) and summarizes(touched, entries)
  }

  for entry in entries {
    if @longest[entry.shape.first()] < entry.shape.size() {
      @longest[entry.shape.first()] = u16(entry.shape.size())
      touched.add(entry.shape.extent())
    }
  }
}

// Adds the open chunk's entries to a large one, and packs that if it's full.
fn Region.settle(edit self, edit storage: Storage, all: ProofOnly<List<Entry>>) {
  spec was_full = (old self).is_full(all, old storage) and (old @closed).size >= small_chunk_count

  claim @number == old @number and @room == old @room
  claim if was_full {
    @only_files(old storage, storage)
      and @has_chunks(all, storage)
      and @count() == (old self).count()
      and @unpacked.size == @settled
  }

  if @tally is none {
    @tally = Box.of(Tally { summary: storage.sets.add_scratch(@number), longest: [0; region_size] })
  }

  edit tally = @tally else panic("the tally was just made")
  if @settled == 0 {
    (header, first_order) = (Header.unpacked(@unpacked[0]), @open_first.order)
    @closed.push(Closed { header, first_order, summary: tally.summary })
  }

  edit touched = storage.sets.get(tally.summary)

  tally.add(@unpacked[@settled..], edit touched)
  @settled = u16(@unpacked.size % large_chunk)
  if @settled == 0 {
    tally.longest.fill(0)
    summary = replace(edit touched, ByteSet.empty())
    stand_in = @closed.pop() else panic("a large chunk is closed before it's full")
    prove if was_full {
      @only_files(old storage, storage)
        and @has_tally(storage)
        and identical(@closed, (old @closed)[..(old self).packed_count()])
    }

    proof if was_full {
      packed_chunks_stay(@closed, @summaries, all, old storage, storage, @number)
    }

    @add_packed(edit storage, stand_in.first_order, summary, all)
  }

  proof if was_full and @settled > 0 {
    prove identical(@closed[..@packed_count()], (old @closed)[..(old self).packed_count()])
    packed_chunks_stay(@closed[..@packed_count()], @summaries, all, old storage, storage, @number)
  }
}

fn Region.add_packed(
  edit self,
  edit storage: Storage,
  first_order: Int,
  touched: ByteSet,
  all: ProofOnly<List<Entry>>,
) {
  spec start = chunk_start((old @closed).size)
  spec end = chunk_start((old @closed).size + 1)
  spec was_ready = are_packed(old @closed, old @summaries, all, old storage)
    and are_in_order((old storage).payloads, all)
    and end <= all.size
    and old @unpacked == all[start..end]
    and summarizes(touched, old @unpacked)
    and has_stamp((old storage).payloads, all[start], Stamp {
      step: all[start].step,
      order: first_order,
    })

  claim storage.extends(old storage, none) and identical(storage.payloads, (old storage).payloads)
  claim @closed.size == (old @closed).size + 1 and @unpacked.is_empty()
  claim if was_ready { are_packed(@closed, @summaries, all, storage) }

  header = pack(@unpacked, edit storage.chunks)
  @unpacked.clear()
  if @closed.size < hint_count and u32.of(header.position / hint_unit) is some(position) {
    (@hints[@closed.size], @hinted_entry_size) = (position, header.entry_size())
  }

  summary = storage.sets.add(touched, @closed.last()?.summary)
  @closed.push(Closed { header, first_order, summary })
  proof if was_ready { @summaries.stay_in((old storage).sets, storage.sets, none) }

  @summaries.update(edit storage.sets, @closed.size, number => @closed[number].summary)

  proof if was_ready {
    prove @closed[@closed.size - 1].is_packed(@closed.size - 1, all, storage)
    prove every number, closed in old @closed { closed.is_packed(number, all, storage) } by {
      closed.stays_packed(number, all, old storage, storage, none)
    }
  }
}
