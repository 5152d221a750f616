// Indexes every store in a recorded run, and answers who last wrote an address and what it held at
// any moment.
//
// Stores are filed by region of memory, and in each region by time, in packed chunks with a summary
// of the bytes that they touched. A query unpacks only chunks that touched its bytes.

pub module

part terms
part clock
part pieces
part periods
part tracks
part parts
part proofs/recording
part proofs/queries
part proofs/writes
part proofs/origins
part proofs/windows
part proofs/changes
part proofs/periods
part proofs/stages
part proofs/tracks

import masks
import parallel
import ./index/chunk { Batch, Entry, Lane, bits_between, take_lowest }
import ./index/image { Image }
import ./index/merge
import ./index/partial_word { PartialWord }
import ./index/payloads { Payloads }
import ./index/region {
  ChangeMask, Watch, are_masks_of, are_next, change_count, lane_count, count_by, cut_divides,
}
import ./index/regions { Regions }
import ./index/replay { words_compare_as_bytes }
import ./index/span { Extent, Offset, Piece, Span, fits, region_count, region_size }
import ./index/storage {
  Contents, Stamp, Storage, are_in_order, byte_from, end_of_run, is_before_cut, is_kept, is_part_of,
  meaning, meaning_stays, precedes, simple_shape,
}
import ./index/trail { Count, Trail, byte_at, empty_trail, first_in, last_in }
import ./saving/body
import ./saving/fingerprint { Fingerprint }
import ./saving/frame

// The machine's clock, such as a count of instructions. A step may make any number of stores.
pub type Step = Int where it >= 0

// How many bytes a word has. Words are little-endian, and needn't be aligned.
pub type Width = Int where 1 <= it <= 8

// Bytes that were in memory before the run.
pub data Segment { address: u64, bytes: List<u8> }

// A store that a query found. `order` counts the stores that its step had already made. The address
// and the size are those of the whole store, even if the query asked about only some of its bytes.
pub data Write { step: Step, order: Size, writer: u64, address: u64, size: Size }

// Where a byte's value came from.
pub type Origin = initial | written(Write)

// A moment between two stores. `:end` is after all that have been recorded so far.
pub type When = start | before_step(Int) | after_step(Int) | before(Write) | after(Write) | end

// An unbroken time for which memory held a value. `began_by` is none if it already held it where
// the search began, and `ended_by` is none if it still held it where the search ended.
pub data Period { began_by: Write?, ended_by: Write? }

// A range of bytes goes past the last 64-bit address.
pub data PastEnd { address: u64, size: Size }

// A store's step is before that of the store that was recorded last.
pub data OutOfOrder { step: Step, last_step: Step }

// A value has more bytes than its word.
pub data TooWide { value: u64, width: Width }

// Some saved bytes have a bad part, or no part. `good_bytes` counts those before it.
pub data BadPart { good_bytes: Size }

PastEnd is Shown {
  fn text(self) -> Text {
    "{@size} bytes at 0x{@address.hex(1)} go past the last address"
  }
}

OutOfOrder is Shown {
  fn text(self) -> Text {
    "a store at step {@step} can't follow one at step {@last_step}"
  }
}

TooWide is Shown {
  fn text(self) -> Text { "0x{@value.hex(1)} doesn't fit in a {@width}-byte word" }
}

BadPart is Shown {
  fn text(self) -> Text { "a saved history has no good part at byte {@good_bytes}" }
}

// How many regions are worth giving to another core.
const regions_per_job = 64

pub type History {
  image: Image,
  regions: Regions,
  storage: Storage,
  stores_in_last_step: Size,
  // The stores of no bytes aren't kept, so their half of the run's fingerprint is.
  empty_stores_hash: u64 = 0,
  // Where the next part starts, once a part has been taken or loaded.
  mark: Box<Mark>? = none,
  pub readonly store_count: Size,
  // The step of the last store, or 0 if there are none.
  pub readonly last_step: Step,
  // Every store that was recorded, for claims to refer to. It takes no memory.
  pub readonly stores: ProofOnly<List<Recorded>> = proof_only([]),
}
  // Every query relies on this: the index has each part of each store, and nothing else.
  claim is_index_of(@regions, @storage, @stores)
  claim are_recorded_before(@stores, @last_step, @stores_in_last_step)
  claim @store_count == @stores.size and are_in_time_order(@stores)
  claim @stores_in_last_step == @stores.count(store => store.write.step == @last_step)

// Starts the history of a machine whose memory holds the given segments, and `fill` everywhere
// else. Where segments overlap, the later one counts.
pub fn History.new(initial: [Segment] = [], fill: u8 = 0) -> History fails PastEnd {
  claim if succeeds { result.stores.size == 0 and result.last_step == 0 }
  claim if succeeds {
    every address: u64 {
      result.initial_byte(address) == byte_in(initial, fill, address)
    }
  }

  claim fails == initial.any(segment => segment.address + segment.bytes.size > 1 << 64)

  var image = Image.new(fill)
  for segment in initial {
    image.load(checked_span(segment.address, segment.bytes.size), segment.bytes)
  }

  History {
    image,
    regions: Regions.new(),
    storage: Storage.new(),
    stores_in_last_step: 0,
    store_count: 0,
    last_step: 0,
  }
}

// Makes some bytes the initial contents at an address, as if they'd been the last segment that the
// history was started with. This isn't a store. Where bytes have already been written, it says what
// they held before that.
pub fn History.set_initial(edit self, address: u64, bytes: [u8]) fails PastEnd {
  claim fails == (address + bytes.size > 1 << 64)
  claim if fails { identical(self, old self) }
  claim if succeeds {
    every other: u64 {
      @initial_byte(other) == (bytes.get(other - address) else (old self).initial_byte(other))
    }
  }

  // Every answer is claimed in terms of the stores and the initial bytes. So it makes no difference
  // whether a segment is given here or to `History.new`.
  claim @stores == old @stores and @store_count == old @store_count and @last_step == old @last_step
  claim every segments: List<Segment>, fill: u8 {
    if succeeds and (old self).starts_as(segments, fill) {
      @starts_as(segments + [Segment { address, bytes }], fill)
    }
  }

  // No store is hidden, at any moment.
  claim every other: u64, at: When {
    if (old self).last_store(other, 1, at) is not none {
      @byte_held(other, at) == (old self).byte_held(other, at)
    }
  } by {
    number = other / region_size
    stores_have_bytes(@storage.payloads, number, @regions.entries(number), @stores)
  }

  span = checked_span(address, bytes.size)
  if edit @mark is some(mark) { mark.note_initial(@image, span) }
  @image.load(span, bytes)
}

// Records a store of any size. `writer` is whatever says who made it, such as a program counter.
// Stores have to be recorded in the order in which they happened.
pub fn History.record(edit self, step: Step, writer: u64, address: u64, bytes: [u8])
    fails OutOfOrder | PastEnd {
  claim fails == (step < old @last_step or address + bytes.size > 1 << 64)
  claim if fails { identical(self, old self) }
  claim if succeeds { @store_count == old @store_count + 1 and @last_step == step }
  claim if succeeds {
    @stores == old @stores + [(old self).as_next(step, writer, address, bytes)]
  }

  claim identical(@image, old @image)

  if step < @last_step { fail OutOfOrder { step, last_step: @last_step } }
  span = checked_span(address, bytes.size)

  (stamp, earlier) = (@progress().next_stamp(step), @stores)
  store: ProofOnly<Recorded> = proof_only(@as_next(step, writer, address, bytes))
  @count_stores(step, 1)
  if simple_shape(address, bytes.size, stamp.order) is some(shape) {
    entry = Entry { step, writer, value: @storage.keep(bytes), shape }
    proof filing_goes_on(@regions, old @storage, @storage, earlier, store, address / region_size)
    file_entry(edit @regions, edit @storage, address / region_size, entry, earlier, store)
  } else if bytes.is_empty() {
    hash = fingerprint.of_store(step, stamp.order, writer, address, [])
    @empty_stores_hash = @empty_stores_hash +% hash
  } else {
    for number in 0..span.piece_count() {
      invariant is_filed_below(@regions, @storage, earlier, store, address / region_size + number)

      piece = span.piece(number)
      entry = @storage.spill(stamp, writer, span, piece, bytes)
      file_entry(edit @regions, edit @storage, piece.region, entry, earlier, store)
    }
  }

  if edit @mark is some(mark) { mark.note(span) }
  proof end_filing(@regions, @storage, earlier, store, address / region_size + span.piece_count())
  @stores = proof_only(earlier + [store])
}

// Records a store of one word.
pub fn History.record_word(
  edit self,
  step: Step,
  writer: u64,
  address: u64,
  width: Width,
  value: u64,
) fails OutOfOrder | PastEnd | TooWide {
  claim fails == (step < old @last_step or address + width > 1 << 64 or value >= 1 << (8 * width))
  claim if fails { identical(self, old self) }
  claim if succeeds { @store_count == old @store_count + 1 and @last_step == step }
  claim if succeeds {
    @stores == old @stores + [(old self).as_next(step, writer, address, value.le_bytes()[..width])]
  }

  claim identical(@image, old @image)

  check_width(value, width)
  (stamp, earlier) = (@progress().next_stamp(step), @stores)

  // `record` would do the same, but most of a run's stores are words inside one region. Such a word
  // is its entry's value already, so it's quicker not to turn it into bytes and back.
  if step >= @last_step and simple_shape(address, width, stamp.order) is some(shape) {
    store: ProofOnly<Recorded> =
      proof_only(@as_next(step, writer, address, value.le_bytes()[..width]))
    @count_stores(step, 1)
    proof begin_filing(@regions, @storage, earlier, store)
    entry = Entry { step, writer, value, shape }
    file_entry(edit @regions, edit @storage, address / region_size, entry, earlier, store)
    if edit @mark is some(mark) { mark.note(Span { address, size: width }) }
    @stores = proof_only(earlier + [store])
  } else {
    @record(step, writer, address, value.le_bytes()[..width])
  }
}

// Adds the entry for a store's next piece. `earlier` are the stores before that one.
inline fn file_entry(
  edit regions: Regions,
  edit storage: Storage,
  number: u64,
  entry: Entry,
  earlier: ProofOnly<List<Recorded>>,
  store: ProofOnly<Recorded>,
) {
  proved require is_filed_below(regions, storage, earlier, store, number)
  proved require stands_for(storage.payloads, number, entry, store)
  claim is_filed_below(regions, storage, earlier, store, number + 1)

  proof entry_is_next(regions, storage, earlier, store, number, entry)
  regions.add(number, entry, edit storage)
}

// Returns the bytes that memory held at a moment.
pub fn History.read(self, address: u64, size: Size, at: When) -> List<u8> fails PastEnd {
  claim fails == (address + size > 1 << 64)
  claim if succeeds {
    result.size == size and every i, byte in result { byte == @byte_held(address + i, at) }
  }

  span = checked_span(address, size)
  var bytes = List.filled(size, u8(0))
  if size <= regions_per_job * region_size {
    @read_span(span, cut_at(at), edit bytes)
  } else {
    bytes.parallel_chunks(regions_per_job * region_size, (start, edit part) => {
      invariant every i, byte in bytes { i >= start or byte == @held(address + i, cut_at(at)) }

      @read_span(Span { address: address + u64(start), size: part.size }, cut_at(at), edit part)
    })
  }

  prove every i, byte in bytes { byte == @byte_held(address + i, at) } by {
    @cut_gives_same_store(address + i, at, cut_at(at))
  }

  bytes
}

// Returns the word that memory held at a moment.
pub fn History.read_word(self, address: u64, width: Width, at: When) -> u64 fails PastEnd {
  claim fails == (address + width > 1 << 64)
  claim if succeeds {
    every k in 0..8 {
      byte_of(result, k) == if k < width { @byte_held(address + k, at) } else { 0 }
    }
  }

  span = checked_span(address, width)
  prove every k in 0..8 {
    @held(address + k, cut_at(at)) == @byte_held(address + k, at)
  } by {
    @cut_gives_same_store(address + k, at, cut_at(at))
  }

  if span.piece_count() > 1 { return @read(address, width, at).load_le64_padded() }
  @word_in(span.piece(0), cut_at(at))
}

// Returns where each byte of a range had got its value, at a moment.
pub fn History.origins(self, address: u64, size: Size, at: When) -> List<Origin> fails PastEnd {
  claim fails == (address + size > 1 << 64)
  claim if succeeds {
    result.size == size
      and every i, origin in result { origin == origin_of(@last_store(address + i, 1, at)) }
  }

  (span, cut) = (checked_span(address, size), cut_at(at))
  origins = if span.piece_count() <= 2 { @few_origins(span, cut) } else { @many_origins(span, cut) }
  prove every i, origin in origins { origin == origin_of(@last_store(address + i, 1, at)) } by {
    @cut_gives_same_store(address + i, at, cut)
  }

  origins
}

// Returns the last write to any byte of a range before a moment, or none if they all still had
// their initial contents.
pub fn History.previous_write(self, address: u64, size: Size, at: When) -> Write? fails PastEnd {
  claim fails == (address + size > 1 << 64)
  claim if succeeds { result == @last_store(address, size, at)?.write }

  @nearest_write(checked_span(address, size), cut_at(at), :backward)
}

// Returns the first write to any byte of a range after a moment.
pub fn History.next_write(self, address: u64, size: Size, at: When) -> Write? fails PastEnd {
  claim fails == (address + size > 1 << 64)
  claim if succeeds { result == @writes_between(address, size, at, :end).first() }

  @nearest_write(checked_span(address, size), cut_at(at), :forward)
}

// Returns the writes to any byte of a range between two moments, oldest first.
pub fn History.writes(
  self,
  address: u64,
  size: Size,
  since: When = :start,
  until: When = :end,
) -> List<Write> fails PastEnd {
  claim fails == (address + size > 1 << 64)
  claim if succeeds { result == @writes_between(address, size, since, until) }

  (span, start, end) = (checked_span(address, size), cut_at(since), cut_at(until))
  pieces = @written_pieces(span)
  var writes = List<Write>()
  for at, piece in pieces {
    invariant @are_gathered(writes, span, pieces, at, start, end)

    proof @gathering_goes_on(writes, span, pieces, at, start, end)
    @add_writes(piece, start, end, edit writes)
  }

  // One piece's writes are in order already.
  prove span.piece_count() > 1 or pieces.size <= 1
  spec gathered = writes
  if span.piece_count() > 1 { sort_writes(edit writes) }
  proof @gathering_ends(gathered, writes, span, pieces, start, end)
  proof @cuts_give_same_writes(address, size, since, until, start, end)
  writes
}

// Returns the periods between two moments for which a word held a value, oldest first. Writing the
// same value again doesn't end a period.
pub fn History.periods_holding_word(
  self,
  address: u64,
  width: Width,
  value: u64,
  since: When = :start,
  until: When = :end,
) -> List<Period> fails PastEnd | TooWide {
  claim fails == (address + width > 1 << 64 or value >= 1 << (8 * width))
  claim if succeeds {
    @are_periods_of(result, address, value.le_bytes()[..width], since, until)
  }

  check_width(value, width)
  @periods_holding(address, value.le_bytes()[..width], since, until)
}

// Does the same for any number of bytes.
pub fn History.periods_holding(
  self,
  address: u64,
  value: [u8],
  since: When = :start,
  until: When = :end,
) -> List<Period> fails PastEnd {
  claim fails == (address + value.size > 1 << 64)
  claim if succeeds { @are_periods_of(result, address, value, since, until) }

  span = checked_span(address, value.size)
  if until.is_before(since) { return [] }

  periods = if span.piece_count() == 1 {
    @periods_of_piece(span.piece(0), value, cut_at(since), cut_at(until))
  } else {
    @periods_of_span(span, value, cut_at(since), cut_at(until))
  }

  proof @cuts_give_same_periods(periods, address, value, since, until)
  periods
}

// Returns the whole history as bytes. They count as a first part, and don't affect `take_part`.
pub fn History.save(self) -> List<u8> { @first_part().0 }

// Returns what no earlier part has held, to be appended to those. The first part has the initial
// contents too, and a later one has any changes to them. A part with nothing new is no bytes.
pub fn History.take_part(edit self) -> List<u8> {
  // Every answer is claimed in terms of these, so none changes.
  claim @stores == old @stores and identical(@image, old @image)
  claim @store_count == old @store_count and @last_step == old @last_step

  if edit @mark is some(mark) and not mark.prepare_part(@image, @store_count) { return [] }
  (part, reaches) = if @mark is some(mark) { @next_part(mark) } else { @first_part() }
  @mark_end(reaches)
  part
}

// Makes a history from a save, or from parts that are joined in order. Its next part continues
// those bytes.
pub fn History.load(bytes: [u8]) -> History fails BadPart {
  claim if succeeds { are_good_parts(bytes, bytes.size) }

  (history, good_bytes) = History.recover(bytes)
  if good_bytes < bytes.size { fail BadPart { good_bytes } }
  history
}

// Loads the good parts at the front of some bytes, such as a file that a crash left, and returns
// their size too. The history's next part continues those, so cut off the rest before appending it.
pub fn History.recover(bytes: [u8]) -> (History, Size) fails BadPart {
  claim if succeeds { are_good_parts(bytes, result.1) }

  var limit: Size = bytes.size
  loop {
    // A part may pass its checksum and still be malformed. Then some of its stores have been
    // recorded, so this starts again without it.
    return load_front(bytes, limit) catch MalformedPart(part) {
      limit = part.start
      continue
    }
  }
}

fn checked_span(address: u64, size: Size) -> Span {
  if not fits(address, size) { fail PastEnd { address, size } }
  Span { address, size }
}

// Dropping the high bytes instead would hide a wrong width, or arguments that were swapped.
fn check_width(value: u64, width: Width) {
  if width < 8 and value >> (8 * width) != 0 { fail TooWide { value, width } }
}
