// Searches a region's stores.
//
// A query gives a point in the run as a "cut", which is a Stamp. The stores that had happened by
// then are those whose stamps are before it.
//
// Much of this file is only for proofs, and never runs. Besides the claims, invariants and proof
// steps, that goes for these, even where they look like ordinary variables and arguments:
//
//   seen, shown, passed  trails, which list the entries that a search has visited (./trail)
//   refused              the bytes of the summaries that it has skipped (./summaries)
//   answers              what a bisection has been told so far (./search)
//   is_sound             the condition under which a function's claims hold
//
// `stet doc index/timeline.stet --code` prints the file without its claims and steps.
part of region

// How many entries a search starts to load in the direction that it's going, and in the other.
const far = 128
const near = 40

// A guess at a cut's place may be a little off. So a search starts to load this many chunks'
// headers on each side of it, and this many cache lines of entries each way.
const headers_behind = 2
const headers_ahead = 3
const lines_each_way = 12
const cache_line = 64

// Testing a chunk's summary costs much more than passing over a hidden entry. So a search only asks
// whether it can leave the chunk after this many of those.
const hidden_per_test = 8

// A region's stores, for searching. `open` is the region's open chunk, followed by any entries that
// are still to be added to it.
pub type Timeline {
  region: read Region,
  open: [Entry],
  storage: read Storage,
  pub readonly entries: ProofOnly<List<Entry>>,
}

// Whether the chunks have just the timeline's entries. If none has been filed yet, the region's
// first stamp may be earlier than theirs.
pub spec fn Timeline.is_valid(self) -> Bool { @region.goes_on_with(@open, @entries, @storage) }

pub inline fn Timeline.new(
  region: Region,
  open: [Entry],
  storage: Storage,
  entries: ProofOnly<List<Entry>> = empty_trail(),
) -> Timeline {
  Timeline { region, open, storage, entries }
}

// The last entry before a cut that overlaps an extent.
pub spec fn Timeline.latest(self, extent: Extent, cut: Stamp) -> Entry? {
  last_in(@entries, @position(cut), extent)
}

// Returns the store that such an entry is a part of, given the region's number.
pub inline fn Timeline.last_store(self, number: u64, extent: Extent, cut: Stamp) -> Store? {
  claim if @is_valid() {
    is_store_of(@storage.payloads, number, @latest(extent, cut), result)
  }

  var end = @chunks_begun(cut), found: Store? = none
  var seen = empty_trail(), refused = none_refused()  // Only for proofs.

  // In the chunk that the cut divides, the entries that overlap may all come too late.
  while found is none {
    invariant if @is_valid() {
      @is_walked(seen, end, extent, cut)
        and is_store_of(@storage.payloads, number, first_in(seen, extent), found)
    }

    next = @last_chunk_before(end, edit refused, set => {
      invariant lacks(refused, extent)

      set.has_any(extent)
    })

    proof if @is_valid() {
      @walk_skips(seen, (next else -1) + 1, end, refused, extent, cut)
    }

    end = try next
    chunk = @chunk(end)
    proof if @is_valid() { @walk_enters(end, chunk, cut) }
    _ = chunk.each_before(
      @count_before(end, chunk, cut, far, near),
      extent,
      edit seen,
      (batch, k, _entry) => {
        found = @storage.store_at(number, batch, k)
        false
      },
    )
  }

  found
}

pub spec fn is_store_of(payloads: Payloads, number: u64, entry: Entry?, store: Store?) -> Bool {
  part = entry else return store is none
  store is some(whole) and is_part_of(payloads, number, part, whole)
}

// Visits the entries between two cuts that overlap an extent, oldest first, for as long as `visit`
// returns true.
pub inline fn Timeline.scan(
  self,
  extent: Extent,
  since: Stamp,
  until: Stamp,
  edit seen: Trail,
  visit: fn(Batch, Lane) -> Bool,
) -> Bool {
  spec is_sound = @is_valid() and (old seen).size == 0
  spec whole = @between(extent, since, until)

  claim if is_sound {
    if result { seen == whole } else { seen.is_prefix_of(whole) and seen.size > 0 }
  }

  var passed = empty_trail()  // Only for proofs.
  @each_chunk(extent, since, until, edit passed, (_, chunk, start, end) => {
    invariant if is_sound { seen == passed }

    chunk.each_between(start, end, extent, edit seen, visit)
  })
}

// The entries between two cuts that overlap an extent.
pub spec fn Timeline.between(self, extent: Extent, since: Stamp, until: Stamp) -> [Entry] {
  overlapping(@entries, @position(since), @position(until), extent)
}

// What had last been written to a byte by a cut, if anything.
pub spec fn Timeline.written(self, offset: Offset, cut: Stamp) -> u8? {
  byte_from(@storage.payloads, @latest(byte_at(offset), cut), offset)
}

// Returns what had been written to a word of up to eight bytes by a cut.
pub inline fn Timeline.read_word(self, word: Extent, cut: Stamp) -> PartialWord {
  claim result.has_size(word.size())
  claim if @is_valid() {
    every offset: Offset {
      if word.has(offset) { result.byte(offset - word.first) == @written(offset, cut) }
    }
  }

  var found = PartialWord.new(word.size()), end = @chunks_begun(cut)
  var seen = empty_trail(), refused = none_refused()  // Only for proofs.
  while found.missing != 0 {
    invariant found.has_size(word.size())
    invariant if @is_valid() {
      @bytes_are_walked(seen, end, word, cut)
        and @is_word_of(found, seen, word)
        and are_found(seen, refused, word)
    }

    next = @last_chunk_before(end, edit refused, set => {
      invariant if @is_valid() { are_found(seen, refused, word) }

      has_missing(set, word, found)
    })

    proof if @is_valid() {
      @bytes_skip(seen, (next else -1) + 1, end, refused, word, cut)
    }

    end = next else break
    chunk = @chunk(end)
    spec earlier = seen
    proof if @is_valid() { @walk_enters(end, chunk, cut) }
    _is_done = chunk.each_before(
      @count_before(end, chunk, cut, far, near),
      word,
      edit seen,
      (batch, k, _entry) => {
        invariant if @is_valid() {
          @is_word_of(found, seen, word) and are_found(seen, refused, word)
        }

        contents = @storage.contents(batch, k)
        (bits, mask) = @storage.bits_in(contents, word)
        common = contents.extent.intersection(word)
        found.add(bits, mask, common.first - word.first, common.size())
        proof trail.trail_grows(seen, _entry)
        prove if @is_valid() { @is_word_of(found, seen + [_entry], word) }
        found.missing != 0 and @may_have(end, set => has_missing(set, word, found))
      },
    )

    proof if @is_valid() { @walk_leaves(earlier, seen, end, chunk, word, cut, _is_done) }
  }

  found
}

// Whether a set has any of a word's bytes that are still wanted.
inline fn has_missing(set: ByteSet, word: Extent, found: PartialWord) -> Bool {
  claim every offset: Offset {
    if set.has(offset) and has_bit(found.missing, offset - word.first) { result }
  }

  set.eight_from(word.first) & found.missing != 0
}

// Visits each entry that's the last before a cut to write some byte of an extent, newest first.
// Returns whether they cover all of it.
pub inline fn Timeline.each_visible(
  self,
  extent: Extent,
  cut: Stamp,
  edit shown: Trail,
  visit: fn(Batch, Lane),
) -> Bool {
  spec is_sound = @is_valid() and (old shown).size == 0

  claim if is_sound {
    shown.size <= extent.size() and every entry in shown { is_kept(@storage.payloads, entry) }
  }

  claim if is_sound {
    every offset: Offset {
      if extent.has(offset) {
        first_in(shown, byte_at(offset)) == @latest(byte_at(offset), cut)
          and (not result or first_in(shown, byte_at(offset)) is not none)
      }
    }
  }

  var missing = ByteSet.of(extent), missing_count: Int = extent.size(), end = @chunks_begun(cut)
  var hidden = 0  // Counts the entries that later ones had wholly overwritten.
  var seen = empty_trail(), refused = none_refused()  // Only for proofs.
  while missing_count > 0 {
    invariant missing_count == missing.size()
    invariant if is_sound { @bytes_are_walked(seen, end, extent, cut) }
    invariant if is_sound {
      @are_shown(shown, seen, missing, extent) and are_found(seen, refused, extent)
    }

    next = @last_chunk_before(end, edit refused, set => {
      invariant if is_sound { are_found(seen, refused, extent) }

      set.meets(missing)
    })

    proof if is_sound {
      @bytes_skip(seen, (next else -1) + 1, end, refused, extent, cut)
    }

    end = next else return false
    if end > 0 and missing_count > region_size / 2 {
      @chunk(end - 1).prefetch(capacity(end - 1), far, 0)
    }

    chunk = @chunk(end)
    count = @count_before(end, chunk, cut, 2 * far, near)
    spec earlier = seen
    proof if is_sound { @walk_enters(end, chunk, cut) }
    _is_done = chunk.each_before(count, extent, edit seen, (batch, k, entry) => {
      invariant missing_count == missing.size()
      invariant if is_sound {
        @are_shown(shown, seen, missing, extent) and are_found(seen, refused, extent)
      }

      proof {
        trail.trail_grows(seen, entry)
        trail.trail_grows(shown, entry)
      }

      removed = missing.remove(batch.shape(k).extent())
      if removed == 0 {
        // The rest of the chunk may only have bytes that were already found.
        prove if is_sound { @are_shown(shown, seen + [entry], missing, extent) }
        hidden += 1
        return hidden % hidden_per_test != 0 or @may_have(end, set => set.meets(missing))
      }

      visit(batch, k)
      shown = trail.extended(shown, entry)
      prove if is_sound { @are_shown(shown, seen + [entry], missing, extent) }
      missing_count -= removed
      missing_count > 0
    })

    proof if is_sound {
      @walk_leaves(earlier, seen, end, chunk, extent, cut, _is_done)
    }
  }

  true
}

// Visits the chunks that may have written to an extent between two cuts, oldest first, while
// `visit` returns true. Each comes with its number, and the range of its entries that are between
// the cuts.
inline fn Timeline.each_chunk(
  self,
  extent: Extent,
  since: Stamp,
  until: Stamp,
  edit passed: Trail,
  visit: fn(Size, Chunk, Index, Index) -> Bool,
) -> Bool {
  spec is_sound = @is_valid() and (old passed).size == 0
  spec whole = @between(extent, since, until)

  claim if is_sound {
    if result { passed == whole } else { passed.is_prefix_of(whole) }
  }

  var next: Size = max(@chunks_begun(since) - 1, 0)
  while @first_chunk_from(next, extent) is some(number) {
    invariant if is_sound { passed == @passed_by(next, extent, since, until) }

    proof if is_sound { @scan_skips(next, number, extent, since, until) }
    if not @begins_before(number, until) { break }
    chunk = @chunk(number)
    start = @count_before(number, chunk, since, behind: near, ahead: far)
    end = @count_before(number, chunk, until, behind: 0, ahead: 0)
    proof if is_sound { @scan_enters(number, chunk, extent, since, until) }
    goes_on = visit(number, chunk, start, end)
    passed = proof_only(passed + overlapping(chunk.entries(), start, end, extent))
    if not goes_on { return false }
    next = number + 1
  }

  true
}

// Counts the chunks that have an entry before a cut.
inline fn Timeline.chunks_begun(self, cut: Stamp) -> Size {
  claim result <= @region.closed.size + 1
  claim if @is_valid() {
    @start_of(max(result - 1, 0)) <= @position(cut) <= @start_of(result)
  }

  if @region.open_first.is_before(cut) { return @region.closed.size + 1 }
  if @region.closed.is_empty() or cut.step < @region.first_step { return 0 }

  count = @region.closed.size
  entries = entries_in(count - Int(@region.settled > 0)) + @region.settled
  index = interpolate(cut.step, @region.first_step, @region.open_first.step, entries)
  guess = chunk_of(index)
  for k in -headers_behind..=headers_ahead { @region.closed.prefetch(guess + k) }
  if guess < hint_count {
    bytes = @storage.chunks.at(Int(@region.hints[guess]) * hint_unit)
    middle = (index % small_chunk) * @region.hinted_entry_size
    for line in -lines_each_way..lines_each_way { bytes.prefetch(middle + cache_line * line) }
  }

  var answers = no_answers()  // Only for proofs.
  gallop(guess, count, edit answers, number => {
    invariant if @is_valid() {
      @start_of(max(answers.last_yes, 0)) <= @position(cut) <= @start_of(answers.first_no)
    }

    invariant answers.last_yes < count

    @begins_before(number, cut)
  })
}

// Counts a chunk's entries that are before a cut, and starts to load some on each side of it.
inline fn Timeline.count_before(
  self,
  number: Size,
  chunk: Chunk,
  cut: Stamp,
  behind: Size,
  ahead: Size,
) -> Index {
  spec is_its_chunk = @is_chunk(number, chunk)
  spec expected = @share(number, cut)

  claim if is_its_chunk { result == expected }

  proof if is_its_chunk {
    @first_stamp_divides(number, cut)
    if number < @region.closed.size { @first_stamp_divides(number + 1, cut) }
    @share_divides(number, chunk, cut)
  }

  first = @first_stamp(number)
  if not first.is_before(cut) {
    chunk.prefetch(0, 0, ahead)
    return 0
  }

  last_step = if number < @region.closed.size {
    @first_stamp(number + 1).step
  } else {
    chunk.entry(chunk.size - 1).step
  }

  if cut.step > last_step {
    chunk.prefetch(chunk.size, behind, 0)
    return chunk.size
  }

  guess = interpolate(cut.step, first.step, last_step, chunk.size)
  chunk.prefetch(guess, behind, ahead)
  count = chunk.count_before(cut.step, guess)
  proof if is_its_chunk {
    step_start = Stamp { step: cut.step, order: 0 }
    @share_divides(number, chunk, step_start)
    prove chunk.has_before(cut.step, @share(number, step_start))
    prove count == 0 or chunk.entries()[count - 1].step < cut.step
  }

  if cut.order == 0 { return count }

  // The cut is inside a step.
  rest = chunk.size - count
  var answers = no_answers()  // Only for proofs.
  count + gallop(0, rest, edit answers, i => {
    invariant if is_its_chunk { answers.allow(expected - count) }

    @storage.stamp_of(chunk.entry(count + i)).is_before(cut)
  })
}

// The open chunk has no summary yet, so these three never skip it.
inline fn Timeline.may_have(self, number: Size, is_wanted: fn(ByteSet) -> Bool) -> Bool {
  closed = @region.closed.get(number) else return true
  is_wanted(@storage.sets.get(closed.summary))
}

inline fn Timeline.last_chunk_before(
  self,
  end: Size,
  edit refused: ProofOnly<ByteSet>,
  is_wanted: fn(ByteSet) -> Bool,
) -> Size? {
  claim (result else -1) < min(end, @region.closed.size + 1)
  claim if @is_valid() { @are_within((result else -1) + 1, end, refused) }

  if end > @region.closed.size { return @region.closed.size }
  found = @region.summaries.last_before(
    end,
    @storage.sets,
    n => @region.closed[n].summary,
    edit refused,
    is_wanted,
  )

  proof if @is_valid() { @summaries_suffice((found else -1) + 1, end, refused) }
  found
}

inline fn Timeline.first_chunk_from(self, start: Size, extent: Extent) -> Size? {
  claim if result is some(number) {
    start <= number <= @region.closed.size
  } else {
    start > @region.closed.size
  }

  claim if @is_valid() and result is some(number) { @all_miss(start, number, extent) }

  if start > @region.closed.size { return none }
  var refused = none_refused()  // Only for proofs.
  found = @region.summaries.first_from(
    start,
    @region.closed.size,
    @storage.sets,
    n => @region.closed[n].summary,
    edit refused,
    set => {
      invariant lacks(refused, extent)

      set.has_any(extent)
    },
  )

  proof if @is_valid() {
    @summaries_suffice(start, found else @region.closed.size, refused)
    @skipped_chunks_miss(start, found else @region.closed.size, refused, extent)
  }

  found else @region.closed.size
}

inline fn Timeline.begins_before(self, number: Size, cut: Stamp) -> Bool {
  claim if @has_chunk(number) {
    if result { @start_of(number) <= @position(cut) } else { @position(cut) <= @start_of(number) }
  }

  proof if @has_chunk(number) { @first_stamp_divides(number, cut) }
  @first_stamp(number).is_before(cut)
}

inline fn Timeline.first_stamp(self, number: Size) -> Stamp {
  closed = @region.closed.get(number) else return @region.open_first
  closed.first_stamp()
}

inline fn Timeline.chunk(self, number: Size) -> Chunk {
  claim if @has_chunk(number) { @is_chunk(number, result) }

  closed = @region.closed.get(number) else return Chunk.unpacked(@open)
  if (@region.settled > 0) & (number == @region.closed.size - 1) {
    return Chunk.unpacked(@region.unpacked[..@region.settled])
  }

  Chunk.packed(closed.header, capacity(number), @storage.chunks)
}
