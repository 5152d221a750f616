// Where a timeline's chunks and cuts fall among its entries.
part of region

// Whether `all` is what the region has closed, followed by `open`.
pub spec fn Region.goes_on_with(self, open: [Entry], all: [Entry], storage: Storage) -> Bool {
  opaque

  claim if result { @has_filed(all, storage) }

  @has_filed(all, storage)
    and open == all[@open_start()..]
    and (has_stamp(storage.payloads, open[0], @open_first)
      or (@closed.is_empty() and not is_before_cut(storage.payloads, open[0], @open_first)))
}

spec fn Timeline.has_chunk(self, number: Int) -> Bool {
  @is_valid() and 0 <= number <= @region.closed.size
}

// The position of a chunk's first entry.
spec fn Timeline.start_of(self, number: Int) -> Int {
  if number > @region.closed.size {
    @entries.size
  } else {
    min(chunk_start(number), @region.open_start())
  }
}

spec fn Timeline.are_entries_of(self, number: Int, entries: [Entry]) -> Bool {
  0 <= @start_of(number) < @start_of(number + 1) <= @entries.size
    and entries == @entries[@start_of(number)..@start_of(number + 1)]
}

spec fn Timeline.is_chunk(self, number: Int, chunk: Chunk) -> Bool {
  @has_chunk(number) and chunk.is_valid() and @are_entries_of(number, chunk.entries())
}

// How many of some entries are before a cut.
pub spec fn count_by(payloads: Payloads, entries: [Entry], cut: Stamp) -> Int {
  opaque

  claim 0 <= result <= entries.size

  entries.find_where(entry => not is_before_cut(payloads, entry, cut)) else entries.size
}

pub proof fn cut_divides(payloads: Payloads, entries: [Entry], cut: Stamp) {
  require are_in_order(payloads, entries)
  claim every i, entry in entries {
    is_kept(payloads, entry)
      and is_before_cut(payloads, entry, cut) == (i < count_by(payloads, entries, cut))
  }
}

spec fn Timeline.position(self, cut: Stamp) -> Int { count_by(@storage.payloads, @entries, cut) }

// How many of one chunk's entries are before a cut.
spec fn Timeline.share(self, number: Int, cut: Stamp) -> Int {
  max(min(@position(cut), @start_of(number + 1)) - @start_of(number), 0)
}

proof fn Timeline.share_divides(self, number: Size, chunk: Chunk, cut: Stamp) {
  require @is_chunk(number, chunk)
  claim every i, entry in chunk.entries() {
    is_kept(@storage.payloads, entry)
      and is_before_cut(@storage.payloads, entry, cut) == (i < @share(number, cut))
  }
}

proof fn Timeline.chunk_is_filed(self, number: Size) {
  require @has_chunk(number)

  spec entries = if number == @region.closed.size {
    @open
  } else if number == @region.packed_count() {
    @region.unpacked[..@region.settled]
  } else {
    @region.closed[number].header.entries
  }

  claim @region.settled <= @region.unpacked.size and @are_entries_of(number, entries)
  claim if number < @region.packed_count() {
    @region.closed[number].header.is_in(@storage.chunks) and entries.size == capacity(number)
  }

  claim if @region.closed.get(number) is some(closed) {
    @storage.sets.at(closed.summary) is some(set) and summarizes(set, entries)
  }

  claim has_stamp(@storage.payloads, entries[0], @first_stamp(number))
    or (number == 0 and not is_before_cut(@storage.payloads, entries[0], @first_stamp(number)))

  if number < @region.packed_count() {
    unfold are_packed(
      @region.closed[..@region.packed_count()],
      @region.summaries,
      @entries,
      @storage,
    )
  }
}

proof fn Timeline.first_stamp_divides(self, number: Size, cut: Stamp) {
  require @has_chunk(number)
  claim if @first_stamp(number).is_before(cut) {
    @start_of(number) <= @position(cut)
  } else {
    @position(cut) <= @start_of(number)
  }

  claim if cut.step < @region.first_step { @position(cut) == 0 }

  @chunk_is_filed(number)
}

// Whether a set has every byte that the chunks in `start..end` wrote.
spec fn Timeline.are_within(self, start: Int, end: Int, set: ByteSet) -> Bool {
  every i, entry in @entries {
    if @start_of(start) <= i < @start_of(end) {
      every offset: Offset {
        if entry.shape.has(offset) { set.has(offset) }
      }
    }
  }
}

// Whether none of those chunks' entries overlaps an extent.
spec fn Timeline.all_miss(self, start: Int, end: Int, extent: Extent) -> Bool {
  every i, entry in @entries {
    if @start_of(start) <= i < @start_of(end) { not entry.shape.overlaps(extent) }
  }
}

spec fn lacks(set: ByteSet, extent: Extent) -> Bool {
  every offset: Offset { not (extent.has(offset) and set.has(offset)) }
}

proof fn Timeline.summaries_suffice(self, start: Size, end: Size, set: ByteSet) {
  require @is_valid(), start <= end <= @region.closed.size
  require every number in start..end {
    if @storage.sets.at(@region.closed[number].summary) is some(part) { set.includes(part) }
  }

  decreases end
  claim @are_within(start, end, set)

  if start < end {
    @summaries_suffice(start, end - 1, set)
    @chunk_is_filed(end - 1)
  }
}

proof fn Timeline.skipped_chunks_miss(self, start: Int, end: Int, set: ByteSet, extent: Extent) {
  require @are_within(start, end, set), lacks(set, extent)
  claim @all_miss(start, end, extent)

  prove every entry in @entries {
    if entry.shape.overlaps(extent) { not set.has(max(entry.shape.first(), extent.first)) }
  }
}

// Whether a backward search has accounted for the chunks from `end` on.
spec fn Timeline.is_walked(self, seen: [Entry], end: Int, extent: Extent, cut: Stamp) -> Bool {
  newest(seen, @entries, min(@position(cut), @start_of(end)), extent) == @latest(extent, cut)
}

proof fn Timeline.walk_skips(
  self,
  seen: [Entry],
  start: Int,
  end: Int,
  refused: ByteSet,
  extent: Extent,
  cut: Stamp,
) {
  require @is_valid(),
    0 <= start <= end,
    @are_within(start, end, refused),
    @is_walked(seen, end, extent, cut)
  require first_in(seen, extent) is not none or lacks(refused, extent)
  claim @is_walked(seen, start, extent, cut)

  if first_in(seen, extent) is none {
    @skipped_chunks_miss(start, end, refused, extent)
    trail.misses_are_skipped(
      @entries,
      min(@position(cut), @start_of(start)),
      min(@position(cut), @start_of(end)),
      extent,
    )
  }
}

proof fn Timeline.walk_enters(self, number: Size, chunk: Chunk, cut: Stamp) {
  require @is_chunk(number, chunk)
  claim every entry in chunk.entries() { is_kept(@storage.payloads, entry) }
  claim every part: Extent {
    last_in(@entries, min(@position(cut), @start_of(number + 1)), part)
      == (last_in(chunk.entries(), @share(number, cut), part)
        else last_in(@entries, min(@position(cut), @start_of(number)), part))
  } by {
    trail.last_in_slice(@entries, chunk.entries(), @start_of(number), @share(number, cut), part)
  }
}

// Where a chunk begins, or the nearer of two cuts if it begins outside them.
spec fn Timeline.start_between(self, number: Int, since: Stamp, until: Stamp) -> Int {
  max(min(@start_of(number), @position(until)), @position(since))
}

// What a forward search has found when it comes to a chunk.
spec fn Timeline.passed_by(
  self,
  number: Int,
  extent: Extent,
  since: Stamp,
  until: Stamp,
) -> [Entry] {
  overlapping(@entries, @position(since), @start_between(number, since, until), extent)
}

proof fn Timeline.scan_skips(
  self,
  next: Size,
  number: Size,
  extent: Extent,
  since: Stamp,
  until: Stamp,
) {
  require @is_valid(), next <= number, @all_miss(next, number, extent)
  claim @passed_by(number, extent, since, until) == @passed_by(next, extent, since, until)

  (from, to) = (@start_between(next, since, until), @start_between(number, since, until))
  trail.overlapping_splits(@entries, @position(since), from, to, extent)
  trail.none_overlap(@entries, from, to, extent)
}

proof fn Timeline.scan_enters(
  self,
  number: Size,
  chunk: Chunk,
  extent: Extent,
  since: Stamp,
  until: Stamp,
) {
  require @is_chunk(number, chunk)
  claim @passed_by(number + 1, extent, since, until)
    == @passed_by(number, extent, since, until)
      + overlapping(chunk.entries(), @share(number, since), @share(number, until), extent)
  claim @passed_by(number + 1, extent, since, until).is_prefix_of(@between(extent, since, until))

  (from, to) = (@start_between(number, since, until), @start_between(number + 1, since, until))
  trail.overlapping_splits(@entries, @position(since), from, to, extent)
  trail.overlapping_splits(@entries, @position(since), to, max(@position(until), to), extent)
  trail.overlapping_in_slice(
    @entries,
    chunk.entries(),
    @start_of(number),
    @share(number, since),
    @share(number, until),
    extent,
  )
}

spec fn Timeline.bytes_are_walked(
  self,
  seen: [Entry],
  end: Int,
  extent: Extent,
  cut: Stamp,
) -> Bool {
  every offset: Offset {
    if extent.has(offset) { @is_walked(seen, end, byte_at(offset), cut) }
  }
}

// Whether a trail has a write to each byte of an extent that's in a set.
spec fn are_found(seen: [Entry], set: ByteSet, extent: Extent) -> Bool {
  every offset: Offset {
    if extent.has(offset) and set.has(offset) { first_in(seen, byte_at(offset)) is not none }
  }
}

spec fn Timeline.is_word_of(self, found: PartialWord, seen: [Entry], word: Extent) -> Bool {
  every offset: Offset {
    if word.has(offset) {
      source = first_in(seen, byte_at(offset))
      found.byte(offset - word.first) == byte_from(@storage.payloads, source, offset)
        and has_bit(found.missing, offset - word.first) == (source is none)
    }
  }
}

proof fn Timeline.bytes_skip(
  self,
  seen: [Entry],
  start: Int,
  end: Int,
  refused: ByteSet,
  extent: Extent,
  cut: Stamp,
) {
  require @is_valid(), 0 <= start <= end, @are_within(start, end, refused)
  require @bytes_are_walked(seen, end, extent, cut), are_found(seen, refused, extent)
  claim @bytes_are_walked(seen, start, extent, cut)

  prove every offset: Offset {
    if extent.has(offset) { @is_walked(seen, start, byte_at(offset), cut) }
  } by {
    @walk_skips(seen, start, end, refused, byte_at(offset), cut)
  }
}

// A search may leave a chunk early, once it has all the bytes that it could get from it.
proof fn Timeline.walk_leaves(
  self,
  earlier: [Entry],
  seen: [Entry],
  number: Size,
  chunk: Chunk,
  extent: Extent,
  cut: Stamp,
  is_done: Bool,
) {
  require @is_chunk(number, chunk), @bytes_are_walked(earlier, number + 1, extent, cut)
  require every part: Extent {
    if trail.is_within(part, extent) and (is_done or first_in(seen, part) is not none) {
      first_in(seen, part) == newest(earlier, chunk.entries(), @share(number, cut), part)
    }
  }

  require trail.keeps_finds(seen, earlier)
  require is_done
    or (every offset: Offset {
      not extent.has(offset) or first_in(seen, byte_at(offset)) is not none
    })
    or (@region.closed.get(number) is some(closed)
      and @storage.sets.at(closed.summary) is some(set)
      and are_found(seen, set, extent))
  claim @bytes_are_walked(seen, number, extent, cut)

  @walk_enters(number, chunk, cut)
  @chunk_is_filed(number)
  prove every offset: Offset {
    if extent.has(offset) { @is_walked(seen, number, byte_at(offset), cut) }
  }
}

// Whether the entries that were shown give each byte the same source as all those that were seen.
spec fn Timeline.are_shown(
  self,
  shown: [Entry],
  seen: [Entry],
  missing: ByteSet,
  extent: Extent,
) -> Bool {
  shown.size + missing.size() <= extent.size()
    and (every entry in shown { is_kept(@storage.payloads, entry) })
    and every offset: Offset {
      source = first_in(seen, byte_at(offset))
      if extent.has(offset) {
        missing.has(offset) == (source is none) and first_in(shown, byte_at(offset)) == source
      }
    }
}
