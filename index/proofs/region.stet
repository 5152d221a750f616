// What it means for a region to have filed some entries. Throughout, `all` lists its entries.
part of region

// The position of a chunk's first entry.
spec fn chunk_start(number: Int) -> Int {
  small_chunk * min(number, small_chunk_count) + large_chunk * max(number - small_chunk_count, 0)
}

spec fn Region.packed_count(self) -> Int { @closed.size - Int(@settled > 0) }

spec fn Region.open_start(self) -> Int { chunk_start(@packed_count()) + @settled }

// Whether a set has every byte that some entries wrote.
spec fn summarizes(set: ByteSet, entries: [Entry]) -> Bool {
  every entry in entries {
    every offset: Offset {
      if entry.shape.has(offset) { set.has(offset) }
    }
  }
}

spec fn Closed.is_packed(self, number: Int, all: [Entry], storage: Storage) -> Bool {
  opaque

  claim if result { storage.sets.find(@summary) is not none }

  (start, end) = (chunk_start(number), chunk_start(number + 1))
  number >= 0
    and end <= all.size
    and @header.entries == all[start..end]
    and @header.is_in(storage.chunks)
    and has_stamp(storage.payloads, all[start], @first_stamp())
    and storage.sets.find(@summary) is some(set)
    and summarizes(set, @header.entries)
}

spec fn are_packed(chunks: [Closed], summaries: Summaries, all: [Entry], storage: Storage) -> Bool {
  opaque
  summaries.are_in(storage.sets)
    and summaries.chunks.size == chunks.size
    and every number, closed in chunks {
      closed.is_packed(number, all, storage) and summaries.chunks[number] == closed.summary
    }
}

spec fn Tally.is_within(self, set: ByteSet) -> Bool {
  every first: Offset {
    every offset: Offset {
      if first <= offset < first + @longest[first] { set.has(offset) }
    }
  }
}

spec fn Region.has_tally(self, storage: Storage) -> Bool {
  tally = @tally else return @settled == 0
  set = storage.sets.owned(tally.summary, @number) else return false
  tally.is_within(set)
    and (@settled == 0
      or (@settled <= @unpacked.size
        and summarizes(set, @unpacked[..@settled])
        and @closed.last()?.summary == tally.summary))
}

spec fn Region.has_chunks(self, all: [Entry], storage: Storage) -> Bool {
  (@settled == 0 or @closed.size > small_chunk_count)
    and @settled % small_chunk == 0
    and @settled < large_chunk
    and @settled <= @unpacked.size
    and @count() <= all.size
    and @unpacked == all[chunk_start(@packed_count())..@count()]
    and are_in_order(storage.payloads, all)
    and are_packed(@closed[..@packed_count()], @summaries, all, storage)
    and @has_tally(storage)
    and (@settled == 0
      or has_stamp(storage.payloads, @unpacked[0], @closed[@closed.size - 1].first_stamp()))
}

spec fn Region.has_filed(self, all: [Entry], storage: Storage) -> Bool {
  opaque

  claim if result {
    0 <= @open_start() < all.size
      and @open_start() <= @count() <= all.size
      and @packed_count() >= 0
      and @first_step <= all[0].step
      and are_in_order(storage.payloads, all)
  }

  @has_chunks(all, storage)
    and @open_start() < all.size
    and @first_step <= all[0].step
    and @unpacked.size <= @room
    and if @closed.is_empty() { @room <= small_chunk } else { @room == @settled + small_chunk }
}

spec fn Region.is_full(self, all: [Entry], storage: Storage) -> Bool {
  @has_chunks(all, storage)
    and @unpacked.size == @settled + small_chunk
    and has_stamp(storage.payloads, @unpacked[@settled], @open_first)
}

// Whether the storage changed only as it does when this region files an entry.
pub spec fn Region.only_files(self, earlier: Storage, later: Storage) -> Bool {
  later.extends(earlier, @number) and identical(later.payloads, earlier.payloads)
}

pub spec fn Region.is_new(self, first: Stamp) -> Bool {
  @unpacked.is_empty()
    and @closed.is_empty()
    and @room == 0
    and @settled == 0
    and @tally is none
    and @open_first == first
    and @first_step == first.step
    and @summaries.is_empty()
}

pub proof fn Region.starts_empty(self, first: Stamp, all: [Entry], storage: Storage) {
  require @is_new(first),
    all.size > 0,
    first.step <= all[0].step,
    are_in_order(storage.payloads, all)
  claim @has_filed(all, storage) and @count() == 0
}

proof fn Closed.stays_packed(
  self,
  number: Int,
  all: [Entry],
  earlier: Storage,
  later: Storage,
  region: u64?,
) {
  require @is_packed(number, all, earlier),
    are_in_order(earlier.payloads, all),
    later.extends(earlier, region)
  claim @is_packed(number, all, later)

  order_stays(earlier.payloads, later.payloads, all)
}

proof fn packed_chunks_stay(
  chunks: [Closed],
  summaries: Summaries,
  all: [Entry],
  earlier: Storage,
  later: Storage,
  region: u64?,
) {
  require are_packed(chunks, summaries, all, earlier),
    are_in_order(earlier.payloads, all),
    later.extends(earlier, region)
  claim are_packed(chunks, summaries, all, later)

  unfold are_packed(chunks, summaries, all, earlier)
  prove every number, closed in chunks { closed.is_packed(number, all, later) } by {
    closed.stays_packed(number, all, earlier, later, region)
  }
}

// Nothing that's stored for another region harms this one.
pub proof fn Region.stays_filed(self, all: [Entry], earlier: Storage, later: Storage, other: u64?) {
  require @is_start_of(all, earlier), later.extends(earlier, other), other != @number
  claim @is_start_of(all, later)

  order_stays(earlier.payloads, later.payloads, all)
  packed_chunks_stay(@closed[..@packed_count()], @summaries, all, earlier, later, other)
}

pub proof fn Region.awaits(self, all: [Entry], entry: Entry, storage: Storage) {
  require @is_start_of(all, storage), are_in_order(storage.payloads, all + [entry])
  claim @is_start_of(all + [entry], storage)
}
