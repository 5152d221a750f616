// Why what's found among a region's entries is the answer about the recorded stores.
part of writehistory

spec fn start_of(piece: Piece) -> Int { piece.region * region_size + piece.extent.first }

spec fn is_piece_of(piece: Piece, span: Span) -> Bool {
  start_of(piece) == span.address + piece.lead
    and start_of(piece) == max(Int(span.address), piece.region * region_size)
    and start_of(piece) + piece.extent.size()
      == min(span.address + span.size, (piece.region + 1) * region_size)
}

// Whether some pieces of a span have all of its bytes that were ever written.
spec fn History.are_written_pieces(self, pieces: [Piece], span: Span) -> Bool {
  (every piece in pieces { is_piece_of(piece, span) }) and every number: u64 {
    if span.address / region_size <= number < span.address / region_size + span.piece_count()
        and any store in @stores { store.write.reaches(number) } {
      any piece in pieces { piece.region == number }
    }
  }
}

proof fn reached_region_has_entries(
  payloads: Payloads,
  number: u64,
  entries: [Entry],
  stores: [Recorded],
) {
  require stand_for(payloads, number, entries, stores)
  decreases stores.size
  claim entries != [] or every store in stores { not store.write.reaches(number) }

  if stores.size > 0 and entries == [] {
    reached_region_has_entries(payloads, number, entries, stores[..stores.size - 1])
  }
}

proof fn History.pieces_suffice(self, span: Span, numbers: [u64], pieces: [Piece]) {
  require numbers.size == pieces.size,
    every i, piece in pieces { piece.region == numbers[i] and is_piece_of(piece, span) }
  require every number: u64 {
    if span.address / region_size <= number < span.address / region_size + span.piece_count()
        and @regions.entries(number) != [] {
      numbers.has(number)
    }
  }

  claim @are_written_pieces(pieces, span)

  prove every number: u64 {
    @regions.entries(number) != [] or every store in @stores { not store.write.reaches(number) }
  } by {
    reached_region_has_entries(@storage.payloads, number, @regions.entries(number), @stores)
  }
}

// The last store before a cut that touched a range.
spec fn latest_among(stores: [Recorded], address: Int, size: Int, cut: Stamp) -> Recorded? {
  last = stores.last() else return none
  if last.write.is_wanted(address, size, cut, :backward) {
    last
  } else {
    latest_among(stores[..stores.size - 1], address, size, cut)
  }
}

spec fn Write.is_wanted(self, address: Int, size: Int, cut: Stamp, direction: Direction) -> Bool {
  @touches(address, size) and @stamp().is_before(cut) == (direction is :backward)
}

spec fn is_nearest_among(
  found: Write?,
  stores: [Recorded],
  address: Int,
  size: Int,
  cut: Stamp,
  direction: Direction,
) -> Bool {
  write = found
    else return every store in stores { not store.write.is_wanted(address, size, cut, direction) }
  write.is_wanted(address, size, cut, direction)
    and (any store in stores { store.write == write })
    and every store in stores {
      not (store.write.is_wanted(address, size, cut, direction)
        and is_nearer(store.write, write, direction))
    }
}

spec fn History.is_nearest(
  self,
  found: Write?,
  address: Int,
  size: Int,
  cut: Stamp,
  direction: Direction,
) -> Bool {
  opaque
  is_nearest_among(found, @stores, address, size, cut, direction)
}

spec fn is_nearest_of(nearest: Write?, finds: [Write?], direction: Direction) -> Bool {
  (nearest is none or finds.has(nearest)) and every found in finds {
    if found is some(other) {
      nearest is some(write) and not is_nearer(other, write, direction)
    }
  }
}

spec fn are_matched(payloads: Payloads, number: u64, entry: Entry?, store: Recorded?) -> Bool {
  part = entry else return store is none
  store is some(whole) and stands_for(payloads, number, part, whole)
}

proof fn last_entry_is_last_store(
  payloads: Payloads,
  number: u64,
  entries: [Entry],
  count: Int,
  stores: [Recorded],
  part: Extent,
  cut: Stamp,
) {
  require 0 <= count <= entries.size,
    stand_for(payloads, number, entries[..count], stores),
    are_in_order(payloads, entries)
  decreases stores.size
  claim are_matched(
    payloads,
    number,
    last_in(entries, min(count, count_by(payloads, entries, cut)), part),
    latest_among(stores, number * region_size + part.first, part.size(), cut),
  )

  if stores.last() is some(last) {
    if last.write.reaches(number) {
      last_entry_is_last_store(
        payloads,
        number,
        entries,
        count - 1,
        stores[..stores.size - 1],
        part,
        cut,
      )
    } else {
      last_entry_is_last_store(
        payloads,
        number,
        entries,
        count,
        stores[..stores.size - 1],
        part,
        cut,
      )
    }
  }
}

spec fn History.latest_entry(self, number: u64, part: Extent, cut: Stamp) -> Entry? {
  entries = @regions.entries(number)
  last_in(entries, count_by(@storage.payloads, entries, cut), part)
}

proof fn History.latest_entry_is_right(self, number: u64, part: Extent, cut: Stamp) {
  claim are_matched(
    @storage.payloads,
    number,
    @latest_entry(number, part, cut),
    latest_among(@stores, number * region_size + part.first, part.size(), cut),
  )

  entries = @regions.entries(number)
  last_entry_is_last_store(@storage.payloads, number, entries, entries.size, @stores, part, cut)
}

proof fn latest_is_nearest(stores: [Recorded], address: Int, size: Int, cut: Stamp) {
  require are_in_time_order(stores)
  decreases stores.size
  claim is_nearest_among(
    latest_among(stores, address, size, cut)?.write,
    stores,
    address,
    size,
    cut,
    :backward,
  )

  if stores.size > 0 {
    latest_is_nearest(stores[..stores.size - 1], address, size, cut)
  }
}

proof fn History.last_entry_is_nearest(self, piece: Piece, cut: Stamp, found: Write?) {
  require if @latest_entry(piece.region, piece.extent, cut) is some(entry) {
    found is some(write) and write.is_made_of(@storage.payloads, piece.region, entry)
  } else {
    found is none
  }

  claim @is_nearest(found, start_of(piece), piece.extent.size(), cut, :backward)

  @latest_entry_is_right(piece.region, piece.extent, cut)
  latest_is_nearest(@stores, start_of(piece), piece.extent.size(), cut)
}

// A store that touched a span touched one of its written pieces.
proof fn History.store_is_in_a_piece(self, span: Span, pieces: [Piece], at: Int) {
  require @are_written_pieces(pieces, span),
    0 <= at < @stores.size,
    @stores[at].write.touches(span.address, span.size)
  claim any piece in pieces {
    @stores[at].write.touches(start_of(piece), piece.extent.size())
  }

  prove @stores[at].write.reaches(max(@stores[at].write.address, span.address) / region_size)
}

proof fn History.nearest_of_pieces(
  self,
  span: Span,
  pieces: [Piece],
  finds: [Write?],
  nearest: Write?,
  cut: Stamp,
  direction: Direction,
) {
  require @are_written_pieces(pieces, span),
    finds.size == pieces.size,
    is_nearest_of(nearest, finds, direction)
  require every i, piece in pieces {
    @is_nearest(finds[i], start_of(piece), piece.extent.size(), cut, direction)
  }

  claim @is_nearest(nearest, span.address, span.size, cut, direction)

  prove every at, store in @stores {
    if store.write.is_wanted(span.address, span.size, cut, direction) {
      nearest is some(write) and not is_nearer(store.write, write, direction)
    }
  } by {
    @store_is_in_a_piece(span, pieces, at)
  }
}

spec fn is_cut_for(cut: Stamp, at: When) -> Bool {
  every write: Write { write.stamp().is_before(cut) == write.is_done_by(at) }
}

spec fn History.held(self, address: Int, cut: Stamp) -> u8 {
  opaque
  @byte_after(latest_among(@stores, address, 1, cut), address)
}

proof fn History.byte_is_held(self, number: u64, offset: Offset, cut: Stamp) {
  spec address = number * region_size + offset
  claim @held(address, cut)
    == (byte_from(@storage.payloads, @latest_entry(number, byte_at(offset), cut), offset)
      else @initial_byte(address))

  @latest_entry_is_right(number, byte_at(offset), cut)
}

proof fn History.cut_gives_same_store(self, address: Int, at: When, cut: Stamp) {
  require is_cut_for(cut, at)
  claim identical(latest_among(@stores, address, 1, cut), @last_store(address, 1, at))
  claim @held(address, cut) == @byte_held(address, at)

  latest_is_last(@stores, address, at, cut)
}

proof fn latest_is_last(stores: [Recorded], address: Int, at: When, cut: Stamp) {
  require is_cut_for(cut, at)
  decreases stores.size
  claim identical(
    latest_among(stores, address, 1, cut),
    stores.last_where(store => store.write.touches(address, 1) and store.write.is_done_by(at)),
  )

  if stores.size > 0 { latest_is_last(stores[..stores.size - 1], address, at, cut) }
}

spec fn are_contents_of(payloads: Payloads, visible: [Contents], entries: [Entry]) -> Bool {
  visible.size == entries.size and every i, entry in entries {
    not is_kept(payloads, entry) or visible[i].are_of(payloads, entry)
  }
}

spec fn is_overlaid(
  payloads: Payloads,
  bytes: [u8],
  under: [u8],
  entries: [Entry],
  extent: Extent,
) -> Bool {
  bytes.size == under.size and every i, byte in bytes {
    offset = extent.first + i
    offset > extent.last
      or byte == (byte_from(payloads, first_in(entries, byte_at(offset)), offset) else under[i])
  }
}
