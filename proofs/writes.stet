// Why a forward search finds each write once, and in order.
part of writehistory

spec fn Write.is_between(self, address: Int, size: Int, since: Stamp, until: Stamp) -> Bool {
  @touches(address, size) and @stamp().is_before(until) and not @stamp().is_before(since)
}

spec fn writes_among(
  stores: [Recorded],
  address: Int,
  size: Int,
  since: Stamp,
  until: Stamp,
) -> [Write] {
  last = stores.last() else return []
  writes_among(stores[..stores.size - 1], address, size, since, until)
    + if last.write.is_between(address, size, since, until) { [last.write] } else { [] }
}

spec fn History.writes_to(self, piece: Piece, since: Stamp, until: Stamp) -> [Write] {
  writes_among(@stores, start_of(piece), piece.extent.size(), since, until)
}

spec fn History.entries_in(self, piece: Piece, since: Stamp, until: Stamp) -> [Entry] {
  entries = @regions.entries(piece.region)
  trail.overlapping(
    entries,
    count_by(@storage.payloads, entries, since),
    count_by(@storage.payloads, entries, until),
    piece.extent,
  )
}

spec fn is_recorded(stores: [Recorded], write: Write) -> Bool {
  any store in stores { store.write == write }
}

spec fn are_rising(writes: [Write]) -> Bool {
  every j in 0..writes.size {
    every i in 0..j { writes[i].is_before(writes[j]) }
  }
}

spec fn are_sorted(writes: [Write]) -> Bool {
  every j in 0..writes.size {
    every i in 0..j { not writes[j].is_before(writes[i]) }
  }
}

spec fn has_no_repeats(writes: [Write]) -> Bool {
  every j in 0..writes.size {
    every i in 0..j { writes[i] != writes[j] }
  }
}

spec fn are_apart(pieces: [Piece]) -> Bool {
  every j in 0..pieces.size {
    every i in 0..j { pieces[i].region != pieces[j].region }
  }
}

proof fn writes_are_those_recorded(
  stores: [Recorded],
  address: Int,
  size: Int,
  since: Stamp,
  until: Stamp,
) {
  require are_in_time_order(stores)
  decreases stores.size

  spec writes = writes_among(stores, address, size, since, until)
  claim every write: Write {
    writes.has(write)
      == (is_recorded(stores, write) and write.is_between(address, size, since, until))
  }

  claim are_rising(writes)

  if stores.size > 0 {
    writes_are_those_recorded(stores[..stores.size - 1], address, size, since, until)
  }
}

proof fn History.cuts_give_same_writes(
  self,
  address: Int,
  size: Int,
  since: When,
  until: When,
  start: Stamp,
  end: Stamp,
) {
  require is_cut_for(start, since), is_cut_for(end, until)
  claim writes_among(@stores, address, size, start, end)
    == @writes_between(address, size, since, until)

  writes_are_filtered(@stores, address, size, since, until, start, end)
}

proof fn writes_are_filtered(
  stores: [Recorded],
  address: Int,
  size: Int,
  since: When,
  until: When,
  start: Stamp,
  end: Stamp,
) {
  require is_cut_for(start, since), is_cut_for(end, until)
  decreases stores.size
  claim writes_among(stores, address, size, start, end) == stores
    .map(store => store.write)
    .filter(
      write => write.touches(address, size)
        and write.is_done_by(until)
        and not write.is_done_by(since)
    )

  if stores.size > 0 {
    writes_are_filtered(stores[..stores.size - 1], address, size, since, until, start, end)
  }
}

spec fn Write.describes(self, payloads: Payloads, number: u64, entry: Entry) -> Bool {
  opaque
  not is_kept(payloads, entry) or @is_made_of(payloads, number, entry)
}

spec fn are_made_of(payloads: Payloads, number: u64, writes: [Write], entries: [Entry]) -> Bool {
  writes.size == entries.size
    and every i, write in writes { write.describes(payloads, number, entries[i]) }
}

proof fn found_entries_are_stores(
  payloads: Payloads,
  piece: Piece,
  entries: [Entry],
  count: Int,
  stores: [Recorded],
  since: Stamp,
  until: Stamp,
) {
  require 0 <= count <= entries.size,
    stand_for(payloads, piece.region, entries[..count], stores),
    are_in_order(payloads, entries)
  decreases stores.size

  spec found = trail.overlapping(
    entries,
    count_by(payloads, entries, since),
    min(count, count_by(payloads, entries, until)),
    piece.extent,
  )
  claim are_made_of(
    payloads,
    piece.region,
    writes_among(stores, start_of(piece), piece.extent.size(), since, until),
    found,
  )
  claim every entry in found { is_kept(payloads, entry) }

  if stores.last() is some(last) {
    if last.write.reaches(piece.region) {
      found_entries_are_stores(
        payloads,
        piece,
        entries,
        count - 1,
        stores[..stores.size - 1],
        since,
        until,
      )
      cut_divides(payloads, entries, until)
      unfold stands_for(payloads, piece.region, entries[count - 1], last)
    } else {
      found_entries_are_stores(
        payloads,
        piece,
        entries,
        count,
        stores[..stores.size - 1],
        since,
        until,
      )
    }
  }
}

proof fn History.entries_are_writes(
  self,
  piece: Piece,
  since: Stamp,
  until: Stamp,
  found: [Write],
) {
  require are_made_of(@storage.payloads, piece.region, found, @entries_in(piece, since, until))
  claim found == @writes_to(piece, since, until)

  entries = @regions.entries(piece.region)
  found_entries_are_stores(@storage.payloads, piece, entries, entries.size, @stores, since, until)
}

proof fn History.nearest_is_first(
  self,
  address: Int,
  size: Int,
  cut: Stamp,
  end: Stamp,
  found: Write?,
) {
  require is_cut_for(end, :end)
  claim @is_nearest(found, address, size, cut, :forward)
    == (found == writes_among(@stores, address, size, cut, end).first())

  writes_are_those_recorded(@stores, address, size, cut, end)
}

proof fn History.first_entry_is_nearest(self, piece: Piece, cut: Stamp, end: Stamp, found: Write?) {
  require is_cut_for(end, :end)
  require if @entries_in(piece, cut, end).first() is some(entry) {
    found is some(write) and write.describes(@storage.payloads, piece.region, entry)
  } else {
    found is none
  }

  claim @is_nearest(found, start_of(piece), piece.extent.size(), cut, :forward)

  entries = @regions.entries(piece.region)
  found_entries_are_stores(@storage.payloads, piece, entries, entries.size, @stores, cut, end)
  @nearest_is_first(start_of(piece), piece.extent.size(), cut, end, found)
}

spec fn reported(piece: Piece, writes: [Write]) -> [Write] {
  writes.filter(write => is_reported_by(piece, write))
}

// Whether a list has, once each, the writes whose first byte in a span is in its first few pieces.
spec fn History.are_gathered(
  self,
  writes: [Write],
  span: Span,
  pieces: [Piece],
  count: Int,
  since: Stamp,
  until: Stamp,
) -> Bool {
  has_no_repeats(writes)
    and (count > 1 or are_rising(writes))
    and (count > 0 or writes.size == 0)
    and every write: Write {
      writes.has(write)
        == (is_recorded(@stores, write)
          and write.is_between(span.address, span.size, since, until)
          and any i, piece in pieces {
            i < count and piece.region == max(write.address, span.address) / region_size
          })
    }
}

proof fn History.gathering_goes_on(
  self,
  writes: [Write],
  span: Span,
  pieces: [Piece],
  at: Int,
  since: Stamp,
  until: Stamp,
) {
  require @are_gathered(writes, span, pieces, at, since, until),
    0 <= at < pieces.size,
    is_piece_of(pieces[at], span),
    are_apart(pieces)

  spec more = reported(pieces[at], @writes_to(pieces[at], since, until))
  claim @are_gathered(writes + more, span, pieces, at + 1, since, until)

  writes_are_those_recorded(@stores, start_of(pieces[at]), pieces[at].extent.size(), since, until)
  prove are_rising(more)
  prove every write: Write {
    more.has(write)
      == (is_recorded(@stores, write)
        and write.is_between(span.address, span.size, since, until)
        and pieces[at].region == max(write.address, span.address) / region_size)
  }

  prove every write in more { not writes.has(write) }
}

proof fn History.gathering_ends(
  self,
  gathered: [Write],
  sorted: [Write],
  span: Span,
  pieces: [Piece],
  since: Stamp,
  until: Stamp,
) {
  require @are_gathered(gathered, span, pieces, pieces.size, since, until),
    @are_written_pieces(pieces, span)
  require is_permutation(sorted, gathered), are_sorted(sorted) or are_rising(sorted)

  spec writes = writes_among(@stores, span.address, span.size, since, until)
  claim sorted == writes

  writes_are_those_recorded(@stores, span.address, span.size, since, until)
  prove every write in writes { gathered.has(write) } by {
    prove write.reaches(max(write.address, span.address) / region_size)
  }

  same_members_sorted(sorted, writes, Write.is_before)
}
