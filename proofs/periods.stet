// Why one stage's changes are paired into the right periods.
part of writehistory

spec fn History.watch(self, piece: Piece, value: [u8]) -> Watch {
  Watch {
    payloads: @storage.payloads,
    entries: @regions.entries(piece.region),
    extent: piece.extent,
    initial: @initial_bytes(piece),
    wanted: value,
  }
}

spec fn History.initial_bytes(self, piece: Piece) -> [u8] {
  opaque
  range_list(0, piece.extent.size()).map(i => @initial_byte(start_of(piece) + i))
}

proof fn History.watch_is_right(self, piece: Piece, value: [u8], cut: Stamp) {
  spec watch = @watch(piece, value)
  claim every i, byte in watch.bytes(watch.position(cut)) {
    byte == @held(start_of(piece) + i, cut)
  } by {
    @byte_is_held(piece.region, piece.extent.first + i, cut)
  }
}

spec fn History.are_changes(
  self,
  changes: Changes,
  piece: Piece,
  value: [u8],
  since: Stamp,
  until: Stamp,
) -> Bool {
  watch = @watch(piece, value)
  changes.was_holding == watch.holds(watch.position(since))
    and watch.are_masked(
      changes.masks,
      @regions.layout(piece.region),
      watch.position(since),
      watch.position(until),
    )
}

// What proofs know of some changes. Where the code has masks, this has a plain list of entries.
spec data KnownChanges { payloads: Payloads, region: u64, entries: List<Entry>, was_holding: Bool }

spec fn History.known_changes(
  self,
  piece: Piece,
  entries: [Entry],
  was_holding: Bool,
) -> KnownChanges {
  KnownChanges { payloads: @storage.payloads, region: piece.region, entries, was_holding }
}

spec fn History.owns(self, known: KnownChanges, piece: Piece) -> Bool {
  identical(known.payloads, @storage.payloads)
    and known.region == piece.region
    and every entry in known.entries { is_kept(known.payloads, entry) }
}

// Whether a write is that of one of the first `count` changes, or is none if `at` isn't one.
spec fn KnownChanges.has(self, found: Write?, at: Int, count: Int) -> Bool {
  write = found else return not (0 <= at < count)
  at < count and @entries.get(at) is some(entry) and write.describes(@payloads, @region, entry)
}

spec fn KnownChanges.make(self, period: Period, at: Int, count: Int) -> Bool {
  @has(period.began_by, at, count) and @has(period.ended_by, at + 1, count)
}

spec fn KnownChanges.are_paired(self, periods: [Period], start: Int) -> Bool {
  every i, period in periods { @make(period, start + 2 * i, start + 2 * i + 2) }
}

spec fn KnownChanges.are_in(self, periods: [Period], earlier_end: Write?, count: Int) -> Bool {
  @has(earlier_end, Int(@was_holding) - 1, count)
    and every i, period in periods { @make(period, 2 * i + Int(@was_holding), count) }
}

spec fn KnownChanges.are_filled(self, periods: [Period], filling: Filling, count: Int) -> Bool {
  count >= 0
    and @are_in(periods, filling.earlier_end, count)
    and 2 * filling.count - Int(filling.is_holding) == count - Int(@was_holding)
}

spec fn KnownChanges.are_like(self, like: Write, batch: Batch, lanes: u32) -> Bool {
  every k in 0..32 {
    every entry: Entry {
      if has_bit32(lanes, k) and batch.has(k, entry) {
        entry.shape.tag() == 2 * like.order
          and entry.shape.size() == like.size
          and like.address == @region * region_size + entry.shape.first()
      }
    }
  }
}

spec fn History.can_take(
  self,
  piece: Piece,
  batch: Batch,
  lanes: u32,
  like: Write?,
  known: KnownChanges,
  at: Int,
) -> Bool {
  @owns(known, piece)
    and are_next(batch, lanes, known.entries, at)
    and not (like is some(write) and not known.are_like(write, batch, lanes))
}
