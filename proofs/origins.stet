// Why each byte is given the right origin.
part of writehistory

spec fn History.origin_by(self, address: Int, cut: Stamp) -> Origin {
  opaque
  origin_of(latest_among(@stores, address, 1, cut))
}

// The position of the first source from `start` on that has a byte, or else the number of sources.
spec fn first_source(sources: [Source], start: Int, offset: Int) -> Int {
  decreases sources.size - start
  claim 0 <= result <= sources.size

  source = sources.get(start) else return sources.size
  if source.extent.has(offset) { start } else { first_source(sources, start + 1, offset) }
}

spec fn are_sources_of(
  payloads: Payloads,
  piece: Piece,
  sources: [Source],
  entries: [Entry],
) -> Bool {
  sources.size == entries.size and every i, source in sources {
    source.write.describes(payloads, piece.region, entries[i])
      and source.extent.first == max(entries[i].shape.first(), piece.extent.first)
      and source.extent.last == min(entries[i].shape.last(), piece.extent.last)
  }
}

proof fn first_source_is_first_entry(
  payloads: Payloads,
  piece: Piece,
  sources: [Source],
  entries: [Entry],
  start: Int,
  offset: Offset,
) {
  require are_sources_of(payloads, piece, sources, entries),
    0 <= start <= entries.size,
    piece.extent.has(offset)
  decreases entries.size - start
  claim entries.get(first_source(sources, start, offset))
    == first_in(entries[start..], byte_at(offset))

  if start < entries.size {
    first_source_is_first_entry(payloads, piece, sources, entries, start + 1, offset)
  }
}

proof fn History.first_source_is_origin(
  self,
  piece: Piece,
  sources: [Source],
  entries: [Entry],
  offset: Offset,
  cut: Stamp,
) {
  require are_sources_of(@storage.payloads, piece, sources, entries),
    piece.extent.has(offset),
    sources.size <= region_size
  require first_in(entries, byte_at(offset)) == @latest_entry(piece.region, byte_at(offset), cut)
  claim origin_in(sources, first_source(sources, 0, offset))
    == @origin_by(piece.region * region_size + offset, cut)

  first_source_is_first_entry(@storage.payloads, piece, sources, entries, 0, offset)
  @latest_entry_is_right(piece.region, byte_at(offset), cut)
}

// Whether the bytes in `start..=last` have the same source.
spec fn is_run(source_of: [u16], size: Int, start: Int, last: Int) -> Bool {
  0 <= start <= last <= size < source_of.size
    and every i in start..=last { source_of[i] == source_of[start] }
}

// Whether a mask has the bytes from `start` on that end a run, among the 32 at `at`.
spec fn are_ends(lanes: u32, source_of: [u16], size: Int, start: Int, at: Int) -> Bool {
  every k in 0..32 {
    has_bit32(lanes, k)
      == (start <= at + k < size and source_of.get(at + k) != source_of.get(at + k + 1))
  }
}

spec fn are_origins(origins: [Origin], count: Int, sources: [Source], source_of: [u16]) -> Bool {
  origins.size == count
    and count <= source_of.size
    and every i, origin in origins { origin == origin_in(sources, source_of[i]) }
}

proof fn run_goes_on(lanes: u32, source_of: [u16], size: Int, start: Int, at: Int, last: Int) {
  require is_run(source_of, size, start, max(at, start)),
    are_ends(lanes, source_of, size, start, at)
  require max(at, start) <= last <= min(at + 32, size),
    every k in 0..32 { at + k >= last or not has_bit32(lanes, k) }
  decreases last
  claim is_run(source_of, size, start, last)

  if max(at, start) < last { run_goes_on(lanes, source_of, size, start, at, last - 1) }
}

spec fn is_in_pieces(pieces: [Piece], count: Int, at: Int) -> Bool {
  any i, piece in pieces {
    i < count and piece.lead <= at < piece.lead + piece.extent.size()
  }
}

spec fn History.are_filled_in(
  self,
  origins: [Origin],
  span: Span,
  pieces: [Piece],
  count: Int,
  cut: Stamp,
) -> Bool {
  every i, origin in origins {
    origin == @origin_by(span.address + i, cut)
      or (origin is :initial and not is_in_pieces(pieces, count, i))
  }
}

proof fn History.other_bytes_are_initial(self, span: Span, pieces: [Piece], at: Int, cut: Stamp) {
  require @are_written_pieces(pieces, span), 0 <= at < span.size
  claim is_in_pieces(pieces, pieces.size, at) or @origin_by(span.address + at, cut) is :initial

  if latest_among(@stores, span.address + at, 1, cut) is some(last) {
    prove last.write.reaches(u64(span.address + at) / region_size)
  }
}
