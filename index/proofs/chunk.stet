// How far a search of one chunk has got, and what it still has to visit.
part of chunk

// Whether a backward search that began at `end` has accounted for the entries from `rest` on.
spec fn Chunk.is_walked(
  self,
  seen: [Entry],
  rest: Int,
  covered: Extent?,
  earlier: [Entry],
  end: Int,
  extent: Extent,
) -> Bool {
  trail.keeps_finds(seen, earlier) and every part: Extent {
    if is_within(part, extent) {
      newest(seen, @entries(), rest, part) == newest(earlier, @entries(), end, part)
        and not (covered is some(newer) and newer.overlaps(part) and first_in(seen, part) is none)
    }
  }
}

// Whether a mask has the entries in `start..end` that such a search still has to visit.
spec fn Chunk.are_candidates(
  self,
  lanes: u32,
  start: Int,
  end: Int,
  seen: [Entry],
  extent: Extent,
) -> Bool {
  every i, entry in @entries() {
    if start <= i < end {
      if has_bit32(lanes, i - start) {
        entry.shape.overlaps(extent)
      } else {
        hides(seen, entry.shape, extent)
      }
    }
  }
}

// Whether a mask for the batch at `at` has just the entries in `start..end` that overlap an extent.
spec fn Chunk.are_left(self, lanes: u32, at: Int, start: Int, end: Int, extent: Extent) -> Bool {
  every k in 0..batch_size {
    has_bit32(lanes, k)
      == (start <= at + k < end
        and @entries().get(at + k) is some(entry)
        and entry.shape.overlaps(extent))
  }
}

proof fn Chunk.gap_is_skipped(
  self,
  lanes: u32,
  at: Int,
  start: Int,
  from: Int,
  to: Int,
  end: Int,
  extent: Extent,
) {
  require @are_left(lanes, at, from, end, extent),
    0 <= start <= from <= to <= end <= @entries().size,
    at <= from,
    to <= at + batch_size
  require every k in 0..batch_size { at + k >= to or not has_bit32(lanes, k) }
  decreases to
  claim overlapping(@entries(), start, to, extent) == overlapping(@entries(), start, from, extent)

  if from < to { @gap_is_skipped(lanes, at, start, from, to - 1, end, extent) }
}
