// Terms for claims about what a search visited. A "trail" lists those entries, and only proofs can
// see it. A search claims what its trail is, and its caller's closure has an invariant that says
// what it has made of the trail so far.
import ./chunk { Entry, Shape }
import ./span { Extent, Offset }

pub type Trail = ProofOnly<List<Entry>>

pub inline fn empty_trail() -> Trail { proof_only([]) }

pub inline fn extended(_seen: Trail, _entry: ProofOnly<Entry>) -> Trail {
  proof_only(_seen + [_entry])
}

// The size of a trail, for when its entries are known already.
pub spec data Count { size: Int }

pub inline fn zero_count() -> ProofOnly<Count> { proof_only(Count { size: 0 }) }

pub spec fn byte_at(offset: Offset) -> Extent { Extent { first: offset, last: offset } }

pub spec fn is_within(part: Extent, whole: Extent) -> Bool {
  whole.first <= part.first and part.last <= whole.last
}

// The first entry that overlaps an extent.
pub spec fn first_in(entries: [Entry], extent: Extent) -> Entry? {
  opaque

  claim if result is some(entry) { entry.shape.overlaps(extent) and entries.size > 0 }

  entries.get(entries.find_where(entry => entry.shape.overlaps(extent)) else -1)
}

// The last one before `end`.
pub spec fn last_in(entries: [Entry], end: Int, extent: Extent) -> Entry? {
  opaque

  claim if result is some(entry) {
    entry.shape.overlaps(extent) and entries.has(entry) and end > 0
  }

  if not (0 < end <= entries.size) { return none }
  if entries[end - 1].shape.overlaps(extent) {
    entries[end - 1]
  } else {
    last_in(entries, end - 1, extent)
  }
}

// What a backward search will have found, once it has gone through the entries before `end` too.
pub spec fn newest(seen: [Entry], entries: [Entry], end: Int, extent: Extent) -> Entry? {
  first_in(seen, extent) else last_in(entries, end, extent)
}

// Whether a trail already has a write to each byte that a shape has of an extent.
pub spec fn hides(seen: [Entry], shape: Shape, extent: Extent) -> Bool {
  every part: Extent {
    if is_within(part, extent) and shape.overlaps(part) { first_in(seen, part) is not none }
  }
}

pub spec fn keeps_finds(seen: [Entry], earlier: [Entry]) -> Bool {
  every part: Extent {
    first_in(earlier, part) is none or first_in(seen, part) is not none
  }
}

pub proof fn trail_grows(seen: [Entry], entry: Entry) {
  claim every part: Extent {
    first_in(seen + [entry], part)
      == (first_in(seen, part) else if entry.shape.overlaps(part) { some(entry) } else { none })
  }
}

pub proof fn misses_are_skipped(entries: [Entry], start: Int, end: Int, extent: Extent) {
  require 0 <= start <= end <= entries.size
  decreases end
  claim if every i in start..end { not entries[i].shape.overlaps(extent) } {
    last_in(entries, end, extent) == last_in(entries, start, extent)
  }

  if start < end { misses_are_skipped(entries, start, end - 1, extent) }
}

pub proof fn hidden_are_skipped(
  seen: [Entry],
  entries: [Entry],
  start: Int,
  end: Int,
  extent: Extent,
) {
  require 0 <= start <= end <= entries.size,
    every i in start..end { hides(seen, entries[i].shape, extent) }
  claim every part: Extent {
    if is_within(part, extent) {
      newest(seen, entries, end, part) == newest(seen, entries, start, part)
    }
  }
}

pub proof fn newest_is_visited(seen: [Entry], entries: [Entry], at: Int) {
  require 0 <= at < entries.size
  claim every part: Extent {
    newest(seen + [entries[at]], entries, at, part) == newest(seen, entries, at + 1, part)
  }
}

pub proof fn last_in_slice(
  entries: [Entry],
  slice: [Entry],
  start: Int,
  count: Int,
  extent: Extent,
) {
  require 0 <= start,
    0 <= count <= slice.size,
    start + slice.size <= entries.size,
    slice == entries[start..start + slice.size]
  decreases count
  claim last_in(entries, start + count, extent)
    == (last_in(slice, count, extent) else last_in(entries, start, extent))

  if count > 0 { last_in_slice(entries, slice, start, count - 1, extent) }
}

// The entries in `start..end` that overlap an extent.
pub spec fn overlapping(entries: [Entry], start: Int, end: Int, extent: Extent) -> [Entry] {
  decreases end

  if not (0 <= start < end <= entries.size) { return [] }
  overlapping(entries, start, end - 1, extent)
    + if entries[end - 1].shape.overlaps(extent) { [entries[end - 1]] } else { [] }
}

pub proof fn overlapping_splits(
  entries: [Entry],
  start: Int,
  middle: Int,
  end: Int,
  extent: Extent,
) {
  require 0 <= start <= middle <= end <= entries.size
  decreases end
  claim overlapping(entries, start, end, extent)
    == overlapping(entries, start, middle, extent) + overlapping(entries, middle, end, extent)

  if middle < end { overlapping_splits(entries, start, middle, end - 1, extent) }
}

pub proof fn none_overlap(entries: [Entry], start: Int, end: Int, extent: Extent) {
  require every i, entry in entries {
    if start <= i < end { not entry.shape.overlaps(extent) }
  }

  decreases end
  claim overlapping(entries, start, end, extent) == []

  if 0 <= start < end { none_overlap(entries, start, end - 1, extent) }
}

pub proof fn overlapping_in_slice(
  entries: [Entry],
  slice: [Entry],
  base: Int,
  start: Int,
  end: Int,
  extent: Extent,
) {
  require base >= 0,
    start >= 0,
    end <= slice.size,
    base + slice.size <= entries.size,
    slice == entries[base..base + slice.size]
  decreases end
  claim overlapping(slice, start, end, extent)
    == overlapping(entries, base + start, base + end, extent)

  if start < end {
    overlapping_in_slice(entries, slice, base, start, end - 1, extent)
  }
}

pub proof fn trail_begins(seen: [Entry], at: Int) {
  require 0 <= at < seen.size
  claim every part: Extent {
    first_in(seen[at..], part)
      == if seen[at].shape.overlaps(part) { some(seen[at]) } else { first_in(seen[at + 1..], part) }
  }
}
