// Terms for claims about what a search visited. A "trail" lists those entries, and only proofs can
// see it. A search claims what its trail is, and its caller's closure has an invariant that says
// what it has made of the trail so far.
part proofs/trail

import ./chunk { Entry, Shape }
import ./span { Extent, Offset }

pub type Trail = ProofOnly<List<Entry>>

pub inline fn empty_trail() -> Trail { proof_only([]) }

pub inline fn extended(_seen: Trail, _entry: ProofOnly<Entry>) -> Trail {
  proof_only(_seen + [_entry])
}

// The size of a trail, for when its entries are known already.
pub spec data Count { size: Int }

pub inline fn zero_count() -> ProofOnly<Count> { proof_only(Count { size: 0 }) }

pub spec fn byte_at(offset: Offset) -> Extent { Extent { first: offset, last: offset } }

pub spec fn is_within(part: Extent, whole: Extent) -> Bool {
  whole.first <= part.first and part.last <= whole.last
}

// The first entry that overlaps an extent.
pub spec fn first_in(entries: [Entry], extent: Extent) -> Entry? {
  opaque

  claim if result is some(entry) { entry.shape.overlaps(extent) and entries.size > 0 }

  entries.get(entries.find_where(entry => entry.shape.overlaps(extent)) else -1)
}

// The last one before `end`.
pub spec fn last_in(entries: [Entry], end: Int, extent: Extent) -> Entry? {
  opaque

  claim if result is some(entry) {
    entry.shape.overlaps(extent) and entries.has(entry) and end > 0
  }

  if not (0 < end <= entries.size) { return none }
  if entries[end - 1].shape.overlaps(extent) {
    entries[end - 1]
  } else {
    last_in(entries, end - 1, extent)
  }
}

// What a backward search will have found, once it has gone through the entries before `end` too.
pub spec fn newest(seen: [Entry], entries: [Entry], end: Int, extent: Extent) -> Entry? {
  first_in(seen, extent) else last_in(entries, end, extent)
}

// Whether a trail already has a write to each byte that a shape has of an extent.
pub spec fn hides(seen: [Entry], shape: Shape, extent: Extent) -> Bool {
  every part: Extent {
    if is_within(part, extent) and shape.overlaps(part) { first_in(seen, part) is not none }
  }
}

pub spec fn keeps_finds(seen: [Entry], earlier: [Entry]) -> Bool {
  every part: Extent {
    first_in(earlier, part) is none or first_in(seen, part) is not none
  }
}

// The entries in `start..end` that overlap an extent.
pub spec fn overlapping(entries: [Entry], start: Int, end: Int, extent: Extent) -> [Entry] {
  decreases end

  if not (0 <= start < end <= entries.size) { return [] }
  overlapping(entries, start, end - 1, extent)
    + if entries[end - 1].shape.overlaps(extent) { [entries[end - 1]] } else { [] }
}
