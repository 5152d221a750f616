// Lemmas about how a trail grows, and which entries a search can leave out of one.
part of trail

pub proof fn trail_grows(seen: [Entry], entry: Entry) {
  claim every part: Extent {
    first_in(seen + [entry], part)
      == (first_in(seen, part) else if entry.shape.overlaps(part) { some(entry) } else { none })
  }
}

pub proof fn misses_are_skipped(entries: [Entry], start: Int, end: Int, extent: Extent) {
  require 0 <= start <= end <= entries.size
  decreases end
  claim if every i in start..end { not entries[i].shape.overlaps(extent) } {
    last_in(entries, end, extent) == last_in(entries, start, extent)
  }

  if start < end { misses_are_skipped(entries, start, end - 1, extent) }
}

pub proof fn hidden_are_skipped(
  seen: [Entry],
  entries: [Entry],
  start: Int,
  end: Int,
  extent: Extent,
) {
  require 0 <= start <= end <= entries.size,
    every i in start..end { hides(seen, entries[i].shape, extent) }
  claim every part: Extent {
    if is_within(part, extent) {
      newest(seen, entries, end, part) == newest(seen, entries, start, part)
    }
  }
}

pub proof fn newest_is_visited(seen: [Entry], entries: [Entry], at: Int) {
  require 0 <= at < entries.size
  claim every part: Extent {
    newest(seen + [entries[at]], entries, at, part) == newest(seen, entries, at + 1, part)
  }
}

pub proof fn last_in_slice(
  entries: [Entry],
  slice: [Entry],
  start: Int,
  count: Int,
  extent: Extent,
) {
  require 0 <= start,
    0 <= count <= slice.size,
    start + slice.size <= entries.size,
    slice == entries[start..start + slice.size]
  decreases count
  claim last_in(entries, start + count, extent)
    == (last_in(slice, count, extent) else last_in(entries, start, extent))

  if count > 0 { last_in_slice(entries, slice, start, count - 1, extent) }
}

pub proof fn overlapping_splits(
  entries: [Entry],
  start: Int,
  middle: Int,
  end: Int,
  extent: Extent,
) {
  require 0 <= start <= middle <= end <= entries.size
  decreases end
  claim overlapping(entries, start, end, extent)
    == overlapping(entries, start, middle, extent) + overlapping(entries, middle, end, extent)

  if middle < end { overlapping_splits(entries, start, middle, end - 1, extent) }
}

pub proof fn none_overlap(entries: [Entry], start: Int, end: Int, extent: Extent) {
  require every i, entry in entries {
    if start <= i < end { not entry.shape.overlaps(extent) }
  }

  decreases end
  claim overlapping(entries, start, end, extent) == []

  if 0 <= start < end { none_overlap(entries, start, end - 1, extent) }
}

pub proof fn overlapping_in_slice(
  entries: [Entry],
  slice: [Entry],
  base: Int,
  start: Int,
  end: Int,
  extent: Extent,
) {
  require base >= 0,
    start >= 0,
    end <= slice.size,
    base + slice.size <= entries.size,
    slice == entries[base..base + slice.size]
  decreases end
  claim overlapping(slice, start, end, extent)
    == overlapping(entries, base + start, base + end, extent)

  if start < end {
    overlapping_in_slice(entries, slice, base, start, end - 1, extent)
  }
}

pub proof fn trail_begins(seen: [Entry], at: Int) {
  require 0 <= at < seen.size
  claim every part: Extent {
    first_in(seen[at..], part)
      == if seen[at].shape.overlaps(part) { some(seen[at]) } else { first_in(seen[at + 1..], part) }
  }
}
