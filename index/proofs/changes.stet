// Why the masks that are found have just the entries that began or ended a value.
part of region

// An extent that's watched for a value, as proofs see it. A time is a count of entries.
pub spec data Watch {
  payloads: Payloads,
  entries: List<Entry>,
  extent: Extent,
  initial: List<u8>,
  wanted: List<u8>,
}

pub spec fn Watch.position(self, cut: Stamp) -> Int { count_by(@payloads, @entries, cut) }

pub spec fn Watch.byte(self, time: Int, at: Int) -> u8 {
  offset = @extent.first + at
  if not @extent.has(offset) { return 0 }
  byte_from(@payloads, last_in(@entries, time, byte_at(offset)), offset)
    else (@initial.get(at) else 0)
}

pub spec fn Watch.bytes(self, time: Int) -> [u8] {
  opaque

  claim result.size == @extent.size()

  range_list(0, @extent.size()).map(at => @byte(time, at))
}

pub spec fn Watch.holds(self, time: Int) -> Bool { @bytes(time) == @wanted }

// The entries in `start..end` that began or ended the value.
pub spec fn Watch.changes(self, start: Int, end: Int) -> [Entry] {
  decreases end

  if not (0 <= start < end <= @entries.size) { return [] }
  @changes(start, end - 1) + if @holds(end - 1) != @holds(end) { [@entries[end - 1]] } else { [] }
}

pub proof fn Watch.changes_split(self, start: Int, middle: Int, end: Int) {
  require 0 <= start <= middle <= end <= @entries.size
  decreases end
  claim @changes(start, end) == @changes(start, middle) + @changes(middle, end)

  if middle < end { @changes_split(start, middle, end - 1) }
}

// Where a region's chunks begin among its entries.
pub spec data Layout { closed: Int, open_start: Int, size: Int }

pub spec fn Region.layout(self, size: Int) -> Layout {
  Layout { closed: @closed.size, open_start: @open_start(), size }
}

pub spec fn Timeline.layout(self) -> Layout { @region.layout(@entries.size) }

spec fn Layout.start_of(self, number: Int) -> Int {
  if number > @closed { @size } else { min(chunk_start(number), @open_start) }
}

spec fn Layout.has(self, mask: ChangeMask) -> Bool {
  mask.chunk <= @closed and mask.start % batch_size == 0 and every k in 0..batch_size {
    not has_bit32(mask.lanes, k)
      or 0 <= @start_of(mask.chunk) + mask.start + k < min(@start_of(mask.chunk + 1), @size)
  }
}

// The entries that the lanes from `start` on stand for, in the batch at `at`.
spec fn picked(entries: [Entry], at: Int, lanes: u32, start: Int) -> [Entry] {
  decreases batch_size - start

  if start >= batch_size { return [] }
  (if has_bit32(lanes, start) and entries.get(at + start) is some(entry) { [entry] } else { [] })
    + picked(entries, at, lanes, start + 1)
}

spec fn masked(entries: [Entry], layout: Layout, masks: [ChangeMask]) -> [Entry] {
  last = masks.last() else return []
  masked(entries, layout, masks[..masks.size - 1])
    + picked(entries, layout.start_of(last.chunk) + last.start, last.lanes, 0)
}

pub spec fn are_masks_of(
  masks: [ChangeMask],
  wanted: [Entry],
  entries: [Entry],
  layout: Layout,
) -> Bool {
  opaque

  claim masks.size > 0 or result == (wanted.size == 0)

  (every mask in masks { mask.lanes != 0 and layout.has(mask) })
    and masked(entries, layout, masks) == wanted
}

pub spec fn Watch.are_masked(
  self,
  masks: [ChangeMask],
  layout: Layout,
  start: Int,
  end: Int,
) -> Bool {
  are_masks_of(masks, @changes(start, end), @entries, layout)
}

spec fn Timeline.is_watched(self, watch: Watch, extent: Extent) -> Bool {
  @is_valid()
    and identical(watch.payloads, @storage.payloads)
    and watch.entries == @entries
    and watch.extent == extent
}

// What the extent holds so far, and whether each batch has been replayed rightly.
spec data Progress { bytes: List<u8>, is_right: Bool }

inline fn Timeline.begin_progress(
  self,
  _watch: ProofOnly<Watch>,
  _since: Stamp,
) -> ProofOnly<Progress> {
  proof_only(Progress { bytes: _watch.bytes(@position(_since)), is_right: true })
}

inline fn note_progress(
  edit progress: ProofOnly<Progress>,
  _known: ProofOnly<Replay>,
  _lanes: u32,
  _holding: u32,
) {
  progress = proof_only(
    Progress {
      bytes: _known.state(batch_size),
      is_right: progress.is_right and _known.are_holding(_holding, _lanes, batch_size),
    }
  )
}

spec fn Watch.is_reached(
  self,
  progress: Progress,
  masks: [ChangeMask],
  is_holding: Bool,
  layout: Layout,
  start: Int,
  time: Int,
) -> Bool {
  start <= time <= @entries.size
    and progress.bytes == @bytes(time)
    and (not progress.is_right
      or (is_holding == @holds(time) and @are_masked(masks, layout, start, time)))
}

pub spec fn clamped(time: Int, low: Int, high: Int) -> Int { max(min(time, high), low) }

// The batch at `at`, as far as it's in `low..high`.
spec fn Watch.replay(self, at: Int, low: Int, high: Int) -> Replay {
  opaque

  claim result.extent == @extent and result.wanted == @wanted
  claim every k in 0..=batch_size { result.state(k) == @bytes(clamped(at + k, low, high)) }
  claim if 0 <= at <= @entries.size { result.entries == @entries[at..] }

  Replay {
    extent: @extent,
    entries: if 0 <= at <= @entries.size { @entries[at..] } else { [] },
    states: range_list(0, batch_size + 1).map(k => @bytes(clamped(at + k, low, high))),
    wanted: @wanted,
  }
}

inline fn Timeline.watch_batch(
  self,
  _watch: ProofOnly<Watch>,
  _number: Size,
  _batch: Int,
  _since: Stamp,
  _until: Stamp,
) -> ProofOnly<Replay> {
  proof_only(
    _watch.replay(
      @start_of(_number) + _batch * batch_size,
      @start_between(_number, _since, _until),
      @start_between(_number + 1, _since, _until),
    )
  )
}

spec fn is_write(entries: [Entry], at: Int, start: Int, end: Int, extent: Extent) -> Bool {
  start <= at < end and entries.get(at) is some(entry) and entry.shape.overlaps(extent)
}

spec fn are_lanes(
  writes: u32,
  exact: u32,
  entries: [Entry],
  at: Int,
  start: Int,
  end: Int,
  extent: Extent,
) -> Bool {
  every k in 0..batch_size {
    has_bit32(writes, k) == is_write(entries, at + k, start, end, extent)
      and (not has_bit32(exact, k)
        or (entries.get(at + k) is some(entry) and is_exact(entry, extent)))
  }
}

spec fn Watch.are_writes(self, lanes: u32, at: Int, low: Int, high: Int) -> Bool {
  0 <= low <= high <= @entries.size and every k in 0..batch_size {
    has_bit32(lanes, k) == is_write(@entries, at + k, low, high, @extent)
  }
}

proof fn Watch.entry_is_applied(self, time: Int) {
  require 0 <= time < @entries.size
  claim if is_kept(@payloads, @entries[time]) {
    is_applied(@payloads, @extent, @bytes(time), @entries[time], @bytes(time + 1))
  }

  claim @entries[time].shape.overlaps(@extent) or @bytes(time + 1) == @bytes(time)
}

proof fn Watch.stays_quiet(self, from: Int, start: Int, end: Int) {
  require 0 <= from <= start <= end <= @entries.size,
    overlapping(@entries, start, end, @extent) == []
  decreases end
  claim @bytes(end) == @bytes(start) and @changes(from, end) == @changes(from, start)

  if start < end {
    @stays_quiet(from, start, end - 1)
    @entry_is_applied(end - 1)
  }
}

proof fn Watch.same_writes_same_state(self, from: Int, one: Int, other: Int) {
  require 0 <= from <= min(one, other), max(one, other) <= @entries.size
  require overlapping(@entries, from, one, @extent) == overlapping(@entries, from, other, @extent)
  claim @bytes(one) == @bytes(other) and @changes(from, one) == @changes(from, other)

  trail.overlapping_splits(@entries, from, min(one, other), max(one, other), @extent)
  @stays_quiet(from, min(one, other), max(one, other))
}

proof fn Watch.no_writes_same_state(self, at: Int, from: Int, low: Int, high: Int) {
  require @are_writes(0, at, low, high), 0 <= from <= low

  spec start = clamped(at, low, high)
  spec end = clamped(at + batch_size, low, high)
  claim @bytes(end) == @bytes(start) and @changes(from, end) == @changes(from, start)

  prove every i in start..end { not @entries[i].shape.overlaps(@extent) }

  @stays_quiet(from, start, end)
}

proof fn Watch.replay_skips_others(self, lanes: u32, at: Int, low: Int, high: Int) {
  require @are_writes(lanes, at, low, high)
  claim @replay(at, low, high).skips_others(lanes)

  prove every k in 0..batch_size {
    has_bit32(lanes, k)
      or @bytes(clamped(at + k + 1, low, high)) == @bytes(clamped(at + k, low, high))
  }
}

proof fn Watch.replay_is_of(self, batch: Batch, lanes: u32, at: Int, low: Int, high: Int) {
  require @are_writes(lanes, at, low, high), at >= 0, are_in_order(@payloads, @entries)
  require every i in low..high {
    not (at <= i < at + batch_size) or batch.has(i - at, @entries[i])
  }

  claim @replay(at, low, high).is_of(@payloads, batch, lanes)

  @replay_skips_others(lanes, at, low, high)
  prove every k in 0..batch_size {
    if has_bit32(lanes, k) {
      is_applied(@payloads, @extent, @bytes(at + k), @entries[at + k], @bytes(at + k + 1))
    }
  } by {
    @entry_is_applied(at + k)
  }
}

spec fn Watch.are_changes(self, lanes: u32, at: Int, low: Int, high: Int) -> Bool {
  0 <= low <= high <= @entries.size and every k in 0..batch_size {
    has_bit32(lanes, k)
      == (@holds(clamped(at + k, low, high)) != @holds(clamped(at + k + 1, low, high)))
  }
}

proof fn Watch.changes_are_picked(self, lanes: u32, at: Int, low: Int, high: Int, k: Int) {
  require @are_changes(lanes, at, low, high), 0 <= k <= batch_size
  decreases batch_size - k
  claim picked(@entries, at, lanes, k)
    == @changes(clamped(at + k, low, high), clamped(at + batch_size, low, high))

  if k < batch_size {
    @changes_are_picked(lanes, at, low, high, k + 1)
    @changes_split(
      clamped(at + k, low, high),
      clamped(at + k + 1, low, high),
      clamped(at + batch_size, low, high),
    )
  }
}

proof fn Watch.mask_is_added(
  self,
  masks: [ChangeMask],
  mask: ChangeMask,
  layout: Layout,
  from: Int,
  low: Int,
  high: Int,
) {
  spec at = layout.start_of(mask.chunk) + mask.start

  require @are_masked(masks, layout, from, clamped(at, low, high)),
    @are_changes(mask.lanes, at, low, high),
    0 <= from <= low
  require layout.size == @entries.size,
    mask.chunk <= layout.closed,
    mask.start % batch_size == 0,
    low == high or high <= layout.start_of(mask.chunk + 1)

  claim @are_masked(
    if mask.lanes == 0 { masks } else { masks + [mask] },
    layout,
    from,
    clamped(at + batch_size, low, high),
  )

  @changes_are_picked(mask.lanes, at, low, high, 0)
  @changes_split(from, clamped(at, low, high), clamped(at + batch_size, low, high))
  prove layout.has(mask)
  gap_is_not_picked(@entries, at, 0, 0, batch_size)
}

proof fn gap_is_not_picked(entries: [Entry], at: Int, lanes: u32, start: Int, end: Int) {
  require start <= end <= batch_size, every k in start..end { not has_bit32(lanes, k) }
  decreases end - start
  claim picked(entries, at, lanes, start) == picked(entries, at, lanes, end)

  if start < end { gap_is_not_picked(entries, at, lanes, start + 1, end) }
}

// Whether some cuts begin with `since`, and go on in order towards `until`.
pub spec fn are_stage_starts(
  payloads: Payloads,
  entries: [Entry],
  cuts: [Stamp],
  since: Stamp,
  until: Stamp,
) -> Bool {
  cuts.first() == since and every j in 1..cuts.size {
    count_by(payloads, entries, cuts[j]) <= count_by(payloads, entries, until) and every i in 0..j {
      count_by(payloads, entries, cuts[i]) <= count_by(payloads, entries, cuts[j])
    }
  }
}

proof fn Timeline.first_stamp_is_at_start(self, number: Size) {
  require @has_chunk(number), number > 0
  claim @position(@first_stamp(number)) == @start_of(number)

  @chunk_is_filed(number)
}

proof fn Timeline.lanes_are_writes(
  self,
  watch: Watch,
  number: Size,
  chunk: Chunk,
  writes: u32,
  exact: u32,
  start: Size,
  since: Stamp,
  until: Stamp,
) {
  require @is_watched(watch, watch.extent), @is_chunk(number, chunk)
  require are_lanes(
    writes,
    exact,
    chunk.entries(),
    start,
    @share(number, since),
    @share(number, until),
    watch.extent,
  )

  spec at = @start_of(number) + start
  claim watch.are_writes(
    writes,
    at,
    @start_between(number, since, until),
    @start_between(number + 1, since, until),
  )
  claim every k in 0..batch_size {
    if has_bit32(exact, k) {
      @entries.get(at + k) is some(entry) and is_exact(entry, watch.extent)
    }
  }
}
