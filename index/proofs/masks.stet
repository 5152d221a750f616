// Why masks lead back to the changes that they were made from.
part of region

// Whether a batch's lanes, lowest first, have the items of a list from `at` on.
pub spec fn are_next(batch: Batch, lanes: u32, wanted: [Entry], at: Int) -> Bool {
  opaque

  decreases wanted.size - at

  if lanes == 0 { return 0 <= at <= wanted.size }
  entry = wanted.get(at) else return false
  batch.has(lanes.trailing_zeros(), entry) and are_next(batch, lanes & (lanes - 1), wanted, at + 1)
}

pub spec fn lane_count(lanes: u32) -> Int {
  opaque

  claim 0 <= result and (result == 0) == (lanes == 0)

  lanes.count_ones()
}

pub proof fn lowest_is_one_lane(lanes: u32) {
  require lanes != 0
  claim lane_count(lanes & (lanes - 1)) == lane_count(lanes) - 1
  claim lanes.trailing_zeros() < batch_size and has_bit32(lanes, lanes.trailing_zeros())
  claim every k in 0..32 {
    has_bit32(lanes & (lanes - 1), k) == (has_bit32(lanes, k) and k != lanes.trailing_zeros())
  } by bits

  claim every k in 0..32 { k >= lanes.trailing_zeros() or not has_bit32(lanes, k) } by bits
}

proof fn same_lanes_pick_alike(entries: [Entry], at: Int, one: u32, other: u32, start: Int) {
  require every k in start..batch_size { has_bit32(one, k) == has_bit32(other, k) }
  decreases batch_size - start
  claim picked(entries, at, one, start) == picked(entries, at, other, start)

  if start < batch_size { same_lanes_pick_alike(entries, at, one, other, start + 1) }
}

spec fn has_lanes(entries: [Entry], at: Int, lanes: u32) -> Bool {
  every k in 0..batch_size { not has_bit32(lanes, k) or 0 <= at + k < entries.size }
}

proof fn lowest_is_picked_first(entries: [Entry], at: Int, lanes: u32) {
  require lanes != 0, has_lanes(entries, at, lanes)
  claim picked(entries, at, lanes, 0)
    == [entries[at + lanes.trailing_zeros()]] + picked(entries, at, lanes & (lanes - 1), 0)

  gap_is_not_picked(entries, at, lanes, 0, lanes.trailing_zeros())
  gap_is_not_picked(entries, at, lanes & (lanes - 1), 0, lanes.trailing_zeros() + 1)
  same_lanes_pick_alike(entries, at, lanes, lanes & (lanes - 1), lanes.trailing_zeros() + 1)
}

proof fn lanes_are_counted(entries: [Entry], at: Int, lanes: u32) {
  require has_lanes(entries, at, lanes)
  decreases lane_count(lanes)
  claim picked(entries, at, lanes, 0).size == lane_count(lanes)

  if lanes == 0 { return }

  lowest_is_picked_first(entries, at, lanes)
  lanes_are_counted(entries, at, lanes & (lanes - 1))
}

proof fn picked_are_next(
  batch: Batch,
  entries: [Entry],
  at: Int,
  lanes: u32,
  done: [Entry],
  wanted: [Entry],
) {
  require has_lanes(entries, at, lanes),
    every k in 0..batch_size { not has_bit32(lanes, k) or batch.has(k, entries[at + k]) }
  require (done + picked(entries, at, lanes, 0)).is_prefix_of(wanted)
  decreases lane_count(lanes)
  claim are_next(batch, lanes, wanted, done.size)

  if lanes == 0 { return }
  lowest_is_picked_first(entries, at, lanes)
  picked_are_next(
    batch,
    entries,
    at,
    lanes & (lanes - 1),
    done + [entries[at + lanes.trailing_zeros()]],
    wanted,
  )
}

proof fn first_masks_come_first(entries: [Entry], layout: Layout, masks: [ChangeMask], count: Int) {
  require 0 <= count <= masks.size
  decreases masks.size
  claim masked(entries, layout, masks[..count]).is_prefix_of(masked(entries, layout, masks))

  if count < masks.size {
    first_masks_come_first(entries, layout, masks[..masks.size - 1], count)
  }
}

pub spec fn change_count(masks: [ChangeMask]) -> Int { masks.sum(mask => lane_count(mask.lanes)) }

proof fn masked_are_counted(entries: [Entry], layout: Layout, masks: [ChangeMask]) {
  require layout.size == entries.size, every mask in masks { layout.has(mask) }
  decreases masks.size
  claim masked(entries, layout, masks).size == change_count(masks)

  if masks.last() is some(last) {
    masked_are_counted(entries, layout, masks[..masks.size - 1])
    lanes_are_counted(entries, layout.start_of(last.chunk) + last.start, last.lanes)
  }
}

pub proof fn masks_are_counted(
  masks: [ChangeMask],
  wanted: [Entry],
  entries: [Entry],
  layout: Layout,
) {
  require are_masks_of(masks, wanted, entries, layout), layout.size == entries.size
  claim wanted.size == change_count(masks)
  claim entries.size > 0 or wanted.size == 0

  masked_are_counted(entries, layout, masks)
}

proof fn Timeline.mask_is_in_chunk(self, masks: [ChangeMask], i: Int, wanted: [Entry]) {
  require @is_valid(), are_masks_of(masks, wanted, @entries, @layout()), 0 <= i < masks.size
  claim @has_chunk(masks[i].chunk) and masks[i].start % batch_size == 0 and masks[i].lanes != 0
  claim @start_of(masks[i].chunk) + masks[i].start < @start_of(masks[i].chunk + 1)
}

proof fn Timeline.mask_is_next(
  self,
  masks: [ChangeMask],
  i: Int,
  wanted: [Entry],
  chunk: Chunk,
  batch: Batch,
) {
  require are_masks_of(masks, wanted, @entries, @layout()), 0 <= i < masks.size
  require @is_chunk(masks[i].chunk, chunk), batch.is_at(chunk.entries(), masks[i].start)
  claim are_next(batch, masks[i].lanes, wanted, change_count(masks[..i]))

  first_masks_come_first(@entries, @layout(), masks, i + 1)
  masked_are_counted(@entries, @layout(), masks[..i])
  picked_are_next(
    batch,
    @entries,
    @start_of(masks[i].chunk) + masks[i].start,
    masks[i].lanes,
    masked(@entries, @layout(), masks[..i]),
    wanted,
  )
}

proof fn masked_are_joined(
  entries: [Entry],
  layout: Layout,
  earlier: [ChangeMask],
  later: [ChangeMask],
) {
  decreases later.size
  claim masked(entries, layout, earlier + later)
    == masked(entries, layout, earlier) + masked(entries, layout, later)

  if later.size > 0 {
    masked_are_joined(entries, layout, earlier, later[..later.size - 1])
  }
}

pub proof fn masks_are_joined(
  earlier: [ChangeMask],
  first: [Entry],
  later: [ChangeMask],
  rest: [Entry],
  entries: [Entry],
  layout: Layout,
) {
  require are_masks_of(earlier, first, entries, layout), are_masks_of(later, rest, entries, layout)
  claim are_masks_of(earlier + later, first + rest, entries, layout)

  masked_are_joined(entries, layout, earlier, later)
}
