// Why choices lead back to the entries that were chosen.
part of region

// Whether a batch's lanes, lowest first, have the items of a list from `at` on.
pub spec fn are_next(batch: Batch, lanes: u32, wanted: [Entry], at: Int) -> Bool {
  opaque

  decreases wanted.size - at

  if lanes == 0 { return 0 <= at <= wanted.size }
  entry = wanted.get(at) else return false
  batch.has(lanes.trailing_zeros(), entry) and are_next(batch, lanes & (lanes - 1), wanted, at + 1)
}

pub spec fn lane_count(lanes: u32) -> Int {
  opaque

  claim 0 <= result and (result == 0) == (lanes == 0)

  lanes.count_ones()
}

pub proof fn lowest_is_one_lane(lanes: u32) {
  require lanes != 0
  claim lane_count(lanes & (lanes - 1)) == lane_count(lanes) - 1
  claim lanes.trailing_zeros() < batch_size and has_bit32(lanes, lanes.trailing_zeros())
  claim every k in 0..32 {
    has_bit32(lanes & (lanes - 1), k) == (has_bit32(lanes, k) and k != lanes.trailing_zeros())
  } by bits

  claim every k in 0..32 { k >= lanes.trailing_zeros() or not has_bit32(lanes, k) } by bits
}

proof fn same_lanes_pick_alike(entries: [Entry], at: Int, one: u32, other: u32, start: Int) {
  require every k in start..batch_size { has_bit32(one, k) == has_bit32(other, k) }
  decreases batch_size - start
  claim picked(entries, at, one, start) == picked(entries, at, other, start)

  if start < batch_size { same_lanes_pick_alike(entries, at, one, other, start + 1) }
}

spec fn has_lanes(entries: [Entry], at: Int, lanes: u32) -> Bool {
  every k in 0..batch_size { not has_bit32(lanes, k) or 0 <= at + k < entries.size }
}

proof fn lowest_is_picked_first(entries: [Entry], at: Int, lanes: u32) {
  require lanes != 0, has_lanes(entries, at, lanes)
  claim picked(entries, at, lanes, 0)
    == [entries[at + lanes.trailing_zeros()]] + picked(entries, at, lanes & (lanes - 1), 0)

  gap_is_not_picked(entries, at, lanes, 0, lanes.trailing_zeros())
  gap_is_not_picked(entries, at, lanes & (lanes - 1), 0, lanes.trailing_zeros() + 1)
  same_lanes_pick_alike(entries, at, lanes, lanes & (lanes - 1), lanes.trailing_zeros() + 1)
}

proof fn lanes_are_counted(entries: [Entry], at: Int, lanes: u32) {
  require has_lanes(entries, at, lanes)
  decreases lane_count(lanes)
  claim picked(entries, at, lanes, 0).size == lane_count(lanes)

  if lanes == 0 { return }

  lowest_is_picked_first(entries, at, lanes)
  lanes_are_counted(entries, at, lanes & (lanes - 1))
}

proof fn picked_are_next(
  batch: Batch,
  entries: [Entry],
  at: Int,
  lanes: u32,
  done: [Entry],
  wanted: [Entry],
) {
  require has_lanes(entries, at, lanes),
    every k in 0..batch_size { not has_bit32(lanes, k) or batch.has(k, entries[at + k]) }
  require (done + picked(entries, at, lanes, 0)).is_prefix_of(wanted)
  decreases lane_count(lanes)
  claim are_next(batch, lanes, wanted, done.size)

  if lanes == 0 { return }
  lowest_is_picked_first(entries, at, lanes)
  picked_are_next(
    batch,
    entries,
    at,
    lanes & (lanes - 1),
    done + [entries[at + lanes.trailing_zeros()]],
    wanted,
  )
}

proof fn first_choices_come_first(entries: [Entry], layout: Layout, choices: [Choice], count: Int) {
  require 0 <= count <= choices.size
  decreases choices.size
  claim chosen(entries, layout, choices[..count]).is_prefix_of(chosen(entries, layout, choices))

  if count < choices.size {
    first_choices_come_first(entries, layout, choices[..choices.size - 1], count)
  }
}

pub spec fn choice_count(choices: [Choice]) -> Int {
  choices.sum(choice => lane_count(choice.lanes))
}

proof fn chosen_are_counted(entries: [Entry], layout: Layout, choices: [Choice]) {
  require layout.size == entries.size, every choice in choices { layout.has(choice) }
  decreases choices.size
  claim chosen(entries, layout, choices).size == choice_count(choices)

  if choices.last() is some(last) {
    chosen_are_counted(entries, layout, choices[..choices.size - 1])
    lanes_are_counted(entries, layout.start_of(last.chunk) + last.start, last.lanes)
  }
}

pub proof fn choices_are_counted(
  choices: [Choice],
  wanted: [Entry],
  entries: [Entry],
  layout: Layout,
) {
  require are_choices_of(choices, wanted, entries, layout), layout.size == entries.size
  claim wanted.size == choice_count(choices)
  claim entries.size > 0 or wanted.size == 0

  chosen_are_counted(entries, layout, choices)
}

proof fn Timeline.choice_is_in_chunk(self, choices: [Choice], i: Int, wanted: [Entry]) {
  require @is_valid(), are_choices_of(choices, wanted, @entries, @layout()), 0 <= i < choices.size
  claim @has_chunk(choices[i].chunk)
    and choices[i].start % batch_size == 0
    and choices[i].lanes != 0
  claim @start_of(choices[i].chunk) + choices[i].start < @start_of(choices[i].chunk + 1)
}

proof fn Timeline.choice_is_next(
  self,
  choices: [Choice],
  i: Int,
  wanted: [Entry],
  chunk: Chunk,
  batch: Batch,
) {
  require are_choices_of(choices, wanted, @entries, @layout()), 0 <= i < choices.size
  require @is_chunk(choices[i].chunk, chunk), batch.is_at(chunk.entries(), choices[i].start)
  claim are_next(batch, choices[i].lanes, wanted, choice_count(choices[..i]))

  first_choices_come_first(@entries, @layout(), choices, i + 1)
  chosen_are_counted(@entries, @layout(), choices[..i])
  picked_are_next(
    batch,
    @entries,
    @start_of(choices[i].chunk) + choices[i].start,
    choices[i].lanes,
    chosen(@entries, @layout(), choices[..i]),
    wanted,
  )
}

proof fn chosen_are_joined(entries: [Entry], layout: Layout, earlier: [Choice], later: [Choice]) {
  decreases later.size
  claim chosen(entries, layout, earlier + later)
    == chosen(entries, layout, earlier) + chosen(entries, layout, later)

  if later.size > 0 {
    chosen_are_joined(entries, layout, earlier, later[..later.size - 1])
  }
}

pub proof fn choices_are_joined(
  earlier: [Choice],
  first: [Entry],
  later: [Choice],
  rest: [Entry],
  entries: [Entry],
  layout: Layout,
) {
  require are_choices_of(earlier, first, entries, layout),
    are_choices_of(later, rest, entries, layout)
  claim are_choices_of(earlier + later, first + rest, entries, layout)

  chosen_are_joined(entries, layout, earlier, later)
}
