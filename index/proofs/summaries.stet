// What makes the levels of summaries right.
part of summaries

// The number of the first chunk in a group.
spec fn first_chunk(level: Int, at: Int) -> Int {
  claim (result > 0) == (at > 0) and (result == 0) == (at == 0)

  if level <= 0 { at } else { first_chunk(level - 1, at * fan_out) }
}

proof fn groups_are_in_order(level: Int, at: Int) {
  claim first_chunk(level, at) < first_chunk(level, at + 1)

  groups_rise(level, at, at + 1)
}

proof fn groups_rise(level: Int, one: Int, other: Int) {
  require one < other
  claim first_chunk(level, one) < first_chunk(level, other)

  if level > 0 { groups_rise(level - 1, one * fan_out, other * fan_out) }
}

spec fn Summaries.size(self, level: Int) -> Int {
  if level == 0 {
    @chunks.size
  } else if 0 < level <= @upper_levels.size {
    @upper_levels[level - 1].size
  } else {
    0
  }
}

spec fn Summaries.covers(self, set: ByteSet, start: Int, end: Int, sets: Sets) -> Bool {
  every number, id in @chunks {
    if start <= number < end { sets.find(id) is some(part) and set.includes(part) }
  }
}

spec fn Summaries.has_group(self, sets: Sets, level: Int, at: Int, id: SetId) -> Bool {
  opaque
  first_chunk(level, at + 1) <= @chunks.size
    and sets.find(id) is some(set)
    and @covers(set, first_chunk(level, at), first_chunk(level, at + 1), sets)
}

spec fn Summaries.cover_chunks(self, sets: Sets) -> Bool {
  (every id in @chunks { sets.find(id) is not none }) and every below, ids in @upper_levels {
    every at, id in ids { @has_group(sets, below + 1, at, id) }
  }
}

proof fn Summaries.group_is_covered(self, sets: Sets, level: Int, at: Int) {
  require @cover_chunks(sets), level >= 0, 0 <= at < @size(level)

  spec id = if level == 0 { @chunks[at] } else { @upper_levels[level - 1][at] }
  claim first_chunk(level, at + 1) <= @chunks.size
  claim sets.find(id) is some(set)
    and @covers(set, first_chunk(level, at), first_chunk(level, at + 1), sets)
}

proof fn Summaries.still_cover(self, sets: Sets, later: Summaries, later_sets: Sets) {
  require @chunks.is_prefix_of(later.chunks)
  require every id: SetId {
    if sets.find(id) is not none { identical(later_sets.find(id), sets.find(id)) }
  }

  claim every below, ids in @upper_levels {
    every at, id in ids {
      if @has_group(sets, below + 1, at, id) { later.has_group(later_sets, below + 1, at, id) }
    }
  }
}

pub proof fn Summaries.stay_in(self, earlier: Sets, later: Sets, region: u64?) {
  require @are_in(earlier), later.extends_except(earlier, region)
  claim @are_in(later)
}
