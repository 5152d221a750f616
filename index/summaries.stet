// Finds the nearest of a region's chunks that touched some given bytes, in logarithmic time.
part proofs/summaries

import ./byte_set { ByteSet }
import ./span { whole_region }

const fan_out = 16

// The position of a set in Sets.
pub type SetId = Size

// All regions' summaries. A busy region's chunks tend to touch the same bytes as each other, or
// every byte, so those sets are shared. A scratch set's owner is the number of the region that may
// change it.
pub type Sets { all: List<ByteSet>, full: SetId?, owners: ProofOnly<List<u64?>> = proof_only([]) }
  claim @owners.size == @all.size
  claim if @full is some(id) { id < @owners.size and @owners[id] is none }

// The set at a position, if it has that owner. A shared set has none.
pub spec fn Sets.owned(self, id: SetId, owner: u64?) -> ByteSet? {
  if id < @all.size and @owners[id] == owner { @all[id] } else { none }
}

pub spec fn Sets.at(self, id: SetId) -> ByteSet? { @all.get(id) }

pub spec fn Sets.find(self, id: SetId) -> ByteSet? { @owned(id, none) }

pub spec fn Sets.extends(self, earlier: Sets) -> Bool { @extends_except(earlier, none) }

// Whether all the earlier sets are as they were, apart from one region's scratch.
pub spec fn Sets.extends_except(self, earlier: Sets, region: u64?) -> Bool {
  earlier.all.size <= @all.size and every id in 0..earlier.all.size {
    @owners[id] == earlier.owners[id]
      and (identical(@all[id], earlier.all[id]) or (region is not none and @owners[id] == region))
  }
}

const every_byte = ByteSet.of(whole_region)

pub fn Sets.new() -> Sets { Sets { all: [], full: none } }

pub fn Sets.get(self, id: SetId) -> edit ByteSet { @all[id] }

pub fn Sets.add(edit self, set: ByteSet, likely: SetId?) -> SetId {
  claim @extends(old self)
  claim if not (likely is some(id) and (old self).find(id) is none) {
    identical(@find(result), some(set))
  }

  is_full = set == every_byte
  if (if is_full { @full } else { likely }) is some(id) and @all[id] == set { return id }
  if is_full { @full = @all.size }
  @all.push(set)
  @owners = proof_only(@owners + [none])
  @all.size - 1
}

// Makes a set that's never shared, so that its owner can change it.
pub fn Sets.add_scratch(edit self, _owner: u64) -> SetId {
  claim @extends(old self) and @owned(result, _owner) is not none

  @owners = proof_only(@owners + [some(_owner)])
  @all.push(ByteSet.empty())
  @all.size - 1
}

// Level 0 has a set for each chunk. Those are kept with the chunks, and `of_chunk` returns them.
// Each level above has the union of every complete group of `fan_out` sets below it, so one test
// there can skip a whole group. `chunks` lists level 0, for proofs.
pub type Summaries {
  upper_levels: List<List<SetId>>,
  pub readonly chunks: ProofOnly<List<SetId>> = proof_only([]),
}

// Whether each group's set has all the bytes of its chunks.
pub spec fn Summaries.are_in(self, sets: Sets) -> Bool {
  opaque
  @cover_chunks(sets)
    and every level in 0..=@upper_levels.size { @size(level + 1) == @size(level) / fan_out }
}

// Whether that's so, and `of_chunk` gives the right sets for the chunks before `end`.
pub spec fn Summaries.agree_with(self, sets: Sets, of_chunk: fn(Int) -> SetId, end: Size) -> Bool {
  @are_in(sets) and every number, id in @chunks { number >= end or of_chunk(number) == id }
}

// Whether a set has all the bytes of some chunks.
spec fn has_chunks(
  set: ByteSet,
  start: Int,
  end: Int,
  sets: Sets,
  of_chunk: fn(Int) -> SetId,
) -> Bool {
  every number: Size {
    if start <= number < end and sets.at(of_chunk(number)) is some(part) { set.includes(part) }
  }
}

pub spec fn Summaries.is_empty(self) -> Bool { @upper_levels.is_empty() and @chunks.size == 0 }

pub fn Summaries.new() -> Summaries { Summaries { upper_levels: [] } }

inline fn Summaries.id(self, level: Int, at: Int, of_chunk: fn(Int) -> SetId) -> SetId {
  if level == 0 { of_chunk(at) } else { @upper_levels[level - 1][at] }
}

// Takes in a new chunk, which is the last of `count`.
pub fn Summaries.update(edit self, edit sets: Sets, count: Size, of_chunk: fn(Int) -> SetId) {
  spec was_valid = (old self).agree_with(old sets, of_chunk, count)
    and count == (old @chunks).size + 1
    and (old sets).find(of_chunk(count - 1)) is not none

  claim sets.extends(old sets)
  claim if was_valid {
    @are_in(sets) and @chunks == old @chunks + [of_chunk(count - 1)]
  }

  newest = of_chunk(count - 1)
  @chunks = proof_only(@chunks + [newest])
  var level = 0, size = count
  while size % fan_out == 0 {
    invariant sets.extends(old sets)
      and @chunks == old @chunks + [newest]
      and 0 <= level <= @upper_levels.size
    invariant if was_valid {
      size > 0 and first_chunk(level, size) == count and @size(level) == size
    }

    invariant if was_valid { @cover_chunks(sets) }
    invariant if was_valid {
      every other in 0..=@upper_levels.size {
        @size(other + 1) == (@size(other) - Int(other == level)) / fan_out
      }
    }

    var group = ByteSet.empty()
    for at in size - fan_out..size {
      invariant if was_valid {
        @covers(group, first_chunk(level, size - fan_out), first_chunk(level, at), sets)
      }

      proof if was_valid { @group_is_covered(sets, level, at) }
      group = group.union(sets.get(@id(level, at, of_chunk)))
    }

    spec (earlier, earlier_sets) = (self, sets)
    proof if was_valid { @group_is_covered(sets, level, size - 1) }
    id = sets.add(group, @id(level, size - 1, of_chunk))
    if level == @upper_levels.size { @upper_levels.push([]) }
    @upper_levels[level].push(id)
    prove if was_valid { @has_group(sets, level + 1, size / fan_out - 1, id) }
    proof if was_valid { earlier.still_cover(earlier_sets, self, sets) }
    (level, size) = (level + 1, size / fan_out)
  }
}

pub inline fn none_refused() -> ProofOnly<ByteSet> { proof_only(ByteSet.empty()) }

// Tests the set of a chunk or a group. `refused` gathers the bytes of those that weren't wanted.
inline fn Summaries.wants(
  self,
  level: Int,
  at: Int,
  _end: Size,
  sets: Sets,
  of_chunk: fn(Int) -> SetId,
  edit refused: ProofOnly<ByteSet>,
  is_wanted: fn(ByteSet) -> Bool,
) -> Bool {
  claim refused.includes(old refused)
  claim if @agree_with(sets, of_chunk, _end) and not result {
    has_chunks(
      refused,
      first_chunk(level, at),
      min(first_chunk(level, at + 1), _end),
      sets,
      of_chunk,
    )
  }

  set = sets.get(@id(level, at, of_chunk))
  if is_wanted(set) { return true }
  refused = proof_only(refused.union(set))
  proof if @are_in(sets) and level > 0 { @group_is_covered(sets, level, at) }
  false
}

// Returns the last chunk before `end` whose set is wanted. A union has to be wanted just if one of
// its parts is. `end` can't be more than the number of chunks.
pub inline fn Summaries.last_before(
  self,
  end: Size,
  sets: Sets,
  of_chunk: fn(Int) -> SetId,
  edit refused: ProofOnly<ByteSet>,
  is_wanted: fn(ByteSet) -> Bool,
) -> Size? {
  // A chunk is only skipped if all of its bytes are in sets that weren't wanted.
  claim (result else -1) < end
  claim if @agree_with(sets, of_chunk, end) {
    has_chunks(refused, (result else -1) + 1, end, sets, of_chunk)
  }

  var level = 0, at: Int = end
  while at > 0 {
    invariant level >= 0 and at >= 0 and first_chunk(level, at) <= end
    invariant if @agree_with(sets, of_chunk, end) {
      has_chunks(refused, first_chunk(level, at), end, sets, of_chunk)
    }

    proof groups_are_in_order(level, at - 1)
    if @wants(level, at - 1, end, sets, of_chunk, edit refused, is_wanted) {
      if level == 0 { return at - 1 }
      (level, at) = (level - 1, at * fan_out)
    } else {
      at -= 1
      if at % fan_out == 0 { (level, at) = (level + 1, at / fan_out) }
    }
  }

  none
}

// Returns the first of `count` chunks, from `start` on, whose set is wanted.
pub inline fn Summaries.first_from(
  self,
  start: Size,
  count: Size,
  sets: Sets,
  of_chunk: fn(Int) -> SetId,
  edit refused: ProofOnly<ByteSet>,
  is_wanted: fn(ByteSet) -> Bool,
) -> Size? {
  claim if result is some(number) { start <= number < count }
  claim if @agree_with(sets, of_chunk, count) {
    has_chunks(refused, start, result else count, sets, of_chunk)
  }

  var level = 0, at: Int = start
  loop {
    invariant level >= 0 and at >= 0 and first_chunk(level, at) >= start
    invariant if @agree_with(sets, of_chunk, count) {
      has_chunks(refused, start, min(first_chunk(level, at), count), sets, of_chunk)
    }

    proof groups_are_in_order(level, at)

    // Past a level's end, the level below may still have an incomplete group.
    is_past_end = at >= (if level == 0 { count } else { @upper_levels[level - 1].size })
    if is_past_end or @wants(level, at, count, sets, of_chunk, edit refused, is_wanted) {
      if level == 0 {
        return if is_past_end { none } else { at }
      }

      (level, at) = (level - 1, at * fan_out)
    } else {
      at += 1
      if at % fan_out == 0 { (level, at) = (level + 1, at / fan_out) }
    }
  }
}
