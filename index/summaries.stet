// Finds the nearest of a region's chunks that touched some given bytes, in logarithmic time.
import ./byte_set { ByteSet }
import ./span { whole_region }

const fan_out = 16

// The position of a set in Sets.
pub type SetId = Size

// All regions' summaries. A busy region's chunks tend to touch the same bytes as each other, or
// every byte, so those sets are shared.
pub type Sets { all: List<ByteSet>, full: SetId? }

const every_byte = ByteSet.of(whole_region)

pub fn Sets.new() -> Sets { Sets { all: [], full: none } }

pub fn Sets.get(self, id: SetId) -> edit ByteSet { @all[id] }

pub fn Sets.add(edit self, set: ByteSet, likely: SetId?) -> SetId {
  is_full = set == every_byte
  if (if is_full { @full } else { likely }) is some(id) and @all[id] == set { return id }
  if is_full { @full = @all.size }
  @all.push(set)
  @all.size - 1
}

// Makes a set that's never shared, so that its owner can change it.
pub fn Sets.add_scratch(edit self) -> SetId {
  @all.push(ByteSet.empty())
  @all.size - 1
}

// Level 0 has a set for each chunk. Those are kept with the chunks, and `of_chunk` returns them.
// Each level above has the union of every complete group of `fan_out` sets below it, so one test
// there can skip a whole group.
pub type Summaries { upper_levels: List<List<SetId>> }

pub fn Summaries.new() -> Summaries { Summaries { upper_levels: [] } }

inline fn Summaries.id(self, level: Int, at: Int, of_chunk: fn(Int) -> SetId) -> SetId {
  if level == 0 { of_chunk(at) } else { @upper_levels[level - 1][at] }
}

// Takes in a new chunk, which is the last of `count`.
pub fn Summaries.update(edit self, edit sets: Sets, count: Size, of_chunk: fn(Int) -> SetId) {
  var level = 0, size = count
  while size % fan_out == 0 {
    var group = ByteSet.empty()
    for at in size - fan_out..size { group = group.union(sets.get(@id(level, at, of_chunk))) }
    id = sets.add(group, @id(level, size - 1, of_chunk))
    if level == @upper_levels.size { @upper_levels.push([]) }
    @upper_levels[level].push(id)
    (level, size) = (level + 1, size / fan_out)
  }
}

// Returns the last chunk before `end` whose set is wanted. A union has to be wanted just if one of
// its parts is. `end` can't be more than the number of chunks.
pub inline fn Summaries.last_before(
  self,
  end: Size,
  of_chunk: fn(Int) -> SetId,
  is_wanted: fn(SetId) -> Bool,
) -> Size? {
  var level = 0, at: Int = end
  while at > 0 {
    if is_wanted(@id(level, at - 1, of_chunk)) {
      if level == 0 { return at - 1 }
      (level, at) = (level - 1, at * fan_out)
    } else {
      at -= 1
      if at % fan_out == 0 { (level, at) = (level + 1, at / fan_out) }
    }
  }

  none
}

// Returns the first of `count` chunks, from `start` on, whose set is wanted.
pub inline fn Summaries.first_from(
  self,
  start: Size,
  count: Size,
  of_chunk: fn(Int) -> SetId,
  is_wanted: fn(SetId) -> Bool,
) -> Size? {
  var level = 0, at: Int = start
  loop {
    // Past a level's end, the level below may still have an incomplete group.
    is_past_end = at >= (if level == 0 { count } else { @upper_levels[level - 1].size })
    if is_past_end or is_wanted(@id(level, at, of_chunk)) {
      if level == 0 {
        return if is_past_end { none } else { at }
      }

      (level, at) = (level - 1, at * fan_out)
    } else {
      at += 1
      if at % fan_out == 0 { (level, at) = (level + 1, at / fan_out) }
    }
  }
}
