// Records which bytes each of a region's chunks touched, and finds the nearest chunk that touched
// some given bytes in logarithmic time.
import ./byte_set { ByteSet }

const fan_out = 8

// Level 0 has a set for each chunk. Each level above has the union of every complete group of
// `fan_out` sets below it, so one test there can skip a whole group.
pub type Summaries { levels: List<List<ByteSet>> }

pub fn Summaries.new() -> Summaries { Summaries { levels: [] } }

// Adds the next chunk's set.
pub fn Summaries.push(edit self, touched: ByteSet) {
  var summary = touched, level = 0
  loop {
    if level == @levels.size { @levels.push([]) }
    edit sets = @levels[level]
    sets.push(summary)
    if sets.size % fan_out != 0 { return }

    for set in sets.last_items(fan_out) { summary = summary.union(set) }
    level += 1
  }
}

// Returns the last chunk before `end` that touched any wanted byte. `end` can't be more than the
// number of chunks.
pub fn Summaries.last_before(self, end: Size, wanted: ByteSet) -> Size? {
  var level = 0, at: Int = end
  while at > 0 {
    if @levels[level][at - 1].meets(wanted) {
      if level == 0 { return at - 1 }
      (level, at) = (level - 1, at * fan_out)
    } else {
      at -= 1
      if at % fan_out == 0 { (level, at) = (level + 1, at / fan_out) }
    }
  }

  none
}

// Returns the first chunk from `start` on that touched any wanted byte.
pub fn Summaries.first_from(self, start: Size, wanted: ByteSet) -> Size? {
  if @levels.is_empty() { return none }

  var level = 0, at: Int = start
  loop {
    // Past a level's end, the level below may still have an incomplete group.
    is_past_end = at >= @levels[level].size
    if is_past_end or @levels[level][at].meets(wanted) {
      if level == 0 {
        return if is_past_end { none } else { at }
      }

      (level, at) = (level - 1, at * fan_out)
    } else {
      at += 1
      if at % fan_out == 0 { (level, at) = (level + 1, at / fan_out) }
    }
  }
}
