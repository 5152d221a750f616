import random
import ./span { Extent, Offset }

fn only(offset: Offset) -> ByteSet { ByteSet.of(Extent { first: offset, last: offset }) }

type Chunks {
  sets: Sets = Sets.new(),
  ids: List<SetId> = [],
  summaries: Summaries = Summaries.new(),
}

fn Chunks.push(edit self, set: ByteSet) {
  @ids.push(@sets.add(set, @ids.last()))
  @summaries.update(edit @sets, @ids.size, n => @ids[n])
}

fn Chunks.last_before(self, end: Size, offset: Offset) -> Size? {
  var refused = none_refused()
  @summaries.last_before(end, @sets, n => @ids[n], edit refused, set => set.has(offset))
}

fn Chunks.first_from(self, start: Size, offset: Offset) -> Size? {
  var refused = none_refused()
  @summaries.first_from(start, @ids.size, @sets, n => @ids[n], edit refused, set => set.has(offset))
}

test "the searches agree with looking at every chunk" {
  count = each(0, 1, 15, 16, 17, 255, 256, 257, 511, 512, 513, 1100)

  // Each byte is touched half as often as the one before it, so the gaps have every length.
  var rng = random.new(count), chunks = Chunks {}
  touched = List.filled_by(count, _ => rng.next().trailing_zeros())
  for offset in touched { chunks.push(only(offset)) }

  for offset in 0..12 {
    for at in 0..=count {
      earlier = touched[..at].find_last_where(other => other == offset)
      later = touched[at..].find(offset).map(found => at + found)
      expect chunks.last_before(at, offset) == earlier
      expect chunks.first_from(at, offset) == later
    }
  }
}

test "a search skips whole groups without looking at their chunks" {
  var chunks = Chunks {}
  for _ in 0..4096 { chunks.push(only(0)) }

  // A search that looked at any of these would stop there.
  chunks.ids[fan_out..4096 - fan_out].fill(chunks.sets.add(only(1), none))
  expect chunks.last_before(4096, 1) is none
  expect chunks.first_from(0, 1) is none
}
