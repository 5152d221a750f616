import random
import ./span { Extent, Offset }

fn only(offset: Offset) -> ByteSet { ByteSet.of(Extent { first: offset, last: offset }) }

test "the searches agree with looking at every chunk" {
  count = each(0, 1, 7, 8, 9, 63, 64, 65, 511, 512, 513, 1100)

  // Each byte is touched half as often as the one before it, so the gaps have every length.
  var rng = random.new(count), summaries = Summaries.new()
  touched = List.filled_by(count, _ => rng.next().trailing_zeros())
  for offset in touched { summaries.push(only(offset)) }

  for offset in 0..12 {
    for at in 0..=count {
      earlier = touched[..at].find_last_where(other => other == offset)
      later = touched[at..].find(offset).map(found => at + found)
      expect summaries.last_before(at, only(offset)) == earlier
      expect summaries.first_from(at, only(offset)) == later
    }
  }
}

test "a search skips whole groups without looking at their chunks" {
  var summaries = Summaries.new()
  for _ in 0..4096 { summaries.push(only(0)) }

  // A search that looked at any of these would stop there.
  summaries.levels[0][fan_out..4096 - fan_out].fill(only(1))
  expect summaries.last_before(4096, only(1)) is none
  expect summaries.first_from(0, only(1)) is none
}
