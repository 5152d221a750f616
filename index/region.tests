fn stamp(step: Int) -> Stamp { Stamp { step, order: 0 } }

fn only(offset: Offset) -> Extent { Extent { first: offset, last: offset } }

// Byte 200 is written at steps 40 and 900, and byte 0 at every other step below 1000.
fn busy_region() -> Region {
  var region = Region.new(stamp(0))
  for step in 0..1000 {
    extent = only(if step is 40 | 900 { 200 } else { 0 })
    region.add(Entry { stamp: stamp(step), writer: 0, extent, lead: 0, trail: 0, bytes: [1] })
  }

  region
}

fn Region.steps_between(self, extent: Extent, since: Int, until: Int) -> List<Int> {
  var steps = List<Int>()
  @scan(extent, stamp(since), stamp(until), entry => {
    steps.push(entry.stamp.step)
    true
  })

  steps
}

fn Region.last_steps(self, extent: Extent, cut: Int) -> List<(Int, Int)> {
  var found = List<(Int, Int)>()
  @each_written_byte(extent, stamp(cut), (offset, entry) => found.push((offset, entry.stamp.step)))
  found.sorted()
}

test "a cut can fall anywhere in a chunk" {
  region = busy_region()
  for cut in 0..=1000 {
    earlier = [40, 900].filter(step => step < cut)
    expect region.last_entry(only(200), stamp(cut))?.stamp.step == earlier.last()
    expect region.steps_between(only(200), 0, cut) == earlier
    expect region.steps_between(only(200), cut, 1000) == [40, 900].filter(step => step >= cut)
  }
}

test "each written byte is visited once, with its last entry" {
  region = busy_region()
  whole = Extent { first: 0, last: 255 }
  expect region.last_steps(whole, 0) == []
  expect region.last_steps(whole, 40) == [(0, 39)]
  expect region.last_steps(whole, 900) == [(0, 899), (200, 40)]
  expect region.last_steps(whole, 5000) == [(0, 999), (200, 900)]
}

test "chunks that can't change the answer aren't unpacked" {
  // Unpacking a chunk that's been overwritten like this would panic.
  var region = busy_region()
  for number in 0..region.closed.size {
    if number != 40 / chunk_capacity and number != 900 / chunk_capacity {
      (start, end) = (region.chunk(number).start, region.chunk(number + 1).start)
      region.packed[start..end].fill(0xff)
    }
  }

  expect region.last_entry(only(200), stamp(500))?.stamp.step == 40
  expect region.last_entry(only(7), stamp(500)) is none
  expect region.steps_between(only(200), 0, 1000) == [40, 900]
  expect region.steps_between(only(0), 62, 64) == [62, 63]
  expect region.last_steps(Extent { first: 0, last: 255 }, 1000) == [(0, 999), (200, 900)]
}
