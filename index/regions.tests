import ./chunk { Shape }
import ./span { Extent, region_count }
import ./trail { empty_trail }

const first_byte = Extent { first: 0, last: 0 }

fn Regions.steps_in(self, number: u64, storage: Storage) -> List<Int> {
  var steps = List<Int>()
  (since, until) = (Stamp { step: 0, order: 0 }, Stamp { step: Int.max_value(), order: 0 })
  @search(number, storage, timeline => {
    var seen = empty_trail()
    _ = timeline.scan(first_byte, since, until, edit seen, (chunk, index) => {
      steps.push(chunk.step(index))
      true
    })
  })

  steps
}

test "entries are found in order, whether filed or queued" (count: u8, stride: u32, other: u32) {
  // Every other entry goes to one busy region.
  numbers = List.filled_by(3 * Int(count), i => if i % 2 == 1 { 7 } else { u64(i % 150) * stride })
  var regions = Regions.new(), storage = Storage.new(), expected = Map<u64, List<Int>>()
  for step, number in numbers {
    entry = Entry { step, writer: 0, value: 0, shape: Shape.new(first_byte, 0) }
    regions.add(number, entry, edit storage)
    expected.get_or_insert(number, []).push(step)
  }

  for number, steps in expected { expect regions.steps_in(number, storage) == steps }
  expect regions.steps_in(other, storage).is_empty() != expected.has(other)
  expect regions.numbers_among(0, region_count).sorted() == expected.keys().sorted()
}
