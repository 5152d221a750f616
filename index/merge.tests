import random
import ./span { Span, region_count }
import ./storage { simple_shape }

data Made { store: Store, bytes: List<u8> }

type Run { regions: Regions, storage: Storage, made: List<Made> }

fn Run.add(edit self, store: Store, bytes: [u8]) {
  Store { step, order, writer, address, size } = store
  span = Span { address, size }
  for number in 0..span.piece_count() {
    piece = span.piece(number)
    entry = if simple_shape(address, size, order) is some(shape) {
      Entry { step, writer, value: @storage.keep(bytes), shape }
    } else {
      @storage.spill(Stamp { step, order }, writer, span, piece, bytes)
    }

    @regions.add(piece.region, entry, edit @storage)
  }

  @made.push(Made { store, bytes })
}

// Most stores go to one region, and some reach several. Some orders are too large for a tag.
fn random_run(seed: u32, count: Int) -> Run {
  var run = Run { regions: Regions.new(), storage: Storage.new(), made: [] }
  var rng = random.new(seed), step = 0, order = 0
  for _ in 0..count {
    (step, order) = if rng.chance(0.3) { (step + 1, 0) } else { (step, order + 1) }
    if rng.chance(0.01) { order += 1 << 31 }
    address = u64(rng.below(if rng.chance(0.8) { region_size } else { 40 * region_size }))
    size = 1 + rng.below(if rng.chance(0.01) { 10_000 } else { 16 })
    run.add(Store { step, order, writer: rng.next(), address, size }, rng.bytes(size))
  }

  run
}

fn Run.expect_merged_from(self, first: Int) {
  since = if @made.get(first) is some(made) {
    Stamp { step: made.store.step, order: made.store.order }
  } else {
    end_of_run
  }

  var found = List<Made>()
  each_store(
    @regions,
    @storage,
    @regions.numbers_among(0, region_count),
    since,
    (store, written) => {
      bytes: List<u8> = match written {
        :word(value) => copy value.le_bytes()[..store.size]
        :bytes(all) => copy all
      }

      found.push(Made { store, bytes })
    },
  )

  expect found == @made[first..]
}

test "the stores from a cut on are listed whole and in order" (seed: u32, count: u8, first: u8) {
  random_run(seed, 2 * Int(count)).expect_merged_from(Int(first) % (2 * Int(count) + 1))
}

test "so are those in small, large and half-filled chunks" {
  run = random_run(1, 29_000)
  for first in [0, 9000, 22_000, 28_000, 28_990] { run.expect_merged_from(first) }
}
