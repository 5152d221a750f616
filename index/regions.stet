// All the regions that have stores, by their numbers.
//
// Adding to a region that isn't in the processor's cache takes three waits for memory, one after
// another. So only a few busy regions get their entries at once. The rest wait in a short queue,
// and are then filed together, which lets those waits overlap. Searches see the queue too.
import ./chunk { Entry }
import ./region { Region, Timeline }
import ./storage { Stamp, Storage }

const queue_size = 128
const busy_bits = 6
const vacant = u32.max_value()

data Busy { number: u64, position: Int }

// `slots` is a hash table with linear probing, of 2 ^ `slot_bits` positions in `all`. `queued` has
// the number of the region that each entry in `queue` is for, which is never one of the `busy`.
pub type Regions {
  all: List<Region>,
  slots: List<u32>,
  slot_bits: Int where 0 < it < 64,
  busy: [Busy; 1 << busy_bits],
  queue: List<Entry>,
  queued: List<u64>,
}

pub fn Regions.new() -> Regions {
  // No region's number is this large.
  busy = [Busy { number: u64.max_value(), position: 0 }; 1 << busy_bits]
  Regions { all: [], slots: List.filled(8, vacant), slot_bits: 3, busy, queue: [], queued: [] }
}

// Adds an entry to a region, which is made if it's new.
pub inline fn Regions.add(edit self, number: u64, entry: Entry, edit storage: Storage) {
  busy = @busy[hash(number, busy_bits)]
  if busy.number == number {
    @all[busy.position].add(entry, edit storage)
  } else {
    @queue.push(entry)
    @queued.push(number)
    if @queue.size == queue_size { @file_queue(edit storage) }
  }
}

fn Regions.file_queue(edit self, edit storage: Storage) {
  for number in @queued { @all.prefetch(@slots[hash(number, @slot_bits)]) }

  var positions = [u32(0); queue_size]
  for i in 0..queue_size {
    var position = @slots[@slot_of(@queued[i])]
    if position == vacant { position = @make(@queued[i], storage.stamp_of(@queue[i])) }
    @all[position].prefetch_end()
    positions[i] = position
  }

  for i in 0..queue_size { @all[positions[i]].add(@queue[i], edit storage) }

  // The busier a region is, the likelier it is to be picked here.
  (number, position) = (@queued[queue_size - 1], positions[queue_size - 1])
  @busy[hash(number, busy_bits)] = Busy { number, position }
  @queue.clear()
  @queued.clear()
}

fn Regions.make(edit self, number: u64, first: Stamp) -> u32 {
  if 3 * @all.size >= 2 * @slots.size {
    (@slots, @slot_bits) = (List.filled(2 * @slots.size, vacant), @slot_bits + 1)
    for position in 0..@all.size { @slots[@slot_of(@all[position].number)] = u32(position) }
  }

  position = u32(@all.size + 1) - 1  // This can't be `vacant`.
  @slots[@slot_of(number)] = position
  @all.push(Region.new(number, first))
  position
}

const unfiled = Region.new(0, Stamp { step: 0, order: 0 })

// Passes a region's stores to `visit`, if it has any.
pub inline fn Regions.search(self, number: u64, storage: Storage, visit: fn(Timeline)) {
  region = @all.get(@slots[@slot_of(number)]) else unfiled
  var queued_count = 0
  for other in @queued { queued_count += Int(other == number) }
  joined = if queued_count > 0 { @with_queued(region.open(), number) } else { List<Entry>() }
  open = if queued_count > 0 { joined[..] } else { region.open() }
  if not open.is_empty() { visit(Timeline.new(region, open, storage)) }
}

fn Regions.with_queued(self, filed: [Entry], number: u64) -> List<Entry> {
  var entries = copy filed
  for i, other in @queued {
    if other == number { entries.push(@queue[i]) }
  }

  entries
}

// Returns, in no particular order, some of `count` numbers from `first` on. They include those of
// all the regions that have stores.
pub fn Regions.numbers_among(self, first: u64, count: Size) -> List<u64> {
  // A range can reach trillions of regions, so this goes through whichever are fewer.
  if count <= @all.size + @queue.size { return List.filled_by(count, i => first + u64(i)) }

  var numbers = List<u64>()
  for number in @queued {
    if @slots[@slot_of(number)] == vacant { numbers.push_unique(number) }
  }

  for region in @all { numbers.push(region.number) }
  numbers.into_filtered(number => number >= first and number - first < u64(count))
}

// Returns a region's slot, or the vacant one where it would go.
inline fn Regions.slot_of(self, number: u64) -> Int {
  var slot = hash(number, @slot_bits)
  while @all.get(@slots[slot]) is some(region) and region.number != number {
    slot = (slot + 1) & (@slots.size - 1)
  }

  slot
}

inline fn hash(number: u64, bits: Int) -> Int {
  Int((number *% 0x9e37_79b9_7f4a_7c15) >> (64 - bits))
}
