// All the regions that have stores, by their numbers.
//
// Adding to a region that isn't in the processor's cache takes three waits for memory, one after
// another. So only a few busy regions get their entries at once. The rest wait in a short queue,
// and are then filed together, which lets those waits overlap. Searches see the queue too.
part proofs/regions

import ./chunk { Entry }
import ./region { Layout, Region, Timeline }
import ./storage { Stamp, Storage, are_in_order, has_stamp, is_kept, order_stays }

const queue_size = 128
const busy_bits = 6
const vacant = u32.max_value()

data Busy { number: u64, position: Int }

// `slots` is a hash table with linear probing, of 2 ^ `slot_bits` positions in `all`. `queued` has
// the number of the region that each entry in `queue` is for, which is never one of the `busy`.
pub type Regions {
  all: List<Region>,
  slots: List<u32>,
  slot_bits: Int where 0 < it < 64,
  busy: [Busy; 1 << busy_bits],
  queue: List<Entry>,
  queued: List<u64>,
  added: ProofOnly<SpecMap<u64, Added>> = proof_only(SpecMap<u64, Added>()),
}

spec data Added { entries: List<Entry> }

// Every entry that has been added to a region, in order.
pub spec fn Regions.entries(self, number: u64) -> [Entry] { entries_for(@added, number) }

pub spec fn Regions.layout(self, number: u64) -> Layout {
  opaque

  claim result.size == @entries(number).size

  (@all.first_where(region => region.number == number) else unfiled).layout(@entries(number).size)
}

// Whether each entry is either filed or queued, where a search will find it.
pub spec fn Regions.are_in(self, storage: Storage) -> Bool {
  opaque

  claim if result {
    every number: u64 { are_in_order(storage.payloads, @entries(number)) }
  }

  @is_consistent(storage)
    and every number in @queued { @busy[hash(number, busy_bits)].number != number }
}

pub fn Regions.new() -> Regions {
  claim every number: u64 { result.entries(number) == [] }
  claim every storage: Storage { result.are_in(storage) }

  // No region's number is this large.
  busy = [Busy { number: u64.max_value(), position: 0 }; 1 << busy_bits]
  Regions { all: [], slots: List.filled(8, vacant), slot_bits: 3, busy, queue: [], queued: [] }
}

// Adds an entry to a region, which is made if it's new.
pub inline fn Regions.add(edit self, number: u64, entry: Entry, edit storage: Storage) {
  spec all = (old self).entries(number) + [entry]
  spec is_next = (old self).are_in(old storage)
    and number < u64.max_value()
    and are_in_order((old storage).payloads, all)

  claim every other: u64 {
    @entries(other) == if other == number { all } else { (old self).entries(other) }
  }

  claim if is_next {
    @are_in(storage) and identical(storage.payloads, (old storage).payloads)
  }

  @added = proof_only(@added.with_entry(number, Added { entries: @entries(number) + [entry] }))
  busy = @busy[hash(number, busy_bits)]
  if busy.number == number {
    @all[busy.position].add(entry, edit storage, proof_only(@entries(number)))
    proof if is_next {
      (old self).add_to_busy(self, number, entry, old storage, storage)
    }
  } else {
    @queue.push(entry)
    @queued.push(number)
    proof if is_next { (old self).add_to_queue(self, number, entry, storage) }
    if @queue.size == queue_size { @file_queue(edit storage) }
  }
}

fn Regions.file_queue(edit self, edit storage: Storage) {
  spec was_full = (old self).is_consistent(old storage) and (old @queue).size == queue_size

  claim identical(@added, old @added)
  claim if was_full {
    @are_in(storage) and identical(storage.payloads, (old storage).payloads)
  }

  positions = @find_queued(storage)
  spec found = self
  for i in 0..queue_size {
    invariant @numbers() == found.numbers()
    invariant if was_full {
      @are_filed(i, storage) and identical(storage.payloads, (old storage).payloads)
    }

    spec (earlier, earlier_storage) = (self, storage)
    @all[positions[i]].add(@queue[i], edit storage, proof_only(@entries(@all[positions[i]].number)))
    proof if was_full {
      earlier.file_next(self, i, positions[i], earlier_storage, storage)
    }
  }

  // The busier a region is, the likelier it is to be picked here.
  (number, position) = (@queued[queue_size - 1], positions[queue_size - 1])
  prove if was_full {
    every other: u64 { @numbers().has(other) or @entries(other) == [] }
  }

  @busy[hash(number, busy_bits)] = Busy { number, position }
  @queue.clear()
  @queued.clear()
  prove if was_full { @are_filed(0, storage) }
}

// Returns the position of each queued entry's region, which is made if it's new.
inline fn Regions.find_queued(edit self, storage: Storage) -> [u32; queue_size] {
  spec was_full = (old self).is_consistent(storage) and (old @queue).size == queue_size

  claim @has_same_queue(old self)
  claim if was_full {
    @is_consistent(storage) and every i in 0..queue_size { @numbers().get(result[i]) == @queued[i] }
  }

  for number in @queued { @all.prefetch(@slots[hash(number, @slot_bits)]) }

  var positions = [u32(0); queue_size]
  for i in 0..queue_size {
    invariant if was_full {
      every j in 0..i { @numbers().get(positions[j]) == @queued[j] }
    }

    var position = @slots[@slot_of(@queued[i])]
    if position == vacant {
      spec earlier = self
      first = storage.stamp_of(@queue[i])
      position = @make(@queued[i], first)
      proof if was_full { earlier.add_region(self, i, first, storage) }
    }

    @all[position].prefetch_end()
    positions[i] = position
  }

  positions
}

fn Regions.make(edit self, number: u64, first: Stamp) -> u32 {
  spec is_absent = (old self).has_table() and not (old self).numbers().has(number)

  claim @has_same_queue(old self)
    and @has_one_more(old self, number, first)
    and result == (old @all).size
  claim if is_absent { @has_table() }

  spec numbers = @numbers()
  if 3 * @all.size >= 2 * @slots.size {
    (@slots, @slot_bits) = (List.filled(2 * @slots.size, vacant), @slot_bits + 1)
    for position in 0..@all.size {
      invariant if is_absent { is_table(@slots, @slot_bits, numbers, position) }

      slot = @slot_of(@all[position].number)

      @slots[slot] = u32(position)
    }
  }

  position = u32(@all.size + 1) - 1  // This can't be `vacant`.
  slot = @slot_of(number)
  proof if is_absent {
    table_takes(@slots, @slot_bits, numbers, numbers + [number], position, slot)
  }

  @slots[slot] = position
  @all.push(Region.new(number, first))
  position
}

const unfiled = Region.new(0, Stamp { step: 0, order: 0 })

// Passes a region's stores to `visit`, if it has any.
pub inline fn Regions.search(self, number: u64, storage: Storage, visit: fn(Timeline)) {
  position = @slots[@slot_of(number)]
  region = @all.get(position) else unfiled
  queued_count = @queued_count(number)
  joined = if queued_count > 0 { @with_queued(region.open(), number) } else { List<Entry>() }
  open = if queued_count > 0 { joined[..] } else { region.open() }
  proof if @are_in(storage) {
    unfold @are_in(storage)
    @search_finds_all(number, position, region, storage)
    prove open == region.open() + @waiting_from(0, number)
  }

  timeline = Timeline.new(region, open, storage, proof_only(@entries(number)))
  prove if @are_in(storage) {
    if open.is_empty() { @entries(number) == [] } else { timeline.is_valid() }
  }

  prove if @are_in(storage) { identical(timeline.layout(), @layout(number)) }
  if not open.is_empty() { visit(timeline) }
}

inline fn Regions.queued_count(self, number: u64) -> Int {
  claim (result > 0) == @queued.has(number)

  var count = 0
  for other in @queued { count += Int(other == number) }
  count
}

fn Regions.with_queued(self, filed: [Entry], number: u64) -> List<Entry> {
  claim if @queue.size == @queued.size { result == filed + @waiting_from(0, number) }

  var entries = copy filed
  for i, other in @queued {
    if other == number { entries.push(@queue[i]) }
  }

  entries
}

// Returns, in no particular order, some of `count` numbers from `first` on. They include those of
// all the regions that have stores.
pub fn Regions.numbers_among(self, first: u64, count: Size) -> List<u64> {
  claim every storage: Storage {
    if @are_in(storage) { are_distinct(result) }
  }

  claim every number in result { first <= number < first + count }
  claim every storage: Storage {
    if @are_in(storage) {
      every number: u64 {
        if first <= number < first + count and @entries(number) != [] { result.has(number) }
      }
    }
  }

  prove every storage: Storage {
    if @are_in(storage) {
      every number: u64 {
        @entries(number) == [] or @numbers().has(number) or @queued.has(number)
      }
    }
  }

  prove every storage: Storage {
    if @are_in(storage) { @has_table() }
  }

  // A range can reach trillions of regions, so this goes through whichever are fewer.
  if count <= @all.size + @queue.size {
    whole = List.filled_by(count, i => first + u64(i))
    prove every number: u64 {
      if first <= number < first + count { whole[number - first] == number and whole.has(number) }
    }

    return whole
  }

  var numbers = List<u64>()
  for at, number in @queued {
    invariant are_distinct(numbers)
    invariant if @has_table() {
      every other in numbers { not @numbers().has(other) }
    }

    invariant if @has_table() {
      every i in 0..at { @numbers().has(@queued[i]) or numbers.has(@queued[i]) }
    }

    if @slots[@slot_of(number)] == vacant { numbers.push_unique(number) }
  }

  spec unfiled_numbers = numbers
  for at, region in @all {
    invariant numbers == unfiled_numbers + @numbers()[..at]

    numbers.push(region.number)
  }

  numbers.into_filtered(number => number >= first and number - first < u64(count))
}

// Returns a region's slot, or the vacant one where it would go.
inline fn Regions.slot_of(self, number: u64) -> Int {
  claim 0 <= result < @slots.size and (@numbers().get(@slots[result]) else number) == number
  claim if @slots.size == 1 << @slot_bits and @all.size <= vacant {
    is_reached(@slots, hash(number, @slot_bits), result)
  }

  claim if @has_table() { (@slots[result] == vacant) == (not @numbers().has(number)) }

  var slot = hash(number, @slot_bits)
  spec home = slot
  while @all.get(@slots[slot]) is some(region) and region.number != number {
    invariant if @has_table() {
      every other, position in @slots {
        if @numbers().get(position) == number { not is_between(home, other, slot) }
      }
    }

    proof if @slots.size == 1 << @slot_bits { next_slot_wraps(slot, @slot_bits) }
    slot = (slot + 1) & (@slots.size - 1)
  }

  slot
}

inline fn hash(number: u64, bits: Int) -> Int {
  require 0 < bits < 64
  claim 0 <= result < 1 << bits

  Int((number *% 0x9e37_79b9_7f4a_7c15) >> (64 - bits))
}
