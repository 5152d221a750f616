// Why the table and the queue lose no entry.
part of regions

spec fn entries_for(added: SpecMap<u64, Added>, number: u64) -> [Entry] {
  if added.get(number) is some(found) { found.entries } else { [] }
}

spec fn Regions.numbers(self) -> [u64] { @all.map(region => region.number) }

// Whether a slot is in `start..end`, which may wrap around.
spec fn is_between(start: Int, slot: Int, end: Int) -> Bool {
  if start <= end { start <= slot < end } else { slot >= start or slot < end }
}

spec fn is_reached(slots: [u32], home: Int, slot: Int) -> Bool {
  every other, position in slots {
    if is_between(home, other, slot) { position != vacant }
  }
}

spec fn is_found(slots: [u32], home: Int, position: Int) -> Bool {
  any slot in 0..slots.size { slots[slot] == position and is_reached(slots, home, slot) }
}

spec fn are_distinct(numbers: [u64]) -> Bool {
  every j in 0..numbers.size {
    every i in 0..j { numbers[i] != numbers[j] }
  }
}

// Whether probing finds each of the first `count` numbers.
spec fn is_table(slots: [u32], bits: Int, numbers: [u64], count: Int) -> Bool {
  opaque

  claim if result {
    0 < bits < 64
      and slots.size == 1 << bits
      and 0 <= count <= numbers.size <= vacant
      and are_distinct(numbers)
      and every position in slots { position == vacant or position < count }
  }

  0 < bits < 64
    and slots.size == 1 << bits
    and 0 <= count <= numbers.size <= vacant
    and are_distinct(numbers)
    and (every position in slots { position == vacant or position < count })
    and every position in 0..count { is_found(slots, hash(numbers[position], bits), position) }
}

spec fn Regions.has_table(self) -> Bool { is_table(@slots, @slot_bits, @numbers(), @all.size) }

proof fn next_slot_wraps(slot: Size, bits: Size) {
  require 0 < bits <= 56, slot < 1 << bits
  claim (slot + 1) & ((1 << bits) - 1) == if slot + 1 == 1 << bits { 0 } else { slot + 1 }
}

proof fn table_takes(slots: [u32], bits: Int, numbers: [u64], later: [u64], count: Int, slot: Int) {
  require is_table(slots, bits, numbers, count), numbers.is_prefix_of(later), are_distinct(later)
  require count < later.size <= vacant, 0 <= slot < slots.size, slots[slot] == vacant
  require is_reached(slots, hash(later[count], bits), slot)
  claim is_table(slots.with_item_at(slot, u32(count)), bits, later, count + 1)
}

// A region's entries in `start..end` of the queue.
spec fn waiting(queue: [Entry], queued: [u64], number: u64, start: Int, end: Int) -> [Entry] {
  decreases end - start
  claim result == [] or queued.has(number)

  if not (0 <= start < end <= min(queue.size, queued.size)) { return [] }
  waiting(queue, queued, number, start, end - 1)
    + if queued[end - 1] == number { [queue[end - 1]] } else { [] }
}

spec fn Regions.waiting_from(self, start: Int, number: u64) -> [Entry] {
  waiting(@queue, @queued, number, start, @queue.size)
}

proof fn first_waits(queue: [Entry], queued: [u64], number: u64, start: Int, end: Int) {
  require 0 <= start < end <= min(queue.size, queued.size)
  decreases end - start
  claim waiting(queue, queued, number, start, end)
    == (if queued[start] == number { [queue[start]] } else { [] })
      + waiting(queue, queued, number, start + 1, end)

  if start + 1 < end { first_waits(queue, queued, number, start, end - 1) }
}

proof fn Regions.none_wait_before(self, start: Int, number: u64) {
  require 0 <= start <= @queue.size,
    @queue.size == @queued.size,
    every i in 0..start { @queued[i] != number }
  claim @waiting_from(0, number) == @waiting_from(start, number)

  if start > 0 {
    @none_wait_before(start - 1, number)
    first_waits(@queue, @queued, number, start - 1, @queue.size)
  }
}

proof fn Regions.still_wait(self, later: Regions, number: u64, end: Int) {
  require @queue.is_prefix_of(later.queue),
    @queued.is_prefix_of(later.queued),
    0 <= end <= min(@queue.size, @queued.size)
  claim waiting(later.queue, later.queued, number, 0, end)
    == waiting(@queue, @queued, number, 0, end)

  if end > 0 { @still_wait(later, number, end - 1) }
}

// Whether a region has filed all of its entries but some that are waiting.
spec fn lacks_only(region: Region, rest: [Entry], all: [Entry], storage: Storage) -> Bool {
  opaque
  region.is_start_of(all, storage) and all[region.count()..] == rest
}

// Whether that's so of every region, when the first `done` of the queue have been filed.
spec fn Regions.are_filed(self, done: Int, storage: Storage) -> Bool {
  every region in @all {
    lacks_only(region, @waiting_from(done, region.number), @entries(region.number), storage)
  }
}

spec fn Regions.is_consistent(self, storage: Storage) -> Bool {
  @queue.size == @queued.size
    and @has_table()
    and @are_filed(0, storage)
    and (every busy in @busy {
      busy.number == u64.max_value() or @numbers().get(busy.position) == busy.number
    })
    and (every number: u64 { are_in_order(storage.payloads, @entries(number)) })
    and every number: u64 {
      @numbers().has(number) or @entries(number) == @waiting_from(0, number)
    }
}

spec fn Regions.has_same_queue(self, earlier: Regions) -> Bool {
  identical(@added, earlier.added)
    and @queue == earlier.queue
    and @queued == earlier.queued
    and @busy == earlier.busy
}

spec fn Regions.has_one_more(self, earlier: Regions, number: u64, first: Stamp) -> Bool {
  @all.last() is some(last)
    and last.is_new(first)
    and last.number == number
    and identical(@all, earlier.all + [last])
    and @numbers() == earlier.numbers() + [number]
}

// Whether the region at a position has filed one more entry, and the others are as they were.
spec fn Regions.has_filed_one(
  self,
  earlier: Regions,
  position: Int,
  before: Storage,
  after: Storage,
) -> Bool {
  region = @all.get(position) else return false
  old_region = earlier.all.get(position) else return false
  identical(@all, earlier.all.with_item_at(position, region))
    and region.number == old_region.number
    and @queue == earlier.queue
    and @queued == earlier.queued
    and region.only_files(before, after)
    and region.is_start_of(@entries(region.number), after)
    and region.count() == old_region.count() + 1
}

spec fn Regions.has_added(self, earlier: Regions, number: u64, entry: Entry) -> Bool {
  @slots == earlier.slots
    and @slot_bits == earlier.slot_bits
    and @busy == earlier.busy
    and @entries(number) == earlier.entries(number) + [entry]
    and every other: u64 { other == number or @entries(other) == earlier.entries(other) }
}

proof fn still_lacks_only(
  region: Region,
  rest: [Entry],
  all: [Entry],
  before: Storage,
  after: Storage,
  other: u64?,
) {
  require lacks_only(region, rest, all, before),
    after.extends(before, other),
    other != region.number
  claim lacks_only(region, rest, all, after)

  region.stays_filed(all, before, after, other)
}

proof fn Regions.busy_region_awaits(self, number: u64, entry: Entry, storage: Storage) {
  require @are_in(storage),
    number < u64.max_value(),
    @busy[hash(number, busy_bits)].number == number
  require are_in_order(storage.payloads, @entries(number) + [entry])
  claim @all.get(@busy[hash(number, busy_bits)].position) is some(region)
    and region.number == number
    and region.is_start_of(@entries(number) + [entry], storage)
    and region.count() == @entries(number).size
  claim @waiting_from(0, number) == []
}

proof fn Regions.add_to_busy(
  self,
  later: Regions,
  number: u64,
  entry: Entry,
  before: Storage,
  after: Storage,
) {
  require @are_in(before), number < u64.max_value(), @busy[hash(number, busy_bits)].number == number
  require are_in_order(before.payloads, @entries(number) + [entry]),
    later.has_added(self, number, entry)
  require later.has_filed_one(self, @busy[hash(number, busy_bits)].position, before, after)
  claim later.are_in(after)

  @busy_region_awaits(number, entry, before)
  prove later.numbers() == @numbers()
  prove every at, region in later.all {
    lacks_only(region, later.waiting_from(0, region.number), later.entries(region.number), after)
  } by {
    if at != @busy[hash(number, busy_bits)].position {
      still_lacks_only(
        region,
        @waiting_from(0, region.number),
        @entries(region.number),
        before,
        after,
        number,
      )
    }
  }
}

proof fn Regions.add_to_queue(self, later: Regions, number: u64, entry: Entry, storage: Storage) {
  require @are_in(storage), @busy[hash(number, busy_bits)].number != number
  require are_in_order(storage.payloads, @entries(number) + [entry]),
    later.has_added(self, number, entry)
  require identical(later.all, @all),
    later.queue == @queue + [entry],
    later.queued == @queued + [number]
  claim later.is_consistent(storage) and later.are_in(storage)

  prove every other: u64 {
    later.waiting_from(0, other)
      == @waiting_from(0, other) + if other == number { [entry] } else { [] }
  } by {
    @still_wait(later, other, @queue.size)
  }

  prove every region in @all {
    lacks_only(region, later.waiting_from(0, region.number), later.entries(region.number), storage)
  } by {
    if region.number == number { region.awaits(@entries(number), entry, storage) }
  }
}

proof fn Regions.add_region(self, later: Regions, at: Int, first: Stamp, storage: Storage) {
  require @is_consistent(storage), 0 <= at < @queue.size, not @numbers().has(@queued[at])
  require every i in 0..at { @queued[i] != @queued[at] }
  require if is_kept(storage.payloads, @queue[at]) {
    has_stamp(storage.payloads, @queue[at], first)
  }

  require later.has_same_queue(self),
    later.has_one_more(self, @queued[at], first),
    later.has_table()
  claim later.is_consistent(storage)

  number = @queued[at]
  @none_wait_before(at, number)
  first_waits(@queue, @queued, number, at, @queue.size)
  later.all[@all.size].starts_empty(first, @entries(number), storage)
}

spec fn Regions.is_next(self, done: Int, position: Int, storage: Storage) -> Bool {
  @are_filed(done, storage)
    and 0 <= done < @queue.size
    and @queue.size == @queued.size
    and @numbers().get(position) == @queued[done]
    and are_distinct(@numbers())
}

proof fn Regions.file_next(
  self,
  later: Regions,
  done: Int,
  position: Int,
  before: Storage,
  after: Storage,
) {
  require @is_next(done, position, before),
    later.has_filed_one(self, position, before, after),
    identical(later.added, @added)
  claim later.are_filed(done + 1, after)

  prove every at, region in later.all {
    lacks_only(region, @waiting_from(done + 1, region.number), @entries(region.number), after)
  } by {
    if at != position {
      first_waits(@queue, @queued, region.number, done, @queue.size)
      still_lacks_only(
        region,
        @waiting_from(done, region.number),
        @entries(region.number),
        before,
        after,
        @queued[done],
      )
    }
  }
}

pub proof fn Regions.stay_in(self, before: Storage, after: Storage) {
  require @are_in(before), after.only_adds_payloads_to(before)
  claim @are_in(after)

  prove every number: u64 { are_in_order(after.payloads, @entries(number)) } by {
    order_stays(before.payloads, after.payloads, @entries(number))
  }

  prove every region in @all {
    lacks_only(region, @waiting_from(0, region.number), @entries(region.number), after)
  } by {
    still_lacks_only(
      region,
      @waiting_from(0, region.number),
      @entries(region.number),
      before,
      after,
      none,
    )
  }
}

proof fn Regions.search_finds_all(
  self,
  number: u64,
  position: Int,
  region: Region,
  storage: Storage,
) {
  require @is_consistent(storage)
  require if @all.get(position) is some(found) {
    identical(found, region) and region.number == number
  } else {
    not @numbers().has(number) and region.is_new(Stamp { step: 0, order: 0 })
  }

  spec open = region.open() + @waiting_from(0, number)
  claim if open == [] {
    @entries(number) == []
  } else {
    region.goes_on_with(open, @entries(number), storage)
  }
}
