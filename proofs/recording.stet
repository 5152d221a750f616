// Why the index always has just the stores that were recorded.
part of writehistory

spec fn Write.reaches(self, number: u64) -> Bool { @touches(number * region_size, region_size) }

// Whether an entry is the whole part of a store that's in a region.
spec fn stands_for(payloads: Payloads, number: u64, entry: Entry, store: Recorded) -> Bool {
  opaque
  start = store.write.address - number * region_size
  is_kept(payloads, entry)
    and store.write.is_made_of(payloads, number, entry)
    and store.write.reaches(number)
    and store.write.size == store.bytes.size
    and number < region_count
    and entry.shape.first() == max(start, 0)
    and entry.shape.last() + 1 == min(start + store.write.size, region_size)
    and meaning(payloads, entry).bytes
      == store.bytes[entry.shape.first() - start..entry.shape.last() + 1 - start]
}

spec fn Write.is_made_of(self, payloads: Payloads, number: u64, entry: Entry) -> Bool {
  Write { step, order, writer, address, size } = self
  is_part_of(payloads, number, entry, storage.Store { step, order, writer, address, size })
}

// Whether a region's entries stand for the stores that reached it, one for one.
spec fn stand_for(payloads: Payloads, number: u64, entries: [Entry], stores: [Recorded]) -> Bool {
  decreases stores.size

  store = stores.last() else return entries.size == 0
  earlier = stores[..stores.size - 1]
  if not store.write.reaches(number) { return stand_for(payloads, number, entries, earlier) }
  entry = entries.last() else return false
  stands_for(payloads, number, entry, store)
    and stand_for(payloads, number, entries[..entries.size - 1], earlier)
}

// A store that's in the index has a byte for each address that it touched.
proof fn stores_have_bytes(payloads: Payloads, number: u64, entries: [Entry], stores: [Recorded]) {
  require stand_for(payloads, number, entries, stores)
  decreases stores.size
  claim every store in stores {
    if store.write.reaches(number) { store.bytes.size == store.write.size }
  }

  store = stores.last() else return
  earlier = stores[..stores.size - 1]
  if store.write.reaches(number) {
    stores_have_bytes(payloads, number, entries[..entries.size - 1], earlier)
  } else {
    stores_have_bytes(payloads, number, entries, earlier)
  }
}

spec fn is_index_of(regions: Regions, storage: Storage, stores: [Recorded]) -> Bool {
  regions.are_in(storage) and every number: u64 {
    stand_for(storage.payloads, number, regions.entries(number), stores)
  }
}

spec fn are_recorded_before(stores: [Recorded], step: Int, order: Int) -> Bool {
  every store in stores {
    store.write.step < step or (store.write.step == step and store.write.order < order)
  }
}

// Whether the index has the earlier stores, and the next one in the regions below `end`.
spec fn is_filed_below(
  regions: Regions,
  storage: Storage,
  earlier: [Recorded],
  store: Recorded,
  end: Int,
) -> Bool {
  opaque
  regions.are_in(storage)
    and are_recorded_before(earlier, store.write.step, store.write.order)
    and every number: u64 {
      stand_for(
        storage.payloads,
        number,
        regions.entries(number),
        if number < end { earlier + [store] } else { earlier },
      )
    }
}

proof fn begin_filing(regions: Regions, storage: Storage, earlier: [Recorded], store: Recorded) {
  require is_index_of(regions, storage, earlier),
    are_recorded_before(earlier, store.write.step, store.write.order)
  claim is_filed_below(regions, storage, earlier, store, store.write.address / region_size)
}

proof fn end_filing(
  regions: Regions,
  storage: Storage,
  earlier: [Recorded],
  store: Recorded,
  end: Int,
) {
  require is_filed_below(regions, storage, earlier, store, end)
  require store.write.size == 0 or store.write.address + store.write.size <= end * region_size
  claim is_index_of(regions, storage, earlier + [store])
}

proof fn still_stand_for(
  before: Payloads,
  after: Payloads,
  number: u64,
  entries: [Entry],
  stores: [Recorded],
) {
  require after.extends(before), stand_for(before, number, entries, stores)
  decreases stores.size
  claim stand_for(after, number, entries, stores)

  if stores.last() is some(store) {
    if store.write.reaches(number) {
      meaning_stays(before, after, entries[entries.size - 1])
      still_stand_for(before, after, number, entries[..entries.size - 1], stores[..stores.size - 1])
    } else {
      still_stand_for(before, after, number, entries, stores[..stores.size - 1])
    }
  }
}

proof fn filing_goes_on(
  regions: Regions,
  before: Storage,
  after: Storage,
  earlier: [Recorded],
  store: Recorded,
  end: Int,
) {
  require is_filed_below(regions, before, earlier, store, end), after.only_adds_payloads_to(before)
  claim is_filed_below(regions, after, earlier, store, end)

  regions.stay_in(before, after)
  prove every number: u64 {
    stand_for(
      after.payloads,
      number,
      regions.entries(number),
      if number < end { earlier + [store] } else { earlier },
    )
  } by {
    still_stand_for(
      before.payloads,
      after.payloads,
      number,
      regions.entries(number),
      if number < end { earlier + [store] } else { earlier },
    )
  }
}

proof fn each_entry_has_a_store(
  payloads: Payloads,
  number: u64,
  entries: [Entry],
  stores: [Recorded],
) {
  require stand_for(payloads, number, entries, stores)
  decreases stores.size
  claim every entry in entries {
    any store in stores { stands_for(payloads, number, entry, store) }
  }

  if stores.last() is some(last) {
    each_entry_has_a_store(
      payloads,
      number,
      if last.write.reaches(number) { entries[..entries.size - 1] } else { entries },
      stores[..stores.size - 1],
    )
  }
}

proof fn entry_is_next(
  regions: Regions,
  storage: Storage,
  earlier: [Recorded],
  store: Recorded,
  number: u64,
  entry: Entry,
) {
  require is_filed_below(regions, storage, earlier, store, number),
    stands_for(storage.payloads, number, entry, store)
  claim regions.are_in(storage) and number < u64.max_value()
  claim are_in_order(storage.payloads, regions.entries(number) + [entry])
  claim stand_for(storage.payloads, number, regions.entries(number) + [entry], earlier + [store])

  each_entry_has_a_store(storage.payloads, number, regions.entries(number), earlier)
}

spec fn are_in_time_order(stores: [Recorded]) -> Bool {
  every j in 0..stores.size {
    every i in 0..j { stores[i].write.is_before(stores[j].write) }
  }
}

// Adds some stores of no bytes at one step. No answer depends on their writers or addresses.
spec fn with_empty_stores(stores: [Recorded], step: Step, order: Size, count: Size) -> [Recorded] {
  require order + count <= 1 << 56
  decreases count
  claim result.size == stores.size + count
  claim result.count(store => store.write.step == step)
    == stores.count(store => store.write.step == step) + count
  claim if are_recorded_before(stores, step, order) and are_in_time_order(stores) {
    are_recorded_before(result, step, order + count) and are_in_time_order(result)
  }

  if count == 0 { return stores }
  write = Write { step, order: order + count - 1, writer: 0, address: 0, size: 0 }
  with_empty_stores(stores, step, order, count - 1) + [Recorded { write, bytes: [] }]
}

// A store of no bytes reaches no region, so it has no entry.
proof fn empty_stores_need_no_entries(
  payloads: Payloads,
  number: u64,
  entries: [Entry],
  stores: [Recorded],
  step: Step,
  order: Size,
  count: Size,
) {
  require stand_for(payloads, number, entries, stores), order + count <= 1 << 56
  decreases count
  claim stand_for(payloads, number, entries, with_empty_stores(stores, step, order, count))

  if count > 0 {
    empty_stores_need_no_entries(payloads, number, entries, stores, step, order, count - 1)
  }
}
