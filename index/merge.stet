// Lists the stores again in the order in which they happened, by merging their regions' entries.
import ./chunk { Entry, low_bytes }
import ./regions { Regions }
import ./span { region_size, whole_region }
import ./storage { Stamp, Storage, Store, end_of_run }
import ./trail { empty_trail }

// How many of a region's entries are unpacked at a time.
const lookahead = 64

// A region's next few entries, of which the first `used` have been merged. `rest` is a cut that's
// before the others, or none if there are no more.
type Source { number: u64, entries: List<Entry> = [], used: Size = 0, rest: Stamp? }

// What a store wrote. Most of those of up to eight bytes come as words, which is much quicker.
pub type Written = word(u64) | bytes([u8])

// A source's position, and the stamp of its next entry.
data Turn { stamp: Stamp, position: Size }

inline fn is_sooner(one: Turn, other: Turn) -> Bool { one.stamp.is_before(other.stamp) }

// Visits each store from a cut on that has any bytes, oldest first. `numbers` has to have, once
// each, all the regions that those stores reached.
pub inline fn each_store(
  regions: Regions,
  storage: Storage,
  numbers: [u64],
  since: Stamp,
  visit: fn(Store, Written),
) {
  var sources = numbers.map(number => Source { number, rest: since }), turns = Heap<Turn>()
  for position in 0..sources.size {
    stamp = sources[position].next_stamp(regions, storage) else continue
    turns.push(Turn { stamp, position }, is_sooner)
  }

  // A store's pieces have the same stamp, so they come together, though in any order.
  var bytes = List<u8>(), gathered = 0
  while turns.peek()?.position is some(position) {
    edit source = sources[position]
    entry = source.entries[source.used]
    (store, extent) = (storage.store_of(source.number, entry), entry.shape.extent())
    contents = storage.contents_of(entry)
    if store.size <= 8 and extent.size() == store.size {
      visit(store, :word(contents.value & low_bytes[store.size]))
    } else {
      if bytes.size < store.size { bytes.grow_to(store.size, 0) }
      lead = Int(source.number * region_size + u64(extent.first) - store.address)
      storage.copy_into(contents, extent, edit bytes[lead..][..extent.size()])
      gathered += extent.size()
      if gathered == store.size {
        visit(store, :bytes(bytes[..store.size]))
        gathered = 0
      }
    }

    source.used += 1
    if source.next_stamp(regions, storage) is some(stamp) {
      turns.replace_first(Turn { stamp, position }, is_sooner)
    } else {
      turns.pop(is_sooner)
    }

    // A quiet region's entries have left the processor's cache by the time that its turn comes.
    for turn in turns.unordered().first_items(3) { sources[turn.position].prefetch() }
  }
}

inline fn Source.prefetch(self) {
  @entries.prefetch(@used)
  @entries.prefetch(@used + 2)
}

inline fn Source.next_stamp(edit self, regions: Regions, storage: Storage) -> Stamp? {
  if @used == @entries.size { @unpack(regions, storage) }
  storage.stamp_of(try @entries.get(@used))
}

simd fn Source.unpack(edit self, regions: Regions, storage: Storage) {
  @entries.clear()
  @used = 0
  since = @rest.take() else return
  regions.search(@number, storage, timeline => {
    var seen = empty_trail()
    _ = timeline.scan(whole_region, since, end_of_run, edit seen, (batch, k) => {
      entry = batch.entry(k)
      if @entries.size < lookahead { @entries.push(entry) } else { @rest = storage.stamp_of(entry) }
      @rest is none
    })
  })
}
