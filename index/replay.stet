// Replays one batch's writes to an extent, to find those after which it held a wanted value.
part proofs/replay

import ./chunk { Batch, Entry, batch_size, highest, set_bit, take_lowest }
import ./payloads { Payloads }
import ./span { Extent }
import ./storage { Storage, byte_from, is_kept, same_bytes_are_equal, short_value_is_its_bytes }

// What proofs know of a batch. Item k of `states` is what the extent held before lane k's write.
pub spec data Replay {
  extent: Extent,
  entries: List<Entry>,
  states: List<List<u8>>,
  wanted: List<u8>,
}

pub spec fn Replay.state(self, k: Int) -> [u8] {
  if @states.get(k) is some(bytes) { bytes } else { [] }
}

pub spec fn is_applied(
  payloads: Payloads,
  extent: Extent,
  before: [u8],
  entry: Entry,
  after: [u8],
) -> Bool {
  is_kept(payloads, entry)
    and before.size == extent.size()
    and after.size == extent.size()
    and every i, byte in after {
      byte == (byte_from(payloads, entry, extent.first + i) else before[i])
    }
}

pub spec fn Replay.is_of(self, payloads: Payloads, batch: Batch, lanes: u32) -> Bool {
  @skips_others(lanes) and every k in 0..batch_size {
    if has_bit32(lanes, k) {
      @entries.get(k) is some(entry)
        and batch.has(k, entry)
        and is_applied(payloads, @extent, @state(k), entry, @state(k + 1))
    }
  }
}

pub spec fn Replay.skips_others(self, lanes: u32) -> Bool {
  opaque
  every k in 0..batch_size { has_bit32(lanes, k) or @state(k + 1) == @state(k) }
}

// Whether an entry's store had just the bytes of an extent.
pub spec fn is_exact(entry: Entry, extent: Extent) -> Bool {
  entry.shape.first() == extent.first
    and entry.shape.last() == extent.last
    and entry.shape.tag() % 2 == 0
}

// Whether a mask has just those lanes below `end` after which the value was held.
pub spec fn Replay.are_holding(self, holding: u32, lanes: u32, end: Int) -> Bool {
  every k in 0..batch_size {
    has_bit32(holding, k) == (k < end and has_bit32(lanes, k) and @state(k + 1) == @wanted)
  }
}

pub spec fn is_word(word: u64, bytes: [u8]) -> Bool {
  bytes.size <= 8 and every k in 0..8 { byte_of(word, k) == (bytes.get(k) else 0) }
}

spec fn are_from(rest: u32, lanes: u32, start: Int) -> Bool {
  0 <= start <= batch_size
    and every k in 0..batch_size { has_bit32(rest, k) == (k >= start and has_bit32(lanes, k)) }
}

// Applies some lanes' writes to `held`, and returns those after which it was the wanted value.
pub inline fn on_bytes(
  storage: Storage,
  batch: Batch,
  lanes: u32,
  extent: Extent,
  edit held: [u8],
  wanted: [u8],
  _replay: ProofOnly<Replay>,
) -> u32 {
  spec is_sound = _replay.is_of(storage.payloads, batch, lanes)
    and _replay.extent == extent
    and _replay.wanted == wanted
    and old held == _replay.state(0)

  claim if is_sound {
    _replay.are_holding(result, lanes, batch_size) and held == _replay.state(batch_size)
  }

  var holding: u32 = 0, rest = lanes
  spec var reached = 0
  while rest != 0 {
    invariant are_from(rest, lanes, reached)
    invariant if is_sound {
      _replay.are_holding(holding, lanes, reached) and held == _replay.state(reached)
    }

    k = take_lowest(edit rest)
    proof if is_sound { _replay.gap_changes_nothing(lanes, reached, k) }
    storage.copy_into(storage.contents(batch, k), extent, edit held)
    prove if is_sound { held == _replay.state(k + 1) }
    set_bit(edit holding, k, held == wanted)
    spec reached = k + 1
  }

  proof if is_sound { _replay.gap_changes_nothing(lanes, reached, batch_size) }
  holding
}

// Does the same for a word of up to eight bytes. The stores of the `exact` lanes had just its
// bytes.
pub inline fn on_word(
  storage: Storage,
  batch: Batch,
  lanes: u32,
  exact: u32,
  word: Extent,
  edit held: u64,
  wanted: u64,
  _replay: ProofOnly<Replay>,
) -> u32 {
  spec is_sound = _replay.is_of(storage.payloads, batch, lanes)
    and _replay.extent == word
    and is_word(wanted, _replay.wanted)
    and _replay.wanted.size == word.size()
    and is_word(old held, _replay.state(0))
    and every k, entry in _replay.entries { not has_bit32(exact, k) or is_exact(entry, word) }

  claim if is_sound {
    _replay.are_holding(result, lanes, batch_size) and is_word(held, _replay.state(batch_size))
  }

  if exact == lanes {
    prove every k, entry in _replay.entries {
      if is_sound and has_bit32(lanes, k) {
        is_word(entry.value, _replay.state(k + 1))
          and (entry.value == wanted) == (_replay.state(k + 1) == _replay.wanted)
      }
    } by {
      short_value_is_its_bytes(storage.payloads, entry)
      words_compare_as_bytes(entry.value, _replay.state(k + 1), wanted, _replay.wanted)
    }

    last = highest(lanes)
    held = batch.value(last)
    proof if is_sound { _replay.gap_changes_nothing(lanes, last + 1, batch_size) }
    return batch.having_value(lanes, wanted)
  }

  var holding: u32 = 0, rest = lanes
  spec var reached = 0
  while rest != 0 {
    invariant are_from(rest, lanes, reached)
    invariant if is_sound {
      _replay.are_holding(holding, lanes, reached) and is_word(held, _replay.state(reached))
    }

    k = take_lowest(edit rest)
    proof if is_sound { _replay.gap_changes_nothing(lanes, reached, k) }
    (bits, mask) = storage.bits_in(storage.contents(batch, k), word)
    spec earlier = held
    held = overwritten(held, bits, mask)
    proof if is_sound {
      word_follows(
        storage.payloads,
        word,
        _replay.state(k),
        _replay.entries[k],
        _replay.state(k + 1),
        earlier,
        held,
      )
      words_compare_as_bytes(held, _replay.state(k + 1), wanted, _replay.wanted)
    }

    set_bit(edit holding, k, held == wanted)
    spec reached = k + 1
  }

  proof if is_sound { _replay.gap_changes_nothing(lanes, reached, batch_size) }
  holding
}

inline fn overwritten(word: u64, bits: u64, mask: u64) -> u64 {
  claim every k in 0..8 {
    if byte_of(mask, k) == 0xff { byte_of(result, k) == byte_of(bits, k) }
  }

  claim every k in 0..8 {
    if byte_of(mask, k) == 0 and byte_of(bits, k) == 0 { byte_of(result, k) == byte_of(word, k) }
  }

  (word & ~mask) | bits
}

// Returns the writes whose bit in `holding` differs from that of the write before. `is_holding` is
// the bit before the first, and becomes that of the last.
pub inline fn changes_among(
  writes: u32,
  holding: u32,
  edit is_holding: Bool,
  _replay: ProofOnly<Replay>,
) -> u32 {
  spec is_sound = _replay.skips_others(writes)
    and _replay.are_holding(holding, writes, batch_size)
    and old is_holding == (_replay.state(0) == _replay.wanted)

  claim if is_sound { is_holding == (_replay.state(batch_size) == _replay.wanted) }
  claim if is_sound {
    every k in 0..batch_size {
      has_bit32(result, k)
        == ((_replay.state(k) == _replay.wanted) != (_replay.state(k + 1) == _replay.wanted))
    }
  }

  // The sum carries each write's bit across the gap to the next write.
  carried = u64(~writes) + 2 * u64(holding) + u64(is_holding)
  proof if is_sound {
    carries_are_states(writes, holding, is_holding, carried)
    _replay.states_follow(writes, holding, carried ^ u64(~writes), batch_size)
  }

  is_holding = carried >> 32 != 0
  (u32.wrap(carried) & writes) ^ holding
}
