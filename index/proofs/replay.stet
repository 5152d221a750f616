// Lemmas about the states of a replay.
part of replay

spec fn follows(states: u64, writes: u32, holding: u32, k: Int) -> Bool {
  has_bit(states, k + 1)
    == if has_bit32(writes, k) { has_bit32(holding, k) } else { has_bit(states, k) }
}

proof fn carries_are_states(writes: u32, holding: u32, was_holding: Bool, carried: u64) {
  require carried == u64(~writes) + 2 * u64(holding) + u64(was_holding)
  require every k in 0..32 { has_bit32(writes, k) or not has_bit32(holding, k) }

  spec states = carried ^ u64(~writes)
  claim has_bit(states, 0) == was_holding and has_bit(states, 32) == (carried >> 32 != 0) by bits
  claim every k in 0..32 { follows(states, writes, holding, k) } by bits
  claim every k in 0..32 {
    has_bit32((u32.wrap(carried) & writes) ^ holding, k)
      == (has_bit(states, k) != has_bit(states, k + 1))
  } by bits
}

proof fn Replay.states_follow(self, writes: u32, holding: u32, states: u64, end: Int) {
  require @skips_others(writes), @are_holding(holding, writes, batch_size), 0 <= end <= batch_size
  require has_bit(states, 0) == (@state(0) == @wanted),
    every k in 0..32 { follows(states, writes, holding, k) }
  claim every k in 0..=end { has_bit(states, k) == (@state(k) == @wanted) }

  if end > 0 { @states_follow(writes, holding, states, end - 1) }
}

proof fn Replay.gap_changes_nothing(self, lanes: u32, start: Int, end: Int) {
  require @skips_others(lanes),
    0 <= start <= end <= batch_size,
    every k in start..end { not has_bit32(lanes, k) }
  decreases end
  claim @state(end) == @state(start)

  if start < end { @gap_changes_nothing(lanes, start, end - 1) }
}

pub proof fn words_compare_as_bytes(one: u64, bytes: [u8], other: u64, other_bytes: [u8]) {
  require is_word(one, bytes), is_word(other, other_bytes), bytes.size == other_bytes.size
  claim (one == other) == (bytes == other_bytes)
}

proof fn word_follows(
  payloads: Payloads,
  word: Extent,
  before: [u8],
  entry: Entry,
  after: [u8],
  earlier: u64,
  later: u64,
) {
  require is_applied(payloads, word, before, entry, after), is_word(earlier, before)
  require every k in 0..8 {
    byte_of(later, k)
      == if k < word.size() {
        byte_from(payloads, entry, word.first + k) else byte_of(earlier, k)
      } else {
        byte_of(earlier, k)
      }
  }

  claim is_word(later, after)
}
