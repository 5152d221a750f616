// Finds the writes after which some of a region's bytes began or ceased to hold a value.
part of region

// Some of the entries in one batch of a chunk. Bit k stands for the one at `start + k`.
pub data Choice { chunk: Size, start: u16, lanes: u32 }

// How many chunks are worth giving to another core.
const stage_size = 96

// Adds cuts that divide the time between two others into stages of equal work, if it's long enough.
pub fn Timeline.divide(self, since: Stamp, until: Stamp, edit cuts: List<Stamp>) {
  if @region.closed.size <= stage_size { return }
  (start, end) = (@chunks_begun(since), @chunks_begun(until))
  stride = max(stage_size, (end - start).ceil_div(16))
  for number in start + stride..end by stride { cuts.push(@first_stamp(number)) }
}

// Returns the entries between two cuts after which an extent began or ceased to hold the wanted
// value. `held` is what it held at the first cut.
pub inline fn Timeline.changes(
  self,
  extent: Extent,
  since: Stamp,
  until: Stamp,
  edit held: [u8],
  wanted: [u8],
) -> List<Choice> {
  @find_changes(
    extent,
    since,
    until,
    held == wanted,
    (batch, lanes, _, known) => replay.on_bytes(
      @storage,
      batch,
      lanes,
      extent,
      edit held,
      wanted,
      known,
    ),
  )
}

// Does the same for a word of up to eight bytes.
pub inline fn Timeline.word_changes(
  self,
  word: Extent,
  since: Stamp,
  until: Stamp,
  before: u64,
  wanted: u64,
) -> List<Choice> {
  var held = before
  @find_changes(
    word,
    since,
    until,
    before == wanted,
    (batch, lanes, exact, known) => replay.on_word(
      @storage,
      batch,
      lanes,
      exact,
      word,
      edit held,
      wanted,
      known,
    ),
  )
}

// Gives `apply` each batch's writes to an extent, and those of them whose stores had just its
// bytes. It returns the ones after which the value was held. A chunk's writes are all found first,
// so that their payloads are loaded together.
inline fn Timeline.find_changes(
  self,
  extent: Extent,
  since: Stamp,
  until: Stamp,
  was_holding: Bool,
  apply: fn(Batch, u32, u32, ProofOnly<Replay>) -> u32,
) -> List<Choice> {
  var changes = List<Choice>(), is_holding = was_holding
  var writes = [u32(0); large_chunk / batch_size], exact = [u32(0); large_chunk / batch_size]
  known: ProofOnly<Replay> = proof_only(Replay { extent, entries: [], states: [], wanted: [] })
  var passed = empty_trail()
  _ = @each_chunk(extent, since, until, edit passed, (number, chunk, start, end) => {
    following = if end == chunk.size and number < @region.closed.size {
      @chunk(number + 1)
    } else {
      Chunk.unpacked([])
    }

    (first, last) = (start / batch_size, end.ceil_div(batch_size))
    for i in first..last {
      at = i * batch_size
      following.prefetch_batch(at)
      batch = chunk.batch(at)
      writes[i] = batch.overlapping(extent) & bits_between(start - at, end - at)
      exact[i] = writes[i] & batch.matching(extent) & ~batch.odd_tags()
      others = writes[i] & ~exact[i]
      each_bit(others, k => @storage.prefetch(@storage.contents(batch, k), extent.first))
    }

    for i in first..last {
      if writes[i] == 0 { continue }
      holding = apply(chunk.batch(i * batch_size), writes[i], exact[i], known)
      lanes = changes_among(writes[i], holding, edit is_holding, known)
      if lanes != 0 {
        changes.push(Choice { chunk: number, start: u16(i * batch_size), lanes })
      }
    }

    true
  })

  changes
}

pub inline fn Timeline.each_choice(self, choices: [Choice], visit: fn(Batch, u32)) {
  var i = 0
  while i < choices.size {
    number = choices[i].chunk
    chunk = @chunk(number)
    while i < choices.size and choices[i].chunk == number {
      chunk.prefetch_batch(choices[i].start + 8 * batch_size)
      visit(chunk.batch(choices[i].start), choices[i].lanes)
      i += 1
    }
  }
}
