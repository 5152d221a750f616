// Finds "changes", which are the writes after which some of a region's bytes began or ceased to
// hold a value. Every store may be one, so they're returned as masks, and aren't unpacked.
part of region

// The changes in one batch of a chunk. Bit k of `lanes` is set if the entry at `start + k` is one.
pub data ChangeMask { chunk: Size, start: u16, lanes: u32 }

// How many chunks are worth giving to another core.
const stage_size = 96

// Adds cuts that divide the time between two others into stages of equal work, if it's long enough.
pub fn Timeline.divide(self, since: Stamp, until: Stamp, edit cuts: List<Stamp>) {
  spec is_sound = @is_valid() and old cuts == [since]

  claim if is_sound {
    are_stage_starts(@storage.payloads, @entries, cuts, since, until)
  }

  if @region.closed.size <= stage_size { return }
  (start, end) = (@chunks_begun(since), @chunks_begun(until))
  stride = max(stage_size, (end - start).ceil_div(16))
  for number in start + stride..end by stride {
    invariant if is_sound {
      are_stage_starts(@storage.payloads, @entries, cuts, since, until)
        and every cut in cuts { @position(cut) <= @start_of(number) }
    }

    proof if is_sound { @first_stamp_is_at_start(number) }
    cuts.push(@first_stamp(number))
  }
}

// Returns an extent's changes between two cuts, for the wanted value. `held` is what it held at the
// first cut.
pub inline fn Timeline.changes(
  self,
  extent: Extent,
  since: Stamp,
  until: Stamp,
  edit held: [u8],
  wanted: [u8],
  watch: ProofOnly<Watch>,
) -> List<ChangeMask> {
  spec is_sound = @is_watched(watch, extent)
    and watch.wanted == wanted
    and old held == watch.bytes(@position(since))

  claim if is_sound {
    watch.are_masked(result, @layout(), @position(since), @position(until))
  }

  var progress = @begin_progress(watch, since)
  @find_changes(
    extent,
    since,
    until,
    held == wanted,
    watch,
    edit progress,
    (batch, lanes, _, known) => {
      invariant if is_sound { progress.is_right and held == progress.bytes }

      replay.on_bytes(@storage, batch, lanes, extent, edit held, wanted, known)
    },
  )
}

// Does the same for a word of up to eight bytes.
pub inline fn Timeline.word_changes(
  self,
  word: Extent,
  since: Stamp,
  until: Stamp,
  before: u64,
  wanted: u64,
  watch: ProofOnly<Watch>,
) -> List<ChangeMask> {
  spec is_sound = @is_watched(watch, word)
    and is_word(wanted, watch.wanted)
    and watch.wanted.size == word.size()
    and is_word(before, watch.bytes(@position(since)))

  claim if is_sound {
    watch.are_masked(result, @layout(), @position(since), @position(until))
  }

  proof if is_sound {
    replay.words_compare_as_bytes(before, watch.bytes(@position(since)), wanted, watch.wanted)
  }

  var held = before, progress = @begin_progress(watch, since)
  @find_changes(
    word,
    since,
    until,
    before == wanted,
    watch,
    edit progress,
    (batch, lanes, exact, known) => {
      invariant if is_sound { progress.is_right and is_word(held, progress.bytes) }

      replay.on_word(@storage, batch, lanes, exact, word, edit held, wanted, known)
    },
  )
}

// Gives `apply` each batch's writes to an extent, and those of them whose stores had just its
// bytes. It returns the ones after which the value was held. A chunk's writes are all found first,
// so that their payloads are loaded together.
inline fn Timeline.find_changes(
  self,
  extent: Extent,
  since: Stamp,
  until: Stamp,
  was_holding: Bool,
  watch: ProofOnly<Watch>,
  edit progress: ProofOnly<Progress>,
  apply: fn(Batch, u32, u32, ProofOnly<Replay>) -> u32,
) -> List<ChangeMask> {
  spec from = @position(since)
  spec is_sound = @is_watched(watch, extent)
    and (old progress).bytes == watch.bytes(from)
    and was_holding == watch.holds(from)

  claim if is_sound and progress.is_right {
    watch.are_masked(result, @layout(), from, @position(until))
  }

  var masks = List<ChangeMask>(), is_holding = was_holding, passed = empty_trail()
  var writes = [u32(0); large_chunk / batch_size], exact = [u32(0); large_chunk / batch_size]
  spec var reached = from
  _ = @each_chunk(extent, since, until, edit passed, (number, chunk, start, end) => {
    invariant if is_sound {
      watch.is_reached(progress, masks, is_holding, @layout(), from, reached)
    }

    @find_writes(number, chunk, start, end, extent, edit writes, edit exact)
    spec low = @start_between(number, since, until)
    spec high = @start_between(number + 1, since, until)
    proof if is_sound { watch.same_writes_same_state(from, reached, low) }
    for i in start / batch_size..end.ceil_div(batch_size) {
      invariant if is_sound {
        watch.is_reached(
          progress,
          masks,
          is_holding,
          @layout(),
          from,
          clamped(@start_of(number) + i * batch_size, low, high),
        )
      }

      spec at = @start_of(number) + i * batch_size
      proof if is_sound {
        @lanes_are_writes(watch, number, chunk, writes[i], exact[i], i * batch_size, since, until)
      }

      proof if is_sound { watch.replay_skips_others(writes[i], at, low, high) }
      if writes[i] == 0 {
        proof if is_sound { watch.no_writes_same_state(at, from, low, high) }
        continue
      }

      batch = chunk.batch(i * batch_size)
      known = @watch_batch(watch, number, i, since, until)
      proof if is_sound { watch.replay_is_of(batch, writes[i], at, low, high) }

      prove if is_sound { known.state(0) == progress.bytes }
      holding = apply(batch, writes[i], exact[i], known)
      note_progress(edit progress, known, writes[i], holding)
      lanes = changes_among(writes[i], holding, edit is_holding, known)
      mask = ChangeMask { chunk: number, start: u16(i * batch_size), lanes }
      proof if is_sound and progress.is_right {
        watch.mask_is_added(masks, mask, @layout(), from, low, high)
      }

      if lanes != 0 { masks.push(mask) }
    }

    spec reached = high
    true
  })

  proof if is_sound {
    watch.same_writes_same_state(from, reached, max(from, @position(until)))
  }

  masks
}

// Finds the writes and the exact ones for each batch that has entries in `start..end`.
inline fn Timeline.find_writes(
  self,
  number: Size,
  chunk: Chunk,
  start: Index,
  end: Index,
  extent: Extent,
  edit writes: [u32],
  edit exact: [u32],
) {
  spec is_sound = chunk.is_valid() and end <= chunk.size

  claim if is_sound {
    every i in start / batch_size..(end + 31) / batch_size {
      i < min(writes.size, exact.size)
        and are_lanes(writes[i], exact[i], chunk.entries(), i * batch_size, start, end, extent)
    }
  }

  following = if end == chunk.size and number < @region.closed.size {
    @chunk(number + 1)
  } else {
    Chunk.unpacked([])
  }

  for i in start / batch_size..end.ceil_div(batch_size) {
    invariant if is_sound {
      every j in start / batch_size..i {
        j < min(writes.size, exact.size)
          and are_lanes(writes[j], exact[j], chunk.entries(), j * batch_size, start, end, extent)
      }
    }

    at = i * batch_size
    following.prefetch_batch(at)
    batch = chunk.batch(at)
    writes[i] = batch.overlapping(extent) & bits_between(start - at, end - at)
    exact[i] = writes[i] & batch.matching(extent) & ~batch.odd_tags()

    others = writes[i] & ~exact[i]
    each_bit(others, k => @storage.prefetch(@storage.contents(batch, k), extent.first))
  }
}

// Visits each mask's batch and lanes. For proofs, `done` counts the lanes that have been visited.
// A busy word has many masks in each chunk, so this only finds their chunk once.
pub inline fn Timeline.each_mask(
  self,
  masks: [ChangeMask],
  wanted: Trail,
  edit done: ProofOnly<Count>,
  visit: fn(Batch, u32, ProofOnly<Count>),
) {
  spec is_sound =
    @is_valid() and are_masks_of(masks, wanted, @entries, @layout()) and (old done).size == 0

  claim if is_sound { done.size == wanted.size }

  proof if is_sound { masks_are_counted(masks, wanted, @entries, @layout()) }
  var i = 0
  while i < masks.size {
    invariant if is_sound { done.size == change_count(masks[..i]) }

    number = masks[i].chunk
    proof if is_sound { @mask_is_in_chunk(masks, i, wanted) }
    chunk = @chunk(number)
    while i < masks.size and masks[i].chunk == number {
      invariant if is_sound { done.size == change_count(masks[..i]) }

      visit(@batch_in(chunk, masks, i, wanted), masks[i].lanes, done)
      done = proof_only(Count { size: done.size + lane_count(masks[i].lanes) })
      i += 1
    }
  }
}

// Returns the batch of one of some masks.
pub inline fn Timeline.batch_of(self, masks: [ChangeMask], i: Size, wanted: Trail) -> Batch {
  spec is_sound = @is_valid() and are_masks_of(masks, wanted, @entries, @layout())

  claim i < masks.size
  claim if is_sound {
    are_next(result, masks[i].lanes, wanted, change_count(masks[..i]))
  }

  number = masks[i].chunk

  // The timeline has that chunk.
  proof if is_sound { @mask_is_in_chunk(masks, i, wanted) }
  chunk = @chunk(number)
  @batch_in(chunk, masks, i, wanted)
}

// Does the same, given the mask's chunk, and starts to load a later batch.
inline fn Timeline.batch_in(
  self,
  chunk: Chunk,
  masks: [ChangeMask],
  i: Size,
  _wanted: Trail,
) -> Batch {
  spec is_sound = are_masks_of(masks, _wanted, @entries, @layout())
    and i < masks.size
    and @is_chunk(masks[i].chunk, chunk)

  claim if is_sound {
    are_next(result, masks[i].lanes, _wanted, change_count(masks[..i]))
  }

  chunk.prefetch_batch(masks[i].start + 8 * batch_size)
  batch = chunk.batch(masks[i].start)
  proof if is_sound {
    @mask_is_in_chunk(masks, i, _wanted)
    @mask_is_next(masks, i, _wanted, chunk, batch)
  }

  batch
}
