// Finds the periods for which one piece held a value. tracks.stet combines several pieces.
//
// A "change" is a write after which the piece began or ceased to hold the value, so its changes
// begin and end its periods in turn. The index finds them as a mask for each batch of entries, and
// they're then unpacked into writes.
part of writehistory

// A piece's changes between two cuts, and whether it held the value at the first.
type Changes { was_holding: Bool, masks: List<ChangeMask> }

fn Changes.count(self) -> Size {
  claim result == change_count(@masks)

  @masks.sum(mask => mask.lanes.count_ones())
}

fn Changes.periods_begun(self) -> Size {
  claim result == (change_count(@masks) + Int(not @was_holding)) / 2

  (@count() + Int(not @was_holding)) / 2
}

// How far a stage's periods have been filled in. `count` counts those that have begun.
data Filling { earlier_end: Write?, count: Int, is_holding: Bool }

// Returns the periods between two cuts for which a piece held a value.
fn History.periods_of_piece(
  self,
  piece: Piece,
  value: [u8],
  start: Stamp,
  end: Stamp,
) -> List<Period> {
  proved require value.size == piece.extent.size()
  claim @are_periods_between(result, start_of(piece), value, start, end)

  (stages, plan) = @stages(piece, value, start, end)
  found = @join_stages(piece, stages, plan)
  proof @changes_are_stores(piece, value, start, end)
  proof @periods_take_turns(piece, value, start, end, found)
  prove every cut: Stamp {
    if is_in_window(cut, start, end) { cover(found, cut) == @holds_by(start_of(piece), value, cut) }
  } by {
    @periods_cover(piece, value, start, end, found, cut)
  }

  found
}

// Finds a piece's changes. A long search is divided into stages, which run on several cores.
fn History.stages(
  self,
  piece: Piece,
  value: [u8],
  start: Stamp,
  end: Stamp,
) -> (List<Changes>, ProofOnly<Plan>) {
  proved require value.size == piece.extent.size()
  claim result.0.size > 0 and @are_stages(piece, result.0, result.1)
  claim identical(result.1.known, @known_between(piece, value, start, end))

  var cuts: List<Stamp> = [start]
  @regions.search(piece.region, @storage, timeline => timeline.divide(start, end, edit cuts))
  prove region.are_stage_starts(@storage.payloads, @regions.entries(piece.region), cuts, start, end)
  spec starts = cuts
  cuts.push(end)
  stages = parallel.filled_by(cuts.size - 1, i => @changes(piece, value, cuts[i], cuts[i + 1]))
  proof @stages_follow_plan(piece, value, starts, end, stages)
  (stages, proof_only(@plan(piece, value, cuts)))
}

// Returns the periods that some stages' changes make. The first and the last may have an open end.
inline fn History.join_stages(
  self,
  piece: Piece,
  stages: [Changes],
  plan: ProofOnly<Plan>,
) -> List<Period> {
  proved require @are_stages(piece, stages, plan)
  claim plan.known.are_all_in(result)

  // Each stage fills in the periods that begin in it.
  var bounds: List<Int> = [Int(stages[0].was_holding)]
  for i, stage in stages {
    invariant bounds.size == i + 1 and every j, bound in bounds { bound == plan.bound(j) }

    bounds.push(bounds[i] + stage.periods_begun())
  }

  var found = List.filled(bounds[stages.size], Period { began_by: none, ended_by: none })
  earlier_ends = parallel.map_parts(edit found, bounds, (i, edit periods) => {
    invariant plan.are_begun(found, i)

    @describe_changes(piece, stages[i], edit periods, entries_of_stage(plan, i))
  })

  prove every i, write in earlier_ends { plan.is_earlier_end(write, i) }
  for i, write in earlier_ends {
    invariant found.size == plan.bound(stages.size)
      and every at, period in found { plan.is_nearly_made(period, at, i) }

    if write is not none { found[bounds[i] - 1].ended_by = write }
  }

  found
}

simd fn History.changes(self, piece: Piece, value: [u8], since: Stamp, until: Stamp) -> Changes {
  claim if value.size == piece.extent.size() { @are_changes(result, piece, value, since, until) }

  watch: ProofOnly<Watch> = proof_only(@watch(piece, value))
  proof @watch_is_right(piece, value, since)
  var masks = List<ChangeMask>()
  if value.size <= 8 {
    (held, wanted) = (@word_in(piece, since), value.load_le64_padded())
    proof if value.size == piece.extent.size() {
      words_compare_as_bytes(held, watch.bytes(watch.position(since)), wanted, value)
    }

    @regions.search(piece.region, @storage, timeline => {
      masks = timeline.word_changes(piece.extent, since, until, held, wanted, watch)
    })

    return Changes { was_holding: held == wanted, masks }
  }

  var held = List.filled(value.size, u8(0))
  @read_piece(piece, since, edit held)
  was_holding = held == value
  @regions.search(piece.region, @storage, timeline => {
    masks = timeline.changes(piece.extent, since, until, edit held, value, watch)
  })

  Changes { was_holding, masks }
}

// Fills in the periods that some changes begin. Returns the write that ended an earlier period, if
// one of them did.
simd fn History.describe_changes(
  self,
  piece: Piece,
  changes: Changes,
  edit periods: [Period],
  entries: Trail,
) -> Write? {
  spec is_sound = are_masks_of(
    changes.masks,
    entries,
    @regions.entries(piece.region),
    @regions.layout(piece.region),
  )
    and (every entry in entries { is_kept(@storage.payloads, entry) })
    and every period in old periods { period.began_by is none and period.ended_by is none }

  claim if is_sound {
    @known_changes(piece, entries, changes.was_holding).are_in(periods, result, entries.size)
  }

  known: ProofOnly<KnownChanges> = proof_only(@known_changes(piece, entries, changes.was_holding))
  proof if is_sound {
    region.masks_are_counted(
      changes.masks,
      entries,
      @regions.entries(piece.region),
      @regions.layout(piece.region),
    )
  }

  var filling = Filling { earlier_end: none, count: 0, is_holding: changes.was_holding }
  var done = trail.zero_count()
  @regions.search(piece.region, @storage, timeline => {
    timeline.each_mask(changes.masks, entries, edit done, (batch, lanes, before) => {
      invariant if is_sound { known.are_filled(periods, filling, done.size) }

      @describe_batch(piece, batch, lanes, edit periods, edit filling, known, before)
    })
  })

  filling.earlier_end
}

// Does the same for the changes in one batch.
inline fn History.describe_batch(
  self,
  piece: Piece,
  batch: Batch,
  lanes: u32,
  edit periods: [Period],
  edit filling: Filling,
  known: ProofOnly<KnownChanges>,
  before: ProofOnly<Count>,
) {
  spec is_sound = @owns(known, piece)
    and known.are_filled(old periods, old filling, before.size)
    and are_next(batch, lanes, known.entries, before.size)

  claim if is_sound {
    known.are_filled(periods, filling, before.size + lane_count(lanes))
  }

  var rest = lanes, done = before
  if filling.is_holding {
    write = @take_write(piece, batch, edit rest, none, known, edit done)
    if filling.count > 0 {
      periods[filling.count - 1].ended_by = write
    } else {
      filling.earlier_end = write
    }

    filling.is_holding = false
  }

  prove if is_sound { known.are_filled(periods, filling, done.size) }
  size = rest.count_ones() / 2
  edit whole = periods[filling.count..][..size]
  filling.count += size
  if size > 1 and batch.are_alike(rest) and batch.odd_tags() == 0 {
    // As with a lock, these writes differ only in their steps and writers.
    like = @whole_write(piece, batch, rest.trailing_zeros())
    proof {
      unfold are_next(batch, rest, known.entries, done.size)
      region.lowest_is_one_lane(rest)
    }

    prove if is_sound { known.are_like(like, batch, rest) }
    @fill_periods(piece, batch, edit rest, like, edit whole, known, edit done)
  } else {
    @fill_periods(piece, batch, edit rest, none, edit whole, known, edit done)
  }

  prove if is_sound { known.are_filled(periods, filling, done.size) }
  if rest != 0 {
    periods[filling.count].began_by = @take_write(piece, batch, edit rest, none, known, edit done)
    (filling.count, filling.is_holding) = (filling.count + 1, true)
  }
}

// Takes two lanes for each period.
inline fn History.fill_periods(
  self,
  piece: Piece,
  batch: Batch,
  edit lanes: u32,
  like: Write?,
  edit periods: [Period],
  known: ProofOnly<KnownChanges>,
  edit done: ProofOnly<Count>,
) {
  spec is_sound = @can_take(piece, batch, old lanes, like, known, (old done).size)

  claim done.size == (old done).size + 2 * periods.size
    and lane_count(lanes) == lane_count(old lanes) - 2 * periods.size
  claim if is_sound {
    are_next(batch, lanes, known.entries, done.size) and known.are_paired(periods, (old done).size)
  }

  for at in 0..periods.size {
    invariant done.size == (old done).size + 2 * at
      and lane_count(lanes) == lane_count(old lanes) - 2 * at
    invariant if is_sound {
      @can_take(piece, batch, lanes, like, known, done.size)
        and known.are_paired(periods[..at], (old done).size)
    }

    periods[at].began_by = @take_write(piece, batch, edit lanes, like, known, edit done)
    periods[at].ended_by = @take_write(piece, batch, edit lanes, like, known, edit done)
  }
}

// Takes the lowest lane, and returns its write. If `like` is given, that has all but its step and
// its writer.
inline fn History.take_write(
  self,
  piece: Piece,
  batch: Batch,
  edit lanes: u32,
  like: Write?,
  _known: ProofOnly<KnownChanges>,
  edit done: ProofOnly<Count>,
) -> Write {
  claim done.size == (old done).size + 1 and lane_count(lanes) == lane_count(old lanes) - 1
  claim if @can_take(piece, batch, old lanes, like, _known, (old done).size) {
    @can_take(piece, batch, lanes, like, _known, done.size)
      and _known.has(result, (old done).size, done.size)
  }

  k = take_lowest(edit lanes)
  proof region.lowest_is_one_lane(old lanes)
  done = proof_only(Count { size: done.size + 1 })
  other = like else return @whole_write(piece, batch, k)
  Write { ..other, step: batch.step(k), writer: batch.writer(k) }
}
