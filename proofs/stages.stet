// Why stages join up, into periods that cover just the moments at which a value was held.
part of writehistory

// The changes of a whole search. Item i of `starts` counts those before stage i.
spec data Plan { known: KnownChanges, starts: List<Int> }

spec fn Plan.start(self, stage: Int) -> Int { @starts.get(stage) else 0 }

spec fn Plan.is_holding(self, stage: Int) -> Bool {
  (@start(stage) + Int(@known.was_holding)) % 2 == 1
}

// How many periods begin before a stage.
spec fn Plan.bound(self, stage: Int) -> Int { (@start(stage) + Int(@known.was_holding) + 1) / 2 }

spec fn Plan.entries(self, stage: Int) -> [Entry] {
  (start, end) = (@start(stage), @start(stage + 1))
  if 0 <= start <= end <= @known.entries.size { @known.entries[start..end] } else { [] }
}

inline fn entries_of_stage(_plan: ProofOnly<Plan>, _stage: Int) -> Trail {
  proof_only(_plan.entries(_stage))
}

spec fn History.known_between(
  self,
  piece: Piece,
  value: [u8],
  start: Stamp,
  end: Stamp,
) -> KnownChanges {
  watch = @watch(piece, value)
  @known_changes(
    piece,
    watch.changes(watch.position(start), watch.position(end)),
    watch.holds(watch.position(start)),
  )
}

spec fn History.plan(self, piece: Piece, value: [u8], cuts: [Stamp]) -> Plan {
  require cuts.size > 0

  Plan {
    known: @known_between(piece, value, cuts[0], cuts[cuts.size - 1]),
    starts: cuts.map(cut => @known_between(piece, value, cuts[0], cut).entries.size),
  }
}

spec fn History.is_stage(self, piece: Piece, stage: Changes, plan: Plan, i: Int) -> Bool {
  stage.was_holding == plan.is_holding(i)
    and change_count(stage.masks) == plan.start(i + 1) - plan.start(i)
    and are_masks_of(
      stage.masks,
      plan.entries(i),
      @regions.entries(piece.region),
      @regions.layout(piece.region),
    )
}

spec fn History.are_stages(self, piece: Piece, stages: [Changes], plan: Plan) -> Bool {
  @owns(plan.known, piece)
    and plan.starts.size == stages.size + 1
    and plan.start(0) == 0
    and plan.start(stages.size) == plan.known.entries.size
    and (every j in 0..plan.starts.size {
      every i in 0..j { plan.starts[i] <= plan.starts[j] }
    })
    and every i, stage in stages { @is_stage(piece, stage, plan, i) }
}

proof fn changes_alternate(watch: Watch, start: Int, end: Int) {
  require 0 <= start <= end <= watch.entries.size
  decreases end
  claim watch.holds(end) == ((watch.changes(start, end).size + Int(watch.holds(start))) % 2 == 1)

  if start < end { changes_alternate(watch, start, end - 1) }
}

proof fn changes_are_entries(watch: Watch, start: Int, end: Int) {
  decreases end
  claim every change in watch.changes(start, end) {
    any i, entry in watch.entries { start <= i < end and entry == change }
  }

  if 0 <= start < end { changes_are_entries(watch, start, end - 1) }
}

proof fn History.stages_follow_plan(
  self,
  piece: Piece,
  value: [u8],
  starts: [Stamp],
  end: Stamp,
  stages: [Changes],
) {
  spec cuts = starts + [end]

  require starts.size > 0,
    region.are_stage_starts(
      @storage.payloads,
      @regions.entries(piece.region),
      starts,
      starts[0],
      end,
    )
  require stages.size == starts.size,
    every i, stage in stages { @are_changes(stage, piece, value, cuts[i], cuts[i + 1]) }

  claim @are_stages(piece, stages, @plan(piece, value, cuts))

  (watch, plan) = (@watch(piece, value), @plan(piece, value, cuts))
  from = watch.position(starts[0])
  times = cuts.map(cut => max(watch.position(cut), from))

  prove every i, start in plan.starts { start == watch.changes(from, times[i]).size }
  prove every j in 0..times.size {
    every i in 0..j { plan.starts[i] <= plan.starts[j] }
  } by {
    watch.changes_split(from, times[i], times[j])
  }

  prove every i, stage in stages { @is_stage(piece, stage, plan, i) } by {
    watch.changes_split(from, times[i], times[i + 1])
    watch.changes_split(from, times[i + 1], times[stages.size])
    changes_alternate(watch, from, times[i])
    prove plan.entries(i) == watch.changes(watch.position(cuts[i]), watch.position(cuts[i + 1]))
    region.masks_are_counted(
      stage.masks,
      plan.entries(i),
      watch.entries,
      @regions.layout(piece.region),
    )
  }

  changes_are_entries(watch, from, watch.position(end))
  cut_divides(@storage.payloads, watch.entries, end)
}

// Whether a period is right, unless it still lacks an end that a stage from `next` on has.
spec fn Plan.is_nearly_made(self, period: Period, at: Int, next: Int) -> Bool {
  (change, count) = (2 * at - Int(@known.was_holding), @known.entries.size)
  @known.has(period.began_by, change, count)
    and (@known.has(period.ended_by, change + 1, count)
      or (change + 1 < count and any i, start in @starts { i >= next and start == change + 1 }))
}

spec fn Plan.are_begun(self, periods: [Period], stages: Int) -> Bool {
  every at, period in periods {
    if at < @bound(stages) and (at > 0 or not @known.was_holding) {
      @is_nearly_made(period, at, 0)
    } else {
      period.began_by is none and period.ended_by is none
    }
  }
}

spec fn Plan.is_earlier_end(self, write: Write?, stage: Int) -> Bool {
  @known.has(write, if @is_holding(stage) { @start(stage) } else { -1 }, @start(stage + 1))
}

spec fn KnownChanges.are_all_in(self, periods: [Period]) -> Bool {
  periods.size == (@entries.size + Int(@was_holding) + 1) / 2
    and every at, period in periods { @make(period, 2 * at - Int(@was_holding), @entries.size) }
}

spec fn is_in_window(cut: Stamp, start: Stamp, end: Stamp) -> Bool {
  not cut.is_before(start) and not end.is_before(cut)
}

spec fn Period.has_begun(self, cut: Stamp) -> Bool {
  not (@began_by is some(write) and not write.stamp().is_before(cut))
}

spec fn Period.has_ended(self, cut: Stamp) -> Bool {
  @ended_by is some(write) and write.stamp().is_before(cut)
}

spec fn Period.has_cut(self, cut: Stamp) -> Bool { @has_begun(cut) and not @has_ended(cut) }

spec fn cover(periods: [Period], cut: Stamp) -> Bool {
  any period in periods { period.has_cut(cut) }
}

// Whether a period's end is open, or is a store to a range between two cuts.
spec fn History.is_period_end(
  self,
  found: Write?,
  address: Int,
  size: Int,
  start: Stamp,
  end: Stamp,
) -> Bool {
  write = found else return true
  is_recorded(@stores, write) and write.is_between(address, size, start, end)
}

// Whether both of a period's ends are such.
spec fn History.has_ends_between(
  self,
  period: Period,
  address: Int,
  size: Int,
  start: Stamp,
  end: Stamp,
) -> Bool {
  @is_period_end(period.began_by, address, size, start, end)
    and @is_period_end(period.ended_by, address, size, start, end)
}

spec fn History.holds_by(self, address: Int, value: [u8], cut: Stamp) -> Bool {
  every at in address..address + value.size { @held(at, cut) == value[at - address] }
}

// Says as much as `are_periods_of`, for a window between two cuts.
spec fn History.are_periods_between(
  self,
  periods: [Period],
  address: Int,
  value: [u8],
  start: Stamp,
  end: Stamp,
) -> Bool {
  are_in_turn(periods)
    and (every period in periods { @has_ends_between(period, address, value.size, start, end) })
    and every cut: Stamp {
      if is_in_window(cut, start, end) { cover(periods, cut) == @holds_by(address, value, cut) }
    }
}

// The changes that are before a cut come first, and their count says whether the value was held.
proof fn cut_divides_changes(watch: Watch, start: Int, end: Int, cut: Stamp) {
  require are_in_order(watch.payloads, watch.entries), 0 <= start <= end <= watch.entries.size

  spec time = region.clamped(watch.position(cut), start, end)
  spec count = watch.changes(start, time).size
  claim every i, change in watch.changes(start, end) {
    is_kept(watch.payloads, change) and is_before_cut(watch.payloads, change, cut) == (i < count)
  }

  claim count <= watch.changes(start, end).size
    and watch.holds(time) == ((count + Int(watch.holds(start))) % 2 == 1)
}

proof fn later_cut_has_more(watch: Watch, one: Stamp, other: Stamp) {
  require are_in_order(watch.payloads, watch.entries)
  claim other.is_before(one) or watch.position(one) <= watch.position(other)
}

proof fn History.periods_cover(
  self,
  piece: Piece,
  value: [u8],
  start: Stamp,
  end: Stamp,
  joined: [Period],
  cut: Stamp,
) {
  require value.size == piece.extent.size(), is_in_window(cut, start, end)
  require @known_between(piece, value, start, end).are_all_in(joined)
  claim cover(joined, cut) == @holds_by(start_of(piece), value, cut)

  known = @known_between(piece, value, start, end)
  passed = known.passed(cut) + Int(known.was_holding)
  @changes_show_value(piece, value, start, end, cut)
  cut_divides(known.payloads, known.entries, cut)
  prove every at, period in joined { period.has_begun(cut) == (2 * at < passed) }
  prove every at, period in joined { period.has_ended(cut) == (2 * at + 1 < passed) }
  if passed % 2 == 1 { prove joined[passed / 2].has_cut(cut) }
}

// How many of the changes are before a cut.
spec fn KnownChanges.passed(self, cut: Stamp) -> Int { count_by(@payloads, @entries, cut) }

spec fn KnownChanges.hold(self, cut: Stamp) -> Bool { (@passed(cut) + Int(@was_holding)) % 2 == 1 }

proof fn History.changes_show_value(
  self,
  piece: Piece,
  value: [u8],
  start: Stamp,
  end: Stamp,
  cut: Stamp,
) {
  require value.size == piece.extent.size(), is_in_window(cut, start, end)

  spec known = @known_between(piece, value, start, end)
  claim are_in_order(known.payloads, known.entries)
  claim known.hold(cut) == @holds_by(start_of(piece), value, cut)

  watch = @watch(piece, value)
  (from, time, to) = (watch.position(start), watch.position(cut), watch.position(end))
  later_cut_has_more(watch, start, cut)
  later_cut_has_more(watch, cut, end)
  changes_are_in_order(watch, from, to)
  cut_divides_changes(watch, from, to, cut)
  first_ones_are_counted(known.payloads, known.entries, cut, watch.changes(from, time).size)
  @watch_shows_value(piece, value, cut)
}

proof fn first_ones_are_counted(payloads: Payloads, entries: [Entry], cut: Stamp, count: Int) {
  require 0 <= count <= entries.size
  require every i, entry in entries { is_before_cut(payloads, entry, cut) == (i < count) }
  claim count_by(payloads, entries, cut) == count
}

proof fn History.watch_shows_value(self, piece: Piece, value: [u8], cut: Stamp) {
  require value.size == piece.extent.size()

  spec watch = @watch(piece, value)
  claim watch.holds(watch.position(cut)) == @holds_by(start_of(piece), value, cut)

  @watch_is_right(piece, value, cut)
}

proof fn changes_are_in_order(watch: Watch, start: Int, end: Int) {
  require are_in_order(watch.payloads, watch.entries)
  decreases end
  claim are_in_order(watch.payloads, watch.changes(start, end))

  if 0 <= start < end <= watch.entries.size {
    changes_are_in_order(watch, start, end - 1)
    changes_are_entries(watch, start, end - 1)
  }
}

proof fn History.periods_take_turns(
  self,
  piece: Piece,
  value: [u8],
  start: Stamp,
  end: Stamp,
  joined: [Period],
) {
  require @known_between(piece, value, start, end).are_all_in(joined)
  claim are_in_turn(joined)

  watch = @watch(piece, value)
  changes_are_in_order(watch, watch.position(start), watch.position(end))
}

proof fn changes_overlap(watch: Watch, start: Int, end: Int) {
  decreases end
  claim every change in watch.changes(start, end) {
    change.shape.first() <= watch.extent.last and watch.extent.first <= change.shape.last()
  }

  if 0 <= start < end <= watch.entries.size {
    changes_overlap(watch, start, end - 1)
    unfold watch.bytes(end)
    unfold watch.bytes(end - 1)
  }
}

// Whether each change is a store to a range between two cuts.
spec fn History.are_stores(
  self,
  known: KnownChanges,
  address: Int,
  size: Int,
  start: Stamp,
  end: Stamp,
) -> Bool {
  every change in known.entries {
    every write: Write {
      if write.describes(known.payloads, known.region, change) {
        @is_period_end(write, address, size, start, end)
      }
    }
  }
}

proof fn History.changes_are_stores(self, piece: Piece, value: [u8], start: Stamp, end: Stamp) {
  spec known = @known_between(piece, value, start, end)
  claim @are_stores(known, start_of(piece), piece.extent.size(), start, end)

  watch = @watch(piece, value)
  (from, to) = (watch.position(start), watch.position(end))
  changes_overlap(watch, from, to)
  changes_are_entries(watch, from, to)
  cut_divides(watch.payloads, watch.entries, start)
  cut_divides(watch.payloads, watch.entries, end)
  each_entry_has_a_store(watch.payloads, piece.region, watch.entries, @stores)
}

// How many of a span's bytes are in its first pieces.
spec fn lead_of(span: Span, pieces: Int) -> Int {
  region.clamped(pieces * region_size - span.address % region_size, 0, span.size)
}

// Whether a span's first pieces all held their shares of a value.
spec fn History.pieces_hold(self, span: Span, pieces: Int, value: [u8], cut: Stamp) -> Bool {
  every at in span.address..span.address + lead_of(span, pieces) {
    value.get(at - span.address) == @held(at, cut)
  }
}

proof fn History.next_piece_holds(self, span: Span, number: Size, value: [u8]) {
  require value.size == span.size, number < span.piece_count()

  spec piece = span.piece(number)
  spec share = value[piece.lead..piece.lead + piece.extent.size()]
  claim every cut: Stamp {
    @pieces_hold(span, number + 1, value, cut)
      == (@pieces_hold(span, number, value, cut) and @holds_by(start_of(piece), share, cut))
  }
}

proof fn History.cuts_give_same_value(self, address: u64, value: [u8], at: When) {
  claim @holds_by(address, value, cut_at(at))
    == every i, byte in value { @byte_held(address + i, at) == byte }

  prove every i in 0..value.size {
    @held(address + i, cut_at(at)) == @byte_held(address + i, at)
  } by {
    @cut_gives_same_store(address + i, at, cut_at(at))
  }
}

proof fn History.cuts_give_same_periods(
  self,
  periods: [Period],
  address: u64,
  value: [u8],
  since: When,
  until: When,
) {
  require is_during(since, since, until)
  require @are_periods_between(periods, address, value, cut_at(since), cut_at(until))
  claim @are_periods_of(periods, address, value, since, until)

  writes_are_those_recorded(@stores, address, value.size, cut_at(since), cut_at(until))
  @cuts_give_same_writes(address, value.size, since, until, cut_at(since), cut_at(until))
  prove every at: When {
    if is_during(at, since, until) {
      (any period in periods { period.has(at) })
        == every i, byte in value { @byte_held(address + i, at) == byte }
    }
  } by {
    @cuts_give_same_value(address, value, at)
  }
}
