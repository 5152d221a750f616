// Why stages join up, into periods that cover just the moments at which a value was held.
part of writehistory

// The edges of a whole search. Item i of `starts` counts those before stage i.
spec data Plan { edges: Edges, starts: List<Int> }

spec fn Plan.start(self, stage: Int) -> Int { @starts.get(stage) else 0 }

spec fn Plan.is_holding(self, stage: Int) -> Bool {
  (@start(stage) + Int(@edges.was_holding)) % 2 == 1
}

// How many periods begin before a stage.
spec fn Plan.bound(self, stage: Int) -> Int { (@start(stage) + Int(@edges.was_holding) + 1) / 2 }

spec fn Plan.flips(self, stage: Int) -> [Entry] {
  (start, end) = (@start(stage), @start(stage + 1))
  if 0 <= start <= end <= @edges.flips.size { @edges.flips[start..end] } else { [] }
}

inline fn flips_of_stage(_plan: ProofOnly<Plan>, _stage: Int) -> Trail {
  proof_only(_plan.flips(_stage))
}

spec fn History.edges_between(self, piece: Piece, value: [u8], start: Stamp, end: Stamp) -> Edges {
  watch = @watch(piece, value)
  @edges(
    piece,
    watch.flips(watch.position(start), watch.position(end)),
    watch.holds(watch.position(start)),
  )
}

spec fn History.plan(self, piece: Piece, value: [u8], cuts: [Stamp]) -> Plan {
  require cuts.size > 0

  Plan {
    edges: @edges_between(piece, value, cuts[0], cuts[cuts.size - 1]),
    starts: cuts.map(cut => @edges_between(piece, value, cuts[0], cut).flips.size),
  }
}

spec fn History.is_stage(self, piece: Piece, stage: Changes, plan: Plan, i: Int) -> Bool {
  stage.was_holding == plan.is_holding(i)
    and choice_count(stage.choices) == plan.start(i + 1) - plan.start(i)
    and are_choices_of(
      stage.choices,
      plan.flips(i),
      @regions.entries(piece.region),
      @regions.layout(piece.region),
    )
}

spec fn History.are_stages(self, piece: Piece, stages: [Changes], plan: Plan) -> Bool {
  @owns(plan.edges, piece)
    and plan.starts.size == stages.size + 1
    and plan.start(0) == 0
    and plan.start(stages.size) == plan.edges.flips.size
    and (every j in 0..plan.starts.size {
      every i in 0..j { plan.starts[i] <= plan.starts[j] }
    })
    and every i, stage in stages { @is_stage(piece, stage, plan, i) }
}

proof fn flips_alternate(watch: Watch, start: Int, end: Int) {
  require 0 <= start <= end <= watch.entries.size
  decreases end
  claim watch.holds(end) == ((watch.flips(start, end).size + Int(watch.holds(start))) % 2 == 1)

  if start < end { flips_alternate(watch, start, end - 1) }
}

proof fn flips_are_entries(watch: Watch, start: Int, end: Int) {
  decreases end
  claim every flip in watch.flips(start, end) {
    any i, entry in watch.entries { start <= i < end and entry == flip }
  }

  if 0 <= start < end { flips_are_entries(watch, start, end - 1) }
}

proof fn History.stages_follow_plan(
  self,
  piece: Piece,
  value: [u8],
  starts: [Stamp],
  end: Stamp,
  stages: [Changes],
) {
  spec cuts = starts + [end]

  require starts.size > 0,
    region.are_stage_starts(
      @storage.payloads,
      @regions.entries(piece.region),
      starts,
      starts[0],
      end,
    )
  require stages.size == starts.size,
    every i, stage in stages { @are_changes(stage, piece, value, cuts[i], cuts[i + 1]) }

  claim @are_stages(piece, stages, @plan(piece, value, cuts))

  (watch, plan) = (@watch(piece, value), @plan(piece, value, cuts))
  from = watch.position(starts[0])
  times = cuts.map(cut => max(watch.position(cut), from))

  prove every i, start in plan.starts { start == watch.flips(from, times[i]).size }
  prove every j in 0..times.size {
    every i in 0..j { plan.starts[i] <= plan.starts[j] }
  } by {
    watch.flips_split(from, times[i], times[j])
  }

  prove every i, stage in stages { @is_stage(piece, stage, plan, i) } by {
    watch.flips_split(from, times[i], times[i + 1])
    watch.flips_split(from, times[i + 1], times[stages.size])
    flips_alternate(watch, from, times[i])
    prove plan.flips(i) == watch.flips(watch.position(cuts[i]), watch.position(cuts[i + 1]))
    region.choices_are_counted(
      stage.choices,
      plan.flips(i),
      watch.entries,
      @regions.layout(piece.region),
    )
  }

  flips_are_entries(watch, from, watch.position(end))
  cut_divides(@storage.payloads, watch.entries, end)
}

// Whether a period is right, unless it still lacks an end that a stage from `next` on has.
spec fn Plan.is_nearly_made(self, period: Period, at: Int, next: Int) -> Bool {
  (edge, count) = (2 * at - Int(@edges.was_holding), @edges.flips.size)
  @edges.has(period.began_by, edge, count)
    and (@edges.has(period.ended_by, edge + 1, count)
      or (edge + 1 < count and any i, start in @starts { i >= next and start == edge + 1 }))
}

spec fn Plan.are_begun(self, periods: [Period], stages: Int) -> Bool {
  every at, period in periods {
    if at < @bound(stages) and (at > 0 or not @edges.was_holding) {
      @is_nearly_made(period, at, 0)
    } else {
      period.began_by is none and period.ended_by is none
    }
  }
}

spec fn Plan.is_earlier_end(self, write: Write?, stage: Int) -> Bool {
  @edges.has(write, if @is_holding(stage) { @start(stage) } else { -1 }, @start(stage + 1))
}

spec fn Edges.are_all_in(self, periods: [Period]) -> Bool {
  periods.size == (@flips.size + Int(@was_holding) + 1) / 2
    and every at, period in periods { @make(period, 2 * at - Int(@was_holding), @flips.size) }
}

// Whether the open ends of some periods have been given those of an outer one.
spec fn are_closed(closed: [Period], periods: [Period], outer: Period) -> Bool {
  closed.size == periods.size and every at, period in closed {
    period.began_by == (periods[at].began_by else outer.began_by)
      and period.ended_by == (periods[at].ended_by else outer.ended_by)
  }
}

spec fn is_in_window(cut: Stamp, start: Stamp, end: Stamp) -> Bool {
  not cut.is_before(start) and not end.is_before(cut)
}

spec fn Period.has_begun(self, cut: Stamp) -> Bool {
  not (@began_by is some(write) and not write.stamp().is_before(cut))
}

spec fn Period.has_ended(self, cut: Stamp) -> Bool {
  @ended_by is some(write) and write.stamp().is_before(cut)
}

spec fn Period.has_cut(self, cut: Stamp) -> Bool { @has_begun(cut) and not @has_ended(cut) }

spec fn cover(periods: [Period], cut: Stamp) -> Bool {
  any period in periods { period.has_cut(cut) }
}

spec fn cover_from(periods: [Period], start: Int, cut: Stamp) -> Bool {
  any i, period in periods { i >= start and period.has_cut(cut) }
}

// Whether a period's end is open, or is a store to a range between two cuts.
spec fn History.is_edge(
  self,
  edge: Write?,
  address: Int,
  size: Int,
  start: Stamp,
  end: Stamp,
) -> Bool {
  write = edge else return true
  is_recorded(@stores, write) and write.is_between(address, size, start, end)
}

// Whether both of a period's ends are such.
spec fn History.has_edges(self, period: Period, span: Span, since: When, until: When) -> Bool {
  @is_edge(period.began_by, span.address, span.size, cut_at(since), cut_at(until))
    and @is_edge(period.ended_by, span.address, span.size, cut_at(since), cut_at(until))
}

spec fn History.holds_by(self, address: Int, value: [u8], cut: Stamp) -> Bool {
  every at in address..address + value.size { @held(at, cut) == value[at - address] }
}

// The flips that are before a cut come first, and their count says whether the value was held.
proof fn cut_divides_flips(watch: Watch, start: Int, end: Int, cut: Stamp) {
  require are_in_order(watch.payloads, watch.entries), 0 <= start <= end <= watch.entries.size

  spec time = region.clamped(watch.position(cut), start, end)
  spec count = watch.flips(start, time).size
  claim every i, flip in watch.flips(start, end) {
    is_kept(watch.payloads, flip) and is_before_cut(watch.payloads, flip, cut) == (i < count)
  }

  claim count <= watch.flips(start, end).size
    and watch.holds(time) == ((count + Int(watch.holds(start))) % 2 == 1)
}

proof fn later_cut_has_more(watch: Watch, one: Stamp, other: Stamp) {
  require are_in_order(watch.payloads, watch.entries)
  claim other.is_before(one) or watch.position(one) <= watch.position(other)
}

proof fn History.periods_cover(
  self,
  piece: Piece,
  value: [u8],
  outer: Period,
  start: Stamp,
  end: Stamp,
  joined: [Period],
  closed: [Period],
  cut: Stamp,
) {
  require value.size == piece.extent.size(),
    @edges_between(piece, value, start, end).are_all_in(joined),
    are_closed(closed, joined, outer)
  require outer.has_begun(cut) != cut.is_before(start), outer.has_ended(cut) == end.is_before(cut)
  claim cover(closed, cut) == (outer.has_cut(cut) and @holds_by(start_of(piece), value, cut))

  watch = @watch(piece, value)
  (from, to) = (watch.position(start), max(watch.position(start), watch.position(end)))
  time = region.clamped(watch.position(cut), from, to)
  (first, total) = (Int(watch.holds(from)), watch.flips(from, to).size)
  passed = watch.flips(from, time).size + first
  cut_divides_flips(watch, from, to, cut)
  later_cut_has_more(watch, cut, start)
  @watch_is_right(piece, value, cut)
  prove watch.flips(from, to) == watch.flips(from, watch.position(end))
  prove every at, period in closed {
    period.has_begun(cut) == if 2 * at < first { outer.has_begun(cut) } else { 2 * at < passed }
  }

  prove every at, period in closed {
    period.has_ended(cut)
      == if 2 * at + 1 >= total + first { outer.has_ended(cut) } else { 2 * at + 1 < passed }
  }

  if outer.has_cut(cut) and passed % 2 == 1 { prove closed[passed / 2].has_cut(cut) }
}

proof fn flips_are_in_order(watch: Watch, start: Int, end: Int) {
  require are_in_order(watch.payloads, watch.entries)
  decreases end

  spec flips = watch.flips(start, end)
  claim every j in 0..flips.size {
    every i in 0..j { precedes(watch.payloads, flips[i], flips[j]) }
  }

  if 0 <= start < end <= watch.entries.size {
    flips_are_in_order(watch, start, end - 1)
    flips_are_entries(watch, start, end - 1)
  }
}

proof fn History.periods_take_turns(
  self,
  piece: Piece,
  value: [u8],
  outer: Period,
  start: Stamp,
  end: Stamp,
  joined: [Period],
  closed: [Period],
) {
  require @edges_between(piece, value, start, end).are_all_in(joined),
    are_closed(closed, joined, outer)
  require outer.lasts(), not outer.has_ended(end), outer.has_begun(start)
  claim are_in_turn(closed)

  watch = @watch(piece, value)
  (from, to) = (watch.position(start), watch.position(end))
  flips_are_in_order(watch, from, to)
  flips_are_entries(watch, from, to)
  cut_divides(watch.payloads, watch.entries, end)
  prove every flip in watch.flips(from, to) {
    is_kept(watch.payloads, flip)
      and not is_before_cut(watch.payloads, flip, start)
      and is_before_cut(watch.payloads, flip, end)
  }
}

proof fn flips_overlap(watch: Watch, start: Int, end: Int) {
  decreases end
  claim every flip in watch.flips(start, end) {
    flip.shape.first() <= watch.extent.last and watch.extent.first <= flip.shape.last()
  }

  if 0 <= start < end <= watch.entries.size {
    flips_overlap(watch, start, end - 1)
    unfold watch.bytes(end)
    unfold watch.bytes(end - 1)
  }
}

proof fn History.edges_are_stores(
  self,
  piece: Piece,
  value: [u8],
  start: Stamp,
  end: Stamp,
  joined: [Period],
) {
  require @edges_between(piece, value, start, end).are_all_in(joined)
  claim every period in joined {
    @is_edge(period.began_by, start_of(piece), piece.extent.size(), start, end)
      and @is_edge(period.ended_by, start_of(piece), piece.extent.size(), start, end)
  }

  watch = @watch(piece, value)
  (from, to) = (watch.position(start), watch.position(end))
  flips_overlap(watch, from, to)
  flips_are_entries(watch, from, to)
  cut_divides(watch.payloads, watch.entries, start)
  cut_divides(watch.payloads, watch.entries, end)
  each_entry_has_a_store(watch.payloads, piece.region, watch.entries, @stores)
  prove every flip in watch.flips(from, to) {
    every write: Write {
      if write.describes(watch.payloads, piece.region, flip) {
        @is_edge(write, start_of(piece), piece.extent.size(), start, end)
      }
    }
  }
}

// How many of a span's bytes are in its first pieces.
spec fn lead_of(span: Span, pieces: Int) -> Int {
  region.clamped(pieces * region_size - span.address % region_size, 0, span.size)
}

// Whether a span's pieces in `first..end` all held their shares of a value.
spec fn History.pieces_hold(
  self,
  span: Span,
  first: Int,
  end: Int,
  value: [u8],
  cut: Stamp,
) -> Bool {
  every at in span.address + lead_of(span, first)..span.address + lead_of(span, end) {
    value.get(at - span.address) == @held(at, cut)
  }
}

proof fn History.cuts_give_same_value(self, address: u64, value: [u8], at: When) {
  claim @holds_by(address, value, cut_at(at))
    == every i, byte in value { @byte_held(address + i, at) == byte }

  prove every i in 0..value.size {
    @held(address + i, cut_at(at)) == @byte_held(address + i, at)
  } by {
    @cut_gives_same_store(address + i, at, cut_at(at))
  }
}

proof fn History.cuts_give_same_periods(
  self,
  periods: [Period],
  span: Span,
  value: [u8],
  since: When,
  until: When,
) {
  spec address = span.address

  require value.size == span.size,
    is_during(since, since, until),
    are_in_turn(periods),
    every period in periods { @has_edges(period, span, since, until) }
  require every cut: Stamp {
    if is_in_window(cut, cut_at(since), cut_at(until)) {
      cover(periods, cut) == @holds_by(address, value, cut)
    }
  }

  claim @are_periods_of(periods, address, value, since, until)

  writes_are_those_recorded(@stores, address, value.size, cut_at(since), cut_at(until))
  @cuts_give_same_writes(address, value.size, since, until, cut_at(since), cut_at(until))
  prove every at: When {
    if is_during(at, since, until) {
      (any period in periods { period.has(at) })
        == every i, byte in value { @byte_held(address + i, at) == byte }
    }
  } by {
    @cuts_give_same_value(address, value, at)
  }
}
