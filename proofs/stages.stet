// Why the stages of a search join up, so that together they have just its changes.
part of writehistory

// The changes of a whole search. Item i of `starts` counts those before stage i.
spec data Plan { known: KnownChanges, starts: List<Int> }

spec fn Plan.start(self, stage: Int) -> Int { @starts.get(stage) else 0 }

spec fn Plan.is_holding(self, stage: Int) -> Bool {
  (@start(stage) + Int(@known.was_holding)) % 2 == 1
}

// How many periods begin before a stage.
spec fn Plan.bound(self, stage: Int) -> Int { (@start(stage) + Int(@known.was_holding) + 1) / 2 }

spec fn Plan.entries(self, stage: Int) -> [Entry] {
  (start, end) = (@start(stage), @start(stage + 1))
  if 0 <= start <= end <= @known.entries.size { @known.entries[start..end] } else { [] }
}

inline fn entries_of_stage(_plan: ProofOnly<Plan>, _stage: Int) -> Trail {
  proof_only(_plan.entries(_stage))
}

spec fn History.plan(self, piece: Piece, value: [u8], cuts: [Stamp]) -> Plan {
  require cuts.size > 0

  Plan {
    known: @known_between(piece, value, cuts[0], cuts[cuts.size - 1]),
    starts: cuts.map(cut => @known_between(piece, value, cuts[0], cut).entries.size),
  }
}

spec fn History.is_stage(self, piece: Piece, stage: Changes, plan: Plan, i: Int) -> Bool {
  stage.was_holding == plan.is_holding(i)
    and change_count(stage.masks) == plan.start(i + 1) - plan.start(i)
    and are_masks_of(
      stage.masks,
      plan.entries(i),
      @regions.entries(piece.region),
      @regions.layout(piece.region),
    )
}

spec fn History.are_stages(self, piece: Piece, stages: [Changes], plan: Plan) -> Bool {
  @owns(plan.known, piece)
    and plan.starts.size == stages.size + 1
    and plan.start(0) == 0
    and plan.start(stages.size) == plan.known.entries.size
    and (every j in 0..plan.starts.size {
      every i in 0..j { plan.starts[i] <= plan.starts[j] }
    })
    and every i, stage in stages { @is_stage(piece, stage, plan, i) }
}

proof fn History.stages_follow_plan(
  self,
  piece: Piece,
  value: [u8],
  starts: [Stamp],
  end: Stamp,
  stages: [Changes],
) {
  spec cuts = starts + [end]

  require starts.size > 0,
    region.are_stage_starts(
      @storage.payloads,
      @regions.entries(piece.region),
      starts,
      starts[0],
      end,
    )
  require stages.size == starts.size,
    every i, stage in stages { @are_changes(stage, piece, value, cuts[i], cuts[i + 1]) }

  claim @are_stages(piece, stages, @plan(piece, value, cuts))

  (watch, plan) = (@watch(piece, value), @plan(piece, value, cuts))
  from = watch.position(starts[0])
  times = cuts.map(cut => max(watch.position(cut), from))

  prove every i, start in plan.starts { start == watch.changes(from, times[i]).size }
  prove every j in 0..times.size {
    every i in 0..j { plan.starts[i] <= plan.starts[j] }
  } by {
    watch.changes_split(from, times[i], times[j])
  }

  prove every i, stage in stages { @is_stage(piece, stage, plan, i) } by {
    watch.changes_split(from, times[i], times[i + 1])
    watch.changes_split(from, times[i + 1], times[stages.size])
    changes_alternate(watch, from, times[i])
    prove plan.entries(i) == watch.changes(watch.position(cuts[i]), watch.position(cuts[i + 1]))
    region.masks_are_counted(
      stage.masks,
      plan.entries(i),
      watch.entries,
      @regions.layout(piece.region),
    )
  }

  changes_are_entries(watch, from, watch.position(end))
  cut_divides(@storage.payloads, watch.entries, end)
}

// Whether a period is right, unless it still lacks an end that a stage from `next` on has.
spec fn Plan.is_nearly_made(self, period: Period, at: Int, next: Int) -> Bool {
  (change, count) = (2 * at - Int(@known.was_holding), @known.entries.size)
  @known.has(period.began_by, change, count)
    and (@known.has(period.ended_by, change + 1, count)
      or (change + 1 < count and any i, start in @starts { i >= next and start == change + 1 }))
}

spec fn Plan.are_begun(self, periods: [Period], stages: Int) -> Bool {
  every at, period in periods {
    if at < @bound(stages) and (at > 0 or not @known.was_holding) {
      @is_nearly_made(period, at, 0)
    } else {
      period.began_by is none and period.ended_by is none
    }
  }
}

spec fn Plan.is_earlier_end(self, write: Write?, stage: Int) -> Bool {
  @known.has(write, if @is_holding(stage) { @start(stage) } else { -1 }, @start(stage + 1))
}
