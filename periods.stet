// Finds the periods for which memory held a value.
part of writehistory

// The writes between two cuts after which a piece began or ceased to hold a value.
type Changes { was_holding: Bool, choices: List<Choice> }

fn Changes.periods_begun(self) -> Size {
  (@choices.sum(choice => choice.lanes.count_ones()) + Int(not @was_holding)) / 2
}

// Returns the parts of a period for which a piece held a value. `since` and `until` stand for the
// period's open ends.
fn History.narrow_period(
  self,
  period: Period,
  piece: Piece,
  value: [u8],
  since: When,
  until: When,
) -> List<Period> {
  start = cut_at(if period.began_by is some(write) { :after(write) } else { since })
  end = cut_at(if period.ended_by is some(write) { :before(write) } else { until })

  // A long search is divided into stages, which run on several cores.
  var cuts: List<Stamp> = [start]
  @regions.search(piece.region, @storage, timeline => timeline.divide(start, end, edit cuts))
  cuts.push(end)
  stages = parallel.filled_by(cuts.size - 1, i => @changes(piece, value, cuts[i], cuts[i + 1]))

  // Each stage fills in the periods that begin in it.
  var bounds: List<Int> = [Int(stages[0].was_holding)]
  for i, stage in stages { bounds.push(bounds[i] + stage.periods_begun()) }
  var found = List.filled(bounds[stages.size], Period { began_by: none, ended_by: none })
  earlier_ends = parallel.map_parts(edit found, bounds, (i, edit periods) => {
    @describe_changes(piece, stages[i], edit periods)
  })

  for i, write in earlier_ends {
    if write is not none { found[bounds[i] - 1].ended_by = write }
  }

  if stages[0].was_holding { found[0].began_by = period.began_by }
  if edit found.last() is some(last) and last.ended_by is none { last.ended_by = period.ended_by }
  found
}

simd fn History.changes(self, piece: Piece, value: [u8], since: Stamp, until: Stamp) -> Changes {
  claim if value.size == piece.extent.size() { @are_changes(result, piece, value, since, until) }

  watch: ProofOnly<Watch> = proof_only(@watch(piece, value))
  proof @watch_is_right(piece, value, since)
  var choices = List<Choice>()
  if value.size <= 8 {
    (held, wanted) = (@word_in(piece, since), value.load_le64_padded())
    proof if value.size == piece.extent.size() {
      words_compare_as_bytes(held, watch.bytes(watch.position(since)), wanted, value)
    }

    @regions.search(piece.region, @storage, timeline => {
      choices = timeline.word_changes(piece.extent, since, until, held, wanted, watch)
    })

    return Changes { was_holding: held == wanted, choices }
  }

  var held = List.filled(value.size, u8(0))
  @read_piece(piece, since, edit held)
  prove if value.size == piece.extent.size() { held == watch.bytes(watch.position(since)) }
  was_holding = held == value
  @regions.search(piece.region, @storage, timeline => {
    choices = timeline.changes(piece.extent, since, until, edit held, value, watch)
  })

  Changes { was_holding, choices }
}

// Fills in the periods that some changes begin. Returns the write that ended an earlier period, if
// one of them did.
simd fn History.describe_changes(
  self,
  piece: Piece,
  changes: Changes,
  edit periods: [Period],
) -> Write? {
  var earlier_end: Write? = none, count = 0, is_holding = changes.was_holding
  @regions.search(piece.region, @storage, timeline => {
    timeline.each_choice(changes.choices, (batch, lanes) => {
      var rest = lanes
      if is_holding {
        write = @whole_write(piece, batch, take_lowest(edit rest))
        if count > 0 { periods[count - 1].ended_by = write } else { earlier_end = write }
      }

      edit whole = periods[count..][..rest.count_ones() / 2]
      count += whole.size
      if whole.size > 1 and batch.are_alike(rest) and batch.odd_tags() == 0 {
        // As with a lock, these writes differ only in their steps and writers.
        like = @whole_write(piece, batch, rest.trailing_zeros())
        fill_periods(edit whole, edit rest, k => Write {
          ..like,
          step: batch.step(k),
          writer: batch.writer(k),
        })
      } else {
        fill_periods(edit whole, edit rest, k => @whole_write(piece, batch, k))
      }

      is_holding = rest != 0
      if is_holding {
        periods[count].began_by = @whole_write(piece, batch, take_lowest(edit rest))
        count += 1
      }
    })
  })

  earlier_end
}

// Takes two lanes for each period.
inline fn fill_periods(edit periods: [Period], edit lanes: u32, write_in: fn(Lane) -> Write) {
  for edit period in periods {
    period.began_by = write_in(take_lowest(edit lanes))
    period.ended_by = write_in(take_lowest(edit lanes))
  }
}
