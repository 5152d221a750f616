// Why merging tracks gives just the periods that their pieces have in common.
part of writehistory

spec fn Track.is_valid(self) -> Bool {
  are_in_order(@known.payloads, @known.entries)
    and @count == @known.entries.size
    and @changes.was_holding == @known.was_holding
}

spec fn History.is_track(self, track: Track) -> Bool {
  number = track.piece.region
  track.is_valid()
    and identical(track.known.payloads, @storage.payloads)
    and track.known.region == number
    and are_masks_of(
      track.changes.masks,
      track.known.entries,
      @regions.entries(number),
      @regions.layout(number),
    )
}

// Whether some masks are those of the stages before a given one.
spec fn History.are_masks_before(
  self,
  piece: Piece,
  masks: [ChangeMask],
  plan: Plan,
  stage: Int,
) -> Bool {
  0 <= plan.start(stage) <= plan.known.entries.size
    and are_masks_of(
      masks,
      plan.known.entries[..plan.start(stage)],
      @regions.entries(piece.region),
      @regions.layout(piece.region),
    )
}

proof fn History.stage_is_joined(
  self,
  piece: Piece,
  masks: [ChangeMask],
  stages: [Changes],
  plan: Plan,
  i: Int,
) {
  require 0 <= i < stages.size, @are_stages(piece, stages, plan)
  require @are_masks_before(piece, masks, plan, i)
  claim @are_masks_before(piece, masks + stages[i].masks, plan, i + 1)

  earlier = plan.known.entries[..plan.start(i)]
  (entries, layout) = (@regions.entries(piece.region), @regions.layout(piece.region))
  region.masks_are_joined(masks, earlier, stages[i].masks, plan.entries(i), entries, layout)
}

spec fn all_hold(tracks: [Track], cut: Stamp) -> Bool {
  every track in tracks { track.known.hold(cut) }
}

// Whether a period's end is open, or is one of the tracks' changes.
spec fn is_change(found: Write?, tracks: [Track]) -> Bool {
  write = found else return true
  any track in tracks {
    any change in track.known.entries {
      write.describes(track.known.payloads, track.known.region, change)
    }
  }
}

spec fn Unpacked.is_of(self, track: Track) -> Bool {
  @mask <= track.changes.masks.size
    and @before == change_count(track.changes.masks[..@mask])
    and every i, write in @writes { track.known.has(write, @first + i, track.count) }
}

spec fn Unpacked.has_reached(self, first: Int, number: Int) -> Bool {
  @first == first and @writes.size == max(number - first, 0)
}

spec fn are_unpacked(unpacked: [Unpacked], tracks: [Track]) -> Bool {
  unpacked.size == tracks.size and every i, one in unpacked { one.is_of(tracks[i]) }
}

// Whether a stamp is before just those cuts that one of a track's changes is.
spec fn Track.has_stamp(self, change: Int, stamp: Stamp) -> Bool {
  every cut: Stamp { stamp.is_before(cut) == (change < @known.passed(cut)) }
}

proof fn change_has_stamp(track: Track, number: Int, write: Write) {
  require track.is_valid(), track.known.has(write, number, track.count)
  claim every cut: Stamp {
    write.stamp().is_before(cut) == (number < track.known.passed(cut))
  } by {
    cut_divides(track.known.payloads, track.known.entries, cut)
  }
}

spec fn is_passed(began_by: Write?, cut: Stamp) -> Bool {
  Period { began_by, ended_by: none }.has_begun(cut)
}

spec fn Bounds.have(self, cut: Stamp) -> Bool {
  Period { began_by: @after, ended_by: @before }.has_cut(cut)
}

spec fn Ending.is_in(self, tracks: [Track]) -> Bool {
  tracks.get(@track) is some(track)
    and @change <= track.count
    and (@change + Int(track.known.was_holding)) % 2 == 1
    and track.has_stamp(@change, @stamp)
}

// Whether the period that it ends had begun by a cut.
spec fn Ending.has_begun(self, tracks: [Track], cut: Stamp) -> Bool {
  tracks.get(@track) is some(track) and track.known.passed(cut) >= @change
}

// Whether each of the first `count` tracks has a current period, and a write began the latest.
spec fn are_endings(endings: [Ending], tracks: [Track], count: Int, began_by: Write?) -> Bool {
  opaque
  (every ending in endings { ending.is_in(tracks) })
    and (every at in 0..count {
      any ending in endings { ending.track == at }
    })
    and every cut: Stamp {
      is_passed(began_by, cut) == every ending in endings { ending.has_begun(tracks, cut) }
    }
}

proof fn ending_is_added(
  earlier: [Ending],
  next: Ending,
  later: [Ending],
  tracks: [Track],
  earlier_start: Write?,
  start: Write?,
) {
  require are_endings(earlier, tracks, next.track, earlier_start), next.is_in(tracks)
  require is_permutation(later, earlier + [next])
  require every cut: Stamp {
    is_passed(start, cut) == (is_passed(earlier_start, cut) and next.has_begun(tracks, cut))
  }

  claim are_endings(later, tracks, next.track + 1, start)
}

proof fn ending_is_replaced(
  earlier: [Ending],
  next: Ending,
  later: [Ending],
  tracks: [Track],
  earlier_start: Write?,
  start: Write?,
) {
  require are_endings(earlier, tracks, tracks.size, earlier_start), next.is_in(tracks)
  require earlier.size > 0, next.track == earlier[0].track, next.change >= earlier[0].change
  require is_permutation(later, earlier.with_item_at(0, next))
  require every cut: Stamp {
    is_passed(start, cut) == (is_passed(earlier_start, cut) and next.has_begun(tracks, cut))
  }

  claim are_endings(later, tracks, tracks.size, start)
}

proof fn first_ends_soonest(endings: [Ending], count: Int) {
  require is_heap(endings, ends_sooner), count <= endings.size
  decreases count
  claim every i in 0..count { not ends_sooner(endings[i], endings[0]) }

  if count > 0 { first_ends_soonest(endings, count - 1) }
}

// From the latest of the current periods' starts to the soonest of their ends, they all hold.
proof fn first_ending_ends_period(endings: [Ending], tracks: [Track], began_by: Write?) {
  require are_endings(endings, tracks, tracks.size, began_by), endings.size > 0
  require every ending in endings { not ends_sooner(ending, endings[0]) }
  claim endings[0].is_in(tracks)
  claim every cut: Stamp {
    if is_passed(began_by, cut) {
      endings[0].has_begun(tracks, cut)
        and (endings[0].stamp.is_before(cut) or all_hold(tracks, cut))
    }
  }
}

spec fn Period.is_between_changes(self, tracks: [Track]) -> Bool {
  is_change(@began_by, tracks) and is_change(@ended_by, tracks)
}

// Whether some periods are all those that the tracks had in common.
spec fn are_common_periods(periods: [Period], tracks: [Track]) -> Bool {
  are_in_turn(periods)
    and (every period in periods { period.is_between_changes(tracks) })
    and every cut: Stamp { cover(periods, cut) == all_hold(tracks, cut) }
}

// Whether the tracks had nothing in common before the first of some periods.
spec fn are_first_periods(periods: [Period], tracks: [Track]) -> Bool {
  first = periods.first() else return false
  is_change(first.began_by, tracks)
    and every cut: Stamp { first.has_begun(cut) or not all_hold(tracks, cut) }
}

// Whether some periods are all those that the tracks had in common before a write.
spec fn are_periods_before(periods: [Period], tracks: [Track], began_by: Write?) -> Bool {
  are_in_turn(periods)
    and (every period in periods {
      period.precedes(Period { began_by, ended_by: none }) and period.is_between_changes(tracks)
    })
    and every cut: Stamp {
      cover(periods, cut) == (all_hold(tracks, cut) and not is_passed(began_by, cut))
    }
}

// A track's piece doesn't hold its share from the end of one period to the start of its next, so a
// common period that it ends is the only one before that.
proof fn period_is_added(
  earlier: [Period],
  period: Period,
  tracks: [Track],
  ending: Ending,
  start: Write?,
) {
  require are_periods_before(earlier, tracks, period.began_by), ending.is_in(tracks)

  spec track = tracks[ending.track]

  require track.is_valid(), ending.change + 1 < track.count
  require is_change(period.began_by, tracks),
    track.known.has(period.ended_by, ending.change, track.count)
  require every cut: Stamp {
    if is_passed(period.began_by, cut) { ending.stamp.is_before(cut) or all_hold(tracks, cut) }
  }

  require every cut: Stamp {
    is_passed(start, cut)
      == (is_passed(period.began_by, cut) and track.known.passed(cut) >= ending.change + 2)
  }

  claim are_periods_before(if period.lasts() { earlier + [period] } else { earlier }, tracks, start)

  last = period.ended_by else return
  change_has_stamp(track, ending.change, last)
  after = Stamp { step: last.step, order: last.order + 1 }
  cut_divides(track.known.payloads, track.known.entries, after)
  prove precedes(
    track.known.payloads,
    track.known.entries[ending.change],
    track.known.entries[ending.change + 1],
  )
  prove every cut: Stamp {
    period.has_cut(cut)
      == (all_hold(tracks, cut) and is_passed(period.began_by, cut) and not is_passed(start, cut))
  }
}

// How many of a span's bytes are in its first pieces.
spec fn lead_of(span: Span, pieces: Int) -> Int {
  region.clamped(pieces * region_size - span.address % region_size, 0, span.size)
}

// Whether a span's first pieces all held their shares of a value.
spec fn History.pieces_hold(self, span: Span, pieces: Int, value: [u8], cut: Stamp) -> Bool {
  every at in span.address..span.address + lead_of(span, pieces) {
    value.get(at - span.address) == @held(at, cut)
  }
}

proof fn History.next_piece_holds(self, span: Span, number: Size, value: [u8]) {
  require value.size == span.size, number < span.piece_count()

  spec piece = span.piece(number)
  spec share = value[piece.lead..piece.lead + piece.extent.size()]
  claim every cut: Stamp {
    @pieces_hold(span, number + 1, value, cut)
      == (@pieces_hold(span, number, value, cut) and @holds_by(start_of(piece), share, cut))
  }
}
