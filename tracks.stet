// Finds the periods of a value that's in several regions.
//
// One piece may hold its share of the value far more often than they all do, and a period takes
// many times the memory of its stores. So the pieces' own periods are never listed. Their changes
// stay packed, and are merged a few at a time.
part of writehistory

// A piece's changes during a whole search. There are `count` of them, which are numbered from 0.
// `known` lists their entries, for proofs.
type Track { piece: Piece, changes: Changes, count: Size, known: ProofOnly<KnownChanges> }

// The writes of a track's changes from `first` on. `mask` is where unpacking stopped, and
// `before` counts the changes in the masks before that one.
type Unpacked { first: Size = 0, writes: List<Write> = [], mask: Size = 0, before: Size = 0 }

// Where a track's current period ends: the number of that change, and its stamp. If the period
// doesn't end, they're the count of changes and the end of the run.
data Ending { track: Size, change: Size, stamp: Stamp }

inline fn ends_sooner(one: Ending, other: Ending) -> Bool { one.stamp.is_before(other.stamp) }

// Some tracks' pieces only all held their shares after one write and before another. Either is none
// if no such write is known.
data Bounds { after: Write?, before: Write? }

// A period that ends with the write that begins it, or with an earlier one, has no moments.
fn Period.lasts(self) -> Bool { is_earlier(@began_by, @ended_by) }

// A missing `one` stands for the start of the search, and a missing `other` for its end.
fn is_earlier(one: Write?, other: Write?) -> Bool {
  (some(first), some(second)) = (one, other) else return true
  first.is_before(second)
}

// How many periods are worth listing just to find when the last one ends.
const few_periods = 8

// Returns the periods between two cuts for which a span held a value. Each piece is searched once.
fn History.periods_of_span(
  self,
  span: Span,
  value: [u8],
  since: Stamp,
  until: Stamp,
) -> List<Period> {
  proved require value.size == span.size
  claim @are_periods_between(result, span.address, value, since, until)

  var tracks = List<Track>(), start = since, end = until
  for number in 0..span.piece_count() {
    invariant every track in tracks {
      @is_track(track) and @are_stores(track.known, span.address, span.size, since, until)
    }

    // The tracks say when the pieces so far all matched, and that's only from `start` to `end`.
    invariant not start.is_before(since) and not until.is_before(end)
    invariant every cut: Stamp {
      if is_in_window(cut, since, until) {
        all_hold(tracks, cut) == @pieces_hold(span, number, value, cut)
          and (is_in_window(cut, start, end) or not all_hold(tracks, cut))
      }
    }

    proof @next_piece_holds(span, number, value)
    piece = span.piece(number)
    track = @track(piece, piece.share_of(value), start, end)
    if track.count == 0 {
      if track.changes.was_holding { continue }
      return []
    }

    // The other pieces only matter from the first time that these all matched to the last. Finding
    // that takes a merge, so it's only done when the tracks have doubled.
    tracks.push(track)
    if tracks.size.count_ones() == 1 and number + 1 < span.piece_count() {
      bounds = @common_bounds(tracks) else return []
      if bounds.after is some(write) { start = cut_at(:after(write)) }
      if bounds.before is some(write) { end = cut_at(:before(write)) }
    }
  }

  @common_periods(tracks)
}

fn History.track(self, piece: Piece, value: [u8], start: Stamp, end: Stamp) -> Track {
  proved require value.size == piece.extent.size()
  claim @is_track(result) and @are_stores(result.known, start_of(piece), value.size, start, end)
  claim every cut: Stamp {
    if is_in_window(cut, start, end) {
      result.known.hold(cut) == @holds_by(start_of(piece), value, cut)
    }
  } by {
    @changes_show_value(piece, value, start, end, cut)
  }

  (stages, plan) = @stages(piece, value, start, end)
  var changes = Changes { was_holding: stages[0].was_holding, masks: [] }
  for i, stage in stages {
    // The masks so far are those of the stages so far.
    invariant @are_masks_before(piece, changes.masks, plan, i)

    proof @stage_is_joined(piece, changes.masks, stages, plan, i)
    changes.masks.extend(stage.masks)
  }

  spec watch = @watch(piece, value)
  proof {
    @changes_are_stores(piece, value, start, end)
    changes_are_in_order(watch, watch.position(start), watch.position(end))
    region.masks_are_counted(
      changes.masks,
      plan.known.entries,
      watch.entries,
      @regions.layout(piece.region),
    )
  }

  count = changes.count()
  Track { piece, changes, count, known: proof_only(plan.known) }
}

// Returns the periods for which some tracks' pieces all held their shares, oldest first.
fn History.common_periods(self, tracks: [Track]) -> List<Period> {
  proved require every track in tracks { @is_track(track) }
  claim are_common_periods(result, tracks)

  var periods = List<Period>(), visited: ProofOnly<List<Period>> = proof_only([])
  _ = @each_common_period(tracks, edit visited, period => {
    invariant periods == visited

    periods.push(period)
    true
  })

  periods
}

// Returns bounds on those periods, or none if there are none. It only looks at the first few.
fn History.common_bounds(self, tracks: [Track]) -> Bounds? {
  proved require every track in tracks { @is_track(track) }
  claim if result is some(bounds) {
    is_change(bounds.after, tracks) and is_change(bounds.before, tracks)
  }

  claim every cut: Stamp {
    if all_hold(tracks, cut) { result is some(bounds) and bounds.have(cut) }
  }

  var periods = List<Period>(), visited: ProofOnly<List<Period>> = proof_only([])
  are_all = @each_common_period(tracks, edit visited, period => {
    invariant periods == visited

    periods.push(period)
    periods.size < few_periods
  })

  (first, last) = (try periods.first(), try periods.last())
  Bounds { after: first.began_by, before: if are_all { last.ended_by } else { none } }
}

// Visits those periods, oldest first, for as long as `visit` returns true. Returns false if it may
// have left some out. For proofs, `visited` lists those that it didn't.
simd fn History.each_common_period(
  self,
  tracks: [Track],
  edit visited: ProofOnly<List<Period>>,
  visit: fn(Period) -> Bool,
) -> Bool {
  proved require visited.size == 0, every track in tracks { @is_track(track) }
  claim if result {
    are_common_periods(visited, tracks)
  } else {
    are_first_periods(visited, tracks)
  }

  var unpacked = List.filled(tracks.size, Unpacked {}), endings = Heap<Ending>()

  // Each track has a current period, and this began the latest of those.
  var began_by: Write? = none
  for at, track in tracks {
    invariant are_unpacked(unpacked, tracks) and is_change(began_by, tracks)

    // Each track so far is in its first period.
    invariant is_heap(endings.items(), ends_sooner)
      and are_endings(endings.items(), tracks, at, began_by)

    // No track's piece holds its share before its first period.
    invariant every cut: Stamp { is_passed(began_by, cut) or not all_hold(tracks, cut) }

    spec earlier = endings.items()
    spec earlier_start = began_by
    change = Int(not track.changes.was_holding)
    if change > track.count { return true }
    stamp = @enter_period(track, change, edit unpacked[at], edit began_by)
    endings.push(Ending { track: at, change, stamp }, ends_sooner)
    proof ending_is_added(
      earlier,
      Ending { track: at, change, stamp },
      endings.items(),
      tracks,
      earlier_start,
      began_by,
    )
  }

  while endings.peek() is some(Ending { track: at, change, .. }) {
    invariant are_unpacked(unpacked, tracks) and is_change(began_by, tracks)
    invariant is_heap(endings.items(), ends_sooner)
      and are_endings(endings.items(), tracks, tracks.size, began_by)
    invariant are_periods_before(visited, tracks, began_by)

    spec earlier = endings.items()

    // No other track's current period ends before this one's does.
    proof first_ends_soonest(earlier, earlier.size)
    proof first_ending_ends_period(earlier, tracks, began_by)
    track = tracks[at]
    if change == track.count { break }
    period = Period { began_by, ended_by: @change(track, change, edit unpacked[at]) }
    spec listed = visited
    goes_on = not period.lasts() or visit(period)
    visited = proof_only(if period.lasts() { visited + [period] } else { visited })
    if change + 1 == track.count { return true }
    stamp = @enter_period(track, change + 2, edit unpacked[at], edit began_by)
    endings.replace_first(Ending { track: at, change: change + 2, stamp }, ends_sooner)
    proof period_is_added(listed, period, tracks, earlier[0], began_by)
    proof ending_is_replaced(
      earlier,
      Ending { track: at, change: change + 2, stamp },
      endings.items(),
      tracks,
      period.began_by,
      began_by,
    )

    if not goes_on { return false }
  }

  last = Period { began_by, ended_by: none }
  _ = visit(last)
  visited = proof_only(visited + [last])
  true
}

// Goes on to the period that one of a track's changes ends, and returns the stamp of that end.
// `began_by` becomes the period's start, if that's later.
inline fn History.enter_period(
  self,
  track: Track,
  change: Size,
  edit unpacked: Unpacked,
  edit began_by: Write?,
) -> Stamp {
  proved require @is_track(track), unpacked.is_of(track), change <= track.count
  claim unpacked.is_of(track) and track.has_stamp(change, result)
  claim began_by == old began_by or track.known.has(began_by, change - 1, track.count)
  claim every cut: Stamp {
    is_passed(began_by, cut) == (is_passed(old began_by, cut) and track.known.passed(cut) >= change)
  }

  if change > 0 {
    write = @change(track, change - 1, edit unpacked)
    if is_earlier(began_by, write) { began_by = write }
  }

  if change == track.count { return end_of_run }
  stamp_of(@change(track, change, edit unpacked))
}

// Returns the write of one of a track's changes. They have to be asked for in order.
inline fn History.change(self, track: Track, number: Size, edit unpacked: Unpacked) -> Write {
  proved require @is_track(track), unpacked.is_of(track)
  claim unpacked.is_of(track) and track.known.has(result, number, track.count)

  // The changes are in order, so this one is before just those cuts that have more before them.
  claim track.has_stamp(number, result.stamp()) by { change_has_stamp(track, number, result) }

  if number >= unpacked.first + unpacked.writes.size { @unpack(track, number, edit unpacked) }
  unpacked.writes[number - unpacked.first]
}

simd fn History.unpack(self, track: Track, first: Size, edit unpacked: Unpacked) {
  require first >= unpacked.before
  proved require @is_track(track), unpacked.is_of(track)
  claim unpacked.is_of(track)

  // A region keeps room for up to a small chunk of unpacked stores, and this takes less memory.
  limit = min(track.count, region.small_chunk).ceil_div(2)
  unpacked.first = first
  unpacked.writes.clear()
  unpacked.writes.reserve_exact(limit)
  masks = track.changes.masks
  entries: Trail = proof_only(track.known.entries)
  @regions.search(track.piece.region, @storage, timeline => {
    while unpacked.mask < masks.size {
      invariant unpacked.is_of(track) and unpacked.has_reached(first, unpacked.before)

      batch = timeline.batch_of(masks, unpacked.mask, entries)
      var lanes = masks[unpacked.mask].lanes, number = unpacked.before
      while lanes != 0 {
        invariant unpacked.is_of(track) and unpacked.has_reached(first, number)
        invariant are_next(batch, lanes, entries, number)
        invariant number + lane_count(lanes) == change_count(masks[..unpacked.mask + 1])

        if unpacked.writes.size == limit { return }
        proof region.lowest_is_one_lane(lanes)
        k = take_lowest(edit lanes)
        if number >= first { unpacked.writes.push(@whole_write(track.piece, batch, k)) }
        number += 1
      }

      (unpacked.mask, unpacked.before) = (unpacked.mask + 1, number)
    }
  })
}
