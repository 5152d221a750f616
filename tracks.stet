// Finds the periods of a value that's in several regions.
//
// One piece may hold its share of the value far more often than they all do, and a period takes
// many times the memory of its stores. So the pieces' own periods are never listed. Their changes
// stay packed, and are merged a few at a time.
part of writehistory

// A piece's changes during a whole search. There are `count` of them, which are numbered from 0.
type Track { piece: Piece, changes: Changes, count: Size }

// The writes of a track's changes from `first` on. `choice` is where unpacking stopped, and
// `before` counts the changes in the choices before that one.
type Unpacked { first: Size = 0, writes: List<Write> = [], choice: Size = 0, before: Size = 0 }

// Where a track's current period ends: the number of that change, and its stamp. If the period
// doesn't end, they're the count of changes and the end of the run.
data Ending { track: Size, change: Size, stamp: Stamp }

inline fn ends_sooner(one: Ending, other: Ending) -> Bool { one.stamp.is_before(other.stamp) }

// How many periods are worth listing just to find when the last one ends.
const few_periods = 8

// Returns the periods between two cuts for which a span held a value. Each piece is searched once.
fn History.periods_of_span(
  self,
  span: Span,
  value: [u8],
  since: Stamp,
  until: Stamp,
) -> List<Period> {
  var tracks = List<Track>(), start = since, end = until
  for number in 0..span.piece_count() {
    piece = span.piece(number)
    track = @track(piece, piece.share_of(value), start, end)
    if track.count == 0 {
      if track.changes.was_holding { continue }
      return []
    }

    // The other pieces only matter from the first time that these all matched to the last. Finding
    // that takes a merge, so it's only done when the tracks have doubled.
    tracks.push(track)
    if tracks.size.count_ones() == 1 and number + 1 < span.piece_count() {
      found = @common_periods(tracks, most_ended: few_periods)
      if found.is_empty() { return [] }
      if found[0].began_by is some(write) { start = cut_at(:after(write)) }
      if found[found.size - 1].ended_by is some(write) { end = cut_at(:before(write)) }
    }
  }

  @common_periods(tracks, most_ended: none)
}

fn History.track(self, piece: Piece, value: [u8], start: Stamp, end: Stamp) -> Track {
  (stages, _) = @stages(piece, value, start, end)
  choices = stages.flat_map(stage => stage.choices)
  count = choices.sum(choice => choice.lanes.count_ones())
  Track { piece, changes: Changes { was_holding: stages[0].was_holding, choices }, count }
}

// Returns the periods for which some tracks' pieces all held their shares, oldest first. Once
// `most_ended` of them have ended, one with no end stands for any others.
simd fn History.common_periods(self, tracks: [Track], most_ended: Size?) -> List<Period> {
  var unpacked = List.filled(tracks.size, Unpacked {}), endings = Heap<Ending>()

  // Each track has a current period, and this began the latest of those.
  var began_by: Write? = none
  for at, track in tracks {
    change = Int(not track.changes.was_holding)
    if change > track.count { return [] }
    stamp = @enter_period(track, change, edit unpacked[at], edit began_by)
    endings.push(Ending { track: at, change, stamp }, ends_sooner)
  }

  var periods = List<Period>()
  while endings.peek() is some(Ending { track: at, change, .. }) {
    track = tracks[at]
    if change == track.count or periods.size == most_ended { break }
    period = Period { began_by, ended_by: @change(track, change, edit unpacked[at]) }
    if period.lasts() { periods.push(period) }
    if change + 1 == track.count { return periods }
    stamp = @enter_period(track, change + 2, edit unpacked[at], edit began_by)
    endings.replace_first(Ending { track: at, change: change + 2, stamp }, ends_sooner)
  }

  periods.push(Period { began_by, ended_by: none })
  periods
}

// Goes on to the period that one of a track's changes ends, and returns the stamp of that end.
// `began_by` becomes the period's start, if that's later.
inline fn History.enter_period(
  self,
  track: Track,
  change: Size,
  edit unpacked: Unpacked,
  edit began_by: Write?,
) -> Stamp {
  if change > 0 {
    write = @change(track, change - 1, edit unpacked)
    if is_earlier(began_by, write) { began_by = write }
  }

  if change == track.count { return stamp_at(:end) }
  stamp_at(:before(@change(track, change, edit unpacked)))
}

// Returns the write of one of a track's changes. They have to be asked for in order.
inline fn History.change(self, track: Track, number: Size, edit unpacked: Unpacked) -> Write {
  if number >= unpacked.first + unpacked.writes.size { @unpack(track, number, edit unpacked) }
  unpacked.writes[number - unpacked.first]
}

simd fn History.unpack(self, track: Track, first: Size, edit unpacked: Unpacked) {
  // A region keeps room for up to 256 of its stores unpacked, and this takes less memory than that.
  limit = min(track.count, 256).ceil_div(2)
  unpacked.first = first
  unpacked.writes.clear()
  unpacked.writes.reserve_exact(limit)
  @regions.search(track.piece.region, @storage, timeline => {
    while track.changes.choices.get(unpacked.choice) is some(choice) {
      batch = timeline.batch_of(choice)
      var lanes = choice.lanes, number = unpacked.before
      while lanes != 0 {
        if unpacked.writes.size == limit { return }
        k = take_lowest(edit lanes)
        if number >= first { unpacked.writes.push(@whole_write(track.piece, batch, k)) }
        number += 1
      }

      (unpacked.choice, unpacked.before) = (unpacked.choice + 1, number)
    }
  })
}
