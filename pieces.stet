// Answers queries a piece at a time. A piece is the part of a range that's in one region.
part of writehistory

type Direction = backward | forward

// A write, and the bytes of a piece that it wrote.
data Source { extent: Extent, write: Write }

// Returns the write to a span that's nearest to a cut, on one side of it.
inline fn History.nearest_write(self, span: Span, cut: Stamp, direction: Direction) -> Write? {
  claim @is_nearest(result, span.address, span.size, cut, direction)

  if span.piece_count() == 1 { return @nearest_in(span.piece(0), cut, direction) }

  pieces = @written_pieces(span)
  finds = if pieces.size <= regions_per_job {
    pieces.map(piece => @nearest_in(piece, cut, direction))
  } else {
    parallel.map(pieces, piece => @nearest_in(piece, cut, direction))
  }

  nearest = nearest_of(finds, direction)
  proof @nearest_of_pieces(span, pieces, finds, nearest, cut, direction)
  nearest
}

inline fn nearest_of(finds: [Write?], direction: Direction) -> Write? {
  claim is_nearest_of(result, finds, direction)

  var nearest: Write? = none
  for found in finds {
    write = found else continue
    if nearest is some(other) and is_nearer(other, write, direction) { continue }
    nearest = write
  }

  nearest
}

inline fn is_nearer(one: Write, other: Write, direction: Direction) -> Bool {
  match direction {
    :backward => other.is_before(one)
    :forward => one.is_before(other)
  }
}

inline fn History.nearest_in(self, piece: Piece, cut: Stamp, direction: Direction) -> Write? {
  claim @is_nearest(result, start_of(piece), piece.extent.size(), cut, direction)

  match direction {
    :backward => @previous_in(piece, cut)
    :forward => @next_in(piece, cut)
  }
}

simd fn History.previous_in(self, piece: Piece, cut: Stamp) -> Write? {
  claim @is_nearest(result, start_of(piece), piece.extent.size(), cut, :backward)

  var found: Write? = none
  @regions.search(piece.region, @storage, timeline => {
    found = timeline.last_store(piece.region, piece.extent, cut).map(as_write)
  })

  proof @last_entry_is_nearest(piece, cut, found)
  found
}

simd fn History.next_in(self, piece: Piece, cut: Stamp) -> Write? {
  claim @is_nearest(result, start_of(piece), piece.extent.size(), cut, :forward)

  var found: Write? = none, seen = empty_trail()
  @regions.search(piece.region, @storage, timeline => {
    _ = timeline.scan(piece.extent, cut, end_of_run, edit seen, (batch, k) => {
      invariant found is none and seen.size == 0

      found = @whole_write(piece, batch, k)
      false
    })
  })

  proof @first_entry_is_nearest(piece, cut, end_of_run, found)
  found
}

simd fn History.add_writes(
  self,
  piece: Piece,
  since: Stamp,
  until: Stamp,
  edit writes: List<Write>,
) {
  claim writes == old writes + reported(piece, @writes_to(piece, since, until))

  var seen = empty_trail()
  spec var found: List<Write> = []
  @regions.search(piece.region, @storage, timeline => {
    _ = timeline.scan(piece.extent, since, until, edit seen, (batch, k) => {
      invariant are_made_of(@storage.payloads, piece.region, found, seen)
      invariant writes == old writes + reported(piece, found)

      write = @whole_write(piece, batch, k)
      if is_reported_by(piece, write) { writes.push(write) }
      spec found = found + [write]
      true
    })
  })

  proof @entries_are_writes(piece, since, until, found)
}

fn sort_writes(edit writes: [Write]) {
  claim is_permutation(writes, old writes) and are_sorted(writes)

  writes.sort_by(stamp_of)
}

// If the store and the range both begin in lower regions, one of those reports it.
inline fn is_reported_by(piece: Piece, write: Write) -> Bool {
  piece.lead == 0 or write.address / region_size == piece.region
}

// Returns what a piece of up to eight bytes held at a cut.
simd fn History.word_in(self, piece: Piece, cut: Stamp) -> u64 {
  claim every k in 0..8 {
    byte_of(result, k) == if k < piece.extent.size() { @held(start_of(piece) + k, cut) } else { 0 }
  }

  var found = PartialWord.new(piece.extent.size())
  @regions.search(piece.region, @storage, timeline => {
    found = timeline.read_word(piece.extent, cut)
  })

  prove every k in 0..piece.extent.size() {
    @held(start_of(piece) + k, cut) == (found.byte(k) else @initial_byte(start_of(piece) + k))
  } by {
    @byte_is_held(piece.region, piece.extent.first + k, cut)
  }

  if found.missing == 0 { return found.value }
  var initial = [u8(0); 8]
  @image.read(piece.address(), edit initial[..piece.extent.size()])
  proof loaded_word_has_bytes(initial, 0)
  found.over(initial.load_le64(0))
}

fn History.read_span(self, span: Span, cut: Stamp, edit bytes: [u8]) {
  proved require bytes.size == span.size
  claim every i, byte in bytes { byte == @held(span.address + i, cut) }

  for number in 0..span.piece_count() {
    invariant every i, byte in bytes {
      if span.address % region_size + i < number * region_size {
        byte == @held(span.address + i, cut)
      }
    }

    piece = span.piece(number)
    edit share = bytes[piece.lead..][..piece.extent.size()]
    if share.size <= 8 {
      share.copy_from(@word_in(piece, cut).le_bytes()[..share.size])
    } else {
      @read_piece(piece, cut, edit share)
    }
  }
}

// Fills `bytes` with what a piece held at a cut.
simd fn History.read_piece(self, piece: Piece, cut: Stamp, edit bytes: [u8]) {
  claim if bytes.size == piece.extent.size() {
    every i, byte in bytes { byte == @held(start_of(piece) + i, cut) }
  }

  var visible = List<Contents>(), is_covered = false, shown = empty_trail()
  @regions.search(piece.region, @storage, timeline => {
    visible.reserve(min(bytes.size, 256))
    is_covered = timeline.each_visible(piece.extent, cut, edit shown, (batch, k) => {
      // Each entry that has been shown has its contents in the list.
      invariant are_contents_of(@storage.payloads, visible, shown)

      visible.push(@storage.contents(batch, k))
    })
  })

  // The payloads are far apart. A short loop gets many of their loads under way at once.
  for contents in reverse visible { @storage.prefetch(contents, piece.extent.first) }
  for contents in reverse visible {
    common = contents.extent.intersection(piece.extent)
    @storage.prefetch(contents, common.last)
    @storage.prefetch(contents, (common.first + common.last) / 2)
  }

  if not is_covered { @image.read(piece.address(), edit bytes) }
  @overlay(visible, shown, piece.extent, edit bytes)
  prove every i, byte in bytes {
    i >= piece.extent.size() or byte == @held(start_of(piece) + i, cut)
  } by {
    @byte_is_held(piece.region, piece.extent.first + i, cut)
  }
}

// Copies in what some entries wrote to an extent. They're listed newest first.
inline fn History.overlay(
  self,
  visible: [Contents],
  _shown: Trail,
  extent: Extent,
  edit bytes: [u8],
) {
  proved require are_contents_of(@storage.payloads, visible, _shown),
    every entry in _shown { is_kept(@storage.payloads, entry) }
  claim is_overlaid(@storage.payloads, bytes, old bytes, _shown, extent)

  for at, contents in reverse visible {
    // Each byte is from the newest of the entries that have been copied.
    invariant is_overlaid(@storage.payloads, bytes, old bytes, _shown[at..], extent)

    proof trail.trail_begins(_shown, at)
    @storage.copy_into(contents, extent, edit bytes)
  }
}

// Lists the origins of a short span from start to end.
inline fn History.few_origins(self, span: Span, cut: Stamp) -> List<Origin> {
  claim result.size == span.size
    and every i, origin in result { origin == @origin_by(span.address + i, cut) }

  var origins = List<Origin>()
  origins.reserve_exact(span.size + 3)
  for number in 0..span.piece_count() {
    invariant origins.size
      == max(min(number * region_size - span.address % region_size, span.size), 0)

    spec earlier = origins
    var visited: ProofOnly<List<Origin>> = proof_only([])
    @each_origin(span.piece(number), cut, edit visited, (_, count, origin) => {
      invariant origins == earlier + visited

      push_copies(edit origins, count, origin)
    })
  }

  origins
}

// Copying a few at a time uses wider stores than filling does.
inline fn push_copies(edit origins: List<Origin>, count: Size, origin: Origin) {
  claim origins.size == (old origins).size + count
  claim every i, item in origins { item == ((old origins).get(i) else origin) }

  (end, group) = (origins.size + count, [origin; 4])
  while origins.size < end { origins.extend(group) }

  origins.truncate(end)
}

// Fills in just the written parts of a long one.
inline fn History.many_origins(self, span: Span, cut: Stamp) -> List<Origin> {
  claim result.size == span.size
    and every i, origin in result { origin == @origin_by(span.address + i, cut) }

  // A long list of these takes no time or memory until it's written to.
  var origins = List.filled(span.size, Origin.initial)
  pieces = @written_pieces(span)
  for at, piece in pieces {
    invariant origins.size == span.size and @are_filled_in(origins, span, pieces, at, cut)

    spec earlier = origins
    var visited: ProofOnly<List<Origin>> = proof_only([])
    @each_origin(piece, cut, edit visited, (start, count, origin) => {
      invariant origins.size == earlier.size and every i, item in origins {
        item
          == if visited.get(i - piece.lead) is some(:written(write)) {
            :written(write)
          } else {
            earlier[i]
          }
      }

      if origin is not :initial { origins[piece.lead + start..][..count].fill(origin) }
    })
  }

  prove every i, origin in origins { origin == @origin_by(span.address + i, cut) } by {
    @other_bytes_are_initial(span, pieces, i, cut)
  }

  origins
}

// Visits each run of a piece's bytes that had one origin at a cut, in order, with its start and
// size.
simd fn History.each_origin(
  self,
  piece: Piece,
  cut: Stamp,
  edit visited: ProofOnly<List<Origin>>,
  visit: fn(Int, Int, Origin),
) {
  proved require visited.size == 0
  claim visited.size == piece.extent.size()
  claim every i, origin in visited { origin == @origin_by(start_of(piece) + i, cut) }

  size = piece.extent.size()
  sources = @sources(piece, cut)
  source_of = source_of_each_byte(sources, piece.extent)
  var start = 0
  for at in 0..size by 32 {
    invariant is_run(source_of, size, start, min(at, size))
      and are_origins(visited, start, sources, source_of)

    near = source_of[at..][..33]
    var ends = masks.bitmask_x32(k => near[k] != near[k + 1]) & bits_between(0, size - at)
    while ends != 0 {
      invariant is_run(source_of, size, start, max(at, start))
        and are_origins(visited, start, sources, source_of)
      invariant start <= at + 32 and are_ends(ends, source_of, size, start, at)

      spec lanes = ends
      k = take_lowest(edit ends)
      proof run_goes_on(lanes, source_of, size, start, at, at + k)
      origin = origin_in(sources, near[k])
      visit(start, at + k + 1 - start, origin)
      visited = proof_only(visited + range_list(start, at + k + 1).map(_ => origin))
      start = at + k + 1
    }
  }
}

// Returns the writes that some of a piece's bytes came from, newest first, with their parts of it.
inline fn History.sources(self, piece: Piece, cut: Stamp) -> List<Source> {
  claim result.size <= region_size
    and every source in result { trail.is_within(source.extent, piece.extent) }
  claim every offset: Offset {
    if piece.extent.has(offset) {
      origin_in(result, first_source(result, 0, offset))
        == @origin_by(piece.region * region_size + offset, cut)
    }
  }

  var sources = List<Source>(), shown = empty_trail()
  @regions.search(piece.region, @storage, timeline => {
    sources.reserve(min(piece.extent.size(), 256))
    _ = timeline.each_visible(piece.extent, cut, edit shown, (batch, k) => {
      invariant are_sources_of(@storage.payloads, piece, sources, shown)

      extent = batch.shape(k).extent().intersection(piece.extent)
      sources.push(Source { extent, write: @whole_write(piece, batch, k) })
    })
  })

  prove every offset: Offset {
    if piece.extent.has(offset) {
      origin_in(sources, first_source(sources, 0, offset))
        == @origin_by(piece.region * region_size + offset, cut)
    }
  } by {
    @first_source_is_origin(piece, sources, shown, offset, cut)
  }

  sources
}

// Gives each byte its source's position. There are some more at the end, for a search of its runs.
inline fn source_of_each_byte(sources: [Source], extent: Extent) -> List<u16> {
  proved require sources.size <= region_size,
    every source in sources { trail.is_within(source.extent, extent) }
  claim result.size == extent.size() + 32 and result[extent.size()] == u16.max_value()
  claim every i in 0..extent.size() { result[i] == first_source(sources, 0, extent.first + i) }

  size = extent.size()
  var source_of = List.filled(size + 32, u16(sources.size))
  source_of[size] = u16.max_value()
  for at, source in reverse sources {
    source_of[source.extent.first - extent.first..][..source.extent.size()].fill(u16(at))
  }

  source_of
}

inline fn origin_in(sources: [Source], position: Int) -> Origin {
  if sources.get(position) is some(source) { :written(source.write) } else { :initial }
}

// Returns some of a span's pieces in no particular order, including all that have any stores.
fn History.written_pieces(self, span: Span) -> List<Piece> {
  claim @are_written_pieces(result, span) and are_apart(result)

  first = span.address / region_size
  numbers = @regions.numbers_among(first, span.piece_count())
  pieces = numbers.map(number => span.piece(Int(number - first)))
  proof @pieces_suffice(span, numbers, pieces)
  pieces
}

// Describes the store that an entry of a region is a part of.
inline fn History.whole_write(self, piece: Piece, batch: Batch, k: Lane) -> Write {
  claim every entry: Entry {
    if batch.has(k, entry) { result.describes(@storage.payloads, piece.region, entry) }
  }

  as_write(@storage.store_at(piece.region, batch, k))
}

inline fn as_write(store: storage.Store) -> Write {
  storage.Store { step, order, writer, address, size } = store
  Write { step, order, writer, address, size }
}
