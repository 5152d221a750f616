// Answers queries a piece at a time. A piece is the part of a range that's in one region.
part of writehistory

type Direction = backward | forward

// Returns the write to a span that's nearest to a cut, on one side of it.
inline fn History.nearest_write(self, span: Span, cut: Stamp, direction: Direction) -> Write? {
  claim @is_nearest(result, span.address, span.size, cut, direction)

  if span.piece_count() == 1 { return @nearest_in(span.piece(0), cut, direction) }

  pieces = @written_pieces(span)
  finds = if pieces.size <= regions_per_job {
    pieces.map(piece => @nearest_in(piece, cut, direction))
  } else {
    parallel.map(pieces, piece => @nearest_in(piece, cut, direction))
  }

  nearest = nearest_of(finds, direction)
  proof @nearest_of_pieces(span, pieces, finds, nearest, cut, direction)
  nearest
}

inline fn nearest_of(finds: [Write?], direction: Direction) -> Write? {
  claim is_nearest_of(result, finds, direction)

  var nearest: Write? = none
  for at, found in finds {
    invariant is_nearest_of(nearest, finds[..at], direction)

    write = found else continue
    if nearest is some(other) and is_nearer(other, write, direction) { continue }
    nearest = write
  }

  nearest
}

inline fn is_nearer(one: Write, other: Write, direction: Direction) -> Bool {
  match direction {
    :backward => other.is_before(one)
    :forward => one.is_before(other)
  }
}

inline fn History.nearest_in(self, piece: Piece, cut: Stamp, direction: Direction) -> Write? {
  claim @is_nearest(result, start_of(piece), piece.extent.size(), cut, direction)

  match direction {
    :backward => @previous_in(piece, cut)
    :forward => @next_in(piece, cut)
  }
}

fn Write.is_before(self, other: Write) -> Bool { (@step, @order) < (other.step, other.order) }

simd fn History.previous_in(self, piece: Piece, cut: Stamp) -> Write? {
  claim @is_nearest(result, start_of(piece), piece.extent.size(), cut, :backward)

  var found: Write? = none
  @regions.search(piece.region, @storage, timeline => {
    found = timeline.last_store(piece.region, piece.extent, cut).map(as_write)
  })

  proof @last_entry_is_nearest(piece, cut, found)
  found
}

simd fn History.next_in(self, piece: Piece, cut: Stamp) -> Write? {
  claim @is_nearest(result, start_of(piece), piece.extent.size(), cut, :forward)

  var found: Write? = none, seen = empty_trail()
  @regions.search(piece.region, @storage, timeline => {
    _ = timeline.scan(piece.extent, cut, cut_at(:end), edit seen, (batch, k) => {
      invariant found is none and seen.size == 0

      found = @whole_write(piece, batch, k)
      false
    })
  })

  proof @first_entry_is_nearest(piece, cut, cut_at(:end), found)
  found
}

simd fn History.add_writes(
  self,
  piece: Piece,
  since: Stamp,
  until: Stamp,
  edit writes: List<Write>,
) {
  claim writes == old writes + reported(piece, @writes_to(piece, since, until))

  var seen = empty_trail()
  spec var found: List<Write> = []
  @regions.search(piece.region, @storage, timeline => {
    _ = timeline.scan(piece.extent, since, until, edit seen, (batch, k) => {
      invariant are_made_of(@storage.payloads, piece.region, found, seen)
      invariant writes == old writes + reported(piece, found)

      write = @whole_write(piece, batch, k)
      if is_reported_by(piece, write) { writes.push(write) }
      spec found = found + [write]
      true
    })
  })

  proof @entries_are_writes(piece, since, until, found)
}

// If the store and the range both begin in lower regions, one of those reports it.
inline fn is_reported_by(piece: Piece, write: Write) -> Bool {
  piece.lead == 0 or write.address / region_size == piece.region
}

// Returns what a piece of up to eight bytes held at a cut.
simd fn History.word_in(self, piece: Piece, cut: Stamp) -> u64 {
  claim every k in 0..8 {
    byte_of(result, k) == if k < piece.extent.size() { @held(start_of(piece) + k, cut) } else { 0 }
  }

  var found = PartialWord.new(piece.extent.size())
  @regions.search(piece.region, @storage, timeline => {
    found = timeline.read_word(piece.extent, cut)
  })

  prove every k in 0..piece.extent.size() {
    @held(start_of(piece) + k, cut) == (found.byte(k) else @initial_byte(start_of(piece) + k))
  } by {
    @byte_is_held(piece.region, piece.extent.first + k, cut)
  }

  if found.missing == 0 { return found.value }
  var initial = [u8(0); 8]
  @image.read(piece.address(), edit initial[..piece.extent.size()])
  proof loaded_word_has_bytes(initial, 0)
  found.over(initial.load_le64(0))
}

fn History.read_span(self, span: Span, cut: Stamp, edit bytes: [u8]) {
  proved require bytes.size == span.size
  claim every i, byte in bytes { byte == @held(span.address + i, cut) }

  for number in 0..span.piece_count() {
    invariant every i, byte in bytes {
      if span.address % region_size + i < number * region_size {
        byte == @held(span.address + i, cut)
      }
    }

    piece = span.piece(number)
    edit share = bytes[piece.lead..][..piece.extent.size()]
    if share.size <= 8 {
      share.copy_from(@word_in(piece, cut).le_bytes()[..share.size])
    } else {
      @read_piece(piece, cut, edit share)
    }
  }
}

// Fills `bytes` with what a piece held at a cut.
simd fn History.read_piece(self, piece: Piece, cut: Stamp, edit bytes: [u8]) {
  claim if bytes.size == piece.extent.size() {
    every i, byte in bytes { byte == @held(start_of(piece) + i, cut) }
  }

  var visible = List<Contents>(), is_covered = false, shown = empty_trail()
  @regions.search(piece.region, @storage, timeline => {
    visible.reserve(min(bytes.size, 256))
    is_covered = timeline.each_visible(piece.extent, cut, edit shown, (batch, k) => {
      invariant are_contents_of(@storage.payloads, visible, shown)

      visible.push(@storage.contents(batch, k))
    })
  })

  // The payloads are far apart. A short loop gets many of their loads under way at once.
  for contents in reverse visible { @storage.prefetch(contents, piece.extent.first) }
  for contents in reverse visible {
    common = contents.extent.intersection(piece.extent)
    @storage.prefetch(contents, common.last)
    @storage.prefetch(contents, (common.first + common.last) / 2)
  }

  if not is_covered { @image.read(piece.address(), edit bytes) }
  @overlay(visible, shown, piece.extent, edit bytes)
  prove every i, byte in bytes {
    i >= piece.extent.size() or byte == @held(start_of(piece) + i, cut)
  } by {
    @byte_is_held(piece.region, piece.extent.first + i, cut)
  }
}

// Copies in what some entries wrote to an extent. They're listed newest first.
inline fn History.overlay(
  self,
  visible: [Contents],
  _shown: Trail,
  extent: Extent,
  edit bytes: [u8],
) {
  proved require are_contents_of(@storage.payloads, visible, _shown),
    every entry in _shown { is_kept(@storage.payloads, entry) }
  claim is_overlaid(@storage.payloads, bytes, old bytes, _shown, extent)

  for at, contents in reverse visible {
    invariant is_overlaid(@storage.payloads, bytes, old bytes, _shown[at..], extent)

    proof trail.trail_begins(_shown, at)
    @storage.copy_into(contents, extent, edit bytes)
  }
}

// Visits each run of a piece's bytes that had one origin at a cut, in order, with its start and
// size.
simd fn History.each_origin(self, piece: Piece, cut: Stamp, visit: fn(Int, Int, Origin)) {
  size = piece.extent.size()
  var sources = List<(Extent, Write)>(), shown = empty_trail()
  @regions.search(piece.region, @storage, timeline => {
    sources.reserve(min(size, 256))
    _ = timeline.each_visible(piece.extent, cut, edit shown, (batch, k) => {
      common = batch.shape(k).extent().intersection(piece.extent)
      sources.push((common, @whole_write(piece, batch, k)))
    })
  })

  // Each byte gets its source's position. There are some more at the end, for the search below.
  var source_of = List.filled(size + 32, u16(sources.size))
  source_of[size] = u16.max_value()
  for i, (extent, _) in reverse sources {
    source_of[extent.first - piece.extent.first..][..extent.size()].fill(u16(i))
  }

  var start = 0
  for at in 0..size by 32 {
    near = source_of[at..][..33]
    each_bit(masks.bitmask_x32(k => near[k] != near[k + 1]) & bits_between(0, size - at), k => {
      origin: Origin = if sources.get(near[k]) is some(source) {
        :written(source.1)
      } else {
        :initial
      }

      visit(start, at + k + 1 - start, origin)
      start = at + k + 1
    })
  }
}

// Returns some of a span's pieces in no particular order, including all that have any stores.
fn History.written_pieces(self, span: Span) -> List<Piece> {
  claim @are_written_pieces(result, span) and are_apart(result)

  first = span.address / region_size
  numbers = @regions.numbers_among(first, span.piece_count())
  pieces = numbers.map(number => span.piece(Int(number - first)))
  prove every i, piece in pieces { piece.region == numbers[i] and is_piece_of(piece, span) }
  proof @pieces_suffice(span, numbers, pieces)
  pieces
}

// Describes the store that an entry of a region is a part of.
inline fn History.whole_write(self, piece: Piece, batch: Batch, k: Lane) -> Write {
  claim every entry: Entry {
    if batch.has(k, entry) { result.describes(@storage.payloads, piece.region, entry) }
  }

  as_write(@storage.store_at(piece.region, batch, k))
}

inline fn as_write(store: storage.Store) -> Write {
  storage.Store { step, order, writer, address, size } = store
  Write { step, order, writer, address, size }
}
