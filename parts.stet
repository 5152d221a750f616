// Turns a history's initial contents and stores into parts, and back. A loaded history is made just
// as the saved one was, so it's as quick to search, and nothing in a part is trusted.
part of writehistory

// Where the last part ended. `regions` has the numbers of those that have been written since, so
// that the next part needn't look at the others. `lines` has the addresses of the lines of initial
// contents that have been set since, with the hashes that they had then.
type Mark {
  progress: Progress,
  reaches: Fingerprint,
  regions: Set<u64> = Set(),
  lines: Map<u64, u64> = Map(),
  // What changing those lines adds to the fingerprint. `prepare_part` works this out.
  added_by_lines: u64 = 0,
}

fn Mark.note(edit self, span: Span) {
  for number in 0..span.piece_count() { @regions.add(span.address / region_size + u64(number)) }
}

// This has to come before the span's initial contents are changed.
fn Mark.note_initial(edit self, initial: Image, span: Span) {
  image.each_line(span.address, span.size, (number, _, _, _) => {
    address = number * image.line_size
    _ = @lines.get_or_insert_by(address, () => line_hash(initial.line(address)))
  })
}

// Drops the lines that are as they were, and returns whether the next part would have anything.
inline fn Mark.prepare_part(edit self, initial: Image, store_count: Size) -> Bool {
  if not @lines.is_empty() { @keep_changed_lines(initial) }
  store_count > @progress.store_count or not @lines.is_empty()
}

fn Mark.keep_changed_lines(edit self, initial: Image) {
  var added: u64 = 0
  @lines.retain((address, earlier) => {
    later = line_hash(initial.line(address))
    added = added -% earlier +% later
    later != earlier
  })

  @added_by_lines = added

  // With nothing new the mark stays, and a large table would slow its next few lines.
  if @lines.is_empty() { @lines = Map() }
}

// Returns what a line adds to the fingerprint. That doesn't depend on when or how it was given.
fn line_hash(line: image.Line) -> u64 {
  if line.is_all_fill { 0 } else { fingerprint.of_segment(line.address, line.bytes) }
}

// Has the next part start after all the stores so far, whose fingerprint is given.
fn History.mark_end(edit self, reaches: Fingerprint) {
  @mark = Box.of(Mark { progress: @progress(), reaches })
}

// Returns a first part, which has the whole history, and the fingerprint that it reaches.
fn History.first_part(self) -> (List<u8>, Fingerprint) {
  var writer = body.Writer.new(), hash = fingerprint.of_fill(@image.fill)
  addresses = @image.line_addresses()
  writer.put_start(@image.fill, addresses.size)
  for address in addresses {
    line = @image.line(address)
    writer.put_segment(address, line.bytes)
    hash = hash +% line_hash(line)
  }

  numbers = @regions.numbers_among(0, region_count)
  reaches = @put_stores(edit writer, no_progress, numbers, hash)
  (writer.finish(fingerprint.nothing, reaches), reaches)
}

// Does the same for a part that has what's new since a mark, after `prepare_part`.
fn History.next_part(self, mark: Mark) -> (List<u8>, Fingerprint) {
  var writer = body.Writer.new()
  if not mark.lines.is_empty() { writer.put_later_start(mark.lines.size) }
  for address, _ in mark.lines { writer.put_segment(address, @image.line(address).bytes) }

  hash = mark.reaches.contents +% mark.added_by_lines
  reaches = @put_stores(edit writer, mark.progress, mark.regions.keys(), hash)
  (writer.finish(mark.reaches, reaches), reaches)
}

// Writes the stores from some point on, which are all in the given regions. Returns the whole run's
// fingerprint, given the hash of its contents up to that point.
fn History.put_stores(
  self,
  edit writer: body.Writer,
  start: Progress,
  numbers: [u64],
  earlier_hash: u64,
) -> Fingerprint {
  var progress = start, hash = earlier_hash
  merge.each_store(@regions, @storage, numbers, start.cut(), (store, written) => {
    (step, order, address) = (store.step, store.order, store.address)
    @put_empty_before(edit writer, edit progress, Stamp { step, order })
    progress.advance(step, 1)
    head = body.Head { step, writer: store.writer, address }
    match written {
      :word(value) => {
        writer.put_word(head, store.size, value)
        hash = hash +% fingerprint.of_word(step, order, store.writer, address, store.size, value)
      }
      :bytes(bytes) => {
        writer.put_store(head, bytes)
        hash = hash +% fingerprint.of_store(step, order, store.writer, address, bytes)
      }
    }
  })

  @put_empty_before(edit writer, edit progress, @progress().cut())
  Fingerprint { contents: hash, empty_stores: @empty_stores_hash }
}

// Writes the stores of no bytes that come before a stamp. The index doesn't have them, but they
// left gaps in their steps' orders. Those that left no gap only show in the count of stores, so
// they're all put just before the last step.
inline fn History.put_empty_before(
  self,
  edit writer: body.Writer,
  edit progress: Progress,
  stamp: Stamp,
) {
  if stamp.step == @last_step and progress.last_step < @last_step {
    count = @store_count - @stores_in_last_step - progress.store_count
    put_empty(edit writer, edit progress, progress.last_step, count)
  }

  gap = stamp.order - progress.next_stamp(stamp.step).order
  put_empty(edit writer, edit progress, stamp.step, gap)
}

inline fn put_empty(edit writer: body.Writer, edit progress: Progress, step: Step, count: Size) {
  if count == 0 { return }
  writer.put_empty_stores(step, count)
  progress.advance(step, count)
}

// The part that begins here has a good frame, but a body that no history could have written.
data MalformedPart { start: Size }

// Loads the parts up to `limit` or the first whose frame is bad, and returns their size too.
fn load_front(bytes: [u8], limit: Size) -> (History, Size) fails BadPart | MalformedPart {
  claim if succeeds { are_good_parts(bytes, result.1) }

  first = frame.open(bytes, fingerprint.nothing) else fail BadPart { good_bytes: 0 }
  var history = from_first_part(first) catch _ { fail BadPart { good_bytes: 0 } }
  var end = first.size, reaches = first.reaches
  while end < limit and frame.open(bytes[end..], reaches) is some(part) {
    invariant are_good_parts(bytes, end)
    invariant every later: Int {
      if frame.are_parts(bytes, end, later, reaches) { are_good_parts(bytes, later) }
    }

    history.add_later_part(part) catch _ { fail MalformedPart { start: end } }
    (end, reaches) = (end + part.size, part.reaches)
  }

  history.empty_stores_hash = reaches.empty_stores
  history.mark_end(reaches)
  (history, end)
}

fn from_first_part(part: frame.Part) -> History {
  var reader = body.Reader.new(part.body)
  (fill, segment_count) = reader.start()
  var history = History.new(fill: fill)
  history.replay(edit reader, segment_count)
  history
}

fn History.add_later_part(edit self, part: frame.Part) {
  var reader = body.Reader.new(part.body)
  segment_count = reader.later_start(part.version)
  @replay(edit reader, segment_count)
}

// Gives a body's segments as initial contents, and records the stores that follow them.
fn History.replay(edit self, edit reader: body.Reader, segment_count: Size) {
  var bytes = List<u8>()
  for _ in 0..segment_count {
    address = reader.segment(edit bytes)
    @set_initial(address, bytes)
  }

  while not reader.is_at_end() {
    match reader.item(edit bytes) {
      :store(head) => {
        if @store_count == Size.largest() { fail body.Malformed {} }
        @record(head.step, head.writer, head.address, bytes)
      }
      :empty_stores(step, count) => @count_empty_stores(step, count)
    }
  }
}

// Does as much as recording that many stores of no bytes, apart from their hash.
fn History.count_empty_stores(edit self, step: Int, count: Size) {
  claim never panics

  if step < @last_step or count == 0 or count > Size.largest() - @store_count {
    fail body.Malformed {}
  }

  @count_stores(step, count)
}
