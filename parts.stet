// Turns a history's stores into parts, and records them again from those. A loaded history is made
// just as the saved one was, so it's as quick to search, and nothing in a part is trusted.
part of writehistory

// Where the last part ended. `regions` has the numbers of those that have been written since, so
// that the next part needn't look at the others. `lines` has the addresses of the lines of initial
// contents that have been set since, with the hashes that they had then.
type Mark {
  progress: Progress,
  reaches: Fingerprint,
  regions: Set<u64> = Set(),
  lines: Map<u64, u64> = Map(),
}

fn Mark.note(edit self, span: Span) {
  for number in 0..span.piece_count() { @regions.add(span.address / region_size + u64(number)) }
}

// This has to come before the span's initial contents are changed.
fn Mark.note_initial(edit self, initial: Image, span: Span) {
  image.each_line(span.address, span.size, (number, _, _, _) => {
    address = number * image.line_size
    _ = @lines.get_or_insert_by(address, () => line_hash(initial, address))
  })
}

// Returns what a line adds to the fingerprint. That doesn't depend on when or how it was given.
fn line_hash(initial: Image, address: u64) -> u64 {
  line = initial.line(address)
  if line == [initial.fill; image.line_size] { 0 } else { fingerprint.of_segment(address, line) }
}

fn History.has_stores_after(self, mark: Mark) -> Bool { @store_count > mark.progress.store_count }

// Has the next part start after all the stores so far, whose fingerprint is given.
fn History.mark_end(edit self, reaches: Fingerprint) {
  @mark = Box.of(Mark { progress: @progress(), reaches })
}

// Returns a first part, which has the whole history, and the fingerprint that it reaches.
fn History.first_part(self) -> (List<u8>, Fingerprint) {
  var writer = body.Writer.new(), hash = fingerprint.of_fill(@image.fill)
  addresses = @image.line_addresses()
  writer.put_start(@image.fill, addresses.size)
  for address in addresses {
    line = @image.line(address)
    writer.put_segment(address, line)
    hash = hash +% fingerprint.of_segment(address, line)
  }

  numbers = @regions.numbers_among(0, 1 << 52)
  reaches = @put_stores(edit writer, no_progress, numbers, hash)
  (writer.finish(fingerprint.nothing, reaches), reaches)
}

// Does the same for a part that has what's new since a mark, and is no bytes if that's nothing.
fn History.next_part(self, mark: Mark) -> (List<u8>, Fingerprint) {
  var changed = List<u64>(), hash = mark.reaches.contents
  for address, earlier in mark.lines {
    later = line_hash(@image, address)
    if later != earlier { changed.push(address) }
    hash = hash -% earlier +% later
  }

  if changed.is_empty() and not @has_stores_after(mark) { return ([], mark.reaches) }

  var writer = body.Writer.new()
  if not changed.is_empty() { writer.put_later_start(changed.size) }
  for address in changed { writer.put_segment(address, @image.line(address)) }
  reaches = @put_stores(edit writer, mark.progress, mark.regions.keys(), hash)
  (writer.finish(mark.reaches, reaches), reaches)
}

// Writes the stores from some point on, which are all in the given regions. Returns the whole run's
// fingerprint, given the hash of its contents up to that point.
fn History.put_stores(
  self,
  edit writer: body.Writer,
  start: Progress,
  numbers: [u64],
  earlier_hash: u64,
) -> Fingerprint {
  var progress = start, hash = earlier_hash
  merge.each_store(@regions, @storage, numbers, start.cut(), (store, written) => {
    (step, order, address) = (store.step, store.order, store.address)
    @put_empty_before(edit writer, edit progress, Stamp { step, order })
    progress.advance(step, 1)
    head = body.Head { step, writer: store.writer, address }
    match written {
      :word(value) => {
        writer.put_word(head, store.size, value)
        hash = hash +% fingerprint.of_word(step, order, store.writer, address, store.size, value)
      }
      :bytes(bytes) => {
        writer.put_store(head, bytes)
        hash = hash +% fingerprint.of_store(step, order, store.writer, address, bytes)
      }
    }
  })

  @put_empty_before(edit writer, edit progress, @progress().cut())
  Fingerprint { contents: hash, empty_stores: @empty_stores_hash }
}

// Writes the stores of no bytes that come before a stamp. The index doesn't have them, but they
// left gaps in their steps' orders. Those that left no gap only show in the count of stores, so
// they're all put just before the last step.
inline fn History.put_empty_before(
  self,
  edit writer: body.Writer,
  edit progress: Progress,
  stamp: Stamp,
) {
  if stamp.step == @last_step and progress.last_step < @last_step {
    count = @store_count - @stores_in_last_step - progress.store_count
    put_empty(edit writer, edit progress, progress.last_step, count)
  }

  gap = stamp.order - progress.next_stamp(stamp.step).order
  put_empty(edit writer, edit progress, stamp.step, gap)
}

inline fn put_empty(edit writer: body.Writer, edit progress: Progress, step: Step, count: Size) {
  if count == 0 { return }
  writer.put_empty_stores(step, count)
  progress.advance(step, count)
}

// The part that begins here has a good frame, but a body that no history could have written.
data MalformedPart { start: Size }

// Loads the parts up to `limit` or the first whose frame is bad, and returns their size too.
fn load_front(bytes: [u8], limit: Size) -> (History, Size) fails BadPart | MalformedPart {
  claim if succeeds { are_good_parts(bytes, result.1) }

  first = frame.open(bytes, fingerprint.nothing) else fail BadPart { good_bytes: 0 }
  var history = from_first_body(first.body) catch _ { fail BadPart { good_bytes: 0 } }
  var end = first.size, reaches = first.reaches
  while end < limit and frame.open(bytes[end..], reaches) is some(part) {
    invariant are_good_parts(bytes, end)
    invariant every later: Int {
      if frame.are_parts(bytes, end, later, reaches) { are_good_parts(bytes, later) }
    }

    history.add_later_part(part) catch _ { fail MalformedPart { start: end } }
    (end, reaches) = (end + part.size, part.reaches)
  }

  history.empty_stores_hash = reaches.empty_stores
  history.mark_end(reaches)
  (history, end)
}

fn from_first_body(bytes: [u8]) -> History {
  var reader = body.Reader.new(bytes), initial = List<Segment>()
  (fill, segment_count) = reader.start()
  for _ in 0..segment_count {
    var contents = List<u8>()
    address = reader.segment(edit contents)
    initial.push(Segment { address, bytes: contents })
  }

  var history = History.new(initial, fill)
  history.replay(edit reader)
  history
}

fn History.add_later_part(edit self, part: frame.Part) {
  var reader = body.Reader.new(part.body), bytes = List<u8>()
  for _ in 0..reader.later_start(part.version) {
    address = reader.segment(edit bytes)
    @image.load(checked_span(address, bytes.size), bytes)
  }

  @replay(edit reader)
}

// Records the rest of a body's stores.
fn History.replay(edit self, edit reader: body.Reader) {
  var bytes = List<u8>()
  while not reader.is_at_end() {
    match reader.item(edit bytes) {
      :store(head) => {
        if @store_count == Size.largest() { fail body.Malformed {} }
        @record(head.step, head.writer, head.address, bytes)
      }
      :empty_stores(step, count) => @count_empty_stores(step, count)
    }
  }
}

// Does as much as recording that many stores of no bytes, apart from their hash.
fn History.count_empty_stores(edit self, step: Int, count: Size) {
  claim never panics

  if step < @last_step or count == 0 or count > Size.largest() - @store_count {
    fail body.Malformed {}
  }

  @count_stores(step, count)
}
