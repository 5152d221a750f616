// A part's body, which lists its stores in the order in which they happened. It says nothing about
// the index, so that the index can change. docs/format.md has the format.
must only panic explicitly

import leb128
import ./fingerprint { Fingerprint }
import ./frame

// A store's bytes are written this many at a time.
const block_size = 4096

// A block of up to this many bytes isn't worth looking for among the earlier ones.
const short_block = 8
const slot_bits = 8

// A body isn't one that a Writer could have made.
pub data Malformed {}

// Which store an item is. Each is written as its differences from the one before it.
pub data Head { step: Int where it >= 0, writer: u64, address: u64 }

const no_head = Head { step: 0, writer: 0, address: 0 }

// Either a store that has bytes, or a number of stores at one step that have none.
pub type Item = store(Head) | empty_stores(Int, Size)

// `out` is the part so far. `recent` has the positions there of some earlier blocks, by their hash.
pub type Writer {
  out: List<u8>,
  version: frame.Version,
  last: Head,
  recent: [Size; 1 << slot_bits],
} where out.size >= frame.header_size

pub fn Writer.new() -> Writer {
  Writer { out: frame.blank_header(), version: 1, last: no_head, recent: [0; 1 << slot_bits] }
}

// Begins a first part. That many segments have to come next.
pub fn Writer.put_start(edit self, fill: u8, segment_count: Size) {
  @out.push(fill)
  leb128.put(edit @out, u64(segment_count))
}

// Begins a later part that has segments. That many have to come next.
pub fn Writer.put_later_start(edit self, segment_count: Size) {
  @version = 2
  leb128.put(edit @out, u64(segment_count))
}

pub fn Writer.put_segment(edit self, address: u64, bytes: [u8]) {
  leb128.put(edit @out, address)
  leb128.put(edit @out, u64(bytes.size))
  @put_blocks(bytes)
}

pub inline fn Writer.put_store(edit self, head: Head, bytes: [u8]) {
  require bytes.size > 0

  @put_head(head, bytes.size)
  @put_blocks(bytes)
}

// Writes just what `put_store` would for a word's bytes, without a branch on how many are zeros.
pub inline fn Writer.put_word(edit self, head: Head, size: Size, value: u64) {
  require 0 < size <= 8, value.bit_width() <= 8 * size

  @put_head(head, size)
  kept = (value.bit_width() + 7) / 8
  @out.push(u8(2 * kept))
  @out.put_le64(value)
  @out.truncate(@out.size - 8 + kept)
}

inline fn Writer.put_head(edit self, head: Head, size: Size) {
  @put_step(head.step)
  leb128.put(edit @out, u64(size))
  leb128.put_zigzag(edit @out, Int.wrap(head.writer -% @last.writer))
  leb128.put_zigzag(edit @out, Int.wrap(head.address -% @last.address))
  @last = head
}

pub fn Writer.put_empty_stores(edit self, step: Int, count: Size) {
  @put_step(step)
  leb128.put(edit @out, 0)
  leb128.put(edit @out, u64(count))
}

inline fn Writer.put_step(edit self, step: Int) {
  if step < @last.step { panic("stores are written in order") }
  leb128.put(edit @out, u64(step - @last.step))
  @last.step = step
}

inline fn Writer.put_blocks(edit self, bytes: [u8]) {
  for start in 0..bytes.size by block_size {
    kept = without_last_zeros(bytes[start..min(start + block_size, bytes.size)])
    if kept.size <= short_block { @put_plain(kept) } else { @put_long(kept) }
  }
}

inline fn Writer.put_plain(edit self, kept: [u8]) {
  leb128.put(edit @out, u64(2 * kept.size))
  @out.extend(kept)
}

// Programs often store the same bytes again, so this refers to a recent block if it can.
fn Writer.put_long(edit self, kept: [u8]) {
  require kept.size >= 8

  ends = kept.load_le64(0) +% kept.load_le64(kept.size - 8).rotate_left(29)
  slot = Int(((ends +% u64(kept.size)) *% 0x9e37_79b9_7f4a_7c15) >> (64 - slot_bits))
  (earlier, here) = (@recent[slot], @out.size)
  if frame.header_size <= earlier <= here and @out[earlier..].starts_with(kept) {
    leb128.put(edit @out, u64(2 * kept.size + 1))
    leb128.put(edit @out, u64(here - earlier))
  } else {
    @put_plain(kept)
    @recent[slot] = @out.size - kept.size
  }
}

inline fn without_last_zeros(bytes: [u8]) -> [u8] {
  var end = bytes.size
  while end >= 8 and bytes.load_le64(end - 8) == 0 { end -= 8 }
  while end > 0 and bytes[end - 1] == 0 { end -= 1 }
  bytes[..end]
}

// Returns the whole part.
pub fn Writer.finish(take self, follows: Fingerprint, reaches: Fingerprint) -> List<u8> {
  var bytes = take @out
  frame.seal(edit bytes, @version, follows, reaches)
  bytes
}

pub type Reader { body: [u8], at: Size, last: Head } where at <= body.size

pub fn Reader.new(body: [u8]) -> Reader { Reader { body, at: 0, last: no_head } }

pub fn Reader.is_at_end(self) -> Bool { @at == @body.size }

// Reads a first part's fill, and the number of its segments.
pub fn Reader.start(edit self) -> (u8, Size) {
  claim never panics

  (@next_bytes(1)[0], @size())
}

// Reads the number of a later part's segments.
pub fn Reader.later_start(edit self, version: frame.Version) -> Size {
  claim never panics

  if version == 1 { 0 } else { @size() }
}

// Reads a segment into `bytes`, and returns its address.
pub fn Reader.segment(edit self, edit bytes: List<u8>) -> u64 {
  claim never panics

  address = @number()
  @blocks(@size(), edit bytes)
  address
}

// Reads an item. If it's a store, `bytes` become what it wrote.
pub inline fn Reader.item(edit self, edit bytes: List<u8>) -> Item {
  claim never panics

  advance = @number()
  if advance > u64(Int.max_value() - @last.step) { fail Malformed {} }
  @last.step += Int(advance)
  size = @size()
  if size == 0 { return :empty_stores(@last.step, @size()) }

  @last.writer = @last.writer +% u64.wrap(leb128.from_zigzag(@number()))
  @last.address = @last.address +% u64.wrap(leb128.from_zigzag(@number()))
  @blocks(size, edit bytes)
  :store(@last)
}

// The list only grows as blocks are read, so a wrong size can't ask for all of memory.
inline fn Reader.blocks(edit self, size: Size, edit bytes: List<u8>) {
  bytes.clear()
  while bytes.size < size {
    end = min(bytes.size + block_size, size)
    here = @at
    code = @size()
    if code / 2 > end - bytes.size { fail Malformed {} }
    if code % 2 == 0 {
      bytes.extend(@next_bytes(code / 2))
    } else {
      start = here - @size()
      bytes.extend(@body[..here].slice(start, start + code / 2) else fail Malformed {})
    }

    bytes.grow_to(end, 0)
  }
}

inline fn Reader.next_bytes(edit self, count: Size) -> [u8] {
  bytes = @body.slice(@at, @at + count) else fail Malformed {}
  @at += count
  bytes
}

inline fn Reader.number(edit self) -> u64 {
  var end: Int = @at
  number = leb128.read(@body, edit end) else fail Malformed {}
  @at = end
  number
}

inline fn Reader.size(edit self) -> Size { Size.of(@number()) else fail Malformed {} }
