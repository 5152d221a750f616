// Bytes that are only ever added to. They're kept in blocks, so they never move.

const block_bits = 27
const largest_block = 1 << block_bits

// A large block's memory is taken from the system this much at a time.
const stretch = 4 * huge_page
const huge_page = 2 << 20

// How many bytes after an allocation may be read, and for the latest one, overwritten. That lets a
// whole batch of entries be read or written with one check of its bounds.
pub const slack = 2048

// A block's number, and then `block_bits` bits of offset.
pub type Position = Size

pub type Arena { blocks: List<List<u8>>, next: Position, room: Size }
  claim every block in @blocks { block.size <= largest_block }
  claim if @blocks.last() is some(last) {
    @next / largest_block == @blocks.size - 1 and @next % largest_block + @room + slack <= last.size
  } else {
    @next == 0 and @room == 0
  }

// The byte at a position, or none if it's past those that have been allocated.
pub spec fn Arena.byte(self, position: Int) -> u8? {
  if not (0 <= position < @next) { return none }
  block = @blocks.get(position / largest_block) else return none
  block.get(position % largest_block)
}

pub spec fn Arena.has(self, start: Int, size: Int) -> Bool {
  every position in start..start + size { @byte(position) is not none }
}

pub spec fn Arena.holds(self, start: Int, bytes: [u8]) -> Bool {
  every position in start..start + bytes.size { @byte(position) == bytes[position - start] }
}

// Whether all that was allocated earlier is still as it was.
pub spec fn Arena.extends(self, earlier: Arena) -> Bool {
  every position: Int {
    if earlier.byte(position) is not none { @byte(position) == earlier.byte(position) }
  }
}

pub proof fn Arena.holds_both(self, start: Int, first: [u8], second: [u8]) {
  require @holds(start, first), @holds(start + first.size, second)
  claim @holds(start, first + second)
}

pub fn Arena.new() -> Arena { Arena { blocks: [], next: 0, room: 0 } }

pub inline fn Arena.allocate(edit self, size: Size) -> Position {
  require 0 < size <= stretch - slack

  claim @extends(old self)
  claim @has(result, size)
  claim every position: Int {
    if position >= result { (old self).byte(position) is none }
  }

  if size > @room { @make_room(size) }
  position = @next
  @next += size
  @room -= size
  position
}

// Returns the bytes from a position to the end of its block.
pub fn Arena.at(self, position: Position) -> edit [u8] {
  @blocks[position >> block_bits][position % largest_block..]
}

fn Arena.make_room(edit self, needed: Size) {
  proved require 0 < needed <= stretch - slack
  claim @room >= needed and @next >= old @next and @extends(old self)

  last_size = @blocks.last()?.size else 0
  if @next % largest_block + needed + slack > last_size {
    size = (2 * last_size).clamp(needed + slack, largest_block)
    (@next, @room) = (@blocks.size << block_bits, 0)
    @blocks.push(List.filled(size, u8(0)))
  }

  edit rest = @blocks[@blocks.size - 1][@next % largest_block + @room..]
  edit fresh = rest[..min(rest.size - slack, stretch)]
  @room += fresh.size

  // The system clears fresh memory when it's first touched, which is quicker on several cores.
  if fresh.size > huge_page {
    fresh.parallel_chunks(huge_page, (_, edit part) => {
      for at in 0..part.size by 4096 { part[at] = 1 }
    })
  }
}
