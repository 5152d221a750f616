// Bytes that are only ever added to. They're kept in blocks, so they never move.
import hint

const block_bits = 23
const largest_block = 1 << block_bits

// How many bytes after an allocation may be read, and for the latest one, overwritten. That lets
// numbers of any width be loaded and stored eight bytes at a time.
pub const slack = 8

// A block's number, and then `block_bits` bits of offset.
pub type Position = Size

pub type Arena { blocks: List<List<u8>>, next: Position, room: Size }

pub fn Arena.new() -> Arena { Arena { blocks: [], next: 0, room: 0 } }

pub inline fn Arena.allocate(edit self, size: Size) -> Position {
  require 0 < size <= largest_block - slack

  if size > @room { @add_block(size) }
  position = @next
  @next += size
  @room -= size
  position
}

// Returns the bytes from a position to the end of its block.
pub fn Arena.at(self, position: Position) -> edit [u8] {
  @blocks[position >> block_bits][position % largest_block..]
}

fn Arena.add_block(edit self, needed: Size) {
  hint.no_inline()
  size = (2 * (@blocks.last()?.size else 0)).clamp(needed + slack, largest_block)
  var block = List.filled(size, u8(0))

  // The system clears fresh memory when it's first touched, which is quicker on several cores.
  if size == largest_block {
    block.parallel_chunks(2 << 20, (_, edit part) => {
      for at in 0..part.size by 4096 { part[at] = 1 }
    })
  }

  (@next, @room) = (@blocks.size << block_bits, size - slack)
  @blocks.push(block)
}
