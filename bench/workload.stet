// Makes up an endless run of small stores, of one to eight bytes each. It returns them one at a
// time, so that a test can replay them on plain memory too.
import random

// The buffer pool begins at address 0.
pub const pool_size = 16 << 20
pub const stack: u64 = 0x7fff_0000

// The counter is written by every tenth store. The flag is next to it, and is written only once.
pub const counter: u64 = 0x6000_0000
pub const flag: u64 = counter + 8

pub data Store { step: Int, writer: u64, address: u64, width: Int, value: u64 }

pub type Workload { rng: random.Rng, made: Size, step: Int, cursor: Int }

pub fn Workload.new() -> Workload { Workload { rng: random.new(1), made: 0, step: 0, cursor: 0 } }

pub fn Workload.next_store(edit self) -> Store {
  bits = @rng.next()
  @made += 1
  @step += 1 + Int(bits & 3)
  (step, writer) = (@step, 0x40_0000 + ((bits >> 2) & 0xffc))
  if @made == 1 {
    return Store { step, writer, address: flag, width: 1, value: 1 }
  }

  if @made % 10 == 0 {
    return Store { step, writer, address: counter, width: 8, value: u64(@made) }
  }

  width = 1 << Int((bits >> 16) & 3)
  value = (bits >> 32) >> (32 - 8 * min(width, 4))
  address = if @made % 10 < 5 { stack + ((bits >> 18) & 0x3f8) } else { @next_in_pool(width) }
  Store { step, writer, address, width, value }
}

// Fills in a record of some sixteen fields, and then moves to another.
fn Workload.next_in_pool(edit self, width: Int) -> u64 {
  if @rng.below(16) == 0 or @cursor + width > pool_size { @cursor = @rng.below(pool_size - 8) }
  @cursor += width
  u64(@cursor - width)
}
