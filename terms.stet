// The terms in which the package's claims are stated. They describe each answer from a plain list
// of the recorded stores, and say nothing about the index. None of this is compiled.
part of writehistory

// A store, with the bytes that it wrote.
pub spec data Recorded { write: Write, bytes: List<u8> }

// What a store is recorded as, if it's the next one.
pub spec fn History.as_next(self, step: Step, writer: u64, address: u64, bytes: [u8]) -> Recorded {
  require bytes.size <= 1 << 56, step >= @last_step
  claim result.write.order == @stores.count(store => store.write.step == step)

  order = if step == @last_step { @stores_in_last_step } else { 0 }
  Recorded { write: Write { step, order, writer, address, size: bytes.size }, bytes }
}

// Whether a store wrote any byte of a range.
pub spec fn Write.touches(self, address: Int, size: Int) -> Bool {
  @size > 0 and size > 0 and @address < address + size and address < @address + @size
}

// Whether a store had been made by a moment.
pub spec fn Write.is_done_by(self, moment: When) -> Bool {
  match moment {
    :start => false
    :before_step(step) => @step < step
    :after_step(step) => @step <= step
    :before(other) => @step < other.step or (@step == other.step and @order < other.order)
    :after(other) => @step < other.step or (@step == other.step and @order <= other.order)
    :end => true
  }
}

spec fn Write.stamp(self) -> Stamp { Stamp { step: @step, order: @order } }

// The last store to any byte of a range that had been made by a moment.
pub spec fn History.last_store(self, address: Int, size: Int, at: When) -> Recorded? {
  @stores.last_where(store => store.write.touches(address, size) and store.write.is_done_by(at))
}

// The writes to any byte of a range between two moments, oldest first.
pub spec fn History.writes_between(
  self,
  address: Int,
  size: Int,
  since: When,
  until: When,
) -> [Write] {
  @stores
    .map(store => store.write)
    .filter(
      write => write.touches(address, size)
        and write.is_done_by(until)
        and not write.is_done_by(since)
    )
}

pub spec fn origin_of(last: Recorded?) -> Origin {
  if last is some(store) { :written(store.write) } else { :initial }
}

// The byte of the last segment that has an address, or else `fill`.
pub spec fn byte_in(segments: [Segment], fill: u8, address: u64) -> u8 {
  last = segments.last() else return fill
  last.bytes.get(address - last.address) else byte_in(segments[..segments.size - 1], fill, address)
}

// What an address held before the run. `History.new` and `set_initial` claim what that is.
pub spec fn History.initial_byte(self, address: Int) -> u8 { @image.byte(address) }

// Whether the initial contents are those that `History.new` makes of some segments and a fill.
pub spec fn History.starts_as(self, segments: [Segment], fill: u8) -> Bool {
  every address: u64 { @initial_byte(address) == byte_in(segments, fill, address) }
}

// What the machine held at an address at a moment.
pub spec fn History.byte_held(self, address: Int, at: When) -> u8 {
  @byte_after(@last_store(address, 1, at), address)
}

spec fn History.byte_after(self, last: Recorded?, address: Int) -> u8 {
  if last is some(store) and store.bytes.get(address - store.write.address) is some(byte) {
    byte
  } else {
    @initial_byte(address)
  }
}

pub spec fn Period.has(self, moment: When) -> Bool {
  not (@began_by is some(first) and not first.is_done_by(moment))
    and not (@ended_by is some(last) and last.is_done_by(moment))
}

// The step that a moment is in. The end comes after the last possible one.
pub spec fn When.step(self) -> Int {
  match self {
    :start => Int.min_value()
    :before_step(step) | :after_step(step) => step
    :before(write) | :after(write) => write.step
    :end => Int.max_value() + 1
  }
}

// Whether a moment is later than another by the machine's clock, even with no store between them.
pub spec fn When.is_later_than(self, other: When) -> Bool {
  if @step() != other.step() { return @step() > other.step() }
  match self {
    :start | :before_step(_) | :end => false
    :before(write) => {
      write.order > 0 and not Write { ..write, order: write.order - 1 }.is_done_by(other)
    }
    :after(write) => not write.is_done_by(other)
    :after_step(_) => other is not :after_step(_)
  }
}

// Whether a moment is from `since` to `until` by that clock.
pub spec fn is_during(moment: When, since: When, until: When) -> Bool {
  opaque

  // The code's stamps put any two moments in the clock's order.
  claim result == is_in_window(clock_time(moment), clock_time(since), clock_time(until))

  not since.is_later_than(moment) and not moment.is_later_than(until)
}

// Whether a period ends before another begins, and not with the write that begins it.
pub spec fn Period.precedes(self, other: Period) -> Bool {
  @ended_by is some(last) and other.began_by is some(first) and last.is_done_by(:before(first))
}

// Whether some periods are oldest first, and none is empty or meets another.
pub spec fn are_in_turn(periods: [Period]) -> Bool {
  (every period in periods {
    if period.began_by is some(first) and period.ended_by is some(last) {
      first.is_done_by(:before(last))
    }
  })
    and every j in 0..periods.size {
      every i in 0..j { periods[i].precedes(periods[j]) }
    }
}

// Whether each of a period's ends is open, or is one of some writes.
pub spec fn Period.is_bounded_by(self, writes: [Write]) -> Bool {
  not (@began_by is some(first) and not writes.has(first))
    and not (@ended_by is some(last) and not writes.has(last))
}

// Whether some periods cover just those moments of a window at which memory held a value, in turn,
// and are begun and ended by the window's writes to it. Only one list is all of that.
pub spec fn History.are_periods_of(
  self,
  periods: [Period],
  address: u64,
  value: [u8],
  since: When,
  until: When,
) -> Bool {
  if not is_during(since, since, until) { return periods.size == 0 }
  writes = @writes_between(address, value.size, since, until)
  are_in_turn(periods)
    and (every period in periods { period.is_bounded_by(writes) })
    and every at: When {
      if is_during(at, since, until) {
        (any period in periods { period.has(at) })
          == every i, byte in value { @byte_held(address + i, at) == byte }
      }
    }
}

// Whether the first `size` of some bytes are a first part and any that follow it, all of them whole
// and with the right checksums.
pub spec fn are_good_parts(bytes: [u8], size: Int) -> Bool {
  require bytes.size <= 1 << 48

  frame.are_parts(bytes, 0, size, fingerprint.nothing)
}
