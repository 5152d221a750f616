// Places stores and moments in time.
//
// A store's place is its Stamp, and `Stamp.is_before` is the one order of those. The index is
// searched by a "cut", which is any stamp that's after just the stores that had happened by then.
part of writehistory

inline fn stamp_of(write: Write) -> Stamp {
  claim result == write.stamp()

  Stamp { step: write.step, order: write.order }
}

inline fn Write.is_before(self, other: Write) -> Bool { stamp_of(self).is_before(stamp_of(other)) }

// Whether a moment is earlier than another, even if there's no store between them.
fn When.is_before(self, other: When) -> Bool { clock_time(self).is_before(clock_time(other)) }

// Returns the cut to search by for a moment. It has an order of 0 if it can, since that's quicker
// to find. So a step's end gets the same cut as the next one's start, and cuts can't order moments.
fn cut_at(moment: When) -> Stamp {
  claim every write: Write { write.stamp().is_before(result) == write.is_done_by(moment) }

  match moment {
    :after_step(step) if step < Int.max_value() => Stamp { step: step + 1, order: 0 }
    else => clock_time(moment)
  }
}

// Returns a moment's exact place by the machine's clock. Only the two functions above need this.
fn clock_time(moment: When) -> Stamp {
  claim every write: Write { write.stamp().is_before(result) == write.is_done_by(moment) }

  match moment {
    :start => Stamp { step: Int.min_value(), order: 0 }
    :before_step(step) => Stamp { step, order: 0 }
    :after_step(step) => Stamp { step, order: end_of_run.order - 1 }  // The end is later still.
    :before(write) => stamp_of(write)
    :after(write) => Stamp { step: write.step, order: write.order + 1 }
    :end => end_of_run
  }
}
