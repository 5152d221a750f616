// Places stores and moments in time.
//
// A store's place is its Stamp, and `Stamp.is_before` is the one order of those. The index is
// searched by a "cut", which is any stamp that's after just the stores that had happened by then.
part of writehistory

inline fn stamp_of(write: Write) -> Stamp {
  claim result == write.stamp()

  Stamp { step: write.step, order: write.order }
}

inline fn Write.is_before(self, other: Write) -> Bool { stamp_of(self).is_before(stamp_of(other)) }

// Whether a moment is earlier than another, even if there's no store between them.
fn When.is_before(self, other: When) -> Bool { clock_time(self).is_before(clock_time(other)) }

// Returns the cut to search by for a moment. It has an order of 0 if it can, since that's quicker
// to find. So a step's end gets the same cut as the next one's start, and cuts can't order moments.
fn cut_at(moment: When) -> Stamp {
  claim every write: Write { write.stamp().is_before(result) == write.is_done_by(moment) }

  match moment {
    :after_step(step) if step < Int.max_value() => Stamp { step: step + 1, order: 0 }
    else => clock_time(moment)
  }
}

// Returns a moment's exact place by the machine's clock. Only the two functions above need this.
fn clock_time(moment: When) -> Stamp {
  claim every write: Write { write.stamp().is_before(result) == write.is_done_by(moment) }

  match moment {
    :start => Stamp { step: Int.min_value(), order: 0 }
    :before_step(step) => Stamp { step, order: 0 }
    :after_step(step) => Stamp { step, order: end_of_run.order - 1 }  // The end is later still.
    :before(write) => stamp_of(write)
    :after(write) => Stamp { step: write.step, order: write.order + 1 }
    :end => end_of_run
  }
}

// How far a run has got. A History has these as fields of its own, since its users read two.
data Progress { store_count: Size, last_step: Step, stores_in_last_step: Size }

const no_progress = Progress { store_count: 0, last_step: 0, stores_in_last_step: 0 }

// Returns the stamp that the next store gets, if it's at the given step.
inline fn Progress.next_stamp(self, step: Step) -> Stamp {
  Stamp { step, order: if step == @last_step { @stores_in_last_step } else { 0 } }
}

// Returns the cut between the stores so far and any later ones.
inline fn Progress.cut(self) -> Stamp { @next_stamp(@last_step) }

inline fn Progress.advance(edit self, step: Step, count: Size) {
  @stores_in_last_step = @next_stamp(step).order + count
  @last_step = step
  @store_count += count
}

inline fn History.progress(self) -> Progress {
  Progress {
    store_count: @store_count,
    last_step: @last_step,
    stores_in_last_step: @stores_in_last_step,
  }
}

// Counts some more stores at a step. To proofs they have no bytes, since the index lacks them. So a
// caller that goes on to file one has to put it in `stores` in place of that.
inline fn History.count_stores(edit self, step: Step, count: Size) {
  proved require step >= @last_step and count > 0
  claim @store_count == old @store_count + count and @last_step == step
  claim @stores_in_last_step == (old self).progress().next_stamp(step).order + count
  claim identical(@regions, old @regions) and identical(@storage, old @storage)

  var progress = @progress()
  spec order = progress.next_stamp(step).order
  progress.advance(step, count)

  // Without this step the search is long, and fails in some of the programs that use the package.
  prove every number: u64 {
    stand_for(
      @storage.payloads,
      number,
      @regions.entries(number),
      with_empty_stores(@stores, step, order, count),
    )
  } by {
    entries = @regions.entries(number)
    empty_stores_need_no_entries(@storage.payloads, number, entries, @stores, step, order, count)
  }

  @stores = proof_only(with_empty_stores(@stores, step, order, count))
  @store_count = progress.store_count
  @last_step = progress.last_step
  @stores_in_last_step = progress.stores_in_last_step
}
