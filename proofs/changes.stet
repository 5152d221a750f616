// Why a piece's changes make periods that cover just the moments at which it held a value.
part of writehistory

spec fn History.known_between(
  self,
  piece: Piece,
  value: [u8],
  start: Stamp,
  end: Stamp,
) -> KnownChanges {
  watch = @watch(piece, value)
  @known_changes(
    piece,
    watch.changes(watch.position(start), watch.position(end)),
    watch.holds(watch.position(start)),
  )
}

proof fn changes_alternate(watch: Watch, start: Int, end: Int) {
  require 0 <= start <= end <= watch.entries.size
  decreases end
  claim watch.holds(end) == ((watch.changes(start, end).size + Int(watch.holds(start))) % 2 == 1)

  if start < end { changes_alternate(watch, start, end - 1) }
}

proof fn changes_are_entries(watch: Watch, start: Int, end: Int) {
  decreases end
  claim every change in watch.changes(start, end) {
    any i, entry in watch.entries { start <= i < end and entry == change }
  }

  if 0 <= start < end { changes_are_entries(watch, start, end - 1) }
}

// The changes that are before a cut come first, and their count says whether the value was held.
proof fn cut_divides_changes(watch: Watch, start: Int, end: Int, cut: Stamp) {
  require are_in_order(watch.payloads, watch.entries), 0 <= start <= end <= watch.entries.size

  spec time = region.clamped(watch.position(cut), start, end)
  spec count = watch.changes(start, time).size
  claim every i, change in watch.changes(start, end) {
    is_kept(watch.payloads, change) and is_before_cut(watch.payloads, change, cut) == (i < count)
  }

  claim count <= watch.changes(start, end).size
    and watch.holds(time) == ((count + Int(watch.holds(start))) % 2 == 1)
}

proof fn later_cut_has_more(watch: Watch, one: Stamp, other: Stamp) {
  require are_in_order(watch.payloads, watch.entries)
  claim other.is_before(one) or watch.position(one) <= watch.position(other)
}

// How many of the changes are before a cut.
spec fn KnownChanges.passed(self, cut: Stamp) -> Int { count_by(@payloads, @entries, cut) }

spec fn KnownChanges.hold(self, cut: Stamp) -> Bool { (@passed(cut) + Int(@was_holding)) % 2 == 1 }

proof fn History.changes_show_value(
  self,
  piece: Piece,
  value: [u8],
  start: Stamp,
  end: Stamp,
  cut: Stamp,
) {
  require value.size == piece.extent.size(), is_in_window(cut, start, end)

  spec known = @known_between(piece, value, start, end)
  claim are_in_order(known.payloads, known.entries)
  claim known.hold(cut) == @holds_by(start_of(piece), value, cut)

  watch = @watch(piece, value)
  (from, time, to) = (watch.position(start), watch.position(cut), watch.position(end))
  later_cut_has_more(watch, start, cut)
  later_cut_has_more(watch, cut, end)
  changes_are_in_order(watch, from, to)
  cut_divides_changes(watch, from, to, cut)
  first_ones_are_counted(known.payloads, known.entries, cut, watch.changes(from, time).size)
  @watch_shows_value(piece, value, cut)
}

proof fn first_ones_are_counted(payloads: Payloads, entries: [Entry], cut: Stamp, count: Int) {
  require 0 <= count <= entries.size
  require every i, entry in entries { is_before_cut(payloads, entry, cut) == (i < count) }
  claim count_by(payloads, entries, cut) == count
}

proof fn History.watch_shows_value(self, piece: Piece, value: [u8], cut: Stamp) {
  require value.size == piece.extent.size()

  spec watch = @watch(piece, value)
  claim watch.holds(watch.position(cut)) == @holds_by(start_of(piece), value, cut)

  @watch_is_right(piece, value, cut)
}

proof fn changes_are_in_order(watch: Watch, start: Int, end: Int) {
  require are_in_order(watch.payloads, watch.entries)
  decreases end
  claim are_in_order(watch.payloads, watch.changes(start, end))

  if 0 <= start < end <= watch.entries.size {
    changes_are_in_order(watch, start, end - 1)
    changes_are_entries(watch, start, end - 1)
  }
}

proof fn changes_overlap(watch: Watch, start: Int, end: Int) {
  decreases end
  claim every change in watch.changes(start, end) {
    change.shape.first() <= watch.extent.last and watch.extent.first <= change.shape.last()
  }

  if 0 <= start < end <= watch.entries.size {
    changes_overlap(watch, start, end - 1)
    unfold watch.bytes(end)
    unfold watch.bytes(end - 1)
  }
}

// Whether each change is a store to a range between two cuts.
spec fn History.are_stores(
  self,
  known: KnownChanges,
  address: Int,
  size: Int,
  start: Stamp,
  end: Stamp,
) -> Bool {
  every change in known.entries {
    every write: Write {
      if write.describes(known.payloads, known.region, change) {
        @is_period_end(write, address, size, start, end)
      }
    }
  }
}

proof fn History.changes_are_stores(self, piece: Piece, value: [u8], start: Stamp, end: Stamp) {
  spec known = @known_between(piece, value, start, end)
  claim @are_stores(known, start_of(piece), piece.extent.size(), start, end)

  watch = @watch(piece, value)
  (from, to) = (watch.position(start), watch.position(end))
  changes_overlap(watch, from, to)
  changes_are_entries(watch, from, to)
  cut_divides(watch.payloads, watch.entries, start)
  cut_divides(watch.payloads, watch.entries, end)
  each_entry_has_a_store(watch.payloads, piece.region, watch.entries, @stores)
}

spec fn KnownChanges.are_all_in(self, periods: [Period]) -> Bool {
  periods.size == (@entries.size + Int(@was_holding) + 1) / 2
    and every at, period in periods { @make(period, 2 * at - Int(@was_holding), @entries.size) }
}

proof fn History.periods_cover(
  self,
  piece: Piece,
  value: [u8],
  start: Stamp,
  end: Stamp,
  joined: [Period],
  cut: Stamp,
) {
  require value.size == piece.extent.size(), is_in_window(cut, start, end)
  require @known_between(piece, value, start, end).are_all_in(joined)
  claim cover(joined, cut) == @holds_by(start_of(piece), value, cut)

  known = @known_between(piece, value, start, end)
  passed = known.passed(cut) + Int(known.was_holding)
  @changes_show_value(piece, value, start, end, cut)
  cut_divides(known.payloads, known.entries, cut)
  prove every at, period in joined { period.has_begun(cut) == (2 * at < passed) }
  prove every at, period in joined { period.has_ended(cut) == (2 * at + 1 < passed) }
  if passed % 2 == 1 { prove joined[passed / 2].has_cut(cut) }
}

proof fn History.periods_take_turns(
  self,
  piece: Piece,
  value: [u8],
  start: Stamp,
  end: Stamp,
  joined: [Period],
) {
  require @known_between(piece, value, start, end).are_all_in(joined)
  claim are_in_turn(joined)

  watch = @watch(piece, value)
  changes_are_in_order(watch, watch.position(start), watch.position(end))
}
