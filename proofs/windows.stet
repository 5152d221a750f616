// What the periods between two cuts have to be, and why they're then those between two moments.
part of writehistory

spec fn is_in_window(cut: Stamp, start: Stamp, end: Stamp) -> Bool {
  not cut.is_before(start) and not end.is_before(cut)
}

spec fn Period.has_begun(self, cut: Stamp) -> Bool {
  not (@began_by is some(write) and not write.stamp().is_before(cut))
}

spec fn Period.has_ended(self, cut: Stamp) -> Bool {
  @ended_by is some(write) and write.stamp().is_before(cut)
}

spec fn Period.has_cut(self, cut: Stamp) -> Bool { @has_begun(cut) and not @has_ended(cut) }

spec fn cover(periods: [Period], cut: Stamp) -> Bool {
  any period in periods { period.has_cut(cut) }
}

// Whether a period's end is open, or is a store to a range between two cuts.
spec fn History.is_period_end(
  self,
  found: Write?,
  address: Int,
  size: Int,
  start: Stamp,
  end: Stamp,
) -> Bool {
  write = found else return true
  is_recorded(@stores, write) and write.is_between(address, size, start, end)
}

// Whether both of a period's ends are such.
spec fn History.has_ends_between(
  self,
  period: Period,
  address: Int,
  size: Int,
  start: Stamp,
  end: Stamp,
) -> Bool {
  @is_period_end(period.began_by, address, size, start, end)
    and @is_period_end(period.ended_by, address, size, start, end)
}

spec fn History.holds_by(self, address: Int, value: [u8], cut: Stamp) -> Bool {
  every at in address..address + value.size { @held(at, cut) == value[at - address] }
}

// Says as much as `are_periods_of`, for a window between two cuts.
spec fn History.are_periods_between(
  self,
  periods: [Period],
  address: Int,
  value: [u8],
  start: Stamp,
  end: Stamp,
) -> Bool {
  are_in_turn(periods)
    and (every period in periods { @has_ends_between(period, address, value.size, start, end) })
    and every cut: Stamp {
      if is_in_window(cut, start, end) { cover(periods, cut) == @holds_by(address, value, cut) }
    }
}

proof fn History.cuts_give_same_value(self, address: u64, value: [u8], at: When) {
  claim @holds_by(address, value, cut_at(at))
    == every i, byte in value { @byte_held(address + i, at) == byte }

  prove every i in 0..value.size {
    @held(address + i, cut_at(at)) == @byte_held(address + i, at)
  } by {
    @cut_gives_same_store(address + i, at, cut_at(at))
  }
}

proof fn History.cuts_give_same_periods(
  self,
  periods: [Period],
  address: u64,
  value: [u8],
  since: When,
  until: When,
) {
  require is_during(since, since, until)
  require @are_periods_between(periods, address, value, cut_at(since), cut_at(until))
  claim @are_periods_of(periods, address, value, since, until)

  writes_are_those_recorded(@stores, address, value.size, cut_at(since), cut_at(until))
  @cuts_give_same_writes(address, value.size, since, until, cut_at(since), cut_at(until))
  prove every at: When {
    if is_during(at, since, until) {
      (any period in periods { period.has(at) })
        == every i, byte in value { @byte_held(address + i, at) == byte }
    }
  } by {
    @cuts_give_same_value(address, value, at)
  }
}
