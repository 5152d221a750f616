// Why the periods cover just the moments at which a value was held.
part of writehistory

spec fn History.watch(self, piece: Piece, value: [u8]) -> Watch {
  Watch {
    payloads: @storage.payloads,
    entries: @regions.entries(piece.region),
    extent: piece.extent,
    initial: @initial_bytes(piece),
    wanted: value,
  }
}

spec fn History.initial_bytes(self, piece: Piece) -> [u8] {
  opaque
  range_list(0, piece.extent.size()).map(i => @initial_byte(start_of(piece) + i))
}

proof fn History.watch_is_right(self, piece: Piece, value: [u8], cut: Stamp) {
  spec watch = @watch(piece, value)
  claim every i, byte in watch.bytes(watch.position(cut)) {
    byte == @held(start_of(piece) + i, cut)
  } by {
    @byte_is_held(piece.region, piece.extent.first + i, cut)
  }

  unfold watch.bytes(watch.position(cut))
  unfold @initial_bytes(piece)
}

spec fn History.are_changes(
  self,
  changes: Changes,
  piece: Piece,
  value: [u8],
  since: Stamp,
  until: Stamp,
) -> Bool {
  watch = @watch(piece, value)
  changes.was_holding == watch.holds(watch.position(since))
    and watch.are_chosen(
      changes.choices,
      @regions.layout(piece.region),
      watch.position(since),
      watch.position(until),
    )
}
