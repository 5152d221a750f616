test "allocations keep their bytes, and have slack after them, across many blocks" {
  var arena = Arena.new(), made = List<(Position, Size)>()
  sizes: List<Int> = [1, 7, 100, 3, 5000, 5000, stretch - slack, 1]
  for size in sizes + List.filled(17, stretch - slack - 1) {
    position = arena.allocate(size)
    arena.at(position)[..size + slack].fill(u8(made.size))
    made.push((position, size))
  }

  for i, (position, size) in made {
    expect arena.at(position)[..size] == List.filled(size, u8(i))
  }
}
