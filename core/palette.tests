import ./samples { Noise, Shape, grid_of, mask_of }

// Packs some cells of a grid, and expects to unpack just the wanted ones. Returns the packed size.
fn round_trip(edit packer: Packer, grid: Grid, cells: Mask, wanted: Mask) -> Size {
  var bytes = List<u8>()
  packer.put(edit bytes, cells, :mixed(grid))
  var reader = Reader.new(bytes), unpacked = blocks.new_grid(), skipped = 0
  packed = read(edit reader)
  expect reader.remaining() == 0
  cells.each_word((index, word) => {
    packed.unpack_word(edit unpacked, index, word, word & wanted.words[index], skipped)
    skipped += word.count_ones()
  })

  var expected = blocks.new_grid()
  cells.each_slot(slot => if wanted.has(slot) { expected[slot] = grid[slot] })
  expect unpacked == expected
  bytes.size
}

test "any of the packed blocks read back the same" (noise: Noise, cells: Shape, wanted: Shape) {
  var packer = Packer.new()
  _ = round_trip(edit packer, grid_of(noise), mask_of(cells), mask_of(wanted))
}

// One packer does them all, so this also shows that it forgets each palette.
test "a cell takes the bits that its palette needs, and never more than a whole block" {
  var packer = Packer.new()
  for bits in reverse 0..=16 {
    size = round_trip(edit packer, grid_of(Noise { seed: 1, bits }), Mask.full(), Mask.full())
    expect size <= 5 + min(2 * (1 << bits) + 4096 * bits / 8, 2 * 4096)
  }
}

test "the format, worked by hand" {
  var grid = blocks.new_grid(), packer = Packer.new(), bytes = List<u8>()
  grid[..6].copy_from([9, 9, 300, 9, 7, 300])
  packer.put(edit bytes, mask_of(:slots([0, 1, 2, 3, 4, 5])), :mixed(grid))
  expect bytes == [21, 3, 0, 9, 0, 44, 1, 7, 0, 0b00_01_00_00, 0b01_10]

  bytes.clear()
  packer.put(edit bytes, mask_of(:slots([0, 1, 3])), :mixed(grid))
  expect bytes == [18]
}
