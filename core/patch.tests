import ./samples { Noise, Shape, grid_of, mask_of }

test "a patch leads from the old blocks to the new, and back" (shape: Shape, a: Noise, b: Noise) {
  touched = mask_of(shape)
  before = grid_of(a)
  after = grid_of(b)
  var bytes = List<u8>(), packer = Packer.new()
  _ = put(edit bytes, edit packer, touched, :mixed(before), :mixed(after))
  patch = Patch { bytes }

  var grid = copy before, expected = copy before
  touched.each_slot(slot => { expected[slot] = after[slot] })
  patch.unpack_new(edit grid, (_, word) => word)
  expect grid == expected
  patch.unpack_old(edit grid, (_, word) => word)
  expect grid == before
}

test "a single cell is packed the same either way" (slot: Slot, before: Block, after: Block) {
  var short_way = List<u8>(), long_way = List<u8>(), packer = Packer.new()
  put_cell(edit short_way, slot, before, after)
  _ = put(edit long_way, edit packer, mask_of(:slots([slot])), :uniform(before), :uniform(after))
  expect short_way == long_way
}

test "clearing a few blocks doesn't pay for the air around them" {
  var grid = blocks.new_grid(), bytes = List<u8>(), packer = Packer.new()
  for i in 0..32 { grid[i * 100] = Block(1 + i % 4) }
  changed = put(edit bytes, edit packer, Mask.full(), :mixed(grid), :uniform(blocks.air))
  expect changed.count() == 32 and bytes.size <= 64
}
