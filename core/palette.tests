import ./samples { Noise, Shape, grid_of, mask_of, slots_of }

test "blocks are numbered as a list would number them" (first: Block, blocks: List<Block>) {
  var kinds = Palette.new(first), plain: List<Block> = [first]
  for block in blocks + blocks + [first] {
    plain.push_unique(block)
    expect Int(kinds.code_for(block)) == plain.find(block)
  }

  expect kinds.blocks() == plain
}

test "every block can have a code" {
  var kinds = Palette.new(0)
  for _ in 0..2 {
    for n in 0..1 << 16 { expect kinds.code_for(Block.wrap(n * 40_503)) == n }
  }

  expect kinds.width() == 16
}

test "a grid's blocks come back from their codes" (noise: Noise, shape: Shape) {
  (grid, cells) = (grid_of(noise), mask_of(shape))
  var kinds = Palette.new(air), codes = Planes.all(0), out = [air; cell_count]
  kinds.encode(grid, cells, edit codes)
  decode(kinds.blocks(), codes, cells, edit out)
  for slot in slots_of(cells) { expect out[slot] == grid[slot] }
}
