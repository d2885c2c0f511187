import ./samples { Noise, Shape, grid_of, mask_of }

type Write = one(Slot, Block) | many(Shape, Noise)

test "a chunk's blocks behave like a plain array" (first: Write, second: Write, third: Write) {
  var chunk = Blocks.uniform(air), plain = new_grid()
  for write in [first, second, third] {
    match write {
      :one(slot, block) => {
        chunk.set(slot, block)
        plain[slot] = block
      }
      :many(shape, noise) => {
        cells = mask_of(shape)
        grid = grid_of(noise)
        var changed = Mask {}
        cells.each_slot(slot => {
          if plain[slot] != grid[slot] { changed.add(slot) }
          plain[slot] = grid[slot]
        })

        source = view_of(grid, cells)
        expect differences(chunk.view(), source, cells) == changed
        chunk.write(cells, source)
      }
    }
  }

  for slot in 0..cell_count { expect chunk.get(slot) == plain[slot] }
}

test "a chunk that's cleared gives up its grid" {
  var chunk = Blocks.uniform(7), cells = Mask {}
  chunk.set(100, 8)
  expect chunk is :mixed(_)
  cells.add(100)
  chunk.write(cells, :uniform(7))
  expect chunk is :uniform(7)
}
