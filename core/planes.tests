import ./samples { Noise, Shape, codes_of, grid_of, mask_of, planes_of, slots_of }

type Write = one(Slot, Code) | many(Shape, Noise) | narrow(Shape, u8)

test "a chunk's codes behave like a plain array" (first: Write, second: Write, third: Write) {
  var chunk = Planes.all(0), plain = List.filled(mask.cell_count, Code(0))
  for write in [first, second, third] {
    (cells, source) = match write {
      :one(slot, code) => {
        expect chunk.swap(slot, code) == replace(edit plain[slot], code)
        continue
      }
      :many(shape, noise) => (mask_of(shape), planes_of(grid_of(noise)))
      :narrow(shape, code) => (mask_of(shape), Planes.all(code))
    }

    var changed = Mask {}
    for slot in slots_of(cells) {
      if plain[slot] != source.get(slot) { changed.add(slot) }
      plain[slot] = source.get(slot)
    }

    expect chunk.differences(source, cells) == changed
    chunk.write(cells, source)
  }

  expect codes_of(chunk) == plain
}

test "a chunk that's cleared gives up its planes" {
  var chunk = Planes.all(7), cells = Mask {}
  chunk.swap(100, 8)
  expect chunk.planes.size == 4
  cells.add(100)
  chunk.write(cells, Planes.all(7))
  expect chunk.planes.is_empty() and chunk.only == 7
}

test "each code is counted once" (noise: Noise) {
  grid = grid_of(noise)
  expect planes_of(grid).count_codes() == Set.of(grid[..]).size
}

test "codes stay below a limit just if the highest does" (
  noise: Noise,
  shape: Shape,
  shift: Width,
) {
  var grid = grid_of(noise), cells = mask_of(shape), highest = 0
  for slot in 0..mask.cell_count { grid[slot] = Code(u32(grid[slot]) >> shift) }
  cells.add(0)
  for slot in slots_of(cells) { highest = max(highest, Int(grid[slot])) }
  codes = planes_of(grid)
  for limit in [1, max(highest, 1), highest + 1, 1 << max_width] {
    expect codes.stay_below(limit, cells) == (highest < limit)
  }
}
