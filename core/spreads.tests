import random

// Most sets are empty or have a cell or two, so that a search often goes a long way.
fn any_cells(edit rng: random.Rng, rarity: Size) -> Mask {
  var cells = Mask {}
  if rng.below(10 * rarity) == 0 { return Mask.full() }
  while rng.below(rarity) == 0 { cells.add(500 * rng.below(8)) }
  cells
}

test "a search stops just where one that tried each set would" (seed: Int) {
  var rng = random.new(seed), spreads = Spreads.new(), plain = List<Mask>()
  rarity = each(3, 300)
  for _ in 0..rng.below(900) {
    index = if rng.below(4) == 0 { rng.below(plain.size + 1) } else { plain.size }
    cells = any_cells(edit rng, rarity)
    spreads.put(index, Spread.of(cells))
    if index < plain.size { plain[index] = cells } else { plain.push(cells) }

    var wanted = Mask {}
    wanted.add(500 * rng.below(8))
    end = rng.below(plain.size + 1)
    last = plain[..end].find_last_where(own => not own.common(wanted).is_empty())
    expect spreads.skip(end, wanted) == (last else -1) + 1
  }
}
