import random
import ./omission { UndoId }
import ./samples { any_row }

// Cuts are in a few rows of cells, so that they overlap but seldom cover everything.
test "bundled cuts remove what they would one by one" (seed: Int, count: u8) {
  var rng = random.new(seed)
  (players, times, ends) = (each(1, 3), each(1, 12), each(1, 12))
  all = List.filled_by(count, id => {
    period = Period { first: rng.below(times), last: rng.below(times) }
    Cut.new(
      UndoId(id),
      Player(rng.below(players)),
      period,
      1 + rng.below(ends),
      any_row(edit rng, 16),
    )
  })

  var cuts = BundledCuts.new(all)
  for _ in 0..2 * patience {
    entry = rng.below(ends + 1)
    stamp = Stamp { player: Player(rng.below(players)), time: rng.below(times + 1) }
    var cells = if rng.chance(0.5) { Mask.full() } else { any_row(edit rng, 16).mask() }
    var expected = copy cells
    for cut in all {
      if cut.chooses(entry, stamp) { expected.remove_all(cut.cuboid().mask()) }
    }

    cuts.remove_cells(entry, stamp, edit cells)
    expect cells == expected
  }
}
