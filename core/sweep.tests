import ./journal { Stamp }
import ./patch { Patch }
import ./samples { mask_of }

fn journal_of(placements: [(Player, Slot)]) -> Journal {
  var written = Journal.new()
  for time, (player, slot) in placements {
    var bytes = List<u8>()
    patch.put_cell(edit bytes, slot, 0, 1)
    written.append(Stamp { player, time }, Patch { bytes })
  }

  written
}

fn all_of(player: Player, written: Journal) -> Omission {
  span = mask.Span { low: 0, high: 15 }
  cuboid = Cuboid { x: span, y: span, z: span }
  Omission { undo: UndoId(0), player, period: Period.always(), cuboid, journal_end: written.end() }
}

// A mask with too many cells would still resolve to the right blocks, so no test of a world sees
// it.
test "a player holds only the cells where no later placement stands" {
  written = journal_of([(1, 10), (1, 20), (1, 30), (2, 20), (2, 30), (1, 30), (2, 40)])
  expect held_cells(written, [], all_of(1, written)) == mask_of(:slots([10, 30]))
  expect held_cells(written, [all_of(2, written)], all_of(1, written))
    == mask_of(:slots([10, 20, 30]))
  expect held_cells(written, [all_of(1, written)], all_of(1, written)) == Mask {}
  expect held_cells(written, [], all_of(3, written)) is none
}
