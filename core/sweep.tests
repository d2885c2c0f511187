import ./samples { choice_of, mask_of, whole }
import ./space
import ./unproved

fn chunk_of(slots: [mask.Slot]) -> Chunk {
  var written = Chunk { key: space.ChunkKey { x: 0, y: 0, z: 0 } }
  for slot in slots { _ = written.place(slot, 1, unproved.site()) }
  written
}

fn found_by(written: Chunk, entries: List<Size>) -> Mask {
  var sweep = Sweep.new()
  sweep.run(written, Store.new(), choice_of(0, entries, whole), :undo, unproved.turn())
  sweep.found
}

// A mask with too many cells would still resolve to the right blocks, so no test of a world sees
// it.
test "a player holds only the cells where no later placement stands" {
  var written = chunk_of([10, 20, 30, 20, 30, 30, 40])
  (first, second): (List<Size>, List<Size>) = ([0, 1, 2, 5], [3, 4, 6])
  expect found_by(written, first) == mask_of(:slots([10, 30]))
  written.journal.mark(choice_of(0, second, whole), :undo, unproved.key(), unproved.turn())
  expect found_by(written, first) == mask_of(:slots([10, 20, 30]))
  expect found_by(written, second) == Mask {}
  expect found_by(written, []) == Mask {}
}
