import ./samples { choice_of, slots_of, whole }
import ./unproved

type SmallCode = Code where it < placement_limit
type Written = placement(Slot, SmallCode, SmallCode) | patch(Patch)

test "entries read back as they were written, from the last to the first" (written: List<Written>) {
  var journal = Journal.new()
  positions = written.map(entry => match entry {
    :placement(slot, before, after) => journal.add_placement(slot, before, after, unproved.entry())
    :patch(patch) => journal.add_patch(patch, unproved.entry())
  })

  var end = journal.end()
  for i, entry in reverse written {
    expect journal.find_last(0, end, Mask.full()) == positions[i]
    head = journal.head(positions[i])
    expect not head.is_hidden()
    expect entry
      == if head.is_patch() {
        Written.patch(journal.patch(positions[i]))
      } else {
        Written.placement(head.slot(), head.before(), head.after())
      }

    end -= head.words()
  }

  expect end == 0
}

test "a journal reserves at most a quarter more than it holds" (words: u32) {
  expect words <= capacity_for(words) < Int(words) * 5 / 4 + 4
}

fn standing(journal: Journal, entry: Size) -> Mask {
  head = journal.head(entry)
  var cells = if head.is_hidden() { Mask {} } else { head.bounds().mask() }
  var cuts: BundledCuts? = none
  journal.remove_cut_cells(entry, whole, edit cuts, edit cells)
  cells
}

test "a cell stands unless an undo covers it" (boxes: [Cuboid; 3], undos: List<Cuboid>) {
  var journal = Journal.new()
  entries = boxes.map(bounds => journal.add_patch(Patch { bounds, body: 0 }, unproved.entry()))
  for id, cuboid in undos {
    journal.mark(choice_of(id, entries, cuboid), :undo, unproved.key(), unproved.turn())
  }

  for i, entry in entries {
    var expected = Mask {}
    for slot in slots_of(boxes[i].mask()) {
      if not undos.any(cuboid => cuboid.has(slot)) { expected.add(slot) }
    }

    expect standing(journal, entry) == expected
  }

  for id, cuboid in undos {
    journal.mark(choice_of(id, entries, cuboid), :reversal, unproved.key(), unproved.turn())
  }

  for i, entry in entries { expect standing(journal, entry) == boxes[i].mask() }
  expect (journal.scars?.cuts.size else 0) == 0
}

test "old blocks are stale up to where the journal ended when an entry beneath them was undone" {
  var journal = Journal.new()
  for _ in 0..3 { _ = journal.add_placement(7, 0, 1, unproved.entry()) }
  journal.mark(choice_of(0, [2], whole), :undo, unproved.key(), unproved.turn())
  expect journal.stale_end() == 0
  journal.mark(choice_of(1, [0], whole), :undo, unproved.key(), unproved.turn())
  _ = journal.add_placement(7, 1, 2, unproved.entry())
  expect journal.stale_end() == 3
  journal.mark(choice_of(0, [2], whole), :reversal, unproved.key(), unproved.turn())
  expect journal.stale_end() == 4
}
