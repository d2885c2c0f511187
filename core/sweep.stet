// Works out what an undo does to one chunk, from its journal.
//
// Undoing changes no entry. It adds an omission to the chunk, which says which placements to leave
// out. A placement *stands* if no omission covers it. A cell always shows its latest placement that
// stands, or else the terrain from before its first placement. Reversing an undo just takes its
// omissions away again.

import ./blocks { Grid }
import ./journal { Entry, Journal, Player }
import ./mask { Cuboid, Mask, Slot, WordIndex }
import ./trail { Period }

// A world numbers its undos from 0, and never uses a number twice.
pub type UndoId = distinct Int

// One undo's part in one chunk.
pub data Omission {
  undo: UndoId,
  player: Player,
  period: Period,
  cuboid: Cuboid,

  // Where the journal ended at the undo, which keeps it from covering edits that are made later.
  journal_end: Size,
}

fn Omission.matches(self, entry: Entry) -> Bool {
  entry.stamp.player == @player and @period.has(entry.stamp.time) and entry.offset < @journal_end
}

spec fn stands(entry: Entry, slot: Slot, omissions: [Omission]) -> Bool {
  every omission in omissions {
    entry.stamp.player != omission.player
      or entry.stamp.time < omission.period.first
      or entry.stamp.time > omission.period.last
      or entry.offset >= omission.journal_end
      or not omission.cuboid.has(slot)
  }
}

// Returns which of an entry's placements stand, out of those in one word of its mask.
fn standing(entry: Entry, index: WordIndex, word: u64, omissions: [Omission]) -> u64 {
  claim every bit in 0..64 {
    has_bit(result, bit) == (has_bit(word, bit) and stands(entry, index * 64 + bit, omissions))
  }

  var left = word
  for omission in omissions {
    if left == 0 { break }
    if omission.matches(entry) { left &= ~omission.cuboid.word(index) }
  }

  left
}

// Returns the cells whose latest standing placement is one that `chosen` covers. They're the only
// ones that it can change. Returns none if it covers no placement, standing or not.
pub fn held_cells(journal: Journal, omissions: [Omission], chosen: Omission) -> Mask? {
  var held = Mask {}, covers_any = false
  for entry in journal.entries() {
    is_chosen = chosen.matches(entry)
    if not is_chosen and not covers_any { continue }
    entry.patch.touched().each_word((index, word) => {
      covered = if is_chosen { word & chosen.cuboid.word(index) } else { 0 }
      if covered != 0 { covers_any = true }

      // Each standing placement takes its cell from whoever held it.
      taken = standing(entry, index, word & (covered | held.words[index]), omissions)
      held.words[index] = (held.words[index] & ~taken) | (covered & taken)
    })
  }

  if covers_any { held } else { none }
}

// Writes to a grid what some cells show under these omissions. Each has to have been placed on.
pub fn resolve(journal: Journal, omissions: [Omission], cells: Mask, edit grid: Grid) {
  entries = entries_touching(journal, cells)

  // Going from the newest entry back, only the placement that shows is ever unpacked.
  var unknown = cells
  for entry in reverse entries {
    entry.patch.unpack_new(edit grid, (index, word) => {
      unknown.remove_word(index, standing(entry, index, word & unknown.words[index], omissions))
    })

    if unknown.is_empty() { return }
  }

  // The rest show terrain. That's the old block of a cell's first placement, or the new one if that
  // changed nothing. A later old block won't do, as it can be one that has since been undone.
  for entry in entries {
    entry.patch.unpack_old(edit grid, (index, word) => unknown.remove_word(index, word))
    entry.patch.unpack_new(edit grid, (index, word) => unknown.remove_word(index, word))
    if unknown.is_empty() { return }
  }

  if not unknown.is_empty() { panic("a cell to resolve has no placement") }
}

fn entries_touching(journal: Journal, cells: Mask) -> List<Entry> {
  from journal

  journal.entries().filter(entry => {
    var overlap = u64(0)
    entry.patch.touched().each_word((index, word) => { overlap |= word & cells.words[index] })
    overlap != 0
  })
}
