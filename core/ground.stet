// Finds the terrain under a chunk's edits, which is the old code of each cell's first entry.
//
// Finding that entry means reading the journal to its start. So where undone entries have piled up,
// a chunk keeps the terrain that's under them. core/shortcuts.stet says when.

import ./chunk { Chunk, starts_on_terrain }
import ./history { Undos }
import ./mask { Mask, Slot }
import ./patch { Store }
import ./planes { Planes }

// The terrain of the cells that have an entry before `end`, which are those that aren't `bare`.
pub type Ground { end: Size = 0, bare: Mask = Mask.full(), codes: Planes = Planes.all(0) }

pub spec fn Ground.is_of(self, chunk: Chunk) -> Bool {
  @end <= chunk.journal.end() and every slot: Slot {
    if @bare.has(slot) {
      not chunk.is_built_before(@end, slot)
    } else {
      chunk.is_built(slot) and @codes.get(slot) == chunk.terrain[slot]
    }
  }
}

// Returns the ground under all of a chunk's entries so far.
pub fn under(chunk: Chunk, store: Store, undos: ProofOnly<Undos>) -> Ground {
  proved require chunk.is_in(store) and chunk.has_sound_history(undos)
  claim result.is_of(chunk)

  var bare = Mask.full(), codes = Planes.all(0)
  read_terrain(chunk, store, edit bare, edit codes, undos)

  // Its size then goes only by its highest code. So a load, whose palettes have all of their kinds
  // from the start and which may get less far, never keeps a larger one.
  codes.widen(1)
  Ground { end: chunk.journal.end(), bare, codes: codes.narrowed() }
}

// Gives those of some cells that have an entry their terrain, and takes them out of `left`.
pub simd fn read_terrain(
  chunk: Chunk,
  store: Store,
  edit left: Mask,
  edit codes: Planes,
  undos: ProofOnly<Undos>,
) {
  proved require chunk.is_in(store) and chunk.has_sound_history(undos)
  claim every slot: Slot {
    is_read = (old left).has(slot) and chunk.is_built(slot)
    left.has(slot) == ((old left).has(slot) and not is_read)
      and codes.get(slot) == if is_read { chunk.terrain[slot] } else { (old codes).get(slot) }
  }

  var start: Size = 0
  if chunk.shortcuts?.ground is some(kept) {
    var known = copy left
    known.remove_all(kept.bare)
    codes.write(known, kept.codes)
    left.remove_all(known)
    if left.is_empty() { return }
    start = kept.end
  }

  codes.widen(chunk.kinds.width())
  entries = chunk.journal.entries_on(start, chunk.journal.end(), left)
  spec (wanted, before) = (left, codes)
  chunk.read_old(store, entries, edit left, edit codes)
  proof reads_terrain(chunk, entries, wanted, before, left, codes, undos)
}

// Reading all the entries of some cells gives their terrain.
proof fn reads_terrain(
  chunk: Chunk,
  entries: [Size],
  wanted: Mask,
  before: Planes,
  left: Mask,
  codes: Planes,
  undos: Undos,
) {
  require chunk.has_true_old_codes(undos), chunk.journal.are_newest_first(entries)
  require chunk.has_read_old(entries, 0, wanted, before, left, codes)
  require every at in 0..chunk.journal.end() {
    every slot: Slot {
      entries.has(at) or not (wanted.has(slot) and chunk.touches(at, slot))
    }
  }

  claim every slot: Slot {
    is_read = wanted.has(slot) and chunk.is_built(slot)
    left.has(slot) == (wanted.has(slot) and not is_read)
      and codes.get(slot) == if is_read { chunk.terrain[slot] } else { before.get(slot) }
  }

  starts_on_terrain(chunk, undos)
}

// The bytes of a Ground itself.
const ground_size = 552

pub fn Ground.allocated(self) -> Size { ground_size + mask.mask_size * @codes.planes.size }
