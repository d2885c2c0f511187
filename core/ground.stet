// Finds the terrain under a chunk's edits, which is the old code of each cell's first entry.

import ./chunk { Chunk }
import ./mask { Mask }
import ./patch { Store }
import ./planes { Planes }

// Gives those of some cells that have an entry their terrain, and takes them out of `left`.
pub simd fn read_terrain(chunk: Chunk, store: Store, edit left: Mask, edit codes: Planes) {
  chunk.read_old(
    store,
    chunk.journal.entries_on(0, chunk.journal.end(), left),
    edit left,
    edit codes,
  )
}
