// A chunk in a full save: its key, its palette, its journal, and the codes of the cells that have
// no entry, if there are any.
//
// Each other cell's terrain is the old code of its first entry, and its block comes from a replay.
// So nothing is saved that memory doesn't hold too.

import leb128
import ./chunk { Chunk }
import ./history { Undos }
import ./mask { Mask }
import ./packed_codes { Packer }
import ./palette
import ./patch { Store }
import ./planes { Planes }
import ./reader { Reader }
import ./saved_journal { SavedJournal }
import ./space { ChunkKey }

pub simd fn put(edit out: List<u8>, chunk: Chunk, store: Store, edit packer: Packer) {
  proved require chunk.is_in(store)

  for coordinate in [chunk.key.x, chunk.key.y, chunk.key.z] {
    leb128.put_zigzag(edit out, coordinate)
  }

  chunk.kinds.put_saved(edit out)
  saved_journal.put(edit out, chunk.journal)
  var unbuilt = Mask.full()
  unbuilt.remove_all(chunk.built(store))
  if unbuilt.is_empty() { return }
  packer.survey(unbuilt, chunk.codes)
  packer.put_small(edit out, unbuilt, chunk.codes)
}

// Returns a chunk as it was before anyone built there, but with all of its kinds, and the journal
// that's to be recorded in it. `store` is what was saved of the world's.
pub simd fn read(edit reader: Reader, store: [u8]) -> (Chunk, SavedJournal) {
  claim result.0.journal.end() == 0 and every undos: Undos { result.0.is_sound(undos) }

  key = ChunkKey { x: i32(reader.signed()), y: i32(reader.signed()), z: i32(reader.signed()) }
  kinds = palette.read_saved(edit reader)
  saved = saved_journal.read(edit reader)
  var terrain = Planes.all(0), unbuilt = Mask.full()
  for entry in reverse saved.entries() {
    head = saved.head(entry)
    if not head.is_patch() {
      if unbuilt.has(head.slot()) { terrain.swap(head.slot(), head.before()) }
      unbuilt.remove(head.slot())
      continue
    }

    if unbuilt.is_empty() { break }
    first = saved.patch(entry).saved_cells(store).common(unbuilt)
    if first.is_empty() { continue }
    terrain.write(first, saved.patch(entry).saved_edit(store).before)
    unbuilt.remove_all(first)
  }

  if not unbuilt.is_empty() {
    terrain.write(unbuilt, packed_codes.read_saved(edit reader, unbuilt))
  }

  (Chunk.of_terrain(key, kinds, terrain), saved)
}
