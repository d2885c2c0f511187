// The history of one chunk: an entry for each edit that touched it, oldest first.
//
// An entry ends with its head (core/head.stet), and its position is the position of that word. A
// placement is just its head. A patch has two words before it, which are its body. So a journal can
// only be read backward.

part marks, searches, proofs/journal

import ./bundled_cuts { BundledCuts }
import ./cut { Choice, Cut, Direction, FirstCut, Notch }
import ./footprint
import ./head { Head, patch_words, placement_limit }
import ./history { Entry, Origin, Turn, Undos }
import ./mask { Cuboid, Mask, Slot }
import ./omission { Omission, Stamp, UndoId }
import ./patch { Edit, Patch, Store }
import ./planes { Code, Planes }
import ./space { ChunkKey }

pub type Journal {
  pub readonly words: List<u32> = [],
  scars: Box<Scars>? = none,

  // What was recorded, by position.
  pub readonly entries: ProofOnly<SpecMap<Int, Entry>> = proof_only(SpecMap<Int, Entry>()),
}
  claim every at: Int {
    if @entries.get(at) is some(entry) { is_written(@words, @entries, at, entry) }
  }
  claim @words.is_empty() or @entries.has(@words.size - 1)

// The bytes of a Journal itself.
const journal_size = 32

pub fn Journal.new() -> Journal {
  claim result.end() == 0 and every key: ChunkKey {
    every undos: Undos { result.is_marked(key, undos) }
  }

  Journal {}
}

// One more than the position of the last entry.
pub fn Journal.end(self) -> Size { @words.size }

// The bytes that it takes, including room that it has reserved.
pub fn Journal.allocated(self) -> Size {
  if @words.is_empty() { return 0 }
  journal_size + 4 * capacity_for(@words.size) + (@scars?.allocated() else 0)
}

// Rounds up to three binary digits. Left to itself a list would double, and half of history could
// be empty space.
inline fn capacity_for(words: Size) -> Size {
  spare = (1 << max(u64(words).bit_width() - 3, 2)) - 1
  (words + spare) & ~spare
}

inline fn make_room(edit words: List<u32>, more: Size) {
  words.reserve_exact(capacity_for(words.size + more) - words.size)
}

// What an edit did to a chunk: the position of its entry, and how many cells it changed.
pub data Recorded { entry: Size, changed: Size }

// Records a new code for one cell, and returns the entry's position.
pub inline fn Journal.record_cell(
  edit self,
  slot: Slot,
  before: Code,
  after: Code,
  origin: ProofOnly<Origin>,
) -> Size {
  spec change = edit_of_cell(slot, before, after)
  claim @has_recorded(old self, result, origin, change)
  claim every store: Store { not (old self).is_in(store) or @is_in(store) }

  bounds = Cuboid.between(slot, slot)
  if max(before, after) < placement_limit {
    return @add_placement(
      slot,
      before,
      after,
      proof_only(Entry { origin, bounds, body: none, change }),
    )
  }

  body = patch.plain(before, after)
  proof patch.plain_is_anywhere(Patch { bounds, body }, before, after, change)
  @add_patch(Patch { bounds, body }, proof_only(Entry { origin, bounds, body, change }))
}

// Records new codes for some cells inside `bounds`, and packs them into the store.
pub inline fn Journal.record_cells(
  edit self,
  edit store: Store,
  bounds: Cuboid,
  cells: Mask,
  is_fill: Bool,
  before: Planes,
  after: Planes,
  origin: ProofOnly<Origin>,
) -> Recorded {
  spec change = Edit { cells, before, after }
  proved require @is_in(store) and every slot: Slot { bounds.has(slot) or not cells.has(slot) }
  proved require not is_fill or after.planes.is_empty() and cells == bounds.mask()
  claim @has_recorded(old self, result.entry, origin, change)
  claim @is_in(store) and store.extends(old store)
  claim result.changed > 0 or every slot: Slot { not change.changed().has(slot) }

  (body, changed) = store.add(cells, is_fill, before, after)
  proof stays_in(self, old store, store)
  proof mask.has_none_if_uncounted(change.changed())
  entry = @add_patch(Patch { bounds, body }, proof_only(Entry { origin, bounds, body, change }))
  Recorded { entry, changed }
}

// Returns the new entry's position.
pub inline fn Journal.add_placement(
  edit self,
  slot: Slot,
  before: Code,
  after: Code,
  entry: ProofOnly<Entry>,
) -> Size {
  require before < placement_limit, after < placement_limit
  proved require is_placement(entry, slot, before, after)
  claim @has_added(old self, result, entry)

  make_room(edit @words, 1)
  @words.push(Head.of_placement(slot, before, after).bits)
  @entries = proof_only(@entries.with_entry(@words.size - 1, entry))
  @words.size - 1
}

// Returns the new entry's position.
pub fn Journal.add_patch(edit self, patch: Patch, entry: ProofOnly<Entry>) -> Size {
  proved require entry.bounds == patch.bounds
    and entry.body == patch.body
    and is_inside_bounds(entry)
  claim @has_added(old self, result, entry)

  Patch { bounds, body } = patch
  make_room(edit @words, patch_words)
  @words.extend([u32.wrap(body), u32(body >> 32), Head.of_patch(bounds).bits])
  @entries = proof_only(@entries.with_entry(@words.size - 1, entry))
  @words.size - 1
}

pub inline fn Journal.prefetch(self, entry: Int) { @words.prefetch(entry) }
pub inline fn Journal.head(self, entry: Size) -> Head { Head { bits: @words[entry] } }

pub inline fn Journal.start_of(self, entry: Size) -> Int { @head(entry).start(entry) }

pub inline fn Journal.patch(self, entry: Size) -> Patch {
  claim if @entries.get(entry) is some(written) and written.body is some(body) {
    result == Patch { bounds: written.bounds, body }
  }

  Patch {
    bounds: @head(entry).bounds(),
    body: u64(@words[entry - 2]) | u64(@words[entry - 1]) << 32,
  }
}
