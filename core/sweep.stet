// Works out what an undo or a reversal does to one chunk, by sweeping its journal from the end.
//
// The sweep starts with the cells that the chosen entries touched. A later entry that stands takes
// its cells away, and the sweep ends as soon as none are left. A cell that a chosen entry still has
// is *held*, until the sweep finds what it should show.

import ./chunk { Chunk }
import ./cut { Choice, Cut }
import ./journal { Head, Journal }
import ./mask { Mask }
import ./patch { Store }
import ./planes { Planes }

// An undo is swept before its entries are left out, and a reversal after they're brought back.
pub type Direction = undo | reversal

pub type Sweep {
  // The cells that may change, and their new codes.
  pub readonly found: Mask = Mask {},
  pub readonly codes: Planes = Planes.all(0),

  // The cells that are still being looked for, and those of them that are held.
  wanted: Mask = Mask {},
  held: Mask = Mask {},

  // The entries that touched a held cell but don't stand there, newest first.
  passed: List<Size> = [],

  // The cuts that reach into the undo's box.
  cuts: List<Cut> = [],
}

pub fn Sweep.new() -> Sweep { Sweep {} }

pub simd fn Sweep.run(edit self, chunk: Chunk, store: Store, choice: Choice, direction: Direction) {
  journal = chunk.journal
  (@found, @held) = (Mask {}, Mask {})
  @passed.clear()
  start = @want_chosen(journal, choice) else return
  @cuts = journal.cuts_in(choice.cut.cuboid())
  @codes.reuse(chunk.kinds.width())
  @sweep(journal, store, start, journal.end(), choice.entries, direction)

  // A held cell goes back to the old block of the first entry that touched it since `start`. If
  // that may be stale, the sweep goes on, as far as the cell's first entry, whose old block is
  // terrain.
  @wanted = @held
  if start < journal.stale_end() { @sweep(journal, store, 0, start, [], direction) }
  for entry in reverse @passed.take() { @show_old(journal, store, entry) }
  if not @held.is_empty() { panic("a held cell has no entry") }
}

// Starts with the cells that the chosen entries may have. Returns where the first of those starts.
inline fn Sweep.want_chosen(edit self, journal: Journal, choice: Choice) -> Size? {
  var touched = Mask {}, start: Size? = none
  for entry in reverse choice.entries {
    head = journal.head(entry)
    if head.is_hidden() { continue }
    start = entry + 1 - head.words()
    if head.is_one_cell() {
      touched.add(head.slot())
    } else {
      touched.add_all(head.bounds().mask())
    }
  }

  @wanted = touched.common(choice.cut.cuboid().mask())
  start
}

// Goes back through the entries in start..end, until no cell is wanted.
simd fn Sweep.sweep(
  edit self,
  journal: Journal,
  store: Store,
  start: Size,
  end: Size,
  chosen: [Size],
  direction: Direction,
) {
  var at = end, chosen_left = chosen.size
  while not @wanted.is_empty() and journal.find_last(start, at, @wanted) is some(entry) {
    while chosen_left > 0 and chosen[chosen_left - 1] > entry { chosen_left -= 1 }
    is_chosen = chosen_left > 0 and chosen[chosen_left - 1] == entry
    stands = not is_chosen or direction is :reversal
    head = journal.head(entry)
    if head.is_patch() {
      @meet_patch(journal, store, entry, is_chosen, stands)
    } else {
      @meet_placement(head, entry, is_chosen, stands)
    }

    at = entry + 1 - head.words()
  }
}

// `stands` is false if the entry is about to be left out.
inline fn Sweep.meet_placement(edit self, head: Head, entry: Size, is_chosen: Bool, stands: Bool) {
  slot = head.slot()
  if is_chosen and not head.is_hidden() { @held.add(slot) }
  if head.is_hidden() or not stands {
    if @held.has(slot) { @passed.push(entry) }
    return
  }

  @wanted.remove(slot)
  if @held.has(slot) {
    @held.remove(slot)
    @found.add(slot)
    @codes.swap(slot, head.after())
  }
}

inline fn Sweep.meet_patch(
  edit self,
  journal: Journal,
  store: Store,
  entry: Size,
  is_chosen: Bool,
  stands: Bool,
) {
  head = journal.head(entry)
  if head.is_one_cell() and not @wanted.has(head.slot()) { return }
  patch = journal.patch(entry)
  if patch.bounds.mask().common(@wanted).is_empty() { return }
  touched = store.cells(patch)
  if not head.is_hidden() {
    var standing = touched.common(@wanted)
    if not @cuts.is_empty() { journal.remove_cut_cells(entry, @cuts, edit standing) }
    if is_chosen { @held.add_all(standing) }
    if stands {
      shown = standing.common(@held)
      if not shown.is_empty() { store.unpack_new(patch, touched, shown, edit @codes) }
      @found.add_all(shown)
      @held.remove_all(standing)
      @wanted.remove_all(standing)
    }
  }

  if not touched.common(@held).is_empty() { @passed.push(entry) }
}

// Gives an entry's old blocks to those of its cells that are held.
inline fn Sweep.show_old(edit self, journal: Journal, store: Store, entry: Size) {
  head = journal.head(entry)
  if head.is_patch() {
    patch = journal.patch(entry)
    touched = store.cells(patch)
    shown = touched.common(@held)
    if shown.is_empty() { return }
    store.unpack_old(patch, touched, shown, edit @codes)
    @held.remove_all(shown)
    @found.add_all(shown)
  } else if @held.has(head.slot()) {
    @held.remove(head.slot())
    @found.add(head.slot())
    @codes.swap(head.slot(), head.before())
  }
}
