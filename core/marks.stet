// What undos leave in a journal.
//
// Undoing changes nothing that was recorded. An undo that covers all of an entry's box *hides* it.
// If it covers only part of some boxes, it leaves one *cut* for them all. A cell of an
// entry *stands* unless the entry is hidden or the cell is in a cut that chose it. A cell shows the
// latest entry where it stands, or else the terrain.

part of journal

// What undos have left behind, which most journals don't need. An entry that a cut has gone through
// has a notch here, which says what other cuts choose it. So the two grow with the number of
// undos plus the number of entries, and not with one times the other.
data Scars { stale_end: Size = 0, cuts: List<Cut> = [], notches: Map<Size, Notch> = Map() }

// The bytes of Scars themselves, of a Cut, and of a position with its Notch.
const scars_size = 96
const cut_size = 48
const notch_size = 32

fn Scars.allocated(self) -> Size {
  scars_size + footprint.of_list(@cuts.size, cut_size) + footprint.of_map(@notches.size, notch_size)
}

// From this position on, each entry's old blocks are what lies under it now. Before it, an undo or
// a reversal may have changed that.
pub fn Journal.stale_end(self) -> Size { @scars?.stale_end else 0 }

// Marks the cells that an undo chose as undone, or takes that back for a reversal. A reversal's
// choice mustn't have an entry that another undo is still hiding.
pub fn Journal.mark(
  edit self,
  choice: Choice,
  direction: Direction,
  key: ProofOnly<ChunkKey>,
  turn: ProofOnly<Turn>,
) {
  proved require @can_mark(choice, direction, key, turn)
  claim @is_marked(key, turn.after()) and @is_disturbed(old self, choice.entries)
  claim @stands_within(old self, choice.entries)

  @disturb(choice.entries)
  @set_hidden(choice.entries, choice.cut.cuboid(), direction is :undo)
  match direction {
    :undo => {
      @add_cut(choice)
      proof marks_undo(old self, self, choice, key, turn)
    }
    :reversal => {
      @remove_cut(choice.cut.undo, choice.entries)
      proof marks_reversal(old self, self, choice, key, turn)
    }
  }
}

// Notes that the entries after these may now lie on something else.
fn Journal.disturb(edit self, entries: [Size]) {
  claim @is_disturbed(old self, entries) and @words == old @words and @has_cuts_of(old self)

  end = @end()
  if entries.first() is some(first) and first + 1 < end {
    @edit_scars((edit scars) => { scars.stale_end = end })
  }
}

// Notes that any entry so far may have old blocks that aren't what lies under it.
pub fn Journal.make_stale(edit self) {
  claim @is_disturbed(old self, []) and @stale_end() == @end() and @stands_within(old self, [])
  claim every key: ChunkKey {
    every undos: Undos {
      @is_marked(key, undos) or not (old self).is_marked(key, undos)
    }
  }

  end = @end()
  @edit_scars((edit scars) => { scars.stale_end = end })
}

// Hides or shows those of some entries whose boxes are all inside a cuboid.
fn Journal.set_hidden(edit self, entries: [Size], cuboid: Cuboid, is_hidden: Bool) {
  proved require every at in entries { @entries.has(at) }
  claim @is_disturbed(old self, [])
    and @has_cuts_of(old self)
    and @stale_end() == (old self).stale_end()
  claim @has_set_hidden(old self, entries, cuboid, is_hidden)

  for done, entry in entries {
    invariant @has_set_hidden(old self, entries[..done], cuboid, is_hidden)

    if not cuboid.covers(@head(entry).bounds()) { continue }
    @words[entry] = @head(entry).with_hidden(is_hidden).bits
  }
}

// Keeps an undo's cut, if it goes through one of its entries.
fn Journal.add_cut(edit self, choice: Choice) {
  proved require every pair in choice.stamps {
    @entries.get(pair.0) is some(entry) and entry.origin.stamp == pair.1
  }

  claim @words == old @words
    and identical(@entries, old @entries)
    and @stale_end() == (old self).stale_end()
  claim @has_notched(old self, choice, choice.stamps.size)
  claim @cuts()
    == if (old self).needs_cut(choice, choice.stamps.size) {
      (old self).cuts() + [choice.cut]
    } else {
      (old self).cuts()
    }

  cuboid = choice.cut.cuboid()
  var needs_cut = false
  for done, (entry, stamp) in choice.stamps {
    invariant @cuts() == (old self).cuts() and @has_notched(old self, choice, done)
    invariant needs_cut == (old self).needs_cut(choice, done)

    bounds = @head(entry).bounds()
    if cuboid.covers(bounds) or not cuboid.meets(bounds) { continue }
    if @notched_box(entry) is none {
      @edit_scars((edit scars) => { scars.notches[entry] = Notch.new(stamp, choice.cut) })
    }

    needs_cut = true
  }

  if needs_cut { @edit_scars((edit scars) => scars.cuts.push(choice.cut)) }
}

// The notches go with the last cut.
fn Journal.remove_cut(edit self, undo: UndoId, entries: [Size]) {
  claim @words == old @words
    and identical(@entries, old @entries)
    and @stale_end() == (old self).stale_end()
  claim @has_removed_cut(old self, undo, entries)

  edit scars = @scars else return
  scars.cuts.retain(cut => cut.undo != undo)
  if scars.cuts.is_empty() {
    @scars = if scars.stale_end == 0 { none } else { Box.of(Scars { stale_end: scars.stale_end }) }
  } else {
    for done, entry in entries {
      invariant every at: Size {
        is_forgotten_if(entries[..done].has(at), scars.notches.get(at), (old self).notch(at), undo)
      }

      if edit scars.notches.get(entry) is some(notch) { notch.forget(undo) }
    }
  }
}

inline fn Journal.edit_scars(edit self, change: fn(edit Scars)) {
  if @scars is none { @scars = Box.of(Scars {}) }
  if edit @scars is some(scars) { change(edit scars) }
}

// Returns a box that's known to be cut out of an entry, without a look at the cuts.
inline fn Journal.notched_box(self, entry: Size) -> Cuboid? {
  claim result == @first_cut(entry)?.box

  (try @scars?.notches.get(entry)).first_box()
}

// Adds to a mask the cells where an entry that isn't hidden may stand.
pub inline fn Journal.add_cells_of(self, entry: Size, store: Store, edit cells: Mask) {
  proved require @is_in(store) and @entries.has(entry)
  claim every slot: Slot {
    cells.has(slot) or not ((old cells).has(slot) or @may_stand(entry, slot))
  }

  head = @head(entry)
  if head.is_one_cell() { return cells.add(head.slot()) }
  var own = store.cells(@patch(entry), proof_only(@entries[entry].change))
  if @notched_box(entry) is some(box) { own.remove_all(box.mask()) }
  cells.add_all(own)
}

// Returns the cuts that reach into a cuboid.
fn Journal.cuts_in(self, cuboid: Cuboid) -> BundledCuts {
  claim @are_cuts_in(result.all, cuboid)

  BundledCuts.new(@scars?.cuts.filter(cut => cut.cuboid().meets(cuboid)) else [])
}

// Removes from some of an entry's cells, which are all in a cuboid, those that a cut leaves out.
// `cuts` keeps those that reach into the cuboid, from when they're first needed.
pub simd fn Journal.remove_cut_cells(
  self,
  entry: Size,
  cuboid: Cuboid,
  edit cuts: BundledCuts?,
  edit cells: Mask,
) {
  proved require @keeps_cuts_in(cuts, cuboid)
    and every slot: Slot { cuboid.has(slot) or not cells.has(slot) }
  claim @keeps_cuts_in(cuts, cuboid)
  claim every slot: Slot {
    cells.has(slot) == ((old cells).has(slot) and not @is_cut(entry, slot))
  }

  notch = @scars?.notches.get(entry) else return
  if notch.first_box() is some(box) { cells.remove_all(box.mask()) }
  if cells.is_empty() { return }
  if cuts is none { cuts = @cuts_in(cuboid) }
  if edit cuts is some(kept) { kept.remove_cells(entry, notch.stamp(), edit cells) }
}

// Says whether an entry's notch leaves out all of a cuboid.
pub inline fn Journal.is_cut_all_over(self, entry: Size, cuboid: Cuboid) -> Bool {
  claim every slot: Slot { not (result and cuboid.has(slot)) or @is_cut(entry, slot) }

  @notched_box(entry) is some(box) and box.covers(cuboid)
}

// Says whether an entry is hidden or has a notch. A notch outlasts the reversal of its cut, until
// the chunk has no cuts left, so such an entry may stand in full.
pub inline fn Journal.is_hidden_or_notched(self, entry: Size) -> Bool {
  head = @head(entry)
  head.is_hidden() or head.is_patch() and @scars?.notches.has(entry) == true
}
