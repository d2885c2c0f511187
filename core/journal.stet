// The history of one chunk: an entry for each edit that touched it, oldest first.
//
// An entry ends with a 32-bit head, and its position is the position of that word.
//
//   bits   a placement      a patch
//   0-11   its slot         the low corner of the box around its cells
//   12     0                1
//   13     hidden           hidden
//   14-31  its two codes    whether it has cuts, and its box's high corner
//
// A placement is just its head. A patch has two words before it, which are its body.
//
// Undoing changes nothing that was recorded. An undo that covers all of an entry's box *hides* it,
// and one that covers part of the box adds a *cut*. A cell of an entry *stands* unless the entry is
// hidden or the cell is in a cut. A cell shows the latest entry where it stands, or else the
// terrain.

import ./mask { Cuboid, Mask, Slot, cell_count }
import ./patch { Patch }
import ./planes { Code }

const patch_bit: u32 = 1 << 12
const hidden_bit: u32 = 1 << 13
const cut_bit: u32 = 1 << 14
const corner_shift = 20
const before_shift = 14
const after_shift = 23
const patch_words = 3

// A placement only has room for codes below this. Others are recorded as patches of one cell.
pub const placement_limit = 1 << 9

pub type Head { bits: u32 }

pub fn Head.is_patch(self) -> Bool { @bits & patch_bit != 0 }
pub fn Head.is_hidden(self) -> Bool { @bits & hidden_bit != 0 }
pub fn Head.has_cuts(self) -> Bool { @is_patch() and @bits & cut_bit != 0 }

pub fn Head.words(self) -> Size {
  if @is_patch() { patch_words } else { 1 }
}

// These three are for a placement.
pub fn Head.slot(self) -> Slot { Int(@bits) % cell_count }
pub fn Head.before(self) -> Code { Code((@bits >> before_shift) % placement_limit) }
pub fn Head.after(self) -> Code { Code(@bits >> after_shift) }

// Returns the low and high corners of the box around the entry's cells.
pub fn Head.corners(self) -> (Slot, Slot) {
  (@slot(), if @is_patch() { Int(@bits >> corner_shift) } else { @slot() })
}

pub fn Head.is_one_cell(self) -> Bool { @corners().1 == @slot() }

pub inline fn Head.bounds(self) -> Cuboid {
  (low, high) = @corners()
  Cuboid.between(low, high)
}

// The corners of a box of an entry's cells that an undo has left out.
data Cut { entry: Size, low: u16, high: u16 }

fn cut_of(entry: Size, cuboid: Cuboid) -> Cut {
  (low, high) = cuboid.corners()
  Cut { entry, low: u16(low), high: u16(high) }
}

// What undos have left behind, which most journals don't need. Cuts are in the order of their
// entries.
data Scars { stale_end: Size = 0, cuts: List<Cut> = [] }

pub type Journal { words: List<u32> = [], scars: Box<Scars>? = none }

// The bytes of a Journal itself, of its Scars, and of a Cut with its share of the list's spare
// room.
const journal_size = 32
const scars_size = 32
const cut_size = 24

pub fn Journal.new() -> Journal { Journal {} }

// One more than the position of the last entry.
pub fn Journal.end(self) -> Size { @words.size }

// The bytes that it takes, including room that it has reserved.
pub fn Journal.allocated(self) -> Size {
  if @words.is_empty() { return 0 }
  extra = if @scars is some(scars) { scars_size + cut_size * scars.cuts.size } else { 0 }
  journal_size + 4 * capacity_for(@words.size) + extra
}

// From this position on, each entry's old blocks are what lies under it now. Before it, an undo or
// a reversal may have changed that.
pub fn Journal.stale_end(self) -> Size { @scars?.stale_end else 0 }

// Rounds up to three binary digits. Left to itself a list would double, and half of history could
// be empty space.
inline fn capacity_for(words: Size) -> Size {
  spare = (1 << max(u64(words).bit_width() - 3, 2)) - 1
  (words + spare) & ~spare
}

inline fn Journal.make_room(edit self, more: Size) {
  @words.reserve_exact(capacity_for(@words.size + more) - @words.size)
}

// Returns the new entry's position.
pub inline fn Journal.add_placement(edit self, slot: Slot, before: Code, after: Code) -> Size {
  require before < placement_limit, after < placement_limit

  @make_room(1)
  @words.push(u32(slot) | u32(before) << before_shift | u32(after) << after_shift)
  @words.size - 1
}

// Returns the new entry's position.
pub fn Journal.add_patch(edit self, patch: Patch) -> Size {
  Patch { bounds, body } = patch
  (low, high) = bounds.corners()
  @make_room(patch_words)
  @words.extend([u32.wrap(body), u32(body >> 32), u32(low) | patch_bit | u32(high) << corner_shift])
  @words.size - 1
}

pub inline fn Journal.prefetch(self, entry: Int) { @words.prefetch(entry) }
pub inline fn Journal.head(self, entry: Size) -> Head { Head { bits: @words[entry] } }

pub inline fn Journal.patch(self, entry: Size) -> Patch {
  Patch {
    bounds: @head(entry).bounds(),
    body: u64(@words[entry - 2]) | u64(@words[entry - 1]) << 32,
  }
}

// Returns the last entry in start..end that's a patch, or a placement on one of some cells.
pub inline fn Journal.find_last(self, start: Size, end: Size, cells: Mask) -> Size? {
  found = try @words[start..end].find_last_where(bits => {
    head = Head { bits }
    head.is_patch() or cells.has(head.slot())
  })

  start + found
}

// Marks the cells that some entries have in a cuboid as undone. The oldest entry comes first.
pub fn Journal.leave_out(edit self, entries: [Size], cuboid: Cuboid) {
  @disturb(entries)
  for entry in entries {
    bounds = @head(entry).bounds()
    if cuboid.covers(bounds) {
      @words[entry] |= hidden_bit
    } else if cuboid.meets(bounds) {
      @add_cut(cut_of(entry, cuboid))
    }
  }
}

// Takes back a call of `leave_out`. Where that hid an entry, no other undo may still be hiding it.
pub fn Journal.bring_back(edit self, entries: [Size], cuboid: Cuboid) {
  @disturb(entries)
  for entry in entries {
    bounds = @head(entry).bounds()
    if cuboid.covers(bounds) {
      @words[entry] &= ~hidden_bit
    } else if cuboid.meets(bounds) {
      @remove_cut(cut_of(entry, cuboid))
    }
  }
}

// Notes that the entries after these may now lie on something else.
fn Journal.disturb(edit self, entries: [Size]) {
  end = @end()
  if entries.first() is some(first) and first + 1 < end {
    @edit_scars((edit scars) => { scars.stale_end = end })
  }
}

inline fn Journal.edit_scars(edit self, change: fn(edit Scars)) {
  if @scars is none { @scars = Box.of(Scars {}) }
  if edit @scars is some(scars) { change(edit scars) }
}

fn Journal.all_cuts(self) -> [Cut] {
  if @scars is some(scars) { scars.cuts[..] } else { [] }
}

// Returns where an entry's cuts start and end in the list.
fn Journal.find_cuts(self, entry: Size) -> (Size, Size) {
  cuts = @all_cuts()
  (cuts.partition_point(cut => cut.entry < entry), cuts.partition_point(cut => cut.entry <= entry))
}

fn Journal.add_cut(edit self, cut: Cut) {
  (_, end) = @find_cuts(cut.entry)
  @edit_scars((edit scars) => scars.cuts.insert(end, cut))
  @words[cut.entry] |= cut_bit
}

fn Journal.remove_cut(edit self, cut: Cut) {
  (start, end) = @find_cuts(cut.entry)
  found = @all_cuts()[start..end].find_last(cut) else panic("the undo made this cut")
  @edit_scars((edit scars) => { scars.cuts.remove(start + found) })
  if end - start == 1 { @words[cut.entry] &= ~cut_bit }
  if @all_cuts().is_empty() and @stale_end() == 0 { @scars = none }
}

// Removes from some cells those that are in one of an entry's cuts.
pub simd fn Journal.remove_cut_cells(self, entry: Size, edit cells: Mask) {
  (start, end) = @find_cuts(entry)
  for cut in @all_cuts()[start..end] { cells.remove_all(Cuboid.between(cut.low, cut.high).mask()) }
}
