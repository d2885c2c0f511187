// The history of one chunk: an entry for each edit that touched it, oldest first.
//
// An entry ends with a 32-bit head, and its position is the position of that word.
//
//   bits   a placement      a patch
//   0-11   its slot         the low corner of the box around its cells
//   12     0                1
//   13     hidden           hidden
//   14-31  its two codes    its box's high corner
//
// A placement is just its head. A patch has two words before it, which are its body.
//
// Undoing changes nothing that was recorded. An undo that covers all of an entry's box *hides* it.
// If it covers only part of some boxes, it leaves one *cut* for them all. A cell of an
// entry *stands* unless the entry is hidden or the cell is in a cut that chose it. A cell shows the
// latest entry where it stands, or else the terrain.

import leb128
import ./footprint
import ./history { Entry, Origin, Turn, Undos }
import ./mask { Cuboid, Mask, Slot, cell_count }

part proofs/journal

import ./bundled_cuts { BundledCuts }
import ./cut { Choice, Cut, Notch }
import ./omission { Omission, Stamp, UndoId }
import ./patch { Edit, Patch, Store }
import ./planes { Code }
import ./reader { Reader }
import ./space { ChunkKey }

const patch_bit: u32 = 1 << 12
const hidden_bit: u32 = 1 << 13
const corner_shift = 20
const before_shift = 14
const after_shift = 23
const patch_words = 3

// A placement only has room for codes below this. Others are recorded as patches of one cell.
pub const placement_limit = 1 << 9

pub type Head { bits: u32 }

pub fn Head.is_patch(self) -> Bool { @bits & patch_bit != 0 }
pub fn Head.is_hidden(self) -> Bool { @bits & hidden_bit != 0 }

pub fn Head.words(self) -> Size {
  if @is_patch() { patch_words } else { 1 }
}

// These three are for a placement.
pub fn Head.slot(self) -> Slot { Int(@bits) % cell_count }
pub fn Head.before(self) -> Code { Code((@bits >> before_shift) % placement_limit) }
pub fn Head.after(self) -> Code { Code(@bits >> after_shift) }

// Returns the low and high corners of the box around the entry's cells.
pub fn Head.corners(self) -> (Slot, Slot) {
  (@slot(), if @is_patch() { Int(@bits >> corner_shift) } else { @slot() })
}

pub fn Head.is_one_cell(self) -> Bool { @corners().1 == @slot() }

pub inline fn Head.bounds(self) -> Cuboid {
  (low, high) = @corners()
  Cuboid.between(low, high)
}

// What undos have left behind, which most journals don't need. An entry that a cut has gone through
// has a notch here, which says what other cuts choose it. So the two grow with the number of
// undos plus the number of entries, and not with one times the other.
data Scars { stale_end: Size = 0, cuts: List<Cut> = [], notches: Map<Size, Notch> = Map() }

pub type Journal {
  words: List<u32> = [],
  scars: Box<Scars>? = none,

  // What was recorded, by position.
  pub readonly entries: ProofOnly<SpecMap<Int, Entry>> = proof_only(SpecMap<Int, Entry>()),
}
  claim every at: Int {
    if @entries.get(at) is some(entry) { is_written(@words, @entries, at, entry) }
  }
  claim @words.is_empty() or @entries.has(@words.size - 1)

// The bytes of a Journal itself, of its Scars, of a Cut, and of a position with its Notch.
const journal_size = 32
const scars_size = 96
const cut_size = 48
const notch_size = 32

pub fn Journal.new() -> Journal {
  claim result.end() == 0 and every key: ChunkKey {
    every undos: Undos { result.is_marked(key, undos) }
  }

  Journal {}
}

// One more than the position of the last entry.
pub fn Journal.end(self) -> Size { @words.size }

// The bytes that it takes, including room that it has reserved.
pub fn Journal.allocated(self) -> Size {
  if @words.is_empty() { return 0 }
  journal_size + 4 * capacity_for(@words.size) + (@scars?.allocated() else 0)
}

fn Scars.allocated(self) -> Size {
  scars_size + footprint.of_list(@cuts.size, cut_size) + footprint.of_map(@notches.size, notch_size)
}

// From this position on, each entry's old blocks are what lies under it now. Before it, an undo or
// a reversal may have changed that.
pub fn Journal.stale_end(self) -> Size { @scars?.stale_end else 0 }

// Rounds up to three binary digits. Left to itself a list would double, and half of history could
// be empty space.
inline fn capacity_for(words: Size) -> Size {
  spare = (1 << max(u64(words).bit_width() - 3, 2)) - 1
  (words + spare) & ~spare
}

inline fn make_room(edit words: List<u32>, more: Size) {
  words.reserve_exact(capacity_for(words.size + more) - words.size)
}

// Returns the new entry's position.
pub inline fn Journal.add_placement(
  edit self,
  slot: Slot,
  before: Code,
  after: Code,
  entry: ProofOnly<Entry>,
) -> Size {
  require before < placement_limit, after < placement_limit
  proved require is_placement(entry, slot, before, after)
  claim @has_added(old self, result, entry)

  make_room(edit @words, 1)
  bits = u32(slot) | u32(before) << before_shift | u32(after) << after_shift
  spec head = Head { bits }
  prove not head.is_patch()
    and not head.is_hidden()
    and head.slot() == slot
    and head.before() == before
    and head.after() == after
  @words.push(bits)
  @entries = proof_only(@entries.with_entry(@words.size - 1, entry))
  @words.size - 1
}

// Returns the new entry's position.
pub fn Journal.add_patch(edit self, patch: Patch, entry: ProofOnly<Entry>) -> Size {
  proved require entry.bounds == patch.bounds
    and entry.body == patch.body
    and is_inside_bounds(entry)
  claim @has_added(old self, result, entry)

  Patch { bounds, body } = patch
  (low, high) = bounds.corners()
  make_room(edit @words, patch_words)
  bits = u32(low) | patch_bit | u32(high) << corner_shift
  @words.extend([u32.wrap(body), u32(body >> 32), bits])
  @entries = proof_only(@entries.with_entry(@words.size - 1, entry))
  @words.size - 1
}

pub inline fn Journal.prefetch(self, entry: Int) { @words.prefetch(entry) }
pub inline fn Journal.head(self, entry: Size) -> Head { Head { bits: @words[entry] } }

pub inline fn Journal.patch(self, entry: Size) -> Patch {
  claim if @entries.get(entry) is some(written) and written.body is some(body) {
    result == Patch { bounds: written.bounds, body }
  }

  Patch {
    bounds: @head(entry).bounds(),
    body: u64(@words[entry - 2]) | u64(@words[entry - 1]) << 32,
  }
}

// Adds to a mask the cells where an entry that isn't hidden may stand.
pub inline fn Journal.add_cells_of(self, entry: Size, store: Store, edit cells: Mask) {
  proved require @is_in(store) and @entries.has(entry)
  claim every slot: Slot {
    cells.has(slot) or not ((old cells).has(slot) or @may_stand(entry, slot))
  }

  head = @head(entry)
  if head.is_one_cell() { return cells.add(head.slot()) }
  var own = store.cells(@patch(entry), proof_only(@entries[entry].change))
  if @scars?.notches.get(entry) is some(notch) and notch.has_box() {
    own.remove_all(notch.cuboid().mask())
  }

  cells.add_all(own)
}

// Returns the last entry in start..end that's a patch, or a placement on one of some cells.
pub inline fn Journal.find_last(self, start: Size, end: Size, cells: Mask) -> Size? {
  proved require @is_boundary(end)
  claim if result is some(at) {
    start <= at < end and @entries.has(at) and (@head(at).is_patch() or cells.has(@head(at).slot()))
  }

  claim every at in (result else start - 1) + 1..end {
    if @entries.get(at) is some(entry) {
      every slot: Slot { not (cells.has(slot) and entry.change.cells.has(slot)) }
    }
  }

  found = try @words[start..end].find_last_where(bits => {
    head = Head { bits }
    head.is_patch() or cells.has(head.slot())
  })

  proof follows_placements(self, start + found, end)
  start + found
}

// Does the same, but passes over the entries that are hidden.
pub inline fn Journal.find_unhidden(self, start: Size, end: Size, cells: Mask) -> Size? {
  proved require @is_boundary(end)
  claim @is_last_unhidden(result, start, end, cells)

  var at = end
  while at > start {
    invariant 0 <= at <= end and @is_boundary(at) and @is_last_unhidden(none, at, end, cells)
    decreases at

    // With a branch for each size, reading the next head doesn't have to wait for this one.
    head = @head(at - 1)
    if head.is_patch() {
      if not head.is_hidden() { return at - 1 }
      at -= patch_words
    } else {
      if cells.has(head.slot()) and not head.is_hidden() { return at - 1 }
      at -= 1
    }
  }

  none
}

// Returns the entries in start..end that may have touched some cells, newest first.
pub fn Journal.entries_on(self, start: Size, end: Size, cells: Mask) -> List<Size> {
  proved require @is_boundary(end)
  claim @are_newest_first(result) and every at in result { start <= at < end }
  claim every at in start..end {
    every slot: Slot {
      result.has(at) or not (cells.has(slot) and @touches(at, slot))
    }
  }

  var found = List<Size>(), at = end
  while start < at and @find_last(start, at, cells) is some(entry) {
    invariant 0 <= at <= end and @is_boundary(at)
    invariant every later in at..end {
      every slot: Slot {
        found.has(later) or not (cells.has(slot) and @touches(later, slot))
      }
    }

    decreases at

    found.push(entry)
    at = entry + 1 - @head(entry).words()
  }

  found
}

// Marks the cells that an undo chose as undone.
pub fn Journal.leave_out(
  edit self,
  choice: Choice,
  key: ProofOnly<ChunkKey>,
  turn: ProofOnly<Turn>,
) {
  proved require not turn.is_reversal
    and @is_choice(choice, key, turn)
    and @is_marked(key, turn.others)
  claim @is_marked(key, turn.all) and @is_disturbed(old self, choice.entries)
  claim @stands_within(old self, choice.entries)

  @disturb(choice.entries)
  @set_hidden(choice.entries, choice.cut.cuboid(), true)
  @add_cut(choice)
  proof marks_undo(old self, self, choice, key, turn)
}

// Takes back a call of `leave_out`. Where that hid an entry, no other undo may still be hiding it.
pub fn Journal.bring_back(
  edit self,
  choice: Choice,
  key: ProofOnly<ChunkKey>,
  turn: ProofOnly<Turn>,
) {
  proved require turn.is_reversal and @is_choice(choice, key, turn) and @is_marked(key, turn.all)
  claim @is_marked(key, turn.others) and @is_disturbed(old self, choice.entries)
  claim @stands_within(old self, choice.entries)

  @disturb(choice.entries)
  @set_hidden(choice.entries, choice.cut.cuboid(), false)
  @remove_cut(choice.cut.undo, choice.entries)
  proof marks_reversal(old self, self, choice, key, turn)
}

// Notes that the entries after these may now lie on something else.
fn Journal.disturb(edit self, entries: [Size]) {
  claim @is_disturbed(old self, entries) and @words == old @words and @has_cuts_of(old self)

  end = @end()
  if entries.first() is some(first) and first + 1 < end {
    @edit_scars((edit scars) => { scars.stale_end = end })
  }
}

// Notes that any entry so far may have old blocks that aren't what lies under it.
pub fn Journal.make_stale(edit self) {
  claim @is_disturbed(old self, []) and @stale_end() == @end() and @stands_within(old self, [])
  claim every key: ChunkKey {
    every undos: Undos {
      @is_marked(key, undos) or not (old self).is_marked(key, undos)
    }
  }

  end = @end()
  @edit_scars((edit scars) => { scars.stale_end = end })
}

// Hides or shows those of some entries whose boxes are all inside a cuboid.
fn Journal.set_hidden(edit self, entries: [Size], cuboid: Cuboid, is_hidden: Bool) {
  proved require every at in entries { @entries.has(at) }
  claim @is_disturbed(old self, [])
    and @has_cuts_of(old self)
    and @stale_end() == (old self).stale_end()
  claim @has_set_hidden(old self, entries, cuboid, is_hidden)

  for done, entry in entries {
    invariant @has_set_hidden(old self, entries[..done], cuboid, is_hidden)

    if not cuboid.covers(@head(entry).bounds()) { continue }
    @words[entry] = with_hidden(@words[entry], is_hidden)
  }
}

fn with_hidden(bits: u32, is_hidden: Bool) -> u32 {
  spec was = Head { bits }
  spec now = Head { bits: result }
  claim now.is_hidden() == is_hidden
    and now.is_patch() == was.is_patch()
    and now.corners() == was.corners()
  claim now.slot() == was.slot() and now.before() == was.before() and now.after() == was.after()

  if is_hidden { bits | hidden_bit } else { bits & ~hidden_bit }
}

// Keeps an undo's cut, if it goes through one of its entries.
fn Journal.add_cut(edit self, choice: Choice) {
  proved require every pair in choice.stamps {
    @entries.get(pair.0) is some(entry) and entry.origin.stamp == pair.1
  }

  claim @words == old @words
    and identical(@entries, old @entries)
    and @stale_end() == (old self).stale_end()
  claim @has_stamped(old self, choice, choice.stamps.size)
  claim @cuts()
    == if (old self).needs_cut(choice, choice.stamps.size) {
      (old self).cuts() + [choice.cut]
    } else {
      (old self).cuts()
    }

  cuboid = choice.cut.cuboid()
  var needs_cut = false
  for done, (entry, stamp) in choice.stamps {
    invariant @cuts() == (old self).cuts() and @has_stamped(old self, choice, done)
    invariant needs_cut == (old self).needs_cut(choice, done)

    bounds = @head(entry).bounds()
    if cuboid.covers(bounds) or not cuboid.meets(bounds) { continue }
    @edit_scars((edit scars) => {
      if scars.notches.get(entry)?.has_box() != true {
        scars.notches[entry] = Notch.new(stamp, choice.cut)
      }
    })

    needs_cut = true
  }

  if needs_cut { @edit_scars((edit scars) => scars.cuts.push(choice.cut)) }
}

// The notches go with the last cut.
fn Journal.remove_cut(edit self, undo: UndoId, entries: [Size]) {
  claim @words == old @words
    and identical(@entries, old @entries)
    and @stale_end() == (old self).stale_end()
  claim @has_removed_cut(old self, undo, entries)

  edit scars = @scars else return
  scars.cuts.retain(cut => cut.undo != undo)
  if scars.cuts.is_empty() {
    @scars = if scars.stale_end == 0 { none } else { Box.of(Scars { stale_end: scars.stale_end }) }
  } else {
    for done, entry in entries {
      invariant every at: Size {
        is_forgotten_if(entries[..done].has(at), scars.notches.get(at), (old self).notch(at), undo)
      }

      if edit scars.notches.get(entry) is some(notch) { notch.forget(undo) }
    }
  }
}

inline fn Journal.edit_scars(edit self, change: fn(edit Scars)) {
  if @scars is none { @scars = Box.of(Scars {}) }
  if edit @scars is some(scars) { change(edit scars) }
}

// Returns the cuts that reach into a cuboid.
fn Journal.cuts_in(self, cuboid: Cuboid) -> BundledCuts {
  claim @are_cuts_in(result.all, cuboid)

  BundledCuts.new(@scars?.cuts.filter(cut => cut.cuboid().meets(cuboid)) else [])
}

// Removes from some of an entry's cells, which are all in a cuboid, those that a cut leaves out.
// `cuts` keeps those that reach into the cuboid, from when they're first needed.
pub simd fn Journal.remove_cut_cells(
  self,
  entry: Size,
  cuboid: Cuboid,
  edit cuts: BundledCuts?,
  edit cells: Mask,
) {
  proved require @keeps_cuts_in(cuts, cuboid)
    and every slot: Slot { cuboid.has(slot) or not cells.has(slot) }
  claim @keeps_cuts_in(cuts, cuboid)
  claim every slot: Slot {
    cells.has(slot) == ((old cells).has(slot) and not @is_cut(entry, slot))
  }

  notch = @scars?.notches.get(entry) else return
  if notch.has_box() { cells.remove_all(notch.cuboid().mask()) }
  if cells.is_empty() { return }
  if cuts is none { cuts = @cuts_in(cuboid) }
  if edit cuts is some(kept) { kept.remove_cells(entry, notch.stamp(), edit cells) }
}

// Says whether an entry's notch leaves out all of a cuboid.
pub inline fn Journal.is_cut_all_over(self, entry: Size, cuboid: Cuboid) -> Bool {
  claim every slot: Slot { not (result and cuboid.has(slot)) or @is_cut(entry, slot) }

  @scars?.notches.get(entry) is some(notch) and notch.has_box() and notch.cuboid().covers(cuboid)
}

// Says whether an entry is hidden or has been cut.
pub inline fn Journal.is_undone(self, entry: Size) -> Bool {
  head = @head(entry)
  head.is_hidden() or head.is_patch() and @scars?.notches.has(entry) == true
}

// Appends its words to a full save. A load makes the marks again from the undos.
pub fn Journal.put_saved(self, edit out: List<u8>) {
  leb128.put(edit out, u64(@words.size))
  out.put_le32s(@words, bits => bits)
}

// A journal as a full save has it. Nothing is proved of its entries.
pub type SavedJournal { words: [u8] }

pub fn read_saved(edit reader: Reader) -> SavedJournal {
  SavedJournal { words: reader.bytes(4 * reader.size()) }
}

pub fn SavedJournal.end(self) -> Size { @words.size / 4 }

pub inline fn SavedJournal.head(self, entry: Size) -> Head {
  Head { bits: @words.load_le32(4 * entry) }
}

pub inline fn SavedJournal.patch(self, entry: Size) -> Patch {
  Patch { bounds: @head(entry).bounds(), body: @words.load_le64(4 * (entry - 2)) }
}

// Returns the positions of its entries, newest first.
pub fn SavedJournal.entries(self) -> List<Size> {
  var found = List<Size>(), end = @end()
  while end > 0 {
    decreases end

    found.push(end - 1)
    end -= @head(end - 1).words()
  }

  found
}
