// Lets a sweep skip the stretches of a long journal where undone entries have piled up.
//
// The journal is cut into *pages*, by the positions of its entries. For each whole page that's
// mostly undone, an outline has the cells where the rest of its entries may stand. Other pages are
// taken to stand anywhere, since most of the time that they cost isn't for undone work.
//
// core/shortcuts.stet says when a chunk has one.

import ./cut { Choice, Direction }
import ./footprint
import ./history { Turn }
import ./journal { Journal }
import ./mask { Mask, Slot }
import ./patch { Store }
import ./space { ChunkKey }
import ./spreads { Spread, Spreads }

// In words of the journal.
pub const page_size = 1024

pub type Outline {
  // How many words of each page are hidden or cut, or were cut once. The first page isn't counted,
  // since it may have been marked before the journal had an outline.
  undone: List<Size> = [0],

  // These are only brought up to date when a page is mostly undone. A patch can straddle two pages,
  // so `ends` has where the last entry of each one ends.
  ends: List<Size> = [],
  pages: Spreads = Spreads.new(),
}

// It's true of a journal, except that some entries may have come back.
pub spec fn Outline.is_of(self, journal: Journal, except: [Size]) -> Bool {
  @has_ends_of(journal) and every at: Size { except.has(at) or @covers(journal, at) }
}

spec fn Outline.covers(self, journal: Journal, at: Int) -> Bool {
  if @pages.items.get(at / page_size) is some(spread) {
    is_covered(at, spread, journal)
  } else {
    true
  }
}

spec fn Outline.has_ends_of(self, journal: Journal) -> Bool {
  @pages.items.size == @ends.size
    and @ends.size * page_size <= journal.end()
    and every page in 0..@ends.size { is_end_of(page, @ends[page], journal) }
}

spec fn is_end_of(page: Int, end: Int, journal: Journal) -> Bool {
  0 <= end <= (page + 1) * page_size
    and journal.is_boundary(end)
    and every at in end..(page + 1) * page_size { not journal.entries.has(at) }
}

spec fn is_covered(at: Int, spread: Spread, journal: Journal) -> Bool {
  every slot: Slot { spread.has(slot) or not journal.may_stand(at, slot) }
}

// No entry of some pages that miss some cells may stand there.
proof fn misses_pages(outline: Outline, journal: Journal, first: Size, last: Size, cells: Mask) {
  require outline.is_of(journal, []), first <= last < outline.ends.size
  require every page in first..last + 1 { outline.pages.items[page].misses(cells) }
  claim journal.skips_nothing_standing(none, outline.start_of(first), (last + 1) * page_size, cells)

  prove every at in first * page_size..(last + 1) * page_size {
    outline.covers(journal, at) and outline.pages.items[at / page_size].misses(cells)
  }
}

// An outline stays true if nothing may stand anywhere new in the pages that it has.
pub proof fn stays_true(outline: Outline, before: Journal, after: Journal, except: [Size]) {
  require outline.is_of(before, []), before.end() <= after.end()
  require every at in 0..before.end() { after.entries.has(at) == before.entries.has(at) }
  require every at in 0..before.end() {
    every slot: Slot {
      except.has(at) or before.may_stand(at, slot) or not after.may_stand(at, slot)
    }
  }

  claim outline.is_of(after, except)
}

pub fn Outline.new() -> Outline {
  claim every journal: Journal { result.is_of(journal, []) }

  Outline {}
}

fn Outline.start_of(self, page: Size) -> Size {
  if page == 0 { 0 } else { @ends[page - 1] }
}

// Gives the answer that `Journal.find_unhidden` would, or an earlier entry if that one can't stand
// in any of the cells.
pub inline fn Outline.find_unhidden(
  self,
  journal: Journal,
  start: Size,
  end: Size,
  cells: Mask,
) -> Size? {
  proved require @is_of(journal, []) and journal.is_boundary(end)
  claim journal.skips_nothing_standing(result, start, end, cells)

  var at = end
  while at > start {
    invariant 0 <= at <= end
      and journal.is_boundary(at)
      and journal.skips_nothing_standing(none, max(start, at), end, cells)
    decreases at

    page = min((at - 1) / page_size, @ends.size)
    stop = if page < @ends.size { @pages.skip(page + 1, cells) } else { page + 1 }
    next = @start_of(min(stop, page))
    if next >= at { panic("a page starts before its entries") }
    if stop <= page {
      proof misses_pages(self, journal, stop, page, cells)
    } else if journal.find_unhidden(max(start, next), at, cells) is some(entry) {
      return entry
    }

    at = next
  }

  none
}

// Marks a journal as `Journal.mark` does, and keeps the outline true of it. Returns whether one of
// the pages that it looked at is mostly undone.
pub fn Outline.mark(
  edit self,
  edit journal: Journal,
  store: Store,
  choice: Choice,
  direction: Direction,
  key: ProofOnly<ChunkKey>,
  turn: ProofOnly<Turn>,
) -> Bool {
  proved require journal.can_mark(choice, direction, key, turn)
  proved require journal.is_in(store) and @is_of(journal, [])
  claim journal.is_marked(key, turn.after()) and journal.is_disturbed(old journal, choice.entries)
  claim @is_of(journal, [])

  for entry in choice.entries {
    if is_counted(journal, entry) { @undone[entry / page_size] -= journal.head(entry).words() }
  }

  journal.mark(choice, direction, key, turn)
  @update(journal, store, choice.entries)
}

// Says whether an entry's words are among those in `undone`.
inline fn is_counted(journal: Journal, entry: Size) -> Bool {
  entry >= page_size and journal.is_hidden_or_notched(entry)
}

// Counts some entries again. Then it looks at their pages, and at the one that was being filled
// last time, and returns whether one of those is mostly undone.
fn Outline.update(edit self, journal: Journal, store: Store, entries: [Size]) -> Bool {
  proved require journal.is_in(store) and @is_of(journal, entries)
  claim @is_of(journal, [])

  var changed: List<Size> = [@undone.size - 1]
  @undone.grow_to(journal.end() / page_size + 1, 0)
  for done, entry in entries {
    invariant every at in entries[..done] { changed.has(at / page_size) }

    page = entry / page_size
    if changed.last() != page { changed.push(page) }
    if is_counted(journal, entry) { @undone[page] += journal.head(entry).words() }
  }

  var has_pile = false
  for done, page in changed {
    invariant @has_ends_of(journal)
    invariant every at: Size { changed[done..].has(at / page_size) or @covers(journal, at) }

    if 2 * @undone[page] >= page_size and page < journal.end() / page_size {
      has_pile = true
      @add_pages(journal)
      @pages.put(page, spread_of(journal, store, @start_of(page), @ends[page]))
    } else if page < @ends.size and @pages.items[page] is not :anywhere {
      @pages.put(page, :anywhere)
    }
  }

  has_pile
}

// Adds the pages that the journal has filled, as standing anywhere.
fn Outline.add_pages(edit self, journal: Journal) {
  proved require @has_ends_of(journal)
  claim @has_ends_of(journal) and @ends.size == journal.end() / page_size and @undone == old @undone
  claim every at: Size { @covers(journal, at) or not (old self).covers(journal, at) }

  for end in ends_from(@ends.size, journal) {
    @pages.put(@ends.size, :anywhere)
    @ends.push(end)
  }
}

// Returns the ends of the whole pages from one on. A journal can only be read backward.
fn ends_from(first: Size, journal: Journal) -> List<Size> {
  require first * page_size <= journal.end()
  claim first + result.size == journal.end() / page_size
  claim every i in 0..result.size { is_end_of(first + i, result[i], journal) }

  var ends = List.filled(journal.end() / page_size - first, Size(0)), at = journal.end()
  for i in reverse 0..ends.size {
    invariant at >= 0
      and journal.is_boundary(at)
      and every later in at..(first + i) * page_size { not journal.entries.has(later) }

    limit = (first + i + 1) * page_size
    while at > limit {
      invariant at >= 0
        and journal.is_boundary(at)
        and every later in at..limit { not journal.entries.has(later) }
      decreases at

      at = journal.start_of(at - 1)
    }

    ends[i] = at
  }

  ends
}

simd fn spread_of(journal: Journal, store: Store, start: Size, end: Size) -> Spread {
  proved require journal.is_in(store) and journal.is_boundary(end)
  claim every at in start..end { is_covered(at, result, journal) }

  every_cell = Mask.full()
  var cells = Mask {}, at = end
  while journal.find_unhidden(start, at, every_cell) is some(entry) {
    invariant every later in at..end {
      every slot: Slot { cells.has(slot) or not journal.may_stand(later, slot) }
    }

    decreases at

    journal.add_cells_of(entry, store, edit cells)
    at = journal.start_of(entry)
  }

  Spread.of(cells)
}

// The bytes of its two lists themselves.
const lists_size = 48

// The bytes that it takes, including room that it has reserved.
pub fn Outline.allocated(self) -> Size {
  lists_size
    + footprint.of_list(@undone.size, 8)
    + footprint.of_list(@ends.size, 8)
    + @pages.allocated()
}
