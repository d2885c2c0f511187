// How a journal's words hold its entries, and how its marks stand for the undos.

part of journal

// An entry starts or ends at a position.
pub spec fn Journal.is_boundary(self, at: Int) -> Bool { at == 0 or @entries.has(at - 1) }

pub spec fn is_inside_bounds(entry: Entry) -> Bool {
  every slot: Slot { entry.bounds.has(slot) or not entry.change.cells.has(slot) }
}

pub spec fn is_placement(entry: Entry, slot: Slot, before: Code, after: Code) -> Bool {
  entry.body is none
    and entry.bounds.corners() == (slot, slot)
    and (every other: Slot {
      entry.change.cells.has(other) == (other == slot)
        and entry.bounds.has(other) == (other == slot)
    })
    and entry.change.before.get(slot) == before
    and entry.change.after.get(slot) == after
}

spec fn is_written(words: [u32], entries: SpecMap<Int, Entry>, at: Int, entry: Entry) -> Bool {
  if not (0 <= at < words.size) { return false }
  head = Head { bits: words[at] }
  start = at + 1 - head.words()
  (start == 0 or start > 0 and entries.has(start - 1))
    and head.corners() == entry.bounds.corners()
    and is_inside_bounds(entry)
    and if head.is_patch() {
      not entries.has(at - 1)
        and not entries.has(at - 2)
        and entry.body == (u64(words[at - 2]) | u64(words[at - 1]) << 32)
    } else {
      is_placement(entry, head.slot(), head.before(), head.after())
    }
}

// Going back over placements leads to another entry, and never into a patch's body.
proof fn follows_placements(journal: Journal, at: Int, end: Int) {
  require 0 <= at < end, journal.entries.has(end - 1)
  require every later in at + 1..end { not Head { bits: journal.words[later] }.is_patch() }
  decreases end
  claim journal.entries.has(at)

  if at < end - 1 { follows_placements(journal, at, end - 1) }
}

spec fn Journal.cuts(self) -> [Cut] {
  if @scars is some(scars) { scars.cuts } else { [] }
}

spec fn Journal.notch(self, at: Size) -> Notch? { (try @scars).notches.get(at) }
spec fn Journal.stamp(self, at: Size) -> Stamp? { (try @notch(at)).stamp() }
spec fn Journal.first_cut(self, at: Size) -> FirstCut? { (try @notch(at)).first_cut() }

spec fn Journal.is_in_notch(self, at: Size, slot: Slot) -> Bool {
  @first_cut(at) is some(first) and first.box.has(slot)
}

// An entry touched a cell, and it takes a look at the cuts to say whether it's left out there.
pub spec fn Journal.may_stand(self, at: Int, slot: Slot) -> Bool {
  0 <= at < @end() and @touches(at, slot) and not @is_hidden(at) and not @is_in_notch(at, slot)
}

pub spec fn Journal.is_hidden(self, at: Int) -> Bool {
  0 <= at < @words.size and Head { bits: @words[at] }.is_hidden()
}

// Its patches unpack to what was recorded.
pub spec fn Journal.is_in(self, store: Store) -> Bool {
  every at: Int {
    if @entries.get(at) is some(entry) and entry.body is some(body) {
      store.has(Patch { bounds: entry.bounds, body }, entry.change)
    }
  }
}

pub proof fn stays_in(own: Journal, before: Store, after: Store) {
  require own.is_in(before), after.extends(before)
  claim own.is_in(after)

  prove every at: Int {
    if own.entries.get(at) is some(entry) and entry.body is some(body) {
      after.has_body(body, entry.change)
    }
  } by {
    if own.entries.get(at) is some(entry) and entry.body is some(body) {
      patch.keeps_edit(before, after, body, entry.change)
    }
  }
}

pub spec fn Journal.touches(self, at: Int, slot: Slot) -> Bool {
  @entries.get(at) is some(entry) and entry.change.cells.has(slot)
}

pub spec fn Journal.are_newest_first(self, entries: [Size]) -> Bool {
  every i in 0..entries.size {
    @entries.has(entries[i]) and every j in 0..i { entries[j] > entries[i] }
  }
}

// A search for some cells in start..end has passed over nothing that could stand there.
pub spec fn Journal.skips_nothing_standing(
  self,
  found: Size?,
  start: Int,
  end: Int,
  cells: Mask,
) -> Bool {
  (found is none
      or found is some(at)
        and start <= at < end
        and @entries.has(at)
        and not @is_hidden(at)
        and (@head(at).is_patch() or cells.has(@head(at).slot())))
    and every at in (found else start - 1) + 1..end {
      every slot: Slot { not (cells.has(slot) and @may_stand(at, slot)) }
    }
}

spec fn Journal.has_cuts_of(self, other: Journal) -> Bool {
  @cuts() == other.cuts() and every at: Size { identical(@notch(at), other.notch(at)) }
}

// It's an earlier journal with one more entry.
pub spec fn Journal.has_added(self, before: Journal, at: Int, entry: Entry) -> Bool {
  before.end() <= at
    and at == @end() - 1
    and identical(@entries, before.entries.with_entry(at, entry))
    and before.words.is_prefix_of(@words)
    and not @is_hidden(at)
    and identical(@scars, before.scars)
}

// That entry has an origin and an edit.
pub spec fn Journal.has_recorded(
  self,
  before: Journal,
  at: Int,
  origin: Origin,
  change: Edit,
) -> Bool {
  @entries.get(at) is some(entry)
    and entry.origin == origin
    and entry.change == change
    and @has_added(before, at, entry)
}

pub spec fn edit_of_cell(slot: Slot, before: Code, after: Code) -> Edit {
  Edit {
    cells: Cuboid.between(slot, slot).mask(),
    before: Planes.all(before),
    after: Planes.all(after),
  }
}

// It has an earlier journal's entries, and those after the first of some are taken to be stale.
pub spec fn Journal.is_disturbed(self, before: Journal, entries: [Size]) -> Bool {
  identical(@entries, before.entries)
    and @end() == before.end()
    and (@stale_end() == @end()
      or @stale_end() == before.stale_end() and (entries.is_empty() or entries[0] + 1 >= @end()))
}

// The marks say just what some undos do.
pub spec fn Journal.is_marked(self, key: ChunkKey, undos: Undos) -> Bool {
  opaque

  (every at: Size {
    if @entries.get(at) is some(entry) {
      @is_hidden(at) == history.is_hidden(undos, key, entry)
    } else {
      @stamp(at) is none
    }
  })
    and (every at: Size {
      @stamp(at) is none or @stamp(at) == @entries.get(at)?.origin.stamp
    })
    and (every cut in @cuts() {
      undos.get(cut.undo) is some(undo) and @is_cut_of(cut, key, undo) and @has_crossed(key, undo)
    })
    and (every at: Size { @has_true_notch(at, key, undos) })
    and every id: UndoId {
      every at: Size {
        if undos.get(id) is some(undo)
            and @entries.get(at) is some(entry)
            and crosses(undo, key, entry) {
          @stamp(at) is not none and any cut in @cuts() { cut.undo == id }
        }
      }
    }
}

// A notch's box is that of an undo that's in force, and that cuts its entry.
spec fn Journal.has_true_notch(self, at: Size, key: ChunkKey, undos: Undos) -> Bool {
  if @first_cut(at) is some(first) {
    @entries.get(at) is some(entry)
      and undos.get(first.undo) is some(undo)
      and history.chooses(undo, entry.origin)
      and not history.hides(undo, key, entry)
      and (every slot: Slot { first.box.has(slot) == history.reaches(undo, key, slot) })
      and any cut in @cuts() { cut.undo == first.undo }
  } else {
    true
  }
}

spec fn crosses(undo: Omission, key: ChunkKey, entry: Entry) -> Bool {
  history.chooses(undo, entry.origin)
    and not history.hides(undo, key, entry)
    and any slot: Slot { entry.bounds.has(slot) and history.reaches(undo, key, slot) }
}

spec fn Journal.has_crossed(self, key: ChunkKey, undo: Omission) -> Bool {
  (any slot: Slot { history.reaches(undo, key, slot) }) and any at: Size {
    @entries.get(at) is some(entry)
      and history.chooses(undo, entry.origin)
      and not history.hides(undo, key, entry)
  }
}

spec fn Journal.is_cut_of(self, cut: Cut, key: ChunkKey, undo: Omission) -> Bool {
  cut.end <= @end()
    and (every slot: Slot { cut.box().has(slot) == history.reaches(undo, key, slot) })
    and every at: Size {
      if @entries.get(at) is some(entry) {
        cut.chooses(at, entry.origin.stamp) == history.chooses(undo, entry.origin)
      }
    }
}

// A choice has the box and the entries that an undo or its reversal has to deal with here.
pub spec fn Journal.is_choice(self, choice: Choice, key: ChunkKey, turn: Turn) -> Bool {
  choice.cut.undo == turn.undo.undo
    and (every slot: Slot {
      choice.cut.box().has(slot) == history.reaches(turn.undo, key, slot)
    })
    and (turn.is_reversal or @is_cut_of(choice.cut, key, turn.undo))
    and is_rising(choice.entries)
    and (every at in choice.entries { @entries.get(at) is some(entry) and turn.picks(key, entry) })
    and (every at: Size {
      if @entries.get(at) is some(entry) and turn.picks(key, entry) { choice.entries.has(at) }
    })
    and (every pair in choice.stamps {
      @entries.get(pair.0) is some(entry)
        and entry.origin.stamp == pair.1
        and turn.picks(key, entry)
    })
    and every at in choice.entries {
      @entries[at].body is none or any pair in choice.stamps { pair.0 == at }
    }
}

pub spec fn Journal.can_mark(
  self,
  choice: Choice,
  direction: Direction,
  key: ChunkKey,
  turn: Turn,
) -> Bool {
  turn.is_reversal == (direction is :reversal)
    and @is_choice(choice, key, turn)
    and @is_marked(key, turn.before())
}

pub spec fn is_rising(entries: [Size]) -> Bool {
  every i in 0..entries.size {
    every j in 0..i { entries[j] < entries[i] }
  }
}

spec fn Journal.has_set_hidden(
  self,
  before: Journal,
  entries: [Size],
  cuboid: Cuboid,
  is_hidden: Bool,
) -> Bool {
  every at: Size {
    if @entries.get(at) is some(entry) {
      @is_hidden(at)
        == if entries.has(at) and cuboid.covers(entry.bounds) {
          is_hidden
        } else {
          before.is_hidden(at)
        }
    }
  }
}

spec fn Journal.is_crossed(self, at: Size, cuboid: Cuboid) -> Bool {
  @entries.get(at) is some(entry) and not cuboid.covers(entry.bounds) and cuboid.meets(entry.bounds)
}

spec fn Journal.needs_cut(self, choice: Choice, count: Int) -> Bool {
  any i in 0..min(count, choice.stamps.size) { @is_crossed(choice.stamps[i].0, choice.cut.box()) }
}

// The notches are the earlier ones and true new ones, and the entries that a choice crosses have
// one.
spec fn Journal.has_notched(self, before: Journal, choice: Choice, count: Int) -> Bool {
  (every at: Size {
    identical(@notch(at), before.notch(at))
      or @entries.get(at) is some(entry)
        and identical(@notch(at), some(Notch.new(entry.origin.stamp, choice.cut)))
        and before.is_crossed(at, choice.cut.box())
        and any i in 0..min(count, choice.stamps.size) { choice.stamps[i].0 == at }
  })
    and every i in 0..min(count, choice.stamps.size) {
      not before.is_crossed(choice.stamps[i].0, choice.cut.box())
        or @stamp(choice.stamps[i].0) is not none
    }
}

spec fn Journal.has_removed_cut(self, before: Journal, undo: UndoId, entries: [Size]) -> Bool {
  (every cut in @cuts() { cut.undo != undo and before.cuts().has(cut) })
    and (every cut in before.cuts() { cut.undo == undo or @cuts().has(cut) })
    and every at: Size {
      @cuts().is_empty() and @notch(at) is none
        or is_forgotten_if(entries.has(at), @notch(at), before.notch(at), undo)
    }
}

// A notch is as it was, but has lost its box if its turn has come and the box was an undo's.
spec fn is_forgotten_if(has_had_turn: Bool, now: Notch?, was: Notch?, undo: UndoId) -> Bool {
  if has_had_turn and was is some(earlier) and earlier.first_cut()?.undo == undo {
    now is some(later) and later.stamp() == earlier.stamp() and later.first_cut() is none
  } else {
    identical(now, was)
  }
}

// No entry may stand anywhere new, apart from some.
pub spec fn Journal.stands_within(self, before: Journal, entries: [Size]) -> Bool {
  every at: Size {
    every slot: Slot {
      entries.has(at) or before.may_stand(at, slot) or not @may_stand(at, slot)
    }
  }
}

proof fn marks_undo(before: Journal, after: Journal, choice: Choice, key: ChunkKey, turn: Turn) {
  require not turn.is_reversal,
    before.is_choice(choice, key, turn),
    before.is_marked(key, turn.others)
  require after.is_disturbed(before, choice.entries),
    after.has_set_hidden(before, choice.entries, choice.cut.box(), true)
  require after.has_notched(before, choice, choice.stamps.size)
  require after.cuts()
    == if before.needs_cut(choice, choice.stamps.size) {
      before.cuts() + [choice.cut]
    } else {
      before.cuts()
    }

  claim after.is_marked(key, turn.all) and after.stands_within(before, choice.entries)

  unfold before.is_marked(key, turn.others)
  history.one_more_undo(turn, key)
  prove history.reaches(turn.undo, key, choice.cut.box().corners().0)
  prove not before.needs_cut(choice, choice.stamps.size) or after.has_crossed(key, turn.undo)
  prove every at: Size {
    if before.entries.get(at) is some(entry) {
      after.is_hidden(at) == history.is_hidden(turn.all, key, entry)
    }
  }

  prove every at: Size {
    if before.entries.get(at) is some(entry) and crosses(turn.undo, key, entry) {
      entry.body is not none
        and before.is_crossed(at, choice.cut.box())
        and after.stamp(at) is not none
        and before.needs_cut(choice, choice.stamps.size)
    }
  }
}

proof fn marks_reversal(
  before: Journal,
  after: Journal,
  choice: Choice,
  key: ChunkKey,
  turn: Turn,
) {
  require turn.is_reversal, before.is_choice(choice, key, turn), before.is_marked(key, turn.all)
  require after.is_disturbed(before, choice.entries),
    after.has_set_hidden(before, choice.entries, choice.cut.box(), false)
  require after.has_removed_cut(before, turn.undo.undo, choice.entries)
  claim after.is_marked(key, turn.others) and after.stands_within(before, choice.entries)

  unfold before.is_marked(key, turn.all)
  history.one_more_undo(turn, key)
  prove every at: Size {
    if before.entries.get(at) is some(entry) {
      after.is_hidden(at) == history.is_hidden(turn.others, key, entry)
    }
  }

  prove every id: UndoId {
    not turn.others.has(id) or turn.all.get(id) == turn.others.get(id)
  }
}

// A turn that picks nothing in a chunk doesn't need to change its marks.
pub proof fn marks_stay(journal: Journal, key: ChunkKey, turn: Turn) {
  require journal.is_marked(key, turn.before()), journal.is_passed_by(key, turn)
  claim journal.is_marked(key, turn.after())

  history.one_more_undo(turn, key)
  prove every at: Size {
    if journal.entries.get(at) is some(entry) { entry.bounds.has(entry.bounds.corners().0) }
  }

  prove every id: UndoId {
    not turn.others.has(id) or turn.all.get(id) == turn.others.get(id)
  }
}

pub spec fn Journal.is_passed_by(self, key: ChunkKey, turn: Turn) -> Bool {
  (every slot: Slot { not history.reaches(turn.undo, key, slot) }) or every at: Size {
    if @entries.get(at) is some(entry) { not turn.picks(key, entry) }
  }
}

// A new entry, which no undo has chosen, needs no marks.
pub proof fn marks_skip_new_entry(
  before: Journal,
  after: Journal,
  at: Size,
  entry: Entry,
  key: ChunkKey,
  undos: Undos,
) {
  require before.is_marked(key, undos),
    after.has_added(before, at, entry),
    history.is_new(entry.origin, undos)
  claim after.is_marked(key, undos)

  unfold before.is_marked(key, undos)
  unfold after.is_marked(key, undos)
}

spec fn Journal.are_cuts_in(self, cuts: [Cut], cuboid: Cuboid) -> Bool {
  (every cut in cuts { @cuts().has(cut) })
    and every cut in @cuts() { cuts.has(cut) or not cut.box().meets(cuboid) }
}

pub spec fn Journal.keeps_cuts_in(self, cuts: BundledCuts?, cuboid: Cuboid) -> Bool {
  if cuts is some(kept) { @are_cuts_in(kept.all, cuboid) } else { true }
}

pub spec fn Journal.is_cut(self, at: Size, slot: Slot) -> Bool {
  @is_in_notch(at, slot)
    or @stamp(at) is some(stamp) and bundled_cuts.leaves_out(@cuts(), at, stamp, slot)
}

// A placement is left out just if its entry is hidden or it's in a cut.
pub proof fn marks_tell(journal: Journal, at: Size, key: ChunkKey, undos: Undos) {
  require journal.is_marked(key, undos), journal.entries.has(at)

  spec entry = journal.entries[at]
  claim every slot: Slot {
    if entry.change.cells.has(slot) {
      history.is_left_out(undos, key, entry.origin, slot)
        == (journal.is_hidden(at) or entry.body is not none and journal.is_cut(at, slot))
    }
  }

  unfold journal.is_marked(key, undos)
}

pub proof fn hidden_or_notched_is_left_out(journal: Journal, key: ChunkKey, undos: Undos) {
  require journal.is_marked(key, undos)
  claim every at: Size {
    if journal.entries.get(at) is some(entry) {
      journal.is_hidden(at) == history.is_hidden(undos, key, entry)
    }
  }

  claim every at: Size {
    every slot: Slot {
      if journal.entries.get(at) is some(entry)
          and not journal.may_stand(at, slot)
          and entry.change.cells.has(slot) {
        history.is_left_out(undos, key, entry.origin, slot)
      }
    }
  }
}
