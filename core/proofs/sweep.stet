// What a sweep knows at each point, and why each entry that it meets keeps that true.

part of sweep

// An undo or a reversal in one chunk. While it's swept, the journal is marked without that undo.
spec data Task { chunk: Chunk, turn: Turn, box: Cuboid }

spec fn Task.marked(self) -> Replay { @chunk.replay(@turn.others) }
spec fn Task.target(self) -> Replay { @chunk.replay(@turn.after()) }
spec fn Task.end(self) -> Int { @chunk.journal.end() }
spec fn Task.is_held(self, slot: Slot) -> Bool { @marked().is_held_by(@turn.undo, @end(), slot) }

spec fn Task.is_chosen(self, at: Int) -> Bool {
  @chunk.journal.entries.get(at) is some(entry) and history.chooses(@turn.undo, entry.origin)
}

// It doesn't matter whether a hidden entry is taken to be chosen.
spec fn Task.tells_chosen(self, at: Int, is_chosen: Bool) -> Bool {
  @chunk.journal.is_hidden(at) or is_chosen == @is_chosen(at)
}

spec fn is_first_chosen(task: Task, start: Int) -> Bool {
  0 <= start <= task.end() and every at in 0..start { task.tells_chosen(at, false) }
}

spec fn Sweep.is_ready(self, task: Task) -> Bool {
  task.chunk.has_sound_history(task.turn.others)
    and (every slot: Slot {
      task.box.has(slot) == history.reaches(task.turn.undo, task.chunk.key, slot)
    })
    and @box == task.box
    and task.chunk.journal.keeps_cuts_in(@cuts, task.box)
    and @codes.planes.size >= max(task.chunk.kinds.width(), 1)
}

spec fn Sweep.is_for(self, task: Task, journal: Journal, store: Store) -> Bool {
  identical(journal, task.chunk.journal) and task.chunk.is_in(store) and @is_ready(task)
}

spec fn Sweep.wants_inside(self, box: Cuboid) -> Bool {
  every slot: Slot { box.has(slot) or not @wanted.has(slot) }
}

spec fn has_wanted(
  journal: Journal,
  entries: [Size],
  start: Size?,
  wanted: Mask,
  box: Cuboid,
) -> Bool {
  (start is none or start is some(first) and first <= journal.end() and journal.is_boundary(first))
    and every at in entries {
      journal.is_hidden(at)
        or start is some(first) and first <= at and every slot: Slot {
          wanted.has(slot) or not (journal.may_stand(at, slot) and box.has(slot))
        }
    }
}

spec fn Sweep.has_found_codes(self, task: Task) -> Bool {
  every slot: Slot {
    not @found.has(slot) or @codes.get(slot) == task.target().code(task.end(), slot)
  }
}

// The entries from a position on have been met.
spec fn Sweep.is_swept_to(self, at: Int, task: Task) -> Bool {
  0 <= at <= task.end()
    and @wanted.includes(@held)
    and @wants_inside(task.box)
    and @has_found_codes(task)
    and (every slot: Slot { @knows_cell(slot, at, task) })
    and task.chunk.journal.are_newest_first(@passed)
    and (every entry in @passed { entry >= at })
    and every slot: Slot {
      every entry in at..task.marked().top(task.end(), slot) + 1 {
        not (@held.has(slot) and task.marked().stands(entry, slot)) or @passed.has(entry)
      }
    }
}

spec fn Sweep.knows_cell(self, slot: Slot, at: Int, task: Task) -> Bool {
  if not @wanted.has(slot) { return @found.has(slot) == task.is_held(slot) }
  not @found.has(slot)
    and task.target().top(task.end(), slot) < at
    and if @held.has(slot) { task.is_held(slot) } else { task.marked().top(task.end(), slot) < at }
}

proof fn passes_over(sweep: Sweep, start: Int, end: Int, task: Task) {
  require sweep.is_swept_to(end, task), 0 <= start <= end
  require every at in start..end {
    every slot: Slot {
      not (sweep.wanted.has(slot) and task.chunk.journal.may_stand(at, slot))
    }
  }

  require sweep.is_ready(task)
  claim sweep.is_swept_to(start, task)

  history.one_more_undo(task.turn, task.chunk.key)
  hidden_or_notched_is_left_out(task.chunk.journal, task.chunk.key, task.turn.others)
}

proof fn tells_standing(sweep: Sweep, at: Size, task: Task) {
  spec journal = task.chunk.journal

  require sweep.is_ready(task), journal.entries.has(at)

  claim every slot: Slot {
    if task.box.has(slot) {
      task.marked().stands(at, slot)
        == (task.marked().touches(at, slot)
          and not journal.is_hidden(at)
          and not (journal.entries[at].body is not none and journal.is_cut(at, slot)))
    }
  }

  marks_tell(journal, at, task.chunk.key, task.turn.others)
}

proof fn has_room(sweep: Sweep, at: Size, cells: Mask, task: Task) {
  spec entries = task.chunk.journal.entries

  require sweep.is_ready(task), entries.has(at), entries[at].change.cells.includes(cells)

  claim sweep.codes.can_take(entries[at].change.before, cells)
    and sweep.codes.can_take(entries[at].change.after, cells)

  planes.has_room(sweep.codes, task.chunk.kinds.width())
}

// What meeting an entry does, a cell at a time.
spec fn Sweep.has_met(
  self,
  before: Sweep,
  at: Size,
  is_chosen: Bool,
  stands: Bool,
  task: Task,
) -> Bool {
  (every slot: Slot {
    is_standing = before.wanted.has(slot) and task.marked().stands(at, slot)
    is_held = before.held.has(slot) or is_standing and is_chosen
    is_taken = is_standing and stands
    @wanted.has(slot) == (before.wanted.has(slot) and not is_taken)
      and @held.has(slot) == (is_held and not is_taken)
      and @found.has(slot) == (before.found.has(slot) or is_held and is_taken)
      and @codes.get(slot)
        == if is_held and is_taken {
          task.marked().entries[at].change.after.get(slot)
        } else {
          before.codes.get(slot)
        }
  })
    and (@passed == before.passed + [at]
      or @passed == before.passed
        and every slot: Slot { not (@held.has(slot) and task.marked().stands(at, slot)) })
}

proof fn meets_entry(before: Sweep, after: Sweep, at: Size, is_chosen: Bool, task: Task) {
  require before.is_ready(task),
    before.is_swept_to(at + 1, task),
    task.chunk.journal.entries.has(at)
  require task.tells_chosen(at, is_chosen),
    after.has_met(before, at, is_chosen, not is_chosen or task.turn.is_reversal, task)
  claim after.is_swept_to(at, task)

  history.one_more_undo(task.turn, task.chunk.key)
  hidden_or_notched_is_left_out(task.chunk.journal, task.chunk.key, task.turn.others)
  prove every slot: Slot {
    if task.box.has(slot) {
      task.target().stands(at, slot)
        == (task.marked().stands(at, slot) and (not is_chosen or task.turn.is_reversal))
    }
  }

  prove every slot: Slot {
    before.knows_cell(slot, at + 1, task) and after.knows_cell(slot, at, task)
  }

  prove after.has_found_codes(task)
}

// Once the chosen entries have been met, each of the player's cells is found or held. If the sweep
// has got to the start of the journal, nothing stands in a held cell, so it should show its
// terrain.
proof fn ends_sweep(sweep: Sweep, start: Int, task: Task) {
  require sweep.is_ready(task), sweep.is_swept_to(start, task), is_first_chosen(task, start)
  claim every slot: Slot {
    (sweep.found.has(slot) or sweep.held.has(slot)) == task.is_held(slot)
  }

  claim every slot: Slot {
    if start == 0 and sweep.held.has(slot) {
      task.chunk.is_built(slot) and task.target().code(task.end(), slot) == task.chunk.terrain[slot]
    }
  }

  hidden_or_notched_is_left_out(task.chunk.journal, task.chunk.key, task.turn.others)
  prove every slot: Slot { sweep.knows_cell(slot, start, task) }
}

// The first of the passed entries that touched a held cell has the old code that it should show.
proof fn old_codes_serve(sweep: Sweep, left: Mask, codes: Planes, start: Int, task: Task) {
  require sweep.is_ready(task), sweep.is_swept_to(start, task), is_first_chosen(task, start)
  require start >= task.chunk.journal.stale_end()
  require task.chunk.has_read_old(sweep.passed, 0, sweep.held, sweep.codes, left, codes)
  claim every slot: Slot {
    codes.get(slot)
      == if sweep.held.has(slot) {
        task.target().code(task.end(), slot)
      } else {
        sweep.codes.get(slot)
      }
  } by {
    if sweep.held.has(slot) {
      is_passed(sweep, start, slot, task)
      prove not left.has(slot)
      prove every i in 0..sweep.passed.size {
        if task.chunk.touches(sweep.passed[i], slot) and every j in i + 1..sweep.passed.size {
          not task.chunk.touches(sweep.passed[j], slot)
        } {
          task.marked().entries[sweep.passed[i]].change.before.get(slot)
            == task.target().code(task.end(), slot)
        }
      } by {
        old_code_serves(sweep, start, sweep.passed[i], slot, task)
      }
    }
  }
}

// The entry that made a cell held was passed.
proof fn is_passed(sweep: Sweep, start: Int, slot: Slot, task: Task) {
  spec top = task.marked().top(task.end(), slot)

  require sweep.is_ready(task), sweep.is_swept_to(start, task), is_first_chosen(task, start)
  require sweep.held.has(slot)

  claim top >= start and sweep.passed.has(top) and task.chunk.touches(top, slot)

  hidden_or_notched_is_left_out(task.chunk.journal, task.chunk.key, task.turn.others)
  prove sweep.knows_cell(slot, start, task)
}

proof fn old_code_serves(sweep: Sweep, start: Int, at: Int, slot: Slot, task: Task) {
  spec marked = task.marked()

  require sweep.is_ready(task), sweep.is_swept_to(start, task), is_first_chosen(task, start)
  require at >= start >= task.chunk.journal.stale_end(),
    sweep.held.has(slot),
    marked.touches(at, slot)
  require every i in 0..sweep.passed.size {
    sweep.passed[i] >= at or not marked.touches(sweep.passed[i], slot)
  }

  claim marked.entries[at].change.before.get(slot) == task.target().code(task.end(), slot)

  history.one_more_undo(task.turn, task.chunk.key)
  hidden_or_notched_is_left_out(task.chunk.journal, task.chunk.key, task.turn.others)
  is_passed(sweep, start, slot, task)
  prove sweep.knows_cell(slot, start, task)
  prove every earlier in start..at { not marked.stands(earlier, slot) }
  unfold task.chunk.has_true_old_codes(task.turn.others)
  history.same_top(marked, at, task.target(), task.end(), slot)
}
