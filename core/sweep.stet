// Works out what an undo or a reversal does to one chunk, by sweeping its journal from the end.
//
// The sweep starts with the cells that the chosen entries touched. A later entry that stands takes
// its cells away, and the sweep ends as soon as none are left. A cell that a chosen entry still has
// is *held*, until the sweep finds what it should show.

part proofs/sweep

import ./bundled_cuts { BundledCuts }
import ./chunk { Chunk }
import ./cut { Choice, Direction }
import ./ground
import ./head { Head }
import ./history { Replay, Turn }
import ./journal { Journal, hidden_or_notched_is_left_out, is_rising, marks_tell }
import ./mask { Cuboid, Mask, Slot }
import ./patch { Edit, Store }
import ./planes { Planes }

pub type Sweep {
  // The cells that may change, and their new codes.
  pub readonly found: Mask = Mask {},
  pub readonly codes: Planes = Planes.all(0),

  // The cells that are still being looked for, and those of them that are held.
  wanted: Mask = Mask {},
  held: Mask = Mask {},

  // The entries that touched a held cell but don't stand there, newest first. None is hidden.
  passed: List<Size> = [],

  // The undo's box, and the cuts that reach into it, if they've been needed.
  box: Cuboid = Cuboid.between(0, 0),
  cuts: BundledCuts? = none,
}

pub fn Sweep.new() -> Sweep { Sweep {} }

// An undo is swept before its entries are left out, and a reversal after they're brought back.
pub simd fn Sweep.run(
  edit self,
  chunk: Chunk,
  store: Store,
  choice: Choice,
  direction: Direction,
  turn: ProofOnly<Turn>,
) {
  spec end = chunk.journal.end()
  proved require chunk.is_in(store) and chunk.has_sound_history(turn.others)
  proved require chunk.journal.is_choice(choice, chunk.key, turn)
    and turn.is_reversal == (direction is :reversal)

  // It finds just the cells that are still the player's, and what a replay gives each of them.
  claim every slot: Slot {
    @found.has(slot) == chunk.replay(turn.others).is_held_by(turn.undo, end, slot)
  }

  claim every slot: Slot {
    not @found.has(slot) or @codes.get(slot) == chunk.replay(turn.after()).code(end, slot)
  }

  task: ProofOnly<Task> = proof_only(Task { chunk, turn, box: choice.cut.box() })
  proof hidden_or_notched_is_left_out(chunk.journal, chunk.key, turn.others)
  (@found, @held) = (Mask {}, Mask {})
  @passed.clear()
  start = @want_chosen(chunk.journal, store, choice) else return
  (@box, @cuts) = (choice.cut.cuboid(), none)
  @codes.reuse(chunk.kinds.width())
  prove is_first_chosen(task, start)
  @sweep(chunk, store, start, chunk.journal.end(), choice.entries, direction, task)

  // A held cell goes back to the old block of the first entry that was passed there. If that may be
  // stale, the sweep goes on. A cell that it leaves held then goes back to its terrain.
  @wanted = @held
  is_stale = start < chunk.journal.stale_end()
  if is_stale { @sweep(chunk, store, 0, start, [], direction, task) }
  proof ends_sweep(self, if is_stale { 0 } else { start }, task)
  if @held.is_empty() { return }
  spec swept = self
  @found.add_all(@held)
  if is_stale {
    ground.read_terrain(chunk, store, edit @held, edit @codes, proof_only(turn.others))
  } else {
    chunk.read_old(store, @passed, edit @held, edit @codes)
    proof old_codes_serve(swept, @held, @codes, start, task)
  }
}

// Starts with the cells that the chosen entries may have. Returns where the first of those starts.
inline fn Sweep.want_chosen(edit self, journal: Journal, store: Store, choice: Choice) -> Size? {
  proved require journal.is_in(store)
    and is_rising(choice.entries)
    and every at in choice.entries { journal.entries.has(at) }
  claim identical(self, Sweep { ..old self, wanted: @wanted })
    and every slot: Slot { choice.cut.box().has(slot) or not @wanted.has(slot) }
  claim has_wanted(journal, choice.entries, result, @wanted, choice.cut.box())

  var touched = Mask {}, start: Size? = none
  for done, entry in reverse choice.entries {
    invariant has_wanted(journal, choice.entries[done..], start, touched, choice.cut.box())

    head = journal.head(entry)
    if head.is_hidden() { continue }
    start = head.start(entry)
    journal.add_cells_of(entry, store, edit touched)
  }

  @wanted = touched.common(choice.cut.cuboid().mask())
  start
}

// Goes back through the entries in start..end, until no cell is wanted.
simd fn Sweep.sweep(
  edit self,
  chunk: Chunk,
  store: Store,
  start: Size,
  end: Size,
  chosen: [Size],
  direction: Direction,
  task: ProofOnly<Task>,
) {
  spec journal = chunk.journal
  proved require identical(chunk, task.chunk)
  proved require @is_for(task, journal, store) and task.turn.is_reversal == (direction is :reversal)
  proved require start <= end
    and journal.is_boundary(start)
    and journal.is_boundary(end)
    and is_rising(chosen)
  proved require every at in start..end {
    not journal.entries.has(at) or task.tells_chosen(at, chosen.has(at))
  }

  proved require @is_swept_to(end, task)
  claim @is_for(task, journal, store) and @is_swept_to(start, task)
  claim terminates

  var at = end, chosen_left = chosen.size
  while not @wanted.is_empty() and chunk.find_unhidden(start, at, @wanted) is some(entry) {
    invariant @is_for(task, journal, store) and @is_swept_to(at, task)
    invariant start <= at <= end and journal.is_boundary(at)
    invariant 0 <= chosen_left <= chosen.size
      and every i in chosen_left..chosen.size { chosen[i] >= at }
    decreases at

    proof passes_over(self, entry + 1, at, task)
    while chosen_left > 0 and chosen[chosen_left - 1] > entry { chosen_left -= 1 }

    is_chosen = chosen_left > 0 and chosen[chosen_left - 1] == entry
    stands = not is_chosen or direction is :reversal
    head = chunk.journal.head(entry)
    spec before = self
    if head.is_patch() {
      @meet_patch(chunk.journal, store, entry, is_chosen, stands, task)
    } else {
      @meet_placement(head, entry, is_chosen, stands, task)
    }

    proof meets_entry(before, self, entry, is_chosen, task)
    at = head.start(entry)
    proof passes_over(self, at, entry, task)
  }

  proof passes_over(self, start, at, task)
}

// `stands` is false if the entry is about to be left out.
inline fn Sweep.meet_placement(
  edit self,
  head: Head,
  entry: Size,
  is_chosen: Bool,
  stands: Bool,
  task: ProofOnly<Task>,
) {
  proved require @is_ready(task) and task.chunk.journal.entries.has(entry)
  proved require head == task.chunk.journal.head(entry)
    and not head.is_patch()
    and not head.is_hidden()
    and @wanted.has(head.slot())
  proved require @wanted.includes(@held) and @wants_inside(task.box)
  claim @is_ready(task) and @has_met(old self, entry, is_chosen, stands, task)

  proof tells_standing(self, entry, task)
  slot = head.slot()
  if is_chosen { @held.add(slot) }
  if not stands {
    if @held.has(slot) { @passed.push(entry) }
    return
  }

  @wanted.remove(slot)
  if @held.has(slot) {
    @held.remove(slot)
    @found.add(slot)
    @codes.swap(slot, head.after())
  }
}

inline fn Sweep.meet_patch(
  edit self,
  journal: Journal,
  store: Store,
  entry: Size,
  is_chosen: Bool,
  stands: Bool,
  task: ProofOnly<Task>,
) {
  proved require @is_for(task, journal, store)
    and journal.entries.has(entry)
    and journal.head(entry).is_patch()
    and not journal.is_hidden(entry)
  proved require @wanted.includes(@held) and @wants_inside(task.box)
  claim @is_ready(task) and @has_met(old self, entry, is_chosen, stands, task)

  made: ProofOnly<Edit> = proof_only(journal.entries[entry].change)
  proof tells_standing(self, entry, task)
  head = journal.head(entry)
  if head.is_one_cell() and not @wanted.has(head.slot()) { return }
  if journal.is_cut_all_over(entry, @box) { return }
  patch = journal.patch(entry)
  if patch.bounds.mask().common(@wanted).is_empty() { return }
  touched = store.cells(patch, made)
  var standing = touched.common(@wanted)
  journal.remove_cut_cells(entry, @box, edit @cuts, edit standing)
  prove every slot: Slot {
    standing.has(slot) == (@wanted.has(slot) and task.marked().stands(entry, slot))
  }

  if is_chosen { @held.add_all(standing) }
  if stands {
    shown = standing.common(@held)
    proof has_room(self, entry, shown, task)
    if not shown.is_empty() { store.unpack_new(patch, touched, shown, edit @codes, made) }
    @found.add_all(shown)
    @held.remove_all(standing)
    @wanted.remove_all(standing)
  }

  if not touched.common(@held).is_empty() { @passed.push(entry) }
}
