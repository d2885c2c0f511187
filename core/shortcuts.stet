// What keeps a chunk's undone entries from holding up a sweep. The shortcuts change no answer. They
// come from the journal, and aren't saved.
//
// Only `Chunk.mark` changes them, so that edits pay nothing for them:
// - A chunk gains an *outline* (core/outline.stet) at the first undo or reversal that finds its
//   journal longer than a page. From then on the outline marks the journal, and so stays true of
//   it.
// - It gains a *ground* (core/ground.stet) once one of the outline's pages is mostly undone. Each
//   later undo or reversal extends that to the journal's end.
//
// It never loses either. Each only speaks of the entries that it has seen, so later edits leave it
// true. So does new terrain, which can't go under an entry. `keeps_shortcuts` proves both.

part of chunk

pub data Shortcuts { outline: Outline = Outline.new(), ground: Box<Ground>? = none }

pub spec fn Chunk.has_true_shortcuts(self) -> Bool {
  opaque

  own = @shortcuts else return true
  own.outline.is_of(@journal, []) and if own.ground is some(kept) { kept.is_of(self) } else { true }
}

// Marks what an undo chose as undone, or takes that back for a reversal. No cell is changed.
pub fn Chunk.mark(
  edit self,
  store: Store,
  choice: Choice,
  direction: Direction,
  turn: ProofOnly<Turn>,
) {
  proved require @is_in(store)
    and @has_sound_history(turn.before())
    and @journal.is_choice(choice, @key, turn)
  proved require turn.is_reversal == (direction is :reversal)
  claim @has_sound_history(turn.after())
    and @has_past_of(old self)
    and identical(@codes, old @codes)

  if @shortcuts is none and @journal.end() > page_size { @shortcuts = Box.of(Shortcuts {}) }
  key: ProofOnly<ChunkKey> = proof_only(@key)
  var needs_ground = false
  if edit @shortcuts is some(own) {
    has_pile = own.outline.mark(edit @journal, store, choice, direction, key, turn)
    needs_ground = has_pile or own.ground is not none
  } else {
    @journal.mark(choice, direction, key, turn)
  }

  proof keeps_old_codes(old self, self, choice.entries, turn)
  if not needs_ground { return }
  kept = ground.under(self, store, proof_only(turn.after()))
  if edit @shortcuts is some(own) { own.ground = Box.of(kept) }
}

// Goes back through start..end to an entry that isn't hidden and may have touched one of some
// cells. It passes over none that may stand there.
pub inline fn Chunk.find_unhidden(self, start: Size, end: Size, cells: Mask) -> Size? {
  proved require @has_true_shortcuts() and @journal.is_boundary(end)
  claim @journal.skips_nothing_standing(result, start, end, cells)

  own = @shortcuts else return @journal.find_unhidden(start, end, cells)
  own.outline.find_unhidden(@journal, start, end, cells)
}

// The bytes of `ground` itself, which is a pointer.
const ground_field_size = 8

// The bytes that they take, including room that they have reserved.
fn Shortcuts.allocated(self) -> Size {
  @outline.allocated() + ground_field_size + (@ground?.allocated() else 0)
}
