// The undos that are in force, which are those that have been made and haven't been reversed.

part proofs/ledger

import leb128
import ./footprint
import ./history { Undos }
import ./omission { Omission, Selection, UndoId }
import ./reader { Reader }
import ./trail { Period, Player }

// An undo that can still be reversed.
pub data ListedUndo {
  id: UndoId,
  selection: Selection,

  // The count that it returned when it was made. It's none if the undo came from a full save of
  // format 1, which didn't keep that.
  count: Size?,
}

// What's kept under an undo's id: whom it chose, and the count that it's listed with.
data Receipt { player: Player, count: Size? }

pub type Ledger {
  // The undos by the player that each one chose, oldest first. Each has a receipt.
  omissions: Map<Player, List<Omission>> = Map(),
  receipts: Map<UndoId, Receipt> = Map(),

  // Every id below this has been used up, even if its undo has been reversed.
  pub readonly ids_used: Size = 0,

  // The undos by their ids.
  pub readonly undos: ProofOnly<Undos> = proof_only(SpecMap<UndoId, Omission>()),
}
  claim are_filed(@undos, @omissions, @receipts)
  claim every id: UndoId {
    if @undos.get(id) is some(undo) { undo.undo == id and Int(id) < @ids_used }
  }

// What a list says of an undo, if it's in force.
pub spec fn Ledger.listing(self, id: UndoId) -> ListedUndo? {
  ListedUndo { id, selection: (try @undos.get(id)).selection, count: (try @receipts.get(id)).count }
}

// Each item is its undo's, and they're newest first, so none is there twice.
pub spec fn Ledger.is_list(self, items: [ListedUndo]) -> Bool {
  every i in 0..items.size {
    @listing(items[i].id) == items[i] and every j in 0..i { Int(items[j].id) > Int(items[i].id) }
  }
}

pub fn Ledger.new() -> Ledger {
  claim result.ids_used == 0 and every id: UndoId { not result.undos.has(id) }

  Ledger {}
}

// Puts an undo in force, with the count that it returned.
pub fn Ledger.add(edit self, added: Omission, count: Size?) {
  proved require Int(added.undo) >= @ids_used
  claim identical(@undos, (old @undos).with_entry(added.undo, added))
    and @ids_used == Int(added.undo) + 1
  claim @listing(added.undo) == ListedUndo { id: added.undo, selection: added.selection, count }
  claim every id: UndoId { id == added.undo or @listing(id) == (old self).listing(id) }

  @omissions.get_or_insert(added.selection.player, []).push(added)
  @receipts[added.undo] = Receipt { player: added.selection.player, count }
  @ids_used = Int(added.undo) + 1
  @undos = proof_only(@undos.with_entry(added.undo, added))
}

// Takes an undo out of force and returns it, unless it wasn't in force.
pub fn Ledger.remove(edit self, id: UndoId) -> Omission? {
  claim result == (old @undos).get(id) and @ids_used == old @ids_used
  claim if result is none {
    identical(self, old self)
  } else {
    identical(@undos, (old @undos).without(id))
  }

  claim every other: UndoId { other == id or @listing(other) == (old self).listing(other) }

  player = try @receipts.get(id)?.player
  @receipts.swap_remove(id)
  edit own = @omissions[player]
  removed = own.remove(
    own.find_last_where(other => other.undo == id) else panic("the undo chose this player")
  )
  if own.is_empty() { @omissions.swap_remove(player) }
  @undos = proof_only(@undos.without(id))
  removed
}

// Uses up the ids below a count. A load needs that, since the last undos may have been reversed.
pub fn Ledger.skip_ids(edit self, count: Size) {
  claim identical(@undos, old @undos)

  if count < @ids_used { panic("a save's count of ids includes its undos") }
  @ids_used = count
}

// Returns those of a player's undos whose periods meet one.
pub fn Ledger.during(self, player: Player, period: Period) -> List<Omission> {
  claim every undo in result {
    @undos.get(undo.undo) == undo and undo.selection.player == player
  }

  claim every id: UndoId {
    if @undos.get(id) is some(undo) and undo.selection.player == player {
      result.has(undo) or not undo.selection.period.meets(period)
    }
  }

  @omissions.get(player)?.filter(other => other.selection.period.meets(period)) else []
}

pub fn Ledger.list(self) -> List<ListedUndo> {
  claim @is_list(result)
  claim every id: UndoId { @undos.has(id) == result.any(item => item.id == id) }

  @listed(@oldest_first())
}

pub fn Ledger.list_of(self, player: Player) -> List<ListedUndo> {
  claim @is_list(result)
  claim every id: UndoId {
    (@listing(id)?.selection.player == player) == result.any(item => item.id == id)
  }

  own = @omissions.get(player) else return []
  @listed(own)
}

fn Ledger.oldest_first(self) -> List<Omission> {
  claim are_oldest_first(result, @undos)
  claim every id: UndoId {
    if @undos.get(id) is some(undo) { result.has(undo) }
  }

  var all = List<Omission>()
  for _, own in @omissions {
    invariant are_distinct(all, @undos)
    invariant every undo in all { not _rest.has(undo.selection.player) }
    invariant every id: UndoId {
      if @undos.get(id) is some(undo) { _rest.has(undo.selection.player) or all.has(undo) }
    }

    all.extend(own)
  }

  all.sort_by_int(undo => Int(undo.undo))
  all
}

fn Ledger.listed(self, oldest_first: [Omission]) -> List<ListedUndo> {
  proved require are_oldest_first(oldest_first, @undos)
  claim @is_list(result)
  claim every id: UndoId {
    oldest_first.any(undo => undo.undo == id) == result.any(item => item.id == id)
  }

  var items = oldest_first.map(undo => ListedUndo {
    id: undo.undo,
    selection: undo.selection,
    count: @receipts[undo.undo].count,
  })

  items.reverse()
  items
}

// Appends it to a full save: how many undos there are, each with its count, and `ids_used`.
pub fn Ledger.put_saved(self, edit out: List<u8>) {
  undos = @oldest_first()
  leb128.put(edit out, u64(undos.size))
  for undo in undos {
    undo.put_saved(edit out)
    put_count(edit out, @receipts[undo.undo].count)
  }

  leb128.put(edit out, u64(@ids_used))
}

// A count is saved as one more than itself, or 0 if it isn't known.
fn put_count(edit out: List<u8>, count: Size?) {
  leb128.put(edit out, if count is some(known) { u64(known) + 1 } else { 0 })
}

pub fn read_count(edit reader: Reader) -> Size? {
  written = reader.varint()
  if written == 0 { none } else { Size(written - 1) }
}

// The bytes of an Omission, of an entry in `omissions`, and of one in `receipts`.
const omission_size = 72
const omissions_entry_size = 32
const receipts_entry_size = 32

// The bytes that it takes, including room that it has reserved.
pub fn Ledger.allocated(self) -> Size {
  var total = footprint.of_map(@omissions.size, omissions_entry_size)
  for _, own in @omissions { total += footprint.of_list(own.size, omission_size) }
  total + footprint.of_map(@receipts.size, receipts_entry_size)
}
