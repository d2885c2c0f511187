// What has to be true of a ledger's lists.

part of ledger

// Each undo is in its player's list, oldest first, and has a receipt. Nothing else does.
spec fn are_filed(
  undos: Undos,
  omissions: Map<Player, List<Omission>>,
  receipts: Map<UndoId, Receipt>,
) -> Bool {
  (every id: UndoId {
    receipts.get(id)?.player == undos.get(id)?.selection.player
      and if undos.get(id) is some(undo) {
        undo.undo == id and omissions.get(undo.selection.player) is some(own) and own.has(undo)
      } else {
        true
      }
  })
    and every player: Player {
      if omissions.get(player) is some(own) {
        every i in 0..own.size {
          undos.get(own[i].undo) == own[i]
            and own[i].selection.player == player
            and every j in 0..i { Int(own[j].undo) < Int(own[i].undo) }
        }
      }
    }
}

// Each is one of the undos, and none is there twice.
spec fn are_distinct(some_undos: [Omission], undos: Undos) -> Bool {
  every i in 0..some_undos.size {
    undos.get(some_undos[i].undo) == some_undos[i]
      and every j in 0..i { some_undos[j].undo != some_undos[i].undo }
  }
}

spec fn are_oldest_first(some_undos: [Omission], undos: Undos) -> Bool {
  every i in 0..some_undos.size {
    undos.get(some_undos[i].undo) == some_undos[i]
      and every j in 0..i { Int(some_undos[j].undo) < Int(some_undos[i].undo) }
  }
}
