// Stand-ins for the arguments that only a proof reads.

import ./history { Entry, Origin, Site, Turn, Undos }
import ./mask { Cuboid, Mask }
import ./omission { Omission, Selection, Stamp, UndoId }
import ./patch { Edit }
import ./planes { Planes }
import ./space { ChunkKey }

spec fn an_origin() -> Origin { Origin { stamp: Stamp { player: 0, time: 0 }, start: 0 } }

pub fn key() -> ProofOnly<ChunkKey> { proof_only(ChunkKey { x: 0, y: 0, z: 0 }) }

pub fn undos() -> ProofOnly<Undos> { proof_only(SpecMap<UndoId, Omission>()) }

pub fn site() -> ProofOnly<Site> {
  proof_only(Site { origin: an_origin(), undos: SpecMap<UndoId, Omission>() })
}

pub fn change() -> ProofOnly<Edit> {
  proof_only(Edit { cells: Mask {}, before: Planes.all(0), after: Planes.all(0) })
}

pub fn entry() -> ProofOnly<Entry> {
  proof_only(
    Entry { origin: an_origin(), bounds: Cuboid.between(0, 0), body: none, change: change() }
  )
}

pub fn turn() -> ProofOnly<Turn> {
  undo = Omission {
    undo: UndoId(0),
    selection: Selection { player: 0 },
    order: :by_age,
    trail_end: 0,
  }

  proof_only(Turn.making(undo, SpecMap<UndoId, Omission>()))
}
