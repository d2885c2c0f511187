// A player's other undos, which may go on hiding what a reversal would bring back.
//
// A reversal asks about each of its entries, and a player can have thousands of undos. So those
// that are near each other in time or space are bundled, and a bundle is ruled out all at once.

import ./omission { Omission, Selection }
import ./space { Cell, Region }
import ./trail { Period, Step }

// `hull` isn't a real undo. It hides at least what the members do.
type Bundle { hull: Omission, members: List<Omission> }
  claim every member in @members { is_within(member, @hull) }

pub type Rivals { bundles: List<Bundle>, pub readonly all: ProofOnly<List<Omission>> }
  claim every undo: Omission { is_bundled(undo, @bundles) == @all.has(undo) }

spec fn is_bundled(undo: Omission, bundles: [Bundle]) -> Bool {
  any bundle in bundles { bundle.members.has(undo) }
}

spec fn is_within(inner: Omission, outer: Omission) -> Bool {
  (own, wider) = (inner.selection, outer.selection)
  inner.trail_end <= outer.trail_end
    and wider.period.first <= own.period.first
    and own.period.last <= wider.period.last
    and wider.region.has(own.region.low)
    and wider.region.has(own.region.high)
}

// Splitting takes time too, so a reversal with little to ask can have few bundles.
pub fn Rivals.new(undos: [Omission], max_bundles: Size) -> Rivals {
  claim result.all == undos

  var bundles = List<Bundle>()
  add_bundles(edit bundles, copy undos, min(undos.size.isqrt(), max_bundles))
  Rivals { bundles, all: proof_only(undos) }
}

fn add_bundles(edit bundles: List<Bundle>, take undos: List<Omission>, count: Size) {
  decreases count
  claim every undo: Omission {
    is_bundled(undo, bundles) == (is_bundled(undo, old bundles) or (old undos).has(undo))
  }

  if undos.is_empty() { return }
  hull = hull_of(undos)
  if count <= 1 { return bundles.push(Bundle { hull, members: undos }) }
  axis = Axis.all.min_by(axis => crowding(undos, hull, axis)) else panic("there are four axes")
  undos.sort_by(undo => ends(undo, axis))
  upper = undos.split_off(undos.size / 2)
  add_bundles(edit bundles, undos, count / 2)
  add_bundles(edit bundles, upper, count / 2)
}

fn hull_of(undos: [Omission]) -> Omission {
  require not undos.is_empty()
  claim every undo in undos { is_within(undo, result) }

  var hull = undos[0]
  for undo in undos {
    Selection { player, period, region } = undo.selection
    hull.trail_end = max(hull.trail_end, undo.trail_end)
    hull.selection = Selection {
      player,
      period: period.around(hull.selection.period),
      region: space.around(region, hull.selection.region),
    }
  }

  hull
}

type Axis = time | x | y | z

fn ends(undo: Omission, axis: Axis) -> (Int, Int) {
  Selection { period, region, .. } = undo.selection
  match axis {
    :time => (period.first, period.last)
    :x => (region.low.x, region.high.x)
    :y => (region.low.y, region.high.y)
    :z => (region.low.z, region.high.z)
  }
}

// How many undos overlap at an average point along an axis. The fewer do, the better it splits
// them.
fn crowding(undos: [Omission], hull: Omission, axis: Axis) -> F64 {
  undos.sum(undo => length(undo, axis)) / length(hull, axis)
}

fn length(undo: Omission, axis: Axis) -> F64 {
  (first, last) = ends(undo, axis)
  max(F64(last) - F64(first), 0.0) + 1.0
}

pub fn Rivals.is_empty(self) -> Bool { @bundles.is_empty() }

// Says whether one of them hides an entry, as `Omission.hides` does.
pub fn Rivals.hide(self, step: Step, step_start: Size, low: Cell, high: Cell) -> Bool {
  claim result == any undo in @all { undo.hides(step, step_start, low, high) }

  @bundles.any(bundle => {
    bundle.hull.hides(step, step_start, low, high)
      and bundle.members.any(member => member.hides(step, step_start, low, high))
  })
}
