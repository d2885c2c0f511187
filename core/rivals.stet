// A player's other undos, which may go on hiding what a reversal would bring back.
//
// A reversal asks about each of its entries, and a player can have thousands of undos. So they're
// halved again and again into bundles, each of which is ruled out all at once. Periods and regions
// don't show which halves that will work for: a period with no end may have chosen one edit, or all
// of them. So each way of halving is tried on a sample of the entries.

import ./omission { Omission, Selection }
import ./space { Cell, Region }
import ./trail { Period, Step }

// An entry as `Omission.hides` is asked about it.
pub data Query { step: Step, step_start: Size, low: Cell, high: Cell }

pub fn Query.is_hidden_by(self, undo: Omission) -> Bool {
  undo.hides(@step, @step_start, @low, @high)
}

// `hull` isn't a real undo. It hides at least what the members and the halves do.
type RivalBundle { hull: Omission, members: List<Omission> = [], halves: List<RivalBundle> = [] }
  claim every undo: Omission {
    is_within(undo, @hull) or not (@members.has(undo) or is_bundled(undo, @halves))
  }

pub type Rivals { bundles: List<RivalBundle>, pub readonly all: ProofOnly<List<Omission>> }
  claim every undo: Omission { is_bundled(undo, @bundles) == @all.has(undo) }

spec fn is_bundled(undo: Omission, bundles: [RivalBundle]) -> Bool {
  any bundle in bundles { bundle.members.has(undo) or is_bundled(undo, bundle.halves) }
}

spec fn is_within(inner: Omission, outer: Omission) -> Bool {
  (own, wider) = (inner.selection, outer.selection)
  inner.trail_end <= outer.trail_end
    and wider.period.first <= own.period.first
    and own.period.last <= wider.period.last
    and wider.region.has(own.region.low)
    and wider.region.has(own.region.high)
}

// `samples` has a few of the entries that will be asked about. They only decide how quick that is.
pub fn Rivals.new(undos: [Omission], samples: [Query]) -> Rivals {
  claim result.all == undos

  bundles: List<RivalBundle> = if undos.is_empty() {
    []
  } else {
    [RivalBundle.new(copy undos, samples)]
  }

  Rivals { bundles, all: proof_only(undos) }
}

// Halving takes time too, so it stops at few undos, or where few entries get to.
const few_undos = 32
const few_samples = 4

fn RivalBundle.new(take undos: List<Omission>, samples: [Query]) -> RivalBundle {
  require not undos.is_empty()
  decreases undos.size
  claim every undo: Omission {
    (result.members.has(undo) or is_bundled(undo, result.halves)) == (old undos).has(undo)
  }

  hull = hull_of(undos)
  if undos.size <= few_undos { return RivalBundle { hull, members: undos } }
  reaching = spaced(samples.filter(sample => sample.is_hidden_by(hull)), undos.size)
  if reaching.size < few_samples { return RivalBundle { hull, members: undos } }

  edge = Edge.all.min_by(edge => visits(undos, edge, reaching)) else panic("there are nine edges")
  undos.sort_by_int(undo => position(undo, edge))
  upper = undos.split_off(undos.size / 2)
  RivalBundle { hull, halves: [RivalBundle.new(undos, reaching), RivalBundle.new(upper, reaching)] }
}

// Returns up to so many items, from all along a list.
fn spaced<T: Copy + Owned>(items: [T], limit: Size) -> List<T> {
  count = min(items.size, limit)
  List.filled_by(count, i => items[i * items.size / count])
}

fn hull_of(undos: [Omission]) -> Omission {
  require not undos.is_empty()
  claim every undo in undos { is_within(undo, result) }

  var hull = undos[0]
  for undo in undos { widen(edit hull, undo) }

  hull
}

inline fn widen(edit hull: Omission, undo: Omission) {
  Selection { player, period, region } = undo.selection
  hull.trail_end = max(hull.trail_end, undo.trail_end)
  hull.selection = Selection {
    player,
    period: period.around(hull.selection.period),
    region: space.around(region, hull.selection.region),
  }
}

// The limits of what an undo hides.
type Edge = first | last | trail_end | low_x | high_x | low_y | high_y | low_z | high_z

inline fn position(undo: Omission, edge: Edge) -> Int {
  Selection { period, region, .. } = undo.selection
  match edge {
    :first => period.first
    :last => period.last
    :trail_end => undo.trail_end
    :low_x => region.low.x
    :high_x => region.high.x
    :low_y => region.low.y
    :high_y => region.high.y
    :low_z => region.low.z
    :high_z => region.high.z
  }
}

// About how often the samples would have to look inside a half, if undos were halved by an edge.
fn visits(undos: [Omission], edge: Edge, samples: [Query]) -> Size {
  tried = spaced(undos, 15).map(undo => (position(undo, edge), Int(undo.undo))).sorted()
  middle = tried[tried.size / 2]
  var hulls: [Omission?; 2] = [none, none]
  for undo in undos {
    half = Int((position(undo, edge), Int(undo.undo)) >= middle)
    if edit hulls[half] is some(hull) { widen(edit hull, undo) } else { hulls[half] = undo }
  }

  samples.sum(sample => hulls.count(hull => hull is some(own) and sample.is_hidden_by(own)))
}

pub fn Rivals.is_empty(self) -> Bool { @bundles.is_empty() }

// Says whether one of them hides an entry.
pub fn Rivals.hide(self, query: Query) -> Bool {
  claim result == any undo in @all { query.is_hidden_by(undo) }

  any_hides(@bundles, query)
}

fn any_hides(bundles: [RivalBundle], query: Query) -> Bool {
  claim result == any undo: Omission { is_bundled(undo, bundles) and query.is_hidden_by(undo) }

  for bundle in bundles {
    if not query.is_hidden_by(bundle.hull) { continue }
    if bundle.members.any(member => query.is_hidden_by(member)) { return true }
    if any_hides(bundle.halves, query) { return true }
  }

  false
}
