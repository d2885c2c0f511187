// The cuts that a sweep has to try on each entry.
//
// A chunk can have thousands, and as many entries. So cuts of the same player and of nearby times
// are bundled. Most bundles then choose an entry with all of their cuts, or with none.

import ./cut { Cut }
import ./mask { Mask, Slot }
import ./omission { Stamp }
import ./trail { Period, Player }

// The entries before `end`, of some players in a period.
data Scope { first_player: Player, last_player: Player, period: Period, end: Size }

fn scope_of(cut: Cut) -> Scope {
  Scope { first_player: cut.player, last_player: cut.player, period: cut.period, end: cut.end }
}

fn Scope.has(self, entry: Size, stamp: Stamp) -> Bool {
  @first_player <= stamp.player <= @last_player and @period.has(stamp.time) and entry < @end
}

spec fn Scope.is_within(self, other: Scope) -> Bool {
  other.first_player <= @first_player
    and @last_player <= other.last_player
    and other.period.first <= @period.first
    and @period.last <= other.period.last
    and @end <= other.end
}

fn Scope.around(self, other: Scope) -> Scope {
  Scope {
    first_player: min(@first_player, other.first_player),
    last_player: max(@last_player, other.last_player),
    period: @period.around(other.period),
    end: max(@end, other.end),
  }
}

fn Scope.common(self, other: Scope) -> Scope {
  Scope {
    first_player: max(@first_player, other.first_player),
    last_player: min(@last_player, other.last_player),
    period: Period {
      first: max(@period.first, other.period.first),
      last: min(@period.last, other.period.last),
    },
    end: min(@end, other.end),
  }
}

// No cut chooses an entry that's outside `outer`, and they all choose one that's inside `inner`.
type CutBundle { cuts: List<Cut>, outer: Scope, inner: Scope, cells: Mask }
  claim every cut in @cuts {
    @inner.is_within(scope_of(cut)) and scope_of(cut).is_within(@outer)
  }
  claim every slot: Slot {
    @cells.has(slot) == any cut in @cuts { cut.box().has(slot) }
  }

simd fn CutBundle.new(take cuts: List<Cut>) -> CutBundle {
  require not cuts.is_empty()
  claim result.cuts == old cuts

  var outer = scope_of(cuts[0]), inner = outer, cells = Mask {}
  for cut in cuts {
    outer = outer.around(scope_of(cut))
    inner = inner.common(scope_of(cut))
    cells.add_all(cut.cuboid().mask())
  }

  CutBundle { cuts, outer, inner, cells }
}

// Most sweeps are too short for bundling to pay, so it waits for this many entries.
const patience = 16

pub type BundledCuts {
  loose: List<Cut>,
  bundles: List<CutBundle> = [],
  tries: Size = 0,
  pub readonly all: ProofOnly<List<Cut>>,
}
  claim every cut: Cut {
    @all.has(cut) == (@loose.has(cut) or is_bundled(cut, @bundles))
  }

spec fn is_bundled(cut: Cut, bundles: [CutBundle]) -> Bool {
  any bundle in bundles { bundle.cuts.has(cut) }
}

pub fn BundledCuts.new(take cuts: List<Cut>) -> BundledCuts {
  claim result.all == old cuts

  BundledCuts { all: proof_only(cuts), loose: cuts }
}

fn BundledCuts.bundle(edit self) {
  claim @all == old @all

  @loose.sort_by(cut => (cut.player, cut.period.first, cut.period.last))
  size = @loose.size.isqrt()
  while @loose.size > size {
    decreases @loose.size

    @bundles.push(CutBundle.new(@loose.split_off(@loose.size - size)))
  }
}

pub spec fn leaves_out(cuts: [Cut], entry: Size, stamp: Stamp, slot: Slot) -> Bool {
  any cut in cuts { cut.chooses(entry, stamp) and cut.box().has(slot) }
}

// Removes from some of an entry's cells those that a cut leaves out.
pub inline fn BundledCuts.remove_cells(edit self, entry: Size, stamp: Stamp, edit cells: Mask) {
  claim @all == old @all
  claim every slot: Slot {
    cells.has(slot) == ((old cells).has(slot) and not leaves_out(@all, entry, stamp, slot))
  }

  @tries += 1
  if @tries == patience { @bundle() }
  remove_each(@loose, entry, stamp, edit cells)
  for done, bundle in @bundles {
    invariant every slot: Slot {
      cells.has(slot)
        == ((old cells).has(slot)
          and not leaves_out(@loose, entry, stamp, slot)
          and every earlier in @bundles[..done] {
            not leaves_out(earlier.cuts, entry, stamp, slot)
          })
    }

    if not bundle.outer.has(entry, stamp) { continue }
    if cells.is_empty() { return }
    if bundle.inner.has(entry, stamp) {
      cells.remove_all(bundle.cells)
    } else {
      remove_each(bundle.cuts, entry, stamp, edit cells)
    }
  }
}

inline fn remove_each(cuts: [Cut], entry: Size, stamp: Stamp, edit cells: Mask) {
  claim every slot: Slot {
    cells.has(slot) == ((old cells).has(slot) and not leaves_out(cuts, entry, stamp, slot))
  }

  for cut in cuts {
    if not cut.chooses(entry, stamp) { continue }
    cells.remove_all(cut.cuboid().mask())
    if cells.is_empty() { return }
  }
}
