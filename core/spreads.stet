// A list of sets of cells, which can be searched backward for one that has any of some cells.
//
// Each 16 sets have their union in a shorter list of the same kind, so a search passes over a
// million in about a hundred steps.

import ./footprint
import ./mask { Mask, Slot }

// A set of cells. The commonest two need no mask.
pub type Spread = nowhere | within(Box<Mask>) | anywhere

pub fn Spread.of(cells: Mask) -> Spread {
  claim every slot: Slot { result.has(slot) == cells.has(slot) }

  if cells.is_empty() { return :nowhere }
  if cells.is_full() { :anywhere } else { :within(Box.of(cells)) }
}

pub spec fn Spread.has(self, slot: Slot) -> Bool {
  match self {
    :nowhere => false
    :within(own) => own.has(slot)
    :anywhere => true
  }
}

pub spec fn Spread.misses(self, cells: Mask) -> Bool {
  every slot: Slot { not (@has(slot) and cells.has(slot)) }
}

inline fn Spread.may_meet(self, cells: Mask) -> Bool {
  claim result or @misses(cells)

  match self {
    :nowhere => false
    :within(own) => not own.common(cells).is_empty()
    :anywhere => true
  }
}

simd fn union_of(spreads: [Spread]) -> Spread {
  claim every spread in spreads {
    every slot: Slot { result.has(slot) or not spread.has(slot) }
  }

  var cells = Mask {}
  for spread in spreads {
    match spread {
      :nowhere => {}
      :within(own) => cells.add_all(own.value)
      :anywhere => return :anywhere
    }
  }

  Spread.of(cells)
}

const group_size = 16

// `groups` has the union of each whole group.
pub type Spreads { pub readonly items: List<Spread> = [], groups: Box<Spreads>? = none }
  claim (@groups?.items.size else 0) == @items.size / group_size
  claim if @groups is some(groups) {
    every i in 0..groups.items.size * group_size {
      every slot: Slot {
        groups.items[i / group_size].has(slot) or not @items[i].has(slot)
      }
    }
  }

pub fn Spreads.new() -> Spreads {
  claim result.items.is_empty()

  Spreads {}
}

// Replaces a set, or adds one at the end.
pub fn Spreads.put(edit self, index: Size, take spread: Spread) {
  require index <= @items.size
  claim @items.size == max(old @items.size, index + 1)
  claim every i in 0..@items.size {
    identical(@items[i], if i == index { old spread } else { (old @items)[i] })
  }

  if index < @items.size { @items[index] = spread } else { @items.push(spread) }
  group = index / group_size
  (start, end) = (group * group_size, (group + 1) * group_size)
  if end > @items.size { return }
  union = union_of(@items[start..end])
  if edit @groups is some(groups) {
    groups.put(group, union)
  } else {
    @groups = Box.of(Spreads { items: [union] })
  }
}

// Goes back from `end` over the sets that have none of some cells, and returns where it stopped.
pub simd fn Spreads.skip(self, end: Size, cells: Mask) -> Size {
  require end <= @items.size
  claim result <= end and every i in result..end { @items[i].misses(cells) }

  start = end / group_size * group_size
  stop = @skip_each(start, end, cells)
  if stop > start { return stop }
  groups = @groups else return stop
  group_end = groups.skip(start / group_size, cells) * group_size
  if group_end == 0 { 0 } else { @skip_each(group_end - group_size, group_end, cells) }
}

// Does the same a set at a time, as far back as `start`.
inline fn Spreads.skip_each(self, start: Size, end: Size, cells: Mask) -> Size {
  claim start <= result <= end and every i in result..end { @items[i].misses(cells) }

  start + (@items[start..end].find_last_where(spread => spread.may_meet(cells)) else -1) + 1
}

// The bytes of a Spreads itself, and of a Spread.
const spreads_size = 32
const spread_size = 16

// The bytes that it takes, including room that it has reserved.
pub fn Spreads.allocated(self) -> Size {
  spreads_size
    + footprint.of_list(@items.size, spread_size)
    + mask.mask_size * @items.count(spread => spread is :within(_))
    + (@groups?.allocated() else 0)
}
