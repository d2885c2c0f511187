// Masks and grids for tests, in the shapes that the code treats differently.

import random
import ./cut { Choice, Cut }
import ./mask { Cuboid, Mask, Slot, cell_count }
import ./omission { Stamp, UndoId }
import ./palette { Block, Grid }
import ./planes { Code, Planes }
import ./trail { Period }

pub type Shape =
  | whole
  | cuboid(Cuboid)
  | hollow(Cuboid, Cuboid)
  | slots(List<Slot>)
  | scatter(u8, u8)  // A seed, and the chance in 255 that a cell is included.

pub fn mask_of(shape: Shape) -> Mask {
  var cells = Mask {}
  match shape {
    :whole => cells = Mask.full()
    :cuboid(cuboid) => cells = cuboid.mask()
    :hollow(outer, inner) => {
      cells = outer.mask()
      cells.remove_all(inner.mask())
    }
    :slots(slots) => for slot in slots { cells.add(slot) }
    :scatter(seed, chance) => {
      var rng = random.new(seed)
      for slot in 0..cell_count {
        if rng.below(255) < chance { cells.add(slot) }
      }
    }
  }

  cells
}

pub fn slots_of(cells: Mask) -> List<Slot> {
  var slots = List<Slot>()
  for index, word in cells.words { mask.each_bit(word, bit => slots.push(index * 64 + bit)) }
  slots
}

// The start of one of 16 rows of cells, up to a length.
pub fn any_row(edit rng: random.Rng, max_length: Int) -> Cuboid {
  start = 256 * rng.below(16)
  Cuboid.between(start, start + rng.below(max_length))
}

// Random blocks, of up to 2^bits kinds from anywhere in Block's range.
pub data Noise { seed: u8, bits: Bits }
pub type Bits = Int where 0 <= it <= 16

pub fn grid_of(noise: Noise) -> Box<Grid> {
  var grid = Box.of([Block(0); cell_count]), rng = random.new(noise.seed)
  for slot in 0..cell_count {
    grid[slot] = Block.wrap((rng.below(1 << noise.bits) + noise.seed % 2) * 40_503)
  }

  grid
}

// Planes whose codes are the numbers in a grid.
pub fn planes_of(grid: Grid) -> Planes {
  var codes = Planes.all(grid[0])
  for slot, code in grid { codes.swap(slot, code) }
  codes
}

pub fn codes_of(codes: Planes) -> List<Code> { List.filled_by(cell_count, slot => codes.get(slot)) }

// Planes that can be unpacked into, in which every cell has code 0.
pub fn blank_planes() -> Planes {
  var codes = Planes.all(0)
  codes.reuse(planes.max_width)
  codes
}

pub const whole = Cuboid.between(0, 4095)

// An undo of some entries, which are taken to be all of one player's.
pub fn choice_of(id: Int, entries: List<Size>, cuboid: Cuboid) -> Choice {
  Choice {
    cut: Cut.new(UndoId(id), 0, Period.always(), (entries.last() else 0) + 1, cuboid),
    entries,
    stamps: entries.map(entry => (entry, Stamp { player: 0, time: 0 })),
  }
}
