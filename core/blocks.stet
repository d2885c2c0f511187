// The blocks of one chunk.

import masks
import ./mask { Mask, Slot, WordIndex, cell_count, full_word }

// A kind of block. What each number means is up to the host.
pub type Block = u16

pub const air: Block = 0

// A block for each slot of a chunk.
pub type Grid = [Block; cell_count]

pub fn new_grid() -> Box<Grid> { Box.of([air; cell_count]) }

// A chunk's blocks, borrowed. Most chunks of a large fill are uniform, and skip all work per cell.
pub type View = uniform(Block) | mixed(read Grid)

// Returns a view that agrees with a grid on some cells, and is uniform if they're all alike.
pub simd fn view_of(grid: Grid, cells: Mask) -> View {
  from grid

  (start, _) = cells.ends() else return :uniform(air)
  first = grid[start]
  for index, word in cells.words {
    if word != 0 and word & unlike(grid, index, first) != 0 { return :mixed(grid) }
  }

  :uniform(first)
}

// Returns one word of the mask of the cells that don't hold a block.
inline fn unlike(grid: Grid, index: WordIndex, block: Block) -> u64 {
  masks.bitmask_x64(bit => grid[index * 64 + bit] != block)
}

// Returns those of some cells in which two views differ.
pub simd fn differences(a: View, b: View, cells: Mask) -> Mask {
  match (a, b) {
    (:uniform(one), :uniform(other)) => if one == other { Mask {} } else { cells }
    (:uniform(block), :mixed(grid)) | (:mixed(grid), :uniform(block)) => {
      cells.narrowed(index => unlike(grid, index, block))
    }
    (:mixed(one), :mixed(other)) => {
      cells.narrowed(index => {
        masks.bitmask_x64(bit => one[index * 64 + bit] != other[index * 64 + bit])
      })
    }
  }
}

// A chunk's blocks, owned. They take 8 KB unless they're uniform.
pub type Blocks = uniform(Block) | mixed(Box<Grid>)

pub fn Blocks.view(self) -> View {
  match self {
    :uniform(block) => :uniform(block)
    :mixed(grid) => :mixed(grid)
  }
}

pub fn Blocks.get(self, slot: Slot) -> Block {
  match self {
    :uniform(block) => block
    :mixed(grid) => grid[slot]
  }
}

pub fn Blocks.set(edit self, slot: Slot, block: Block) {
  if @get(slot) != block {
    @edit_grid((edit grid) => { grid[slot] = block })
  }
}

// Copies some cells from a view.
pub simd fn Blocks.write(edit self, cells: Mask, source: View) {
  if source is :uniform(block) and (cells.is_full() or @is_all(block)) {
    self = :uniform(block)
    return
  }

  if cells.is_empty() { return }
  @edit_grid((edit grid) => {
    for index, word in cells.words {
      if word == 0 { continue }
      match source {
        :uniform(block) => blend(edit grid, index, word, _ => block)
        :mixed(other) => blend(edit grid, index, word, slot => other[slot])
      }
    }
  })

  // Give the grid's memory back if the chunk has been cleared.
  if self is :mixed(grid) and view_of(grid, Mask.full()) is :uniform(block) {
    self = :uniform(block)
  }
}

fn Blocks.is_all(self, block: Block) -> Bool { self is :uniform(only) and only == block }

inline fn Blocks.edit_grid(edit self, change: fn(edit Grid)) {
  if self is :uniform(block) { self = :mixed(Box.of([block; cell_count])) }
  if edit self is :mixed(grid) { change(edit grid) }
}

// Sets the cells that one word of a mask picks.
pub inline fn blend(edit grid: Grid, index: WordIndex, word: u64, block_at: fn(Slot) -> Block) {
  if word == full_word {
    for bit in 0..64 { grid[index * 64 + bit] = block_at(index * 64 + bit) }
  } else {
    mask.each_bit(word, bit => { grid[index * 64 + bit] = block_at(index * 64 + bit) })
  }
}
