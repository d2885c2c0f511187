part of mask

proof fn layers_repeat(cuboid: Cuboid) {
  claim every index in 0..word_count {
    cuboid.word(index)
      == if cuboid.y.has(index / 4) { cuboid.word(cuboid.y.low * 4 + index % 4) } else { 0 }
  }
}

pub proof fn same_cells(a: Mask, b: Mask) {
  claim if every slot: Slot { a.has(slot) == b.has(slot) } { a == b }

  if every slot: Slot { a.has(slot) == b.has(slot) } {
    prove every index in 0..word_count { a.words[index] == b.words[index] } by {
      bits.same_word(a.words[index], b.words[index])
    }
  }
}

pub proof fn counts_by_word(cells: Mask, index: WordIndex, end: Int) {
  require 0 <= end <= 64
  decreases end
  claim cells.count_below(index * 64 + end)
    == cells.count_below(index * 64) + rank(cells.words[index], end)

  if end > 0 { counts_by_word(cells, index, end - 1) }
}

pub proof fn counts_word(cells: Mask, index: WordIndex) {
  claim cells.count_below(index * 64 + 64)
    == cells.count_below(index * 64) + cells.words[index].count_ones()

  counts_by_word(cells, index, 64)
}

pub proof fn count_grows(cells: Mask, start: Int, end: Int) {
  require 0 <= start <= end <= cell_count
  claim cells.count_below(start) <= cells.count_below(end)
  claim if start < end and cells.has(start) { cells.count_below(start) < cells.count_below(end) }
}

pub proof fn has_none_if_uncounted(cells: Mask) {
  claim (cells.count_below(cell_count) == 0) == every slot: Slot { not cells.has(slot) }

  prove every slot: Slot { cells.count_below(cell_count) > 0 or not cells.has(slot) } by {
    count_grows(cells, slot, cell_count)
  }

  if every slot: Slot { not cells.has(slot) } { counts_none(cells, cell_count) }
}

proof fn counts_none(cells: Mask, end: Int) {
  require every slot: Slot { not cells.has(slot) }
  claim cells.count_below(end) == 0
}
