// What it means for some bytes to start with the packed codes of some cells.

part of packed_codes

// The codes that were packed, with the one in their head.
spec data Source { cells: Mask, codes: Planes, first: Code }

spec fn number_at(bytes: [u8], at: Int) -> u16 {
  if 0 <= at <= bytes.size - 2 { u16(bytes[at] + 256 * bytes[at + 1]) } else { 0 }
}

// The bytes that the codes take.
pub spec fn size_at(bytes: [u8]) -> Int { 4 + number_at(bytes, 0) / form_count }

pub spec fn starts(bytes: [u8], cells: Mask, codes: Planes) -> Bool {
  opaque

  claim if result { size_at(bytes) <= bytes.size }

  size_at(bytes) <= bytes.size
    and spells(Form.all[number_at(bytes, 0) % form_count], bytes[4..size_at(bytes)], Source {
      cells,
      codes,
      first: number_at(bytes, 2),
    })
}

spec fn spells(form: Form, rest: [u8], source: Source) -> Bool {
  Source { cells, codes, first } = source
  number = number_at(rest, 0)
  match form {
    :uniform => every slot: Slot { not cells.has(slot) or codes.get(slot) == first }
    :layered => rest.size >= 2 and is_layered(rest[2..], number, source)
    :dense => rest.size >= 2
      and agree_elsewhere(source, number)
      and is_dense(rest[2..], number, cells, codes)
    :indexed => rest.size >= 2 + 2 * number
      and is_indexed(rest[2 + 2 * number..], rest[2..2 + 2 * number], cells, codes)
  }
}

// What follows the codes doesn't matter.
pub proof fn still_starts(bytes: [u8], longer: [u8], cells: Mask, codes: Planes) {
  require starts(bytes, cells, codes), bytes.is_prefix_of(longer)
  claim starts(longer, cells, codes) and size_at(longer) == size_at(bytes)
}

proof fn is_put(out: [u8], before: [u8], form: Form, source: Source) {
  require before.is_prefix_of(out), out.size >= before.size + 4
  require number_at(out, before.size) == (out.size - before.size - 4) * form_count + Int(form)
  require number_at(out, before.size + 2) == source.first,
    spells(form, out[before.size + 4..], source)
  claim was_put(out, before, source.cells, source.codes)
}

// Layers.

spec fn word_of(codes: Planes, bit: Int, index: Int) -> u64 {
  if 0 <= bit < codes.planes.size and 0 <= index < word_count {
    codes.planes[bit].words[index]
  } else {
    0
  }
}

// The cells that differ from the first in a plane.
spec fn Source.own(self, bit: Width) -> Mask {
  opaque

  claim every index in 0..word_count {
    result.words[index] == (word_of(@codes, bit, index) ^ spread(@first, bit)) & @cells.words[index]
  }

  var own = Mask {}
  for index in 0..word_count {
    invariant every i in 0..index {
      own.words[i] == (word_of(@codes, bit, i) ^ spread(@first, bit)) & @cells.words[i]
    }

    own.words[index] = (word_of(@codes, bit, index) ^ spread(@first, bit)) & @cells.words[index]
  }

  own
}

spec fn Source.step(self, bit: Width) -> Mask { layers.step_of(@own(bit), @cells) }

spec fn Source.varies(self, bit: Int) -> Bool {
  0 <= bit < @codes.planes.size and @step(bit).used_words() != 0
}

spec fn Source.layers_before(self, end: Int) -> Int {
  decreases end
  claim result >= 0

  if end <= 0 { return 0 }
  @layers_before(end - 1) + if @varies(end - 1) { layers.size_of(@step(end - 1)) } else { 0 }
}

proof fn has_no_more_planes(source: Source, end: Int) {
  require source.codes.planes.size <= end
  claim source.layers_before(end) == source.layers_before(source.codes.planes.size)
}

// The planes before `end` have been looked over.
spec fn is_survey(
  source: Source,
  varying: u16,
  steps: [Mask],
  stepped: [u64; max_width],
  size: Int,
  end: Int,
) -> Bool {
  size == source.layers_before(end) and every bit in 0..max_width {
    has_bit(varying, bit) == (bit < end and source.varies(bit))
      and if has_bit(varying, bit) {
        bit < steps.size
          and steps[bit] == source.step(bit)
          and stepped[bit] == steps[bit].used_words()
      } else {
        true
      }
  }
}

// Outside some planes, every cell has the bits of the first.
spec fn agree_elsewhere(source: Source, varying: u16) -> Bool {
  every slot: Slot {
    every bit in 0..max_width {
      not source.cells.has(slot)
        or has_bit(varying, bit)
        or source.codes.bit(slot, bit) == has_bit(source.first, bit)
    }
  }
}

proof fn steady_planes_agree(source: Source, varying: u16) {
  require every bit in 0..max_width { has_bit(varying, bit) == source.varies(bit) }
  require every bit in source.codes.planes.size..max_width {
    has_bit(source.first, bit) == has_bit(source.codes.only, bit)
  }

  claim agree_elsewhere(source, varying)

  prove every bit in 0..source.codes.planes.size {
    source.varies(bit) or every index in 0..word_count { source.own(bit).words[index] == 0 }
  } by {
    layers.is_empty_with_step(source.own(bit), source.cells)
  }

  prove every bit in 0..source.codes.planes.size {
    every slot: Slot {
      source.own(bit).has(slot)
        == (source.cells.has(slot) and source.codes.bit(slot, bit) != has_bit(source.first, bit))
    }
  }
}

spec fn is_layered(bytes: [u8], varying: u16, source: Source) -> Bool {
  agree_elsewhere(source, varying) and every bit in 0..max_width {
    at = source.layers_before(bit)
    has_bit(varying, bit) == source.varies(bit)
      and (not source.varies(bit)
        or at <= bytes.size and layers.is_at(bytes[at..], 0, source.step(bit)))
  }
}

// The dense form.

// Where the field starts for a word of a row, in the nth of the planes that vary.
spec fn dense_at(cells: Mask, varying: u16, row: Int, n: Int, k: Int) -> Int {
  opaque

  before = cells.count_below(row * 512)
  rank(varying, 64) * before
    + n * (cells.count_below(row * 512 + 512) - before)
    + cells.count_below(row * 512 + k * 64)
    - before
}

proof fn next_field(cells: Mask, varying: u16, row: RowIndex, n: Int, k: Int) {
  require 0 <= k < lanes
  claim dense_at(cells, varying, row, n, k + 1)
    == dense_at(cells, varying, row, n, k) + cells.words[row * lanes + k].count_ones()
  claim dense_at(cells, varying, row, n, lanes) == dense_at(cells, varying, row, n + 1, 0)

  mask.counts_word(cells, row * lanes + k)
}

proof fn spans_row(cells: Mask, varying: u16, row: RowIndex) {
  claim dense_at(cells, varying, row, 0, 0) == rank(varying, 64) * cells.count_below(row * 512)
  claim dense_at(cells, varying, row, rank(varying, 64), 0)
    == rank(varying, 64) * cells.count_below(row * 512 + 512)
}

spec fn ones_before(row: Row, end: Int) -> Int {
  decreases end
  claim 0 <= result <= 64 * max(end, 0)
  claim if every k in 0..lanes { row[k] == 0 } { result == 0 }

  if 0 < end <= lanes { ones_before(row, end - 1) + row[end - 1].count_ones() } else { 0 }
}

proof fn counts_row(cells: Mask, row: RowIndex) {
  claim cells.count_below(row * 512 + 512)
    == cells.count_below(row * 512) + ones_before(row_of(cells, row), lanes)

  counts_row_to(cells, row, lanes)
}

proof fn counts_row_to(cells: Mask, row: RowIndex, end: Int) {
  require 0 <= end <= lanes
  decreases end
  claim cells.count_below(row * 512 + end * 64)
    == cells.count_below(row * 512) + ones_before(row_of(cells, row), end)

  if end > 0 {
    counts_row_to(cells, row, end - 1)
    mask.counts_word(cells, row * lanes + end - 1)
  }
}

// A word's field in a plane comes before the given one.
spec fn is_earlier(index: Int, b: Int, row: Int, bit: Int, k: Int) -> Bool {
  index / lanes < row or index / lanes == row and (b < bit or b == bit and index % lanes < k)
}

spec fn field_at(cells: Mask, varying: u16, index: Int, bit: Int) -> Int {
  dense_at(cells, varying, index / lanes, rank(varying, bit), index % lanes)
}

spec fn is_dense(bytes: [u8], varying: u16, cells: Mask, codes: Planes) -> Bool {
  every index in 0..word_count {
    every b in 0..max_width {
      picked = cells.words[index]
      not has_bit(varying, b)
        or b < codes.planes.size
          and (picked == 0
            or bits.has_field(
              bytes,
              field_at(cells, varying, index, b),
              squeeze.gathered(picked, word_of(codes, b, index)),
              picked.count_ones(),
            ))
    }
  }
}

spec fn has_dense(
  writer: Writer,
  varying: u16,
  cells: Mask,
  codes: Planes,
  row: Int,
  bit: Int,
  k: Int,
) -> Bool {
  every index in 0..word_count {
    every b in 0..max_width {
      picked = cells.words[index]
      not (has_bit(varying, b) and picked != 0 and is_earlier(index, b, row, bit, k))
        or writer.has_field(
          field_at(cells, varying, index, b),
          squeeze.gathered(picked, word_of(codes, b, index)),
          picked.count_ones(),
        )
    }
  }
}

spec fn has_unpacked(
  codes: Planes,
  before: Planes,
  packed: Planes,
  varying: u16,
  wanted: Mask,
  row: Int,
  bit: Int,
  k: Int,
) -> Bool {
  codes.planes.size == before.planes.size and every slot: Slot {
    every b in 0..max_width {
      is_done = has_bit(varying, b) and wanted.has(slot) and is_earlier(slot / 64, b, row, bit, k)
      codes.bit(slot, b) == if is_done { packed.bit(slot, b) } else { before.bit(slot, b) }
    }
  }
}

// The indexed form.

spec fn numbers_match(numbers: [u16], used: [Code]) -> Bool {
  every code, number in numbers {
    number == 0 or number <= used.size and used[number - 1] == code
  }
}

// The cells before a slot, of which there are `count`, have the right positions.
spec fn is_index_before(
  used: [Code],
  positions: [u16],
  cells: Mask,
  codes: Planes,
  end: Int,
  count: Int,
) -> Bool {
  count <= positions.size
    and (every i in 0..count { positions[i] < used.size })
    and every slot: Slot {
      at = cells.count_below(slot)
      slot >= end or not cells.has(slot) or at < count and used[positions[at]] == codes.get(slot)
    }
}

spec fn is_index(used: [Code], positions: [u16], cells: Mask, codes: Planes, end: Int) -> Bool {
  is_index_before(used, positions, cells, codes, end, cells.count_below(end))
}

spec fn has_code(bytes: [u8], used: [u8], at: Int, width: Width, code: Code) -> Bool {
  any position: u16 {
    position < 1 << width
      and bits.has_field(bytes, at, position, width)
      and number_at(used, 2 * position) == code
  }
}

spec fn is_indexed(bytes: [u8], used: [u8], cells: Mask, codes: Planes) -> Bool {
  if not (1 <= used.size / 2 <= 1 << max_width) { return false }
  width = planes.width_for(used.size / 2)
  every slot: Slot {
    not cells.has(slot)
      or has_code(bytes, used, cells.count_below(slot) * width, width, codes.get(slot))
  }
}
