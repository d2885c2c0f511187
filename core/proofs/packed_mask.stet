// What it means for some bytes to start with a packed mask.

part of packed_mask

spec fn head_at(bytes: [u8]) -> Int {
  if bytes.size < 2 { 0 } else { bytes[0] + 256 * bytes[1] }
}

spec fn form_at(bytes: [u8]) -> Form { Form.all.get(head_at(bytes) / cell_count) else :empty }

spec fn written_size(bytes: [u8]) -> Int { leb128.first(bytes[min(2, bytes.size)..]) }

spec fn has_size(bytes: [u8]) -> Bool {
  bytes.size >= 2 and leb128.encoding(written_size(bytes)).is_prefix_of(bytes[2..])
}

spec fn rest_start(bytes: [u8]) -> Int {
  2 + if form_at(bytes) is :gaps { leb128.encoding(written_size(bytes)).size } else { 0 }
}

// The bytes that the mask takes.
pub spec fn size_at(bytes: [u8]) -> Int {
  claim result >= rest_start(bytes)

  rest_start(bytes) + match form_at(bytes) {
    :empty | :cell => 0
    :cuboid => 2
    :layers => 8 + 8 * (bytes.le64(2) else 0).count_ones()
    :gaps => written_size(bytes)
  }
}

spec fn rest_at(bytes: [u8]) -> [u8] {
  if size_at(bytes) <= bytes.size { bytes[rest_start(bytes)..size_at(bytes)] } else { [] }
}

pub spec fn starts(bytes: [u8], cells: Mask) -> Bool {
  opaque

  claim if result { 2 <= size_at(bytes) <= bytes.size }

  size_at(bytes) <= bytes.size
    and (form_at(bytes) is not :gaps or has_size(bytes))
    and spells(form_at(bytes), head_at(bytes) % cell_count, rest_at(bytes), cells)
}

spec fn spells(form: Form, number: Slot, rest: [u8], cells: Mask) -> Bool {
  match form {
    :empty => every slot: Slot { not cells.has(slot) }
    :cell => every slot: Slot { cells.has(slot) == (slot == number) }
    :cuboid => rest.le16(0) is some(high)
      and high < cell_count
      and between(number, high) is some(cuboid)
      and every slot: Slot { cells.has(slot) == cuboid.has(slot) }
    :layers => layers.is_at(rest, 0, layers.step_of(cells, Mask.full()))
    :gaps => 0 < number
      and number == cells.count_below(cell_count)
      and has_gaps(rest, cells, binary_width(number))
  }
}

// What follows a mask doesn't matter.
pub proof fn still_starts(bytes: [u8], longer: [u8], cells: Mask) {
  require starts(bytes, cells), bytes.is_prefix_of(longer)
  claim starts(longer, cells) and size_at(longer) == size_at(bytes)

  if form_at(bytes) is :gaps { leb128.reads_back(longer[2..], leb128.first(bytes[2..])) }
  prove rest_at(longer) == rest_at(bytes)
}

// After the gaps of the cells before some slot: the slot after the last of them, and the next bit.
spec data Progress { next: Int, at: Int }

spec fn progress(cells: Mask, width: GapWidth, end: Int) -> Progress {
  decreases end
  claim 0 <= result.next <= max(end, 0) and result.at >= 0

  if not (0 < end <= cell_count) { return Progress { next: 0, at: 0 } }
  before = progress(cells, width, end - 1)
  if not cells.has(end - 1) { return before }
  Progress { next: end, at: before.at + ((end - 1 - before.next) >> width) + 1 + width }
}

proof fn skips(cells: Mask, width: GapWidth, start: Int, end: Int) {
  require 0 <= start <= end <= cell_count, every slot in start..end { not cells.has(slot) }
  claim progress(cells, width, end) == progress(cells, width, start)
  claim cells.count_below(end) == cells.count_below(start)
}

spec fn first_from(cells: Mask, start: Int) -> Int {
  require 0 <= start <= cell_count
  decreases cell_count - start
  claim start <= result <= cell_count and (result == cell_count or cells.has(result))
  claim every slot in start..result { not cells.has(slot) }

  if start == cell_count or cells.has(start) { start } else { first_from(cells, start + 1) }
}

spec fn has_gap(bytes: [u8], at: Int, gap: Slot, width: GapWidth) -> Bool {
  one = at + (gap >> width)
  bits.has_field(bytes, at, 0, gap >> width)
    and bits.bit_in(bytes, one)
    and bits.has_field(bytes, one + 1, u64(gap), width)
}

spec fn has_written_gap(writer: Writer, at: Int, gap: Slot, width: GapWidth) -> Bool {
  one = at + (gap >> width)
  writer.has_field(at, 0, gap >> width)
    and writer.has_field(one, 1, 1)
    and writer.has_field(one + 1, u64(gap), width)
}

spec fn has_gaps(bytes: [u8], cells: Mask, width: GapWidth) -> Bool {
  every slot: Slot {
    before = progress(cells, width, slot)
    not cells.has(slot) or has_gap(bytes, before.at, slot - before.next, width)
  }
}

// The gaps of the cells before `end` have been written.
spec fn is_up_to(writer: Writer, cells: Mask, width: GapWidth, next: Int, end: Int) -> Bool {
  0 <= next <= end <= cell_count
    and writer.prefix() == []
    and progress(cells, width, next) == Progress { next, at: writer.end() }
    and (every slot in next..end { not cells.has(slot) })
    and every slot in 0..next {
      before = progress(cells, width, slot)
      not cells.has(slot) or has_written_gap(writer, before.at, slot - before.next, width)
    }
}
