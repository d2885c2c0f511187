// A mask in few bytes. A plain one takes 512, which would be far too many for a thin wall.
//
// It starts with 16 bits. The top four name a form, and the rest are that form's first number.
//
//   empty   nothing more
//   cell    the number is the only slot
//   cuboid  the number is the low corner's slot, and the high corner's follows in 16 bits
//   layers  64 bits say which words differ from the word a layer below, and those words follow
//   gaps    the number is how many cells there are. A varint gives the size of the rest, which is
//           the gap before each cell as a Rice code
//
// Layers suit dense and upright shapes. Gaps suit thin and scattered ones, and n cells never take
// more than 3 + log2(4096 / n) bits each in that form.

import leb128
import masks
import cursor/low_bits
import ./mask { Cuboid, Mask, Slot, WordIndex, cell_count, word_count, words_per_layer }
import ./reader { Reader }

type Form = empty | cell | cuboid | layers | gaps

pub type PackedMask = empty | cell(Slot) | cuboid(Cuboid) | layers(u64, [u8]) | gaps(Size, [u8])

// Appends a mask in the form that suits it.
pub fn put(edit out: List<u8>, cells: Mask) {
  (first, last) = cells.ends() else return put_head(edit out, :empty, 0)
  if first == last { return put_cell(edit out, first) }
  if between(first, last) is some(cuboid) and cuboid.mask() == cells {
    put_head(edit out, :cuboid, first)
    out.put_le16(u16(last))
    return
  }

  count = cells.count()
  differing = masks.bitmask_x64(index => cells.words[index] != word_below(cells, index))
  if max_gap_bits(count) < 64 * (1 + differing.count_ones()) {
    put_gaps(edit out, cells, count)
  } else {
    put_head(edit out, :layers, 0)
    out.put_le64(differing)
    mask.each_bit(differing, index => out.put_le64(cells.words[index]))
  }
}

// Appends the mask that has just one slot.
pub fn put_cell(edit out: List<u8>, slot: Slot) { put_head(edit out, :cell, slot) }

fn put_head(edit out: List<u8>, form: Form, number: Slot) {
  out.put_le16(u16(Int(form) * cell_count + number))
}

// Returns the cuboid that has these slots as its low and high corners, if there is one.
fn between(low: Slot, high: Slot) -> Cuboid? {
  (x, y, z) = mask.offsets_of(low)
  (high_x, high_y, high_z) = mask.offsets_of(high)
  if x > high_x or y > high_y or z > high_z { return none }
  Cuboid.between(low, high)
}

fn word_below(cells: Mask, index: WordIndex) -> u64 {
  if index < words_per_layer { 0 } else { cells.words[index - words_per_layer] }
}

// How many of a gap's low bits are written in binary. The rest of it is written in unary.
fn binary_width(count: Size) -> Int { u64(cell_count / count).bit_width() - 1 }

// The unary parts are short in total, because the gaps add up to less than a chunk.
fn max_gap_bits(count: Size) -> Int {
  count * (binary_width(count) + 1) + (cell_count >> binary_width(count))
}

fn put_gaps(edit out: List<u8>, cells: Mask, count: Size) {
  width = binary_width(count)
  var writer = low_bits.Writer.new(), next = 0
  cells.each_slot(slot => {
    writer.unary(u32((slot - next) >> width))
    writer.put(slot - next, width)
    next = slot + 1
  })

  codes = writer.finish()
  put_head(edit out, :gaps, count)
  leb128.put(edit out, u64(codes.size))
  out.extend(codes)
}

pub inline fn read(edit reader: Reader) -> PackedMask {
  head = Int(reader.le16())
  number = head % cell_count
  match Form.all[head / cell_count] {
    :empty => :empty
    :cell => :cell(number)
    :cuboid => :cuboid(between(number, reader.le16()) else panic("the low corner comes first"))
    :layers => {
      differing = reader.le64()
      :layers(differing, reader.bytes(8 * differing.count_ones()))
    }
    :gaps => {
      size = Int(reader.varint())
      :gaps(number, reader.bytes(size))
    }
  }
}

// Calls visit with each word of the mask that isn't zero, in order. A sweep so pays for one word
// of a single placement, and not for 64.
pub inline fn PackedMask.each_word(self, visit: fn(WordIndex, u64)) {
  match self {
    :empty => {}
    :cell(slot) => visit(slot / 64, u64(1) << (slot % 64))
    :cuboid(cuboid) => cuboid.each_word(visit)
    :layers(differing, words) => unpack_layers(differing, words).each_word(visit)
    :gaps(count, codes) => unpack_gaps(count, codes).each_word(visit)
  }
}

fn unpack_layers(differing: u64, words: [u8]) -> Mask {
  var cells = Mask {}, reader = Reader.new(words)
  for index in 0..word_count {
    is_stored = (differing >> index) & 1 == 1
    cells.words[index] = if is_stored { reader.le64() } else { word_below(cells, index) }
  }

  cells
}

fn unpack_gaps(count: Size, codes: [u8]) -> Mask {
  width = binary_width(count)
  var cells = Mask {}, reader = low_bits.reader(codes), next = 0
  for _ in 0..count {
    gap = ((reader.unary() << width) + reader.unsigned(width)) catch _ { panic("a gap is missing") }
    cells.add(next + gap)
    next += gap + 1
  }

  cells
}
