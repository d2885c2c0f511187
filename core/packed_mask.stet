// A mask in few bytes. A plain one takes 512, which would be far too many for a thin wall.
//
// It starts with 16 bits. The top four name a form, and the rest are that form's first number.
//
//   empty   nothing more
//   cell    the number is the only slot
//   cuboid  the number is the low corner's slot, and the high corner's follows in 16 bits
//   layers  64 bits say which words differ from the word a layer below, and the differences follow
//   gaps    the number is how many cells there are. A varint gives the size of the rest, which is
//           the gap before each cell as a Rice code
//
// Layers suit dense and upright shapes. Gaps suit thin and scattered ones, and n cells never take
// more than 3 + log2(4096 / n) bits each in that form.

import leb128
import masks
import cursor/low_bits
import ./mask { Cuboid, Mask, Slot, WordIndex, cell_count, word_count, words_per_layer }
import ./reader { Reader }

type Form = empty | cell | cuboid | layers | gaps

pub type PackedMask = empty | cell(Slot) | cuboid(Cuboid) | layers(u64, [u8]) | gaps(Size, [u8])

// Appends a mask in the form that suits it.
pub simd fn put(edit out: List<u8>, cells: Mask) {
  (first, last) = cells.ends() else return put_head(edit out, :empty, 0)
  if first == last { return put_head(edit out, :cell, first) }
  if between(first, last) is some(cuboid) and cuboid.mask() == cells {
    put_head(edit out, :cuboid, first)
    out.put_le16(u16(last))
    return
  }

  count = cells.count()
  if max_gap_bits(count) < 64 * (1 + differing_words(cells).count_ones()) {
    put_gaps(edit out, cells, count)
  } else {
    put_layers(edit out, cells)
  }
}

// Appends a mask in the form that's quickest to write and read.
pub inline fn put_layers(edit out: List<u8>, cells: Mask) {
  differing = differing_words(cells)
  put_head(edit out, :layers, 0)
  out.put_le64(differing)
  mask.each_bit(differing, index => out.put_le64(cells.words[index] ^ word_below(cells, index)))
}

inline fn differing_words(cells: Mask) -> u64 {
  masks.bitmask_x64(index => cells.words[index] != word_below(cells, index))
}

fn put_head(edit out: List<u8>, form: Form, number: Slot) {
  out.put_le16(u16(Int(form) * cell_count + number))
}

// Returns the cuboid that has these slots as its low and high corners, if there is one.
fn between(low: Slot, high: Slot) -> Cuboid? {
  (x, y, z) = mask.offsets_of(low)
  (high_x, high_y, high_z) = mask.offsets_of(high)
  if x > high_x or y > high_y or z > high_z { return none }
  Cuboid.between(low, high)
}

fn word_below(cells: Mask, index: WordIndex) -> u64 {
  if index < words_per_layer { 0 } else { cells.words[index - words_per_layer] }
}

// How many of a gap's low bits are written in binary. The rest of it is written in unary.
fn binary_width(count: Size) -> Int { u64(cell_count / count).bit_width() - 1 }

// The unary parts are short in total, because the gaps add up to less than a chunk.
fn max_gap_bits(count: Size) -> Int {
  count * (binary_width(count) + 1) + (cell_count >> binary_width(count))
}

fn put_gaps(edit out: List<u8>, cells: Mask, count: Size) {
  width = binary_width(count)
  var writer = low_bits.Writer.new(), next = 0
  cells.each_slot(slot => {
    writer.unary(u32((slot - next) >> width))
    writer.put(slot - next, width)
    next = slot + 1
  })

  codes = writer.finish()
  put_head(edit out, :gaps, count)
  leb128.put(edit out, u64(codes.size))
  out.extend(codes)
}

pub inline fn read(edit reader: Reader) -> PackedMask {
  head = Int(reader.le16())
  number = head % cell_count
  match Form.all[head / cell_count] {
    :empty => :empty
    :cell => :cell(number)
    :cuboid => :cuboid(between(number, reader.le16()) else panic("the low corner comes first"))
    :layers => {
      differing = reader.le64()
      :layers(differing, reader.bytes(8 * differing.count_ones()))
    }
    :gaps => {
      size = Int(reader.varint())
      :gaps(number, reader.bytes(size))
    }
  }
}

pub inline fn PackedMask.mask(self) -> Mask {
  var cells = Mask {}
  match self {
    :empty => {}
    :cell(slot) => cells.add(slot)
    :cuboid(cuboid) => cells = cuboid.mask()
    :layers(differing, words) => {
      var reader = Reader.new(words)
      mask.each_bit(differing, index => { cells.words[index] = reader.le64() })
      for index in words_per_layer..word_count {
        cells.words[index] ^= cells.words[index - words_per_layer]
      }
    }
    :gaps(count, codes) => cells = unpack_gaps(count, codes)
  }

  cells
}

fn unpack_gaps(count: Size, codes: [u8]) -> Mask {
  width = binary_width(count)
  var cells = Mask {}, reader = low_bits.reader(codes), next = 0
  for _ in 0..count {
    gap = ((reader.unary() << width) + reader.unsigned(width)) catch _ { panic("a gap is missing") }
    cells.add(next + gap)
    next += gap + 1
  }

  cells
}
