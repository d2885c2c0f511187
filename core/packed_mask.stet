// A mask in few bytes. A plain one takes 512, which would be far too many for a thin wall.
//
// It starts with 16 bits. The top four name a form, and the rest are that form's first number.
//
//   empty   nothing more
//   cell    the number is the only slot
//   cuboid  the number is the low corner's slot, and the high corner's follows in 16 bits
//   layers  64 bits say which words differ from the word a layer below, and the differences follow
//   gaps    the number is how many cells there are. A varint gives the size of the rest, which is
//           the gap before each cell as a Rice code
//
// Layers suit dense and upright shapes. Gaps suit thin and scattered ones, and n cells never take
// more than 3 + log2(4096 / n) bits each in that form.

part proofs/packed_mask

import leb128
import masks
import ./bits { Writer }
import ./layers
import ./mask { Cuboid, Mask, Slot, cell_count }
import ./reader { Reader }

type Form = empty | cell | cuboid | layers | gaps

pub type PackedMask { form: Form, number: Slot, rest: [u8] }

// Some bytes have had a mask appended.
pub spec fn was_put(out: [u8], before: [u8], cells: Mask) -> Bool {
  before.is_prefix_of(out)
    and starts(out[before.size..], cells)
    and size_at(out[before.size..]) == out.size - before.size
}

// Appends a mask in the form that suits it.
pub simd fn put(edit out: List<u8>, cells: Mask) {
  claim was_put(out, old out, cells)

  (first, last) = cells.ends() else return put_head(edit out, :empty, 0)
  if first == last { return put_head(edit out, :cell, first) }
  if between(first, last) is some(cuboid) and cuboid.mask() == cells {
    put_head(edit out, :cuboid, first)
    out.put_le16(u16(last))
    return
  }

  count = cells.count()
  step = step_of(cells)
  if max_gap_bits(count) < 64 * (1 + step.used_words().count_ones()) {
    put_gaps(edit out, cells, count)
  } else {
    put_step(edit out, step, proof_only(cells))
  }
}

// Appends a mask in the form that's quickest to write and read.
pub inline fn put_layers(edit out: List<u8>, cells: Mask) {
  claim was_put(out, old out, cells)

  put_step(edit out, step_of(cells), proof_only(cells))
}

inline fn step_of(cells: Mask) -> Mask {
  claim result == layers.step_of(cells, Mask.full())

  var step = Mask {}
  layers.find_step(edit step, Mask.full(), index => cells.words[index], proof_only(cells))
  step
}

inline fn put_step(edit out: List<u8>, step: Mask, cells: ProofOnly<Mask>) {
  proved require step == layers.step_of(cells, Mask.full())
  claim was_put(out, old out, cells)

  put_head(edit out, :layers, 0)
  used = step.used_words()
  var at = out.size
  out.grow_by(8 + 8 * used.count_ones(), 0)
  layers.store(edit out, edit at, step, used)
  proof layers.moves(out, old out.size + 2, out[old out.size + 2..], 0, step)
}

fn put_head(edit out: List<u8>, form: Form, number: Slot) {
  claim (old out).is_prefix_of(out) and out.size == old out.size + 2
  claim form_at(out[old out.size..]) == form
    and head_at(out[old out.size..]) == Int(form) * cell_count + number

  out.put_le16(u16(Int(form) * cell_count + number))
}

// Returns the cuboid that has these slots as its low and high corners, if there is one.
fn between(low: Slot, high: Slot) -> Cuboid? {
  (x, y, z) = mask.offsets_of(low)
  (high_x, high_y, high_z) = mask.offsets_of(high)
  if x > high_x or y > high_y or z > high_z { return none }
  Cuboid.between(low, high)
}

type Count = Int where 1 <= it < cell_count
type GapWidth = Int where 0 <= it <= 12

// How many of a gap's low bits are written in binary. The rest of it is written in unary.
fn binary_width(count: Count) -> GapWidth { u64(cell_count / count).bit_width() - 1 }

// The unary parts are short in total, because the gaps add up to less than a chunk.
fn max_gap_bits(count: Count) -> Int {
  count * (binary_width(count) + 1) + (cell_count >> binary_width(count))
}

fn put_gaps(edit out: List<u8>, cells: Mask, count: Count) {
  proved require count == cells.count_below(cell_count)
  claim was_put(out, old out, cells)

  codes = gap_codes(cells, binary_width(count), max_gap_bits(count).ceil_div(8))
  put_head(edit out, :gaps, count)
  leb128.put(edit out, u64(codes.size))
  out.extend(codes)
}

fn gap_codes(cells: Mask, width: GapWidth, room: Size) -> List<u8> {
  claim has_gaps(result, cells, width)

  var writer = Writer.new([], room), next: Size = 0
  for index, word in cells.words {
    invariant is_up_to(writer, cells, width, next, index * 64)

    mask.each_bit(word, bit => {
      invariant is_up_to(writer, cells, width, next, index * 64 + bit)

      slot = index * 64 + bit
      proof skips(cells, width, next, slot)
      put_gap(edit writer, slot - next, width)
      next = slot + 1
    })
  }

  writer.finish()
}

inline fn put_gap(edit writer: Writer, gap: Slot, width: GapWidth) {
  claim writer.extends(old writer)
    and writer.end() == (old writer).end() + (gap >> width) + 1 + width
  claim has_written_gap(writer, (old writer).end(), gap, width)

  var zeros = gap >> width
  while zeros >= 32 {
    invariant writer.extends(old writer)
      and writer.end() + zeros == (old writer).end() + (gap >> width)

    writer.put(0, 32)
    zeros -= 32
  }

  low = u64(gap) & ((u64(1) << width) - 1)
  writer.put((low << 1 | 1) << zeros, zeros + 1 + width)
}

// Reads past a mask, without unpacking it.
pub inline fn read(edit reader: Reader) -> PackedMask {
  claim every cells: Mask {
    if starts(old reader.rest, cells) {
      result.spells(cells) and reader.rest == (old reader.rest)[size_at(old reader.rest)..]
    }
  }

  head = Int(reader.le16())
  form = Form.all[head / cell_count]
  size = match form {
    :empty | :cell => 0
    :cuboid => 2
    :layers => 8 + 8 * reader.rest.load_le64(0).count_ones()
    :gaps => {
      proof if has_size(old reader.rest) {
        leb128.reads_back(reader.rest, leb128.first(reader.rest))
      }

      Int(reader.varint())
    }
  }

  PackedMask { form, number: head % cell_count, rest: reader.bytes(size) }
}

pub spec fn PackedMask.spells(self, cells: Mask) -> Bool { spells(@form, @number, @rest, cells) }

// Unpacks it. Only a proof has to say which mask was packed.
pub inline fn PackedMask.mask(self, packed: ProofOnly<Mask>) -> Mask {
  claim if @spells(packed) { result == packed }

  var cells = Mask {}, reader = Reader.new(@rest)
  match @form {
    :empty => {}
    :cell => cells.add(@number)
    :cuboid =>
      cells = (between(@number, reader.le16()) else panic("the low corner comes first")).mask()
    :layers => cells = layers.read(edit reader, Mask.full(), packed)
    :gaps => cells = unpack_gaps(@number, @rest, packed)
  }

  proof if @spells(packed) { mask.same_cells(cells, packed) }
  cells
}

// Reads and unpacks a mask in a piece. No proof can say which mask that is, so it names any.
pub inline fn read_saved(edit reader: Reader) -> Mask {
  read(edit reader).mask(proof_only(Mask {}))
}

fn unpack_gaps(count: Count, codes: [u8], packed: ProofOnly<Mask>) -> Mask {
  spec is_packed =
    count == packed.count_below(cell_count) and has_gaps(codes, packed, binary_width(count))
  claim if is_packed {
    every slot: Slot { result.has(slot) == packed.has(slot) }
  }

  width = binary_width(count)
  var cells = Mask {}, at: Size = 0, next: Size = 0
  for done in 0..count {
    invariant if is_packed {
      done == packed.count_below(next)
        and progress(packed, width, next) == Progress { next, at }
        and every slot: Slot { cells.has(slot) == (slot < next and packed.has(slot)) }
    }

    spec found = first_from(packed, next)
    proof skips(packed, width, next, found)
    slot = next + read_gap(codes, edit at, width, proof_only(found - next))
    cells.add(slot)
    next = slot + 1
  }

  prove every slot in next..cell_count { not (is_packed and packed.has(slot)) } by {
    mask.count_grows(packed, slot, cell_count)
  }

  cells
}

inline fn read_gap(codes: [u8], edit at: Size, width: GapWidth, gap: ProofOnly<Int>) -> Int {
  spec is_gap = 0 <= gap < cell_count and has_gap(codes, old at, gap, width)
  claim if is_gap { result == gap and at == old at + (gap >> width) + 1 + width }

  start = at
  var word = bits.short_word_at(codes, at)
  while word & 0xffff_ffff == 0 {
    invariant start <= at and bits.has_field(codes, at, word, 57)
    invariant if is_gap { at <= start + (gap >> width) }
    decreases 8 * codes.size - at

    if at >= 8 * codes.size { panic("a gap is missing") }
    at += 32
    word = bits.short_word_at(codes, at)
  }

  zeros = masks.first_set_bit(word)
  prove if is_gap { zeros < 32 and at + zeros == start + (gap >> width) }
  low = (word >> (zeros + 1)) & ((u64(1) << width) - 1)
  proof if is_gap { bits.same_word(low, u64(gap) & ((u64(1) << width) - 1)) }
  high = at + zeros - start
  at += zeros + 1 + width
  prove if is_gap { (gap >> width << width) + Int(low) == gap } by { cases width }
  (high << width) + Int(low)
}
