// The codes of a mask's cells in few bytes.
//
// They start with 16 bits for their form and the size of the rest, and 16 for the first cell's
// code.
//
//   uniform  nothing more, since every cell has that code
//   layered  16 bits say in which planes some cell differs from the first. Each of those has 64
//            bits that say which of its words differ from the layer below, and the differences
//   dense    the same 16 bits, and then two layers at a time, the cells' bits in each such plane
//   indexed  16 bits for how many codes there are, those codes, and each cell's place among them
//
// Layers are the quickest, and suit what people build. The dense form suits thin and noisy edits,
// and the indexed one a few kinds of block in a chunk that has had very many.

import cursor/low_bits
import ./mask { Mask, WordIndex, word_count, words_per_layer }
import ./planes { Code, Planes, max_width, spread }
import ./reader { Reader }
import ./squeeze { Row, Squeezer, lanes }

type Form = uniform | layered | dense | indexed

const form_count = 4

// Past this many planes, it's worth counting the codes to see whether the indexed form is smaller.
const many_planes = 6

// Looks over some codes, and then packs them. It's kept from one chunk to the next.
pub type Packer {
  pub readonly first: Code = 0,

  // A bit for each plane in which some cell differs from the first.
  varying: u64 = 0,

  // For each of those planes in turn, how it differs from the layer below, and in which words.
  steps: List<Mask> = [],
  stepped: [u64; max_width] = [0; max_width],

  // The bytes that the planes would take in layers.
  pub readonly layered_size: Size = 0,
}

pub fn Packer.new() -> Packer { Packer {} }

// How many planes the codes differ in. It's 0 if they're all the same.
pub fn Packer.width(self) -> Size { @varying.count_ones() }

// Looks over the codes of some cells, of which there must be at least one.
pub inline fn Packer.survey(edit self, cells: Mask, codes: Planes) {
  (@first, @varying, @layered_size) = (codes.only, 0, 0)
  if codes.planes.is_empty() { return }
  @first = codes.get(cells.first() else panic("there's a cell to pack"))
  if @steps.size < codes.planes.size { @steps.grow_to(codes.planes.size, Mask {}) }
  var width = 0
  for bit, plane in codes.planes {
    usual = spread(@first, bit)
    edit step = @steps[width]
    var own = [u64(0); words_per_layer + word_count]
    for index in 0..word_count {
      own[words_per_layer + index] = (plane.words[index] ^ usual) & cells.words[index]
    }

    for index in 0..word_count {
      step.words[index] = own[words_per_layer + index] ^ (own[index] & cells.words[index])
    }

    stepped = step.used_words()
    @stepped[width] = stepped
    varies = Int(stepped != 0)
    @varying |= u64(varies) << bit
    @layered_size += 8 * (varies + stepped.count_ones())
    width += varies
  }
}

// Appends the codes that were surveyed, in layers.
pub inline fn Packer.put_layered(self, edit out: List<u8>) {
  if @varying == 0 { return @put_head(edit out, :uniform, 0) }
  @put_head(edit out, :layered, 2 + @layered_size)
  out.put_le16(u16(@varying))
  var at = out.size
  out.grow_by(@layered_size, 0)
  for n in 0..@width() {
    step = @steps[n]
    out.store_le64(at, @stepped[n])
    at += 8
    mask.each_bit(@stepped[n], index => {
      out.store_le64(at, step.words[index])
      at += 8
    })
  }
}

// Appends the codes that were surveyed, in about the smallest form. If that matters more than time,
// `is_thorough` has it try the indexed one however few planes there are.
pub simd fn Packer.put_small(
  self,
  edit out: List<u8>,
  cells: Mask,
  codes: Planes,
  is_thorough: Bool = false,
) {
  count = cells.count()
  dense_size = (count * @width()).ceil_div(8)
  if @width() > (if is_thorough { 1 } else { many_planes }) {
    if @try_indexed(edit out, cells, codes, min(dense_size, @layered_size)) { return }
  }

  // Layers are worth a little more room, but not more than whole codes would take.
  if @layered_size <= min(dense_size + dense_size / 16, 2 * count) { return @put_layered(edit out) }
  @put_head(edit out, :dense, 2 + dense_size)
  out.put_le16(u16(@varying))
  put_dense(edit out, dense_size, @varying, cells, codes)
}

inline fn put_dense(edit out: List<u8>, size: Size, varying: u64, cells: Mask, codes: Planes) {
  var at = out.size, pending = u64(0), pending_bits = 0
  end = at + size
  out.grow_to(end + 8, 0)  // Each store is of eight bytes, however few of them count.
  used = cells.used_words()
  for start in 0..word_count by lanes {
    if (used >> start) & 0xff == 0 { continue }
    picked = row_of(cells, start)
    squeezer = Squeezer.new(picked)
    mask.each_bit(varying, bit => {
      gathered = squeezer.gather(codes.planes[bit].words[start..start + lanes])
      for k in 0..lanes {
        pending |= gathered[k] <<% pending_bits
        out.store_le64(at, pending)
        total = pending_bits + picked[k].count_ones()
        pending = if total >= 64 { gathered[k] >> 1 >> (63 - pending_bits) } else { pending }
        at += total / 64 * 8
        pending_bits = total % 64
      }
    })
  }

  out.store_le64(at, pending)
  out.truncate(end)
}

inline fn row_of(cells: Mask, start: WordIndex) -> Row {
  var row = [u64(0); lanes]
  for k in 0..lanes { row[k] = cells.words[start + k] }
  row
}

fn Packer.put_head(self, edit out: List<u8>, form: Form, size: Size) {
  out.put_le32(u32(u16(size * form_count + Int(form))) | u32(@first) << 16)
}

// Appends the indexed form, if that takes under `limit` bytes.
simd fn Packer.try_indexed(
  self,
  edit out: List<u8>,
  cells: Mask,
  codes: Planes,
  limit: Size,
) -> Bool {
  // For each code, `numbers` has one more than its position in `used`, or 0 if it isn't there.
  var used = List<Code>(), numbers = List.filled(1 << codes.planes.size, u16(0))
  var positions = List.filled(cells.count(), u16(0)), at = 0, size = 0
  for index, word in cells.words {
    if word == 0 { continue }
    found = codes.codes_of_word(index, word)
    mask.each_bit(word, bit => {
      if numbers[found[bit]] == 0 {
        used.push(found[bit])
        numbers[found[bit]] = u16(used.size)
      }

      positions[at] = numbers[found[bit]] - 1
      at += 1
    })

    size = 2 * used.size + (positions.size * planes.width_for(used.size)).ceil_div(8)
    if size >= limit { return false }
  }

  @put_head(edit out, :indexed, 2 + size)
  out.put_le16(u16(used.size))
  out.put_le16s(used, code => code)
  width = planes.width_for(used.size)
  var writer = low_bits.Writer.new()
  for position in positions { writer.put(position, width) }
  out.extend(writer.finish())
  true
}

pub type PackedCodes { form: Form, first: Code, rest: [u8] }

pub inline fn read(edit reader: Reader) -> PackedCodes {
  head = Int(reader.le16())
  first = reader.le16()
  PackedCodes { form: Form.all[head % form_count], first, rest: reader.bytes(head / form_count) }
}

// Returns the code that every cell has, if there is one.
pub fn PackedCodes.only(self) -> Code? {
  if @form is :uniform { @first } else { none }
}

// Unpacks the codes of `cells`, and gives the wanted ones to planes that are wide enough for them.
pub simd fn PackedCodes.unpack(self, cells: Mask, wanted: Mask, edit codes: Planes) {
  var reader = Reader.new(@rest)
  match @form {
    :uniform => codes.paint(wanted, @first)
    :layered => {
      varying = reader.le16()
      for bit in 0..codes.planes.size {
        var own = Mask {}
        if (varying >> bit) & 1 == 1 { own = read_layers(edit reader, cells) }
        usual = spread(@first, bit)
        codes.paint_plane(bit, wanted, index => own.words[index] ^ usual)
      }
    }
    :dense => {
      varying = reader.le16()
      codes.paint(wanted, @first)
      unpack_dense(reader.rest, varying, cells, wanted, edit codes)
    }
    :indexed => {
      used = reader.bytes(2 * Int(reader.le16()))
      unpack_indexed(reader.rest, used, cells, wanted, edit codes)
    }
  }
}

inline fn read_layers(edit reader: Reader, cells: Mask) -> Mask {
  var own = Mask {}
  mask.each_bit(reader.le64(), index => { own.words[index] = reader.le64() })
  for index in words_per_layer..word_count {
    own.words[index] ^= own.words[index - words_per_layer] & cells.words[index]
  }

  own
}

inline fn unpack_dense(bytes: [u8], varying: u16, cells: Mask, wanted: Mask, edit codes: Planes) {
  var at = 0
  used = wanted.used_words()
  for start in 0..word_count by lanes {
    picked = row_of(cells, start)
    if (used >> start) & 0xff == 0 {
      at += picked.sum(word => word.count_ones()) * varying.count_ones()
      continue
    }

    squeezer = Squeezer.new(picked)
    mask.each_bit(varying, bit => {
      var gathered = [u64(0); lanes]
      for k in 0..lanes {
        gathered[k] =
          low_bits.peek_at(bytes, at) & 0xffff_ffff | low_bits.peek_at(bytes, at + 32) <<% 32
        at += picked[k].count_ones()
      }

      row = squeezer.scatter(gathered)
      for k in 0..lanes {
        codes.paint_plane_word(bit, start + k, wanted.words[start + k], row[k])
      }
    })
  }
}

inline fn unpack_indexed(bytes: [u8], used: [u8], cells: Mask, wanted: Mask, edit codes: Planes) {
  width = planes.width_for(used.size / 2)
  var at = 0, found = [Code(0); 64]
  for index, word in cells.words {
    if wanted.words[index] == 0 {
      at += width * word.count_ones()
      continue
    }

    mask.each_bit(word, bit => {
      position = low_bits.peek_at(bytes, at) & ((u64(1) << width) - 1)
      found[bit] = used.load_le16(2 * Int(position))
      at += width
    })

    codes.paint_codes(index, wanted.words[index], found)
  }
}
