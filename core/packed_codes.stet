// The codes of a mask's cells in few bytes.
//
// They start with 16 bits for their form and the size of the rest, and 16 for the first cell's
// code.
//
//   uniform  nothing more, since every cell has that code
//   layered  16 bits say in which planes some cell differs from the first. Each of those has 64
//            bits that say which of its words differ from the layer below, and the differences
//   dense    the same 16 bits, and then two layers at a time, the cells' bits in each such plane
//   indexed  16 bits for how many codes there are, those codes, and each cell's place among them
//
// Layers are the quickest, and suit what people build. The dense form suits thin and noisy edits,
// and the indexed one a few kinds of block in a chunk that has had very many.

part proofs/packed_codes

import ./bits { Writer, rank }
import ./layers
import ./mask { Mask, Slot, cell_count, word_count }
import ./planes { Code, Planes, Width, max_width, spread }
import ./reader { Reader }
import ./squeeze { Row, Squeezer, lanes }

type Form = uniform | layered | dense | indexed

const form_count = 4

// Past this many planes, it's worth counting the codes to see whether the indexed form is smaller.
const many_planes = 6

// Looks over some codes, and then packs them. It's kept from one chunk to the next.
pub type Packer {
  pub readonly first: Code = 0,

  // A bit for each plane in which some cell differs from the first.
  varying: u16 = 0,

  // For each of those planes, how it differs from the layer below, and in which words.
  steps: List<Mask> = [],
  stepped: [u64; max_width] = [0; max_width],

  // The bytes that the planes would take in layers.
  pub readonly layered_size: Size = 0,

  // What was surveyed.
  pub readonly cells: ProofOnly<Mask> = proof_only(Mask {}),
  pub readonly codes: ProofOnly<Planes> = proof_only(Planes.all(0)),
}
  claim is_survey(
    Source { cells: @cells, codes: @codes, first: @first },
    @varying,
    @steps,
    @stepped,
    @layered_size,
    max_width,
  )
  claim agree_elsewhere(Source { cells: @cells, codes: @codes, first: @first }, @varying)

pub fn Packer.new() -> Packer { Packer {} }

// How many planes the codes differ in. It's 0 if they're all the same.
pub fn Packer.width(self) -> Size {
  claim if result == 0 {
    every slot: Slot { not @cells.has(slot) or @codes.get(slot) == @first }
  }

  @varying.count_ones()
}

// Looks over the codes of some cells, of which there must be at least one.
pub inline fn Packer.survey(edit self, cells: Mask, codes: Planes) {
  claim @cells == cells and @codes == codes

  first = if codes.planes.is_empty() {
    codes.only
  } else {
    codes.get(cells.first() else panic("there's a cell to pack"))
  }

  if @steps.size < codes.planes.size { @steps.grow_to(codes.planes.size, Mask {}) }
  spec source = Source { cells, codes, first }
  var varying = u16(0), size: Size = 0
  for bit, plane in codes.planes {
    invariant @steps.size >= codes.planes.size
      and is_survey(source, varying, @steps, @stepped, size, bit)

    usual = spread(first, bit)
    layers.find_step(
      edit @steps[bit],
      cells,
      index => (plane.words[index] ^ usual) & cells.words[index],
      proof_only(source.own(bit)),
    )
    stepped = @steps[bit].used_words()
    @stepped[bit] = stepped
    varies = Int(stepped != 0)
    varying |= u16(varies) << bit
    size += 8 * (varies + stepped.count_ones())
  }

  proof has_no_more_planes(source, max_width)
  prove agree_elsewhere(source, varying) by { steady_planes_agree(source, varying) }
  (@first, @varying, @layered_size) = (first, varying, size)
  (@cells, @codes) = (proof_only(cells), proof_only(codes))
}

// Some bytes have had the codes of some cells appended.
pub spec fn was_put(out: [u8], before: [u8], cells: Mask, codes: Planes) -> Bool {
  before.is_prefix_of(out)
    and starts(out[before.size..], cells, codes)
    and size_at(out[before.size..]) == out.size - before.size
}

// Appends the codes that were surveyed, in layers.
pub inline fn Packer.put_layered(self, edit out: List<u8>) {
  claim was_put(out, old out, @cells, @codes)

  spec source = Source { cells: @cells, codes: @codes, first: @first }
  if @width() == 0 {
    put_head(edit out, :uniform, 0, @first)
    return
  }

  put_head(edit out, :layered, 2 + @layered_size, @first)
  out.put_le16(@varying)
  spec headed = out
  var at = out.size
  out.grow_by(@layered_size, 0)
  for bit in 0..max_width {
    invariant at == headed.size + source.layers_before(bit)
    invariant out.size == headed.size + @layered_size
      and every k in 0..headed.size { out[k] == headed[k] }
    invariant every done in 0..bit {
      if source.varies(done) {
        source.layers_before(done + 1) <= source.layers_before(bit)
          and layers.is_at(out, headed.size + source.layers_before(done), source.step(done))
      }
    }

    if (@varying >> bit) & 1 == 0 { continue }
    spec before = out
    layers.store(edit out, edit at, @steps[bit], @stepped[bit])
    prove every done in 0..bit {
      if source.varies(done) {
        layers.is_at(out, headed.size + source.layers_before(done), source.step(done))
      }
    } by {
      layers.moves(
        before,
        headed.size + source.layers_before(done),
        out,
        headed.size + source.layers_before(done),
        source.step(done),
      )
    }
  }

  spec rest = out[old out.size + 4..]
  prove every bit in 0..max_width {
    if source.varies(bit) {
      layers.is_at(rest[2 + source.layers_before(bit)..], 0, source.step(bit))
    }
  }

  proof is_put(out, old out, :layered, source)
}

// Appends the codes that were surveyed, in about the smallest form. If that matters more than time,
// `is_thorough` has it try the indexed one however few planes there are.
pub simd fn Packer.put_small(
  self,
  edit out: List<u8>,
  cells: Mask,
  codes: Planes,
  is_thorough: Bool = false,
) {
  proved require @cells == cells and @codes == codes
  claim was_put(out, old out, cells, codes)

  count = cells.count()
  dense_size = (count * @width()).ceil_div(8)
  if @width() > (if is_thorough { 1 } else { many_planes }) {
    if try_indexed(edit out, cells, codes, @first, min(dense_size, @layered_size)) { return }
  }

  // Layers are worth a little more room, but not more than whole codes would take.
  if @layered_size <= min(dense_size + dense_size / 16, 2 * count) { return @put_layered(edit out) }
  put_head(edit out, :dense, 2 + dense_size, @first)
  out.put_le16(@varying)
  put_dense(edit out, dense_size, @varying, cells, codes)
}

// The dense form takes a chunk's words in this many rows.
const row_count = word_count / lanes

type RowIndex = Int where 0 <= it < row_count

inline fn put_dense(edit out: List<u8>, size: Size, varying: u16, cells: Mask, codes: Planes) {
  proved require every bit in codes.planes.size..max_width { not has_bit(varying, bit) }
  claim (old out).is_prefix_of(out) and is_dense(out[old out.size..], varying, cells, codes)
  claim out.size == old out.size + (cells.count_below(cell_count) * varying.count_ones() + 7) / 8

  var writer = Writer.new(out.take(), size)
  used = cells.used_words()
  for row in 0..row_count {
    invariant writer.prefix() == old out
      and writer.end() == rank(varying, 64) * cells.count_below(row * 512)
    invariant has_dense(writer, varying, cells, codes, row, 0, 0)

    if (used >> (row * lanes)) & 0xff == 0 {
      prove every k in 0..lanes { not has_bit(used, row * lanes + k) }
      proof counts_row(cells, row)
      continue
    }

    put_row(edit writer, row, varying, cells, codes)
  }

  out = writer.finish()
}

inline fn put_row(edit writer: Writer, row: RowIndex, varying: u16, cells: Mask, codes: Planes) {
  proved require writer.end() == rank(varying, 64) * cells.count_below(row * 512)
  proved require has_dense(writer, varying, cells, codes, row, 0, 0)
  claim writer.prefix() == (old writer).prefix()
    and writer.end() == rank(varying, 64) * cells.count_below(row * 512 + 512)
  claim has_dense(writer, varying, cells, codes, row + 1, 0, 0)

  (start, picked) = (row * lanes, row_of(cells, row))
  squeezer = Squeezer.new(picked)
  for bit in 0..max_width {
    invariant writer.prefix() == (old writer).prefix()
      and writer.end() == dense_at(cells, varying, row, rank(varying, bit), 0)
    invariant has_dense(writer, varying, cells, codes, row, bit, 0)

    if (varying >> bit) & 1 == 0 { continue }
    fields = squeezer.gather(codes.planes[bit].words[start..start + lanes])
    for k in 0..lanes {
      invariant writer.prefix() == (old writer).prefix()
        and writer.end() == dense_at(cells, varying, row, rank(varying, bit), k)
      invariant has_dense(writer, varying, cells, codes, row, bit, k)

      proof squeeze.gathered_fits(picked[k], codes.planes[bit].words[start + k])
      proof next_field(cells, varying, row, rank(varying, bit), k)
      writer.put(fields[k], picked[k].count_ones())
    }
  }

  proof bits.rank_skips(varying, max_width, 64)
}

inline fn row_of(cells: Mask, row: RowIndex) -> Row {
  claim every k in 0..lanes { result[k] == cells.words[row * lanes + k] }

  var words = [u64(0); lanes]
  for k in 0..lanes { words[k] = cells.words[row * lanes + k] }
  words
}

fn put_head(edit out: List<u8>, form: Form, size: Size, first: Code) {
  claim (old out).is_prefix_of(out) and out.size == old out.size + 4
  claim number_at(out, old out.size) == size * form_count + Int(form)
    and number_at(out, old out.size + 2) == first

  out.put_le32(u32(u16(size * form_count + Int(form))) | u32(first) << 16)
}

// Appends the indexed form, if that takes under `limit` bytes.
simd fn try_indexed(
  edit out: List<u8>,
  cells: Mask,
  codes: Planes,
  first: Code,
  limit: Size,
) -> Bool {
  proved require codes.planes.size > 0
  claim if result { was_put(out, old out, cells, codes) } else { out == old out }

  (used, positions) = index_codes(cells, codes, limit) else return false
  width = planes.width_for(used.size)
  size = (positions.size * width).ceil_div(8)
  put_head(edit out, :indexed, 2 + 2 * used.size + size, first)
  out.put_le16(u16(used.size))
  out.put_le16s(used, code => code)
  spec listed = out
  put_positions(edit out, positions, width, size)
  spec rest = out[old out.size + 4..]
  prove number_at(rest, 0) == used.size and rest[2 + 2 * used.size..] == out[listed.size..]
  prove is_indexed(rest[2 + 2 * used.size..], rest[2..2 + 2 * used.size], cells, codes)
  true
}

// Returns the codes that some cells use and each cell's position among them, unless those would
// take `limit` bytes.
inline fn index_codes(cells: Mask, codes: Planes, limit: Size) -> (List<Code>, List<u16>)? {
  proved require codes.planes.size > 0
  claim if result is some((used, positions)) {
    positions.size == cells.count_below(cell_count)
      and is_index(used, positions, cells, codes, cell_count)
  }

  // For each code, `numbers` has one more than its position in `used`, or 0 if it isn't there.
  var used = List<Code>(), numbers = List.filled(1 << codes.planes.size, u16(0))
  var positions = List.filled(cells.count(), u16(0)), at = 0
  for index, word in cells.words {
    invariant at == cells.count_below(index * 64)
      and positions.size == cells.count_below(cell_count)
    invariant is_index(used, positions, cells, codes, index * 64) and numbers_match(numbers, used)

    proof mask.counts_by_word(cells, index, 64)
    if word == 0 { continue }
    found = codes.codes_of_word(index, word)
    mask.each_bit(word, bit => {
      invariant at == cells.count_below(index * 64) + rank(word, bit)
        and positions.size == cells.count_below(cell_count)
      invariant is_index_before(used, positions, cells, codes, index * 64 + bit, at)
        and numbers_match(numbers, used)

      proof mask.counts_by_word(cells, index, bit)
      if numbers[found[bit]] == 0 {
        used.push(found[bit])
        numbers[found[bit]] = u16(used.size)
      }

      positions[at] = numbers[found[bit]] - 1
      at += 1
    })

    if 2 * used.size + (positions.size * planes.width_for(used.size)).ceil_div(8) >= limit {
      return none
    }
  }

  (used, positions)
}

inline fn put_positions(edit out: List<u8>, positions: [u16], width: Width, size: Size) {
  proved require every position in positions { position < 1 << width }
  claim (old out).is_prefix_of(out) and out.size == old out.size + (positions.size * width + 7) / 8
  claim every i, position in positions {
    bits.has_field(out[old out.size..], i * width, position, width)
  }

  var writer = Writer.new(out.take(), size)
  for at, position in positions {
    invariant writer.prefix() == old out and writer.end() == at * width
    invariant every i in 0..at { writer.has_field(i * width, positions[i], width) }

    writer.put(position, width)
  }

  out = writer.finish()
}

pub type PackedCodes { form: Form, first: Code, rest: [u8] }

pub spec fn PackedCodes.spells(self, cells: Mask, codes: Planes) -> Bool {
  spells(@form, @rest, Source { cells, codes, first: @first })
}

// Reads past some codes, without unpacking them.
pub inline fn read(edit reader: Reader) -> PackedCodes {
  claim size_at(old reader.rest) <= old reader.rest.size
    and reader.rest == (old reader.rest)[size_at(old reader.rest)..]
  claim every cells: Mask {
    every codes: Planes {
      if starts(old reader.rest, cells, codes) { result.spells(cells, codes) }
    }
  }

  head = Int(reader.le16())
  first = reader.le16()
  PackedCodes { form: Form.all[head % form_count], first, rest: reader.bytes(head / form_count) }
}

// Returns the code that every cell has, if there is one.
pub fn PackedCodes.only(self) -> Code? {
  if @form is :uniform { @first } else { none }
}

// Reads and unpacks the codes of some cells in a piece. Other cells may be given any code.
pub simd fn read_saved(edit reader: Reader, cells: Mask) -> Planes {
  packed = read(edit reader)
  var codes = Planes.all(packed.first)
  if packed.form is :uniform { return codes }
  codes.widen(packed.width())

  // No proof can say which codes a piece has, so this names any.
  packed.unpack_over(cells, cells, edit codes, true, proof_only(Planes.all(0)))
  codes
}

// Returns how many planes it takes to hold the bits in which its codes may differ from the first.
inline fn PackedCodes.width(self) -> Width {
  var reader = Reader.new(@rest), varying = u16(0)
  match @form {
    :uniform => {}
    :layered | :dense => varying = reader.le16()
    :indexed => for _ in 0..reader.le16() { varying |= reader.le16() }
  }

  u64(varying).bit_width()
}

// Unpacks the codes of `cells`, and gives the wanted ones to planes that are wide enough for them.
// Only a proof has to say which codes were packed.
pub simd fn PackedCodes.unpack(
  self,
  cells: Mask,
  wanted: Mask,
  edit codes: Planes,
  packed: ProofOnly<Planes>,
) {
  proved require @spells(cells, packed) and codes.can_take(packed, wanted)
  proved require cells.includes(wanted)
  claim codes.has_taken(old codes, packed, wanted)

  @unpack_over(cells, wanted, edit codes, false, packed)
}

// This takes any bytes, since nothing is proved of a piece's. `has_first` says that every cell
// already has the first code, as in a load's new planes, so only the planes that vary need writing.
inline fn PackedCodes.unpack_over(
  self,
  cells: Mask,
  wanted: Mask,
  edit codes: Planes,
  has_first: Bool,
  packed: ProofOnly<Planes>,
) {
  spec is_packed = not has_first and @spells(cells, packed) and (old codes).can_take(packed, wanted)
  proved require cells.includes(wanted)
  claim if is_packed { codes.has_taken(old codes, packed, wanted) }

  var reader = Reader.new(@rest)
  spec source = Source { cells, codes: packed, first: @first }
  match @form {
    :uniform => codes.paint(wanted, @first)
    :layered => {
      varying = reader.le16()
      unpack_layered(reader.rest, varying, @first, cells, wanted, edit codes, has_first, packed)
    }
    :dense => {
      varying = reader.le16()
      if not has_first { codes.paint(wanted, @first) }
      spec painted = codes
      unpack_dense(reader.rest, varying, cells, wanted, edit codes, packed)
      prove if is_packed {
        every slot: Slot {
          codes.holds(slot, if wanted.has(slot) { packed.get(slot) } else { painted.get(slot) })
        }
      }
    }
    :indexed => {
      used = reader.bytes(2 * Int(reader.le16()))
      unpack_indexed(reader.rest, used, cells, wanted, edit codes, packed)
    }
  }
}

inline fn unpack_layered(
  bytes: [u8],
  varying: u16,
  first: Code,
  cells: Mask,
  wanted: Mask,
  edit codes: Planes,
  has_first: Bool,
  packed: ProofOnly<Planes>,
) {
  spec source = Source { cells, codes: packed, first }
  spec is_packed =
    not has_first and is_layered(bytes, varying, source) and (old codes).can_take(packed, wanted)
  proved require cells.includes(wanted)
  claim if is_packed { codes.has_taken(old codes, packed, wanted) }

  var reader = Reader.new(bytes)
  for bit in 0..codes.planes.size {
    invariant if is_packed {
      source.layers_before(bit) <= bytes.size and reader.rest == bytes[source.layers_before(bit)..]
    }

    invariant not is_packed or every slot: Slot {
      every b in 0..max_width {
        codes.bit(slot, b)
          == if b < bit and wanted.has(slot) {
            packed.bit(slot, b)
          } else {
            (old codes).bit(slot, b)
          }
      }
    }

    varies = (varying >> bit) & 1 == 1
    if has_first and not varies { continue }
    var own = Mask {}
    if varies {
      own = layers.read(edit reader, cells, proof_only(source.own(bit)))
    }

    usual = spread(first, bit)
    prove every slot: Slot {
      if is_packed and cells.has(slot) {
        has_bit(own.words[slot / 64] ^ usual, slot % 64) == packed.bit(slot, bit)
      }
    }

    codes.paint_plane(bit, wanted, index => own.words[index] ^ usual)
  }

  prove not is_packed or every slot: Slot {
    codes.holds(slot, if wanted.has(slot) { packed.get(slot) } else { (old codes).get(slot) })
  }
}

inline fn unpack_dense(
  bytes: [u8],
  varying: u16,
  cells: Mask,
  wanted: Mask,
  edit codes: Planes,
  packed: ProofOnly<Planes>,
) {
  spec is_packed = is_dense(bytes, varying, cells, packed)
  proved require cells.includes(wanted)
  claim if is_packed {
    has_unpacked(codes, old codes, packed, varying, wanted, row_count, 0, 0)
  }

  var at: Size = 0
  used = wanted.used_words()
  proof bits.rank_skips(varying, max_width, 64)
  proof bits.rank_counts(varying)
  for row in 0..row_count {
    invariant at == rank(varying, 64) * cells.count_below(row * 512)

    picked = row_of(cells, row)
    proof spans_row(cells, varying, row)
    if (used >> (row * lanes)) & 0xff == 0 {
      proof counts_row(cells, row)
      at += ones_in(picked) * varying.count_ones()
      continue
    }

    squeezer = Squeezer.new(picked)
    for bit in 0..max_width {
      invariant at == dense_at(cells, varying, row, rank(varying, bit), 0)
      invariant if is_packed {
        has_unpacked(codes, old codes, packed, varying, wanted, row, bit, 0)
      }

      if (varying >> bit) & 1 == 0 { continue }
      words = read_row(bytes, edit at, squeezer, row, bit, varying, cells, packed)
      for k in 0..lanes {
        invariant if is_packed {
          has_unpacked(codes, old codes, packed, varying, wanted, row, bit, k)
        }

        index = row * lanes + k
        codes.paint_plane_word(bit, index, wanted.words[index], words[k])
      }
    }
  }
}

inline fn ones_in(row: Row) -> Size {
  claim result == ones_before(row, lanes)

  var total = 0
  for k in 0..lanes { total += row[k].count_ones() }

  total
}

// Returns one plane's bits for the cells of a row.
inline fn read_row(
  bytes: [u8],
  edit at: Size,
  squeezer: Squeezer,
  row: RowIndex,
  bit: Int,
  varying: u16,
  cells: Mask,
  packed: ProofOnly<Planes>,
) -> Row {
  spec is_packed = is_dense(bytes, varying, cells, packed)
  proved require has_bit(varying, bit) and squeezer.picked == row_of(cells, row)
  proved require at == dense_at(cells, varying, row, rank(varying, bit), 0)
  claim at == dense_at(cells, varying, row, rank(varying, bit) + 1, 0)
  claim not is_packed or every k in 0..lanes {
    result[k] == word_of(packed, bit, row * lanes + k) & cells.words[row * lanes + k]
  }

  var fields = [u64(0); lanes]
  for k in 0..lanes {
    invariant at == dense_at(cells, varying, row, rank(varying, bit), k)
    invariant not is_packed or every j in 0..k {
      squeeze.scattered(squeezer.picked[j], fields[j])
        == word_of(packed, bit, row * lanes + j) & squeezer.picked[j]
    }

    fields[k] = bits.word_at(bytes, at)
    proof if is_packed {
      squeeze.scatter_undoes_gather(
        squeezer.picked[k],
        word_of(packed, bit, row * lanes + k),
        fields[k],
      )
    }

    proof next_field(cells, varying, row, rank(varying, bit), k)
    at += squeezer.picked[k].count_ones()
  }

  squeezer.scatter(fields)
}

inline fn unpack_indexed(
  bytes: [u8],
  used: [u8],
  cells: Mask,
  wanted: Mask,
  edit codes: Planes,
  packed: ProofOnly<Planes>,
) {
  spec is_packed = is_indexed(bytes, used, cells, packed) and (old codes).can_take(packed, wanted)
  proved require cells.includes(wanted)
  claim if is_packed { codes.has_taken(old codes, packed, wanted) }

  width = planes.width_for(used.size / 2)
  var done = 0, found = [Code(0); 64]
  for index, word in cells.words {
    invariant done == cells.count_below(index * 64) and codes.planes.size == old codes.planes.size
    invariant not is_packed or every slot: Slot {
      codes.get(slot)
        == if wanted.has(slot) and slot / 64 < index {
          packed.get(slot)
        } else {
          (old codes).get(slot)
        }
    }

    proof mask.counts_by_word(cells, index, 64)
    proof bits.rank_counts(word)
    if wanted.words[index] == 0 {
      done += word.count_ones()
      continue
    }

    mask.each_bit(word, bit => {
      invariant done == cells.count_below(index * 64) + rank(word, bit)
      invariant every b in 0..bit {
        if is_packed and has_bit(word, b) { found[b] == packed.get(index * 64 + b) }
      }

      proof mask.counts_by_word(cells, index, bit)
      prove if is_packed {
        cells.has(index * 64 + bit)
          and has_code(bytes, used, done * width, width, packed.get(index * 64 + bit))
      }

      found[bit] = read_code(bytes, used, done * width, width)
      done += 1
    })

    codes.paint_codes(index, wanted.words[index], found)
  }
}

inline fn read_code(bytes: [u8], used: [u8], at: Size, width: Width) -> Code {
  claim every code: Code {
    if has_code(bytes, used, at, width, code) { result == code }
  }

  position = bits.short_word_at(bytes, at) & ((u64(1) << width) - 1)
  prove every p: u16 {
    if p < 1 << width and bits.has_field(bytes, at, p, width) { position == p }
  } by {
    bits.same_word(position, p)
  }

  used.load_le16(2 * Int(position))
}
