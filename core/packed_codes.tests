import ./samples { Noise, Shape, blank_planes, codes_of, grid_of, mask_of, planes_of }

type Way = quick | small | thorough

fn packed(edit packer: Packer, codes: Planes, cells: Mask, way: Way) -> List<u8> {
  var bytes = List<u8>()
  packer.survey(cells, codes)
  match way {
    :quick => packer.put_layered(edit bytes)
    :small | :thorough => packer.put_small(edit bytes, cells, codes, way is :thorough)
  }

  bytes
}

// Packs some cells, and expects to unpack just the wanted ones. Returns the packed size.
fn round_trip(edit packer: Packer, codes: Planes, cells: Mask, wanted: Mask, way: Way) -> Size {
  bytes = packed(edit packer, codes, cells, way)
  var reader = Reader.new(bytes), unpacked = blank_planes()
  read(edit reader).unpack(cells, cells.common(wanted), edit unpacked, proof_only(codes))
  expect reader.remaining() == 0
  expect codes_of(unpacked) == List.filled_by(mask.cell_count, slot => {
    if cells.has(slot) and wanted.has(slot) { codes.get(slot) } else { 0 }
  })

  reader = Reader.new(bytes)
  expect read_saved(edit reader, cells).differences(codes, cells).is_empty()
  expect reader.remaining() == 0
  bytes.size
}

test "any of the packed codes read back the same" (
  noise: Noise,
  shape: Shape,
  wanted: Shape,
  way: Way,
) {
  var packer = Packer.new(), cells = mask_of(shape)
  if cells.is_empty() { cells.add(0) }
  _ = round_trip(edit packer, planes_of(grid_of(noise)), cells, mask_of(wanted), way)
}

// One packer does them all, so this also shows that it forgets each survey. The codes are from all
// over their range, as in a chunk that has had very many kinds.
test "a cell takes the bits that its palette needs, and never more than a whole block" {
  var packer = Packer.new()
  for bits in reverse 0..=16 {
    codes = planes_of(grid_of(Noise { seed: 1, bits }))
    size = round_trip(edit packer, codes, Mask.full(), Mask.full(), :thorough)
    expect size <= 6 + min(2 * (1 << bits) + 4096 * bits / 8, 2 * 4096)
  }
}

test "the format, worked by hand" {
  var codes = Planes.all(0), packer = Packer.new()
  for slot, code in [Code(9), 9, 8, 9, 13, 8] { codes.swap(slot, code) }
  row = mask_of(:slots([0, 1, 2, 3, 4, 5]))
  expect packed(edit packer, codes, mask_of(:slots([0, 1, 3])), :small) == [0, 0, 9, 0]
  expect packed(edit packer, codes, row, :small)
    == [4 * 4 + 2, 0, 9, 0, 0b101, 0, 0b00_011011, 0b0100]

  layers = [u64(1), 0b100100, 1, 0b010000].flat_map(word => word.le_bytes().list())
  expect packed(edit packer, codes, row, :quick)
    == [u8(34 * 4 + 1), 0, 9, 0, 0b101, 0].list() + layers
}
