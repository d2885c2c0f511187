import ./samples { Shape, mask_of }

fn packed(cells: Mask) -> List<u8> {
  var out = List<u8>()
  put(edit out, cells)
  out
}

fn expect_round_trip(cells: Mask) {
  bytes = packed(cells) + [0xff]
  var reader = Reader.new(bytes)
  expect read(edit reader).mask(proof_only(cells)) == cells and reader.remaining() == 1
  reader = Reader.new(bytes)
  expect read_saved(edit reader) == cells and reader.remaining() == 1
}

test "a packed mask reads back the same" (shape: Shape) { expect_round_trip(mask_of(shape)) }

test "every density reads back, and is within its bound" {
  for chance in each([1, 2, 4, 8], [16, 32, 64], [128, 250, 254]) {
    cells = mask_of(:scatter(1, u8(chance)))
    expect_round_trip(cells)
    count = F64(cells.count())
    expect F64(8 * (packed(cells).size - 4)) <= count * (3.0 + (4096.0 / count).log2())
  }
}

test "one gap can be far longer than the rest" {
  cells = mask_of(:slots(List.filled_by(100, i => i * 5) + [4095]))
  bytes = packed(cells)
  var reader = Reader.new(bytes)
  expect read(edit reader) is PackedMask { form: :gaps, number: 101, .. }
  expect_round_trip(cells)
}

test "common shapes are small" {
  expect packed(Mask {}).size == 2
  expect packed(mask_of(:slots([4095]))).size == 2
  expect packed(Mask.full()).size == 4

  // An upright wall that runs diagonally is the same in every layer.
  wall = List.filled_by(256, i => mask.slot_at(i % 16, i / 16, i % 16))
  expect packed(mask_of(:slots(wall))).size == 2 + 8 + 4 * 8
}
