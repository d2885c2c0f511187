// Seals a full save and then some updates, with these bodies.
fn chain_of(bodies: [List<u8>]) -> List<List<u8>> {
  var pieces = List<List<u8>>(), last: PieceId = 0
  for index, written in bodies {
    var bytes = blank() + written
    last = seal(edit bytes, if index == 0 { :full_save } else { :update }, last)
    pieces.push(bytes)
  }

  pieces
}

test "pieces in their order are accepted, and give back their bodies" (
  first: List<u8>,
  later: List<List<u8>>,
) {
  bodies = [first].list() + later
  pieces = chain_of(bodies)
  expect check_chain(pieces) == pieces[later.size].load_le64(id_at)
  expect pieces.map(bytes => body(bytes).list()) == bodies
}

// The updates all have the same body, so only their places tell them apart.
test "pieces in any other order are out of place" (order: List<u8>) {
  chain = chain_of([[1], [], [], []])
  picks = order.map(pick => Int(pick) % chain.size)
  for count in 0..=picks.size {
    pieces = picks[..count].map(pick => chain[pick])
    if count == 0 or picks[count - 1] != count - 1 {
      expect check_chain(pieces) fails BadPiece { index: max(count - 1, 0), reason: :out_of_place }
      if count > 0 { return }
    } else {
      _ = check_chain(pieces)
    }
  }
}

test "a piece with any one byte changed to anything is damaged" {
  index = each(0, 1)
  var pieces = chain_of([[1, 2, 3], [0, 0]])
  for at in 0..pieces[index].size {
    for flips in 1..=255 {
      pieces[index][at] ^= u8(flips)
      expect check_chain(pieces) fails BadPiece { index, reason: :damaged }
      pieces[index][at] ^= u8(flips)
    }
  }
}

test "a piece that's cut short or has extra bytes is damaged" (written: List<u8>, extra: u8) {
  whole = chain_of([written])[0]
  expect check_chain([whole + [extra]]) fails BadPiece { index: 0, reason: :damaged }
  for size in 0..whole.size {
    expect check_chain([whole[..size].list()]) fails BadPiece { index: 0, reason: :damaged }
  }
}

test "bytes that aren't a piece are damaged" (bytes: List<u8>) {
  expect check_chain([bytes]) fails BadPiece { index: 0, reason: :damaged }
}

test "a later version's piece is of a newer format, whatever follows its version" (rest: List<u8>) {
  index = each(0, 1)
  var pieces = chain_of([[], []])
  edit newer = pieces[index]
  newer = newer[..kind_at].list() + rest
  newer.store_le64(size_at, u64(newer.size))
  newer.store_le16(version_at, version + 1)
  newer.store_le64(id_at, checksum(newer))
  expect check_chain(pieces) fails BadPiece { index, reason: :newer_format }
}
