// The wrapping of a full save or an update, which shows whether it's whole and in its place.
//
//   bytes
//   0-3    "BUND"
//   4-11   the CRC-64 of all that follows, which is also the piece's id
//   12-19  the size of the whole piece
//   20-21  the version of the format
//   22     its kind
//   23-30  the id of the piece that its world gave or loaded before it, or 0
//   31-    its body
//
// A later version has to keep the first four fields. Those tell a newer piece from a damaged one.

import crc

const magic = "BUND"

// Version 2 added the undos' counts to a full save.
const version: u16 = 2

const id_at = 4
const size_at = 12
const version_at = 20
const kind_at = 22
const parent_at = 23
const body_at = 31

pub type PieceId = u64
pub type Kind = full_save | update

pub table Flaw | words: Str {
  damaged      | "damaged"
  newer_format | "from a later version"
  out_of_place | "out of place"
}

// The first piece that a load couldn't use. They're counted from 0, so `index` is also the number
// of good ones before it.
pub data BadPiece { index: Size, reason: Flaw }

pub BadPiece is Shown {
  fn text(self) -> Text { "the piece at index {@index} is {@reason.words}" }
}

// Returns the start of a piece. Append its body, and then seal it.
pub fn blank() -> List<u8> { List.filled(body_at, u8(0)) }

pub fn seal(edit bytes: [u8], kind: Kind, parent: PieceId) -> PieceId {
  bytes[..id_at].copy_from(magic)
  bytes.store_le64(size_at, u64(bytes.size))
  bytes.store_le16(version_at, version)
  bytes[kind_at] = u8(Int(kind))
  bytes.store_le64(parent_at, parent)
  id = checksum(bytes)
  bytes.store_le64(id_at, id)
  id
}

fn checksum(bytes: [u8]) -> PieceId { crc.crc64(0, bytes[size_at..]) }

// Checks that some pieces are a full save and the updates that followed it. Returns the last one's
// id.
pub fn check_chain(pieces: [List<u8>]) -> PieceId fails BadPiece {
  claim never panics

  var last: PieceId? = none
  for index, bytes in pieces {
    if flaw_in(bytes, last) is some(reason) { fail BadPiece { index, reason } }
    last = bytes.load_le64(id_at)
  }

  last else fail BadPiece { index: 0, reason: :out_of_place }
}

fn flaw_in(bytes: [u8], previous: PieceId?) -> Flaw? {
  if not is_whole(bytes) { return :damaged }
  if bytes.load_le16(version_at) > version { return :newer_format }
  if bytes.size < body_at { return :damaged }
  is_in_place = if previous is some(parent) {
    bytes[kind_at] == Int(Kind.update) and bytes.load_le64(parent_at) == parent
  } else {
    bytes[kind_at] == Int(Kind.full_save)
  }

  if is_in_place { none } else { :out_of_place }
}

fn is_whole(bytes: [u8]) -> Bool {
  bytes.size >= kind_at
    and bytes.starts_with(magic)
    and bytes.load_le64(size_at) == bytes.size
    and bytes.load_le64(id_at) == checksum(bytes)
}

// These two are for a piece that has been checked.
pub fn version_of(bytes: [u8]) -> u16 { bytes.load_le16(version_at) }
pub fn body(bytes: [u8]) -> [u8] { bytes[body_at..] }
