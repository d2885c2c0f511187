// Reads bytes that this package packed. They only come from outside in a piece whose checksum has
// been checked, so damage is a bug or a forgery, and panics.

import leb128

pub type Reader { pub readonly rest: [u8] }

pub fn Reader.new(bytes: [u8]) -> Reader { Reader { rest: bytes } }
pub fn Reader.remaining(self) -> Size { @rest.size }

pub inline fn Reader.bytes(edit self, size: Int) -> [u8] {
  taken = @rest[..size]
  @rest = @rest[size..]
  taken
}

pub inline fn Reader.byte(edit self) -> u8 { @bytes(1)[0] }
pub inline fn Reader.le16(edit self) -> u16 { @bytes(2).load_le16(0) }
pub inline fn Reader.le64(edit self) -> u64 { @bytes(8).load_le64(0) }

pub inline fn Reader.varint(edit self) -> u64 {
  var size = 0
  number = leb128.read(@rest, edit size) else panic("a packed number is cut short")
  @rest = @rest[size..]
  number
}

pub inline fn Reader.size(edit self) -> Size { Size(@varint()) }
pub inline fn Reader.signed(edit self) -> Int { leb128.from_zigzag(@varint()) }
