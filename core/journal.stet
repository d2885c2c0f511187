// The history of one chunk: its patches, oldest first, in one run of bytes.
//
// Each entry is three varints and then a patch. They give its player, how its time differs from the
// latest one before it, and the patch's size. An entry never changes, even if it's undone.

import leb128
import ./patch { Patch }
import ./reader { Reader }

pub type Player = u32

// Who made an edit, and when. The time is in any unit that the host likes, such as ticks.
pub data Stamp { player: Player, time: Int }

// `offset` is where the entry starts in its journal.
pub data Entry { offset: Size, stamp: Stamp, patch: Patch }

pub type Journal {
  bytes: List<u8> = [],
  capacity: Size = 0,

  // No entry is later than this.
  pub readonly latest: Int = 0,
}

pub fn Journal.new() -> Journal { Journal {} }

// The offset that the next entry will have.
pub fn Journal.end(self) -> Size { @bytes.size }

// The bytes that it has allocated, including those that it hasn't used yet.
pub fn Journal.allocated(self) -> Size { @capacity }

pub fn Journal.append(edit self, stamp: Stamp, patch: Patch) {
  // The difference wraps, and wraps back when it's read, so that any time can follow any other.
  numbers = [u64(stamp.player), leb128.zigzag(stamp.time -% @latest), u64(patch.bytes.size)]
  @make_room(numbers.sum(varint_size) + patch.bytes.size)
  for number in numbers { leb128.put(edit @bytes, number) }
  @bytes.extend(patch.bytes)
  @latest = max(@latest, stamp.time)
}

// Grows by a quarter. Left to itself a list would double, and half of history could be empty space.
fn Journal.make_room(edit self, more: Size) {
  if @bytes.size + more <= @capacity { return }
  @capacity = (@bytes.size + more + @bytes.size / 4).round_up(16)
  @bytes.reserve_exact(@capacity - @bytes.size)
}

fn varint_size(number: u64) -> Int { (number | 1).bit_width().ceil_div(7) }

pub type Entries { reader: Reader, end: Size, latest: Int }

// Goes through the entries, oldest first.
pub fn Journal.entries(self) -> Entries {
  Entries { reader: Reader.new(@bytes), end: @end(), latest: 0 }
}

pub Entries is Iterator {
  fn next(edit self) -> Entry? {
    claim result is none or @reader.rest.size < old @reader.rest.size

    if @reader.remaining() == 0 { return none }
    offset = @end - @reader.remaining()
    player = Player(@reader.varint())
    time = @latest +% leb128.from_zigzag(@reader.varint())
    @latest = max(@latest, time)
    size = Int(@reader.varint())
    Entry { offset, stamp: Stamp { player, time }, patch: Patch { bytes: @reader.bytes(size) } }
  }
}
