// About how much memory a List or a Map takes, when it has been left to double as it grows.
// test/memory.stet compares the total with what a process really takes.

// What a Map keeps for each entry that it has room for: a hash, and two places in its table.
const map_overhead = 24

pub fn of_list(count: Size, item_size: u8) -> Int {
  if count == 0 { 0 } else { Int(item_size) << (u64(count - 1) | 1).bit_width() }
}

pub fn of_map(count: Size, entry_size: u8) -> Int {
  of_list(count, entry_size) + of_list(count, map_overhead)
}

test of_list {
  0, 10 => 0
  1, 10 => 20
  4, 10 => 40
  5, 10 => 80
}
