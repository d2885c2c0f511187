fn expect_read_back(written: [(Stamp, List<u8>)]) {
  var journal = Journal.new(), offsets = List<Size>()
  for (stamp, bytes) in written {
    offsets.push(journal.end())
    journal.append(stamp, Patch { bytes })
    expect journal.end() <= journal.allocated() < journal.end() * 5 / 4 + 16
  }

  entries = journal.entries().list()
  expect entries.map(entry => (entry.stamp, copy entry.patch.bytes)) == written
  expect entries.map(entry => entry.offset) == offsets
  expect entries.all(entry => entry.stamp.time <= journal.latest)
}

test "entries read back as they were written" (written: List<(Stamp, List<u8>)>) {
  expect_read_back(written)
}

test "any time can follow any other" {
  times = [Int.max_value(), Int.min_value(), 0, Int.min_value(), Int.max_value(), -1]
  expect_read_back(times.map(time => (Stamp { player: u32.max_value(), time }, [u8(1)].list())))
}
