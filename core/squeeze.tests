import ./mask

test "bits are gathered and scattered as a loop would do it" (words: Row, picked: Row) {
  squeezer = Squeezer.new(picked)
  var gathered = [u64(0); lanes], padded = [u64(0); lanes]
  for k in 0..lanes {
    var count = 0
    mask.each_bit(picked[k], bit => {
      gathered[k] |= ((words[k] >> bit) & 1) << count
      count += 1
    })

    padded[k] = if count == 64 { gathered[k] } else { gathered[k] | mask.full_word <<% count }
  }

  expect squeezer.gather(words) == gathered
  for k, word in squeezer.scatter(padded) { expect word == words[k] & picked[k] }
}
