import ./samples { slots_of }

test "a cuboid's mask has its cells and no others" (cuboid: Cuboid) {
  var expected = Mask {}, count = 0
  for y in cuboid.y.low..=cuboid.y.high {
    for z in cuboid.z.low..=cuboid.z.high {
      for x in cuboid.x.low..=cuboid.x.high {
        expected.add(slot_at(x, y, z))
        count += 1
      }
    }
  }

  expect cuboid.mask() == expected
  expect expected.count() == count and expected.is_full() == (count == 4096)
}

test "a mask gives back the slots that were added, in order" (slots: List<Slot>) {
  var mask = Mask {}
  for slot in slots { mask.add(slot) }
  expect slots_of(mask) == Set.of(slots).keys().sorted()
  expect slots.all(slot => mask.has(slot)) and mask.is_empty() == slots.is_empty()
}
