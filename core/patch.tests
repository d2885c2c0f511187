import ./samples { Noise, Shape, codes_of, grid_of, mask_of, planes_of, slots_of, whole }
import ./unproved

// Expects a patch to lead from the old codes to the new, and back.
fn expect_round_trip(bounds: Cuboid, touched: Mask, is_fill: Bool, before: Planes, after: Planes) {
  var store = Store.new(), codes = copy before, expected = codes_of(before), changed = 0
  for slot in slots_of(touched) {
    changed += Int(replace(edit expected[slot], after.get(slot)) != after.get(slot))
  }

  (body, count) = store.add(touched, is_fill, before, after)
  patch = Patch { bounds, body }
  expect count == changed and store.cells(patch, unproved.change()) == touched
  codes.widen(planes.max_width)
  store.unpack_new(patch, touched, touched, edit codes, unproved.change())
  expect codes_of(codes) == expected
  store.unpack_old(patch, touched, touched, edit codes, unproved.change())
  expect codes_of(codes) == codes_of(before)

  saved = patch.saved_edit(store.saved())
  expect saved.cells == touched and patch.saved_cells(store.saved()) == touched
  expect saved.before.differences(before, touched).is_empty()
  expect saved.after.differences(after, touched).is_empty()
}

test "a drawing leads from the old codes to the new, and back" (shape: Shape, a: Noise, b: Noise) {
  var touched = mask_of(shape)
  if touched.is_empty() { touched.add(0) }
  expect_round_trip(whole, touched, false, planes_of(grid_of(a)), planes_of(grid_of(b)))
}

test "so does a fill" (bounds: Cuboid, a: Noise, code: Code) {
  expect_round_trip(bounds, bounds.mask(), true, planes_of(grid_of(a)), Planes.all(code))
}

test "so does a paste over a near copy of itself" (a: Noise, slots: List<mask.Slot>) {
  before = planes_of(grid_of(a))
  var after = copy before
  for slot in slots { after.swap(slot, 1) }
  expect_round_trip(whole, Mask.full(), false, before, after)
}

test "a single cell is packed the same either way" (slot: mask.Slot, before: Code, after: Code) {
  var store = Store.new()
  (body, _) = store.add(mask_of(:slots([slot])), true, Planes.all(before), Planes.all(after))
  expect body == plain(before, after) and store.capacity == 0
}

test "clearing a few blocks doesn't pay for the air around them" {
  var codes = Planes.all(0), store = Store.new()
  for i in 0..32 { codes.swap(i * 100, Code(1 + i % 4)) }
  (_, changed) = store.add(Mask.full(), true, codes, Planes.all(0))
  expect changed == 32 and store.capacity <= 64
}
