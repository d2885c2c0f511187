// What it means for a store to have an edit.

part of patch

pub spec fn Edit.changed(self) -> Mask { @before.differences(@after, @cells) }

pub spec fn Store.has(self, patch: Patch, made: Edit) -> Bool {
  @has_body(patch.body, made) and (not patch.is_fill() or made.cells == patch.bounds.mask())
}

pub spec fn Store.has_body(self, body: u64, made: Edit) -> Bool {
  opaque

  (is_drawn, address) = (body & drawn_bit != 0, body >> address_shift)
  (is_drawn or every slot: Slot { made.after.get(slot) == Code.wrap(body) })
    and if body & stored_bit == 0 {
      not is_drawn
        and every slot: Slot { not made.cells.has(slot) or made.before.get(slot) == address }
    } else {
      address <= @bytes.size
        and has_parts(@bytes[address..], is_drawn, body & thinned_bit != 0, made)
    }
}

// It has only been added to since an earlier one.
pub spec fn Store.extends(self, before: Store) -> Bool { before.bytes.is_prefix_of(@bytes) }

spec fn after_mask(bytes: [u8]) -> [u8] { bytes[min(packed_mask.size_at(bytes), bytes.size)..] }
spec fn after_codes(bytes: [u8]) -> [u8] { bytes[min(packed_codes.size_at(bytes), bytes.size)..] }

// Some bytes start with a mask, and then the codes of its cells.
pub spec fn has_pair(bytes: [u8], cells: Mask, codes: Planes) -> Bool {
  packed_mask.starts(bytes, cells) and packed_codes.starts(after_mask(bytes), cells, codes)
}

pub spec fn after_pair(bytes: [u8]) -> [u8] { after_codes(after_mask(bytes)) }

spec fn has_thinned(bytes: [u8], changed: Mask, before: Planes) -> Bool {
  has_pair(bytes, changed, before)
    or packed_mask.starts(bytes, changed) and every slot: Slot { not changed.has(slot) }
}

spec fn has_old_part(bytes: [u8], is_thinned: Bool, made: Edit) -> Bool {
  if is_thinned {
    has_thinned(bytes, made.changed(), made.before)
  } else {
    packed_codes.starts(bytes, made.cells, made.before)
  }
}

spec fn has_parts(bytes: [u8], is_drawn: Bool, is_thinned: Bool, made: Edit) -> Bool {
  if not is_drawn { return has_old_part(bytes, is_thinned, made) }
  has_pair(bytes, made.cells, made.after) and has_old_part(after_pair(bytes), is_thinned, made)
}

pub proof fn mask_then_codes(masked: [u8], both: [u8], cells: Mask, codes: Planes) {
  require packed_mask.starts(masked, cells), packed_mask.size_at(masked) == masked.size
  require packed_codes.was_put(both, masked, cells, codes)
  claim has_pair(both, cells, codes) and after_pair(both) == []

  packed_mask.still_starts(masked, both, cells)
}

pub proof fn still_has_pair(bytes: [u8], longer: [u8], cells: Mask, codes: Planes) {
  require has_pair(bytes, cells, codes), bytes.is_prefix_of(longer)
  claim has_pair(longer, cells, codes)
    and after_pair(longer) == longer[bytes.size - after_pair(bytes).size..]
  claim after_pair(bytes).is_prefix_of(after_pair(longer))

  packed_mask.still_starts(bytes, longer, cells)
}

proof fn still_has_old_part(bytes: [u8], longer: [u8], is_thinned: Bool, made: Edit) {
  require has_old_part(bytes, is_thinned, made), bytes.is_prefix_of(longer)
  claim has_old_part(longer, is_thinned, made)

  if is_thinned {
    packed_mask.still_starts(bytes, longer, made.changed())
    if has_pair(bytes, made.changed(), made.before) {
      still_has_pair(bytes, longer, made.changed(), made.before)
    }
  }
}

// Adding to a store keeps the edits that it has.
pub proof fn keeps_edit(before: Store, after: Store, body: u64, made: Edit) {
  require before.has_body(body, made), after.extends(before)
  claim after.has_body(body, made)

  if body & stored_bit != 0 {
    (bytes, longer) = (before.bytes[body >> address_shift..], after.bytes[body >> address_shift..])
    if body & drawn_bit == 0 {
      still_has_old_part(bytes, longer, body & thinned_bit != 0, made)
    } else {
      still_has_pair(bytes, longer, made.cells, made.after)
    }
  }
}

// A plain patch needs nothing from a store.
pub proof fn plain_is_anywhere(patch: Patch, before: Code, after: Code, made: Edit) {
  require patch.body == plain(before, after), made.cells == patch.bounds.mask()
  require every slot: Slot {
    made.after.get(slot) == after and (made.before.get(slot) == before or not made.cells.has(slot))
  }

  claim every store: Store { store.has(patch, made) }
}
