test "the positions are those of the picks" (picked: Picks, size: SpanSize, is_full: Bool) {
  masks = if is_full { [u64.max_value(); spans.max_blocks] } else { picked }
  var positions = no_positions()
  count = if each(false, true) {
    list<4>(masks, size, edit positions)
  } else {
    list<8>(masks, size, edit positions)
  }

  expect positions[..count].map(x => u16(x))
    == List.filled_by(size, x => u16(x)).filter(x => (masks[x / 64] >> (x % 64)) & 1 == 1)
}
