test "rows are read and written in place, with the low byte first" {
  format = Format { width: 2, height: 2, depth: 12 }
  var frame: List<u8> = [1, 0, 2, 0, 3, 4, 255, 15], levels = [u16(0); 2]
  format.load_row(format.row(frame, 1), edit levels)
  expect levels == [0x403, 0xfff]
  store(format.depth, levels, edit frame[..4])
  expect frame == [3, 4, 255, 15, 3, 4, 255, 15]
}

test "a pixel of 8 bits takes one byte" {
  format = Format { width: 2, height: 2, depth: 8 }
  var frame: List<u8> = [1, 255, 3, 4], levels = [u16(0); 2]
  format.load_row(format.row(frame, 0), edit levels)
  expect levels == [1, 255]
  store(format.depth, levels, edit frame[2..])
  expect frame == [1, 255, 1, 255]
}
