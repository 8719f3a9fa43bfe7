test "levels are stored with the low byte first" {
  var bytes: List<u8> = [1, 0, 2, 0, 9]
  store(12, [0x403, 0xfff], edit bytes)
  expect bytes == [3, 4, 255, 15, 9]
}

test "a pixel of 8 bits takes one byte" {
  var bytes: List<u8> = [3, 4, 9]
  store(8, [1, 255], edit bytes)
  expect bytes == [1, 255, 9]
}
