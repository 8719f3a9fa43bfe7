import ./samples

const format = Format { width: 2, height: 3, depth: 8 }
const frame: List<u8> = [1, 2, 3, 4, 5, 6]

test "a strip has the rows beside it, or repeats its own at the frame's edge" {
  var seen = List<List<u8>>()
  _ = read_first(format, 2, samples.fetcher(frame), strip => {
    seen.push(concat([strip.row(strip.top - 1), strip.row(strip.top), strip.row(strip.bottom)]))
  })

  expect seen == [[1, 2, 1, 2, 5, 6], [3, 4, 5, 6, 5, 6]]
}

test "a strip that has changed isn't visited again" {
  reading = read_first(format, 1, samples.fetcher(frame), _ => {})
  var changed = copy frame, tops = List<Int>()
  changed.swap(4, 5)
  expect reading.repeat(
    samples.fetcher(changed),
    (edit strip) => tops.push(strip.top),
  ) fails Changed {}
  expect tops == [0]
}
