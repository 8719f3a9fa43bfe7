// Reads a list of cuts. Each line has the number of a scene's first frame, or is blank. A # begins
// a comment.

const byte_order_mark = "\u{feff}"

// The marks that take a range of frames.
pub table Kind | title: Str {
  bad          | "bad"
  hold         | "held"
  join         | "joined"
}

pub data BadLine { line_number: Int }

pub fn parse(text: [u8]) -> List<Size> {
  var frames = List<Size>()
  body = text.strip_prefix(byte_order_mark) else text
  for index, line in body.replace("\r\n", "\n").replace("\r", "\n").lines() {
    word = line.cut('#').0.trim()
    if word.is_empty() { continue }
    number = word.parse_digits(10) else fail BadLine { line_number: index + 1 }
    frames.push(Size.of(number) else fail BadLine { line_number: index + 1 })
  }

  frames
}

expect parse("") == []
expect parse("# reel 1\r\n120\r\n\r\n 48 # the train\n48") == [120, 48, 48]
expect parse("1\n-2") fails BadLine { line_number: 2 }
expect parse("1 2") fails BadLine { line_number: 1 }
expect parse("999999999999999999") fails BadLine { line_number: 1 }
expect parse("# reel 1\r120\r48\r") == [120, 48]
