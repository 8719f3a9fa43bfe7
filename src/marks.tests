fn parse(text: [u8]) -> Builder {
  var builder = Builder.new()
  builder.add_list(text)
  builder
}

fn just_cuts(take cuts: List<Size>) -> Builder { Builder { ..Builder.new(), cuts } }

expect parse("") == just_cuts([])
expect parse("# reel 1\r\n120\r\n\r\n 48 # the train\n48") == just_cuts([120, 48, 48])
expect parse("1\n-2") fails WrongLine { line_number: 2, mistake: :malformed }
expect parse("1 2") fails WrongLine { line_number: 1, mistake: :malformed }
expect parse("999999999999999999") fails WrongLine { line_number: 1, mistake: :malformed }
expect parse("# reel 1\r120\r48\r") == just_cuts([120, 48])
expect parse("bad 1\njoin 3-2") fails WrongLine { line_number: 2, mistake: :backward }

data Line { frame: u32?, has_comment: Bool }

test "every mark is read, however an editor saves the list" (lines: List<Line>, is_ended: Bool) {
  (start, ending) = (each("", "\u{feff}"), each("\n", "\r\n", "\r"))
  rows = lines.map(line => {
    (line.frame.map(frame => "{frame}") else "") + if line.has_comment { " # 7" } else { "" }
  })

  text = start + rows.join(ending) + if is_ended { ending } else { "" }
  expect parse(text) == just_cuts(lines.filter_map(line => line.frame.map(frame => Size(frame))))

  // A mistake is reported on its own line.
  expect parse(start + (rows + ["x"]).join(ending)) fails WrongLine {
    line_number: lines.size + 1,
    mistake: :malformed,
  }
}

test "a word, spaces or tabs, and frames make a mark" (a: Range, b: Range, c: Range, d: Range) {
  gap = each(" ", "\t", " \t  ")
  var expected = just_cuts([7])
  expected.add(:bad, [b, d])
  expected.add(:hold, [c])
  expected.add(:join, [a])
  expect parse("join{gap}{a}\n bad{gap}{b} # hold 1\r\n7\rhold{gap}{c}#\nbad{gap}{d}\t") == expected
}

test "any other line is malformed" {
  line = each(
    "bad",
    "bad # 1",
    "bad1",
    "Bad 1",
    "cut 1",
    "1-2",
    "1 bad",
    "bad 1 2",
    "bad 1 - 2",
    "bad 1-",
    "bad hold 1",
    "bad\u{c}1",
  )
  expect parse("hold 1\n{line}\n2") fails WrongLine { line_number: 2, mistake: :malformed }
}
