data Line { frame: u32?, has_comment: Bool }

test "every mark is read, however an editor saves the list" (lines: List<Line>, is_ended: Bool) {
  (start, ending) = (each("", "\u{feff}"), each("\n", "\r\n", "\r"))
  rows = lines.map(line => {
    (line.frame.map(frame => "{frame}") else "") + if line.has_comment { " # 7" } else { "" }
  })

  text = start + rows.join(ending) + if is_ended { ending } else { "" }
  expect parse(text) == lines.filter_map(line => line.frame.map(frame => Size(frame)))

  // A mistake is reported on its own line.
  expect parse(start + (rows + ["x"]).join(ending)) fails BadLine { line_number: lines.size + 1 }
}
