import system { FakeDisk }

test "a scan that changes after its survey is noticed, whether or not its tally was kept"
    with Fs, Disk, FileInfo, FileControl = FakeDisk.new() {
  io.save("in", [1, 2, 3, 4])
  scan = open("in", Format { width: 2, height: 1, depth: 8 })
  chosen = sizes.for_format(scan.format)
  :surveyed(surveyed) = scan.survey_ahead(1, 1, chosen) else panic("the scan is sound")
  var notes = copy surveyed.notes
  if each(false, true) { notes.tally = none }
  summaries: List<window.Summary> = [
    window.Summary { histogram: surveyed.histogram, follows_cut: false },
  ]

  writer = io.open_to_write("in")
  if each(false, true) { writer.resize(3) } else { writer.write_at(3, [9]) }
  expect correct(scan, Turn { number: 1, notes, summaries, center: 0 }) fails Problem.changed(1)
}

fn correct(scan: Film, take turn: Turn) {
  planned = scan.plan(turn, 1, sizes.for_format(scan.format))
  scan.carry_out(1, planned.plan, (_, _) => panic("nothing of a changed strip is written"))
}
