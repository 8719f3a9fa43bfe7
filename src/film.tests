import sim
import system { FakeDisk }

test "a scan that changes after its survey is noticed, whether or not its tally was kept"
    with Fs, Disk, FileInfo, FileControl = FakeDisk.new(), Tables = Spares {} {
  io.save("in", [1, 2, 3, 4])
  scan = open("in", Format { width: 2, height: 1, depth: 8 })
  chosen = sizes.for_format(scan.format)
  :surveyed(surveyed) = scan.survey_ahead(1, 1, chosen) else panic("the scan is sound")
  var notes = copy surveyed.notes
  if each(false, true) { notes.tally = none }
  summaries: List<window.Summary> = [
    window.Summary { histogram: surveyed.histogram, follows_cut: false },
  ]

  writer = io.open_to_write("in")
  if each(false, true) { writer.resize(3) } else { writer.write_at(3, [9]) }
  expect correct(scan, Turn { number: 1, notes, summaries, center: 0 }) fails Problem.changed(1)
}

fn correct(scan: Film, take turn: Turn) {
  planned = scan.plan(turn, 1, sizes.for_format(scan.format))
  settings = Settings { radius: 1, marked_cuts: Set(), cut_threshold: 100, top: 0 }
  with Work = Schedule.new(settings, 2, 1) {
    scan.carry_out(planned, (_, _) => panic("nothing of a changed strip is written"))
  }
}

test "a tally is only kept if the radius leaves room for its carries as well as its table"
    with Fs, Disk, FileInfo, FileControl = FakeDisk.new(), Tables = Spares {} {
  io.save("in", List.filled(64 * 64, u8(0)))
  scan = open("in", Format { width: 64, height: 64, depth: 8 })
  chosen = Sizes { ..sizes.for_format(scan.format), bucket_bits: 0 }

  // The table has a byte for each level, and the count of black pixels wraps around 16 times.
  widest = (16 << 20) / (256 + 16 * 4)
  radius = each(0, widest, widest + 1)
  :surveyed(surveyed) = scan.survey_ahead(0, radius, chosen) else panic("the scan is sound")
  expect (surveyed.notes.tally is not none) == (radius <= widest)
}

fn save_with_syncs(settings: Settings) {
  scan = open("in", Format { width: 2, height: 1, depth: 8 })
  chosen = Sizes { ..sizes.for_format(scan.format), frames_per_sync: 1 }
  draft = drafts.begin("out") else fail Stopped {}
  with Work = Schedule.new(settings, scan.frame_count, 3) {
    draft.save(() => scan.steady_to_draft(settings, 3, chosen, draft))
  }
}

test "with several workers and a sync after each frame, a save that succeeds lasts"
    with Fs, Disk, FileInfo, FileControl = FakeDisk.new(), Tables = Spares {} {
  io.save("in", [10, 50, 30, 70, 10, 50, 30, 70])
  io.save("out", "old")
  settings = Settings { radius: 1, marked_cuts: Set(), cut_threshold: 100, top: 0 }
  var is_saved = false
  simulate(() => {
    save_with_syncs(settings) catch _ { return }
    is_saved = true
  })

  Disk.restart(Sim.below(9))
  out = io.read("out")
  expect out == [17, 57, 20, 60, 20, 60, 23, 63] or (out == "old".bytes and not is_saved)
}
