import system { FakeDisk }

test "a scan that changes between its two reads is noticed"
    with Fs, Disk, FileInfo, FileControl = FakeDisk.new() {
  io.save("in", [1, 2, 3, 4])
  scan = open("in", Format { width: 2, height: 1, depth: 8 })
  writer = io.open_to_write("in")
  settings = Settings { radius: 1, marked_cuts: Set(), cut_threshold: 100, top: 0 }
  is_shortened = each(false, true)
  expect scan.steady(settings, _ => {
    if is_shortened { writer.resize(3) } else { writer.write_at(3, [9]) }
  }) fails Problem.changed(1)
}
