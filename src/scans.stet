// The file of frames that's being corrected.
import io
import ./frames { Format }
import ./problems { Problem }

// `opened` is how the file was when its frames were counted.
pub type Scan {
  file: io.File,
  opened: io.Stat,
  pub readonly format: Format,
  pub readonly frame_count: Size,
}

pub fn open(path: Path, format: Format) -> Scan {
  file = io.open(path) catch e { fail Problem.unreadable(e) }
  stat = file.stat() catch e { fail Problem.unreadable(e) }
  if stat.kind is not :file { fail Problem.not_a_file }
  if stat.size == 0 { fail Problem.empty }
  if stat.size % format.frame_bytes() != 0 {
    fail Problem.partial_frame(stat.size, format.frame_bytes())
  }

  Scan { file, opened: stat, format, frame_count: stat.size / format.frame_bytes() }
}

// Fills `into` with a frame's bytes, from `at` on.
pub fn Scan.fetch(self, number: Size, at: Size, edit into: [u8]) {
  start = number * @format.frame_bytes() + at
  size = @file.read_at(start, edit into) catch e { fail Problem.unreadable(e) }
  if size < into.size { fail Problem.changed(number) }
}

// A frame's checksums only cover the time between its own readings, and miss frames that are added.
pub fn Scan.fail_if_changed(self) {
  stat = @file.stat() catch e { fail Problem.unreadable(e) }
  if stat.size != @opened.size or stat.modified != @opened.modified { fail Problem.scan_changed }
}
