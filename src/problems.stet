// What can be wrong with a scan, or with the cuts that are marked in it.
import io

pub type Problem =
  | not_a_file
  | empty
  | partial_frame(size: Size, frame_bytes: Size)
  | too_bright(frame: Size, level: Int)
  | cut_past_end(frame: Size, frame_count: Size)
  | changed(frame: Size)
  | scan_changed
  | unreadable(io.Error)
