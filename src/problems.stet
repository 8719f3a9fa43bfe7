// What can be wrong with a scan, or with its marks.
import io
import ./marks

pub type Problem =
  | not_a_file
  | empty
  | partial_frame(size: Size, frame_bytes: Size)
  | too_bright(frame: Size, level: Int)
  | cut_past_end(frame: Size, frame_count: Size)
  | mark_past_end(kind: marks.Kind, frame: Size, frame_count: Size)
  | changed(frame: Size)
  | scan_changed
  | unreadable(io.Error)
