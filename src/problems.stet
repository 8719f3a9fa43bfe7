// What can be wrong with a scan, or with its marks.
import io
import ./marks

pub type Problem =
  | not_a_file
  | empty
  | partial_frame(size: Size, frame_bytes: Size)
  | too_bright(frame: Size, level: Int)
  | cut_past_end(frame: Size, frame_count: Size)
  | mark_past_end(kind: marks.Kind, frame: Size, frame_count: Size)
  | changed(frame: Size)
  | scan_changed
  | unreadable(io.Error)

// It's 1 if the scan doesn't fit the format or has changed, and 2 if the command line is at fault.
pub fn Problem.exit_code(self) -> u8 {
  match self {
    :empty | :partial_frame(_, _) | :too_bright(_, _) | :changed(_) | :scan_changed => 1
    :not_a_file | :unreadable(_) | :cut_past_end(_, _) | :mark_past_end(_, _, _) => 2
  }
}

pub fn Problem.message(self) -> Text {
  match self {
    :not_a_file => "the scan has to be a regular file, since it's read twice"
    :empty => "the scan has no frames"
    :partial_frame(size, frame_bytes) => "the scan's {size} bytes aren't whole frames of {frame_bytes}: check --width, --height and --depth"
    :too_bright(frame, level) => "frame {frame} has level {level}, which is too high for --depth"
    :cut_past_end(frame, frame_count) =>
      "a cut is marked at frame {frame}, but the last frame is {frame_count - 1}"
    :mark_past_end(kind, frame, frame_count) =>
      "frame {frame} is marked as {kind.title}, but the last frame is {frame_count - 1}"
    :changed(frame) => "frame {frame} changed while the scan was being read"
    :scan_changed => "the scan changed while it was being read"
    :unreadable(e) => "{e}"
  }
}
