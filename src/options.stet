// The command line, and the settings that it and its lists of marks add up to.
import cli
import io
import ./frames { Format }
import ./layouts
import ./marks { Marks }
import ./ranges { Range }
import ./refusals { Refusal }
import ./schedule
import ./window

// Removes flicker from a file of raw grayscale frames.
pub data Options {
  scan: cli.File,             // the frames, one after another
  out: cli.FileOrDash,        // where to write the corrected frames, or - for standard output
  width: frames.Side,         // pixels in a row
  height: frames.Side,        // rows in a frame
  depth: frames.Depth = 8,    // bits in a pixel, which takes two bytes above 8, low byte first
  radius: window.Radius = 5,  // how many frames to blend on each side
  black: Size?,               // leave pixels at or below this level as they were scanned
  cut: List<Size>,            // a frame that begins a scene, counting from 0
  bad: List<Range>,           // a frame to repair and not blend from, or a range such as 20-23
  hold: List<Range>,          // a frame to leave alone, or a range
  join: List<Range>,          // a frame at which no cut is detected, or a range
  cuts: List<cli.File>,       // a file of marks, one on each line, such as 48 or bad 20-23
  // how much change is a cut, or 100 to detect none
  cut_threshold: layouts.Percent = layouts.default_threshold,
  top: Size = 10,  // how many of the largest corrections to list
}

pub Options is cli.Cli {
  scan as "SCAN",
  out as "OUT",
  radius as "-r --radius",
  black as "--black LEVEL",
  cut as "--cut FRAME",
  bad as "--bad FRAMES",
  hold as "--hold FRAMES",
  join as "--join FRAMES",
  cut_threshold as "--cut-threshold PERCENT"
}

pub fn Options.read_format(self) -> Format {
  format = Format { width: @width, height: @height, depth: @depth }
  highest = format.level_count() - 1
  if @black is some(black) and black > highest { fail Refusal.black_too_high(highest) }
  format
}

pub fn Options.read_settings(self) -> schedule.Settings {
  schedule.Settings {
    radius: @radius,
    black: @black,
    marks: @read_marks(),
    cut_threshold: @cut_threshold,
    top: @top,
  }
}

fn Options.read_marks(self) -> Marks {
  var builder = marks.Builder.new()
  builder.add_cuts(@cut)
  builder.add(:bad, @bad)
  builder.add(:hold, @hold)
  builder.add(:join, @join)
  for list in @cuts {
    text = io.read(list.path()) catch e { fail Refusal.unreadable_cuts(e) }
    builder.add_list(text) catch line {
      fail Refusal.wrong_line(line, if @cuts.size > 1 { list } else { none })
    }
  }

  builder.finish()
}
