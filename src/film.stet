// Corrects a whole film. Each frame is surveyed ahead of its turn, and read again to be corrected.
import io
import ./corrections { Largest }
import ./dealing { Plan }
import ./frames { Format }
import ./layouts { Layout, Percent }
import ./report { Cut, CutKind, Report }
import ./sizes
import ./splitting
import ./strips
import ./surveys { Survey }
import ./window { Radius, Summary }

// `marked_cuts` has the numbers of frames that begin a scene, counting from 0. `top` is how many
// corrections to report.
pub data Settings { radius: Radius, marked_cuts: Set<Size>, cut_threshold: Percent, top: Size }

// Says whether a scene begins at this frame, and why. `change` is from the frame before it.
fn Settings.cut_at(self, frame: Size, change: Percent) -> CutKind? {
  claim (result is not none) == (@marked_cuts.has(frame) or change >= @cut_threshold)

  if @marked_cuts.has(frame) {
    :marked
  } else if change >= @cut_threshold {
    :detected
  } else {
    none
  }
}

pub type Problem =
  | not_a_file
  | empty
  | partial_frame(size: Size, frame_bytes: Size)
  | too_bright(frame: Size, level: Int)
  | cut_past_end(frame: Size, frame_count: Size)
  | changed(frame: Size)
  | unreadable(io.Error)

pub type Film { file: io.File, format: Format, frame_count: Size }

pub fn open(path: Path, format: Format) -> Film {
  file = io.open(path) catch e { fail Problem.unreadable(e) }
  stat = file.stat() catch e { fail Problem.unreadable(e) }
  if stat.kind is not :file { fail Problem.not_a_file }
  if stat.size == 0 { fail Problem.empty }
  if stat.size % format.frame_bytes() != 0 {
    fail Problem.partial_frame(stat.size, format.frame_bytes())
  }

  Film { file, format, frame_count: stat.size / format.frame_bytes() }
}

// Passes each corrected frame to `write`, in order.
pub fn Film.steady(self, settings: Settings, write: fn([u8]) fails io.Error) -> Report {
  for cut in settings.marked_cuts {
    if cut >= @frame_count { fail Problem.cut_past_end(cut, @frame_count) }
  }

  work_sizes = sizes.for_format(@format)
  var waiting = Deque<Survey>()

  // The summaries of consecutive frames, beginning with frame number `first`.
  var summaries = List<Summary>(), first = 0
  var last_layout: Layout? = none
  var cuts = List<Cut>(), largest = Largest.new(settings.top)
  for number in 0..@frame_count {
    if number - first > settings.radius {
      summaries.remove(0)
      first += 1
    }

    for ahead in first + summaries.size..min(number + settings.radius + 1, @frame_count) {
      survey = @survey(ahead, work_sizes)
      (histogram, layout) = (survey.tally.histogram(), survey.layout)
      cut = if last_layout is some(last) {
        settings.cut_at(ahead, layouts.change(last, layout))
      } else {
        none
      }

      if cut is some(kind) { cuts.push(Cut { frame: ahead, kind }) }
      summaries.push(Summary { histogram, follows_cut: cut is not none })
      last_layout = layout
      waiting.push_back(survey)
    }

    survey = waiting.pop_front() else panic("a frame is surveyed before its turn")
    histogram = summaries[number - first].histogram
    target = window.target(summaries, number - first, settings.radius)
    correction = corrections.measure(number, histogram, target)
    if correction.total > 0 { largest.offer(correction) }
    {
      splits = splitting.find(
        survey.reading,
        survey.tally,
        histogram,
        target,
        work_sizes,
        (at, edit into) => @fetch(number, at, edit into),
      )

      Plan.new(survey.reading, splits, target)
        .carry_out((at, edit into) => @fetch(number, at, edit into), (_, bytes) => write(bytes))
    } catch strips.Changed(_) {
      fail Problem.changed(number)
    }
  }

  Report { frame_count: @frame_count, pixel_count: @format.pixel_count(), cuts, largest }
}

fn Film.fetch(self, number: Size, at: Size, edit into: [u8]) {
  start = number * @format.frame_bytes() + at
  size = @file.read_at(start, edit into) catch e { fail Problem.unreadable(e) }
  if size < into.size { fail Problem.changed(number) }
}

fn Film.survey(self, number: Size, work_sizes: sizes.Sizes) -> Survey {
  surveys.survey(
    @format,
    work_sizes,
    (at, edit into) => @fetch(number, at, edit into),
  ) catch surveys.TooBright(e) {
    fail Problem.too_bright(number, e.level)
  }
}
