// steady SCAN OUT --width N --height N
//
// Reads the command line, runs the film module, and words what goes wrong.
import cli
import io
import sockets
import system
import tasks
import ./drafts
import ./film
import ./frames
import ./layouts
import ./marks { Marks }
import ./problems { Problem }
import ./ranges { FrameSet, Range }
import ./report { Report }
import ./schedule
import ./window

// Removes flicker from a file of raw grayscale frames.
data Options {
  scan: cli.File,             // the frames, one after another
  out: cli.FileOrDash,        // where to write the corrected frames, or - for standard output
  width: frames.Side,         // pixels in a row
  height: frames.Side,        // rows in a frame
  depth: frames.Depth = 8,    // bits in a pixel, which takes two bytes above 8, low byte first
  radius: window.Radius = 5,  // how many frames to blend on each side
  black: Size?,               // leave pixels at or below this level as they were scanned
  cut: List<Size>,            // a frame that begins a scene, counting from 0
  bad: List<Range>,           // a frame to repair and not blend from, or a range such as 20-23
  hold: List<Range>,          // a frame to leave alone, or a range
  join: List<Range>,          // a frame at which no cut is detected, or a range
  cuts: List<cli.File>,       // a file of marks, one on each line, such as 48 or bad 20-23
  // how much change is a cut, or 100 to detect none
  cut_threshold: layouts.Percent = layouts.default_threshold,
  top: Size = 10,  // how many of the largest corrections to list
}

Options is cli.Cli {
  scan as "SCAN",
  out as "OUT",
  radius as "-r --radius",
  black as "--black LEVEL",
  cut as "--cut FRAME",
  bad as "--bad FRAMES",
  hold as "--hold FRAMES",
  join as "--join FRAMES",
  cut_threshold as "--cut-threshold PERCENT"
}

table Input | title: Str {
  scan      | "the scan"
  cuts      | "the list of cuts"
}

fn Options.files_of(self, input: Input) -> List<cli.File> {
  match input {
    :scan => [@scan]
    :cuts => @cuts
  }
}

type Refusal =
  | reports_to_input
  | prints_to(Input)
  | overwrites(Input)
  | removes(Input)
  | unreadable_cuts(io.Error)
  | wrong_line(marks.BadLine, list: cli.File?)  // A list is only named if there are several.
  | black_too_high(highest: Int)

fn read_settings(options: Options) -> schedule.Settings {
  Marks { cuts, bad, held, joined } = take read_marks(options)
  schedule.Settings {
    radius: options.radius,
    black: options.black,
    marked_cuts: Set.of(options.cut + cuts),
    bad: FrameSet.of(bad + options.bad),
    held: FrameSet.of(held + options.hold),
    joined: FrameSet.of(joined + options.join),
    cut_threshold: options.cut_threshold,
    top: options.top,
  }
}

fn read_marks(options: Options) -> Marks {
  var all = Marks {}
  for list in options.cuts {
    text = io.read(list.path()) catch e { fail Refusal.unreadable_cuts(e) }
    all = marks.parse(text, earlier: all) catch line {
      fail Refusal.wrong_line(line, if options.cuts.size > 1 { list } else { none })
    }
  }

  all
}

// Only a regular file can be harmed, so a device or a pipe is passed over.
fn find_input<E>(options: Options, matches: fn(Path) -> Bool fails E) -> Input? {
  Input.all.first_where(input => options.files_of(input).any(file => {
    // An input that can't be looked at is refused when it's read.
    stat = (io.stat(file.path()) catch _ { none }) else return false
    stat.kind is :file and matches(file.path())
  }))
}

fn input_at(options: Options, path: Path) -> Input? {
  find_input(options, input => io.is_same_file(input, path))
}

// A stream leads to an input after `>> SCAN` or `2>> SCAN`.
fn refuse_to_overwrite_inputs(options: Options) {
  // This comes first, since any other refusal would be printed there.
  if input_at(options, "/dev/stderr") is not none { fail Refusal.reports_to_input }
  if input_at(options, "/dev/stdout") is some(input) { fail Refusal.prints_to(input) }

  out = options.out.path() else return
  if input_at(options, out) is some(input) { fail Refusal.overwrites(input) }

  // Saving clears away the drafts that earlier runs have left.
  if find_input(options, drafts.is_draft) is some(input) { fail Refusal.removes(input) }
}

fn run(options: Options) {
  // Nothing is written until OUT is known not to be an input.
  claim before film.Film.steady(_, _, _, _) { refuse_to_overwrite_inputs returned _ }
  claim never uses files except [files.read, film.Film.steady]

  refuse_to_overwrite_inputs(options)
  format = frames.Format { width: options.width, height: options.height, depth: options.depth }
  highest = format.level_count() - 1
  if options.black is some(black) and black > highest { fail Refusal.black_too_high(highest) }

  scan = film.open(options.scan.path(), format)
  settings = read_settings(options)
  out = options.out.path()

  // This is asked before OUT is replaced.
  place = place_for_report(out)
  stopping_cleanly(out, (edit is_replaced) => {
    report = scan.steady(settings, out, edit is_replaced)
    match place {
      :stdout if is_replaced and not tasks.is_canceled() => print_until_signal(report)
      :stdout => io.with_stdout(print => report.print(piece => print(piece)))
      :stderr => report.print(piece => io.print_error(piece.trim_end()))
      :nowhere => {}
    }
  })
}

// A signal that's caught would have to wait for `io.with_stdout`, whose reader may have stalled.
fn print_until_signal(take report: Report) {
  report.print(piece => io.write_stdout(piece)) catch io.Error { reason: :canceled, .. } {}
}

// How long a run has to remove its unfinished output, once a signal has told it to stop.
const grace = 30s

// A signal makes `work` fail, which removes its draft, and then ends the program. For a stream it
// does that at once: there's nothing to remove, and a reader could hold the run up.
//
// `work` sets its argument once it has replaced OUT. After that, any signal or failure says so.
fn stopping_cleanly<E>(out: Path?, work: fn(edit Bool) fails E | io.Error) {
  var is_replaced = false
  if out is not some(path) or (io.stat(path) is some(stat) and stat.kind is not :file) {
    return work(edit is_replaced)
  }

  (_, received) = sockets.until_signal([:int, :term, :hup], grace, () => {
    work(edit is_replaced) catch failure {
      if is_replaced { say_replaced() }
      if tasks.is_canceled() { fail film.Stopped {} }
      fail failure
    }
  }) catch io.Error(e) {
    // Only once signals aren't caught does a print to a closed pipe end the program by SIGPIPE.
    if is_replaced and e.reason is :closed { io.with_stdout(print => print("\n")) }
    fail e
  }

  if received is some(signal) {
    if is_replaced { say_replaced() }
    Signals.exit_with_signal(signal)
  }
}

fn say_replaced() { Log.line("steady: OUT was replaced") }

type ReportPlace = stdout | stderr | nowhere

// The report mustn't end up among the frames, except on a terminal, which keeps no film.
fn place_for_report(out: Path?) -> ReportPlace {
  if out is some(path) and not io.is_same_file(path, "/dev/stdout") { return :stdout }
  are_joined = io.is_same_file("/dev/stdout", "/dev/stderr")
  if are_joined and not Terminal.is_terminal(:error) { :nowhere } else { :stderr }
}

// Prints the message on standard error, with any control characters escaped, and returns the code.
fn report_error(exit_code: u8, message: Str) -> u8 {
  io.report(exit_code, "steady: {system.unquoted_line(message)}")
}

fn report_problem(problem: Problem) -> u8 {
  match problem {
    :unreadable(e) => report_error(2, "{e}")
    :not_a_file => report_error(2, "the scan has to be a regular file, since it's read twice")
    :empty => report_error(1, "the scan has no frames")
    :partial_frame(size, frame_bytes) => report_error(
      1,
      "the scan's {size} bytes aren't whole frames of {frame_bytes}: check --width, --height and --depth",
    )
    :too_bright(frame, level) =>
      report_error(1, "frame {frame} has level {level}, which is too high for --depth")
    :cut_past_end(frame, frame_count) =>
      report_error(2, "a cut is marked at frame {frame}, but the last frame is {frame_count - 1}")
    :mark_past_end(kind, frame, frame_count) => report_error(
      2,
      "frame {frame} is marked as {kind.title}, but the last frame is {frame_count - 1}",
    )
    :changed(frame) => report_error(1, "frame {frame} changed while the scan was being read")
    :scan_changed => report_error(1, "the scan changed while it was being read")
  }
}

table describe(mistake: ranges.Mistake) -> Str {
  :malformed => "isn't a frame number, or a mark such as bad 20-23"
  :backward  => "has a range that runs backward"
}

fn report_wrong_line(line: marks.BadLine, list: cli.File?) -> u8 {
  name = list.map(file => " \"{file.text()}\"") else ""
  report_error(2, "line {line.line_number} of the list of cuts{name} {describe(line.mistake)}")
}

fn main() -> u8 {
  options = cli.read<Options>("steady") catch e { return cli.report(e) }
  run(options) catch failure {
    return match failure {
      Problem(problem) => report_problem(problem)
      Refusal(:reports_to_input) => 2  // A message would go there too.
      Refusal(:prints_to(input)) => report_error(2, "standard output goes to {input.title}")
      Refusal(:overwrites(input)) => report_error(2, "OUT would overwrite {input.title}")
      Refusal(:removes(input)) =>
        report_error(2, "{input.title} is an unfinished output, which saving may remove: rename it")
      Refusal(:unreadable_cuts(e)) => report_error(2, "{e}")
      Refusal(:black_too_high(highest)) =>
        report_error(2, "--black has to be from 0 to {highest} at this depth")
      Refusal(:wrong_line(line, list)) => report_wrong_line(line, list)
      film.Stopped(_) => report_error(3, "the run was stopped")
      io.Error(e) => report_error(3, "can't write the output: {e}")
    }
  }

  0
}
