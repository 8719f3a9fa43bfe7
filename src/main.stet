// steady SCAN OUT --width N --height N
//
// Reads the command line, runs the film module, and words what goes wrong.
import cli
import io
import sockets
import system
import tasks
import ./film
import ./inputs
import ./options { Options }
import ./problems { Problem }
import ./refusals { Refusal }
import ./report { Report }
import ./scans

fn run(options: Options) {
  // Nothing is written until OUT is known not to be an input.
  claim before film.Film.steady(_, _, _) { inputs.refuse_to_overwrite returned _ }
  claim never uses files except [files.read, film.Film.steady]

  inputs.refuse_to_overwrite(options)
  scan = scans.open(options.scan.path(), options.read_format())
  reel = film.Film.new(scan, options.read_settings())
  out = options.out.path()

  // This is asked before OUT is replaced.
  place = place_for_report(out)
  stopping_cleanly(out, (edit is_replaced) => {
    report = reel.steady(out, edit is_replaced)
    match place {
      :stdout if is_replaced and not tasks.is_canceled() => print_until_signal(report)
      :stdout => io.with_stdout(print => report.print(piece => print(piece)))
      :stderr => report.print(piece => io.print_error(piece.trim_end()))
      :nowhere => {}
    }
  })
}

// A signal that's caught would have to wait for `io.with_stdout`, whose reader may have stalled.
fn print_until_signal(take report: Report) {
  report.print(piece => io.write_stdout(piece)) catch io.Error { reason: :canceled, .. } {}
}

// How long a run has to remove its unfinished output, once a signal has told it to stop.
const grace = 30s

// A signal makes `work` fail, which removes its draft, and then ends the program. For a stream it
// does that at once: there's nothing to remove, and a reader could hold the run up.
//
// `work` sets its argument once it has replaced OUT. After that, any signal or failure says so.
fn stopping_cleanly<E>(out: Path?, work: fn(edit Bool) fails E | io.Error) {
  var is_replaced = false
  if out is not some(path) or (io.stat(path) is some(stat) and stat.kind is not :file) {
    return work(edit is_replaced)
  }

  (_, received) = sockets.until_signal([:int, :term, :hup], grace, () => {
    work(edit is_replaced) catch failure {
      if is_replaced { say_replaced() }
      if tasks.is_canceled() { fail film.Stopped {} }
      fail failure
    }
  }) catch io.Error(e) {
    // Only once signals aren't caught does a print to a closed pipe end the program by SIGPIPE.
    if is_replaced and e.reason is :closed { io.with_stdout(print => print("\n")) }
    fail e
  }

  if received is some(signal) {
    if is_replaced { say_replaced() }
    Signals.exit_with_signal(signal)
  }
}

fn say_replaced() { Log.line("steady: OUT was replaced") }

type ReportPlace = stdout | stderr | nowhere

// The report mustn't end up among the frames, except on a terminal, which keeps no film.
fn place_for_report(out: Path?) -> ReportPlace {
  if out is some(path) and not io.is_same_file(path, "/dev/stdout") { return :stdout }
  are_joined = io.is_same_file("/dev/stdout", "/dev/stderr")
  if are_joined and not Terminal.is_terminal(:error) { :nowhere } else { :stderr }
}

// Prints the message on standard error, with any control characters escaped, and returns the code.
fn report_error(exit_code: u8, message: Str) -> u8 {
  io.report(exit_code, "steady: {system.unquoted_line(message)}")
}

fn main() -> u8 {
  options = cli.read<Options>("steady") catch e { return cli.report(e) }
  run(options) catch failure {
    return match failure {
      Refusal(refusal) => if refusal.message() is some(message) {
        report_error(2, message)
      } else {
        2
      }
      Problem(problem) => report_error(problem.exit_code(), problem.message())
      film.Stopped(_) => report_error(3, "the run was stopped")
      io.Error(e) => report_error(3, "can't write the output: {e}")
    }
  }

  0
}
