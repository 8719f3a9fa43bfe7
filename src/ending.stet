// How a run ends: saving the frames, printing the report, signals, messages and the exit code.
import io
import sockets
import system
import tasks
import unix { SignalKind }
import ./drafts
import ./film { Film, Unfinished }
import ./outputs { Output, ReportPlace }
import ./problems { Problem }
import ./refusals { Refusal }
import ./report { Report }

// How long a run has to remove its unfinished output, once a signal has told it to stop.
const grace = 30s

pub type Failure =
  | refused(Refusal)
  | problem(Problem)
  | unwritable(io.Error)
  | report_unread(io.Error)  // The report's reader has gone.
  | stopped                  // A signal came before the work was done.

// `is_replaced` is set once OUT has the new frames, even if something fails after that.
type Ending { is_replaced: Bool = false, failure: Failure? = none, signal: SignalKind? = none }

// Writes the corrected film and its report, and returns the exit code.
pub fn see_through(film: Film, output: Output) -> u8 {
  var ending = Ending {}
  if output.kind is :stream {
    // A signal ends this at once: there's nothing to remove, and a reader could hold the run up.
    ending.attempt(film, output)
  } else {
    ending.attempt_catching_signals(film, output)
  }

  // If the report's reader has gone, the run ends by SIGPIPE, unless OUT was written in place.
  if ending.failure is some(:report_unread(_)) and (ending.is_replaced or output.kind is :stream) {
    raise_sigpipe()
  }

  // This only takes effect once main has returned.
  if ending.signal is some(signal) { Signals.exit_with_signal(signal) }
  ending.failure.map(failure => failure.announce()) else 0
}

// The inner call tells whether a signal came during the work. The outer one keeps a signal that
// comes just after a failure from ending the run before it has said that OUT was replaced.
fn Ending.attempt_catching_signals(edit self, film: Film, output: Output) {
  signal = until_signal(() => {
    is_signaled = until_signal(() => @attempt(film, output)) is not none
    if @is_replaced and (is_signaled or @failure is not none) {
      Log.line("steady: OUT was replaced")
    }
  })

  @signal = signal
}

// Cancels `work` if a signal comes, and returns that signal.
fn until_signal(work: fn()) -> SignalKind? {
  sockets.until_signal([:int, :term, :hup], grace, work).1
}

fn Ending.attempt(edit self, film: Film, output: Output) {
  report = @write_frames(film, output) catch failure {
    return @record(match failure {
      Problem(problem) => :problem(problem)
      io.Error(e) => :unwritable(e)
      Unfinished(_) => :stopped
    })
  }

  @print_report(report, output.report_place) catch e {
    @record(if e.reason is :closed { :report_unread(e) } else { :unwritable(e) })
  }
}

// A signal can make any step fail, so it's taken as the cause of whatever fails after it.
fn Ending.record(edit self, take failure: Failure) {
  @failure = if tasks.is_canceled() { :stopped } else { failure }
}

// Where no draft can be made, writing in order says why.
fn Ending.write_frames(edit self, film: Film, output: Output) -> Report {
  if output.kind is :replaceable(target) and drafts.begin(target) is some(draft) {
    draft.save(edit @is_replaced, () => film.steady_to_draft(draft))
  } else {
    film.steady_in_order(output.path)
  }
}

// Once OUT is replaced, a new signal cuts the report short, since its reader may have stalled. Any
// other that's caught waits for it, such as one that came just too late to stop the save.
fn Ending.print_report(self, take report: Report, place: ReportPlace) {
  if @is_replaced and not tasks.is_canceled() {
    print(report, place) catch io.Error { reason: :canceled, .. } {}
  } else {
    tasks.uncanceled(forever, () => print(report, place))
  }
}

fn print(take report: Report, place: ReportPlace) {
  match place {
    :stdout => report.print(piece => io.write_stdout(piece))
    :stderr => report.print(piece => io.print_error(piece.trim_end()))
    :nowhere => {}
  }
}

// `io.write_stdout` never raises SIGPIPE, but an ordinary print to the closed pipe does, once no
// signals are being caught. `Signals.exit_with_signal` wouldn't do, since a run that was started
// with SIGPIPE ignored has to go on to its message and exit with 3.
fn raise_sigpipe() {
  io.with_stdout(add => add("\n")) catch _ {}
}

// Says what went wrong, and returns the exit code.
pub fn Failure.announce(self) -> u8 {
  match self {
    :refused(refusal) => if refusal.message() is some(message) { say(2, message) } else { 2 }
    :problem(problem) => say(problem.exit_code(), problem.message())
    :unwritable(e) | :report_unread(e) => say(3, "can't write the output: {e}")
    :stopped => say(3, "the run was stopped")
  }
}

// Prints the message on standard error, with any control characters escaped, and returns the code.
fn say(exit_code: u8, message: Str) -> u8 {
  io.report(exit_code, "steady: {system.unquoted_line(message)}")
}
