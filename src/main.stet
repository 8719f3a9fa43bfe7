// steady SCAN OUT --width N --height N
//
// Checks what's asked and opens the scan. src/ending.stet has all that follows from there.
import cli
import io
import ./ending { Failure }
import ./film { Film }
import ./inputs
import ./options { Options }
import ./outputs
import ./problems { Problem }
import ./refusals { Refusal }
import ./scans

fn run(options: Options) -> u8 {
  // Nothing is written until OUT is known not to be an input.
  claim before ending.see_through(_, _) { inputs.refuse_to_overwrite returned _ }
  claim never uses files except [files.read, ending.see_through]

  inputs.refuse_to_overwrite(options)
  scan = scans.open(options.scan.path(), options.read_format())
  settings = options.read_settings()
  ending.see_through(Film.new(scan, settings), outputs.examine(options.out.path()))
}

fn main() -> u8 {
  options = cli.read<Options>("steady") catch e { return cli.report(e) }
  run(options) catch failure {
    match failure {
      Refusal(refusal) => Failure.refused(refusal).announce()
      Problem(problem) => Failure.problem(problem).announce()
      io.Error(e) => Failure.unwritable(e).announce()
    }
  }
}
