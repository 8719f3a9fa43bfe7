// Helpers for the tests in src/command, which run the real main on a simulated machine.
import random
import server/scenarios { CommandResult, read_file_bytes, run_command, write_file }
import ./samples

// Three frames of two pixels, of which the second is too bright.
pub const pulse: List<u8> = [10, 50, 30, 70, 10, 50]
pub const pair = "--width 2 --height 1"

// The lines of a report that come before its corrections.
pub const heading = """
  largest corrections, in levels:
      frame      mean     shift      peak
  """

pub type Few = Int where 1 <= it <= 6

pub fn with_scan(scan: [u8], scene: fn()) {
  scenarios.run(main, autostart: false, () => {
    write_file("in", scan)
    scene()
  })
}

pub fn refusal(exit_code: u8, message: Str) -> CommandResult {
  CommandResult { exit_code, stderr: "steady: {message}\n" }
}

// Four frames of 96×64. Each seed gives another picture.
pub fn flickering_scene(seed: Int) -> List<u8> {
  var rng = random.new(seed), scan = List<u8>()
  for number in 0..4 {
    view = samples.scenery(seed, 96, 64, pan: number)
    scan.extend(samples.encode(8, samples.expose(edit rng, view, 90 + 20 * (number % 2), 0)))
  }

  scan
}

// Runs the command on frames of that size.
pub fn steadied(scan: [u8], options: Str = "") -> List<u8> {
  write_file("in", scan)
  expect run_command("in out --width 96 --height 64{options}").exit_code == 0
  read_file_bytes("out") else panic("there's no output")
}
