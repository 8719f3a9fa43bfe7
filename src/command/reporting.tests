// What the report says, and where it goes.
import server/scenarios { CommandResult, read_file_bytes, run_command, write_file }
import ../main { heading, pair, with_scan }

test "the report lists the cuts and the largest corrections" with scenarios {
  with_scan([10, 50, 40, 44, 10, 50, 200, 250, 201, 251, 9, 9], () => {
    report = """
      6 frames in 4 scenes
      cut at frame 3 (detected)
      cut at frame 4 (marked)
      cut at frame 5 (marked)
      {heading}
              1      9.00     -6.00        15
              0      6.00     +4.00        10

      """
    options = "{pair} -r 1 --cut 0 --cut 5 --cut 4 --top 2"
    expect run_command("in out {options}") == CommandResult { stdout: report }
  })
}

test "a correction is listed even if the frame's brightness stays the same" with scenarios {
  with_scan([10, 50, 28, 32], () => {
    expect run_command("in out {pair} -r 1").stdout.contains("0      6.00     +0.00         6\n")
  })
}

test "the report measures what was changed, over all of a frame's pixels" with scenarios {
  with_scan("(Pd0Zx(Pd", () => {
    report = """
      3 frames in 1 scene
      {heading}
              1      5.00     -5.00        10
              0      3.33     +3.33         7
              2      3.33     +3.33         7

      """
    expect run_command("in out --width 3 --height 1 -r 1 --cut-threshold 100 --black 48")
      == CommandResult { stdout: report }
  })
}

test "bad frames with nothing to be repaired from are listed in runs, unless they're held"
    with scenarios {
  with_scan("zz0zzzzzz3", () => {
    options = "--width 1 --height 1 -r 1 --bad 0-1 --bad 3-6 --bad 5-8 --hold 6 --top 0"
    expect run_command("in out {options}") == CommandResult {
      stdout: "10 frames in 1 scene\nnot repaired: 0\nnot repaired: 4-5\nnot repaired: 7\n",
    }

    expect read_file_bytes("out") == "z000zzzz33".bytes
  })
}

test "a run that isn't repaired is listed after the cuts, even if it crosses one" with scenarios {
  with_scan("06z06", () => {
    report = """
      5 frames in 2 scenes
      cut at frame 2 (marked)
      not repaired: 0-4
      no frame was changed

      """
    expect run_command("in - --width 1 --height 1 --bad 0-4 --cut 2")
      == CommandResult { stdout: "06z06", stderr: report }
  })
}

test "a long report is whole and in order, on either stream" with scenarios {
  // The frames are 60 and 66 by turns, in scenes of two, so each moves by 2 toward the other.
  var cuts = "", report = "300 frames in 150 scenes\n"
  for frame in 2..300 by 2 {
    cuts.add("{frame}\n")
    report.add("cut at frame {frame} (marked)\n")
  }

  report.add("{heading}\n")
  for frame in 0..300 {
    report.add("{"{frame}".pad_start(9)}      2.00     {["+", "-"][frame % 2]}2.00         2\n")
  }

  with_scan("<B".repeat(150), () => {
    write_file("cuts", cuts)
    options = "--width 1 --height 1 -r 1 --cuts cuts --top 300"
    expect run_command("in out {options}") == CommandResult { stdout: report }
    expect run_command("in - {options}")
      == CommandResult { stdout: ">@".repeat(150), stderr: report }
  })
}

test "the report stays out of frames that are printed" with scenarios {
  with_scan("ab", () => {
    expect run_command("in - {pair}")
      == CommandResult { stdout: "ab", stderr: "1 frame in 1 scene\nno frame was changed\n" }
    expect run_command("in out {pair} --top 0") == CommandResult { stdout: "1 frame in 1 scene\n" }
  })
}
