// Cuts that the command finds by itself.
import server/scenarios { CommandResult, read_file_bytes, run_command }
import ../main { flickering_scene, heading, steadied, with_scan }

test "a leap is detected as a cut if it reaches the threshold" with scenarios {
  with_scan([0, 3, 131, 134], () => {
    expect run_command("in out --width 1 --height 1 -r 1 --cut-threshold 50").exit_code == 0
    expect read_file_bytes("out") == [1, 2, 132, 133]
    expect run_command("in out --width 1 --height 1 -r 1 --cut-threshold 51").exit_code == 0
    expect read_file_bytes("out") == [1, 34, 100, 133]
  })
}

test "by default, a leap of a quarter of the range is a cut, and one level less isn't"
    with scenarios {
  with_scan(`!a"%`, () => {
    report = """
      4 frames in 2 scenes
      cut at frame 1 (detected)
      {heading}
              1     21.00    -21.00        21
              2     17.00    +17.00        17
              3      1.00     -1.00         1

      """
    expect run_command("in out --width 1 --height 1 -r 1") == CommandResult { stdout: report }
  })
}

test "a flash is a scene of its own, and isn't corrected" with scenarios {
  with_scan("06z06", () => {
    report = """
      5 frames in 3 scenes
      cut at frame 2 (detected)
      cut at frame 3 (detected)
      {heading}
              0      2.00     +2.00         2
              1      2.00     -2.00         2
              3      2.00     +2.00         2
              4      2.00     -2.00         2

      """
    expect run_command("in out --width 1 --height 1 -r 1") == CommandResult { stdout: report }
    expect read_file_bytes("out") == "24z24".bytes
  })
}

test "scenes that are spliced come out as each does alone" with scenarios {
  (a, b) = (flickering_scene(1), flickering_scene(2))
  with_scan([], () => {
    expect steadied(a) != a
    expect steadied(a + b) == steadied(a) + steadied(b)
  })
}
