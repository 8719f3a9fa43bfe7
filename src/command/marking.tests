// What bad, held and joined frames do.
import server/scenarios { CommandResult, read_file_bytes, run_command }
import ../main { flickering_scene, heading, pair, steadied, with_scan }

test "a bad frame is repaired from its neighbors, and doesn't lighten them" with scenarios {
  with_scan("0<6Bzp2>8D", () => {
    result = run_command("in - {pair} -r 2 --bad 2 --cut-threshold 100")
    expect result.exit_code == 0
      and result.stdout == "2>3?@45A6B"
      and result.stderr.contains("scene")
  })
}

test "a flash that's marked as bad is repaired, and doesn't cut its scene" with scenarios {
  with_scan("06z06", () => {
    report = """
      5 frames in 1 scene
      {heading}
              2     71.00    -71.00        71
              0      2.00     +2.00         2
              1      2.00     -2.00         2
              3      2.00     +2.00         2
              4      2.00     -2.00         2

      """
    expect run_command("in out --width 1 --height 1 -r 1 --bad 2")
      == CommandResult { stdout: report }
  })
}

test "a cut is detected past a bad frame, unless one is marked there" with scenarios {
  with_scan("03~tw!63", () => {
    report = """
      8 frames in 3 scenes
      cut at frame 3 (detected)
      cut at frame 5 (marked)
      {heading}
              2     75.00    -75.00        75
              5     21.00    +21.00        21
              0      1.00     +1.00         1
              1      1.00     -1.00         1
              3      1.00     +1.00         1
              4      1.00     -1.00         1
              6      1.00     -1.00         1
              7      1.00     +1.00         1

      """
    join = each("", " --join 0 --join 2")  // Neither of these does anything.
    expect run_command("in out --width 1 --height 1 -r 1 --bad 2 --bad 5 --cut 5{join}")
      == CommandResult { stdout: report }
  })
}

test "no picture in a bad frame changes another frame, and a held one is kept" with scenarios {
  (scan, size) = (flickering_scene(1) + flickering_scene(2), 96 * 64)
  frame = each(0..8)
  (start, end) = (frame * size, (frame + 1) * size)
  odd = each(List.filled(size, u8(255)), copy flickering_scene(3)[..size])
  with_scan([], () => {
    usual = steadied(scan, " --bad {frame}")
    expect steadied(concat([scan[..start], odd, scan[end..]]), " --bad {frame} --hold {frame}")
      == concat([usual[..start], odd, usual[end..]])
  })
}

test "a fade keeps its ends if they're held" with scenarios {
  with_scan("xndZPF<2", () => {
    expect run_command("in - --width 1 --height 1 -r 1").stdout == "undZPF<5"
    expect run_command("in - --width 1 --height 1 -r 2 --hold 6-7 --hold 0 --hold 0-1")
      == CommandResult { stdout: "xndZPF<2", stderr: "8 frames in 1 scene\nno frame was changed\n" }
  })
}

test "no cut is detected at a joined frame, but a marked one stands" with scenarios {
  with_scan("0z0z0z", () => {
    report = """
      6 frames in 3 scenes
      cut at frame 3 (marked)
      cut at frame 5 (detected)
      {heading}
              1     37.00    -37.00        37
              0     25.00    +25.00        25
              2     25.00    +25.00        25

      """
    expect run_command("in out --width 1 --height 1 -r 1 --join 0-4 --cut 3 --top 3")
      == CommandResult { stdout: report }
  })
}
