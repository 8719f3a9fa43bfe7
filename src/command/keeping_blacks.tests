// What --black does.
import random
import server/scenarios { CommandResult, read_file_bytes, run_command }
import ../frames
import ../main { Few, heading, pair, with_scan }
import ../model
import ../samples

test "black pixels come out as they went in, and still count in the other frames' blends"
    with scenarios {
  (scan, options, expected) = each(
    ("(Pd0Zx(Pd", "--width 3 --black 48", "(Sk0Un(Sk"),
    ("Z01d<Fn)2", "--width 3 --black 48", "]08d4<k)9"),
    ("PR(*(*", "--width 2 --black 80", "PP(*(*"),
    ("(P$z,T", "--width 2 --bad 1 --black 45", "(P$R,T"),
    ("0!0P0'0V0!0P", "--width 2 --depth 16 --black 10032", "0!0R0'0S0!0R"),
  )

  with_scan(scan, () => {
    result = run_command("in - --height 1 -r 1 --cut-threshold 100 {options}")
    expect result.exit_code == 0 and result.stdout == expected and result.stderr.contains("scene")
  })
}

test "--black 0 keeps level 0, which is otherwise corrected" with scenarios {
  with_scan([0, 50, 6, 56], () => {
    expect run_command("in - {pair} -r 1").stdout.bytes == [2, 52, 4, 54]
    expect run_command("in - {pair} -r 1 --black 0").stdout.bytes == [0, 52, 4, 54]
  })
}

test "a pixel that the blend would take below a black one stops at its level" with scenarios {
  with_scan([9, 12, 80, 0, 0, 80, 0, 0, 80], () => {
    options = "--width 3 --height 1 -r 2 --cut-threshold 100"
    expect run_command("in - {options}").stdout.bytes[..3] == [5, 6, 80]
    expect run_command("in - {options} --black {each(9..12)}").stdout.bytes[..3] == [9, 9, 80]
  })
}

test "a bad frame that's black all over is kept, and isn't listed as not repaired" with scenarios {
  with_scan("d(fh", () => {
    report = """
      4 frames in 1 scene
      {heading}
              2      1.00     +1.00         1
              3      1.00     -1.00         1

      """
    expect run_command("in out --width 1 --height 1 -r 1 --bad 1 --black 45")
      == CommandResult { stdout: report }
    expect read_file_bytes("out") == "d(gg".bytes
  })
}

test "a cut is detected even if every pixel is black" with scenarios {
  with_scan("(0xz", () => {
    expect run_command("in out --width 1 --height 1 -r 1 --black 255") == CommandResult {
      stdout: "4 frames in 2 scenes\ncut at frame 2 (detected)\nno frame was changed\n",
    }
  })
}

test "a black level keeps its pixels and the order, and changes no cut or list of repairs" (
  seed: Int,
  depth: frames.Depth,
  width: Few,
  length: Few,
) with scenarios {
  var rng = random.new(seed), levels = List<Int>()
  size = 4 * width
  for _ in 0..length { levels.extend(samples.random_levels(edit rng, depth, size)) }
  black = samples.random_black(edit rng, depth, levels)
  var options = "--width {width} --height 4 --depth {depth} -r {rng.below(3)} --top 0"
  options.add(" --cut-threshold {rng.below(101)}")
  for frame in samples.random_marks(edit rng, length).bad { options.add(" --bad {frame}") }

  with_scan(samples.encode(depth, levels), () => {
    usual = run_command("in usual {options}")
    expect usual.exit_code == 0 and run_command("in kept {options} --black {black}") == usual
    (blended, kept) = (levels_in("usual", depth), levels_in("kept", depth))
    for at in 0..levels.size by size {
      (before, after) = (levels[at..at + size], kept[at..at + size])
      expect every x, level in before { level > black or after[x] == level }
      expect model.keeps_order(before, after)
      expect after == model.restore_blacks(before, blended[at..at + size], black)
    }
  })
}

fn levels_in(path: Str, depth: frames.Depth) -> List<Int> {
  samples.decode(depth, read_file_bytes(path) else panic("there's no output"))
}
