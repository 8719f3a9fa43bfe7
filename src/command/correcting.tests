// The frames that come out of a scene with no marks.
import random
import server/scenarios { CommandResult, read_file_bytes, run_command }
import ../frames
import ../main { Few, heading, pair, pulse, with_scan }
import ../model
import ../samples

test "a pulse is evened out" with scenarios {
  with_scan(pulse, () => {
    expect run_command("in out {pair} -r 1").exit_code == 0
    expect read_file_bytes("out") == [17, 57, 20, 60, 17, 57]
    expect read_file_bytes("in") == pulse
    expect run_command("in - {pair} -r 1").stdout.bytes == [17, 57, 20, 60, 17, 57]
    expect run_command("in - {pair} -r 0").stdout.bytes == pulse
  })
}

test "by default, five frames on each side are blended, and ten corrections listed" with scenarios {
  with_scan(List.filled_by(13, frame => u8(36 * Int(frame == 6))), () => {
    report = run_command("in out --width 1 --height 1").stdout
    expect read_file_bytes("out") == [0, 1, 2, 3, 4, 5, 6, 5, 4, 3, 2, 1, 0]
    expect report.lines().size == 3 + 10
  })
}

test "an option that takes one value keeps its last" with scenarios {
  with_scan("0<0<0", () => {
    result = run_command("in - --width 1 --height 1 -r 4 --radius 1")
    expect result.exit_code == 0 and result.stdout == "46664" and result.stderr.contains("scene")
  })
}

test "equal pixels are ranked by their surroundings, which repeat the frame's edge" with scenarios {
  with_scan("zPPPPP(P<(28>DPVbz", () => {
    result = run_command("in - --width 3 --height 3 -r 1 --cut-threshold 100")
    expect result.exit_code == 0
      and result.stdout == `zVPRLJ(H9(5@DHPT\z`
      and result.stderr.contains("scene")
  })
}

test "a flat frame is shared between two levels, and is then steady" with scenarios {
  with_scan("A".repeat(3 * 720) + "D".repeat(720), () => {
    report = """
      2 frames in 1 scene
      {heading}
              0      0.50     +0.50         1
              1      0.50     -0.50         1

      """
    options = "--width 720 --height 2 -r 1 --cut-threshold 100"
    expect run_command("in out {options}") == CommandResult { stdout: report }
    expect run_command("out again {options}")
      == CommandResult { stdout: "2 frames in 1 scene\nno frame was changed\n" }
  })
}

test "films with no tie to share come out as the rules say" with scenarios {
  (scan, options, expected) = each(
    ("0AAAZ0>DJZ", "--width 5 -r 1 --cut-threshold 100", "0@BDZ0?CGZ"),
    ("AKU_AK", "--width 2 -r 1", "HRKUHR"),
    ("xndZPF<2", "--width 1 -r 5", "gb]XSMHC"),  // A fade is flattened at its ends.
    ("ADJadj", "--width 1 -r 65535 --cut 3", "EEEeee"),
  )

  with_scan(scan, () => {
    result = run_command("in - --height 1 {options}")
    expect result.exit_code == 0 and result.stdout == expected and result.stderr.contains("scene")
  })
}

test "the command matches the model" (
  seed: Int,
  depth: frames.Depth,
  width: Few,
  height: Few,
  length: Few,
) with scenarios {
  var rng = random.new(seed), pictures = List<List<Int>>()
  for _ in 0..length {
    pictures.push(samples.random_levels(edit rng, depth, width * height))
  }

  radius = [0, 1, 2, 3, 65_535][rng.below(5)]
  cuts = [rng.below(length), rng.below(length)]
  options = "--width {width} --height {height} --depth {depth} --cut-threshold 100"
  with_scan(samples.encode(depth, pictures.join([])), () => {
    expect run_command("in out {options} -r {radius} --cut {cuts[0]} --cut {cuts[1]}").exit_code
      == 0
    expect read_file_bytes("out")
      == samples.encode(depth, model.steady(pictures, width, radius, cuts).join([]))
  })
}

test "footage whose histogram holds still comes out as it went in" (
  seed: Int,
  depth: frames.Depth,
  width: Few,
  length: Few,
) with scenarios {
  var rng = random.new(seed), levels = List<Int>()
  var picture = samples.random_levels(edit rng, depth, 5 * width)
  for _ in 0..length {
    rng.shuffle(edit picture)
    levels.extend(picture)
  }

  scan = samples.encode(depth, levels)
  with_scan(scan, () => {
    result = run_command("in out --width {width} --height 5 --depth {depth} --cut-threshold 100")
    expect result.stdout.ends_with("no frame was changed\n") and read_file_bytes("out") == scan
  })
}
