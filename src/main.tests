// These tests run the real main on a simulated machine.
import random
import server/scenarios {
  CommandResult, check_all_or_nothing, check_concurrent, read_file_bytes, run_command,
  set_disk_fault, start_command, wait, write_file,
}
import ./model
import ./samples

// Three frames of two pixels, of which the second is too bright.
const pulse: List<u8> = [10, 50, 30, 70, 10, 50]
const pair = "--width 2 --height 1"
const replaced = "steady: OUT was replaced\n"

fn with_scan(scan: [u8], scene: fn()) {
  scenarios.run(main, autostart: false, () => {
    write_file("in", scan)
    scene()
  })
}

fn refusal(exit_code: u8, message: Str) -> CommandResult {
  CommandResult { exit_code, stderr: "steady: {message}\n" }
}

test "a pulse is evened out" with scenarios {
  with_scan(pulse, () => {
    expect run_command("in out {pair} -r 1").exit_code == 0
    expect read_file_bytes("out") == [17, 57, 20, 60, 17, 57]
    expect read_file_bytes("in") == pulse
    expect run_command("in - {pair} -r 1").stdout.bytes == [17, 57, 20, 60, 17, 57]
    expect run_command("in - {pair} -r 0").stdout.bytes == pulse
  })
}

test "the report lists the cuts and the largest corrections" with scenarios {
  with_scan([10, 50, 40, 44, 10, 50, 200, 250, 201, 251, 9, 9], () => {
    report = """
      6 frames in 4 scenes
      cut at frame 3 (detected)
      cut at frame 4 (marked)
      cut at frame 5 (marked)
      largest corrections, in levels:
          frame      mean     shift      peak
              1      9.00     -6.00        15
              0      6.00     +4.00        10

      """
    options = "{pair} -r 1 --cut 0 --cut 5 --cut 4 --top 2"
    expect run_command("in out {options}") == CommandResult { stdout: report }
  })
}

test "a correction is listed even if the frame's brightness stays the same" with scenarios {
  with_scan([10, 50, 28, 32], () => {
    expect run_command("in out {pair} -r 1").stdout.contains("0      6.00     +0.00         6\n")
  })
}

test "by default, five frames on each side are blended, and ten corrections listed" with scenarios {
  with_scan(List.filled_by(13, frame => u8(36 * Int(frame == 6))), () => {
    report = run_command("in out --width 1 --height 1").stdout
    expect read_file_bytes("out") == [0, 1, 2, 3, 4, 5, 6, 5, 4, 3, 2, 1, 0]
    expect report.lines().size == 3 + 10
  })
}

test "a long report is whole and in order, on either stream" with scenarios {
  // The frames are 60 and 66 by turns, in scenes of two, so each moves by 2 toward the other.
  var cuts = "", report = "300 frames in 150 scenes\n"
  for frame in 2..300 by 2 {
    cuts.add("{frame}\n")
    report.add("cut at frame {frame} (marked)\n")
  }

  report.add("largest corrections, in levels:\n    frame      mean     shift      peak\n")
  for frame in 0..300 {
    report.add("{"{frame}".pad_start(9)}      2.00     {["+", "-"][frame % 2]}2.00         2\n")
  }

  with_scan("<B".repeat(150), () => {
    write_file("cuts", cuts)
    options = "--width 1 --height 1 -r 1 --cuts cuts --top 300"
    expect run_command("in out {options}") == CommandResult { stdout: report }
    expect run_command("in - {options}")
      == CommandResult { stdout: ">@".repeat(150), stderr: report }
  })
}

test "the report stays out of frames that are printed" with scenarios {
  with_scan("ab", () => {
    expect run_command("in - {pair}")
      == CommandResult { stdout: "ab", stderr: "1 frame in 1 scene\nno frame was changed\n" }
    expect run_command("in out {pair} --top 0") == CommandResult { stdout: "1 frame in 1 scene\n" }
  })
}

test "a flat frame is shared between two levels, and is then steady" with scenarios {
  with_scan("A".repeat(3 * 720) + "D".repeat(720), () => {
    report = """
      2 frames in 1 scene
      largest corrections, in levels:
          frame      mean     shift      peak
              0      0.50     +0.50         1
              1      0.50     -0.50         1

      """
    options = "--width 720 --height 2 -r 1 --cut-threshold 100"
    expect run_command("in out {options}") == CommandResult { stdout: report }
    expect run_command("out again {options}")
      == CommandResult { stdout: "2 frames in 1 scene\nno frame was changed\n" }
  })
}

test "films with no tie to share come out as the rules say" with scenarios {
  (scan, options, expected) = each(
    ("0AAAZ0>DJZ", "--width 5 -r 1 --cut-threshold 100", "0@BDZ0?CGZ"),
    ("AKU_AK", "--width 2 -r 1", "HRKUHR"),
    ("xndZPF<2", "--width 1 -r 5", "gb]XSMHC"),  // A fade is flattened at its ends.
    ("ADJadj", "--width 1 -r 65535 --cut 3", "EEEeee"),
  )

  with_scan(scan, () => {
    result = run_command("in - --height 1 {options}")
    expect result.exit_code == 0 and result.stdout == expected and result.stderr.contains("scene")
  })
}

test "a flash is a scene of its own, and isn't corrected" with scenarios {
  with_scan("06z06", () => {
    report = """
      5 frames in 3 scenes
      cut at frame 2 (detected)
      cut at frame 3 (detected)
      largest corrections, in levels:
          frame      mean     shift      peak
              0      2.00     +2.00         2
              1      2.00     -2.00         2
              3      2.00     +2.00         2
              4      2.00     -2.00         2

      """
    expect run_command("in out --width 1 --height 1 -r 1") == CommandResult { stdout: report }
    expect read_file_bytes("out") == "24z24".bytes
  })
}

type Few = Int where 1 <= it <= 6

test "the command matches the model" (
  seed: Int,
  depth: frames.Depth,
  width: Few,
  height: Few,
  length: Few,
) with scenarios {
  var rng = random.new(seed), pictures = List<List<Int>>()
  for _ in 0..length {
    pictures.push(samples.random_levels(edit rng, depth, width * height))
  }

  radius = [0, 1, 2, 3, 65_535][rng.below(5)]
  cuts = [rng.below(length), rng.below(length)]
  options = "--width {width} --height {height} --depth {depth} --cut-threshold 100"
  with_scan(samples.encode(depth, pictures.join([])), () => {
    expect run_command("in out {options} -r {radius} --cut {cuts[0]} --cut {cuts[1]}").exit_code
      == 0
    expect read_file_bytes("out")
      == samples.encode(depth, model.steady(pictures, width, radius, cuts).join([]))
  })
}

test "however marks are spread over options and lists, the command matches the model" (
  seed: Int,
  length: Few,
  ranges: List<(marks.Kind, Few, Few)>,
) with scenarios {
  var rng = random.new(seed), levels = List<Int>(), marked = model.Marks {}
  for _ in 0..length + 11 { levels.push(rng.below(110)) }
  radius = [0, 1, 2, 65_535][rng.below(4)]
  marked_cuts = List.filled_by(1 + rng.below(3), _ => rng.below(levels.size))

  // Each mark is given as an option or as a line.
  var spellings: List<(Text, Text)> = marked_cuts.map(cut => ("--cut {cut}", "{cut}"))
  for (kind, start, size) in ranges.first_items(8) {
    first = start - 1 + rng.below(length + 1)
    mark = "{kind.name} {first}-{first + size - 1}"
    spellings.push(("--{mark}", mark))
    numbers = List.filled_by(size, at => first + at)
    match kind {
      :bad => marked.bad.extend(numbers)
      :hold => marked.held.extend(numbers)
      :join => marked.joined.extend(numbers)
    }
  }

  var lists = List.filled(1 + rng.below(3), List<Text>()), options = List<Text>()
  for (option, line) in spellings {
    if rng.below(3) == 0 { options.push(option) } else { lists[rng.below(lists.size)].push(line) }
  }

  for number in 0..lists.size { options.grow_by(1 + rng.below(2), "--cuts list{number}") }
  rng.shuffle(edit options)
  cuts = model.find_cuts(levels, 25, marked_cuts, marked)
  pictures: List<List<Int>> = levels.map(level => List.filled(1, level))
  with_scan(samples.encode(8, levels), () => {
    for number, lines in lists {
      start = ["", "\u{feff}"][rng.below(2)]
      write_file("list{number}", start + lines.join("\n") + ["", "\n", " # end"][rng.below(3)])
    }

    result = run_command("in - --width 1 --height 1 -r {radius} {options.join(" ")}")
    expect result.exit_code == 0
    expect result.stdout.bytes
      == samples.encode(8, model.steady(pictures, 1, radius, cuts, marked).join([]))
  })
}

test "footage whose histogram holds still comes out as it went in" (
  seed: Int,
  depth: frames.Depth,
  width: Few,
  length: Few,
) with scenarios {
  var rng = random.new(seed), levels = List<Int>()
  var picture = samples.random_levels(edit rng, depth, 5 * width)
  for _ in 0..length {
    rng.shuffle(edit picture)
    levels.extend(picture)
  }

  scan = samples.encode(depth, levels)
  with_scan(scan, () => {
    result = run_command("in out --width {width} --height 5 --depth {depth} --cut-threshold 100")
    expect result.stdout.ends_with("no frame was changed\n") and read_file_bytes("out") == scan
  })
}

test "cuts are marked by options and by a file together" with scenarios {
  with_scan([10, 13, 20, 23, 30, 33], () => {
    write_file("cuts", "# reel 1\n4\n")
    expect run_command("in out --width 1 --height 1 -r 1 --cut 2 --cuts cuts").exit_code == 0
    expect read_file_bytes("out") == [11, 12, 21, 22, 31, 32]
  })
}

test "a second list of cuts adds to the first, which OUT can't overwrite" with scenarios {
  with_scan([10, 10, 60, 60], () => {
    write_file("a", "2\n")
    write_file("b", "hold 0\n")
    options = "--width 1 --height 1 -r 1 --cuts a --cuts b"
    expect run_command("in - {options}") == CommandResult {
      stdout: "\n\n<<",
      stderr: "4 frames in 2 scenes\ncut at frame 2 (marked)\nno frame was changed\n",
    }

    expect run_command("in a {options}") == refusal(2, "OUT would overwrite the list of cuts")
    expect read_file_bytes("a") == "2\n".bytes
  })
}

test "the report has the marks of three lists and an option" with scenarios {
  with_scan("dhzdh((~~", () => {
    write_file("a", "bad 2\n")
    write_file("b", "join 7\n")
    write_file("c", "4\n")
    report = """
      9 frames in 3 scenes
      cut at frame 4 (marked)
      cut at frame 5 (detected)
      largest corrections, in levels:
          frame      mean     shift      peak
              6     22.00    +22.00        22
              7     21.00    -21.00        21
              2     20.00    -20.00        20
              0      1.00     +1.00         1
              1      1.00     -1.00         1

      """
    expect run_command("in out --width 1 --height 1 -r 1 --cuts a --hold 8 --cuts b --cuts c")
      == CommandResult { stdout: report }
  })
}

test "a list may be given twice, and its last line doesn't run into the next list" with scenarios {
  with_scan("(2<FP", () => {
    write_file("a", "1")
    write_file("b", "3 # reel 2")
    report = """
      5 frames in 3 scenes
      cut at frame 1 (marked)
      cut at frame 3 (marked)
      largest corrections, in levels:
          frame      mean     shift      peak
              1      3.00     +3.00         3
              2      3.00     -3.00         3
              3      3.00     +3.00         3
              4      3.00     -3.00         3

      """
    expect run_command("in out --width 1 --height 1 -r 1 --cuts a --cuts b --cuts a")
      == CommandResult { stdout: report }
  })
}

test "a leap is detected as a cut if it reaches the threshold" with scenarios {
  with_scan([0, 3, 131, 134], () => {
    expect run_command("in out --width 1 --height 1 -r 1 --cut-threshold 50").exit_code == 0
    expect read_file_bytes("out") == [1, 2, 132, 133]
    expect run_command("in out --width 1 --height 1 -r 1 --cut-threshold 51").exit_code == 0
    expect read_file_bytes("out") == [1, 34, 100, 133]
  })
}

fn flickering_scene(seed: Int) -> List<u8> {
  var rng = random.new(seed), scan = List<u8>()
  for number in 0..4 {
    view = samples.scenery(seed, 96, 64, pan: number)
    scan.extend(samples.encode(8, samples.expose(edit rng, view, 90 + 20 * (number % 2), 0)))
  }

  scan
}

fn steadied(scan: [u8], options: Str = "") -> List<u8> {
  write_file("in", scan)
  expect run_command("in out --width 96 --height 64{options}").exit_code == 0
  read_file_bytes("out") else panic("there's no output")
}

test "scenes that are spliced come out as each does alone" with scenarios {
  (a, b) = (flickering_scene(1), flickering_scene(2))
  with_scan([], () => {
    expect steadied(a) != a
    expect steadied(a + b) == steadied(a) + steadied(b)
  })
}

test "no picture in a bad frame changes another frame, and a held one is kept" with scenarios {
  (scan, size) = (flickering_scene(1) + flickering_scene(2), 96 * 64)
  frame = each(0..8)
  (start, end) = (frame * size, (frame + 1) * size)
  odd = each(List.filled(size, u8(255)), copy flickering_scene(3)[..size])
  with_scan([], () => {
    usual = steadied(scan, " --bad {frame}")
    expect steadied(concat([scan[..start], odd, scan[end..]]), " --bad {frame} --hold {frame}")
      == concat([usual[..start], odd, usual[end..]])
  })
}

test "a wrong list of cuts is refused" with scenarios {
  with_scan(pulse, () => {
    write_file("good", "1\n")
    write_file("bad", "1\ntwo\n")
    expect run_command("in out {pair} --cut 3")
      == refusal(2, "a cut is marked at frame 3, but the last frame is 2")
    expect run_command("in out {pair} --cuts bad")
      == refusal(2, "line 2 of the list of cuts isn't a frame number, or a mark such as bad 20-23")
    expect run_command("in out {pair} --cuts x") == refusal(2, "\"x\": no such file or folder")
    expect run_command("in good {pair} --cuts good")
      == refusal(2, "OUT would overwrite the list of cuts")
  })
}

test "each of several lists is checked as a single one is, and named for a wrong line"
    with scenarios {
  var names: List<Text> = ["good", "good"]
  names.insert(each(0..=2), "reel")
  options = "{pair} --cuts {names.join(" --cuts ")}"
  with_scan(pulse, () => {
    write_file("good", "# sound\n\n1\n")
    expect run_command("in - {options}") == refusal(2, "\"reel\": no such file or folder")
    write_file("reel", "2\nbad 2-1\n")
    expect run_command("in - {options}")
      == refusal(2, "line 2 of the list of cuts \"reel\" has a range that runs backward")
    write_file("reel", "3\n")
    expect run_command("in - {options}")
      == refusal(2, "a cut is marked at frame 3, but the last frame is 2")
  })
}

test "a scan that doesn't fit the format is refused, and the old output is kept" with scenarios {
  with_scan([1, 0, 2, 0, 0, 4], () => {
    write_file("out", "old")
    write_file("empty", "")
    expect run_command("empty out {pair}") == refusal(1, "the scan has no frames")
    expect run_command("in out --width 2 --height 2") == refusal(
      1,
      "the scan's 6 bytes aren't whole frames of 4: check --width, --height and --depth",
    )
    expect run_command("in out --width 1 --height 1 --depth 10 -r 0")
      == refusal(1, "frame 2 has level 1024, which is too high for --depth")
    expect read_file_bytes("out") == "old".bytes
  })
}

test "wrong files and options are refused" with scenarios {
  with_scan(pulse, () => {
    expect run_command("x out {pair}") == refusal(2, "\"x\": no such file or folder")
    expect run_command(". out {pair}")
      == refusal(2, "the scan has to be a regular file, since it's read twice")
    expect run_command("in ./in {pair}") == refusal(2, "OUT would overwrite the scan")
    expect run_command("in x/out {pair}")
      == refusal(3, "can't write the output: \"x/out\": no such file or folder")
    for options in ["--width 2", "--width 0 --height 1", "{pair} --depth 17", "{pair} -r -1"] {
      expect run_command("in out {options}").exit_code == 2
    }

    expect read_file_bytes("in") == pulse and read_file_bytes("out") is none
  })
}

test "whatever fails, the output is whole or absent" with scenarios {
  with_scan(pulse, () => check_all_or_nothing("in out {pair}"))
}

test "a signal during a slow sync leaves the old output, and nothing beside it" with scenarios {
  with_scan(pulse, () => {
    write_file("out", "old")
    names = io.list_names(".")
    set_disk_fault(:slow(1s))
    process = start_command("in out {pair}")
    wait(500ms)
    expect io.list_names(".").size == names.size + 1
    process.signal(:term)
    expect process.wait_for_exit(1m) == 143
    expect process.stderr() == "steady: the run was stopped\n"
    expect io.list_names(".") == names and read_file_bytes("out") == "old".bytes
  })
}

test "if OUT's folder can't be synced, the run fails and says that OUT was replaced"
    with scenarios {
  with_scan(pulse, () => {
    write_file("out", "old")
    set_disk_fault(:error_after(1))
    expect run_command("in out {pair} -r 0") == CommandResult {
      exit_code: 3,
      stderr: "{replaced}steady: can't write the output: \"out\": the system reported an error\n",
    }

    expect read_file_bytes("out") == pulse
  })
}

test "two runs with one output act as if one ran after the other" with scenarios {
  with_scan(pulse, () => check_concurrent("in out {pair} -r 1", "in out {pair} -r 2"))
}

test "a reader that goes away ends the tool with 141" with scenarios {
  with_scan(pulse, () => {
    process = start_command("in - {pair}")
    process.close_output()
    expect process.wait_for_exit(1m) == 141
  })
}

test "a fade keeps its ends if they're held" with scenarios {
  with_scan("xndZPF<2", () => {
    expect run_command("in - --width 1 --height 1 -r 1").stdout == "undZPF<5"
    expect run_command("in - --width 1 --height 1 -r 2 --hold 6-7 --hold 0 --hold 0-1")
      == CommandResult { stdout: "xndZPF<2", stderr: "8 frames in 1 scene\nno frame was changed\n" }
  })
}

test "no cut is detected at a joined frame, but a marked one stands" with scenarios {
  with_scan("0z0z0z", () => {
    report = """
      6 frames in 3 scenes
      cut at frame 3 (marked)
      cut at frame 5 (detected)
      largest corrections, in levels:
          frame      mean     shift      peak
              1     37.00    -37.00        37
              0     25.00    +25.00        25
              2     25.00    +25.00        25

      """
    expect run_command("in out --width 1 --height 1 -r 1 --join 0-4 --cut 3 --top 3")
      == CommandResult { stdout: report }
  })
}

test "a bad frame is repaired from its neighbors, and doesn't lighten them" with scenarios {
  with_scan("0<6Bzp2>8D", () => {
    result = run_command("in - {pair} -r 2 --bad 2 --cut-threshold 100")
    expect result.exit_code == 0
      and result.stdout == "2>3?@45A6B"
      and result.stderr.contains("scene")
  })
}

test "a flash that's marked as bad is repaired, and doesn't cut its scene" with scenarios {
  with_scan("06z06", () => {
    report = """
      5 frames in 1 scene
      largest corrections, in levels:
          frame      mean     shift      peak
              2     71.00    -71.00        71
              0      2.00     +2.00         2
              1      2.00     -2.00         2
              3      2.00     +2.00         2
              4      2.00     -2.00         2

      """
    expect run_command("in out --width 1 --height 1 -r 1 --bad 2")
      == CommandResult { stdout: report }
  })
}

test "a cut is detected past a bad frame, unless one is marked there" with scenarios {
  with_scan("03~tw!63", () => {
    report = """
      8 frames in 3 scenes
      cut at frame 3 (detected)
      cut at frame 5 (marked)
      largest corrections, in levels:
          frame      mean     shift      peak
              2     75.00    -75.00        75
              5     21.00    +21.00        21
              0      1.00     +1.00         1
              1      1.00     -1.00         1
              3      1.00     +1.00         1
              4      1.00     -1.00         1
              6      1.00     -1.00         1
              7      1.00     +1.00         1

      """
    join = each("", " --join 0 --join 2")  // Neither of these does anything.
    expect run_command("in out --width 1 --height 1 -r 1 --bad 2 --bad 5 --cut 5{join}")
      == CommandResult { stdout: report }
  })
}

test "bad frames with nothing to be repaired from are listed in runs, unless they're held"
    with scenarios {
  with_scan("zz0zzzzzz3", () => {
    options = "--width 1 --height 1 -r 1 --bad 0-1 --bad 3-6 --bad 5-8 --hold 6 --top 0"
    expect run_command("in out {options}") == CommandResult {
      stdout: "10 frames in 1 scene\nnot repaired: 0\nnot repaired: 4-5\nnot repaired: 7\n",
    }

    expect read_file_bytes("out") == "z000zzzz33".bytes
  })
}

test "a run that isn't repaired is listed after the cuts, even if it crosses one" with scenarios {
  with_scan("06z06", () => {
    report = """
      5 frames in 2 scenes
      cut at frame 2 (marked)
      not repaired: 0-4
      no frame was changed

      """
    expect run_command("in - --width 1 --height 1 --bad 0-4 --cut 2")
      == CommandResult { stdout: "06z06", stderr: report }
  })
}

test "marks in the file add to those in options, and can keep a flash of lightning" with scenarios {
  with_scan("06z06xndcPF<", () => {
    write_file("marks", "# reel 1\nbad 2 # lightning\n5\nhold\t5-6\r\nhold  10-11\n")
    result = run_command("in - --width 1 --height 1 -r 2 --cuts marks --hold 2")
    expect result.exit_code == 0
      and result.stdout == "23z34xnf]RF<"
      and result.stderr.contains("scene")
  })
}

test "a wrong mark in the file is refused before any frame" with scenarios {
  with_scan("06z06", () => {
    write_file("marks", "bad 1\njoin 3-2\n")
    expect run_command("in - --width 1 --height 1 --cuts marks")
      == refusal(2, "line 2 of the list of cuts has a range that runs backward")
    write_file("marks", "join 2-9\nbad 1\n")
    expect run_command("in - --width 1 --height 1 --cuts marks")
      == refusal(2, "frame 9 is marked as joined, but the last frame is 4")
  })
}

test "a level that's too high is refused, however its frame is marked" with scenarios {
  with_scan([1, 0, 0, 4, 2, 0], () => {
    expect run_command("in out --width 1 --height 1 --depth 10 --{each(marks.Kind.all).name} 1")
      == refusal(1, "frame 1 has level 1024, which is too high for --depth")
  })
}

test "a mark that's malformed, backward or past the end is refused before any frame"
    with scenarios {
  kind = each(marks.Kind.all)
  option = "--{kind.name}"
  with_scan("06z06", () => {
    write_file("out", "old")
    command = "in {each("-", "out")} --width 1 --height 1 {option}"
    expect run_command("{command} 3-5")
      == refusal(2, "frame 5 is marked as {kind.title}, but the last frame is 4")
    for frames in ["5", "0-{1 << 56} {option} 1", "3-2", "1-", "-1", "1-2-3", "x", "{1 << 60}"] {
      result = run_command("{command} {frames}")
      expect result.exit_code == 2 and result.stdout == ""
    }

    expect read_file_bytes("out") == "old".bytes
    expect run_command("{command} 0-4").exit_code == 0
  })
}

test "black pixels come out as they went in, and still count in the other frames' blends"
    with scenarios {
  (scan, options, expected) = each(
    ("(Pd0Zx(Pd", "--width 3 --black 48", "(Sk0Un(Sk"),
    ("Z01d<Fn)2", "--width 3 --black 48", "]08d4<k)9"),
    ("PR(*(*", "--width 2 --black 80", "PP(*(*"),
    ("(P$z,T", "--width 2 --bad 1 --black 45", "(P$R,T"),
    ("0!0P0'0V0!0P", "--width 2 --depth 16 --black 10032", "0!0R0'0S0!0R"),
  )

  with_scan(scan, () => {
    result = run_command("in - --height 1 -r 1 --cut-threshold 100 {options}")
    expect result.exit_code == 0 and result.stdout == expected and result.stderr.contains("scene")
  })
}

test "--black 0 keeps level 0, which is otherwise corrected" with scenarios {
  with_scan([0, 50, 6, 56], () => {
    expect run_command("in - {pair} -r 1").stdout.bytes == [2, 52, 4, 54]
    expect run_command("in - {pair} -r 1 --black 0").stdout.bytes == [0, 52, 4, 54]
  })
}

test "a pixel that the blend would take below a black one stops at its level" with scenarios {
  with_scan([9, 12, 80, 0, 0, 80, 0, 0, 80], () => {
    options = "--width 3 --height 1 -r 2 --cut-threshold 100"
    expect run_command("in - {options}").stdout.bytes[..3] == [5, 6, 80]
    expect run_command("in - {options} --black {each(9..12)}").stdout.bytes[..3] == [9, 9, 80]
  })
}

test "the report measures what was changed, over all of a frame's pixels" with scenarios {
  with_scan("(Pd0Zx(Pd", () => {
    report = """
      3 frames in 1 scene
      largest corrections, in levels:
          frame      mean     shift      peak
              1      5.00     -5.00        10
              0      3.33     +3.33         7
              2      3.33     +3.33         7

      """
    expect run_command("in out --width 3 --height 1 -r 1 --cut-threshold 100 --black 48")
      == CommandResult { stdout: report }
  })
}

test "a bad frame that's black all over is kept, and isn't listed as not repaired" with scenarios {
  with_scan("d(fh", () => {
    report = """
      4 frames in 1 scene
      largest corrections, in levels:
          frame      mean     shift      peak
              2      1.00     +1.00         1
              3      1.00     -1.00         1

      """
    expect run_command("in out --width 1 --height 1 -r 1 --bad 1 --black 45")
      == CommandResult { stdout: report }
    expect read_file_bytes("out") == "d(gg".bytes
  })
}

test "a cut is detected even if every pixel is black" with scenarios {
  with_scan("(0xz", () => {
    expect run_command("in out --width 1 --height 1 -r 1 --black 255") == CommandResult {
      stdout: "4 frames in 2 scenes\ncut at frame 2 (detected)\nno frame was changed\n",
    }
  })
}

test "a black level that the depth doesn't have is refused before any frame" with scenarios {
  (depth, highest) = each((8, 255), (10, 1023), (16, 65_535))
  with_scan([1, 0, 2, 0], () => {
    write_file("out", "old")
    command = "in {each("-", "out")} --width 1 --height 1 --depth {depth} --black"
    expect run_command("{command} {highest + 1}")
      == refusal(2, "--black has to be from 0 to {highest} at this depth")
    for level in [" -1", " 8.5", " x", " 65536", " {1 << 60}", " {"9".repeat(30)}", "=", ""] {
      result = run_command("{command}{level}")
      expect result.exit_code == 2 and result.stdout == ""
      expect result.stderr.lines()[0].contains("--black")
    }

    expect read_file_bytes("out") == "old".bytes
    expect run_command("{command} {highest}").exit_code == 0
  })
}

test "a black level keeps its pixels and the order, and changes no cut or list of repairs" (
  seed: Int,
  depth: frames.Depth,
  width: Few,
  length: Few,
) with scenarios {
  var rng = random.new(seed), levels = List<Int>()
  size = 4 * width
  for _ in 0..length { levels.extend(samples.random_levels(edit rng, depth, size)) }
  black = samples.random_black(edit rng, depth, levels)
  var options = "--width {width} --height 4 --depth {depth} -r {rng.below(3)} --top 0"
  options.add(" --cut-threshold {rng.below(101)}")
  for frame in samples.random_marks(edit rng, length).bad { options.add(" --bad {frame}") }

  with_scan(samples.encode(depth, levels), () => {
    usual = run_command("in usual {options}")
    expect usual.exit_code == 0 and run_command("in kept {options} --black {black}") == usual
    (blended, kept) = (levels_in("usual", depth), levels_in("kept", depth))
    for at in 0..levels.size by size {
      (before, after) = (levels[at..at + size], kept[at..at + size])
      expect every x, level in before { level > black or after[x] == level }
      expect model.keeps_order(before, after)
      expect after == model.restore_blacks(before, blended[at..at + size], black)
    }
  })
}

fn levels_in(path: Str, depth: frames.Depth) -> List<Int> {
  samples.decode(depth, read_file_bytes(path) else panic("there's no output"))
}
