// Marks that come from lists, alone or with those in options.
import random
import server/scenarios { CommandResult, read_file_bytes, run_command, write_file }
import ../main { Few, heading, refusal, with_scan }
import ../marks
import ../model
import ../samples

test "cuts are marked by options and by a file together" with scenarios {
  with_scan([10, 13, 20, 23, 30, 33], () => {
    write_file("cuts", "# reel 1\n4\n")
    expect run_command("in out --width 1 --height 1 -r 1 --cut 2 --cuts cuts").exit_code == 0
    expect read_file_bytes("out") == [11, 12, 21, 22, 31, 32]
  })
}

test "marks in the file add to those in options, and can keep a flash of lightning" with scenarios {
  with_scan("06z06xndcPF<", () => {
    write_file("marks", "# reel 1\nbad 2 # lightning\n5\nhold\t5-6\r\nhold  10-11\n")
    result = run_command("in - --width 1 --height 1 -r 2 --cuts marks --hold 2")
    expect result.exit_code == 0
      and result.stdout == "23z34xnf]RF<"
      and result.stderr.contains("scene")
  })
}

test "a list may have a byte order mark, lines that end in CR, and a cut at frame 0"
    with scenarios {
  with_scan("03zzzzz!$", () => {
    write_file("marks", "\u{feff}0\rbad 2-5\r4\r7")
    report = """
      9 frames in 3 scenes
      cut at frame 4 (marked)
      cut at frame 7 (marked)
      not repaired: 3-4
      {heading}
              2     71.00    -71.00        71
              0      1.00     +1.00         1
              1      1.00     -1.00         1
              7      1.00     +1.00         1
              8      1.00     -1.00         1

      """
    expect run_command("in out --width 1 --height 1 -r 1 --cuts marks")
      == CommandResult { stdout: report }
  })
}

test "a second list of cuts adds to the first, which OUT can't overwrite" with scenarios {
  with_scan([10, 10, 60, 60], () => {
    write_file("a", "2\n")
    write_file("b", "hold 0\n")
    options = "--width 1 --height 1 -r 1 --cuts a --cuts b"
    expect run_command("in - {options}") == CommandResult {
      stdout: "\n\n<<",
      stderr: "4 frames in 2 scenes\ncut at frame 2 (marked)\nno frame was changed\n",
    }

    expect run_command("in a {options}") == refusal(2, "OUT would overwrite the list of cuts")
    expect read_file_bytes("a") == "2\n".bytes
  })
}

test "the report has the marks of three lists and an option" with scenarios {
  with_scan("dhzdh((~~", () => {
    write_file("a", "bad 2\n")
    write_file("b", "join 7\n")
    write_file("c", "4\n")
    report = """
      9 frames in 3 scenes
      cut at frame 4 (marked)
      cut at frame 5 (detected)
      {heading}
              6     22.00    +22.00        22
              7     21.00    -21.00        21
              2     20.00    -20.00        20
              0      1.00     +1.00         1
              1      1.00     -1.00         1

      """
    expect run_command("in out --width 1 --height 1 -r 1 --cuts a --hold 8 --cuts b --cuts c")
      == CommandResult { stdout: report }
  })
}

test "a list may be given twice, and its last line doesn't run into the next list" with scenarios {
  with_scan("(2<FP", () => {
    write_file("a", "1")
    write_file("b", "3 # reel 2")
    report = """
      5 frames in 3 scenes
      cut at frame 1 (marked)
      cut at frame 3 (marked)
      {heading}
              1      3.00     +3.00         3
              2      3.00     -3.00         3
              3      3.00     +3.00         3
              4      3.00     -3.00         3

      """
    expect run_command("in out --width 1 --height 1 -r 1 --cuts a --cuts b --cuts a")
      == CommandResult { stdout: report }
  })
}

test "however marks are spread over options and lists, the command matches the model" (
  seed: Int,
  length: Few,
  ranges: List<(marks.Kind, Few, Few)>,
) with scenarios {
  var rng = random.new(seed), levels = List<Int>(), marked = model.Marks {}
  for _ in 0..length + 11 { levels.push(rng.below(110)) }
  radius = [0, 1, 2, 65_535][rng.below(4)]
  marked_cuts = List.filled_by(1 + rng.below(3), _ => rng.below(levels.size))

  // Each mark is given as an option or as a line.
  var spellings: List<(Text, Text)> = marked_cuts.map(cut => ("--cut {cut}", "{cut}"))
  for (kind, start, size) in ranges.first_items(8) {
    first = start - 1 + rng.below(length + 1)
    mark = "{kind.name} {first}-{first + size - 1}"
    spellings.push(("--{mark}", mark))
    numbers = List.filled_by(size, at => first + at)
    match kind {
      :bad => marked.bad.extend(numbers)
      :hold => marked.held.extend(numbers)
      :join => marked.joined.extend(numbers)
    }
  }

  var lists = List.filled(1 + rng.below(3), List<Text>()), options = List<Text>()
  for (option, line) in spellings {
    if rng.below(3) == 0 { options.push(option) } else { lists[rng.below(lists.size)].push(line) }
  }

  for number in 0..lists.size { options.grow_by(1 + rng.below(2), "--cuts list{number}") }
  rng.shuffle(edit options)
  cuts = model.find_cuts(levels, 25, marked_cuts, marked)
  pictures: List<List<Int>> = levels.map(level => List.filled(1, level))
  with_scan(samples.encode(8, levels), () => {
    for number, lines in lists {
      start = ["", "\u{feff}"][rng.below(2)]
      write_file("list{number}", start + lines.join("\n") + ["", "\n", " # end"][rng.below(3)])
    }

    result = run_command("in - --width 1 --height 1 -r {radius} {options.join(" ")}")
    expect result.exit_code == 0
    expect result.stdout.bytes
      == samples.encode(8, model.steady(pictures, 1, radius, cuts, marked).join([]))
  })
}
